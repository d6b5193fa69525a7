# Notes

## Open questions
- The spec names elections and log replication, so there are no snapshots and no membership changes. Each copy keeps its whole log in memory. Does the service run long enough to need compaction?
- The spec doesn't say whether a copy may lose its disk. Raft isn't safe if one comes back with less than it confirmed, so that's taken never to happen.

## What must always hold
1. No two copies ever apply different commands at the same log position.
2. A copy votes for at most one candidate per election term, even if it restarts.
3. No vote or acknowledgment goes out until the host confirms that the state behind it is saved.
4. A command isn't applied until a majority of the copies have it on disk.
5. A copy applies the log in order, and neither skips nor repeats a position.
6. A call that's refused changes nothing.
7. Once a majority can reach each other and their disks, they elect a leader, and new commands get applied.

## Other rules that a user would notice
- Positions start at 1. A new leader adds an entry with no command, which is applied like any other.
- An election starts after `election_ticks + random % election_ticks` quiet ticks, using the first random number of that wait. A candidate's timer stands still until its own vote is saved.
- There's no pre-vote, so a copy that returns from a partition may force an election.
- A leader that's cut off keeps taking commands until it hears of a later term. They may never be applied, and `status` alone doesn't make a read current.
- A refused vote gets no reply.
- A leader sends entries while it's still saving them, and counts itself only once that save is confirmed. So a copy may apply an entry that isn't on its own disk yet.
- Followers learn of a commit with the next append or heartbeat.
- `max_in_flight` counts entries, not bytes. Nothing limits a command's size, or how many may be uncommitted.
- The commit index isn't saved. A restarted copy applies nothing until a leader commits, and then may get the whole backlog from one call.
- Confirming a save again, or an older one, does nothing. Confirming one that wasn't asked for is refused.
