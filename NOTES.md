# Notes

## Open questions
- The spec names elections and log replication, so there are no snapshots and no membership changes. Each copy keeps its whole log in memory. Does the service run long enough to need compaction?
- The spec doesn't say whether a copy may lose its disk. Raft isn't safe if one comes back with less than it confirmed, so that's taken never to happen.

## What must always hold
1. No two copies ever apply different commands at the same log position.
2. A copy votes for at most one candidate per election term, even if it restarts.
3. No vote or acknowledgment goes out until the host confirms that the state behind it is saved.
4. A command isn't applied until a majority of the copies have it on disk.
5. A copy applies the log in order, and neither skips nor repeats a position.
6. A call that's refused changes nothing.
7. Once a majority can reach each other and their disks, they elect a leader, and new commands get applied.
