# Notes

## What must always hold
1. No two copies ever apply different commands at the same log position.
2. A copy votes for at most one candidate per election term, even if it restarts.
3. No vote or acknowledgment goes out until the host confirms that the state behind it is saved.
4. A command isn't applied until a majority of the copies have it on disk. It stays on a majority, as an entry or within a snapshot.
5. A command that's applied was proposed, at the index and term that `propose` reported, and no other command was given those.
6. A copy applies the log in order, and never moves back or repeats a position. It skips only those that a restore covers. A restore has bytes that some host gave for that same committed index, and gives the state that applying every command would have.
7. A majority that can reach each other both ways, and their disks, gets new commands applied, whichever other links are down, in either direction, and whenever its copies compact. So one copy whose network fails never stops the others for good. It's enough that some majority applies the commands, and this comes before any leader's keeping its office. README.md gives the conditions on timing.
8. A follower that can reach its leader both ways catches up under steady load, whenever the leader compacts. README.md gives the conditions.
9. A copy starts a new term only after a majority has said yes, so followers with bad links or hasty timers don't unseat a leader that the rest can hear.
10. A leader splits what it sends to keep within its `max_append_bytes`, and a command that's larger by itself goes alone. Splitting never leaves out, reorders or alters a command. On links that keep messages in order, it costs no extra round trips.
11. No follower stops a leader from compacting, or makes its log grow without bound.
12. What a copy holds back may grow with the saves that it's waiting for, but not with how long it waits.
13. While the hosts do their part, no message, confirmation or restart is refused. A call that's refused changes nothing.
14. A copy never starts from a state that records another id or cluster size.

## Other rules that a user would notice

### Elections
- A copy's wait runs out after `election_ticks + random % election_ticks` quiet ticks, using the first random number of that wait. A candidate's timer stands still until its own vote is saved.
- The wait restarts at any append or snapshot from the leader, even one that's rejected, and when a leader leaves office. Granting a vote restarts it too, but only once for each candidate until the voter stands or hears from a leader.
- When its wait runs out, a copy asks for a pre-vote and starts another wait. While it asks, it's a follower that names no leader, even if it was a candidate. A yes counts only during that wait, and until the copy hears of a later term.
- A copy with a working leader, which says yes to nobody, also ignores a request for a vote in a later term. So if a leader fails, the first copy may ask too soon, and cost another wait.
- Any other copy says yes to any number of askers, unless the asker's log is behind or its term is earlier.
- A refused vote or pre-vote gets no reply. But a request, an append or a snapshot of a term that's over is told the later one, and its sender takes that on.
- A leader that steps down for silence becomes a follower with the same term and vote, and names no leader until it hears from one.

### Replicating
- Positions start at 1. A new leader's entry with no command is applied like any other.
- Followers learn of a commit with the next append or heartbeat.
- `max_in_flight` counts entries over all the appends that a follower hasn't answered. One that hears the leader, but isn't heard by it, gets at most that many more, and none from a leader that has never heard it.
- Not even an empty entry shares an append with a command that's over the limit.

### Saving and restarting
- All of a copy's messages but appends and snapshots wait for its unconfirmed saves, even the save of a snapshot. Of those that wait for one save and go to one copy, it keeps the furthest acknowledgment, and the latest of any other kind.
- A leader sends entries while it's still saving them, and counts itself only once that save is confirmed. Applying and restoring don't wait for a copy's own save, so it may apply an entry that isn't on its disk yet.
- Confirming a save again, or an older one, does nothing. Confirming one that wasn't asked for is refused.
- The commit index isn't saved. A restarted copy knows only that its snapshot is committed. It applies nothing until a leader commits, and then may get the whole backlog from one call.
- A copy doesn't ask for a save just to record its id and size.

### Snapshots
- A leader sends a snapshot only when a rejection shows that the follower needs dropped entries, so a silent follower gets none. The entries follow once it's acknowledged. Until then, or until `snapshot_ticks` or the leader's term has passed, that follower is sent no other, not even a later one.
- A leader spares entries only for a follower that it has sent a snapshot in this term, and goes on doing so after that follower has caught up. Any other follower may be sent them while they last. They're freed at the first tick or compaction at which nobody is owed them.
- A follower that has already compacted as far as a leader's snapshot keeps what it has. It answers that, or an append that ends among dropped entries, by acknowledging its own snapshot.
- Any other follower saves the snapshot as its own. If its host is behind the snapshot, it's told to restore, even if the log had those entries.

### Refusals
- A message is refused as misaddressed first, then as malformed, and then as a contradiction. One that names a position of a later term than its own is malformed even if its term is over, and a second leader's is a contradiction.
- A copy that names no leader, as after a restart or while it asks for an election, follows whichever it hears first.
- A state that records another id or size is refused as that, even if it's malformed too.
