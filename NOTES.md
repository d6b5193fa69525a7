# Notes

## What must always hold
1. No two copies ever apply different commands at the same log position.
2. A copy votes for at most one candidate per election term, even if it restarts.
3. No vote or acknowledgment goes out until the host confirms that the state behind it is saved.
4. A command isn't applied until a majority of the copies have it on disk. It stays on a majority, as an entry or within a snapshot.
5. A copy applies the log in order. It never moves back, repeats a position, or skips one that a restored snapshot doesn't cover.
6. A call that's refused changes nothing.
7. A majority that can reach each other both ways, and their disks, gets new commands applied, whichever other links are down, in either direction, and whenever its copies compact. It's enough that some majority applies them. README.md gives the conditions on timing.
8. One copy whose network fails, in either direction or both, never stops the others for good.
9. A command that's applied was proposed, at the index and term that `propose` reported, and no other command was given those.
10. While the hosts do their part, no message, confirmation or restart is refused.
11. What a copy holds back may grow with the saves that it's waiting for, but not with how long it waits.
12. A copy starts a new term only after a majority has said yes, so followers with bad links or hasty timers don't unseat a leader that the rest can hear.
13. Restoring gives a copy the state that applying every command would have. It only restores bytes that some host gave for that same committed index.
14. A leader splits what it sends so that its appends keep within its `max_append_bytes`. A command that's larger by itself is still taken, and goes alone.
15. Splitting never leaves out, reorders or alters a command. On links that keep messages in order, it costs no extra round trips.
16. A copy never starts from a state that records another id or cluster size.
17. A follower that can reach its leader both ways catches up under steady load, whenever the leader compacts. README.md gives the conditions.
18. No follower stops a leader from compacting, or makes its log grow without bound.

## Other rules that a user would notice
- Positions start at 1. A new leader adds an entry with no command, which is applied like any other.
- A copy's wait runs out after `election_ticks + random % election_ticks` quiet ticks, using the first random number of that wait. A candidate's timer stands still until its own vote is saved.
- Any append or snapshot from the leader restarts that wait, even one that's rejected, and a leader that leaves office starts a fresh one.
- Granting a vote restarts that wait, but only once for each candidate until the voter stands or hears from a leader.
- When its wait runs out, a copy asks the others whether they would vote for it, and starts another wait. It raises its term and stands once a majority, counting itself, has said yes. While it asks, it's a follower that names no leader, even if it was a candidate. Asking saves nothing.
- A yes counts only during the wait in which it was asked for. A copy also stops asking when it hears of a later term.
- A copy has a working leader if it's the leader, or knows its leader and has waited fewer than `election_ticks` quiet ticks. It then says yes to nobody, and ignores a request for a vote in a later term. So if a leader fails, the first copy may ask too soon, and cost another wait.
- Any other copy says yes unless the asker's log is further behind than a vote allows, or its term is earlier. A yes isn't a vote, and may go to several copies. Being asked changes nothing in a copy: not its term, its vote or its wait.
- An asker whose term is earlier is told the later one, takes it on, and asks again when its wait runs out.
- A copy whose term is later than the leader's rejoins by telling the leader so, which costs an election.
- Asking and saying yes wait for a copy's unconfirmed saves, as all its messages but appends and snapshots do. The save of a snapshot counts like any other, for this and for a leader's own disk.
- A leader steps down once it has heard from too few copies to make a majority, counting itself, for `2 * election_ticks` ticks. Any message of its own term counts, apart from those of a pre-vote, and the wait starts when it takes office. It becomes a follower with the same term and vote, and refuses commands, naming no leader until it hears from one.
- A leader stops counting itself once its disk has confirmed nothing that it's waiting for in `2 * election_ticks` ticks. Rule 7 comes before its keeping its office.
- Until it steps down, a leader that's cut off takes commands. They may or may not be applied, and `status` alone doesn't make a read current.
- A leader that hears from a majority within each election timeout keeps its office, busy or idle, until it hears of a later term other than by a pre-vote or a request for a vote. If its own disk is stuck, that has to be a majority of other copies.
- A follower that's cut off from the leader in either direction may fall behind, and must catch up once the link is mended. One that hears the leader, but isn't heard by it, gets at most `max_in_flight` more entries, and none from a leader that has never heard it.
- The set of copies is fixed, and a copy that loses its disk never rejoins.
- Starting from a state that records no id or size doesn't ask for a save just to add them. A state that records others is refused as that, even if it's malformed too.
- A copy keeps its latest snapshot and the entries after it in memory, and a leader also those that it's sparing. It asks for votes, grants them and commits as if it still had the dropped entries.
- Any copy may compact, whatever its role. An index past its commit index is refused, even if its host has applied that far. One at or before its latest snapshot does nothing.
- A leader sends a snapshot only in answer to a rejection which shows that the follower needs dropped entries, so a silent follower gets none. Heartbeats go on meanwhile, and the entries follow once the follower has acknowledged it.
- After sending a snapshot, a leader sends that follower no other, not even a later one, until it's acknowledged or `snapshot_ticks` ticks have passed. The wait ends with the leader's term.
- A leader spares entries only for a follower that it has sent a snapshot in this term, and goes on doing so after that follower has caught up. Any other follower may be sent them while they last. They're freed at the first tick or compaction at which nobody is owed them.
- A follower that has already compacted as far as a leader's snapshot keeps what it has. Any other saves the snapshot as its own, and keeps the entries after it only if its log has the snapshot's last position. If its host is behind the snapshot, it's then told to restore, even if the log had those entries.
- A snapshot from a term that's over is answered as such an append is. An older snapshot, or an append that ends among dropped entries, is answered by acknowledging the follower's own snapshot.
- A host is told to restore only when the next position that it needs has been dropped. That doesn't wait for the snapshot's save, as applying doesn't wait for an entry's. After a restart it comes with the first tick or message.
- A refused vote or pre-vote gets no reply, unless the request's term is over.
- A copy that names a leader refuses an append or a snapshot from any other copy in that term, as a contradiction. One that names none, as after a restart or while it asks for an election, follows whichever it hears first.
- A message that names a log position of a later term than its own is refused as malformed, even if its term is over.
- For each save that it's waiting for, a copy holds back one message of each kind for each other copy: the furthest acknowledgment, and the latest of any other kind.
- A leader sends entries while it's still saving them, and counts itself only once that save is confirmed. So a copy may apply an entry that isn't on its own disk yet.
- Followers learn of a commit with the next append or heartbeat.
- `max_in_flight` counts entries, not bytes, over all the appends that a follower hasn't answered. Nothing limits a command's size. Limiting how many are uncommitted is the host's job.
- The appends of a split come from one call, in order, and each takes as many of the remaining entries as fit. Not even an empty entry shares an append with a command that's over the limit.
- The commit index isn't saved. A restarted copy knows only that its snapshot is committed. It applies nothing until a leader commits, and then may get the whole backlog from one call.
- Confirming a save again, or an older one, does nothing. Confirming one that wasn't asked for is refused.
