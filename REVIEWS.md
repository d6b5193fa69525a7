# Reviews

## 2027-01-06, at b75fd21

**No bug found.** I read the library and its claims, and tried the built crate from a Rust host of my own, which isn't committed.

- 20,000 random runs of three and five copies. They had lost, late and repeated messages, one-way links, stuck disks, power cuts, hosts ahead of their disks, compaction up to every tick, and settings that changed at each restart. The copies always agreed, and no message, confirmation or restart was refused. Each call's appends were in order, full, and within the limits, but for gap 1 below. A connected majority always applied new commands, and every copy caught up once it was mended.
- The splits of the ticket's cases 1 and 2, and its case 8. Empty commands beside one that's over the limit, and limits of 0, 1 and 2^56. Numbers past 2^56, such as a limit of `Some(usize::MAX)`, are refused, and a handle still works after such a refusal.
- Size and time. Two million commands took 3 s, or 16 s at one per append. Later calls were no slower with that log, or with a snapshot of 200 MB.
- The demo, README.md's example, and moving a node to another thread.

### For the owner to decide

README.md or NOTES.md names each of these gaps. I tried them because they could hurt a user. Each has three copies and the default settings, unless it says otherwise.

1. **One command that the transport can't carry stops the cluster, with no error.** With a limit of 1,000 bytes, and a transport that drops any append with more, `propose` took a command of 1,001. Neither it nor any of 1,000 later commands was applied in 1,000 ticks. The leader kept its office, and sent 2.5 million entries. Should `propose` refuse a command that's over the copy's own limit? That wouldn't cover one that a leader inherits.
2. **On a transport that reorders, splitting does cost extra round trips.** I proposed 100 commands of 10 bytes at each of 100 ticks, and each message took a random 1 to 2 ticks. Is the ticket's "no extra round trips" only meant for ordered links?

   | Delivery | Limit | Ticks until every copy had applied them | Times that each entry was sent |
   |-|-|-|-|
   | in order | 10 | 106 | 1 |
   | any order | none | 104 | 1 |
   | any order | 100 | 233 | 84 |
   | any order | 10 | 1,962 | 805 |
   | any order | 10, with 64 entries in flight | 2,085 | 53 |

   Loss costs too, even in order. Over a link that carries 1 MB a tick, 50 MB of commands in appends of 100,000 bytes took 51 ticks, or 152 if 1% of the messages were lost.
3. **A snapshot that the transport can't carry strands a follower, with no error.** With a state of 5,000 bytes and a cap of 4,000, it was sent 20 times in 1,000 ticks, and the follower stayed at index 1. The other follower was cut off, so the leader committed nothing, but it kept its office.
4. **A copy that rejoins with an empty disk isn't noticed, and a committed command can be lost.** The leader and one follower applied a command at index 2. I cut the leader off, and restarted that follower from `Saved::with_defaults()`. The two followers elected a leader, and a different entry was applied at 2. README.md forbids this, but there's no other way to replace a failed disk, since the set of copies is fixed.
5. **A busy leader that keeps compacting at its commit index can keep a follower on snapshots.** With ten commands and a compaction at each tick, and a tick for each message, a follower that had been cut off for 10 ticks restored 163 snapshots in the next 490. README.md advises compacting some way behind.
6. **A client needs its own timeout and its own ids.** A leader that was cut off took commands at 2 to 6. A thousand ticks after it rejoined, the log ended at 2, so four clients had no answer. A command that was proposed again, after its leader stopped hearing the others, was applied at both 2 and 4.

### What's called proved

The claims bear out all that README.md says of whole clusters. Three of the rules for a call said more than their claims, so README.md now says which part of each is only tested:
- A split covers the entries that are due, but the claim takes those from `send_limit`, which the code uses too.
- A copy counts only real yeses, but no claim says that it remembers each one, or that the round which it expects is the one that it sent.
- A copy with a working leader never says yes, but that's by its own record of its leader and its quiet ticks, which no claim ties to what it has heard.

## 2027-01-07, at c5a0d49

**Two bugs found.** Neither loses data or makes copies disagree. I looked where the last review didn't: real timing, slow links and disks, ways of compacting, and the Rust boundary. I used the released crate, from Rust hosts of my own, which aren't committed. Each case has three copies and the default settings, unless it says otherwise.

### Bugs

1. **A follower never catches up if the leader compacts while each snapshot is on its way, however far behind it compacts.** The last review listed this as its gap 5, with README.md's margin as the remedy. The margin doesn't help.
   - *Input.* Saves finish at once. A message takes one tick, and a snapshot takes 40, which is within `snapshot_ticks`. Propose ten commands at each tick. Every 30 ticks, compact each copy at its commit index less 3,000. Cut one follower off for 5,000 ticks, mend the link, and go on for 10,000 more.
   - *Right answer.* The follower restores a snapshot, is sent the entries after it, and keeps up from then on. NOTES.md says that it "must catch up once the link is mended". README.md says so too, and that any copy may compact at any time. Its margin here is 300 ticks' worth of commands, against 40 for the snapshot.
   - *What it did.* The follower restored 243 snapshots, applied no entry, and ended 3,990 entries behind. Nothing was lost or refused, and the term stayed at 1. In a like run, it caught up 51 ticks after the commands stopped.

     | Ticks between compactions | Margin | Ticks for a snapshot | Restores | Entries applied | Behind at the end |
     |-|-|-|-|-|-|
     | 100 | 3,000 | 40 | 1 | 102,980 | 10 |
     | 30 | 0 | 40 | 243 | 0 | 990 |
     | 30 | 3,000 | 40 | 243 | 0 | 3,990 |
     | 30 | 30,000 | 40 | 243 | 0 | 30,990 |
     | 1 | 3,000 | 1 | 3,333 | 0 | 3,020 |

   - *It can stop the whole cluster too.* I had the leader compact, every 10 ticks, at what it had applied 3,000 ticks before, with 10 ticks for a snapshot. I cut the other follower off as I mended the link. The leader and the mended follower were a connected majority, but applied no new command for 3,022 ticks and 251 restores, until the leader had nothing left to compact. Rule 7 says "whenever its copies compact".

2. **Compacting at regular steps through a long log takes minutes.** The time grows with the square of the log's length.
   - *Input.* Start a copy from a saved log of six million commands of 100 bytes, with no snapshot and nothing applied, as a service would that has just begun to compact. Have it elected, so that it commits and gets the whole backlog. The host compacts at every 1,000th index that it applies, with a state of 8 bytes, and confirms each save.
   - *Right answer.* A few seconds. Starting, applying it all and compacting once at the end takes 4 s, and drops the same entries.
   - *What it did.* It took 156 s. One million took 3 s, and two million 14 s. Six million at every 10,000th index took 19 s. A running cluster has it too: four million commands, proposed in one call, took 10 s to apply everywhere, or 114 s if each copy compacted what it had applied at each tick.

### What held

- 40,000 random runs of three and five copies, at the edge of README.md's condition on round trips and writes. The copies ticked out of step, and in half of the runs their clocks drifted. They had election timeouts from 2 to 90, heartbeats up to the slowest allowed, as few as one entry in flight, and `snapshot_ticks` down to 0. After power cuts, stuck disks and one-way links, a bare majority always applied a new command, and its elections ended. Every copy caught up once the links were mended and the commands stopped.
- The Rust boundary: 100,000 nodes at once, 200,000 made and dropped, one node passed through 40,000 threads, and eight clusters in parallel. Also the `borrowed` calls with their buffers overwritten afterward, a snapshot of over 4 GiB, settings of `u32::MAX`, and a `propose` that `Limits::memory` stops, which left the log as it was.
- Memory didn't creep up over 24 rounds of filling the log with 300 MB and compacting it, with commands from 10 to 200,000 bytes.

### For the owner to decide

README.md or NOTES.md names each of these gaps, or the condition that it breaks. The numbers go on from the last review's.

7. **With no byte limit, a large batch on a slow link is never applied.** Over links of 200,000 bytes a tick, in order, I gave each new leader 1,000 commands of 10,000 bytes. Its heartbeats waited behind the append, and it was replaced each time: 141 terms in 5,000 ticks, with no command applied. A limit of 100,000 bytes cured it. README.md only advises a limit for a transport that caps its messages.
8. **A restart with another cluster size isn't noticed, and the copies then disagree.** I restarted one follower as one of five, beside two new copies, and cut it off from the old two. Both groups had a leader and applied different entries at index 2, with no refusal. README.md forbids this, but it's how an operator might try to grow a cluster. Should `Saved` hold the id and the size?
9. **An `applied` that's too high skips commands silently.** Copies with empty disks and `applied` at 100, as when a service keeps its state but starts a new cluster, committed 50 commands and never told a host to apply one.
10. **A leader whose disk is slow, but not stuck, keeps its office.** It took 15 ticks for each save, one at a time, and couldn't reach one follower. It committed 199 of 3,000 commands in 3,000 ticks, though the two followers had quick disks and could reach each other. Syncing saves together cured it. Flaky links do the like: with 70% of a leader's messages lost each way, a command waited up to 163 ticks.
11. **Slow writes hold up elections.** With writes of 3 ticks, a round trip of 1, and `election_ticks` of 3, 30 and 30, the first election took a median of 180 ticks, and up to 897. With the default settings and writes of 19 ticks, nothing was applied in 10,000. A snapshot that took 21 ticks to save, on every copy at once, cost an election.
12. **A leader that's cut off still reports itself as leader after the others have applied new commands.** That happened in 198 of 200 runs, for up to 10 ticks, so a read that trusts `status` would be stale.
