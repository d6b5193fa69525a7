# Reviews

## 2027-01-06, at b75fd21

**No bug found.** I read the library and its claims, and tried the built crate from a Rust host of my own, which isn't committed.

- 20,000 random runs of three and five copies. They had lost, late and repeated messages, one-way links, stuck disks, power cuts, hosts ahead of their disks, compaction up to every tick, and settings that changed at each restart. The copies always agreed, and no message, confirmation or restart was refused. Each call's appends were in order, full, and within the limits, but for gap 1 below. A connected majority always applied new commands, and every copy caught up once it was mended.
- The splits of the ticket's cases 1 and 2, and its case 8. Empty commands beside one that's over the limit, and limits of 0, 1 and 2^56. Numbers past 2^56, such as a limit of `Some(usize::MAX)`, are refused, and a handle still works after such a refusal.
- Size and time. Two million commands took 3 s, or 16 s at one per append. Later calls were no slower with that log, or with a snapshot of 200 MB.
- The demo, README.md's example, and moving a node to another thread.

### For the owner to decide

README.md or NOTES.md names each of these gaps. I tried them because they could hurt a user. Each has three copies and the default settings, unless it says otherwise.

1. **One command that the transport can't carry stops the cluster, with no error.** With a limit of 1,000 bytes, and a transport that drops any append with more, `propose` took a command of 1,001. Neither it nor any of 1,000 later commands was applied in 1,000 ticks. The leader kept its office, and sent 2.5 million entries. Should `propose` refuse a command that's over the copy's own limit? That wouldn't cover one that a leader inherits.
2. **On a transport that reorders, splitting does cost extra round trips.** I proposed 100 commands of 10 bytes at each of 100 ticks, and each message took a random 1 to 2 ticks. Is the ticket's "no extra round trips" only meant for ordered links?

   | Delivery | Limit | Ticks until every copy had applied them | Times that each entry was sent |
   |-|-|-|-|
   | in order | 10 | 106 | 1 |
   | any order | none | 104 | 1 |
   | any order | 100 | 233 | 84 |
   | any order | 10 | 1,962 | 805 |
   | any order | 10, with 64 entries in flight | 2,085 | 53 |

   Loss costs too, even in order. Over a link that carries 1 MB a tick, 50 MB of commands in appends of 100,000 bytes took 51 ticks, or 152 if 1% of the messages were lost.
3. **A snapshot that the transport can't carry strands a follower, with no error.** With a state of 5,000 bytes and a cap of 4,000, it was sent 20 times in 1,000 ticks, and the follower stayed at index 1. The other follower was cut off, so the leader committed nothing, but it kept its office.
4. **A copy that rejoins with an empty disk isn't noticed, and a committed command can be lost.** The leader and one follower applied a command at index 2. I cut the leader off, and restarted that follower from `Saved::with_defaults()`. The two followers elected a leader, and a different entry was applied at 2. README.md forbids this, but there's no other way to replace a failed disk, since the set of copies is fixed.
5. **A busy leader that keeps compacting at its commit index can keep a follower on snapshots.** With ten commands and a compaction at each tick, and a tick for each message, a follower that had been cut off for 10 ticks restored 163 snapshots in the next 490. README.md advises compacting some way behind.
6. **A client needs its own timeout and its own ids.** A leader that was cut off took commands at 2 to 6. A thousand ticks after it rejoined, the log ended at 2, so four clients had no answer. A command that was proposed again, after its leader stopped hearing the others, was applied at both 2 and 4.

### What's called proved

The claims bear out all that README.md says of whole clusters. Three of the rules for a call said more than their claims, so README.md now says which part of each is only tested:
- A split covers the entries that are due, but the claim takes those from `send_limit`, which the code uses too.
- A copy counts only real yeses, but no claim says that it remembers each one, or that the round which it expects is the one that it sent.
- A copy with a working leader never says yes, but that's by its own record of its leader and its quiet ticks, which no claim ties to what it has heard.
