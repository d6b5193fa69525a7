# raftcore

raftcore lets three or five copies of a Rust service agree on one sequence of commands, using the Raft algorithm. It elects a leader, repairs followers whose logs differ, and says when a command is settled enough to apply.

The library only makes decisions. It does no I/O, and has no clock or randomness of its own. Each copy of your service, called a *host*, holds a `Node` and tells it what happens. The node returns instructions to save, send, apply or restore, and the host carries them out.

## Try it

These commands build the crate and run the demo:

```sh
stet release raftcore.stet --lib rust -o dist/rust
cargo run --manifest-path hosts/rust/Cargo.toml
```

The demo is a replicated key-value store whose leader loses power, and is brought back by a snapshot. Its host, hosts/rust/src/lib.rs, is a good one to start from.

In your own crate, depend on `stet_raftcore = { path = "dist/rust" }`. This whole program runs three copies in memory, and has them agree on one command:

```rust
use std::collections::VecDeque;
use stet_raftcore::{Config, Instruction, Node, Role, Saved};

fn main() -> Result<(), Box<dyn std::error::Error>> {
    let mut disks = vec![Saved::with_defaults(); 3];
    let mut nodes = Vec::new();
    for id in 0..3 {
        nodes.push(Node::new(&Config::with_defaults(id, 3), &disks[id], 0)?);
    }

    let mut commands = vec![b"hello".to_vec()];
    let mut work = VecDeque::new();
    for now in 0..30 {
        for id in 0..3 {
            let random = (now + 3 * id) as u32; // Use a real random number.
            work.push_back((id, nodes[id].tick(random)?));
            if nodes[id].status()?.role == Role::Leader && !commands.is_empty() {
                work.push_back((id, nodes[id].propose(&std::mem::take(&mut commands))?.instructions));
            }
            while let Some((id, instructions)) = work.pop_front() {
                for instruction in instructions {
                    match instruction {
                        Instruction::Save(save) => {
                            let disk = &mut disks[id];
                            (disk.number, disk.term, disk.vote) = (save.number, save.term, save.vote);
                            disk.owner = Some(save.owner);
                            let base = disk.snapshot.as_ref().map_or(0, |old| old.last.index);
                            disk.log.truncate(save.keep - base);
                            if let Some(snapshot) = save.snapshot {
                                disk.log.drain(..disk.log.len().min(snapshot.last.index - base));
                                disk.snapshot = Some(snapshot);
                            }
                            disk.log.extend(save.entries);
                            // With a real disk, wait for the sync before you confirm.
                            work.push_back((id, nodes[id].confirm(save.number)?));
                        }
                        Instruction::Send(message) => {
                            work.push_back((message.to, nodes[message.to].receive(&message)?));
                        }
                        Instruction::Apply(committed) => {
                            if let Some(command) = committed.entry.command {
                                println!("copy {id} applies {}", String::from_utf8(command)?);
                            }
                        }
                        Instruction::Restore(snapshot) => {
                            println!("copy {id} replaces its state with {:?}", snapshot.state);
                        }
                    }
                }
            }
        }
    }
    Ok(())
}
```

It prints:

```text
copy 0 applies hello
copy 1 applies hello
copy 2 applies hello
```

## The seven calls

| Call | When to make it |
|-|-|
| `Node::new(&config, &saved, applied)` | The copy starts. Give it what's on disk, and the last index that your own state already includes. |
| `tick(random)` | Time has passed. Call it at a steady rate, with a fresh random number. |
| `receive(&message)` | A message has arrived from another copy. |
| `propose(&commands)` | Clients have commands. A copy that isn't the leader refuses, and names the leader if it can. |
| `confirm(number)` | That save, and all before it, would now survive a power cut. |
| `compact(index, &state)` | You want a *snapshot* of your state to replace the entries up to a committed index. Any copy may do this at any time. |
| `status()` | You want the role, the term, the leader, the log's end, the commit index or the snapshot's index. |

## What every host must do

**Instructions and messages**
- Start a node's instructions in the order that they were returned. Nothing has to wait for a save.
- Deliver only this cluster's messages, unaltered. They may be lost, late, reordered or repeated.

**Saving**
- Write saves in order, each whole or not at all, as a log of checksummed records does. That includes a save's snapshot and its cut of the log. Confirm a save only after it's synced.
- Cut the log as the example does. A save's `keep` is an index, `Saved.log` has only the entries after the snapshot, and a leader's snapshot may be past the end of your log.
- Write each save's `owner`, which is the copy's id and cluster size, and give it back in `Saved`. A start with another id or size is then refused as `WrongOwner`.

**Restarting**
- Restart from a disk that has every confirmed save. The set of copies is fixed, and one that has lost its disk must never rejoin.
- Sync what you read back before you give it to `Node::new`, which counts all of it as confirmed. After a process crashes, its file may show saves that a power cut would still lose.
- Give the true `applied`, or 0 to have your state built again. If it's too high, commands are silently skipped.
- If a state was saved before snapshots or owners were recorded, give `None` for those. Its owner isn't checked until its next save.

**Snapshots**
- Give `compact` bytes for your state after applying just up to that index, in a form that any copy's host can restore.
- On `Restore`, replace your whole state before you apply anything after it. If you keep that state on disk, change it and its index together.
- Carry, save and restore snapshots even if you never compact, since another copy may. So upgrade every copy before any compacts.

**Clients**
- Tell a client that its command worked only when the entry at that index is applied, and has the proposal's term.
- Give a waiting client a timeout, since a lost command's index may stay empty until more are proposed. The outcome is then unknown, as it is if a restore passes over that index.
- A command that's proposed again may be applied twice. To learn an outcome, or to make a retry safe, give each command an id, and keep the ids that have been applied in your state.
- Don't rely on `status` alone to make a read current. A leader that's cut off goes on taking commands until it steps down, and they may never be applied.
- Limit the uncommitted commands, since the library takes any number. On the leader, put off `propose` while `status.last.index - status.commit` is too high. That count includes the empty entry that a new leader adds. Until that one commits, it may also include entries that were committed earlier, or after a restart, all those after the snapshot.

## When commands get applied

A majority that can reach each other both ways, and their disks, gets new commands applied, whichever other links are down, and whenever its copies compact. This needs four things:
- **Disks and links must be quick enough.** A round trip plus two disk writes should take at most half of the shortest `election_ticks` in the cluster. Elections fail more often as that grows, until none succeeds. A copy that has time for a round trip, but not for the writes too, can keep starting elections that it never finishes. A follower doesn't answer while it waits for its disk, so writes that take `2 * election_ticks` ticks unseat a leader, even if they're of snapshots.
- **Heartbeats must come in time.** In real time, each copy's heartbeat interval should be shorter than the others' election timeouts. The timeouts needn't be alike, but replacing a leader takes as long as the slowest copy that's needed for a majority.
- **The transport must carry every message.** A command that's over `max_append_bytes` by itself is still sent, alone, and a snapshot goes whole. If the transport can't carry one, nothing after it gets through either, so turn such a command away before you call `propose`.
- **Random numbers must be fresh,** and differ from copy to copy and from one start to the next. Elections are won by chance, so there's no fixed bound on how long they take.

A copy starts an election only after a majority has said that they would vote for it, which is called a *pre-vote*. So a follower with bad links or a hasty timer, or one that returns from being cut off, doesn't unseat a leader that the rest can hear. The exception is a copy whose term is already later than the leader's, which costs an election to rejoin.

A leader with flaky links or a slow disk may serve slowly for as long as it keeps its office. A follower that's cut off from the leader, in either direction, may fall behind, and catches up once the link is mended.

## Tuning

Change a setting as in `Config { max_append_bytes: Some(4_000_000), ..Config::with_defaults(id, 3) }`. Tune every copy, since any may become the leader. Their settings may differ, and may change at a restart.

| Setting | Default | What it sets |
|-|-|-|
| `election_ticks` | 10 | The shortest wait for a leader before a copy asks for an election. |
| `heartbeat_ticks` | 1 | How often a leader shows that it's alive. |
| `max_in_flight` | 1,024 | The most entries that a leader sends a follower without hearing back. |
| `max_append_bytes` | 1,000,000 | The most bytes of commands in one *append*, the message that carries entries. `None` means no limit, and 0 is refused. |
| `snapshot_ticks` | 50 | How long a leader waits before it sends a follower another snapshot. Make it longer than one takes to arrive, be saved and be acknowledged. |

### Slow links and capped messages

**On a slow link, keep `max_append_bytes` to what the link carries in half of the shortest `election_ticks`.** Heartbeats wait behind an append, and if it takes an election timeout to arrive, the leader is replaced, and the commands may never be applied. The defaults need 200,000 bytes a tick to each follower, and a link that carries 20,000 needs a limit of 100,000. If the followers share a link, divide by their number. A single command has to cross in that time too, and so does a snapshot if it holds up the messages behind it.

**If your transport caps a message's size, leave room for your own encoding.** Only the commands' own bytes count toward the limit. So take the cap, and subtract the most that you add to a message, and `max_in_flight` times the most that you add to an entry. With a cap of 4 MiB, 256 bytes for a message and 32 for each of 1,024 entries, that leaves 4,161,280. If your encoding makes the commands longer, as base64 does, divide by that factor too.

**The limit doesn't slow the sending.** What doesn't fit goes in further appends from the same call, so your queue needs room for `max_in_flight` entries. The follower makes a save for each append, and can sync several before it confirms the last.

**Deliver a follower's messages in order if you can,** as one connection does. If an append is lost or overtaken, the leader sends everything after the gap again. Where that keeps happening, the traffic grows with the square of the number of appends in flight. A lower `max_in_flight` keeps that number down.

### Compacting, and the leader's memory

A follower that needs entries which the leader has dropped is sent the leader's snapshot. **Compacting some way behind saves a slow follower from that.** Take your state's bytes now, and give them to `compact`, with their index, once the commit index is well past it. Followers within that margin then catch up by entries.

**A follower restores once and then keeps up,** however often and however close to its commit index the leader compacts. That's provided its snapshot arrives within `snapshot_ticks`, and entries can reach it well faster than they're proposed, at no more than `max_in_flight` in a round trip. It works because the leader *spares* the entries that such a follower still needs: it keeps them in memory, even after your `compact` has cut them from the disk.

Sparing has limits, so that no follower makes the leader's memory grow without bound. They use a *grace* of `2 * (snapshot_ticks + election_ticks)` ticks, which is 120 by default.
- A follower that has been silent for a grace is spared nothing.
- A follower's *allowance* is how many entries the log had after its snapshot, one grace after that was sent. One that stays further than that behind the leader's latest snapshot, for a grace on end, can't keep pace. It's spared nothing, and gets a later snapshot when it needs one.
- If a snapshot isn't acknowledged within `snapshot_ticks`, the follower is sent the latest when it next answers, and is spared only the entries after the last two. It restores that one too, unless it has got that far by the time it arrives.
- Only a leader spares entries, so a new leader may send another snapshot.

Under a steady load, budget the leader's memory for twice the entries that you leave uncompacted, plus three graces' worth of commands.

### A state that's too large for a message

Store the state yourself, and give `compact` a name for it, such as a hash. That also keeps the save quick.
- Sync the named state, and have it ready for the others to fetch, before you call `compact`.
- When a snapshot message arrives, fetch and sync what it names before you pass it to `receive`. Do that even if your own state is further on, since your copy will save the name, and may restart from it or send it on. If you can't fetch it, drop the message, and the leader will send its latest after the wait.
- Keep a named state until the save of a later snapshot is confirmed.

## What's proved

The proofs stop at the library's calls. They don't cover a host that breaks its duties, or a peer that lies.

**These hold for any run of three or five nodes,** with any messages lost, repeated or reordered, power cuts that lose unconfirmed saves, and any copy compacting at any time. model/cluster.stet defines those runs, and has the claims.
- No two copies ever apply different commands at the same log position.
- A copy votes for at most one candidate per election term, even across restarts.
- No vote or acknowledgment goes out until the host confirms that the state behind it is saved.
- Whatever has been applied stays on a majority of the disks, as entries or within snapshots.
- Any snapshot that a copy restores or saves has the bytes that some host gave to `compact` for that same committed index.
- Every command that's applied was given to `propose`, which reported that index and term for it, and for no other command. An entry that's applied at a proposal's index, with its term, has its command.
- Every message is for another copy of the cluster, which never refuses it, however late it comes. Nor does a copy refuse to restart from what it saved, or the confirmation of a save that it asked for.

**The rest hold for each call, whatever it's given.**

Applying and saving:
- A copy applies positions in order, each once, from where the host said that it had got to. It skips only those that a restore covers. It tells the host to restore just when the next position has been dropped, and by its first tick after a restart.
- Whatever a call changes in the term, the vote, the snapshot or the entries is in one save, which records the copy's id and cluster size.
- For each unconfirmed save, a copy holds back at most one message of each kind to each copy, however long it waits.

The log:
- `propose` puts exactly the given commands at the index and term that it reports. No other call adds a command to a leader's log.
- An append has at most `max_append_bytes` bytes of commands, unless it has just one entry. Its entries are those of the leader's log at its positions, unaltered and in order, even if they were spared.
- When a leader splits entries for a follower, the appends cover just those entries, in order, with no gap or overlap. Each but the last has no room for the next entry. It's only tested that the leader picks the right entries, and that the call returns all of the appends, in order.
- `compact` is refused just when the index is past the commit index, and does nothing at or before the latest snapshot. Otherwise it takes effect in that call, whatever the followers need, and keeps the given bytes and every later entry.
- A leader sends a follower a snapshot only in answer to a rejection from it.
- A follower that takes a snapshot keeps the entries after it if its log has the snapshot's last position, and otherwise none. Its snapshot and its commit index never go back while it runs.

Elections:
- A copy starts a new term only when a majority, counting itself, has said yes in one round of a pre-vote. Otherwise its term rises only to that of a message that isn't part of a pre-vote. It's only tested that it counts every yes to its latest request, and none to an earlier one.
- In a pre-vote, a copy never says yes to one whose log is behind its own. Nor does it if it's the leader, or has a leader that has been quiet for fewer than `election_ticks` ticks. It's only tested that it keeps track of its leader, and counts those ticks correctly.
- Being asked for a pre-vote changes nothing in a copy but what it has to send. Neither asking nor being asked saves anything.
- A leader leaves office at once in these two cases, and in no other:
  - It gets a message of a later term, other than part of a pre-vote or a request for a vote.
  - So many copies have been silent for `2 * election_ticks` ticks of its time in office that the rest are no majority. Another copy is silent while the leader accepts no message of its own term from it, apart from those of a pre-vote. The leader itself is silent while it's waiting for its disk, and no new save is confirmed.

Refusals:
- A refused call changes nothing.
- A copy never starts from a state that records another id or cluster size.
- A message is refused if it names a log position of a later term than its own.
- While a follower names a leader, it refuses an append or a snapshot from any other copy in that term. No other message of that term from such a copy changes its log, its commit index or its leader.
- No call panics, unless it runs out of memory or takes a counter, such as the number of saves or an index, past 2^56.

## What's only tested

**The proofs don't say that anything gets applied.** Simulations test that, and the rest of these:
- A connected majority applies a new command within 300 ticks, or 1,000 if each write and each message takes a tick, and its elections come to an end. The simulations mix one-way and flaky links, stuck disks, power cuts, uneven timeouts, followers that are far behind, and compacting at up to every tick.
- A minority of followers unseats nobody, whatever its losses, timeouts and restarts.
- A follower that needs a snapshot gets one, a lost one is sent again after the wait, and a restored state is what applying every command would have given.
- A follower restores once and keeps up, and sparing keeps within its limits, under many loads, delays and habits of compacting.
- On links that keep messages in order, splitting costs no round trips. Commands are still applied if appends are reordered, or the copies' limits differ and change.
- With the default limit, large batches cost no election on links that carry 200,000 bytes a tick.

Tests of a single copy check when it asks for an election, that each request has a new round, what restarts its wait, and for how long it ignores requests for votes. Others check heartbeats, the limit on entries in flight, how quickly a follower is repaired, and which held messages get sent. Others again check what `status` reports, which leader a refusal names, and which other damaged messages and saved states are refused.

Tests in Rust run the bindings, the example and the demo, with up to a million commands. It's also tested that compacting frees the dropped entries, and takes no longer for those that are kept. Measured by hand, three copies that compact every 10,000 commands of 100 bytes took 13 MB with their hosts, both after 100,000 commands and after a million.

## Where things are

| Path | What it has |
|-|-|
| raftcore.stet | The seven calls, with their claims. |
| raft/ | The code behind them, and its tests. Raft's rules are in core.stet and its parts, and outbox.stet holds messages for the disk. |
| claims/ | The words in which the claims say what one call may do. None of it runs. |
| model/ | A cluster of real nodes, and the proofs about it. It isn't in the crate. |
| tests/ | Tests of the calls, on one node. |
| simulations/ | Tests of whole clusters, in a file for each rule. |
| hosts/rust/ | The demo and its tests, which test/hosts.sh runs. test/readme.sh runs the example above. |

To check it all, run `stet prove --thorough`, and then `stet test --thorough --scripts`.
