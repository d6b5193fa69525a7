# raftcore

The election and log replication decisions of Raft, as a library for Rust. Three or five copies of a service each hold a `Node`, tell it what happens, and carry out the instructions that it returns. The library does no I/O, and has no clock or randomness of its own.

## Build it and run the demo

    stet release raftcore.stet --lib rust -o dist/rust
    cargo run --manifest-path hosts/rust/Cargo.toml

The demo is a replicated key-value store whose leader loses power, and is brought back by a snapshot after the others have compacted. hosts/rust/src/lib.rs is a host to start from. In your own crate, depend on `stet_raftcore = { path = "dist/rust" }`.

## Use it

| Call | When |
|-|-|
| `Node::new(&config, &saved, applied)` | At startup, with what's on disk and synced, and the last index that your own state already includes |
| `tick(random)` | At a steady rate, with a fresh random number |
| `receive(&message)` | A peer's message arrives |
| `propose(&commands)` | Clients have commands. A copy that isn't the leader refuses, and names the leader if it can |
| `confirm(number)` | That save, and all before it, would now survive a power cut |
| `compact(index, &state)` | You want the entries up to a committed index dropped, and have bytes for your state at that index |
| `status()` | You want the role, the term, the leader, the commit index or the latest snapshot's index |

```rust
use std::collections::VecDeque;
use stet_raftcore::{Config, Instruction, Node, Role, Saved};

fn main() -> Result<(), Box<dyn std::error::Error>> {
    let mut disks = vec![Saved::with_defaults(); 3];
    let mut nodes = Vec::new();
    for id in 0..3 {
        nodes.push(Node::new(&Config::with_defaults(id, 3), &disks[id], 0)?);
    }

    let mut commands = vec![b"hello".to_vec()];
    let mut work = VecDeque::new();
    for now in 0..30 {
        for id in 0..3 {
            let random = (now + 3 * id) as u32; // Use a real random number.
            work.push_back((id, nodes[id].tick(random)?));
            if nodes[id].status()?.role == Role::Leader && !commands.is_empty() {
                work.push_back((id, nodes[id].propose(&std::mem::take(&mut commands))?.instructions));
            }
            while let Some((id, instructions)) = work.pop_front() {
                for instruction in instructions {
                    match instruction {
                        Instruction::Save(save) => {
                            let disk = &mut disks[id];
                            (disk.number, disk.term, disk.vote) = (save.number, save.term, save.vote);
                            disk.owner = Some(save.owner);
                            let base = disk.snapshot.as_ref().map_or(0, |old| old.last.index);
                            disk.log.truncate(save.keep - base);
                            if let Some(snapshot) = save.snapshot {
                                disk.log.drain(..disk.log.len().min(snapshot.last.index - base));
                                disk.snapshot = Some(snapshot);
                            }
                            disk.log.extend(save.entries);
                            // With a real disk, wait for the sync before you confirm.
                            work.push_back((id, nodes[id].confirm(save.number)?));
                        }
                        Instruction::Send(message) => {
                            work.push_back((message.to, nodes[message.to].receive(&message)?));
                        }
                        Instruction::Apply(committed) => {
                            if let Some(command) = committed.entry.command {
                                println!("copy {id} applies {}", String::from_utf8(command)?);
                            }
                        }
                        Instruction::Restore(snapshot) => {
                            println!("copy {id} replaces its state with {:?}", snapshot.state);
                        }
                    }
                }
            }
        }
    }
    Ok(())
}
```

Each host has to do its part:
- Start a node's instructions in the order that they were returned. Nothing has to wait for a save.
- Write saves in order, each whole or not at all, as a log of checksummed records does. Confirm one only after it's synced.
- Restart from a disk that has every confirmed save. A copy that has lost its disk mustn't rejoin.
- Write each save's `owner`, which is the copy's id and cluster size, and give it back in `Saved`. A start with another id or size is then refused, as `WrongOwner`, so a cluster can't be grown that way. A state that was saved before this was recorded starts with `owner: None`, and isn't checked until its next save.
- Sync what you read back before you give it to `Node::new`, which counts all of it as confirmed. After a process crashes, its file may show saves that a power cut would still lose.
- Deliver only this cluster's messages, unaltered. They may be lost, late, reordered or repeated.
- Tell a client that its command worked only when the entry at that index is applied, and has the proposal's term.
- Give `compact` bytes for your state after applying just up to that index, in a form that any copy's host can restore.
- Write a save's snapshot and its cut of the log together, whole or not at all. A save's `keep` is an index, and `Saved.log` has only the entries after the snapshot. A leader's snapshot may be past the end of your log.
- On `Restore`, replace your whole state before you apply anything after it. If you keep that state on disk, change it and its index together.
- Carry, save and restore snapshots even if you never compact, since another copy may. So upgrade every copy before any compacts. A state that was saved before snapshots existed starts with `snapshot: None`.

The library takes any number of commands, so limiting the uncommitted ones is the host's job. On the leader, `status.last.index - status.commit` is how many entries are uncommitted, and you can put off `propose` while that's too high. It includes the empty entry that a new leader adds. Until that one commits, it may also include entries that were committed earlier, or all those after the snapshot, after a restart.

## If your links are slow, or your transport caps a message's size

Set `max_append_bytes`, the most bytes of commands that a leader puts in one append. The default is 1,000,000. `None` asks for no limit, and 0 is refused.

    Config { max_append_bytes: Some(4_000_000), ..Config::with_defaults(id, 3) }

A leader sends what doesn't fit as further appends, in order and from one call. The limit is only about what a copy sends, so set it on every copy, since any may become the leader. Copies may have different limits, and may restart with another.

**On a slow link, keep the limit to what the link carries in half of the shortest `election_ticks`.** Heartbeats wait behind an append, so a follower hears nothing until all of it has arrived. If that takes an election timeout, the leader is replaced, and the commands may never be applied. With the default `election_ticks` of 10, the default limit needs 200,000 bytes a tick to each follower, and a link that carries 20,000 needs a limit of 100,000. If the followers share a link, divide by their number. A single command has to cross in that time too, and so does a snapshot if it holds up the messages behind it.

**Under a cap, leave room for your own encoding.** Only the commands' own bytes count, and an append may have as many as `max_in_flight` entries. So take the transport's cap, and subtract the most that you add to a message, and `max_in_flight` times the most that you add to an entry. With a cap of 4 MiB, 256 bytes for a message and 32 for each of 1,024 entries, that leaves 4,161,280. If your encoding makes the commands themselves longer, as base64 does, divide by that factor too.

- **A command that's over the limit by itself is still sent,** alone in its append. If your transport can't carry it, nothing after it gets through either. So turn such a command away before you call `propose`.
- **A snapshot goes whole,** whatever the limit. The next section says what to do if it's too large.
- **Deliver a follower's messages in order if you can,** as one connection does. If an append is lost or overtaken, the leader sends everything after the gap again. That's safe, but where it keeps happening, the traffic grows with the square of the number of appends in flight. A lower `max_in_flight` keeps that number down.
- **The limit doesn't slow the sending.** One call may still give a follower `max_in_flight` entries, so your queue needs room for them all. The follower makes a save for each append, and can sync several before it confirms the last.

## Snapshots

Any copy may compact at any time, up to the commit index in its status. A leader sends its snapshot, in one message, to a follower that needs entries which it has dropped. It sends that follower no other until it's acknowledged, or `snapshot_ticks` (50 by default) have passed and the follower has answered again. So make that longer than a snapshot takes to arrive, be saved and be acknowledged. A host is told to restore only if the next position that it needs has been dropped.

**A follower restores once and then keeps up,** however often and however close to its commit index the leader compacts. That's provided its snapshot arrives within `snapshot_ticks`, and entries can reach it well faster than they're proposed. At most `max_in_flight` reach it in a round trip. Once a leader has sent a follower a snapshot, it *spares* the entries that the follower still needs: it keeps them in memory, even after you compact them. Compacting isn't put off. You get the save at once, the disk's log is cut, and `status` shows the new snapshot.

Sparing has limits, so that no follower makes the leader's memory grow without bound. They use a *grace* of `2 * (snapshot_ticks + election_ticks)` ticks, which is 120 by default.
- A follower that has been silent for a grace is spared nothing.
- A follower's *allowance* is how many entries the log had after its snapshot, one grace after that was sent. One that stays further than that behind the leader's latest snapshot, for a grace on end, can't keep pace. It's spared nothing, and gets a later snapshot when it needs one.
- If a snapshot isn't acknowledged within `snapshot_ticks`, the follower is sent a later one, and is spared only the entries after the last two. It restores the later one too, unless it has got that far by the time it arrives.
- Only a leader spares entries, so a new leader may send another snapshot.

Under a steady load, budget the leader's memory for twice the entries that you leave uncompacted, plus three graces' worth of commands.

**If the state is too large for a message,** store it yourself, and give a name for it as the bytes, such as a hash. That also keeps the save quick, which matters since a copy's answers wait for it.
- Sync the named state, and have it ready for the others to fetch, before you call `compact`.
- When a snapshot message arrives, fetch and sync what it names before you pass it to `receive`. Do that even if your own state is further on, since your copy will save the name, and may restart from it or send it on. If you can't fetch it, drop the message, and the leader will send its latest after the wait.
- Keep a named state until the save of a later snapshot is confirmed.

**Compacting some way behind saves slow followers that first snapshot.** If you compact at the commit index, a follower that hasn't been sent even one of those entries needs the whole state. So take the bytes now, and give them to `compact`, with the index that they were taken at, once the commit index is well past it. Followers within that margin then catch up by entries. Do it on every copy, since any may become the leader.

**If a restore passes over the index of a client's command,** tell the client that the outcome is unknown, as after a timeout. That entry will never be applied here, so you can't check its term, and the snapshot may or may not include the command. To find out, or to make a retry safe, give each command an id, and keep the ids that have been applied in your state.

## When commands get applied

A majority that can reach each other both ways, and their disks, gets new commands applied, whichever other links are down, and whenever its copies compact. A leader that hears from no majority for `2 * election_ticks` ticks steps down, so that the others can replace it. This needs:
- **Disks and links that are quick enough.** A round trip plus two disk writes should take at most half of the shortest `election_ticks` in the cluster. Elections fail more often as that grows, until none succeeds. A copy that has time for a round trip, but not for the writes too, can keep starting elections that it never finishes. A follower doesn't answer while it waits for its disk, so writes that take `2 * election_ticks` ticks also unseat a leader. That includes the writes of snapshots.
- **Heartbeats that come in time.** Measured in real time, each copy's heartbeat interval should be shorter than the others' election timeouts. The timeouts needn't be alike, but replacing a leader takes as long as the slowest copy that's needed for a majority.
- **A transport that can carry each message,** including the largest command and the largest snapshot. An append has to cross well within an election timeout, so lower `max_append_bytes` for a slow link.
- **Fresh random numbers,** which differ from copy to copy and from one start to the next. Elections are won by chance, so there's no fixed bound on how long they take.

A copy starts an election only after a majority has said that they would vote for it (a pre-vote), and one that has a working leader never says so. So followers with bad links or hasty timers don't unseat a leader that the rest can hear, and nor does one that returns from being cut off. The exception is a copy whose term is already later than the leader's, which costs an election to rejoin.

A leader whose own links are flaky may serve slowly for as long as it keeps its office. A follower that's cut off from the leader, in either direction, may fall behind, and catches up once the link is mended.

## What's proved

These hold for any run of three or five real nodes whose hosts do their part, with any messages lost, repeated or reordered, power cuts that lose unconfirmed saves, and any copy compacting at any time. model/cluster.stet defines those runs, and has the claims, most of them in `rules_always_hold`.
- No two copies ever apply different commands at the same log position.
- A copy votes for at most one candidate per election term, even across restarts.
- No vote or acknowledgment goes out until the host confirms that the state behind it is saved.
- Whatever has been applied stays on a majority of the disks, as entries or within snapshots.
- Any snapshot that a copy restores or saves has the bytes that some host gave to `compact` for that same committed index. Whether those bytes are true to that host's state is up to the host.
- Every command that's applied was given to `propose`, which reported that index and term for it.
- If the entry that's applied at a proposal's index has the proposal's term, it has the proposal's command. No two proposed commands get the same index and term. So a host that follows the rule above never tells a client "done" wrongly.
- Every message is for another copy of the cluster, which never refuses it, however late it comes. Nor does a copy refuse to restart from what it saved, or the confirmation of a save that it asked for.

These hold for each call, whatever it's given:
- A copy applies positions in order, each once, from where the host said that it had got to. It skips only those that a restore covers. It tells the host to restore just when the next position has been dropped, and by its first tick after a restart.
- `compact` is refused just when the index is past the commit index, and does nothing at or before the latest snapshot. Otherwise it takes effect in that call, whatever the followers need, and keeps the given bytes and every later entry.
- A follower that takes a snapshot keeps the entries after it if its log has the snapshot's last position, and otherwise none. Its snapshot and its commit index never go back while it runs.
- Whatever a call changes in the term, the vote, the snapshot or the entries is in one save, which records the copy's id and cluster size.
- A copy never starts from a state that records another id or cluster size.
- A leader sends a follower a snapshot only in answer to a rejection from it.
- An append has at most `max_append_bytes` bytes of commands, unless it has just one entry. Its entries are those of the leader's log at its positions, unaltered and in order, even if they were spared.
- When a leader splits entries for a follower, the appends cover just those entries, in order, with no gap or overlap. Each but the last has no room for the next entry. It's only tested that the leader picks the right entries to send, and that the call returns all of the appends, in order.
- `propose` puts exactly the given commands at the index and term that it reports. No other call adds a command to a leader's log.
- A refused call changes nothing.
- A message is refused if it names a log position of a later term than its own.
- While a follower names a leader, it refuses an append or a snapshot from any other copy in that term. No other message of that term from such a copy changes its log, its commit index or its leader.
- For each unconfirmed save, a copy holds back at most one message of each kind to each copy, however long it waits.
- A copy starts a new term only when a majority, counting itself, has said yes in one round of a pre-vote. Otherwise its term rises only to that of a message that isn't part of a pre-vote. It's only tested that it counts every yes to its latest request, and none to an earlier one.
- In a pre-vote, a copy never says yes to one whose log is behind its own. Nor does it if it's the leader, or has a leader that has been quiet for fewer than `election_ticks` ticks. It's only tested that it keeps track of its leader, and counts those ticks correctly.
- Being asked for a pre-vote changes nothing in a copy but what it has to send. Neither asking nor being asked saves anything.
- A leader leaves office at once in these two cases, and in no other:
  - It gets a message of a later term, other than part of a pre-vote or a request for a vote.
  - So many copies have been silent for `2 * election_ticks` ticks of its time in office that the rest are no majority. Another copy is silent while the leader accepts no message of its own term from it, apart from those of a pre-vote. The leader itself is silent while it's waiting for its disk, and no new save is confirmed.
- No call panics, unless it runs out of memory or takes a counter, such as the number of saves or an index, past 2^56.

The proofs stop at the library's calls. They don't cover a host that breaks its part, or a peer that lies. A client that proposes a command again, not knowing what became of it, may get it applied twice. One that waits needs a timeout, since a lost command's index may stay empty until more are proposed.

## What's only tested

- **Progress.** The proofs don't say that anything gets applied. Simulations check that after random trouble any connected majority elects a leader and applies a new command. They also take links down in one direction, stall disks and mix timeouts, and expect a majority to apply a new command within 300 ticks, or 1,000 if each write and each message takes a tick. Some mix those failures with power cuts that lose saves, with a follower that's far behind, or with flaky links and far hastier copies. One checks that the elections come to an end. Others have the copies compact at random, up to every tick.
- That followers with bad links or hasty timers unseat nobody. Simulations give a minority any losses, timeouts and restarts, and expect no term to change.
- When a copy asks for an election, that each request has a new round, what restarts its wait, and for how long a follower ignores requests for votes.
- Which of the messages that wait for a save are the ones that get sent.
- That a restored state is what applying every command would have given. Simulations check that with hosts that sum their commands.
- That a follower which needs a snapshot gets one, the wait between snapshots, and that a lost one is made good.
- That a follower restores once and keeps up with a leader that keeps compacting, and that sparing entries keeps within its limits. Simulations draw the load, the habit of compacting and the links' delays, with followers that go silent, lose their snapshots or can't keep pace.
- That the time for compacting grows with the entries that are dropped, and not with those that are kept, and that their memory is freed.
- That splitting costs no round trips, on links that keep messages in order. A simulation runs a cluster with a limit and without, and expects each entry to reach each copy, and be committed by the leader, at the same tick. Others give the copies limits that differ and change, or reorder their appends, and expect commands to be applied.
- That with the default limit, large batches cost no election on links that carry 200,000 bytes a tick.
- Heartbeats, the limit on entries in flight, and how quickly a follower is repaired.
- What `status` reports, and which leader a refusal names.
- Which other damaged messages and saved states are refused. That's checked on every call, to catch a host's mistakes. It's no defense against a peer that lies.
- The Rust bindings and the demo, with up to a million commands. Memory was measured by hand: three copies that compact every 10,000 commands of 100 bytes took 13 MB with their hosts, both after 100,000 and after a million.

## Where things are

| Path | What it has |
|-|-|
| raftcore.stet | The calls that Rust makes |
| raft/ | Raft's rules (core and its parts), the outbox that holds messages for the disk, and what one call is proved to do (positions, steps, promises, asking, office, own_disk, splitting) |
| model/ | A cluster of real nodes, which the simulations run and the proofs are about, and lighter hosts for the tests under heavy load. It isn't in the crate |
| hosts/rust/ | The demo and its tests, which test/hosts.sh runs |
