// What a leader sends from the entries that it has compacted, and is sparing for a follower.

import ../raft/config { Config, NodeId }
import ../raft/helpers { at, defaults, from, rejected, snapshot, state_at, to }
import ../raft/log { Entry, Index, Position }
import ../raft/message { Append }
import ../raft/outbox { Instruction }
import ../raftcore { Node }
import ./nodes { acknowledge_all, in_office, propose }

// Commits each command, compacts them all, and confirms that save.
fn commit_and_compact(edit node: Node, commands: [Str]) {
  for command in commands {
    _ = propose(edit node, [copy command.bytes])
    acknowledge_all(edit node)
  }

  last = node.status().last.index
  _ = node.compact(last, state_at(last))
  _ = node.confirm(node.outbox.issued)
}

// Has a follower reject `index`, and expects it to be sent the snapshot at that index.
fn expect_snapshot(edit node: Node, id: NodeId, index: Index, hint: Position) {
  expect node.receive(from(id, 1, rejected(index, hint)))
    == [:send(to(id, 1, :snapshot(snapshot(at(index, 1)))))]
}

// Returns a leader that has sent the last copy its snapshot at 3, and has since compacted at 6.
fn sparing(config: Config) -> Node {
  var node = in_office(config)
  commit_and_compact(edit node, ["aaaa", "bbbb"])
  expect_snapshot(edit node, config.cluster_size - 1, 3, hint: at(0, 0))
  commit_and_compact(edit node, ["cccc", "dddd", "eeee"])
  node
}

fn acknowledge(edit node: Node, id: NodeId, index: Index) -> List<Instruction> {
  node.receive(from(id, 1, :accepted(at(index, 1))))
}

// An append of these commands, which come after the index `after`.
fn append_to(id: NodeId, after: Index, commands: [Str]) -> Instruction {
  entries = commands.map(command => Entry { term: 1, command: copy command.bytes })
  :send(to(id, 1, :append(Append { previous: at(after, 1), entries, commit: 6 })))
}

test "spared entries are split like any others" {
  var node = sparing(Config { ..defaults, max_append_bytes: 8 })
  expect acknowledge(edit node, 2, 3)
    == [append_to(2, 3, ["cccc", "dddd"]), append_to(2, 5, ["eeee"])]
  expect node.status().snapshot == 6
}

// Returns a leader whose grace is 30 ticks, after `ticks` in which copy 2 was silent. Expects the
// last heartbeat to that copy to follow on from the index `after`.
fn after_silence(ticks: Int, after: Index) -> Node {
  var node = sparing(Config { ..defaults, snapshot_ticks: 5 })
  for now in 1..=ticks {
    acknowledge_all(edit node)
    heartbeats = node.tick(0)
    if now == ticks {
      expect heartbeats == [append_to(1, 6, []), append_to(2, after, [])]
    }
  }

  node
}

test "a follower that's silent for just under a grace is still spared its entries" {
  var node = after_silence(29, after: 3)
  expect acknowledge(edit node, 2, 3) == [append_to(2, 3, ["cccc", "dddd", "eeee"])]
}

test "a follower that's silent for a whole grace gets the later snapshot" {
  var node = after_silence(30, after: 6)
  expect acknowledge(edit node, 2, 3) == []
  expect_snapshot(edit node, 2, 6, hint: at(3, 1))
}

test "entries that are spared for one follower may be sent to another" {
  var node = sparing(Config { id: 0, cluster_size: 5 })
  expect acknowledge(edit node, 3, 3) == [append_to(3, 3, ["cccc", "dddd", "eeee"])]
}

test "spared entries go at the first tick after their follower has them, whoever else lacks them" {
  var node = sparing(Config { id: 0, cluster_size: 5 })
  _ = acknowledge(edit node, 4, 6)
  _ = node.tick(0)
  expect acknowledge(edit node, 3, 3) == []
  expect_snapshot(edit node, 3, 6, hint: at(3, 1))
}
