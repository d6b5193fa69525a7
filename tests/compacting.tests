// Compacting, taking a snapshot, and carrying on without the entries that were dropped.

import ../raft/core { Role }
import ../raft/helpers { append, at, entries_in, from, log_of, snapshot, state_at, to }
import ../raft/message { Rejection }
import ../raft/outbox { Committed }
import ../raft/storage { Save, Saved }
import ../raftcore { Status }
import ./nodes { ahead, compacted, expect_refusal, owner, stand, start, time_out }

test "compacting saves the snapshot, and doesn't write the later entries again" {
  var node = start()
  _ = node.receive(from(1, 2, append(at(0, 0), [1, 1, 2, 2], commit: 3)))
  save = Save {
    number: 2,
    owner,
    term: 2,
    vote: none,
    keep: 4,
    entries: [],
    snapshot: snapshot(at(2, 1)),
  }

  expect node.compact(2, state_at(2)) == [:save(save)]
  expect node.status() is Status { snapshot: 2, commit: 3, .. } and node.status().last == at(4, 2)
  expect entries_in(node.core.log) == log_of([2, 2])
  expect node.receive(from(1, 2, append(at(4, 2), [2])))
    is [:save(Save { keep: 4, snapshot: none, .. })]
}

test "compacting again does nothing, and compacting past the commit index is refused" {
  before = compacted([2, 2], applied: each(0, 7))
  var node = copy before
  index = each(0, 4, 5)
  expect node.compact(index, state_at(index)) == []
  expect node.compact(6, state_at(6)) fails :uncommitted(6)
  expect node == before
}

test "a snapshot and the cutting of the log are one save, which its acknowledgment waits for" {
  var node = start(Saved { term: 1, log: log_of([1, 1, 1, 1]) })
  given = snapshot(at(3, 2))
  save = Save { number: 1, owner, term: 2, vote: none, keep: 3, entries: [], snapshot: given }
  expect node.receive(from(1, 2, :snapshot(given))) == [:save(save), :restore(given)]
  expect node.receive(from(1, 2, :snapshot(given))) == []
  expect node.receive(from(1, 2, append(at(3, 2), []))) == []
  expect node.confirm(1) == [:send(to(1, 2, :accepted(at(3, 2))))]
}

test "a leader sends its snapshot while it's saving it" {
  var node = ahead()
  _ = node.compact(3, state_at(3))
  expect node.receive(from(2, 1, :rejected(Rejection { index: 3, hint: at(0, 0) })))
    == [:send(to(2, 1, :snapshot(snapshot(at(3, 1)))))]
}

test "a leader's disk is silent while it saves a snapshot, and is heard when it has" {
  (confirms, role) = each((false, Role.follower), (true, Role.leader))
  var node = ahead()
  _ = node.compact(2, state_at(2))
  _ = node.compact(3, state_at(3))
  for tick in 0..20 {
    if confirms and tick == 10 { _ = node.confirm(4) }
    _ = node.receive(from(1, 1, :accepted(at(3, 1))))
    _ = node.tick(0)
  }

  expect node.status().role == role
}

test "a candidate may win, or time out, while it's saving a snapshot" {
  var node = start()
  _ = node.receive(from(1, 1, append(at(0, 0), [1], commit: 1)))
  _ = node.confirm(1)
  _ = stand(edit node)
  _ = node.compact(1, state_at(1))
  _ = node.confirm(2)
  (wins, role) = each((true, Role.leader), (false, Role.follower))
  _ = if wins { node.receive(from(1, 2, :vote(at(1, 1)))) } else { time_out(edit node) }
  expect node.status().role == role
}

test "a copy with no entries votes and stands by its snapshot's position" {
  var node = compacted([])
  expect node.receive(from(1, 2, :request_vote(each(at(4, 2), at(9, 1))))) == []
  _ = node.receive(from(1, 2, :request_vote(at(5, 2))))
  expect node.confirm(2) == [:send(to(1, 2, :vote(at(5, 2))))]
  _ = stand(edit node)
  expect node.confirm(3)[0] == :send(to(1, 3, :request_vote(at(5, 2))))
}

test "an append that's all been dropped is answered with the snapshot's position" {
  var node = compacted([2])
  late = each(append(at(0, 0), []), append(at(1, 1), [1, 1]), append(at(3, 1), [2, 2]))
  expect node.receive(from(1, 2, late)) == [:send(to(1, 2, :accepted(at(5, 2))))]
  expect node.status().last == at(6, 2)
}

test "an append that starts among dropped entries gives the rest, if it agrees with the snapshot" {
  var node = compacted([2])
  expect_refusal(node, from(1, 3, append(at(3, 1), [1, 3, 3])), :contradiction)
  expect node.receive(from(1, 3, append(at(3, 1), [1, 2, 2, 3])))
    == [:save(Save { number: 2, owner, term: 3, vote: none, keep: 6, entries: log_of([3]) })]
  expect node.confirm(2) == [:send(to(1, 3, :accepted(at(7, 3))))]
}

test "a leader that has compacted takes late acknowledgments, and goes on committing" {
  var node = ahead()
  _ = node.compact(3, state_at(3))
  expect node.receive(from(2, 1, :accepted(at(1, 1)))) == []
  expect node.propose([[9]]).first == 4
  _ = node.receive(from(1, 1, :accepted(at(4, 1))))
  expect node.confirm(4) == []
  expect node.confirm(5) is [:apply(Committed { index: 4, .. })]
}
