// What a copy starts from, and what it tells a host that has restarted.

import ../raft/config { Config, Identity }
import ../raft/helpers { append, at, from, log_of, snapshot, to }
import ../raft/log { Entry }
import ../raft/message { Message }
import ../raft/outbox { Committed }
import ../raft/storage { Save, Saved }
import ../raftcore { Node, Problem, Status }
import ./nodes { apply, compacted, owner, request, save_vote, start, time_out }

test "a copy that has never run starts with any id and size" {
  cluster_size = each(3, 5)
  expect Node.new(Config { id: each(0..cluster_size), cluster_size }, Saved {}, 0) succeeds
}

test "a copy remembers its vote when it restarts" {
  var node = start(Saved { number: 7, term: 4, vote: 1 })
  expect node.receive(from(2, 4, request)) == []
  expect node.receive(from(2, 5, request)) == [save_vote(8, 5, 2)]
}

test "the state that a copy starts from counts as confirmed" {
  var node = start(Saved { number: 7, term: 4, vote: 1, log: log_of([4]) })
  expect node.receive(from(1, 4, :request_vote(at(1, 4)))) == [:send(to(1, 4, :vote(at(1, 4))))]
  expect node.receive(from(1, 4, append(at(0, 0), [4]))) == [:send(to(1, 4, :accepted(at(1, 4))))]
}

test "a restarted copy applies only what the host hasn't" {
  var node = start(Saved { number: 1, term: 1, log: log_of([1]) }, applied: 2)
  expect node.receive(from(1, 1, append(at(1, 1), [1, 1, 1], commit: 4)))
      is [:save(_), third, fourth]
    and third == apply(3, 1)
    and fourth == apply(4, 1)
  expect node.receive(from(1, 1, append(at(4, 1), [], commit: 4))) == []
}

test "a restarted copy tells its host to restore once, and only if it's behind the snapshot" {
  applied = each(0..=6)
  var node = compacted([2, 2], applied)
  expect node.status() is Status { snapshot: 5, commit: 5, .. }
  expect node.tick(0) == if applied < 5 { [:restore(snapshot(at(5, 2)))] } else { [] }
  expect node.receive(from(1, 2, append(at(7, 2), [], commit: 7)))[1..]
    == [apply(6, 2), apply(7, 2)][max(applied - 5, 0)..]
}

test "a restore comes before the entries after it, if a message comes before the first tick" {
  var node = compacted([2], applied: 0)
  expect node.receive(from(1, 2, append(at(6, 2), [], commit: 6)))[1..]
    == [:restore(snapshot(at(5, 2))), apply(6, 2)]
}

test "a copy doesn't start from a state that none could have saved" {
  expect start(Saved { term: 1, vote: 3 }) fails :malformed
  expect start(Saved { term: 2, log: log_of(each([3], [0], [2, 1])) }) fails :malformed
}

test "a copy doesn't start from a snapshot that none could have saved" {
  expect start(Saved {
    term: 2,
    snapshot: snapshot(each(at(0, 1), at(1, 0), at(1, 3))),
  }) fails :malformed

  expect start(Saved { term: 2, log: log_of([1]), snapshot: snapshot(at(1, 2)) }) fails :malformed
}

test "another copy's state is refused as that, even if its vote is for no copy of this cluster" {
  other = Identity { id: 0, cluster_size: 5 }
  expect start(Saved { term: 1, vote: each(0, 4), owner: other }) fails :wrong_owner(other)
  expect "{Problem.wrong_owner(other)}"
    == "the state was saved by copy 0 of 5, and can't be started with another id or cluster size"
}

test "a state that records no owner gains one with its next save, and isn't saved just for that" {
  entry = Entry { term: 1, command: copy "a".bytes }
  var node = start(Saved { number: 4, term: 1, log: [entry] })
  expect time_out(edit node) is [
    :send(Message { to: 1, body: :request_pre_vote(_), .. }),
    :send(Message { to: 2, body: :request_pre_vote(_), .. }),
  ]
  expect node.receive(from(1, 1, append(at(1, 1), [], commit: 1)))
    == [:send(to(1, 1, :accepted(at(1, 1)))), :apply(Committed { index: 1, entry })]

  given = snapshot(at(1, 1))
  save = Save { number: 5, owner, term: 1, vote: none, keep: 1, entries: [], snapshot: given }
  expect node.compact(1, given.state) == [:save(save)]
}
