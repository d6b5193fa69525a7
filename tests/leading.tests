// Taking commands, committing them, and leaving office.

import ../raft/config { Config }
import ../raft/core { Role }
import ../raft/helpers { append, at, from, log_of, spans_to }
import ../raft/log { Entry }
import ../raft/message { Message, Rejection }
import ../raft/outbox { Committed }
import ../raft/storage { Saved }
import ../raftcore { Node, Problem, Proposal, Status }
import ./nodes { apply, elected, grant, in_office, propose, stand, start }

test "a leader sends commands while it saves them" {
  var node = elected()
  proposal = node.propose([[7], []])
  expect proposal.first == 2 and proposal.term == 1
  expect proposal.instructions is [:save(save), :send(Message { to: 1, body: :append(sent), .. })]
    and save.keep == 1
    and save.entries.map(entry => entry.command) == [some([7]), some([])]
    and sent.entries == save.entries
  expect node.propose([]).instructions == []
}

test "by default an append has up to 1,000,000 bytes of commands" {
  second = each(400_000, 400_001)
  var node = in_office()
  sent = propose(edit node, [List.filled(600_000, u8(7)), List.filled(second, u8(8))])
  expect spans_to(1, sent) == if second == 400_000 { [(1, 2)] } else { [(1, 1), (2, 1)] }
}

test "an empty proposal does nothing" {
  var node = elected()
  expect node.propose([]) == Proposal { first: 2, term: 1, instructions: [] }
  expect node == elected()
}

test "a follower refuses commands, and names the leader once it knows" {
  var node = start()
  expect node.propose([[1]]) fails :not_leader(none)
  _ = node.receive(from(2, 1, append(at(0, 0), [])))
  expect node.propose([[1]]) fails :not_leader(some(2))
}

test "a follower's refusal says where to go" {
  expect "{Problem.not_leader(2)}" == "the leader is copy 2"
  expect "{Problem.not_leader(none)}" == "no leader is known yet"
}

test "a leader counts itself only once its own save is confirmed" {
  var node = elected()
  expect node.receive(from(1, 1, :accepted(at(1, 1)))) == [apply(1, 1)]
  _ = node.propose([[7]])
  _ = node.propose([[8]])
  expect node.receive(from(1, 1, :accepted(at(3, 1)))) == []
  expect node.confirm(3) == [:apply(Committed { index: 2, entry: Entry { term: 1, command: [7] } })]
  expect node.confirm(4) == [:apply(Committed { index: 3, entry: Entry { term: 1, command: [8] } })]
}

test "two followers can commit an entry while the leader's disk is stuck" {
  var node = elected()
  _ = node.propose([[7]])
  _ = node.receive(from(1, 1, :accepted(at(2, 1))))
  expect node.status().commit == 1
  _ = node.receive(from(2, 1, :accepted(at(2, 1))))
  expect node.status().commit == 2
}

test "the status is of the log, and not of what the host has applied" {
  var node = start(Saved { number: 1, term: 1, log: log_of([1, 1]) }, applied: 2)
  _ = node.receive(from(2, 3, append(at(2, 1), [2], commit: 1)))
  expect node.status()
    == Status { role: :follower, term: 3, leader: 2, last: at(3, 2), commit: 1, snapshot: 0 }
}

test "a leader's status tells how many entries are uncommitted" {
  var node = elected()
  _ = node.propose([[7], [8], [9]])
  expect node.status().last.index - node.status().commit == 4
  _ = node.confirm(3)
  _ = node.receive(from(1, 1, :accepted(at(2, 1))))
  expect node.status().last.index - node.status().commit == 2
}

test "a leader sends heartbeats at the pace that it's given" {
  var node = Node.new(Config { id: 0, cluster_size: 3, heartbeat_ticks: 3 }, Saved {}, 0)
  _ = stand(edit node)
  _ = node.confirm(1)
  _ = node.receive(from(1, 1, grant))
  for count in [0, 0, 2, 0, 0, 2] { expect node.tick(0).size == count }
}

test "a rejection keeps a leader in office, and a message of an earlier term doesn't" {
  (term, role) = each((2, Role.leader), (1, Role.follower))
  var node = start(Saved { term: 1 })
  _ = stand(edit node)
  _ = node.confirm(1)
  _ = node.receive(from(1, 2, grant))
  _ = node.confirm(2)
  for _ in 0..20 {
    _ = node.receive(from(1, term, :rejected(Rejection { index: 0, hint: at(0, 0) })))
    _ = node.tick(0)
  }

  expect node.status().role == role
}

test "a leader that steps down keeps its term and its vote, and waits to hear of a leader" {
  var node = elected()
  for _ in 0..19 { _ = node.tick(0) }
  _ = node.propose([[7]])
  expect node.tick(0) == []
  expect node.status() is Status { role: :follower, term: 1, leader: none, .. }
  expect node.receive(from(2, 1, :request_vote(at(9, 1)))) == []

  // Late answers, its own included, neither commit anything nor put it back in office.
  expect node.confirm(3) == []
  expect node.receive(from(1, 1, :accepted(at(2, 1)))) == []
  expect node.propose([[8]]) fails :not_leader(none)
  _ = node.receive(from(2, 2, append(at(0, 0), [])))
  expect node.propose([[8]]) fails :not_leader(some(2))
}
