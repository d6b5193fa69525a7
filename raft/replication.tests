import ./config { Config }
import ./core { Core }
import ./helpers {
  append, at, defaults, entries_in, follower, from, leader, log_of, rejected, spans_to, stand, to,
}
import ./message { Message }

test "a new leader adds an entry of its own, and asks where its followers are" {
  var core = leader(3, [1, 2])
  expect entries_in(core.log) == log_of([1, 2, 3])
  expect core.tick(0).messages == [to(1, 3, append(at(2, 2), [])), to(2, 3, append(at(2, 2), []))]
  expect core.receive(from(1, 3, :accepted(at(2, 2)))).messages == [to(1, 3, append(at(2, 2), [3]))]
}

test "a new leader tells the others at once" {
  var core = follower(1, [1])
  _ = stand(edit core)
  _ = core.receive(from(0, 2, :vote(at(1, 1))))
  expect core.receive(from(1, 2, :vote(at(1, 1)))).messages == [
    to(0, 2, :accepted(at(2, 2))),
    to(1, 2, append(at(1, 1), [])),
    to(2, 2, append(at(1, 1), [])),
  ]
}

test "a follower replaces its log from the first entry that differs" {
  var core = follower(2, [1, 1, 2, 2, 2])
  decision = core.receive(from(1, 3, append(at(1, 1), [1, 3])))
  expect entries_in(core.log) == log_of([1, 1, 3]) and decision.keep == 2
  expect decision.messages == [to(1, 3, :accepted(at(3, 3)))]
}

test "a late append cuts nothing off, and only its own entries are acknowledged" {
  var core = follower(1, [1, 1, 1])
  expect core.receive(from(1, 1, append(at(0, 0), [1]))).messages == [to(1, 1, :accepted(at(1, 1)))]
  expect entries_in(core.log) == log_of([1, 1, 1])
}

test "an old leader's entries are turned away" {
  var core = follower(2, [])
  expect core.receive(from(1, 1, append(at(0, 0), [1]))).messages == [to(1, 2, :outdated)]
  expect entries_in(core.log) == [] and core.leader is none
}

test "a candidate gives way to the leader of its term, and keeps its vote" {
  var core = follower(0, [])
  _ = stand(edit core)
  _ = core.receive(from(1, 1, append(at(0, 0), [])))
  expect core.role == :follower and core.leader == 1 and core.vote == 0
}

test "heartbeats put off an election, even if they're rejected" {
  previous = each(at(0, 0), at(5, 1))
  var core = follower(1, [])
  for _ in 0..30 {
    expect core.tick(0).messages == []
    _ = core.receive(from(1, 1, append(previous, [])))
  }
}

test "a rejection skips the terms that can't match" {
  var core = follower(4, [1, 2, 4, 4, 4])
  reply = core.receive(from(1, 5, append(at(4, 3), []))).messages
  expect reply == [to(1, 5, rejected(4, at(2, 2)))]

  var boss = leader(5, [1, 3, 3, 3])
  probe = boss.receive(from(1, 5, rejected(4, at(2, 2)))).messages
  expect probe == [to(1, 5, append(at(1, 1), []))]
  expect boss.receive(from(1, 5, rejected(4, at(2, 2)))).messages == []
}

test "a follower gets no more than max_in_flight entries ahead of its answers" {
  var core = leader(2, [1, 1, 1, 1], Config { ..defaults, max_in_flight: 2 })
  _ = core.receive(from(1, 2, rejected(4, at(0, 0))))
  expect core.receive(from(1, 2, :accepted(at(0, 0)))).messages
    == [to(1, 2, append(at(0, 0), [1, 1]))]
  expect core.propose([[9]]).messages == [to(0, 2, :accepted(at(6, 2)))]
  expect core.receive(from(1, 2, :accepted(at(1, 1)))).messages == [to(1, 2, append(at(2, 1), [1]))]
}

test "late answers don't set a follower back" {
  var core = leader(2, [1])
  _ = core.receive(from(1, 2, :accepted(at(2, 2))))
  expect core.receive(from(1, 2, each(rejected(1, at(0, 0)), :accepted(at(1, 1))))).messages == []
  expect core.progress[1].matched == 2
}

// Returns a leader of term 2, which has sent copy 1 two commands, and then a third. The copy has
// acknowledged only the entries before them.
fn streaming_leader() -> Core {
  var core = leader(2, [1])
  _ = core.receive(from(1, 2, :accepted(at(2, 2))))
  _ = core.propose([[7], [8]])
  _ = core.propose([[9]])
  core
}

test "the first rejection after a lost append starts a repair, from what was acknowledged" {
  var core = streaming_leader()
  hint = each(at(2, 2), at(1, 1))
  expect core.receive(from(1, 2, rejected(4, hint))).messages == [to(1, 2, append(at(2, 2), []))]
  expect core.receive(from(1, 2, rejected(5, hint))).messages == []
  expect core.receive(from(1, 2, :accepted(at(2, 2)))).messages
      is [Message { body: :append(resent), .. }]
    and resent.entries == entries_in(core.log)[2..]
}

test "a late rejection of a position that has since been acknowledged resends nothing" {
  var core = streaming_leader()
  expect core.receive(from(1, 2, rejected(2, at(1, 1)))).messages == []
}

test "a late acknowledgment doesn't end the search for where two logs agree" {
  var core = streaming_leader()
  _ = core.receive(from(1, 2, rejected(5, at(4, 2))))
  expect core.receive(from(1, 2, :accepted(at(2, 2)))).messages == []
}

test "an old term's entry is only committed along with one of the leader's own" {
  var core = leader(4, [1, 2])
  for peer in 0..3 { _ = core.receive(from(peer, 4, :accepted(at(2, 2)))) }
  expect core.commit == 0
  _ = core.receive(from(1, 4, :accepted(at(3, 4))))
  _ = core.receive(from(1, 4, :accepted(at(3, 4))))
  expect core.commit == 0
  _ = core.receive(from(2, 4, :accepted(at(3, 4))))
  expect core.commit == 3
}

test "a follower commits only what it has compared with the leader, and never goes back" {
  var core = follower(1, [1, 1, 1])
  _ = core.receive(from(1, 2, append(at(1, 1), [], commit: 3)))
  expect core.commit == 1
  _ = core.receive(from(1, 2, append(at(0, 0), [], commit: 0)))
  expect core.commit == 1
}

// How a leader sends new commands of these sizes, which start at index 2.
fn split(sizes: [Size], max_append_bytes: Size? = 10) -> List<(Int, Int)> {
  var core = leader(1, [], Config { ..defaults, max_append_bytes })
  _ = core.receive(from(1, 1, :accepted(at(1, 1))))
  spans_to(1, core.propose(sizes.map(size => List.filled(size, u8(7)))).messages)
}

test "an append takes as many commands as fit, and empty ones fit even when it's full" {
  expect split([4, 6]) == [(1, 2)]
  expect split([4, 7, 3, 1]) == [(1, 1), (2, 2), (4, 1)]
  expect split([0, 10, 0, 0, 1]) == [(1, 4), (5, 1)]
}

test "with no limit, commands of any size go in one append" {
  expect split([0, 1_000_001, 1], max_append_bytes: none) == [(1, 3)]
}

test "a command that's over the limit by itself goes alone" {
  expect split([11]) == [(1, 1)]
  expect split([0, 11, 0, 3, 99, 11, 1]) == [(1, 1), (2, 1), (3, 2), (5, 1), (6, 1), (7, 1)]
}

test "catching up and sending again are split too, and an entry with no command counts as 0" {
  var core = leader(2, [1], Config { ..defaults, max_append_bytes: 2 })
  _ = core.propose([[1], [2], [3], [4], [5]])
  expect spans_to(1, core.receive(from(1, 2, :accepted(at(1, 1)))).messages)
    == [(1, 3), (4, 2), (6, 1)]
  expect spans_to(1, core.tick(0).messages) == [(7, 0)]
  expect spans_to(1, core.receive(from(1, 2, rejected(7, at(4, 2)))).messages) == [(4, 0)]
  expect spans_to(1, core.receive(from(1, 2, :accepted(at(4, 2)))).messages) == [(4, 2), (6, 1)]
}
