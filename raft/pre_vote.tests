import ./core { Core }
import ./helpers { append, ask, at, follower, from, leader, stand, to, yes }
import ./log { Position }
import ./message { Body, Message, PreVoteRequest }

fn request(last: Position, round: u64 = 7) -> Body {
  :request_pre_vote(PreVoteRequest { round, last })
}

// Returns the copy's answer, and expects that the message changed nothing in it.
fn answer(core: Core, message: Message) -> List<Message> {
  var after = copy core
  messages = after.receive(message).messages
  expect after == core
  messages
}

test "a copy whose wait runs out asks the others, as a follower with no leader" {
  var core = follower(2, [1, 2])
  if each(false, true) {
    _ = stand(edit core)
  } else {
    _ = core.receive(from(1, 3, append(at(2, 2), [])))
  }

  vote = core.vote
  messages = ask(edit core)
  expect messages
    == [to(1, 3, request(at(2, 2), core.round)), to(2, 3, request(at(2, 2), core.round))]
  expect core.role == :follower and core.leader is none and core.term == 3 and core.vote == vote
}

test "a copy says yes to any number of askers, whatever its vote, and keeps its term" {
  var core = follower(2, [1, 2])
  _ = core.receive(from(1, 2, :request_vote(at(2, 2))))
  _ = core.tick(0)
  sender = each(1, 2)
  message = from(sender, each(2, 9), request(each(at(2, 2), at(3, 2), at(1, 3))))
  expect answer(core, message) == [to(sender, 2, :pre_vote(7))]
}

test "an asker whose log is behind gets no yes" {
  expect answer(follower(2, [1, 2]), from(1, 9, request(each(at(1, 2), at(5, 1))))) == []
}

test "an asker whose term is behind is told so" {
  expect answer(follower(9, [1]), from(1, 2, request(at(2, 2)))) == [to(1, 9, :outdated)]
}

test "a follower says yes only once its leader has been quiet for election_ticks" {
  var core = follower(1, [])
  _ = core.receive(from(1, 1, append(at(0, 0), [])))
  message = from(2, each(1, 5), request(at(0, 0)))
  for _ in 0..10 {
    expect answer(core, message) == []
    _ = core.tick(9)
  }

  expect answer(core, message) == [to(2, 1, :pre_vote(7))]
}

test "a leader never says yes, and being asked doesn't keep it in office" {
  var core = leader(1, [])
  message = from(2, each(1, 5), request(at(1, 1)))
  for _ in 0..20 {
    expect answer(core, message) == []
    _ = core.tick(0)
  }

  expect answer(core, message) == [to(2, 1, :pre_vote(7))]
}

test "it takes two different yeses to stand among five, even from earlier terms" {
  var core = follower(3, [], cluster_size: 5)
  _ = ask(edit core)
  for _ in 0..2 { expect core.receive(yes(1, core)).messages == [] }
  expect core.role == :follower and core.term == 3
  _ = core.receive(from(4, each(0, 3), :pre_vote(core.round)))
  expect core.role == :candidate and core.term == 4 and not core.votes.has(true)
  expect answer(core, yes(2, core)) == []
}

test "yeses don't carry over to the next wait, however late they come" {
  var core = follower(0, [], cluster_size: 5)
  _ = ask(edit core)
  late = yes(2, core)
  _ = core.receive(yes(1, core))
  _ = ask(edit core)
  expect answer(core, late) == []
  _ = core.receive(yes(3, core))
  expect core.term == 0
}

test "a yes from before a restart doesn't count" {
  var before = follower(1, []), after = follower(1, [])
  for _ in 0..10 {
    _ = before.tick(10)
    _ = after.tick(20)
  }

  expect answer(after, yes(1, before)) == []
  expect after.receive(yes(1, after)).messages.size == 3
}

test "a copy stops asking when it hears of a leader, a candidate or a later term" {
  var core = follower(1, [])
  _ = ask(edit core)
  late = yes(2, core)
  _ = core.receive(
    each(
      from(1, 1, append(at(0, 0), [])),
      from(1, 1, :request_vote(at(0, 0))),
      from(1, 2, :outdated),
    )
  )
  expect answer(core, late) == []
}
