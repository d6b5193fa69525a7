import ./config { Config }
import ./core { Core }
import ./helpers { append, at, defaults, follower, from, leader, stand, to }
import ./message { Body }

fn ticks_until_election(edit core: Core, random: u32) -> Int {
  var ticks = 1
  while core.tick(random).messages.is_empty() { ticks += 1 }
  ticks
}

test "the host's random number sets the timeout" (random: u32) {
  var core = follower(0, [])
  expect ticks_until_election(edit core, random) == 10 + random % 10
  expect ticks_until_election(edit core, 9) == 19
  expect core.term == 0
}

test "a candidate votes for itself, and asks the others" {
  var core = follower(2, [1, 2])
  expect stand(edit core) == [
    to(0, 3, :vote(at(2, 2))),
    to(1, 3, :request_vote(at(2, 2))),
    to(2, 3, :request_vote(at(2, 2))),
  ]
  expect core.role == :candidate and core.vote == 0
}

test "a copy votes for one candidate in a term, however often it's asked" {
  var core = follower(0, [])
  request = Body.request_vote(at(0, 0))
  expect core.receive(from(1, 1, request)).messages == [to(1, 1, :vote(at(0, 0)))]
  expect core.receive(from(2, 1, request)).messages == []
  expect core.receive(from(1, 1, request)).messages == [to(1, 1, :vote(at(0, 0)))]
  expect core.receive(from(2, 2, request)).messages == [to(2, 2, :vote(at(0, 0)))]
  expect core.receive(from(1, 1, request)).messages == [to(1, 2, :outdated)]
}

test "a candidate whose log is behind gets no vote, and doesn't delay an election" {
  var core = follower(2, [1, 2])
  for _ in 0..9 { _ = core.tick(0) }
  expect core.receive(from(1, 3, :request_vote(each(at(1, 2), at(5, 1))))).messages == []
  expect core.term == 3 and core.vote is none
  expect ticks_until_election(edit core, 0) == 1
}

test "granting a vote restarts the timer" {
  var core = follower(0, [])
  for _ in 0..9 { _ = core.tick(0) }
  _ = core.receive(from(1, 1, :request_vote(at(0, 0))))
  expect ticks_until_election(edit core, 0) == 10
}

test "candidates that keep asking restart the timer once each, until a leader is heard" {
  var core = follower(0, [])
  for term in 1..=6 {
    expect core.receive(from(1 + term % 2, term, :request_vote(at(0, 0)))).messages.size == 1
    _ = core.tick(0)
  }

  has_leader = each(false, true)
  if has_leader {
    _ = core.receive(from(1, 6, append(at(0, 0), [])))
    _ = core.tick(0)
    _ = core.receive(from(2, 7, :outdated))  // That leader's term is over, so it may vote again.
  }

  _ = core.receive(from(1, 7, :request_vote(at(0, 0))))
  expect ticks_until_election(edit core, 0) == if has_leader { 10 } else { 5 }
}

test "a candidate may restart the timer again once the voter has stood" {
  var core = follower(0, [])
  _ = core.receive(from(1, 1, :request_vote(at(0, 0))))
  _ = stand(edit core)
  for _ in 0..9 { _ = core.tick(0) }
  _ = core.receive(from(1, 3, :request_vote(at(0, 0))))
  expect ticks_until_election(edit core, 0) == 10
}

test "a follower ignores a candidate until its leader has been quiet for election_ticks" {
  var core = follower(1, [])
  _ = core.receive(from(1, 1, append(at(0, 0), [])))
  request = from(each(1, 2), 5, :request_vote(at(0, 0)))
  for _ in 0..10 {
    before = copy core
    expect core.receive(request).messages == [] and core == before
    _ = core.tick(9)
  }

  expect core.receive(request).messages == [to(request.from, 5, :vote(at(0, 0)))]
}

test "a follower that has a leader still tells a late candidate that its term is over" {
  var core = follower(2, [])
  _ = core.receive(from(1, 2, append(at(0, 0), [])))
  expect core.receive(from(2, 1, :request_vote(at(0, 0)))).messages == [to(2, 2, :outdated)]
}

test "a leader ignores a candidate until it has stepped down" {
  var core = leader(1, [])
  request = from(2, 5, :request_vote(at(1, 1)))
  for _ in 0..20 {
    before = copy core
    expect core.receive(request).messages == [] and core == before
    _ = core.tick(0)
  }

  expect core.receive(request).messages == [to(2, 5, :vote(at(1, 1)))]
}

test "a wait is as long as its first random number says" {
  var core = follower(0, [])
  _ = core.tick(7)
  expect ticks_until_election(edit core, each(0, 9)) == 16
}

test "it takes three different votes of this term to lead five" {
  var core = follower(1, [], cluster_size: 5)
  _ = stand(edit core)
  for voter in [0, 1, 1] { _ = core.receive(from(voter, 2, :vote(at(0, 0)))) }
  _ = core.receive(from(2, 1, :vote(at(0, 0))))
  expect core.role == :candidate
  _ = core.receive(from(4, 2, :vote(at(0, 0))))
  expect core.role == :leader and core.leader == 0
}

test "a majority isn't enough without the candidate's own vote" {
  var core = follower(0, [])
  _ = stand(edit core)
  for voter in [1, 2] { _ = core.receive(from(voter, 1, :vote(at(0, 0)))) }
  expect core.role == :candidate
}

test "a vote from a copy whose log is ahead isn't counted" {
  var core = follower(1, [1])
  _ = stand(edit core)
  _ = core.receive(from(0, 2, :vote(at(1, 1))))
  _ = core.receive(from(1, 2, :vote(at(2, 1))))
  expect core.role == :candidate
}

test "votes don't carry over to the next election" {
  var core = follower(0, [])
  _ = stand(edit core)
  _ = core.receive(from(1, 1, :vote(at(0, 0))))
  _ = stand(edit core)
  _ = core.receive(from(0, 2, :vote(at(0, 0))))
  expect core.role == :candidate
}

test "a leader steps down when it hears of a later term" {
  var core = follower(0, [])
  _ = stand(edit core)
  for voter in [0, 1] { _ = core.receive(from(voter, 1, :vote(at(0, 0)))) }
  _ = core.receive(from(2, 5, :outdated))
  expect core.role == :follower and core.term == 5 and core.leader is none
}

test "a leader that leaves office starts a fresh wait, however long ago its last heartbeat was" {
  var core = leader(1, [], Config { ..defaults, heartbeat_ticks: 9 })
  if each(false, true) {
    for _ in 0..8 { _ = core.tick(0) }
    _ = core.receive(from(2, 5, :outdated))
  } else {
    for _ in 0..20 { _ = core.tick(0) }
  }

  expect core.role == :follower
  expect ticks_until_election(edit core, 7) == 17
}
