// What waits for a save, and what a confirmation releases.

import ../raft/helpers { append, at, from, log_of, to }
import ../raft/message { Body, Message, PreVoteRequest, Rejection }
import ../raft/storage { Save, Saved }
import ./nodes { grant, owner, request, save_vote, stand, start, time_out }

test "a vote waits for its save, even if it's asked for twice" {
  var node = start()
  expect node.receive(from(1, 1, request)) == [save_vote(1, 1, 1)]
  expect node.receive(from(1, 1, request)) == []
  expect node.confirm(1) == [:send(to(1, 1, grant))]
  expect node.receive(from(1, 1, request)) == [:send(to(1, 1, grant))]
}

test "an acknowledgment waits for its save, even if the entries come twice" {
  var node = start(Saved { number: 3, term: 1, log: log_of([1, 1]) })
  save = Save { number: 4, owner, term: 2, vote: none, keep: 1, entries: log_of([2]) }
  message = from(1, 2, append(at(0, 0), [1, 2]))
  expect node.receive(message) == [:save(save)]
  expect node.receive(message) == []
  expect node.confirm(4) == [:send(to(1, 2, :accepted(at(2, 2))))]
}

test "a candidate does nothing more until its own vote is saved" {
  var node = start()
  expect stand(edit node) == [save_vote(1, 1, 0)]
  for _ in 0..100 { expect node.tick(0) == [] }
  expect node.confirm(1) == [:send(to(1, 1, request)), :send(to(2, 1, request))]
  _ = node.receive(from(2, 1, grant))
  expect node.status().role == :leader
}

test "a follower's timer runs while it waits for its disk" {
  var node = start()
  _ = node.receive(from(1, 1, request))
  expect time_out(edit node) == []
  expect node.confirm(1) is [
    :send(Message { body: :vote(_), .. }),
    :send(Message { to: 1, body: :request_pre_vote(_), .. }),
    :send(Message { to: 2, body: :request_pre_vote(_), .. }),
  ]
}

test "a confirmation releases only what was waiting for it" {
  var node = start()
  for term in 1..=3 {
    expect node.receive(from(1, term, request)) == [save_vote(term, term, 1)]
  }

  expect node.confirm(2) == [:send(to(1, 1, grant)), :send(to(1, 2, grant))]
  expect node.confirm(1) == [] and node.confirm(2) == []
  expect node.confirm(4) fails :unknown_save(4)
  expect node.confirm(3) == [:send(to(1, 3, grant))]
}

test "a save releases its furthest acknowledgment and its latest rejection" {
  var node = start(Saved { term: 1, log: log_of([1, 1, 1]) })
  for index in [5, 1, 3, 6, 2, 4] { _ = node.receive(from(1, 2, append(at(index, 1), []))) }
  expect node.confirm(1) == [
    :send(to(1, 2, :rejected(Rejection { index: 4, hint: at(3, 1) }))),
    :send(to(1, 2, :accepted(at(3, 1)))),
  ]
}

test "a message doesn't replace one that's for another copy, or waiting for an earlier save" {
  var node = start()
  for index in 0..2 {
    _ = node.receive(from(1, 2, append(at(index, 2 * index), [2])))
  }

  for sender in [1, 2, 1, 2] { _ = node.receive(from(sender, 1, request)) }
  expect node.confirm(1) == [:send(to(1, 2, :accepted(at(1, 2))))]
  expect node.confirm(2) == [
    :send(to(1, 2, :accepted(at(2, 2)))),
    :send(to(1, 2, :outdated)),
    :send(to(2, 2, :outdated)),
  ]
}

test "a copy that asks again and again while its disk is stuck holds only the latest round" {
  var node = start()
  _ = node.receive(from(1, 1, :outdated))
  for round in 0..1000 {
    expect time_out(edit node) == []
    asked = PreVoteRequest { round: u64(round), last: at(0, 0) }
    expect node.receive(from(1, 1, :request_pre_vote(asked))) == []
  }

  asking = Body.request_pre_vote(PreVoteRequest { round: node.core.round, last: at(0, 0) })
  expect node.confirm(1)
    == [:send(to(1, 1, asking)), :send(to(2, 1, asking)), :send(to(1, 1, :pre_vote(999)))]
}
