// Messages that no copy of the cluster could have sent.

import ../raft/helpers { append, at, from, snapshot, to }
import ../raft/log { Entry, Index, Position, Term, last_term }
import ../raft/message { Append, Body, Message, PreVoteRequest, Rejection }
import ../raft/storage { Saved }
import ../raftcore { Status }
import ./nodes {
  ahead, compacted, elected, expect_refusal, grant, owner, request, save_vote, start,
}

test "a message from a stranger, or for someone else, is refused" {
  expect_refusal(start(), from(each(0, 3), 1, request), :misaddressed)
  expect_refusal(start(), Message { from: 1, to: 2, term: 1, body: request }, :misaddressed)
}

test "a message whose terms are out of order is refused" {
  expect_refusal(start(), from(1, 0, request), :malformed)
  for body in [
    append(at(0, 0), [2, 1]),
    append(at(0, 0), [3]),
    append(at(0, 0), [0]),
    append(at(1, 2), [1]),
    append(at(1, 3), []),
  ] {
    expect_refusal(start(), from(1, 2, body), :malformed)
  }
}

test "a request from a log that ends in a later term than the request's own is refused" {
  var node = start()
  expect_refusal(node, from(1, 1, :request_vote(at(5, 9))), :malformed)
  asked = PreVoteRequest { round: 1, last: at(5, 9) }
  expect_refusal(node, from(1, each(0, 1), :request_pre_vote(asked)), :malformed)

  expect node.receive(from(1, 1, :request_vote(at(5, 1)))) == [save_vote(1, 1, 1)]
  expect node.confirm(1) == [:send(to(1, 1, grant))]
}

test "an answer may name a position of its own term, and of no later one" {
  (term, is_taken) = each((2, true), (3, false))
  named = at(5, term)
  body = each(Body.vote(named), :accepted(named), :rejected(Rejection { index: 6, hint: named }))
  var node = start(Saved { term: each(1, 2, 9) })
  if is_taken {
    expect node.receive(from(1, 2, body)) succeeds
  } else {
    expect_refusal(node, from(1, 2, body), :malformed)
  }
}

test "a committed entry is never replaced" {
  var node = start()
  _ = node.receive(from(1, 2, append(at(0, 0), [1, 2, 2], commit: 2)))
  expect_refusal(
    node,
    from(2, 3, each(append(at(1, 1), [3]), append(at(2, 3), []))),
    :contradiction,
  )
  expect_refusal(node, from(1, 2, append(at(1, 1), [1])), :contradiction)
  expect node.receive(from(2, 1, append(at(1, 1), [1]))) succeeds
  expect node.receive(from(2, 3, append(at(2, 2), [3]))) succeeds
}

test "a leader refuses a rival in its term, and an acknowledgment of what it never wrote" {
  body = each(append(at(0, 0), []), :accepted(at(2, 1)), :accepted(at(1, 0)))
  expect_refusal(elected(), from(2, 1, body), :contradiction)
}

// An append of one command, in the term `term`, just after `previous`.
fn append_command(previous: Position, term: Term, command: Str, commit: Index) -> Body {
  :append(Append { previous, entries: [Entry { term, command: copy command.bytes }], commit })
}

test "a follower refuses a second leader in its term, and follows that copy in a later one" {
  var node = start()
  _ = node.receive(from(1, 2, append_command(at(0, 0), 2, "a", commit: 0)))
  _ = node.confirm(1)
  expect_refusal(node, from(2, 2, append_command(at(1, 2), 2, "b", commit: 2)), :contradiction)
  expect_refusal(node, from(2, 2, :snapshot(snapshot(at(5, 2)))), :contradiction)
  expect node.status() is Status { leader: some(1), commit: 0, .. }
    and node.status().last == at(1, 2)

  expect node.receive(from(2, 3, append_command(at(1, 2), 3, "b", commit: 2)))
      is [:save(_), :apply(first), :apply(second)]
    and first.entry.command == copy "a".bytes
    and second.entry.command == copy "b".bytes
}

test "a message is refused as misaddressed first, then as malformed, and then as a contradiction" {
  var node = start()
  _ = node.receive(from(1, 2, append(at(0, 0), [])))
  _ = node.confirm(1)
  too_late = from(2, 2, append(at(0, 0), [3]))
  expect_refusal(node, Message { ..too_late, to: 1 }, :misaddressed)
  expect_refusal(node, too_late, :malformed)
  expect_refusal(node, from(2, 2, append(at(0, 0), [2])), :contradiction)
}

test "a copy that has restarted follows the first leader that it hears, and refuses any other" {
  heartbeat = append(at(0, 0), [])
  var node = start()
  expect node.receive(from(1, 2, heartbeat)) == [save_vote(1, 2, none)]
  _ = node.confirm(1)

  node = start(Saved { number: 1, term: 2, owner })
  expect node.status() is Status { term: 2, leader: none, .. }
  expect node.receive(from(2, 2, heartbeat)) == [:send(to(2, 2, :accepted(at(0, 0))))]
  expect node.status().leader == 2
  expect_refusal(node, from(1, 2, heartbeat), :contradiction)
}

test "a snapshot that no leader could have sent is refused" {
  expect_refusal(
    start(),
    from(1, 2, :snapshot(snapshot(each(at(0, 1), at(1, 0), at(1, 3))))),
    :malformed,
  )
  expect_refusal(elected(), from(1, 1, :snapshot(snapshot(at(1, 1)))), :contradiction)
  expect_refusal(compacted([]), from(1, 3, :snapshot(snapshot(at(5, 3)))), :contradiction)
  expect_refusal(ahead(), from(1, 2, :snapshot(snapshot(at(3, 2)))), :contradiction)
}

test "the last term doesn't wrap around" {
  var node = start()
  _ = node.receive(from(1, last_term, :outdated))
  expect node.tick(0) fails :out_of_terms
}

test "no messages crash a copy, and those that it refuses change nothing" (
  messages: List<Message>,
) {
  var node = each(start(), elected())
  for message in messages {
    before = copy node
    _ = node.receive(Message { ..message, to: 0 }) catch _ {
      expect node == before
      continue
    }

    _ = node.confirm(node.outbox.issued)
  }
}
