import ./raft/helpers { append, at, entries_in, from, log_of, snapshot, state_at, to, yes }
import ./raft/message { Append, Body, PreVoteRequest, Rejection }
import ./raft/outbox { Committed }
import ./raft/storage { Save }

fn start(take saved: Saved = Saved {}, applied: Index = 0) -> Node {
  Node.new(Config { id: 0, cluster_size: 3 }, saved, applied)
}

const owner = Identity { id: 0, cluster_size: 3 }

fn save_vote(number: Size, term: Term, vote: NodeId?) -> Instruction {
  :save(Save { number, owner, term, vote, keep: 0, entries: [] })
}

fn time_out(edit node: Node) -> List<Instruction> {
  for _ in 0..9 { expect node.tick(0) == [] }
  node.tick(0)
}

fn stand(edit node: Node) -> List<Instruction> {
  _ = time_out(edit node)
  node.receive(yes(1, node.core))
}

const request = Body.request_vote(Position { index: 0, term: 0 })
const grant = Body.vote(Position { index: 0, term: 0 })

test "a vote waits for its save, even if it's asked for twice" {
  var node = start()
  expect node.receive(from(1, 1, request)) == [save_vote(1, 1, 1)]
  expect node.receive(from(1, 1, request)) == []
  expect node.confirm(1) == [:send(to(1, 1, grant))]
  expect node.receive(from(1, 1, request)) == [:send(to(1, 1, grant))]
}

test "a confirmation releases only what was waiting for it" {
  var node = start()
  for term in 1..=3 {
    expect node.receive(from(1, term, request)) == [save_vote(term, term, 1)]
  }

  expect node.confirm(2) == [:send(to(1, 1, grant)), :send(to(1, 2, grant))]
  expect node.confirm(1) == [] and node.confirm(2) == []
  expect node.confirm(4) fails :unknown_save(4)
  expect node.confirm(3) == [:send(to(1, 3, grant))]
}

test "a copy remembers its vote when it restarts" {
  var node = start(Saved { number: 7, term: 4, vote: 1 })
  expect node.receive(from(2, 4, request)) == []
  expect node.receive(from(2, 5, request)) == [save_vote(8, 5, 2)]
}

test "the state that a copy starts from counts as confirmed" {
  var node = start(Saved { number: 7, term: 4, vote: 1, log: log_of([4]) })
  expect node.receive(from(1, 4, :request_vote(at(1, 4)))) == [:send(to(1, 4, :vote(at(1, 4))))]
  expect node.receive(from(1, 4, append(at(0, 0), [4]))) == [:send(to(1, 4, :accepted(at(1, 4))))]
}

test "a candidate does nothing more until its own vote is saved" {
  var node = start()
  expect stand(edit node) == [save_vote(1, 1, 0)]
  for _ in 0..100 { expect node.tick(0) == [] }
  expect node.confirm(1) == [:send(to(1, 1, request)), :send(to(2, 1, request))]
  _ = node.receive(from(2, 1, grant))
  expect node.status().role == :leader
}

test "a follower's timer runs while it waits for its disk" {
  var node = start()
  _ = node.receive(from(1, 1, request))
  expect time_out(edit node) == []
  expect node.confirm(1) is [
    :send(Message { body: :vote(_), .. }),
    :send(Message { to: 1, body: :request_pre_vote(_), .. }),
    :send(Message { to: 2, body: :request_pre_vote(_), .. }),
  ]
}

// Returns the leader of term 1. Its first entry is on its own disk, and copy 1 is ready for more.
fn elected() -> Node {
  var node = start()
  _ = stand(edit node)
  _ = node.confirm(1)
  _ = node.receive(from(1, 1, grant))
  _ = node.confirm(2)
  _ = node.receive(from(1, 1, :accepted(at(0, 0))))
  node
}

test "an acknowledgment waits for its save, even if the entries come twice" {
  var node = start(Saved { number: 3, term: 1, log: log_of([1, 1]) })
  save = Save { number: 4, owner, term: 2, vote: none, keep: 1, entries: log_of([2]) }
  message = from(1, 2, append(at(0, 0), [1, 2]))
  expect node.receive(message) == [:save(save)]
  expect node.receive(message) == []
  expect node.confirm(4) == [:send(to(1, 2, :accepted(at(2, 2))))]
}

test "a save releases its furthest acknowledgment and its latest rejection" {
  var node = start(Saved { term: 1, log: log_of([1, 1, 1]) })
  for index in [5, 1, 3, 6, 2, 4] { _ = node.receive(from(1, 2, append(at(index, 1), []))) }
  expect node.confirm(1) == [
    :send(to(1, 2, :rejected(Rejection { index: 4, hint: at(3, 1) }))),
    :send(to(1, 2, :accepted(at(3, 1)))),
  ]
}

test "a message doesn't replace one that's for another copy, or waiting for an earlier save" {
  var node = start()
  for index in 0..2 {
    _ = node.receive(from(1, 2, append(at(index, 2 * index), [2])))
  }

  for sender in [1, 2, 1, 2] { _ = node.receive(from(sender, 1, request)) }
  expect node.confirm(1) == [:send(to(1, 2, :accepted(at(1, 2))))]
  expect node.confirm(2) == [
    :send(to(1, 2, :accepted(at(2, 2)))),
    :send(to(1, 2, :outdated)),
    :send(to(2, 2, :outdated)),
  ]
}

test "a leader sends commands while it saves them" {
  var node = elected()
  proposal = node.propose([[7], []])
  expect proposal.first == 2 and proposal.term == 1
  expect proposal.instructions is [:save(save), :send(Message { to: 1, body: :append(sent), .. })]
    and save.keep == 1
    and save.entries.map(entry => entry.command) == [some([7]), some([])]
    and sent.entries == save.entries
  expect node.propose([]).instructions == []
}

test "an empty proposal does nothing" {
  var node = elected()
  expect node.propose([]) == Proposal { first: 2, term: 1, instructions: [] }
  expect node == elected()
}

test "a follower refuses commands, and names the leader once it knows" {
  var node = start()
  expect node.propose([[1]]) fails :not_leader(none)
  _ = node.receive(from(2, 1, append(at(0, 0), [])))
  expect node.propose([[1]]) fails :not_leader(some(2))
}

fn apply(index: Index, term: Term) -> Instruction {
  :apply(Committed { index, entry: Entry { term, command: none } })
}

test "a leader counts itself only once its own save is confirmed" {
  var node = elected()
  expect node.receive(from(1, 1, :accepted(at(1, 1)))) == [apply(1, 1)]
  _ = node.propose([[7]])
  _ = node.propose([[8]])
  expect node.receive(from(1, 1, :accepted(at(3, 1)))) == []
  expect node.confirm(3) == [:apply(Committed { index: 2, entry: Entry { term: 1, command: [7] } })]
  expect node.confirm(4) == [:apply(Committed { index: 3, entry: Entry { term: 1, command: [8] } })]
}

test "two followers can commit an entry while the leader's disk is stuck" {
  var node = elected()
  _ = node.propose([[7]])
  _ = node.receive(from(1, 1, :accepted(at(2, 1))))
  expect node.status().commit == 1
  _ = node.receive(from(2, 1, :accepted(at(2, 1))))
  expect node.status().commit == 2
}

test "a restarted copy applies only what the host hasn't" {
  var node = start(Saved { number: 1, term: 1, log: log_of([1]) }, applied: 2)
  expect node.receive(from(1, 1, append(at(1, 1), [1, 1, 1], commit: 4)))
      is [:save(_), third, fourth]
    and third == apply(3, 1)
    and fourth == apply(4, 1)
  expect node.receive(from(1, 1, append(at(4, 1), [], commit: 4))) == []
}

test "the status is of the log, and not of what the host has applied" {
  var node = start(Saved { number: 1, term: 1, log: log_of([1, 1]) }, applied: 2)
  _ = node.receive(from(2, 3, append(at(2, 1), [2], commit: 1)))
  expect node.status()
    == Status { role: :follower, term: 3, leader: 2, last: at(3, 2), commit: 1, snapshot: 0 }
}

fn expect_refusal(node: Node, message: Message, problem: Problem) {
  var after = copy node
  expect after.receive(message) fails problem
  expect after == node
}

test "a message from a stranger, or for someone else, is refused" {
  expect_refusal(start(), from(each(0, 3), 1, request), :misaddressed)
  expect_refusal(start(), Message { from: 1, to: 2, term: 1, body: request }, :misaddressed)
}

test "a message whose terms are out of order is refused" {
  expect_refusal(start(), from(1, 0, request), :malformed)
  for body in [
    append(at(0, 0), [2, 1]),
    append(at(0, 0), [3]),
    append(at(0, 0), [0]),
    append(at(1, 2), [1]),
    append(at(1, 3), []),
  ] {
    expect_refusal(start(), from(1, 2, body), :malformed)
  }
}

test "a committed entry is never replaced" {
  var node = start()
  _ = node.receive(from(1, 2, append(at(0, 0), [1, 2, 2], commit: 2)))
  expect_refusal(
    node,
    from(2, 3, each(append(at(1, 1), [3]), append(at(2, 3), []))),
    :contradiction,
  )
  expect_refusal(node, from(1, 2, append(at(1, 1), [1])), :contradiction)
  expect node.receive(from(2, 1, append(at(1, 1), [1]))) succeeds
  expect node.receive(from(2, 3, append(at(2, 2), [3]))) succeeds
}

test "a leader refuses a rival in its term, and an acknowledgment of what it never wrote" {
  body = each(append(at(0, 0), []), :accepted(at(2, 1)), :accepted(at(1, 0)))
  expect_refusal(elected(), from(2, 1, body), :contradiction)
}

test "a copy doesn't start from a state that none could have saved" {
  expect start(Saved { term: 1, vote: 3 }) fails :malformed
  expect start(Saved { term: 2, log: log_of(each([3], [0], [2, 1])) }) fails :malformed
}

test "the last term doesn't wrap around" {
  var node = start()
  _ = node.receive(from(1, last_term, :outdated))
  expect node.tick(0) fails :out_of_terms
}

test "no messages crash a copy, and those that it refuses change nothing" (
  messages: List<Message>,
) {
  var node = each(start(), elected())
  for message in messages {
    before = copy node
    _ = node.receive(Message { ..message, to: 0 }) catch _ {
      expect node == before
      continue
    }

    _ = node.confirm(node.outbox.issued)
  }
}

test "a leader sends heartbeats at the pace that it's given" {
  var node = Node.new(Config { id: 0, cluster_size: 3, heartbeat_ticks: 3 }, Saved {}, 0)
  _ = stand(edit node)
  _ = node.confirm(1)
  _ = node.receive(from(1, 1, grant))
  for count in [0, 0, 2, 0, 0, 2] { expect node.tick(0).size == count }
}

test "a follower's refusal says where to go" {
  expect "{Problem.not_leader(2)}" == "the leader is copy 2"
  expect "{Problem.not_leader(none)}" == "no leader is known yet"
}

test "a leader that steps down keeps its term and its vote, and waits to hear of a leader" {
  var node = elected()
  for _ in 0..19 { _ = node.tick(0) }
  _ = node.propose([[7]])
  expect node.tick(0) == []
  expect node.status() is Status { role: :follower, term: 1, leader: none, .. }
  expect node.receive(from(2, 1, :request_vote(at(9, 1)))) == []

  // Late answers, its own included, neither commit anything nor put it back in office.
  expect node.confirm(3) == []
  expect node.receive(from(1, 1, :accepted(at(2, 1)))) == []
  expect node.propose([[8]]) fails :not_leader(none)
  _ = node.receive(from(2, 2, append(at(0, 0), [])))
  expect node.propose([[8]]) fails :not_leader(some(2))
}

test "a rejection keeps a leader in office, and a message of an earlier term doesn't" {
  (term, role) = each((2, Role.leader), (1, Role.follower))
  var node = start(Saved { term: 1 })
  _ = stand(edit node)
  _ = node.confirm(1)
  _ = node.receive(from(1, 2, grant))
  _ = node.confirm(2)
  for _ in 0..20 {
    _ = node.receive(from(1, term, :rejected(Rejection { index: 0, hint: at(0, 0) })))
    _ = node.tick(0)
  }

  expect node.status().role == role
}

test "a copy that asks again and again while its disk is stuck holds only the latest round" {
  var node = start()
  _ = node.receive(from(1, 1, :outdated))
  for round in 0..1000 {
    expect time_out(edit node) == []
    asked = PreVoteRequest { round: u64(round), last: at(0, 0) }
    expect node.receive(from(1, 1, :request_pre_vote(asked))) == []
  }

  asking = Body.request_pre_vote(PreVoteRequest { round: node.core.round, last: at(0, 0) })
  expect node.confirm(1)
    == [:send(to(1, 1, asking)), :send(to(2, 1, asking)), :send(to(1, 1, :pre_vote(999)))]
}

test "a leader's status tells how many entries are uncommitted" {
  var node = elected()
  _ = node.propose([[7], [8], [9]])
  expect node.status().last.index - node.status().commit == 4
  _ = node.confirm(3)
  _ = node.receive(from(1, 1, :accepted(at(2, 1))))
  expect node.status().last.index - node.status().commit == 2
}

// Returns a copy that restarted with a snapshot at 5, in term 2, and entries of these terms.
fn compacted(terms: [Term], applied: Index = 5) -> Node {
  start(Saved { number: 1, term: 2, log: log_of(terms), snapshot: snapshot(at(5, 2)) }, applied)
}

test "compacting saves the snapshot, and doesn't write the later entries again" {
  var node = start()
  _ = node.receive(from(1, 2, append(at(0, 0), [1, 1, 2, 2], commit: 3)))
  save = Save {
    number: 2,
    owner,
    term: 2,
    vote: none,
    keep: 4,
    entries: [],
    snapshot: snapshot(at(2, 1)),
  }

  expect node.compact(2, state_at(2)) == [:save(save)]
  expect node.status() is Status { snapshot: 2, commit: 3, .. } and node.status().last == at(4, 2)
  expect entries_in(node.core.log) == log_of([2, 2])
  expect node.receive(from(1, 2, append(at(4, 2), [2])))
    is [:save(Save { keep: 4, snapshot: none, .. })]
}

test "compacting again does nothing, and compacting past the commit index is refused" {
  before = compacted([2, 2], applied: each(0, 7))
  var node = copy before
  index = each(0, 4, 5)
  expect node.compact(index, state_at(index)) == []
  expect node.compact(6, state_at(6)) fails :uncommitted(6)
  expect node == before
}

test "a restarted copy tells its host to restore once, and only if it's behind the snapshot" {
  applied = each(0..=6)
  var node = compacted([2, 2], applied)
  expect node.status() is Status { snapshot: 5, commit: 5, .. }
  expect node.tick(0) == if applied < 5 { [:restore(snapshot(at(5, 2)))] } else { [] }
  expect node.receive(from(1, 2, append(at(7, 2), [], commit: 7)))[1..]
    == [apply(6, 2), apply(7, 2)][max(applied - 5, 0)..]
}

test "a restore comes before the entries after it, if a message comes before the first tick" {
  var node = compacted([2], applied: 0)
  expect node.receive(from(1, 2, append(at(6, 2), [], commit: 6)))[1..]
    == [:restore(snapshot(at(5, 2))), apply(6, 2)]
}

test "a copy doesn't start from a snapshot that none could have saved" {
  expect start(Saved {
    term: 2,
    snapshot: snapshot(each(at(0, 1), at(1, 0), at(1, 3))),
  }) fails :malformed

  expect start(Saved { term: 2, log: log_of([1]), snapshot: snapshot(at(1, 2)) }) fails :malformed
}

test "a copy with no entries votes and stands by its snapshot's position" {
  var node = compacted([])
  expect node.receive(from(1, 2, :request_vote(each(at(4, 2), at(9, 1))))) == []
  _ = node.receive(from(1, 2, :request_vote(at(5, 2))))
  expect node.confirm(2) == [:send(to(1, 2, :vote(at(5, 2))))]
  _ = stand(edit node)
  expect node.confirm(3)[0] == :send(to(1, 3, :request_vote(at(5, 2))))
}

test "an append that's all been dropped is answered with the snapshot's position" {
  var node = compacted([2])
  late = each(append(at(0, 0), []), append(at(1, 1), [1, 1]), append(at(3, 1), [2, 2]))
  expect node.receive(from(1, 2, late)) == [:send(to(1, 2, :accepted(at(5, 2))))]
  expect node.status().last == at(6, 2)
}

test "an append that starts among dropped entries gives the rest, if it agrees with the snapshot" {
  var node = compacted([2])
  expect_refusal(node, from(1, 3, append(at(3, 1), [1, 3, 3])), :contradiction)
  expect node.receive(from(1, 3, append(at(3, 1), [1, 2, 2, 3])))
    == [:save(Save { number: 2, owner, term: 3, vote: none, keep: 6, entries: log_of([3]) })]
  expect node.confirm(2) == [:send(to(1, 3, :accepted(at(7, 3))))]
}

// Returns the leader of term 1, which has committed three entries with copy 1.
fn ahead() -> Node {
  var node = elected()
  _ = node.propose([[7], [8]])
  _ = node.confirm(3)
  _ = node.receive(from(1, 1, :accepted(at(3, 1))))
  node
}

test "a leader that has compacted takes late acknowledgments, and goes on committing" {
  var node = ahead()
  _ = node.compact(3, state_at(3))
  expect node.receive(from(2, 1, :accepted(at(1, 1)))) == []
  expect node.propose([[9]]).first == 4
  _ = node.receive(from(1, 1, :accepted(at(4, 1))))
  expect node.confirm(4) == []
  expect node.confirm(5) is [:apply(Committed { index: 4, .. })]
}

test "a leader's disk is silent while it saves a snapshot, and is heard when it has" {
  (confirms, role) = each((false, Role.follower), (true, Role.leader))
  var node = ahead()
  _ = node.compact(2, state_at(2))
  _ = node.compact(3, state_at(3))
  for tick in 0..20 {
    if confirms and tick == 10 { _ = node.confirm(4) }
    _ = node.receive(from(1, 1, :accepted(at(3, 1))))
    _ = node.tick(0)
  }

  expect node.status().role == role
}

test "a candidate may win, or time out, while it's saving a snapshot" {
  var node = start()
  _ = node.receive(from(1, 1, append(at(0, 0), [1], commit: 1)))
  _ = node.confirm(1)
  _ = stand(edit node)
  _ = node.compact(1, state_at(1))
  _ = node.confirm(2)
  (wins, role) = each((true, Role.leader), (false, Role.follower))
  _ = if wins { node.receive(from(1, 2, :vote(at(1, 1)))) } else { time_out(edit node) }
  expect node.status().role == role
}

test "a snapshot and the cutting of the log are one save, which its acknowledgment waits for" {
  var node = start(Saved { term: 1, log: log_of([1, 1, 1, 1]) })
  given = snapshot(at(3, 2))
  save = Save { number: 1, owner, term: 2, vote: none, keep: 3, entries: [], snapshot: given }
  expect node.receive(from(1, 2, :snapshot(given))) == [:save(save), :restore(given)]
  expect node.receive(from(1, 2, :snapshot(given))) == []
  expect node.receive(from(1, 2, append(at(3, 2), []))) == []
  expect node.confirm(1) == [:send(to(1, 2, :accepted(at(3, 2))))]
}

test "a leader sends its snapshot while it's saving it" {
  var node = ahead()
  _ = node.compact(3, state_at(3))
  expect node.receive(from(2, 1, :rejected(Rejection { index: 3, hint: at(0, 0) })))
    == [:send(to(2, 1, :snapshot(snapshot(at(3, 1)))))]
}

test "a snapshot that no leader could have sent is refused" {
  expect_refusal(
    start(),
    from(1, 2, :snapshot(snapshot(each(at(0, 1), at(1, 0), at(1, 3))))),
    :malformed,
  )
  expect_refusal(elected(), from(1, 1, :snapshot(snapshot(at(1, 1)))), :contradiction)
  expect_refusal(compacted([]), from(1, 3, :snapshot(snapshot(at(5, 3)))), :contradiction)
  expect_refusal(ahead(), from(1, 2, :snapshot(snapshot(at(3, 2)))), :contradiction)
}

// An append of one command, in the term `term`, just after `previous`.
fn append_command(previous: Position, term: Term, command: Str, commit: Index) -> Body {
  :append(Append { previous, entries: [Entry { term, command: copy command.bytes }], commit })
}

test "a follower refuses a second leader in its term, and follows that copy in a later one" {
  var node = start()
  _ = node.receive(from(1, 2, append_command(at(0, 0), 2, "a", commit: 0)))
  _ = node.confirm(1)
  expect_refusal(node, from(2, 2, append_command(at(1, 2), 2, "b", commit: 2)), :contradiction)
  expect_refusal(node, from(2, 2, :snapshot(snapshot(at(5, 2)))), :contradiction)
  expect node.status() is Status { leader: some(1), commit: 0, .. }
    and node.status().last == at(1, 2)

  expect node.receive(from(2, 3, append_command(at(1, 2), 3, "b", commit: 2)))
      is [:save(_), :apply(first), :apply(second)]
    and first.entry.command == copy "a".bytes
    and second.entry.command == copy "b".bytes
}

test "a request from a log that ends in a later term than the request's own is refused" {
  var node = start()
  expect_refusal(node, from(1, 1, :request_vote(at(5, 9))), :malformed)
  asked = PreVoteRequest { round: 1, last: at(5, 9) }
  expect_refusal(node, from(1, each(0, 1), :request_pre_vote(asked)), :malformed)

  expect node.receive(from(1, 1, :request_vote(at(5, 1)))) == [save_vote(1, 1, 1)]
  expect node.confirm(1) == [:send(to(1, 1, grant))]
}

test "an answer may name a position of its own term, and of no later one" {
  (term, is_taken) = each((2, true), (3, false))
  named = at(5, term)
  body = each(Body.vote(named), :accepted(named), :rejected(Rejection { index: 6, hint: named }))
  var node = start(Saved { term: each(1, 2, 9) })
  if is_taken {
    expect node.receive(from(1, 2, body)) succeeds
  } else {
    expect_refusal(node, from(1, 2, body), :malformed)
  }
}

test "a copy that has never run starts with any id and size" {
  cluster_size = each(3, 5)
  expect Node.new(Config { id: each(0..cluster_size), cluster_size }, Saved {}, 0) succeeds
}

test "another copy's state is refused as that, even if its vote is for no copy of this cluster" {
  other = Identity { id: 0, cluster_size: 5 }
  expect start(Saved { term: 1, vote: each(0, 4), owner: other }) fails :wrong_owner(other)
  expect "{Problem.wrong_owner(other)}"
    == "the state was saved by copy 0 of 5, and can't be started with another id or cluster size"
}
