// What the tests of the calls share. Each is about copy 0 of three, unless it says otherwise.

import ../raft/config { Config, Identity, NodeId }
import ../raft/helpers { at, defaults, from, log_of, snapshot, yes }
import ../raft/log { Entry, Index, Position, Term }
import ../raft/message { Body, Message }
import ../raft/outbox { Committed, Instruction }
import ../raft/storage { Save, Saved }
import ../raftcore { Node, Problem }

pub const owner = Identity { id: 0, cluster_size: 3 }

pub const request = Body.request_vote(Position { index: 0, term: 0 })
pub const grant = Body.vote(Position { index: 0, term: 0 })

pub fn save_vote(number: Size, term: Term, vote: NodeId?) -> Instruction {
  :save(Save { number, owner, term, vote, keep: 0, entries: [] })
}

pub fn apply(index: Index, term: Term) -> Instruction {
  :apply(Committed { index, entry: Entry { term, command: none } })
}

pub fn start(take saved: Saved = Saved {}, applied: Index = 0) -> Node {
  Node.new(defaults, saved, applied)
}

pub fn time_out(edit node: Node) -> List<Instruction> {
  for _ in 0..9 { expect node.tick(0) == [] }
  node.tick(0)
}

pub fn stand(edit node: Node) -> List<Instruction> {
  _ = time_out(edit node)
  node.receive(yes(1, node.core))
}

// Returns the leader of term 1. Its first entry is on its own disk, and copy 1 is ready for more.
pub fn elected() -> Node {
  var node = start()
  _ = stand(edit node)
  _ = node.confirm(1)
  _ = node.receive(from(1, 1, grant))
  _ = node.confirm(2)
  _ = node.receive(from(1, 1, :accepted(at(0, 0))))
  node
}

// Returns the leader of term 1, which has committed three entries with copy 1.
pub fn ahead() -> Node {
  var node = elected()
  _ = node.propose([[7], [8]])
  _ = node.confirm(3)
  _ = node.receive(from(1, 1, :accepted(at(3, 1))))
  node
}

// Returns a copy that restarted with a snapshot at 5, in term 2, and entries of these terms.
pub fn compacted(terms: [Term], applied: Index = 5) -> Node {
  start(Saved { number: 1, term: 2, log: log_of(terms), snapshot: snapshot(at(5, 2)) }, applied)
}

pub fn expect_refusal(node: Node, message: Message, problem: Problem) {
  var after = copy node
  expect after.receive(message) fails problem
  expect after == node
}

// Has the leader propose these commands in one call, confirms its save, and returns what it sends.
pub fn propose(edit node: Node, commands: [List<u8>]) -> List<Message> {
  instructions = node.propose(commands).instructions
  _ = node.confirm(node.outbox.issued)
  instructions.filter_map(instruction => if instruction is :send(sent) { sent } else { none })
}

// Has a bare majority acknowledge the leader's whole log. That's copy 1, and copy 2 among five.
pub fn acknowledge_all(edit node: Node) {
  for id in 1..=node.core.config.cluster_size / 2 {
    _ = node.receive(from(id, 1, :accepted(node.status().last)))
  }
}

// Returns the leader of term 1, which has committed its first entry with a bare majority.
pub fn in_office(config: Config = defaults) -> Node {
  var node = Node.new(config, Saved {}, 0)
  voters = config.cluster_size / 2
  _ = time_out(edit node)
  for id in 1..=voters { _ = node.receive(yes(id, node.core)) }
  _ = node.confirm(1)
  for id in 1..=voters { _ = node.receive(from(id, 1, grant)) }
  _ = node.confirm(2)
  acknowledge_all(edit node)
  node
}
