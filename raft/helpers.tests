// What the tests of the rules share.

import ./config { ClusterSize, Config, NodeId }
import ./core { Core }
import ./log { Entry, Index, Position, Term }
import ./message { Body, Message }

pub fn log_of(terms: [Term]) -> List<Entry> { terms.map(term => Entry { term, command: none }) }

pub fn at(index: Index, term: Term) -> Position { Position { index, term } }

// Returns copy 0, as a follower whose log has entries of these terms.
pub fn follower(term: Term, terms: [Term], cluster_size: ClusterSize = 3) -> Core {
  Core.new(Config { id: 0, cluster_size }, term, none, log_of(terms))
}

pub fn from(sender: NodeId, term: Term, take body: Body) -> Message {
  Message { from: sender, to: 0, term, body }
}

pub fn to(receiver: NodeId, term: Term, take body: Body) -> Message {
  Message { from: 0, to: receiver, term, body }
}

// Ticks until the copy stands for election, and returns what it sends.
pub fn stand(edit core: Core) -> List<Message> {
  loop {
    messages = core.tick(0).messages
    if not messages.is_empty() { return messages }
  }
}
