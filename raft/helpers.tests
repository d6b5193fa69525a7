// What the tests of the rules share.

import ./config { ClusterSize, Config, NodeId }
import ./core { Core }
import ./log { Entry, Index, Log, Position, Snapshot, Term }
import ./message { Append, Body, Message, Rejection }

// Copy 0 of three, with the library's default settings.
pub const defaults = Config { id: 0, cluster_size: 3 }

pub fn log_of(terms: [Term]) -> List<Entry> { terms.map(term => Entry { term, command: none }) }

pub fn at(index: Index, term: Term) -> Position { Position { index, term } }

// A host's state at this index.
pub fn state_at(index: Index) -> List<u8> { copy "{index}".bytes }

pub fn snapshot(last: Position) -> Snapshot { Snapshot { last, state: state_at(last.index) } }

// Returns a log with a snapshot at `last`, and then entries of these terms.
pub fn log_after(last: Position, terms: [Term]) -> Log { Log.new(log_of(terms), snapshot(last)) }

// The entries after the snapshot.
pub fn entries_in(log: Log) -> [Entry] { log.between(log.snapshot_index(), log.end()) }

pub fn expect_same(log: Log, expected: Log) {
  expect log.snapshot == expected.snapshot and entries_in(log) == entries_in(expected)
}

// Returns copy 0, as a follower whose log has entries of these terms.
pub fn follower(term: Term, terms: [Term], cluster_size: ClusterSize = 3) -> Core {
  Core.new(Config { id: 0, cluster_size }, term, none, Log.new(log_of(terms)))
}

pub fn from(sender: NodeId, term: Term, take body: Body) -> Message {
  Message { from: sender, to: 0, term, body }
}

pub fn to(receiver: NodeId, term: Term, take body: Body) -> Message {
  Message { from: 0, to: receiver, term, body }
}

// Ticks until the copy asks for an election, and returns what it sends.
pub fn ask(edit core: Core) -> List<Message> {
  loop {
    messages = core.tick(0).messages
    if not messages.is_empty() { return messages }
  }
}

// A yes to the copy's latest request.
pub fn yes(sender: NodeId, core: Core) -> Message { from(sender, core.term, :pre_vote(core.round)) }

// Has the copy ask, and a majority say yes. Returns what it sends as it stands.
pub fn stand(edit core: Core) -> List<Message> {
  _ = ask(edit core)
  if core.config.cluster_size == 5 { _ = core.receive(yes(2, core)) }
  core.receive(yes(1, core)).messages
}

// Returns copy 0 of three, just elected in `term`. Its log has `terms`, and then its own entry.
pub fn leader(term: Term, terms: [Term], config: Config = defaults) -> Core {
  var core = Core.new(config, term - 1, none, Log.new(log_of(terms)))
  _ = stand(edit core)
  for voter in [0, 1] { _ = core.receive(from(voter, term, :vote(at(0, 0)))) }
  core
}

pub fn append(previous: Position, terms: [Term], commit: Index = 0) -> Body {
  :append(Append { previous, entries: log_of(terms), commit })
}

pub fn offer(last: Position) -> Body { :snapshot(snapshot(last)) }

pub fn rejected(index: Index, hint: Position) -> Body { :rejected(Rejection { index, hint }) }

// The bytes of commands in an append, or 0 for any other message.
pub fn bytes_in(message: Message) -> Int {
  :append(sent) = message.body else return 0
  sent.entries.sum(entry => entry.command?.size else 0)
}

// For each append to `receiver`, the index that it follows on from, and how many entries it has.
pub fn spans_to(receiver: NodeId, messages: [Message]) -> List<(Int, Int)> {
  messages.filter_map(message => {
    :append(sent) = message.body else return none
    if message.to != receiver { return none }
    some((Int(sent.previous.index), Int(sent.entries.size)))
  })
}
