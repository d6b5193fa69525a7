// What the copies say to each other.

import ./config { NodeId }
import ./log { Entry, Index, Position, Snapshot, Term, are_terms_in_order, last_index }

// A message may be lost, delayed, reordered or repeated, but not altered.
pub data Message {
  from: NodeId,
  to: NodeId,
  // The sender's term.
  term: Term,
  body: Body,
}

pub type Body =
  // Asks for a vote, and says where the candidate's log ends.
  | request_vote(Position)
  // Grants a vote, and says where the voter's log ends.
  | vote(Position)
  // Entries from the leader. With none, it's a heartbeat.
  | append(Append)
  // Acknowledges that the sender has the leader's log on disk, up to this position.
  | accepted(Position)
  // Says that the sender's log lacks the position that an append followed on from.
  | rejected(Rejection)
  // Tells the sender of a request that its term is over.
  | outdated
  // Asks whether the receiver would vote for the sender, if it stood in its next term.
  | request_pre_vote(PreVoteRequest)
  // Says yes to the request with this round. It isn't a vote, and promises nothing.
  | pre_vote(u64)
  // The leader's snapshot, for a follower that needs entries which have been dropped.
  | snapshot(Snapshot)

// Numbers the kinds of message. Those that only a leader sends count as one.
pub fn Body.kind(self) -> Int {
  match self {
    :request_vote(_) => 0
    :vote(_) => 1
    :append(_) | :snapshot(_) => 2
    :accepted(_) => 3
    :rejected(_) => 4
    :outdated => 5
    :request_pre_vote(_) => 6
    :pre_vote(_) => 7
  }
}

// Only a leader sends these. They promise nothing about its disk, so they don't wait for it.
pub fn Body.is_from_leader(self) -> Bool { self is :append(_) | :snapshot(_) }

// These come before an election, so they may be of term 0, and their term moves no other copy's.
pub fn Body.is_about_pre_vote(self) -> Bool { self is :request_pre_vote(_) | :pre_vote(_) }

pub data PreVoteRequest {
  // Tells this request from the sender's earlier ones.
  round: u64,
  // Where the sender's log ends.
  last: Position,
}

pub data Append {
  // The position just before the entries.
  previous: Position,
  entries: List<Entry>,
  // The leader's log is committed up to here.
  commit: Index,
} where previous.index + entries.size <= last_index

// The part of an append that a follower can compare with its log. It borrows the entries.
pub data AppendTail { previous: Position, entries: [Entry], commit: Index }
  where previous.index + entries.size <= last_index

// Leaves out any entries up to `last`, which is where a follower's snapshot ends. The follower has
// dropped those, so it can't compare them.
pub fn Append.past(self, last: Position) -> AppendTail {
  dropped = last.index - @previous.index
  if dropped <= 0 {
    return AppendTail { previous: @previous, entries: @entries, commit: @commit }
  }

  if dropped > @entries.size {
    return AppendTail { previous: last, entries: @entries[..0], commit: @commit }
  }

  previous = Position { index: last.index, term: @entries[dropped - 1].term }
  AppendTail { previous, entries: @entries[dropped..], commit: @commit }
}

pub data Rejection {
  // The index of the append's `previous`.
  index: Index,
  // The last position in the sender's log at which it could agree with the leader's.
  hint: Position,
}

pub fn Message.is_well_formed(self) -> Bool {
  if @term == 0 and not @body.is_about_pre_vote() { return false }

  match @body {
    :request_vote(position) | :vote(position) | :accepted(position) => position.term <= @term
    :request_pre_vote(request) => request.last.term <= @term
    :rejected(rejection) => rejection.hint.term <= @term
    :snapshot(snapshot) => snapshot.is_well_formed(@term)
    :append(append) => append.previous.term <= @term
      and are_terms_in_order(append.entries, max(append.previous.term, 1), @term)
    :outdated | :pre_vote(_) => true
  }
}
