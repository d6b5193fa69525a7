// What the copies say to each other.

import ./config { NodeId }
import ./log { Position, Term }

// A message may be lost, delayed, reordered or repeated, but not altered.
pub data Message {
  from: NodeId,
  to: NodeId,
  // The sender's term.
  term: Term,
  body: Body,
}

pub type Body =
  // Asks for a vote, and says where the candidate's log ends.
  | request_vote(Position)
  // Grants a vote, and says where the voter's log ends.
  | vote(Position)
  // Tells the sender of a request that its term is over.
  | outdated
