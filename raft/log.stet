// Log entries, and the questions that Raft asks about a list of them.

// An election term. Terms start at 1, and 0 means "before any election".
pub type Term = Size

pub const last_term = 1 << 56

// A place in the log. The first entry is at 1, and 0 means "before the first entry".
pub type Index = Size

pub data Entry {
  // The term of the leader that made this entry.
  term: Term,
  // This is none in the entry that a leader adds when it's elected.
  command: List<u8>?,
}

// Names an entry. Two logs that have the same position are identical up to it.
pub data Position { index: Index, term: Term }

// True if a log that ends here is less up to date than one that ends at `other`.
pub fn Position.is_behind(self, other: Position) -> Bool {
  @term < other.term or (@term == other.term and @index < other.index)
}

pub fn term_at(log: [Entry], index: Index) -> Term {
  require index <= log.size

  if index == 0 { 0 } else { log[index - 1].term }
}

pub fn position_at(log: [Entry], index: Index) -> Position {
  require index <= log.size

  Position { index, term: term_at(log, index) }
}

pub fn last_position(log: [Entry]) -> Position { position_at(log, log.size) }

pub fn has_position(log: [Entry], position: Position) -> Bool {
  position.index <= log.size and term_at(log, position.index) == position.term
}

// True if the entries' terms never fall, and stay within these bounds.
pub fn are_terms_in_order(entries: [Entry], lowest: Term, highest: Term) -> Bool {
  every at, entry in entries {
    lowest <= entry.term <= highest and (at == 0 or entries[at - 1].term <= entry.term)
  }
}

// Returns the last position at which `log` could agree with a log that has `other`. Terms never
// fall along a log, so this skips whole terms, and a repair takes a round trip for each term that
// differs instead of one for each entry.
pub fn last_possible_match(log: [Entry], other: Position) -> Position {
  candidates = log[..min(other.index, log.size)]
  position_at(log, candidates.partition_point(entry => entry.term <= other.term))
}

// Counts how many of `entries`, which belong just after the index `after`, the log already has.
pub fn count_present(log: [Entry], after: Index, entries: [Entry]) -> Size {
  require after <= log.size

  for at, entry in entries {
    if after + at == log.size or log[after + at].term != entry.term { return at }
  }

  entries.size
}
