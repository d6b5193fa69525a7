// What a copy keeps on disk.

import ./config { Config, NodeId }
import ./log { Entry, Index, Term, are_terms_in_order }

// All that a copy needs in order to restart. The default is a copy that has never run.
pub data Saved {
  // The number of the last `Save` that this includes.
  number: Size = 0,
  term: Term = 0,
  vote: NodeId? = none,
  log: List<Entry> = [],
}

pub fn Saved.is_well_formed(self, config: Config) -> Bool {
  if @vote is some(candidate) and candidate >= config.cluster_size { return false }
  are_terms_in_order(@log, 1, @term)
}

// One change to a `Saved`: replace its number, term and vote, cut its log down to `keep` entries,
// and add `entries`. Saves have to reach the disk in order, and each either whole or not at all.
pub data Save { number: Size, term: Term, vote: NodeId?, keep: Index, entries: List<Entry> }
