// What a copy keeps on disk.

import ../claims/positions { log_in }
import ./config { Config, Identity, NodeId }
import ./log { Entry, Index, Log, Snapshot, Term, are_terms_in_order, last_index, no_snapshot }

// All that a copy needs in order to restart. The default is a copy that has never run.
pub data Saved {
  // The number of the last `Save` that this includes.
  number: Size = 0,
  term: Term = 0,
  vote: NodeId? = none,
  // The entries after the snapshot, or all of them if there's none.
  log: List<Entry> = [],
  snapshot: Snapshot? = none,
  // The copy that saved this. It's none if that has never run, or saved before this was recorded.
  owner: Identity? = none,
} where (snapshot?.last.index else 0) + log.size <= last_index

pub fn Saved.is_well_formed(self, config: Config) -> Bool {
  if @vote is some(candidate) and candidate >= config.cluster_size { return false }
  snapshot = @snapshot else return are_terms_in_order(@log, 1, @term)
  snapshot.is_well_formed(@term) and are_terms_in_order(@log, snapshot.last.term, @term)
}

pub fn Saved.into_log(take self) -> Log {
  claim result == log_in(self)

  Log.new(take @log, take @snapshot else no_snapshot)
}

// One change to a `Saved`, whose number, owner, term and vote it replaces. Saves have to reach the
// disk in order, and each either whole or not at all.
pub data Save {
  number: Size,
  owner: Identity,
  term: Term,
  vote: NodeId?,
  // Drop any entries whose index is past this, and then add `entries`, which come just after it.
  keep: Index,
  entries: List<Entry>,
  // If there is one, it replaces the saved snapshot. Drop any entries up to its index too.
  snapshot: Snapshot? = none,
}
