// Logs as they would be if no entry had been dropped, which is how the history records them.

import ../claims/messages { end_of }
import ../claims/positions { entry_at, size_of, snapshot_index_of }
import ../raft/log { Entry, Log, Position }
import ../raft/message { Append }

// True if both logs have at least `count` entries, and those are the same.
pub spec fn agree(a: [Entry], b: [Entry], count: Int) -> Bool {
  0 <= count <= a.size and count <= b.size and every at in 0..count { a[at] == b[at] }
}

// The term of the entry at `index`, or 0 if there's none.
pub spec fn term_of(log: [Entry], index: Int) -> Int {
  if 1 <= index <= log.size { log[index - 1].term } else { 0 }
}

pub spec fn includes(log: [Entry], position: Position) -> Bool {
  position.index <= log.size and term_of(log, position.index) == position.term
}

// True if a log that ends at `index` with an entry of `term` is no more up to date than `log`.
pub spec fn is_up_to_date(log: [Entry], index: Int, term: Int) -> Bool {
  term < term_of(log, log.size) or (term == term_of(log, log.size) and index <= log.size)
}

// True if the append is a piece of the log.
pub spec fn is_piece_of(append: Append, log: [Entry]) -> Bool {
  start = append.previous.index
  includes(log, append.previous)
    and end_of(append) <= log.size
    and every at in start..end_of(append) { log[at] == append.entries[at - start] }
}

// True if `log` is what's left of `whole` once its first entries have been dropped.
pub spec fn is_rest_of(log: Log, whole: [Entry]) -> Bool {
  whole.size == size_of(log)
    and includes(whole, log.snapshot.last)
    and every at in snapshot_index_of(log)..whole.size { whole[at] == entry_at(log, at + 1) }
}

// True if the entries that `log` has from before its snapshot are those of `whole`.
pub spec fn is_spared_from(log: Log, whole: [Entry]) -> Bool {
  includes(whole, log.last_dropped)
    and snapshot_index_of(log) <= whole.size
    and every at in log.last_dropped.index..snapshot_index_of(log) {
      whole[at] == entry_at(log, at + 1)
    }
}
