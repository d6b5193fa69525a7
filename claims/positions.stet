// What claims say about a log's positions, without any of the code that finds them.

import ../raft/log { Entry, Log, Position, no_snapshot }
import ../raft/storage { Saved }

pub spec fn snapshot_index_of(log: Log) -> Int { log.snapshot.last.index }

// How many entries the log would have if none had been dropped.
pub spec fn size_of(log: Log) -> Int { log.slot_offset + log.slots.size }

// The entries after the snapshot.
pub spec fn entries_of(log: Log) -> [Entry] {
  log.slots[snapshot_index_of(log) - log.slot_offset..]
}

// True if a disk couldn't tell the logs apart.
pub spec fn is_same(a: Log, b: Log) -> Bool {
  a.snapshot == b.snapshot and size_of(a) == size_of(b) and keeps(a, b, size_of(b))
}

pub spec fn entry_at(log: Log, index: Int) -> Entry {
  require log.last_dropped.index < index <= size_of(log)

  log.slots[index - log.slot_offset - 1]
}

// The term at `index`, which is the snapshot's if there's no entry there.
pub spec fn term_in(log: Log, index: Int) -> Int {
  if snapshot_index_of(log) < index <= size_of(log) {
    entry_at(log, index).term
  } else {
    log.snapshot.last.term
  }
}

pub spec fn last_term_in(log: Log) -> Int { term_in(log, size_of(log)) }

pub spec fn holds(log: Log, position: Position) -> Bool {
  snapshot_index_of(log) <= position.index <= size_of(log)
    and term_in(log, position.index) == position.term
}

// True if the log has the position, or has spared it though the snapshot stands for it.
pub spec fn remembers(log: Log, position: Position) -> Bool {
  holds(log, position)
    or position == log.last_dropped
    or (log.last_dropped.index < position.index < snapshot_index_of(log)
      and entry_at(log, position.index).term == position.term)
}

// True if the log has the position, or can no longer tell.
pub spec fn may_hold(log: Log, position: Position) -> Bool {
  position.index < snapshot_index_of(log) or holds(log, position)
}

pub spec fn ends_at(log: Log, last: Position) -> Bool {
  last.index == size_of(log) and last.term == last_term_in(log)
}

// True if a log that ends at `last` is no more up to date than `log`.
pub spec fn is_as_recent(log: Log, last: Position) -> Bool {
  last.term < last_term_in(log) or (last.term == last_term_in(log) and last.index <= size_of(log))
}

// True if each entry that `after` has up to the index `last` is as it was in `before`.
pub spec fn keeps(before: Log, after: Log, last: Int) -> Bool {
  snapshot_index_of(before) <= snapshot_index_of(after)
    and last <= size_of(after)
    and (last <= snapshot_index_of(after) or last <= size_of(before))
    and every index in snapshot_index_of(after) + 1..=last {
      entry_at(after, index) == entry_at(before, index)
    }
}

// The log of a copy that has just started from `saved`.
pub spec fn log_in(saved: Saved) -> Log {
  snapshot = saved.snapshot else no_snapshot
  Log { snapshot, last_dropped: snapshot.last, slot_offset: snapshot.last.index, slots: saved.log }
}
