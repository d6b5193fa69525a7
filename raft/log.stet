// A copy's log, and the questions that Raft asks about it.

import ../claims/splitting { fits }

// An election term. Terms start at 1, and 0 means "before any election".
pub type Term = Size

pub const last_term = 1 << 56

// A place in the log. The first entry is at 1, and 0 means "before the first entry".
pub type Index = Size

pub const last_index = 1 << 56

pub data Entry {
  // The term of the leader that made this entry.
  term: Term,
  // This is none in the entry that a leader adds when it's elected.
  command: List<u8>?,
}

// Names an entry. Two logs that have the same position are identical up to it.
pub data Position { index: Index, term: Term }

// True if a log that ends here is less up to date than one that ends at `other`.
pub fn Position.is_behind(self, other: Position) -> Bool {
  @term < other.term or (@term == other.term and @index < other.index)
}

// Stands for the entries up to a committed position.
pub data Snapshot {
  last: Position,
  // A host's state after applying those entries. The library never reads it.
  state: List<u8>,
}

// True if a copy whose term is `term` could have this snapshot.
pub fn Snapshot.is_well_formed(self, term: Term) -> Bool {
  @last.index >= 1 and 1 <= @last.term <= term
}

// Stands for no entries.
pub const no_snapshot = Snapshot { last: Position { index: 0, term: 0 }, state: [] }

// A snapshot, and the entries that are in memory. Those are all the ones after the snapshot, and in
// a leader's log, any before it that are being spared. Dropping entries doesn't renumber the rest.
pub data Log {
  // It stands for the entries up to its index, on disk and for a host.
  snapshot: Snapshot,
  // The entries up to here are gone from memory. It's the snapshot's last position, unless a leader
  // is sparing some.
  last_dropped: Position,
  // The entry at `index` is in the slot `index - slot_offset - 1`. The slots of dropped entries are
  // vacant, and stay until they're half of the list, so that dropping a few doesn't move the rest.
  slot_offset: Index,
  slots: List<Entry>,
}
  where slot_offset <= last_dropped.index <= snapshot.last.index,
    snapshot.last.index <= slot_offset + slots.size <= last_index,
    snapshot.last == last_dropped
      or (last_dropped.index < snapshot.last.index
        and slots[snapshot.last.index - slot_offset - 1].term == snapshot.last.term)

pub fn Log.new(take entries: List<Entry>, take snapshot: Snapshot = no_snapshot) -> Log {
  require snapshot.last.index + entries.size <= last_index

  Log { last_dropped: snapshot.last, slot_offset: snapshot.last.index, snapshot, slots: entries }
}

pub fn Log.snapshot_index(self) -> Index { @snapshot.last.index }

// The index of the last entry, even if it has been dropped.
pub fn Log.end(self) -> Index { @slot_offset + @slots.size }

pub fn Log.term_at(self, index: Index) -> Term {
  require @last_dropped.index <= index <= @end()

  if index == @last_dropped.index { @last_dropped.term } else { @entry(index).term }
}

pub fn Log.entry(self, index: Index) -> read Entry {
  require @last_dropped.index < index <= @end()

  @slots[index - @slot_offset - 1]
}

pub fn Log.position_at(self, index: Index) -> Position {
  require @last_dropped.index <= index <= @end()

  Position { index, term: @term_at(index) }
}

pub fn Log.last_position(self) -> Position { @position_at(@end()) }

// This is false before the snapshot's position, where the terms may no longer be known.
pub fn Log.has_position(self, position: Position) -> Bool {
  @snapshot_index() <= position.index <= @end() and @term_at(position.index) == position.term
}

// The entries after the index `after`, up to and including `last`.
pub fn Log.between(self, after: Index, last: Index) -> [Entry] {
  require @last_dropped.index <= after <= last <= @end()

  @slots[after - @slot_offset..last - @slot_offset]
}

// Repairs a follower's log: cuts off whatever comes after the index `last`, and puts `entries`
// there. They're copied, since they belong to the host's message.
pub fn Log.replace_after(edit self, last: Index, entries: [Entry]) {
  require @snapshot_index() <= last <= @end(), last + entries.size <= last_index

  @slots.truncate(last - @slot_offset)
  @slots.extend(entries)
}

// Adds a leader's new entries.
pub fn Log.append(edit self, take entries: List<Entry>) {
  if @end() + entries.size > last_index { out_of_positions() }
  @slots.append(entries)
}

// The index of the entry that will be added next.
pub fn Log.next_index(self) -> Index {
  if @end() == last_index { out_of_positions() }
  @end() + 1
}

// Only a damaged snapshot gets a log this far.
fn out_of_positions() -> never { panic("the log has run out of positions") }

// Has a later snapshot stand for some entries, which are spared until `move_last_dropped`.
pub fn Log.move_snapshot(edit self, take snapshot: Snapshot) {
  require @has_position(snapshot.last)

  @snapshot = snapshot
}

// Drops the entries up to the index `last`, which the snapshot stands for.
pub fn Log.move_last_dropped(edit self, last: Index) {
  require @last_dropped.index <= last <= @snapshot_index()

  position = @position_at(last)
  vacant = last - @slot_offset
  if 2 * vacant > @slots.size {
    // A new list gives back the memory of a long log.
    (@slot_offset, @slots) = (last, @slots.split_off(vacant))
  } else {
    for at in @last_dropped.index - @slot_offset..vacant { @slots[at].command = none }
  }

  @last_dropped = position
}

// Takes a later snapshot, and spares none of the entries that it stands for. Those after it are
// dropped too, unless they follow on from it.
pub fn Log.move_snapshot_and_drop(edit self, take snapshot: Snapshot) {
  if not @has_position(snapshot.last) {
    self = Log.new([], snapshot)
    return
  }

  @move_snapshot(snapshot)
  @move_last_dropped(@snapshot_index())
}

// True if the entries' terms never fall, and stay within these bounds.
pub fn are_terms_in_order(entries: [Entry], lowest: Term, highest: Term) -> Bool {
  every at, entry in entries {
    lowest <= entry.term <= highest and (at == 0 or entries[at - 1].term <= entry.term)
  }
}

// Counts how many of `entries`, from the first, go in one append. A command that's over the limit
// by itself goes alone, since nothing after it could be committed if it were held back.
pub fn count_fitting(entries: [Entry], max_bytes: Size?) -> Size {
  claim min(1, entries.size) <= result <= entries.size
  claim result == 1 or fits(entries[..result], max_bytes)
  claim result == entries.size or not fits(entries[..=result], max_bytes)

  var room = max_bytes else return entries.size
  for at, entry in entries {
    bytes = entry.command?.size else 0
    if bytes > room { return max(at, 1) }
    room -= bytes
  }

  entries.size
}

// Returns the last position at which this log could agree with one that has `other`, or its
// last dropped one if that's later. Terms never fall along a log, so this skips whole terms, and a
// repair takes a round trip for each term that differs instead of one for each entry.
pub fn Log.last_possible_match(self, other: Position) -> Position {
  candidates = @between(@last_dropped.index, other.index.clamp(@last_dropped.index, @end()))
  @position_at(@last_dropped.index + candidates.partition_point(entry => entry.term <= other.term))
}

// Counts how many of `entries`, which belong just after the index `after`, the log already has.
pub fn Log.count_present(self, after: Index, entries: [Entry]) -> Size {
  require @snapshot_index() <= after <= @end()

  for at, entry in entries {
    if after + at == @end() or @entry(after + at + 1).term != entry.term { return at }
  }

  entries.size
}
