import ./helpers { at, entries_in, log_after, log_of, snapshot }

test "a later term is more up to date than a longer log" {
  expect at(9, 1).is_behind(at(2, 2))
  expect at(2, 2).is_behind(at(3, 2))
  expect not at(2, 2).is_behind(at(2, 2))
  expect not at(2, 2).is_behind(at(9, 1))
}

test "a log has a position if both the index and the term agree" {
  log = Log.new(log_of([1, 1, 3]))
  expect log.last_position() == at(3, 3) and Log.new([]).last_position() == at(0, 0)
  expect log.has_position(at(0, 0)) and log.has_position(at(2, 1))
  expect not log.has_position(at(3, 2)) and not log.has_position(at(4, 3))
}

type SmallTerm = Term where 1 <= it <= 4

test "the last possible match is what a walk back finds" (terms: List<SmallTerm>, index: u8) {
  log = Log.new(log_of(terms.sorted().map(term => Term(term))))
  other = at(index, each(0..6))
  var expected = min(other.index, log.end())
  while expected > 0 and entries_in(log)[expected - 1].term > other.term { expected -= 1 }
  expect log.last_possible_match(other) == log.position_at(expected)
}

test "entries are present up to the first that differs or is past the end" {
  log = Log.new(log_of([1, 1, 2]))
  expect log.count_present(0, log_of([1, 1])) == 2
  expect log.count_present(1, log_of([1, 3, 3])) == 1
  expect log.count_present(2, log_of([2, 2])) == 1
  expect log.count_present(3, []) == 0
}

test "positions keep their numbers after a snapshot" {
  var log = log_after(at(5, 2), [2, 3])
  expect log.last_position() == at(7, 3) and log_after(at(5, 2), []).last_position() == at(5, 2)
  expect log.has_position(at(5, 2)) and log.has_position(at(6, 2))
  expect not log.has_position(each(at(4, 2), at(5, 1), at(8, 3)))
  expect log.between(6, 7) == log_of([3]) and log.count_present(5, log_of([2, 4])) == 1
  log.replace_after(6, log_of([4, 4]))
  expect log == log_after(at(5, 2), [2, 4, 4])
}

test "the search for a match stops at the snapshot" {
  log = log_after(at(5, 2), [2, 3])
  expect log.last_possible_match(at(9, 2)) == at(6, 2)
  expect log.last_possible_match(each(at(9, 1), at(3, 2))) == at(5, 2)
}

test "dropping entries frees their commands at once, and leaves fewer slots vacant than in use" (
  steps: List<(u8, u8)>,
) {
  var log = Log.new([]), whole = List<Entry>()
  for (added, dropped) in steps {
    entries = List.filled_by(added, at => Entry { term: 1, command: [added, u8(at)] })
    log.append(entries)
    whole.extend(entries)

    last = min(log.snapshot_index() + dropped, whole.size)
    log.move_snapshot_and_drop(snapshot(log.position_at(last)))
    expect log.snapshot_index() == last and entries_in(log) == whole[last..]
    expect log.slots.count(slot => slot.command is not none) == whole.size - last
    expect log.slots.size <= 2 * (whole.size - last)
  }
}
