import ./helpers { at, log_of }

test "a later term is more up to date than a longer log" {
  expect at(9, 1).is_behind(at(2, 2))
  expect at(2, 2).is_behind(at(3, 2))
  expect not at(2, 2).is_behind(at(2, 2))
  expect not at(2, 2).is_behind(at(9, 1))
}

test "a log has a position if both the index and the term agree" {
  log = log_of([1, 1, 3])
  expect last_position(log) == at(3, 3) and last_position([]) == at(0, 0)
  expect has_position(log, at(0, 0)) and has_position(log, at(2, 1))
  expect not has_position(log, at(3, 2)) and not has_position(log, at(4, 3))
}

type SmallTerm = Term where 1 <= it <= 4

test "the last possible match is what a walk back finds" (terms: List<SmallTerm>, index: u8) {
  log = log_of(terms.sorted().map(term => Term(term)))
  other = at(index, each(0..6))
  var expected = min(other.index, log.size)
  while expected > 0 and log[expected - 1].term > other.term { expected -= 1 }
  expect last_possible_match(log, other) == position_at(log, expected)
}

test "entries are present up to the first that differs or is past the end" {
  log = log_of([1, 1, 2])
  expect count_present(log, 0, log_of([1, 1])) == 2
  expect count_present(log, 1, log_of([1, 3, 3])) == 1
  expect count_present(log, 2, log_of([2, 2])) == 1
  expect count_present(log, 3, []) == 0
}
