import ./helpers { append, at, expect_same, follower, from, log_after, offer, to }

test "a follower keeps the entries after a snapshot only if it has the snapshot's last position" {
  (last, kept) = each((at(2, 1), 2), (at(4, 2), 0), (at(3, 3), 0), (at(9, 3), 0))
  var core = follower(2, [1, 1, 2, 2])
  expect core.receive(from(1, 3, offer(last))).messages == [to(1, 3, :accepted(last))]
  expect_same(core.log, log_after(last, List.filled(kept, Size(2))))
  expect core.commit == last.index
}

test "a snapshot undoes no commit, and no later snapshot" {
  var core = follower(2, [1, 1, 2, 2])
  _ = core.receive(from(1, 2, append(at(4, 2), [], commit: 4)))
  _ = core.receive(from(1, 2, offer(at(3, 2))))
  late = from(1, 2, offer(each(at(2, 1), at(3, 2))))
  expect core.receive(late).messages == [to(1, 2, :accepted(at(3, 2)))]
  expect_same(core.log, log_after(at(3, 2), [2]))
  expect core.commit == 4
}

test "a snapshot counts as hearing from the leader, even if it's an old one" {
  var core = follower(1, [])
  for _ in 0..30 {
    expect core.tick(0).messages == []
    _ = core.receive(from(1, 1, offer(at(3, 1))))
    expect core.leader == 1
  }
}

test "a snapshot from a term that's over is turned away" {
  var core = follower(2, [])
  expect core.receive(from(1, 1, offer(at(3, 1)))).messages == [to(1, 2, :outdated)]
  expect core == follower(2, [])
}
