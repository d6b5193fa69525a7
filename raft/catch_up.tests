import ./core { Core }
import ./helpers { append, at, from, leader, offer, rejected, snapshot, state_at, to }
import ./message { Body, Message }

// Returns the leader of term 3, which has committed five entries with copy 1, and dropped three.
fn compacted_leader() -> Core {
  var core = leader(3, [1, 2, 2, 2])
  for peer in 0..2 { _ = core.receive(from(peer, 3, :accepted(at(5, 3)))) }
  _ = core.compact(3, state_at(3))
  core
}

// Returns what the leader says to a message from copy 2.
fn answer(edit core: Core, take body: Body) -> List<Message> {
  core.receive(from(2, 3, body)).messages
}

// Ticks a leader that still hears from copy 1, and returns what it sends copy 2.
fn tick(edit core: Core) -> List<Message> {
  _ = core.receive(from(1, 3, :accepted(at(5, 3))))
  core.tick(0).messages.filter(message => message.to == 2)
}

test "a follower that needs dropped entries gets the snapshot, and then the entries after it" {
  var core = compacted_leader()
  expect answer(edit core, rejected(4, each(at(2, 2), at(4, 1)))) == [to(2, 3, offer(at(3, 2)))]
  expect answer(edit core, :accepted(at(3, 2))) == [to(2, 3, append(at(3, 2), [2, 3], commit: 5))]
}

test "a follower that may have the snapshot's last position gets no snapshot" {
  var core = compacted_leader()
  expect answer(edit core, rejected(4, at(3, 2))) == [to(2, 3, append(at(3, 2), [], commit: 5))]
}

test "a follower that has acknowledged the snapshot's position gets none for a late rejection" {
  var core = compacted_leader()
  _ = answer(edit core, :accepted(at(3, 2)))
  expect answer(edit core, rejected(4, at(0, 0))) == [to(2, 3, append(at(3, 2), [], commit: 5))]
}

test "a rejection counts even if the leader has compacted since it asked" {
  var core = compacted_leader()
  _ = core.compact(5, state_at(5))
  expect answer(edit core, rejected(4, at(0, 0))) == [to(2, 3, offer(at(5, 3)))]
}

test "a lost snapshot is sent again after the wait, once the follower is heard" {
  var core = compacted_leader()
  _ = answer(edit core, rejected(4, at(0, 0)))
  heartbeat = to(2, 3, append(at(3, 2), [], commit: 5))
  for _ in 0..2 {
    for _ in 0..50 {
      expect answer(edit core, rejected(3, at(0, 0))) == []
      expect tick(edit core) == [heartbeat]
    }

    for _ in 0..each(0, 200) { expect tick(edit core) == [heartbeat] }
    expect answer(edit core, rejected(3, at(0, 0))) == [to(2, 3, offer(at(3, 2)))]
  }
}

test "a later snapshot waits until the one that was sent is acknowledged" {
  var core = compacted_leader()
  _ = answer(edit core, rejected(4, at(0, 0)))
  _ = core.compact(5, state_at(5))
  _ = answer(edit core, :accepted(at(2, 2)))
  expect answer(edit core, rejected(3, at(2, 2))) == []
  expect answer(edit core, :accepted(at(3, 2))) == [to(2, 3, append(at(3, 2), [2, 3], commit: 5))]
}

// Returns a leader that has sent copy 2 its snapshot at 3, and has since compacted at 5.
fn sparing_leader() -> Core {
  var core = compacted_leader()
  _ = answer(edit core, rejected(4, at(0, 0)))
  _ = core.compact(5, state_at(5))
  core
}

test "a leader compacts as it's told, and spares entries until the follower has them" {
  var core = sparing_leader()
  expect core.log.snapshot == snapshot(at(5, 3)) and core.log.last_dropped == at(3, 2)
  for position in [at(3, 2), at(4, 2), at(5, 3)] {
    _ = answer(edit core, :accepted(position))
    _ = tick(edit core)
    expect core.log.last_dropped == position
  }
}

test "a leader spares nothing for a follower that it hasn't sent a snapshot" {
  var core = compacted_leader()
  _ = core.compact(5, state_at(5))
  expect core.log.last_dropped == at(5, 3)
}

test "a leader spares nothing for a follower that has been silent for 120 ticks" {
  var core = sparing_leader()
  _ = answer(edit core, :accepted(at(3, 2)))
  for _ in 0..119 { _ = tick(edit core) }
  expect core.log.last_dropped == at(3, 2)
  expect tick(edit core) == [to(2, 3, append(at(5, 3), [], commit: 5))]
  expect core.log.last_dropped == at(5, 3)
  expect answer(edit core, rejected(5, at(3, 2))) == [to(2, 3, offer(at(5, 3)))]
}

test "a leader that leaves office spares nothing" {
  var core = sparing_leader()
  _ = core.receive(from(1, 4, :outdated))
  expect core.log.last_dropped == at(5, 3)
}

test "an acknowledgment that comes just after the next snapshot has gone still gets the entries" {
  var core = sparing_leader()
  for _ in 0..50 { _ = tick(edit core) }
  expect answer(edit core, rejected(3, at(0, 0))) == [to(2, 3, offer(at(5, 3)))]
  _ = tick(edit core)
  expect answer(edit core, :accepted(at(3, 2))) == [to(2, 3, append(at(3, 2), [2, 3], commit: 5))]
}
