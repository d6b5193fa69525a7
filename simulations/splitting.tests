// A leader keeps its appends within its limit on bytes, at no cost in commands or round trips.

import random
import ../raft/config { Config }
import ../raft/helpers { spans_to }
import ../raft/message { Append, Message }
import ../raftcore { Status }
import ./run { Run, compacting, with_defaults }
import ./trouble { take_every_trouble }

fn with_limit(max_append_bytes: Size?, max_in_flight: u32 = 1024) -> Run {
  Run.of(Config { id: 0, cluster_size: 3, max_in_flight, max_append_bytes }, random.new(1))
}

// Proposes commands of these sizes in one call, and returns them. Each starts with its number, as
// far as that fits.
fn Run.propose_sizes(edit self, leader: Size, sizes: [Size]) -> List<List<u8>> {
  var commands = List<List<u8>>()
  for size in sizes {
    var command = @new_command()
    command.grow_to(size, 0)
    command.truncate(size)
    commands.push(command)
  }

  saves = @last_save(leader)
  @perform(leader, :propose_batch(commands))
  expect @last_save(leader) == saves + 1
  commands
}

fn Run.propose_ten(edit self, leader: Size) -> List<List<u8>> {
  @propose_sizes(leader, List.filled(10, Size(300)))
}

// Offers the leader a few commands of 4 to 16 bytes, in one call.
fn Run.offer_batch(edit self) {
  id = @leader() else return
  count = @rng.between(1, 6)
  _ = @propose_sizes(id, List.filled_by(count, _ => Size(@rng.between(4, 16))))
}

// Restarts a copy with another limit on the bytes in an append.
fn Run.draw_limit(edit self, id: Size) {
  max_append_bytes = @rng.between(1, 30)
  @restart(Config { ..@config(id), max_append_bytes })
}

fn Run.messages_in_flight(self) -> List<Message> { @in_flight.map(at => @cluster.sent[at]) }

fn Run.appends(self) -> List<Append> {
  @cluster.sent.filter_map(message => if message.body is :append(append) { append } else { none })
}

// Expects every copy to have applied just these commands, from index 2 on.
fn Run.expect_applied(self, commands: [List<u8>]) {
  expect @applied.all(index => index == 1 + commands.size)
  expect @checker.settled[1..].filter_map(entry => entry.command) == commands
}

test "by default ten commands go in one append" {
  var run = with_defaults(1, 3)
  (leader, followers) = run.elect()
  _ = run.propose_ten(leader)
  for id in followers { expect spans_to(id, run.messages_in_flight()) == [(1, 10)] }
}

test "ten commands go in four appends, whatever the followers' own limits" {
  var run = with_limit(1000)
  (leader, followers) = run.elect()
  if each(false, true) {
    for id in followers {
      run.restart(Config { ..run.config(id), max_append_bytes: 500 })
    }

    run.take_round()
  }

  commands = run.propose_ten(leader)
  for id in followers {
    expect spans_to(id, run.messages_in_flight()) == [(1, 3), (4, 3), (7, 3), (10, 1)]
  }

  run.finish_work()
  run.take_round()
  run.expect_applied(commands)
}

test "an append may have exactly the limit" {
  var run = with_limit(1000)
  (leader, followers) = run.elect()
  _ = run.propose_sizes(leader, [400, 600, 0, 1, 999, 1000])
  for id in followers {
    expect spans_to(id, run.messages_in_flight()) == [(1, 3), (4, 2), (6, 1)]
  }
}

test "the limit on entries in flight is for all the appends together" {
  var run = with_limit(1000, max_in_flight: 5)
  (leader, followers) = run.elect()
  commands = run.propose_ten(leader)
  for id in followers {
    expect spans_to(id, run.messages_in_flight()) == [(1, 3), (4, 2)]
  }

  run.finish_work()
  run.take_round()
  run.expect_applied(commands)
}

test "a snapshot goes whole, and the entries after it are split" {
  var run = with_limit(1000)
  (leader, followers) = run.elect()
  away = followers[0]
  run.is_cut_off[away] = true
  early = run.propose_ten(leader)
  run.finish_work()
  run.take_round()
  run.checker.state_width = 5000
  for id in [leader, followers[1]] { run.perform(id, :compact(11)) }
  late = run.propose_ten(leader)
  run.finish_work()

  run.is_cut_off[away] = false
  run.take_rounds(100)
  expect run.snapshots() is [Message { body: :snapshot(sent), .. }] and sent.state.size == 5000
  expect run.restores[away] == [11] and run.appends().all(append => append.entries.size <= 3)
  run.expect_applied(early + late)
}

test "a command that's over the limit is applied, and so are those after it" {
  var run = with_limit(1000)
  (leader, followers) = run.elect()
  commands = run.propose_sizes(leader, [300, 1001, 300, 300])
  for id in followers {
    expect spans_to(id, run.messages_in_flight()) == [(1, 1), (2, 1), (3, 2)]
  }

  run.finish_work()
  run.take_round()
  run.expect_applied(commands)
}

test "a leader whose limit is below the commands that it inherits still brings a majority along" {
  var run = with_limit(none)
  (leader, followers) = run.elect()
  run.is_cut_off[followers[0]] = true
  _ = run.propose_ten(leader)
  run.finish_work()
  run.take_round()

  run.restart(Config { ..run.config(followers[1]), max_append_bytes: 1 })
  (run.is_cut_off[leader], run.is_cut_off[followers[0]]) = (true, false)
  run.expect_progress(followers, 2)
}

test "a lost append of several is made good, and repeating them all changes nothing" {
  var run = with_limit(1000)
  (leader, followers) = run.elect()
  id = followers[0]
  commands = run.propose_ten(leader)
  lost = run.in_flight.filter(at => run.cluster.sent[at].to == id)[each(0..4)]
  run.in_flight.retain(at => at != lost)
  run.take_rounds(5)
  run.expect_applied(commands)

  for at in reverse 0..run.cluster.sent.size {
    if run.cluster.sent[at].to == id { run.deliver(at) }
  }

  run.finish_work()
  run.expect_applied(commands)
  expect run.status(id).last.index == 11 and run.appends().all(append => append.entries.size <= 3)
}

test "appends that keep overtaking each other are all applied in the end" (seed: u64) {
  var run = Run.of(Config { id: 0, cluster_size: 3, max_append_bytes: 300 }, random.new(seed))
  (leader, _) = run.elect()
  commands = run.propose_ten(leader)
  is_reversed = each(false, true)
  for _ in 0..60 {
    if is_reversed { run.in_flight.reverse() } else { run.rng.shuffle(edit run.in_flight) }
    run.take_round(:slow)
  }

  run.expect_applied(commands)
}

// Runs a cluster in which each write and each message takes a tick, and a follower is away for a
// while. Returns each copy's status after each tick.
fn pace_with(seed: u64, max_append_bytes: Size?, max_in_flight: u32) -> List<List<Status>> {
  config = Config { id: 0, cluster_size: 3, max_in_flight, max_append_bytes }
  var run = Run.of(config, random.new(seed))
  (_, followers) = run.elect()
  List.filled_by(60, now => {
    run.is_cut_off[followers[0]] = 10 <= now < 25
    if now < 40 { run.offer_batch() }
    run.take_round(:slow)
    run.ids().map(id => run.status(id))
  })
}

test "with a limit, each entry arrives and is committed at the same tick as without" (seed: u64) {
  set_time_limit(120s)
  max_in_flight = u32(each(8, 1024))
  whole = pace_with(seed, none, max_in_flight)
  split = pace_with(seed, each(1, 25), max_in_flight)
  if max_in_flight == 1024 { expect split == whole }
  for now, statuses in whole {
    for id, status in statuses {
      expect split[now][id].last == status.last
      if status.role is :leader { expect split[now][id] == status }

      // Entries that were waiting go out on the first answer to a split, with the commit index as
      // it is then. So a follower may hear of the rest only with the next heartbeat.
      if split.get(now + 1) is some(next) { expect next[id].commit >= status.commit }
    }
  }
}

test "the rules hold through every trouble while the copies' limits differ and change" (seed: u64) {
  set_time_limit(120s)
  cluster_size = each(3, 5)
  var run = compacting(seed, cluster_size, election_ticks: 5)
  for id in run.ids() { run.draw_limit(id) }
  _ = run.elect()
  for _ in 0..60 {
    run.offer_batch()
    take_every_trouble(edit run, 30)
    if run.rng.below(10) == 0 { run.draw_limit(run.rng.below(cluster_size)) }
  }

  run.down_links.clear()
  run.stuck_disks.clear()
  run.expect_recovery(cluster_size / 2 + 1)
  run.expect_recovery(cluster_size)
}
