// Runs clusters under heavy load, over links that take time. It's too much for a `Cluster`, which
// keeps every state and every message, so these hosts keep only a sum.

import random
import ../raft/config { Config }
import ../raft/helpers { bytes_in, spans_to }
import ../raft/log { Index }
import ../raft/message { Message }
import ../raft/outbox { Instruction }
import ../raft/storage { Saved }
import ../raftcore { Node, Status }

// Every command is the number 1, and a host's state is their sum.
type Host { node: Node, applied: Index = 0, sum: Int = 0, restores: Int = 0 }

// Carries one copy's messages to another, in order, except that a snapshot holds up no other.
type Link {
  is_down: Bool = false,
  // The ticks that a message takes, and that a snapshot takes. It's none if snapshots are lost.
  delay: Int = 0,
  snapshot_delay: Int? = 0,
  // It's none if bytes take no time.
  bytes_per_tick: Int? = none,
  // When the link will have carried all that it was given, in bytes since the first tick.
  busy_until: Int = 0,
}

type Load {
  hosts: List<Host>,
  rng: random.Rng,
  now: Int = 0,
  links: Map<(Size, Size), Link> = Map(),
  // The messages that are on their way, by the tick at which they arrive.
  arrivals: Map<Int, List<Message>> = Map(),
  leader: Size = 0,
  snapshots_sent: Int = 0,
}

// Returns a cluster in which every copy has applied a leader's first entry.
fn Load.new(config: Config, seed: u64 = 1) -> Load {
  var hosts = List<Host>()
  for id in 0..config.cluster_size {
    hosts.push(Host { node: Node.new(Config { ..config, id }, Saved {}, 0) })
  }

  var load = Load { hosts, rng: random.new(seed) }
  while load.hosts.any(host => host.applied == 0) { load.tick() }
  load.leader = load.status(0).leader else panic("there's a leader")
  load
}

fn Load.status(self, id: Size) -> Status { @hosts[id].node.status() }

fn Load.followers(self) -> List<Size> {
  List.filled_by(@hosts.size, id => Size(id)).filter(id => id != @leader)
}

// Gives the links between two copies, both ways, these settings.
fn Load.connect(edit self, a: Size, b: Size, link: Link) {
  for pair in [(a, b), (b, a)] { @links[pair] = link }
}

// Saves finish at once. No call is refused, since these hosts make no mistakes.
fn Load.obey(edit self, id: Size, take instructions: List<Instruction>) {
  var last_save: Size? = none
  for instruction in take instructions {
    match take instruction {
      :save(save) => last_save = save.number
      :send(message) => @send(message)
      :apply(committed) => {
        expect committed.index == @hosts[id].applied + 1
        @hosts[id].applied = committed.index
        @hosts[id].sum += committed.entry.command?.to_int() else 0
      }
      :restore(snapshot) => {
        edit host = @hosts[id]
        expect snapshot.last.index > host.applied
        host.applied = snapshot.last.index
        host.sum = snapshot.state.to_int() else panic("a snapshot is a sum")
        host.restores += 1
      }
    }
  }

  if last_save is some(number) {
    released = @hosts[id].node.confirm(number) catch problem { panic("{problem}") }
    @obey(id, released)
  }
}

fn Load.send(edit self, take message: Message) {
  edit link = @links.get_or_insert((message.from, message.to), Link {})
  if link.is_down { return }

  var due = @now + link.delay
  if message.body is :snapshot(_) {
    @snapshots_sent += 1
    due = @now + (link.snapshot_delay else return)
  } else if link.bytes_per_tick is some(rate) {
    link.busy_until = max(link.busy_until, @now * rate) + bytes_in(message)
    due = link.busy_until.ceil_div(rate) + link.delay
  }

  @arrivals.get_or_insert(due, []).push(message)
}

fn Load.deliver(edit self) {
  while @arrivals.swap_remove(@now) is some(messages) {
    for message in messages { @obey(message.to, @hosts[message.to].node.receive(message)) }
  }
}

fn Load.tick(edit self) {
  @deliver()
  @now += 1
  for id in 0..@hosts.size { @obey(id, @hosts[id].node.tick(u32.wrap(@rng.next()))) }
  @deliver()
}

// Gives the leader `count` commands of `size` bytes, in one call.
fn Load.propose(edit self, count: Size, size: Size = 1) {
  commands = List.filled(count, copy 1.zero_pad(size).bytes)
  @obey(@leader, @hosts[@leader].node.propose(commands).instructions)
}

// Expects every copy to have applied `count` commands, under the leader and the term that it began
// with.
fn Load.expect_all_applied(self, count: Int, term: Size) {
  for id, host in @hosts {
    expect @status(id).term == term and @status(id).leader == @leader
    expect host.applied == 1 + count and host.sum == count
  }
}

// How many entries are in each append that's on its way to a copy.
fn Load.appends_to(self, id: Size) -> List<Int> {
  spans_to(id, @arrivals.values().flat_map(messages => messages)).map(((_, count)) => count)
}

fn on_slow_links(config: Config, bytes_per_tick: Int, seed: u64 = 1) -> Load {
  var load = Load.new(config, seed)
  for a in 0..load.hosts.size {
    for b in 0..a { load.connect(a, b, Link { bytes_per_tick }) }
  }

  load
}

test "with the default settings, 10 MB of commands get over links that carry 200,000 bytes a tick" {
  var load = on_slow_links(Config { id: 0, cluster_size: 3 }, 200_000)
  term = load.status(load.leader).term
  load.propose(1000, size: 10_000)
  appends = load.followers().map(id => load.appends_to(id))
  for _ in 0..100 { load.tick() }
  load.expect_all_applied(1000, term)
  expect appends == List.filled(2, List.filled(10, 100))
}

test "a host that asks for no limit has 10 MB of commands sent in one append" {
  var load = Load.new(Config { id: 0, cluster_size: 3, max_append_bytes: none })
  load.propose(1000, size: 10_000)
  for id in load.followers() { expect load.appends_to(id) == [1000] }
}

test "by default no batches cost an election, on links that carry 200,000 bytes a tick or more" (
  seed: u64,
) {
  set_time_limit(120s)
  var rng = random.new(seed)
  rate = rng.between(200_000, 400_000)
  var load = on_slow_links(Config { id: 0, cluster_size: [3, 5][rng.below(2)] }, rate, seed)
  term = load.status(load.leader).term

  var count = 0, bytes = 0
  for _ in 0..rng.between(1, 3) {
    size = rng.between(1, [10_000, 1_000_000][rng.below(2)])
    batch = rng.between(1, min(1500, 8_000_000 / size))
    load.propose(batch, size)
    (count, bytes) = (count + batch, bytes + batch * size)
    for _ in 0..rng.below(10) { load.tick() }
  }

  for _ in 0..bytes / rate + 20 { load.tick() }
  load.expect_all_applied(count, term)
}

// Gives all of a copy's links these settings.
fn Load.set_links(edit self, id: Size, link: Link) {
  for other in 0..@hosts.size { @connect(id, other, link) }
}

const down = Link { is_down: true }

// Only the leader's first entry has no command, so the sum at any index is one less than it.
fn Load.compact(edit self, id: Size, index: Int) {
  if index < 1 { return }
  @obey(id, @hosts[id].node.compact(index, copy "{index - 1}".bytes))
}

// At each tick the leader gets `commands`. Every `period` ticks, each host compacts `margin`
// entries behind what it has applied.
type Habit { period: Int, margin: Int = 0, commands: Size = 10 }

fn Load.take_busy_tick(edit self, habit: Habit) {
  @propose(habit.commands)
  @tick()
  if @now % habit.period != 0 { return }
  for id in 0..@hosts.size { @compact(id, @hosts[id].applied - habit.margin) }
}

fn Load.expect_within(self, id: Size, entries: Int) {
  expect @status(@leader).last.index - @hosts[id].applied <= entries
  expect @hosts[id].sum == @hosts[id].applied - 1
}

// How many entries the leader has room for in its memory.
fn Load.held(self) -> Int { @hosts[@leader].node.core.log.slots.size }

// Cuts off a follower of three for 500 busy ticks, and then gives it this link.
fn with_one_behind(habit: Habit, link: Link) -> (Load, Size) {
  var load = Load.new(Config { id: 0, cluster_size: 3 })
  away = load.followers()[0]
  load.set_links(away, down)
  for _ in 0..500 { load.take_busy_tick(habit) }
  load.set_links(away, link)
  (load, away)
}

test "a follower restores once and keeps up, while a busy leader compacts" {
  (period, margin, snapshot_delay) = each((30, 3000, 40), (30, 0, 40), (1, 0, 1))
  habit = Habit { period, margin }
  var (load, away) = with_one_behind(habit, Link { snapshot_delay })
  term = load.status(load.leader).term
  for now in 1..=2000 {
    load.take_busy_tick(habit)
    if now >= 100 { load.expect_within(away, 20) }
  }

  expect load.hosts[away].restores == 1
  expect load.status(load.leader).commit - load.status(load.leader).snapshot <= 3600
  expect (every id in 0..3 { load.status(id).term == term })
}

test "a follower that the majority needs is caught up while the leader compacts by age" {
  var load = Load.new(Config { id: 0, cluster_size: 3 })
  (away, other) = (load.followers()[0], load.followers()[1])
  load.set_links(away, down)

  var applied = List<Index>(), last_before = 0
  for now in 0..1100 {
    if now == 1000 {
      load.set_links(away, Link { snapshot_delay: 10 })
      load.set_links(other, down)
      last_before = load.status(load.leader).last.index
    }

    load.propose(10)
    load.tick()
    applied.push(load.hosts[load.leader].applied)
    if now % 10 == 0 and now >= 500 { load.compact(load.leader, applied[now - 500]) }
  }

  expect load.hosts[load.leader].applied > last_before and load.hosts[away].restores == 1
}

test "a follower that never gets its snapshot doesn't make the leader's log grow" {
  habit = Habit { period: 30 }
  var (load, away) = with_one_behind(habit, Link { snapshot_delay: none })
  goes_silent = each(false, true)
  for _ in 0..2000 {
    if goes_silent and load.snapshots_sent > 0 { load.set_links(away, down) }
    load.take_busy_tick(habit)
    expect load.held() <= 5000
    for id in 0..3 {
      if id != away { load.expect_within(id, 20) }
    }
  }

  expect load.snapshots_sent == if goes_silent { 1 } else { 40 }
}

// Returns a cluster and a habit of any kind, and how long messages take. A round trip carries at
// least four times the commands that are proposed meanwhile.
fn drawn(edit rng: random.Rng) -> (Load, Habit, Int) {
  habit = Habit {
    period: [1, rng.between(2, 60)][rng.below(2)],
    margin: [0, rng.below(200)][rng.below(2)],
    commands: rng.between(1, 3),
  }

  delay = rng.below(3)
  config = Config {
    id: 0,
    cluster_size: [3, 5][rng.below(2)],
    max_in_flight: u32(habit.commands * (2 * delay + 1) * rng.between(4, 20)),
    snapshot_ticks: u32(rng.between(5, 50)),
  }

  var load = Load.new(config, rng.next())
  for id in load.followers() {
    load.connect(load.leader, id, Link { delay: rng.below(delay + 1) })
  }

  (load, habit, delay)
}

fn Load.snapshot_ticks(self) -> Int { @hosts[@leader].node.core.config.snapshot_ticks }

test "followers restore at most once and keep up, whenever and wherever the leader compacts" (
  seed: u64,
) {
  set_time_limit(120s)
  var rng = random.new(seed)
  var (load, habit, delay) = drawn(edit rng)
  term = load.status(load.leader).term

  // Each of a minority is cut off, then loses its snapshots for a while, and then is mended.
  behind = load.followers()[..load.hosts.size / 2].map(id => {
    heard_at = rng.below(200)
    (id, heard_at, heard_at + [0, rng.below(100)][rng.below(2)])
  })

  for now in 0..600 {
    for (id, heard_at, mended_at) in behind {
      if now == 0 { load.set_links(id, down) }
      if now == heard_at { load.set_links(id, Link { delay, snapshot_delay: none }) }
      if now == mended_at {
        snapshot_delay = rng.between(delay, load.snapshot_ticks() - delay)
        load.set_links(id, Link { delay, snapshot_delay })
      }
    }

    load.take_busy_tick(habit)
    if now >= 500 {
      for id in load.followers() { load.expect_within(id, habit.commands * (3 * delay + 2)) }
    }
  }

  expect load.hosts.all(host => host.restores <= 1) and load.status(load.leader).term == term
}

test "no followers make the leader's log grow, whatever their links do" (seed: u64) {
  set_time_limit(120s)
  var rng = random.new(seed)
  var (load, habit, _) = drawn(edit rng)
  troubled = copy load.followers()[..load.hosts.size / 2]
  odds = [20, 200, 2000][rng.below(3)]
  for now in 0..1500 {
    for id in troubled {
      if now > 0 and rng.below(odds) > 0 { continue }

      // The longest delays leave a follower too slow to keep pace.
      load.set_links(id, Link {
        is_down: rng.below(4) == 0,
        delay: rng.below([3, 60][rng.below(2)]),
        snapshot_delay: if rng.below(4) == 0 { none } else { rng.below(80) },
      })
    }

    load.take_busy_tick(habit)

    // That's 400 ticks' worth of commands beyond the host's own margin, and as many vacant slots.
    expect load.held() <= 2 * (habit.margin + 400 * habit.commands)
  }
}

test "a follower that's gaining is spared a long backlog, however long that takes" {
  var load = Load.new(Config { id: 0, cluster_size: 3, max_in_flight: 40 })
  away = load.followers()[0]
  load.set_links(away, down)
  for _ in 0..500 { load.take_busy_tick(Habit { period: 1, margin: 4000 }) }

  // It gains ten entries a tick, and the leader now compacts all that it can.
  load.set_links(away, Link { delay: 1, snapshot_delay: 40 })
  while load.snapshots_sent == 0 { load.tick() }
  for _ in 0..500 { load.take_busy_tick(Habit { period: 1 }) }
  load.expect_within(away, 40)
  expect load.hosts[away].restores == 1
}

test "a follower that has restored isn't set back by bursts of commands" {
  var (load, away) = with_one_behind(Habit { period: 1 }, Link { delay: 2, snapshot_delay: 10 })
  for now in 1..=1000 {
    load.take_busy_tick(Habit { period: 1, commands: if now % 200 == 150 { 5000 } else { 0 } })
  }

  load.expect_within(away, 0)
  expect load.hosts[away].restores == 1
}

test "a follower that can't keep pace is sent later snapshots, and the leader's log doesn't grow" {
  var load = Load.new(Config { id: 0, cluster_size: 3, max_in_flight: 20 })
  slow = load.followers()[0]
  load.set_links(slow, Link { delay: each(2, 4), snapshot_delay: 10 })
  for _ in 0..3000 {
    load.take_busy_tick(Habit { period: 30 })
    expect load.held() <= 5000
  }

  expect load.hosts[slow].restores > 1
}

test "a follower restores once, even if its snapshot arrives too late to be acknowledged in time" {
  habit = Habit { period: each(1, 30) }
  var (load, away) = with_one_behind(habit, Link { delay: 2, snapshot_delay: 50 })
  for _ in 0..200 { load.take_busy_tick(habit) }
  load.expect_within(away, 40)
  expect load.snapshots_sent == 2 and load.hosts[away].restores == 1
}
