// Runs clusters under heavy load, over links that take time. It's too much for a `Cluster`, which
// keeps every state and every message, so these hosts keep only a sum.

import random
import ../raft/config { Config }
import ../raft/log { Index }
import ../raft/message { Message }
import ../raft/outbox { Instruction }
import ../raft/storage { Saved }
import ../raftcore { Node, Status }

// Every command is the number 1, and a host's state is their sum.
type Host { node: Node, applied: Index = 0, sum: Int = 0 }

// Carries one copy's messages to another, in order.
type Link {
  // It's none if bytes take no time.
  bytes_per_tick: Int? = none,
  // When the link will have carried all that it was given, in bytes since the first tick.
  busy_until: Int = 0,
}

type Load {
  hosts: List<Host>,
  rng: random.Rng,
  now: Int = 0,
  links: Map<(Size, Size), Link> = Map(),
  // The messages that are on their way, by the tick at which they arrive.
  arrivals: Map<Int, List<Message>> = Map(),
  leader: Size = 0,
}

// Returns a cluster in which every copy has applied a leader's first entry.
fn Load.new(config: Config, seed: u64 = 1) -> Load {
  var hosts = List<Host>()
  for id in 0..config.cluster_size {
    hosts.push(Host { node: Node.new(Config { ..config, id }, Saved {}, 0) })
  }

  var load = Load { hosts, rng: random.new(seed) }
  while load.hosts.any(host => host.applied == 0) { load.tick() }
  load.leader = load.status(0).leader else panic("there's a leader")
  load
}

fn Load.status(self, id: Size) -> Status { @hosts[id].node.status() }

fn Load.followers(self) -> List<Size> {
  List.filled_by(@hosts.size, id => Size(id)).filter(id => id != @leader)
}

// Gives the links between two copies, both ways, these settings.
fn Load.connect(edit self, a: Size, b: Size, link: Link) {
  for pair in [(a, b), (b, a)] { @links[pair] = link }
}

// Saves finish at once. No call is refused, since these hosts make no mistakes.
fn Load.obey(edit self, id: Size, take instructions: List<Instruction>) {
  var last_save: Size? = none
  for instruction in take instructions {
    match take instruction {
      :save(save) => last_save = save.number
      :send(message) => @send(message)
      :apply(committed) => {
        expect committed.index == @hosts[id].applied + 1
        @hosts[id].applied = committed.index
        @hosts[id].sum += committed.entry.command?.to_int() else 0
      }
      :restore(_) => panic("no copy compacts")
    }
  }

  if last_save is some(number) {
    released = @hosts[id].node.confirm(number) catch problem { panic("{problem}") }
    @obey(id, released)
  }
}

fn Load.send(edit self, take message: Message) {
  edit link = @links.get_or_insert((message.from, message.to), Link {})
  var due = @now
  if link.bytes_per_tick is some(rate) {
    link.busy_until = max(link.busy_until, @now * rate) + bytes_in(message)
    due = link.busy_until.ceil_div(rate)
  }

  @arrivals.get_or_insert(due, []).push(message)
}

fn bytes_in(message: Message) -> Int {
  :append(append) = message.body else return 0
  append.entries.sum(entry => entry.command?.size else 0)
}

fn Load.deliver(edit self) {
  while @arrivals.swap_remove(@now) is some(messages) {
    for message in messages { @obey(message.to, @hosts[message.to].node.receive(message)) }
  }
}

fn Load.tick(edit self) {
  @deliver()
  @now += 1
  for id in 0..@hosts.size { @obey(id, @hosts[id].node.tick(u32.wrap(@rng.next()))) }
  @deliver()
}

// Gives the leader `count` commands of `size` bytes, in one call.
fn Load.propose(edit self, count: Size, size: Size = 1) {
  commands = List.filled(count, copy 1.zero_pad(size).bytes)
  @obey(@leader, @hosts[@leader].node.propose(commands).instructions)
}

// Expects every copy to have applied `count` commands, under the leader and the term that it began
// with.
fn Load.expect_all_applied(self, count: Int, term: Size) {
  for id, host in @hosts {
    expect @status(id).term == term and @status(id).leader == @leader
    expect host.applied == 1 + count and host.sum == count
  }
}

// How many entries are in each append that's on its way to a copy.
fn Load.appends_to(self, id: Size) -> List<Int> {
  @arrivals.values().flat_map(messages => messages).filter_map(message => {
    :append(append) = message.body else return none
    if message.to == id { some(Int(append.entries.size)) } else { none }
  })
}

fn on_slow_links(config: Config, bytes_per_tick: Int, seed: u64 = 1) -> Load {
  var load = Load.new(config, seed)
  for a in 0..load.hosts.size {
    for b in 0..a { load.connect(a, b, Link { bytes_per_tick }) }
  }

  load
}

test "with the default settings, 10 MB of commands get over links that carry 200,000 bytes a tick" {
  var load = on_slow_links(Config { id: 0, cluster_size: 3 }, 200_000)
  term = load.status(load.leader).term
  load.propose(1000, size: 10_000)
  appends = load.followers().map(id => load.appends_to(id))
  for _ in 0..100 { load.tick() }
  load.expect_all_applied(1000, term)
  expect appends == List.filled(2, List.filled(10, 100))
}

test "a host that asks for no limit has 10 MB of commands sent in one append" {
  var load = Load.new(Config { id: 0, cluster_size: 3, max_append_bytes: none })
  load.propose(1000, size: 10_000)
  for id in load.followers() { expect load.appends_to(id) == [1000] }
}

test "by default no batches cost an election, on links that carry 200,000 bytes a tick or more" (
  seed: u64,
) {
  set_time_limit(120s)
  var rng = random.new(seed)
  rate = rng.between(200_000, 400_000)
  var load = on_slow_links(Config { id: 0, cluster_size: [3, 5][rng.below(2)] }, rate, seed)
  term = load.status(load.leader).term

  var count = 0, bytes = 0
  for _ in 0..rng.between(1, 3) {
    size = rng.between(1, [10_000, 1_000_000][rng.below(2)])
    batch = rng.between(1, min(1500, 8_000_000 / size))
    load.propose(batch, size)
    (count, bytes) = (count + batch, bytes + batch * size)
    for _ in 0..rng.below(10) { load.tick() }
  }

  for _ in 0..bytes / rate + 20 { load.tick() }
  load.expect_all_applied(count, term)
}
