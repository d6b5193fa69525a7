// The simulator: a cluster of real nodes, with hosts, disks and a network that a test controls.

import random
import ../model/cluster { Cluster }
import ../model/machine { Compaction }
import ../raft/config { ClusterSize, Config }
import ../raft/log { Snapshot }
import ../raft/message { Message }
import ../raft/outbox { Committed }
import ../raft/storage { Saved }
import ../raftcore { Status }
import ./checker { Checker, value_of }

pub data Run {
  cluster: Cluster,
  checker: Checker = Checker {},
  rng: random.Rng,
  // The positions in `cluster.sent` of the messages that are on their way.
  in_flight: List<Size> = [],
  // Those that were sent in each of the last few rounds, if messages take that long.
  delayed: Deque<List<Size>> = Deque(),
  is_cut_off: List<Bool>,
  // Messages from the first copy of a pair to the second are dropped.
  down_links: Set<(Size, Size)> = Set(),
  // The percentage of messages that a flaky link drops.
  losses: Map<(Size, Size), Int> = Map(),
  drops_snapshots: Bool = false,
  // These copies confirm no saves.
  stuck_disks: Set<Size> = Set(),
  // The power cuts that lost a save on a leader's stuck disk.
  stuck_leaders_cut: Int = 0,
  // For each host, the last index that it has applied, its state, which is the sum of the commands,
  // and the indexes at which it has restored.
  applied: List<Size>,
  totals: List<Int>,
  restores: List<List<Size>>,
  commands_made: u32 = 0,
  // A host puts off proposing while this many entries are uncommitted.
  max_uncommitted: Int? = none,
  // The percentage of its ticks after which a copy compacts.
  compaction_odds: Int = 0,
}

pub type Action =
  | tick
  | deliver(Size)
  | propose(List<u8>)
  | propose_batch(List<List<u8>>)
  | confirm(Size)
  | compact(Size)

// How long the disks and the network take.
pub type Pace =
  // They finish all their work in the round.
  | calm
  // Each save and each message is finished in the round after it began.
  | slow
  // Saves finish at once, and each message takes this many rounds.
  | distant(Int)

pub fn Run.of(config: Config, take rng: random.Rng) -> Run {
  Run {
    cluster: Cluster.new(config),
    rng,
    is_cut_off: List.filled(config.cluster_size, false),
    applied: List.filled(config.cluster_size, Size(0)),
    totals: List.filled(config.cluster_size, 0),
    restores: List.filled(config.cluster_size, List<Size>()),
  }
}

// Returns copies with short timeouts and few entries in flight, so that much happens in few steps.
pub fn Run.new(seed: u64, cluster_size: ClusterSize) -> Run {
  var rng = random.new(seed)
  max_in_flight = u32(1 + rng.below(4))
  Run.of(Config { id: 0, cluster_size, election_ticks: 5, max_in_flight }, rng)
}

pub fn with_defaults(seed: u64, cluster_size: ClusterSize) -> Run {
  Run.of(Config { id: 0, cluster_size }, random.new(seed))
}

// Returns copies that compact as they tick, seldom or always, and wait a short or a long time for a
// snapshot to be acknowledged.
pub fn compacting(seed: u64, cluster_size: ClusterSize, election_ticks: u32) -> Run {
  var rng = random.new(seed)
  max_in_flight = u32(rng.between(3, 6))
  snapshot_ticks = u32([0, 5, 50][rng.below(3)])
  var run =
    Run.of(Config { id: 0, cluster_size, election_ticks, max_in_flight, snapshot_ticks }, rng)
  run.compaction_odds = [3, 30, 100][run.rng.below(3)]
  run
}

// Looking at the cluster.

pub fn Run.ids(self) -> List<Size> { List.filled_by(@cluster.machines.size, id => id) }

pub fn Run.config(self, id: Size) -> Config { @cluster.machines[id].node.core.config }

pub fn Run.status(self, id: Size) -> Status { @cluster.machines[id].node.status() }

pub fn Run.terms(self) -> List<Size> { @ids().map(id => @status(id).term) }

pub fn Run.is_leader(self, id: Size) -> Bool { @status(id).role is :leader }

// The copy that reports itself as leader in the highest term.
pub fn Run.leader(self) -> Size? {
  @ids().filter(id => @is_leader(id)).max_by(id => @status(id).term)
}

// The numbers of the last save that a copy has asked for, and the last that its host has confirmed.
pub fn Run.last_save(self, id: Size) -> Size { @cluster.machines[id].states.size - 1 }

pub fn Run.last_confirmed(self, id: Size) -> Size { @cluster.machines[id].confirmed }

pub fn Run.is_saving(self, id: Size) -> Bool { @last_confirmed(id) < @last_save(id) }

pub fn Run.disk(self, id: Size) -> read Saved { @cluster.machines[id].states[@last_confirmed(id)] }

// The last index that a copy has acknowledged to any other.
pub fn Run.acknowledged(self, id: Size) -> Size? {
  @cluster.sent
    .filter_map(message => {
      if message.from == id and message.body is :accepted(end) { end.index } else { none }
    })
    .max()
}

pub fn Run.snapshots(self) -> List<Message> {
  @cluster.sent.filter(message => message.body is :snapshot(_))
}

// Counts the copies among `ids` that have applied the command numbered `first`, or a later one.
pub fn Run.count_served(self, ids: [Size], first: u32) -> Size {
  at = @checker.settled.find_where(
    entry => entry.command?.be32(0) is some(number) and number >= first
  ) else return 0
  ids.count(id => @applied[id] > at)
}

// What a host does.

// Makes one call, and checks all that comes of it. No call is refused, since these hosts make no
// mistakes.
pub fn Run.perform(edit self, id: Size, action: Action) {
  sent_before = @cluster.sent.size
  applied_before = @cluster.applied.size
  restored_before = @cluster.restored.size
  status_before = @status(id)
  confirmed_before = @last_confirmed(id)
  match action {
    :tick => @cluster.tick(id, u32.wrap(@rng.next()))
    :deliver(at) => @cluster.deliver(id, at)
    :propose(command) => @cluster.propose(id, [command])
    :propose_batch(commands) => @cluster.propose(id, commands)
    :confirm(number) => @cluster.confirm(id, number)
    :compact(index) => @cluster.compact(id, Compaction { index, state: @checker.state_at(index) })
  }

  if status_before.role is :leader { @checker.track_offers(@cluster, status_before.term, action) }
  for at in sent_before..@cluster.sent.size {
    @checker.check_sent(@cluster, id, @cluster.sent[at])
    @in_flight.push(at)
  }

  for at in restored_before..@cluster.restored.size { @restore(id, @cluster.restored[at]) }
  for at in applied_before..@cluster.applied.size { @apply(id, @cluster.applied[at]) }
  @checker.check_office(@cluster, id, action, status_before, confirmed_before)

  if action is :tick and @compaction_odds > 0 and @rng.below(100) < @compaction_odds {
    commit = @status(id).commit
    @perform(id, :compact(if @rng.below(2) == 0 { commit } else { @rng.between(0, commit) }))
  }
}

fn Run.apply(edit self, id: Size, committed: Committed) {
  @checker.check_applied(@cluster, committed, @applied[id])
  @applied[id] = committed.index
  @totals[id] += value_of(committed.entry)
  @checker.check_total(@applied[id], @totals[id])
}

fn Run.restore(edit self, id: Size, snapshot: Snapshot) {
  @checker.check_restored(snapshot, @applied[id])
  @applied[id] = snapshot.last.index
  @restores[id].push(snapshot.last.index)
  @totals[id] = snapshot.state.to_int() else panic("a snapshot is a sum")
  @checker.check_total(@applied[id], @totals[id])
}

// Confirms all the saves that a copy has asked for.
pub fn Run.sync(edit self, id: Size) { @perform(id, :confirm(@last_save(id))) }

pub fn Run.new_command(edit self) -> List<u8> {
  @commands_made += 1
  copy @commands_made.be_bytes()[..]
}

// Proposes a new command, unless there's no leader, or it has too many that are uncommitted.
pub fn Run.offer_command(edit self) {
  id = @leader() else return
  uncommitted = @status(id).last.index - @status(id).commit
  if @max_uncommitted is some(limit) and uncommitted >= limit { return }
  @perform(id, :propose(@new_command()))
}

// Restarts a copy from its disk. Its host keeps its state, unless it's given the one at `applied`.
// The disk keeps the saves up to `last_kept`, or else just those that were confirmed.
pub fn Run.restart(edit self, config: Config, applied: Size? = none, last_kept: Size? = none) {
  id = config.id
  if applied is some(index) { (@applied[id], @totals[id]) = (index, @checker.sums[index]) }
  @cluster.restart(config, last_kept else @last_confirmed(id), @applied[id])
}

// The network.

pub fn Run.deliver(edit self, at: Size) {
  message = @cluster.sent[at]
  if @down_links.has((message.from, message.to)) { return }
  if @drops_snapshots and message.body is :snapshot(_) { return }
  if @losses.get((message.from, message.to)) is some(loss) and @rng.below(100) < loss { return }
  if not @is_cut_off[message.from] and not @is_cut_off[message.to] {
    @perform(message.to, :deliver(at))
  }
}

pub fn Run.deliver_all(edit self, arrivals: [Size]) {
  for at in arrivals { @deliver(at) }
}

pub fn Run.drop_messages_to(edit self, to: Size, senders: [Size]) {
  for from in senders { @down_links.add((from, to)) }
}

// Letting time pass.

// Ticks each copy once, and lets the disks and the network work at this pace.
pub fn Run.take_round(edit self, pace: Pace = :calm) {
  match pace {
    :calm => {
      for id in @ids() { @perform(id, :tick) }
      @finish_work()
    }
    :slow => {
      saves = @ids().map(id => @last_save(id))
      arrivals = replace(edit @in_flight, [])
      for id in @ids() {
        @perform(id, :tick)
        if not @stuck_disks.has(id) { @perform(id, :confirm(saves[id])) }
      }

      @deliver_all(arrivals)
    }
    :distant(delay) => {
      for id in @ids() { @perform(id, :tick) }
      if @delayed.size >= delay and @delayed.pop_front() is some(arrivals) {
        @deliver_all(arrivals)
      }

      for id in @ids() {
        while not @stuck_disks.has(id) and @is_saving(id) { @sync(id) }
      }

      @delayed.push_back(replace(edit @in_flight, []))
    }
  }
}

pub fn Run.take_rounds(edit self, count: Int, pace: Pace = :calm) {
  for _ in 0..count { @take_round(pace) }
}

pub fn Run.take_busy_round(edit self, pace: Pace = :calm) {
  @offer_command()
  @take_round(pace)
}

pub fn Run.take_busy_rounds(edit self, count: Int, pace: Pace = :calm) {
  for _ in 0..count { @take_busy_round(pace) }
}

pub fn Run.finish_work(edit self) {
  loop {
    for id in 0..@cluster.machines.size {
      if not @stuck_disks.has(id) { @sync(id) }
    }

    if @in_flight.is_empty() { return }
    @deliver_all(replace(edit @in_flight, []))
  }
}

// Runs until every copy has applied a leader's first entry. Returns that leader and its followers.
pub fn Run.elect(edit self) -> (Size, List<Size>) {
  for _ in 0..1000 {
    if not @applied.has(0) { break }
    @take_round()
  }

  expect not @applied.has(0)
  leader = @leader() else panic("there's a leader")
  (leader, @ids().filter(id => id != leader))
}

// Expecting commands to be applied.

// Offers a command at each tick, and expects at least `count` of the copies `ids` to apply one of
// those in time.
pub fn Run.expect_progress(
  edit self,
  ids: [Size],
  count: Size,
  pace: Pace = :calm,
  ticks: Int = 300,
) {
  first = @commands_made + 1
  for _ in 0..ticks {
    @take_busy_round(pace)
    if @count_served(ids, first) >= count { break }
  }

  expect @count_served(ids, first) >= count
}

pub fn Run.expect_majority_progress(edit self, pace: Pace = :calm, ticks: Int = 300) {
  @expect_progress(@ids(), @ids().size / 2 + 1, pace, ticks)
}

// Lets only `count` copies reach each other, and expects them all to apply a new command.
pub fn Run.expect_recovery(edit self, count: Size) {
  var ids = @ids()
  @rng.shuffle(edit ids)
  for at, id in ids { @is_cut_off[id] = at >= count }
  @take_rounds(100)

  leaders = ids[..count].filter(id => @is_leader(id))
  expect leaders.size == 1
  command = @new_command()
  @perform(leaders[0], :propose(command))
  @take_rounds(2)
  expect @checker.settled.last()?.command == command
  expect ids[..count].all(id => @applied[id] == @checker.settled.size)
}
