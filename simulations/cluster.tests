// Runs clusters through random trouble.

import random
import ../model/machine { Compaction }
import ../raft/config { Config, Identity }
import ../raft/helpers { spans_to }
import ../raft/message { Append, Message }
import ../raftcore { Node, Status }
import ./checker { entry_on }
import ./run { Run, compacting, with_defaults }
import ./trouble {
  break_all_but_a_majority, cut_power, draw_timeouts, leave_behind, take_every_trouble,
  take_random_step,
}

test "the rules hold through lost messages and power cuts, and any majority recovers" (seed: u64) {
  set_time_limit(120s)
  cluster_size = each(3, 5)
  var run = Run.new(seed, cluster_size)
  for _ in 0..3000 { take_random_step(edit run) }
  run.expect_recovery(cluster_size / 2 + 1)
  run.expect_recovery(cluster_size)
}

test "the random trouble is enough to change leaders and overwrite logs" {
  var run = Run.new(1, 3)
  for _ in 0..10_000 { take_random_step(edit run) }
  expect run.checker.leaders.size >= 10 and run.checker.settled.size >= 30
  expect run.cluster.machines.any(machine => {
    states = machine.states
    any at in 1..states.size { not states[at].log.starts_with(states[at - 1].log) }
  })
}

test "a minority applies nothing" (seed: u64) {
  var run = Run.new(seed, 5)
  run.expect_recovery(5)
  settled = run.checker.settled.size
  leader = [0, 1, 2, 3, 4].first_where(id => run.is_leader(id)) else panic("there's a leader")
  for step in 2..5 { run.is_cut_off[(leader + step) % 5] = true }
  run.perform(leader, :propose([1]))
  run.take_rounds(30)
  expect run.checker.settled.size == settled
}

test "two copies replace a leader that hears nothing, and it catches up later" (seed: u64) {
  var run = with_defaults(seed, 3)
  (leader, followers) = run.elect()
  run.drop_messages_to(leader, followers)
  run.expect_progress(followers, 2)

  run.down_links.clear()
  run.take_rounds(300)
  expect run.applied.all(index => index == run.checker.settled.size)
  commands = run.checker.settled.filter_map(entry => entry.command)
  expect Set.of(commands).size == commands.size
}

test "four copies replace a leader that hears only one of them" (seed: u64) {
  var run = with_defaults(seed, 5)
  (leader, followers) = run.elect()
  run.drop_messages_to(leader, followers[..3])
  run.expect_progress(followers, 4)
}

test "a busy leader that hears two of its four followers keeps its office" {
  set_time_limit(120s)
  var run = with_defaults(1, 5)
  (leader, followers) = run.elect()
  term = run.status(leader).term
  run.drop_messages_to(leader, followers[..2])
  for _ in 0..1000 {
    run.take_busy_round()
    expect run.leader() == leader and run.ids().all(id => run.status(id).term == term)
  }

  run.take_round()
  expect run.applied.all(index => index == 1001)
  for number in 1..=1000 {
    expect run.checker.settled[number].command == copy u32(number).be_bytes()[..]
  }
}

test "a leader keeps its office while a follower can't hear it, and it rejoins later" (seed: u64) {
  var run = with_defaults(seed, each(3, 5))
  (leader, followers) = run.elect()
  term = run.status(leader).term
  run.drop_messages_to(followers[0], if each(false, true) { [leader] } else { run.ids() })
  for _ in 0..100 {
    run.take_busy_round()
    expect run.leader() == leader and run.status(leader).term == term
  }

  expect run.applied[leader] == 101
  run.down_links.clear()
  run.expect_progress(run.ids(), run.ids().size)
}

test "a leader that's cut off gives up its office within 20 ticks" (seed: u64) {
  var run = with_defaults(seed, 3)
  (leader, _) = run.elect()
  run.is_cut_off[leader] = true
  run.take_rounds(9)
  expect run.is_leader(leader)
  run.take_rounds(11)
  expect not run.is_leader(leader)
  expect run.cluster.propose(leader, [[1]]) fails :not_leader(none)
}

test "an idle leader with slow heartbeats keeps its office" {
  var run = Run.of(Config { id: 0, cluster_size: 3, heartbeat_ticks: 9 }, random.new(each(1..=3)))
  (leader, _) = run.elect()
  term = run.status(leader).term
  run.take_rounds(1000)
  expect run.leader() == leader and run.status(leader).term == term
}

test "nothing is applied while every disk is stuck, and the cluster recovers after" (seed: u64) {
  var run = with_defaults(seed, 3)
  (leader, _) = run.elect()
  run.stuck_disks.extend(run.ids())
  run.perform(leader, :propose(run.new_command()))
  run.take_rounds(50)
  expect run.applied.all(index => index == 1)

  run.stuck_disks.clear()
  run.expect_progress(run.ids(), 3)
}

test "a majority keeps applying commands, whichever other links and disks fail" (seed: u64) {
  set_time_limit(120s)
  cluster_size = each(3, 5)
  var run = with_defaults(seed, cluster_size)

  (shortest, longest) = each((10, 10), (5, 10), (2, 20))
  draw_timeouts(edit run, run.ids(), shortest, longest)

  _ = run.elect()
  for _ in 0..8 {
    break_all_but_a_majority(edit run)

    // Failures begin both when the logs are alike and when they differ.
    run.take_busy_rounds(run.rng.below(3))
    run.take_rounds(run.rng.below(60))
    run.expect_majority_progress()
  }
}

test "two copies replace a deaf leader whose timeout is shorter than theirs" (seed: u64) {
  var run = with_defaults(seed, 3)
  run.restart(Config { ..run.config(0), election_ticks: 5 })
  expect run.elect().0 == 0
  run.drop_messages_to(0, [1, 2])
  run.expect_progress([1, 2], 2)
}

type Failure = deaf | mute | cut_off

test "one copy whose network fails never stops the others, whatever the timeouts" (seed: u64) {
  set_time_limit(120s)
  var run = with_defaults(seed, each(3, 5))
  draw_timeouts(edit run, run.ids(), 2, 20)
  _ = run.elect()

  failed = each(run.ids())
  others = run.ids().filter(id => id != failed)
  match each(Failure.all) {
    :deaf => run.drop_messages_to(failed, others)
    :mute => for id in others { run.drop_messages_to(id, [failed]) }
    :cut_off => run.is_cut_off[failed] = true
  }

  run.take_rounds(run.rng.below(60))
  for _ in 0..3 { run.expect_progress(others, others.size) }
}

test "two copies replace a leader whose disk is stuck, and that hears only one of them" (
  seed: u64,
) {
  var run = with_defaults(seed, 3)
  (leader, followers) = run.elect()
  run.stuck_disks.add(leader)
  run.drop_messages_to(leader, followers[..1])
  run.expect_progress(followers, 2)
}

test "a leader whose disk is stuck keeps its office while a majority of others answer" {
  var run = with_defaults(1, each(3, 5))
  (leader, followers) = run.elect()
  run.stuck_disks.add(leader)
  run.drop_messages_to(leader, followers[run.ids().size / 2 + 1..])
  for _ in 0..100 {
    run.take_busy_round()
    expect run.leader() == leader
  }

  expect run.applied[leader] == 101
}

test "a majority applies commands when each write and each message takes a tick" (seed: u64) {
  set_time_limit(120s)
  var run = with_defaults(seed, each(3, 5))
  _ = run.elect()
  for _ in 0..4 {
    break_all_but_a_majority(edit run)
    run.take_rounds(run.rng.below(60), :slow)
    run.expect_majority_progress(:slow, ticks: 1000)
  }
}

test "the rules hold when one-way links and stuck disks come with the power cuts" (seed: u64) {
  set_time_limit(120s)
  cluster_size = each(3, 5)
  var run = Run.new(seed, cluster_size)
  _ = run.elect()
  take_every_trouble(edit run, 3000)

  // A bare majority is mended first, and then the rest.
  run.is_cut_off = List.filled(cluster_size, false)
  break_all_but_a_majority(edit run)
  run.take_rounds(30)
  run.expect_majority_progress()
  run.down_links.clear()
  run.stuck_disks.clear()
  run.expect_recovery(cluster_size)
}

test "every trouble at once still commits, and loses saves on a leader's stuck disk" {
  set_time_limit(120s)
  cluster_size = each(3, 5)
  var runs = List.filled_by(5, seed => Run.new(u64(seed + 1), cluster_size))
  for edit run in runs { take_every_trouble(edit run, 10_000) }
  expect runs.sum(run => run.checker.leaders.size) >= 10 * runs.size
  expect runs.sum(run => run.checker.settled.size) >= 30 * runs.size
  expect runs.sum(run => run.stuck_leaders_cut) >= 2 * runs.size
}

test "a majority applies commands after power cuts, while other links and disks stay down" (
  seed: u64,
) {
  set_time_limit(120s)
  var run = with_defaults(seed, each(3, 5))
  _ = run.elect()
  for _ in 0..4 {
    break_all_but_a_majority(edit run)

    // In a slow round, even a working disk has a save to lose.
    for _ in 0..run.rng.below(40) {
      run.take_busy_round(:slow)
      if run.rng.below(8) == 0 { cut_power(edit run, run.rng.below(run.ids().size)) }
    }

    run.expect_majority_progress()
  }
}

test "a busy leader brings one follower up to date while the other hears nothing" (seed: u64) {
  set_time_limit(120s)
  var run = Run.of(Config { id: 0, cluster_size: 3, max_in_flight: 3 }, random.new(seed))
  (leader, followers) = run.elect()
  leave_behind(edit run, leader, [followers[0]], 100)
  run.drop_messages_to(followers[1], run.ids())
  run.expect_majority_progress(:slow)
}

// Has a copy win an election and save its first entry, and then restarts it before it's heard.
fn Run.win_and_crash(edit self, winner: Size) {
  while not @is_leader(winner) {
    @perform(winner, :tick)
    @deliver_all(replace(edit @in_flight, []))
    for id in @ids() { @sync(id) }
  }

  @in_flight.clear()
  @restart(@config(winner))
}

test "two copies mend logs that differ in many terms while the third hears nothing" (seed: u64) {
  set_time_limit(120s)
  var run = with_defaults(seed, 3)
  for turn in 0..60 { run.win_and_crash(turn % 2) }
  run.drop_messages_to(2, run.ids())
  run.expect_majority_progress(:slow, ticks: 1000)
}

test "a majority catches up under load, whichever other links and disks fail" (seed: u64) {
  set_time_limit(120s)
  var rng = random.new(seed)
  max_in_flight = u32(rng.between(3, 6))
  var run = Run.of(Config { id: 0, cluster_size: each(3, 5), max_in_flight }, rng)
  var (leader, followers) = run.elect()
  run.rng.shuffle(edit followers)
  leave_behind(
    edit run,
    leader,
    followers[..run.rng.between(1, followers.size)],
    run.rng.below(100),
  )
  break_all_but_a_majority(edit run)
  run.expect_majority_progress(:slow, ticks: 1000)
}

// Expects some leader to keep its office for 100 ticks on end, within 1,000.
fn Run.expect_lasting_leader(edit self) {
  var last_term: Size? = none, ticks_in_office = 0
  for _ in 0..1000 {
    if @rng.below(10) == 0 { @offer_command() }
    @take_round(:slow)
    term = @leader().map(id => @status(id).term)
    ticks_in_office = if term is not none and term == last_term { ticks_in_office + 1 } else { 0 }
    last_term = term
    if ticks_in_office == 100 { break }
  }

  expect ticks_in_office == 100
}

// A repair can take any number of round trips, and each new leader starts it again.
test "the elections come to an end, whichever links and disks fail outside a majority" (seed: u64) {
  set_time_limit(120s)
  var run = with_defaults(seed, each(3, 5))
  if each(false, true) { draw_timeouts(edit run, run.ids(), 8, 16) }

  _ = run.elect()
  for _ in 0..4 {
    break_all_but_a_majority(edit run)
    run.expect_lasting_leader()
  }
}

test "a follower whose disk is stuck for 100,000 ticks has few answers to send after" {
  set_time_limit(120s)
  var run = with_defaults(1, 3)
  (leader, followers) = run.elect()
  stuck = followers[0]
  run.stuck_disks.add(stuck)
  run.perform(leader, :propose(run.new_command()))
  run.take_rounds(100_000)
  expect run.acknowledged(stuck) == 1

  run.sync(stuck)
  expect run.in_flight.size <= 10
  expect run.acknowledged(stuck) == 2
}

test "each save releases few messages, whatever a copy heard while it waited" (seed: u64) {
  var run = Run.new(seed, each(3, 5))
  _ = run.elect()
  take_every_trouble(edit run, 300)
  run.stuck_disks.extend(run.ids().filter(_ => run.rng.below(2) == 0))
  for _ in 0..200 {
    run.take_busy_round()
    run.deliver(run.rng.below(run.cluster.sent.size))
  }

  for id in run.ids() {
    for number in run.last_confirmed(id)..=run.last_save(id) {
      run.in_flight.clear()
      run.perform(id, :confirm(number))
      expect run.in_flight.size <= 8 * run.ids().size
    }
  }
}

test "followers that lose 90% of what they're sent cost no election and no command" {
  set_time_limit(120s)
  var run = with_defaults(1, each(3, 5))
  (leader, followers) = run.elect()
  terms = run.terms()
  for to in followers[..followers.size / 2] {
    for from in run.ids() { run.losses[(from, to)] = 90 }
  }

  for _ in 0..2000 {
    run.perform(leader, :propose(run.new_command()))
    run.take_round()
    expect run.terms() == terms
  }

  expect run.applied[leader] == 2001
}

test "a follower that's cut off saves nothing, and returns without an election" {
  var run = with_defaults(u64(each(1..=3)), 3)
  (leader, followers) = run.elect()
  away = followers[0]
  terms = run.terms()
  saves = run.last_save(away)
  run.is_cut_off[away] = true
  run.take_busy_rounds(500)
  expect run.last_save(away) == saves and run.terms() == terms
  expect run.status(away) is Status { role: :follower, leader: none, .. }

  run.is_cut_off[away] = false
  run.take_rounds(30)
  expect run.applied[away] == 501 and run.leader() == leader and run.terms() == terms
}

test "a deaf copy with a far shorter timeout doesn't hold up the first election" (seed: u64) {
  set_time_limit(120s)
  var run = Run.of(Config { id: 0, cluster_size: 3, election_ticks: 100 }, random.new(seed))
  run.restart(Config { ..run.config(0), election_ticks: 2 })
  run.drop_messages_to(0, [1, 2])
  run.drop_messages_to(2, [0])
  run.expect_progress([1, 2], 2, :distant(5), ticks: 2000)
  expect run.status(0).term == 0
}

test "a leader that's cut off is replaced in a median of 16 ticks at most" {
  set_time_limit(120s)
  var times = List<Int>()
  for seed in 0..300 {
    var run = with_defaults(u64(seed), 3)
    (leader, followers) = run.elect()
    run.is_cut_off[leader] = true

    var ticks = 0
    while run.count_served(followers, 1) < 2 {
      expect ticks < 300
      run.take_busy_round()
      ticks += 1
    }

    times.push(ticks)
  }

  expect times.sorted()[150] <= 16
}

test "two copies replace a leader that can't hear one of them, or reach the other" (seed: u64) {
  var run = with_defaults(seed, 3)
  (leader, followers) = run.elect()
  run.drop_messages_to(leader, [followers[0]])
  run.drop_messages_to(followers[1], [leader])
  run.expect_progress(followers, 2)
}

// Gives each link to or from the copies `ids` its own losses, from none to all.
fn Run.fray_links(edit self, ids: [Size]) {
  for id in ids {
    for other in @ids() {
      for link in [(id, other), (other, id)] { @losses[link] = [0, 50, 90, 100][@rng.below(4)] }
    }
  }
}

test "no minority of followers starts a term, whatever its links, timers and restarts" (seed: u64) {
  set_time_limit(120s)
  var run = with_defaults(seed, each(3, 5))
  var (leader, followers) = run.elect()
  terms = run.terms()
  run.rng.shuffle(edit followers)
  troubled = followers[..followers.size / 2]
  for _ in 0..5 {
    run.fray_links(troubled)
    draw_timeouts(edit run, troubled, 2, 12)
    for _ in 0..40 {
      if run.rng.below(20) == 0 { run.offer_command() }
      run.take_round()

      // Some of what was said in the first election comes again.
      run.deliver(run.rng.below(min(run.cluster.sent.size, 40)))
      expect run.leader() == leader and run.terms() == terms
    }
  }
}

test "a majority elects a leader, however hasty and badly linked the other copies are" (seed: u64) {
  set_time_limit(120s)
  var run = Run.of(Config { id: 0, cluster_size: each(3, 5), election_ticks: 24 }, random.new(seed))
  var ids = run.ids()
  run.rng.shuffle(edit ids)
  others = ids[..ids.size / 2]
  run.fray_links(others)
  for id in others {
    draw_timeouts(edit run, [id], 2, 24)
    if run.rng.below(4) == 0 { run.stuck_disks.add(id) }
  }

  delay = run.rng.between(1, 6)
  run.expect_majority_progress(:distant(delay), ticks: 1000)
}

test "a follower that's cut off from the leader one way catches up without an election" (
  seed: u64,
) {
  set_time_limit(120s)
  var run = Run.of(Config { id: 0, cluster_size: each(3, 5), max_in_flight: 4 }, random.new(seed))
  (leader, followers) = run.elect()
  terms = run.terms()
  run.down_links.add(each((leader, followers[0]), (followers[0], leader)))
  run.take_busy_rounds(50)
  expect run.applied[leader] == 51 and run.applied[followers[0]] < 10

  run.down_links.clear()
  run.take_rounds(2)
  expect run.applied.all(index => index == 51) and run.terms() == terms
}

test "the rules hold through every trouble while the copies compact" (seed: u64) {
  set_time_limit(120s)
  cluster_size = each(3, 5)
  var run = compacting(seed, cluster_size, election_ticks: 5)
  _ = run.elect()
  take_every_trouble(edit run, 3000)
  for index in 1..=run.checker.settled.size { run.checker.expect_on_most_disks(run.cluster, index) }

  run.down_links.clear()
  run.stuck_disks.clear()
  run.expect_recovery(cluster_size / 2 + 1)
  run.expect_recovery(cluster_size)
}

test "the trouble is enough to send snapshots, restore them and replace entries with them" {
  set_time_limit(120s)
  var runs = List.filled_by(5, seed => compacting(u64(seed + 1), 3, election_ticks: 5))
  for edit run in runs { take_every_trouble(edit run, 10_000) }
  expect runs.sum(run => run.snapshots().size) >= 5 * runs.size
  expect runs.sum(run => run.cluster.restored.size) >= 5 * runs.size
  expect runs.any(run => run.cluster.machines.any(machine => {
    any at in 1..machine.states.size {
      machine.states[at].snapshot is some(snapshot)
        and entry_on(machine.states[at - 1], snapshot.last.index) is some(entry)
        and entry.term != snapshot.last.term
    }
  }))
}

test "a majority that compacts applies commands, whichever other links and disks fail" (seed: u64) {
  set_time_limit(120s)
  var run = compacting(seed, each(3, 5), election_ticks: 10)

  // A copy that restarts with one entry in flight can carry only a third of this load.
  run.max_uncommitted = 200
  _ = run.elect()
  for _ in 0..4 {
    break_all_but_a_majority(edit run)
    for _ in 0..run.rng.below(40) {
      run.take_busy_round(:slow)
      if run.rng.below(8) == 0 { cut_power(edit run, run.rng.below(run.ids().size)) }
    }

    run.expect_majority_progress(:slow, ticks: 1000)
  }
}

test "a distant follower is brought back by a leader that compacts at every tick" (seed: u64) {
  var run = with_defaults(seed, 3)
  (leader, followers) = run.elect()
  run.compaction_odds = 100
  leave_behind(edit run, leader, [followers[0]], 20)
  run.take_busy_rounds(30, :distant(2))
  expect run.applied[followers[0]] > 21

  run.is_cut_off[followers[1]] = true
  first = run.commands_made + 1
  run.take_busy_rounds(40, :distant(2))
  expect run.count_served([leader, followers[0]], first) == 2
}

// Proposes the numbers `first` to `last`, and lets the disks and the network finish their work.
fn Run.propose_numbers(edit self, leader: Size, first: u32, last: u32) {
  for number in first..=last { @perform(leader, :propose(copy number.be_bytes()[..])) }
  @finish_work()
}

// Compacts a copy at `index`, where its host's state was `state`, and confirms the save.
fn Run.compact(edit self, id: Size, index: Size, state: Str) {
  expect @checker.state_at(index) == state.bytes
  @perform(id, :compact(index))
  @sync(id)
}

// Proposes the numbers 1 to `last`, and ticks once, so that the followers hear of the commit.
fn Run.commit_numbers(edit self, leader: Size, last: u32) {
  @propose_numbers(leader, 1, last)
  @take_round()
}

test "a follower compacts half of its log, and restarts from there" {
  var run = with_defaults(1, 3)
  (leader, followers) = run.elect()
  id = followers[0]
  run.commit_numbers(leader, 100)
  run.compact(id, 51, "1275")
  expect run.disk(id).snapshot?.state == copy "1275".bytes and run.disk(id).log.size == 50
  expect run.status(id) is Status { snapshot: 51, commit: 101, .. }
    and run.status(id).last.index == 101

  node = copy run.cluster.machines[id].node
  for index in [51, 20] { run.perform(id, :compact(index)) }
  expect run.cluster.compact(id, Compaction { index: 102, state: [] }) fails :uncommitted(102)
  expect run.cluster.machines[id].node == node

  applied = each(0, 70)
  run.restart(run.config(id), applied: applied)
  expect run.status(id).commit == 51
  run.take_round()
  expect run.restores[id] == if applied == 0 { [51] } else { [] }
  expect run.applied[id] == 101 and run.totals[id] == 5050
}

// Cuts off a follower while the others apply 1 to 1,000, compact, wait 500 ticks, and take ten more
// commands. Returns the leader and that follower.
fn Run.compact_without_a_follower(edit self) -> (Size, Size) {
  (leader, followers) = @elect()
  @is_cut_off[followers[0]] = true
  @commit_numbers(leader, 1000)
  for id in [leader, followers[1]] { @compact(id, 1001, "500500") }
  @take_rounds(500)
  expect @snapshots().size == 0
  @propose_numbers(leader, 1001, 1010)
  (leader, followers[0])
}

test "a follower that missed dropped entries restores once, whatever is then repeated" {
  var run = with_defaults(1, 3)
  (leader, away) = run.compact_without_a_follower()
  terms = run.terms()
  run.is_cut_off[away] = false
  run.take_rounds(100)
  expect run.totals[away] == 510_555 and run.leader() == leader and run.terms() == terms

  for at in reverse 0..run.cluster.sent.size {
    if run.cluster.sent[at].to == away { run.deliver(at) }
  }

  expect run.restores[away] == [1001] and run.applied[away] == 1011
  expect run.status(away).last.index == 1011
}

test "snapshots that are slow or lost are sent 50 ticks apart" {
  var run = with_defaults(1, 3)
  (_, away) = run.compact_without_a_follower()
  terms = run.terms()
  run.is_cut_off[away] = false
  run.drops_snapshots = true

  // The tick at which each snapshot was sent, and its place in `sent`.
  var offers = List<(Int, Size)>()
  for now in 0..200 {
    sent_before = run.cluster.sent.size
    run.take_round()
    for at in sent_before..run.cluster.sent.size {
      if run.cluster.sent[at].body is :snapshot(_) { offers.push((now, at)) }
    }

    for (sent, at) in offers[1..] {
      if now == sent + 30 { run.perform(away, :deliver(at)) }
    }
  }

  expect offers is [(first, _), (second, _)] and second - first >= 50
  expect run.totals[away] == 510_555 and run.terms() == terms
}

test "a host that's ahead of its disk isn't told to restore, and its copy still saves the snapshot" {
  var run = with_defaults(1, 3)
  (_, away) = run.compact_without_a_follower()
  run.restart(run.config(away), applied: 1001)
  expect run.totals[away] == 500_500
  expect run.perform(away, :compact(1001)) fails :uncommitted(1001)

  run.is_cut_off[away] = false
  run.stuck_disks.add(away)
  run.take_rounds(200)
  expect run.acknowledged(away) == 1

  run.stuck_disks.clear()
  run.take_rounds(100)
  expect run.totals[away] == 510_555 and run.restores[away] == []
  expect run.disk(away).snapshot?.state == copy "500500".bytes
}

test "a snapshot replaces an old leader's longer log" {
  var run = with_defaults(1, 3)
  (old_leader, followers) = run.elect()
  run.is_cut_off[old_leader] = true
  for _ in 0..300 { run.perform(old_leader, :propose([0, 0, 0, 7])) }
  run.take_rounds(100)
  expect followers.all(id => run.applied[id] == 2)

  run.commit_numbers(run.leader() else panic("there's a leader"), 100)
  for id in followers { run.compact(id, 102, "5050") }
  expect run.applied[old_leader] == 1
  run.is_cut_off[old_leader] = false
  run.take_rounds(100)
  expect run.restores[old_leader] == [102] and run.totals[old_leader] == 5050
  expect run.status(old_leader).last.index == 102 and run.disk(old_leader).log == []
}

test "a copy with no entries wins over one that's behind its snapshot" (seed: u64) {
  var run = with_defaults(seed, 3)
  (leader, followers) = run.elect()
  (behind, ahead) = (followers[0], followers[1])
  term = run.status(leader).term
  run.is_cut_off[behind] = true
  run.commit_numbers(leader, 100)
  run.compact(ahead, 101, "5050")
  run.restart(run.config(ahead), applied: 101)
  expect run.disk(ahead).log == []

  (run.is_cut_off[leader], run.is_cut_off[behind]) = (true, false)
  for _ in 0..300 {
    if not run.is_leader(ahead) { run.take_round() }
  }

  run.perform(ahead, :propose([0, 0, 0, 9]))
  run.take_rounds(100)
  expect followers.all(id => run.totals[id] == 5059) and run.restores[behind] == [101]
  expect not run.cluster.machines[behind].states.any(
    disk => disk.term > term and disk.vote == behind
  )
}

fn with_limit(max_append_bytes: Size?, max_in_flight: u32 = 1024) -> Run {
  Run.of(Config { id: 0, cluster_size: 3, max_in_flight, max_append_bytes }, random.new(1))
}

// Proposes commands of these sizes in one call, and returns them. Each starts with its number, as
// far as that fits.
fn Run.propose_sizes(edit self, leader: Size, sizes: [Size]) -> List<List<u8>> {
  var commands = List<List<u8>>()
  for size in sizes {
    var command = @new_command()
    command.grow_to(size, 0)
    command.truncate(size)
    commands.push(command)
  }

  saves = @last_save(leader)
  @perform(leader, :propose_batch(commands))
  expect @last_save(leader) == saves + 1
  commands
}

fn Run.propose_ten(edit self, leader: Size) -> List<List<u8>> {
  @propose_sizes(leader, List.filled(10, Size(300)))
}

fn Run.messages_in_flight(self) -> List<Message> { @in_flight.map(at => @cluster.sent[at]) }

fn Run.appends(self) -> List<Append> {
  @cluster.sent.filter_map(message => if message.body is :append(append) { append } else { none })
}

// Expects every copy to have applied just these commands, from index 2 on.
fn Run.expect_applied(self, commands: [List<u8>]) {
  expect @applied.all(index => index == 1 + commands.size)
  expect @checker.settled[1..].filter_map(entry => entry.command) == commands
}

test "ten commands go in four appends, whatever the followers' own limits" {
  var run = with_limit(1000)
  (leader, followers) = run.elect()
  if each(false, true) {
    for id in followers {
      run.restart(Config { ..run.config(id), max_append_bytes: 500 })
    }

    run.take_round()
  }

  commands = run.propose_ten(leader)
  for id in followers {
    expect spans_to(id, run.messages_in_flight()) == [(1, 3), (4, 3), (7, 3), (10, 1)]
  }

  run.finish_work()
  run.take_round()
  run.expect_applied(commands)
}

test "an append may have exactly the limit" {
  var run = with_limit(1000)
  (leader, followers) = run.elect()
  _ = run.propose_sizes(leader, [400, 600, 0, 1, 999, 1000])
  for id in followers {
    expect spans_to(id, run.messages_in_flight()) == [(1, 3), (4, 2), (6, 1)]
  }
}

test "by default ten commands go in one append" {
  var run = with_defaults(1, 3)
  (leader, followers) = run.elect()
  _ = run.propose_ten(leader)
  for id in followers { expect spans_to(id, run.messages_in_flight()) == [(1, 10)] }
}

test "the limit on entries in flight is for all the appends together" {
  var run = with_limit(1000, max_in_flight: 5)
  (leader, followers) = run.elect()
  commands = run.propose_ten(leader)
  for id in followers {
    expect spans_to(id, run.messages_in_flight()) == [(1, 3), (4, 2)]
  }

  run.finish_work()
  run.take_round()
  run.expect_applied(commands)
}

test "a lost append of several is made good, and repeating them all changes nothing" {
  var run = with_limit(1000)
  (leader, followers) = run.elect()
  id = followers[0]
  commands = run.propose_ten(leader)
  lost = run.in_flight.filter(at => run.cluster.sent[at].to == id)[each(0..4)]
  run.in_flight.retain(at => at != lost)
  run.take_rounds(5)
  run.expect_applied(commands)

  for at in reverse 0..run.cluster.sent.size {
    if run.cluster.sent[at].to == id { run.deliver(at) }
  }

  run.finish_work()
  run.expect_applied(commands)
  expect run.status(id).last.index == 11 and run.appends().all(append => append.entries.size <= 3)
}

test "a snapshot goes whole, and the entries after it are split" {
  var run = with_limit(1000)
  (leader, followers) = run.elect()
  away = followers[0]
  run.is_cut_off[away] = true
  early = run.propose_ten(leader)
  run.finish_work()
  run.take_round()
  run.checker.state_width = 5000
  for id in [leader, followers[1]] { run.perform(id, :compact(11)) }
  late = run.propose_ten(leader)
  run.finish_work()

  run.is_cut_off[away] = false
  run.take_rounds(100)
  expect run.snapshots() is [Message { body: :snapshot(sent), .. }] and sent.state.size == 5000
  expect run.restores[away] == [11] and run.appends().all(append => append.entries.size <= 3)
  run.expect_applied(early + late)
}

test "a command that's over the limit is applied, and so are those after it" {
  var run = with_limit(1000)
  (leader, followers) = run.elect()
  commands = run.propose_sizes(leader, [300, 1001, 300, 300])
  for id in followers {
    expect spans_to(id, run.messages_in_flight()) == [(1, 1), (2, 1), (3, 2)]
  }

  run.finish_work()
  run.take_round()
  run.expect_applied(commands)
}

test "a leader whose limit is below the commands that it inherits still brings a majority along" {
  var run = with_limit(none)
  (leader, followers) = run.elect()
  run.is_cut_off[followers[0]] = true
  _ = run.propose_ten(leader)
  run.finish_work()
  run.take_round()

  run.restart(Config { ..run.config(followers[1]), max_append_bytes: 1 })
  (run.is_cut_off[leader], run.is_cut_off[followers[0]]) = (true, false)
  run.expect_progress(followers, 2)
}

// Offers the leader a few commands of 4 to 16 bytes, in one call.
fn Run.offer_batch(edit self) {
  id = @leader() else return
  count = @rng.between(1, 6)
  _ = @propose_sizes(id, List.filled_by(count, _ => Size(@rng.between(4, 16))))
}

// Restarts a copy with another limit on the bytes in an append.
fn Run.draw_limit(edit self, id: Size) {
  max_append_bytes = @rng.between(1, 30)
  @restart(Config { ..@config(id), max_append_bytes })
}

test "the rules hold through every trouble while the copies' limits differ and change" (seed: u64) {
  set_time_limit(120s)
  cluster_size = each(3, 5)
  var run = compacting(seed, cluster_size, election_ticks: 5)
  for id in run.ids() { run.draw_limit(id) }
  _ = run.elect()
  for _ in 0..60 {
    run.offer_batch()
    take_every_trouble(edit run, 30)
    if run.rng.below(10) == 0 { run.draw_limit(run.rng.below(cluster_size)) }
  }

  run.down_links.clear()
  run.stuck_disks.clear()
  run.expect_recovery(cluster_size / 2 + 1)
  run.expect_recovery(cluster_size)
}

// Runs a cluster in which each write and each message takes a tick, and a follower is away for a
// while. Returns each copy's status after each tick.
fn pace_with(seed: u64, max_append_bytes: Size?, max_in_flight: u32) -> List<List<Status>> {
  config = Config { id: 0, cluster_size: 3, max_in_flight, max_append_bytes }
  var run = Run.of(config, random.new(seed))
  (_, followers) = run.elect()
  List.filled_by(60, now => {
    run.is_cut_off[followers[0]] = 10 <= now < 25
    if now < 40 { run.offer_batch() }
    run.take_round(:slow)
    run.ids().map(id => run.status(id))
  })
}

test "with a limit, each entry arrives and is committed at the same tick as without" (seed: u64) {
  set_time_limit(120s)
  max_in_flight = u32(each(8, 1024))
  whole = pace_with(seed, none, max_in_flight)
  split = pace_with(seed, each(1, 25), max_in_flight)
  if max_in_flight == 1024 { expect split == whole }
  for now, statuses in whole {
    for id, status in statuses {
      expect split[now][id].last == status.last
      if status.role is :leader { expect split[now][id] == status }

      // Entries that were waiting go out on the first answer to a split, with the commit index as
      // it is then. So a follower may hear of the rest only with the next heartbeat.
      if split.get(now + 1) is some(next) { expect next[id].commit >= status.commit }
    }
  }
}

test "appends that keep overtaking each other are all applied in the end" (seed: u64) {
  var run = Run.of(Config { id: 0, cluster_size: 3, max_append_bytes: 300 }, random.new(seed))
  (leader, _) = run.elect()
  commands = run.propose_ten(leader)
  is_reversed = each(false, true)
  for _ in 0..60 {
    if is_reversed { run.in_flight.reverse() } else { run.rng.shuffle(edit run.in_flight) }
    run.take_round(:slow)
  }

  run.expect_applied(commands)
}

test "a copy doesn't restart with another id or cluster size" {
  var run = with_defaults(1, 3)
  _ = run.elect()
  other = each(Config { id: 1, cluster_size: 5 }, Config { id: 2, cluster_size: 3 })
  expect Node.new(other, run.disk(1), 1) fails :wrong_owner(Identity { id: 1, cluster_size: 3 })

  retuned = Config { id: 1, cluster_size: 3, election_ticks: 40, max_append_bytes: 9 }
  expect Node.new(retuned, run.disk(1), 1) succeeds
}
