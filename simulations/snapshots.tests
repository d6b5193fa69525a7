// Compacting, and bringing a follower back by a snapshot. load.tests does so under heavy load.

import ../model/machine { Compaction }
import ../raftcore { Status }
import ./checker { entry_on }
import ./run { Run, compacting, with_defaults }
import ./trouble { break_all_but_a_majority, cut_power, leave_behind, take_every_trouble }

// Proposes the numbers `first` to `last`, and lets the disks and the network finish their work.
fn Run.propose_numbers(edit self, leader: Size, first: u32, last: u32) {
  for number in first..=last { @perform(leader, :propose(copy number.be_bytes()[..])) }
  @finish_work()
}

// Proposes the numbers 1 to `last`, and ticks once, so that the followers hear of the commit.
fn Run.commit_numbers(edit self, leader: Size, last: u32) {
  @propose_numbers(leader, 1, last)
  @take_round()
}

// Compacts a copy at `index`, where its host's state was `state`, and confirms the save.
fn Run.compact(edit self, id: Size, index: Size, state: Str) {
  expect @checker.state_at(index) == state.bytes
  @perform(id, :compact(index))
  @sync(id)
}

// Cuts off a follower while the others apply 1 to 1,000, compact, wait 500 ticks, and take ten more
// commands. Returns the leader and that follower.
fn Run.compact_without_a_follower(edit self) -> (Size, Size) {
  (leader, followers) = @elect()
  @is_cut_off[followers[0]] = true
  @commit_numbers(leader, 1000)
  for id in [leader, followers[1]] { @compact(id, 1001, "500500") }
  @take_rounds(500)
  expect @snapshots().size == 0
  @propose_numbers(leader, 1001, 1010)
  (leader, followers[0])
}

test "a follower compacts half of its log, and restarts from there" {
  var run = with_defaults(1, 3)
  (leader, followers) = run.elect()
  id = followers[0]
  run.commit_numbers(leader, 100)
  run.compact(id, 51, "1275")
  expect run.disk(id).snapshot?.state == copy "1275".bytes and run.disk(id).log.size == 50
  expect run.status(id) is Status { snapshot: 51, commit: 101, .. }
    and run.status(id).last.index == 101

  node = copy run.cluster.machines[id].node
  for index in [51, 20] { run.perform(id, :compact(index)) }
  expect run.cluster.compact(id, Compaction { index: 102, state: [] }) fails :uncommitted(102)
  expect run.cluster.machines[id].node == node

  applied = each(0, 70)
  run.restart(run.config(id), applied: applied)
  expect run.status(id).commit == 51
  run.take_round()
  expect run.restores[id] == if applied == 0 { [51] } else { [] }
  expect run.applied[id] == 101 and run.totals[id] == 5050
}

test "a follower that missed dropped entries restores once, whatever is then repeated" {
  var run = with_defaults(1, 3)
  (leader, away) = run.compact_without_a_follower()
  terms = run.terms()
  run.is_cut_off[away] = false
  run.take_rounds(100)
  expect run.totals[away] == 510_555 and run.leader() == leader and run.terms() == terms

  for at in reverse 0..run.cluster.sent.size {
    if run.cluster.sent[at].to == away { run.deliver(at) }
  }

  expect run.restores[away] == [1001] and run.applied[away] == 1011
  expect run.status(away).last.index == 1011
}

test "snapshots that are slow or lost are sent 50 ticks apart" {
  var run = with_defaults(1, 3)
  (_, away) = run.compact_without_a_follower()
  terms = run.terms()
  run.is_cut_off[away] = false
  run.drops_snapshots = true

  // The tick at which each snapshot was sent, and its place in `sent`.
  var offers = List<(Int, Size)>()
  for now in 0..200 {
    sent_before = run.cluster.sent.size
    run.take_round()
    for at in sent_before..run.cluster.sent.size {
      if run.cluster.sent[at].body is :snapshot(_) { offers.push((now, at)) }
    }

    for (sent, at) in offers[1..] {
      if now == sent + 30 { run.perform(away, :deliver(at)) }
    }
  }

  expect offers is [(first, _), (second, _)] and second - first >= 50
  expect run.totals[away] == 510_555 and run.terms() == terms
}

test "a host that's ahead of its disk isn't told to restore, and its copy still saves the snapshot" {
  var run = with_defaults(1, 3)
  (_, away) = run.compact_without_a_follower()
  run.restart(run.config(away), applied: 1001)
  expect run.totals[away] == 500_500
  expect run.perform(away, :compact(1001)) fails :uncommitted(1001)

  run.is_cut_off[away] = false
  run.stuck_disks.add(away)
  run.take_rounds(200)
  expect run.acknowledged(away) == 1

  run.stuck_disks.clear()
  run.take_rounds(100)
  expect run.totals[away] == 510_555 and run.restores[away] == []
  expect run.disk(away).snapshot?.state == copy "500500".bytes
}

test "a snapshot replaces an old leader's longer log" {
  var run = with_defaults(1, 3)
  (old_leader, followers) = run.elect()
  run.is_cut_off[old_leader] = true
  for _ in 0..300 { run.perform(old_leader, :propose([0, 0, 0, 7])) }
  run.take_rounds(100)
  expect followers.all(id => run.applied[id] == 2)

  run.commit_numbers(run.leader() else panic("there's a leader"), 100)
  for id in followers { run.compact(id, 102, "5050") }
  expect run.applied[old_leader] == 1
  run.is_cut_off[old_leader] = false
  run.take_rounds(100)
  expect run.restores[old_leader] == [102] and run.totals[old_leader] == 5050
  expect run.status(old_leader).last.index == 102 and run.disk(old_leader).log == []
}

test "a copy with no entries wins over one that's behind its snapshot" (seed: u64) {
  var run = with_defaults(seed, 3)
  (leader, followers) = run.elect()
  (behind, ahead) = (followers[0], followers[1])
  term = run.status(leader).term
  run.is_cut_off[behind] = true
  run.commit_numbers(leader, 100)
  run.compact(ahead, 101, "5050")
  run.restart(run.config(ahead), applied: 101)
  expect run.disk(ahead).log == []

  (run.is_cut_off[leader], run.is_cut_off[behind]) = (true, false)
  for _ in 0..300 {
    if not run.is_leader(ahead) { run.take_round() }
  }

  run.perform(ahead, :propose([0, 0, 0, 9]))
  run.take_rounds(100)
  expect followers.all(id => run.totals[id] == 5059) and run.restores[behind] == [101]
  expect not run.cluster.machines[behind].states.any(
    disk => disk.term > term and disk.vote == behind
  )
}

test "a distant follower is brought back by a leader that compacts at every tick" (seed: u64) {
  var run = with_defaults(seed, 3)
  (leader, followers) = run.elect()
  run.compaction_odds = 100
  leave_behind(edit run, leader, [followers[0]], 20)
  run.take_busy_rounds(30, :distant(2))
  expect run.applied[followers[0]] > 21

  run.is_cut_off[followers[1]] = true
  first = run.commands_made + 1
  run.take_busy_rounds(40, :distant(2))
  expect run.count_served([leader, followers[0]], first) == 2
}

test "a majority that compacts applies commands, whichever other links and disks fail" (seed: u64) {
  set_time_limit(120s)
  var run = compacting(seed, each(3, 5), election_ticks: 10)

  // A copy that restarts with one entry in flight can carry only a third of this load.
  run.max_uncommitted = 200
  _ = run.elect()
  for _ in 0..4 {
    break_all_but_a_majority(edit run)
    for _ in 0..run.rng.below(40) {
      run.take_busy_round(:slow)
      if run.rng.below(8) == 0 { cut_power(edit run, run.rng.below(run.ids().size)) }
    }

    run.expect_majority_progress(:slow, ticks: 1000)
  }
}

test "the rules hold through every trouble while the copies compact" (seed: u64) {
  set_time_limit(120s)
  cluster_size = each(3, 5)
  var run = compacting(seed, cluster_size, election_ticks: 5)
  _ = run.elect()
  take_every_trouble(edit run, 3000)
  for index in 1..=run.checker.settled.size { run.checker.expect_on_most_disks(run.cluster, index) }

  run.down_links.clear()
  run.stuck_disks.clear()
  run.expect_recovery(cluster_size / 2 + 1)
  run.expect_recovery(cluster_size)
}

test "the trouble is enough to send snapshots, restore them and replace entries with them" {
  set_time_limit(120s)
  var runs = List.filled_by(5, seed => compacting(u64(seed + 1), 3, election_ticks: 5))
  for edit run in runs { take_every_trouble(edit run, 10_000) }
  expect runs.sum(run => run.snapshots().size) >= 5 * runs.size
  expect runs.sum(run => run.cluster.restored.size) >= 5 * runs.size
  expect runs.any(run => run.cluster.machines.any(machine => {
    any at in 1..machine.states.size {
      machine.states[at].snapshot is some(snapshot)
        and entry_on(machine.states[at - 1], snapshot.last.index) is some(entry)
        and entry.term != snapshot.last.term
    }
  }))
}
