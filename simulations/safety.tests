// The rules that must hold through any trouble, and tests that the trouble is enough to try them.
// The checker looks at every call of the other simulations too.

import ../raft/config { Config, Identity }
import ../raftcore { Node }
import ./run { Run, with_defaults }
import ./trouble { break_all_but_a_majority, take_every_trouble, take_random_step }

test "the rules hold through lost messages and power cuts, and any majority recovers" (seed: u64) {
  set_time_limit(120s)
  cluster_size = each(3, 5)
  var run = Run.new(seed, cluster_size)
  for _ in 0..3000 { take_random_step(edit run) }
  run.expect_recovery(cluster_size / 2 + 1)
  run.expect_recovery(cluster_size)
}

test "the random trouble is enough to change leaders and overwrite logs" {
  var run = Run.new(1, 3)
  for _ in 0..10_000 { take_random_step(edit run) }
  expect run.checker.leaders.size >= 10 and run.checker.settled.size >= 30
  expect run.cluster.machines.any(machine => {
    states = machine.states
    any at in 1..states.size { not states[at].log.starts_with(states[at - 1].log) }
  })
}

test "the rules hold when one-way links and stuck disks come with the power cuts" (seed: u64) {
  set_time_limit(120s)
  cluster_size = each(3, 5)
  var run = Run.new(seed, cluster_size)
  _ = run.elect()
  take_every_trouble(edit run, 3000)

  // A bare majority is mended first, and then the rest.
  run.is_cut_off = List.filled(cluster_size, false)
  break_all_but_a_majority(edit run)
  run.take_rounds(30)
  run.expect_majority_progress()
  run.down_links.clear()
  run.stuck_disks.clear()
  run.expect_recovery(cluster_size)
}

test "every trouble at once still commits, and loses saves on a leader's stuck disk" {
  set_time_limit(120s)
  cluster_size = each(3, 5)
  var runs = List.filled_by(5, seed => Run.new(u64(seed + 1), cluster_size))
  for edit run in runs { take_every_trouble(edit run, 10_000) }
  expect runs.sum(run => run.checker.leaders.size) >= 10 * runs.size
  expect runs.sum(run => run.checker.settled.size) >= 30 * runs.size
  expect runs.sum(run => run.stuck_leaders_cut) >= 2 * runs.size
}

test "a minority applies nothing" (seed: u64) {
  var run = Run.new(seed, 5)
  run.expect_recovery(5)
  settled = run.checker.settled.size
  leader = [0, 1, 2, 3, 4].first_where(id => run.is_leader(id)) else panic("there's a leader")
  for step in 2..5 { run.is_cut_off[(leader + step) % 5] = true }
  run.perform(leader, :propose([1]))
  run.take_rounds(30)
  expect run.checker.settled.size == settled
}

test "nothing is applied while every disk is stuck, and the cluster recovers after" (seed: u64) {
  var run = with_defaults(seed, 3)
  (leader, _) = run.elect()
  run.stuck_disks.extend(run.ids())
  run.perform(leader, :propose(run.new_command()))
  run.take_rounds(50)
  expect run.applied.all(index => index == 1)

  run.stuck_disks.clear()
  run.expect_progress(run.ids(), 3)
}

test "a copy doesn't restart with another id or cluster size" {
  var run = with_defaults(1, 3)
  _ = run.elect()
  other = each(Config { id: 1, cluster_size: 5 }, Config { id: 2, cluster_size: 3 })
  expect Node.new(other, run.disk(1), 1) fails :wrong_owner(Identity { id: 1, cluster_size: 3 })

  retuned = Config { id: 1, cluster_size: 3, election_ticks: 40, max_append_bytes: 9 }
  expect Node.new(retuned, run.disk(1), 1) succeeds
}
