// What a copy holds back for its disk doesn't grow with how long it waits.

import ./run { Run, with_defaults }
import ./trouble { take_every_trouble }

test "a follower whose disk is stuck for 100,000 ticks has few answers to send after" {
  set_time_limit(120s)
  var run = with_defaults(1, 3)
  (leader, followers) = run.elect()
  stuck = followers[0]
  run.stuck_disks.add(stuck)
  run.perform(leader, :propose(run.new_command()))
  run.take_rounds(100_000)
  expect run.acknowledged(stuck) == 1

  run.sync(stuck)
  expect run.in_flight.size <= 10
  expect run.acknowledged(stuck) == 2
}

test "each save releases few messages, whatever a copy heard while it waited" (seed: u64) {
  var run = Run.new(seed, each(3, 5))
  _ = run.elect()
  take_every_trouble(edit run, 300)
  run.stuck_disks.extend(run.ids().filter(_ => run.rng.below(2) == 0))
  for _ in 0..200 {
    run.take_busy_round()
    run.deliver(run.rng.below(run.cluster.sent.size))
  }

  for id in run.ids() {
    for number in run.last_confirmed(id)..=run.last_save(id) {
      run.in_flight.clear()
      run.perform(id, :confirm(number))
      expect run.in_flight.size <= 8 * run.ids().size
    }
  }
}
