// A follower that has fallen behind, or whose log differs, is brought up to date by entries.

import random
import ../raft/config { Config }
import ./run { Run, with_defaults }
import ./trouble { break_all_but_a_majority, leave_behind }

test "a follower that's cut off from the leader one way catches up without an election" (
  seed: u64,
) {
  set_time_limit(120s)
  var run = Run.of(Config { id: 0, cluster_size: each(3, 5), max_in_flight: 4 }, random.new(seed))
  (leader, followers) = run.elect()
  terms = run.terms()
  run.down_links.add(each((leader, followers[0]), (followers[0], leader)))
  run.take_busy_rounds(50)
  expect run.applied[leader] == 51 and run.applied[followers[0]] < 10

  run.down_links.clear()
  run.take_rounds(2)
  expect run.applied.all(index => index == 51) and run.terms() == terms
}

test "a busy leader brings one follower up to date while the other hears nothing" (seed: u64) {
  set_time_limit(120s)
  var run = Run.of(Config { id: 0, cluster_size: 3, max_in_flight: 3 }, random.new(seed))
  (leader, followers) = run.elect()
  leave_behind(edit run, leader, [followers[0]], 100)
  run.drop_messages_to(followers[1], run.ids())
  run.expect_majority_progress(:slow)
}

test "a majority catches up under load, whichever other links and disks fail" (seed: u64) {
  set_time_limit(120s)
  var rng = random.new(seed)
  max_in_flight = u32(rng.between(3, 6))
  var run = Run.of(Config { id: 0, cluster_size: each(3, 5), max_in_flight }, rng)
  var (leader, followers) = run.elect()
  run.rng.shuffle(edit followers)
  leave_behind(
    edit run,
    leader,
    followers[..run.rng.between(1, followers.size)],
    run.rng.below(100),
  )
  break_all_but_a_majority(edit run)
  run.expect_majority_progress(:slow, ticks: 1000)
}

// Has a copy win an election and save its first entry, and then restarts it before it's heard.
fn Run.win_and_crash(edit self, winner: Size) {
  while not @is_leader(winner) {
    @perform(winner, :tick)
    @deliver_all(replace(edit @in_flight, []))
    for id in @ids() { @sync(id) }
  }

  @in_flight.clear()
  @restart(@config(winner))
}

test "two copies mend logs that differ in many terms while the third hears nothing" (seed: u64) {
  set_time_limit(120s)
  var run = with_defaults(seed, 3)
  for turn in 0..60 { run.win_and_crash(turn % 2) }
  run.drop_messages_to(2, run.ids())
  run.expect_majority_progress(:slow, ticks: 1000)
}
