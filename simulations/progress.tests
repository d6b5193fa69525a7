// A majority that can reach each other, and their disks, gets new commands applied.

import random
import ../raft/config { Config }
import ./run { Run, with_defaults }
import ./trouble { break_all_but_a_majority, cut_power, draw_timeouts, fray_links }

test "a majority keeps applying commands, whichever other links and disks fail" (seed: u64) {
  set_time_limit(120s)
  cluster_size = each(3, 5)
  var run = with_defaults(seed, cluster_size)

  (shortest, longest) = each((10, 10), (5, 10), (2, 20))
  draw_timeouts(edit run, run.ids(), shortest, longest)

  _ = run.elect()
  for _ in 0..8 {
    break_all_but_a_majority(edit run)

    // Failures begin both when the logs are alike and when they differ.
    run.take_busy_rounds(run.rng.below(3))
    run.take_rounds(run.rng.below(60))
    run.expect_majority_progress()
  }
}

test "a majority applies commands when each write and each message takes a tick" (seed: u64) {
  set_time_limit(120s)
  var run = with_defaults(seed, each(3, 5))
  _ = run.elect()
  for _ in 0..4 {
    break_all_but_a_majority(edit run)
    run.take_rounds(run.rng.below(60), :slow)
    run.expect_majority_progress(:slow, ticks: 1000)
  }
}

test "a majority applies commands after power cuts, while other links and disks stay down" (
  seed: u64,
) {
  set_time_limit(120s)
  var run = with_defaults(seed, each(3, 5))
  _ = run.elect()
  for _ in 0..4 {
    break_all_but_a_majority(edit run)

    // In a slow round, even a working disk has a save to lose.
    for _ in 0..run.rng.below(40) {
      run.take_busy_round(:slow)
      if run.rng.below(8) == 0 { cut_power(edit run, run.rng.below(run.ids().size)) }
    }

    run.expect_majority_progress()
  }
}

type Failure = deaf | mute | cut_off

test "one copy whose network fails never stops the others, whatever the timeouts" (seed: u64) {
  set_time_limit(120s)
  var run = with_defaults(seed, each(3, 5))
  draw_timeouts(edit run, run.ids(), 2, 20)
  _ = run.elect()

  failed = each(run.ids())
  others = run.ids().filter(id => id != failed)
  match each(Failure.all) {
    :deaf => run.drop_messages_to(failed, others)
    :mute => for id in others { run.drop_messages_to(id, [failed]) }
    :cut_off => run.is_cut_off[failed] = true
  }

  run.take_rounds(run.rng.below(60))
  for _ in 0..3 { run.expect_progress(others, others.size) }
}

// Expects some leader to keep its office for 100 ticks on end, within 1,000.
fn Run.expect_lasting_leader(edit self) {
  var last_term: Size? = none, ticks_in_office = 0
  for _ in 0..1000 {
    if @rng.below(10) == 0 { @offer_command() }
    @take_round(:slow)
    term = @leader().map(id => @status(id).term)
    ticks_in_office = if term is not none and term == last_term { ticks_in_office + 1 } else { 0 }
    last_term = term
    if ticks_in_office == 100 { break }
  }

  expect ticks_in_office == 100
}

// A repair can take any number of round trips, and each new leader starts it again.
test "the elections come to an end, whichever links and disks fail outside a majority" (seed: u64) {
  set_time_limit(120s)
  var run = with_defaults(seed, each(3, 5))
  if each(false, true) { draw_timeouts(edit run, run.ids(), 8, 16) }

  _ = run.elect()
  for _ in 0..4 {
    break_all_but_a_majority(edit run)
    run.expect_lasting_leader()
  }
}

test "a leader that's cut off is replaced in a median of 16 ticks at most" {
  set_time_limit(120s)
  var times = List<Int>()
  for seed in 0..300 {
    var run = with_defaults(u64(seed), 3)
    (leader, followers) = run.elect()
    run.is_cut_off[leader] = true

    var ticks = 0
    while run.count_served(followers, 1) < 2 {
      expect ticks < 300
      run.take_busy_round()
      ticks += 1
    }

    times.push(ticks)
  }

  expect times.sorted()[150] <= 16
}

test "a deaf copy with a far shorter timeout doesn't hold up the first election" (seed: u64) {
  set_time_limit(120s)
  var run = Run.of(Config { id: 0, cluster_size: 3, election_ticks: 100 }, random.new(seed))
  run.restart(Config { ..run.config(0), election_ticks: 2 })
  run.drop_messages_to(0, [1, 2])
  run.drop_messages_to(2, [0])
  run.expect_progress([1, 2], 2, :distant(5), ticks: 2000)
  expect run.status(0).term == 0
}

test "a majority elects a leader, however hasty and badly linked the other copies are" (seed: u64) {
  set_time_limit(120s)
  var run = Run.of(Config { id: 0, cluster_size: each(3, 5), election_ticks: 24 }, random.new(seed))
  var ids = run.ids()
  run.rng.shuffle(edit ids)
  others = ids[..ids.size / 2]
  fray_links(edit run, others)
  for id in others {
    draw_timeouts(edit run, [id], 2, 24)
    if run.rng.below(4) == 0 { run.stuck_disks.add(id) }
  }

  delay = run.rng.between(1, 6)
  run.expect_majority_progress(:distant(delay), ticks: 1000)
}
