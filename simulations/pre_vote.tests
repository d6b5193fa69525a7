// Followers with bad links or hasty timers unseat nobody.

import ../raftcore { Status }
import ./run { with_defaults }
import ./trouble { draw_timeouts, fray_links }

test "a leader keeps its office while a follower can't hear it, and it rejoins later" (seed: u64) {
  var run = with_defaults(seed, each(3, 5))
  (leader, followers) = run.elect()
  term = run.status(leader).term
  run.drop_messages_to(followers[0], if each(false, true) { [leader] } else { run.ids() })
  for _ in 0..100 {
    run.take_busy_round()
    expect run.leader() == leader and run.status(leader).term == term
  }

  expect run.applied[leader] == 101
  run.down_links.clear()
  run.expect_progress(run.ids(), run.ids().size)
}

test "followers that lose 90% of what they're sent cost no election and no command" {
  set_time_limit(120s)
  var run = with_defaults(1, each(3, 5))
  (leader, followers) = run.elect()
  terms = run.terms()
  for to in followers[..followers.size / 2] {
    for from in run.ids() { run.losses[(from, to)] = 90 }
  }

  for _ in 0..2000 {
    run.perform(leader, :propose(run.new_command()))
    run.take_round()
    expect run.terms() == terms
  }

  expect run.applied[leader] == 2001
}

test "a follower that's cut off saves nothing, and returns without an election" {
  var run = with_defaults(u64(each(1..=3)), 3)
  (leader, followers) = run.elect()
  away = followers[0]
  terms = run.terms()
  saves = run.last_save(away)
  run.is_cut_off[away] = true
  run.take_busy_rounds(500)
  expect run.last_save(away) == saves and run.terms() == terms
  expect run.status(away) is Status { role: :follower, leader: none, .. }

  run.is_cut_off[away] = false
  run.take_rounds(30)
  expect run.applied[away] == 501 and run.leader() == leader and run.terms() == terms
}

test "no minority of followers starts a term, whatever its links, timers and restarts" (seed: u64) {
  set_time_limit(120s)
  var run = with_defaults(seed, each(3, 5))
  var (leader, followers) = run.elect()
  terms = run.terms()
  run.rng.shuffle(edit followers)
  troubled = followers[..followers.size / 2]
  for _ in 0..5 {
    fray_links(edit run, troubled)
    draw_timeouts(edit run, troubled, 2, 12)
    for _ in 0..40 {
      if run.rng.below(20) == 0 { run.offer_command() }
      run.take_round()

      // Some of what was said in the first election comes again.
      run.deliver(run.rng.below(min(run.cluster.sent.size, 40)))
      expect run.leader() == leader and run.terms() == terms
    }
  }
}
