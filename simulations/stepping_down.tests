// A leader that hears from no majority is replaced, and one that does keeps its office.

import random
import ../raft/config { Config }
import ./run { Run, with_defaults }

test "a leader that's cut off gives up its office within 20 ticks" (seed: u64) {
  var run = with_defaults(seed, 3)
  (leader, _) = run.elect()
  run.is_cut_off[leader] = true
  run.take_rounds(9)
  expect run.is_leader(leader)
  run.take_rounds(11)
  expect not run.is_leader(leader)
  expect run.cluster.propose(leader, [[1]]) fails :not_leader(none)
}

test "two copies replace a leader that hears nothing, and it catches up later" (seed: u64) {
  var run = with_defaults(seed, 3)
  (leader, followers) = run.elect()
  run.drop_messages_to(leader, followers)
  run.expect_progress(followers, 2)

  run.down_links.clear()
  run.take_rounds(300)
  expect run.applied.all(index => index == run.checker.settled.size)
  commands = run.checker.settled.filter_map(entry => entry.command)
  expect Set.of(commands).size == commands.size
}

test "four copies replace a leader that hears only one of them" (seed: u64) {
  var run = with_defaults(seed, 5)
  (leader, followers) = run.elect()
  run.drop_messages_to(leader, followers[..3])
  run.expect_progress(followers, 4)
}

test "two copies replace a leader that can't hear one of them, or reach the other" (seed: u64) {
  var run = with_defaults(seed, 3)
  (leader, followers) = run.elect()
  run.drop_messages_to(leader, [followers[0]])
  run.drop_messages_to(followers[1], [leader])
  run.expect_progress(followers, 2)
}

test "two copies replace a deaf leader whose timeout is shorter than theirs" (seed: u64) {
  var run = with_defaults(seed, 3)
  run.restart(Config { ..run.config(0), election_ticks: 5 })
  expect run.elect().0 == 0
  run.drop_messages_to(0, [1, 2])
  run.expect_progress([1, 2], 2)
}

test "two copies replace a leader whose disk is stuck, and that hears only one of them" (
  seed: u64,
) {
  var run = with_defaults(seed, 3)
  (leader, followers) = run.elect()
  run.stuck_disks.add(leader)
  run.drop_messages_to(leader, followers[..1])
  run.expect_progress(followers, 2)
}

test "a busy leader that hears two of its four followers keeps its office" {
  set_time_limit(120s)
  var run = with_defaults(1, 5)
  (leader, followers) = run.elect()
  term = run.status(leader).term
  run.drop_messages_to(leader, followers[..2])
  for _ in 0..1000 {
    run.take_busy_round()
    expect run.leader() == leader and run.ids().all(id => run.status(id).term == term)
  }

  run.take_round()
  expect run.applied.all(index => index == 1001)
  for number in 1..=1000 {
    expect run.checker.settled[number].command == copy u32(number).be_bytes()[..]
  }
}

test "an idle leader with slow heartbeats keeps its office" {
  var run = Run.of(Config { id: 0, cluster_size: 3, heartbeat_ticks: 9 }, random.new(each(1..=3)))
  (leader, _) = run.elect()
  term = run.status(leader).term
  run.take_rounds(1000)
  expect run.leader() == leader and run.status(leader).term == term
}

test "a leader whose disk is stuck keeps its office while a majority of others answer" {
  var run = with_defaults(1, each(3, 5))
  (leader, followers) = run.elect()
  run.stuck_disks.add(leader)
  run.drop_messages_to(leader, followers[run.ids().size / 2 + 1..])
  for _ in 0..100 {
    run.take_busy_round()
    expect run.leader() == leader
  }

  expect run.applied[leader] == 101
}
