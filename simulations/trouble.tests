// The trouble that the simulations put a cluster through.

import ../raft/config { Config }
import ./run { Run }

// Draws a bare majority whose links and disks all work, and breaks any of the others.
pub fn break_all_but_a_majority(edit run: Run) {
  var ids = run.ids()
  run.rng.shuffle(edit ids)
  majority = ids[..ids.size / 2 + 1]

  run.stuck_disks = Set.of(ids[majority.size..].filter(_ => run.rng.below(4) == 0))

  // Each copy has its own odds of not hearing, so that deaf copies are common.
  run.down_links.clear()
  for to in ids {
    odds = run.rng.between(0, 3)
    run.drop_messages_to(to, ids.filter(from => {
      not (majority.has(from) and majority.has(to)) and run.rng.below(3) < odds
    }))
  }
}

// Gives each link to or from the copies `ids` its own losses, from none to all.
pub fn fray_links(edit run: Run, ids: [Size]) {
  for id in ids {
    for other in run.ids() {
      for link in [(id, other), (other, id)] {
        run.losses[link] = [0, 50, 90, 100][run.rng.below(4)]
      }
    }
  }
}

// Restarts each of the copies `ids` with an election timeout that's drawn from this range.
pub fn draw_timeouts(edit run: Run, ids: [Size], shortest: Int, longest: Int) {
  for id in ids {
    election_ticks = u32(run.rng.between(shortest, longest))
    run.restart(Config { ..run.config(id), election_ticks })
  }
}

// Gives the leader `count` commands, which the copies `ids` miss.
pub fn leave_behind(edit run: Run, leader: Size, ids: [Size], count: Int) {
  for id in ids { run.is_cut_off[id] = true }
  for _ in 0..count { run.perform(leader, :propose(run.new_command())) }
  run.take_round()
  for id in ids { run.is_cut_off[id] = false }
}

// Restarts a copy, which loses any number of its unconfirmed saves, and perhaps its own state.
pub fn cut_power(edit run: Run, id: Size) {
  applied = if run.rng.below(2) == 0 { 0 } else { run.applied[id] }
  max_in_flight = u32(1 + run.rng.below(4))
  last_kept = run.rng.between(run.last_confirmed(id), run.last_save(id))
  if last_kept < run.last_save(id) and run.is_leader(id) and run.stuck_disks.has(id) {
    run.stuck_leaders_cut += 1
  }

  run.restart(Config { ..run.config(id), max_in_flight }, applied, last_kept)
}

// Has one thing happen, at random: a message, a confirmation, a tick, a command or a failure.
pub fn take_random_step(edit run: Run) {
  id = run.rng.below(run.cluster.machines.size)
  match run.rng.below(200) {
    0..=89 => if not run.in_flight.is_empty() {
      at = run.in_flight.swap_remove(run.rng.below(run.in_flight.size))
      if run.rng.below(10) > 0 { run.deliver(at) }
    }
    90..=95 => if not run.cluster.sent.is_empty() {
      run.deliver(run.rng.below(run.cluster.sent.size))
    }
    96..=139 => if not run.stuck_disks.has(id) {
      run.perform(id, :confirm(run.rng.between(run.last_confirmed(id), run.last_save(id))))
    }
    140..=174 => run.perform(id, :tick)
    175..=192 => if run.is_leader(id) { run.perform(id, :propose(run.new_command())) }
    193..=196 => run.is_cut_off[id] = run.rng.below(3) == 0
    else => cut_power(edit run, id)
  }
}

// Takes random steps while links go down in one direction and disks get stuck, even in a majority.
pub fn take_every_trouble(edit run: Run, steps: Int) {
  for _ in 0..steps {
    id = run.rng.below(run.cluster.machines.size)
    leader = run.leader() else id
    match run.rng.below(300) {
      0 => break_all_but_a_majority(edit run)
      1 => run.drop_messages_to(id, [run.rng.below(run.cluster.machines.size)])
      2 => { run.stuck_disks.add(leader) }
      3..=4 => run.stuck_disks.clear()
      5..=6 => run.down_links.clear()
      7..=12 => if run.stuck_disks.has(leader) { cut_power(edit run, leader) }
      // Single steps alone seldom get a command through five copies in this much trouble.
      13..=42 => run.take_busy_round(:slow)
      else => take_random_step(edit run)
    }
  }
}
