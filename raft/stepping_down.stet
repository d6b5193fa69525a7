// Giving up office when too few copies answer. A leader that can send but not receive would
// otherwise keep the rest from electing one that can commit.

part of core

// True if the leader has heard from a majority, which may include itself, in the last `ticks`
// ticks.
pub fn Core.has_heard_majority(self, ticks: Int) -> Bool {
  @config.is_majority(@progress.count(progress => progress.silent_ticks < ticks))
}

// Counts a tick of silence, and steps down if that leaves too few copies.
fn Core.tick_contact(edit self, is_saving: Bool) {
  proved require @role is :leader

  @count_silence(is_saving)
  if not @has_heard_majority(2 * Int(@config.election_ticks)) { @become_follower() }
}

// A leader hears from itself when its saves are confirmed, or when it has none to wait for. One
// whose disk is stuck can't help to commit, so it needs a majority of other copies.
fn Core.count_silence(edit self, is_saving: Bool) {
  proved require @role is :leader
  claim every peer, progress in @progress {
    before = (old @progress)[peer]
    step = if peer != @config.id or is_saving { 1 } else { 0 }
    progress.matched == before.matched and progress.silent_ticks == before.silent_ticks + step
  }

  for peer in 0..@config.cluster_size {
    if peer != @config.id or is_saving { @progress[peer].silent_ticks += 1 }
  }
}

// The host has just confirmed a save, whether or not that had any entries to acknowledge.
pub fn Core.hear_from_disk(edit self) {
  if @role is :leader { @progress[@config.id].silent_ticks = 0 }
}
