// Giving up office when too few copies answer. A leader that can send but not receive would
// otherwise keep the rest from electing one that can commit.

part of core

// True if the leader has heard from a majority, which may include itself, in the last `ticks`
// ticks.
pub fn Core.has_heard_majority(self, ticks: Int) -> Bool {
  @config.is_majority(@progress.count(progress => progress.silent_ticks < ticks))
}

fn Core.tick_leader(edit self) -> List<Message> {
  proved require @role is :leader

  @count_silence()
  if not @has_heard_majority(2 * Int(@config.election_ticks)) {
    @become_follower()
    return []
  }

  @elapsed += 1
  if @elapsed < @config.heartbeat_ticks { [] } else { @heartbeats() }
}

// A leader hears from itself when its saves are confirmed, or when it has none to wait for. One
// whose disk is stuck can't help to commit, so it needs a majority of other copies.
fn Core.count_silence(edit self) {
  proved require @role is :leader
  claim every peer, progress in @progress {
    before = (old @progress)[peer]
    step = if peer != @config.id or before.matched < @log.end() { 1 } else { 0 }
    progress.matched == before.matched and progress.silent_ticks == before.silent_ticks + step
  }

  for peer in 0..@config.cluster_size {
    edit progress = @progress[peer]
    if peer != @config.id or progress.matched < @log.end() { progress.silent_ticks += 1 }
  }
}
