// Catching up a follower that needs dropped entries. The leader sends it a snapshot, and then
// spares the entries after that, by keeping them in memory even once they're compacted. Otherwise a
// busy leader could drop the entries after each snapshot before it had arrived.

part of core

// The last snapshot that a follower was sent, and how it has fared since.
pub data CatchUp {
  snapshot_index: Index,
  // The ticks since that was sent.
  age: Int = 0,
  // It needs no entries up to here. That's the index of this snapshot, or of the one before it.
  from: Index,
  // How far it may stay behind the leader's snapshot. One that's gaining is never further behind
  // than it was at first, so this is how far the log had gone past `from` when its grace ended.
  allowance: Int = 0,
  // The ticks on end that it has been further behind than that.
  late_ticks: Int = 0,
}

// Time for a snapshot to arrive, for its answer to come back, and for the entries to start.
fn Core.grace_ticks(self) -> Int { 2 * (Int(@config.snapshot_ticks) + @config.election_ticks) }

// The index of a snapshot that the follower was sent in the last `ticks` ticks, and hasn't
// acknowledged.
fn Progress.awaited_snapshot(self, ticks: Int) -> Index? {
  catch_up = try @catch_up
  if @matched >= catch_up.snapshot_index or catch_up.age >= ticks { return none }
  catch_up.snapshot_index
}

// True if a follower that gave this hint can only agree with the leader among dropped entries.
fn Core.needs_snapshot(self, peer: NodeId, hint: Position) -> Bool {
  proved require @role is :leader, peer < @config.cluster_size

  last = @log.last_dropped
  @progress[peer].matched < last.index and (hint.index < last.index or hint.term < last.term)
}

// This only ever answers a rejection, so a silent follower gets none. One whose snapshot was lost
// goes on rejecting heartbeats, and gets another after the wait.
fn Core.offer_snapshot(edit self, peer: NodeId) -> List<Message> {
  proved require @role is :leader, peer < @config.cluster_size

  // A snapshot may be large, so the host says how long to wait before sending another.
  if @progress[peer].awaited_snapshot(@config.snapshot_ticks) is not none { return [] }

  // The earlier one may only be late, and a follower that restores it needs the entries after it.
  // Sparing those costs only memory, so the leader gives up on it later, after a whole grace.
  from = @progress[peer].awaited_snapshot(@grace_ticks()) else @log.snapshot_index()
  @progress[peer].catch_up = CatchUp { snapshot_index: @log.snapshot_index(), from }
  [@message_to(peer, :snapshot(@log.snapshot))]
}

fn Core.tick_catch_ups(edit self) {
  proved require @role is :leader

  grace_ticks = @grace_ticks()
  for edit progress in @progress { progress.tick_catch_up(@log, grace_ticks) }
  @drop_unspared()
}

fn Progress.tick_catch_up(edit self, log: Log, grace_ticks: Int) {
  edit catch_up = @catch_up else return
  catch_up.age += 1
  if catch_up.age == grace_ticks { catch_up.allowance = log.end() - catch_up.from }

  if log.snapshot_index() - max(@matched, catch_up.from) > catch_up.allowance {
    catch_up.late_ticks += 1
  } else {
    catch_up.late_ticks = 0
  }
}

// The index after which entries are spared for this follower, unless it has had its chance.
fn Progress.spared_after(self, grace_ticks: Int) -> Index? {
  catch_up = try @catch_up
  if max(catch_up.late_ticks, @silent_ticks) >= grace_ticks { return none }
  max(@matched, catch_up.from)
}

// Drops the compacted entries that a leader isn't sparing for anyone.
fn Core.drop_unspared(edit self) {
  proved require @role is :leader

  var last = @log.snapshot_index()
  for progress in @progress {
    if progress.spared_after(@grace_ticks()) is some(index) { last = min(last, index) }
  }

  if last <= @log.last_dropped.index { return }
  @log.move_last_dropped(last)

  // It asks those that it can no longer send entries whether they have the last that it dropped.
  for edit progress in @progress {
    if progress.sent < last {
      progress.sent = last
      progress.is_probing = true
    }
  }
}
