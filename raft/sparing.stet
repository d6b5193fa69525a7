// Keeping compacted entries in a leader's memory, for a follower that has been sent a snapshot.
// Otherwise a busy leader could drop the entries after each snapshot before it had arrived.

part of core

// How a follower has fared since it was last sent a snapshot.
pub data CatchUp {
  // It needs no entries up to here.
  from: Index,
  // How far it may stay behind the leader's snapshot. One that's gaining is never further behind
  // than it was at first, so this is how far the log had gone past `from` when its grace ended.
  allowance: Int = 0,
  // The ticks on end that it has been further behind than that.
  late_ticks: Int = 0,
}

// Time for a snapshot to arrive, for its answer to come back, and for the entries to start.
fn Core.grace_ticks(self) -> Int { 2 * (Int(@config.snapshot_ticks) + @config.election_ticks) }

// The follower is being sent the snapshot at `base`.
fn Progress.note_snapshot(edit self, base: Index, grace_ticks: Int) {
  // The one before may have arrived, and its acknowledgment be on the way.
  is_awaited = @matched < @snapshot and @snapshot_age < grace_ticks
  @catch_up = CatchUp { from: if is_awaited { @snapshot } else { base } }
  @snapshot = base
  @snapshot_age = 0
}

fn Progress.tick(edit self, log: Log, grace_ticks: Int) {
  @snapshot_age += 1
  edit catch_up = @catch_up else return
  if @snapshot_age == grace_ticks { catch_up.allowance = log.end() - catch_up.from }

  if log.base() - max(@matched, catch_up.from) > catch_up.allowance {
    catch_up.late_ticks += 1
  } else {
    catch_up.late_ticks = 0
  }
}

// The index after which entries are spared for this follower, unless it has had its chance.
fn Progress.spared_after(self, grace_ticks: Int) -> Index? {
  catch_up = try @catch_up
  if max(catch_up.late_ticks, @silent_ticks) >= grace_ticks { return none }
  max(@matched, catch_up.from)
}

// Drops the compacted entries that a leader isn't sparing for anyone.
fn Core.drop_unspared(edit self) {
  proved require @role is :leader

  var last = @log.base()
  for progress in @progress {
    if progress.spared_after(@grace_ticks()) is some(index) { last = min(last, index) }
  }

  if last <= @log.start.index { return }
  @log.drop_to(last)

  // It asks those that it can no longer send entries whether they have the last that it dropped.
  for edit progress in @progress {
    if progress.sent < last {
      progress.sent = last
      progress.is_probing = true
    }
  }
}
