// Cutting the log short, by the host's snapshot or by the leader's.

part of core

pub fn Core.compact(edit self, index: Index, take state: List<u8>) -> Decision {
  require @log.snapshot_index() < index <= @commit
  claim is_step(old self, none, self), is_compacted(old @log, @log)
  claim @log.snapshot_index() == index, @log.snapshot.state == state
  claim @term == old @term, @vote == old @vote, @role == old @role, @commit == old @commit
  claim is_kept(old @log, @log, result.keep), result.messages.size == 0
  claim acknowledges_self(old self, none, self, result)
  claim counts_contact(old self, none, self), starts_term_fairly(old self, none, self)

  snapshot = Snapshot { last: @log.position_at(index), state }
  if @role is :leader {
    @log.move_snapshot(snapshot)
    @drop_unspared()
  } else {
    @log.move_snapshot_and_drop(snapshot)
  }

  Decision { keep: @log.end(), messages: [] }
}

fn Core.install(edit self, leader: NodeId, snapshot: Snapshot) -> Decision {
  proved require @role is not :leader, not @has_committed_other(snapshot.last)

  @hear_from_leader(leader)
  if snapshot.last.index > @log.snapshot_index() {
    @log.move_snapshot_and_drop(snapshot)
    @commit = max(@commit, snapshot.last.index)
  }

  Decision { keep: @log.end(), messages: [@message_to(leader, :accepted(@log.snapshot.last))] }
}
