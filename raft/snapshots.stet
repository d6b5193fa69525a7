// Cutting the log short.

part of core

pub fn Core.compact(edit self, index: Index, take state: List<u8>) -> Decision {
  require @log.base() < index <= @commit
  claim is_step(old self, none, self), is_compacted(old @log, @log)
  claim @log.base() == index, @log.snapshot.state == state
  claim @term == old @term, @vote == old @vote, @role == old @role, @commit == old @commit
  claim is_kept(old @log, @log, result.keep), result.messages.size == 0
  claim acknowledges_self(old self, none, self, result)
  claim counts_contact(old self, none, self), starts_term_fairly(old self, none, self)

  @log.start_from(Snapshot { last: @log.position_at(index), state })

  // A leader asks those that it can no longer send entries whether they have the snapshot's last.
  for edit progress in @progress {
    if progress.sent < index {
      progress.sent = index
      progress.is_probing = true
    }
  }

  Decision { keep: @log.end(), messages: [] }
}
