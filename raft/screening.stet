// Spotting messages that no copy of this cluster could have sent. They come from a host's mistake,
// such as crossed connections or a lost disk, and acting on one could corrupt the log.

part of core

pub fn Core.is_from_peer(self, message: Message) -> Bool {
  message.to == @config.id and message.from != @config.id and message.from < @config.cluster_size
}

// True if the message can't be squared with what this copy knows for certain.
pub fn Core.is_contradicted_by(self, message: Message) -> Bool {
  is_own_reign = @role is :leader and message.term == @term
  is_from_rival = message.term == @term and @leader is some(leader) and leader != message.from
  match message.body {
    :append(append) => is_from_rival
      or (message.term >= @term and @would_undo_commit(append.past(@log.snapshot.last)))
    :snapshot(snapshot) =>
      is_from_rival or (message.term >= @term and @has_committed_other(snapshot.last))
    :accepted(position) =>
      is_own_reign and position.index >= @log.snapshot_index() and not @log.has_position(position)
    :request_vote(_) | :vote(_) | :rejected(_) | :outdated => false
    :request_pre_vote(_) | :pre_vote(_) => false
  }
}

fn Core.has_committed_other(self, position: Position) -> Bool {
  @log.snapshot_index() <= position.index <= @commit and not @log.has_position(position)
}

fn Core.would_undo_commit(self, append: AppendTail) -> Bool {
  if not @log.has_position(append.previous) { return append.previous.index <= @commit }

  present = @log.count_present(append.previous.index, append.entries)
  present < append.entries.size and append.previous.index + present < @commit
}
