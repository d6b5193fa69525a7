// Copying the leader's log to its followers, and deciding how much of it is committed.

part of core

// What a leader knows about one copy's log.
pub data Progress {
  // The copy has the leader's log on disk up to here.
  matched: Index,
  // The next message to it follows on from here.
  sent: Index,
  // The leader is searching for where their logs agree, and sends no entries until it knows.
  is_probing: Bool,
  // The ticks since the leader took office, or last heard from the copy in this term.
  silent_ticks: Int = 0,
  // It's none until the copy has been sent a snapshot. Only catch_up.stet uses it.
  catch_up: CatchUp? = none,
}

// Adds entries of this term to a leader's log, and sends them on.
fn Core.add_entries(edit self, take entries: List<Entry>) -> List<Message> {
  proved require @role is :leader
  claim every message in result {
    is_truthful(self, message)
      and keeps_sending_rules(self, none, message)
      and if message.to == message.from {
        message.body == :accepted(@log.last_position())
      } else {
        message.body is :append(_)
      }
  }

  @log.append(entries)

  var messages: List<Message> = [@message_to(@config.id, :accepted(@log.last_position()))]
  for peer in 0..@config.cluster_size {
    if @has_more_for(peer) { @send_appends(peer, edit messages) }
  }

  messages
}

fn Core.tick_heartbeat(edit self) -> List<Message> {
  proved require @role is :leader

  @ticks_since_heartbeat += 1
  if @ticks_since_heartbeat < @config.heartbeat_ticks { [] } else { @heartbeats() }
}

// A heartbeat also finds out about lost messages, since a follower that missed one rejects it.
fn Core.heartbeats(edit self) -> List<Message> {
  proved require @role is :leader
  claim every message in result {
    message.body is :append(_)
      and is_truthful(self, message)
      and keeps_sending_rules(self, none, message)
  }

  @ticks_since_heartbeat = 0

  var messages = List<Message>()
  for peer in 0..@config.cluster_size {
    if peer != @config.id { @send_appends(peer, edit messages) }
  }

  messages
}

// Returns how far the leader may send before it has to hear from `peer` again.
fn Core.send_limit(self, peer: NodeId) -> Index {
  proved require @role is :leader, peer < @config.cluster_size

  progress = @progress[peer]
  if progress.is_probing { return progress.sent }
  max(progress.sent, min(@log.end(), progress.matched + Int(@config.max_in_flight)))
}

fn Core.has_more_for(self, peer: NodeId) -> Bool {
  proved require @role is :leader, peer < @config.cluster_size

  peer != @config.id and @progress[peer].sent < @send_limit(peer)
}

// Sends `peer` all that it may have now, in as many appends as that takes, and at least one.
fn Core.send_appends(edit self, peer: NodeId, edit messages: List<Message>) {
  proved require @role is :leader, peer < @config.cluster_size
  claim (old messages).is_prefix_of(messages)
  claim every at in (old messages).size..messages.size {
    message = messages[at]
    message.to == peer
      and message.body is :append(_)
      and is_truthful(self, message)
      and keeps_limit(@config, message)
  }

  // The limit on bytes has no say in how much is sent.
  claim @progress[peer].sent == (old self).send_limit(peer)
  claim is_split(
    self,
    (old @progress)[peer].sent,
    @progress[peer].sent,
    messages,
    (old messages).size,
  )

  var start = @progress[peer].sent
  last = @send_limit(peer)
  @progress[peer].sent = last
  spec first = messages.size
  loop {
    invariant (old @progress)[peer].sent
      == if messages.size == first { start } else { start_in(messages[first]) }
    invariant every at in first..messages.size {
      message = messages[at]
      message.to == peer
        and message.body is :append(_)
        and is_truthful(self, message)
        and keeps_limit(@config, message)
    }

    decreases last - start

    end = start + count_fitting(@log.between(start, last), @config.max_append_bytes)
    messages.push(@append_to(peer, start, end))
    if end == last { return }
    start = end
  }
}

// Returns one append of the entries after the index `after`, up to and including `last`.
fn Core.append_to(self, peer: NodeId, after: Index, last: Index) -> Message {
  proved require @log.last_dropped.index <= after <= last <= @log.end()

  @message_to(peer, :append(Append {
    previous: @log.position_at(after),
    entries: copy @log.between(after, last),
    commit: @commit,
  }))
}

fn Core.hear_from_leader(edit self, leader: NodeId) {
  proved require @role is not :leader

  @restart_wait()
  @awaited.clear()
  @role = :follower
  @leader = leader
}

fn Core.follow(edit self, leader: NodeId, append: AppendTail) -> Decision {
  proved require @role is not :leader
  proved require append.previous.index >= @log.snapshot_index(), not @would_undo_commit(append)

  @hear_from_leader(leader)

  var keep = @log.end()
  if not @log.has_position(append.previous) {
    hint = @log.last_possible_match(append.previous)
    rejection = Rejection { index: append.previous.index, hint }
    return Decision { keep, messages: [@message_to(leader, :rejected(rejection))] }
  }

  // A late message may repeat entries that the log has, and mustn't cut off those after them.
  present = @log.count_present(append.previous.index, append.entries)
  if present < append.entries.size {
    keep = append.previous.index + present
    @log.replace_after(keep, append.entries[present..])
  }

  // Any entries past the message's end may still differ from the leader's.
  end = @log.position_at(append.previous.index + append.entries.size)
  @commit = max(@commit, min(append.commit, end.index))
  Decision { keep, messages: [@message_to(leader, :accepted(end))] }
}

fn Core.note_accepted(edit self, peer: NodeId, position: Position) -> List<Message> {
  proved require peer < @config.cluster_size, @role is not :leader or position.index <= @log.end()

  if @role is not :leader { return [] }

  edit progress = @progress[peer]
  progress.matched = max(progress.matched, position.index)
  if position.index >= progress.sent {
    progress.sent = position.index
    progress.is_probing = false
  }

  @advance_commit()

  var messages = List<Message>()
  if @has_more_for(peer) { @send_appends(peer, edit messages) }
  messages
}

fn Core.advance_commit(edit self) {
  proved require @role is :leader
  claim @commit == old @commit or (@commit > old @commit and @can_commit(@commit))

  for peer in 0..@config.cluster_size {
    index = @progress[peer].matched
    if index > @commit and @can_commit(index) { @commit = index }
  }
}

// An entry of an earlier term could still be replaced, however many copies have it (figure 8 of the
// Raft paper).
fn Core.can_commit(self, index: Index) -> Bool {
  proved require @log.snapshot_index() <= index <= @log.end()

  @log.term_at(index) == @term
    and @config.is_majority(@progress.count(progress => progress.matched >= index))
}

fn Core.note_rejected(edit self, peer: NodeId, rejection: Rejection) -> List<Message> {
  proved require peer < @config.cluster_size

  if @role is not :leader { return [] }

  // One lost message gets all those behind it rejected, and only the first needs an answer.
  edit progress = @progress[peer]
  if rejection.index <= progress.matched { return [] }

  // Compacting may have moved the search on since the follower was asked.
  if progress.is_probing and max(rejection.index, @log.last_dropped.index) != progress.sent {
    return []
  }

  progress.sent = max(progress.matched, @log.last_possible_match(rejection.hint).index)
  progress.is_probing = true
  if @needs_snapshot(peer, rejection.hint) { return @offer_snapshot(peer) }
  [@append_to(peer, @progress[peer].sent, @progress[peer].sent)]
}
