// When a leader keeps its office. These define its count of each copy's silent ticks by what the
// host gives it, without any of the code in raft/stepping_down.stet that keeps the count.

import ../raft/config { NodeId }
import ../raft/core { Core }
import ../raft/message { Message }

pub spec fn silence_of(core: Core, peer: Int) -> Int {
  core.progress.get(peer)?.silent_ticks else 0
}

// A tick adds to the silence of every other copy, and to the leader's own if it's waiting for its
// disk. The leader stays just if a majority have been silent for less than two election timeouts.
pub spec fn counts_tick(before: Core, is_waiting: Bool, after: Core) -> Bool {
  if before.role is not :leader { return after.role is not :leader }

  limit = 2 * before.config.election_ticks
  heard = after.progress.count(progress => progress.silent_ticks < limit)
  after.term == before.term
    and after.vote == before.vote
    and (if 2 * heard > before.config.cluster_size {
      after.role is :leader
    } else {
      after.role is :follower and after.leader is none
    })
    and after.progress.size == before.config.cluster_size
    and every peer, progress in after.progress {
      step = if peer != before.config.id or is_waiting { 1 } else { 0 }
      progress.silent_ticks == silence_of(before, peer) + step
    }
}

// Between ticks only a later term unseats a leader. Every count starts when it takes office, and
// only that of the copy which it has heard from starts again.
pub spec fn counts_contact(before: Core, heard_from: NodeId?, after: Core) -> Bool {
  if after.role is not :leader {
    return before.role is not :leader or after.term > before.term
  }

  every peer, progress in after.progress {
    is_fresh = before.role is not :leader or (heard_from is some(sender) and sender == peer)
    progress.silent_ticks == if is_fresh { 0 } else { silence_of(before, peer) }
  }
}

// A message brings a copy up to its term, unless it's part of a pre-vote or a request for a vote.
// Those never move a leader, and the last may leave a copy that knows of one where it is.
pub spec fn follows_term(before: Core, message: Message, after: Core) -> Bool {
  if message.body is :request_pre_vote(_) | :pre_vote(_) {
    return before.role is not :leader or (after.role is :leader and after.term == before.term)
  }

  is_caught_up = after.term == max(before.term, message.term)
  if message.body is not :request_vote(_) { return is_caught_up }
  if before.role is :leader { return after.role is :leader and after.term == before.term }
  is_caught_up or (before.leader is not none and after.term == before.term)
}

// Whom a leader of `term` hears from by this message.
pub spec fn sender_in_term(message: Message, term: Int) -> NodeId? {
  if message.body is :request_pre_vote(_) | :pre_vote(_) { return none }
  if message.term == term { message.from } else { none }
}
