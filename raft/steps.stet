// What one event may do to a copy. The code is proved to stay within these limits, and they're all
// that the proof about whole clusters knows of it. Timers and flow control can change freely.

import ./asking { is_yes_deserved }
import ./config { NodeId }
import ./core { Core, Decision }
import ./log { Entry, Position, Term }
import ./message { Append, Message }

// True if both logs have at least `count` entries, and those are the same.
pub spec fn agree(a: [Entry], b: [Entry], count: Int) -> Bool {
  0 <= count <= a.size and count <= b.size and every at in 0..count { a[at] == b[at] }
}

// The term of the entry at `index`, or 0 if there's none.
pub spec fn term_of(log: [Entry], index: Int) -> Int {
  if 1 <= index <= log.size { log[index - 1].term } else { 0 }
}

pub spec fn includes(log: [Entry], position: Position) -> Bool {
  position.index <= log.size and term_of(log, position.index) == position.term
}

// True if a log that ends at `index` with an entry of `term` is no more up to date than `log`.
pub spec fn is_up_to_date(log: [Entry], index: Int, term: Int) -> Bool {
  term < term_of(log, log.size) or (term == term_of(log, log.size) and index <= log.size)
}

pub spec fn is_step(before: Core, heard: Message?, after: Core) -> Bool {
  after.config == before.config
    and is_vote_kept(before.term, before.vote, after.term, after.vote)
    and is_log_step(before, heard, after)
    and is_role_step(before, heard, after)
    and is_commit_step(before, heard, after)
}

// The term never falls, and a vote stands until it rises.
pub spec fn is_vote_kept(term: Term, vote: NodeId?, new_term: Term, new_vote: NodeId?) -> Bool {
  new_term > term or (new_term == term and (vote is none or new_vote == vote))
}

// A leader only adds to its log, and a follower's changes only as its leader says.
pub spec fn is_log_step(before: Core, heard: Message?, after: Core) -> Bool {
  if after.role is :leader {
    agree(before.log, after.log, before.log.size)
      and every at in before.log.size..after.log.size { after.log[at].term == after.term }
  } else {
    after.log == before.log
      or (after.role is :follower
        and heard is some(message)
        and message.term == after.term
        and message.body is :append(append)
        and is_repaired(before.log, append, after.log))
  }
}

// Only a proposal gives a leader's log a command.
pub spec fn adds_no_command(before: Core, after: Core) -> Bool {
  after.role is not :leader
    or every at in before.log.size..after.log.size { after.log[at].command is none }
}

// The log now ends with the append's entries, and wasn't merely cut short.
pub spec fn is_repaired(before: [Entry], append: Append, after: [Entry]) -> Bool {
  start = append.previous.index
  includes(before, append.previous)
    and agree(before, after, start)
    and after.size == start + append.entries.size
    and not agree(before, after, after.size)
    and every at in start..after.size {
      after[at].term == append.entries[at - start].term
        and (after[at] == append.entries[at - start]
          or (at < before.size and after[at] == before[at]))
    }
}

pub spec fn is_role_step(before: Core, heard: Message?, after: Core) -> Bool {
  is_same_term = after.term == before.term
  match after.role {
    // Only a later term unseats a leader that has heard from a majority within the timeout.
    :follower => not (is_same_term
      and before.role is :leader
      and before.has_heard_majority(Int(before.config.election_ticks) + 1))
    :candidate => if is_same_term {
      before.role is :candidate and are_votes_earned(before, heard, after)
    } else {
      every is_granted in after.votes { not is_granted }
    }
    :leader => is_same_term and match before.role {
      :follower => false
      :candidate => is_fair_win(before, heard, after)
      :leader => is_progress_earned(before, heard, after)
    }
  }
}

// A vote is only counted if it was cast in this term, by a copy whose log isn't ahead.
pub spec fn are_votes_earned(before: Core, heard: Message?, after: Core) -> Bool {
  every voter, is_granted in after.votes {
    not is_granted
      or before.votes.get(voter) == true
      or (heard is some(message)
        and message.from == voter
        and message.term == after.term
        and message.body is :vote(last)
        and is_up_to_date(before.log, last.index, last.term))
  }
}

pub spec fn is_fair_win(before: Core, heard: Message?, after: Core) -> Bool {
  are_votes_earned(before, heard, after)
    and after.votes.get(after.config.id) == true
    and 2 * after.votes.count(is_granted => is_granted) > after.config.cluster_size
    and after.log.size > before.log.size
    and every progress in after.progress { progress.matched == 0 }
}

// A copy is only known to have what it has acknowledged in this term.
pub spec fn is_progress_earned(before: Core, heard: Message?, after: Core) -> Bool {
  every peer, progress in after.progress {
    (peer < before.progress.size and progress.matched == before.progress[peer].matched)
      or (heard is some(message)
        and message.from == peer
        and message.term == after.term
        and message.body is :accepted(position)
        and position.index == progress.matched
        and includes(after.log, position))
  }
}

// What's committed stays as it is. A leader commits an entry of its own term that a majority has,
// and a follower commits what its leader has committed and it's known to share.
pub spec fn is_commit_step(before: Core, heard: Message?, after: Core) -> Bool {
  if not agree(before.log, after.log, before.commit) or after.commit < before.commit {
    return false
  }

  if after.commit == before.commit { return true }
  if after.role is :leader {
    return term_of(after.log, after.commit) == after.term
      and 2 * after.progress.count(progress => progress.matched >= after.commit)
        > after.config.cluster_size
  }

  heard is some(message)
    and message.term == after.term
    and message.body is :append(append)
    and after.commit <= append.commit
    and after.commit <= end_of(append) <= after.log.size
    and term_of(after.log, end_of(append)) == last_term_of(append)
}

pub spec fn end_of(append: Append) -> Int { append.previous.index + append.entries.size }

pub spec fn last_term_of(append: Append) -> Int {
  if append.entries.size == 0 {
    append.previous.term
  } else {
    append.entries[append.entries.size - 1].term
  }
}

// True if a copy with this term, vote and log is telling the truth when it sends the message.
pub spec fn is_backed(message: Message, term: Term, vote: NodeId?, log: [Entry]) -> Bool {
  message.term == term and match message.body {
    :request_vote(_) => vote == message.from
    :vote(last) => vote == message.to and last.index == log.size and includes(log, last)
    :accepted(position) => includes(log, position)
    :request_pre_vote(request) => request.last.index == log.size and includes(log, request.last)
    :append(_) | :rejected(_) | :outdated | :pre_vote(_) => true
  }
}

// True if the append is a piece of the log.
pub spec fn is_piece_of(append: Append, log: [Entry]) -> Bool {
  start = append.previous.index
  includes(log, append.previous)
    and end_of(append) <= log.size
    and every at in start..end_of(append) { log[at] == append.entries[at - start] }
}

pub spec fn may_send(core: Core, message: Message) -> Bool {
  message.from == core.config.id
    and is_backed(message, core.term, core.vote, core.log)
    and match message.body {
      :append(append) =>
        core.role is :leader and is_piece_of(append, core.log) and append.commit == core.commit
      :accepted(_) => message.to != message.from or core.role is :leader
      :request_vote(_) | :vote(_) | :rejected(_) | :outdated => true
      :request_pre_vote(_) | :pre_vote(_) => true
    }
}

pub spec fn may_send_all(core: Core, messages: [Message]) -> Bool {
  every message in messages { may_send(core, message) }
}

// Only a pre-vote comes before the first term.
pub spec fn has_valid_term(message: Message) -> Bool {
  message.term >= 1 or message.body is :request_pre_vote(_) | :pre_vote(_)
}

// A message is for a copy of the cluster. An acknowledgment to another copy is for just the append
// that was heard, and a yes for just the request.
pub spec fn is_proper(core: Core, heard: Message?, message: Message) -> Bool {
  has_valid_term(message)
    and message.to < core.config.cluster_size
    and if message.to == message.from {
      message.body is :vote(_) | :accepted(_)
    } else if message.body is :accepted(position) {
      heard is some(request)
        and request.term == message.term
        and request.body is :append(append)
        and position.index == end_of(append)
        and position.term == last_term_of(append)
    } else if message.body is :pre_vote(round) {
      is_yes_deserved(core, heard, message.to, round)
    } else {
      true
    }
}

// A copy only tells itself of something that it has to save, so the host never sees that message.
pub spec fn are_proper(before: Core, heard: Message?, after: Core, decision: Decision) -> Bool {
  every message in decision.messages {
    is_proper(after, heard, message)
      and (message.to != message.from
        or after.term != before.term
        or decision.keep < after.log.size)
  }
}

// True if the log has changed only after its first `keep` entries, and isn't merely shorter.
pub spec fn is_kept(before: [Entry], after: [Entry], keep: Int) -> Bool {
  agree(before, after, keep) and (keep < after.size or keep == before.size)
}
