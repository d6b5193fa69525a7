// What one event may do to a copy. The code is proved to stay within these limits, and they're all
// that the proof about whole clusters knows of how it changes. Timers and flow control can change
// freely.

import ../raft/config { NodeId }
import ../raft/core { Core }
import ../raft/log { Log, Snapshot, Term }
import ../raft/message { Append, Message }
import ./messages { end_of, last_term_of }
import ./positions {
  entry_at, holds, is_as_recent, is_same, keeps, may_hold, remembers, size_of, snapshot_index_of,
  term_in,
}

pub spec fn is_step(before: Core, heard: Message?, after: Core) -> Bool {
  after.config == before.config
    and is_vote_kept(before.term, before.vote, after.term, after.vote)
    and is_log_step(before, heard, after)
    and spares_its_own(before.log, after.log)
    and is_role_step(before, heard, after)
    and is_leader_known(before, heard, after)
    and is_commit_step(before, heard, after)
}

// The term never falls, and a vote stands until it rises.
pub spec fn is_vote_kept(term: Term, vote: NodeId?, new_term: Term, new_vote: NodeId?) -> Bool {
  new_term > term or (new_term == term and (vote is none or new_vote == vote))
}

// Any copy may drop what's committed. Otherwise a leader only adds to its log, and a follower's
// changes only as its leader says.
pub spec fn is_log_step(before: Core, heard: Message?, after: Core) -> Bool {
  if is_compacted(before.log, after.log) and heard is none {
    return snapshot_index_of(after.log) <= before.commit
      and after.commit == before.commit
      and after.role == before.role
  }

  if after.role is :leader {
    after.log.snapshot == before.log.snapshot
      and keeps(before.log, after.log, size_of(before.log))
      and every index in size_of(before.log) + 1..=size_of(after.log) {
        entry_at(after.log, index).term == after.term
      }
  } else {
    is_same(before.log, after.log)
      or (after.role is :follower
        and heard is some(message)
        and message.term == after.term
        and ((message.body is :append(append) and is_repaired(before.log, append, after.log))
          or (message.body is :snapshot(snapshot)
            and is_installed(before.log, snapshot, after.log))))
  }
}

// True if a later snapshot now stands for the log's first entries, and the rest are as they were.
pub spec fn is_compacted(before: Log, after: Log) -> Bool {
  snapshot_index_of(before) < snapshot_index_of(after)
    and holds(before, after.snapshot.last)
    and size_of(after) == size_of(before)
    and keeps(before, after, size_of(after))
}

// Any entries that a log has from before its snapshot are as they were.
pub spec fn spares_its_own(before: Log, after: Log) -> Bool {
  after.last_dropped.index == snapshot_index_of(after)
    or (remembers(before, after.last_dropped)
      and snapshot_index_of(after) <= size_of(before)
      and every index in after.last_dropped.index + 1..=snapshot_index_of(after) {
        entry_at(after, index) == entry_at(before, index)
      })
}

// The log now starts from a later snapshot. It keeps the entries after that if it had the
// snapshot's last position, and otherwise none.
pub spec fn is_installed(before: Log, snapshot: Snapshot, after: Log) -> Bool {
  after.snapshot == snapshot
    and snapshot_index_of(before) < snapshot_index_of(after)
    and if holds(before, snapshot.last) {
      is_compacted(before, after)
    } else {
      size_of(after) == snapshot_index_of(after)
    }
}

// Only a proposal gives a leader's log a command.
pub spec fn adds_no_command(before: Core, after: Core) -> Bool {
  after.role is not :leader
    or every index in max(size_of(before.log), snapshot_index_of(after.log)) + 1
        ..=size_of(after.log) {
          entry_at(after.log, index).command is none
        }
}

// The log now ends with the append's entries, and wasn't merely cut short.
pub spec fn is_repaired(before: Log, append: Append, after: Log) -> Bool {
  start = max(append.previous.index, snapshot_index_of(before))
  may_hold(before, append.previous)
    and after.snapshot == before.snapshot
    and keeps(before, after, start)
    and size_of(after) == end_of(append)
    and not keeps(before, after, size_of(after))
    and every index in start + 1..=size_of(after) {
      entry = entry_at(after, index)
      sent = append.entries[index - append.previous.index - 1]
      entry.term == sent.term
        and (entry == sent or (index <= size_of(before) and entry == entry_at(before, index)))
    }
}

pub spec fn is_role_step(before: Core, heard: Message?, after: Core) -> Bool {
  is_same_term = after.term == before.term
  match after.role {
    // stepping_down.stet says when a leader may become one.
    :follower => true
    :candidate => if is_same_term {
      before.role is :candidate and are_votes_earned(before, heard, after)
    } else {
      every is_granted in after.votes { not is_granted }
    }
    :leader => is_same_term and match before.role {
      :follower => false
      :candidate => is_fair_win(before, heard, after)
      :leader => is_progress_earned(before, heard, after)
    }
  }
}

// A follower only names a leader that has sent it an append or a snapshot in this term.
pub spec fn is_leader_known(before: Core, heard: Message?, after: Core) -> Bool {
  if after.role is :follower and after.leader is some(leader) {
    (after.term == before.term and before.leader == leader)
      or (heard is some(message)
        and message.from == leader
        and message.term == after.term
        and message.body is :append(_) | :snapshot(_))
  }
}

// A vote is only counted if it was cast in this term, by a copy whose log isn't ahead.
pub spec fn are_votes_earned(before: Core, heard: Message?, after: Core) -> Bool {
  every voter, is_granted in after.votes {
    not is_granted
      or before.votes.get(voter) == true
      or (heard is some(message)
        and message.from == voter
        and message.term == after.term
        and message.body is :vote(last)
        and is_as_recent(before.log, last))
  }
}

pub spec fn is_fair_win(before: Core, heard: Message?, after: Core) -> Bool {
  are_votes_earned(before, heard, after)
    and after.votes.get(after.config.id) == true
    and 2 * after.votes.count(is_granted => is_granted) > after.config.cluster_size
    and size_of(after.log) > size_of(before.log)
    and every progress in after.progress { progress.matched == 0 }
}

// A copy is only known to have what it has acknowledged in this term.
pub spec fn is_progress_earned(before: Core, heard: Message?, after: Core) -> Bool {
  every peer, progress in after.progress {
    (peer < before.progress.size and progress.matched == before.progress[peer].matched)
      or (heard is some(message)
        and message.from == peer
        and message.term == after.term
        and message.body is :accepted(position)
        and position.index == progress.matched
        and may_hold(after.log, position))
  }
}

// What's committed stays as it is. A leader commits an entry of its own term that a majority has,
// and a follower commits its leader's snapshot, or what that has committed and it's known to share.
pub spec fn is_commit_step(before: Core, heard: Message?, after: Core) -> Bool {
  if not keeps(before.log, after.log, before.commit) or after.commit < before.commit {
    return false
  }

  if after.commit == before.commit { return true }
  if after.role is :leader {
    return term_in(after.log, after.commit) == after.term
      and 2 * after.progress.count(progress => progress.matched >= after.commit)
        > after.config.cluster_size
  }

  if snapshot_index_of(before.log) < snapshot_index_of(after.log) {
    return after.commit == snapshot_index_of(after.log)
  }

  heard is some(message)
    and message.term == after.term
    and message.body is :append(append)
    and after.commit <= append.commit
    and after.commit <= end_of(append) <= size_of(after.log)
    and term_in(after.log, end_of(append)) == last_term_of(append)
}

// True if no entry has changed up to the index `keep`, and the log isn't merely shorter, unless it
// has a later snapshot.
pub spec fn is_kept(before: Log, after: Log, keep: Int) -> Bool {
  snapshot_index_of(after) <= keep
    and keeps(before, after, keep)
    and (snapshot_index_of(before) < snapshot_index_of(after)
      or (after.snapshot == before.snapshot and (keep < size_of(after) or keep == size_of(before))))
}
