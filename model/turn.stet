// A step of one copy keeps the history lawful, and leaves that copy rightly informed.

import ../claims/messages { end_of }
import ../claims/positions { is_same, size_of, snapshot_index_of }
import ../claims/steps { is_compacted, is_installed, is_repaired, is_step }
import ../raft/core { Core }
import ../raft/log { Entry, Log, Snapshot, Term }
import ../raft/message { Append, Message }
import ../raft/storage { Saved }
import ./growth {
  count_grows, grows, has_voted, is_informed, is_justified, is_progress_real, is_settled,
}
import ./growth {
  leader_has_settled, shares_settled, stays_genuine, stays_settled, stays_valid, stays_whole,
}
import ./history { History, Reign, has_elected, has_stored }
import ./history { leader_log_is_genuine, logs_match, one_vote_in_a_term, whole_is }
import ./whole { agree, includes, is_piece_of, is_rest_of, term_of }

// The history once `before` has become `after`, which records a leader's log.
pub spec fn after_step(history: History, before: Core, after: Core) -> History {
  if after.role is not :leader { return history }

  start = if history.reigns.get(after.term) is some(reign) {
    reign.start
  } else {
    size_of(before.log)
  }

  reign = Reign { leader: after.config.id, start, log: history.whole(after.log) }
  History { ..history, reigns: history.reigns.with_entry(after.term, reign) }
}

// True if a step changed no leader's log in the history, except to add this copy's new entries.
pub spec fn is_reign_logged(history: History, next: History, before: Core, after: Core) -> Bool {
  if after.role is not :leader { return next.reigns == history.reigns }

  earlier = history.log_of(after.term)
  log = next.log_of(after.term)
  size = size_of(before.log)
  is_rest_of(after.log, log)
    and snapshot_index_of(after.log) <= size <= log.size
    and (every term: Term {
      term == after.term or next.log_of(term) == history.log_of(term)
    })
    and ((earlier.size == size and agree(earlier, log, size))
      or (earlier.size == 0 and every at in 0..size { log[at].term < after.term }))
}

// What's known when a step is taken.
pub spec fn is_turn(history: History, before: Core, heard: Message?, after: Core) -> Bool {
  history.is_valid()
    and is_informed(history, before)
    and before.config.id < history.disks.size
    and history.is_rooted(before.log)
    and history.is_genuine(history.whole(before.log))
    and (every entry in history.whole(before.log) { entry.term <= before.term })
    and (every state in history.disks[before.config.id] { state.term <= before.term })
    and (if heard is some(message) {
      message.to == before.config.id and is_justified(history, message)
    })
    and is_step(before, heard, after)
}

proof fn compacting_changes_nothing(history: History, before: Log, after: Log) {
  require history.is_rooted(before),
    history.is_genuine(history.whole(before)),
    is_compacted(before, after)
  claim history.is_rooted(after), history.whole(after) == history.whole(before)

  // What's left is still the rest of the same log.
  whole_is(history, after, history.whole(before))
}

// `source` is the leader's log, which has the entries that the follower has dropped.
proof fn repair_copies_the_leader(
  history: History,
  before: Log,
  append: Append,
  after: Log,
  source: [Entry],
) {
  require history.is_rooted(before),
    history.is_genuine(history.whole(before)),
    history.is_genuine(source)
  require is_repaired(before, append, after), is_piece_of(append, source)
  require agree(history.whole(before), source, snapshot_index_of(before))
  claim history.is_rooted(after), agree(history.whole(after), source, size_of(after))
  claim not agree(history.whole(before), history.whole(after), size_of(after))

  // The logs agree up to where the entries start, or up to the snapshot if that's later.
  logs_match(
    history,
    history.whole(before),
    source,
    max(append.previous.index, snapshot_index_of(before)),
  )
}

proof fn snapshot_copies_the_leader(
  history: History,
  before: Log,
  snapshot: Snapshot,
  after: Log,
  source: [Entry],
) {
  require history.is_rooted(before),
    history.is_genuine(history.whole(before)),
    history.is_genuine(source)
  require is_installed(before, snapshot, after), includes(source, snapshot.last)
  claim history.is_rooted(after), agree(history.whole(after), source, snapshot_index_of(after))
  claim history.whole(after) == history.whole(before)
    or (size_of(after) == snapshot_index_of(after)
      and not agree(history.whole(before), history.whole(after), size_of(after)))
}

// What a step does to the log of a copy that doesn't lead, with its dropped entries put back.
proof fn log_follows(history: History, before: Core, heard: Message?, after: Core) {
  require is_turn(history, before, heard, after), after.role is not :leader

  spec was = history.whole(before.log)
  spec now = history.whole(after.log)
  claim history.is_rooted(after.log), history.is_log_change(was, now, after.term)
  claim after.role is :follower or now == was
  claim is_settled(history, now, after.commit, after.term)

  source = history.log_of(after.term)
  prove is_settled(history, was, before.commit, before.term)
  leader_log_is_genuine(history, after.term)
  if source.size > 0 {
    leader_has_settled(history, was, before.commit, before.term, after.term)
  }

  if heard is none and is_compacted(before.log, after.log) {
    compacting_changes_nothing(history, before.log, after.log)
  }

  if heard is some(message) and not is_same(before.log, after.log) {
    if message.body is :append(append) {
      repair_copies_the_leader(history, before.log, append, after.log, source)
    }

    if message.body is :snapshot(snapshot) {
      snapshot_copies_the_leader(history, before.log, snapshot, after.log, source)
    }
  }

  prove history.is_rooted(after.log) and history.is_log_change(was, now, after.term)
  prove agree(was, now, before.commit)
  shares_settled(history, was, before.commit, before.term, now, before.commit, after.term)
  if heard is some(message) and after.commit > before.commit {
    if message.body is :append(append) {
      if now == was { logs_match(history, was, source, end_of(append)) }
      shares_settled(history, source, append.commit, after.term, now, after.commit, after.term)
    }

    if message.body is :snapshot(snapshot) {
      shares_settled(
        history, source, snapshot.last.index, after.term, now, after.commit, after.term,
      )
    }
  }
}

// A leader only adds entries of its own term.
proof fn log_grows(history: History, before: Core, heard: Message?, after: Core) {
  require is_turn(history, before, heard, after), after.role is :leader

  spec was = history.whole(before.log)
  spec now = history.whole(after.log)
  claim history.is_rooted(after.log), agree(was, now, was.size)
  claim every at in was.size..now.size { now[at].term == after.term }
  claim snapshot_index_of(before.log) <= snapshot_index_of(after.log) <= was.size
}

proof fn candidate_turn(history: History, before: Core, heard: Message?, after: Core) {
  require is_turn(history, before, heard, after), after.role is :candidate
  claim is_informed(history, after)

  log_follows(history, before, heard, after)
  if after.term != before.term {
    // Had it led this term before, the term would be on its disk.
    if history.reigns.get(after.term) is some(reign) { prove history.is_lawful(after.term, reign) }
  }
}

// The paper's Election Safety property: a term that's been won can't be won by another copy.
proof fn one_leader_in_a_term(
  history: History,
  term: Int,
  reign: Reign,
  rival: Int,
  rival_log: [Entry],
) {
  require history.is_valid(), history.is_lawful(term, reign)
  require 2 * history.disks.count(states => has_voted(states, term, rival, rival_log))
    > history.disks.size
  claim reign.leader == rival

  log = reign.log[..reign.start]

  // Some copy would have voted for both.
  counts_overlap(
    history.disks,
    states => has_elected(states, term, reign.leader, log),
    states => has_voted(states, term, rival, rival_log),
  )
  if history.disks.first_where(
    states => has_elected(states, term, reign.leader, log)
      and has_voted(states, term, rival, rival_log)
  ) is some(states) {
    one_vote_in_a_term(history, states)
  }
}

// No leader has written to a disk in a term that has had none.
proof fn early_vote_elects(
  history: History,
  states: [Saved],
  term: Int,
  candidate: Int,
  log: [Entry],
) {
  require history.is_chain(states), history.log_of(term).size == 0
  claim if has_voted(states, term, candidate, log) { has_elected(states, term, candidate, log) }
}

proof fn winner_is_elected(history: History, before: Core, heard: Message?, after: Core) {
  require is_turn(history, before, heard, after), before.role is :candidate, after.role is :leader
  claim history.reigns.get(after.term) is none
  claim history.is_elected(after.term, after.config.id, history.whole(before.log))
  claim any state in history.disks[after.config.id] { state.term == after.term }

  term = after.term
  id = after.config.id
  count_grows(
    after.votes,
    is_granted => is_granted,
    history.disks,
    states => has_voted(states, term, id, history.whole(before.log)),
  )
  if history.reigns.get(term) is some(reign) {
    one_leader_in_a_term(history, term, reign, id, history.whole(before.log))
  }

  prove every states in history.disks {
    not has_voted(states, term, id, history.whole(before.log))
      or has_elected(states, term, id, history.whole(before.log))
  } by {
    early_vote_elects(history, states, term, id, history.whole(before.log))
  }
}

proof fn leader_keeps_history_valid(
  history: History,
  before: Core,
  heard: Message?,
  after: Core,
  next: History,
) {
  require is_turn(history, before, heard, after), after.role is :leader
  require next == after_step(history, before, after)
  claim grows(history, next, after.config.id), next.is_valid()

  term = after.term
  id = after.config.id
  log_grows(history, before, heard, after)
  if before.role is :candidate { winner_is_elected(history, before, heard, after) }

  stays_genuine(history, next, id, history.whole(before.log))
  if history.reigns.get(term) is none and next.reigns.get(term) is some(reign) {
    prove reign.log[..reign.start] == history.whole(before.log)
  }

  stays_valid(history, next, id)
}

proof fn leader_progress_is_real(
  history: History,
  before: Core,
  heard: Message?,
  after: Core,
  reign: Reign,
) {
  require is_turn(history, before, heard, after), before.role is :leader, after.role is :leader
  require history.reigns.get(after.term) == reign
  claim is_progress_real(history, after, reign.start)

  log_grows(history, before, heard, after)
}

proof fn leader_commit_is_chosen(history: History, core: Core, reign: Reign) {
  require core.role is :leader, core.config.cluster_size == history.disks.size
  require history.reigns.get(core.term) == reign,
    history.is_lawful(core.term, reign),
    is_rest_of(core.log, reign.log)
  require is_progress_real(history, core, reign.start), term_of(reign.log, core.commit) == core.term
  require 2 * core.progress.count(progress => progress.matched >= core.commit)
    > core.config.cluster_size
  claim is_settled(history, reign.log, core.commit, core.term)

  count_grows(
    core.progress,
    progress => progress.matched >= core.commit,
    history.disks,
    states => has_stored(states, core.term, core.commit),
  )
}

proof fn leader_turn(history: History, before: Core, heard: Message?, after: Core, next: History) {
  require is_turn(history, before, heard, after), after.role is :leader
  require next == after_step(history, before, after)
  claim grows(history, next, after.config.id), next.is_valid()
  claim next.is_log_change(next.whole(before.log), next.whole(after.log), after.term),
    is_informed(next, after)
  claim is_reign_logged(history, next, before, after)

  term = after.term
  leader_keeps_history_valid(history, before, heard, after, next)
  log_grows(history, before, heard, after)
  stays_whole(history, next, after.config.id, before.log)
  stays_whole(history, next, after.config.id, after.log)
  unfold is_informed(history, before)
  stays_settled(history, next, after.config.id, history.whole(before.log), before.commit, term)
  shares_settled(
    next,
    history.whole(before.log),
    before.commit,
    term,
    history.whole(after.log),
    before.commit,
    term,
  )
  if before.role is :leader and history.reigns.get(term) is some(was) {
    leader_progress_is_real(history, before, heard, after, was)
  }

  if after.commit > before.commit and next.reigns.get(term) is some(reign) {
    leader_commit_is_chosen(next, after, reign)
  }
}

pub proof fn turn_is_lawful(
  history: History,
  before: Core,
  heard: Message?,
  after: Core,
  next: History,
) {
  require is_turn(history, before, heard, after), next == after_step(history, before, after)
  claim grows(history, next, after.config.id), next.disks == history.disks, next.is_valid()
  claim next.is_log_change(next.whole(before.log), next.whole(after.log), after.term),
    is_informed(next, after)
  claim is_reign_logged(history, next, before, after)

  if after.role is not :leader { log_follows(history, before, heard, after) }
  if after.role is :candidate { candidate_turn(history, before, heard, after) }
  if after.role is :leader { leader_turn(history, before, heard, after, next) }
}
