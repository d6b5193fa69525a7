// A step of one copy keeps the history lawful, and leaves that copy rightly informed.

import ../raft/core { Core }
import ../raft/log { Entry, Log, Term }
import ../raft/message { Append, Message }
import ../raft/steps { are_votes_earned, end_of, is_repaired, is_step }
import ../raft/storage { Saved }
import ./growth {
  are_votes_real, count_grows, grows, has_voted, is_informed, is_justified, is_progress_real,
  is_settled,
}
import ./growth { shares_settled, stays_genuine, stays_valid }
import ./history { History, Reign, has_elected, has_stored }
import ./history { logs_match, one_vote_in_a_term }
import ./whole { agree, is_piece_of, term_of }

// The history once `before` has become `after`, which records a leader's log.
pub spec fn after_step(history: History, before: Core, after: Core) -> History {
  if after.role is not :leader { return history }

  start = if history.reigns.get(after.term) is some(reign) {
    reign.start
  } else {
    before.log.entries.size
  }

  reign = Reign { leader: after.config.id, start, log: after.log.entries }
  History { ..history, reigns: history.reigns.with_entry(after.term, reign) }
}

// True if a step changed no leader's log in the history, except to add this copy's new entries.
pub spec fn is_reign_logged(history: History, next: History, before: Core, after: Core) -> Bool {
  if after.role is not :leader { return next.reigns == history.reigns }

  earlier = history.log_of(after.term)
  next.log_of(after.term) == after.log.entries
    and (every term: Term {
      term == after.term or next.log_of(term) == history.log_of(term)
    })
    and agree(before.log.entries, after.log.entries, before.log.entries.size)
    and (earlier == before.log.entries
      or (earlier.size == 0 and every entry in before.log.entries { entry.term < after.term }))
}

// What's known when a step is taken.
pub spec fn is_turn(history: History, before: Core, heard: Message?, after: Core) -> Bool {
  history.is_valid()
    and is_informed(history, before)
    and before.config.id < history.disks.size
    and history.is_genuine(before.log.entries)
    and (every entry in before.log.entries { entry.term <= before.term })
    and (every state in history.disks[before.config.id] { state.term <= before.term })
    and (if heard is some(message) {
      message.to == before.config.id and is_justified(history, message)
    })
    and is_step(before, heard, after)
}

// A log only changes to a part of the current leader's, and is never merely cut short.
pub spec fn is_log_change(history: History, before: Core, after: Core) -> Bool {
  after.log.entries == before.log.entries
    or (agree(after.log.entries, history.log_of(after.term), after.log.entries.size)
      and not agree(before.log.entries, after.log.entries, after.log.entries.size))
}

proof fn repair_copies_the_leader(
  history: History,
  before: Log,
  append: Append,
  after: Log,
  term: Int,
) {
  require history.is_valid(), history.is_genuine(before.entries)
  require is_repaired(before, append, after), is_piece_of(append, history.log_of(term))
  claim agree(after.entries, history.log_of(term), after.entries.size)
}

proof fn follower_turn(history: History, before: Core, heard: Message?, after: Core) {
  require is_turn(history, before, heard, after), after.role is :follower
  claim is_log_change(history, before, after), is_informed(history, after)

  shares_settled(
    history, before.log.entries, before.commit, before.term, after.log.entries, before.commit,
    after.term,
  )
  if heard is some(message) and message.term == after.term and message.body is :append(append) {
    log = history.log_of(after.term)
    if after.log.entries != before.log.entries {
      repair_copies_the_leader(history, before.log, append, after.log, after.term)
    }

    if after.commit > before.commit and after.log.entries == before.log.entries {
      logs_match(history, before.log.entries, log, end_of(append))
    }
  }
}

proof fn counted_votes_are_real(history: History, before: Core, heard: Message?, after: Core) {
  require is_turn(history, before, heard, after),
    before.role is :candidate,
    after.term == before.term
  require are_votes_earned(before, heard, after)
  claim are_votes_real(history, after, before.log.entries)
}

proof fn candidate_turn(history: History, before: Core, heard: Message?, after: Core) {
  require is_turn(history, before, heard, after), after.role is :candidate
  claim after.log.entries == before.log.entries, is_informed(history, after)

  shares_settled(
    history, before.log.entries, before.commit, before.term, after.log.entries, before.commit,
    after.term,
  )
  if after.term == before.term {
    counted_votes_are_real(history, before, heard, after)
  } else {
    // Had it led this term before, the term would be on its disk.
    if history.reigns.get(after.term) is some(reign) { prove history.is_lawful(after.term, reign) }
  }
}

// The paper's Election Safety property: a term that's been won can't be won by another copy.
proof fn one_leader_in_a_term(
  history: History,
  term: Int,
  reign: Reign,
  rival: Int,
  rival_log: [Entry],
) {
  require history.is_valid(), history.is_lawful(term, reign)
  require 2 * history.disks.count(states => has_voted(states, term, rival, rival_log))
    > history.disks.size
  claim reign.leader == rival

  log = reign.log[..reign.start]

  // Some copy would have voted for both.
  counts_overlap(
    history.disks,
    states => has_elected(states, term, reign.leader, log),
    states => has_voted(states, term, rival, rival_log),
  )
  if history.disks.first_where(
    states => has_elected(states, term, reign.leader, log)
      and has_voted(states, term, rival, rival_log)
  ) is some(states) {
    one_vote_in_a_term(history, states)
  }
}

// No leader has written to a disk in a term that has had none.
proof fn early_vote_elects(
  history: History,
  states: [Saved],
  term: Int,
  candidate: Int,
  log: [Entry],
) {
  require history.is_chain(states), history.log_of(term).size == 0
  claim if has_voted(states, term, candidate, log) { has_elected(states, term, candidate, log) }
}

proof fn winner_is_elected(history: History, before: Core, heard: Message?, after: Core) {
  require is_turn(history, before, heard, after), before.role is :candidate, after.role is :leader
  claim history.reigns.get(after.term) is none
  claim history.is_elected(after.term, after.config.id, before.log.entries)
  claim any state in history.disks[after.config.id] { state.term == after.term }

  term = after.term
  id = after.config.id
  count_grows(
    after.votes,
    is_granted => is_granted,
    history.disks,
    states => has_voted(states, term, id, before.log.entries),
  )
  if history.reigns.get(term) is some(reign) {
    one_leader_in_a_term(history, term, reign, id, before.log.entries)
  }

  prove every states in history.disks {
    not has_voted(states, term, id, before.log.entries)
      or has_elected(states, term, id, before.log.entries)
  } by {
    early_vote_elects(history, states, term, id, before.log.entries)
  }
}

proof fn leader_keeps_history_valid(
  history: History,
  before: Core,
  heard: Message?,
  after: Core,
  next: History,
) {
  require is_turn(history, before, heard, after), after.role is :leader
  require next == after_step(history, before, after)
  claim grows(history, next, after.config.id), next.is_valid()

  term = after.term
  id = after.config.id
  if before.role is :candidate { winner_is_elected(history, before, heard, after) }

  stays_genuine(history, next, id, before.log.entries)
  if history.reigns.get(term) is none and next.reigns.get(term) is some(reign) {
    prove reign.log[..reign.start] == before.log.entries
  }

  stays_valid(history, next, id)
}

proof fn leader_progress_is_real(
  history: History,
  before: Core,
  heard: Message?,
  after: Core,
  reign: Reign,
) {
  require is_turn(history, before, heard, after), before.role is :leader, after.role is :leader
  require history.reigns.get(after.term) == reign
  claim is_progress_real(history, after, reign.start)
}

proof fn leader_commit_is_chosen(history: History, core: Core, reign: Reign) {
  require core.role is :leader, core.config.cluster_size == history.disks.size
  require history.reigns.get(core.term) == reign,
    history.is_lawful(core.term, reign),
    reign.log == core.log.entries
  require is_progress_real(history, core, reign.start),
    term_of(core.log.entries, core.commit) == core.term
  require 2 * core.progress.count(progress => progress.matched >= core.commit)
    > core.config.cluster_size
  claim is_settled(history, core.log.entries, core.commit, core.term)

  count_grows(
    core.progress,
    progress => progress.matched >= core.commit,
    history.disks,
    states => has_stored(states, core.term, core.commit),
  )
}

proof fn leader_turn(history: History, before: Core, heard: Message?, after: Core, next: History) {
  require is_turn(history, before, heard, after), after.role is :leader
  require next == after_step(history, before, after)
  claim grows(history, next, after.config.id), next.is_valid()
  claim is_log_change(next, before, after), is_informed(next, after)
  claim is_reign_logged(history, next, before, after)

  term = after.term
  leader_keeps_history_valid(history, before, heard, after, next)
  unfold is_informed(history, before)
  shares_settled(
    next, before.log.entries, before.commit, term, after.log.entries, before.commit, term,
  )
  if before.role is :leader and history.reigns.get(term) is some(was) {
    leader_progress_is_real(history, before, heard, after, was)
  }

  if after.commit > before.commit and next.reigns.get(term) is some(reign) {
    leader_commit_is_chosen(next, after, reign)
  }
}

pub proof fn turn_is_lawful(
  history: History,
  before: Core,
  heard: Message?,
  after: Core,
  next: History,
) {
  require is_turn(history, before, heard, after), next == after_step(history, before, after)
  claim grows(history, next, after.config.id), next.disks == history.disks, next.is_valid()
  claim is_log_change(next, before, after), is_informed(next, after)
  claim is_reign_logged(history, next, before, after)

  if after.role is :follower { follower_turn(history, before, heard, after) }
  if after.role is :candidate { candidate_turn(history, before, heard, after) }
  if after.role is :leader { leader_turn(history, before, heard, after, next) }
}
