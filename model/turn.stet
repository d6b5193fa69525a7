// A step of one copy keeps the history lawful, and leaves that copy rightly informed.

import ../raft/core { Core }
import ../raft/log { Entry }
import ../raft/message { Append, Message }
import ../raft/steps {
  agree, are_votes_earned, end_of, includes, is_piece_of, is_repaired, is_step, is_up_to_date,
  term_of,
}
import ../raft/storage { Saved }
import ./growth {
  are_votes_real, count_grows, grows, has_voted, is_informed, is_justified, is_progress_real,
  is_settled,
}
import ./growth { shares_settled, stays_elected, stays_genuine, stays_settled, stays_valid }
import ./history { History, Reign, has_elected, has_stored, is_untouched, is_vote, stores }
import ./history { leader_log_is_genuine, logs_match, one_vote_in_a_term }
import ./machine { backs }

// The history once `before` has become `after`, which records a leader's log.
pub spec fn after_step(history: History, before: Core, after: Core) -> History {
  if after.role is not :leader { return history }

  start = if history.reigns.get(after.term) is some(reign) { reign.start } else { before.log.size }
  reign = Reign { leader: after.config.id, start, log: after.log }
  History { ..history, reigns: history.reigns.with_entry(after.term, reign) }
}

// What's known when a step is taken.
pub spec fn is_turn(history: History, before: Core, heard: Message?, after: Core) -> Bool {
  history.is_valid()
    and is_informed(history, before)
    and before.config.id < history.disks.size
    and history.is_genuine(before.log)
    and (every entry in before.log { entry.term <= before.term })
    and (every state in history.disks[before.config.id] { state.term <= before.term })
    and (if heard is some(message) {
      message.to == before.config.id and is_justified(history, message)
    })
    and is_step(before, heard, after)
}

// A log only changes to a part of the current leader's, and is never merely cut short.
pub spec fn is_log_change(history: History, before: Core, after: Core) -> Bool {
  after.log == before.log
    or (agree(after.log, history.log_of(after.term), after.log.size)
      and not agree(before.log, after.log, after.log.size))
}

proof fn repair_copies_the_leader(
  history: History,
  before: [Entry],
  append: Append,
  after: [Entry],
  term: Int,
) {
  require history.is_valid(), history.is_genuine(before)
  require is_repaired(before, append, after), is_piece_of(append, history.log_of(term))
  claim agree(after, history.log_of(term), after.size)

  log = history.log_of(term)
  leader_log_is_genuine(history, term)
  logs_match(history, before, log, append.previous.index)
  prove every at in append.previous.index..after.size { after[at] == log[at] } by {
    if at < before.size and after[at] == before[at] { logs_match(history, before, log, at + 1) }
  }
}

proof fn follower_turn(history: History, before: Core, heard: Message?, after: Core) {
  require is_turn(history, before, heard, after), after.role is :follower
  claim is_log_change(history, before, after), is_informed(history, after)

  unfold is_informed(history, before)
  shares_settled(
    history, before.log, before.commit, before.term, after.log, before.commit, after.term,
  )
  if heard is some(message) and message.term == after.term and message.body is :append(append) {
    log = history.log_of(after.term)
    prove is_piece_of(append, log) and is_settled(history, log, append.commit, after.term)
    leader_log_is_genuine(history, after.term)
    if after.log != before.log {
      repair_copies_the_leader(history, before.log, append, after.log, after.term)
    }

    if after.commit > before.commit {
      if after.log == before.log { logs_match(history, before.log, log, end_of(append)) }
      shares_settled(history, log, append.commit, after.term, after.log, after.commit, after.term)
    }
  }
}

proof fn counted_votes_are_real(history: History, before: Core, heard: Message?, after: Core) {
  require is_turn(history, before, heard, after),
    before.role is :candidate,
    after.term == before.term
  require are_votes_earned(before, heard, after)
  claim are_votes_real(history, after, before.log)

  unfold is_informed(history, before)
  if heard is some(message) and message.body is :vote(last) and message.term == after.term {
    unfold is_justified(history, message)
    prove if is_up_to_date(before.log, last.index, last.term) {
      has_voted(history.disks[message.from], after.term, after.config.id, before.log)
    }
  }
}

proof fn candidate_turn(history: History, before: Core, heard: Message?, after: Core) {
  require is_turn(history, before, heard, after), after.role is :candidate
  claim after.log == before.log, is_informed(history, after)

  unfold is_informed(history, before)
  shares_settled(
    history, before.log, before.commit, before.term, after.log, before.commit, after.term,
  )
  if after.term == before.term {
    counted_votes_are_real(history, before, heard, after)
  } else {
    // Had it led this term before, the term would be on its disk.
    if history.reigns.get(after.term) is some(reign) { prove history.is_lawful(after.term, reign) }
  }
}

// The paper's Election Safety property: a term that's been won can't be won by another copy.
proof fn one_leader_in_a_term(
  history: History,
  term: Int,
  reign: Reign,
  rival: Int,
  rival_log: [Entry],
) {
  require history.is_valid(), history.is_lawful(term, reign)
  require 2 * history.disks.count(states => has_voted(states, term, rival, rival_log))
    > history.disks.size
  claim reign.leader == rival

  log = reign.log[..reign.start]
  unfold history.is_elected(term, reign.leader, log)
  counts_overlap(
    history.disks,
    states => has_elected(states, term, reign.leader, log),
    states => has_voted(states, term, rival, rival_log),
  )
  if history.disks.first_where(
    states => has_elected(states, term, reign.leader, log)
      and has_voted(states, term, rival, rival_log)
  ) is some(states) {
    prove history.is_chain(states)
    one_vote_in_a_term(history, states)
  }
}

// No leader has written to a disk in a term that has had none.
proof fn early_vote_elects(
  history: History,
  states: [Saved],
  term: Int,
  candidate: Int,
  log: [Entry],
) {
  require history.is_chain(states), history.log_of(term).size == 0
  claim if has_voted(states, term, candidate, log) { has_elected(states, term, candidate, log) }

  unfold history.is_chain(states)
  prove every at in 0..states.size { is_untouched(states, at, term) }
}

proof fn winner_is_elected(history: History, before: Core, heard: Message?, after: Core) {
  require is_turn(history, before, heard, after), before.role is :candidate, after.role is :leader
  claim history.reigns.get(after.term) is none
  claim history.is_elected(after.term, after.config.id, before.log)
  claim any state in history.disks[after.config.id] { state.term == after.term }

  term = after.term
  id = after.config.id
  unfold is_informed(history, before)
  counted_votes_are_real(history, before, heard, after)
  prove has_voted(history.disks[id], term, id, before.log)
  count_grows(
    after.votes,
    is_granted => is_granted,
    history.disks,
    states => has_voted(states, term, id, before.log),
  )
  if history.reigns.get(term) is some(reign) {
    prove history.is_lawful(term, reign)
    one_leader_in_a_term(history, term, reign, id, before.log)
  }

  prove every states in history.disks {
    not has_voted(states, term, id, before.log) or has_elected(states, term, id, before.log)
  } by {
    prove history.is_chain(states)
    early_vote_elects(history, states, term, id, before.log)
  }

  count_grows(
    history.disks,
    states => has_voted(states, term, id, before.log),
    history.disks,
    states => has_elected(states, term, id, before.log),
  )
}

proof fn leader_keeps_history_valid(
  history: History,
  before: Core,
  heard: Message?,
  after: Core,
  next: History,
) {
  require is_turn(history, before, heard, after), after.role is :leader
  require next == after_step(history, before, after)
  claim grows(history, next, after.config.id), next.is_valid()

  term = after.term
  id = after.config.id
  unfold is_informed(history, before)
  if before.role is :candidate {
    winner_is_elected(history, before, heard, after)
    prove every at in 0..before.log.size { before.log[at].term < term } by {
      prove agree(before.log, history.log_of(before.log[at].term), at + 1)
    }
  }

  prove grows(history, next, id)
  stays_genuine(history, next, id, before.log)
  prove next.is_genuine(after.log) by { unfold next.is_genuine(before.log) }
  if next.reigns.get(term) is some(reign) {
    if history.reigns.get(term) is some(was) {
      prove history.is_lawful(term, was)
      prove reign.log[..reign.start] == was.log[..was.start]
    } else {
      prove reign.log[..reign.start] == before.log
    }

    stays_elected(history, next, id, term, id, reign.log[..reign.start])
    prove next.is_lawful(term, reign)
  }

  unfold history.is_valid()
  stays_valid(history, next, id)
}

proof fn leader_progress_is_real(
  history: History,
  before: Core,
  heard: Message?,
  after: Core,
  reign: Reign,
) {
  require is_turn(history, before, heard, after), before.role is :leader, after.role is :leader
  require history.reigns.get(after.term) == reign
  claim is_progress_real(history, after, reign.start)

  unfold is_informed(history, before)
  prove history.is_lawful(after.term, reign)
  if heard is some(message) and message.body is :accepted(position) and message.term == after.term {
    unfold is_justified(history, message)
    if position.index > reign.start and includes(after.log, position) {
      prove position.term == after.term
      prove every state in history.disks[message.from] {
        not backs(state, message) or stores(state, after.term, position.index)
      } by {
        if backs(state, message) { prove state.log[position.index - 1].term == after.term }
      }

      prove has_stored(history.disks[message.from], after.term, position.index)
    }
  }
}

proof fn stored_earlier_too(states: [Saved], term: Int, index: Int, earlier: Int) {
  claim if earlier <= index and has_stored(states, term, index) {
    has_stored(states, term, earlier)
  }
}

proof fn leader_commit_is_chosen(history: History, core: Core, reign: Reign) {
  require core.role is :leader, core.config.cluster_size == history.disks.size
  require history.reigns.get(core.term) == reign,
    history.is_lawful(core.term, reign),
    reign.log == core.log
  require is_progress_real(history, core, reign.start), term_of(core.log, core.commit) == core.term
  require 2 * core.progress.count(progress => progress.matched >= core.commit)
    > core.config.cluster_size
  claim is_settled(history, core.log, core.commit, core.term)

  prove core.commit > reign.start
  prove every peer, progress in core.progress {
    progress.matched < core.commit or has_stored(history.disks[peer], core.term, core.commit)
  } by {
    stored_earlier_too(history.disks[peer], core.term, progress.matched, core.commit)
  }

  count_grows(
    core.progress,
    progress => progress.matched >= core.commit,
    history.disks,
    states => has_stored(states, core.term, core.commit),
  )
  prove history.is_chosen(core.term, core.commit)
}

proof fn leader_turn(history: History, before: Core, heard: Message?, after: Core, next: History) {
  require is_turn(history, before, heard, after), after.role is :leader
  require next == after_step(history, before, after)
  claim grows(history, next, after.config.id), next.is_valid()
  claim is_log_change(next, before, after), is_informed(next, after)

  term = after.term
  leader_keeps_history_valid(history, before, heard, after, next)
  unfold is_informed(history, before)
  stays_settled(history, next, after.config.id, before.log, before.commit, term)
  shares_settled(next, before.log, before.commit, term, after.log, before.commit, term)
  if before.role is :leader and history.reigns.get(term) is some(was) {
    leader_progress_is_real(history, before, heard, after, was)
  }

  if next.reigns.get(term) is some(reign) {
    prove next.is_lawful(term, reign)
    prove is_progress_real(next, after, reign.start)
    if after.commit > before.commit { leader_commit_is_chosen(next, after, reign) }
  }
}

pub proof fn turn_keeps_order(
  history: History,
  before: Core,
  heard: Message?,
  after: Core,
  next: History,
) {
  require is_turn(history, before, heard, after), next == after_step(history, before, after)
  claim grows(history, next, after.config.id), next.disks == history.disks, next.is_valid()
  claim is_log_change(next, before, after), is_informed(next, after)

  if after.role is :follower { follower_turn(history, before, heard, after) }
  if after.role is :candidate { candidate_turn(history, before, heard, after) }
  if after.role is :leader { leader_turn(history, before, heard, after, next) }
}
