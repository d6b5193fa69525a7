// Why Raft is safe, as facts about a cluster's history: every state that each disk has held, and
// the log of each term's leader. Nothing here mentions time, messages or crashes.

import ../claims/positions { entries_of, last_term_in, log_in, size_of, snapshot_index_of, term_in }
import ../claims/steps { is_vote_kept }
import ../raft/config { NodeId }
import ../raft/log { Entry, Log, Term }
import ../raft/storage { Saved }
import ./whole { agree, includes, is_rest_of, is_up_to_date, term_of }

// A leader's time in office. It was elected with `start` entries, and `log` is all that it has had
// since, even if it never saved them or has dropped them.
pub spec data Reign { leader: NodeId, start: Int, log: List<Entry> }

pub spec data History {
  // For each copy, the states that have been confirmed on its disk, oldest first.
  disks: List<List<Saved>>,
  reigns: SpecMap<Term, Reign>,
}

pub spec fn History.log_of(self, term: Int) -> [Entry] {
  if @reigns.get(term) is some(reign) { reign.log } else { [] }
}

// True if the leader of the snapshot's last term had its last position.
pub spec fn History.is_rooted(self, log: Log) -> Bool {
  includes(@log_of(log.snapshot.last.term), log.snapshot.last)
}

// The log with its dropped entries put back, as that leader had them.
pub spec fn History.whole(self, log: Log) -> [Entry] {
  opaque

  claim if @is_rooted(log) { is_rest_of(log, result) }
  claim if @is_rooted(log) {
    agree(result, @log_of(log.snapshot.last.term), snapshot_index_of(log))
  }

  source = @log_of(log.snapshot.last.term)
  source[..min(snapshot_index_of(log), source.size)] + entries_of(log)
}

pub spec fn History.whole_on(self, state: Saved) -> [Entry] { @whole(log_in(state)) }

// True if each entry, and all those before it, are as the leader of its term had them.
pub spec fn History.is_genuine(self, log: [Entry]) -> Bool {
  opaque
  every at in 0..log.size { agree(log, @log_of(log[at].term), at + 1) }
}

// A log only changes to a part of the current leader's, and is never merely cut short.
pub spec fn History.is_log_change(self, before: [Entry], after: [Entry], term: Int) -> Bool {
  after == before
    or (agree(after, @log_of(term), after.size) and not agree(before, after, after.size))
}

pub spec fn History.may_follow(self, before: Saved, after: Saved) -> Bool {
  is_vote_kept(before.term, before.vote, after.term, after.vote)
    and @is_log_change(@whole_on(before), @whole_on(after), after.term)
}

pub spec fn History.is_chain(self, states: [Saved]) -> Bool {
  opaque
  states.size > 0
    and size_of(log_in(states[0])) == 0
    and (every state in states { @is_rooted(log_in(state)) })
    and every at in 1..states.size { @may_follow(states[at - 1], states[at]) }
}

// True if this state holds a vote for a candidate whose log was `log`.
pub spec fn is_vote(state: Saved, term: Int, candidate: Int, log: [Entry]) -> Bool {
  state.term == term
    and state.vote is some(chosen)
    and chosen == candidate
    and is_up_to_date(log, size_of(log_in(state)), last_term_in(log_in(state)))
}

// True if no leader of `term` had written to the disk by `states[last]`.
pub spec fn is_untouched(states: [Saved], last: Int, term: Int) -> Bool {
  last < states.size and every at in 1..=last {
    states[at].term != term or end_alike(log_in(states[at - 1]), log_in(states[at]))
  }
}

pub spec fn end_alike(a: Log, b: Log) -> Bool {
  size_of(a) == size_of(b) and last_term_in(a) == last_term_in(b)
}

pub spec fn has_elected(states: [Saved], term: Int, candidate: Int, log: [Entry]) -> Bool {
  opaque
  any at in 0..states.size {
    is_vote(states[at], term, candidate, log) and is_untouched(states, at, term)
  }
}

pub spec fn History.is_elected(self, term: Int, candidate: Int, log: [Entry]) -> Bool {
  opaque
  2 * @disks.count(states => has_elected(states, term, candidate, log)) > @disks.size
}

pub spec fn History.is_lawful(self, term: Int, reign: Reign) -> Bool {
  term >= 1
    and 0 <= reign.start < reign.log.size
    and reign.leader < @disks.size
    and @is_genuine(reign.log)
    and (every at in 0..reign.start { reign.log[at].term < term })
    and (every at in reign.start..reign.log.size { reign.log[at].term == term })
    and @is_elected(term, reign.leader, reign.log[..reign.start])
    and any state in @disks[reign.leader] { state.term == term }
}

pub spec fn History.is_valid(self) -> Bool {
  opaque
  (every states in @disks { @is_chain(states) }) and every term: Term {
    if @reigns.get(term) is some(reign) { @is_lawful(term, reign) }
  }
}

// True if, during `term`, this state had an entry of that term at `index` or later.
pub spec fn stores(state: Saved, term: Int, index: Int) -> Bool {
  log = log_in(state)
  state.term == term and any at in max(snapshot_index_of(log), 1)..=size_of(log) {
    at >= index and term_in(log, at) == term
  }
}

pub spec fn has_stored(states: [Saved], term: Int, index: Int) -> Bool {
  opaque
  any state in states { stores(state, term, index) }
}

// True if the leader of `term` made the entry at `index`, and a majority stored it in that term.
pub spec fn History.is_chosen(self, term: Int, index: Int) -> Bool {
  opaque
  1 <= index <= @log_of(term).size
    and @log_of(term)[index - 1].term == term
    and 2 * @disks.count(states => has_stored(states, term, index)) > @disks.size
}

// True if the leaders of the terms `first..end` all had the first `count` entries of `log`.
pub spec fn History.is_held_by_leaders(
  self,
  log: [Entry],
  count: Int,
  first: Int,
  end: Int,
) -> Bool {
  every term in first..end { @log_of(term).size == 0 or agree(@log_of(term), log, count) }
}

pub proof fn leader_log_is_genuine(history: History, term: Int) {
  require history.is_valid()
  claim history.is_genuine(history.log_of(term))
  claim every entry in history.log_of(term) { entry.term <= term }
}

pub proof fn saved_log_is_genuine(history: History, states: [Saved], at: Int) {
  require history.is_valid(), history.is_chain(states), 0 <= at < states.size
  decreases at
  claim history.is_genuine(history.whole_on(states[at]))
  claim every entry in history.whole_on(states[at]) { entry.term <= states[at].term }
  claim is_rest_of(log_in(states[at]), history.whole_on(states[at]))

  if at > 0 {
    saved_log_is_genuine(history, states, at - 1)
    leader_log_is_genuine(history, states[at].term)
  }
}

// The paper's Log Matching property.
pub proof fn logs_match(history: History, a: [Entry], b: [Entry], index: Int) {
  require history.is_genuine(a), history.is_genuine(b)
  require 0 <= index <= a.size, index <= b.size, term_of(a, index) == term_of(b, index)
  claim agree(a, b, index)
}

// Only one log that leaders wrote can have left this one.
pub proof fn whole_is(history: History, log: Log, whole: [Entry]) {
  require history.is_genuine(whole), is_rest_of(log, whole)
  claim history.is_rooted(log), history.whole(log) == whole
}

pub proof fn vote_is_kept(history: History, states: [Saved], early: Int, late: Int) {
  require history.is_chain(states), 0 <= early <= late < states.size
  decreases late
  claim is_vote_kept(states[early].term, states[early].vote, states[late].term, states[late].vote)

  if early < late { vote_is_kept(history, states, early, late - 1) }
}

pub proof fn one_vote_in_a_term(history: History, states: [Saved]) {
  require history.is_chain(states)
  claim every i in 0..states.size {
    every j in 0..states.size {
      states[i].term != states[j].term
        or states[i].vote is none
        or states[j].vote is none
        or states[i].vote == states[j].vote
    }
  } by {
    vote_is_kept(history, states, min(i, j), max(i, j))
  }
}

// A disk keeps some entries for as long as every leader that writes to it has them too.
proof fn entries_are_kept(
  history: History,
  states: [Saved],
  early: Int,
  late: Int,
  log: [Entry],
  count: Int,
  end: Int,
) {
  require history.is_valid(), history.is_chain(states), 0 <= early <= late < states.size
  require agree(history.whole_on(states[early]), log, count)
  require history.is_held_by_leaders(log, count, states[early].term, end)
  require states[late].term <= end, is_untouched(states, late, end)
  decreases late
  claim agree(history.whole_on(states[late]), log, count)

  if early < late {
    vote_is_kept(history, states, early, late)
    entries_are_kept(history, states, early, late - 1, log, count, end)
    prove history.may_follow(states[late - 1], states[late])
    if states[late].term == end {
      was = history.whole_on(states[late - 1])
      saved_log_is_genuine(history, states, late - 1)
      saved_log_is_genuine(history, states, late)
      logs_match(history, was, history.whole_on(states[late]), was.size)
    }
  }
}

proof fn stored_log_agrees(history: History, states: [Saved], at: Int, term: Int, index: Int) {
  require history.is_valid(), history.is_chain(states), 0 <= at < states.size
  require index >= 0, stores(states[at], term, index)
  claim agree(history.whole_on(states[at]), history.log_of(term), index)

  saved_log_is_genuine(history, states, at)
}

// A log that's as up to date as one which has a chosen entry has it too.
proof fn up_to_date_log_agrees(
  history: History,
  voter: [Entry],
  candidate: [Entry],
  term: Int,
  index: Int,
  end: Int,
) {
  require history.is_valid(), history.is_genuine(voter), history.is_genuine(candidate)
  require index >= 1,
    agree(voter, history.log_of(term), index),
    history.log_of(term)[index - 1].term == term
  require is_up_to_date(candidate, voter.size, term_of(voter, voter.size))
  require term_of(candidate, candidate.size) < end
  require history.is_held_by_leaders(history.log_of(term), index, term, end)
  claim agree(candidate, history.log_of(term), index)

  last = term_of(candidate, candidate.size)

  // The candidate's log is the start of some leader's.
  prove agree(candidate, history.log_of(last), candidate.size)

  // That leader had the entry.
  prove agree(history.log_of(last), history.log_of(term), index)
}

// Some copy both stored the chosen entry and voted for the later leader, and in that order.
proof fn next_leader_agrees(history: History, term: Int, index: Int, later: Int, reign: Reign) {
  require history.is_valid(), history.is_chosen(term, index), term < later
  require history.is_lawful(later, reign)
  require history.is_held_by_leaders(history.log_of(term), index, term, later)
  claim agree(reign.log, history.log_of(term), index)

  log = reign.log[..reign.start]

  // Any two majorities have a copy in common.
  counts_overlap(
    history.disks,
    states => has_stored(states, term, index),
    states => has_elected(states, later, reign.leader, log),
  )
  if history.disks.first_where(
    states => has_stored(states, term, index) and has_elected(states, later, reign.leader, log)
  ) is some(states) {
    prove every voted in 0..states.size {
      if is_vote(states[voted], later, reign.leader, log) and is_untouched(states, voted, later) {
        agree(log, history.log_of(term), index)
      }
    } by {
      if states.find_where(state => stores(state, term, index)) is some(stored) {
        if voted <= stored { vote_is_kept(history, states, voted, stored) }
        stored_log_agrees(history, states, stored, term, index)
        entries_are_kept(history, states, stored, voted, history.log_of(term), index, later)
        saved_log_is_genuine(history, states, voted)
        up_to_date_log_agrees(history, history.whole_on(states[voted]), log, term, index, later)
      }
    }
  }
}

// The paper's Leader Completeness property: every later leader has a chosen entry.
pub proof fn later_leaders_agree(history: History, term: Int, index: Int, end: Int) {
  require history.is_valid(), history.is_chosen(term, index)
  decreases end - term
  claim history.is_held_by_leaders(history.log_of(term), index, term, end)

  if end > term + 1 {
    later_leaders_agree(history, term, index, end - 1)
    if history.reigns.get(end - 1) is some(reign) {
      next_leader_agrees(history, term, index, end - 1, reign)
    }
  }
}

pub proof fn chosen_logs_agree(history: History, a: Int, a_index: Int, b: Int, b_index: Int) {
  require history.is_valid(), history.is_chosen(a, a_index), history.is_chosen(b, b_index)
  claim agree(history.log_of(a), history.log_of(b), min(a_index, b_index))

  later_leaders_agree(history, a, a_index, b + 1)
  later_leaders_agree(history, b, b_index, a + 1)
}

// A disk that helped to choose an entry never loses it.
pub proof fn chosen_entry_is_kept(history: History, states: [Saved], term: Int, index: Int) {
  require history.is_valid(), history.is_chain(states), history.is_chosen(term, index)
  require has_stored(states, term, index)
  claim states.size > 0
    and agree(history.whole_on(states[states.size - 1]), history.log_of(term), index)

  last = states.size - 1
  if states.find_where(state => stores(state, term, index)) is some(stored) {
    end = states[last].term + 1
    stored_log_agrees(history, states, stored, term, index)
    later_leaders_agree(history, term, index, end)
    prove every at in 0..states.size { states[at].term < end }

    entries_are_kept(history, states, stored, last, history.log_of(term), index, end)
  }
}
