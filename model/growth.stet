// What a copy or a message may rely on in a history, and why that stays true as the history grows.

import ../claims/positions { log_in, snapshot_index_of }
import ../raft/core { Core }
import ../raft/log { Entry, Index, Log, Term }
import ../raft/message { Message }
import ../raft/outbox { Committed }
import ../raft/storage { Saved }
import ./history { History, Reign, has_elected, has_stored, is_vote, later_leaders_agree }
import ./machine { backs }
import ./whole { agree, includes, is_piece_of, is_spared_from }

// True if the first `count` entries of `log` were chosen in `term` or before it.
pub spec fn is_settled(history: History, log: [Entry], count: Int, term: Int) -> Bool {
  opaque
  count == 0 or any chosen_in: Term {
    any index: Index {
      chosen_in <= term
        and count <= index
        and history.is_chosen(chosen_in, index)
        and agree(log, history.log_of(chosen_in), count)
    }
  }
}

pub spec fn is_decided(history: History, committed: Committed) -> Bool {
  opaque
  any term: Term {
    any index: Index {
      history.is_chosen(term, index)
        and 1 <= committed.index <= index
        and committed.index <= history.log_of(term).size
        and history.log_of(term)[committed.index - 1] == committed.entry
    }
  }
}

// An append or a snapshot comes from its term's leader, and any other message is true of its
// sender's disk.
pub spec fn is_justified(history: History, message: Message) -> Bool {
  opaque
  message.from < history.disks.size
    and if message.body is :append(append) {
      history.reigns.get(message.term) is some(reign)
        and reign.leader == message.from
        and is_piece_of(append, reign.log)
        and is_settled(history, reign.log, append.commit, message.term)
    } else if message.body is :snapshot(snapshot) {
      history.reigns.get(message.term) is some(reign)
        and reign.leader == message.from
        and snapshot.last.index >= 1
        and includes(reign.log, snapshot.last)
        and is_settled(history, reign.log, snapshot.last.index, message.term)
    } else {
      any state in history.disks[message.from] { backs(state, message) }
    }
}

// True if the state's snapshot stands only for settled entries.
pub spec fn drops_only_settled(history: History, state: Saved) -> Bool {
  opaque
  history.is_rooted(log_in(state))
    and is_settled(history, history.whole_on(state), snapshot_index_of(log_in(state)), state.term)
}

pub spec fn has_voted(states: [Saved], term: Int, candidate: Int, log: [Entry]) -> Bool {
  opaque
  any state in states { is_vote(state, term, candidate, log) }
}

// True if all that the copy believes about commits, votes, its leader and its followers is so.
pub spec fn is_informed(history: History, core: Core) -> Bool {
  opaque
  core.config.cluster_size == history.disks.size
    and history.is_rooted(core.log)
    and is_settled(history, history.whole(core.log), core.commit, core.term)
    and match core.role {
      :follower => if core.leader is some(leader) {
        history.reigns.get(core.term) is some(reign) and reign.leader == leader
      }
      :candidate => not (history.reigns.get(core.term) is some(reign)
          and reign.leader == core.config.id)
        and are_votes_real(history, core, history.whole(core.log))
      :leader => history.reigns.get(core.term) is some(reign)
        and reign.leader == core.config.id
        and reign.log == history.whole(core.log)
        and is_spared_from(core.log, reign.log)
        and is_progress_real(history, core, reign.start)
    }
}

pub spec fn are_votes_real(history: History, core: Core, log: [Entry]) -> Bool {
  every voter, is_granted in core.votes {
    not is_granted
      or (voter < history.disks.size
        and has_voted(history.disks[voter], core.term, core.config.id, log))
  }
}

// An acknowledgment of dropped entries can't be checked, and commits nothing.
pub spec fn is_progress_real(history: History, core: Core, start: Int) -> Bool {
  every peer, progress in core.progress {
    progress.matched <= start
      or progress.matched < snapshot_index_of(core.log)
      or (peer < history.disks.size
        and has_stored(history.disks[peer], core.term, progress.matched))
  }
}

pub spec fn is_start_of(early: [Saved], late: [Saved]) -> Bool {
  early.size <= late.size and every at, state in early { late[at] == state }
}

// Disks gain states, and the copy `actor` may begin a reign or add to its own. Nothing else
// changes.
pub spec fn grows(early: History, late: History, actor: Int) -> Bool {
  early.disks.size == late.disks.size
    and (every id, states in early.disks { is_start_of(states, late.disks[id]) })
    and every term: Term {
      is_continued(early.reigns.get(term), late.reigns.get(term), actor)
    }
}

pub spec fn is_continued(early: Reign?, late: Reign?, actor: Int) -> Bool {
  late == early
    or (late is some(after)
      and after.leader == actor
      and if early is some(before) {
        before.leader == actor
          and before.start == after.start
          and agree(before.log, after.log, before.log.size)
      })
}

pub proof fn count_grows<A: Exact, B: Exact>(xs: [A], f: fn(A) -> Bool, ys: [B], g: fn(B) -> Bool) {
  require xs.size == ys.size, every at, x in xs { not f(x) or g(ys[at]) }
  decreases xs.size
  claim xs.count(f) <= ys.count(g)

  if xs.size > 0 { count_grows(xs[..xs.size - 1], f, ys[..ys.size - 1], g) }
}

pub proof fn stays_genuine(early: History, late: History, actor: Int, log: [Entry]) {
  require grows(early, late, actor), early.is_genuine(log)
  claim late.is_genuine(log)
}

pub proof fn stays_whole(early: History, late: History, actor: Int, log: Log) {
  require grows(early, late, actor), early.is_rooted(log)
  claim late.is_rooted(log), late.whole(log) == early.whole(log)
}

pub proof fn stays_chain(early: History, late: History, actor: Int, states: [Saved]) {
  require grows(early, late, actor), early.is_chain(states)
  claim late.is_chain(states)

  prove every state in states {
    late.is_rooted(log_in(state)) and late.whole_on(state) == early.whole_on(state)
  }

  prove every at in 1..states.size { late.may_follow(states[at - 1], states[at]) } by {
    prove early.may_follow(states[at - 1], states[at])
  }
}

pub proof fn stays_elected(
  early: History,
  late: History,
  actor: Int,
  term: Int,
  candidate: Int,
  log: [Entry],
) {
  require grows(early, late, actor), early.is_elected(term, candidate, log)
  claim late.is_elected(term, candidate, log)

  count_grows(
    early.disks,
    states => has_elected(states, term, candidate, log),
    late.disks,
    states => has_elected(states, term, candidate, log),
  )
}

proof fn stays_lawful(early: History, late: History, actor: Int, term: Int, reign: Reign) {
  require grows(early, late, actor), early.is_lawful(term, reign)
  claim late.is_lawful(term, reign)

  stays_elected(early, late, actor, term, reign.leader, reign.log[..reign.start])
}

// Only what's new has to be checked.
pub proof fn stays_valid(early: History, late: History, actor: Int) {
  require grows(early, late, actor), early.is_valid()
  require every states in late.disks { early.is_chain(states) }
  require every term: Term {
    if late.reigns.get(term) is some(reign) {
      early.reigns.get(term) == reign or late.is_lawful(term, reign)
    }
  }

  claim late.is_valid()

  prove every states in late.disks { late.is_chain(states) } by {
    stays_chain(early, late, actor, states)
  }

  prove every term: Term {
    if late.reigns.get(term) is some(reign) { late.is_lawful(term, reign) }
  } by {
    if early.reigns.get(term) is some(kept) { stays_lawful(early, late, actor, term, kept) }
  }
}

proof fn stays_chosen(early: History, late: History, actor: Int, term: Int, index: Int) {
  require grows(early, late, actor), early.is_chosen(term, index)
  claim late.is_chosen(term, index)

  count_grows(
    early.disks,
    states => has_stored(states, term, index),
    late.disks,
    states => has_stored(states, term, index),
  )
}

// What's settled stays so.
pub proof fn stays_settled(
  early: History,
  late: History,
  actor: Int,
  log: [Entry],
  count: Int,
  term: Int,
) {
  require grows(early, late, actor), is_settled(early, log, count, term)
  claim is_settled(late, log, count, term)

  prove every chosen_in: Term {
    every index: Index {
      if early.is_chosen(chosen_in, index) and agree(log, early.log_of(chosen_in), count) {
        late.is_chosen(chosen_in, index) and agree(log, late.log_of(chosen_in), count)
      }
    }
  } by {
    stays_chosen(early, late, actor, chosen_in, index)
  }
}

pub proof fn shares_settled(
  history: History,
  log: [Entry],
  count: Int,
  term: Int,
  other: [Entry],
  shared: Int,
  later: Int,
) {
  require is_settled(history, log, count, term),
    agree(log, other, shared),
    shared <= count,
    term <= later
  claim is_settled(history, other, shared, later)
}

pub proof fn stays_justified(early: History, late: History, actor: Int, message: Message) {
  require grows(early, late, actor), is_justified(early, message)
  claim is_justified(late, message)

  if message.body is :append(append) {
    term = message.term
    stays_settled(early, late, actor, early.log_of(term), append.commit, term)
  }

  if message.body is :snapshot(snapshot) {
    term = message.term
    stays_settled(early, late, actor, early.log_of(term), snapshot.last.index, term)
  }
}

pub proof fn stays_informed(early: History, late: History, actor: Int, core: Core) {
  require grows(early, late, actor), is_informed(early, core), core.config.id != actor
  claim is_informed(late, core)

  stays_settled(early, late, actor, early.whole(core.log), core.commit, core.term)
}

pub proof fn stays_dropped(early: History, late: History, actor: Int, state: Saved) {
  require grows(early, late, actor), drops_only_settled(early, state)
  claim drops_only_settled(late, state)

  stays_settled(
    early,
    late,
    actor,
    early.whole_on(state),
    snapshot_index_of(log_in(state)),
    state.term,
  )
}

pub proof fn leader_has_settled(history: History, log: [Entry], count: Int, term: Int, later: Int) {
  require history.is_valid(), is_settled(history, log, count, term), term <= later
  require history.log_of(later).size > 0
  claim agree(log, history.log_of(later), count)

  prove every chosen_in: Term {
    every index: Index {
      if chosen_in <= later and history.is_chosen(chosen_in, index) {
        agree(history.log_of(later), history.log_of(chosen_in), index)
      }
    }
  } by {
    later_leaders_agree(history, chosen_in, index, later + 1)
  }
}
