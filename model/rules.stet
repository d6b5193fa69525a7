// The rules that users rely on, and how they follow from a cluster's invariant.

import ../claims/positions { entry_at, log_in, size_of, snapshot_index_of }
import ../raft/config { NodeId }
import ../raft/core { Core }
import ../raft/log { Index, Term }
import ../raft/message { Message }
import ../raft/outbox { Committed }
import ../raft/storage
import ./growth { count_grows, is_decided, is_informed, is_justified, leader_has_settled }
import ./history { History, has_stored }
import ./history { chosen_entry_is_kept, chosen_logs_agree, one_vote_in_a_term }
import ./invariant { describes, explains }
import ./machine { Machine }
import ./whole { agree }

pub spec fn is_one_sequence(applied: [Committed]) -> Bool {
  every a in applied {
    every b in applied { a.index != b.index or a.entry == b.entry }
  }
}

// Whom the message shows that its sender voted for. A candidate votes for itself.
pub spec fn ballot(message: Message) -> NodeId? {
  match message.body {
    :request_vote(_) => message.from
    :vote(_) => message.to
    :append(_) | :snapshot(_) | :accepted(_) | :rejected(_) | :outdated => none
    :request_pre_vote(_) | :pre_vote(_) => none
  }
}

pub spec fn is_one_vote_each(sent: [Message]) -> Bool {
  every a in sent {
    every b in sent {
      a.from != b.from
        or a.term != b.term
        or ballot(a) is none
        or ballot(b) is none
        or ballot(a) == ballot(b)
    }
  }
}

pub spec fn is_saved_before_sent(machines: [Machine], sent: [Message]) -> Bool {
  every message in sent {
    message.body is :append(_) | :snapshot(_)
      or (message.from < machines.size and machines[message.from].has_saved(message))
  }
}

// True if the last state that the machine's host has confirmed has the entry, or a snapshot that
// stands for it.
pub spec fn is_on_disk(machine: Machine, committed: Committed) -> Bool {
  log = log_in(machine.states[machine.confirmed])
  if committed.index < snapshot_index_of(log) { return true }
  if committed.index == snapshot_index_of(log) {
    return log.snapshot.last.term == committed.entry.term
  }

  committed.index <= size_of(log) and entry_at(log, committed.index) == committed.entry
}

pub spec fn is_on_most_disks(machines: [Machine], applied: [Committed]) -> Bool {
  every committed in applied {
    2 * machines.count(machine => is_on_disk(machine, committed)) > machines.size
  }
}

pub spec fn is_no_leader_contradicted(machines: [Machine], sent: [Message]) -> Bool {
  every message in sent {
    every id, machine in machines {
      message.body is not :append(_) | :snapshot(_)
        or message.from == id
        or not machine.node.core.is_contradicted_by(message)
    }
  }
}

proof fn decided_entries_agree(history: History, a: Committed, b: Committed) {
  require history.is_valid(), is_decided(history, a), is_decided(history, b), a.index == b.index
  claim a.entry == b.entry

  // Both were chosen, and whichever leader came later had the earlier one's entry.
  prove every a_term: Term {
    every a_index: Index {
      every b_term: Term {
        every b_index: Index {
          if history.is_chosen(a_term, a_index) and history.is_chosen(b_term, b_index) {
            agree(history.log_of(a_term), history.log_of(b_term), min(a_index, b_index))
          }
        }
      }
    }
  } by {
    chosen_logs_agree(history, a_term, a_index, b_term, b_index)
  }
}

proof fn ballots_agree(history: History, a: Message, b: Message) {
  require history.is_valid(), is_justified(history, a), is_justified(history, b)
  require a.from == b.from, a.term == b.term, ballot(a) is not none, ballot(b) is not none
  claim ballot(a) == ballot(b)

  one_vote_in_a_term(history, history.disks[a.from])
}

proof fn chosen_is_on_most_disks(
  history: History,
  machines: [Machine],
  committed: Committed,
  term: Int,
  index: Int,
) {
  require history.is_valid(), history.disks.size == machines.size
  require every id, machine in machines { explains(history, id, machine) }
  require history.is_chosen(term, index), 1 <= committed.index <= index
  require history.log_of(term).get(committed.index - 1) == committed.entry
  claim 2 * machines.count(machine => is_on_disk(machine, committed)) > machines.size

  prove every id, states in history.disks {
    not has_stored(states, term, index) or is_on_disk(machines[id], committed)
  } by {
    chosen_entry_is_kept(history, states, term, index)
  }

  count_grows(
    history.disks,
    states => has_stored(states, term, index),
    machines,
    machine => is_on_disk(machine, committed),
  )
}

proof fn decided_is_on_most_disks(history: History, machines: [Machine], committed: Committed) {
  require history.is_valid(), history.disks.size == machines.size, is_decided(history, committed)
  require every id, machine in machines { explains(history, id, machine) }
  claim 2 * machines.count(machine => is_on_disk(machine, committed)) > machines.size

  prove every term: Term {
    every index: Index {
      if history.is_chosen(term, index)
          and 1 <= committed.index <= index
          and history.log_of(term).get(committed.index - 1) == committed.entry {
        2 * machines.count(machine => is_on_disk(machine, committed)) > machines.size
      }
    }
  } by {
    chosen_is_on_most_disks(history, machines, committed, term, index)
  }
}

proof fn leader_is_not_contradicted(history: History, core: Core, message: Message) {
  require history.is_valid(), is_informed(history, core), is_justified(history, message)
  require message.body is :append(_) | :snapshot(_), message.from != core.config.id
  claim not core.is_contradicted_by(message)

  if message.term >= core.term and history.reigns.get(message.term) is some(reign) {
    leader_has_settled(history, history.whole(core.log), core.commit, core.term, message.term)
  }
}

pub proof fn rules_follow(
  history: History,
  machines: [Machine],
  sent: [Message],
  applied: [Committed],
) {
  require describes(history, machines, sent, applied)
  claim is_one_sequence(applied), is_one_vote_each(sent), is_saved_before_sent(machines, sent)
  claim is_on_most_disks(machines, applied), is_no_leader_contradicted(machines, sent)

  // Only decided entries are applied.
  prove every a in applied {
    every b in applied { a.index != b.index or a.entry == b.entry }
  } by {
    decided_entries_agree(history, a, b)
  }

  prove every a in sent {
    every b in sent {
      a.from != b.from
        or a.term != b.term
        or ballot(a) is none
        or ballot(b) is none
        or ballot(a) == ballot(b)
    }
  } by {
    ballots_agree(history, a, b)
  }

  prove every committed in applied {
    2 * machines.count(machine => is_on_disk(machine, committed)) > machines.size
  } by {
    decided_is_on_most_disks(history, machines, committed)
  }

  prove every message in sent {
    every id, machine in machines {
      message.body is not :append(_) | :snapshot(_)
        or message.from == id
        or not machine.node.core.is_contradicted_by(message)
    }
  } by {
    leader_is_not_contradicted(history, machine.node.core, message)
  }
}
