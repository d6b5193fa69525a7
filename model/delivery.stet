// Why a copy never refuses a message that another has sent it, or the state on its own disk.

import ../claims/messages { has_valid_term, keeps_sending_rules }
import ../claims/node { accepts }
import ../raft/core { Core }
import ../raft/message { Message }
import ../raft/outbox { Committed, Instruction }
import ./growth { is_informed, is_justified, leader_has_settled }
import ./history { History, leader_log_is_genuine, saved_log_is_genuine }
import ./invariant { describes, is_recorded }
import ./machine { Event, Machine, backs, message_in }
import ./rules { is_no_leader_contradicted }
import ./turn { is_reign_logged }
import ./whole { includes }

pub spec fn is_every_message_accepted(machines: [Machine], sent: [Message]) -> Bool {
  every message in sent {
    message.to < machines.size and accepts(machines[message.to].node, message)
  }
}

// An acknowledgment to another copy is of a position that the leader of its term has.
spec fn is_deliverable(history: History, cluster_size: Int, message: Message) -> Bool {
  has_valid_term(message)
    and message.to < cluster_size
    and if message.to != message.from and message.body is :accepted(position) {
      includes(history.log_of(message.term), position)
    }
}

pub spec fn are_deliverable(history: History, machines: [Machine], sent: [Message]) -> Bool {
  opaque
  (every message in sent {
    message.to != message.from and is_deliverable(history, machines.size, message)
  })
    and every machine in machines {
      every held in machine.node.outbox.held.items() {
        is_deliverable(history, machines.size, held.message)
      }
    }
}

proof fn leader_has_snapshot(history: History, core: Core) {
  require history.is_valid(), is_informed(history, core), history.log_of(core.term).size > 0
  claim includes(history.log_of(core.term), core.log.snapshot.last)

  leader_has_settled(history, history.whole(core.log), core.commit, core.term, core.term)
}

pub proof fn turn_is_deliverable(
  history: History,
  next: History,
  id: Int,
  machines: [Machine],
  event: Event,
  after: Machine,
  instructions: [Instruction],
  old_sent: [Message],
  old_applied: [Committed],
  sent: [Message],
  applied: [Committed],
) {
  require describes(history, machines, old_sent, old_applied), 0 <= id < machines.size
  require are_deliverable(history, machines, old_sent)
  require if event is :receive(message) { old_sent.has(message) }
  require describes(next, machines.with_item_at(id, after), sent, applied)
  require after.node.core.config.cluster_size == machines.size
  require is_reign_logged(history, next, machines[id].node.core, after.node.core)
  require after.has_spoken(machines[id], event, instructions)
  require is_recorded(instructions, old_sent, old_applied, sent, applied)
  claim are_deliverable(next, machines.with_item_at(id, after), sent)

  prove every message: Message {
    if is_deliverable(history, machines.size, message) {
      is_deliverable(next, machines.size, message)
    }
  }

  core = after.node.core
  prove every message: Message {
    if keeps_sending_rules(core, message_in(event), message) {
      is_deliverable(next, machines.size, message)
    }
  } by {
    if event is :receive(heard) {
      if next.log_of(core.term).size > 0 { leader_has_snapshot(next, core) }
    }
  }
}

// Terms start at 1, never fall along a log that leaders wrote, and never pass that of its holder.
proof fn message_is_well_formed(history: History, message: Message) {
  require history.is_valid(), is_justified(history, message), has_valid_term(message)
  claim message.is_well_formed()

  leader_log_is_genuine(history, message.term)
  states = history.disks[message.from]
  if message.body is not :append(_) | :snapshot(_)
      and states.find_where(state => backs(state, message)) is some(at) {
    saved_log_is_genuine(history, states, at)
  }
}

pub proof fn messages_are_accepted(
  history: History,
  machines: [Machine],
  sent: [Message],
  applied: [Committed],
) {
  require describes(history, machines, sent, applied), are_deliverable(history, machines, sent)
  require is_no_leader_contradicted(machines, sent)
  claim is_every_message_accepted(machines, sent)

  prove every message in sent { message.is_well_formed() } by {
    message_is_well_formed(history, message)
  }
}

pub proof fn saved_state_is_well_formed(
  history: History,
  id: Int,
  machines: [Machine],
  sent: [Message],
  applied: [Committed],
  number: Int,
) {
  require describes(history, machines, sent, applied), 0 <= id < machines.size
  require 0 <= number < machines[id].states.size
  claim machines[id].states[number].is_well_formed(machines[id].node.core.config)

  states = machines[id].states
  saved_log_is_genuine(history, states, number)
}
