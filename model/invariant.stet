// The invariant of a whole cluster, and why each event keeps it.

import ../claims/positions { snapshot_index_of }
import ../claims/steps { is_step, is_vote_kept }
import ../raft/message { Message }
import ../raft/outbox { Committed, Instruction }
import ../raft/storage { Saved }
import ./growth { drops_only_settled, grows, is_decided, is_informed, is_justified, is_start_of }
import ./growth {
  shares_settled, stays_chain, stays_dropped, stays_informed, stays_justified, stays_valid,
}
import ./history { History }
import ./history { saved_log_is_genuine, vote_is_kept }
import ./machine { Event, Machine }
import ./turn { after_step, is_reign_logged, turn_is_lawful }

pub spec fn explains(history: History, id: Int, machine: Machine) -> Bool {
  0 <= id < history.disks.size
    and machine.node.core.config.id == id
    and history.disks[id].size == machine.confirmed + 1
    and is_start_of(history.disks[id], machine.states)
    and history.is_chain(machine.states)
    and (every state in machine.states { drops_only_settled(history, state) })
    and is_informed(history, machine.node.core)
}

pub spec fn describes(
  history: History,
  machines: [Machine],
  sent: [Message],
  applied: [Committed],
) -> Bool {
  opaque
  history.is_valid()
    and history.disks.size == machines.size
    and (every id, machine in machines { explains(history, id, machine) })
    and (every message in sent { is_justified(history, message) })
    and every committed in applied { is_decided(history, committed) }
}

pub spec fn first_history(machines: [Machine]) -> History {
  History { disks: machines.map(machine => machine.states), reigns: SpecMap() }
}

// The history once the saves that `machine` has confirmed are on its disk.
pub spec fn with_disk(history: History, id: Int, machine: Machine) -> History {
  if not 0 <= id < history.disks.size { return history }
  History { ..history, disks: history.disks.with_item_at(id, machine.states[..=machine.confirmed]) }
}

pub spec fn after_turn(history: History, id: Int, before: Machine, after: Machine) -> History {
  after_step(with_disk(history, id, after), before.node.core, after.node.core)
}

pub proof fn start_is_described(machines: [Machine]) {
  require every id, machine in machines {
    config = machine.node.core.config
    machine.states == [Saved {}]
      and machine.is_fresh(config)
      and config.id == id
      and config.cluster_size == machines.size
  }

  claim describes(first_history(machines), machines, [], [])
}

// One machine changes, and the rest of the cluster is carried along.
proof fn rest_is_described(
  early: History,
  late: History,
  id: Int,
  machines: [Machine],
  changed: Machine,
  sent: [Message],
  applied: [Committed],
) {
  require describes(early, machines, sent, applied), grows(early, late, id), late.is_valid()
  require explains(late, id, changed), id < machines.size
  require every other in 0..machines.size { other == id or late.disks[other] == early.disks[other] }
  claim describes(late, machines.with_item_at(id, changed), sent, applied)

  prove every other, machine in machines { other == id or explains(late, other, machine) } by {
    stays_chain(early, late, id, machine.states)
    stays_informed(early, late, id, machine.node.core)
    prove every state in machine.states { drops_only_settled(late, state) } by {
      stays_dropped(early, late, id, state)
    }
  }

  prove every message in sent { is_justified(late, message) } by {
    stays_justified(early, late, id, message)
  }

  prove every committed in applied { is_decided(late, committed) }
}

// Confirming saves, or finding them on disk after a power cut, begins no reign. No copy has id -1.
proof fn disk_may_grow(history: History, id: Int, before: Machine, after: Machine, next: History) {
  require history.is_valid(), explains(history, id, before), next == with_disk(history, id, after)
  require before.confirmed <= after.confirmed < before.states.size
  require every number in 0..=after.confirmed { after.states[number] == before.states[number] }
  claim grows(history, next, -1), grows(history, next, id), next.is_valid()
  claim next.is_chain(before.states), is_informed(next, before.node.core)
  claim every state in before.states { drops_only_settled(next, state) } by {
    stays_dropped(history, next, -1, state)
  }

  stays_valid(history, next, -1)
  stays_informed(history, next, -1, before.node.core)
}

pub proof fn restart_is_described(
  history: History,
  id: Int,
  machines: [Machine],
  after: Machine,
  sent: [Message],
  applied: [Committed],
) {
  require describes(history, machines, sent, applied), 0 <= id < machines.size
  require after.node.core.config.id == id, after.node.core.config.cluster_size == machines.size
  require after.is_fresh(after.node.core.config), after.confirmed >= machines[id].confirmed
  require is_start_of(after.states, machines[id].states)
  claim describes(with_disk(history, id, after), machines.with_item_at(id, after), sent, applied)

  before = machines[id]
  next = with_disk(history, id, after)
  disk_may_grow(history, id, before, after, next)
  prove drops_only_settled(next, after.states[after.confirmed])
  rest_is_described(history, next, id, machines, after, sent, applied)
}

// A turn's save, if it has one, is of the copy's new state.
proof fn states_are_explained(history: History, before: Machine, after: Machine) {
  spec core = after.node.core

  require after.follows(before), is_informed(history, core), history.is_chain(before.states)
  require every state in before.states { drops_only_settled(history, state) }
  require is_vote_kept(before.node.core.term, before.node.core.vote, core.term, core.vote)
  require history.is_log_change(
    history.whole(before.node.core.log),
    history.whole(core.log),
    core.term,
  )

  claim history.is_chain(after.states),
    every state in after.states { drops_only_settled(history, state) }

  whole = history.whole(core.log)
  shares_settled(
    history,
    whole,
    core.commit,
    core.term,
    whole,
    snapshot_index_of(core.log),
    core.term,
  )
}

// True if the history goes on describing the cluster once the machine `id` has become `after`.
pub spec fn is_turn_described(
  history: History,
  id: Int,
  machines: [Machine],
  after: Machine,
  sent: [Message],
  applied: [Committed],
) -> Bool {
  before = machines.get(id) else return false
  next = after_turn(history, id, before, after)
  describes(next, machines.with_item_at(id, after), sent, applied)
    and is_reign_logged(history, next, before.node.core, after.node.core)
}

proof fn step_is_described(
  history: History,
  id: Int,
  machines: [Machine],
  event: Event,
  heard: Message?,
  after: Machine,
  sent: [Message],
  applied: [Committed],
) {
  require describes(history, machines, sent, applied), 0 <= id < machines.size
  require after.follows(machines[id]), after.may_hear(event, heard)
  require is_step(machines[id].node.core, heard, after.node.core)
  require if event is :receive(message) { sent.has(message) }
  claim is_turn_described(history, id, machines, after, sent, applied)

  before = machines[id]
  last = before.states.size - 1
  middle = with_disk(history, id, after)
  next = after_turn(history, id, before, after)
  disk_may_grow(history, id, before, after, middle)
  saved_log_is_genuine(middle, before.states, last)
  prove every number, state in middle.disks[id] { state.term <= before.node.core.term } by {
    vote_is_kept(middle, before.states, number, last)
  }

  if heard is some(message) {
    if event == :receive(message) { stays_justified(history, middle, id, message) }
  }

  turn_is_lawful(middle, before.node.core, heard, after.node.core, next)
  stays_chain(middle, next, id, before.states)
  prove every state in before.states { drops_only_settled(next, state) } by {
    stays_dropped(middle, next, id, state)
  }

  states_are_explained(next, before, after)
  rest_is_described(history, next, id, machines, after, sent, applied)
}

// True if `sent` and `applied` hold only what they did before, and what's in the instructions.
pub spec fn is_recorded(
  instructions: [Instruction],
  old_sent: [Message],
  old_applied: [Committed],
  sent: [Message],
  applied: [Committed],
) -> Bool {
  (every message in sent { old_sent.has(message) or instructions.has(:send(message)) })
    and every committed in applied {
      old_applied.has(committed) or instructions.has(:apply(committed))
    }
}

pub proof fn turn_is_described(
  history: History,
  id: Int,
  machines: [Machine],
  event: Event,
  after: Machine,
  sent: [Message],
  applied: [Committed],
) {
  require describes(history, machines, sent, applied), 0 <= id < machines.size
  require after.follows(machines[id])
  require any heard: Message? {
    after.may_hear(event, heard) and is_step(machines[id].node.core, heard, after.node.core)
  }

  require if event is :receive(message) { sent.has(message) }
  claim is_turn_described(history, id, machines, after, sent, applied)

  prove every heard: Message? {
    if after.may_hear(event, heard) and is_step(machines[id].node.core, heard, after.node.core) {
      is_turn_described(history, id, machines, after, sent, applied)
    }
  } by {
    step_is_described(history, id, machines, event, heard, after, sent, applied)
  }
}

pub proof fn instructions_are_described(
  history: History,
  id: Int,
  machines: [Machine],
  instructions: [Instruction],
  old_sent: [Message],
  old_applied: [Committed],
  sent: [Message],
  applied: [Committed],
) {
  require describes(history, machines, old_sent, old_applied), 0 <= id < machines.size
  require every instruction in instructions { machines[id].may_give(instruction) }
  require is_recorded(instructions, old_sent, old_applied, sent, applied)
  claim describes(history, machines, sent, applied)
}
