// Where snapshots come from: each one that's saved, sent or restored is what some host gave.

import ../raft/log { Snapshot }
import ../raft/message { Message }
import ../raft/outbox { Instruction }
import ./machine { Compaction, Event, Machine, is_source_of }

// True if some host gave these bytes for this index.
pub spec fn is_given(given: [Compaction], snapshot: Snapshot) -> Bool {
  any compaction in given {
    compaction.index == snapshot.last.index and compaction.state == snapshot.state
  }
}

pub spec fn is_only_given_restored(given: [Compaction], restored: [Snapshot]) -> Bool {
  every snapshot in restored { is_given(given, snapshot) }
}

pub spec fn is_only_given_saved(given: [Compaction], machines: [Machine]) -> Bool {
  every machine in machines { saves_only_given(given, machine) }
}

pub spec fn saves_only_given(given: [Compaction], machine: Machine) -> Bool {
  every state in machine.states {
    if state.snapshot is some(snapshot) { is_given(given, snapshot) }
  }
}

pub spec fn is_only_given_sent(given: [Compaction], sent: [Message]) -> Bool {
  every message in sent {
    if message.body is :snapshot(snapshot) { is_given(given, snapshot) }
  }
}

pub spec fn are_traced(
  given: [Compaction],
  machines: [Machine],
  sent: [Message],
  restored: [Snapshot],
) -> Bool {
  opaque
  is_only_given_saved(given, machines)
    and is_only_given_sent(given, sent)
    and is_only_given_restored(given, restored)
}

pub spec fn given_by(event: Event) -> [Compaction] {
  if event is :compact(compaction) { [compaction] } else { [] }
}

proof fn snapshot_is_given(
  given: [Compaction],
  before: Machine,
  event: Event,
  after: Machine,
  sent: [Message],
) {
  spec snapshot = after.node.core.log.snapshot

  require saves_only_given(given, before), is_only_given_sent(given, sent)
  require if event is :receive(message) { sent.has(message) }
  require snapshot == before.node.core.log.snapshot or is_source_of(event, snapshot)

  claim snapshot.last.index == 0 or is_given(given + given_by(event), snapshot)
}

pub proof fn turn_is_traced(
  given: [Compaction],
  id: Int,
  machines: [Machine],
  event: Event,
  after: Machine,
  instructions: [Instruction],
  old_sent: [Message],
  old_restored: [Snapshot],
  sent: [Message],
  restored: [Snapshot],
) {
  spec snapshot = after.node.core.log.snapshot
  spec all = given + given_by(event)

  require are_traced(given, machines, old_sent, old_restored), 0 <= id < machines.size
  require if event is :receive(message) { old_sent.has(message) }
  require after.follows(machines[id])
  require snapshot == machines[id].node.core.log.snapshot or is_source_of(event, snapshot)
  require every instruction in instructions { after.may_give(instruction) }
  require every message in sent { old_sent.has(message) or instructions.has(:send(message)) }
  require every item in restored { old_restored.has(item) or instructions.has(:restore(item)) }

  claim are_traced(all, machines.with_item_at(id, after), sent, restored)

  snapshot_is_given(given, machines[id], event, after, old_sent)
}
