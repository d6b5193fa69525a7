// What a copy holds back while it waits for its disk.

import ../raft/outbox { Held, Outbox }

// True if the outbox holds this message, or another that will do for it.
pub spec fn has_cover(outbox: Outbox, held: Held) -> Bool {
  any kept in outbox.held.items() { kept.covers(held) }
}

// A save has one slot for each copy that a message could be for, and each value of `Body.kind`.
const most_copies = 5
const message_kinds = 8
const slots_per_save = most_copies * message_kinds

// What a copy holds back grows only with the saves that it's waiting for, however long it waits.
pub proof fn holding_is_bounded(outbox: Outbox) {
  claim outbox.held.size <= slots_per_save * (outbox.issued - outbox.confirmed)

  // This numbers the slots of the unconfirmed saves, and no two held messages share one.
  proof pigeonhole_in_range(
    outbox.held.items(),
    held => slots_per_save * held.save + message_kinds * held.message.to + held.message.body.kind(),
    slots_per_save * (outbox.confirmed + 1),
    slots_per_save * (outbox.issued + 1),
  )
}
