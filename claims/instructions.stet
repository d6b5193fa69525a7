// What the instructions of one call are proved to be, given the copy before and after it.

import ../raft/core { Core }
import ../raft/log { Log, Snapshot }
import ../raft/message { Message }
import ../raft/outbox { Committed, Instruction, Outbox }
import ../raft/storage { Save }
import ./messages { is_truthful, keeps_sending_rules }
import ./positions { entries_of, entry_at, is_same, keeps, snapshot_index_of }

pub spec fn count_saves(instructions: [Instruction]) -> Int {
  instructions.count(instruction => instruction is :save(_))
}

// Where the host has got to after each instruction that changes its state.
pub spec fn applied_indexes(instructions: [Instruction]) -> [Int] {
  instructions.filter_map(instruction => match instruction {
    :apply(committed) => some(Int(committed.index))
    :restore(snapshot) => some(Int(snapshot.last.index))
    :save(_) | :send(_) => none
  })
}

// Any change to the term, the vote, the snapshot or the entries is in one save, which has the next
// number and says whose it is.
pub spec fn saves_changes(
  old_log: Log,
  before: Outbox,
  core: Core,
  after: Outbox,
  instructions: [Instruction],
) -> Bool {
  count_saves(instructions) == after.issued - before.issued
    and after.term == core.term
    and after.vote == core.vote
    and after.snapshot_index == snapshot_index_of(core.log)
    and (after.issued == before.issued + 1
      or (after.issued == before.issued
        and core.term == before.term
        and core.vote == before.vote
        and is_same(old_log, core.log)))
    and every instruction in instructions {
      if instruction is :save(save) {
        save.number == after.issued
          and save.owner.id == core.config.id
          and save.owner.cluster_size == core.config.cluster_size
          and save.term == core.term
          and save.vote == core.vote
          and is_saved_as(old_log, save, core.log)
      }
    }
}

// True if a disk that had the log `before` has `after` once the save is written.
pub spec fn is_saved_as(before: Log, save: Save, after: Log) -> Bool {
  after.snapshot == (save.snapshot else before.snapshot)
    and (save.snapshot is none or snapshot_index_of(before) < snapshot_index_of(after))
    and snapshot_index_of(after) <= save.keep
    and keeps(before, after, save.keep)
    and entries_of(after)[save.keep - snapshot_index_of(after)..] == save.entries
}

// A message is sent if the save that it was held for is confirmed, or if it's true of the copy now
// and needs no save. A message that's newly held is true of the latest save.
pub spec fn waits_for_disk(
  before: Outbox,
  core: Core,
  after: Outbox,
  instructions: [Instruction],
) -> Bool {
  are_held_for_latest(before, core, after) and every instruction in instructions {
    if instruction is :send(message) {
      is_released(before, after.confirmed, message)
        or (is_truthful(core, message)
          and (message.body is :append(_) | :snapshot(_) or after.confirmed == after.issued))
    }
  }
}

pub spec fn is_released(outbox: Outbox, confirmed: Int, message: Message) -> Bool {
  any held in outbox.held.items() { held.save <= confirmed and held.message == message }
}

pub spec fn are_held_for_latest(before: Outbox, core: Core, after: Outbox) -> Bool {
  every held in after.held.items() {
    before.held.items().has(held)
      or (held.save == after.issued
        and is_truthful(core, held.message)
        and held.message.body is not :append(_) | :snapshot(_))
  }
}

// Whatever is newly held or sent keeps the sending rules, and the host is never given a message to
// the copy itself.
pub spec fn outbox_keeps_sending_rules(
  before: Outbox,
  heard: Message?,
  core: Core,
  after: Outbox,
  instructions: [Instruction],
) -> Bool {
  (every held in after.held.items() {
    before.held.items().has(held) or keeps_sending_rules(core, heard, held.message)
  })
    and every instruction in instructions {
      if instruction is :send(message) {
        message.to != message.from
          and (is_released(before, after.confirmed, message)
            or keeps_sending_rules(core, heard, message))
      }
    }
}

// Each committed entry that hasn't been applied yet is applied once, in order. If the first of them
// have been dropped, one restore comes first and stands for those.
pub spec fn applies_in_order(
  before: Outbox,
  core: Core,
  after: Outbox,
  instructions: [Instruction],
) -> Bool {
  after.applied == max(before.applied, core.commit)
    and applied_indexes(instructions)
      == range_list(max(before.applied + 1, snapshot_index_of(core.log)), after.applied + 1)
    and every instruction in instructions {
      match instruction {
        :apply(committed) => is_committed_in(core, committed)
        :restore(snapshot) => is_needed(before, core, snapshot)
        :save(_) | :send(_) => true
      }
    }
}

pub spec fn is_committed_in(core: Core, committed: Committed) -> Bool {
  snapshot_index_of(core.log) < committed.index <= core.commit
    and entry_at(core.log, committed.index) == committed.entry
}

// True if this is the copy's snapshot, and the next position that the host needs has been dropped.
pub spec fn is_needed(outbox: Outbox, core: Core, snapshot: Snapshot) -> Bool {
  snapshot == core.log.snapshot and outbox.applied < snapshot.last.index
}
