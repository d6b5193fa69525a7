// Turns decisions into the host's instructions, and holds messages back until the state behind them
// is on disk.

import ../claims/holding { has_cover }
import ../claims/instructions {
  applied_indexes, applies_in_order, count_saves, is_committed_in, is_needed, is_released,
  saves_changes, waits_for_disk,
}
import ../claims/messages { are_truthful }
import ../claims/steps { is_kept }
import ./config { NodeId }
import ./core { Core, Decision }
import ./log { Entry, Index, Log, Snapshot, Term }
import ./message { Message }
import ./storage { Save, Saved }

// Something for the host to do. Start a list of them in order.
pub type Instruction =
  // Write this, and call `confirm` with its number once it would survive a power cut. Later
  // instructions and calls needn't wait for that.
  | save(Save)
  // Try to deliver this to the copy that it names.
  | send(Message)
  // Apply this entry's command, if it has one. It's settled, and comes next in the log.
  | apply(Committed)
  // Replace your state with this snapshot's, since the entries that you need next have been
  // dropped. Applying goes on from the position after it.
  | restore(Snapshot)

pub data Committed { index: Index, entry: Entry }

// A message that's waiting for the save with this number.
pub data Held { save: Size, message: Message }

// A save keeps only one message of each kind waiting for each copy.
fn Held.shares_slot(self, other: Held) -> Bool {
  @save == other.save
    and @message.to == other.message.to
    and @message.body.kind() == other.message.body.kind()
}

// True if sending this will do for `other`, since it acknowledges no less.
pub fn Held.covers(self, other: Held) -> Bool {
  @shares_slot(other)
    and not (@message.body is :accepted(end)
      and other.message.body is :accepted(other_end)
      and end.index < other_end.index)
}

pub type Outbox {
  // The numbers of the last save that was asked for, and the last that was confirmed.
  pub readonly issued: Size,
  pub readonly confirmed: Size,
  // The term, the vote and the snapshot's index, as of the last save that was asked for.
  pub readonly term: Term,
  pub readonly vote: NodeId?,
  pub readonly snapshot_index: Index,
  // The last index that the host has applied, or been told to. After a restart it may be ahead of
  // the log, since a majority can commit an entry before this copy has saved it.
  pub readonly applied: Index,
  // The oldest is first.
  pub readonly held: Deque<Held> = Deque(),
}
  claim @confirmed <= @issued
  claim every held in @held.items() { @confirmed < held.save <= @issued }
  claim every late, held in @held.items() {
    every early in 0..late {
      @held.items()[early].save <= held.save and not @held.items()[early].shares_slot(held)
    }
  }

pub fn Outbox.new(saved: Saved, applied: Index) -> Outbox {
  Outbox {
    issued: saved.number,
    confirmed: saved.number,
    term: saved.term,
    vote: saved.vote,
    snapshot_index: saved.snapshot?.last.index else 0,
    applied,
  }
}

// Returns the instructions that carry out a decision which `core` has just made.
pub fn Outbox.carry_out(edit self, core: Core, take decision: Decision) -> List<Instruction> {
  proved require core.log.snapshot_index() <= decision.keep <= core.log.end(),
    are_truthful(core, decision.messages)
  claim @confirmed == old @confirmed
  claim every old_log: Log {
    if old_log.snapshot_index() == old @snapshot_index
        and is_kept(old_log, core.log, decision.keep) {
      saves_changes(old_log, old self, core, self, result)
    }
  }

  claim waits_for_disk(old self, core, self, result)
  claim applies_in_order(old self, core, self, result)

  // A save is asked for only if something has changed.
  claim (@issued == old @issued)
    == (core.term == old @term
      and core.vote == old @vote
      and core.log.snapshot_index() == old @snapshot_index
      and decision.keep == core.log.end())

  // Nothing that has to wait is dropped, except for another message that will do for it.
  claim every held in (old @held).items() { has_cover(self, held) }
  claim every message in decision.messages {
    message.body.is_from_leader()
      or @confirmed == @issued
      or has_cover(self, Held { save: @issued, message })
  }

  // Only the decision's messages are sent or held, and those that need this save are held.
  claim every held in @held.items() {
    (old @held).items().has(held) or (held.save == @issued and decision.messages.has(held.message))
  }

  claim every instruction in result {
    if instruction is :send(message) {
      decision.messages.has(message)
        and (message.body.is_from_leader()
          or (core.term == old @term and decision.keep == core.log.end()))
    }
  }

  var instructions = List<Instruction>()
  @save_changes(core, decision.keep, edit instructions)
  @send_or_hold(take decision.messages, edit instructions)
  @apply_committed(core, edit instructions)
  instructions
}

fn Outbox.save_changes(edit self, core: Core, keep: Index, edit instructions: List<Instruction>) {
  proved require core.log.snapshot_index() <= keep <= core.log.end()

  has_compacted = core.log.snapshot_index() != @snapshot_index
  if core.term == @term and core.vote == @vote and keep == core.log.end() and not has_compacted {
    return
  }

  @issued += 1
  @term = core.term
  @vote = core.vote
  @snapshot_index = core.log.snapshot_index()
  snapshot: Snapshot? = if has_compacted { core.log.snapshot } else { none }
  entries = copy core.log.between(keep, core.log.end())
  instructions.push(:save(Save {
    number: @issued,
    owner: core.config.identity(),
    term: @term,
    vote: @vote,
    keep,
    entries,
    snapshot,
  }))
}

fn Outbox.send_or_hold(
  edit self,
  take messages: List<Message>,
  edit instructions: List<Instruction>,
) {
  claim count_saves(instructions) == count_saves(old instructions)
  claim applied_indexes(instructions) == applied_indexes(old instructions)
  claim every instruction in instructions {
    (old instructions).has(instruction)
      or (instruction is :send(message)
        and messages.has(message)
        and (message.body.is_from_leader() or @confirmed == @issued))
  }

  claim every held in @held.items() {
    (old @held).items().has(held)
      or (held.save == @issued
        and messages.has(held.message)
        and not held.message.body.is_from_leader())
  }

  claim every held in (old @held).items() { has_cover(self, held) }
  claim every message in messages {
    message.body.is_from_leader()
      or @confirmed == @issued
      or has_cover(self, Held { save: @issued, message })
  }

  for message in take messages {
    // A leader doesn't wait to send entries, so all the copies can write at once.
    if @confirmed < @issued and not message.body.is_from_leader() {
      @hold(Held { save: @issued, message })
    } else {
      instructions.push(:send(message))
    }
  }
}

fn Outbox.hold(edit self, take latest: Held) {
  proved require @confirmed < latest.save and latest.save == @issued
  claim has_cover(self, latest), every held in (old @held).items() { has_cover(self, held) }
  claim every held in @held.items() { (old @held).items().has(held) or held == latest }

  for at in reverse 0..@held.size {
    if @held[at].save < latest.save { break }
    if latest.shares_slot(@held[at]) {
      if latest.covers(@held[at]) { @held.set(at, latest) }
      return
    }
  }

  @held.push_back(latest)
}

fn Outbox.apply_committed(edit self, core: Core, edit instructions: List<Instruction>) {
  claim @applied == max(old @applied, core.commit)
  claim count_saves(instructions) == count_saves(old instructions)
  claim applied_indexes(instructions)
    == applied_indexes(old instructions)
      + range_list(max(old @applied + 1, core.log.snapshot_index()), @applied + 1)
  claim every instruction in instructions {
    (old instructions).has(instruction)
      or (instruction is :apply(committed) and is_committed_in(core, committed))
      or (instruction is :restore(snapshot) and is_needed(old self, core, snapshot))
  }

  if @applied < core.log.snapshot_index() {
    instructions.push(:restore(core.log.snapshot))
    @applied = core.log.snapshot_index()
  }

  while @applied < core.commit {
    entry = core.log.entry(@applied + 1)
    instructions.push(:apply(Committed { index: @applied + 1, entry }))
    @applied += 1
  }
}

// Adds instructions to send what was waiting for the saves up to `number`. Returns the last such
// message that the copy addressed to itself, which supersedes its earlier ones.
pub fn Outbox.release(edit self, number: Size, edit instructions: List<Instruction>) -> Message? {
  proved require number <= @issued
  claim @confirmed == max(old @confirmed, number)
  claim applied_indexes(instructions) == applied_indexes(old instructions)
  claim every held in @held.items() { (old @held).items().has(held) }
  claim every held in (old @held).items() { held.save <= @confirmed or @held.items().has(held) }
  claim every instruction in instructions {
    (old instructions).has(instruction)
      or (instruction is :send(message)
        and message.to != message.from
        and is_released(old self, @confirmed, message))
  }

  claim if result is some(own) {
    own.to == own.from and is_released(old self, @confirmed, own)
  }

  // The copy hears the latest of its own messages that have been saved.
  claim every held in (old @held).items() {
    if held.save <= @confirmed and held.message.to == held.message.from {
      any last in (old @held).items() {
        held.save <= last.save <= @confirmed and result == last.message
      }
    }
  }

  @confirmed = max(@confirmed, number)

  var own: Message? = none
  while not @held.is_empty() and @held[0].save <= @confirmed {
    held = @held.pop_front() else never
    if held.message.to == held.message.from {
      own = take held.message
    } else {
      instructions.push(:send(take held.message))
    }
  }

  own
}
