// A real node, with a host that does what the library asks of it, and a disk that may lose whatever
// hasn't been confirmed.

import ../claims/instructions {
  count_saves, is_committed_in, is_saved_as, outbox_keeps_sending_rules,
}
import ../claims/messages { is_backed, is_truthful }
import ../claims/node { accepts }
import ../claims/positions { entry_at, is_same, log_in, size_of, snapshot_index_of }
import ../claims/steps { adds_no_command, is_step }
import ../raft/config { Config }
import ../raft/core { Core }
import ../raft/log { Entry, Index, Snapshot, Term }
import ../raft/message { Message }
import ../raft/outbox { Instruction }
import ../raft/storage { Save, Saved }
import ../raftcore { Node, Proposal }

pub type Event =
  | tick(u32)
  | receive(Message)
  | propose(List<List<u8>>)
  | confirm(Size)
  | compact(Compaction)

// What a host gives to `compact`.
pub data Compaction { index: Index, state: List<u8> }

// A command that `propose` took, with the index and the term that it reported.
pub data Receipt { index: Index, term: Term, command: List<u8> }

// What a host gets back from a call.
pub data Reply { instructions: List<Instruction>, receipts: List<Receipt> = [] }

pub type Machine {
  pub readonly node: Node,
  // `states[n]` is what the disk holds once save n has reached it.
  pub readonly states: List<Saved>,
  // The last save that the host has confirmed. A power cut may lose those after it.
  pub readonly confirmed: Size,
}
  claim @states.size == @node.outbox.issued + 1, @confirmed == @node.outbox.confirmed
  claim every number, state in @states { state.number == number }
  claim every number, state in @states {
    state.owner == if number == 0 { none } else { some(@node.core.config.identity()) }
  }
  claim every state in @states {
    if state.vote is some(candidate) { candidate < @node.core.config.cluster_size }
  }
  claim every state in @states {
    if state.snapshot is some(snapshot) { snapshot.last.index >= 1 }
  }
  // The saves add up to the node's own state.
  claim @states.size > 0 and is_state_of(@states[@states.size - 1], @node.core)
  claim every held in @node.outbox.held.items() {
    held.save < @states.size and backs(@states[held.save], held.message)
  }

pub spec fn is_state_of(state: Saved, core: Core) -> Bool {
  state.term == core.term and state.vote == core.vote and is_same(log_in(state), core.log)
}

pub spec fn backs(state: Saved, message: Message) -> Bool {
  is_backed(message, state.term, state.vote, log_in(state))
}

// True if the message is this machine's, and the host has confirmed a save that makes it true.
pub spec fn Machine.has_saved(self, message: Message) -> Bool {
  message.from == @node.core.config.id
    and message.body is not :append(_) | :snapshot(_)
    and any number in 0..=@confirmed { number < @states.size and backs(@states[number], message) }
}

// A machine hears what the host gives it, and its own messages once they're saved.
pub spec fn Machine.may_hear(self, event: Event, heard: Message?) -> Bool {
  if heard is some(message) {
    message.to == @node.core.config.id and (event == :receive(message) or @has_saved(message))
  }
}

pub spec fn Machine.may_give(self, instruction: Instruction) -> Bool {
  core = @node.core
  match instruction {
    :save(_) => true
    :restore(snapshot) => snapshot == core.log.snapshot and snapshot.last.index >= 1
    :send(message) => @has_saved(message)
      or (message.body is :append(_) | :snapshot(_) and is_truthful(core, message))
    :apply(committed) => is_committed_in(core, committed)
  }
}

pub spec fn message_in(event: Event) -> Message? {
  if event is :receive(message) { message } else { none }
}

pub spec fn Machine.has_spoken(
  self,
  before: Machine,
  event: Event,
  instructions: [Instruction],
) -> Bool {
  outbox_keeps_sending_rules(
    before.node.outbox,
    message_in(event),
    @node.core,
    @node.outbox,
    instructions,
  )
}

pub spec fn is_source_of(event: Event, snapshot: Snapshot) -> Bool {
  match event {
    :compact(given) => given.index == snapshot.last.index and given.state == snapshot.state
    :receive(message) => message.body is :snapshot(sent) and sent == snapshot
    :tick(_) | :propose(_) | :confirm(_) => false
  }
}

// A turn adds at most one state, and can only confirm those that were there before it.
pub spec fn Machine.follows(self, before: Machine) -> Bool {
  before.confirmed <= @confirmed < before.states.size
    and before.states.size <= @states.size <= before.states.size + 1
    and every number, state in before.states { @states[number] == state }
}

// True if there's one receipt for each command that a leader has just added to its log.
pub spec fn are_receipts_for(before: Core, after: Core, receipts: [Receipt]) -> Bool {
  if receipts.size == 0 { return adds_no_command(before, after) }

  start = size_of(before.log)
  after.role is :leader
    and snapshot_index_of(after.log) <= start
    and size_of(after.log) == start + receipts.size
    and every index in start + 1..=size_of(after.log) {
      receipt = receipts[index - start - 1]
      receipt.index == index
        and receipt.term == after.term
        and entry_at(after.log, index).term == after.term
        and entry_at(after.log, index).command == receipt.command
    }
}

pub fn Machine.new(config: Config) -> Machine {
  claim if succeeds { result.states == [Saved {}] and result.is_fresh(config) }

  Machine { node: Node.new(config, Saved {}, 0), states: [Saved {}], confirmed: 0 }
}

pub spec fn Machine.is_fresh(self, config: Config) -> Bool {
  core = @node.core
  core.config == config
    and core.role is :follower
    and core.leader is none
    and core.commit == snapshot_index_of(core.log)
    and @confirmed == @states.size - 1
    and @node.outbox.held.items().size == 0
}

// Passes an event to the node, starts its saves, and returns all of its instructions.
pub fn Machine.handle(edit self, event: Event) -> Reply {
  claim if fails { identical(self, old self) }
  claim if event is :receive(message) { succeeds == accepts(old @node, message) }
  claim if event is :confirm(number) { succeeds == (number < old @states.size) }
  claim if event is :compact(given) { succeeds == (given.index <= old @node.core.commit) }
  claim @node.core.log.snapshot == old @node.core.log.snapshot
    or is_source_of(event, @node.core.log.snapshot)
  claim if succeeds {
    @follows(old self) and @has_spoken(old self, event, result.instructions)
  }

  claim if succeeds {
    are_receipts_for(old @node.core, @node.core, result.receipts)
  }

  claim if succeeds {
    every instruction in result.instructions { @may_give(instruction) }
  }

  claim if succeeds {
    any heard: Message? {
      @may_hear(event, heard) and is_step(old @node.core, heard, @node.core)
    }
  }

  reply = match event {
    :tick(random) => Reply { instructions: @node.tick(random) }
    :receive(message) => Reply { instructions: @node.receive(message) }
    :propose(commands) => reply_to(commands, @node.propose(commands))
    :confirm(number) => Reply { instructions: @node.confirm(number) }
    :compact(given) => Reply { instructions: @node.compact(given.index, given.state) }
  }

  if event is :confirm(number) { @confirmed = max(@confirmed, number) }
  write_saves(edit @states, reply.instructions)
  reply
}

fn reply_to(commands: [List<u8>], take proposal: Proposal) -> Reply {
  receipts = List.filled_by(commands.size, at => {
    Receipt { index: proposal.first + at, term: proposal.term, command: commands[at] }
  })

  Reply { instructions: take proposal.instructions, receipts }
}

// Cuts the power, and starts the node again. The saves after `last_kept` are lost.
pub fn Machine.restart(edit self, config: Config, last_kept: Size, applied: Size) {
  require @confirmed <= last_kept < @states.size

  // A copy that has saved anything only ever starts again as the same copy of the same cluster.
  spec was = old @node.core.config
  spec is_same_copy = config.id == was.id and config.cluster_size == was.cluster_size
  claim succeeds
    == ((is_same_copy or last_kept == 0) and (old @states)[last_kept].is_well_formed(config))

  claim if fails { identical(self, old self) }
  claim if succeeds { @states == (old @states)[..=last_kept] and @is_fresh(config) }

  @node = Node.new(config, @states[last_kept], applied)
  @states.truncate(last_kept + 1)
  @confirmed = last_kept
}

fn write_saves(edit states: List<Saved>, instructions: [Instruction]) {
  proved require states.size > 0, count_saves(instructions) <= 1
  claim states.size == old states.size + count_saves(instructions)
  claim every number, state in old states { states[number] == state }
  claim count_saves(instructions) == 0 or any instruction in instructions {
    instruction is :save(save)
      and is_written(states[states.size - 2], save, states[states.size - 1])
  }

  for instruction in instructions {
    if instruction is :save(save) { states.push(written(states[states.size - 1], save)) }
  }
}

spec fn is_written(before: Saved, save: Save, after: Saved) -> Bool {
  after.number == save.number
    and after.owner == save.owner
    and after.term == save.term
    and after.vote == save.vote
    and after.snapshot == (save.snapshot else before.snapshot)
    and is_saved_as(log_in(before), save, log_in(after))
}

fn written(disk: Saved, save: Save) -> Saved {
  claim is_written(disk, save, result)

  snapshot = save.snapshot else disk.snapshot
  old_base = disk.snapshot?.last.index else 0
  base = snapshot?.last.index else 0

  if save.snapshot is not none and base <= old_base { panic("a save's snapshot is a later one") }

  var log = List<Entry>()
  if save.keep != base { log.extend(disk.log[base - old_base..save.keep - old_base]) }
  log.extend(save.entries)
  Saved { number: save.number, term: save.term, vote: save.vote, log, snapshot, owner: save.owner }
}
