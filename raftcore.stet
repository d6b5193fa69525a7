// The election and log replication decisions of Raft, for a host that owns storage, transport and
// randomness.
//
// The claims of a call come in one order: when it's refused, what it's for, what it does to terms
// and leaders, and last what model/ relies on. Their words are defined in claims/.

// A panic would cost the host its handle.
must only panic explicitly

import ./claims/messages { names_no_later_term }
import ./claims/node {
  accepts, is_from_second_leader, is_instructed, is_own_word, is_started_from,
  obeys_only_its_leader,
}
import ./claims/own_disk { has_no_own_after, last_own_is_heard, tracks_disk }
import ./claims/positions { entries_of, size_of, snapshot_index_of }
import ./claims/pre_vote { starts_term_fairly }
import ./claims/stepping_down { counts_contact, counts_tick, follows_term, sender_in_term }
import ./claims/steps { adds_no_command, is_compacted, is_step }
import ./raft/config { Config, Identity, NodeId }
import ./raft/core { Core, Role }
import ./raft/log { Entry, Index, Position, Term, last_term }
import ./raft/message { Message }
import ./raft/outbox { Instruction, Outbox }
import ./raft/storage { Saved }

// One copy's part in the cluster.
pub type Node { pub readonly core: Core, pub readonly outbox: Outbox }
  claim @outbox.term == @core.term,
    @outbox.vote == @core.vote,
    @outbox.snapshot_index == snapshot_index_of(@core.log)
  // The host is only behind until a restarted copy has told it to restore.
  claim @outbox.applied >= @core.commit
    or (@core.role is :follower
      and @core.commit == @outbox.snapshot_index
      and @outbox.confirmed == @outbox.issued)
  claim every held in @outbox.held.items() { is_own_word(@core, held.message) }
  claim tracks_disk(@core, @outbox)
  // A refused call changes nothing.
  claim every method {
    if fails { identical(self, old self) }
  }
  // A snapshot only comes from the host or from a message.
  claim every method except [compact, receive] { @core.log.snapshot == old @core.log.snapshot }

// Starts a copy as a follower, from what's on its disk. `applied` is the last index that the host's
// own state already includes, or 0 to have it built again from the snapshot and the entries. All of
// `saved` counts as confirmed, so sync it first: after a crash, a file may show writes that aren't
// on the disk yet.
export fn Node.new(config: Config, take saved: Saved, applied: Index) -> Node fails Problem {
  spec is_anothers = (old saved).owner is some(owner)
    and (owner.id != config.id or owner.cluster_size != config.cluster_size)

  claim succeeds == (not is_anothers and saved.is_well_formed(config))
  claim if is_anothers { fails :wrong_owner(_) }
  claim if succeeds { is_started_from(result, config, saved, applied) }

  if saved.owner is some(owner) and owner != config.identity() { fail :wrong_owner(owner) }
  if not saved.is_well_formed(config) { fail :malformed }

  outbox = Outbox.new(saved, applied)
  Node { core: Core.new(config, saved.term, saved.vote, saved.into_log()), outbox }
}

// Call this at a steady rate, with a fresh random number each time.
export fn Node.tick(edit self, random: u32) -> List<Instruction> fails Problem {
  claim fails == (old @core.term == last_term)

  // Time alone never starts a term, and asking for an election saves nothing.
  claim @core.term == old @core.term, @outbox.issued == old @outbox.issued
  claim starts_term_fairly(old @core, none, @core)
  claim if succeeds {
    counts_tick(old @core, old @outbox.confirmed < old @outbox.issued, @core)
  }

  claim adds_no_command(old @core, @core), @outbox.confirmed == old @outbox.confirmed
  claim if succeeds {
    is_step(old @core, none, @core) and is_instructed(old self, none, self, result)
  }

  if @core.term == last_term { fail :out_of_terms }

  // A candidate's requests are still waiting for its disk, so asking again wouldn't help.
  if @core.role is :candidate and not @core.votes[@core.config.id] { return [] }

  decision = @core.tick(random, is_saving: @outbox.confirmed < @outbox.issued)
  @outbox.carry_out(@core, decision)
}

// Handles a message from another copy.
export fn Node.receive(edit self, message: Message) -> List<Instruction> fails Problem {
  // What's refused, and not just ignored.
  claim succeeds == accepts(old self, message)
  claim if succeeds {
    names_no_later_term(message) and not is_from_second_leader(old @core, message)
  }

  // No copy but its leader has a say in its log. Being asked changes nothing, and saves nothing.
  claim obeys_only_its_leader(old @core, message, @core)
  claim if message.body is :request_pre_vote(_) {
    identical(@core, old @core) and @outbox.issued == old @outbox.issued
  }

  // When its term rises, and whom a leader has heard from.
  claim if succeeds {
    follows_term(old @core, message, @core)
      and starts_term_fairly(old @core, message, @core)
      and counts_contact(old @core, sender_in_term(message, old @core.term), @core)
  }

  // What model/ relies on.
  claim adds_no_command(old @core, @core), @outbox.confirmed == old @outbox.confirmed
  claim if succeeds {
    is_step(old @core, message, @core) and is_instructed(old self, message, self, result)
  }

  if not @core.is_from_peer(message) { fail :misaddressed }
  if not message.is_well_formed() { fail :malformed }
  if @core.is_contradicted_by(message) { fail :contradiction }

  decision = @core.receive(message)
  @outbox.carry_out(@core, decision)
}

// Adds commands to the leader's log. Those that are passed together share one save.
export fn Node.propose(edit self, commands: [List<u8>]) -> Proposal fails Problem {
  claim succeeds == (old @core.role is :leader)

  // The log gains just these commands, at the index and the term that are reported.
  claim if succeeds {
    @core.role is :leader
      and result.term == @core.term
      and result.first == size_of(old @core.log) + 1
      and entries_of(@core.log)
        == entries_of(old @core.log) + commands.map(command => Entry { term: result.term, command })
  }

  claim @core.term == old @core.term, starts_term_fairly(old @core, none, @core)
  claim counts_contact(old @core, none, @core)

  claim @outbox.confirmed == old @outbox.confirmed
  claim if succeeds {
    is_step(old @core, none, @core) and is_instructed(old self, none, self, result.instructions)
  }

  if @core.role is not :leader { fail :not_leader(@core.leader) }

  first = @core.log.next_index()
  decision = @core.propose(commands)
  Proposal { first, term: @core.term, instructions: @outbox.carry_out(@core, decision) }
}

// Says that the save with this number, and every one before it, would now survive a power cut.
export fn Node.confirm(edit self, number: Size) -> List<Instruction> fails Problem {
  claim succeeds == (number <= old @outbox.issued)

  // A save that's been confirmed already does nothing.
  spec is_new = number > old @outbox.confirmed
  claim if succeeds { @outbox.confirmed == max(old @outbox.confirmed, number) }
  claim if not is_new { succeeds and result.size == 0 and identical(self, old self) }

  // A new confirmation is how a leader hears from itself.
  claim @core.term == old @core.term, starts_term_fairly(old @core, none, @core)
  claim if succeeds {
    counts_contact(old @core, if is_new { @core.config.id } else { none }, @core)
  }

  // The copy may hear a message that it sent itself, and that was waiting for one of these saves.
  claim adds_no_command(old @core, @core)
  claim if succeeds and is_new { is_instructed(old self, none, self, result) }
  claim is_step(old @core, none, @core) or any held in old @outbox.held.items() {
    held.save <= @outbox.confirmed
      and held.message.to == @core.config.id
      and is_step(old @core, held.message, @core)
  }

  if number > @outbox.issued { fail :unknown_save(number) }
  if number <= @outbox.confirmed { return [] }

  // A save was waiting, so the host isn't owed a restore, and it's right to apply nothing.
  prove @outbox.applied >= @core.commit
  @core.hear_from_disk()

  // The copy's own vote or acknowledgment counts now that it's saved.
  var instructions = List<Instruction>()
  if @outbox.release(number, edit instructions) is some(own) {
    // For `tracks_disk`: `own` is for a leader's whole log just if no later one is still held.
    proof last_own_is_heard(old @core, old @outbox, @outbox, own)
    spec released = @outbox

    decision = @core.receive(own)

    // This shows the prover which held message the last claim is about.
    prove is_step(old @core, own, @core)
    instructions.append(@outbox.carry_out(@core, decision))

    // A leader has told itself nothing new, so what the lemma showed of the outbox still holds.
    prove if old @core.role is :leader {
      every save: Size {
        has_no_own_after(@outbox, save) == has_no_own_after(released, save)
      }
    }
  }

  instructions
}

// Drops the entries up to `index`, from memory and by a save. `state` stands for the host's state
// after applying just those. An index that's already been compacted does nothing. A leader keeps
// in memory, for a while, those that a follower needs after a snapshot.
export fn Node.compact(edit self, index: Index, take state: List<u8>) -> List<Instruction>
    fails Problem {
  claim succeeds == (index <= old @core.commit)

  // An index that's been compacted does nothing, and any other takes effect in this call.
  spec is_new = index > snapshot_index_of(old @core.log)
  claim if not is_new { succeeds and result.size == 0 and identical(self, old self) }
  claim if succeeds and is_new {
    is_compacted(old @core.log, @core.log)
      and snapshot_index_of(@core.log) == index
      and @core.log.snapshot.state == state
  }

  claim @core.term == old @core.term, starts_term_fairly(old @core, none, @core)
  claim counts_contact(old @core, none, @core)

  claim adds_no_command(old @core, @core), @outbox.confirmed == old @outbox.confirmed
  claim if succeeds and is_new {
    is_step(old @core, none, @core) and is_instructed(old self, none, self, result)
  }

  if index > @core.commit { fail :uncommitted(index) }
  if index <= @core.log.snapshot_index() { return [] }

  decision = @core.compact(index, state)
  @outbox.carry_out(@core, decision)
}

export fn Node.status(self) -> Status {
  Status {
    role: @core.role,
    term: @core.term,
    leader: @core.leader,
    last: @core.log.last_position(),
    commit: @core.commit,
    snapshot: @core.log.snapshot_index(),
  }
}

pub data Status {
  role: Role,
  term: Term,
  // The leader of this term, if the copy has heard from it. One that has stepped down, or is asking
  // for an election, names none.
  leader: NodeId?,
  // Where the log ends, including entries that aren't saved or committed yet.
  last: Position,
  // The copy knows that the log is settled up to here.
  commit: Index,
  // The index of the latest snapshot, or 0. It stands for the entries up to it.
  snapshot: Index,
}

// Where some commands were put. A new leader may still replace them, so a command has only taken
// effect if the entry that's applied at its index has this term.
pub data Proposal {
  // The index of the first command. The others follow it.
  first: Index,
  term: Term,
  instructions: List<Instruction>,
}

// Why a call was refused. A refused call changes nothing.
pub type Problem =
  // Only the leader takes commands. This names it, if the copy knows who it is.
  | not_leader(NodeId?)
  // The copy hasn't asked for a save with this number.
  | unknown_save(Size)
  // Only what's committed can be compacted, and the copy doesn't know that this index is.
  | uncommitted(Index)
  // The message isn't for this copy, or isn't from another copy in its cluster.
  | misaddressed
  // The terms in the message or the saved state are out of order, a snapshot is at index 0, or the
  // saved vote is for a stranger.
  | malformed
  // The message would replace a committed entry, is from a second leader in this copy's term, or
  // acknowledges what a leader never wrote. A host has lost saved data, or two clusters are mixed.
  | contradiction
  // The term can't go any higher. Only damaged input gets it this far.
  | out_of_terms
  // The saved state is this copy's, whose id or cluster size isn't the one in the config.
  | wrong_owner(Identity)

Problem is Shown {
  fn text(self) -> Text {
    match self {
      :not_leader(some(leader)) => "the leader is copy {leader}"
      :not_leader(none) => "no leader is known yet"
      :unknown_save(number) => "save {number} hasn't been asked for"
      :uncommitted(index) => "index {index} isn't known to be committed"
      :misaddressed => "the message isn't to this copy from one of its peers"
      :malformed => "no copy could have written this message or saved state"
      :contradiction => "the message contradicts this copy's log, or who it knows to be the leader"
      :out_of_terms => "the term can't go any higher"
      :wrong_owner(owner) => "the state was saved by copy {owner.id} of {owner.cluster_size}, and can't be started with another id or cluster size"
    }
  }
}
