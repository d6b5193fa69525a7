// A whole cluster in one value, on a network that behaves as badly as the library allows. Each
// public method is one thing that can happen to it.

import ../raft/config { Config }
import ../raft/log { Snapshot }
import ../raft/message { Message }
import ../raft/outbox { Committed, Instruction }
import ./delivery { are_deliverable, is_every_message_accepted }
import ./delivery { messages_are_accepted, saved_state_is_well_formed, turn_is_deliverable }
import ./history { History }
import ./invariant { after_turn, describes, first_history, is_recorded, with_disk }
import ./invariant {
  instructions_are_described, restart_is_described, start_is_described, turn_is_described,
}
import ./machine { Compaction, Event, Machine, Receipt }
import ./proposals { is_applied_as_proposed, is_one_receipt_each, is_only_proposed_applied }
import ./proposals { accounts_for, receipts_are_honored, turn_is_accounted_for }
import ./restores {
  are_traced, given_by, is_only_given_restored, is_only_given_saved, turn_is_traced,
}
import ./rules { is_no_leader_contradicted, is_on_most_disks, is_one_sequence, is_one_vote_each }
import ./rules { is_saved_before_sent, rules_follow }

pub type Cluster {
  pub readonly machines: List<Machine>,
  // Every message that has been sent. Any of them may arrive at any time, and any number of times.
  pub readonly sent: List<Message> = [],
  // Everything that any copy has been told to apply.
  pub readonly applied: List<Committed> = [],
  // Every snapshot that any copy has been told to restore.
  pub readonly restored: List<Snapshot> = [],
  // Everything that any host has given to `compact`, unless that was refused.
  pub readonly given: List<Compaction> = [],
  // Every command that any copy has taken.
  pub readonly receipts: List<Receipt> = [],
  history: ProofOnly<History>,
}
  claim describes(@history, @machines, @sent, @applied), accounts_for(@history, @receipts)
  claim are_deliverable(@history, @machines, @sent), are_traced(@given, @machines, @sent, @restored)

pub proof fn rules_always_hold(cluster: Cluster) {
  // No two copies ever apply different commands at the same log position.
  claim is_one_sequence(cluster.applied)

  // A copy votes for at most one candidate per election term.
  claim is_one_vote_each(cluster.sent)

  // No vote or acknowledgment goes out until the host confirms that the state behind it is saved.
  claim is_saved_before_sent(cluster.machines, cluster.sent)

  // Whatever has been applied stays on a majority of the disks, as entries or within snapshots.
  claim is_on_most_disks(cluster.machines, cluster.applied)

  // A copy only restores or saves bytes that some host gave for that same index.
  claim is_only_given_restored(cluster.given, cluster.restored)
  claim is_only_given_saved(cluster.given, cluster.machines)

  // A command that's applied was proposed, and that index and term were reported for it.
  claim is_only_proposed_applied(cluster.receipts, cluster.applied)

  // An entry that's applied at a proposal's index, and has its term, has its command.
  claim is_applied_as_proposed(cluster.receipts, cluster.applied)

  // No two proposals get the same index and term, so one entry never answers two clients.
  claim is_one_receipt_each(cluster.receipts)

  // So that none of those rests on the check for contradictions, it never stops a real leader.
  claim is_no_leader_contradicted(cluster.machines, cluster.sent)

  // Every message is for another copy of the cluster, which won't refuse it, however late it comes.
  claim is_every_message_accepted(cluster.machines, cluster.sent)

  rules_follow(cluster.history, cluster.machines, cluster.sent, cluster.applied)
  messages_are_accepted(cluster.history, cluster.machines, cluster.sent, cluster.applied)
  receipts_are_honored(
    cluster.history, cluster.machines, cluster.sent, cluster.applied, cluster.receipts,
  )
}

// Starts copies with empty disks, which differ from `config` only in their ids.
pub fn Cluster.new(config: Config) -> Cluster {
  var machines = List<Machine>()
  for id in 0..config.cluster_size { machines.push(Machine.new(Config { ..config, id })) }
  proof start_is_described(machines)
  history: ProofOnly<History> = proof_only(first_history(machines))
  Cluster { machines, history }
}

pub fn Cluster.tick(edit self, id: Size, random: u32) { @handle(id, :tick(random)) }

pub fn Cluster.deliver(edit self, id: Size, message_at: Size) {
  require message_at < @sent.size

  // A message is refused only if it's given to the wrong copy.
  claim succeeds == (id == (old @sent)[message_at].to)

  proof rules_always_hold(self)
  @handle(id, :receive(@sent[message_at]))
}

pub fn Cluster.propose(edit self, id: Size, commands: [List<u8>]) {
  @handle(id, :propose(commands))
}

pub fn Cluster.confirm(edit self, id: Size, number: Size) {
  require id < @machines.size

  // Any save that the copy has asked for can be confirmed.
  claim succeeds == (number < (old @machines)[id].states.size)

  @handle(id, :confirm(number))
}

pub fn Cluster.compact(edit self, id: Size, given: Compaction) {
  require id < @machines.size

  // Bytes are taken for just the indexes that the copy has committed.
  claim succeeds == (given.index <= (old @machines)[id].node.core.commit)

  @handle(id, :compact(given))
}

// Cuts a machine's power, and starts it again, perhaps with other timings and limits. The saves
// after `last_kept` are lost.
pub fn Cluster.restart(edit self, config: Config, last_kept: Size, applied: Size) {
  require config.cluster_size == @machines.size, last_kept < @machines[config.id].states.size

  // A copy never refuses to start from what it saved, and starts with nothing else.
  claim succeeds
  claim @machines[config.id].is_fresh(config)
  claim @machines[config.id].states == (old @machines)[config.id].states[..=last_kept]

  id = config.id
  proof saved_state_is_well_formed(@history, id, @machines, @sent, @applied, last_kept)
  @machines[id].restart(config, last_kept, applied)
  proof restart_is_described(@history, id, old @machines, @machines[id], @sent, @applied)
  @history = proof_only(with_disk(@history, id, @machines[id]))
}

fn Cluster.handle(edit self, id: Size, event: Event) {
  proved require if event is :receive(message) { @sent.has(message) }
  claim @given == if succeeds { old @given + given_by(event) } else { old @given }

  reply = @machines[id].handle(event)
  proof turn_is_described(@history, id, old @machines, event, @machines[id], @sent, @applied)
  @history = proof_only(after_turn(@history, id, (old @machines)[id], @machines[id]))

  proof turn_is_accounted_for(
    old @history,
    @history,
    (old @machines)[id].node.core,
    @machines[id].node.core,
    @receipts,
    reply.receipts,
  )
  @receipts.extend(reply.receipts)
  if event is :compact(given) { @given.push(given) }

  record(reply.instructions, edit @sent, edit @applied, edit @restored)
  proof instructions_are_described(
    @history,
    id,
    @machines,
    reply.instructions,
    old @sent,
    old @applied,
    @sent,
    @applied,
  )
  proof turn_is_traced(
    old @given,
    id,
    old @machines,
    event,
    @machines[id],
    reply.instructions,
    old @sent,
    old @restored,
    @sent,
    @restored,
  )
  proof turn_is_deliverable(
    old @history,
    @history,
    id,
    old @machines,
    event,
    @machines[id],
    reply.instructions,
    old @sent,
    old @applied,
    @sent,
    @applied,
  )
}

fn record(
  instructions: [Instruction],
  edit sent: List<Message>,
  edit applied: List<Committed>,
  edit restored: List<Snapshot>,
) {
  claim is_recorded(instructions, old sent, old applied, sent, applied)
  claim every snapshot in restored {
    (old restored).has(snapshot) or instructions.has(:restore(snapshot))
  }

  // The rules are about these lists, so nothing may be left out of them.
  claim (old sent).is_prefix_of(sent),
    (old applied).is_prefix_of(applied),
    (old restored).is_prefix_of(restored)
  claim every instruction in instructions {
    match instruction {
      :save(_) => true
      :restore(snapshot) => restored.has(snapshot)
      :send(message) => sent.has(message)
      :apply(committed) => applied.has(committed)
    }
  }

  for instruction in instructions {
    match instruction {
      :save(_) => {}
      :restore(snapshot) => restored.push(snapshot)
      :send(message) => sent.push(message)
      :apply(committed) => applied.push(committed)
    }
  }
}
