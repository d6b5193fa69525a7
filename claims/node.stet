// The words that raftcore.stet uses for a whole node.

import ../raft/config { Config }
import ../raft/core { Core }
import ../raft/log { Index }
import ../raft/message { Message }
import ../raft/outbox { Instruction }
import ../raft/storage { Saved }
import ../raftcore { Node }
import ./instructions {
  applies_in_order, outbox_keeps_sending_rules, saves_changes, waits_for_disk,
}
import ./messages { has_valid_term }
import ./positions { log_in, may_hold, snapshot_index_of }
import ./splitting { keeps_limit }

// What the rules need of a held message, in case it's addressed to this copy.
pub spec fn is_own_word(core: Core, message: Message) -> Bool {
  message.from == core.config.id
    and has_valid_term(message)
    and message.term <= core.term
    and match message.body {
      :append(_) | :snapshot(_) => false
      :vote(_) => true
      :accepted(position) => message.to != message.from
        or message.term < core.term
        or core.role is :follower
        or (core.role is :leader and may_hold(core.log, position))
      :request_vote(_) | :rejected(_) | :outdated | :request_pre_vote(_) | :pre_vote(_) =>
        message.to != message.from
    }
}

// True if the node has just started, from this state and with nothing else.
pub spec fn is_started_from(node: Node, config: Config, saved: Saved, applied: Index) -> Bool {
  core = node.core
  outbox = node.outbox
  core.config == config
    and core.role is :follower
    and core.leader is none
    and core.pre_votes.size == 0
    and core.commit == snapshot_index_of(core.log)
    and core.term == saved.term
    and core.vote == saved.vote
    and core.log == log_in(saved)
    and outbox.issued == saved.number
    and outbox.confirmed == saved.number
    and outbox.applied == applied
    and outbox.held.items().size == 0
}

// Just when `receive` succeeds. model/delivery.stet shows that every honest message passes.
pub spec fn accepts(node: Node, message: Message) -> Bool {
  node.core.is_from_peer(message)
    and message.is_well_formed()
    and not node.core.is_contradicted_by(message)
}

// True if the message is an append or a snapshot of this term, from a copy other than its leader.
pub spec fn is_from_second_leader(core: Core, message: Message) -> Bool {
  core.leader is some(leader)
    and message.from != leader
    and message.term == core.term
    and message.body is :append(_) | :snapshot(_)
}

// For the rest of its term, a copy that names a leader lets no other change its log or its commit
// index, or take that leader's place.
pub spec fn obeys_only_its_leader(before: Core, message: Message, after: Core) -> Bool {
  if before.leader is some(leader) and message.from != leader {
    after.term > before.term
      or (after.leader == leader
        and (after.role is :leader or (after.log == before.log and after.commit == before.commit)))
  }
}

// True if the instructions are right for what a call did to the node.
pub spec fn is_instructed(
  before: Node,
  heard: Message?,
  after: Node,
  instructions: [Instruction],
) -> Bool {
  saves_changes(before.core.log, before.outbox, after.core, after.outbox, instructions)
    and waits_for_disk(before.outbox, after.core, after.outbox, instructions)
    and outbox_keeps_sending_rules(before.outbox, heard, after.core, after.outbox, instructions)
    and applies_in_order(before.outbox, after.core, after.outbox, instructions)
}

// No call has the host send an append that's over the limit, unless it's a single command.
pub proof fn appends_keep_limit(
  before: Node,
  heard: Message?,
  after: Node,
  instructions: [Instruction],
) {
  require is_instructed(before, heard, after, instructions)
  claim every instruction in instructions {
    if instruction is :send(message) { keeps_limit(after.core.config, message) }
  }
}
