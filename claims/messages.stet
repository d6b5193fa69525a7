// What a copy may send. Each message has to be truthful, which is about what it says, and to keep
// the sending rules, which are about when it's sent and to whom.

import ../raft/config { NodeId }
import ../raft/core { Core }
import ../raft/log { Log, Term }
import ../raft/message { Append, Message }
import ./positions { ends_at, entry_at, holds, remembers, size_of }
import ./pre_vote { is_yes_deserved }
import ./splitting { keeps_limit }

pub spec fn end_of(append: Append) -> Int { append.previous.index + append.entries.size }

pub spec fn last_term_of(append: Append) -> Int {
  if append.entries.size == 0 {
    append.previous.term
  } else {
    append.entries[append.entries.size - 1].term
  }
}

// No copy can know of an entry from a term that it hasn't reached.
pub spec fn names_no_later_term(message: Message) -> Bool {
  match message.body {
    :request_vote(position) | :vote(position) | :accepted(position) => position.term <= message.term
    :request_pre_vote(request) => request.last.term <= message.term
    :rejected(rejection) => rejection.hint.term <= message.term
    :snapshot(snapshot) => snapshot.last.term <= message.term
    :append(append) => append.previous.term <= message.term
      and every entry in append.entries { entry.term <= message.term }
    :outdated | :pre_vote(_) => true
  }
}

// True if the message is this copy's, and says only what's so of it now.
pub spec fn is_truthful(core: Core, message: Message) -> Bool {
  message.from == core.config.id
    and is_backed(message, core.term, core.vote, core.log)
    and match message.body {
      :append(append) =>
        core.role is :leader and is_taken_from(append, core.log) and append.commit == core.commit
      :snapshot(snapshot) =>
        core.role is :leader and snapshot == core.log.snapshot and snapshot.last.index >= 1
      :accepted(_) => message.to != message.from or core.role is :leader
      :request_vote(_) | :vote(_) | :rejected(_) | :outdated => true
      :request_pre_vote(_) | :pre_vote(_) => true
    }
}

pub spec fn are_truthful(core: Core, messages: [Message]) -> Bool {
  every message in messages { is_truthful(core, message) }
}

// True if a copy with this term, vote and log is telling the truth when it sends the message.
pub spec fn is_backed(message: Message, term: Term, vote: NodeId?, log: Log) -> Bool {
  message.term == term and match message.body {
    :request_vote(last) => vote == message.from and ends_at(log, last)
    :vote(last) => vote == message.to and ends_at(log, last)
    :accepted(position) => holds(log, position)
    :request_pre_vote(request) => ends_at(log, request.last)
    :rejected(rejection) => holds(log, rejection.hint)
    :append(_) | :snapshot(_) | :outdated | :pre_vote(_) => true
  }
}

// True if the append is a piece of the log.
pub spec fn is_taken_from(append: Append, log: Log) -> Bool {
  start = append.previous.index
  remembers(log, append.previous)
    and end_of(append) <= size_of(log)
    and every index in start + 1..=end_of(append) {
      entry_at(log, index) == append.entries[index - start - 1]
    }
}

// True if a copy that has just heard `heard` may send the message.
pub spec fn keeps_sending_rules(core: Core, heard: Message?, message: Message) -> Bool {
  has_valid_term(message)
    and has_valid_address(core, message)
    and acknowledges_only_what_was_heard(core, heard, message)
    and sends_snapshot_only_if_rejected(heard, message)
    and says_yes_only_if_deserved(core, heard, message)
    and keeps_limit(core.config, message)
}

// Only a pre-vote comes before the first term.
pub spec fn has_valid_term(message: Message) -> Bool {
  message.term >= 1 or message.body is :request_pre_vote(_) | :pre_vote(_)
}

// A message is for a copy of the cluster, and a copy only sends itself a vote or an acknowledgment.
pub spec fn has_valid_address(core: Core, message: Message) -> Bool {
  message.to < core.config.cluster_size
    and (message.to != message.from or message.body is :vote(_) | :accepted(_))
}

// An acknowledgment to another copy is for just the append that was heard, or for the copy's
// snapshot.
pub spec fn acknowledges_only_what_was_heard(
  core: Core,
  heard: Message?,
  message: Message,
) -> Bool {
  if message.to != message.from and message.body is :accepted(position) {
    heard is some(request)
      and request.term == message.term
      and message.term == core.term
      and ((request.body is :append(_) | :snapshot(_) and position == core.log.snapshot.last)
        or (request.body is :append(append)
          and position.index == end_of(append)
          and position.term == last_term_of(append)))
  }
}

pub spec fn sends_snapshot_only_if_rejected(heard: Message?, message: Message) -> Bool {
  if message.body is :snapshot(_) {
    heard is some(answer) and answer.from == message.to and answer.body is :rejected(_)
  }
}

pub spec fn says_yes_only_if_deserved(core: Core, heard: Message?, message: Message) -> Bool {
  if message.body is :pre_vote(round) { is_yes_deserved(core, heard, message.to, round) }
}

pub spec fn all_keep_sending_rules(core: Core, heard: Message?, messages: [Message]) -> Bool {
  every message in messages { keeps_sending_rules(core, heard, message) }
}
