// How a copy learns of its own disk: by messages to itself, which are held until the host confirms
// their saves. These facts show that a leader hears from itself at just those confirmations.

import ./core { Core, Decision }
import ./message { Message }
import ./outbox { Outbox }
import ./positions { size_of }

pub spec fn is_own(message: Message) -> Bool { message.to == message.from }

// How much of its log a leader has acknowledged to itself.
pub spec fn own_matched(core: Core) -> Int { core.progress.get(core.config.id)?.matched else 0 }

pub spec fn has_own_vote(core: Core) -> Bool { core.votes.get(core.config.id) == true }

pub spec fn tracks_disk(core: Core, outbox: Outbox) -> Bool {
  match core.role {
    :follower => true
    :candidate => awaits_own_vote(core, outbox)
    :leader => awaits_own_entries(core, outbox)
  }
}

// A candidate's vote is its last save, so nothing is left to confirm when it takes office.
pub spec fn awaits_own_vote(core: Core, outbox: Outbox) -> Bool {
  (not has_own_vote(core) or outbox.confirmed == outbox.issued)
    and every held in outbox.held.items() {
      if is_own(held.message) and held.message.term == core.term { held.save == outbox.issued }
    }
}

// Each of a leader's saves has an acknowledgment waiting, and only the last is for its whole log.
pub spec fn awaits_own_entries(core: Core, outbox: Outbox) -> Bool {
  (own_matched(core) < size_of(core.log)) == (outbox.confirmed < outbox.issued)
    and (every save in outbox.confirmed + 1..=outbox.issued { has_own_message(outbox, save) })
    and every held in outbox.held.items() {
      if is_own(held.message) {
        held.message.term == core.term
          and held.message.body is :accepted(position)
          and position.index <= size_of(core.log)
          and (position.index == size_of(core.log)) == (held.save == outbox.issued)
      }
    }
}

pub spec fn has_own_message(outbox: Outbox, save: Int) -> Bool {
  any held in outbox.held.items() { held.save == save and is_own(held.message) }
}

// A leader acknowledges its whole log to itself whenever it adds to it, and counts that when it
// comes back.
pub spec fn acknowledges_self(
  before: Core,
  heard: Message?,
  after: Core,
  decision: Decision,
) -> Bool {
  if after.role is :follower { return true }
  if after.role is :candidate { return decision.keep == size_of(after.log) }

  decision.keep == size_of(before.log)
    and (size_of(after.log) == size_of(before.log)
      or decision.messages.any(message => is_own(message)))
    and (every message in decision.messages {
      if is_own(message) {
        message.body is :accepted(position) and position.index == size_of(after.log)
      }
    })
    and if before.role is :leader {
      own_matched(after) == max(own_matched(before), own_index(heard, before))
        and (heard is none or size_of(after.log) == size_of(before.log))
    }
}

// The index that a message acknowledges to a leader from itself, or 0 if it's any other message.
pub spec fn own_index(heard: Message?, core: Core) -> Int {
  if heard is some(message)
      and message.from == core.config.id
      and message.term == core.term
      and message.body is :accepted(position) {
    position.index
  } else {
    0
  }
}
