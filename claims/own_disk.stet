// How a copy learns of its own disk: by messages to itself, which are held until the host confirms
// their saves. These facts show that a leader counts its whole log just when that's confirmed.

import ../raft/core { Core, Decision }
import ../raft/message { Message }
import ../raft/outbox { Outbox }
import ./instructions { is_released }
import ./positions { size_of }

pub spec fn is_own(message: Message) -> Bool { message.to == message.from }

// How much of its log a leader has acknowledged to itself.
pub spec fn own_matched(core: Core) -> Int { core.progress.get(core.config.id)?.matched else 0 }

pub spec fn has_own_vote(core: Core) -> Bool { core.votes.get(core.config.id) == true }

pub spec fn tracks_disk(core: Core, outbox: Outbox) -> Bool {
  match core.role {
    :follower => true
    :candidate => awaits_own_vote(core, outbox)
    :leader => awaits_own_entries(core, outbox)
  }
}

// A candidate's vote is its last message to itself, so none is left when it takes office.
pub spec fn awaits_own_vote(core: Core, outbox: Outbox) -> Bool {
  (not has_own_vote(core) or has_no_own_after(outbox, outbox.confirmed))
    and every held in outbox.held.items() {
      if is_own(held.message) and held.message.term == core.term {
        has_no_own_after(outbox, held.save)
      }
    }
}

// Until a leader counts its whole log, it has acknowledgments waiting, and only the last is for all
// of it. A save that only compacts needs none.
pub spec fn awaits_own_entries(core: Core, outbox: Outbox) -> Bool {
  (own_matched(core) == size_of(core.log)) == has_no_own_after(outbox, outbox.confirmed)
    and every held in outbox.held.items() {
      if is_own(held.message) {
        held.message.term == core.term
          and held.message.body is :accepted(position)
          and position.index <= size_of(core.log)
          and (position.index == size_of(core.log)) == has_no_own_after(outbox, held.save)
      }
    }
}

pub spec fn has_no_own_after(outbox: Outbox, save: Int) -> Bool {
  every held in outbox.held.items() { held.save <= save or not is_own(held.message) }
}

// A confirmation gives a leader the acknowledgment of its whole log just if it leaves none waiting.
pub proof fn last_own_is_heard(core: Core, before: Outbox, after: Outbox, own: Message) {
  require tracks_disk(core, before), is_own(own), is_released(before, after.confirmed, own)
  require every held in after.held.items() { before.held.items().has(held) }
  require every held in before.held.items() {
    held.save <= after.confirmed or after.held.items().has(held)
  }

  require every held in before.held.items() {
    if held.save <= after.confirmed and is_own(held.message) {
      any last in before.held.items() {
        held.save <= last.save <= after.confirmed and own == last.message
      }
    }
  }

  claim if core.role is :leader {
    own.term == core.term
      and own_matched(core) != size_of(core.log)
      and own.body is :accepted(position)
      and position.index <= size_of(core.log)
      and (position.index == size_of(core.log)) == has_no_own_after(after, after.confirmed)
  }

  claim every held in after.held.items() {
    has_no_own_after(after, held.save) == has_no_own_after(before, held.save)
  }

  claim if core.role is :candidate and own.term == core.term {
    has_no_own_after(after, after.confirmed)
  }
}

// A leader acknowledges its whole log to itself whenever it adds to it, and counts that when it
// comes back.
pub spec fn acknowledges_self(
  before: Core,
  heard: Message?,
  after: Core,
  decision: Decision,
) -> Bool {
  if after.role is :follower { return true }
  if after.role is :candidate { return decision.keep == size_of(after.log) }

  decision.keep == size_of(before.log)
    and (size_of(after.log) == size_of(before.log)
      or decision.messages.any(message => is_own(message)))
    and (every message in decision.messages {
      if is_own(message) {
        message.body is :accepted(position) and position.index == size_of(after.log)
      }
    })
    and if before.role is :leader {
      own_matched(after) == max(own_matched(before), own_index(heard, before))
        and (heard is none or size_of(after.log) == size_of(before.log))
    }
}

// The index that a message acknowledges to a leader from itself, or 0 if it's any other message.
pub spec fn own_index(heard: Message?, core: Core) -> Int {
  if heard is some(message)
      and message.from == core.config.id
      and message.term == core.term
      and message.body is :accepted(position) {
    position.index
  } else {
    0
  }
}

// A copy only tells itself of something that it has to save, so the host never sees that message.
pub spec fn saves_what_it_tells_itself(before: Core, after: Core, decision: Decision) -> Bool {
  every message in decision.messages {
    not is_own(message) or after.term != before.term or decision.keep < size_of(after.log)
  }
}
