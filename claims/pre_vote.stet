// When a copy may start a term. These define the pre-vote by the messages that a copy hears,
// without any of the code in raft/pre_vote.stet that counts them.

import ../raft/core { Core }
import ../raft/message { Message }
import ./positions { last_term_in, size_of }

// True if what the copy has heard is a yes from `peer` to its latest request.
pub spec fn is_yes_from(peer: Int, core: Core, heard: Message?) -> Bool {
  heard is some(message)
    and message.from == peer
    and message.body is :pre_vote(round)
    and round == core.round
}

// A copy counts only itself, and those that have said yes to its latest request.
pub spec fn are_yeses_earned(before: Core, heard: Message?, after: Core) -> Bool {
  every peer, is_yes in after.pre_votes {
    not is_yes
      or peer == after.config.id
      or (after.round == before.round
        and (before.pre_votes.get(peer) == true or is_yes_from(peer, before, heard)))
  }
}

// True if what the copy has heard is a yes that gives it a majority.
pub spec fn wins_pre_vote(core: Core, heard: Message?) -> Bool {
  heard is some(message)
    and is_yes_from(message.from, core, heard)
    and message.from < core.pre_votes.size
    and 2 * core.pre_votes.with_item_at(message.from, true).count(is_yes => is_yes)
      > core.config.cluster_size
}

// A copy stands just when it wins a pre-vote. Otherwise it only follows others into their terms.
pub spec fn starts_term_fairly(before: Core, heard: Message?, after: Core) -> Bool {
  are_yeses_earned(before, heard, after)
    and if wins_pre_vote(before, heard) {
      after.role is :candidate and after.term == before.term + 1
    } else {
      after.term == before.term
        or (after.role is :follower
          and heard is some(message)
          and message.term == after.term
          and message.body is not :request_pre_vote(_) | :pre_vote(_))
    }
}

// True if the yes answers the request that was heard, from a copy that has no working leader to one
// whose log isn't behind its own.
pub spec fn is_yes_deserved(core: Core, heard: Message?, asker: Int, round: u64) -> Bool {
  last_term = last_term_in(core.log)
  core.role is not :leader
    and (core.leader is none or core.waited_ticks >= core.config.election_ticks)
    and heard is some(message)
    and message.from == asker
    and message.body is :request_pre_vote(request)
    and request.round == round
    and (request.last.term > last_term
      or (request.last.term == last_term and request.last.index >= size_of(core.log)))
}
