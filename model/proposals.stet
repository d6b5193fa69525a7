// What a host may tell its clients: the commands in the leaders' logs are just those that were
// proposed, where `propose` said that they were.

import ../raft/core { Core }
import ../raft/log { Term }
import ../raft/message { Message }
import ../raft/outbox { Committed }
import ./growth { is_decided }
import ./history { History }
import ./invariant { describes }
import ./machine { Machine, Receipt, are_receipts_for }
import ./turn { is_reign_logged }

pub spec fn is_at(receipt: Receipt, index: Int, term: Int) -> Bool {
  receipt.index == index and receipt.term == term
}

pub spec fn is_only_proposed_applied(receipts: [Receipt], applied: [Committed]) -> Bool {
  every committed in applied {
    committed.entry.command is none or any receipt in receipts {
      is_at(receipt, committed.index, committed.entry.term)
        and committed.entry.command == receipt.command
    }
  }
}

pub spec fn is_applied_as_proposed(receipts: [Receipt], applied: [Committed]) -> Bool {
  every committed in applied {
    every receipt in receipts {
      if is_at(receipt, committed.index, committed.entry.term) {
        committed.entry.command == receipt.command
      }
    }
  }
}

pub spec fn is_one_receipt_each(receipts: [Receipt]) -> Bool {
  every late, receipt in receipts {
    every early in 0..late { not is_at(receipts[early], receipt.index, receipt.term) }
  }
}

spec fn is_in_log(history: History, receipt: Receipt) -> Bool {
  log = history.log_of(receipt.term)
  1 <= receipt.index <= log.size
    and log[receipt.index - 1].term == receipt.term
    and log[receipt.index - 1].command == receipt.command
}

// True if there's a receipt for each command that the leader of `term` added to its log.
spec fn has_receipts(history: History, term: Int, receipts: [Receipt]) -> Bool {
  every at, entry in history.log_of(term) {
    entry.term != term
      or entry.command is none
      or any receipt in receipts { is_at(receipt, at + 1, term) }
  }
}

pub spec fn accounts_for(history: History, receipts: [Receipt]) -> Bool {
  opaque
  is_one_receipt_each(receipts)
    and (every receipt in receipts { is_in_log(history, receipt) })
    and every term: Term { has_receipts(history, term, receipts) }
}

pub proof fn turn_is_accounted_for(
  history: History,
  next: History,
  before: Core,
  after: Core,
  receipts: [Receipt],
  added: [Receipt],
) {
  require accounts_for(history, receipts), is_reign_logged(history, next, before, after)
  require are_receipts_for(before, after, added)
  claim accounts_for(next, receipts + added)
}

// An entry that's applied is as the leader of its own term made it.
proof fn decided_entry_is_original(history: History, committed: Committed) {
  require history.is_valid(), is_decided(history, committed)
  claim history.log_of(committed.entry.term).get(committed.index - 1) == committed.entry
}

pub proof fn receipts_are_honored(
  history: History,
  machines: [Machine],
  sent: [Message],
  applied: [Committed],
  receipts: [Receipt],
) {
  require describes(history, machines, sent, applied), accounts_for(history, receipts)
  claim is_only_proposed_applied(receipts, applied), is_applied_as_proposed(receipts, applied)
  claim is_one_receipt_each(receipts)

  prove every committed in applied {
    history.log_of(committed.entry.term).get(committed.index - 1) == committed.entry
  } by {
    decided_entry_is_original(history, committed)
  }
}
