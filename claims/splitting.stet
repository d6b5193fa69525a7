// How a leader splits what it sends, without any of the code that counts the bytes.

import ../raft/config { Config }
import ../raft/core { Core }
import ../raft/log { Entry }
import ../raft/message { Message }
import ./messages { end_of }
import ./positions { size_of }

pub spec fn bytes_in(entries: [Entry]) -> Int { entries.sum(entry => entry.command?.size else 0) }

pub spec fn fits(entries: [Entry], max_bytes: Size?) -> Bool {
  if max_bytes is some(limit) { bytes_in(entries) <= limit } else { true }
}

// An append is within the limit, unless it's one command that's over it by itself.
pub spec fn keeps_limit(config: Config, message: Message) -> Bool {
  :append(append) = message.body else return true
  append.entries.size == 1 or fits(append.entries, config.max_append_bytes)
}

// True if the messages from `first` on are appends that go from the index `after` to `last`, each
// from where the one before it ended, and only the last has room for another entry.
pub spec fn is_split(core: Core, after: Int, last: Int, messages: [Message], first: Int) -> Bool {
  0 <= first < messages.size
    and start_in(messages[first]) == after
    and end_in(messages[messages.size - 1]) == last
    and every at in first..messages.size - 1 {
      end_in(messages[at]) == start_in(messages[at + 1]) and is_full(core, messages[at])
    }
}

// These are -1, which is no index, for any message but an append.
pub spec fn start_in(message: Message) -> Int {
  if message.body is :append(append) { append.previous.index } else { -1 }
}

pub spec fn end_in(message: Message) -> Int {
  if message.body is :append(append) { end_of(append) } else { -1 }
}

// True if the message has some entries, and would be over the limit with the log's next one.
pub spec fn is_full(core: Core, message: Message) -> Bool {
  log = core.log
  start = start_in(message)
  end = end_in(message)
  log.last_dropped.index <= start < end < size_of(log)
    and not fits(
      log.slots[start - log.slot_offset..=end - log.slot_offset],
      core.config.max_append_bytes,
    )
}
