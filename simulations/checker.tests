// Checks each call of a simulation against the rules, using only what the hosts can see.

import ../model/cluster { Cluster }
import ../raft/helpers { bytes_in }
import ../raft/log { Entry, Snapshot }
import ../raft/message { Message }
import ../raft/outbox { Committed }
import ../raft/storage { Saved }
import ../raftcore { Status }
import ./run { Action }

pub data Checker {
  // The entry that was first applied at each index.
  settled: List<Entry> = [],
  // The right state at each index, which is the sum of the commands.
  sums: List<Int> = [0],
  // A snapshot is that sum as text, padded with zeros to this many bytes.
  state_width: Size = 0,
  // Whom each copy voted for in each term, and who led each term.
  votes: Map<(Size, Size), Size> = Map(),
  leaders: Map<Size, Size> = Map(),
  // For a term and a follower, a snapshot that hasn't been acknowledged.
  offers: Map<(Size, Size), Offer> = Map(),
  // For a leader and a copy, the ticks since it took office or heard from that copy. For a leader
  // and itself, the ticks that it has waited for its disk to confirm anything.
  silences: Map<(Size, Size), Int> = Map(),
}

// `age` is the leader's ticks since it sent the snapshot.
pub data Offer { index: Size, age: Int = 0 }

pub fn value_of(entry: Entry) -> Int { entry.command?.be32(0) else 0 }

fn snapshot_index_on(disk: Saved) -> Size { disk.snapshot?.last.index else 0 }

pub fn entry_on(disk: Saved, index: Size) -> Entry? {
  disk.log.get(index - snapshot_index_on(disk) - 1)
}

pub fn Checker.state_at(self, index: Size) -> List<u8> {
  copy @sums[index].zero_pad(@state_width).bytes
}

// A host that has got as far as `applied` is given the next entry, and the same one as any other.
pub fn Checker.check_applied(edit self, cluster: Cluster, committed: Committed, applied: Size) {
  expect committed.index == applied + 1
  if committed.index > @settled.size {
    receipts = cluster.receipts.filter(receipt => {
      receipt.index == committed.index and receipt.term == committed.entry.term
    })

    expect receipts.size <= 1 and receipts.first()?.command == committed.entry.command
    @settled.push(committed.entry)
    @sums.push(@sums[committed.index - 1] + value_of(committed.entry))
  }

  expect @settled[committed.index - 1] == committed.entry
  @expect_on_most_disks(cluster, committed.index)
}

// A host that has got as far as `applied` is only moved forward, to a settled position.
pub fn Checker.check_restored(self, snapshot: Snapshot, applied: Size) {
  index = snapshot.last.index
  expect index > applied and snapshot.last.term == @settled[index - 1].term
}

pub fn Checker.check_total(self, applied: Size, total: Int) { expect total == @sums[applied] }

// Expects a majority of the disks to have the entry at `index`, or the right snapshot past it.
pub fn Checker.expect_on_most_disks(self, cluster: Cluster, index: Size) {
  holders = cluster.machines.count(machine => {
    disk = machine.states[machine.confirmed]
    entry_on(disk, index) == @settled[index - 1]
      or (index <= snapshot_index_on(disk)
        and disk.snapshot?.state == @state_at(snapshot_index_on(disk)))
  })

  expect 2 * holders > cluster.machines.size
}

pub fn Checker.check_sent(edit self, cluster: Cluster, id: Size, message: Message) {
  expect message.from == id and message.to != id

  machine = cluster.machines[id]
  on_disk = machine.states[..=machine.confirmed]
  match message.body {
    :vote(_) | :request_vote(_) => {
      candidate = if message.body is :vote(_) { message.to } else { id }
      expect @votes.get_or_insert((id, message.term), candidate) == candidate
      expect on_disk.any(disk => disk.term == message.term and disk.vote == candidate)
    }
    :accepted(end) => {
      expect on_disk.any(disk => {
        disk.term == message.term
          and (end.index == 0
            or disk.snapshot?.last == end
            or entry_on(disk, end.index)?.term == end.term)
      })
    }
    :append(append) => {
      expect @leaders.get_or_insert(message.term, id) == id
      if machine.node.core.config.max_append_bytes is some(limit) and append.entries.size > 1 {
        expect bytes_in(message) <= limit
      }
    }
    :snapshot(snapshot) => {
      expect @leaders.get(message.term) == id
      if @offers.put((message.term, message.to), Offer { index: snapshot.last.index })
          is some(earlier) {
        expect earlier.age >= machine.node.core.config.snapshot_ticks
      }
    }
    :rejected(_) | :outdated | :request_pre_vote(_) | :pre_vote(_) => {}
  }
}

// Ages the snapshots that the leader of `term` has sent, and forgets those that are acknowledged.
pub fn Checker.track_offers(edit self, cluster: Cluster, term: Size, action: Action) {
  if action is :tick {
    for peer in 0..cluster.machines.size {
      if edit @offers.get((term, peer)) is some(offer) { offer.age += 1 }
    }
  } else if action is :deliver(at) and cluster.sent[at].body is :accepted(end) {
    key = (cluster.sent[at].term, cluster.sent[at].from)
    if @offers.get(key) is some(offer) and end.index >= offer.index { _ = @offers.swap_remove(key) }
  }
}

// A leader stays for as long as it hears from a majority, and not much longer.
pub fn Checker.check_office(
  edit self,
  cluster: Cluster,
  id: Size,
  action: Action,
  before: Status,
  confirmed_before: Size,
) {
  machine = cluster.machines[id]
  after = machine.node.status()
  if before.role is not :leader and after.role is not :leader { return }

  ids = List.filled_by(cluster.machines.size, peer => Size(peer))
  if before.role is not :leader {
    for peer in ids { @silences[(id, peer)] = 0 }
  } else if action is :tick {
    is_saving = machine.confirmed + 1 < machine.states.size
    for peer in ids {
      if peer != id or is_saving { @silences.increment((id, peer)) }
    }
  } else if action is :deliver(at)
      and cluster.sent[at].term == before.term
      and cluster.sent[at].body is not :request_pre_vote(_) {
    @silences[(id, cluster.sent[at].from)] = 0
  } else if machine.confirmed > confirmed_before {
    @silences[(id, id)] = 0
  }

  silences = ids.filter_map(peer => @silences.get((id, peer))).sorted()
  silence = silences[silences.size / 2]
  timeout = Int(machine.node.core.config.election_ticks)
  if after.role is :leader {
    expect silence < 2 * timeout
  } else if after.term == before.term {
    expect silence > timeout and after.leader is none
  }
}
