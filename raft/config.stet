// Says which copy this is, and how it paces itself.

pub type ClusterSize = Size where it == 3 or it == 5, "a cluster has three or five copies"

// The copies of a cluster are numbered from 0.
pub type NodeId = Size where it < 5

pub data Config {
  id: NodeId,
  cluster_size: ClusterSize,
  // A copy that hears from no leader asks for an election after at least this many ticks, and fewer
  // than twice as many. A leader that hears from no majority steps down after twice as many. Make
  // it well over a round trip plus two disk writes.
  election_ticks: u32 = 10,
  // How often a leader shows that it's alive.
  heartbeat_ticks: u32 = 1,
  // The most entries that a leader sends a follower without hearing back, in one append or several.
  max_in_flight: u32 = 1024,
  // How long a leader waits for a follower to acknowledge a snapshot before it may send another.
  // Make it longer than a snapshot takes to arrive, be saved and be acknowledged.
  snapshot_ticks: u32 = 50,
  // The most bytes of commands that a leader puts in one append, or none for no limit. A command
  // that's larger by itself is still sent, alone. Keep it to what the slowest link carries in half
  // of `election_ticks`, since a follower hears nothing while an append is on its way.
  max_append_bytes: Size? = 1_000_000,
}
  where id < cluster_size, "the id has to be below the cluster's size",
    1 <= heartbeat_ticks < election_ticks, "heartbeats have to come sooner than elections",
    max_in_flight >= 1, "at least one entry has to be allowed in flight",
    max_append_bytes != 0, "at least one byte has to be allowed in an append"

// The part of a `Config` that has to stay the same for as long as a copy's disk lasts.
pub data Identity { id: NodeId, cluster_size: ClusterSize }

pub fn Config.identity(self) -> Identity { Identity { id: @id, cluster_size: @cluster_size } }

pub fn Config.is_majority(self, count: Size) -> Bool { 2 * count > @cluster_size }
