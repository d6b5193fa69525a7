// The election and log replication decisions of Raft, for a host that owns storage, transport and
// randomness.
