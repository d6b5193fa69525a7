# raftcore

The election and log replication decisions of Raft, as a library for Rust. SPEC.md says what it's for.
