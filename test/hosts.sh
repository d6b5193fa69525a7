#!/bin/sh
# Builds the crate, and runs the Rust caller and its tests.
set -eu

stet build --lib rust raftcore.stet -o dist/rust
cargo test --release --offline --quiet --manifest-path hosts/rust/Cargo.toml
cargo run --release --offline --quiet --manifest-path hosts/rust/Cargo.toml
