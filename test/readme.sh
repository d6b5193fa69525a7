#!/bin/sh
# Builds the example in README.md as a crate of its own, and expects it to print what's shown there.
set -eu

block() { awk -v fence="\`\`\`$1" '/^```/ { inside = ($0 == fence); next } inside' README.md; }

crate=tmp/readme
mkdir -p $crate/src
stet build --lib rust raftcore.stet -o $crate/dist/rust
block rust > $crate/src/main.rs
cat > $crate/Cargo.toml <<END
[package]
name = "readme"
version = "0.1.0"
edition = "2021"

[dependencies]
stet_raftcore = { path = "dist/rust" }
END

cargo run --offline --quiet --manifest-path $crate/Cargo.toml > $crate/printed.txt
block text | diff - $crate/printed.txt
