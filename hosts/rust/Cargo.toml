[package]
name = "raftcore-demo"
version = "0.1.0"
edition = "2021"

[dependencies]
stet_raftcore = { path = "../../dist/rust" }
