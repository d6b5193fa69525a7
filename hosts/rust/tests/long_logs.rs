//! The time that it takes to drop entries from a long log, in the built library.
use raftcore_demo::Result;
use std::time::{Duration, Instant};
use stet_raftcore::{Append, Body, Config, Entry, Instruction, Message, Node, Position, Saved};

fn entries(count: usize) -> Vec<Entry> {
    vec![Entry { term: 1, command: Some(vec![7; 100]) }; count]
}

fn from_leader(body: Body) -> Message {
    Message { from: 1, to: 0, term: 1, body }
}

/// Adds `count` entries after the index `last`, and commits them all.
fn append(last: usize, count: usize) -> Message {
    let previous = Position { index: last, term: 1 };
    from_leader(Body::Append(Append { previous, entries: entries(count), commit: last + count }))
}

/// Returns a follower with `count` entries, which are all committed and applied.
fn follower_with(count: usize) -> Result<Node> {
    let saved = Saved { term: 1, log: entries(count), ..Saved::with_defaults() };
    let mut node = Node::new(&Config::with_defaults(0, 3), &saved, count)?;
    node.receive(&append(count, 0))?;
    Ok(node)
}

#[test]
fn two_million_entries_are_compacted_a_thousand_at_a_time_in_under_two_seconds() -> Result<()> {
    let mut node = follower_with(2_000_000)?;
    let start = Instant::now();
    for index in (1000..=2_000_000).step_by(1000) {
        let instructions = node.compact(index, &index.to_be_bytes())?;
        let [Instruction::Save(save)] = &instructions[..] else { panic!("{instructions:?}") };
        node.confirm(save.number)?;
    }
    assert!(start.elapsed() < Duration::from_secs(2), "took {:?}", start.elapsed());

    let status = node.status()?;
    assert_eq!((status.snapshot, status.last.index), (2_000_000, 2_000_000));
    Ok(())
}
