//! The time that it takes to drop entries from a long log, in the built library.
use raftcore_demo::Result;
use std::time::{Duration, Instant};
use stet_raftcore::{
    Append, Body, Config, Entry, Instruction, Message, Node, Position, Saved, Snapshot,
};

fn entries(count: usize) -> Vec<Entry> {
    vec![Entry { term: 1, command: Some(vec![7; 100]) }; count]
}

fn from_leader(body: Body) -> Message {
    Message { from: 1, to: 0, term: 1, body }
}

/// Adds `count` entries after the index `last`, and commits them all.
fn append(last: usize, count: usize) -> Message {
    let previous = Position { index: last, term: 1 };
    from_leader(Body::Append(Append { previous, entries: entries(count), commit: last + count }))
}

/// Returns a follower with `count` entries, which are all committed and applied.
fn follower_with(count: usize) -> Result<Node> {
    let saved = Saved { term: 1, log: entries(count), ..Saved::with_defaults() };
    let mut node = Node::new(&Config::with_defaults(0, 3), &saved, count)?;
    node.receive(&append(count, 0))?;
    Ok(node)
}

#[test]
fn two_million_entries_are_compacted_a_thousand_at_a_time_in_under_two_seconds() -> Result<()> {
    let mut node = follower_with(2_000_000)?;
    let start = Instant::now();
    for index in (1000..=2_000_000).step_by(1000) {
        let instructions = node.compact(index, &index.to_be_bytes())?;
        let [Instruction::Save(save)] = &instructions[..] else { panic!("{instructions:?}") };
        node.confirm(save.number)?;
    }
    assert!(start.elapsed() < Duration::from_secs(2), "took {:?}", start.elapsed());

    let status = node.status()?;
    assert_eq!((status.snapshot, status.last.index), (2_000_000, 2_000_000));
    Ok(())
}

/// Each way in which a copy comes to drop entries.
#[derive(Clone, Copy, Debug)]
enum Way {
    Compacting,
    CompactingAsTheLogGrows,
    TakingSnapshots,
}

/// The time that it takes to drop the first 50,000 entries of a log, `step` at a time.
fn time_to_drop(way: Way, step: usize, length: usize) -> Result<Duration> {
    let mut node = follower_with(length)?;
    let start = Instant::now();
    for index in (step..=50_000).step_by(step) {
        if let Way::CompactingAsTheLogGrows = way {
            node.receive(&append(length + index - step, step))?;
        }
        let snapshot = Snapshot { last: Position { index, term: 1 }, state: vec![0; 8] };
        let instructions = match way {
            Way::TakingSnapshots => node.receive(&from_leader(Body::Snapshot(snapshot)))?,
            _ => node.compact(index, &snapshot.state)?,
        };
        let [Instruction::Save(save)] = &instructions[..] else { panic!("{instructions:?}") };
        node.confirm(save.number)?;
    }
    Ok(start.elapsed())
}

#[test]
fn dropping_entries_takes_no_longer_for_all_those_that_are_kept() -> Result<()> {
    for way in [Way::Compacting, Way::CompactingAsTheLogGrows, Way::TakingSnapshots] {
        for step in [100, 10] {
            let short = time_to_drop(way, step, 50_000)?;
            let long = time_to_drop(way, step, 1_000_000)?;

            // The slack is for a busy machine, and for the one time that a growing log moves.
            let limit = 3 * short + Duration::from_millis(500);
            assert!(long < limit, "{way:?}, {step} at a time: {long:?} against {short:?}");
        }
    }
    Ok(())
}
