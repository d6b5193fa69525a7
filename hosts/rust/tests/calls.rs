//! How the library's calls look from Rust.
use stet_raftcore::{
    stet, Body, Config, Entry, Identity, Instruction, Message, Node, Position, Problem, Saved,
};

fn start() -> Node {
    Node::new(&Config::with_defaults(0, 3), &Saved::with_defaults(), 0).unwrap()
}

#[test]
fn a_vote_goes_out_once_its_save_is_confirmed() {
    let mut node = start();
    let empty = Position { index: 0, term: 0 };
    let request = Message { from: 1, to: 0, term: 1, body: Body::RequestVote(empty.clone()) };
    let instructions = node.receive(&request).unwrap();
    let [Instruction::Save(save)] = &instructions[..] else { panic!("{instructions:?}") };
    assert_eq!((save.term, save.vote), (1, Some(1)));

    let vote = Message { from: 0, to: 1, term: 1, body: Body::Vote(empty) };
    assert_eq!(node.confirm(save.number).unwrap(), [Instruction::Send(vote)]);
}

#[test]
fn a_copy_saves_nothing_until_another_says_that_it_would_vote() {
    let mut node = start();
    let mut peer = Node::new(&Config::with_defaults(1, 3), &Saved::with_defaults(), 0).unwrap();
    let asked: Vec<_> = (0..10).flat_map(|_| node.tick(0).unwrap()).collect();
    let [Instruction::Send(request), Instruction::Send(_)] = &asked[..] else {
        panic!("{asked:?}")
    };
    assert!(matches!(request.body, Body::RequestPreVote(_)) && request.term == 0);

    let answer = peer.receive(request).unwrap();
    let [Instruction::Send(yes)] = &answer[..] else { panic!("{answer:?}") };
    assert!(matches!(&node.receive(yes).unwrap()[..], [Instruction::Save(save)] if save.term == 1));
}

#[test]
fn a_refusal_arrives_as_a_problem() {
    assert!(matches!(start().confirm(1), Err(stet::Error::Failed(Problem::UnknownSave(1)))));
}

#[test]
fn a_state_that_names_no_owner_starts_and_gains_one_with_its_next_save() {
    let log = vec![Entry { term: 1, command: None }];
    let mut disk = Saved { term: 1, vote: Some(0), log, ..Saved::with_defaults() };
    let mut node = Node::new(&Config::with_defaults(1, 3), &disk, 0).unwrap();
    let instructions = node.receive(&Message { from: 0, to: 1, term: 2, body: Body::Outdated });
    let [Instruction::Save(save)] = &instructions.unwrap()[..] else { panic!("no save") };
    raftcore_demo::write(&mut disk, save.clone());

    assert!(Node::new(&Config::with_defaults(1, 3), &disk, 0).is_ok());
    assert!(matches!(
        Node::new(&Config::with_defaults(1, 5), &disk, 0),
        Err(stet::Error::Failed(Problem::WrongOwner(Identity { id: 1, cluster_size: 3 })))
    ));
}

#[test]
fn an_append_is_limited_to_a_million_bytes_by_default() {
    assert_eq!(Config::with_defaults(0, 3).max_append_bytes, Some(1_000_000));
}

#[test]
fn a_bad_config_is_rejected() {
    let hasty = Config { election_ticks: 1, ..Config::with_defaults(0, 3) };
    let restless = Config { heartbeat_ticks: 0, ..Config::with_defaults(0, 3) };
    let stalled = Config { max_in_flight: 0, ..Config::with_defaults(0, 3) };
    let cramped = Config { max_append_bytes: Some(0), ..Config::with_defaults(0, 3) };
    let (even, stranger) = (Config::with_defaults(0, 4), Config::with_defaults(3, 3));
    for config in [even, stranger, hasty, restless, stalled, cramped] {
        assert!(Node::new(&config, &Saved::with_defaults(), 0).is_err());
    }
}

#[test]
fn a_long_backlog_of_saves_is_confirmed_one_at_a_time() {
    let mut node = start();
    let backlog = 200_000;
    for term in 1..=backlog {
        let body = Body::RequestVote(Position { index: 0, term: 0 });
        node.receive(&Message { from: 1, to: 0, term, body }).unwrap();
    }
    for number in 1..=backlog {
        let instructions = node.confirm(number).unwrap();
        assert!(matches!(&instructions[..], [Instruction::Send(vote)] if vote.term == number));
    }
}
