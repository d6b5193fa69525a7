//! The default limit on the bytes in an append, run through the built library.
use raftcore_demo::{Cluster, Result};
use stet_raftcore::{Body, Message};

/// A transport that drops appends with over 4 MiB of commands. None may have over 100 commands.
fn fits(message: &Message) -> bool {
    let Body::Append(append) = &message.body else { return true };
    let commands = append.entries.iter().filter_map(|entry| entry.command.as_ref());
    assert!(commands.clone().count() <= 100);
    commands.map(Vec::len).sum::<usize>() <= 4 << 20
}

#[test]
fn a_follower_catches_up_on_20_mb_over_a_transport_that_carries_4_mib() -> Result<()> {
    let mut cluster = Cluster::new(3, 1)?;
    let leader = cluster.wait_for_leader()?;
    cluster.run(1)?;
    let term = cluster.disks[leader].term;

    let away = (leader + 1) % 3;
    cluster.carries = Box::new(move |sent| fits(sent) && sent.from != away && sent.to != away);
    for batch in 0..20 {
        let commands: Vec<_> = (0..100).map(|key| format!("{key:02}={batch:09997}")).collect();
        cluster.propose(leader, &commands)?;
        cluster.run(1)?;
    }
    assert_eq!(cluster.disks[away].log.len(), 1);

    cluster.carries = Box::new(fits);
    cluster.run(10)?;
    for replica in cluster.replicas.iter().flatten() {
        let status = replica.node.status()?;
        assert_eq!((replica.applied, status.leader, status.term), (2001, Some(leader), term));
    }
    assert!(cluster.disks[away].log == cluster.disks[leader].log);
    Ok(())
}
