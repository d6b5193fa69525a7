//! Clusters that compact, run through the built library.
use raftcore_demo::{Cluster, Replica, Result};

fn replica(cluster: &Cluster, id: usize) -> &Replica {
    cluster.replicas[id].as_ref().expect("the copy is on")
}

#[test]
fn a_snapshot_brings_a_copy_back_and_outlasts_a_power_cut() -> Result<()> {
    let mut cluster = Cluster::new(3, 1)?;
    let leader = cluster.wait_for_leader()?;
    let away = (leader + 1) % 3;
    cluster.propose(leader, &["gone=1"])?;
    cluster.run(2)?;
    cluster.power_off(away);
    cluster.propose(leader, &["gone", "a=b=c", "=", "lines=1\n2"])?;
    cluster.run(2)?;
    cluster.compact()?;
    cluster.propose(leader, &["later=1"])?;

    for _ in 0..2 {
        cluster.power_on(away)?;
        cluster.run(2)?;
        assert_eq!(replica(&cluster, away).store, replica(&cluster, leader).store);
        assert_eq!((replica(&cluster, away).restores, cluster.snapshots_sent), (1, 1));
        assert_eq!(cluster.disks[away].log.len(), 1);
        cluster.power_off(away);
    }
    Ok(())
}

#[test]
fn a_million_commands_leave_few_entries_on_any_disk() -> Result<()> {
    let mut cluster = Cluster::new(3, 2)?;
    let leader = cluster.wait_for_leader()?;
    for batch in 0..1000 {
        let commands: Vec<_> =
            (1..=1000).map(|n| format!("count={:094}", 1000 * batch + n)).collect();
        cluster.propose(leader, &commands)?;
        while cluster.sync_disks()? | cluster.deliver_messages()? {}
        cluster.run(1)?;
        assert!(cluster.disks.iter().all(|disk| disk.log.len() <= 10_001));
        if batch % 10 == 9 {
            cluster.compact()?;
            cluster.sync_disks()?;
        }
    }
    cluster.run(1)?;
    for id in 0..3 {
        assert_eq!(replica(&cluster, id).store["count"].parse::<usize>()?, 1_000_000);
    }
    assert_eq!(cluster.snapshots_sent, 0);
    Ok(())
}
