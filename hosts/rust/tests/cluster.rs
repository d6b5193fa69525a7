//! Whole clusters, run through the built library.
use raftcore_demo::{Cluster, Result};
use stet_raftcore::{Entry, Role, Saved};

fn values(cluster: &Cluster, key: &str) -> Vec<Option<String>> {
    cluster.replicas.iter().flatten().map(|replica| replica.store.get(key).cloned()).collect()
}

#[test]
fn five_copies_carry_on_without_two_but_not_without_three() -> Result<()> {
    let mut cluster = Cluster::new(5, 7)?;
    for _ in 0..2 {
        let leader = cluster.wait_for_leader()?;
        cluster.power_off(leader);
    }
    let leader = cluster.wait_for_leader()?;
    cluster.propose(leader, &["a=1"])?;
    cluster.run(2)?;
    assert_eq!(values(&cluster, "a"), vec![Some("1".into()); 3]);

    cluster.power_off(leader);
    assert!(cluster.wait_for_leader().is_err());
    Ok(())
}

#[test]
fn an_applied_command_survives_a_power_cut_everywhere() -> Result<()> {
    let mut cluster = Cluster::new(3, 2)?;
    let leader = cluster.wait_for_leader()?;
    cluster.propose(leader, &["a=1"])?;
    cluster.run(1)?;
    cluster.propose(leader, &["a=2"])?;
    cluster.deliver_messages()?; // Every copy has this one, but none has saved it.
    assert_eq!(values(&cluster, "a"), vec![Some("1".into()); 3]);

    for id in 0..3 {
        cluster.power_off(id);
        cluster.power_on(id)?;
    }
    cluster.run(100)?;
    assert_eq!(values(&cluster, "a"), vec![Some("1".into()); 3]);
    Ok(())
}

#[test]
fn a_command_that_only_an_old_leader_saved_is_replaced() -> Result<()> {
    let mut cluster = Cluster::new(3, 3)?;
    let old = cluster.wait_for_leader()?;
    let others = [(old + 1) % 3, (old + 2) % 3];
    others.iter().for_each(|&id| cluster.power_off(id));
    cluster.propose(old, &["lost=1", "lost=2", "lost=3"])?;
    cluster.run(5)?;

    cluster.power_off(old);
    others.iter().try_for_each(|&id| cluster.power_on(id))?;
    let new = cluster.wait_for_leader()?;
    cluster.propose(new, &["kept=1"])?;
    cluster.power_on(old)?;
    cluster.run(3)?;
    assert_eq!(values(&cluster, "lost"), vec![None; 3]);
    assert_eq!(values(&cluster, "kept"), vec![Some("1".into()); 3]);
    Ok(())
}

#[test]
fn a_copy_catches_up_on_a_million_commands() -> Result<()> {
    let mut cluster = Cluster::new(5, 4)?;
    cluster.power_off(4);
    let leader = cluster.wait_for_leader()?;
    for batch in 0..10_000 {
        let commands: Vec<_> = (0..100).map(|key| format!("{key}={batch}")).collect();
        cluster.propose(leader, &commands)?;
        cluster.run(1)?;
    }
    cluster.power_on(4)?;
    cluster.run(2)?;
    assert_eq!(values(&cluster, "99"), vec![Some("9999".into()); 5]);
    Ok(())
}

#[test]
fn a_leader_that_hears_nobody_steps_down_and_refuses_commands() -> Result<()> {
    let mut cluster = Cluster::new(3, 5)?;
    let leader = cluster.wait_for_leader()?;
    (1..3).for_each(|step| cluster.power_off((leader + step) % 3));
    cluster.run(19)?;
    cluster.propose(leader, &["a=1"])?;
    cluster.run(1)?;
    let refusal = cluster.propose(leader, &["a=2"]).unwrap_err();
    assert!(refusal.to_string().contains("no leader is known"), "{refusal}");
    Ok(())
}

/// Starts a copy from this term, and a log whose entries have these terms.
fn start_from(cluster: &mut Cluster, id: usize, term: usize, terms: &[usize]) -> Result<()> {
    let log = terms.iter().map(|&term| Entry { term, command: None }).collect();
    cluster.disks[id] = Saved { term, log, ..Saved::with_defaults() };
    cluster.power_on(id)
}

/// Offers `key=1` at each tick, until every copy that's on has applied it. Returns the leader.
fn offer(cluster: &mut Cluster, key: &str) -> Result<usize> {
    for _ in 0..300 {
        let leaders = cluster.replicas.iter().enumerate().filter_map(|(id, replica)| {
            let status = replica.as_ref()?.node.status().unwrap();
            (status.role == Role::Leader).then_some((status.term, id))
        });
        if let Some((_, leader)) = leaders.max() {
            if values(cluster, key).iter().all(Option::is_some) {
                return Ok(leader);
            }
            cluster.propose(leader, &[format!("{key}=1")])?;
        }
        cluster.run(1)?;
    }
    Err("some copy applied nothing".into())
}

#[test]
fn copies_with_later_terms_and_shorter_logs_rejoin() -> Result<()> {
    for seed in 0..100 {
        let mut cluster = Cluster::new(3, seed)?;
        start_from(&mut cluster, 0, 9, &[1])?;
        start_from(&mut cluster, 1, 2, &[1, 2])?;
        cluster.power_off(2);
        assert_eq!(offer(&mut cluster, "a")?, 1);

        start_from(&mut cluster, 2, 50, &[1])?;
        offer(&mut cluster, "b")?;
    }
    Ok(())
}
