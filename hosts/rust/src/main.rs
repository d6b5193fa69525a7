//! Three copies keep one store in step while their leader loses power. A snapshot brings it back.
use raftcore_demo::{Cluster, Result};

fn show(cluster: &Cluster, title: &str) -> Result<()> {
    println!("{title}");
    for (id, replica) in cluster.replicas.iter().enumerate() {
        let Some(replica) = replica else {
            println!("  copy {id}: off");
            continue;
        };
        let status = replica.node.status()?;
        println!(
            "  copy {id}: {:?} in term {}, snapshot at {}, log to {}, {:?}",
            status.role, status.term, status.snapshot, status.last.index, replica.store
        );
    }
    Ok(())
}

fn main() -> Result<()> {
    let mut cluster = Cluster::new(3, 1)?;
    let first = cluster.wait_for_leader()?;
    cluster.propose(first, &["color=red", "size=9"])?;
    cluster.run(2)?;
    show(&cluster, "A leader is elected, and takes two commands.")?;

    cluster.power_off(first);
    let second = cluster.wait_for_leader()?;
    cluster.propose(second, &["color=blue"])?;
    cluster.run(2)?;
    show(&cluster, "It loses power, and the others carry on.")?;

    cluster.compact()?;
    cluster.propose(second, &["shape=round"])?;
    cluster.run(2)?;
    show(&cluster, "They compact their logs, and take another command.")?;

    cluster.power_on(first)?;
    cluster.run(2)?;
    show(&cluster, "It restarts, and catches up by a snapshot and the entry after it.")
}
