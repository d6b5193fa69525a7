//! A small host: copies of a key-value store that agree on their `key=value` commands.
//!
//! The disks and the network are in memory, so that it runs anywhere and always the same way.
//! `Replica::obey` is the part that a real service would write with files and sockets.
use std::collections::{BTreeMap, VecDeque};
use stet_raftcore::{Body, Config, Instruction, Message, Node, Role, Save, Saved};

pub type Result<T> = std::result::Result<T, Box<dyn std::error::Error>>;

pub struct Replica {
    pub node: Node,
    pub store: BTreeMap<String, String>,
    /// The last index that the store includes.
    pub applied: usize,
    /// How often the store has been replaced by a snapshot since the copy started.
    pub restores: usize,
    /// Saves that have been started, and that a power cut would lose.
    writing: VecDeque<Save>,
}

impl Replica {
    fn start(config: &Config, disk: &Saved) -> Result<Replica> {
        // The store isn't saved, so it's built again from the snapshot and the entries after it.
        let node = Node::new(config, disk, 0)?;
        Ok(Replica {
            node,
            store: BTreeMap::new(),
            applied: 0,
            restores: 0,
            writing: VecDeque::new(),
        })
    }

    fn obey(&mut self, instructions: Vec<Instruction>, network: &mut VecDeque<Message>) {
        for instruction in instructions {
            match instruction {
                Instruction::Save(save) => self.writing.push_back(save),
                Instruction::Send(message) => network.push_back(message),
                Instruction::Apply(committed) => {
                    self.applied = committed.index;
                    if let Some(command) = committed.entry.command {
                        self.apply(&String::from_utf8_lossy(&command));
                    }
                }
                Instruction::Restore(snapshot) => {
                    self.store = decode(&snapshot.state);
                    self.applied = snapshot.last.index;
                    self.restores += 1;
                }
            }
        }
    }

    /// `key=value` sets a key, and `key` alone removes it.
    fn apply(&mut self, command: &str) {
        match command.split_once('=') {
            Some((key, value)) => self.store.insert(key.into(), value.into()),
            None => self.store.remove(command),
        };
    }

    /// Finishes the writes, and only then confirms them.
    fn sync(&mut self, disk: &mut Saved, network: &mut VecDeque<Message>) -> Result<()> {
        for save in self.writing.drain(..) {
            write(disk, save);
        }
        let instructions = self.node.confirm(disk.number)?;
        self.obey(instructions, network);
        Ok(())
    }
}

/// Makes one save. A real disk has to make all of it or none.
pub fn write(disk: &mut Saved, save: Save) {
    (disk.number, disk.term, disk.vote) = (save.number, save.term, save.vote);
    disk.owner = Some(save.owner);
    let base = disk.snapshot.as_ref().map_or(0, |snapshot| snapshot.last.index);
    disk.log.truncate(save.keep - base);
    if let Some(snapshot) = save.snapshot {
        // A leader's snapshot may be past the end of the log.
        disk.log.drain(..disk.log.len().min(snapshot.last.index - base));
        disk.snapshot = Some(snapshot);
    }
    disk.log.extend(save.entries);
}

/// Writes each key and each value after its length.
fn encode(store: &BTreeMap<String, String>) -> Vec<u8> {
    let mut bytes = Vec::new();
    for text in store.iter().flat_map(|(key, value)| [key, value]) {
        bytes.extend((text.len() as u64).to_be_bytes());
        bytes.extend(text.as_bytes());
    }
    bytes
}

fn decode(mut bytes: &[u8]) -> BTreeMap<String, String> {
    let mut next = || {
        let (length, rest) = bytes.split_first_chunk()?;
        let (text, rest) = rest.split_at(u64::from_be_bytes(*length) as usize);
        bytes = rest;
        Some(String::from_utf8_lossy(text).into_owned())
    };
    std::iter::from_fn(|| Some((next()?, next()?))).collect()
}

pub struct Cluster {
    /// A copy whose power is off is `None`.
    pub replicas: Vec<Option<Replica>>,
    pub disks: Vec<Saved>,
    pub snapshots_sent: usize,
    /// Says whether the network delivers a message.
    pub carries: Box<dyn Fn(&Message) -> bool>,
    network: VecDeque<Message>,
    seed: u64,
}

impl Cluster {
    pub fn new(size: usize, seed: u64) -> Result<Cluster> {
        let mut cluster = Cluster {
            replicas: (0..size).map(|_| None).collect(),
            disks: vec![Saved::with_defaults(); size],
            snapshots_sent: 0,
            carries: Box::new(|_| true),
            network: VecDeque::new(),
            seed,
        };
        for id in 0..size {
            cluster.power_on(id)?;
        }
        Ok(cluster)
    }

    pub fn power_on(&mut self, id: usize) -> Result<()> {
        let config = Config::with_defaults(id, self.replicas.len());
        self.replicas[id] = Some(Replica::start(&config, &self.disks[id])?);
        Ok(())
    }

    pub fn power_off(&mut self, id: usize) {
        self.replicas[id] = None;
    }

    /// Lets time pass. After each tick, the disks and the network finish all their work.
    pub fn run(&mut self, ticks: usize) -> Result<()> {
        for _ in 0..ticks {
            for replica in self.replicas.iter_mut().flatten() {
                self.seed = self.seed.wrapping_mul(6364136223846793005).wrapping_add(1);
                let instructions = replica.node.tick((self.seed >> 32) as u32)?;
                replica.obey(instructions, &mut self.network);
            }
            while self.sync_disks()? | self.deliver_messages()? {}
        }
        Ok(())
    }

    /// Returns whether there was anything to write.
    pub fn sync_disks(&mut self) -> Result<bool> {
        let mut was_busy = false;
        for (replica, disk) in self.replicas.iter_mut().zip(&mut self.disks) {
            if let Some(replica) = replica.as_mut().filter(|replica| !replica.writing.is_empty()) {
                replica.sync(disk, &mut self.network)?;
                was_busy = true;
            }
        }
        Ok(was_busy)
    }

    /// Returns whether there was anything to deliver.
    pub fn deliver_messages(&mut self) -> Result<bool> {
        let was_busy = !self.network.is_empty();
        while let Some(message) = self.network.pop_front() {
            self.snapshots_sent += usize::from(matches!(message.body, Body::Snapshot(_)));
            if !(self.carries)(&message) {
                continue;
            }
            if let Some(replica) = &mut self.replicas[message.to] {
                let instructions = replica.node.receive(&message)?;
                replica.obey(instructions, &mut self.network);
            }
        }
        Ok(was_busy)
    }

    /// Runs until some copy leads, and returns its id.
    pub fn wait_for_leader(&mut self) -> Result<usize> {
        for _ in 0..1000 {
            self.run(1)?;
            for (id, replica) in self.replicas.iter().enumerate() {
                let Some(replica) = replica else { continue };
                if replica.node.status()?.role == Role::Leader {
                    return Ok(id);
                }
            }
        }
        Err("no leader was elected".into())
    }

    pub fn propose(&mut self, id: usize, commands: &[impl AsRef<str>]) -> Result<()> {
        let replica = self.replicas[id].as_mut().ok_or("that copy is off")?;
        let commands: Vec<Vec<u8>> = commands.iter().map(|text| text.as_ref().into()).collect();
        let proposal = replica.node.propose(&commands)?;
        replica.obey(proposal.instructions, &mut self.network);
        Ok(())
    }

    /// Has each copy that's on replace what it has applied with a snapshot of its store.
    pub fn compact(&mut self) -> Result<()> {
        for replica in self.replicas.iter_mut().flatten() {
            let instructions = replica.node.compact(replica.applied, &encode(&replica.store))?;
            replica.obey(instructions, &mut self.network);
        }
        Ok(())
    }
}
