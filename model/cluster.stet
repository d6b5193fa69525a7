// A whole cluster in one value: real nodes, with hosts that do what the library asks of them, on a
// network and disks that behave as badly as it allows. Each method is one thing that can happen.

import ../raftcore { Node }
import ../raft/config { Config }
import ../raft/message { Message }
import ../raft/outbox { Committed, Instruction }
import ../raft/storage { Save, Saved }

pub data Machine {
  node: Node,
  // `states[n]` is what the disk holds once save n has reached it.
  states: List<Saved>,
  // The last save that the host has confirmed. A power cut may lose those after it.
  confirmed: Size,
}

pub type Cluster {
  pub readonly machines: List<Machine>,
  // Every message that has been sent. Any of them may arrive at any time, and any number of times.
  pub readonly sent: List<Message> = [],
  // Everything that any copy has been told to apply.
  pub readonly applied: List<Committed> = [],
}

// Starts copies with empty disks, which differ from `config` only in their ids.
pub fn Cluster.new(config: Config) -> Cluster {
  var machines = List<Machine>()
  for id in 0..config.cluster_size {
    node = Node.new(Config { ..config, id }, Saved {}, 0)
    machines.push(Machine { node, states: [Saved {}], confirmed: 0 })
  }

  Cluster { machines }
}

pub fn Cluster.tick(edit self, id: Size, random: u32) {
  instructions = @machines[id].node.tick(random)
  @obey(id, instructions)
}

pub fn Cluster.deliver(edit self, id: Size, message_at: Size) {
  instructions = @machines[id].node.receive(@sent[message_at])
  @obey(id, instructions)
}

pub fn Cluster.propose(edit self, id: Size, commands: [List<u8>]) {
  proposal = @machines[id].node.propose(commands)
  @obey(id, proposal.instructions)
}

pub fn Cluster.confirm(edit self, id: Size, number: Size) {
  instructions = @machines[id].node.confirm(number)
  @machines[id].confirmed = max(@machines[id].confirmed, number)
  @obey(id, instructions)
}

// Cuts a machine's power, and starts it again. The saves after `last_kept` are lost.
pub fn Cluster.restart(edit self, id: Size, last_kept: Size, applied: Size) {
  require id < @machines.size, @machines[id].confirmed <= last_kept < @machines[id].states.size

  edit machine = @machines[id]
  machine.node = Node.new(machine.node.core.config, machine.states[last_kept], applied)
  machine.states.truncate(last_kept + 1)
  machine.confirmed = last_kept
}

fn Cluster.obey(edit self, id: Size, instructions: [Instruction]) {
  edit states = @machines[id].states
  for instruction in instructions {
    match instruction {
      :save(save) => states.push(written(states[states.size - 1], save))
      :send(message) => @sent.push(message)
      :apply(committed) => @applied.push(committed)
    }
  }
}

fn written(disk: Saved, save: Save) -> Saved {
  var log = copy disk.log[..save.keep]
  log.extend(save.entries)
  Saved { number: save.number, term: save.term, vote: save.vote, log }
}
