// A whole cluster in one value, on a network that behaves as badly as the library allows. Each
// public method is one thing that can happen to it.

import ../raft/config { Config }
import ../raft/message { Message }
import ../raft/outbox { Committed, Instruction }
import ./machine { Event, Machine }

pub type Cluster {
  pub readonly machines: List<Machine>,
  // Every message that has been sent. Any of them may arrive at any time, and any number of times.
  pub readonly sent: List<Message> = [],
  // Everything that any copy has been told to apply.
  pub readonly applied: List<Committed> = [],
}

// Starts copies with empty disks, which differ from `config` only in their ids.
pub fn Cluster.new(config: Config) -> Cluster {
  var machines = List<Machine>()
  for id in 0..config.cluster_size { machines.push(Machine.new(Config { ..config, id })) }
  Cluster { machines }
}

pub fn Cluster.tick(edit self, id: Size, random: u32) { @handle(id, :tick(random)) }

pub fn Cluster.deliver(edit self, id: Size, message_at: Size) {
  @handle(id, :receive(@sent[message_at]))
}

pub fn Cluster.propose(edit self, id: Size, commands: [List<u8>]) {
  @handle(id, :propose(commands))
}

pub fn Cluster.confirm(edit self, id: Size, number: Size) { @handle(id, :confirm(number)) }

// Cuts a machine's power, and starts it again. The saves after `last_kept` are lost.
pub fn Cluster.restart(edit self, id: Size, last_kept: Size, applied: Size) {
  @machines[id].restart(last_kept, applied)
}

fn Cluster.handle(edit self, id: Size, event: Event) {
  instructions = @machines[id].handle(event)
  record(instructions, edit @sent, edit @applied)
}

fn record(instructions: [Instruction], edit sent: List<Message>, edit applied: List<Committed>) {
  for instruction in instructions {
    match instruction {
      :save(_) => {}
      :send(message) => sent.push(message)
      :apply(committed) => applied.push(committed)
    }
  }
}
