// A whole cluster in one value, on a network that behaves as badly as the library allows. Each
// public method is one thing that can happen to it.

import ../raft/config { Config }
import ../raft/message { Message }
import ../raft/outbox { Committed, Instruction }
import ./history { History }
import ./machine { Event, Machine }
import ./safety { after_turn, describes, first_history, is_recorded, with_disk }
import ./safety {
  instructions_are_described, restart_is_described, start_is_described, turn_is_described,
}

pub type Cluster {
  pub readonly machines: List<Machine>,
  // Every message that has been sent. Any of them may arrive at any time, and any number of times.
  pub readonly sent: List<Message> = [],
  // Everything that any copy has been told to apply.
  pub readonly applied: List<Committed> = [],
  history: ProofOnly<History>,
}
  claim describes(@history, @machines, @sent, @applied)

// Starts copies with empty disks, which differ from `config` only in their ids.
pub fn Cluster.new(config: Config) -> Cluster {
  var machines = List<Machine>()
  for id in 0..config.cluster_size { machines.push(Machine.new(Config { ..config, id })) }
  proof start_is_described(machines)
  history: ProofOnly<History> = proof_only(first_history(machines))
  Cluster { machines, history }
}

pub fn Cluster.tick(edit self, id: Size, random: u32) { @handle(id, :tick(random)) }

pub fn Cluster.deliver(edit self, id: Size, message_at: Size) {
  @handle(id, :receive(@sent[message_at]))
}

pub fn Cluster.propose(edit self, id: Size, commands: [List<u8>]) {
  @handle(id, :propose(commands))
}

pub fn Cluster.confirm(edit self, id: Size, number: Size) { @handle(id, :confirm(number)) }

// Cuts a machine's power, and starts it again. The saves after `last_kept` are lost.
pub fn Cluster.restart(edit self, id: Size, last_kept: Size, applied: Size) {
  @machines[id].restart(last_kept, applied)
  proof restart_is_described(@history, id, old @machines, @machines[id], @sent, @applied)
  @history = proof_only(with_disk(@history, id, @machines[id]))
}

fn Cluster.handle(edit self, id: Size, event: Event) {
  proved require if event is :receive(message) { @sent.has(message) }

  instructions = @machines[id].handle(event)
  proof turn_is_described(@history, id, old @machines, event, @machines[id], @sent, @applied)
  @history = proof_only(after_turn(@history, id, (old @machines)[id], @machines[id]))

  record(instructions, edit @sent, edit @applied)
  proof instructions_are_described(
    @history,
    id,
    @machines,
    instructions,
    old @sent,
    old @applied,
    @sent,
    @applied,
  )
}

fn record(instructions: [Instruction], edit sent: List<Message>, edit applied: List<Committed>) {
  claim is_recorded(instructions, old sent, old applied, sent, applied)

  for instruction in instructions {
    match instruction {
      :save(_) => {}
      :send(message) => sent.push(message)
      :apply(committed) => applied.push(committed)
    }
  }
}
