// Raft's rules for one copy, as if its disk were instant.

part catch_up, election, pre_vote, replication, screening, snapshots, stepping_down

import ../claims/messages {
  all_keep_sending_rules, are_truthful, has_valid_term, is_truthful, keeps_sending_rules,
}
import ../claims/own_disk { acknowledges_self, saves_what_it_tells_itself }
import ../claims/positions { entries_of, is_same }
import ../claims/pre_vote { starts_term_fairly }
import ../claims/splitting { is_split, keeps_limit, start_in }
import ../claims/stepping_down { counts_contact, counts_tick, follows_term, sender_in_term }
import ../claims/steps { adds_no_command, is_compacted, is_kept, is_step }
import ./config { Config, NodeId }
import ./log { Entry, Index, Log, Position, Snapshot, Term, count_fitting, last_term }
import ./message { Append, AppendTail, Body, Message, PreVoteRequest, Rejection }

pub type Role = follower | candidate | leader

pub type Core {
  pub readonly config: Config,
  pub readonly term: Term,
  // The candidate that this copy voted for in this term.
  pub readonly vote: NodeId?,
  pub readonly log: Log,
  // The entries up to here are known to be settled for good.
  pub readonly commit: Index = 0,
  pub readonly role: Role = :follower,
  // The leader of this term, if it's known.
  pub readonly leader: NodeId? = none,
  // Which copies have voted for this one. Only a candidate uses it.
  pub readonly votes: List<Bool>,
  // How far each copy has got, including this one. Only a leader uses it.
  pub readonly progress: List<Progress> = [],
  // The ticks since a leader last sent heartbeats.
  ticks_since_heartbeat: Int = 0,
  // Which copies have said that they would vote for this one. It's empty unless this one is asking.
  pub readonly pre_votes: List<Bool> = [],
  // The round of its latest request, which a yes has to name.
  pub readonly round: u64 = 0,
  // The ticks since the copy's wait for a leader began, and the number at which it asks for an
  // election. A leader doesn't use them.
  pub readonly waited_ticks: Int = 0,
  timeout: Int = 0,
  // The candidates that have restarted that wait since this copy last stood or heard from a leader.
  awaited: List<NodeId> = [],
}
  claim @log.snapshot_index() <= @commit <= @log.end(), @votes.size == @config.cluster_size
  claim @role is :follower or (@term >= 1 and @vote == @config.id)
  claim @role is :follower or @leader == if @role is :leader { some(@config.id) } else { none }
  claim if @vote is some(candidate) { candidate < @config.cluster_size }
  claim @role is :leader or @log.last_dropped.index == @log.snapshot_index()
  claim if @pre_votes.size > 0 {
    @pre_votes.size == @config.cluster_size
      and @role is :follower
      and @leader is none
      and @term < last_term
  }
  claim if @role is :leader {
    @progress.size == @config.cluster_size and every progress in @progress {
      max(progress.matched, @log.last_dropped.index) <= progress.sent <= @log.end()
    }
  }

// What the rules decided about one event.
pub data Decision {
  // Any entries that the log has up to this index are as they were, and any after it are new.
  keep: Index,
  // A copy sends its own vote and acknowledgments to itself, so that they wait for the disk as any
  // others do.
  messages: List<Message>,
}

pub fn Core.new(config: Config, term: Term, vote: NodeId?, take log: Log) -> Core {
  proved require if vote is some(candidate) { candidate < config.cluster_size }
  proved require log.last_dropped.index == log.snapshot_index()

  commit = log.snapshot_index()
  Core { config, term, vote, log, commit, votes: List.filled(config.cluster_size, false) }
}

// `is_saving` says that the copy has a save that the host hasn't confirmed.
pub fn Core.tick(edit self, random: u32, is_saving: Bool = false) -> Decision {
  require @term < last_term
  claim is_step(old self, none, self), adds_no_command(old self, self)
  claim is_kept(old @log, @log, result.keep)
  claim are_truthful(self, result.messages), all_keep_sending_rules(self, none, result.messages)
  claim saves_what_it_tells_itself(old self, self, result)
  claim acknowledges_self(old self, none, self, result)
  claim is_same(old @log, @log)
  claim counts_tick(old self, is_saving, self)
  claim starts_term_fairly(old self, none, self), @vote == old @vote, result.keep == @log.end()

  // No copy goes on leading after two election timeouts without a majority.
  claim if @role is :leader { @has_heard_majority(2 * Int(@config.election_ticks)) }

  keep = @log.end()
  Decision {
    keep,
    messages: if @role is :leader { @tick_leader(is_saving) } else { @tick_election(random) },
  }
}

fn Core.tick_leader(edit self, is_saving: Bool) -> List<Message> {
  proved require @role is :leader

  @tick_contact(is_saving)
  if @role is not :leader { return [] }

  @tick_catch_ups()
  @tick_heartbeat()
}

pub fn Core.propose(edit self, commands: [List<u8>]) -> Decision {
  require @role is :leader
  claim is_step(old self, none, self)
  claim is_kept(old @log, @log, result.keep)
  claim are_truthful(self, result.messages), all_keep_sending_rules(self, none, result.messages)
  claim saves_what_it_tells_itself(old self, self, result)
  claim acknowledges_self(old self, none, self, result)
  claim counts_contact(old self, none, self), starts_term_fairly(old self, none, self)
  claim @log.snapshot == old @log.snapshot
  claim entries_of(@log)
    == entries_of(old @log) + commands.map(command => Entry { term: @term, command })

  keep = @log.end()
  if commands.is_empty() { return Decision { keep, messages: [] } }

  entries = commands.map(command => Entry { term: @term, command })
  Decision { keep, messages: @add_entries(entries) }
}

pub fn Core.receive(edit self, message: Message) -> Decision {
  require message.from < @config.cluster_size
  proved require message.from != @config.id or message.body is :vote(_) | :accepted(_)
  proved require has_valid_term(message), not @is_contradicted_by(message)
  claim is_step(old self, message, self), adds_no_command(old self, self)
  claim is_kept(old @log, @log, result.keep)
  claim are_truthful(self, result.messages), all_keep_sending_rules(self, message, result.messages)
  claim saves_what_it_tells_itself(old self, self, result)
  claim acknowledges_self(old self, message, self, result)
  claim counts_contact(old self, sender_in_term(message, old @term), self)
  claim follows_term(old self, message, self), starts_term_fairly(old self, message, self)
  claim if message.body is :request_pre_vote(_) {
    identical(self, old self) and result.keep == @log.end()
  }

  keep = @log.end()
  if @ignores(message) { return Decision { keep, messages: [] } }

  // A yes may come from a copy whose term is behind.
  if message.term < @term and message.body is not :pre_vote(_) {
    return Decision { keep, messages: @answer_outdated(message) }
  }

  // A copy that asks may well not hear the leader, so it mustn't keep that leader in office.
  if not message.body.is_about_pre_vote() {
    if message.term > @term { @enter_term(message.term) }
    if @role is :leader { @progress[message.from].silent_ticks = 0 }
  }

  match message.body {
    :request_vote(last) => Decision { keep, messages: @consider_vote(message.from, last) }
    :vote(last) => Decision { keep, messages: @count_vote(message.from, last) }
    :append(append) => @follow(message.from, append.past(@log.snapshot.last))
    :snapshot(snapshot) => @install(message.from, snapshot)
    :accepted(position) => Decision { keep, messages: @note_accepted(message.from, position) }
    :rejected(rejection) => Decision { keep, messages: @note_rejected(message.from, rejection) }
    :outdated => Decision { keep, messages: [] }
    :request_pre_vote(request) => Decision {
      keep,
      messages: @consider_pre_vote(message.from, request),
    }
    :pre_vote(round) => Decision { keep, messages: @count_pre_vote(message.from, round) }
  }
}

fn Core.enter_term(edit self, term: Term) {
  @become_follower()
  @term = term
  @vote = none
}

// This leaves a follower's timer running. Otherwise a candidate that can't win could keep putting
// off the election of one that can.
fn Core.become_follower(edit self) {
  if @role is :leader {
    @waited_ticks = 0
    @log.move_last_dropped(@log.snapshot_index())
  }

  @role = :follower
  @leader = none
  @pre_votes.clear()
}

fn Core.answer_outdated(self, message: Message) -> List<Message> {
  match message.body {
    :request_pre_vote(_) | :request_vote(_) | :append(_) | :snapshot(_) => [
      @message_to(message.from, :outdated),
    ]
    :pre_vote(_) | :vote(_) | :accepted(_) | :rejected(_) | :outdated => []
  }
}

fn Core.message_to(self, to: NodeId, take body: Body) -> Message {
  Message { from: @config.id, to, term: @term, body }
}
