// Waiting for a leader, standing in an election, and voting.

part of core

fn Core.tick_election(edit self, random: u32) -> List<Message> {
  proved require @term < last_term, @role is not :leader
  claim @role is :follower or (@role == old @role and @votes == old @votes)
  claim starts_term_fairly(old self, none, self)
  claim every message in result {
    is_truthful(self, message)
      and keeps_sending_rules(self, none, message)
      and message.to != message.from
  }

  // One draw for each wait keeps the timeouts evenly spread.
  if @waited_ticks == 0 {
    @timeout = Int(@config.election_ticks) + random % @config.election_ticks
  }

  @waited_ticks += 1
  if @waited_ticks < @timeout { [] } else { @ask(random) }
}

// A yes only counts during the wait in which it was asked for.
fn Core.restart_wait(edit self) {
  @waited_ticks = 0
  @pre_votes.clear()
}

fn Core.stand(edit self) -> List<Message> {
  proved require @term < last_term

  @enter_term(@term + 1)
  @vote = @config.id
  @role = :candidate
  @votes = List.filled(@config.cluster_size, false)
  @restart_wait()
  @awaited.clear()

  last = @log.last_position()
  List.filled_by(@config.cluster_size, to => {
    @message_to(to, if to == @config.id { :vote(last) } else { :request_vote(last) })
  })
}

// A copy that has a working leader takes no part in a later election (section 6 of the Raft paper).
// The leader may have been heard from since the candidate got its yeses.
fn Core.ignores(self, message: Message) -> Bool {
  message.body is :request_vote(_) and message.term > @term and @has_working_leader()
}

// A leader needs no timeout here, since it steps down when too few copies answer.
fn Core.has_working_leader(self) -> Bool {
  @role is :leader or (@leader is not none and @waited_ticks < @config.election_ticks)
}

// A refusal isn't sent, since the candidate would do nothing with it.
fn Core.consider_vote(edit self, candidate: NodeId, candidate_last: Position) -> List<Message> {
  proved require candidate < @config.cluster_size

  last = @log.last_position()
  if @vote is some(chosen) and chosen != candidate { return [] }
  if candidate_last.is_behind(last) { return [] }

  @vote = candidate

  // A candidate that can't hear its votes keeps asking, and mustn't put off an election for ever.
  if not @awaited.has(candidate) {
    @awaited.push(candidate)
    @restart_wait()
  }

  [@message_to(candidate, :vote(last))]
}

fn Core.count_vote(edit self, voter: NodeId, voter_last: Position) -> List<Message> {
  proved require voter < @config.cluster_size

  if @role is not :candidate or @log.last_position().is_behind(voter_last) { return [] }

  @votes[voter] = true
  if @has_won() { @take_office() } else { [] }
}

// A winner needs its own vote, which shows that its term is on disk. Otherwise it could restart,
// and win the same term again.
fn Core.has_won(self) -> Bool {
  @votes[@config.id] and @config.is_majority(@votes.count(is_granted => is_granted))
}

fn Core.take_office(edit self) -> List<Message> {
  proved require @role is :candidate

  @role = :leader
  @leader = @config.id
  progress = Progress { matched: 0, sent: @log.end(), is_probing: true }
  @progress = List.filled(@config.cluster_size, progress)

  // Entries of earlier terms can only be committed along with one of this term.
  @add_entries([Entry { term: @term, command: none }]) + @heartbeats()
}
