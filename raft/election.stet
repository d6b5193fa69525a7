// Standing for election, and voting.

part of core

fn Core.tick_election(edit self, random: u32) -> List<Message> {
  proved require @term < last_term

  // One draw for each wait keeps the timeouts evenly spread.
  if @elapsed == 0 {
    @timeout = Int(@config.election_ticks) + random % @config.election_ticks
  }

  @elapsed += 1
  if @elapsed < @timeout { [] } else { @stand() }
}

fn Core.stand(edit self) -> List<Message> {
  proved require @term < last_term

  @enter_term(@term + 1)
  @vote = @config.id
  @role = :candidate
  @votes = List.filled(@config.cluster_size, false)
  @elapsed = 0
  @awaited.clear()

  last = last_position(@log)
  List.filled_by(@config.cluster_size, to => {
    @message_to(to, if to == @config.id { :vote(last) } else { :request_vote(last) })
  })
}

// A copy that has a working leader takes no part in a later election (section 6 of the Raft paper).
// Otherwise a candidate that can't hear would unseat each leader in turn, and a long repair would
// never finish.
fn Core.ignores(self, message: Message) -> Bool {
  message.body is :request_vote(_) and message.term > @term and @has_working_leader()
}

// A leader needs no timeout here, since it steps down when too few copies answer.
fn Core.has_working_leader(self) -> Bool {
  @role is :leader or (@leader is not none and @elapsed < @config.election_ticks)
}

// A refusal isn't sent, since the candidate would do nothing with it.
fn Core.consider_vote(edit self, candidate: NodeId, candidate_last: Position) -> List<Message> {
  proved require candidate < @config.cluster_size

  last = last_position(@log)
  if @vote is some(chosen) and chosen != candidate { return [] }
  if candidate_last.is_behind(last) { return [] }

  @vote = candidate

  // A candidate that can't hear its votes keeps asking, and mustn't put off an election for ever.
  if not @awaited.has(candidate) {
    @awaited.push(candidate)
    @elapsed = 0
  }

  [@message_to(candidate, :vote(last))]
}

fn Core.count_vote(edit self, voter: NodeId, voter_last: Position) -> List<Message> {
  proved require voter < @config.cluster_size

  if @role is not :candidate or last_position(@log).is_behind(voter_last) { return [] }

  @votes[voter] = true
  if @has_won() { @take_office() } else { [] }
}

// A winner needs its own vote, which shows that its term is on disk. Otherwise it could restart,
// and win the same term again.
fn Core.has_won(self) -> Bool {
  @votes[@config.id] and @config.is_majority(@votes.count(is_granted => is_granted))
}

fn Core.take_office(edit self) -> List<Message> {
  proved require @role is :candidate

  @role = :leader
  @leader = @config.id
  progress = Progress { matched: 0, sent: @log.size, is_probing: true }
  @progress = List.filled(@config.cluster_size, progress)

  // Entries of earlier terms can only be committed along with one of this term.
  @add_entries([Entry { term: @term, command: none }]) + @heartbeats()
}
