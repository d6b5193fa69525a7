// Asking whether the others would vote, before standing (section 9.6 of Ongaro's thesis). A copy
// that couldn't win keeps its term, so it has nothing to unseat a leader with.

part of core

fn Core.ask(edit self, random: u32) -> List<Message> {
  proved require @term < last_term

  @become_follower()
  @restart_wait()
  @pre_votes = List.filled_by(@config.cluster_size, peer => peer == @config.id)

  // The round isn't saved, so chance has to keep it from those before a restart.
  @round = @round +% (u64(random) + 1)

  request = PreVoteRequest { round: @round, last: @log.last_position() }
  var messages = List<Message>()
  for peer in 0..@config.cluster_size {
    if peer != @config.id { messages.push(@message_to(peer, :request_pre_vote(request))) }
  }

  messages
}

fn Core.consider_pre_vote(self, asker: NodeId, request: PreVoteRequest) -> List<Message> {
  if @has_working_leader() or request.last.is_behind(@log.last_position()) { return [] }
  [@message_to(asker, :pre_vote(request.round))]
}

fn Core.count_pre_vote(edit self, peer: NodeId, round: u64) -> List<Message> {
  proved require peer < @config.cluster_size

  if @pre_votes.is_empty() or round != @round { return [] }

  @pre_votes[peer] = true
  if @config.is_majority(@pre_votes.count(is_yes => is_yes)) { @stand() } else { [] }
}
