// The first layer of the proof that replicas agree: a term has at most one leader.
//
// Each layer keeps a record of the cluster's past, which only the proofs see. It says when that
// record `is_sound`, when it `fits` a node, and when it `backs` a message that's on its way. Then
// it shows that any step which keeps the rules in raft.stet keeps all three.
import ../node { LogEnd, NodeId }
import ../raft { Letter, View }

pub data Step { before: View, after: View, heard: Letter? }

// `end` is where the candidate's log ended when it stood.
pub data Vote { candidate: NodeId, end: LogEnd }

pub spec data Elections {
  terms: List<Int>,                              // Each node's current term.
  votes: SpecMap<(Int, Int), Vote> = SpecMap(),  // By voter and term.
  leaders: SpecMap<Int, NodeId> = SpecMap(),     // By term.
}

pub spec fn Elections.size(self) -> Int { @terms.size }

pub spec fn Elections.has_voted(self, voter: Int, term: Int, candidate: NodeId) -> Bool {
  @votes.get((voter, term)) is some(vote) and vote.candidate == candidate
}

pub spec fn Elections.has_won(self, candidate: NodeId, term: Int) -> Bool {
  opaque
  2 * range_list(0, @size()).count(voter => @has_voted(voter, term, candidate)) > @size()
}

pub spec fn Elections.is_sound(self) -> Bool {
  (every term in @terms { term >= 0 })
    and (every voter: Int, term: Int {
      if @votes.get((voter, term)) is some(vote) {
        0 <= voter < @size()
          and term <= @terms[voter]
          and @votes.get((vote.candidate, term)) == vote
      }
    })
    and every term: Int {
      if @leaders.get(term) is some(leader) {
        leader < @size() and 0 <= term <= @terms[leader] and @has_won(leader, term)
      }
    }
}

pub spec fn Elections.fits(self, node: View) -> Bool {
  own_vote = @votes.get((node.id, node.term))
  node.id < node.cluster_size
    and node.cluster_size == @size()
    and @terms[node.id] == node.term
    and own_vote?.candidate == node.voted_for
    and match node.role {
      :follower(_) => true
      :candidate(voters) => own_vote == Vote { candidate: node.id, end: raft.log_end(node.log) }
        and @leaders.get(node.term) != node.id
        and every voter in voters { @has_voted(voter, node.term, node.id) }
      :leader(followers) => @leaders.get(node.term) == node.id
        and every id, _ in followers { id < @size() and id != node.id }
    }
}

pub spec fn Elections.backs(self, letter: Letter) -> Bool {
  match letter.message.body {
    :vote_request(end) => @votes.get((letter.from, letter.message.term))
      == Vote { candidate: letter.from, end }
    :vote => @has_voted(letter.from, letter.message.term, letter.to)
    else => true
  }
}

pub spec fn Elections.allows(self, step: Step) -> Bool {
  @is_sound()
    and @fits(step.before)
    and raft.is_step(step.before, step.after, step.heard)
    and if step.heard is some(letter) { letter.to == step.before.id and @backs(letter) }
}

pub spec fn Elections.after(self, step: Step) -> Elections {
  node = step.after
  var next = self
  if node.id < @size() { next.terms = @terms.with_item_at(node.id, node.term) }
  if node.voted_for is some(candidate) and not @votes.has((node.id, node.term)) {
    end = if step.heard?.message.body is some(:vote_request(theirs)) {
      theirs
    } else {
      raft.log_end(node.log)
    }

    next.votes = @votes.with_entry((node.id, node.term), Vote { candidate, end })
  }

  if node.role is :leader(_) and not @leaders.has(node.term) {
    next.leaders = @leaders.with_entry(node.term, node.id)
  }

  next
}

// Nothing that was recorded is ever changed.
pub spec fn Elections.leads_to(self, later: Elections) -> Bool {
  later.size() == @size()
    and (every id in 0..@size() { @terms[id] <= later.terms[id] })
    and (every voter: Int, term: Int {
      if @votes.get((voter, term)) is some(vote) { later.votes.get((voter, term)) == vote }
    })
    and every term: Int {
      if @leaders.get(term) is some(leader) { later.leaders.get(term) == leader }
    }
}

// Whether this is the step in which the node wins its election.
pub spec fn Step.wins(self) -> Bool {
  @after.role is :leader(_) and not (@before.role is :leader(_) and @before.term == @after.term)
}

pub proof fn step_keeps(past: Elections, step: Step) {
  require past.allows(step)

  spec next = past.after(step)
  claim past.leads_to(next) and next.is_sound() and next.fits(step.after)
  claim every other: View {
    if past.fits(other) and other.id != step.before.id { next.fits(other) }
  }

  claim if step.wins() {
    not past.leaders.has(step.after.term)
      and next.votes.get((step.after.id, step.after.term))
        == Vote { candidate: step.after.id, end: raft.log_end(step.after.log) }
  }

  prove past.leads_to(next)
  prove every term: Int {
    if past.leaders.get(term) is some(leader) { next.has_won(leader, term) }
  } by {
    if past.leaders.get(term) is some(leader) { a_win_lasts(past, next, leader, term) }
  }

  if step.wins() {
    winner_has_majority(past, step)
    if past.leaders.get(step.after.term) is some(leader) {
      one_winner(next, leader, step.after.id, step.after.term)
    }
  }
}

proof fn winner_has_majority(past: Elections, step: Step) {
  require past.allows(step), step.wins()
  claim past.after(step).has_won(step.after.id, step.after.term)

  next = past.after(step)
  if step.heard is some(letter) {
    if step.before.role is :candidate(voters) {
      backers = if voters.has(letter.from) { voters.keys() } else { voters.keys() + [letter.from] }
      votes_add_up(next, backers, step.after.id, step.after.term)
    }
  } else {
    votes_add_up(next, [step.after.id], step.after.id, step.after.term)
  }
}

proof fn votes_add_up(past: Elections, voters: [NodeId], candidate: NodeId, term: Int) {
  require voters.all_distinct(voter => voter), 2 * voters.size > past.size()
  require every voter in voters {
    voter < past.size() and past.has_voted(voter, term, candidate)
  }

  claim past.has_won(candidate, term)

  backers = range_list(0, past.size()).filter(voter => past.has_voted(voter, term, candidate))
  prove every voter in voters {
    range_list(0, past.size())[voter] == voter and backers.has(Int(voter))
  }

  pigeonhole(voters, voter => Int(voter), backers)
}

proof fn a_win_lasts(past: Elections, later: Elections, candidate: NodeId, term: Int) {
  require past.leads_to(later), past.has_won(candidate, term)
  claim later.has_won(candidate, term)
}

proof fn one_winner(past: Elections, a: NodeId, b: NodeId, term: Int) {
  require past.has_won(a, term), past.has_won(b, term)
  claim a == b

  // Two majorities share a voter, and it voted only once.
  counts_overlap(
    range_list(0, past.size()),
    voter => past.has_voted(voter, term, a),
    voter => past.has_voted(voter, term, b),
  )
}

pub proof fn sends_are_backed(past: Elections, step: Step, letter: Letter) {
  require past.allows(step), letter.from == step.before.id
  require raft.may_send(step.before, step.after, step.heard, letter.to, letter.message)
  claim past.after(step).backs(letter)
}
