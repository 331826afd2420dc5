// The rules that each node follows, which are Raft's. A node does no input or output: each call
// adds to a list of effects, which its driver carries out afterward.
import random

const heartbeat_interval = 50ms
const min_election_timeout = 150ms

pub type NodeId = Size  // From 0.

pub data Message { term: Int, body: Body }

pub type Body = vote_request | vote | heartbeat

pub type Effect = send(NodeId, Message) | elected(Int)

pub type Role =
  | follower(NodeId?)       // The leader, if this node has heard from one in this term.
  | candidate(Set<NodeId>)  // Who has voted for it.
  | leader

pub type Node {
  pub readonly id: NodeId,
  pub readonly cluster_size: Size,
  rng: random.Rng,

  // These are on disk before any effect is carried out, so they survive a crash.
  pub readonly term: Int = 0,
  pub readonly voted_for: NodeId? = none,

  // These are lost in a crash.
  pub readonly role: Role = :follower(none),
  timer: Duration = 0s,
}
  // A node never goes back to an earlier term, or votes twice in one, even across a crash.
  claim every method {
    @term > old @term
      or @term == old @term and (old @voted_for is none or @voted_for == old @voted_for)
  }

pub fn Node.new(id: NodeId, cluster_size: Size, take rng: random.Rng) -> Node {
  require id < cluster_size

  var node = Node { id, cluster_size, rng }
  node.reset_election_timer()
  node
}

// Forgets all that a crash would lose.
pub fn Node.restart(edit self) {
  @role = :follower(none)
  @reset_election_timer()
}

pub fn Node.is_leader(self) -> Bool { @role is :leader }

// Lets some time pass.
pub fn Node.tick(edit self, elapsed: Duration, edit effects: List<Effect>) {
  @timer -= elapsed
  if @timer > 0s { return }
  if @is_leader() { @send_heartbeats(edit effects) } else { @stand_for_election(edit effects) }
}

pub fn Node.stand_for_election(edit self, edit effects: List<Effect>) {
  @term += 1
  @voted_for = @id
  @role = :candidate(Set())
  @reset_election_timer()
  for peer in @peers() { @send(peer, :vote_request, edit effects) }
  @count_vote(@id, edit effects)
}

pub fn Node.receive(edit self, from: NodeId, message: Message, edit effects: List<Effect>) {
  // A sender that's behind needs no reply, since the next leader or candidate will reach it.
  if message.term < @term { return }
  if message.term > @term {
    if @is_leader() { @reset_election_timer() }
    @term = message.term
    @voted_for = none
    @role = :follower(none)
  }

  match message.body {
    :vote_request => if @may_vote_for(from) {
      @voted_for = from
      @reset_election_timer()
      @send(from, :vote, edit effects)
    }
    :vote => @count_vote(from, edit effects)
    :heartbeat => {
      @role = :follower(from)
      @reset_election_timer()
    }
  }
}

fn Node.may_vote_for(self, candidate: NodeId) -> Bool {
  @voted_for is none or @voted_for == candidate
}

fn Node.count_vote(edit self, voter: NodeId, edit effects: List<Effect>) {
  if edit @role is :candidate(voters) {
    voters.add(voter)
    if not is_majority(voters.size, @cluster_size) { return }
    @role = :leader
    effects.push(:elected(@term))
    @send_heartbeats(edit effects)
  }
}

fn Node.send_heartbeats(edit self, edit effects: List<Effect>) {
  @timer = heartbeat_interval
  for peer in @peers() { @send(peer, :heartbeat, edit effects) }
}

fn is_majority(count: Size, cluster_size: Size) -> Bool {
  // Any two majorities have a node in common.
  claim result == (count + count > cluster_size)

  count > cluster_size / 2
}

// The timeout is random so that two nodes seldom stand at once, and split the vote.
fn Node.reset_election_timer(edit self) {
  @timer = min_election_timeout + 1ms * @rng.below(min_election_timeout.ms())
}

fn Node.peers(self) -> List<NodeId> {
  List.filled_by(@cluster_size, id => NodeId(id)).filter(id => id != @id)
}

fn Node.send(self, to: NodeId, take body: Body, edit effects: List<Effect>) {
  effects.push(:send(to, Message { term: @term, body }))
}
