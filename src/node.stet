// The rules that each node follows, which are Raft's. A node does no input or output: each call
// adds to a list of effects, which its driver carries out afterward.
import random
import ./commands { Applied, Command, Outcome }
import ./machine { Machine }
import ./raft { Letter, View }
import ./replay { replay }

const heartbeat_interval = 50ms
const min_election_timeout = 150ms

pub type NodeId = Size  // From 0.
pub type ClientId = Size

// Log positions count from 1, so a position is also the size of the log up to there.
pub data Entry { term: Int, stamp: Moment, command: Command, client: ClientId? }

pub data Message { term: Int, body: Body }

pub type Body =
  | vote_request(LogEnd)
  | vote
  | append(Append)
  | accepted(Size)  // The follower's log matches the leader's up to this position.
  | rejected(Size)  // The leader should try again with the entries after this position.

pub data LogEnd { term: Int, position: Size }
pub data Append { after: LogEnd, entries: List<Entry>, committed: Size }

pub type Reply = done(Outcome) | redirect(NodeId)

pub type Effect =
  | send(NodeId, Message)
  | reply(ClientId, Reply)
  | elected(Int)
  | applied(Size, Entry, Applied)

pub type Role =
  | follower(NodeId?)       // The leader, if this node has heard from one in this term.
  | candidate(Set<NodeId>)  // Who has voted for it.
  | leader(Map<NodeId, Follower>)

// What a leader knows of one follower.
pub data Follower {
  matched: Size = 0,  // Its log is known to match up to here.
  assumed: Size,      // The next append starts after this position.
  is_awaited: Bool = false,
  until_heartbeat: Duration = 0s,
}

pub type Node {
  pub readonly id: NodeId,
  pub readonly cluster_size: Size,
  rng: random.Rng,

  // These are on disk before any effect is carried out, so they survive a crash.
  pub readonly term: Int = 0,
  pub readonly voted_for: NodeId? = none,
  pub readonly log: List<Entry> = [],

  // These are lost in a crash.
  pub readonly role: Role = :follower(none),
  // An entry is applied as soon as it's known to be committed, so `machine.position` is the commit
  // position too.
  pub readonly machine: Machine = Machine(),
  until_election: Duration = 0s,
  // The latest timestamp that it has applied, carried forward by its timer and not by its clock.
  log_time: Moment = Moment.epoch(),
}
  // A node never goes back to an earlier term, or votes twice in one, even across a crash.
  claim every method {
    @term > old @term
      or @term == old @term and (old @voted_for is none or @voted_for == old @voted_for)
  }

  // No entry that a node has applied is ever replaced. Whatever it's sent, `follow` checks this,
  // and replicas.stet proves that a real leader's append always passes.
  claim @machine.position <= @log.size
  claim every method { (old @log)[..old @machine.position].is_prefix_of(@log) }

  // Only a crash makes it apply an entry again.
  claim every method except [restart] { @machine.position >= old @machine.position }

  // Its list and its sessions are just what its own log gives, up to there.
  claim replay(@log[..@machine.position]) is some(replayed)
    and identical(replayed.machine, @machine)

pub spec fn Node.view(self) -> View {
  View {
    id: @id,
    cluster_size: @cluster_size,
    term: @term,
    voted_for: @voted_for,
    role: @role,
    log: @log,
    applied: @machine.position,
  }
}

pub fn Node.new(id: NodeId, cluster_size: Size, take rng: random.Rng) -> Node {
  require id < cluster_size
  claim identical(result.view(), View { id, cluster_size })

  var node = Node { id, cluster_size, rng }
  node.reset_election_timer()
  node
}

// Forgets all that a crash would lose. The list and the sessions are rebuilt from the log, once a
// leader says how much of it is committed.
pub fn Node.restart(edit self) {
  claim raft.is_step((old self).view(), @view(), none)

  @role = :follower(none)
  @machine = Machine()
  @log_time = Moment.epoch()
  @reset_election_timer()
}

pub fn Node.is_leader(self) -> Bool { @role is :leader(_) }

// How many entries this leader assumes that its followers have, and doesn't know that they do. It
// only falls during a term, and does so as the leader backs up through a follower's stale log.
pub fn Node.unmatched(self) -> Int {
  :leader(followers) = @role else return 0
  var total = 0
  for _, follower in followers { total += follower.assumed - follower.matched }
  total
}

// Lets some time pass. `clock` is this node's own wall clock, which is only used to stamp entries.
pub fn Node.tick(edit self, elapsed: Duration, clock: Moment, edit effects: List<Effect>) {
  claim raft.is_step((old self).view(), @view(), none)
  claim every at in old effects.size..effects.size {
    raft.may_do((old self).view(), @view(), none, effects[at])
  }

  claim every at in old @log.size..@log.size {
    @log[at].command is :tick and @log[at].client is none
  }

  @log_time = max(@log_time + elapsed, @machine.time)
  if @is_leader() {
    stamp = @stamp(clock)
    if @needs_tick(stamp) { @append(:tick, none, stamp, edit effects) }
    @replicate(elapsed, edit effects)
  } else {
    @until_election -= elapsed
    if @until_election <= 0s { @stand_for_election(edit effects) }
  }
}

// Takes a client's command. Even a retry goes through the log, since this node may have been
// replaced without knowing it, and then its table is out of date.
pub fn Node.submit(
  edit self,
  client: ClientId,
  take command: Command,
  clock: Moment,
  edit effects: List<Effect>,
) {
  claim raft.is_step((old self).view(), @view(), none)
  claim every at in old effects.size..effects.size {
    raft.may_do((old self).view(), @view(), none, effects[at])
  }

  // A leader logs the command just as it came, once, and no other node logs it.
  claim if old @role is :leader(_) {
    @log.size == old @log.size + 1
      and @log.last() is some(entry)
      and identical(entry.command, command)
      and entry.client == client
  } else {
    identical(@log, old @log)
  }

  match @role {
    :leader(_) => {
      stamp = @stamp(clock)
      @append(command, client, stamp, edit effects)
    }
    :follower(some(leader)) => effects.push(:reply(client, :redirect(leader)))
    :follower(none) | :candidate(_) => {}  // The client will time out, and try another node.
  }
}

pub fn Node.stand_for_election(edit self, edit effects: List<Effect>) {
  claim raft.is_step((old self).view(), @view(), none)
  claim every at in old effects.size..effects.size {
    raft.may_do((old self).view(), @view(), none, effects[at])
  }

  @term += 1
  @voted_for = @id
  @role = :candidate(Set())
  @reset_election_timer()
  for peer in @peers() { @send(peer, :vote_request(@log_end()), edit effects) }
  @count_vote(@id, edit effects)
}

pub fn Node.receive(edit self, from: NodeId, message: Message, edit effects: List<Effect>) {
  spec heard = Letter { from, to: old @id, message }
  claim raft.is_step((old self).view(), @view(), heard)
  claim every at in old effects.size..effects.size {
    raft.may_do((old self).view(), @view(), heard, effects[at])
  }

  // A sender that's behind needs no reply, since the next leader or candidate will reach it.
  if message.term < @term { return }
  if message.term > @term {
    if @is_leader() { @reset_election_timer() }
    @term = message.term
    @voted_for = none
    @role = :follower(none)
  }

  match message.body {
    :vote_request(end) => if @may_vote_for(from, end) {
      @voted_for = from
      @reset_election_timer()
      @send(from, :vote, edit effects)
    }
    :vote => @count_vote(from, edit effects)
    :append(append) => {
      @role = :follower(from)
      @reset_election_timer()
      answer = @follow(append, edit effects)
      @send(from, answer, edit effects)
    }
    :accepted(position) => if edit @role.follower_at(from) is some(follower) {
      follower.matched = max(follower.matched, position)
      follower.assumed = max(follower.assumed, position)
      follower.is_awaited = false
      @commit_by_majority(edit effects)
    }
    :rejected(position) => if edit @role.follower_at(from) is some(follower) {
      follower.assumed = max(follower.matched, min(follower.assumed, position))
      follower.is_awaited = false
    }
  }
}

// A candidate whose log is behind this one might lack a committed entry.
fn Node.may_vote_for(self, candidate: NodeId, theirs: LogEnd) -> Bool {
  ours = @log_end()
  (@voted_for is none or @voted_for == candidate)
    and (theirs.term, theirs.position) >= (ours.term, ours.position)
}

fn Node.count_vote(edit self, voter: NodeId, edit effects: List<Effect>) {
  if edit @role is :candidate(voters) {
    voters.add(voter)
    if not is_majority(voters.size, @cluster_size) { return }
    @role = :leader(Map.of(@peers(), peer => (peer, Follower { assumed: @log.size })))
    effects.push(:elected(@term))
  }
}

// A leader whose clock is behind the log carries on from the log's time. Otherwise, one timestamp
// from far in the future would stop all expiry until the other clocks had caught up with it.
fn Node.stamp(self, clock: Moment) -> Moment {
  latest = @log.last()?.stamp else Moment.epoch()
  max(clock, max(latest, @log_time))
}

fn Node.needs_tick(self, stamp: Moment) -> Bool {
  // A new leader can't commit the entries that it inherited until one of its own follows them.
  if @log_end().term != @term { return true }

  // A leader never expires a session by itself. It logs the time, and every replica then does.
  @machine.position == @log.size and @machine.has_idle_session(stamp)
}

fn Node.append(
  edit self,
  take command: Command,
  client: ClientId?,
  stamp: Moment,
  edit effects: List<Effect>,
) {
  @log.push(Entry { term: @term, stamp, command, client })
  @commit_by_majority(edit effects)  // A leader with no followers is a majority by itself.
}

// A follower gets new entries only when it has answered the last append. Until then it gets empty
// heartbeats, so that one that's down isn't sent an ever longer backlog.
fn Node.replicate(edit self, elapsed: Duration, edit effects: List<Effect>) {
  claim identical(@view(), View { ..(old self).view(), role: @role })
  claim if old @role is :leader(_) { raft.knows_no_more(old @role, @role) }
  claim if old @role is :leader(was) and @role is :leader(now) {
    every position: Size { raft.copies(now, position) == raft.copies(was, position) }
  }

  claim (old effects).is_prefix_of(effects)
  claim every at in old effects.size..effects.size {
    effects[at] is :send(_, message)
      and message.term == @term
      and message.body is :append(append)
      and raft.is_cut_from(append, @log)
      and append.committed == @machine.position
  }

  if edit @role is :leader(followers) {
    for peer, edit follower in followers {
      follower.until_heartbeat -= elapsed
      has_news = not follower.is_awaited and follower.assumed < @log.size
      if not has_news and follower.until_heartbeat > 0s { continue }
      append = Append {
        after: end_of(@log[..follower.assumed]),
        entries: if has_news { copy @log[follower.assumed..] } else { [] },
        committed: @machine.position,
      }

      effects.push(:send(peer, Message { term: @term, body: :append(append) }))
      follower.is_awaited = true
      follower.until_heartbeat = heartbeat_interval
    }
  }
}

// Takes a leader's entries, and returns the answer for it.
fn Node.follow(edit self, append: Append, edit effects: List<Effect>) -> Body {
  proved require @role is :follower(_)
  claim if raft.fits_onto(append, old @log) {
    result is :accepted(position)
      and position == append.after.position + append.entries.size
      and raft.follows((old self).view(), @view(), append)
  } else {
    result is :rejected(_) and identical(self, old self)
  }

  claim @id == old @id and @cluster_size == old @cluster_size
  claim (old effects).is_prefix_of(effects)
  claim every at in old effects.size..effects.size {
    raft.tells_of(@log, @machine.position, effects[at])
  }

  start = append.after.position
  if start > @log.size { return :rejected(@log.size) }
  ours = end_of(@log[..start])
  if ours.term != append.after.term {
    // Skip back over that whole term, and not an entry at a time.
    return :rejected(@log.partition_point(entry => entry.term < ours.term))
  }

  // An append may be late or repeated, so only a real conflict removes entries.
  for offset, entry in append.entries {
    invariant raft.takes_entries(old @log, @log, start, append.entries[..offset])

    at = start + offset
    if at < @log.size {
      if @log[at].term == entry.term { continue }
      if at < @machine.position { panic("a leader contradicted a committed entry") }
      @log.truncate(at)
    }

    @log.push(entry)
  }

  matched = start + append.entries.size
  @apply_up_to(min(append.committed, matched), edit effects)
  :accepted(matched)
}

fn Node.commit_by_majority(edit self, edit effects: List<Effect>) {
  claim identical(@view(), (old self).view().applied_to(@machine.position))
  claim if @role is :leader(_) { raft.commits(@view(), old @machine.position) }
  claim (old effects).is_prefix_of(effects)
  claim every at in old effects.size..effects.size {
    raft.tells_of(@log, @machine.position, effects[at])
  }

  :leader(followers) = @role else return
  held = followers.map((_, follower) => follower.matched) + [@log.size]
  position = held_by_majority(held, @cluster_size)

  // An entry from an earlier term can still be replaced, even if a majority has it.
  if end_of(@log[..position]).term == @term { @apply_up_to(position, edit effects) }
}

// The last position that a majority has, given how far each node's log matches.
fn held_by_majority(held: [Size], cluster_size: Size) -> Size {
  claim result == 0 or 2 * held.count(size => size >= result) > cluster_size

  var best: Size = 0
  for position in held {
    if position > best and is_majority(held.count(size => size >= position), cluster_size) {
      best = position
    }
  }

  best
}

fn Node.apply_up_to(edit self, position: Size, edit effects: List<Effect>) {
  require position <= @log.size
  claim identical(@view(), (old self).view().applied_to(max(old @machine.position, position)))
  claim (old effects).is_prefix_of(effects)
  claim every at in old effects.size..effects.size {
    raft.tells_of(@log, @machine.position, effects[at])
  }

  last_opens = @last_opens(position)
  for at in @machine.position..position {
    invariant @machine.position == at
    invariant every told in old effects.size..effects.size {
      raft.tells_of(@log, position, effects[told])
    }

    entry = @log[at]
    applied = @machine.apply(entry.stamp, entry.command)
    effects.push(:applied(at + 1, entry, applied))
    if @client_to_answer(at, applied.outcome, last_opens) is some(client) {
      prove every outcome: Outcome {
        if raft.gives(applied, outcome) { raft.answers(@log[..at + 1], client, outcome) }
      }

      send_replies(client, applied, edit effects)
    }
  }
}

// Who gets a reply, now that the entry at this index has had this outcome.
fn Node.client_to_answer(
  self,
  at: Size,
  outcome: Outcome,
  last_opens: Map<ClientId, Int>,
) -> ClientId? {
  entry = @log[at]

  // Only the leader that took a command replies to it, and to the held requests that it releases.
  // If that leader is gone by then, they still run, and their client has to retry for the answers.
  if not (@is_leader() and entry.term == @term) { return none }
  client = try entry.client
  match outcome {
    :held(_, _) => none  // The entry that releases it will answer it.
    // A client takes the first session that it's told of, and after an outage its earlier ones may
    // have expired. So of the opens that commit together, only each client's last is answered.
    :opened(_, _) if last_opens[client] != at => none
    else => client
  }
}

// The index in the log of each client's last open, among the unapplied entries up to this position.
fn Node.last_opens(self, position: Size) -> Map<ClientId, Int> {
  var last = Map<ClientId, Int>()
  for at in @machine.position..position {
    if @log[at].command is :open(_, _, _) and @log[at].client is some(client) { last[client] = at }
  }

  last
}

// Tells the client of an entry's outcome, and of each request that the entry released.
fn send_replies(client: ClientId, applied: Applied, edit effects: List<Effect>) {
  proved require applied.outcome is not :held(_, _)
  claim (old effects).is_prefix_of(effects)
  claim every at in old effects.size..effects.size {
    effects[at] is :reply(to, :done(outcome)) and to == client and raft.gives(applied, outcome)
  }

  effects.push(:reply(client, :done(applied.outcome)))
  for run in applied.released {
    effects.push(:reply(client, :done(:decided(run.id, :executed(run.answer)))))
  }
}

fn Role.follower_at(self, id: NodeId) -> edit Follower? {
  if edit self is :leader(followers) { followers.get(id) } else { none }
}

fn Node.log_end(self) -> LogEnd { end_of(@log) }

fn end_of(log: [Entry]) -> LogEnd { LogEnd { term: log.last()?.term else 0, position: log.size } }

fn is_majority(count: Size, cluster_size: Size) -> Bool {
  // Any two majorities have a node in common.
  claim result == (count + count > cluster_size)

  count > cluster_size / 2
}

// The timeout is random so that two nodes seldom stand at once, and split the vote.
fn Node.reset_election_timer(edit self) {
  @until_election = min_election_timeout + 1ms * @rng.below(min_election_timeout.ms())
}

fn Node.peers(self) -> List<NodeId> {
  List.filled_by(@cluster_size, id => NodeId(id)).filter(id => id != @id)
}

fn Node.send(self, to: NodeId, take body: Body, edit effects: List<Effect>) {
  effects.push(:send(to, Message { term: @term, body }))
}
