// Makes up a script from a seed. Each round calls an election, starts some requests, and causes
// trouble while they're in flight.
import cli
import random
import ./client { Window }
import ./cluster { Count, Setup, Step }
import ./edits { Edit }
import ./network { Party, Percent }
import ./node { ClientId, NodeId }
import ./script { Script }

pub type Timeout = Duration where it > 0s, "must be above zero"

pub data Chaos {
  seed: Int = 1,          // the same seed gives the same run
  nodes: Count = 3,       // how many replicas
  clients: Count = 3,     // how many clients
  requests: Size = 40,    // how many edits, among all the clients
  rounds: Count = 8,      // how many rounds of trouble to spread them over
  window: Window = 4,     // how many requests a client keeps in flight
  timeout: Timeout = 2s,  // how long a session may be idle
  loss: Percent = 10,     // the percentage of messages that are lost
  repeat: Percent = 10,   // the percentage that arrive twice
  ordered: Bool = false,  // run each client's edits in the order given
}

pub Chaos is cli.Cli

type Trouble =
  | leader_crash
  | power_cut
  | partition
  | lost_replies
  | absent_client
  | slow_client
  | clock_jump

type Writer {
  chaos: Chaos,
  rng: random.Rng,
  steps: List<Step>,
  edits_made: Size = 0,
  absences: Map<Party, Int> = Map(),  // How many more rounds each absent client stays away.
}

pub fn Chaos.script(self) -> Script {
  var writer = Writer {
    chaos: self,
    rng: random.stream(@seed, -1),  // The nodes have the streams from 0 up.
    steps: [:fault(:loss(@loss)), :fault(:repeat(@repeat))],
  }

  for round in 0..@rounds {
    writer.add_round((@requests - writer.edits_made).ceil_div(@rounds - round))
  }

  Script {
    setup: Setup {
      nodes: @nodes,
      clients: @clients,
      window: @window,
      session_timeout: @timeout,
      seed: @seed,
      ordered: if @ordered { Set.of(List.filled_by(@clients, id => ClientId(id))) } else { Set() },
    },
    client_names: List.filled_by(@clients, id => "c{id + 1}"),
    steps: take writer.steps,
  }
}

fn Writer.add_round(edit self, edit_count: Int) {
  leader = @rng.below(@chaos.nodes)  // It usually wins.
  @steps.push(:elect(leader))
  @pause(50ms, 200ms)
  for _ in 0..edit_count {
    change = @next_edit()
    @steps.push(:enqueue(@rng.below(@chaos.clients), change))
  }

  @pause(1ms, 20ms)
  var crashed = Set<NodeId>()
  for _ in 0..@rng.between(1, 2) { @cause(leader, edit crashed) }
  @pause(100ms, 700ms)
  @steps.push(:heal)
  for id in crashed { @steps.push(:restart(id)) }
  @absences.retain((_, rounds_left) => rounds_left > 0)
  for client, edit rounds_left in @absences {
    @steps.push(:fault(:isolate(client)))
    rounds_left -= 1
  }

  @pause(100ms, 700ms)
}

fn Writer.cause(edit self, leader: NodeId, edit crashed: Set<NodeId>) {
  client: Party = :client(@rng.below(@chaos.clients))
  match Trouble.all[@rng.below(Trouble.all.size)] {
    :leader_crash => @crash(leader, edit crashed)
    :power_cut => for id in 0..@chaos.nodes { @crash(id, edit crashed) }
    :partition => {
      var side: List<NodeId> = [leader]
      for _ in 0..@rng.below(@chaos.nodes.ceil_div(2)) {
        side.push_unique(@rng.below(@chaos.nodes))
      }

      @steps.push(:fault(:partition(side)))
    }
    :lost_replies => @steps.push(:fault(:deafen(client)))
    :absent_client => {
      @steps.push(:fault(:deafen(client)))
      @pause(20ms, 50ms)
      @steps.push(:fault(:isolate(client)))
      @absences[client] = @rng.between(1, 3)
    }
    :slow_client => @steps.push(:fault(:delay(client, 1ms * @rng.between(100, 3000))))
    :clock_jump => @steps.push(:shift_clock(leader, 1ms * @rng.between(-3000, 3000)))
  }
}

fn Writer.crash(edit self, id: NodeId, edit crashed: Set<NodeId>) {
  if crashed.add(id) { @steps.push(:crash(id)) }
}

// Each item is different, so an edit that ran twice would show in the list.
fn Writer.next_edit(edit self) -> Edit {
  @edits_made += 1
  item = "x{@edits_made}"
  at = @rng.below(@edits_made.ceil_div(2))  // The list is about that long, so a few miss it.
  match @rng.below(4) {
    0 => :remove(at)
    1 => :insert(at, item)
    else => :append(item)
  }
}

fn Writer.pause(edit self, shortest: Duration, longest: Duration) {
  @steps.push(:wait(1ms * @rng.between(shortest.ms(), longest.ms())))
}
