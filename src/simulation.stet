// The world around the nodes: a clock, an unreliable network, the power supply, and a client that
// follows a script. The same seed always gives the same simulation.
import random
import ./cluster { Cluster }
import ./command { CommandId, Entry, NodeId }
import ./scratch { Crash }
import ./script { Action, Outage }
import ./trial { AttemptLimit }

const delivery_chance = 0.5  // for each packet in each tick, so packets overtake each other
const duplicate_chance = 0.01
const client_timeout = 30  // This and the rest are in ticks.
const timer_interval = (20, 40)
const reboot_time = (10, 40)
pub const patience = 50_000  // with no progress, before the simulation is called off

// Every node talks to every other, so the work grows with the square of this.
pub type NodeCount = Int where 1 <= it <= 99
pub type Percent = Int where 0 <= it <= 100
pub type PerThousand = Int where 0 <= it <= 1000

pub data Settings {
  node_count: NodeCount,
  attempts: AttemptLimit,
  loss: Percent,
  power_cuts: PerThousand,  // the chance in each tick that a random node loses power, if it's up
  seed: Int,
}

// A command's first turn, or a rerun of it. The nodes may attempt it several times, and its verdict
// goes at this position.
pub data Run { id: CommandId, position: Size }

// What happened to a node. Unlike the nodes, the simulation knows a crash from a power cut.
pub type Happening =
  | committed(CommandId)
  | finished_attempt(CommandId)
  | crashed(Run)
  | lost_power(during: Run?)
  | restarted
  | gave_up(CommandId)
  | isolated
  | rejoined
  | settled(position: Size)

pub data Event { tick: Int, node: NodeId, what: Happening }

// A script that has been played out. It's complete if every node has finished with every command
// and retry, and otherwise it was called off.
pub type Simulation {
  pub readonly cluster: Cluster,
  pub readonly events: List<Event>,
  pub readonly ticks: Int,
  pub readonly is_complete: Bool,
}
  // No node has counted more failures at a command than it had deaths while trying it.
  claim every id, node in @cluster.nodes {
    every position, command in node.docket.tried {
      node.trial.failures_at(position) <= death_count(@events, id, Run { id: command.id, position })
    }
  }

// Nodes can talk if they're on the same island, or if neither is on one.
data Island { id: Size, until: Int }

data Machine { down_until: Int? = none, timer_at: Int = 0, island: Island? = none }

data Client {
  next_action: Size = 0,
  asleep_until: Int = 0,
  contact: NodeId = 0,    // the node that it's talking to
  asked_at: Int? = none,  // when it last sent the next action's entry
}

type World {
  settings: Settings,
  cluster: Cluster,
  machines: List<Machine>,
  rng: random.Rng,
  client: Client = Client {},
  now: Int = 0,
  busy_until: Int = 0,  // the last progress, or the end of the last wait or fault in the script
  events: List<Event> = [],
}
  claim @machines.size == @cluster.nodes.size == @settings.node_count
  claim every node in @cluster.nodes { node.trial.limit == @settings.attempts }

  // Each failure that a node has counted, or will count when it boots, is a death in the timeline.
  claim every id, node in @cluster.nodes {
    every position, command in node.docket.tried {
      node.trial.failures_at(position) + Int(
        @machines[id].down_until is not none
          and node.trial.is_running
          and node.trial.position == position
      ) <= death_count(@events, id, Run { id: command.id, position })
    }
  }

  claim every method { identical(@settings, old @settings) }

// How often the node crashed or lost power during this run of a command.
pub spec fn death_count(events: [Event], node: NodeId, run: Run) -> Int {
  events.count(
    event => event.node == node and (event.what == :crashed(run) or event.what == :lost_power(run))
  )
}

pub fn play(actions: [Action], settings: Settings) -> Simulation {
  claim result.cluster.nodes.size == settings.node_count
  claim every node in result.cluster.nodes { node.trial.limit == settings.attempts }
  claim if result.is_complete {
    every node in result.cluster.nodes {
      node.docket.finished() == actions.count(action => action is :submit(_))
    }
  }

  var world = World {
    settings,
    cluster: Cluster(settings.node_count, settings.attempts),
    machines: List.filled(settings.node_count, Machine {}),
    rng: random.new(settings.seed),
  }

  entry_count = actions.count(action => action is :submit(_))
  loop {
    is_complete = world.client.next_action == actions.size
      and world.cluster.nodes.all(node => node.docket.finished() == entry_count)
    if is_complete or world.now > world.busy_until + patience {
      return Simulation {
        cluster: world.cluster,
        events: world.events,
        ticks: world.now,
        is_complete,
      }
    }

    world.now += 1
    world.move_packets()
    world.follow_script(actions)
    world.cut_power_at_random()
    for node in 0..settings.node_count { world.run_machine(node) }
  }
}

fn World.move_packets(edit self) {
  // Going backward leaves the replies for a later tick.
  for at in reverse 0..@cluster.packets.size {
    if not @rng.chance(delivery_chance) { continue }
    (from, to) = (@cluster.packets[at].from, @cluster.packets[at].to)
    is_lost = from != to and @rng.below(100) < @settings.loss
    if not is_lost and @is_up(to) and @machines[from].island == @machines[to].island {
      @deliver(at, to)
    }

    if not @rng.chance(duplicate_chance) { @cluster.discard(at) }
  }
}

fn World.deliver(edit self, at: Size, to: NodeId) {
  (settled, finished) = (@cluster.nodes[to].trial.position, @cluster.nodes[to].docket.finished())
  @cluster.deliver(at)
  for position in settled..@cluster.nodes[to].trial.position {
    @note_progress(to, :settled(position))
  }

  // A retry that changes nothing has no verdict, but getting past it is progress too.
  if @cluster.nodes[to].docket.finished() > finished { @busy_until = max(@busy_until, @now) }
}

// The client sends one entry at a time. It waits for that to be committed, but not for a verdict.
fn World.follow_script(edit self, actions: [Action]) {
  while @now >= @client.asleep_until and actions.get(@client.next_action) is some(action) {
    match action {
      :submit(entry) => if not @press_for(entry) { return }
      :cut(outage) => for node in outage.nodes { @cut_power(node, @allow_for(outage.ticks)) }
      :isolate(outage) => @isolate(outage)
      :wait(ticks) => @client.asleep_until = @allow_for(ticks)
    }

    @client.next_action += 1
  }
}

// Sends the entry, or sends it to another node if it's overdue. Returns true once it's committed.
fn World.press_for(edit self, entry: Entry) -> Bool {
  if @is_up(@client.contact) and @cluster.nodes[@client.contact].has_committed(entry.id()) {
    @note_progress(@client.contact, :committed(entry.id()))
    @client.asked_at = none
    return true
  }

  if @client.asked_at is some(asked_at) {
    if @now < asked_at + client_timeout { return false }
    @client.contact = @rng.below(@machines.size)
  }

  @client.asked_at = @now
  if @is_up(@client.contact) { @cluster.request(@client.contact, entry) }
  false
}

fn World.isolate(edit self, outage: Outage) {
  island = Island { id: @client.next_action, until: @allow_for(outage.ticks) }
  for node in outage.nodes {
    @machines[node].island = island
    @note(node, :isolated)
  }
}

// Returns when a wait or a fault of this length will end. Nothing is called off before then.
fn World.allow_for(edit self, ticks: Int) -> Int {
  @busy_until = max(@busy_until, @now + ticks)
  @now + ticks
}

fn World.cut_power_at_random(edit self) {
  if @rng.below(1000) >= @settings.power_cuts { return }
  node = @rng.below(@machines.size)
  if @is_up(node) { @cut_power(node, @after(reboot_time)) }
}

fn World.cut_power(edit self, node: NodeId, until: Int) {
  is_in_attempt = @is_up(node) and @cluster.nodes[node].trial.is_running
  @note(node, :lost_power(if is_in_attempt { @on_trial(node) } else { none }))
  @machines[node].down_until = max(@machines[node].down_until else until, until)
}

fn World.run_machine(edit self, node: NodeId) {
  if @machines[node].island is some(island) and @now >= island.until {
    @machines[node].island = none
    @note(node, :rejoined)
  }

  if @machines[node].down_until is some(until) {
    if @now >= until { @boot(node) }
    return
  }

  if @now >= @machines[node].timer_at {
    @cluster.fire_timer(node)
    @machines[node].timer_at = @after(timer_interval)
  }

  @work(node)
}

fn World.work(edit self, node: NodeId) {
  proved require node < @machines.size, @is_up(node)

  was_running = @cluster.nodes[node].trial.is_running
  @cluster.work(node) catch Crash(_) {
    @note_progress(node, :crashed(@on_trial(node)))
    @machines[node].down_until = @after(reboot_time)
    return
  }

  if @cluster.nodes[node].trial.is_running {
    @busy_until = max(@busy_until, @now)
  } else if was_running {
    @note_progress(node, :finished_attempt(@on_trial(node).id))
  }
}

fn World.boot(edit self, node: NodeId) {
  proved require node < @machines.size, not @is_up(node)

  was_running = @cluster.nodes[node].trial.is_running
  @cluster.restart(node)
  @machines[node].down_until = none
  @note(node, :restarted)
  if was_running and @cluster.nodes[node].trial.testimony() is not none {
    @note(node, :gave_up(@on_trial(node).id))
  }
}

fn World.is_up(self, node: NodeId) -> Bool { @machines[node].down_until is none }

// What the node is trying. It has to be trying something.
fn World.on_trial(self, node: NodeId) -> Run {
  command = @cluster.nodes[node].docket.on_trial else panic("no command is on trial")
  Run { id: command.id, position: @cluster.nodes[node].trial.position }
}

// Picks a tick that's this far ahead.
fn World.after(edit self, range: (Int, Int)) -> Int { @now + @rng.between(range.0, range.1) }

fn World.note(edit self, node: NodeId, what: Happening) {
  @events.push(Event { tick: @now, node, what })
}

fn World.note_progress(edit self, node: NodeId, what: Happening) {
  @busy_until = max(@busy_until, @now)
  @note(node, what)
}
