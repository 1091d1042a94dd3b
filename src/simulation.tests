import ./draw
import ./model
import ./command { Command, Job, Retry, Step }
import ./script

const calm = Settings { node_count: 3, attempts: 3, loss: 0, power_cuts: 0, seed: 1 }

fn play_script(text: Str, settings: Settings) -> Simulation {
  play(script.parse(text, settings.node_count).actions, settings)
}

// A script's faults all end, so a simulation that stops at a chosen point has to be made by hand.
pub fn called_off(take cluster: Cluster, ticks: Int) -> Simulation {
  Simulation { cluster, events: [], ticks, is_complete: false }
}

fn largest_minority(node_count: Size) -> Int { (node_count - 1) / 2 }

fn Simulation.first_tick(self, node: NodeId, what: Happening) -> Int {
  event = @events.first_where(event => event.node == node and event.what == what)
  event?.tick else panic("it never happened")
}

test "rule 6: a crashing command costs each node at most its attempts, and then work goes on" (
  seed: Int,
) {
  node_count = each(1, 2, 3, 5)
  played = play_script("add a\nlog a 5; crash\nlog a 1", Settings { ..calm, node_count, seed })
  expect played.is_complete
  for id, node in played.cluster.nodes {
    expect node.tracker.jobs.values() == [Job { name: "a", hours: 1 }]
    expect played.events.count(event => event.node == id and event.what is :crashed(_)) <= 3
  }
}

test "rule 6: a majority carries on while a node is away, and that node catches up later" (
  seed: Int,
) {
  fault = each("cut", "isolate")
  played = play_script("{fault} 1 for 5000\ncrash\nadd a", Settings { ..calm, seed })
  expect played.is_complete
  expect played.first_tick(1, :settled(1)) < 5000 and played.first_tick(0, :settled(0)) > 5000
}

test "nothing is committed while a majority is down, however long that is" {
  played = play_script("cut 2 3 for 60000\ncut 2 for 1\nadd a", calm)
  expect played.is_complete and played.first_tick(0, :settled(0)) > 60_000
}

test "a power cut during an attempt is counted, and the command still gets applied" {
  played =
    play_script("add a; log a 1; log a 1\nwait 2\ncut 1 for 5", Settings { ..calm, node_count: 1 })

  expect played.events.any(event => event.what == :lost_power(Run { id: 1, position: 0 }))
  expect played.cluster.nodes[0].trial.failures_at(0) == 1
  expect played.cluster.nodes[0].tracker.jobs.values() == [Job { name: "a", hours: 2 }]
}

test "a simulation that can't make progress is called off" {
  played = play_script("add a", Settings { ..calm, loss: 100 })
  expect not played.is_complete and played.events.is_empty()
}

test "a simulation isn't called off while a node catches up on retries that change nothing" {
  set_time_limit(120s)
  count = patience / 3
  var actions: List<Action> = [:cut(Outage { nodes: [2], ticks: 15 * count })]
  for id in 0..count { actions.push(:submit(:retry(Retry { id, target: -1 }))) }
  played = play(actions, calm)
  expect played.is_complete and played.ticks > 15 * count + patience
}

test "a simulation isn't called off while a long command is still running" {
  command = Command { id: 1, steps: List.filled(patience + 100, Step.crash([1])) }
  expect play([:submit(:command(command))], Settings { ..calm, node_count: 1 }).is_complete
}

test "nodes that were isolated separately can't talk to each other" {
  played = play_script("isolate 1 for 2000\nisolate 2 for 2000\nadd a", calm)
  expect played.is_complete
    and played.events.all(event => event.what is :isolated or event.tick > 2000)
}

test "the seed decides the whole simulation" {
  rough = Settings { ..calm, loss: 20, power_cuts: 30 }
  events = play_script("add a\ncrash", rough).events
  expect events == play_script("add a\ncrash", rough).events
  expect events != play_script("add a\ncrash", Settings { ..rough, seed: 2 }).events
}

// Counts from the simulation's own record, and not from anything that the nodes say.
fn Simulation.deaths(self, node: NodeId, run: Run) -> Int {
  @events.count(event => {
    event.node == node and (event.what == :crashed(run) or event.what == :lost_power(run))
  })
}

test "random scripts under random faults keep every rule" (seed: Int) {
  var rng = random.new(seed)
  settings = Settings {
    node_count: rng.between(1, 5),
    attempts: rng.between(2, 3),
    loss: rng.below(25),
    power_cuts: rng.below(60),
    seed,
  }

  entries = draw.commands_with_or_without_retries(edit rng, 15, settings.node_count)
  var actions = List<Action>()
  for entry in entries {
    actions.push(:submit(entry))
    if rng.chance(0.3) { actions.push(:wait(rng.between(1, 20))) }
    if rng.chance(0.15) {
      actions.push(:cut(draw.short_outage(edit rng, settings.node_count)))
    }

    if rng.chance(0.15) {
      actions.push(:isolate(draw.short_outage(edit rng, settings.node_count)))
    }
  }

  played = play(actions, settings)
  expect played.is_complete
  outcomes = played.cluster.nodes[0].tracker.outcomes
  for node in played.cluster.nodes {
    expect node.tracker.outcomes == outcomes
    model.expect_follows_entries(node.tracker, entries)
  }

  for position, outcome in outcomes {
    run = Run { id: outcome.command.id, position }
    deaths = List.filled_by(settings.node_count, node => played.deaths(node, run))
    expect deaths.all(count => count <= settings.attempts)
    if outcome.verdict is :quarantine(witnesses) {
      expect Set.of(witnesses).size > settings.node_count / 2
      expect witnesses.all(node => deaths[node] == settings.attempts)
    }
  }
}

test "rule 6: a bare majority settles a random script before the others come back" (seed: Int) {
  var rng = random.new(seed)
  settings = Settings { ..calm, node_count: rng.between(3, 5), loss: 10, power_cuts: 5, seed }
  nodes = draw.absence(edit rng, settings.node_count, largest_minority(settings.node_count))
  outage = Outage { nodes: nodes.away, ticks: 10_000 }
  var actions: List<Action> = [draw.cut_or_isolate(edit rng, outage)]
  for command in draw.commands_without_retries(edit rng, 6, settings.node_count) {
    actions.push(:submit(:command(command)))
  }

  played = play(actions, settings)
  expect played.is_complete
  expect nodes.present.all(node => played.first_tick(node, :settled(5)) < outage.ticks)
  expect nodes.away.all(node => played.first_tick(node, :settled(0)) > outage.ticks)
}

test "a large cluster isn't stopped by losing half of its packets" {
  expect play_script("add a", Settings { ..calm, node_count: 31, loss: 50 }).is_complete
}

test "a bare majority of a large cluster isn't stopped by losing a fifth of its packets" {
  text = "cut 12 13 14 15 16 17 18 19 20 21 for 10000\nadd a"
  played = play_script(text, Settings { ..calm, node_count: 21, loss: 20 })
  expect played.first_tick(0, :settled(0)) < 10_000
}

// The chance that a whole majority answers any one message shrinks quickly with the cluster's size,
// so this takes larger clusters and heavier loss than the tests above.
test "rule 6: any majority gets through lost packets, however large the cluster is" (seed: Int) {
  set_time_limit(120s)
  var rng = random.new(seed)
  node_count = rng.between(3, 21)
  settings = Settings { ..calm, node_count, loss: rng.between(0, 50), power_cuts: 5, seed }
  nodes = draw.absence(edit rng, node_count, rng.between(0, largest_minority(node_count)))
  outage = Outage { nodes: nodes.away, ticks: 12_000 }
  commands = script.parse("crash\nadd a", node_count).actions

  played = play([Action.cut(outage)] + commands, settings)
  expect played.is_complete
  expect nodes.present.all(node => played.first_tick(node, :settled(1)) < outage.ticks)
}

test "rule 7: a node that comes back doesn't crash on a command that was quarantined meanwhile" {
  settings = Settings { ..calm, loss: 2, power_cuts: 5, seed: 7 }
  played = play_script("cut 3 for 2000\nadd a; crash", settings)
  expect played.is_complete and played.first_tick(0, :settled(0)) < 2000
  expect played.deaths(2, Run { id: 2, position: 0 }) == 0
}

// The position of each run that the node was seen to attempt after this tick.
fn Simulation.attempts_after(self, node: NodeId, tick: Int) -> Set<Int> {
  var attempted = Set<Int>(), position = 0
  for event in @events {
    if event.node != node { continue }
    if event.what is :settled(_) { position += 1 }
    if event.tick > tick
        and event.what is :finished_attempt(_) | :crashed(_) | :lost_power(some(_)) {
      attempted.add(position)
    }
  }

  attempted
}

fn Simulation.settled_by(self, node: NodeId, tick: Int) -> Int {
  @events.count(event => event.node == node and event.tick <= tick and event.what is :settled(_))
}

test "rule 7: nodes that come back take the verdicts that they missed, under any faults" (
  seed: Int,
) {
  set_time_limit(120s)
  var rng = random.new(seed)
  node_count = rng.between(3, 7)
  settings = Settings { ..calm, node_count, loss: rng.below(50), power_cuts: rng.below(40), seed }
  away = draw.absence(edit rng, node_count, rng.between(1, largest_minority(node_count))).away
  outage = Outage { nodes: away, ticks: rng.between(1, 4000) }

  var actions =
    draw.commands_and_retries(edit rng, 20, node_count).map(entry => Action.submit(entry))
  leaves_at = rng.below(5)
  actions.insert(leaves_at, draw.cut_or_isolate(edit rng, outage))

  played = play(actions, settings)
  expect played.is_complete
  for event in played.events {
    if event.what is not :restarted | :rejoined or not away.has(event.node) { continue }
    (node, tick) = (event.node, event.tick)
    others = List.filled_by(node_count, other => NodeId(other)).filter(other => other != node)
    settled = others.map(other => played.settled_by(other, tick))
    attempted = played.attempts_after(node, tick)

    // It may have been on its next run already, unless it left before there were any.
    was_on = if leaves_at == 0 and tick <= outage.ticks + 1 {
      -1
    } else {
      played.settled_by(node, tick)
    }

    expect attempted.all(position => position == was_on or settled.any(count => count <= position))

    // Others that came back with it may lack those verdicts too, but that costs it only one more.
    expect attempted.count(
      position => position != was_on and settled.any(count => position < count)
    ) <= 1
  }
}

// In each tick, the chance of a cut is the option's, times the share of the nodes that are up.
test "random power cuts come as often as --help says" (seed: Int) {
  var rng = random.new(seed)
  power_cuts = rng.between(0, [10, 100, 1000][rng.below(3)])
  node_count = rng.between(1, 7)
  played = play_script("wait 5000\nwait 1", Settings { ..calm, node_count, power_cuts, seed })
  var cuts = 0, ticks_up = node_count * played.ticks
  for event in played.events {
    if event.what is :lost_power(_) {
      cuts += 1
      ticks_up -= played.ticks - event.tick
    }

    if event.what is :restarted { ticks_up += played.ticks - event.tick }
  }

  // Six standard deviations, and a little more for very small counts.
  expected = F64(power_cuts * ticks_up) / F64(1000 * node_count)
  expect (F64(cuts) - expected).abs() <= 6.0 * expected.sqrt() + 3.0
}

test "rule 6: work goes on once a node that's behind comes back to make up the majority" (
  seed: Int,
) {
  (first, second) = (each("cut", "isolate"), each("cut", "isolate"))
  missed = "add a; crash\n".repeat(5)
  text = "{first} 3 for 5000\n{missed}wait 4000\n{second} 1 for 10000\ncrash\nadd b"
  played = play_script(text, Settings { ..calm, loss: 20, power_cuts: 5, seed })
  expect played.is_complete and played.first_tick(2, :settled(6)) < 14_000
  expect played.attempts_after(2, 0).all(position => position >= 5)
}
