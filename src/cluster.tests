import random
import ./draw
import ./model
import ./command { Command, Job, LostCommand, Retry, Verdict }
import ./scratch { Crash }
import ./trial { Testimony }

const add_roof = Command { id: 1, steps: [:must(:add("roof"))] }
const poison = Command { id: 2, steps: [:must(:log("roof", 5)), :must(:add("door")), :crash([])] }

// Delivers the packets that pass the test, and their replies, until none is left. The others are
// lost.
fn Cluster.deliver_all(edit self, arrives: fn(Packet) -> Bool) {
  while @packets.last() is some(packet) {
    at = @packets.size - 1
    if arrives(packet) { @deliver(at) }
    @discard(at)
  }
}

// Delivers every packet between these nodes, and loses the others.
fn Cluster.flush(edit self, among: [NodeId]) {
  @deliver_all(packet => among.has(packet.from) and among.has(packet.to))
}

// Asks the first of these nodes to commit the entry. None of them attempts anything meanwhile.
fn Cluster.send(edit self, entry: Entry, among: [NodeId]) {
  @request(among[0], entry)
  @flush(among)
}

fn Cluster.commit(edit self, command: Command, among: [NodeId]) { @send(:command(command), among) }

fn Cluster.log_of(self, node: NodeId) -> List<Entry> {
  @nodes[node].commands.decisions.map(decision => decision.value)
}

// Has each of these nodes ask the others about its run, so that it's ready to begin.
fn Cluster.get_go_aheads(edit self, among: [NodeId]) {
  for node in among { @work(node) }
  @flush(among)
}

// Lets these nodes work for long enough to do all that they can. A node that crashes restarts.
fn Cluster.carry_on(edit self, among: [NodeId]) {
  for _ in 0..100 {
    for node in among {
      @work(node) catch Crash(_) { @restart(node) }
      @fire_timer(node)
      @flush(among)
    }
  }
}

// Settles the entry on these nodes, and leaves the others behind.
pub fn settle_among(edit cluster: Cluster, entry: Entry, among: [NodeId]) {
  cluster.send(entry, among)
  cluster.carry_on(among)
}

// A cluster of one node, which has committed all the entries but settled only this many runs.
pub fn lone_node_partway(entries: [Entry], settled: Size) -> Cluster {
  var cluster = Cluster(1, 2)
  for entry in entries { cluster.send(entry, [0]) }
  while cluster.nodes[0].trial.position < settled {
    cluster.work(0) catch Crash(_) { cluster.restart(0) }
    cluster.fire_timer(0)
    cluster.flush([0])
  }

  cluster
}

fn Cluster.verdicts_on(self, node: NodeId) -> List<Verdict> {
  @nodes[node].tracker.outcomes.map(outcome => outcome.verdict)
}

test "rule 6: a crashing command is quarantined, and those committed behind it still get verdicts" {
  var cluster = Cluster(3, 2)
  needs_door = Command { id: 3, steps: [:must(:log("door", 1))] }
  for command in [
    add_roof,
    poison,
    needs_door,
    Command { id: 4, steps: [:must(:log("roof", 1))] },
  ] {
    cluster.commit(command, [0, 1, 2])
  }

  cluster.carry_on([0, 1, 2])
  for node in 0..3 {
    verdicts = cluster.verdicts_on(node)
    expect verdicts[1] is :quarantine(_)
    expect verdicts[2] == :reject(:depends_on(LostCommand { id: 2, quarantined: 2 }, :job("door")))
    expect cluster.nodes[node].tracker.jobs.values() == [Job { name: "roof", hours: 1 }]
  }
}

test "rule 2: a minority can't quarantine, and a node that was away never has to crash" {
  var cluster = Cluster(5, 2)
  cluster.commit(Command { id: 1, steps: [:crash([])] }, [0, 1, 2])
  cluster.get_go_aheads([0, 1, 2])
  cluster.carry_on([0, 1])
  expect cluster.nodes[..2].all(node => node.trial.has_given_up_at(0))
  expect cluster.verdicts_on(0) == [] and cluster.verdicts_on(1) == []
  cluster.carry_on([0, 1, 2])
  cluster.fire_timer(4)
  cluster.flush([0, 4])
  expect cluster.verdicts_on(4) is [:quarantine(witnesses)] and witnesses.sorted() == [0, 1, 2]
  expect cluster.nodes[4].trial.failures_at(0) == 0
}

test "rule 1: a node that finished its attempt drops the effects if the others quarantined the run" {
  var cluster = Cluster(3, 2)
  cluster.commit(Command { id: 1, steps: [:must(:add("roof")), :crash([1, 2])] }, [0, 1, 2])
  cluster.get_go_aheads([0, 1, 2])
  cluster.carry_on([0])
  expect cluster.nodes[0].trial.verdict() == :apply([Job { name: "roof" }], [])
  cluster.carry_on([1, 2])
  cluster.carry_on([0, 1, 2])
  expect cluster.verdicts_on(0) is [:quarantine(_)] and cluster.nodes[0].tracker.jobs.is_empty()
}

test "rule 1: a node that gave up on a command still applies it if another got through" {
  var cluster = Cluster(3, 2)
  cluster.commit(Command { id: 1, steps: [:must(:add("roof")), :crash([1, 2])] }, [0, 1, 2])
  cluster.get_go_aheads([0, 1, 2])
  cluster.carry_on([1])
  cluster.carry_on([2])
  cluster.carry_on([0, 1])
  cluster.carry_on([1, 2])
  for node in cluster.nodes { expect node.tracker.jobs.values() == [Job { name: "roof" }] }
  expect cluster.nodes[2].trial.failures_at(0) == 2
}

test "rule 1: a node that never got as far as a maybe step learns that it was skipped" {
  var cluster = Cluster(3, 2)
  cluster.commit(Command { id: 1, steps: [:crash([2]), :maybe(:finish("roof"))] }, [0, 1, 2])
  cluster.carry_on([0, 1, 2])
  for node in 0..3 {
    expect cluster.verdicts_on(node) == [:apply([], [:no_such_job("roof")])]
  }
}

test "rule 2: power cuts quarantine a command only if they spoil every attempt on a majority" {
  var cluster = Cluster(3, 3)
  cuts = each(2, 3)
  cluster.commit(add_roof, [0, 1, 2])
  cluster.get_go_aheads([0, 1])
  for node in [0, 1] {
    for _ in 0..cuts {
      cluster.work(node)
      cluster.restart(node)
    }
  }

  cluster.carry_on([0, 1])
  expect cluster.verdicts_on(0) is [verdict] and (verdict is :quarantine(_)) == (cuts == 3)
}

test "rule 5: the others finish a committed command if the only node that knew of it disappears" {
  var cluster = Cluster(3, 2)
  cluster.request(0, :command(add_roof))
  while not cluster.nodes[0].has_committed(1) {
    cluster.deliver(0)
    cluster.discard(0)
  }

  cluster.flush([])
  expect not cluster.nodes[1].has_committed(1) and not cluster.nodes[2].has_committed(1)
  cluster.carry_on([1, 2])
  expect cluster.verdicts_on(1) is [:apply(_, _)]
}

test "rule 5: a command that's sent again, to a node that missed it, is committed once" {
  var cluster = Cluster(3, 2)
  cluster.commit(add_roof, [0, 1])
  cluster.commit(add_roof, [2, 1])
  cluster.commit(add_roof, [2, 1])
  expect cluster.nodes.all(node => node.commands.decisions.size == 1)
}

test "a request doesn't undo a campaign that's under way" {
  var cluster = Cluster(5, 2)
  cluster.commit(add_roof, [0, 1])
  cluster.request(each(0, 1), :command(poison))
  expect cluster.packets.is_empty()
}

test "rule 2: quarantining a rerun takes fresh failures, and old testimony doesn't count" {
  var cluster = Cluster(3, 2)
  cluster.commit(Command { id: 1, steps: [:crash([])] }, [0, 1, 2])
  cluster.carry_on([0, 1, 2])
  cluster.send(:retry(Retry { id: 2, target: 1 }), [0, 1, 2])
  for witness in [0, 1, 2] {
    _ = cluster.nodes[0].on_payload(:testimony(Testimony { witness, position: 0 }))
  }

  cluster.get_go_aheads([0, 1])
  cluster.carry_on([0])
  expect cluster.nodes[0].trial.has_given_up_at(1) and cluster.nodes[0].trial.verdict() is none
  cluster.carry_on([0, 1])
  expect cluster.verdicts_on(0) is [:quarantine(_), :quarantine(_)]
  expect [0, 1, 2].map(node => cluster.nodes[node].trial.failures_at(1)) == [2, 2, 0]
}

test "rule 1: a node that has a retry's verdicts before the retry itself settles them all at once" {
  var cluster = Cluster(3, 2)
  for command in [add_roof, poison, Command { id: 3, steps: [:must(:log("door", 1))] }] {
    cluster.commit(command, [0, 1, 2])
  }

  cluster.carry_on([0, 1, 2])
  cluster.send(:retry(Retry { id: 4, target: 2, is_fixed: true }), [0, 1])
  cluster.carry_on([0, 1])

  // Node 2 hears only about verdicts.
  cluster.fire_timer(2)
  cluster.deliver_all(packet => packet.payload is :verdicts(_))
  expect cluster.nodes[2].verdicts.decisions.size == 5 and cluster.verdicts_on(2).size == 3
  cluster.fire_timer(2)
  cluster.flush([0, 2])
  expect cluster.nodes[2].tracker.jobs.values()
    == [Job { name: "roof", hours: 5 }, Job { name: "door", hours: 1 }]
}

test "rule 7: nodes that have a missed command but not its verdict don't attempt it" {
  away: List<NodeId> = each([4], [3, 4])
  var cluster = Cluster(5, 2)
  cluster.commit(Command { id: 1, steps: [:crash([])] }, [0, 1, 2])
  present = List.filled_by(5 - away.size, node => NodeId(node))
  cluster.carry_on(present)

  // They come back, and every packet about verdicts is lost.
  for _ in 0..10 {
    for node in away {
      cluster.fire_timer(node)
      cluster.work(node)
    }

    cluster.deliver_all(packet => packet.payload is not :verdicts(_))
  }

  for node in away {
    expect cluster.nodes[node].docket.on_trial is not none
    expect not cluster.nodes[node].trial.is_running
  }
}

// There's no clock here. Anything may happen next, so a packet can arrive very late.
fn Cluster.endure(edit self, edit rng: random.Rng, entries: [Entry], turns: Int) {
  for _ in 0..turns {
    node = rng.below(@nodes.size)
    match rng.below(50) {
      0 => @request(node, entries[rng.below(entries.size)])
      1 => @fire_timer(node)
      2 => if rng.chance(0.3) { @restart(node) }
      3..=9 => @work(node) catch Crash(_) { @restart(node) }
      else => if not @packets.is_empty() {
        at = rng.below(@packets.size)
        if rng.chance(0.9) { @deliver(at) }
        if rng.chance(0.9) { @discard(at) }
      }
    }
  }
}

test "many clients at once, on a hostile network, keep every rule" (seed: Int) {
  var rng = random.new(seed)
  size = rng.between(1, 5)
  var cluster = Cluster(size, 2)
  entries = draw.commands_with_or_without_retries(edit rng, 6, size)
  cluster.endure(edit rng, entries, 1500)

  // Then the network recovers, and the clients keep asking.
  everyone = List.filled_by(size, node => NodeId(node))
  cluster.carry_on(everyone)
  for entry in entries {
    // One request may be outbid, and the next may finish another's campaign.
    for _ in 0..3 { cluster.send(entry, everyone) }
  }

  cluster.carry_on(everyone)

  outcomes = cluster.nodes[0].tracker.outcomes
  expect cluster.log_of(0).sorted_by(entry => entry.id()) == entries
  for node in cluster.nodes {
    expect node.tracker.outcomes == outcomes
    model.expect_follows_entries(node.tracker, cluster.log_of(0))
  }

  for position, outcome in outcomes {
    if outcome.verdict is :quarantine(_) {
      expect cluster.nodes.count(node => node.trial.failures_at(position) == 2) > size / 2
    }
  }
}

test "rule 6: any bare majority finishes all that was committed, and takes new commands" (
  seed: Int,
) {
  var rng = random.new(seed)
  size = rng.between(3, 5)
  var cluster = Cluster(size, 2)
  entries = draw.commands_with_or_without_retries(edit rng, 6, size)
  cluster.endure(edit rng, entries, rng.below(1000))
  promised = entries.filter(entry => cluster.nodes.any(node => node.has_committed(entry.id())))

  // The others are gone for good, and these have only what's on their disks.
  survivors = draw.absence(edit rng, size, (size - 1) / 2).present
  for node in survivors { cluster.restart(node) }

  // No client asks again for what it was told is committed.
  cluster.carry_on(survivors)
  for node in survivors {
    expect promised.all(entry => cluster.log_of(node).has(entry))
    model.expect_follows_entries(cluster.nodes[node].tracker, cluster.log_of(node))
  }

  for command in [
    Command { id: 20, steps: [:crash([])] },
    Command { id: 21, steps: [:must(:add("new"))] },
  ] {
    for _ in 0..3 { cluster.commit(command, survivors) }
  }

  cluster.carry_on(survivors)
  for node in survivors {
    expect cluster.verdicts_on(node).last_items(2) is [:quarantine(_), :apply([_], [])]
    model.expect_follows_entries(cluster.nodes[node].tracker, cluster.log_of(node))
  }
}
