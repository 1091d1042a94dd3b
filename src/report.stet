// Puts a simulation into words.
import unicode
import ./command { CommandId, Job, LostCommand, Need, NodeId, Reason, Verdict }
import ./node { Node }
import ./script { Script }
import ./simulation { Event, Run, Simulation }
import ./tracker { Outcome, Tracker }

// Why a node's attempts at a command failed.
data Deaths { crashes: Int = 0, power_cuts: Int = 0 }
type DeathCounts = Map<(Run, NodeId), Deaths>

// A line of the script, and what a section says about it.
data Item { id: CommandId, details: List<Text> = [] }

// Each command that has a verdict, by its latest one, in script order.
data Standings {
  applied: Int = 0,
  quarantined: List<Item> = [],
  rejected: List<Item> = [],
  skipped: List<Item> = [],  // the applied commands that skipped a step
}

// The quarantine list, the rejections, the skipped steps, the retries and the final records. A
// brief one doesn't count the faults.
pub fn summary(simulation: Simulation, script: Script, is_brief: Bool = false) -> Text {
  replica = furthest_replica(simulation)
  standings = sort_verdicts(replica.tracker, script, count_deaths(simulation.events), is_brief)
  unsettled = unsettled_items(replica, script)
  retry_count = script.actions.count(action => action is :submit(:retry(_)))

  var text = command_counts(script.sources.size - retry_count, standings)
  if not is_brief { text += fault_counts(simulation) }
  text += listing("Quarantined", standings.quarantined, script)
  text += listing("Rejected", standings.rejected, script)
  if not standings.skipped.is_empty() { text += listing("Skipped", standings.skipped, script) }
  if retry_count > 0 { text += listing("Retries", retry_items(replica), script) }
  if not unsettled.is_empty() { text += listing("No verdict", unsettled, script) }
  text + records(simulation, replica.tracker)
}

// The replicas differ only if the simulation was called off.
fn furthest_replica(simulation: Simulation) -> read Node {
  simulation.cluster.nodes.max_by(node => (node.tracker.outcomes.size, node.docket.finished()))
    else panic("no nodes")
}

fn sort_verdicts(
  tracker: Tracker,
  script: Script,
  deaths: DeathCounts,
  is_brief: Bool,
) -> Standings {
  var standings = Standings {}
  for id, _ in script.sources {
    position = tracker.position_of(id) else continue
    match tracker.outcomes[position].verdict {
      :apply(_, skipped) => {
        standings.applied += 1
        if not skipped.is_empty() {
          standings.skipped.push(Item { id, details: skipped.map(explain) })
        }
      }
      :reject(reason) => standings.rejected.push(Item { id, details: [explain(reason)] })
      :quarantine(_) if is_brief => standings.quarantined.push(Item { id })
      :quarantine(witnesses) => {
        details = evidence(Run { id, position }, witnesses, deaths)
        standings.quarantined.push(Item { id, details })
      }
    }
  }

  standings
}

fn evidence(run: Run, witnesses: [NodeId], deaths: DeathCounts) -> List<Text> {
  witnesses.sorted().map(node => "node {node + 1} gave up after {deaths[(run, node)].in_words()}")
}

// Each retry that has got anywhere on this replica, with what it has settled.
fn retry_items(replica: Node) -> List<Item> {
  outcomes = replica.tracker.outcomes
  var items = List<Item>()
  for at, decision in replica.commands.decisions {
    :retry(retry) = decision.value else continue
    from = outcomes.partition_point(outcome => outcome.entry < at)
    reruns = outcomes[from..outcomes.partition_point(outcome => outcome.entry <= at)]
    if reruns.is_empty() and at >= replica.docket.finished() { break }

    var details = reruns.map(rerun => "line {rerun.command.id} {name_verdict(rerun.verdict)}")
    if reruns.is_empty() { details.push("line {retry.target} isn't in quarantine") }
    items.push(Item { id: retry.id, details })
  }

  items
}

// The commands and retries that this replica hasn't finished with.
fn unsettled_items(replica: Node, script: Script) -> List<Item> {
  finished = replica.commands.decisions[..replica.docket.finished()]
  settled = Set.of(finished.map(decision => decision.value.id()))
  script.sources.keys().filter(id => not settled.has(id)).map(id => Item { id })
}

fn listing(title: Str, items: [Item], script: Script) -> Text {
  var lines = List<Text>()
  for item in items {
    lines.push("line {item.id}: {script.sources[item.id]}")
    for detail in item.details { lines.push("  {detail}") }
  }

  section(title, lines)
}

fn records(simulation: Simulation, tracker: Tracker) -> Text {
  section("Records ({holders(simulation, tracker)})", job_table(tracker.jobs.values()))
}

fn section(title: Str, lines: [Text]) -> Text {
  var text = "\n{title}\n"
  if lines.is_empty() { text += "  none\n" }
  for line in lines { text += "  {line}\n" }
  text
}

fn command_counts(total: Int, standings: Standings) -> Text {
  commands = total.with_noun("command", "commands")
  applied = standings.applied.with_commas()
  quarantined = standings.quarantined.size.with_commas()
  rejected = standings.rejected.size.with_commas()
  "{commands}: {applied} applied, {quarantined} quarantined, {rejected} rejected.\n"
}

fn fault_counts(simulation: Simulation) -> Text {
  crashes =
    simulation.events.count(event => event.what is :crashed(_)).with_noun("crash", "crashes")
  cuts = simulation.events.count(event => event.what is :lost_power(_))
  ticks = simulation.ticks.with_noun("tick", "ticks")
  "{crashes} and {cuts.with_noun("power cut", "power cuts")} in {ticks}.\n"
}

fn count_deaths(events: [Event]) -> DeathCounts {
  var deaths = DeathCounts()
  for event in events {
    if event.what is :crashed(run) {
      deaths.get_or_insert((run, event.node), Deaths {}).crashes += 1
    }

    if event.what is :lost_power(some(run)) {
      deaths.get_or_insert((run, event.node), Deaths {}).power_cuts += 1
    }
  }

  deaths
}

fn Deaths.in_words(self) -> Text {
  var causes = List<Text>()
  if @crashes > 0 { causes.push(@crashes.with_noun("crash", "crashes")) }
  if @power_cuts > 0 {
    causes.push(@power_cuts.with_noun("power cut", "power cuts"))
  }

  causes.join(" and ")
}

table name_verdict(verdict: Verdict) -> Str {
  :apply(_, _)   => "applied"
  :reject(_)     => "rejected"
  :quarantine(_) => "quarantined"
}

fn explain(reason: Reason) -> Text {
  match reason {
    :depends_on(cause, some(need)) => "needs {name_need(need)} from {name_lost(cause)}"
    :depends_on(cause, none) => "comes after {name_lost(cause)}"
    :not_applied(id) => "comes after line {id}, which wasn't applied"
    :no_such_job(job) => "there's no job {job}"
    :no_owner(job) => "{job} has no owner"
    :already_exists(job) => "there's already a job {job}"
    :already_finished(job) => "{job} is already finished"
    :too_many_hours(job) => "{job} would have more hours than can be counted"
  }
}

fn name_need(need: Need) -> Text {
  match need {
    :job(job) => "the job {job}"
    :owner(job) => "an owner for {job}"
    :work(job) => "the work on {job}"
  }
}

fn name_lost(cause: LostCommand) -> Text {
  if cause.id == cause.quarantined { return "line {cause.id}, which was quarantined" }
  "line {cause.id}, which depended on quarantined line {cause.quarantined}"
}

// Says which replicas really hold these records, by comparing them.
fn holders(simulation: Simulation, tracker: Tracker) -> Text {
  nodes = simulation.cluster.nodes
  count = nodes.count(node => {
    node.tracker.outcomes == tracker.outcomes and node.tracker.jobs == tracker.jobs
  })

  "held by {count} of {nodes.size.with_noun("replica", "replicas")}"
}

fn job_table(jobs: [Job]) -> List<Text> {
  if jobs.is_empty() { return [] }
  var rows: List<List<Text>> = [["JOB", "OWNER", "HOURS", "STATUS"]]
  for job in jobs {
    status = if job.is_finished { "finished" } else { "open" }
    rows.push([job.name, job.owner else "-", "{job.hours}", status])
  }

  unicode.format_table(rows, [:left, :left, :right]).lines().map(line => "{line}")
}

// One line of the timeline.
pub fn describe(event: Event, simulation: Simulation) -> Text {
  what = match event.what {
    :committed(id) => "tells the client that line {id} is committed"
    :finished_attempt(id) => "finishes trying line {id} on its scratch copy"
    :crashed(run) => "CRASHES while trying line {run.id}"
    :lost_power(some(run)) => "loses power while trying line {run.id}"
    :lost_power(none) => "loses power"
    :restarted => "restarts"
    :gave_up(id) => "gives up on line {id}"
    :isolated => "is isolated"
    :rejoined => "is no longer isolated"
    :settled(position) =>
      name_outcome(simulation.cluster.nodes[event.node].tracker.outcomes[position])
  }

  tick = "{event.tick}"
  "{tick.pad_start(6)}  node {event.node + 1} {what}\n"
}

fn name_outcome(outcome: Outcome) -> Text {
  match outcome.verdict {
    :apply(_, _) => "applies line {outcome.command.id}"
    :reject(_) => "rejects line {outcome.command.id}"
    :quarantine(_) => "QUARANTINES line {outcome.command.id}"
  }
}
