// Puts a simulation into words.
import unicode
import ./command { Job, LostCommand, Need, NodeId, Reason, Verdict }
import ./node { Node }
import ./script { Script }
import ./simulation { Event, Run, Simulation }
import ./tracker { Outcome, Tracker }

// Why a node's attempts at a command failed.
data Deaths { crashes: Int = 0, power_cuts: Int = 0 }

// The quarantine list, the rejections, the skipped steps, the retries and the final records. If the
// simulation was called off, they come from the replica that got furthest. A brief one doesn't
// count the faults.
pub fn summary(simulation: Simulation, script: Script, is_brief: Bool = false) -> Text {
  furthest = simulation.cluster.nodes.max_by(
    node => (node.tracker.outcomes.size, node.docket.finished())
  ) else panic("no nodes")
  tracker = furthest.tracker
  deaths = count_deaths(simulation.events)
  var quarantined = List<Text>(), rejected = List<Text>(), skipped = List<Text>()
  var applied = 0
  for id, source in script.sources {
    position = tracker.position_of(id) else continue
    heading = "line {id}: {source}"
    match tracker.outcomes[position].verdict {
      :apply(_, reasons) => {
        applied += 1
        if not reasons.is_empty() {
          skipped.push(heading + reasons.map(reason => "\n    {explain(reason)}").join(""))
        }
      }
      :reject(reason) => rejected.push("{heading}\n    {explain(reason)}")
      :quarantine(_) if is_brief => quarantined.push(heading)
      :quarantine(witnesses) => {
        evidence = witnesses.sorted().map(node => {
          "\n    node {node + 1} gave up after {deaths[(Run { id, position }, node)].in_words()}"
        })

        quarantined.push(heading + evidence.join(""))
      }
    }
  }

  finished = furthest.commands.decisions[..furthest.docket.finished()]
  settled = Set.of(finished.map(decision => decision.value.id()))
  unsettled = script.sources.filter((id, _) => not settled.has(id))
  retry_count = script.actions.count(action => action is :submit(:retry(_)))

  var text = (script.sources.size - retry_count).with_noun("command", "commands")
  text += ": {applied.with_commas()} applied, {quarantined.size.with_commas()} quarantined"
  text += ", {rejected.size.with_commas()} rejected.\n"
  if not is_brief { text += fault_counts(simulation) }
  text += section("Quarantined", quarantined)
  text += section("Rejected", rejected)
  if not skipped.is_empty() { text += section("Skipped", skipped) }
  if retry_count > 0 { text += section("Retries", retries(furthest, script)) }
  if not unsettled.is_empty() {
    text += section("No verdict", unsettled.map((id, source) => "line {id}: {source}"))
  }

  text + section("Records ({holders(simulation, tracker)})", job_table(tracker.jobs.values()))
}

// Each retry that has got anywhere on this node, with what it has settled.
fn retries(node: Node, script: Script) -> List<Text> {
  outcomes = node.tracker.outcomes
  var lines = List<Text>()
  for at, decision in node.commands.decisions {
    :retry(retry) = decision.value else continue
    from = outcomes.partition_point(outcome => outcome.entry < at)
    reruns = outcomes[from..outcomes.partition_point(outcome => outcome.entry <= at)]
    if reruns.is_empty() and at >= node.docket.finished() { break }

    lines.push("line {retry.id}: {script.sources[retry.id]}")
    if reruns.is_empty() { lines.push("  line {retry.target} isn't in quarantine") }
    for rerun in reruns {
      lines.push("  line {rerun.command.id} {name_verdict(rerun.verdict)}")
    }
  }

  lines
}

table name_verdict(verdict: Verdict) -> Str {
  :apply(_, _)   => "applied"
  :reject(_)     => "rejected"
  :quarantine(_) => "quarantined"
}

// One line of the timeline.
pub fn describe(event: Event, simulation: Simulation) -> Text {
  what = match event.what {
    :committed(id) => "tells the client that line {id} is committed"
    :finished_attempt(id) => "finishes trying line {id} on its scratch copy"
    :crashed(run) => "CRASHES while trying line {run.id}"
    :lost_power(some(run)) => "loses power while trying line {run.id}"
    :lost_power(none) => "loses power"
    :restarted => "restarts"
    :gave_up(id) => "gives up on line {id}"
    :isolated => "is isolated"
    :rejoined => "is no longer isolated"
    :settled(position) =>
      name_outcome(simulation.cluster.nodes[event.node].tracker.outcomes[position])
  }

  tick = "{event.tick}"
  "{tick.pad_start(6)}  node {event.node + 1} {what}\n"
}

fn name_outcome(outcome: Outcome) -> Text {
  match outcome.verdict {
    :apply(_, _) => "applies line {outcome.command.id}"
    :reject(_) => "rejects line {outcome.command.id}"
    :quarantine(_) => "QUARANTINES line {outcome.command.id}"
  }
}

fn section(title: Str, items: [Text]) -> Text {
  if items.is_empty() { return "\n{title}\n  none\n" }
  "\n{title}\n" + items.map(item => "  {item}\n").join("")
}

fn fault_counts(simulation: Simulation) -> Text {
  crashes =
    simulation.events.count(event => event.what is :crashed(_)).with_noun("crash", "crashes")
  cuts = simulation.events.count(event => event.what is :lost_power(_))
  ticks = simulation.ticks.with_noun("tick", "ticks")
  "{crashes} and {cuts.with_noun("power cut", "power cuts")} in {ticks}.\n"
}

fn count_deaths(events: [Event]) -> Map<(Run, NodeId), Deaths> {
  var deaths = Map<(Run, NodeId), Deaths>()
  for event in events {
    if event.what is :crashed(run) {
      deaths.get_or_insert((run, event.node), Deaths {}).crashes += 1
    }

    if event.what is :lost_power(some(run)) {
      deaths.get_or_insert((run, event.node), Deaths {}).power_cuts += 1
    }
  }

  deaths
}

fn Deaths.in_words(self) -> Text {
  var causes = List<Text>()
  if @crashes > 0 { causes.push(@crashes.with_noun("crash", "crashes")) }
  if @power_cuts > 0 {
    causes.push(@power_cuts.with_noun("power cut", "power cuts"))
  }

  causes.join(" and ")
}

fn explain(reason: Reason) -> Text {
  match reason {
    :depends_on(cause, some(need)) => "needs {name_need(need)} from {name_lost(cause)}"
    :depends_on(cause, none) => "comes after {name_lost(cause)}"
    :not_applied(id) => "comes after line {id}, which wasn't applied"
    :no_such_job(job) => "there's no job {job}"
    :no_owner(job) => "{job} has no owner"
    :already_exists(job) => "there's already a job {job}"
    :already_finished(job) => "{job} is already finished"
    :too_many_hours(job) => "{job} would have more hours than can be counted"
  }
}

fn name_need(need: Need) -> Text {
  match need {
    :job(job) => "the job {job}"
    :owner(job) => "an owner for {job}"
    :work(job) => "the work on {job}"
  }
}

fn name_lost(cause: LostCommand) -> Text {
  if cause.id == cause.quarantined { return "line {cause.id}, which was quarantined" }
  "line {cause.id}, which depended on quarantined line {cause.quarantined}"
}

// Says which replicas really hold these records, by comparing them.
fn holders(simulation: Simulation, tracker: Tracker) -> Text {
  nodes = simulation.cluster.nodes
  count = nodes.count(node => {
    node.tracker.outcomes == tracker.outcomes and node.tracker.jobs == tracker.jobs
  })

  "held by {count} of {nodes.size.with_noun("replica", "replicas")}"
}

fn job_table(jobs: [Job]) -> List<Text> {
  if jobs.is_empty() { return [] }
  var rows: List<List<Text>> = [["JOB", "OWNER", "HOURS", "STATUS"]]
  for job in jobs {
    status = if job.is_finished { "finished" } else { "open" }
    rows.push([job.name, job.owner else "-", "{job.hours}", status])
  }

  unicode.format_table(rows, [:left, :left, :right]).lines().map(line => "{line}")
}
