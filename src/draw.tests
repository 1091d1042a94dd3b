// Random input for the tests.
import random
import ./command { Command, CommandId, Entry, NodeId, Retry, Step, Update }
import ./script { Action, Outage }

// Few names, so that commands often depend on each other. Half of these lists have `maybe` steps.
pub fn commands_without_retries(
  edit rng: random.Rng,
  count: Size,
  node_count: Size,
) -> List<Command> {
  var commands = List<Command>()
  has_maybes = rng.chance(0.5)
  for id in 0..count {
    var command = Command { id, steps: [] }
    if id > 0 and rng.chance(0.2) {
      command.after = List.filled_by(rng.between(1, 3), _ => rng.below(id))
    }

    // Random steps are soon refused, so a long command starts with some that can't be.
    if rng.chance(0.3) {
      command.steps.push(:must(:add("own{id}")))
      for _ in 0..rng.below(10) { command.steps.push(:must(:log("own{id}", 1))) }
    }

    for _ in 0..rng.between(1, 3) { command.steps.push(random_step(edit rng, id, node_count)) }
    for edit step in command.steps {
      if has_maybes and step is :must(update) and rng.chance(0.5) { step = :maybe(update) }
    }

    commands.push(command)
  }

  commands
}

// Random commands, with more crashes, and with retries in place of some. Most retries name a
// command that crashes.
pub fn commands_and_retries(edit rng: random.Rng, count: Size, node_count: Size) -> List<Entry> {
  var entries = List<Entry>()
  var suspects = List<CommandId>()
  var commands = commands_without_retries(edit rng, count, node_count)
  for edit command in commands {
    if not suspects.is_empty() and rng.chance(0.3) {
      target = if rng.chance(0.9) { suspects[rng.below(suspects.size)] } else { rng.below(count) }
      entries.push(:retry(Retry { id: command.id, target, is_fixed: rng.chance(0.7) }))
      continue
    }

    if rng.chance(0.25) {
      command.steps.insert(rng.below(command.steps.size + 1), :crash([]))
    }

    if command.steps.any(step => step is :crash(_)) { suspects.push(command.id) }
    entries.push(:command(command))
  }

  entries
}

// Half of these have retries, and five more lines to make room for them.
pub fn commands_with_or_without_retries(
  edit rng: random.Rng,
  count: Size,
  node_count: Size,
) -> List<Entry> {
  if rng.chance(0.5) { return commands_and_retries(edit rng, count + 5, node_count) }
  commands_without_retries(edit rng, count, node_count).map(command => Entry.command(command))
}

// Work on two jobs that's often lost, or waits for one of three lost jobs, and then retries in any
// order. `commands_and_retries` seldom gets as far as a rerun that could finish a job.
pub fn backlog_of_lost_work(edit rng: random.Rng) -> List<Entry> {
  var lines: List<List<Step>> = [[:must(:add("a")), :must(:add("b")), :must(:assign("a", "ann"))]]
  for at in 0..3 { lines.push([:must(:add("lost{at}")), :crash([])]) }
  for _ in 0..8 {
    var steps = List.filled_by(rng.between(1, 2), _ => {
      job = if rng.chance(0.5) { "a" } else { "b" }
      update: Update = match rng.below(3) {
        0 => :log(job, 1)
        1 => :assign(job, "person{lines.size}")
        else => :finish(job)
      }

      if rng.chance(0.3) { Step.maybe(update) } else { Step.must(update) }
    })

    snag: Step = if rng.chance(0.4) { :crash([]) } else { :must(:log("lost{rng.below(3)}", 1)) }
    if rng.chance(0.9) { steps.insert(rng.below(steps.size + 1), snag) }
    lines.push(steps)
  }

  var entries = List<Entry>()
  for id, steps in lines { entries.push(:command(Command { id, steps })) }
  for id in lines.size..lines.size + 30 {
    entries.push(:retry(Retry { id, target: rng.below(lines.size), is_fixed: rng.chance(0.8) }))
  }

  entries
}

fn random_step(edit rng: random.Rng, id: Size, node_count: Size) -> Step {
  job = "job{rng.below(4)}"
  match rng.below(12) {
    0..=3 => :must(:add(job))
    4 | 5 => :must(:assign(job, "person{id}"))
    6..=8 => :must(:log(job, id + 1))
    9 => :must(:finish(job))
    10 => :crash([])
    else => :crash(List.filled_by(node_count, node => NodeId(node)).filter(_ => rng.chance(0.6)))
  }
}

// The nodes that stay, and those that go away.
pub data Absence { present: List<NodeId>, away: List<NodeId> }

pub fn absence(edit rng: random.Rng, node_count: Size, away_count: Int) -> Absence {
  var nodes = List.filled_by(node_count, node => NodeId(node))
  rng.shuffle(edit nodes)
  Absence { present: nodes[away_count..], away: nodes[..away_count] }
}

pub fn cut_or_isolate(edit rng: random.Rng, outage: Outage) -> Action {
  if rng.chance(0.5) { :cut(outage) } else { :isolate(outage) }
}

// It may take any nodes away, even a majority.
pub fn short_outage(edit rng: random.Rng, node_count: Size) -> Outage {
  nodes = List.filled_by(rng.between(1, 3), _ => NodeId(rng.below(node_count)))
  Outage { nodes, ticks: rng.between(1, 300) }
}
