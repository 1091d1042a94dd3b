// One replica's records. They change only when a command is settled by its verdict.
import ./command { Command, CommandId, Job, LostCommand, Need, Reason, Step, Verdict }
import ./index { Index }
import ./meaning

// One run of a command. `entry` is the position in the log of the entry that called for it, which
// is the command itself or a retry.
pub data Outcome { entry: Size, command: Command, verdict: Verdict }

pub type Tracker {
  pub readonly jobs: Map<Text, Job> = Map(),
  // One for each settled run, in the order of the verdicts.
  pub readonly outcomes: List<Outcome> = [],
  positions: Map<CommandId, Size> = Map(),  // where each command's latest outcome is
  // The lost commands that would have met each need. For a job or an owner, this only explains why
  // it's missing, so a later command can still supply it.
  lost: Index<Need> = Index(),
  waiting: Index<CommandId> = Index(),  // by the quarantined command that they're waiting for
}
  // The records hold all that the applied verdicts wrote, and nothing else.
  claim every name: Text { @jobs.get(name) == last_applied(@outcomes, name) }

  // The indexes say just what a search of the outcomes would.
  claim every id: CommandId {
    if @positions.get(id) is some(at) {
      at < @outcomes.size and identical(meaning.outcome_in(@outcomes, id), @outcomes[at])
    } else {
      meaning.outcome_in(@outcomes, id) is none
    }
  }
  claim every need: Need {
    every id: CommandId {
      @lost.has(need, id) == meaning.is_lost_supplier(@outcomes, id, need)
    }
  }
  claim every root: CommandId {
    every id: CommandId {
      @waiting.has(root, id) == meaning.is_waiting(@outcomes, id, root)
    }
  }

// The job as the last verdict to apply a change to it left it.
pub spec fn last_applied(outcomes: [Outcome], name: Text) -> Job? {
  claim if result is some(job) { job.name == name }

  last = outcomes.last() else return none
  before = last_applied(outcomes[..outcomes.size - 1], name)
  if last.verdict is :apply(changes, _) { after_changes(before, changes, name) } else { before }
}

pub spec fn after_changes(before: Job?, changes: [Job], name: Text) -> Job? {
  claim if changes.any(job => job.name == name) {
    result is some(job) and job.name == name and changes.has(job)
  } else {
    result == before
  }

  last = changes.last() else return before
  if last.name == name { last } else { after_changes(before, changes[..changes.size - 1], name) }
}

pub fn Tracker.new() -> Tracker { Tracker {} }

pub fn Tracker.settle(edit self, take outcome: Outcome) {
  claim @outcomes == old @outcomes + [old outcome]

  // A quarantined or rejected command leaves no partial changes behind.
  claim if (old outcome).verdict is not :apply(_, _) { identical(@jobs, old @jobs) }

  if outcome.verdict is :apply(changes, _) {
    for at, job in changes {
      invariant every name: Text {
        @jobs.get(name) == after_changes(last_applied(@outcomes, name), changes[..at], name)
      }

      @jobs[job.name] = job
    }
  }

  // Only a command's latest verdict counts.
  id = outcome.command.id
  if @positions.get(id) is some(at) {
    set_lost(edit @lost, @outcomes[at].command, false)
    if @outcomes[at].awaited() is some(root) { @waiting.remove(root, id) }
  }

  if outcome.as_lost() is not none { set_lost(edit @lost, outcome.command, true) }
  if outcome.awaited() is some(root) { @waiting.add(root, id) }

  @positions[id] = @outcomes.size
  @outcomes.push(outcome)
}

// Where the command's latest outcome is.
pub fn Tracker.position_of(self, id: CommandId) -> Size? { @positions.get(id) }

fn Tracker.outcome_of(self, id: CommandId) -> read Outcome? { @outcomes[try @positions.get(id)] }

// Returns the command if its latest verdict is a quarantine.
pub fn Tracker.quarantined(self, id: CommandId) -> read Command? {
  outcome = try @outcome_of(id)
  if outcome.verdict is :quarantine(_) { outcome.command } else { none }
}

// Of the commands that are waiting for this one, the first in the script.
pub fn Tracker.first_waiting_for(self, root: CommandId) -> read Command? {
  claim result == meaning.first_in_line(@outcomes, root)

  @outcome_of(try @waiting.first(root))?.command
}

// Returns why a command can't come after those that it lists, or none if it can. A quarantine is
// named ahead of any other reason.
pub fn Tracker.rejection_by_after(self, command: Command) -> Reason? {
  claim result == meaning.rejection_by_after(@outcomes, command)

  for id in command.after {
    if id < command.id and @outcome_of(id)?.as_lost() is some(cause) {
      return :depends_on(cause, none)
    }
  }

  for id in command.after {
    if id >= command.id or @outcome_of(id)?.verdict is not some(:apply(_, _)) {
      return :not_applied(id)
    }
  }

  none
}

// Returns why the command on this line has to wait before it finishes the job, or none if it can go
// ahead. A first run never waits, so that a user can still close a job on purpose.
pub fn Tracker.refusal_to_finish(self, job: Str, line: CommandId) -> Reason? {
  claim result == meaning.refusal_to_finish(@outcomes, job, line)

  if @positions.has(line) { @dependency(:work(job), line) } else { none }
}

// Names the last lost command above this line that would have met the need.
pub fn Tracker.dependency(self, need: Need, line: CommandId) -> Reason? {
  claim result == meaning.dependency_for(@outcomes, need, line)

  supplier = try @lost.last_above(need, line)
  :depends_on(@outcome_of(supplier)?.as_lost() else panic("the supplier was lost"), need)
}

fn Outcome.as_lost(self) -> LostCommand? {
  match @verdict {
    :quarantine(_) => LostCommand { id: @command.id, quarantined: @command.id }
    :reject(:depends_on(cause, _)) => LostCommand {
      id: @command.id,
      quarantined: cause.quarantined,
    }
    :reject(_) | :apply(_, _) => none
  }
}

// A lost command is waiting for a quarantined one, unless it's in quarantine itself.
fn Outcome.awaited(self) -> CommandId? {
  if @verdict is :quarantine(_) { none } else { @as_lost()?.quarantined }
}

// Lists the command under each need that it would meet, or takes it off those lists.
fn set_lost(edit lost: Index<Need>, command: Command, is_lost: Bool) {
  claim every need: Need {
    every id: CommandId {
      is_set = id == command.id and meaning.would_supply(command.steps, need)
      lost.has(need, id) == if is_set { is_lost } else { (old lost).has(need, id) }
    }
  }

  for step in command.steps {
    for need in needs_met_by(step) {
      if is_lost { lost.add(need, command.id) } else { lost.remove(need, command.id) }
    }
  }
}

fn needs_met_by(step: Step) -> List<Need> {
  update = step.update() else return []
  match update {
    :add(job) => [:job(job)]
    :assign(job, _) => [:owner(job), :work(job)]
    :log(job, _) => [:work(job)]
    :finish(_) => []
  }
}
