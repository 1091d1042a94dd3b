// One replica's records. They change only when a command is settled by its verdict.
import ./command { Casualty, Command, CommandId, Job, Need, Reason, Step, Verdict }
import ./meaning

pub data Outcome { command: Command, verdict: Verdict }

pub type Tracker {
  pub readonly jobs: Map<Text, Job> = Map(),
  // One for each settled command, in the order of the log.
  pub readonly outcomes: List<Outcome> = [],
  positions: Map<CommandId, Size> = Map(),  // where each command is in `outcomes`
  // The latest casualty that would have met each need. This only explains rejections, and never
  // causes one, so a later command can still supply what was lost.
  lost: Map<Need, Casualty> = Map(),
}
  // The records hold all that the applied verdicts wrote, and nothing else.
  claim every name: Text { @jobs.get(name) == last_applied(@outcomes, name) }

  // The two indexes say just what a search of the outcomes would.
  claim every id: CommandId {
    if @positions.get(id) is some(at) {
      at < @outcomes.size and identical(meaning.outcome_in(@outcomes, id), @outcomes[at])
    } else {
      meaning.outcome_in(@outcomes, id) is none
    }
  }
  claim every need: Need { @lost.get(need) == meaning.lost_supplier(@outcomes, need) }

// The job as the last verdict to apply a change to it left it.
pub spec fn last_applied(outcomes: [Outcome], name: Text) -> Job? {
  claim if result is some(job) { job.name == name }

  last = outcomes.last() else return none
  before = last_applied(outcomes[..outcomes.size - 1], name)
  if last.verdict is :apply(changes) { after_changes(before, changes, name) } else { before }
}

pub spec fn after_changes(before: Job?, changes: [Job], name: Text) -> Job? {
  claim if changes.any(job => job.name == name) {
    result is some(job) and job.name == name and changes.has(job)
  } else {
    result == before
  }

  last = changes.last() else return before
  if last.name == name { last } else { after_changes(before, changes[..changes.size - 1], name) }
}

pub fn Tracker.new() -> Tracker { Tracker {} }

pub fn Tracker.settle(edit self, take outcome: Outcome) {
  claim @outcomes == old @outcomes + [old outcome]

  // A quarantined or rejected command leaves no partial changes behind.
  claim if (old outcome).verdict is not :apply(_) { identical(@jobs, old @jobs) }

  if outcome.verdict is :apply(changes) {
    for at, job in changes {
      invariant every name: Text {
        @jobs.get(name) == after_changes(last_applied(@outcomes, name), changes[..at], name)
      }

      @jobs[job.name] = job
    }
  }

  if outcome.casualty() is some(casualty) { note_loss(edit @lost, outcome.command.steps, casualty) }

  @positions[outcome.command.id] = @outcomes.size
  @outcomes.push(outcome)
}

// Returns why a command can't come after these, or none if it can. A quarantine is named ahead of
// any other reason.
pub fn Tracker.refusal_after(self, ids: [CommandId]) -> Reason? {
  claim result == meaning.objection_to_order(@outcomes, ids)

  for id in ids {
    if @outcome_of(id)?.casualty() is some(casualty) { return :depends_on(casualty, none) }
  }

  for id in ids {
    if @outcome_of(id)?.verdict is not some(:apply(_)) { return :not_applied(id) }
  }

  none
}

fn Tracker.outcome_of(self, id: CommandId) -> read Outcome? { @outcomes[try @positions.get(id)] }

// Returns the reason to give a command that found this missing.
pub fn Tracker.why_missing(self, need: Need) -> Reason {
  claim result == meaning.reason_for_lack(@outcomes, need)

  if @lost.get(need) is some(casualty) { :depends_on(casualty, need) } else { :missing(need) }
}

fn Outcome.casualty(self) -> Casualty? {
  match @verdict {
    :quarantine(_) => Casualty { id: @command.id, quarantined: @command.id }
    :reject(:depends_on(cause, _)) => Casualty { id: @command.id, quarantined: cause.quarantined }
    :reject(_) | :apply(_) => none
  }
}

fn note_loss(edit lost: Map<Need, Casualty>, steps: [Step], casualty: Casualty) {
  claim every need: Need {
    lost.get(need)
      == if meaning.would_supply(steps, need) { casualty } else { (old lost).get(need) }
  }

  for step in steps {
    if need_met_by(step) is some(need) { lost[need] = casualty }
  }
}

fn need_met_by(step: Step) -> Need? {
  match step {
    :add(job) => :job(job)
    :assign(job, _) => :owner(job)
    :log(_, _) | :finish(_) | :crash(_) => none
  }
}
