// One replica's records. They change only when a command is settled by its verdict.
import ./command { Casualty, Command, CommandId, Job, Need, Reason, Step, Verdict }

pub data Outcome { command: Command, verdict: Verdict }

pub type Tracker {
  pub readonly jobs: Map<Text, Job> = Map(),
  // One for each settled command, in the order of the log.
  pub readonly outcomes: List<Outcome> = [],
  positions: Map<CommandId, Size> = Map(),  // where each command is in `outcomes`
  // The latest casualty that would have met each need. This only explains rejections, and never
  // causes one, so a later command can still supply what was lost.
  lost: Map<Need, Casualty> = Map(),
}

pub fn Tracker.new() -> Tracker { Tracker {} }

pub fn Tracker.settle(edit self, take outcome: Outcome) {
  if outcome.verdict is :apply(changes) {
    for job in changes { @jobs[job.name] = job }
  }

  if outcome.casualty() is some(casualty) {
    for need in outcome.command.steps.filter_map(need_met_by) { @lost[need] = casualty }
  }

  @positions[outcome.command.id] = @outcomes.size
  @outcomes.push(outcome)
}

// Returns why a command can't come after this one, or none if it can.
pub fn Tracker.refusal_after(self, id: CommandId) -> Reason? {
  position = @positions.get(id) else return :not_applied(id)
  outcome = @outcomes[position]
  if outcome.casualty() is some(casualty) { return :depends_on(casualty, none) }
  if outcome.verdict is :apply(_) { none } else { :not_applied(id) }
}

// Returns the reason to give a command that found this missing.
pub fn Tracker.why_missing(self, need: Need) -> Reason {
  if @lost.get(need) is some(casualty) { :depends_on(casualty, need) } else { :missing(need) }
}

fn Outcome.casualty(self) -> Casualty? {
  match @verdict {
    :quarantine(_) => Casualty { id: @command.id, quarantined: @command.id }
    :reject(:depends_on(cause, _)) => Casualty { id: @command.id, quarantined: cause.quarantined }
    :reject(_) | :apply(_) => none
  }
}

fn need_met_by(step: Step) -> Need? {
  match step {
    :add(job) => :job(job)
    :assign(job, _) => :owner(job)
    :log(_, _) | :finish(_) | :crash(_) => none
  }
}
