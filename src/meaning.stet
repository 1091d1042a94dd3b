// The terms that the claims use: what a command and a retry mean, given the outcomes before them.
// This shares nothing but types with the code that it judges, and has none of that code's indexes
// or scratch copies.
//
// A step is *refused*, and a command is *rejected*. A refusal rejects the command, unless the step
// is skipped.
import ./command {
  Command, CommandId, Entry, Job, LostCommand, Need, NodeId, Reason, Step, Update, Verdict,
}
import ./tracker { Outcome, after_changes, last_applied }

// What a run makes of the records.

// This is the verdict that the node would reach by running the whole command, in one go, on the
// records that the history left. No run ends in a quarantine.
pub spec fn is_result_of_run(
  verdict: Verdict,
  command: Command,
  history: [Outcome],
  node: NodeId,
) -> Bool {
  steps = command.steps
  if rejection_by_after(history, command) is some(reason) { return verdict == :reject(reason) }

  match verdict {
    :apply(changes, skipped) => gets_through(history, command, steps.size, node)
      and skipped == skips(history, command, steps.size)
      and every name: Text {
        after_changes(last_applied(history, name), changes, name)
          == job_after(last_applied(history, name), steps, steps.size, name)
      }
    :reject(reason) => any at in 0..steps.size {
      gets_through(history, command, at, node) and rejection_by_step(history, command, at) == reason
    }
    :quarantine(_) => false
  }
}

// Unless it's a quarantine, the verdict is what some node would reach by a whole attempt.
pub spec fn is_earned(outcome: Outcome, history: [Outcome], node_count: Size) -> Bool {
  outcome.verdict is :quarantine(_) or any node in 0..node_count {
    is_result_of_run(outcome.verdict, outcome.command, history, node)
  }
}

// The job as it would be if only the applied commands had ever been sent, and each ran whole. This
// never reads the changes that a verdict carries.
pub spec fn replayed(history: [Outcome], name: Text) -> Job? {
  last = history.last() else return none
  before = replayed(history[..history.size - 1], name)
  steps = last.command.steps
  if last.verdict is :apply(_, _) { job_after(before, steps, steps.size, name) } else { before }
}

// None of the first `count` steps rejects the command, or crashes this node.
pub spec fn gets_through(history: [Outcome], command: Command, count: Int, node: NodeId) -> Bool {
  count <= command.steps.size and every at in 0..count {
    rejection_by_step(history, command, at) is none and not kills(command.steps[at], node)
  }
}

pub spec fn kills(step: Step, node: NodeId) -> Bool {
  step is :crash(only_on) and (only_on.size == 0 or only_on.has(node))
}

// What the first `count` steps make of one job.
pub spec fn job_after(before: Job?, steps: [Step], count: Int, name: Text) -> Job? {
  if count <= 0 or count > steps.size { return before }
  job = job_after(before, steps, count - 1, name)
  update = update_in(steps[count - 1]) else return job
  is_skipped = steps[count - 1] is :maybe(_) and refusal_by_job_alone(update, job) is not none
  if job_named_by(update) == name and not is_skipped { changed_by(update, job) } else { job }
}

pub spec fn update_in(step: Step) -> Update? {
  match step {
    :must(update) | :maybe(update) => update
    :crash(_) => none
  }
}

pub spec fn job_named_by(update: Update) -> Text {
  match update {
    :add(name) | :assign(name, _) | :log(name, _) | :finish(name) => name
  }
}

// What an update that isn't refused makes of the job that it names.
pub spec fn changed_by(update: Update, job: Job?) -> Job? {
  if update is :add(name) {
    return Job { name, owner: none, hours: 0, is_finished: false }
  }

  was = try job
  match update {
    :assign(_, owner) => Job { ..was, owner }
    :log(_, hours) if was.hours + hours <= Int.max_value() => Job {
      ..was,
      hours: was.hours + hours,
    }
    :finish(_) => Job { ..was, is_finished: true }
    else => was
  }
}

pub spec fn is_finished(job: Job?) -> Bool { job is some(found) and found.is_finished }

// Why a step is refused.

// Why this step rejects the command, once those before it have run. A `maybe` step does so only if
// it depends on a lost command.
pub spec fn rejection_by_step(history: [Outcome], command: Command, at: Int) -> Reason? {
  reason = try refusal_of_step(history, command, at)
  if command.steps.get(at) is some(:maybe(_)) and reason is not :depends_on(_, _) {
    none
  } else {
    reason
  }
}

// The reason for each of the first `count` steps that's refused, in order. If the command gets
// through them, those are the ones that it skips.
pub spec fn skips(history: [Outcome], command: Command, count: Int) -> [Reason] {
  claim every at in 0..count {
    if refusal_of_step(history, command, at) is some(reason) { result.has(reason) }
  }

  claim every reason in result {
    any at in 0..count { refusal_of_step(history, command, at) == reason }
  }

  if count <= 0 { return [] }
  before = skips(history, command, count - 1)
  if refusal_of_step(history, command, count - 1) is some(reason) {
    before + [reason]
  } else {
    before
  }
}

// Why this step is refused, once those before it have run. It makes no difference how it's marked.
pub spec fn refusal_of_step(history: [Outcome], command: Command, at: Int) -> Reason? {
  steps = command.steps
  if at < 0 or at >= steps.size { return none }
  update = try update_in(steps[at])
  name = job_named_by(update)
  found = job_after(last_applied(history, name), steps, at, name)
  refusal_of_update(history, command.id, update, found)
}

// Why the command on this line can't make the update to this job, naming any lost command that's
// behind that.
pub spec fn refusal_of_update(
  history: [Outcome],
  line: CommandId,
  update: Update,
  found: Job?,
) -> Reason? {
  match refusal_by_job_alone(update, found) {
    some(:no_such_job(name)) => dependency_for(history, :job(name), line) else :no_such_job(name)
    some(:no_owner(name)) => dependency_for(history, :owner(name), line) else :no_owner(name)
    some(reason) => reason
    none => if update is :finish(name) { refusal_to_finish(history, name, line) } else { none }
  }
}

// In a rerun, a `finish` that would otherwise go through depends on any lost work on its job.
pub spec fn refusal_to_finish(history: [Outcome], name: Text, line: CommandId) -> Reason? {
  if is_rerun(history, line) { dependency_for(history, :work(name), line) } else { none }
}

pub spec fn is_rerun(history: [Outcome], id: CommandId) -> Bool {
  outcome_in(history, id) is not none
}

// Why the update can't be made to this job, without asking what became of anything that's missing.
pub spec fn refusal_by_job_alone(update: Update, found: Job?) -> Reason? {
  name = job_named_by(update)
  if update is :add(_) {
    return if found is none { none } else { :already_exists(name) }
  }

  job = found else return :no_such_job(name)
  if job.is_finished { return :already_finished(name) }
  match update {
    :log(_, hours) if job.hours + hours > Int.max_value() => :too_many_hours(name)
    :finish(_) if job.owner is none => :no_owner(name)
    else => none
  }
}

// Which commands are lost, and what depends on them.

// The command's latest outcome.
pub spec fn outcome_in(history: [Outcome], id: CommandId) -> Outcome? {
  claim if result is some(found) {
    found.command.id == id and any outcome in history { identical(outcome, found) }
  } else {
    every outcome in history { outcome.command.id != id }
  }

  last = history.last() else return none
  if last.command.id == id { last } else { outcome_in(history[..history.size - 1], id) }
}

// A command is lost if it was quarantined, or rejected for depending on one that was lost.
pub spec fn as_lost(outcome: Outcome) -> LostCommand? {
  id = outcome.command.id
  if outcome.verdict is :quarantine(_) { return LostCommand { id, quarantined: id } }
  :reject(:depends_on(cause, _)) = outcome.verdict else return none
  LostCommand { id, quarantined: cause.quarantined }
}

pub spec fn lost_in(history: [Outcome], id: CommandId) -> LostCommand? {
  as_lost(try outcome_in(history, id))
}

pub spec fn was_applied(history: [Outcome], id: CommandId) -> Bool {
  outcome_in(history, id) is some(outcome) and outcome.verdict is :apply(_, _)
}

// Why a command can't come after those that it lists: the first that was lost, or else the first
// that wasn't applied. Only the lines above it count as either.
pub spec fn rejection_by_after(history: [Outcome], command: Command) -> Reason? {
  rejection_by_list(history, command.after, command.id)
}

spec fn rejection_by_list(history: [Outcome], after: [CommandId], line: CommandId) -> Reason? {
  if after.first_where(id => id < line and lost_in(history, id) is not none) is some(id) {
    return :depends_on(try lost_in(history, id), none)
  }

  :not_applied(try after.first_where(id => id >= line or not was_applied(history, id)))
}

// This step needs a job or an owner that neither the records nor the steps before it have. Or it
// would finish a job in a rerun, which needs all the work on that job.
pub spec fn lacks(history: [Outcome], command: Command, at: Size, need: Need) -> Bool {
  steps = command.steps
  step = steps.get(at) else return false
  update = update_in(step) else return false
  match need {
    :job(name) => job_named_by(update) == name
      and update is not :add(_)
      and job_after(last_applied(history, name), steps, at, name) is none
    :owner(name) => update == :finish(name)
      and job_after(last_applied(history, name), steps, at, name) is some(job)
      and job.owner is none
      and not job.is_finished
    :work(name) => update == :finish(name)
      and is_rerun(history, command.id)
      and refusal_by_job_alone(update, job_after(last_applied(history, name), steps, at, name))
        is none
  }
}

pub spec fn would_supply(steps: [Step], need: Need) -> Bool {
  any step in steps {
    match need {
      :job(name) => update_in(step) is some(:add(job)) and job == name
      :owner(name) => update_in(step) is some(:assign(job, _)) and job == name
      :work(name) => update_in(step) is some(:log(job, _) | :assign(job, _)) and job == name
    }
  }
}

// By its latest verdict, the command is lost, and it would have met the need.
pub spec fn is_lost_supplier(history: [Outcome], id: CommandId, need: Need) -> Bool {
  outcome_in(history, id) is some(outcome)
    and as_lost(outcome) is not none
    and would_supply(outcome.command.steps, need)
}

// The last such command above this line, of those in the first `count` outcomes.
pub spec fn last_supplier(
  history: [Outcome],
  count: Int,
  need: Need,
  line: CommandId,
) -> CommandId? {
  claim if result is some(id) { id < line and is_lost_supplier(history, id, need) }
  claim every at in 0..count {
    if count <= history.size
        and history[at].command.id < line
        and is_lost_supplier(history, history[at].command.id, need) {
      result is some(id) and id >= history[at].command.id
    }
  }

  if count <= 0 or count > history.size { return none }
  best = last_supplier(history, count - 1, need, line)
  id = history[count - 1].command.id
  if id < line and is_lost_supplier(history, id, need) { max(id, best else id) } else { best }
}

pub spec fn dependency_for(history: [Outcome], need: Need, line: CommandId) -> Reason? {
  supplier = try last_supplier(history, history.size, need, line)
  :depends_on(try lost_in(history, supplier), need)
}

// By its latest verdict, the command is lost, and it logs hours for the job or assigns it.
pub spec fn has_lost_work(history: [Outcome], id: CommandId, job: Text) -> Bool {
  outcome_in(history, id) is some(outcome)
    and as_lost(outcome) is not none
    and any step in outcome.command.steps {
      update_in(step) is some(:log(name, _) | :assign(name, _)) and name == job
    }
}

pub spec fn is_quarantined(history: [Outcome], id: CommandId) -> Bool {
  outcome_in(history, id) is some(outcome) and outcome.verdict is :quarantine(_)
}

// The command's latest verdict is a rejection that names `root` as the quarantined line.
pub spec fn is_waiting(history: [Outcome], id: CommandId, root: CommandId) -> Bool {
  outcome_in(history, id) is some(outcome)
    and outcome.verdict is :reject(:depends_on(cause, _))
    and cause.quarantined == root
}

// The first such command in the script, of those in the first `count` outcomes.
pub spec fn first_waiting(history: [Outcome], count: Int, root: CommandId) -> CommandId? {
  claim if result is some(id) { is_waiting(history, id, root) }
  claim every at in 0..count {
    if count <= history.size and is_waiting(history, history[at].command.id, root) {
      result is some(id) and id <= history[at].command.id
    }
  }

  if count <= 0 or count > history.size { return none }
  best = first_waiting(history, count - 1, root)
  id = history[count - 1].command.id
  if is_waiting(history, id, root) { min(id, best else id) } else { best }
}

pub spec fn first_in_line(history: [Outcome], root: CommandId) -> Command? {
  outcome_in(history, try first_waiting(history, history.size, root))?.command
}

// Which runs the entries call for.

pub spec fn without_crashes(command: Command) -> Command {
  Command { ..command, steps: command.steps.filter(step => step is not :crash(_)) }
}

// The run that the entry at this position in the log calls for after this history, or none if it
// calls for no more.
pub spec fn run_due(entry: Entry, at: Int, history: [Outcome]) -> Command? {
  has_begun = history.last() is some(last) and last.entry == at
  match entry {
    :command(command) => if has_begun { none } else { command }
    :retry(retry) => if not is_quarantined(history, retry.target) {
      if has_begun { first_in_line(history, retry.target) } else { none }
    } else if has_begun {
      none
    } else {
      command = (try outcome_in(history, retry.target)).command
      if retry.is_fixed { without_crashes(command) } else { command }
    }
  }
}

// The history has finished with the first `count` entries, and hasn't gone past the next.
pub spec fn has_finished(entries: [Entry], count: Int, history: [Outcome]) -> Bool {
  latest = history.last()?.entry else 0
  latest <= count <= entries.size
    and every at in latest..count { run_due(entries[at], at, history) is none }
}

// This is the run that comes next after the history, for the entry at this position.
pub spec fn is_next(entries: [Entry], at: Int, command: Command, history: [Outcome]) -> Bool {
  0 <= at < entries.size
    and has_finished(entries, at, history)
    and run_due(entries[at], at, history) == command
}

// The history has the runs that the entries call for, in order, and no others.
pub spec fn follows(entries: [Entry], history: [Outcome]) -> Bool {
  every position, outcome in history {
    is_next(entries, outcome.entry, outcome.command, history[..position])
  }
}

// The first `start` outcomes are those for the entries before this position in the log.
pub spec fn starts_at(history: [Outcome], at: Size, start: Size) -> Bool {
  start <= history.size
    and every position, outcome in history { (outcome.entry < at) == (position < start) }
}

// The entry at this position in the log had the command run.
pub spec fn was_run_for(history: [Outcome], at: Size, id: CommandId) -> Bool {
  any outcome in history { outcome.entry == at and outcome.command.id == id }
}

// What was tried is a command from the log, up to the position `latest`. It's whole, or it lacks
// just its crashes and a retry has said that it's fixed.
pub spec fn comes_from(entries: [Entry], latest: Size, tried: Command) -> Bool {
  any at in 0..=latest {
    entries.get(at) is some(:command(command))
      and (tried == command
        or (tried == without_crashes(command) and was_fixed(entries, latest, command.id)))
  }
}

pub spec fn was_fixed(entries: [Entry], latest: Size, id: CommandId) -> Bool {
  any at in 0..=latest {
    entries.get(at) is some(:retry(retry)) and retry.target == id and retry.is_fixed
  }
}
