// A plain, unreplicated job tracker to compare the real one with. It shares only types with the
// real code.
import ./command { Command, CommandId, Entry, Job, LostCommand, Need, Reason, Step, Update }
import ./tracker { Outcome, Tracker }

// Checks that the tracker ran just what the entries call for, in order, and got the right verdicts.
pub fn expect_follows_entries(tracker: Tracker, entries: [Entry]) {
  outcomes = tracker.outcomes
  var commands = Map<CommandId, Command>(), runs = List<(Int, Command)>()
  for at, entry in entries {
    match entry {
      :command(command) => {
        commands[command.id] = command
        runs.push((at, command))
      }
      :retry(retry) => {
        latest = latest_above(Int.max_value(), outcomes[..runs.size])
        target = latest.first_where(outcome => outcome.command.id == retry.target) else continue
        if target.verdict is not :quarantine(_) { continue }
        if retry.is_fixed {
          commands[retry.target].steps.retain(step => step is not :crash(_))
        }

        runs.push((at, commands[retry.target]))
        if outcomes[runs.size - 1].verdict is :quarantine(_) { continue }
        for outcome in latest {
          if outcome.verdict is :reject(:depends_on(cause, _))
              and cause.quarantined == retry.target {
            runs.push((at, commands[outcome.command.id]))
          }
        }
      }
    }
  }

  expect outcomes.map(outcome => (Int(outcome.entry), outcome.command)) == runs
  expect_matches_model(tracker)

  // No retry finished a job while earlier work on it was lost.
  for at, outcome in outcomes {
    if entries[outcome.entry] is :retry(_) and outcome.verdict is :apply(changes, _) {
      above = latest_above(outcome.command.id, outcomes[..at])
      lost = above.filter(other => as_lost(other) is not none)
      lost_steps = lost.flat_map(other => other.command.steps)
      for job in changes {
        expect not (job.is_finished and lost_steps.any(step => is_work_on(step, job.name)))
      }
    }
  }

  // Nothing took effect twice, and every reason that stands is still true.
  applied = outcomes.filter(outcome => outcome.verdict is :apply(_, _))
  expect Set.of(applied.map(outcome => outcome.command.id)).size == applied.size
  standing = latest_above(Int.max_value(), outcomes)
  still_lost = standing.filter_map(outcome => as_lost(outcome))
  for outcome in standing {
    if outcome.verdict is :reject(:depends_on(cause, _)) {
      expect still_lost.has(cause)
        and still_lost.has(LostCommand { ..cause, id: cause.quarantined })
    }

    if outcome.verdict is :apply(_, skipped) {
      expect not skipped.any(reason => reason is :depends_on(_, _))
    }
  }
}

// Checks each verdict and the final records. The model takes the quarantines as given, since those
// depend on the faults, and works out all the rest.
pub fn expect_matches_model(tracker: Tracker) {
  var jobs = List<Job>()
  for at, outcome in tracker.outcomes {
    if outcome.verdict is :quarantine(_) { continue }
    var draft = copy jobs, skipped = List<Reason>()
    reason = carry_out(edit draft, edit skipped, outcome.command, tracker.outcomes[..at])
    if reason is some(expected) {
      expect outcome.verdict == :reject(expected)
    } else {
      expect outcome.verdict is :apply(changes, listed)
        and listed == skipped
        and changes.all(job => draft.has(job))
        and draft.all(job => jobs.has(job) or changes.has(job))
      expect not outcome.command.steps.has(:crash([]))
      jobs = draft
    }
  }

  expect tracker.jobs.values().sorted_by(job => job.name) == jobs.sorted_by(job => job.name)
}

fn carry_out(
  edit jobs: List<Job>,
  edit skipped: List<Reason>,
  command: Command,
  earlier: [Outcome],
) -> Reason? {
  above = latest_above(command.id, earlier)
  for id in command.after {
    other = above.first_where(outcome => outcome.command.id == id) else continue
    if as_lost(other) is some(cause) { return :depends_on(cause, none) }
  }

  for id in command.after {
    other = above.first_where(outcome => outcome.command.id == id) else return :not_applied(id)
    if other.verdict is not :apply(_, _) { return :not_applied(id) }
  }

  is_rerun = earlier.any(outcome => outcome.command.id == command.id)
  for step in command.steps {
    match step {
      :must(update) => if make_update(edit jobs, update, above, is_rerun) is some(reason) {
        return reason
      }
      :maybe(update) => {
        var draft = copy jobs
        match make_update(edit draft, update, above, is_rerun) {
          none => jobs = draft
          some(:depends_on(cause, need)) => return :depends_on(cause, need)
          some(reason) => skipped.push(reason)
        }
      }
      :crash(_) => {}
    }
  }

  none
}

fn make_update(edit jobs: List<Job>, update: Update, above: [Outcome], is_rerun: Bool) -> Reason? {
  match update {
    :add(name) => {
      if jobs.any(job => job.name == name) { return :already_exists(name) }
      jobs.push(Job { name })
    }
    :assign(name, _) | :log(name, _) | :finish(name) => {
      at = jobs.find_where(job => job.name == name) else {
        return blame(:job(name), above) else :no_such_job(name)
      }

      if jobs[at].is_finished { return :already_finished(name) }
      if update is :assign(_, owner) { jobs[at].owner = owner }
      if update is :log(_, hours) { jobs[at].hours += hours }
      if update is :finish(_) {
        if jobs[at].owner is none { return blame(:owner(name), above) else :no_owner(name) }
        if is_rerun and blame(:work(name), above) is some(reason) { return reason }
        jobs[at].is_finished = true
      }
    }
  }

  none
}

// The latest outcome of each command above this line, in script order.
fn latest_above(line: CommandId, outcomes: [Outcome]) -> List<Outcome> {
  latest = Map.of(outcomes, outcome => (outcome.command.id, outcome)).values()
  latest.filter(outcome => outcome.command.id < line).sorted_by(outcome => outcome.command.id)
}

fn blame(need: Need, above: [Outcome]) -> Reason? {
  for outcome in reverse above {
    would_have_met = outcome.command.steps.any(step => match need {
      :job(name) => step == :must(:add(name)) or step == :maybe(:add(name))
      :owner(name) => step is :must(:assign(job, _)) | :maybe(:assign(job, _)) and job == name
      :work(name) => is_work_on(step, name)
    })

    if would_have_met and as_lost(outcome) is some(cause) { return :depends_on(cause, need) }
  }

  none
}

fn as_lost(outcome: Outcome) -> LostCommand? {
  id = outcome.command.id
  if outcome.verdict is :quarantine(_) { return LostCommand { id, quarantined: id } }
  :reject(:depends_on(cause, _)) = outcome.verdict else return none
  LostCommand { ..cause, id }
}

fn is_work_on(step: Step, name: Text) -> Bool {
  (step is :must(update) | :maybe(update))
    and (update is :log(job, _) | :assign(job, _))
    and job == name
}
