// What follows, for one history, from its having just the runs that its entries call for.
part of guarantees

spec fn are_compatible(a: [Entry], b: [Entry]) -> Bool {
  every at in 0..min(a.size, b.size) { identical(a[at], b[at]) }
}

spec fn names_a_lost_command(outcome: Outcome, history: [Outcome]) -> Bool {
  if outcome.verdict is :reject(:depends_on(cause, _)) {
    cause.id < outcome.command.id and meaning.lost_in(history, cause.id) == cause
  }
}

// All that these lemmas need to know of a replica.
spec fn is_sound(entries: [Entry], history: [Outcome]) -> Bool {
  meaning.follows(entries, history)
    and (every later in 0..entries.size {
      every earlier in 0..later { entries[earlier].id() != entries[later].id() }
    })
    and every at in 0..history.size { names_a_lost_command(history[at], history[..at]) }
}

proof fn only_one_is_next(
  a: [Entry],
  i: Int,
  x: Command,
  b: [Entry],
  j: Int,
  y: Command,
  history: [Outcome],
) {
  require are_compatible(a, b), meaning.is_next(a, i, x, history), meaning.is_next(b, j, y, history)
  claim i == j and identical(x, y)
}

proof fn entries_never_go_back(entries: [Entry], history: [Outcome], i: Size, j: Size) {
  require meaning.follows(entries, history), i <= j < history.size
  decreases j
  claim history[i].entry <= history[j].entry

  if i < j { entries_never_go_back(entries, history, i, j - 1) }
}

proof fn command_is_run(entries: [Entry], history: [Outcome], finished: Int, at: Size) {
  require meaning.follows(entries, history),
    meaning.has_finished(entries, finished, history),
    at < finished
  decreases history.size
  claim if entries[at] is :command(command) {
    any outcome in history { outcome.entry == at and outcome.command == command }
  }

  if history.last() is some(last) and last.entry > at {
    command_is_run(entries, history[..history.size - 1], last.entry, at)
  }
}

proof fn run_was_committed(entries: [Entry], history: [Outcome], position: Size) {
  require meaning.follows(entries, history), position < history.size
  decreases position
  claim meaning.comes_from(entries, history[position].entry, history[position].command)

  outcome = history[position]
  if entries[outcome.entry] is :retry(retry)
      and meaning.outcome_in(history[..position], outcome.command.id) is some(latest)
      and history[..position].find_where(other => identical(other, latest)) is some(earlier) {
    run_was_committed(entries, history, earlier)
    entries_never_go_back(entries, history, earlier, position)
    prove every command: Command {
      meaning.without_crashes(meaning.without_crashes(command)) == meaning.without_crashes(command)
    }
  }
}

// The run that a command's own entry calls for is its first.
proof fn command_is_new(entries: [Entry], history: [Outcome], position: Size) {
  require is_sound(entries, history), position < history.size
  require entries.get(history[position].entry) is some(:command(_))
  claim meaning.outcome_in(history[..position], history[position].command.id) is none

  prove every earlier in 0..position {
    history[earlier].command.id != history[position].command.id
  } by {
    run_was_committed(entries, history, earlier)
    entries_never_go_back(entries, history, earlier, position - 1)
  }
}

// A command waits only for a line above it. That line is in quarantine, unless it's being retried
// and the retry hasn't got this far down the script.
spec fn are_current(entries: [Entry], history: [Outcome]) -> Bool {
  every id: CommandId {
    every root: CommandId {
      if meaning.is_waiting(history, id, root) {
        root < id
          and (meaning.is_quarantined(history, root)
            or (history.last() is some(last)
              and entries.get(last.entry) is some(:retry(retry))
              and retry.target == root
              and last.command.id < id))
      }
    }
  }
}

proof fn waits_are_current(entries: [Entry], history: [Outcome], count: Size) {
  require is_sound(entries, history), count <= history.size
  decreases count
  claim are_current(entries, history[..count])

  if count > 0 {
    waits_are_current(entries, history, count - 1)
    last = history[count - 1]
    if entries.get(last.entry) is some(:command(_)) { command_is_new(entries, history, count - 1) }
    waits_stay_current(entries, history[..count - 1], last)
  }
}

proof fn waits_stay_current(entries: [Entry], history: [Outcome], next: Outcome) {
  require are_current(entries, history), names_a_lost_command(next, history)
  require meaning.is_next(entries, next.entry, next.command, history)
  require entries[next.entry] is :retry(_) or meaning.outcome_in(history, next.command.id) is none
  claim are_current(entries, history + [next])

  // The new reason can't pass on a stale one, since any command with one is run before those below.
  prove every id: CommandId {
    every root: CommandId {
      if meaning.is_waiting(history, id, root) and not meaning.is_quarantined(history, root) {
        entries[next.entry] is :retry(retry)
          and retry.target == root
          and next.command.id <= id
          and meaning.is_waiting(history, next.command.id, root)
      }
    }
  }
}

// While any command waits for a line that's out of quarantine, the first of them is run next.
proof fn overdue_comes_next(
  entries: [Entry],
  history: [Outcome],
  at: Int,
  command: Command,
  id: CommandId,
  root: CommandId,
) {
  require are_current(entries, history), meaning.is_next(entries, at, command, history)
  require meaning.is_waiting(history, id, root), not meaning.is_quarantined(history, root)
  claim entries[at] is :retry(retry) and retry.target == root
  claim command.id <= id and meaning.is_waiting(history, command.id, root)
}

proof fn root_is_quarantined(entries: [Entry], history: [Outcome], position: Size) {
  require is_sound(entries, history), position < history.size
  claim if history[position].verdict is :reject(:depends_on(cause, _)) {
    cause.quarantined <= cause.id and meaning.is_quarantined(history[..position], cause.quarantined)
  }

  waits_are_current(entries, history, position)
  (before, outcome) = (history[..position], history[position])
  if outcome.verdict is :reject(:depends_on(cause, _))
      and meaning.is_waiting(before, cause.id, cause.quarantined)
      and not meaning.is_quarantined(before, cause.quarantined) {
    overdue_comes_next(entries, before, outcome.entry, outcome.command, cause.id, cause.quarantined)
  }
}

// The runs for one entry go down the script.
proof fn reruns_go_down(entries: [Entry], history: [Outcome], i: Size, j: Size) {
  require is_sound(entries, history), i < j < history.size, history[i].entry == history[j].entry
  decreases j
  claim history[i].command.id < history[j].command.id

  entries_never_go_back(entries, history, i, j - 1)
  waits_are_current(entries, history, j)
  if i < j - 1 { reruns_go_down(entries, history, i, j - 1) }
}

proof fn rerun_was_lost(entries: [Entry], history: [Outcome], i: Size, j: Size) {
  require is_sound(entries, history), i < j < history.size
  require history[i].command.id == history[j].command.id
  decreases j
  claim meaning.as_lost(history[i]) is not none, history[i].entry < history[j].entry
  claim entries.get(history[j].entry) is some(:retry(_))

  entries_never_go_back(entries, history, i, j)
  if history[i].entry == history[j].entry { reruns_go_down(entries, history, i, j) }
  if entries.get(history[j].entry) is some(:command(_)) { command_is_new(entries, history, j) }
  id = history[j].command.id
  if history[i + 1..j].find_where(other => other.command.id == id) is some(at) {
    rerun_was_lost(entries, history, i, i + 1 + at)
  } else {
    latest_is_kept(history, id, i + 1, j)
  }
}

// A command's latest outcome stays as it is until the command is run again.
proof fn latest_is_kept(history: [Outcome], id: CommandId, from: Size, to: Size) {
  require from <= to <= history.size, every at in from..to { history[at].command.id != id }
  decreases to
  claim meaning.outcome_in(history[..to], id) == meaning.outcome_in(history[..from], id)

  if from < to { latest_is_kept(history, id, from, to - 1) }
}

proof fn rerun_was_waiting(
  entries: [Entry],
  history: [Outcome],
  at: Size,
  retry: Retry,
  start: Size,
  position: Size,
) {
  require is_sound(entries, history),
    meaning.starts_at(history, at, start),
    entries.get(at) == :retry(retry)
  require position < history.size, history[position].entry == at

  spec id = history[position].command.id
  claim meaning.is_quarantined(history[..start], retry.target)
  claim id == retry.target
    or (meaning.is_waiting(history[..start], id, retry.target)
      and history[start].verdict is not :quarantine(_))

  prove every earlier in start..=position { history[earlier].entry == at } by {
    entries_never_go_back(entries, history, earlier, position)
  }

  prove meaning.is_quarantined(history[..start], retry.target)
    and history[start].command.id == retry.target
  if start < position {
    prove not meaning.is_quarantined(history[..start + 1], retry.target)
    prove every earlier in start..position { history[earlier].command.id != id } by {
      reruns_go_down(entries, history, earlier, position)
    }

    latest_is_kept(history, id, start, position)
  }
}

// If a finished entry called for a run at some point, that's the run that was made.
proof fn due_run_is_made(
  entries: [Entry],
  history: [Outcome],
  finished: Int,
  at: Size,
  count: Size,
) {
  require meaning.follows(entries, history), meaning.has_finished(entries, finished, history)
  require at < finished, count <= history.size, count == 0 or history[count - 1].entry <= at
  require count == history.size or history[count].entry >= at
  claim if meaning.run_due(entries[at], at, history[..count]) is some(command) {
    count < history.size and history[count].entry == at and history[count].command == command
  }
}

// A retry that has ended a quarantine can't be over while a command that was waiting hasn't been
// run.
proof fn retry_goes_on(
  entries: [Entry],
  history: [Outcome],
  finished: Int,
  at: Size,
  retry: Retry,
  start: Size,
  id: CommandId,
  count: Size,
) {
  require is_sound(entries, history), meaning.has_finished(entries, finished, history)
  require at < finished,
    entries[at] == :retry(retry),
    meaning.starts_at(history, at, start),
    start < count <= history.size
  require history[start].entry == at,
    history[start].command.id == retry.target,
    history[start].verdict is not :quarantine(_)
  require meaning.is_waiting(history[..start], id, retry.target),
    not meaning.was_run_for(history, at, id)
  decreases count
  claim history[count - 1].entry == at, not meaning.is_quarantined(history[..count], retry.target)
  claim meaning.is_waiting(history[..count], id, retry.target)
  claim meaning.run_due(entries[at], at, history[..count]) is not none

  if start < count - 1 {
    retry_goes_on(entries, history, finished, at, retry, start, id, count - 1)

    // A run was still due one verdict earlier, so this verdict belongs to the retry too.
    due_run_is_made(entries, history, finished, at, count - 1)
    reruns_go_down(entries, history, start, count - 1)
  }
}

// The retry calls for a rerun of this command. `start` is how many verdicts came before the retry.
spec fn is_due(history: [Outcome], retry: Retry, start: Size, id: CommandId) -> Bool {
  start <= history.size
    and meaning.is_quarantined(history[..start], retry.target)
    and (id == retry.target
      or (meaning.is_waiting(history[..start], id, retry.target)
        and history.get(start)?.verdict is not some(:quarantine(_))))
}

proof fn only_those_due_are_rerun(
  entries: [Entry],
  history: [Outcome],
  at: Size,
  start: Size,
  id: CommandId,
) {
  require is_sound(entries, history), meaning.starts_at(history, at, start)
  claim if entries.get(at) is some(:retry(retry)) and meaning.was_run_for(history, at, id) {
    is_due(history, retry, start, id)
  }

  if entries.get(at) is some(:retry(retry))
      and history.find_where(outcome => outcome.entry == at and outcome.command.id == id)
        is some(position) {
    rerun_was_waiting(entries, history, at, retry, start, position)
  }
}

proof fn all_those_due_are_rerun(
  entries: [Entry],
  history: [Outcome],
  finished: Int,
  at: Size,
  start: Size,
  id: CommandId,
) {
  require is_sound(entries, history), meaning.has_finished(entries, finished, history)
  require at < finished, meaning.starts_at(history, at, start)
  claim if entries[at] is :retry(retry) and is_due(history, retry, start, id) {
    meaning.was_run_for(history, at, id)
  }

  if entries[at] is :retry(retry) and is_due(history, retry, start, id) {
    due_run_is_made(entries, history, finished, at, start)
    if not meaning.was_run_for(history, at, id) {
      retry_goes_on(entries, history, finished, at, retry, start, id, history.size)
    }
  }
}

// Between two entries no retry is under way, so a command only waits for one that's in quarantine.
proof fn finished_waits_are_current(
  entries: [Entry],
  history: [Outcome],
  finished: Int,
  at: Size,
  start: Size,
  id: CommandId,
  root: CommandId,
) {
  require is_sound(entries, history), meaning.has_finished(entries, finished, history)
  require at <= finished, meaning.starts_at(history, at, start)
  claim if meaning.is_waiting(history[..start], id, root) {
    meaning.is_quarantined(history[..start], root)
  }

  waits_are_current(entries, history, start)
  if start > 0 {
    due_run_is_made(entries, history, finished, history[start - 1].entry, start)
  }
}

// The first `count` steps leave the job open if it was open, and finished if it was finished.
spec fn keeps_status(history: [Outcome], command: Command, count: Int, job: Text) -> Bool {
  before = last_applied(history, job)
  meaning.is_finished(meaning.job_after(before, command.steps, count, job))
    == meaning.is_finished(before)
}

proof fn lost_work_holds_a_job_open(
  history: [Outcome],
  command: Command,
  count: Int,
  node: NodeId,
  job: Text,
) {
  require meaning.refusal_to_finish(history, job, command.id) is some(:depends_on(_, _))
  require count >= 0, meaning.gets_through(history, command, count, node)
  decreases count
  claim keeps_status(history, command, count, job)

  if count > 0 {
    lost_work_holds_a_job_open(history, command, count - 1, node, job)
  }
}

proof fn rerun_keeps_status(
  rerun: Outcome,
  history: [Outcome],
  node_count: Size,
  earlier: CommandId,
  job: Text,
) {
  spec command = rerun.command

  require meaning.is_earned(rerun, history, node_count), meaning.is_rerun(history, command.id)
  require earlier < command.id, meaning.has_lost_work(history, earlier, job)

  claim if rerun.verdict is :apply(_, _) { keeps_status(history, command, command.steps.size, job) }

  prove every node in 0..node_count {
    if meaning.gets_through(history, command, command.steps.size, node) {
      keeps_status(history, command, command.steps.size, job)
    }
  } by {
    lost_work_holds_a_job_open(history, command, command.steps.size, node, job)
  }
}
