// Runs a command on a scratch copy of the records, one step at a time, so that a node can die
// between any two steps.
import ./command { Command, CommandId, Job, NodeId, Reason, Update, Verdict }
import ./meaning
import ./tracker { Outcome, Tracker, after_changes, last_applied }

// The node's process has died. No node catches this: only the world around it does.
pub data Crash {}

// A copy-on-write view of the records. It holds the jobs that the command has changed so far, and
// reads the others from the tracker.
pub type Scratch {
  changed: Map<Text, Job> = Map(),
  skipped: List<Reason> = [],
  steps_done: Size = 0,
}
  claim every name, job in @changed { job.name == name }

pub spec fn Scratch.is_blank(self) -> Bool {
  @changed.size == 0 and @skipped.size == 0 and @steps_done == 0
}

// It holds exactly what the command's steps so far make of the records that the history left.
pub spec fn Scratch.is_partway(self, command: Command, history: [Outcome], node: NodeId) -> Bool {
  (@steps_done == 0 or meaning.rejection_by_after(history, command) is none)
    and meaning.gets_through(history, command, @steps_done, node)
    and @skipped == meaning.skips(history, command, @steps_done)
    and every name: Text {
      @view(history, name)
        == meaning.job_after(last_applied(history, name), command.steps, @steps_done, name)
    }
}

spec fn Scratch.view(self, history: [Outcome], name: Text) -> Job? {
  @changed.get(name) else last_applied(history, name)
}

pub fn Scratch.new() -> Scratch { Scratch {} }

// Runs the command's next step. Returns the verdict to propose once the attempt is over.
pub fn Scratch.advance(edit self, command: Command, tracker: Tracker, node: NodeId) -> Verdict? {
  claim if succeeds { result is not some(:quarantine(_)) }

  spec was_partway = (old self).is_partway(command, tracker.outcomes, node)
  claim if was_partway { @is_partway(command, tracker.outcomes, node) }
  claim if was_partway and succeeds and result is some(verdict) {
    meaning.is_result_of_run(verdict, command, tracker.outcomes, node)
  }

  // Every call gets somewhere, and only a crash that was planted for this node kills it.
  claim if succeeds and result is none { @steps_done == old @steps_done + 1 }
  claim if fails {
    command.steps.get(@steps_done) is some(step) and meaning.kills(step, node)
  }

  if @steps_done == 0 and tracker.rejection_by_after(command) is some(reason) {
    return :reject(reason)
  }

  step = command.steps.get(@steps_done) else return :apply(@changed.values(), @skipped)
  match step {
    :must(update) => @make_update(update, command.id, tracker) catch reason {
      return :reject(reason)
    }
    :maybe(update) => @make_update(update, command.id, tracker) catch reason {
      // A retry can bring a lost command back, but never reruns one that was applied without it.
      if reason is :depends_on(_, _) { return :reject(reason) }
      @skipped.push(reason)
    }
    :crash(only_on) => if only_on.is_empty() or only_on.has(node) { fail Crash {} }
  }

  @steps_done += 1
  none
}

fn Scratch.make_update(edit self, update: Update, line: CommandId, tracker: Tracker) {
  spec history = tracker.outcomes
  spec named = meaning.job_named_by(update)
  spec found = (old self).view(history, named)
  claim @steps_done == old @steps_done, identical(@skipped, old @skipped)
  claim if fails { identical(@changed, old @changed) }
  claim if meaning.refusal_of_update(history, line, update, found) is some(expected) {
    fails Reason(reason) and reason == expected
  } else {
    succeeds and @view(history, named) == meaning.changed_by(update, found) and every other: Text {
      other == named or @changed.get(other) == (old @changed).get(other)
    }
  }

  match update {
    :add(name) => {
      if @changed.has(name) or tracker.jobs.has(name) { fail Reason.already_exists(name) }
      @changed[name] = Job { name }
    }
    :assign(name, owner) => @changed[name] = Job { ..@open_job(name, line, tracker), owner }
    :log(name, hours) => {
      job = @open_job(name, line, tracker)
      total = job.hours.checked_add(hours) else fail Reason.too_many_hours(name)
      @changed[name] = Job { ..job, hours: total }
    }
    :finish(name) => {
      job = @open_job(name, line, tracker)
      if job.owner is none {
        fail (tracker.dependency(:owner(name), line) else :no_owner(name))
      }

      if tracker.refusal_to_finish(name, line) is some(reason) { fail reason }
      @changed[name] = Job { ..job, is_finished: true }
    }
  }
}

// Returns the job as this command sees it, if it can still be changed.
fn Scratch.open_job(self, name: Str, line: CommandId, tracker: Tracker) -> Job {
  job = @changed.get(name)
    else tracker.jobs.get(name)
    else fail (tracker.dependency(:job(name), line) else :no_such_job(name))
  if job.is_finished { fail Reason.already_finished(name) }
  job
}
