// Runs a command on a scratch copy of the records, one step at a time, so that a node can die
// between any two steps.
import ./command { Command, Job, NodeId, Reason, Step, Verdict }
import ./tracker { Tracker }

// The node's process has died. No node catches this: only the world around it does.
pub data Crash {}

// A copy-on-write view of the records. It holds the jobs that the command has changed so far, and
// reads the others from the tracker.
pub type Scratch { changed: Map<Text, Job> = Map(), steps_done: Size = 0 }

pub spec fn Scratch.is_blank(self) -> Bool { @changed.size == 0 and @steps_done == 0 }

pub fn Scratch.new() -> Scratch { Scratch {} }

// Runs the command's next step. Returns the verdict to propose once the run is over.
pub fn Scratch.advance(edit self, command: Command, tracker: Tracker, node: NodeId) -> Verdict? {
  claim if succeeds { result is not some(:quarantine(_)) }

  if @steps_done == 0 and tracker.refusal_after(command.after) is some(reason) {
    return :reject(reason)
  }

  step = command.steps.get(@steps_done) else return :apply(@changed.values())
  @run(step, tracker, node) catch Reason(reason) { return :reject(reason) }
  @steps_done += 1
  none
}

fn Scratch.run(edit self, step: Step, tracker: Tracker, node: NodeId) {
  match step {
    :add(name) => {
      if @changed.has(name) or tracker.jobs.has(name) { fail Reason.already_exists(name) }
      @changed[name] = Job { name }
    }
    :assign(name, owner) => @changed[name] = Job { ..@open_job(name, tracker), owner }
    :log(name, hours) => {
      job = @open_job(name, tracker)
      total = job.hours.checked_add(hours) else fail Reason.too_many_hours(name)
      @changed[name] = Job { ..job, hours: total }
    }
    :finish(name) => {
      job = @open_job(name, tracker)
      if job.owner is none { fail tracker.why_missing(:owner(name)) }
      @changed[name] = Job { ..job, is_finished: true }
    }
    :crash(only_on) => if only_on.is_empty() or only_on.has(node) { fail Crash {} }
  }
}

// Returns the job as this command sees it, if it can still be changed.
fn Scratch.open_job(self, name: Str, tracker: Tracker) -> Job {
  job = @changed.get(name) else tracker.jobs.get(name) else fail tracker.why_missing(:job(name))
  if job.is_finished { fail Reason.already_finished(name) }
  job
}
