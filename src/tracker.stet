// One replica's records. They change only when a command is settled by its verdict.
import ./command { Command, Job, Verdict }

pub data Outcome { command: Command, verdict: Verdict }

pub type Tracker {
  pub readonly jobs: Map<Text, Job> = Map(),
  // One for each settled command, in the order of the log.
  pub readonly outcomes: List<Outcome> = [],
}

pub fn Tracker.new() -> Tracker { Tracker {} }

pub fn Tracker.settle(edit self, take command: Command, take verdict: Verdict) {
  if verdict is :apply(changes) {
    for job in changes { @jobs[job.name] = job }
  }

  @outcomes.push(Outcome { command, verdict })
}
