// Runs the command to its end on node 0.
fn run_to_end(command: Command, tracker: Tracker) -> Verdict {
  var scratch = Scratch()
  loop {
    if scratch.advance(command, tracker, 0) is some(verdict) { return verdict }
  }
}

// Settles the steps as the next command, and quarantines it if it crashes. Ids count from 1.
fn submit(edit tracker: Tracker, steps: List<Step>) -> Verdict {
  command = Command { id: tracker.outcomes.size + 1, steps }
  verdict = run_to_end(command, tracker) catch Crash(_) { Verdict.quarantine([0]) }
  tracker.settle(command, verdict)
  verdict
}

test "a command's steps see each other's changes" {
  var tracker = Tracker()
  _ = submit(edit tracker, [:add("roof"), :log("roof", 2)])
  _ = submit(edit tracker, [:assign("roof", "ann"), :log("roof", 3), :finish("roof")])
  expect tracker.jobs.values() == [Job { name: "roof", owner: "ann", hours: 5, is_finished: true }]
}

test "a step that makes no sense rejects its whole command" {
  var tracker = Tracker()
  _ = submit(edit tracker, [:add("roof"), :add("door"), :assign("door", "bo"), :finish("door")])
  before = copy tracker.jobs
  cases: List<(Step, Reason)> = [
    (:add("roof"), :already_exists("roof")),
    (:add("wall"), :already_exists("wall")),
    (:assign("gate", "ann"), :missing(:job("gate"))),
    (:finish("roof"), :missing(:owner("roof"))),
    (:log("door", 1), :already_finished("door")),
    (:log("roof", Int.max_value()), :too_many_hours("roof")),
  ]

  for (step, reason) in cases {
    expect submit(edit tracker, [:add("wall"), :log("roof", 1), step]) == :reject(reason)
    expect tracker.jobs == before
  }
}

test "a crash leaves nothing behind, wherever it comes" {
  var tracker = Tracker()
  _ = submit(edit tracker, [:add("roof")])
  var steps: List<Step> = [:log("roof", 4), :add("door"), :assign("roof", "ann")]
  steps.insert(each(0..=3), :crash([]))
  expect submit(edit tracker, steps) is :quarantine(_)
  expect tracker.jobs.values() == [Job { name: "roof" }]
}

test "a crash can be planted on some nodes only" {
  var tracker = Tracker()
  expect submit(edit tracker, [:crash([1, 2])]) == :apply([])
  expect submit(edit tracker, [:crash([2, 0])]) is :quarantine(_)
}
