import random
import ./draw
import ./model
import ./command { LostCommand, Step }
import ./tracker { Outcome }

// Runs the command to its end on node 0, or quarantines it if it crashes.
pub fn verdict_on(command: Command, tracker: Tracker) -> Verdict {
  var scratch = Scratch()
  loop {
    verdict = scratch.advance(command, tracker, 0) catch Crash(_) { return :quarantine([0]) }
    if verdict is some(found) { return found }
  }
}

fn settle(edit tracker: Tracker, command: Command) -> Verdict {
  verdict = verdict_on(command, tracker)
  tracker.settle(Outcome { entry: tracker.outcomes.size, command, verdict })
  verdict
}

// Settles the steps as the next command. Ids count from 1.
fn submit(edit tracker: Tracker, steps: List<Step>, after: List<Int> = []) -> Verdict {
  settle(edit tracker, Command { id: tracker.outcomes.size + 1, after, steps })
}

test "a command's steps see each other's changes" {
  var tracker = Tracker()
  _ = submit(edit tracker, [:must(:add("roof")), :must(:log("roof", 2))])
  _ = submit(edit tracker, [
    :must(:assign("roof", "ann")),
    :must(:log("roof", 3)),
    :must(:finish("roof")),
  ])
  expect tracker.jobs.values() == [Job { name: "roof", owner: "ann", hours: 5, is_finished: true }]
}

test "rule 3: a step that makes no sense rejects its whole command" {
  var tracker = Tracker()
  _ = submit(edit tracker, [
    :must(:add("roof")),
    :must(:add("door")),
    :must(:assign("door", "bo")),
    :must(:finish("door")),
  ])
  before = copy tracker.jobs
  cases: List<(Step, Reason)> = [
    (:must(:add("roof")), :already_exists("roof")),
    (:must(:add("wall")), :already_exists("wall")),
    (:must(:assign("gate", "ann")), :no_such_job("gate")),
    (:must(:finish("roof")), :no_owner("roof")),
    (:must(:log("door", 1)), :already_finished("door")),
    (:must(:log("roof", Int.max_value())), :too_many_hours("roof")),
  ]

  for (step, reason) in cases {
    expect submit(edit tracker, [:must(:add("wall")), :must(:log("roof", 1)), step])
      == :reject(reason)
    expect tracker.jobs == before
  }
}

test "rule 3: a crash leaves nothing behind, wherever it comes" {
  var tracker = Tracker()
  _ = submit(edit tracker, [:must(:add("roof"))])
  var steps: List<Step> = [
    :must(:log("roof", 4)),
    :must(:add("door")),
    :must(:assign("roof", "ann")),
  ]
  steps.insert(each(0..=3), :crash([]))
  expect submit(edit tracker, steps) is :quarantine(_)
  expect tracker.jobs.values() == [Job { name: "roof" }]
}

test "a crash can be planted on some nodes only" {
  var tracker = Tracker()
  expect submit(edit tracker, [:crash([1, 2])]) == :apply([], [])
  expect submit(edit tracker, [:crash([2, 0])]) is :quarantine(_)
}

test "rule 4: a command that depends on a quarantined one is rejected, and so on down the chain" {
  var tracker = Tracker()
  _ = submit(edit tracker, [:crash([]), :must(:add("roof"))])
  expect submit(edit tracker, [:must(:add("gutter")), :must(:log("roof", 1))])
    == :reject(:depends_on(LostCommand { id: 1, quarantined: 1 }, :job("roof")))
  expect submit(edit tracker, [:must(:assign("gutter", "bo"))])
    == :reject(:depends_on(LostCommand { id: 2, quarantined: 1 }, :job("gutter")))
  expect submit(edit tracker, [], after: [3])
    == :reject(:depends_on(LostCommand { id: 3, quarantined: 1 }, none))
  expect tracker.jobs.is_empty()
}

test "a job that a quarantined command touched can still be worked on" {
  var tracker = Tracker()
  _ = submit(edit tracker, [:must(:add("roof"))])
  _ = submit(edit tracker, [:must(:assign("roof", "ann")), :crash([])])
  expect submit(edit tracker, [:must(:log("roof", 1))]) is :apply(_, _)
  expect submit(edit tracker, [:must(:finish("roof"))])
    == :reject(:depends_on(LostCommand { id: 2, quarantined: 2 }, :owner("roof")))
  expect submit(edit tracker, [:must(:assign("roof", "bo")), :must(:finish("roof"))])
    is :apply(_, _)
}

test "after needs the other command to have been applied" {
  var tracker = Tracker()
  _ = submit(edit tracker, [:must(:add("roof"))])
  _ = submit(edit tracker, [:must(:add("roof"))])
  _ = submit(edit tracker, [:crash([])])
  expect submit(edit tracker, [], after: [1]) == :apply([], [])
  expect submit(edit tracker, [], after: [1, 2]) == :reject(:not_applied(2))
  expect submit(edit tracker, [], after: [99]) == :reject(:not_applied(99))

  // It's rejected before it gets the chance to crash.
  expect submit(edit tracker, [:crash([])], after: [3])
    == :reject(:depends_on(LostCommand { id: 3, quarantined: 3 }, none))
}

test "rule 4: after names the quarantined command, whatever else is listed before it" {
  var tracker = Tracker()
  _ = submit(edit tracker, [:must(:add("roof"))])
  _ = submit(edit tracker, [:must(:add("roof"))])
  _ = submit(edit tracker, [:crash([])])
  applied_rejected_or_unknown = each(1, 2, 99)
  expect submit(edit tracker, [], after: [applied_rejected_or_unknown, 3])
    == :reject(:depends_on(LostCommand { id: 3, quarantined: 3 }, none))
}

test "only a command's latest verdict counts, for after and for reasons" {
  var tracker = Tracker()
  _ = submit(edit tracker, [:must(:add("roof")), :crash([])])
  _ = submit(edit tracker, [:must(:add("roof")), :crash([])])
  _ = submit(edit tracker, [:crash([])])
  _ = settle(edit tracker, Command { id: 2, steps: [:must(:add("roof")), :must(:add("roof"))] })
  _ = settle(edit tracker, Command { id: 3, steps: [] })
  expect submit(edit tracker, [], after: [2]) == :reject(:not_applied(2))
  expect submit(edit tracker, [], after: [3]) == :apply([], [])
  expect submit(edit tracker, [:must(:log("roof", 1))])
    == :reject(:depends_on(LostCommand { id: 1, quarantined: 1 }, :job("roof")))
}

test "rule 4: a command never depends on itself or on a later line" {
  var tracker = Tracker()
  for id in [2, 4, 6] {
    _ = settle(edit tracker, Command { id, steps: [:must(:add("roof")), :crash([])] })
  }

  expect settle(edit tracker, Command { id: 1, steps: [:must(:log("roof", 1))] })
    == :reject(:no_such_job("roof"))
  expect settle(edit tracker, Command {
    id: 4,
    steps: [:must(:log("roof", 1)), :must(:add("roof"))],
  }) == :reject(:depends_on(LostCommand { id: 2, quarantined: 2 }, :job("roof")))

  expect settle(edit tracker, Command { id: 5, after: [6], steps: [] }) == :reject(:not_applied(6))
}

test "rule 3: a command takes effect whole or not at all, however long it is" {
  length = each(0, 1, 2, 3, 4, 17, 300)
  var tracker = Tracker(), steps: List<Step> = [:must(:add("roof"))]
  steps.grow_by(length, :must(:log("roof", 1)))
  expect submit(edit tracker, steps + [Step.must(:finish("roof"))]) == :reject(:no_owner("roof"))
  expect submit(edit tracker, steps + [Step.crash([])]) is :quarantine(_)
  expect tracker.jobs.is_empty()
  expect submit(edit tracker, steps) == :apply([Job { name: "roof", hours: length }], [])
}

test "rule 3: a maybe step that's refused is skipped, and changes nothing" {
  var tracker = Tracker()
  _ = submit(edit tracker, [:must(:add("roof")), :must(:add("door"))])
  _ = submit(edit tracker, [:must(:assign("door", "bo")), :must(:finish("door"))])
  cases: List<(Update, Reason)> = [
    (:add("roof"), :already_exists("roof")),
    (:add("door"), :already_exists("door")),
    (:assign("gate", "ann"), :no_such_job("gate")),
    (:finish("roof"), :no_owner("roof")),
    (:log("door", 1), :already_finished("door")),
    (:log("roof", Int.max_value()), :too_many_hours("roof")),
  ]

  for at, (update, reason) in cases {
    steps: List<Step> = [:must(:log("roof", 1)), :maybe(update), :maybe(:log("roof", 2))]
    expect submit(edit tracker, steps)
      == :apply([Job { name: "roof", hours: 3 * (at + 1) }], [reason])
  }

  expect submit(edit tracker, cases.map(case => Step.maybe(case.0)))
    == :apply([], cases.map(case => case.1))
}

test "rule 4: a maybe step that depends on a lost command rejects its own, like any other" {
  var tracker = Tracker()
  _ = submit(edit tracker, [:must(:add("roof"))])
  _ = submit(edit tracker, [:maybe(:add("door")), :maybe(:assign("roof", "ann")), :crash([])])
  lost = LostCommand { id: 2, quarantined: 2 }
  expect submit(edit tracker, [:must(:log("roof", 5)), :maybe(:log("door", 3))])
    == :reject(:depends_on(lost, :job("door")))
  expect submit(edit tracker, [:maybe(:log("gate", 1)), :maybe(:finish("roof"))])
    == :reject(:depends_on(lost, :owner("roof")))
  expect tracker.jobs.values() == [Job { name: "roof" }]
}

test "one node's verdicts on random commands match the plain model" (seed: Int) {
  var rng = random.new(seed), tracker = Tracker()
  for command in draw.commands_without_retries(edit rng, 40, 1) {
    _ = settle(edit tracker, command)
  }

  model.expect_matches_model(tracker)
}

test "rule 9: a rerun's finish waits only if it would go through, for work on that job above it" {
  var tracker = Tracker()
  _ = submit(edit tracker, [:must(:add("roof")), :must(:add("door"))])
  _ = submit(edit tracker, [:crash([]), :must(:log("roof", 1)), :must(:finish("door"))])
  _ = submit(edit tracker, [:crash([]), :must(:log("door", 1))])
  _ = submit(edit tracker, [:crash([]), :must(:assign("door", "cy"))])

  // Each of these stands for a rerun of line 3.
  (assign, finish) = (Step.must(:assign("roof", "ann")), Step.maybe(:finish("roof")))
  expect verdict_on(Command { id: 3, steps: [assign, finish] }, tracker)
    == :reject(:depends_on(LostCommand { id: 2, quarantined: 2 }, :work("roof")))
  expect verdict_on(Command { id: 3, steps: [finish] }, tracker) == :apply([], [:no_owner("roof")])
  steps: List<Step> = [:must(:assign("door", "bo")), :must(:finish("door"))]
  expect verdict_on(Command { id: 3, steps }, tracker)
    == :apply([Job { name: "door", owner: "bo", is_finished: true }], [])
}
