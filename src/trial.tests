import ./command { Job }
import ./scratch { Crash }

const harmless = Command { id: 1, steps: [:must(:add("roof")), :must(:log("roof", 2))] }
const poison = Command { id: 2, steps: [:must(:add("door")), :crash([])] }

// Works for this many turns, restarting after each crash. Returns how often it crashed.
fn Trial.work_for(edit self, turns: Int, command: Command) -> Int {
  var crashes = 0
  for _ in 0..turns {
    _ = @work(command, Tracker()) catch Crash(_) {
      crashes += 1
      @restart()
      false
    }
  }

  crashes
}

test "rule 6: a node stops trying a command that keeps crashing it" {
  limit = each(2, 3, 7)
  var trial = Trial(1, 3, limit)
  expect trial.work_for(100, poison) == limit
  expect trial.testimony() == Testimony { witness: 1, position: 0 }
  expect trial.verdict() is none
}

test "rule 2: a power cut counts only during an attempt, and the next attempt starts afresh" {
  var trial = Trial(0, 3, 2)
  trial.restart()
  _ = trial.work_for(3, harmless)
  trial.restart()
  trial.restart()
  _ = trial.work_for(4, harmless)
  trial.restart()
  expect trial.failures_at(0) == 1 and trial.testimony() is none
  expect trial.verdict() == :apply([Job { name: "roof", hours: 2 }], [])
}

test "rule 2: failures at different commands don't add up" {
  var trial = Trial(0, 1, 2)
  for position in 0..3 {
    expect trial.work_for(3, poison) == 1
    expect trial.failures_at(position) == 1 and trial.testimony() is none
    trial.move_on()
  }
}

test "rule 2: quarantine takes a majority of different witnesses against this same command" {
  var trial = Trial(0, 4, 2)
  trial.hear_testimony(Testimony { witness: 0, position: 0 })
  trial.move_on()
  for (witness, position) in [(1, 1), (1, 1), (2, 1), (3, 0), (3, 2)] {
    trial.hear_testimony(Testimony { witness, position })
  }

  expect trial.verdict() is none
  trial.hear_testimony(Testimony { witness: 3, position: 1 })
  expect trial.verdict() == :quarantine([1, 2, 3])
}

test "rule 3: an attempt that a verdict overtakes isn't a failure, and leaves nothing behind" {
  var trial = Trial(0, 3, 2)
  _ = trial.work_for(2, poison)
  trial.move_on()
  _ = trial.work_for(4, harmless)
  trial.restart()
  expect trial.failures_at(0) == 0 and trial.failures_at(1) == 0
  expect trial.verdict() == :apply([Job { name: "roof", hours: 2 }], [])
}

test "rule 3: an attempt that's cut short leaves no skips for the next" {
  command = Command { id: 1, steps: [:maybe(:finish("roof")), :must(:add("door"))] }
  var trial = Trial(0, 3, 2)
  _ = trial.work_for(2, command)
  if each(true, false) { trial.restart() } else { trial.move_on() }
  _ = trial.work_for(4, command)
  expect trial.verdict() == :apply([Job { name: "door" }], [:no_such_job("roof")])
}
