import random
import ./draw
import ./model
import ./command { Retry, Step }
import ./scratch { verdict_on }

// Deals with the entries on one node. Power cuts spoil the runs at the positions in `spoiled`.
fn settle_all(entries: [Entry], spoiled: [Int] = []) -> Tracker {
  var docket = Docket(), tracker = Tracker()
  for entry in entries {
    docket.take_up(entry, tracker)
    while docket.on_trial is some(command) {
      is_spoiled = spoiled.has(tracker.outcomes.size)
      verdict = if is_spoiled { Verdict.quarantine([0]) } else { verdict_on(command, tracker) }
      docket.settle(verdict, edit tracker)
    }
  }

  tracker
}

fn line(id: CommandId, steps: List<Step>) -> Entry { :command(Command { id, steps }) }

fn retry(id: CommandId, target: CommandId, is_fixed: Bool) -> Entry {
  :retry(Retry { id, target, is_fixed })
}

fn Tracker.ids(self) -> List<CommandId> { @outcomes.map(outcome => outcome.command.id) }

test "rule 8: a retry reruns the waiting commands only once it has ended the quarantine" {
  tracker = settle_all([
    line(1, [:must(:add("a")), :crash([])]),
    line(2, [:must(:log("a", 1))]),
    line(3, [:must(:log("b", 1))]),
    retry(4, 1, false),
    retry(5, 1, true),
    retry(6, 1, true),
  ])

  expect tracker.ids() == [1, 2, 3, 1, 1, 2]
  expect tracker.outcomes.map(outcome => outcome.entry) == [0, 1, 2, 3, 4, 4]
  expect tracker.jobs["a"].hours == 1
}

test "rule 8: waiting commands are rerun in script order, whenever they began to wait" {
  tracker = settle_all([
    line(1, [:must(:add("a")), :crash([])]),
    line(2, [:must(:add("b")), :crash([])]),
    line(3, [:must(:log("a", 1)), :must(:log("b", 1))]),
    line(4, [:must(:log("b", 1))]),
    retry(5, 1, true),
    retry(6, 2, true),
  ])

  expect tracker.ids() == [1, 2, 3, 4, 1, 3, 2, 3, 4]
}

test "a command stays fixed, even if power cuts spoil that rerun" {
  entries = [line(1, [:must(:add("a")), :crash([])]), retry(2, 1, true), retry(3, 1, false)]
  expect settle_all(entries, spoiled: [1]).outcomes[2].verdict is :apply(_, _)
}

test "a retry of a line that isn't a settled command changes nothing" {
  target = each(2, 3, 99)
  entries = [line(1, [:crash([])]), retry(2, target, true), line(3, [:crash([])])]
  expect settle_all(entries).ids() == [1, 3]
}

test "random commands and retries match the plain model" (seed: Int) {
  var rng = random.new(seed)
  entries = draw.commands_and_retries(edit rng, 50, 1)
  spoiled = List.filled_by(rng.below(15), _ => rng.below(70))
  model.expect_follows_entries(settle_all(entries, spoiled), entries)
}

test "rule 9: a backlog of lost work matches the plain model, in whatever order it's retried" (
  seed: Int,
) {
  var rng = random.new(seed)
  entries = draw.backlog_of_lost_work(edit rng)
  spoiled = List.filled_by(rng.below(4), _ => rng.between(4, 30))
  model.expect_follows_entries(settle_all(entries, spoiled), entries)
}
