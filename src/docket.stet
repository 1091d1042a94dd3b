// Which command is on trial. The entries in the log are taken up one at a time. A command calls for
// one run, and a retry for any number. Which those are follows from the entries and the verdicts so
// far, so the nodes have nothing more to agree on.
import ./command { Command, CommandId, Entry, Verdict }
import ./meaning
import ./tracker { Outcome, Tracker }

// All of this is on disk.
pub type Docket {
  pub readonly taken: Size = 0,  // how many entries it has taken up
  pub readonly on_trial: Command? = none,
  retried: CommandId? = none,  // the command that the latest entry retries

  // Those entries, and every command that has been on trial, for proofs.
  pub readonly entries: ProofOnly<List<Entry>> = proof_only([]),
  pub readonly tried: ProofOnly<List<Command>> = proof_only([]),
}
  claim @entries.size == @taken
  claim if @on_trial is some(command) {
    @taken > 0
      and @tried.last() == command
      and @retried
        == (if @entries[@taken - 1] is :retry(retry) { some(retry.target) } else { none })
  }

// The history has the runs that the entries called for, and the one on trial comes next.
pub spec fn Docket.is_in_step(self, history: [Outcome]) -> Bool {
  opaque
  meaning.follows(@entries, history)
    and if @on_trial is some(command) {
      meaning.is_next(@entries, @taken - 1, command, history)
    } else {
      meaning.has_finished(@entries, @taken, history)
        and if history.last() is some(last) { last.entry < @taken }
    }
}

pub fn Docket.new() -> Docket {
  claim result.is_in_step([])

  Docket {}
}

// How many entries have all of their verdicts.
pub fn Docket.finished(self) -> Int {
  if @on_trial is none { @taken } else { @taken - 1 }
}

// Takes up the next entry in the log. A retry of a command that isn't in quarantine is over at
// once.
pub fn Docket.take_up(edit self, entry: Entry, tracker: Tracker) {
  proved require @on_trial is none
  claim @entries == old @entries + [entry]
  claim @tried == if @on_trial is some(command) { old @tried + [command] } else { old @tried }
  claim if (old self).is_in_step(tracker.outcomes) { @is_in_step(tracker.outcomes) }

  @taken += 1
  @entries = proof_only(@entries + [entry])
  match entry {
    :command(command) => (@retried, @on_trial) = (none, command)
    :retry(retry) => {
      @retried = retry.target
      if tracker.quarantined(retry.target) is some(command) {
        @on_trial = if retry.is_fixed { mended(command) } else { command }
      }
    }
  }

  if @on_trial is some(command) { @tried = proof_only(@tried + [command]) }
}

// Settles the command on trial. Once a retried command is out of quarantine, each that's waiting
// for it comes up in turn, and its new verdict takes it off that list.
pub fn Docket.settle(edit self, take verdict: Verdict, edit tracker: Tracker) {
  proved require @on_trial is not none
  claim @entries == old @entries
  claim @tried == if @on_trial is some(command) { old @tried + [command] } else { old @tried }
  claim old @on_trial is some(command)
    and tracker.outcomes
      == old tracker.outcomes + [Outcome { entry: @taken - 1, command, verdict: old verdict }]
  claim if (old self).is_in_step(old tracker.outcomes) { @is_in_step(tracker.outcomes) }

  command = @on_trial.take() else panic("no command is on trial")
  tracker.settle(Outcome { entry: @taken - 1, command, verdict })
  if @retried is some(id) and tracker.quarantined(id) is none {
    @on_trial = tracker.first_waiting_for(id)
  }

  if @on_trial is some(next) { @tried = proof_only(@tried + [next]) }
}

// A later rerun starts from this one's outcome, so the command stays mended.
fn mended(command: Command) -> Command {
  Command { ..command, steps: command.steps.filter(step => step is not :crash(_)) }
}
