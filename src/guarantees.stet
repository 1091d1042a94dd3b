// The rules in NOTES.md, in its order, proved for every cluster: any number of nodes, after any
// sequence of requests, attempts, crashes, restarts, and lost, repeated or reordered packets. Rules
// 1 to 3 are SPEC.md's.
//
// Each result has its conditions (`require`), what's proved (`claim`), and then a few lines of
// proof, which a reader can skip. The terms are defined in meaning.stet, and the lemmas are in
// proofs/. `stet test --only "rule 4:"` runs a rule's own tests.
part proofs/cluster_lemmas, proofs/retry_lemmas

import ./cluster { Cluster, is_genuine }
import ./command { Command, CommandId, Entry, Job, Need, NodeId, Retry }
import ./go_aheads { GoAhead, Inquiry }
import ./meaning
import ./paxos
import ./simulation { Run, Simulation, death_count }
import ./tracker { Outcome, last_applied }

// -------------------------------------------------------------------------------------------------
// Rule 1: A command is never applied on one replica and quarantined on another.

// Wherever two replicas have both settled a position, they ran the same command there, for the same
// entry, and have the same verdict. So no run is applied on one and quarantined on another.
pub proof fn outcomes_agree(cluster: Cluster, a: NodeId, b: NodeId, position: Size) {
  require a < cluster.nodes.size, position < cluster.nodes[a].tracker.outcomes.size
  require b < cluster.nodes.size, position < cluster.nodes[b].tracker.outcomes.size
  claim identical(
    cluster.nodes[a].tracker.outcomes[position],
    cluster.nodes[b].tracker.outcomes[position],
  )

  histories_agree(cluster, a, b, position + 1)
}

// Two replicas that have settled as many runs hold the same records.
pub proof fn records_agree(cluster: Cluster, a: NodeId, b: NodeId, job: Text) {
  require a < cluster.nodes.size, b < cluster.nodes.size
  require cluster.nodes[a].tracker.outcomes.size == cluster.nodes[b].tracker.outcomes.size
  claim cluster.nodes[a].tracker.jobs.get(job) == cluster.nodes[b].tracker.jobs.get(job)

  histories_agree(cluster, a, b, cluster.nodes[a].tracker.outcomes.size)
}

// No verdict is ever rewritten. Cluster claims that each event leaves a cluster that continues the
// one before, so any number of them do.
pub proof fn events_add_up(first: Cluster, second: Cluster, third: Cluster) {
  require second.continues(first), third.continues(second)
  claim third.continues(first)
}

// -------------------------------------------------------------------------------------------------
// Rule 2: Quarantine requires repeated failed attempts at that same command on a majority.
// Cluster.restart's claim says what counts as a failure.

// A quarantine's witnesses are a majority, and each has failed as often as its limit. Failures are
// counted by position, so a rerun needs fresh ones.
pub proof fn quarantine_needs_a_majority(cluster: Cluster, replica: NodeId, position: Size) {
  require replica < cluster.nodes.size, position < cluster.nodes[replica].tracker.outcomes.size
  claim if cluster.nodes[replica].tracker.outcomes[position].verdict is :quarantine(witnesses) {
    witnesses.all_distinct(node => node)
      and 2 * witnesses.size > cluster.nodes.size
      and every node in witnesses {
        node < cluster.nodes.size
          and cluster.nodes[node].trial.failures_at(position)
            >= cluster.nodes[node].trial.limit
            >= 2
      }
  }

  verdict_has_grounds(cluster, replica, position)
  testimony_is_genuine(cluster)
}

// A failure at a position is a failure at the very command that's settled there.
pub proof fn failures_are_at_the_same_command(
  cluster: Cluster,
  replica: NodeId,
  node: NodeId,
  position: Size,
) {
  require replica < cluster.nodes.size, position < cluster.nodes[replica].tracker.outcomes.size
  require node < cluster.nodes.size, cluster.nodes[node].trial.failures_at(position) > 0
  claim cluster.nodes[node].docket.tried.get(position) is some(tried)
    and identical(tried, cluster.nodes[replica].tracker.outcomes[position].command)

  trials_agree(cluster, replica, node, position)
}

// In a simulation, those failures are real. Each witness crashed or lost power during that run
// of the command, at least as often as its limit.
pub proof fn witnesses_really_died(
  simulation: Simulation,
  replica: NodeId,
  position: Size,
  witness: NodeId,
) {
  spec nodes = simulation.cluster.nodes

  require replica < nodes.size, position < nodes[replica].tracker.outcomes.size

  spec outcome = nodes[replica].tracker.outcomes[position]

  require outcome.verdict is :quarantine(witnesses) and witnesses.has(witness)

  claim witness < nodes.size
    and death_count(simulation.events, witness, Run { id: outcome.command.id, position })
      >= nodes[witness].trial.limit

  quarantine_needs_a_majority(simulation.cluster, replica, position)
  failures_are_at_the_same_command(simulation.cluster, replica, witness, position)
}

// -------------------------------------------------------------------------------------------------
// Rule 3: A quarantined command leaves no partial changes behind, and nor does any other.
// See also Tracker.settle's claims.

// The records are what the applied commands make, in order, with all the steps that they didn't
// skip, and with nothing from any other command.
pub proof fn records_hold_whole_commands(cluster: Cluster, replica: NodeId, job: Text) {
  require replica < cluster.nodes.size

  spec tracker = cluster.nodes[replica].tracker
  claim tracker.jobs.get(job) == meaning.replayed(tracker.outcomes, job)

  history_is_earned(cluster, replica)
  replay_matches(tracker.outcomes, tracker.outcomes.size, cluster.nodes.size, job)
}

// A verdict to apply carries the effects of the whole command, run on the records before it, and a
// verdict to reject gives the reason that such a run meets first. Some node made that run.
pub proof fn verdicts_come_from_whole_runs(cluster: Cluster, replica: NodeId, position: Size) {
  spec outcomes = cluster.nodes[replica].tracker.outcomes

  require replica < cluster.nodes.size, position < outcomes.size

  claim meaning.is_earned(outcomes[position], outcomes[..position], cluster.nodes.size)

  verdict_was_wished(cluster, replica, position)
  wishes_are_earned(cluster, replica, position)
}

// Every run is of a whole committed command. Only its crashes can be left out, and only once a
// retry has said that it's fixed.
pub proof fn runs_are_of_committed_commands(cluster: Cluster, replica: NodeId, position: Size) {
  require replica < cluster.nodes.size, position < cluster.nodes[replica].tracker.outcomes.size

  spec outcome = cluster.nodes[replica].tracker.outcomes[position]
  claim meaning.comes_from(cluster.nodes[replica].docket.entries, outcome.entry, outcome.command)

  node = cluster.nodes[replica]
  run_was_committed(node.docket.entries, node.tracker.outcomes, position)
}

// A run of a command that still crashes every node is never applied.
pub proof fn poison_is_never_applied(cluster: Cluster, replica: NodeId, position: Size) {
  require replica < cluster.nodes.size, position < cluster.nodes[replica].tracker.outcomes.size

  spec outcome = cluster.nodes[replica].tracker.outcomes[position]
  claim if outcome.verdict is :apply(_, _) {
    any node in 0..cluster.nodes.size {
      every step in outcome.command.steps { not meaning.kills(step, node) }
    }
  }

  verdicts_come_from_whole_runs(cluster, replica, position)
}

// No step of an applied command goes missing in silence. Either it took effect, or it's a `maybe`
// step that was refused, changed nothing and has its reason listed.
pub proof fn a_step_takes_effect_or_is_listed(
  cluster: Cluster,
  replica: NodeId,
  position: Size,
  at: Size,
  job: Text,
) {
  require replica < cluster.nodes.size, position < cluster.nodes[replica].tracker.outcomes.size

  spec outcome = cluster.nodes[replica].tracker.outcomes[position]
  spec history = cluster.nodes[replica].tracker.outcomes[..position]
  spec steps = outcome.command.steps

  require at < steps.size

  spec found = meaning.job_after(last_applied(history, job), steps, at, job)
  spec left = meaning.job_after(last_applied(history, job), steps, at + 1, job)
  claim if outcome.verdict is :apply(_, skipped) and meaning.update_in(steps[at]) is some(update) {
    if meaning.refusal_of_step(history, outcome.command, at) is some(reason) {
      steps[at] is :maybe(_) and left == found and skipped.has(reason)
    } else {
      left
        == if meaning.job_named_by(update) == job {
          meaning.changed_by(update, found)
        } else {
          found
        }
    }
  }

  verdicts_come_from_whole_runs(cluster, replica, position)
}

// The list has one reason for each refused step, in order. None of them is a dependency, which a
// retry might yet meet, and a command with no `maybe` step lists nothing.
pub proof fn skips_are_listed_exactly(cluster: Cluster, replica: NodeId, position: Size) {
  require replica < cluster.nodes.size, position < cluster.nodes[replica].tracker.outcomes.size

  spec outcome = cluster.nodes[replica].tracker.outcomes[position]
  spec history = cluster.nodes[replica].tracker.outcomes[..position]
  spec steps = outcome.command.steps
  claim if outcome.verdict is :apply(_, skipped) {
    skipped == meaning.skips(history, outcome.command, steps.size) and every reason in skipped {
      reason is not :depends_on(_, _) and any at in 0..steps.size {
        steps[at] is :maybe(_) and meaning.refusal_of_step(history, outcome.command, at) == reason
      }
    }
  }

  verdicts_come_from_whole_runs(cluster, replica, position)
}

// -------------------------------------------------------------------------------------------------
// Rule 4: A dependent command waits.

// A command that comes `after` a lost one is never applied. It's rejected, and the reason names a
// lost command from that list, unless it's quarantined itself.
pub proof fn commands_after_a_lost_one_are_rejected(
  cluster: Cluster,
  replica: NodeId,
  earlier: CommandId,
  position: Size,
) {
  require replica < cluster.nodes.size

  spec outcomes = cluster.nodes[replica].tracker.outcomes

  require position < outcomes.size, meaning.lost_in(outcomes[..position], earlier) is not none

  spec outcome = outcomes[position]

  require earlier < outcome.command.id, outcome.command.after.has(earlier)

  claim outcome.verdict is :quarantine(_)
    or (outcome.verdict is :reject(:depends_on(cause, none))
      and outcome.command.after.has(cause.id))

  verdicts_come_from_whole_runs(cluster, replica, position)
}

// A command with a step that lacks what a lost one above it would have supplied is never applied.
// It's rejected for that, unless it's quarantined itself or has been refused before it gets that
// far. That goes for a `maybe` step too.
pub proof fn commands_that_need_a_lost_one_are_rejected(
  cluster: Cluster,
  replica: NodeId,
  earlier: CommandId,
  position: Size,
  step: Size,
  need: Need,
) {
  require replica < cluster.nodes.size

  spec outcomes = cluster.nodes[replica].tracker.outcomes

  require position < outcomes.size

  spec outcome = outcomes[position]
  spec history = outcomes[..position]

  require earlier < outcome.command.id, meaning.is_lost_supplier(history, earlier, need)
  require step < outcome.command.steps.size, meaning.lacks(history, outcome.command, step, need)

  claim match outcome.verdict {
    :apply(_, _) => false
    :quarantine(_) => true
    :reject(reason) => (reason is :depends_on(cause, some(named))
        and named == need
        and cause.id >= earlier)
      or meaning.rejection_by_after(history, outcome.command) == reason
      or any at in 0..step {
        meaning.rejection_by_step(history, outcome.command, at) == reason
      }
  }

  verdicts_come_from_whole_runs(cluster, replica, position)
  prove meaning.last_supplier(history, history.size, need, outcome.command.id) is some(id)
    and id >= earlier
}

// A mistyped name or a finished job in a `maybe` step never costs the whole command. A rejection
// comes from `after`, from a step that isn't marked, or from a dependency on a lost command.
pub proof fn maybe_rejects_only_for_a_dependency(
  cluster: Cluster,
  replica: NodeId,
  position: Size,
) {
  require replica < cluster.nodes.size, position < cluster.nodes[replica].tracker.outcomes.size

  spec outcome = cluster.nodes[replica].tracker.outcomes[position]
  spec history = cluster.nodes[replica].tracker.outcomes[..position]
  claim if outcome.verdict is :reject(reason) {
    reason is :depends_on(_, _)
      or meaning.rejection_by_after(history, outcome.command) == reason
      or any at, step in outcome.command.steps {
        step is :must(_) and meaning.refusal_of_step(history, outcome.command, at) == reason
      }
  }

  verdicts_come_from_whole_runs(cluster, replica, position)
}

// A reason never blames the wrong command. It names a line above this one that was lost at the
// time, and that this one came after or needed, and a line that was in quarantine.
pub proof fn blame_is_true(cluster: Cluster, replica: NodeId, position: Size) {
  require replica < cluster.nodes.size, position < cluster.nodes[replica].tracker.outcomes.size

  spec outcome = cluster.nodes[replica].tracker.outcomes[position]
  spec history = cluster.nodes[replica].tracker.outcomes[..position]
  claim if outcome.verdict is :reject(:depends_on(cause, need)) {
    cause.quarantined <= cause.id < outcome.command.id
      and meaning.lost_in(history, cause.id) == cause
      and meaning.is_quarantined(history, cause.quarantined)
      and match need {
        some(unmet) => meaning.is_lost_supplier(history, cause.id, unmet)
        none => outcome.command.after.has(cause.id)
      }
  }

  verdicts_come_from_whole_runs(cluster, replica, position)
  reason_names_a_lost_command(outcome, history, cluster.nodes.size)
  history_is_sound(cluster, replica)
  node = cluster.nodes[replica]
  root_is_quarantined(node.docket.entries, node.tracker.outcomes, position)
}

// -------------------------------------------------------------------------------------------------
// Rule 5: A committed command gets its turn, and takes effect at most once.
// Cluster's claim that every method `continues` it says that none is taken back.

// No replica passes over a committed command. Once it has finished with that position in the log,
// it has settled the command just as it was committed.
pub proof fn no_committed_command_is_passed_over(
  cluster: Cluster,
  contact: NodeId,
  replica: NodeId,
  at: Size,
) {
  require contact < cluster.nodes.size, at < cluster.nodes[contact].commands.decisions.size
  require replica < cluster.nodes.size, at < cluster.nodes[replica].docket.finished()

  claim if cluster.nodes[contact].commands.decisions[at].value is :command(command) {
    any outcome in cluster.nodes[replica].tracker.outcomes {
      outcome.entry == at and outcome.command == command
    }
  }

  logs_form_groups(cluster)
  paxos.decisions_agree(cluster.nodes.map(node => node.commands), contact, replica, at)
  node = cluster.nodes[replica]
  command_is_run(node.docket.entries, node.tracker.outcomes, node.docket.finished(), at)
}

// A command gets a second verdict, on any replica, only from a later retry, and only if it was
// lost. So once it's applied it never runs again, and no retry runs it twice.
pub proof fn only_a_lost_command_is_run_again(
  cluster: Cluster,
  a: NodeId,
  i: Size,
  b: NodeId,
  j: Size,
) {
  require a < cluster.nodes.size, i < cluster.nodes[a].tracker.outcomes.size
  require b < cluster.nodes.size, j < cluster.nodes[b].tracker.outcomes.size

  spec first = cluster.nodes[a].tracker.outcomes[i]
  spec second = cluster.nodes[b].tracker.outcomes[j]
  claim if first.command.id == second.command.id and i < j {
    meaning.as_lost(first) is not none
      and first.entry < second.entry
      and cluster.nodes[b].docket.entries.get(second.entry) is some(:retry(_))
  }

  if first.command.id == second.command.id and i < j {
    outcomes_agree(cluster, a, b, i)
    history_is_sound(cluster, b)
    rerun_was_lost(cluster.nodes[b].docket.entries, cluster.nodes[b].tracker.outcomes, i, j)
  }
}

// -------------------------------------------------------------------------------------------------
// Rule 6: A crashing command doesn't stop the tracker.
// That's only tested. Trial.work claims that a node which has given up makes no more attempts, and
// Cluster.work that a command crashes only the nodes that its crash was planted for.

// -------------------------------------------------------------------------------------------------
// Rule 7: A node that comes back doesn't replay what it missed.

// Once all the others have settled a run that a node hasn't got to, it never attempts that run. It
// makes no difference why it's behind, or which packets are still on their way.
pub proof fn a_missed_run_is_never_attempted(
  earlier: Cluster,
  later: Cluster,
  node: NodeId,
  position: Size,
) {
  require later.continues(earlier), earlier.nodes.size >= 2, node < earlier.nodes.size
  require earlier.nodes[node].docket.tried.size <= position
  require every id, other in earlier.nodes { id == node or position < other.tracker.outcomes.size }
  claim not later.nodes[node].trial.is_attempting(position)

  if later.nodes[node].trial.is_attempting(position) {
    backer_lacked_the_verdict(earlier, later, node, later.nodes[node].go_aheads.majority[0])
  }
}

// However many nodes are behind, and however far, each can attempt only the newest of the runs that
// any replica has settled, and the one that it was already on.
pub proof fn only_the_newest_missed_run_is_attempted(
  earlier: Cluster,
  later: Cluster,
  node: NodeId,
  replica: NodeId,
  position: Size,
) {
  require later.continues(earlier), node < earlier.nodes.size, replica < earlier.nodes.size
  require earlier.nodes[node].docket.tried.size <= position
  require position + 1 < earlier.nodes[replica].tracker.outcomes.size
  claim not later.nodes[node].trial.is_attempting(position)

  if later.nodes[node].trial.is_attempting(position) {
    attempt_was_near_the_front(earlier, later, node, replica)
  }
}

// -------------------------------------------------------------------------------------------------
// Rule 8: A retry reruns just what was waiting.

// A finished retry has rerun its command if that was in quarantine. If it ended the quarantine, it
// has also rerun every command that was waiting for it. It has run no other. `start` is how many
// verdicts came before the retry.
pub proof fn a_retry_reruns_just_those_waiting(
  cluster: Cluster,
  replica: NodeId,
  at: Size,
  start: Size,
  id: CommandId,
) {
  require replica < cluster.nodes.size, at < cluster.nodes[replica].docket.finished()

  spec outcomes = cluster.nodes[replica].tracker.outcomes

  require meaning.starts_at(outcomes, at, start)

  claim if cluster.nodes[replica].commands.decisions[at].value is :retry(retry) {
    meaning.was_run_for(outcomes, at, id)
      == (meaning.is_quarantined(outcomes[..start], retry.target)
        and (id == retry.target
          or (meaning.is_waiting(outcomes[..start], id, retry.target)
            and outcomes.get(start)?.verdict is not some(:quarantine(_)))))
  }

  history_is_sound(cluster, replica)
  docket = cluster.nodes[replica].docket
  only_those_due_are_rerun(docket.entries, outcomes, at, start, id)
  all_those_due_are_rerun(docket.entries, outcomes, docket.finished(), at, start, id)
}

// One retry's reruns are in script order.
pub proof fn reruns_are_in_script_order(cluster: Cluster, replica: NodeId, i: Size, j: Size) {
  require replica < cluster.nodes.size

  spec outcomes = cluster.nodes[replica].tracker.outcomes

  require i < j < outcomes.size

  claim outcomes[i].entry <= outcomes[j].entry
  claim if outcomes[i].entry == outcomes[j].entry {
    outcomes[i].command.id < outcomes[j].command.id
  }

  history_is_sound(cluster, replica)
  entries_never_go_back(cluster.nodes[replica].docket.entries, outcomes, i, j)
  if outcomes[i].entry == outcomes[j].entry {
    reruns_go_down(cluster.nodes[replica].docket.entries, outcomes, i, j)
  }
}

// After any number of finished entries, no reason that stands blames a line that's no longer
// quarantined. `start` is how many verdicts those entries had.
pub proof fn no_reason_outlives_its_quarantine(
  cluster: Cluster,
  replica: NodeId,
  at: Size,
  start: Size,
  id: CommandId,
  root: CommandId,
) {
  require replica < cluster.nodes.size, at <= cluster.nodes[replica].docket.finished()

  spec outcomes = cluster.nodes[replica].tracker.outcomes

  require meaning.starts_at(outcomes, at, start)

  claim if meaning.is_waiting(outcomes[..start], id, root) {
    meaning.is_quarantined(outcomes[..start], root)
  }

  history_is_sound(cluster, replica)
  docket = cluster.nodes[replica].docket
  finished_waits_are_current(docket.entries, outcomes, docket.finished(), at, start, id, root)
}

// -------------------------------------------------------------------------------------------------
// Rule 9: A retry waits for lost work.

// A retry never finishes a job while a command above has work on it that's quarantined or waiting.
pub proof fn a_retry_never_finishes_a_job_with_lost_work(
  cluster: Cluster,
  replica: NodeId,
  position: Size,
  earlier: CommandId,
  job: Text,
) {
  require replica < cluster.nodes.size

  spec outcomes = cluster.nodes[replica].tracker.outcomes

  require position < outcomes.size

  spec rerun = outcomes[position]

  require cluster.nodes[replica].docket.entries.get(rerun.entry) is some(:retry(_))
  require earlier < rerun.command.id, meaning.has_lost_work(outcomes[..position], earlier, job)

  claim meaning.is_finished(last_applied(outcomes[..position + 1], job))
    == meaning.is_finished(last_applied(outcomes[..position], job))

  verdicts_come_from_whole_runs(cluster, replica, position)
  rerun_keeps_status(rerun, outcomes[..position], cluster.nodes.size, earlier, job)
}

// A command's first run never waits for lost work on a job that it could finish.
pub proof fn only_a_rerun_waits_to_finish(cluster: Cluster, replica: NodeId, position: Size) {
  require replica < cluster.nodes.size, position < cluster.nodes[replica].tracker.outcomes.size

  spec entries = cluster.nodes[replica].docket.entries
  spec outcomes = cluster.nodes[replica].tracker.outcomes
  claim if outcomes[position].verdict is :reject(:depends_on(_, some(:work(_)))) {
    entries.get(outcomes[position].entry) is some(:retry(_))
  }

  verdicts_come_from_whole_runs(cluster, replica, position)
  history_is_sound(cluster, replica)
  if entries.get(outcomes[position].entry) is some(:command(_)) {
    command_is_new(entries, outcomes, position)
  }
}
