// The spec's rules, proved for every cluster: any number of nodes, after any sequence of requests,
// attempts, crashes, restarts, and lost, repeated or reordered packets.
part proofs/cluster_lemmas

import ./cluster { Cluster, is_genuine }
import ./command { CommandId, Need, NodeId }
import ./meaning
import ./paxos
import ./simulation { Case, Run, death_count }
import ./tracker { Outcome, last_applied }

// A command is never applied on one replica and quarantined on another, nor settled twice. Wherever
// it has been settled, on any replica, it has the same position and the same verdict.
pub proof fn a_command_has_one_verdict(cluster: Cluster, a: NodeId, i: Size, b: NodeId, j: Size) {
  require a < cluster.nodes.size, i < cluster.nodes[a].tracker.outcomes.size
  require b < cluster.nodes.size, j < cluster.nodes[b].tracker.outcomes.size

  spec first = cluster.nodes[a].tracker.outcomes[i]
  spec second = cluster.nodes[b].tracker.outcomes[j]
  claim if first.command.id == second.command.id { i == j and identical(first, second) }

  outcomes_agree(cluster, a, b, min(i, j))
  if i < j { is_committed_once(cluster, b, i, j) }
  if j < i { is_committed_once(cluster, a, j, i) }
}

// Wherever two replicas have both settled a position, they have the same command and the same
// verdict there.
pub proof fn outcomes_agree(cluster: Cluster, a: NodeId, b: NodeId, position: Size) {
  require a < cluster.nodes.size, position < cluster.nodes[a].tracker.outcomes.size
  require b < cluster.nodes.size, position < cluster.nodes[b].tracker.outcomes.size
  claim identical(
    cluster.nodes[a].tracker.outcomes[position],
    cluster.nodes[b].tracker.outcomes[position],
  )

  logs_form_groups(cluster)
  paxos.decisions_agree(cluster.nodes.map(node => node.commands), a, b, position)
  paxos.decisions_agree(cluster.nodes.map(node => node.verdicts), a, b, position)
}

// No replica skips a committed command. If a node can tell a client that it's committed, then any
// replica that has settled as many commands as that node has committed has settled this one.
pub proof fn no_committed_command_is_skipped(
  cluster: Cluster,
  contact: NodeId,
  replica: NodeId,
  id: CommandId,
) {
  require contact < cluster.nodes.size, cluster.nodes[contact].has_committed(id)
  require replica < cluster.nodes.size

  spec outcomes = cluster.nodes[replica].tracker.outcomes

  require outcomes.size >= cluster.nodes[contact].commands.decisions.size

  claim any outcome in outcomes { outcome.command.id == id }

  logs_form_groups(cluster)
  if cluster.nodes[contact].commands.decisions.find_where(d => d.value.id() == id) is some(at) {
    paxos.decisions_agree(cluster.nodes.map(node => node.commands), contact, replica, at)
  }
}

// Two replicas that have settled as many commands hold the same records.
pub proof fn records_agree(cluster: Cluster, a: NodeId, b: NodeId, job: Text) {
  require a < cluster.nodes.size, b < cluster.nodes.size
  require cluster.nodes[a].tracker.outcomes.size == cluster.nodes[b].tracker.outcomes.size
  claim cluster.nodes[a].tracker.jobs.get(job) == cluster.nodes[b].tracker.jobs.get(job)

  histories_agree(cluster, a, b, cluster.nodes[a].tracker.outcomes.size)
}

// Quarantine requires repeated failed attempts at that same command on a majority.
pub proof fn quarantine_needs_a_majority(cluster: Cluster, replica: NodeId, position: Size) {
  require replica < cluster.nodes.size, position < cluster.nodes[replica].tracker.outcomes.size
  claim if cluster.nodes[replica].tracker.outcomes[position].verdict is :quarantine(witnesses) {
    witnesses.all_distinct(node => node)
      and 2 * witnesses.size > cluster.nodes.size
      and every node in witnesses {
        node < cluster.nodes.size
          and cluster.nodes[node].trial.failures_at(position)
            >= cluster.nodes[node].trial.limit
            >= 2
      }
  }

  verdict = cluster.nodes[replica].tracker.outcomes[position].verdict
  logs_form_groups(cluster)
  paxos.decision_was_wished(cluster.nodes.map(node => node.verdicts), replica, position)
  prove any node in cluster.nodes { node.trial.has_grounds(position, verdict) }
  prove every node in cluster.nodes {
    every testimony in node.trial.heard { is_genuine(cluster.nodes, :testimony(testimony)) }
  }
}

// A failure at a position is a failure at the very command that's settled there.
pub proof fn failures_are_at_the_same_command(
  cluster: Cluster,
  replica: NodeId,
  node: NodeId,
  position: Size,
) {
  require replica < cluster.nodes.size, position < cluster.nodes[replica].tracker.outcomes.size
  require node < cluster.nodes.size, cluster.nodes[node].trial.failures_at(position) > 0
  claim cluster.nodes[node].docket.tried.get(position) is some(tried)
    and identical(tried, cluster.nodes[replica].tracker.outcomes[position].command)

  logs_form_groups(cluster)
  paxos.decisions_agree(cluster.nodes.map(each => each.commands), replica, node, position)
}

// In a simulated run, those failures are real. Each witness crashed or lost power during that run
// of the command, at least as often as its limit.
pub proof fn witnesses_really_died(ran: Run, replica: NodeId, position: Size, witness: NodeId) {
  spec nodes = ran.cluster.nodes

  require replica < nodes.size, position < nodes[replica].tracker.outcomes.size

  spec outcome = nodes[replica].tracker.outcomes[position]

  require outcome.verdict is :quarantine(witnesses) and witnesses.has(witness)

  claim witness < nodes.size
    and death_count(ran.events, witness, Case { id: outcome.command.id, position })
      >= nodes[witness].trial.limit

  quarantine_needs_a_majority(ran.cluster, replica, position)
  failures_are_at_the_same_command(ran.cluster, replica, witness, position)
}

// A verdict to apply carries the effects of the whole command, run on the records before it, and a
// verdict to reject gives the reason that such a run meets first. Some node made that run.
pub proof fn verdicts_come_from_whole_runs(cluster: Cluster, replica: NodeId, position: Size) {
  spec outcomes = cluster.nodes[replica].tracker.outcomes

  require replica < cluster.nodes.size, position < outcomes.size

  claim is_earned(outcomes[position], outcomes[..position], cluster.nodes.size)

  outcome = outcomes[position]
  logs_form_groups(cluster)
  paxos.decision_was_wished(cluster.nodes.map(node => node.verdicts), replica, position)
  prove every id, runner in cluster.nodes {
    if paxos.has_wished(runner.verdicts.wishes, position, outcome.verdict)
        and outcome.verdict is not :quarantine(_) {
      meaning.is_result_of_run(outcome.verdict, outcome.command, outcomes[..position], id)
    }
  } by {
    paxos.decisions_agree(cluster.nodes.map(node => node.commands), replica, id, position)
    histories_agree(cluster, replica, id, position)
  }
}

pub spec fn is_earned(outcome: Outcome, history: [Outcome], node_count: Size) -> Bool {
  outcome.verdict is :quarantine(_) or any node in 0..node_count {
    meaning.is_result_of_run(outcome.verdict, outcome.command, history, node)
  }
}

// No command leaves partial changes behind. The records are what all the steps of the applied
// commands make, in order, with nothing from any other command.
pub proof fn records_hold_whole_commands(cluster: Cluster, replica: NodeId, job: Text) {
  require replica < cluster.nodes.size

  spec tracker = cluster.nodes[replica].tracker
  claim tracker.jobs.get(job) == meaning.replayed(tracker.outcomes, job)

  history_is_earned(cluster, replica)
  replay_matches(tracker.outcomes, tracker.outcomes.size, cluster.nodes.size, job)
}

// A command that crashes every node is never applied.
pub proof fn poison_is_never_applied(cluster: Cluster, replica: NodeId, position: Size) {
  require replica < cluster.nodes.size, position < cluster.nodes[replica].tracker.outcomes.size

  spec outcome = cluster.nodes[replica].tracker.outcomes[position]
  claim if outcome.verdict is :apply(_) {
    any node in 0..cluster.nodes.size {
      every step in outcome.command.steps { not meaning.kills(step, node) }
    }
  }

  verdicts_come_from_whole_runs(cluster, replica, position)
}

// A command that comes `after` a lost one is never applied. It's rejected, and the reason names a
// lost command from that list, unless it's quarantined itself.
pub proof fn followers_are_rejected(
  cluster: Cluster,
  replica: NodeId,
  earlier: CommandId,
  position: Size,
) {
  require replica < cluster.nodes.size

  spec outcomes = cluster.nodes[replica].tracker.outcomes

  require position < outcomes.size, meaning.loss_of(outcomes[..position], earlier) is not none

  spec follower = outcomes[position]

  require earlier < follower.command.id, follower.command.after.has(earlier)

  claim follower.verdict is :quarantine(_)
    or (follower.verdict is :reject(:depends_on(cause, none))
      and follower.command.after.has(cause.id))

  verdicts_come_from_whole_runs(cluster, replica, position)
}

// A command with a step that lacks what a lost one above it would have supplied is never applied.
// It's rejected for that, unless it's quarantined itself or has been refused before it gets that
// far.
pub proof fn users_of_lost_work_are_rejected(
  cluster: Cluster,
  replica: NodeId,
  earlier: CommandId,
  position: Size,
  step: Size,
  need: Need,
) {
  require replica < cluster.nodes.size

  spec outcomes = cluster.nodes[replica].tracker.outcomes

  require position < outcomes.size

  spec user = outcomes[position]
  spec history = outcomes[..position]

  require earlier < user.command.id, meaning.is_lost_supplier(history, earlier, need)
  require step < user.command.steps.size, meaning.lacks(history, user.command.steps, step, need)

  claim match user.verdict {
    :apply(_) => false
    :quarantine(_) => true
    :reject(reason) => (reason is :depends_on(cause, some(named))
        and named == need
        and cause.id >= earlier)
      or meaning.objection_to_order(history, user.command) == reason
      or any at in 0..step {
        meaning.objection_to_step(history, user.command, at) == reason
      }
  }

  verdicts_come_from_whole_runs(cluster, replica, position)
  prove meaning.last_supplier(history, history.size, need, user.command.id) is some(id)
    and id >= earlier
}

// A reason never blames the wrong command. It names an earlier one that was lost, and that this one
// came after or needed, and an earlier one that really was quarantined.
pub proof fn blame_is_true(cluster: Cluster, replica: NodeId, position: Size) {
  require replica < cluster.nodes.size

  spec outcomes = cluster.nodes[replica].tracker.outcomes

  require position < outcomes.size
  decreases position

  claim if outcomes[position].verdict is :reject(:depends_on(cause, need)) {
    (any lost in outcomes[..position] {
      meaning.as_loss(lost) == cause and match need {
        some(work) => meaning.would_supply(lost.command.steps, work)
        none => outcomes[position].command.after.has(lost.command.id)
      }
    })
      and any root in outcomes[..position] {
        root.command.id == cause.quarantined and root.verdict is :quarantine(_)
      }
  }

  verdicts_come_from_whole_runs(cluster, replica, position)
  if outcomes[position].verdict is :reject(:depends_on(cause, _))
      and outcomes[..position].find_where(lost => meaning.as_loss(lost) == cause) is some(at) {
    blame_is_true(cluster, replica, at)
  }
}
