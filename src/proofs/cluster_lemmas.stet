// Steps on the way to the guarantees.
part of guarantees

proof fn verdict_was_wished(cluster: Cluster, replica: NodeId, position: Size) {
  require replica < cluster.nodes.size, position < cluster.nodes[replica].tracker.outcomes.size

  spec verdict = cluster.nodes[replica].tracker.outcomes[position].verdict
  claim any node in cluster.nodes { paxos.has_wished(node.verdicts.wishes, position, verdict) }

  logs_form_groups(cluster)
  paxos.decision_was_wished(cluster.nodes.map(node => node.verdicts), replica, position)
}

proof fn verdict_has_grounds(cluster: Cluster, replica: NodeId, position: Size) {
  require replica < cluster.nodes.size, position < cluster.nodes[replica].tracker.outcomes.size

  spec verdict = cluster.nodes[replica].tracker.outcomes[position].verdict
  claim any node in cluster.nodes { node.trial.has_grounds(position, verdict) }

  verdict_was_wished(cluster, replica, position)
}

proof fn testimony_is_genuine(cluster: Cluster) {
  claim every node in cluster.nodes {
    every testimony in node.trial.heard { is_genuine(cluster.nodes, :testimony(testimony)) }
  }
}

// Whoever proposed the verdict had tried this same command, after this same history.
proof fn wishes_are_earned(cluster: Cluster, replica: NodeId, position: Size) {
  require replica < cluster.nodes.size, position < cluster.nodes[replica].tracker.outcomes.size

  spec outcome = cluster.nodes[replica].tracker.outcomes[position]
  spec history = cluster.nodes[replica].tracker.outcomes[..position]
  claim every id, proposer in cluster.nodes {
    if paxos.has_wished(proposer.verdicts.wishes, position, outcome.verdict)
        and outcome.verdict is not :quarantine(_) {
      meaning.is_result_of_run(outcome.verdict, outcome.command, history, id)
    }
  } by {
    trials_agree(cluster, replica, id, position)
    histories_agree(cluster, replica, id, position)
  }
}

proof fn history_is_earned(cluster: Cluster, replica: NodeId) {
  require replica < cluster.nodes.size
  claim are_earned(cluster.nodes[replica].tracker.outcomes, cluster.nodes.size)

  outcomes = cluster.nodes[replica].tracker.outcomes
  prove every at in 0..outcomes.size {
    meaning.is_earned(outcomes[at], outcomes[..at], cluster.nodes.size)
  } by {
    verdicts_come_from_whole_runs(cluster, replica, at)
  }
}

proof fn replay_matches(history: [Outcome], count: Size, node_count: Size, job: Text) {
  require are_earned(history, node_count), count <= history.size
  claim last_applied(history[..count], job) == meaning.replayed(history[..count], job)

  if count > 0 { replay_matches(history, count - 1, node_count, job) }
}

spec fn are_earned(history: [Outcome], node_count: Size) -> Bool {
  every at in 0..history.size { meaning.is_earned(history[at], history[..at], node_count) }
}

proof fn histories_agree(cluster: Cluster, a: NodeId, b: NodeId, count: Size) {
  require a < cluster.nodes.size, count <= cluster.nodes[a].tracker.outcomes.size
  require b < cluster.nodes.size, count <= cluster.nodes[b].tracker.outcomes.size
  decreases count
  claim identical(
    cluster.nodes[a].tracker.outcomes[..count],
    cluster.nodes[b].tracker.outcomes[..count],
  )

  if count > 0 {
    (left, right, last) = (cluster.nodes[a], cluster.nodes[b], count - 1)
    histories_agree(cluster, a, b, last)
    entries_agree(cluster, a, b)
    (x, y) = (left.tracker.outcomes[last], right.tracker.outcomes[last])
    only_one_is_next(
      left.docket.entries,
      x.entry,
      x.command,
      right.docket.entries,
      y.entry,
      y.command,
      left.tracker.outcomes[..last],
    )
    logs_form_groups(cluster)
    paxos.decisions_agree(cluster.nodes.map(node => node.verdicts), a, b, last)
  }
}

// What a node has tried at a position, even with no verdict yet, is what any replica settles there.
proof fn trials_agree(cluster: Cluster, replica: NodeId, node: NodeId, position: Size) {
  require replica < cluster.nodes.size, position < cluster.nodes[replica].tracker.outcomes.size
  require node < cluster.nodes.size, position < cluster.nodes[node].docket.tried.size
  claim identical(
    cluster.nodes[node].docket.tried[position],
    cluster.nodes[replica].tracker.outcomes[position].command,
  )

  (left, right) = (cluster.nodes[replica], cluster.nodes[node])
  if position < right.tracker.outcomes.size {
    outcomes_agree(cluster, replica, node, position)
  } else if right.docket.on_trial is some(command) {
    histories_agree(cluster, replica, node, position)
    entries_agree(cluster, replica, node)
    settled = left.tracker.outcomes[position]
    only_one_is_next(
      left.docket.entries,
      settled.entry,
      settled.command,
      right.docket.entries,
      right.docket.taken - 1,
      command,
      right.tracker.outcomes,
    )
  }
}

proof fn entries_agree(cluster: Cluster, a: NodeId, b: NodeId) {
  require a < cluster.nodes.size, b < cluster.nodes.size
  claim are_compatible(cluster.nodes[a].docket.entries, cluster.nodes[b].docket.entries)

  (left, right) = (cluster.nodes[a].docket.entries, cluster.nodes[b].docket.entries)
  logs_form_groups(cluster)
  prove every at in 0..min(left.size, right.size) { identical(left[at], right[at]) } by {
    paxos.decisions_agree(cluster.nodes.map(node => node.commands), a, b, at)
  }
}

proof fn history_is_sound(cluster: Cluster, replica: NodeId) {
  require replica < cluster.nodes.size
  claim is_sound(cluster.nodes[replica].docket.entries, cluster.nodes[replica].tracker.outcomes)

  (entries, history) =
    (cluster.nodes[replica].docket.entries, cluster.nodes[replica].tracker.outcomes)
  prove every later in 0..entries.size {
    every earlier in 0..later { entries[earlier].id() != entries[later].id() }
  } by {
    is_committed_once(cluster, replica, earlier, later)
  }

  prove every at in 0..history.size { names_a_lost_command(history[at], history[..at]) } by {
    verdicts_come_from_whole_runs(cluster, replica, at)
    reason_names_a_lost_command(history[at], history[..at], cluster.nodes.size)
  }
}

proof fn reason_names_a_lost_command(outcome: Outcome, history: [Outcome], node_count: Size) {
  require meaning.is_earned(outcome, history, node_count)
  claim names_a_lost_command(outcome, history)
  claim if outcome.verdict is :reject(:depends_on(cause, need)) {
    match need {
      some(unmet) => meaning.is_lost_supplier(history, cause.id, unmet)
      none => outcome.command.after.has(cause.id)
    }
  }
}

// Whoever proposed the command for the later slot already knew the earlier one.
proof fn is_committed_once(cluster: Cluster, replica: NodeId, earlier: Size, later: Size) {
  require replica < cluster.nodes.size

  spec decisions = cluster.nodes[replica].commands.decisions

  require earlier < later < decisions.size

  claim decisions[earlier].value.id() != decisions[later].value.id()

  logs = cluster.nodes.map(node => node.commands)
  logs_form_groups(cluster)
  paxos.decision_was_wished(logs, replica, later)
  prove every id, proposer in cluster.nodes {
    if paxos.has_wished(proposer.commands.wishes, later, decisions[later].value) {
      decisions[earlier].value.id() != decisions[later].value.id()
    }
  } by {
    paxos.decisions_agree(logs, replica, id, earlier)
  }
}

proof fn logs_form_groups(cluster: Cluster) {
  claim paxos.is_group(cluster.nodes.map(node => node.commands))
  claim paxos.is_group(cluster.nodes.map(node => node.verdicts))

  prove every node in cluster.nodes {
    every m in node.commands.heard { is_genuine(cluster.nodes, :commands(m)) }
  }

  prove every node in cluster.nodes {
    every m in node.verdicts.heard { is_genuine(cluster.nodes, :verdicts(m)) }
  }
}

// The node asked after it had got to this run, so the answer was given since `earlier`.
proof fn backer_lacked_the_verdict(earlier: Cluster, later: Cluster, node: NodeId, backer: NodeId) {
  require later.continues(earlier), node < earlier.nodes.size

  spec trial = later.nodes[node].trial

  require trial.is_running, later.nodes[node].go_aheads.majority.has(backer)
  require earlier.nodes[node].docket.tried.size <= trial.position

  claim backer != node and backer < earlier.nodes.size
  claim earlier.nodes[backer].verdicts.decisions.size <= trial.position

  inquiry = Inquiry { asker: node, position: trial.position }
  prove is_genuine(later.nodes, :go_ahead(GoAhead { author: backer, inquiry }))
  prove not earlier.nodes[backer].has_heard(:inquiry(inquiry))
}

// A majority lacked this run's verdict, so no node can have had the one after it.
proof fn attempt_was_near_the_front(
  earlier: Cluster,
  later: Cluster,
  node: NodeId,
  replica: NodeId,
) {
  require later.continues(earlier), node < earlier.nodes.size, replica < earlier.nodes.size

  spec trial = later.nodes[node].trial

  require trial.is_running, earlier.nodes[node].docket.tried.size <= trial.position

  claim earlier.nodes[replica].verdicts.decisions.size <= trial.position + 1

  backers = later.nodes[node].go_aheads.majority
  logs = earlier.nodes.map(other => other.verdicts)
  prove every backer in backers {
    backer < logs.size and logs[backer].decisions.size <= trial.position
  } by {
    backer_lacked_the_verdict(earlier, later, node, backer)
  }

  logs_form_groups(earlier)
  if trial.position + 1 < logs[replica].decisions.size {
    paxos.a_majority_took_part(logs, replica, trial.position + 1, backers + [node])
  }
}
