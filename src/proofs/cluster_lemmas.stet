// Steps on the way to the guarantees.
part of guarantees

proof fn history_is_earned(cluster: Cluster, replica: NodeId) {
  require replica < cluster.nodes.size
  claim are_earned(cluster.nodes[replica].tracker.outcomes, cluster.nodes.size)

  outcomes = cluster.nodes[replica].tracker.outcomes
  prove every at in 0..outcomes.size {
    is_earned(outcomes[at], outcomes[..at], cluster.nodes.size)
  } by {
    verdicts_come_from_whole_runs(cluster, replica, at)
  }
}

proof fn replay_matches(history: [Outcome], count: Size, node_count: Size, job: Text) {
  require are_earned(history, node_count), count <= history.size
  claim last_applied(history[..count], job) == meaning.replayed(history[..count], job)

  if count > 0 { replay_matches(history, count - 1, node_count, job) }
}

spec fn are_earned(history: [Outcome], node_count: Size) -> Bool {
  every at in 0..history.size { is_earned(history[at], history[..at], node_count) }
}

proof fn histories_agree(cluster: Cluster, a: NodeId, b: NodeId, count: Size) {
  require a < cluster.nodes.size, count <= cluster.nodes[a].tracker.outcomes.size
  require b < cluster.nodes.size, count <= cluster.nodes[b].tracker.outcomes.size
  claim identical(
    cluster.nodes[a].tracker.outcomes[..count],
    cluster.nodes[b].tracker.outcomes[..count],
  )

  (left, right) = (cluster.nodes[a].tracker.outcomes, cluster.nodes[b].tracker.outcomes)
  prove every at in 0..count { identical(left[at], right[at]) } by {
    outcomes_agree(cluster, a, b, at)
  }
}

// Whoever proposed the command for the later slot already knew the earlier one.
proof fn is_committed_once(cluster: Cluster, replica: NodeId, earlier: Size, later: Size) {
  require replica < cluster.nodes.size

  spec decisions = cluster.nodes[replica].commands.decisions

  require earlier < later < decisions.size

  claim decisions[earlier].value.id() != decisions[later].value.id()

  logs = cluster.nodes.map(node => node.commands)
  logs_form_groups(cluster)
  paxos.decision_was_wished(logs, replica, later)
  prove every id, proposer in cluster.nodes {
    if paxos.has_wished(proposer.commands.wishes, later, decisions[later].value) {
      decisions[earlier].value.id() != decisions[later].value.id()
    }
  } by {
    paxos.decisions_agree(logs, replica, id, earlier)
  }
}

proof fn logs_form_groups(cluster: Cluster) {
  claim paxos.is_group(cluster.nodes.map(node => node.commands))
  claim paxos.is_group(cluster.nodes.map(node => node.verdicts))

  prove every node in cluster.nodes {
    every m in node.commands.heard { is_genuine(cluster.nodes, :commands(m)) }
  }

  prove every node in cluster.nodes {
    every m in node.verdicts.heard { is_genuine(cluster.nodes, :verdicts(m)) }
  }
}
