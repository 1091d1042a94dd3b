// Nodes that each keep the rules of Paxos agree, provided that nobody's messages are forged.
part of paxos

// The message's author really wrote it.
pub spec fn is_genuine<V>(logs: [Log<V>], message: Message<V>) -> Bool {
  message.author < logs.size and logs[message.author].has_said(message)
}

// These logs are all the members of one group, and have heard only from each other.
pub spec fn is_group<V>(logs: [Log<V>]) -> Bool {
  every node, log in logs {
    log.me == node and log.node_count == logs.size and every m in log.heard { is_genuine(logs, m) }
  }
}

// Two nodes never decide different values for one slot.
pub proof fn decisions_agree<V>(logs: [Log<V>], a: NodeId, b: NodeId, slot: Size) {
  require is_group(logs), a < logs.size, b < logs.size
  require slot < logs[a].decisions.size, slot < logs[b].decisions.size
  claim identical(logs[a].decisions[slot].value, logs[b].decisions[slot].value)

  first = logs[a].decisions[slot]
  second = logs[b].decisions[slot]
  prove every s in logs[first.announcer].said {
    every t in logs[second.announcer].said {
      if identical(s.message, announcement_of(first, slot))
          and identical(t.message, announcement_of(second, slot)) {
        identical(first.value, second.value)
      }
    }
  } by {
    if s.campaign is some(x) and t.campaign is some(y) {
      if is_below(y.ballot, x.ballot) {
        winner_prevails(logs, slot, y, x)
      } else {
        winner_prevails(logs, slot, x, y)
      }
    }
  }
}

// A decided value is one that some node proposed for that slot.
pub proof fn decision_was_wished<V>(logs: [Log<V>], node: NodeId, slot: Size) {
  require is_group(logs), node < logs.size, slot < logs[node].decisions.size
  claim is_anyones_wish(logs, slot, logs[node].decisions[slot].value)

  decision = logs[node].decisions[slot]
  prove every s in logs[decision.announcer].said {
    if identical(s.message, announcement_of(decision, slot)) {
      is_anyones_wish(logs, slot, decision.value)
    }
  } by {
    if s.campaign is some(campaign) { value_was_wished(logs, slot, campaign) }
  }
}

// Once a slot is decided, every majority has a node that knows all the slots before it.
pub proof fn a_majority_took_part<V>(logs: [Log<V>], node: NodeId, slot: Int, majority: [NodeId]) {
  require is_group(logs), node < logs.size, 0 <= slot < logs[node].decisions.size
  require majority.all_distinct(member => member), 2 * majority.size > logs.size
  require every member in majority { member < logs.size }
  claim any member in majority { logs[member].decisions.size >= slot }

  decision = logs[node].decisions[slot]
  prove every s in logs[decision.announcer].said {
    if identical(s.message, announcement_of(decision, slot)) {
      any member in majority { logs[member].decisions.size >= slot }
    }
  } by {
    if s.campaign is some(campaign) {
      prove is_backed(campaign, slot, logs[decision.announcer].heard)
      majorities_overlap(campaign.voters, majority, logs.size)
    }
  }
}

pub spec fn is_anyones_wish<V>(logs: [Log<V>], slot: Size, value: V) -> Bool {
  any log in logs { has_wished(log.wishes, slot, value) }
}

proof fn value_was_wished<V>(logs: [Log<V>], slot: Size, campaign: Campaign<V>) {
  require is_group(logs), was_prepared(logs, slot, campaign)
  decreases (campaign.ballot.round, campaign.ballot.node)
  claim is_anyones_wish(logs, slot, campaign.value)

  prove every log in logs {
    every s in log.said {
      if s.message.slot == slot
          and s.campaign is some(c)
          and is_below(c.ballot, campaign.ballot)
          and has_quorum(c.promisers, logs.size) {
        is_anyones_wish(logs, slot, c.value)
      }
    }
  } by {
    if s.campaign is some(c) { value_was_wished(logs, slot, c) }
  }

  if campaign.adopted_from is some(source) { was_asked_for(logs, slot, campaign, source) }
}

// Some node really ran this campaign for the slot, and a majority had promised to it.
spec fn was_prepared<V>(logs: [Log<V>], slot: Size, campaign: Campaign<V>) -> Bool {
  campaign.ballot.node < logs.size
    and has_quorum(campaign.promisers, logs.size)
    and any s in logs[campaign.ballot.node].said {
      s.message.slot == slot and s.campaign is some(c) and identical(c, campaign)
    }
}

// Once a majority has voted for a campaign, every later one that's prepared has the same value.
// Some node both voted for the winner and promised to the later one, which therefore adopted its
// value from a ballot in between. That one has the winner's value, by induction.
proof fn winner_prevails<V>(logs: [Log<V>], slot: Size, winner: Campaign<V>, later: Campaign<V>) {
  require is_group(logs), was_prepared(logs, slot, winner), was_prepared(logs, slot, later)
  require has_quorum(winner.voters, logs.size), not is_below(later.ballot, winner.ballot)
  decreases (later.ballot.round, later.ballot.node)
  claim identical(later.value, winner.value)

  if later.ballot != winner.ballot {
    adopts_from_between(logs, slot, winner, later)
    if later.adopted_from is some(source) {
      was_asked_for(logs, slot, later, source)
      prove every s in logs[source.node].said {
        if s.message.slot == slot
            and s.campaign is some(c)
            and c.ballot == source
            and has_quorum(c.promisers, logs.size) {
          identical(c.value, winner.value)
        }
      } by {
        if s.campaign is some(c) { winner_prevails(logs, slot, winner, c) }
      }
    }
  }
}

proof fn adopts_from_between<V>(
  logs: [Log<V>],
  slot: Size,
  winner: Campaign<V>,
  later: Campaign<V>,
) {
  require is_group(logs), was_prepared(logs, slot, winner), was_prepared(logs, slot, later)
  require has_quorum(winner.voters, logs.size), is_below(winner.ballot, later.ballot)
  claim is_at_most(winner.ballot, later.adopted_from)

  prove is_backed(winner, slot, logs[winner.ballot.node].heard)
  prove is_backed(later, slot, logs[later.ballot.node].heard)

  majorities_overlap(winner.voters, later.promisers, logs.size)
  prove every node in winner.voters {
    if later.promisers.has(node) { is_at_most(winner.ballot, later.adopted_from) }
  }
}

// An adopted value comes from an earlier campaign that was prepared.
proof fn was_asked_for<V>(logs: [Log<V>], slot: Size, later: Campaign<V>, source: Ballot) {
  require is_group(logs), was_prepared(logs, slot, later), later.adopted_from == source
  claim is_below(source, later.ballot), source.node < logs.size
  claim any s in logs[source.node].said {
    s.message.slot == slot
      and s.campaign is some(c)
      and c.ballot == source
      and has_quorum(c.promisers, logs.size)
      and identical(c.value, later.value)
  }

  prove is_backed(later, slot, logs[later.ballot.node].heard)
  prove any log in logs {
    has_heard_of(log.heard, slot, Proposal { ballot: source, value: later.value })
  }
}

proof fn majorities_overlap(a: [NodeId], b: [NodeId], node_count: Int) {
  require is_distinct(a), has_quorum(a, node_count), every node in a { node < node_count }
  require is_distinct(b), has_quorum(b, node_count), every node in b { node < node_count }
  require node_count >= 0
  claim any node in a { b.has(node) }

  if not (any node in a { b.has(node) }) { pigeonhole_in_range(a + b, node => node, 0, node_count) }
}
