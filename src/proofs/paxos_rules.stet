// The rules of Paxos, as facts about one node's own past. Log claims that it keeps them all.
part of paxos

// A message that this node wrote, and its campaign at the time.
data Statement<V> { message: Message<V>, campaign: Campaign<V>? }

pub spec fn Log.has_said<V>(self, message: Message<V>) -> Bool {
  any s in @said { identical(s.message, message) }
}

pub spec fn Log.knows<V>(self, message: Message<V>) -> Bool {
  @has_said(message) or any m in @heard { identical(m, message) }
}

spec fn announcement_of<V>(decision: Decision<V>, slot: Size) -> Message<V> {
  Message { author: decision.announcer, slot, body: :decided(decision.value) }
}

spec fn is_below(a: Ballot, b: Ballot) -> Bool {
  a.round < b.round or (a.round == b.round and a.node < b.node)
}

spec fn is_at_most(a: Ballot, limit: Ballot?) -> Bool { limit is some(b) and not is_below(b, a) }

spec fn has_heard<V>(heard: [Message<V>], author: NodeId, slot: Int, body: Body<V>) -> Bool {
  any m in heard {
    m.author == author and m.slot == slot and identical(m.body, body)
  }
}

// Someone asked for votes on this proposal.
spec fn has_heard_of<V>(heard: [Message<V>], slot: Int, proposal: Proposal<V>) -> Bool {
  any m in heard {
    m.slot == slot and m.body is :accept(p) and identical(p, proposal)
  }
}

spec fn is_distinct(nodes: [NodeId]) -> Bool { nodes.all_distinct(node => node) }

// Everyone that the campaign counts has really answered it, and its value comes from the latest
// vote that they reported.
spec fn is_backed<V>(campaign: Campaign<V>, slot: Int, heard: [Message<V>]) -> Bool {
  is_distinct(campaign.promisers)
    and is_distinct(campaign.voters)
    and (every node in campaign.promisers {
      any m in heard {
        m.author == node
          and m.slot == slot
          and m.body is :promise(ballot, last_vote)
          and ballot == campaign.ballot
          and if last_vote is some(vote) { is_at_most(vote.ballot, campaign.adopted_from) }
      }
    })
    and (every node in campaign.voters { has_heard(heard, node, slot, :vote(campaign.ballot)) })
    and if campaign.adopted_from is some(source) {
      any m in heard {
        m.slot == slot
          and m.body is :promise(ballot, some(vote))
          and ballot == campaign.ballot
          and vote.ballot == source
          and identical(vote.value, campaign.value)
      }
    }
}

pub spec fn has_wished<V>(wishes: [Wish<V>], slot: Int, value: V) -> Bool {
  any wish in wishes { wish.slot == slot and identical(wish.value, value) }
}

// A value that wasn't adopted from a promise is the node's own, or comes from a lower ballot.
spec fn has_origin<V>(
  campaign: Campaign<V>,
  slot: Int,
  heard: [Message<V>],
  wishes: [Wish<V>],
) -> Bool {
  campaign.adopted_from is not none or has_wished(wishes, slot, campaign.value) or any m in heard {
    m.slot == slot
      and m.body is :accept(p)
      and is_below(p.ballot, campaign.ballot)
      and identical(p.value, campaign.value)
  }
}

spec fn has_quorum(nodes: [NodeId], node_count: Int) -> Bool { 2 * nodes.size > node_count }

// What the node must have heard before it could say this.
spec fn is_justified<V>(
  s: Statement<V>,
  me: NodeId,
  node_count: Int,
  heard: [Message<V>],
  wishes: [Wish<V>],
) -> Bool {
  s.message.author == me
    and (if s.campaign is some(c) {
      c.ballot.node == me
        and is_backed(c, s.message.slot, heard)
        and has_origin(c, s.message.slot, heard, wishes)
    })
    and match s.message.body {
      :promise(ballot, some(vote)) =>
        is_below(vote.ballot, ballot) and has_heard_of(heard, s.message.slot, vote)
      :accept(proposal) => s.campaign is some(c)
        and has_quorum(c.promisers, node_count)
        and c.ballot == proposal.ballot
        and identical(c.value, proposal.value)
      :decided(value) => s.campaign is some(c)
        and has_quorum(c.promisers, node_count)
        and has_quorum(c.voters, node_count)
        and identical(c.value, value)
      else => true
    }
}

// While a slot is open, the node's state holds it to what it has said there.
spec fn is_remembered<V>(
  s: Statement<V>,
  open_slot: Int,
  pledges: Pledges<V>,
  campaign: Campaign<V>?,
  node_count: Int,
) -> Bool {
  s.message.slot <= open_slot
    and if s.message.slot == open_slot {
      (if s.message.body is :promise(ballot, _) { is_at_most(ballot, pledges.promised) })
        and (if s.message.body is :vote(ballot) { is_at_most(ballot, pledges.last_vote?.ballot) })
        and if s.campaign is some(earlier) {
          earlier.ballot.round <= pledges.highest_round
            and if campaign is some(now)
                and now.ballot == earlier.ballot
                and has_quorum(earlier.promisers, node_count) {
                  has_quorum(now.promisers, node_count) and identical(now.value, earlier.value)
                }
        }
    }
}

// A promise reports every vote below it, and a ballot never stands for two values.
spec fn are_consistent<V>(s: Statement<V>, t: Statement<V>, node_count: Int) -> Bool {
  if s.message.slot == t.message.slot {
    (if s.message.body is :promise(promised, last_vote)
        and t.message.body is :vote(voted)
        and is_below(voted, promised) {
      is_at_most(voted, last_vote?.ballot)
    })
      and if s.campaign is some(a)
          and t.campaign is some(b)
          and a.ballot == b.ballot
          and has_quorum(a.promisers, node_count)
          and has_quorum(b.promisers, node_count) {
            identical(a.value, b.value)
          }
  }
}

spec fn are_sound<V>(pledges: Pledges<V>, open_slot: Int, heard: [Message<V>]) -> Bool {
  (if pledges.promised is some(promised) { promised.round <= pledges.highest_round })
    and if pledges.last_vote is some(vote) {
      is_at_most(vote.ballot, pledges.promised) and has_heard_of(heard, open_slot, vote)
    }
}

spec fn Log.may_say<V>(self, body: Body<V>) -> Bool {
  match body {
    :promise(ballot, last_vote) => @pledges.promised == ballot
      and identical(last_vote, @pledges.last_vote)
      and if last_vote is some(vote) { is_below(vote.ballot, ballot) }
    :vote(ballot) => @pledges.promised == ballot and @pledges.last_vote?.ballot == ballot
    :accept(proposal) => @campaign is some(c)
      and has_quorum(c.promisers, @node_count)
      and c.ballot == proposal.ballot
      and identical(c.value, proposal.value)
    :decided(value) => @campaign is some(c)
      and has_quorum(c.promisers, @node_count)
      and has_quorum(c.voters, @node_count)
      and identical(c.value, value)
    :prepare(_) | :outbid(_) | :waiting => true
  }
}
