// One node's part in a replicated log. Each slot is decided by its own run of Paxos, and any node
// may propose. A node only takes part in its first undecided slot, so one that's behind catches up
// before it votes again.
part proofs/paxos_rules, proofs/paxos_agreement

import ./command { NodeId }

pub data Ballot { round: Size, node: NodeId }

// Every ballot is above none.
fn Ballot.is_above(self, other: Ballot?) -> Bool {
  rival = other else return true
  @round > rival.round or (@round == rival.round and @node > rival.node)
}

// How many calls of `on_timer` the others give this ballot's campaign. The earlier rounds may have
// failed for lack of time, so it doubles with each, up to 64.
fn Ballot.time_allowed(self) -> Size { 1 << min(@round, 6) }

pub data Proposal<V> { ballot: Ballot, value: V }

pub type Body<V> =
  | prepare(Ballot)
  | promise(Ballot, last_vote: Proposal<V>?)
  | outbid(by: Ballot)
  | accept(Proposal<V>)
  | vote(Ballot)
  | decided(V)
  | waiting  // The author doesn't know this slot's value yet.

// Any node may pass on a `decided` message, so the author isn't always the sender.
pub data Message<V> { author: NodeId, slot: Size, body: Body<V> }

// `everyone` includes the node itself.
pub type Audience = sender | everyone
pub data Outgoing<V> { to: Audience, message: Message<V> }

pub data Decision<V> { value: V, announcer: NodeId }

// A value that a node put forward on its own account.
pub data Wish<V> { slot: Size, value: V }

// What a node must remember about the open slot, even through a power cut.
data Pledges<V> {
  highest_round: Size = 0,  // This keeps the node from using a ballot twice.
  promised: Ballot? = none,
  last_vote: Proposal<V>? = none,
  timers_to_wait: Size = 0,  // how much longer it leaves the slot to another node's campaign
}

// This node's own try at deciding the open slot. It collects promises until it has a majority,
// which fixes its value, and then it collects votes.
data Campaign<V> {
  ballot: Ballot,
  value: V,
  adopted_from: Ballot? = none,  // the earlier vote that the value came from
  promisers: List<NodeId> = [],
  voters: List<NodeId> = [],
}

pub type Log<V> {
  pub readonly me: NodeId,
  pub readonly node_count: Size,

  // On disk.
  pub readonly decisions: List<Decision<V>> = [],
  pledges: Pledges<V> = Pledges {},

  // In memory.
  campaign: Campaign<V>? = none,

  // The node's whole past, for proofs. None of this exists when the program runs.
  said: ProofOnly<List<Statement<V>>> = proof_only([]),
  pub readonly heard: ProofOnly<List<Message<V>>> = proof_only([]),
  pub readonly wishes: ProofOnly<List<Wish<V>>> = proof_only([]),
}
  claim every s in @said { is_justified(s, @me, @node_count, @heard, @wishes) }
  claim every s in @said {
    is_remembered(s, @decisions.size, @pledges, @campaign, @node_count)
  }
  claim every s in @said {
    every t in @said { are_consistent(s, t, @node_count) }
  }
  claim are_sound(@pledges, @decisions.size, @heard)
  claim if @campaign is some(campaign) {
    campaign.ballot.node == @me
      and campaign.ballot.round <= @pledges.highest_round
      and is_backed(campaign, @decisions.size, @heard)
      and has_origin(campaign, @decisions.size, @heard, @wishes)
  }
  claim every slot, decision in @decisions { @knows(announcement_of(decision, slot)) }
  claim every method { @continues(old self) }
  claim every method except [receive] { identical(@heard, old @heard) }
  claim every method except [propose, on_timer] { identical(@wishes, old @wishes) }

// The same node at a later time, which has taken back nothing that it said or decided.
pub spec fn Log.continues<V>(self, earlier: Log<V>) -> Bool {
  @me == earlier.me
    and @node_count == earlier.node_count
    and earlier.said.is_prefix_of(@said)
    and earlier.decisions.is_prefix_of(@decisions)
}

pub spec fn Log.has_nothing_in_memory<V>(self) -> Bool { @campaign is none }

pub fn is_majority(count: Size, node_count: Size) -> Bool { 2 * count > node_count }

pub fn Log.new<V>(me: NodeId, node_count: Size) -> Log<V> { Log { me, node_count } }

pub fn Log.restart(edit self) { @campaign = none }

// A campaign seems to be under way, this node's or another's, and a new one would undo its work.
pub fn Log.is_busy(self) -> Bool { @campaign is not none or @pledges.timers_to_wait > 0 }

// Starts a new campaign for the open slot. Another value may win it.
pub fn Log.propose<V: Copy>(edit self, take value: V) -> Outgoing<V> {
  claim @knows(result.message)
  claim identical(@wishes, old @wishes + [Wish { slot: old @decisions.size, value: old value }])

  @wishes = proof_only(@wishes + [Wish { slot: @decisions.size, value }])
  @start_campaign(value)
}

// Carries on this node's campaign, or starts one if nobody seems to have any. A node with no value
// of its own proposes the one that it voted for, because that may have won without any surviving
// node knowing.
pub fn Log.on_timer<V: Copy + Owned>(edit self, take wish: V?) -> Outgoing<V>? {
  claim if result is some(outgoing) { @knows(outgoing.message) }
  claim identical(@wishes, old @wishes)
    or (old wish is some(value)
      and identical(@wishes, old @wishes + [Wish { slot: old @decisions.size, value }]))

  // The ballot stays the same, so the answers add up, however few get through each time.
  if @campaign is some(campaign) {
    if not campaign.is_prepared(@node_count) { return @say(:everyone, :prepare(campaign.ballot)) }
    return @say(:everyone, :accept(Proposal { ballot: campaign.ballot, value: campaign.value }))
  }

  if @pledges.timers_to_wait > 0 {
    @pledges.timers_to_wait -= 1
    return none
  }

  if wish is some(value) { return @propose(value) }
  @start_campaign(try @pledges.last_vote?.value)
}

// Asks the others for the open slot's value, in case this node missed it.
pub fn Log.ask_for_news<V: Copy>(edit self) -> Outgoing<V> {
  claim @knows(result.message)

  @say(:everyone, :waiting)
}

pub fn Log.receive<V: Copy + Owned>(edit self, message: Message<V>) -> Outgoing<V>? {
  claim if result is some(outgoing) { @knows(outgoing.message) }
  claim identical(@heard, old @heard + [message])

  @heard = proof_only(@heard + [message])
  if message.slot > @decisions.size { return @say(:sender, :waiting) }
  if message.slot < @decisions.size {
    is_question = message.body is :prepare(_) | :accept(_) | :waiting
    return if is_question { @pass_on(message.slot) } else { none }
  }

  match message.body {
    :prepare(ballot) => @on_prepare(ballot)
    :promise(ballot, last_vote) => @on_promise(message.author, ballot, last_vote)
    :accept(proposal) => @on_accept(proposal)
    :vote(ballot) => @on_vote(message.author, ballot)
    :outbid(ballot) => {
      @pledges.highest_round = max(@pledges.highest_round, ballot.round)
      if ballot.is_above(@campaign?.ballot) { @campaign = none }
      none
    }
    :decided(value) => {
      @close_slot(Decision { value, announcer: message.author })
      @say(:sender, :waiting)  // The sender may know the next slot too.
    }
    :waiting => none
  }
}

fn Log.start_campaign<V: Copy>(edit self, take value: V) -> Outgoing<V> {
  proved require has_wished(@wishes, @decisions.size, value)
    or (@pledges.last_vote is some(vote) and identical(vote.value, value))

  @pledges.highest_round += 1
  ballot = Ballot { round: @pledges.highest_round, node: @me }
  @campaign = Campaign { ballot, value }
  @say(:everyone, :prepare(ballot))
}

fn Log.on_prepare<V: Copy>(edit self, ballot: Ballot) -> Outgoing<V>? {
  if @pledges.promised is some(promised) and promised.is_above(ballot) {
    return @say(:sender, :outbid(promised))
  }

  // A promise may have been lost, so it's repeated, unless the campaign has gone on to the votes.
  if @pledges.last_vote?.ballot == ballot { return none }
  @pledges.promise(ballot, @me)
  @say(:sender, :promise(ballot, @pledges.last_vote))
}

fn Log.on_promise<V: Copy + Owned>(
  edit self,
  promiser: NodeId,
  ballot: Ballot,
  last_vote: Proposal<V>?,
) -> Outgoing<V>? {
  proved require has_heard(@heard, promiser, @decisions.size, :promise(ballot, last_vote))

  edit campaign = @campaign else return none
  if campaign.ballot != ballot or campaign.is_prepared(@node_count) { return none }
  campaign.promisers.push_unique(promiser)

  // The latest earlier vote may already have won, so its value replaces this node's own.
  if last_vote is some(vote) and vote.ballot.is_above(campaign.adopted_from) {
    campaign.adopted_from = vote.ballot
    campaign.value = vote.value
  }

  if not campaign.is_prepared(@node_count) { return none }
  proposal = Proposal { ballot, value: campaign.value }
  @say(:everyone, :accept(proposal))
}

fn Log.on_accept<V: Copy + Owned>(edit self, proposal: Proposal<V>) -> Outgoing<V> {
  proved require has_heard_of(@heard, @decisions.size, proposal)

  if @pledges.promised is some(promised) and promised.is_above(proposal.ballot) {
    return @say(:sender, :outbid(promised))
  }

  @pledges.promise(proposal.ballot, @me)
  @pledges.last_vote = proposal
  @say(:sender, :vote(proposal.ballot))
}

fn Log.on_vote<V: Copy>(edit self, voter: NodeId, ballot: Ballot) -> Outgoing<V>? {
  proved require has_heard(@heard, voter, @decisions.size, :vote(ballot))

  edit campaign = @campaign else return none
  if campaign.ballot != ballot or not campaign.is_prepared(@node_count) { return none }
  campaign.voters.push_unique(voter)
  if not is_majority(campaign.voters.size, @node_count) { return none }

  value = copy campaign.value
  announcement = @say(:everyone, :decided(value))
  @close_slot(Decision { value, announcer: @me })
  announcement
}

fn Campaign.is_prepared(self, node_count: Size) -> Bool { is_majority(@promisers.size, node_count) }

fn Pledges.promise(edit self, ballot: Ballot, me: NodeId) {
  // A repeat doesn't renew the wait, or a node that could send but not hear would block the slot.
  if @promised != ballot {
    @timers_to_wait = if ballot.node == me { 0 } else { ballot.time_allowed() }
  }

  @promised = ballot
  @highest_round = max(@highest_round, ballot.round)
}

fn Log.close_slot(edit self, take decision: Decision<V>) {
  proved require @knows(announcement_of(decision, @decisions.size))

  @decisions.push(decision)
  @pledges = Pledges {}
  @campaign = none
}

fn Log.pass_on<V: Copy>(self, slot: Size) -> Outgoing<V> {
  decision = @decisions[slot]
  message = Message { author: decision.announcer, slot, body: :decided(decision.value) }
  Outgoing { to: :sender, message }
}

fn Log.say<V: Copy>(edit self, to: Audience, take body: Body<V>) -> Outgoing<V> {
  proved require @may_say(body)

  message = Message { author: @me, slot: @decisions.size, body }
  @said = proof_only(@said + [Statement { message, campaign: @campaign }])
  Outgoing { to, message }
}
