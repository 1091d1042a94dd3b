// A node can't tell that it has been cut off, so any run may be one that the others settled long
// ago. It only begins on one once a majority has said that they have no verdict for it. This is how
// it asks for their word, and how it gives its own.
import ./command { NodeId }
import ./paxos { is_majority }

// Asks who has no verdict yet at this position. A node only asks about the run that it has on
// trial, so however late an answer arrives, it was given after the node got there.
pub data Inquiry { asker: NodeId, position: Size }

// A node's word that it had no such verdict when the inquiry reached it.
pub data GoAhead { author: NodeId, inquiry: Inquiry }

// What a node forgets when it restarts or moves on.
data Memory {
  has_asked: Bool = false,
  backers: List<NodeId> = [],  // the other nodes that have given it a go-ahead
}

pub type GoAheads {
  pub readonly node_count: Size,
  pub readonly inquiry: Inquiry,  // On disk. It's this node's, about the position that it's at.
  memory: Memory = Memory {},

  // For proofs: every go-ahead that reached this node, every inquiry that it gave one for, and the
  // backers that last made a majority at this position, which a restart doesn't take back.
  pub readonly heard: ProofOnly<List<GoAhead>> = proof_only([]),
  pub readonly answered: ProofOnly<List<Inquiry>> = proof_only([]),
  pub readonly majority: ProofOnly<List<NodeId>> = proof_only([]),
}
  claim @is_backed_by(@memory.backers)
  claim if 2 * (@memory.backers.size + 1) > @node_count { @had_majority() }
  claim every method except [move_on] {
    if (old self).had_majority() { @had_majority() }
  }
  claim every method except [hear] { identical(@heard, old @heard) }
  claim every method except [give] { identical(@answered, old @answered) }

// A majority, counting this node, has said that it had no verdict at this position.
pub spec fn GoAheads.had_majority(self) -> Bool {
  @is_backed_by(@majority) and 2 * (@majority.size + 1) > @node_count
}

// Each of these other nodes has given it a go-ahead at this position.
pub spec fn GoAheads.is_backed_by(self, backers: [NodeId]) -> Bool {
  backers.all_distinct(node => node) and every author in backers {
    author != @inquiry.asker and @heard.has(GoAhead { author, inquiry: @inquiry })
  }
}

pub spec fn GoAheads.has_nothing_in_memory(self) -> Bool {
  not @memory.has_asked and @memory.backers.size == 0
}

pub fn GoAheads.new(me: NodeId, node_count: Size) -> GoAheads {
  GoAheads { node_count, inquiry: Inquiry { asker: me, position: 0 } }
}

// The node counts itself.
pub fn GoAheads.has_majority(self) -> Bool { is_majority(@memory.backers.size + 1, @node_count) }

// Notes that the node is asking, and returns true if it hadn't yet.
pub fn GoAheads.start_asking(edit self) -> Bool { not replace(edit @memory.has_asked, true) }

pub fn GoAheads.hear(edit self, go_ahead: GoAhead) {
  claim identical(@heard, old @heard + [go_ahead])

  @heard = proof_only(@heard + [go_ahead])
  if go_ahead.inquiry != @inquiry or go_ahead.author == @inquiry.asker { return }
  if @has_majority() { return }

  @memory.backers.push_unique(go_ahead.author)
  if is_majority(@memory.backers.size + 1, @node_count) { @majority = proof_only(@memory.backers) }
}

// Answers an inquiry about a run that this node has no verdict for.
pub fn GoAheads.give(edit self, inquiry: Inquiry) -> GoAhead {
  claim identical(@answered, old @answered + [inquiry])

  @answered = proof_only(@answered + [inquiry])
  GoAhead { author: @inquiry.asker, inquiry }
}

pub fn GoAheads.restart(edit self) { @memory = Memory {} }

// A go-ahead for one run says nothing about the next.
pub fn GoAheads.move_on(edit self) {
  @inquiry.position += 1
  @memory = Memory {}
  @majority = proof_only([])
}
