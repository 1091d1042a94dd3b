// The nodes, and the packets on their way between them. Its caller chooses what happens next, so
// packets can be lost, repeated or reordered, and a node can restart at any point.
import ./command { Entry, NodeId }
import ./node { Node, Payload, Send }
import ./trial { AttemptLimit }

pub data Packet { from: NodeId, to: NodeId, payload: Payload }

pub type Cluster { pub readonly nodes: List<Node>, pub readonly packets: List<Packet> = [] }
  claim every id, node in @nodes {
    node.commands.me == id
      and node.commands.node_count == @nodes.size
      and node.verdicts.me == id
      and node.verdicts.node_count == @nodes.size
      and node.trial.me == id
      and node.trial.node_count == @nodes.size
  }
  claim every node in @nodes { node.is_up_to_date() }

  // Nothing is ever forged.
  claim every packet in @packets { is_genuine(@nodes, packet.payload) }
  claim every node in @nodes {
    every payload: Payload {
      if node.has_heard(payload) { is_genuine(@nodes, payload) }
    }
  }

  // No node ever takes back what it has committed or decided.
  claim every method { @continues(old self) }

  // A failure is counted only by a node that restarts, and only `work` starts an attempt.
  claim every method except [restart] {
    every id, node in @nodes { node.trial.has_same_failures((old @nodes)[id].trial) }
  }
  claim every method except [work] {
    every id, node in @nodes { node.trial.has_started_nothing_since((old @nodes)[id].trial) }
  }

// The same cluster at a later time.
pub spec fn Cluster.continues(self, earlier: Cluster) -> Bool {
  @nodes.size == earlier.nodes.size
    and every id, node in @nodes { node.continues(earlier.nodes[id]) }
}

pub spec fn is_genuine(nodes: [Node], payload: Payload) -> Bool {
  match payload {
    :commands(m) => m.author < nodes.size and nodes[m.author].commands.has_said(m)
    :verdicts(m) => m.author < nodes.size and nodes[m.author].verdicts.has_said(m)
    :inquiry(i) => i.asker < nodes.size and i.position < nodes[i.asker].docket.tried.size
    :go_ahead(g) => g.author < nodes.size and nodes[g.author].go_aheads.answered.has(g.inquiry)
    :testimony(t) => t.witness < nodes.size and nodes[t.witness].trial.has_given_up_at(t.position)
  }
}

pub fn Cluster.new(node_count: Size, limit: AttemptLimit) -> Cluster {
  claim result.nodes.size == node_count
  claim every node in result.nodes {
    node.trial.limit == limit and node.commands.decisions.size == 0 and node.docket.tried.size == 0
  }

  Cluster { nodes: List.filled_by(node_count, me => Node(me, node_count, limit)) }
}

pub fn Cluster.request(edit self, node: NodeId, entry: Entry) {
  if @nodes[node].on_request(entry) is some(send) { @post(node, node, send) }
}

// Fails with a Crash if the command kills the node, which then has to restart.
pub fn Cluster.work(edit self, node: NodeId) {
  claim if fails { (old @nodes)[node].is_trying_a_killer() }
  claim every id, other in @nodes { id == node or identical(other, (old @nodes)[id]) }

  if @nodes[node].work() is some(send) { @post(node, node, send) }
}

pub fn Cluster.fire_timer(edit self, node: NodeId) {
  for send in @nodes[node].on_timer() { @post(node, node, send) }
}

pub fn Cluster.restart(edit self, node: NodeId) {
  claim @nodes[node].trial.has_restarted_from((old @nodes)[node].trial)
  claim every id, other in @nodes { id == node or identical(other, (old @nodes)[id]) }

  @nodes[node].restart()
}

// The packet stays in the network until it's discarded, so it can arrive again.
pub fn Cluster.deliver(edit self, at: Size) {
  packet = @packets[at]
  (from, to) = (packet.from, packet.to)
  if @nodes[to].on_payload(packet.payload) is some(reply) { @post(to, from, reply) }
}

// The last packet takes this one's place.
pub fn Cluster.discard(edit self, at: Size) { _ = @packets.swap_remove(at) }

// `sender` is the node that `from` is answering.
fn Cluster.post(edit self, from: NodeId, sender: NodeId, send: Send) {
  proved require is_genuine(@nodes, send.payload)

  match send.to {
    :sender => @packets.push(Packet { from, to: sender, payload: send.payload })
    :everyone => for to in 0..@nodes.size {
      @packets.push(Packet { from, to, payload: send.payload })
    }
  }
}
