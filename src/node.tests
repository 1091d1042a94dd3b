import ./command { Command }

// Node 0, which has heard that two commands are committed.
fn node_with_commands(node_count: Size) -> Node {
  var node = Node(0, node_count, 2)
  for slot in 0..2 {
    entry = Entry.command(Command { id: slot + 1, steps: [:must(:add("roof"))] })
    _ = node.on_payload(:commands(Message { author: 1, slot, body: :decided(entry) }))
  }

  node
}

fn Node.hear_go_ahead(edit self, author: NodeId, position: Size) {
  _ = @on_payload(:go_ahead(GoAhead { author, inquiry: Inquiry { asker: 0, position } }))
}

test "rule 7: a first attempt takes go-aheads for this same run from a majority, counting itself" {
  var node = node_with_commands(5)
  node.hear_go_ahead(4, 0)
  _ = node.on_payload(:verdicts(Message { author: 1, slot: 0, body: :decided(:apply([], [])) }))
  _ = node.work()
  for (author, position) in [(0, 1), (1, 1), (1, 1), (2, 0), (3, 2)] {
    node.hear_go_ahead(author, position)
  }

  _ = node.work()
  expect not node.trial.is_running
  node.hear_go_ahead(3, 1)
  _ = node.work()
  expect node.trial.is_running
}

test "rule 7: a node asks again after a restart, unless it had begun on the run" {
  has_begun = each(true, false)
  var node = node_with_commands(3)
  inquiry = Send { to: :everyone, payload: :inquiry(Inquiry { asker: 0, position: 0 }) }
  expect node.work() == inquiry
  expect node.work() is none
  node.hear_go_ahead(1, 0)
  if has_begun { _ = node.work() }
  node.restart()
  expect node.work() == if has_begun { none } else { some(inquiry) }
  expect node.on_timer().has(inquiry) == not has_begun
}
