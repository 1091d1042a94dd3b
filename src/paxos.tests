import random

data Letter { from: NodeId, to: NodeId, message: Message<Int> }

// Some logs, and the messages on their way between them.
data Group { logs: List<Log<Int>>, letters: List<Letter> = [] }

fn group_of(size: Size) -> Group {
  Group { logs: List.filled_by(size, me => Log<Int>(me, size)) }
}

fn Group.post(edit self, from: NodeId, sender: NodeId, outgoing: Outgoing<Int>) {
  for to in 0..@logs.size {
    if outgoing.to is :everyone or to == sender {
      @letters.push(Letter { from, to, message: outgoing.message })
    }
  }
}

fn Group.propose(edit self, node: NodeId, value: Int) {
  @post(node, node, @logs[node].propose(value))
}

fn Group.deliver(edit self, letter: Letter) {
  if @logs[letter.to].receive(letter.message) is some(reply) {
    @post(letter.to, letter.from, reply)
  }
}

// Delivers the letters that pass the test, in order, until none is left. The others are lost.
fn Group.deliver_all(edit self, arrives: fn(Letter) -> Bool) {
  while not @letters.is_empty() {
    letter = @letters.remove(0)
    if arrives(letter) { @deliver(letter) }
  }
}

fn Group.values(self) -> List<List<Int>> {
  @logs.map(log => log.decisions.map(decision => decision.value))
}

test "a majority decides, and a minority can't" {
  var group = group_of(4)
  group.propose(0, 7)
  group.deliver_all(letter => letter.to < 2)
  expect group.values() == [[], [], [], []]
  group.propose(0, 7)
  group.deliver_all(letter => letter.to < 3)
  expect group.values() == [[7], [7], [7], []]
}

test "rule 1: a value that a majority voted for wins, though nobody heard and everyone restarted" {
  var group = group_of(3)
  group.propose(0, 7)
  group.deliver_all(letter => letter.to != 2 and letter.message.body is not :vote(_))
  for edit log in group.logs { log.restart() }
  group.propose(2, 8)
  group.deliver_all(letter => letter.to != 0)
  expect group.values() == [[], [7], [7]]
}

test "a node that missed several slots catches up by asking once" {
  var group = group_of(3)
  for value in 1..=3 {
    group.propose(0, value)
    group.deliver_all(letter => letter.to != 2)
  }

  group.post(2, 2, group.logs[2].ask_for_news())
  group.deliver_all(letter => letter.to != 0)
  expect group.values()[2] == [1, 2, 3]
}

test "a proposer that's far outbid succeeds at its second try" {
  var group = group_of(3)
  for _ in 0..50 {
    group.propose(1, 8)
    group.deliver_all(letter => letter.to == 1)
  }

  for _ in 0..2 {
    group.propose(0, 7)
    group.deliver_all(letter => letter.to != 2)
  }

  expect group.values() == [[7], [7], []]
}

test "a voter that never saw the prepare campaigns with a high enough ballot" {
  var group = group_of(3)
  for _ in 0..5 { _ = group.logs[0].propose(7) }
  group.propose(0, 7)
  group.deliver_all(letter => match letter.message.body {
    :prepare(_) => letter.to != 2
    :vote(_) => false
    else => true
  })

  // The campaign that it heard, which is in its sixth round, may yet finish.
  for _ in 0..64 { expect group.logs[2].on_timer(none) is none }
  group.post(2, 2, group.logs[2].on_timer(none) else panic("it should campaign"))
  group.deliver_all(letter => letter.to != 0)
  expect group.values() == [[], [7], [7]]
}

fn Group.fire_timer(edit self, node: NodeId, wish: Int?) {
  if @logs[node].on_timer(wish) is some(outgoing) { @post(node, node, outgoing) }
}

test "a campaign wins though only one other node answers it at each try" {
  var group = group_of(5)
  group.propose(0, 7)
  group.deliver_all(letter => letter.to != 0 or letter.from == 0)
  for helper in [1, 2, 1] {
    expect group.values()[0] == []
    group.fire_timer(0, none)
    group.deliver_all(letter => letter.to != 0 or letter.from == 0 or letter.from == helper)
  }

  expect group.values() == [[7], [7], [7], [7], [7]]
}

test "a node that can send but can't hear doesn't hold up the others" {
  var group = group_of(3)
  for _ in 0..4 {
    for node in 0..2 {
      if group.logs[node].decisions.is_empty() { group.fire_timer(node, node) }
      group.deliver_all(letter => letter.to != 0 or letter.from == 0)
    }
  }

  expect group.values() == [[], [1], [1]]
}

test "rule 1: rival proposers agree, despite restarts and lost, late or repeated messages" (
  seed: u32,
) {
  var rng = random.new(seed)
  var group = group_of(rng.between(1, 5))
  for turn in 0..600 {
    node = rng.below(group.logs.size)
    if rng.chance(0.02) { group.logs[node].restart() }
    if group.letters.is_empty() or rng.chance(0.08) { group.propose(node, turn) }
    if rng.chance(0.08) { group.fire_timer(node, none) }
    letter = group.letters.swap_remove(rng.below(group.letters.size))
    if rng.chance(0.1) { group.letters.push(letter) }
    if rng.chance(0.85) { group.deliver(letter) }
  }

  all_values = group.values()
  longest = all_values.max_by(values => values.size) else panic("a group has a node")
  expect all_values.all(values => values == longest[..values.size])
}
