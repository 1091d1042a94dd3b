// The rules that each node follows. There are two logs: one puts the commands in order, and the
// other has a verdict for each, at the same position. Committing a command changes no record, so
// it's always safe. Only its verdict does that.
//
// A node has no clock and no network. It takes one event at a time and returns what to send, and
// what it writes to disk is safe before anything is sent.
import ./command { Command, CommandId, NodeId, Verdict }
import ./meaning
import ./paxos { Audience, Log, Message, Outgoing }
import ./tracker { Outcome, Tracker }
import ./trial { AttemptLimit, Testimony, Trial }

pub type Payload = commands(Message<Command>) | verdicts(Message<Verdict>) | testimony(Testimony)
pub data Send { to: Audience, payload: Payload }

pub type Node {
  pub readonly commands: Log<Command>,
  pub readonly verdicts: Log<Verdict>,
  pub readonly trial: Trial,

  // On disk.
  pub readonly tracker: Tracker = Tracker(),
  committed: Set<CommandId> = Set(),
}
  // Each command is settled as the two logs say.
  claim @tracker.outcomes.size == @trial.position
  claim @trial.position <= min(@commands.decisions.size, @verdicts.decisions.size)
  claim every at, outcome in @tracker.outcomes {
    identical(outcome.command, @commands.decisions[at].value)
      and identical(outcome.verdict, @verdicts.decisions[at].value)
  }
  claim every wish in @verdicts.wishes { @trial.has_grounds(wish.slot, wish.value) }

  // It only ever tries the command that's committed at the trial's position, on the records before
  // it, and proposes to apply or reject a command only as a whole run of it said to.
  claim if @commands.decisions.get(@trial.position) is some(decision) {
    @trial.is_about(decision.value, @tracker.outcomes)
  } else {
    @trial.is_idle()
  }
  claim every wish in @verdicts.wishes {
    wish.value is :quarantine(_)
      or (wish.slot <= @tracker.outcomes.size
        and wish.slot < @commands.decisions.size
        and meaning.is_result_of_run(
          wish.value,
          @commands.decisions[wish.slot].value,
          @tracker.outcomes[..wish.slot],
          @trial.me,
        ))
  }

  // It never proposes a command that an earlier slot holds.
  claim every id: CommandId {
    @committed.has(id) == any decision in @commands.decisions { decision.value.id == id }
  }
  claim every wish in @commands.wishes {
    wish.slot <= @commands.decisions.size
      and every at in 0..wish.slot { @commands.decisions[at].value.id != wish.value.id }
  }

  // Only a restart counts a failure, and only against a command that this node has committed. Only
  // `work` starts an attempt.
  claim every position: Size {
    position < @commands.decisions.size or @trial.failures_at(position) == 0
  }
  claim every method except [restart] { @trial.has_same_failures(old @trial) }
  claim every method except [work] { @trial.has_started_nothing_since(old @trial) }

  claim every method { @continues(old self) }
  claim every pub method {
    if (old self).is_up_to_date() { @is_up_to_date() }
  }
  claim every method except [on_payload] { @has_heard_nothing_since(old self) }

// The same node at a later time.
pub spec fn Node.continues(self, earlier: Node) -> Bool {
  @commands.continues(earlier.commands)
    and @verdicts.continues(earlier.verdicts)
    and @trial.continues(earlier.trial)
}

// It has settled every command for which it knows both the command and the verdict.
pub spec fn Node.is_up_to_date(self) -> Bool {
  @trial.position == min(@commands.decisions.size, @verdicts.decisions.size)
}

// The command on trial has a crash that was planted for this node.
pub spec fn Node.is_trying_a_killer(self) -> Bool {
  @commands.decisions.get(@trial.position) is some(decision)
    and any step in decision.value.steps { meaning.kills(step, @trial.me) }
}

pub spec fn Node.has_heard(self, payload: Payload) -> Bool {
  match payload {
    :commands(message) => @commands.heard.has(message)
    :verdicts(message) => @verdicts.heard.has(message)
    :testimony(testimony) => @trial.heard.has(testimony)
  }
}

// It's this node's own word, or one that it's passing on.
pub spec fn Node.may_send(self, payload: Payload) -> Bool {
  match payload {
    :commands(message) => @commands.knows(message)
    :verdicts(message) => @verdicts.knows(message)
    :testimony(testimony) =>
      testimony.witness == @trial.me and @trial.has_given_up_at(testimony.position)
  }
}

pub spec fn Node.has_heard_nothing_since(self, earlier: Node) -> Bool {
  identical(@commands.heard, earlier.commands.heard)
    and identical(@verdicts.heard, earlier.verdicts.heard)
    and identical(@trial.heard, earlier.trial.heard)
}

pub fn Node.new(me: NodeId, node_count: Size, limit: AttemptLimit) -> Node {
  Node {
    commands: Log<Command>(me, node_count),
    verdicts: Log<Verdict>(me, node_count),
    trial: Trial(me, node_count, limit),
  }
}

pub fn Node.has_committed(self, id: CommandId) -> Bool { @committed.has(id) }

// Comes back from a crash or a power cut, with only what's on disk.
pub fn Node.restart(edit self) {
  claim @trial.has_restarted_from(old @trial)

  // So no rule holds only because something in memory outlived the node.
  claim @commands.has_nothing_in_memory(), @verdicts.has_nothing_in_memory()
  claim @trial.has_nothing_in_memory()

  @commands.restart()
  @verdicts.restart()
  @trial.restart()
}

// A client asks for a command to be committed, and asks again, of any node, until it is. That can't
// commit it twice, because a node knows every slot before the one that it proposes for. A request
// is dropped while a campaign is under way.
pub fn Node.on_request(edit self, command: Command) -> Send? {
  claim if result is some(send) { @may_send(send.payload) }

  if @has_committed(command.id) or @commands.is_busy() { return none }
  about_commands(@commands.propose(command))
}

pub fn Node.on_payload(edit self, payload: Payload) -> Send? {
  claim if result is some(send) { @may_send(send.payload) }
  claim every other: Payload {
    if @has_heard(other) { other == payload or (old self).has_heard(other) }
  }

  var reply: Send? = none
  match payload {
    :commands(message) => {
      if @commands.receive(message) is some(outgoing) { reply = about_commands(outgoing) }
      if @commands.decisions.last() is some(decision) { @committed.add(decision.value.id) }
    }
    :verdicts(message) => {
      if @verdicts.receive(message) is some(outgoing) { reply = about_verdicts(outgoing) }
    }
    :testimony(testimony) => @trial.hear(testimony)
  }

  @settle_next()
  reply
}

// Spends a moment on the command that's on trial, and fails with a Crash if that kills the node.
pub fn Node.work(edit self) -> Send? {
  claim if succeeds and result is some(send) { @may_send(send.payload) }
  claim if fails { (old self).is_trying_a_killer() }

  // An attempt is always at the command that's committed at the trial's position.
  claim before Trial.work(trial, command, _) {
    (old @commands.decisions).get(trial.position) is some(decision)
      and identical(command, decision.value)
  }

  decision = try @commands.decisions.get(@trial.position)
  is_my_turn = decision.announcer == @trial.me
  has_finished = @trial.work(decision.value, @tracker)

  // Everyone finishes at about the same time, so the others leave it to their timers.
  if not (has_finished and is_my_turn) { return none }
  about_verdicts(@verdicts.propose(try @verdict_to_propose()))
}

// Repeats whatever may have been lost. It should fire at uneven intervals, each long enough for a
// campaign to finish if nothing is lost.
pub fn Node.on_timer(edit self) -> List<Send> {
  claim every send in result { @may_send(send.payload) }

  var sends: List<Send> = [
    about_commands(@commands.ask_for_news()),
    about_verdicts(@verdicts.ask_for_news()),
  ]

  if @trial.testimony() is some(testimony) {
    sends.push(Send { to: :everyone, payload: :testimony(testimony) })
  }

  if @commands.retry(none) is some(outgoing) { sends.push(about_commands(outgoing)) }
  verdict = @verdict_to_propose()
  if @verdicts.retry(verdict) is some(outgoing) { sends.push(about_verdicts(outgoing)) }
  sends
}

fn Node.verdict_to_propose(self) -> Verdict? {
  // If the log is further on, the verdict is in and only the command is still to arrive.
  if @verdicts.decisions.size == @trial.position { @trial.verdict() } else { none }
}

// A message decides at most one slot, so it can make at most one command ready.
fn Node.settle_next(edit self) {
  command = @commands.decisions.get(@trial.position) else return
  verdict = @verdicts.decisions.get(@trial.position) else return
  @tracker.settle(Outcome {
    entry: @trial.position,
    command: command.value,
    verdict: verdict.value,
  })

  @trial.move_on()
}

fn about_commands(take outgoing: Outgoing<Command>) -> Send {
  Send { to: outgoing.to, payload: :commands(outgoing.message) }
}

fn about_verdicts(take outgoing: Outgoing<Verdict>) -> Send {
  Send { to: outgoing.to, payload: :verdicts(outgoing.message) }
}
