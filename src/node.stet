// The rules that each node follows. There are two logs: one puts the commands and retries in order,
// and the other has a verdict for each run that they call for. Committing an entry changes no
// record, so it's always safe. Only a verdict does that.
//
// A node has no clock and no network. It takes one event at a time and returns what to send, and
// what it writes to disk is safe before anything is sent.
import ./command { CommandId, Entry, NodeId, Verdict }
import ./docket { Docket }
import ./go_aheads { GoAhead, GoAheads, Inquiry }
import ./meaning
import ./paxos { Audience, Log, Message, Outgoing }
import ./tracker { Tracker }
import ./trial { AttemptLimit, Testimony, Trial }

pub type Payload =
  | commands(Message<Entry>)
  | verdicts(Message<Verdict>)
  | inquiry(Inquiry)
  | go_ahead(GoAhead)
  | testimony(Testimony)

pub data Send { to: Audience, payload: Payload }

pub type Node {
  pub readonly commands: Log<Entry>,
  pub readonly verdicts: Log<Verdict>,
  pub readonly go_aheads: GoAheads,
  pub readonly trial: Trial,

  // On disk.
  pub readonly tracker: Tracker = Tracker(),
  pub readonly docket: Docket = Docket(),
  committed: Set<CommandId> = Set(),
}
  // Each run is the one that the entries call for, and is settled as the other log says.
  claim @docket.taken <= @commands.decisions.size
  claim every at, entry in @docket.entries { identical(entry, @commands.decisions[at].value) }
  claim @docket.is_in_step(@tracker.outcomes)
  claim @tracker.outcomes.size == @trial.position <= @verdicts.decisions.size
  claim @docket.tried.size == @trial.position + Int(@docket.on_trial is not none)
  claim every at, outcome in @tracker.outcomes {
    identical(outcome.command, @docket.tried[at])
      and identical(outcome.verdict, @verdicts.decisions[at].value)
  }
  claim every wish in @verdicts.wishes { @trial.has_grounds(wish.slot, wish.value) }

  // It only ever tries the command that's on trial, on the records before it, and proposes to apply
  // or reject a command only as a whole run of it said to.
  claim if @docket.on_trial is some(command) {
    @trial.is_about(command, @tracker.outcomes)
  } else {
    @trial.is_idle()
  }
  claim every wish in @verdicts.wishes {
    wish.value is :quarantine(_)
      or (wish.slot <= @tracker.outcomes.size
        and wish.slot < @docket.tried.size
        and meaning.is_result_of_run(
          wish.value,
          @docket.tried[wish.slot],
          @tracker.outcomes[..wish.slot],
          @trial.me,
        ))
  }

  // It only attempts a run that a majority, counting itself, had no verdict for.
  claim @go_aheads.inquiry == Inquiry { asker: @trial.me, position: @trial.position }
  claim @go_aheads.node_count == @trial.node_count
  claim if not @trial.is_idle() or @trial.failures_at(@trial.position) > 0 {
    @go_aheads.had_majority()
  }

  // It never proposes an entry that an earlier slot holds.
  claim every id: CommandId {
    @committed.has(id) == any decision in @commands.decisions { decision.value.id() == id }
  }
  claim every wish in @commands.wishes {
    wish.slot <= @commands.decisions.size
      and every at in 0..wish.slot { @commands.decisions[at].value.id() != wish.value.id() }
  }

  // Only a restart counts a failure, and only against a command that has been on trial. Only
  // `work` starts an attempt.
  claim every position: Size {
    position < @docket.tried.size or @trial.failures_at(position) == 0
  }
  claim every method except [restart] { @trial.has_same_failures(old @trial) }
  claim every method except [work] { @trial.has_started_nothing_since(old @trial) }

  claim every method { @continues(old self) }
  claim every pub method {
    if (old self).is_up_to_date() { @is_up_to_date() }
  }
  claim every method except [on_payload] { @has_heard_nothing_since(old self) }

// The same node at a later time, which has given no go-ahead for a run whose verdict it had.
pub spec fn Node.continues(self, earlier: Node) -> Bool {
  @commands.continues(earlier.commands)
    and @verdicts.continues(earlier.verdicts)
    and @trial.continues(earlier.trial)
    and earlier.docket.tried.is_prefix_of(@docket.tried)
    and earlier.go_aheads.answered.is_prefix_of(@go_aheads.answered)
    and every inquiry in @go_aheads.answered {
      earlier.go_aheads.answered.has(inquiry) or inquiry.position >= earlier.verdicts.decisions.size
    }
}

// It has taken up every entry that it can, and settled every run whose verdict it knows.
pub spec fn Node.is_up_to_date(self) -> Bool {
  if @docket.on_trial is none {
    @docket.taken == @commands.decisions.size
  } else {
    @trial.position == @verdicts.decisions.size
  }
}

// The command on trial has a crash that was planted for this node.
pub spec fn Node.is_trying_a_killer(self) -> Bool {
  @docket.on_trial is some(command) and any step in command.steps { meaning.kills(step, @trial.me) }
}

pub spec fn Node.has_heard(self, payload: Payload) -> Bool {
  match payload {
    :commands(message) => @commands.heard.has(message)
    :verdicts(message) => @verdicts.heard.has(message)
    :inquiry(inquiry) => @go_aheads.answered.has(inquiry)
    :go_ahead(go_ahead) => @go_aheads.heard.has(go_ahead)
    :testimony(testimony) => @trial.heard.has(testimony)
  }
}

// It's this node's own word, or one that it's passing on.
pub spec fn Node.may_send(self, payload: Payload) -> Bool {
  match payload {
    :commands(message) => @commands.knows(message)
    :verdicts(message) => @verdicts.knows(message)
    :inquiry(inquiry) => inquiry.asker == @trial.me and inquiry.position < @docket.tried.size
    :go_ahead(go_ahead) =>
      go_ahead.author == @trial.me and @go_aheads.answered.has(go_ahead.inquiry)
    :testimony(testimony) =>
      testimony.witness == @trial.me and @trial.has_given_up_at(testimony.position)
  }
}

pub spec fn Node.has_heard_nothing_since(self, earlier: Node) -> Bool {
  identical(@commands.heard, earlier.commands.heard)
    and identical(@verdicts.heard, earlier.verdicts.heard)
    and identical(@trial.heard, earlier.trial.heard)
    and identical(@go_aheads.heard, earlier.go_aheads.heard)
    and identical(@go_aheads.answered, earlier.go_aheads.answered)
}

pub fn Node.new(me: NodeId, node_count: Size, limit: AttemptLimit) -> Node {
  Node {
    commands: Log<Entry>(me, node_count),
    verdicts: Log<Verdict>(me, node_count),
    go_aheads: GoAheads(me, node_count),
    trial: Trial(me, node_count, limit),
  }
}

pub fn Node.has_committed(self, id: CommandId) -> Bool { @committed.has(id) }

// Comes back from a crash or a power cut, with only what's on disk.
pub fn Node.restart(edit self) {
  claim @trial.has_restarted_from(old @trial)

  // So no rule holds only because something in memory outlived the node.
  claim @commands.has_nothing_in_memory(), @verdicts.has_nothing_in_memory()
  claim @go_aheads.has_nothing_in_memory(), @trial.has_nothing_in_memory()

  @commands.restart()
  @verdicts.restart()
  @go_aheads.restart()
  @trial.restart()
}

// A client asks for an entry to be committed, and asks again, of any node, until it is. That can't
// commit it twice, because a node knows every slot before the one that it proposes for. A request
// is dropped while a campaign is under way.
pub fn Node.on_request(edit self, entry: Entry) -> Send? {
  claim if result is some(send) { @may_send(send.payload) }

  if @has_committed(entry.id()) or @commands.is_busy() { return none }
  about_commands(@commands.propose(entry))
}

pub fn Node.on_payload(edit self, payload: Payload) -> Send? {
  claim if result is some(send) { @may_send(send.payload) }
  claim every other: Payload {
    if @has_heard(other) { other == payload or (old self).has_heard(other) }
  }

  var reply: Send? = none
  match payload {
    :commands(message) => {
      if @commands.receive(message) is some(outgoing) { reply = about_commands(outgoing) }
      if @commands.decisions.last() is some(decision) { @committed.add(decision.value.id()) }
    }
    :verdicts(message) => {
      if @verdicts.receive(message) is some(outgoing) { reply = about_verdicts(outgoing) }
    }
    // If this node has the verdict, the asker gets it by asking for news.
    :inquiry(inquiry) => if inquiry.position >= @verdicts.decisions.size {
      reply = Send { to: :sender, payload: :go_ahead(@go_aheads.give(inquiry)) }
    }
    :go_ahead(go_ahead) => @go_aheads.hear(go_ahead)
    :testimony(testimony) => @trial.hear_testimony(testimony)
  }

  // A node that was behind may have all of a retry's verdicts before it has the retry.
  while @move_on() {}
  reply
}

// Spends a moment on the command that's on trial, and fails with a Crash if that kills the node.
pub fn Node.work(edit self) -> Send? {
  claim if succeeds and result is some(send) { @may_send(send.payload) }
  claim if fails { (old self).is_trying_a_killer() }

  // An attempt is always at the command that's on trial.
  claim before Trial.work(trial, command, _) {
    trial.position == old @trial.position and old @docket.on_trial == command
  }

  if @needs_go_aheads() { return @ask_once() }
  command = try @docket.on_trial
  has_finished = @trial.work(command, @tracker)
  if has_finished { @propose_if_my_turn() } else { none }
}

// Repeats whatever may have been lost. It should fire at uneven intervals, each long enough for a
// campaign to finish if nothing is lost.
pub fn Node.on_timer(edit self) -> List<Send> {
  claim every send in result { @may_send(send.payload) }

  var sends: List<Send> = [
    about_commands(@commands.ask_for_news()),
    about_verdicts(@verdicts.ask_for_news()),
  ]

  if @needs_go_aheads() { sends.push(@ask_for_go_aheads()) }
  if @trial.testimony() is some(testimony) {
    sends.push(Send { to: :everyone, payload: :testimony(testimony) })
  }

  if @commands.on_timer(none) is some(outgoing) { sends.push(about_commands(outgoing)) }
  verdict = @verdict_to_propose()
  if @verdicts.on_timer(verdict) is some(outgoing) { sends.push(about_verdicts(outgoing)) }
  sends
}

// A node that has begun on a run carries on after a restart without asking again. If the command
// crashes them all, the others are seldom up to answer.
fn Node.needs_go_aheads(self) -> Bool {
  @docket.on_trial is not none and not @go_aheads.has_majority() and not @trial.has_begun()
}

fn Node.ask_for_go_aheads(self) -> Send {
  Send { to: :everyone, payload: :inquiry(@go_aheads.inquiry) }
}

// Asking again is left to the timer.
fn Node.ask_once(edit self) -> Send? {
  if @go_aheads.start_asking() { @ask_for_go_aheads() } else { none }
}

// The nodes finish an attempt at about the same time, and rival campaigns undo each other's work.
// So one proposes at once, and the others leave it to their timers. The turn goes to the node that
// announced the entry, since each can read that from its own log, and that node could reach a
// majority a moment ago. It only affects speed if that node is down, or if two announced the entry.
fn Node.propose_if_my_turn(edit self) -> Send? {
  is_my_turn = @commands.decisions.get(@docket.finished())?.announcer == @trial.me
  if not is_my_turn { return none }
  about_verdicts(@verdicts.propose(try @verdict_to_propose()))
}

fn Node.verdict_to_propose(self) -> Verdict? {
  // If the log is further on, the verdict is in and only the command is still to arrive.
  if @verdicts.decisions.size == @trial.position { @trial.verdict() } else { none }
}

// Settles the command on trial, or takes up the next entry if there's none. Returns false if it has
// to wait for a log.
fn Node.move_on(edit self) -> Bool {
  claim result or @is_up_to_date()

  if @docket.on_trial is none {
    entry = @commands.decisions.get(@docket.taken) else return false
    @docket.take_up(entry.value, @tracker)
  } else {
    verdict = @verdicts.decisions.get(@trial.position) else return false
    @docket.settle(verdict.value, edit @tracker)
    @go_aheads.move_on()
    @trial.move_on()
  }

  true
}

fn about_commands(take outgoing: Outgoing<Entry>) -> Send {
  Send { to: outgoing.to, payload: :commands(outgoing.message) }
}

fn about_verdicts(take outgoing: Outgoing<Verdict>) -> Send {
  Send { to: outgoing.to, payload: :verdicts(outgoing.message) }
}
