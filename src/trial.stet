// One node's attempts at the command that's on trial, and the verdict that it would propose.
//
// A node that dies can't write down why. So it notes on disk that an attempt is running before it
// starts, and counts a failure if it finds that note when it restarts. A power cut during an
// attempt looks just like a crash.
import ./command { Command, NodeId, Verdict }
import ./meaning
import ./paxos { is_majority }
import ./scratch { Scratch }
import ./tracker { Outcome, Tracker }

// How many attempts at a command must fail before a node gives up. One is never enough, and the
// simulation keeps a record of each.
pub type AttemptLimit = Int where 2 <= it <= 1000

// A node's word that it has given up on the run whose verdict goes at this position.
pub data Testimony { witness: NodeId, position: Size }

// What a node forgets when it restarts or moves on.
data Memory { scratch: Scratch = Scratch(), witnesses: List<NodeId> = [] }

pub type Trial {
  pub readonly me: NodeId,
  pub readonly node_count: Size,
  pub readonly limit: AttemptLimit,

  // On disk.
  pub readonly position: Size = 0,
  failures: Map<Size, Size> = Map(),  // by position
  pub readonly is_running: Bool = false,
  finding: Verdict? = none,  // the result of an attempt that ran to its end

  memory: Memory = Memory {},

  // All the testimony that ever reached this node, for proofs.
  pub readonly heard: ProofOnly<List<Testimony>> = proof_only([]),
}
  claim @finding is not some(:quarantine(_))
  claim @memory.witnesses.all_distinct(node => node)
  claim every witness in @memory.witnesses {
    @heard.has(Testimony { witness, position: @position })
  }
  claim every method { @continues(old self) }
  claim every method except [hear_testimony] { identical(@heard, old @heard) }
  claim every position: Size { position <= @position or @failures_at(position) == 0 }

  // An attempt always starts on a blank scratch copy.
  claim @is_running or @finding is not none or @memory.scratch.is_blank()

  // Nothing that was made for one command is carried over to the next.
  claim every method {
    @position == old @position or (@finding is none and @memory.scratch.is_blank())
  }

  // An attempt that reached its end is over. A node that has given up makes no more of them, so a
  // run costs it at most `limit` deaths, and it never testifies against one that it got
  // through.
  claim not (@is_running and @finding is not none)
  claim @is_idle() or not @has_given_up_at(@position)
  claim every position: Size { @failures_at(position) <= @limit }

  // Only a restart counts a failure, and only `work` starts an attempt.
  claim every method except [restart] { identical(@failures, old @failures) }
  claim every method except [work] { @has_started_nothing_since(old self) }

// The same node at a later time, which has forgotten no failure.
pub spec fn Trial.continues(self, earlier: Trial) -> Bool {
  @me == earlier.me
    and @node_count == earlier.node_count
    and @limit == earlier.limit
    and earlier.heard.is_prefix_of(@heard)
    and every position: Size { @failures_at(position) >= earlier.failures_at(position) }
}

// If the verdict is a quarantine, this node has heard a majority testify against that position.
pub spec fn Trial.has_grounds(self, position: Size, verdict: Verdict) -> Bool {
  if verdict is :quarantine(witnesses) {
    witnesses.all_distinct(node => node)
      and 2 * witnesses.size > @node_count
      and every witness in witnesses { @heard.has(Testimony { witness, position }) }
  }
}

// Whatever the attempts have made so far, they made from this command, after this history.
pub spec fn Trial.is_about(self, command: Command, history: [Outcome]) -> Bool {
  @memory.scratch.is_partway(command, history, @me)
    and if @finding is some(verdict) { meaning.is_result_of_run(verdict, command, history, @me) }
}

pub spec fn Trial.is_attempting(self, position: Size) -> Bool {
  @is_running and @position == position
}

pub spec fn Trial.is_idle(self) -> Bool { not @is_running and @finding is none }

pub spec fn Trial.has_nothing_in_memory(self) -> Bool {
  @memory.scratch.is_blank() and @memory.witnesses.size == 0
}

pub spec fn Trial.has_same_failures(self, earlier: Trial) -> Bool {
  every position: Size { @failures_at(position) == earlier.failures_at(position) }
}

pub spec fn Trial.has_started_nothing_since(self, earlier: Trial) -> Bool {
  if @is_running { earlier.is_running and @position == earlier.position }
}

// An attempt that was cut short counts once, against its own command.
pub spec fn Trial.has_restarted_from(self, earlier: Trial) -> Bool {
  not @is_running and every position: Size {
    @failures_at(position)
      == earlier.failures_at(position) + Int(earlier.is_running and position == earlier.position)
  }
}

pub fn Trial.new(me: NodeId, node_count: Size, limit: AttemptLimit) -> Trial {
  claim not result.is_running, every position: Size { result.failures_at(position) == 0 }

  Trial { me, node_count, limit }
}

pub fn Trial.failures_at(self, position: Size) -> Size { @failures.get(position) else 0 }

pub fn Trial.has_given_up_at(self, position: Size) -> Bool { @failures_at(position) >= @limit }

// It has started an attempt at this run, now or before a restart.
pub fn Trial.has_begun(self) -> Bool {
  @is_running or @finding is not none or @failures_at(@position) > 0
}

// Starts an attempt at the command or runs its next step. Returns true if that finished the
// attempt. If it fails with a Crash, the node is dead until it restarts.
pub fn Trial.work(edit self, command: Command, tracker: Tracker) -> Bool {
  claim @position == old @position
  claim if (old self).is_about(command, tracker.outcomes) { @is_about(command, tracker.outcomes) }

  // A node that has given up never risks the command again.
  claim if (old self).has_given_up_at(@position) { succeeds and identical(self, old self) }

  // Whenever the node dies here, the note is already on its disk.
  claim if fails { old @is_running and @is_running }

  if @finding is not none or @has_given_up_at(@position) { return false }
  if not @is_running {
    @is_running = true
    return false
  }

  @finding = @memory.scratch.advance(command, tracker, @me) else return false
  @is_running = false
  true
}

pub fn Trial.restart(edit self) {
  claim @has_restarted_from(old self), identical(@finding, old @finding)

  if @is_running { @failures[@position] = @failures_at(@position) + 1 }
  @is_running = false
  @memory = Memory {}
}

// What this node has to tell the others, and itself.
pub fn Trial.testimony(self) -> Testimony? {
  if @has_given_up_at(@position) { Testimony { witness: @me, position: @position } } else { none }
}

pub fn Trial.hear_testimony(edit self, testimony: Testimony) {
  claim identical(@heard, old @heard + [testimony])

  @heard = proof_only(@heard + [testimony])
  if testimony.position == @position { @memory.witnesses.push_unique(testimony.witness) }
}

// The verdict that this node has grounds to propose. Having seen the command work outweighs any
// testimony against it.
pub fn Trial.verdict(self) -> Verdict? {
  claim if result is some(verdict) { @has_grounds(@position, verdict) }

  if @finding is not none { return @finding }
  if is_majority(@memory.witnesses.size, @node_count) {
    :quarantine(@memory.witnesses)
  } else {
    none
  }
}

// Moves on once a verdict has been agreed, and throws away whatever this node's attempts made. An
// attempt that's still running hasn't failed.
pub fn Trial.move_on(edit self) {
  @position += 1
  @is_running = false
  @finding = none
  @memory = Memory {}
}
