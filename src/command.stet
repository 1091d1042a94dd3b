// What users ask the job tracker to do, and what the nodes decide about it.

// Nodes are numbered from 0 in the code, and from 1 wherever a user sees them.
pub type NodeId = Size

// A command's id is its line in the script, so ids are in script order and never shared.
pub type CommandId = Int

pub type Hours = Int where it >= 1

pub type Update =
  | add(job: Text)
  | assign(job: Text, owner: Text)
  | log(job: Text, hours: Hours)
  | finish(job: Text)

pub type Step =
  | must(Update)                  // If it's refused, so is the whole command.
  | maybe(Update)                 // The command can do without it.
  | crash(only_on: List<NodeId>)  // A planted bug. An empty list means every node.

pub fn Step.update(self) -> read Update? {
  match self {
    :must(update) | :maybe(update) => update
    :crash(_) => none
  }
}

// A command's steps take effect together or not at all.
pub data Command {
  id: CommandId,
  after: List<CommandId> = [],  // These must have been applied first.
  steps: List<Step>,
}

// Asks for a quarantined command to be run again, and then those that were waiting for it.
pub data Retry { id: CommandId, target: CommandId, is_fixed: Bool = false }

// What a client commits to the log.
pub type Entry = command(Command) | retry(Retry)

pub fn Entry.id(self) -> CommandId {
  match self {
    :command(command) => command.id
    :retry(retry) => retry.id
  }
}

pub data Job { name: Text, owner: Text? = none, hours: Int = 0, is_finished: Bool = false }

// Something that a step has to wait for, if a lost command would have supplied it.
pub type Need =
  | job(Text)
  | owner(job: Text)
  | work(job: Text)  // any `log` or `assign`. "Lost work" always means this need.

// A command that didn't happen because of a quarantine. It's either the quarantined command itself
// or one that's waiting for it.
pub data LostCommand { id: CommandId, quarantined: CommandId }

pub type Reason =
  // With no need, the dependency was declared by `after`.
  | depends_on(LostCommand, need: Need?)
  | not_applied(CommandId)  // It comes `after` one that wasn't applied for some other reason.
  | no_such_job(Text)
  | no_owner(job: Text)
  | already_exists(job: Text)
  | already_finished(job: Text)
  | too_many_hours(job: Text)

pub type Verdict =
  // This holds every job that the command changed, so that a replica never has to run the command
  // against its real records, and the reason for each step that it skipped, in order.
  | apply(changes: List<Job>, skipped: List<Reason>)
  | reject(Reason)
  // The witnesses are the nodes that gave up on the command.
  | quarantine(witnesses: List<NodeId>)
