// What a command means, given the outcomes before it. Only claims use this. It shares nothing but
// types with the code that it judges, and has none of that code's indexes or scratch copies.
import ./command { Casualty, CommandId, Need, Reason, Step }
import ./tracker { Outcome }

pub spec fn outcome_in(history: [Outcome], id: CommandId) -> Outcome? {
  last = history.last() else return none
  if last.command.id == id { last } else { outcome_in(history[..history.size - 1], id) }
}

// A command is lost if it was quarantined, or rejected for depending on one that was lost.
pub spec fn as_loss(outcome: Outcome) -> Casualty? {
  id = outcome.command.id
  if outcome.verdict is :quarantine(_) { return Casualty { id, quarantined: id } }
  :reject(:depends_on(cause, _)) = outcome.verdict else return none
  Casualty { id, quarantined: cause.quarantined }
}

pub spec fn loss_of(history: [Outcome], id: CommandId) -> Casualty? {
  as_loss(try outcome_in(history, id))
}

pub spec fn was_applied(history: [Outcome], id: CommandId) -> Bool {
  outcome_in(history, id) is some(outcome) and outcome.verdict is :apply(_)
}

// Why a command can't come after these: the first that was lost, or else the first that wasn't
// applied.
pub spec fn objection_to_order(history: [Outcome], after: [CommandId]) -> Reason? {
  if after.first_where(id => loss_of(history, id) is not none) is some(id) {
    return :depends_on(try loss_of(history, id), none)
  }

  :not_applied(try after.first_where(id => not was_applied(history, id)))
}

pub spec fn would_supply(steps: [Step], need: Need) -> Bool {
  any step in steps {
    match need {
      :job(name) => step is :add(job) and job == name
      :owner(name) => step is :assign(job, _) and job == name
    }
  }
}

// The latest lost command that would have met the need.
pub spec fn lost_supplier(history: [Outcome], need: Need) -> Casualty? {
  last = history.last() else return none
  if as_loss(last) is some(loss) and would_supply(last.command.steps, need) { return loss }
  lost_supplier(history[..history.size - 1], need)
}

pub spec fn reason_for_lack(history: [Outcome], need: Need) -> Reason {
  if lost_supplier(history, need) is some(loss) { :depends_on(loss, need) } else { :missing(need) }
}
