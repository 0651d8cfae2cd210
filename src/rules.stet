// What `State.rules` asks of each row that's saved. The routes don't call any of this, and it calls
// none of their helpers, so one slip can't change both a rule and the code that it judges.
import ./state { Proposal, Revision, State }

// With a plan, a revision has to be just what the senior engineer was shown. Without one, it can't
// alter any relay's setting.
pub fn may_add_revision(before: State, substation: Str, number: Int, revision: Revision) -> Bool {
  if number == 1 and revision.plan is none { return true }
  previous = before.revisions.get((substation, number - 1)) else return false
  settings = revision.book.settings
  id = revision.plan else return previous.book.settings.all(
    (name, setting) => not settings.has(name) or settings.get(name) == setting
  )

  proposal = before.proposals.get((substation, id)) else return false
  proposal.base_revision == number - 1
    and revision.book.study == proposal.plan.target.study
    and settings == proposal.plan.target.settings
    and has_open_changes(before, substation, proposal)
    and starts_from_field(before, substation, proposal)
}

fn has_open_changes(state: State, substation: Str, proposal: Proposal) -> Bool {
  proposal.changes.all(id => {
    state.changes.get((substation, id)) is some(change) and change.status is :open
  })
}

fn starts_from_field(state: State, substation: Str, proposal: Proposal) -> Bool {
  every name, setting in proposal.plan.start {
    state.field.get((substation, name)) is some(record) and record.installed == setting
  }
}
