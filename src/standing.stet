// Where a plan stands now. That's worked out from the stored data each time, and is never saved.
import ./margin_report { Comparison }
import ./plan { Plan }
import ./progress
import ./state { Proposal, State }
import ./steps { Breach, all_pass }
import ./stored_field { current_readings_among }
import ./study { Settings, overlaid }
import ./terms

pub type PlanStatus =
  | ready
  | accepted
  // It was accepted, but by the latest readings, a step that remains would fail the check.
  | unsafe
  // It isn't unsafe, but the latest readings fail the check, and aren't all as it found them.
  | field_failing
  | superseded  // It was accepted, but the book has moved on, so its order mustn't be followed.
  | book_changed
  | change_withdrawn
  | field_changed

// A breach is what makes a plan unsafe, and slips are what make it field_failing.
pub type Warning = breach(Breach) | slips(List<Comparison>)

pub data Standing { status: PlanStatus, warning: Warning? = none }

// A plan is ready to be accepted only while all that it was worked out from still stands.
pub fn standing_of(state: State, substation: Str, id: Str, proposal: Proposal) -> Standing {
  spec next_revision = state.revisions.row((substation, proposal.base_revision + 1))
  spec is_superseded = state.revisions.row((substation, proposal.base_revision + 2)) is not none
  spec has_open_changes = terms.are_open(state, substation, proposal.changes)
  spec has_same_start = terms.is_in_field(state, substation, proposal.plan.start)
  spec readings = current_readings_among(state, substation, proposal.plan.start)
  spec is_safe_now = all_pass(
    proposal.plan.target.study,
    overlaid(proposal.plan.start, readings),
    progress.remaining_steps(proposal.plan, readings),
  )
  claim match result.status {
    :ready => next_revision is none and has_open_changes and has_same_start
    :accepted => next_revision?.plan == id and not is_superseded and is_safe_now
    :field_failing => next_revision?.plan == id
      and not is_superseded
      and is_safe_now
      and progress.has_slipped(proposal.plan, readings)
    :unsafe => next_revision?.plan == id and not is_superseded and not is_safe_now
    :superseded => next_revision?.plan == id and is_superseded
    :book_changed => next_revision is some(other) and other.plan != id
    :change_withdrawn => next_revision is none and not has_open_changes
    :field_changed => next_revision is none and not has_same_start
  }

  claim match result.warning {
    some(:breach(breach)) => result.status is :unsafe
      and identical(progress.breach_of(proposal.plan, readings), some(breach))
    some(:slips(slips)) =>
      result.status is :field_failing and slips == progress.slips_in(proposal.plan, readings)
    none => result.status is not :unsafe | :field_failing
  }

  // The harm to a technician: being told that all is well, after a slip has lost a margin.
  claim if result.status is :accepted { not progress.has_slipped(proposal.plan, readings) }

  if not state.revisions.has((substation, proposal.base_revision)) {
    panic("no revision is removed")
  }

  next = proposal.base_revision + 1
  if state.revisions.get((substation, next)) is some(revision) {
    if revision.plan != id { return Standing { status: :book_changed } }
    if state.revisions.has((substation, next + 1)) { return Standing { status: :superseded } }
    return while_installing(
      proposal.plan,
      current_readings_among(state, substation, proposal.plan.start),
    )
  }

  if not are_open(state, substation, proposal.changes) {
    return Standing { status: :change_withdrawn }
  }

  if not is_installed(state, substation, proposal.plan.start) {
    return Standing { status: :field_changed }
  }

  Standing { status: :ready }
}

fn while_installing(plan: Plan, readings: Settings) -> Standing {
  if progress.breach_of(plan, readings) is some(breach) {
    return Standing { status: :unsafe, warning: :breach(breach) }
  }

  slips = progress.slips_in(plan, readings)
  if slips.is_empty() { return Standing { status: :accepted } }
  Standing { status: :field_failing, warning: :slips(slips) }
}

fn are_open(state: State, substation: Str, changes: [Text]) -> Bool {
  changes.all(id => state.changes.get((substation, id))?.status is some(:open))
}

fn is_installed(state: State, substation: Str, settings: Settings) -> Bool {
  settings.all((name, setting) => state.field.get((substation, name))?.installed == setting)
}
