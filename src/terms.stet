// The terms that claims about the stored data are written in. None of this is run.
import ./merge { Edit, is_informed, is_made }
import ./state { Proposal, State }
import ./study { Settings }

pub spec fn edits_of(state: State, substation: Str, id: Text) -> [Edit] {
  if state.changes.row((substation, id)) is some(change) { change.edits } else { [] }
}

pub spec fn are_open(state: State, substation: Str, ids: [Text]) -> Bool {
  every id in ids { state.changes.row((substation, id))?.status is some(:open) }
}

pub spec fn is_in_field(state: State, substation: Str, settings: Settings) -> Bool {
  every name, setting in settings { state.field.row((substation, name))?.installed == setting }
}

// All of these changes' edits are made, and none replaced a value that its author hadn't seen.
pub spec fn loses_no_edit(
  state: State,
  substation: Str,
  ids: [Text],
  base: Settings,
  target: Settings,
) -> Bool {
  every id in ids {
    every one in edits_of(state, substation, id) { is_made(target, one) and is_informed(base, one) }
  }
}

// No relay is added or removed, and no part of a setting differs unless one of these edits it.
pub spec fn adds_no_edit(
  state: State,
  substation: Str,
  ids: [Text],
  base: Settings,
  target: Settings,
) -> Bool {
  (every name, _ in base { target.has(name) }) and every name, now in target {
    base.get(name) is some(was)
      and (now.pickup_amps == was.pickup_amps or any id in ids {
        any one in edits_of(state, substation, id) {
          one.relay == name and one.to is :pickup_amps(_)
        }
      })
      and (now.delays == was.delays or any id in ids {
        any one in edits_of(state, substation, id) { one.relay == name and one.to is :delays(_) }
      })
  }
}

// The plan's target is its base revision, study and all, with just its changes made.
pub spec fn is_merge(state: State, substation: Str, proposal: Proposal) -> Bool {
  opaque
  target = proposal.plan.target
  state.revisions.row((substation, proposal.base_revision)) is some(base)
    and target.study == base.book.study
    and loses_no_edit(state, substation, proposal.changes, base.book.settings, target.settings)
    and adds_no_edit(state, substation, proposal.changes, base.book.settings, target.settings)
}
