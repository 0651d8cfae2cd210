// The revision that a threshold or table in the book dates from. An edit's author has seen the
// book's value only if it's no newer than their base revision, however alike the two look.
import ./merge { Slot, edits_part, is_made }
import ./state { Change, Proposal, Revision, State }

// One substation's revisions, and the changes that they accepted.
pub data History { state: read State, substation: Str }

spec fn revision_at(history: History, number: Int) -> Revision? {
  if number < 1 or number > Int.max_value() { return none }
  history.state.revisions.row((history.substation, number))
}

// The revision before this one had the relay, with the same value for this part.
spec fn is_unaltered(history: History, number: Int, slot: Slot) -> Bool {
  revision_at(history, number - 1)?.book.settings.get(slot.relay) is some(was)
    and revision_at(history, number)?.book.settings.get(slot.relay) is some(now)
    and match slot.part {
      :pickup_amps => was.pickup_amps == now.pickup_amps
      :delays => was.delays == now.delays
    }
}

// The change with this id, if the revision accepted it and it edits this part.
spec fn editor(history: History, number: Int, slot: Slot, id: Text) -> Change? {
  History { state, substation } = history
  plan = revision_at(history, number)?.plan else return none
  proposal = state.proposals.row((substation, plan)) else return none
  if not proposal.changes.has(id) { return none }
  change = state.changes.row((substation, id)) else return none
  if edits_part(change.edits, slot.relay, slot.part) { change } else { none }
}

// This part's value in revision `number` dates from revision `seen` or earlier. One that undos
// alone put back is as old as it was just before their originals were accepted.
pub spec fn is_no_newer(history: History, number: Int, slot: Slot, seen: Int) -> Bool {
  decreases max(number - seen, 0)

  if number <= seen { return true }
  if is_unaltered(history, number, slot) { return is_no_newer(history, number - 1, slot, seen) }

  (any id: Text { editor(history, number, slot, id) is not none }) and every id: Text {
    if editor(history, number, slot, id) is some(change) {
      change.undoes is not none
        and change.base_revision <= number
        and is_no_newer(history, change.base_revision - 1, slot, seen)
    }
  }
}

// Whatever one of the plan's edits replaces dates from no later than its change's base revision.
pub spec fn replaces_only_seen(history: History, proposal: Proposal) -> Bool {
  opaque
  History { state, substation } = history
  number = proposal.base_revision
  state.revisions.row((substation, number)) is some(base) and every id in proposal.changes {
    state.changes.row((substation, id)) is some(change) and every one in change.edits {
      is_made(base.book.settings, one)
        or is_no_newer(history, number, one.slot(), change.base_revision)
    }
  }
}

// The harm to an engineer: losing an edit, which nobody has undone, to someone who hadn't seen it.
// Here an ordinary change altered the part in revision `edited`, and no undo of that part has since
// gone back so far. Then it's too new for any change to an earlier revision.
pub proof fn standing_edit_is_newer(
  history: History,
  slot: Slot,
  seen: Int,
  edited: Int,
  latest: Int,
) {
  require seen < edited <= latest and not is_unaltered(history, edited, slot)
  require any id: Text {
    editor(history, edited, slot, id) is some(change) and change.undoes is none
  }

  require every later in edited + 1..=latest {
    every id: Text {
      if editor(history, later, slot, id) is some(change) {
        change.undoes is none or change.base_revision > edited
      }
    }
  }

  decreases latest - edited
  claim every number in edited..=latest { not is_no_newer(history, number, slot, seen) }

  if latest > edited {
    standing_edit_is_newer(history, slot, seen, edited, latest - 1)
  }
}
