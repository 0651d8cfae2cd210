// The revision that a threshold or table in the book dates from. An edit's author has seen the
// book's value only if it's no newer than their base revision, however alike the two look.
import ./merge { Edit, Slot, edits_slot, is_made }
import ./state { Change, Proposal, Revision, State }
import ./study { Settings }

// One substation's revisions, and the changes that they accepted.
pub data History { state: read State, substation: Str }

// Returns the edits whose part of revision `latest` dates from after their change's base revision.
pub fn History.outdated_edits(self, latest: Int, changes: Map<Text, Change>) -> Set<Edit> {
  claim every one: Edit {
    result.has(one) == any _, change in changes {
      change.edits.has(one) and not is_no_newer(self, latest, one.slot(), change.base_revision)
    }
  }

  var first = latest, slots = Set<Slot>()
  for _, change in changes {
    first = min(first, change.base_revision)
    slots.add_all(slots_of(change.edits))
  }

  prove every _, change in changes {
    first <= change.base_revision and every one in change.edits { slots.has(one.slot()) }
  }

  timelines = @timelines(slots, first, latest)
  prove every slot in slots {
    is_date(self, latest, slot, first, timelines[slot][latest - first])
  }

  var outdated = Set<Edit>()
  for _, change in changes {
    invariant every one: Edit {
      outdated.has(one) == any id, done in changes {
        not _rest.has(id)
          and done.edits.has(one)
          and not is_no_newer(self, latest, one.slot(), done.base_revision)
      }
    }

    found = change.edits.filter(one => timelines[one.slot()][latest - first] > change.base_revision)
    prove every one: Edit {
      found.has(one)
        == (change.edits.has(one)
          and not is_no_newer(self, latest, one.slot(), change.base_revision))
    }

    outdated.extend(found)
  }

  outdated
}

fn slots_of(edits: [Edit]) -> Set<Slot> {
  claim every slot: Slot { result.has(slot) == edits_slot(edits, slot) }
  claim every one in edits { result.has(one.slot()) }

  Set.of(edits.map(one => one.slot()))
}

// A part's date in each revision from some `first` on. Any earlier date is given as `first`, so
// that a batch of recent changes needs only recent history.
type Timeline = List<Int>

fn History.timelines(self, slots: Set<Slot>, first: Int, latest: Int) -> Map<Slot, Timeline> {
  require 1 <= first <= latest
  claim every slot in slots {
    result.get(slot) is some(dates) and is_timeline(self, slot, first, latest, dates)
  }

  var timelines = Map<Slot, Timeline>()
  for slot in slots {
    invariant every other in slots {
      _rest.has(other)
        or (timelines.get(other) is some(dates) and is_timeline(self, other, first, first, dates))
    }

    timelines[slot] = [first]
  }

  for previous in first..latest {
    invariant every slot in slots {
      timelines.get(slot) is some(dates) and is_timeline(self, slot, first, previous, dates)
    }

    number = previous + 1
    (altered, accepted) = (@altered_in(number, slots), @changes_accepted_in(number))
    for slot in slots {
      invariant every other in slots {
        timelines.get(other) is some(dates)
          and is_timeline(
            self,
            other,
            first,
            if _rest.has(other) { previous } else { number },
            dates,
          )
      }

      edit dates = timelines[slot]
      date = if altered.has(slot) {
        date_put_back(accepted, slot, first, dates) else number
      } else {
        dates[previous - first]
      }

      proof next_date(self, slot, first, number, accepted, dates)
      prove is_date(self, number, slot, first, date)
      dates.push(date)
      prove is_timeline(self, slot, first, number, dates)
    }
  }

  timelines
}

// Returns those of `slots` that the revision altered, or whose relay it or the one before it lacks.
fn History.altered_in(self, number: Int, slots: Set<Slot>) -> Set<Slot> {
  require number > 1
  claim every slot in slots { result.has(slot) == not is_unaltered(self, number, slot) }

  @state.revisions.read((@substation, number - 1), was => {
    @state.revisions.read((@substation, number), now => {
      slots.filter(slot => not is_same(was.book.settings, now.book.settings, slot))
    }) else panic("no number is skipped")
  }) else panic("no number is skipped")
}

fn is_same(before: Settings, after: Settings, slot: Slot) -> Bool {
  was = before.get(slot.relay) else return false
  now = after.get(slot.relay) else return false
  if slot.part is :delays { was.delays == now.delays } else { was.pickup_amps == now.pickup_amps }
}

// What an accepted change edited, and for an undo, the revision that accepted its original.
data Accepted { slots: Set<Slot>, undoes_revision: Int? }

fn History.changes_accepted_in(self, number: Int) -> Map<Text, Accepted> {
  require number >= 1
  claim are_accepted_in(self, number, result)

  var accepted = Map<Text, Accepted>()
  plan = @state.revisions.read((@substation, number), revision => revision.plan)
    else panic("no number is skipped")
  ids = @state.proposals.read(
    (@substation, plan else return accepted),
    proposal => proposal.changes,
  ) else panic("no plan is removed")
  for at, id in ids {
    invariant every other: Text { accepted.has(other) == ids[..at].has(other) }
    invariant every other, found in accepted {
      @state.changes.row((@substation, other)) is some(change)
        and found.undoes_revision == change.undoes.map(_ => change.base_revision)
        and every slot: Slot { found.slots.has(slot) == edits_slot(change.edits, slot) }
    }

    accepted[id] = @state.changes.read((@substation, id), change => Accepted {
      slots: slots_of(change.edits),
      undoes_revision: change.undoes.map(_ => change.base_revision),
    }) else panic("no change is removed")
  }

  accepted
}

// Returns the date that the part had before, or none unless undos alone edited it. If they bring
// back values of different dates, it's the latest.
fn date_put_back(accepted: Map<Text, Accepted>, slot: Slot, first: Int, dates: [Int]) -> Int? {
  claim every seen: Int {
    if seen >= first {
      (result is some(date) and date <= seen) == goes_back_to(accepted, slot, first, dates, seen)
    }
  }

  claim if result is some(date) { date == first or dates.has(date) }

  var found: Int? = none
  for _, change in accepted {
    if not change.slots.has(slot) { continue }
    undone = try change.undoes_revision
    date = if undone <= first { first } else { dates[undone - 1 - first] }
    found = max(date, found else date)
  }

  found
}

// The definitions below are for claims, and call none of the code above.

spec fn is_date(history: History, number: Int, slot: Slot, first: Int, date: Int) -> Bool {
  date <= number and every seen: Int {
    if seen >= first { is_no_newer(history, number, slot, seen) == (date <= seen) }
  }
}

spec fn is_timeline(history: History, slot: Slot, first: Int, last: Int, dates: [Int]) -> Bool {
  opaque
  dates.size == last - first + 1
    and every at, date in dates { is_date(history, first + at, slot, first, date) }
}

spec fn are_accepted_in(history: History, number: Int, accepted: Map<Text, Accepted>) -> Bool {
  every id: Text {
    every slot: Slot {
      match editor(history, number, slot, id) {
        some(change) => accepted.get(id) is some(found)
          and found.slots.has(slot)
          and found.undoes_revision == change.undoes.map(_ => change.base_revision)
        none => not (accepted.get(id) is some(found) and found.slots.has(slot))
      }
    }
  }
}

// Undos alone edit the part, and each brings back a value that dates from `seen` or earlier.
spec fn goes_back_to(
  accepted: Map<Text, Accepted>,
  slot: Slot,
  first: Int,
  dates: [Int],
  seen: Int,
) -> Bool {
  (any _, change in accepted { change.slots.has(slot) }) and every _, change in accepted {
    if change.slots.has(slot) {
      change.undoes_revision is some(undone)
        and (undone <= first or (dates.get(undone - 1 - first) is some(date) and date <= seen))
    }
  }
}

// `is_no_newer` for one revision, in terms of the dates in those before it.
proof fn next_date(
  history: History,
  slot: Slot,
  first: Int,
  number: Int,
  accepted: Map<Text, Accepted>,
  dates: [Int],
) {
  require first < number and is_timeline(history, slot, first, number - 1, dates)
  require are_accepted_in(history, number, accepted)
  claim every date in dates { date < number }
  claim every seen in first..number {
    is_no_newer(history, number, slot, seen)
      == if is_unaltered(history, number, slot) {
        dates[number - 1 - first] <= seen
      } else {
        goes_back_to(accepted, slot, first, dates, seen)
      }
  }
}

spec fn revision_at(history: History, number: Int) -> Revision? {
  if number < 1 or number > Int.max_value() { return none }
  history.state.revisions.row((history.substation, number))
}

// The revision before this one had the relay, with the same value for this part.
spec fn is_unaltered(history: History, number: Int, slot: Slot) -> Bool {
  revision_at(history, number - 1)?.book.settings.get(slot.relay) is some(was)
    and revision_at(history, number)?.book.settings.get(slot.relay) is some(now)
    and match slot.part {
      :pickup_amps => was.pickup_amps == now.pickup_amps
      :delays => was.delays == now.delays
    }
}

// The change with this id, if the revision accepted it and it edits this part.
spec fn editor(history: History, number: Int, slot: Slot, id: Text) -> Change? {
  History { state, substation } = history
  plan = revision_at(history, number)?.plan else return none
  proposal = state.proposals.row((substation, plan)) else return none
  if not proposal.changes.has(id) { return none }
  change = state.changes.row((substation, id)) else return none
  if edits_slot(change.edits, slot) { change } else { none }
}

// This part's value in revision `number` dates from revision `seen` or earlier. One that undos
// alone put back is as old as it was just before their originals were accepted.
pub spec fn is_no_newer(history: History, number: Int, slot: Slot, seen: Int) -> Bool {
  decreases max(number - seen, 0)

  if number <= seen { return true }
  if is_unaltered(history, number, slot) { return is_no_newer(history, number - 1, slot, seen) }

  (any id: Text { editor(history, number, slot, id) is not none }) and every id: Text {
    if editor(history, number, slot, id) is some(change) {
      change.undoes is not none
        and change.base_revision <= number
        and is_no_newer(history, change.base_revision - 1, slot, seen)
    }
  }
}

// Whatever one of the plan's edits replaces dates from no later than its change's base revision.
pub spec fn replaces_only_seen(history: History, proposal: Proposal) -> Bool {
  opaque
  History { state, substation } = history
  number = proposal.base_revision
  state.revisions.row((substation, number)) is some(base) and every id in proposal.changes {
    state.changes.row((substation, id)) is some(change) and every one in change.edits {
      is_made(base.book.settings, one)
        or is_no_newer(history, number, one.slot(), change.base_revision)
    }
  }
}

// The harm to an engineer: losing an edit, which nobody has undone, to someone who hadn't seen it.
// Here an ordinary change altered the part in revision `edited`, and no undo of that part has since
// gone back so far. Then it's too new for any change to an earlier revision, so by
// `replaces_only_seen`, no such change or undo replaces it. That holds even if it set the very
// value that an undo expects, which `changes.undo_replaces_only_equal_values` doesn't cover.
pub proof fn standing_edit_is_newer(
  history: History,
  slot: Slot,
  seen: Int,
  edited: Int,
  latest: Int,
) {
  require seen < edited <= latest and not is_unaltered(history, edited, slot)
  require any id: Text {
    editor(history, edited, slot, id) is some(change) and change.undoes is none
  }

  require every later in edited + 1..=latest {
    every id: Text {
      if editor(history, later, slot, id) is some(change) {
        change.undoes is none or change.base_revision > edited
      }
    }
  }

  decreases latest - edited
  claim every number in edited..=latest { not is_no_newer(history, number, slot, seen) }

  if latest > edited {
    standing_edit_is_newer(history, slot, seen, edited, latest - 1)
  }
}
