// The terms that claims about the stored data are written in. None of this is run.
import ./dates { History }
import ./field
import ./margin_report { mentions }
import ./merge { Edit, finds_from_or_to, is_made }
import ./plan { is_safe }
import ./setting { Setting }
import ./state { Changes, Proposal, State }
import ./stored_field { current_readings, last_known_readings }
import ./study { Name, Settings }

pub spec fn edits_of(changes: Changes, substation: Str, id: Text) -> [Edit] {
  if changes.row((substation, id)) is some(change) { change.edits } else { [] }
}

pub spec fn are_open(state: State, substation: Str, ids: [Text]) -> Bool {
  every id in ids { state.changes.row((substation, id))?.status is some(:open) }
}

// The revision came from a plan that has this change.
pub spec fn accepts_change(state: State, substation: Str, number: Int, change: Text) -> Bool {
  number >= 1
    and state.revisions.row((substation, number))?.plan is some(id)
    and state.proposals.row((substation, id)) is some(proposal)
    and proposal.changes.has(change)
}

pub spec fn is_in_field(state: State, substation: Str, settings: Settings) -> Bool {
  every name, setting in settings { state.field.row((substation, name))?.installed == setting }
}

// The reading that the last order up to this revision started from, unless the relay was added
// later.
pub spec fn start_of_last_order(
  state: State,
  substation: Str,
  number: Int,
  name: Name,
) -> Setting? {
  if number < 1 { return none }
  revision = state.revisions.row((substation, number)) else return none
  if not revision.book.settings.has(name) { return none }
  id = revision.plan else return start_of_last_order(state, substation, number - 1, name)
  proposal = state.proposals.row((substation, id)) else return none
  proposal.plan.start.get(name)
}

// This is the substation's last revision.
pub spec fn is_latest(state: State, substation: Str, number: Int) -> Bool {
  opaque
  state.revisions.row((substation, number)) is not none and every later: Int {
    if later > number { state.revisions.row((substation, later)) is none }
  }
}

// All of these changes' edits are made, and each found its `from` or its `to` in `base`. That the
// value was one that its author had seen is a matter of dates (`proposes_no_overwrite`).
pub spec fn loses_no_edit(
  changes: Changes,
  substation: Str,
  ids: [Text],
  base: Settings,
  target: Settings,
) -> Bool {
  every id in ids {
    every one in edits_of(changes, substation, id) {
      is_made(target, one) and finds_from_or_to(base, one)
    }
  }
}

// No relay is added or removed, and no part of a setting differs unless one of these edits it.
pub spec fn adds_no_edit(
  changes: Changes,
  substation: Str,
  ids: [Text],
  base: Settings,
  target: Settings,
) -> Bool {
  (every name, _ in base { target.has(name) }) and every name, now in target {
    base.get(name) is some(was)
      and (now.pickup_amps == was.pickup_amps or any id in ids {
        any one in edits_of(changes, substation, id) {
          one.relay == name and one.to is :pickup_amps(_)
        }
      })
      and (now.delays == was.delays or any id in ids {
        any one in edits_of(changes, substation, id) { one.relay == name and one.to is :delays(_) }
      })
  }
}

// The plan's target is its base revision, study and all, with just its changes made.
pub spec fn is_merge(state: State, substation: Str, proposal: Proposal) -> Bool {
  opaque
  target = proposal.plan.target
  state.revisions.row((substation, proposal.base_revision)) is some(base)
    and target.study == base.book.study
    and loses_no_edit(
      state.changes, substation, proposal.changes, base.book.settings, target.settings,
    )
    and adds_no_edit(
      state.changes, substation, proposal.changes, base.book.settings, target.settings,
    )
}

// Each plan that this write proposes or accepts passes the check at every step.
pub spec fn uses_only_safe_plans(before: State, after: State) -> Bool {
  (every key: (Text, Text) {
    if before.proposals.row(key) is none and after.proposals.row(key) is some(proposal) {
      is_safe(proposal.plan)
    }
  })
    and every key: (Text, Int) {
      if before.revisions.row(key) is none and after.revisions.row(key)?.plan is some(id) {
        before.proposals.row((key.0, id)) is some(proposal) and is_safe(proposal.plan)
      }
    }
}

// No plan that this write proposes replaces an edit that its changes' authors hadn't seen.
pub spec fn proposes_no_overwrite(before: State, after: State) -> Bool {
  every key: (Text, Text) {
    if before.proposals.row(key) is none and after.proposals.row(key) is some(proposal) {
      dates.replaces_only_seen(History { state: before, substation: key.0 }, proposal)
    }
  }
}

// The rules in `State.rules` are about one write each. The rest of this file says what they add up
// to, which holds of a new store and after every write.

// A substation's revisions are numbered from 1 with no gap, so counting them finds the latest.
pub spec fn skips_no_revision(state: State) -> Bool {
  opaque
  every key: (Text, Int) {
    (state.revisions.row(key) is not none)
      == (1 <= key.1 <= state.revisions.count_in(:under(key.0)))
  }
}

// Every plan is still the merge of its changes.
pub spec fn has_sound_plans(state: State) -> Bool {
  every key: (Text, Text) {
    if state.proposals.row(key) is some(proposal) {
      is_merge(state, key.0, proposal)
        and every id in proposal.changes { state.changes.row((key.0, id)) is not none }
    }
  }
}

// A revision that came from a plan is that plan's target, and follows its base revision.
pub spec fn has_sound_revisions(state: State) -> Bool {
  every key: (Text, Int) {
    if state.revisions.row(key) is some(revision) and revision.plan is some(id) {
      state.proposals.row((key.0, id)) is some(proposal)
        and proposal.base_revision + 1 == key.1
        and revision.book.study == proposal.plan.target.study
        and revision.book.settings == proposal.plan.target.settings
    }
  }
}

// The harm to an engineer: being told that a change was accepted, when the book never had it.
pub spec fn has_every_accepted_change(state: State) -> Bool {
  every key: (Text, Text) {
    if state.changes.row(key) is some(change) and change.status is :accepted {
      any number: Int {
        state.revisions.row((key.0, number)) is some(revision)
          and every one in change.edits { is_made(revision.book.settings, one) }
      }
    }
  }
}

// The harm to a technician: following an order that starts from a setting which nobody read.
pub spec fn has_only_read_settings(state: State) -> Bool {
  every key: (Text, Text) {
    if state.field.row(key) is some(record) and record.installed is some(setting) {
      any id: Text {
        state.readings.row((key.0, id)) is some(reading)
          and reading.read_at == record.as_of
          and reading.settings.get(key.1) == setting
      }
    }
  }
}

pub proof fn new_store_is_sound() {
  claim skips_no_revision(State {})
  claim has_sound_plans(State {}) and has_sound_revisions(State {})
  claim has_every_accepted_change(State {}) and has_only_read_settings(State {})
}

// The harm to a senior engineer: accepting a plan that quietly loosens the study, or that alters a
// setting which none of its changes asked for.
pub proof fn accepting_only_merges(state: State, substation: Text, number: Int) {
  require has_sound_plans(state) and has_sound_revisions(state)
  claim if state.revisions.row((substation, number)) is some(revision)
      and revision.plan is some(id) {
    state.proposals.row((substation, id)) is some(proposal)
      and proposal.base_revision == number - 1
      and state.revisions.row((substation, proposal.base_revision)) is some(previous)
      and revision.book.study == previous.book.study
      and loses_no_edit(
        state.changes, substation, proposal.changes, previous.book.settings, revision.book.settings,
      )
      and adds_no_edit(
        state.changes, substation, proposal.changes, previous.book.settings, revision.book.settings,
      )
  }
}

// One revision follows `base`, for the same study, and every relay's latest reading is still known.
pub spec fn forgets_no_reading(before: State, after: State, substation: Str, base: Int) -> Bool {
  1 <= base < Int.max_value()
    and before.revisions.count_in(:under(substation)) == base
    and after.revisions.count_in(:under(substation)) == base + 1
    and before.revisions.row((substation, base))?.book is some(was)
    and after.revisions.row((substation, base + 1))?.book is some(now)
    and now.study == was.study
    and (every name, _ in was.settings { now.settings.has(name) })
    and (every name, _ in now.settings { was.settings.has(name) })
    and every name, _ in now.settings {
      before.field.row((substation, name))?.installed
        == (after.field.row((substation, name))?.installed
          else start_of_last_order(after, substation, base + 1, name))
    }
}

// The harm to anyone who reads the field report: a failure goes from it, with nothing mended.
pub proof fn accepting_hides_no_failure(before: State, after: State, substation: Text, base: Int) {
  require forgets_no_reading(before, after, substation, base)
  claim if stored_field.failures(before, substation) returns was {
    if stored_field.failures(after, substation) returns now {
      every shown in was.findings {
        mentions(now.findings, shown.relay, shown.fault_amps)
          or mentions(now.suspected, shown.relay, shown.fault_amps)
      }
    }
  }

  if before.book(substation) returns was
      and current_readings(before, substation) returns found
      and after.book(substation) returns now
      and current_readings(after, substation) returns installed
      and last_known_readings(after, substation) returns latest {
    prove after.latest(substation) == base + 1
    prove every name: Name { found.get(name) == latest.get(name) }
    field.same_failures(was.study, found, now.study, latest)
    if latest == installed { field.same_failures(was.study, found, now.study, installed) }
    prove if stored_field.failures(after, substation) returns report {
      identical(report, field.failures(now.study, installed, latest))
    }

    prove if stored_field.failures(before, substation) returns earlier {
      earlier.findings == field.known_findings(was.study, found)
    }

    prove if stored_field.failures(after, substation) returns report
        and field.known_findings(now.study, latest) returns later {
      every shown in later {
        mentions(report.findings, shown.relay, shown.fault_amps) or report.suspected.has(shown)
      }
    }
  }
}
