// Looks up and updates the field's records. A relay's reading is current until a later one replaces
// it, or an order or a study makes the relay unread.
import ./field { Failures }
import ./plan { temporary_setting }
import ./state { FieldRecords, State }
import ./study { Name, Settings }
import ./terms

// Returns the current reading of each relay in the book, apart from those that are unread.
pub fn current_readings(state: State, substation: Str) -> Settings {
  claim if succeeds { terms.is_in_field(state, substation, result) }
  claim if succeeds {
    every name, _ in state.book(substation).settings {
      result.get(name) == state.field.row((substation, name))?.installed
    }
  }

  claim if succeeds {
    every name, _ in result { state.book(substation).settings.has(name) }
  }

  current_readings_among(state, substation, state.book(substation).settings)
}

// The same, for just the relays that are named in `relays`.
pub fn current_readings_among(state: State, substation: Str, relays: Settings) -> Settings {
  claim every name: Name {
    result.get(name)
      == if relays.has(name) { state.field.row((substation, name))?.installed } else { none }
  }

  var readings = Settings()
  for name, _ in relays {
    if state.field.get((substation, name))?.installed is some(setting) { readings[name] = setting }
  }

  readings
}

// Returns the current readings, and the last one of each relay that an order made unread. That's in
// the last accepted plan's start, since a plan is accepted only while the field is as it found it.
pub fn last_known_readings(state: State, substation: Str) -> Settings {
  claim if succeeds {
    every name: Name {
      result.get(name)
        == (current_readings(state, substation).get(name)
          else terms.start_of_last_order(state, substation, state.latest(substation), name))
    }
  }

  var readings = current_readings(state, substation), number = state.latest(substation)
  var unread = state.book(substation).settings.keys().filter(name => not readings.has(name))
  while number >= 1 and not unread.is_empty() {
    invariant every name in unread { not readings.has(name) }
    invariant every name: Name {
      if not readings.has(name) {
        terms.start_of_last_order(state, substation, state.latest(substation), name)
          == if unread.has(name) {
            terms.start_of_last_order(state, substation, number, name)
          } else {
            none
          }
      }
    }

    // A relay that's missing here was added by a later study, so no earlier reading is of it.
    revision = state.revisions.get((substation, number)) else panic("no number is skipped")
    unread.retain(name => revision.book.settings.has(name))
    if revision.plan is some(id) {
      proposal = state.proposals.get((substation, id)) else panic("no plan is removed")
      for name, setting in proposal.plan.start {
        invariant every other: Name {
          readings.get(other)
            == if unread.has(other) and not _rest.has(other) {
              proposal.plan.start.get(other)
            } else {
              current_readings(state, substation).get(other)
            }
        }

        if unread.has(name) { readings[name] = setting }
      }

      break
    }

    number -= 1
  }

  readings
}

// Returns the temporary settings of the latest revision's plan, if it has one. That plan is
// accepted, field_failing or unsafe.
pub fn temporary_settings(state: State, substation: Str) -> Settings {
  claim if succeeds {
    match state.revisions.row((substation, state.latest(substation)))?.plan {
      some(id) => state.proposals.row((substation, id)) is some(proposal)
        and every name: Name { result.get(name) == temporary_setting(proposal.plan, name) }
      none => result.is_empty()
    }
  }

  revision =
    state.revisions.get((substation, state.latest(substation))) else panic("no number is skipped")
  id = revision.plan else return Settings()
  proposal = state.proposals.get((substation, id)) else panic("no plan is removed")
  proposal.plan.temporary_settings()
}

pub fn failures(state: State, substation: Str) -> Failures {
  field.failures(
    state.book(substation).study,
    current_readings(state, substation),
    last_known_readings(state, substation),
  )
}

pub fn record_reading(
  edit records: FieldRecords,
  substation: Str,
  found: Settings,
  read_at: Moment,
) {
  record_news(edit records, substation, found.keys(), found, read_at)
}

// Marks relays as unread, because they're about to be set and earlier readings can't be trusted.
pub fn await_readings(edit records: FieldRecords, substation: Str, relays: [Name], now: Moment) {
  record_news(edit records, substation, relays, Settings(), now)
}

// Each of these relays now has its setting in `found`, or is unread if it has none there.
fn record_news(
  edit records: FieldRecords,
  substation: Str,
  relays: [Name],
  found: Settings,
  as_of: Moment,
) {
  claim every key: (Text, Text) {
    if key.0 == substation and relays.any(name => name == key.1) {
      records.row(key) == field.record_after((old records).row(key), found.get(key.1), as_of)
    } else {
      identical(records.row(key), (old records).row(key))
    }
  }

  for name in relays {
    earlier = records.get((substation, name))
    records.put((substation, name), field.record_after(earlier, found.get(name), as_of))
  }
}
