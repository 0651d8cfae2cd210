// The routes for field readings, which say what's installed and never change what's intended.
import error
import json { Json }
import server/http { Request, Response, SignedIn }
import server/saved_state { Tx }
import server/verbs { Verbs }
import ./access
import ./field { Failures, FieldStatus }
import ./margin_report { Comparison }
import ./paging
import ./refusal { Refusal }
import ./setting { Setting }
import ./state { Reading, Stamp, State, database, stamp }
import ./stored_field { current_readings, record_reading, temporary_settings }
import ./study { Name, Settings }

pub fn add_routes(edit router: http.Router<Text>) {
  router.write("POST /substations/:substation/readings", upload)
  router.read("GET /substations/:substation/readings", list)
  router.read("GET /substations/:substation/field", show_field)
}

data ReadingReply is Json { id: Text, uploaded: Stamp, read_at: Moment, settings: Settings }

fn reply_for(id: Str, reading: Reading) -> ReadingReply {
  ReadingReply {
    id,
    uploaded: reading.uploaded,
    read_at: reading.read_at,
    settings: reading.settings,
  }
}

// `read_at` is for a reading that's uploaded some time after it was taken.
data NewReading is Json { settings: Settings, read_at: Moment? = none }

// Saves the reading, and returns its id.
fn add_reading(edit state: State, edit tx: Tx, substation: Name, new: NewReading) -> Text {
  claim if succeeds {
    state.readings.row((substation, result)) is some(reading)
      and identical(reading.settings, new.settings)
      and reading.read_at == (new.read_at else tx.now)
  }

  error.check(not new.settings.is_empty(), "A reading needs at least one relay.")
  unknown = state.book(substation).study.unknown_among(new.settings.keys())
  if not unknown.is_empty() { fail Refusal.unknown_relays(unknown) }

  read_at = new.read_at else tx.now
  error.check(read_at <= tx.now, "read_at is in the future.")

  // A reading with no time is the newest, even if the server's clock has been set back.
  if new.read_at is not none { check_in_time(state, substation, new.settings, read_at) }
  record_reading(edit state.field, substation, new.settings, read_at)

  id = tx.new_id()
  state.readings.insert((substation, id), Reading {
    settings: new.settings,
    read_at,
    uploaded: stamp(tx),
  })

  id
}

fn check_in_time(state: State, substation: Str, settings: Settings, read_at: Moment) {
  claim succeeds == every name, _ in settings {
    if state.field.row((substation, name)) is some(known) { known.cutoff() <= read_at }
  }

  claim if fails Refusal.out_of_date(relays, _) {
    every name: Name {
      relays.has(name)
        == (settings.has(name)
          and state.field.row((substation, name)) is some(known)
          and read_at < known.cutoff())
    }
  }

  var late = List<Name>(), needed = read_at
  for name, _ in settings {
    if state.field.get((substation, name)) is some(known) and read_at < known.cutoff() {
      late.push(name)
      needed = max(needed, known.cutoff())
    }
  }

  if not late.is_empty() { fail Refusal.out_of_date(late, needed) }
}

fn upload(caller: SignedIn<Text>, request: Request, substation: Name, new: NewReading) -> Response {
  database.write(request, caller, (state, tx) => {
    access.permit(tx.role, :upload_readings)
    id = add_reading(edit state, edit tx, substation, new) catch Refusal(refusal) {
      return refusal.response()
    }

    reading = state.readings.get((substation, id)) else panic("it was just added")
    http.json_of(201, reply_for(id, reading))
  })
}

fn list(
  _: SignedIn<Text>,
  request: Request,
  substation: Name,
  wanted: paging.Wanted,
) -> paging.Page<ReadingReply> {
  database.read(request, state => {
    state.check_exists(substation)
    rows = state.readings.all().under(substation).reversed()
    paging.reply(rows.page(wanted.from, wanted.limit, ((_, id), reading) => reply_for(id, reading)))
  })
}

data RelayInField { status: FieldStatus, intended: Setting, installed: Setting?, as_of: Moment? }
RelayInField is Json { writes_null = true }

data FieldReply is Json {
  revision: Int,
  relays: Map<Name, RelayInField>,
  findings: List<Comparison>,
  suspected: List<Comparison>,
}

fn field_reply(state: State, substation: Str) -> FieldReply {
  // No relay is left out, and each is shown with the book's setting beside the field's.
  claim if succeeds {
    every name, intended in state.book(substation).settings {
      result.relays.get(name) is some(shown)
        and shown.intended == intended
        and shown.installed == state.field.row((substation, name))?.installed
        and shown.status == field.status(
          intended,
          temporary_settings(state, substation).get(name),
          shown.installed,
        )
    }
  }

  claim if succeeds {
    result.findings
      == field.known_findings(state.book(substation).study, current_readings(state, substation))
  }

  claim if succeeds {
    result.suspected == stored_field.failures(state, substation).suspected
  }

  var relays = Map<Name, RelayInField>()
  book = state.book(substation)
  temporary = temporary_settings(state, substation)
  for name, intended in book.settings {
    record = state.field.get((substation, name))
    relays[name] = RelayInField {
      status: field.status(intended, temporary.get(name), record?.installed),
      intended,
      installed: record?.installed,
      as_of: record?.as_of,
    }
  }

  Failures { findings, suspected } = stored_field.failures(state, substation)
  FieldReply { revision: state.latest(substation), relays, findings, suspected }
}

fn show_field(_: SignedIn<Text>, request: Request, substation: Name) -> FieldReply {
  database.read(request, state => field_reply(state, substation))
}
