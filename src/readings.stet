// The routes for field readings, which say what's installed and never change what's intended.
import error
import json { Json }
import server/http { Request, Response, SignedIn }
import server/verbs { Verbs }
import ./access
import ./field { FieldRecord, FieldStatus }
import ./margins { Comparison }
import ./paging
import ./refusal { Refusal }
import ./setting { Setting }
import ./state { Reading, Stamp, database, stamp }
import ./study { Name, Settings }

pub fn add_routes(edit router: http.Router<Text>) {
  router.write("POST /substations/:substation/readings", upload)
  router.read("GET /substations/:substation/readings", list)
  router.read("GET /substations/:substation/field", show_field)
}

data ReadingReply is Json { id: Text, uploaded: Stamp, read_at: Moment, settings: Settings }

fn reply_for(id: Str, reading: Reading) -> ReadingReply {
  ReadingReply {
    id,
    uploaded: reading.uploaded,
    read_at: reading.read_at,
    settings: reading.settings,
  }
}

// `read_at` is for a reading that's uploaded some time after it was taken.
data NewReading is Json { settings: Settings, read_at: Moment? = none }

fn upload(caller: SignedIn<Text>, request: Request, substation: Name, new: NewReading) -> Response {
  database.write(request, caller, (state, tx) => {
    access.permit(tx.role, :upload_readings)
    error.check(not new.settings.is_empty(), "A reading needs at least one relay.")
    unknown = state.book(substation).study.unknown_among(new.settings.keys())
    if not unknown.is_empty() { return Refusal.unknown_relays(unknown).response() }

    read_at = new.read_at else tx.now
    error.check(read_at <= tx.now, "read_at is in the future.")
    for name, setting in new.settings {
      // A reading with no time is the newest, even if the server's clock has been set back.
      if new.read_at is not none
          and state.field.get((substation, name)) is some(known)
          and read_at < known.as_of {
        fail error.conflict(
          "One of these relays needs a reading from {known.as_of} or later.",
          code: "out_of_date",
        )
      }

      state.field.put((substation, name), FieldRecord { installed: setting, as_of: read_at })
    }

    id = tx.new_id()
    reading = Reading { settings: new.settings, read_at, uploaded: stamp(tx) }
    state.readings.insert((substation, id), reading)
    http.json_of(201, reply_for(id, reading))
  })
}

fn list(
  _: SignedIn<Text>,
  request: Request,
  substation: Name,
  wanted: paging.Wanted,
) -> paging.Page<ReadingReply> {
  database.read(request, state => {
    state.check_exists(substation)
    rows = state.readings.all().under(substation).reversed()
    paging.reply(rows.page(wanted.from, wanted.limit, ((_, id), reading) => reply_for(id, reading)))
  })
}

data RelayInField { status: FieldStatus, intended: Setting, installed: Setting?, as_of: Moment? }
RelayInField is Json { writes_null = true }

data FieldReply is Json {
  revision: Int,
  relays: Map<Name, RelayInField>,
  findings: List<Comparison>,
}

fn show_field(_: SignedIn<Text>, request: Request, substation: Name) -> FieldReply {
  database.read(request, state => {
    var relays = Map<Name, RelayInField>()
    book = state.book(substation)
    for name, intended in book.settings {
      record = state.field.get((substation, name))
      relays[name] = RelayInField {
        status: field.status(intended, record?.installed),
        intended,
        installed: record?.installed,
        as_of: record?.as_of,
      }
    }

    findings = field.known_findings(book.study, state.installed(substation))
    FieldReply { revision: state.latest(substation), relays, findings }
  })
}
