// Takes the largest substation and batch through the built server, in the shape that's slowest to
// order, and checks that the result is still there after a kill, and that its warnings are given.
// Then it undoes the batch, regrades every relay by way of temporary settings, and times plans.
import exec
import json
import settings
import web

const relay_count = 200
const fault_count = 32
const row_count = 32
const batch_size = 20

fn relay_name(number: Int) -> Text { number.zero_pad(64) }

// A single chain, in which each relay is backed up by the next. With several `bands`, the relays
// take turns to have their faults in each.
fn study(bands: Int = 1) -> json.Writer {
  var relays = json.object()
  for number in 0..relay_count {
    backup: Text? = if number + 1 < relay_count { relay_name(number + 1) } else { none }
    faults = List.filled_by(fault_count, i => 1000 * (1 + number % bands) + i)
    relays = relays.object(
      relay_name(number),
      json.object().put("backup", backup).put("fault_amps", faults),
    )
  }

  json.object().put("margin_ms", 300).object("relays", relays)
}

data Row is json.Json { from_amps: Int, delay_ms: Int }

// The margins are exact, and `extra_ms` slows every relay at just the last fault current. So a step
// that's out of order fails only at the last comparison that's made. `low_extra_ms` is for the
// other currents.
fn relay_settings(pickup_amps: Int, extra_ms: Int, low_extra_ms: Int = 0) -> json.Writer {
  var all = json.object()
  for number in 0..relay_count {
    var delays: List<Row> = [Row { from_amps: 0, delay_ms: 300 * number + low_extra_ms }]
    for row in 0..row_count - 1 {
      delays.push(Row {
        from_amps: 1000 + fault_count - 1 + row,
        delay_ms: 300 * number + extra_ms,
      })
    }

    all = all.object(
      relay_name(number),
      json.object().put("pickup_amps", pickup_amps).put("delays", delays),
    )
  }

  all
}

fn start_server() -> exec.Child {
  began = Clock.monotonic()
  program = settings.program("PROGRAM") else panic("PROGRAM isn't set")
  options = exec.Start {
    output: :pipe,
    error: :inherit,
    overrides: exec.any_environment(),
    settings: [
      exec.EnvVar { name: "ADMIN_NAME", value: "ada" },
      exec.EnvVar { name: "ADMIN_PASSWORD", value: "ada password" },
    ],
  }

  :started(server) = exec.start(program, options) else panic("the server didn't start")
  if Exec.stream(server, :output)?.next() is none { panic("the server never became ready") }
  Console.print("start: {Clock.monotonic() - began}")
  server
}

fn log_in(name: Str) -> web.Client {
  url = settings.url("URL") else panic("URL isn't set")
  var api = web.Client { site: web.site(url) }
  login = post(api, "/login", json.object().put("name", name).put("password", "{name} password"))
  api.auth = web.bearer_from_secret(copy login.at("token").text(), url)
  api
}

fn post(api: web.Client, path: Url, take body: json.Writer) -> json.Tree {
  began = Clock.monotonic()
  reply = api.post_json<json.Tree>(path, body.finish())
  Console.print("POST {Str(path)}: {Clock.monotonic() - began}")
  reply
}

fn get(api: web.Client, path: Url) -> json.Tree { api.get_json<json.Tree>(path) }

// Finds the relays at the top of the chain set to trip at once, which those below can't be ahead
// of.
fn read_instant(api: web.Client, count: Int) {
  var found = json.object()
  delays: List<Row> = [Row { from_amps: 0, delay_ms: 0 }]
  for number in relay_count - count..relay_count {
    setting = json.object().put("pickup_amps", 400).put("delays", delays)
    found = found.object(relay_name(number), setting)
  }

  _ = post(api, "/substations/big/readings", json.object().object("settings", found))
}

fn check_warnings(api: web.Client, id: Str) {
  if get(api, "/substations/big/plans/{id}").at("status").text() != "accepted" {
    panic("the order is safe")
  }

  // The first step mends the top relay, but not the one below it.
  read_instant(api, 2)
  plan = get(api, "/substations/big/plans/{id}")
  if plan.at("unsafe_step").text() != relay_name(relay_count - 1)
      or plan.at("findings").items().count() != (relay_count - 2) * fault_count
      or get(api, "/substations/big/plans").at("items").item(0).at("status").text() != "unsafe" {
    panic("the order is unsafe")
  }

  // With just the top relay at fault, one step is enough for an order to mend the field.
  all_read = json.object().object("settings", relay_settings(500, 1))
  _ = post(api, "/substations/big/readings", all_read)
  read_instant(api, 1)
  known = get(api, "/substations/big/field").at("findings").json()
  slipped = get(api, "/substations/big/plans/{id}")
  if slipped.at("status").text() != "field_failing" or slipped.at("findings").json() != known {
    panic("the field is failing")
  }

  repair = post(api, "/substations/big/plans", json.object().put("changes", List<Text>()))
  _ = post(api, "/substations/big/plans/{repair.at("id").text()}/accept", json.object())
  report = get(api, "/substations/big/field")
  if report.at("suspected").json() != known
      or report.at("suspected").items().count() != (relay_count - 1) * fault_count {
    panic("the failures are still suspected")
  }
}

fn check_undoing(api: web.Client, changes: [Text]) {
  undos = changes.map(id => {
    body = json.object().put("reason", "r".repeat(4000))
    undo = post(api, "/substations/big/changes/{id}/undo", body)
    if undo.at("edits").items().count() != 2 * relay_count { panic("every part is put back") }
    copy undo.at("id").text()
  })

  all_read = json.object().object("settings", relay_settings(500, 1))
  _ = post(api, "/substations/big/readings", all_read)
  plan = post(api, "/substations/big/plans", json.object().put("changes", undos))
  _ = post(api, "/substations/big/plans/{plan.at("id").text()}/accept", json.object())
  if get(api, "/substations/big").at("settings").json() != relay_settings(400, 0).finish() {
    panic("the first settings are back")
  }
}

// Enters a substation that's read as intended, and returns a request to plan a change to it.
fn prepare(
  api: web.Client,
  name: Str,
  its_study: json.Writer,
  present: json.Writer,
  planned: json.Writer,
) -> json.Writer {
  substation = json.object().put("name", name).object("study", its_study)
  _ = post(api, "/substations", substation.object("settings", present))
  _ = post(api, "/substations/{name}/readings", json.object().object("settings", present))
  body = json.object().put("base_revision", 1).put("reason", "r").object("settings", planned)
  change = post(api, "/substations/{name}/changes", body)
  json.object().put("changes", [copy change.at("id").text()])
}

fn check_regrade(api: web.Client) {
  wanted = prepare(api, "regrade", study(), relay_settings(400, 1), relay_settings(400, 0, 1))
  request = web.Request { method: "POST", body: :json((copy wanted).finish()) }
  :response(reply) = api.send("/substations/regrade/plans", request) else panic("there's no reply")
  refusal = json.parse(reply.body)
  if refusal.at("blocked").entries().count() != relay_count { panic("every relay is stuck") }

  suggested = post(
    api,
    "/substations/regrade/plans",
    wanted.put("via", refusal.at("suggested_via").decode<json.RawJson>()),
  )
  if suggested.at("steps").items().count() != 2 * relay_count - 1 {
    panic("only the lowest relay needs no temporary setting")
  }

  slowed = relay_settings(400, 1, 1)
  id = copy post(api, "/substations/regrade/plans", wanted.object("via", slowed)).at("id").text()
  _ = post(api, "/substations/regrade/plans/{id}/accept", json.object())
  check_progress(api, id, 2 * relay_count, "unread")
  _ = post(api, "/substations/regrade/readings", json.object().object("settings", slowed))
  check_progress(api, id, relay_count, "temporary")
  _ = post(
    api,
    "/substations/regrade/readings",
    json.object().object("settings", relay_settings(400, 0, 1)),
  )
  check_progress(api, id, 0, "as_intended")
}

fn check_progress(api: web.Client, id: Str, steps_left: Int, field_status: Str) {
  plan = get(api, "/substations/regrade/plans/{id}")
  if plan.at("status").text() != "accepted" or plan.at("steps_left").int() != steps_left {
    panic("the progress is wrong")
  }

  report = get(api, "/substations/regrade/field")
  for number in 0..relay_count {
    if report.at("relays").at(relay_name(number)).at("status").text() != field_status {
      panic("the field report is wrong")
    }
  }
}

// For three bands of faults. Each relay leaves its backup plenty of room, and the relay beyond that
// none. The top relay is listed first, though it has to be sped up last.
fn banded_settings(extra_ms: Int) -> json.Writer {
  var all = json.object()
  for number in reverse 0..relay_count {
    var delays = List<Row>()
    for band in 0..3 {
      delay_ms = 1000 * number + if number % 3 == (band + 2) % 3 { 0 } else { 1700 }
      delays.push(Row { from_amps: 1500 * band, delay_ms })
      for row in 0..9 {
        from_amps = 1000 * (band + 1) + fault_count - 1 + row
        delays.push(Row { from_amps, delay_ms: delay_ms + extra_ms })
      }
    }

    setting = json.object().put("pickup_amps", 400).put("delays", delays)
    all = all.object(relay_name(number), setting)
  }

  all
}

// No backup rules out a step here, so the search can't take its usual short cut.
fn check_order_beyond_backups(api: web.Client) {
  wanted = prepare(api, "banded", study(3), banded_settings(1), banded_settings(0))
  if post(api, "/substations/banded/plans", wanted).at("steps").items().count() != relay_count {
    panic("every relay has a step")
  }
}

// In this ring, each relay has its own band of faults, and is quick only there and in the next.
fn ring_faults(number: Int) -> List<Int> {
  List.filled_by(fault_count, i => 1000 * (number + 1) + i)
}

fn ring_delays(number: Int, extra_ms: Int) -> List<Row> {
  from = 1000 * (number + 1)
  [
    Row { from_amps: 0, delay_ms: 9000 },
    Row { from_amps: from, delay_ms: 100 },
    Row { from_amps: from + 31, delay_ms: 100 + extra_ms },
    Row { from_amps: from + 1000, delay_ms: 400 },
    Row { from_amps: from + 1031, delay_ms: 400 + extra_ms },
    Row { from_amps: from + 2000, delay_ms: 9000 },
  ]
}

// Adds rows that alter no trip time, until the table is full.
fn filled_up(take delays: List<Row>) -> List<Row> {
  var from_amps = 0
  while delays.size < row_count {
    from_amps += 7001
    at = delays.partition_point(row => row.from_amps <= from_amps)
    if delays[at - 1].from_amps < from_amps {
      delays.insert(at, Row { ..delays[at - 1], from_amps })
    }
  }

  delays
}

// The same ring, but a relay's faults are in no order, and most are in other rows of each table.
fn scattered_faults(number: Int) -> List<Int> {
  List.filled_by(fault_count, i => 300_000 * (5 * (31 - i) % 14) + 1000 * (number + 1) + i)
}

fn scattered_delays(number: Int, extra_ms: Int) -> List<Row> {
  var delays = ring_delays(number, extra_ms)
  for band in 1..14 {
    from_amps = 300_000 * band + 1000 * (number + 1)
    delays += [
      Row { from_amps, delay_ms: 100 },
      Row { from_amps: from_amps + 1000, delay_ms: 9000 },
    ]
  }

  delays
}

// In this chain, no two of a relay's faults share a row, and every margin is exact.
fn spread_faults(number: Int) -> List<Int> {
  List.filled_by(fault_count, i => 1000 * (13 * i % row_count) + 500 + number)
}

fn spread_delays(number: Int, extra_ms: Int) -> List<Row> {
  List.filled_by(row_count, row => Row {
    from_amps: 1000 * row,
    delay_ms: 100_000 * (7 * row % row_count)
      + 300 * number
      + if row == row_count - 1 { extra_ms } else { 0 },
  })
}

// A substation, and a plan that gives each of its relays three values of `extra_ms` in turn.
data Shape {
  name: Text,
  faults: fn(Int) -> List<Int>,
  delays: fn(Int, Int) -> List<Row>,
  backup_count: Int = relay_count,  // how many relays are backed up by the next
  extra_ms: [Int; 3] = [0, 1, 2],
}

fn Shape.study(self) -> json.Writer {
  var relays = json.object()
  for number in 0..relay_count {
    backup: Text? = if number < @backup_count {
      relay_name((number + 1) % relay_count)
    } else {
      none
    }

    relay = json.object().put("backup", backup).put("fault_amps", @faults(number))
    relays = relays.object(relay_name(number), relay)
  }

  json.object().put("margin_ms", 300).object("relays", relays)
}

fn Shape.settings(self, stage: Int) -> json.Writer {
  var all = json.object()
  for number in reverse 0..relay_count {
    setting = json.object()
      .put("pickup_amps", 400)
      .put("delays", filled_up(@delays(number, @extra_ms[stage])))
    all = all.object(relay_name(number), setting)
  }

  all
}

// Returns how long the server takes to make, accept and show the shape's plan.
fn time_plan(api: web.Client, name: Str, shape: Shape) -> Duration {
  wanted = prepare(api, name, shape.study(), shape.settings(0), shape.settings(2))
  body = wanted.object("via", shape.settings(1)).finish()

  began = Clock.monotonic()
  _ = api.request("/substations/{name}/plans", web.Request { method: "POST", body: :json(body) })
  id = copy get(api, "/substations/{name}/plans").at("items").item(0).at("id").text()
  _ = api.request("/substations/{name}/plans/{id}/accept", web.Request { method: "POST" })
  shown = api.request("/substations/{name}/plans/{id}", web.Request { method: "GET" })
  taken = Clock.monotonic() - began

  plan = json.parse(shown.body)
  if plan.at("status").text() != "accepted" or plan.at("steps_left").int() != 2 * relay_count {
    panic("every relay has two safe steps")
  }

  taken
}

// A write gets about 1 s of CPU time, so a plan that passes here could still be refused on a slower
// machine. To judge that on any machine, this times it against the same plan with no backups, which
// has as much to read, save and send, but nothing to compare. It tries again in case of other load.
fn check_time_to_spare(api: web.Client, shape: Shape) {
  for attempt in 0..4 {
    plain = time_plan(api, "{shape.name}-plain-{attempt}", Shape { ..shape, backup_count: 0 })
    taken = time_plan(api, "{shape.name}-{attempt}", shape)
    Console.print("{shape.name}: {taken}, against {plain} with no backups")
    if taken <= plain * 5 { return }
  }

  panic("comparing relays takes too long")
}

// Each shape is slowed and sped up, so that the search meets its relays in the wrong order once.
fn check_hardest_plans(api: web.Client) {
  for shape in [
    Shape { name: "ring", faults: ring_faults, delays: ring_delays },
    Shape { name: "scattered", faults: scattered_faults, delays: scattered_delays },
    Shape {
      name: "spread",
      faults: spread_faults,
      delays: spread_delays,
      backup_count: relay_count - 1,
    },
  ] {
    check_time_to_spare(api, shape)
    check_time_to_spare(api, Shape { ..shape, name: "{shape.name}-faster", extra_ms: [2, 1, 0] })
  }
}

fn main() {
  var server = start_server()
  account = json.object().put("name", "sam").put("password", "sam password").put("role", "senior")
  _ = post(log_in("ada"), "/accounts", account)
  api = log_in("sam")

  substation = json.object().put("name", "big").object("study", study())
  _ = post(api, "/substations", substation.object("settings", relay_settings(400, 0)))
  revised = json.object().put("base_revision", 1).object("study", study())
  _ = api.request("/substations/big/study", web.Request {
    method: "PUT",
    body: :json(revised.finish()),
  })

  _ = post(
    api,
    "/substations/big/readings",
    json.object().object("settings", relay_settings(400, 0)),
  )

  changes = List.filled_by(batch_size, _ => {
    body = json.object().put("base_revision", 1).put("reason", "r".repeat(4000))
    change = post(api, "/substations/big/changes", body.object("settings", relay_settings(500, 1)))
    copy change.at("id").text()
  })

  plan = post(api, "/substations/big/plans", json.object().put("changes", changes))
  order = plan.at("steps").items().map(step => copy step.at("relay").text())
  if order != List.filled_by(relay_count, relay_name).reversed() { panic("the order is wrong") }

  id = plan.at("id").text()
  _ = post(api, "/substations/big/plans/{id}/accept", json.object())

  _ = exec.stop(server, :kill, 0s)
  server = start_server()
  book = get(api, "/substations/big")
  if book.at("settings").json() != relay_settings(500, 1).finish() {
    panic("the settings are lost")
  }

  for list in ["margins", "field", "readings", "changes", "plans"] {
    _ = get(api, "/substations/big/{list}")
  }

  check_warnings(api, id)
  check_undoing(api, changes)
  check_regrade(api)
  check_order_beyond_backups(api)
  check_hardest_plans(api)

  if exec.stop(server, :term, 10s) is not :exited(0) { panic("the server didn't stop cleanly") }
}
