// Takes the largest substations and batches through the built server, and times the hardest plans.
// Each check enters its own substation, so none depends on another.
import exec
import json
import settings
import web
import ./shapes { Row, Shape, Tuning, chain, fault_count, relay_count, relay_name }

const batch_size = 20

// The largest batch takes `chain` from the first of these to the second, which edits every part.
const before_batch = Tuning {}
const after_batch = Tuning { pickup_amps: 500, extra_ms: 1 }

fn main() {
  var server = start_server()
  account = json.object().put("name", "sam").put("password", "sam password").put("role", "senior")
  _ = post(log_in("ada"), "/accounts", account)
  api = log_in("sam")

  check_batch_is_kept(edit server, api)
  check_warnings(edit server, api)
  check_undoing(edit server, api)
  check_regrade(api)
  check_order_beyond_backups(api)
  check_hardest_plans(api)

  if exec.stop(server, :term, 10s) is not :exited(0) { panic("the server didn't stop cleanly") }
}

fn check_batch_is_kept(edit server: exec.Child, api: web.Client) {
  substation = accept_batch(api, "kept").substation
  kill_and_restart(edit server)
  if not substation.has_settings(chain().settings(after_batch)) { panic("the settings are lost") }

  for list in ["margins", "field", "readings", "changes", "plans"] { _ = substation.get(list) }
}

fn check_warnings(edit server: exec.Child, api: web.Client) {
  Batch { substation, plan, .. } = accept_batch(api, "warned")
  kill_and_restart(edit server)
  if substation.show_plan(plan).at("status").text() != "accepted" { panic("the order is safe") }

  // The first step mends the top relay, but not the one below it.
  substation.upload(instant_at_top(2))
  shown = substation.show_plan(plan)
  if shown.at("unsafe_step").text() != relay_name(relay_count - 1)
      or shown.at("findings").items().count() != (relay_count - 2) * fault_count
      or substation.get("plans").at("items").item(0).at("status").text() != "unsafe" {
    panic("the order is unsafe")
  }

  // With just the top relay at fault, one step is enough for an order to mend the field.
  substation.upload(chain().settings(after_batch))
  substation.upload(instant_at_top(1))
  known = substation.get("field").at("findings").json()
  slipped = substation.show_plan(plan)
  if slipped.at("status").text() != "field_failing" or slipped.at("findings").json() != known {
    panic("the field is failing")
  }

  substation.accept_changes([])
  report = substation.get("field")
  if report.at("suspected").json() != known
      or report.at("suspected").items().count() != (relay_count - 1) * fault_count {
    panic("the failures are still suspected")
  }
}

// Sets this many relays at the top of a chain to trip at once, which those below can't be ahead of.
fn instant_at_top(count: Int) -> json.Writer {
  var found = json.object()
  delays: List<Row> = [Row { from_amps: 0, delay_ms: 0 }]
  for number in relay_count - count..relay_count {
    setting = json.object().put("pickup_amps", 400).put("delays", delays)
    found = found.object(relay_name(number), setting)
  }

  found
}

fn check_undoing(edit server: exec.Child, api: web.Client) {
  Batch { substation, changes, .. } = accept_batch(api, "undone")
  kill_and_restart(edit server)
  substation.upload(chain().settings(after_batch))

  // The undos then have to look back past a later revision.
  substation.accept_changes([])
  undos = changes.map(id => {
    body = json.object().put("reason", longest_reason())
    undo = post(api, "/substations/{substation.name}/changes/{id}/undo", body)
    if undo.at("edits").items().count() != 2 * relay_count { panic("every part is put back") }
    id_of(undo)
  })

  substation.accept_changes(undos)
  if not substation.has_settings(chain().settings(before_batch)) {
    panic("the first settings are back")
  }
}

// The ids of the largest batch's changes, and of its plan.
data Batch { substation: Substation, changes: List<Text>, plan: Text }

// Enters a chain, and has the largest batch accepted, in the direction that's slowest to order.
fn accept_batch(api: web.Client, name: Str) -> Batch {
  substation = enter(api, name, chain(), before_batch)
  revised = json.object().put("base_revision", 1).object("study", chain().study()).finish()
  _ = api.request("/substations/{name}/study", web.Request { method: "PUT", body: :json(revised) })

  changes = List.filled_by(
    batch_size,
    _ => substation.propose(chain().settings(after_batch), base_revision: 2),
  )
  plan = substation.plan(plan_for(changes))
  order = plan.at("steps").items().map(step => copy step.at("relay").text())
  if order != List.filled_by(relay_count, relay_name).reversed() { panic("the order is wrong") }

  substation.accept(id_of(plan))
  Batch { substation, changes, plan: id_of(plan) }
}

// Every relay gets quicker at one current and slower at the rest, so none can go first.
fn check_regrade(api: web.Client) {
  substation = enter(api, "regrade", chain(), Tuning { extra_ms: 1 })
  slowed = chain().settings(Tuning { extra_ms: 1, low_extra_ms: 1 })
  planned = chain().settings(Tuning { low_extra_ms: 1 })
  wanted = plan_for([substation.propose(planned)])

  request = web.Request { method: "POST", body: :json((copy wanted).finish()) }
  :response(reply) = api.send("/substations/regrade/plans", request) else panic("there's no reply")
  refusal = json.parse(reply.body)
  if refusal.at("blocked").entries().count() != relay_count { panic("every relay is stuck") }

  suggested = substation.plan(wanted.put("via", refusal.at("suggested_via").decode<json.RawJson>()))
  if suggested.at("steps").items().count() != 2 * relay_count - 1 {
    panic("only the lowest relay needs no temporary setting")
  }

  id = id_of(substation.plan(wanted.object("via", slowed)))
  substation.accept(id)
  expect_progress(substation, id, 2 * relay_count, "unread")
  substation.upload(slowed)
  expect_progress(substation, id, relay_count, "temporary")
  substation.upload(planned)
  expect_progress(substation, id, 0, "as_intended")
}

fn expect_progress(substation: Substation, id: Str, steps_left: Int, field_status: Str) {
  plan = substation.show_plan(id)
  if plan.at("status").text() != "accepted" or plan.at("steps_left").int() != steps_left {
    panic("the progress is wrong")
  }

  report = substation.get("field")
  for number in 0..relay_count {
    if report.at("relays").at(relay_name(number)).at("status").text() != field_status {
      panic("the field report is wrong")
    }
  }
}

// No backup rules out a step here, so the search can't take its usual short cut. The top relay is
// listed first, though it has to be sped up last.
fn check_order_beyond_backups(api: web.Client) {
  substation = enter(api, "banded", shapes.banded(), Tuning { extra_ms: 1 })
  change = substation.propose(shapes.banded().settings(Tuning {}))
  if substation.plan(plan_for([change])).at("steps").items().count() != relay_count {
    panic("every relay has a step")
  }
}

// The settings that a plan starts from, goes by way of and ends at.
data Stages { start: Tuning, via: Tuning, planned: Tuning }

// Each shape is slowed and sped up, so that the search meets its relays in the wrong order once.
fn check_hardest_plans(api: web.Client) {
  (quick, via, slow) = (Tuning {}, Tuning { extra_ms: 1 }, Tuning { extra_ms: 2 })
  for (name, shape) in [
    ("ring", shapes.ring()),
    ("scattered", shapes.scattered()),
    ("spread", shapes.spread()),
  ] {
    expect_time_to_spare(api, name, shape, Stages { start: quick, via, planned: slow })
    expect_time_to_spare(api, "{name}-faster", shape, Stages { start: slow, via, planned: quick })
  }
}

// A write gets about 1 s of CPU time, so a plan that passes here could still be refused on a slower
// machine. To judge that on any machine, this times it against the same plan with no backups, which
// has as much to read, save and send, but nothing to compare. It tries again in case of other load.
fn expect_time_to_spare(api: web.Client, name: Str, shape: Shape, stages: Stages) {
  for attempt in 0..4 {
    plain = time_plan(api, "{name}-plain-{attempt}", Shape { ..shape, backup_count: 0 }, stages)
    taken = time_plan(api, "{name}-{attempt}", shape, stages)
    Console.print("{name}: {taken}, against {plain} with no backups")
    if taken <= plain * 5 { return }
  }

  panic("comparing relays takes too long")
}

// Returns how long the server takes to make, accept and show the shape's plan.
fn time_plan(api: web.Client, name: Str, shape: Shape, stages: Stages) -> Duration {
  substation = enter(api, name, shape, stages.start)
  wanted = plan_for([substation.propose(shape.settings(stages.planned))])
  body = wanted.object("via", shape.settings(stages.via)).finish()

  began = Clock.monotonic()
  _ = api.request("/substations/{name}/plans", web.Request { method: "POST", body: :json(body) })
  id = copy substation.get("plans").at("items").item(0).at("id").text()
  _ = api.request("/substations/{name}/plans/{id}/accept", web.Request { method: "POST" })
  shown = api.request("/substations/{name}/plans/{id}", web.Request { method: "GET" })
  taken = Clock.monotonic() - began

  plan = json.parse(shown.body)
  if plan.at("status").text() != "accepted" or plan.at("steps_left").int() != 2 * relay_count {
    panic("every relay has two safe steps")
  }

  taken
}

// A substation on the server.
data Substation { api: read web.Client, name: Str }

// Enters a substation, with every relay read as intended.
fn enter(api: web.Client, name: Str, shape: Shape, tuning: Tuning) -> Substation {
  from api, name

  body = json.object().put("name", name).object("study", shape.study())
  _ = post(api, "/substations", body.object("settings", shape.settings(tuning)))
  substation = Substation { api, name }
  substation.upload(shape.settings(tuning))
  substation
}

fn Substation.upload(self, found: json.Writer) {
  _ = post(@api, "/substations/{@name}/readings", json.object().object("settings", found))
}

// Returns the new change's id.
fn Substation.propose(self, wanted: json.Writer, base_revision: Int = 1) -> Text {
  body = json.object().put("base_revision", base_revision).put("reason", longest_reason())
  id_of(post(@api, "/substations/{@name}/changes", body.object("settings", wanted)))
}

fn longest_reason() -> Text { "r".repeat(4000) }

fn plan_for(changes: List<Text>) -> json.Writer { json.object().put("changes", changes) }

fn Substation.plan(self, take wanted: json.Writer) -> json.Tree {
  post(@api, "/substations/{@name}/plans", wanted)
}

fn Substation.accept(self, plan: Str) {
  _ = post(@api, "/substations/{@name}/plans/{plan}/accept", json.object())
}

fn Substation.accept_changes(self, changes: List<Text>) { @accept(id_of(@plan(plan_for(changes)))) }

fn Substation.show_plan(self, id: Str) -> json.Tree {
  @api.get_json<json.Tree>("/substations/{@name}/plans/{id}")
}

fn Substation.get(self, list: Str) -> json.Tree {
  @api.get_json<json.Tree>("/substations/{@name}/{list}")
}

fn Substation.has_settings(self, take intended: json.Writer) -> Bool {
  @api.get_json<json.Tree>("/substations/{@name}").at("settings").json() == intended.finish()
}

fn id_of(reply: json.Tree) -> Text { reply.at("id").text() }

fn post(api: web.Client, path: Url, take body: json.Writer) -> json.Tree {
  began = Clock.monotonic()
  reply = api.post_json<json.Tree>(path, body.finish())
  Console.print("POST {Str(path)}: {Clock.monotonic() - began}")
  reply
}

fn log_in(name: Str) -> web.Client {
  url = settings.url("URL") else panic("URL isn't set")
  var api = web.Client { site: web.site(url) }
  login = post(api, "/login", json.object().put("name", name).put("password", "{name} password"))
  api.auth = web.bearer_from_secret(copy login.at("token").text(), url)
  api
}

fn start_server() -> exec.Child {
  began = Clock.monotonic()
  program = settings.program("PROGRAM") else panic("PROGRAM isn't set")
  options = exec.Start {
    output: :pipe,
    error: :inherit,
    overrides: exec.any_environment(),
    settings: [
      exec.EnvVar { name: "ADMIN_NAME", value: "ada" },
      exec.EnvVar { name: "ADMIN_PASSWORD", value: "ada password" },
    ],
  }

  :started(server) = exec.start(program, options) else panic("the server didn't start")
  if Exec.stream(server, :output)?.next() is none { panic("the server never became ready") }
  Console.print("start: {Clock.monotonic() - began}")
  server
}

fn kill_and_restart(edit server: exec.Child) {
  _ = exec.stop(server, :kill, 0s)
  server = start_server()
}
