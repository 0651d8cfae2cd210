// What the scenes share. They run the real server on a simulated network, disk and clock.
import json
import server/scenarios { Reply, TestClient, anonymous, as_user }
import ./access { Role }
import ./main
import ./samples { flat, just, pair, pair_study }
import ./setting { Setting }
import ./study { Name, Settings, Study }

pub fn with_server(scene: fn()) {
  scenarios.run(main.main, settings: ["ADMIN_NAME=ada", "ADMIN_PASSWORD=ada password"], scene)
}

pub fn try_login(name: Str, password: Str) -> Reply {
  anonymous().post("/login", json.object().put("name", name).put("password", password).finish())
}

pub fn logged_in(name: Str) -> TestClient {
  as_user(name).with_login(try_login(name, "{name} password"))
}

pub fn new_account(name: Str, role: Role) -> Text {
  json.object().put("name", name).put("password", "{name} password").put("role", role).finish()
}

// Has the admin make an account, and logs in to it.
pub fn hire(name: Str, role: Role) -> TestClient {
  expect logged_in("ada").post("/accounts", new_account(name, role)).status() == 201
  logged_in(name)
}

// A feeder that trips after 200 ms, and its backup, which trips after 600 ms.
pub const north = """
  \{"name":"north",
   "study":\{"margin_ms":300,"relays":\{
     "feeder":\{"backup":"incomer","fault_amps":[1000,5000]},
     "incomer":\{"fault_amps":[8000]}}},
   "settings":\{
     "feeder":\{"pickup_amps":400,"delays":[\{"from_amps":0,"delay_ms":200}]},
     "incomer":\{"pickup_amps":400,"delays":[\{"from_amps":0,"delay_ms":600}]}}}
  """

pub data Crew { technician: TestClient, engineer: TestClient, senior: TestClient }

// Hires one person in each role, and enters the substation "north", with every relay unread.
pub fn open_north(
  settings: Settings = pair(flat(200), flat(600)),
  study: Study = pair_study(),
) -> Crew {
  senior = hire("sam", :senior)
  expect send_substation(senior, settings, study).status() == 201
  Crew { technician: hire("tom", :technician), engineer: hire("eve", :engineer), senior }
}

// Like `open_north`, and every relay has been read and found as intended.
pub fn commission(
  settings: Settings = pair(flat(200), flat(600)),
  study: Study = pair_study(),
) -> Crew {
  crew = open_north(settings, study)
  expect send_reading(crew.technician, settings).status() == 201
  crew
}

pub fn send_substation(client: TestClient, settings: Settings, study: Study) -> Reply {
  body = json.object().put("name", "north").put("study", study).put("settings", settings)
  client.post("/substations", body.finish())
}

pub fn send_study(
  client: TestClient,
  base_revision: Int,
  study: Study,
  added: Settings = Map(),
) -> Reply {
  var body = json.object().put("base_revision", base_revision).put("study", study)
  if not added.is_empty() { body = body.put("settings", added) }
  client.put("/substations/north/study", body.finish())
}

pub fn remove_feeder(sam: TestClient, base_revision: Int) {
  var study = pair_study()
  study.relays.swap_remove("feeder")
  expect send_study(sam, base_revision, study).status() == 200
}

pub fn add_feeder(
  sam: TestClient,
  base_revision: Int,
  setting: Setting,
  study: Study = pair_study(),
) {
  expect send_study(sam, base_revision, study, just("feeder", setting)).status() == 200
}

pub fn send_reading(client: TestClient, settings: Settings, read_at: Moment? = none) -> Reply {
  body = json.object().put("settings", settings).put("read_at", read_at).finish()
  client.post("/substations/north/readings", body)
}

pub fn send_change(client: TestClient, base_revision: Int, settings: Settings) -> Reply {
  body = json.object().put("base_revision", base_revision).put("reason", "A new motor")
  client.post("/substations/north/changes", body.put("settings", settings).finish())
}

// Proposes a change to one relay, and returns its id.
pub fn new_change(
  client: TestClient,
  relay: Name,
  setting: Setting,
  base_revision: Int = 1,
) -> Text {
  send_change(client, base_revision, just(relay, setting)).text_at("id")
}

pub fn send_undo(client: TestClient, change: Str, reason: Str = "Nuisance trips") -> Reply {
  body = json.object().put("reason", reason).finish()
  client.post("/substations/north/changes/{change}/undo", body)
}

pub fn send_plan(client: TestClient, changes: List<Text>) -> Reply {
  client.post("/substations/north/plans", json.object().put("changes", changes).finish())
}

pub fn accept_plan(client: TestClient, plan: Reply) -> Reply {
  client.post("/substations/north/plans/{plan.text_at("id")}/accept", "")
}

// Has a plan for these settings accepted, and returns it.
pub fn accept_settings(sam: TestClient, settings: Settings) -> Reply {
  plan = accept_plan(sam, send_plan(sam, [send_change(sam, 1, settings).text_at("id")]))
  expect plan.text_at("status") == "accepted"
  plan
}

pub fn read_relay(client: TestClient, relay: Name, setting: Setting) {
  expect send_reading(client, just(relay, setting)).status() == 201
}

pub fn read_as_intended(client: TestClient) {
  intended = json.decode<Settings>(client.get("/substations/north").json_at("settings"))
  expect send_reading(client, intended).status() == 201
}

pub fn read_and_plan(sam: TestClient, changes: List<Text>) -> Reply {
  read_as_intended(sam)
  send_plan(sam, changes)
}

pub fn accept_changes(sam: TestClient, changes: List<Text>) {
  expect accept_plan(sam, read_and_plan(sam, changes)).status() == 200
}

// Fetches the latest plan again. The list has to give it the same status and count of steps.
pub fn look_at(client: TestClient, plan: Reply) -> Reply {
  shown = client.get("/substations/north/plans/{plan.text_at("id")}")
  listed = client.get("/substations/north/plans")
  for name in ["status", "steps_left"] {
    expect listed.json_at("items.0.{name}") == shown.json_at(name)
  }

  shown
}

// One field of each step, as JSON.
pub fn of_steps(plan: Reply, name: Str) -> Text {
  List.filled_by(plan.int_at("steps.size"), at => plan.json_at("steps.{at}.{name}")).join(" ")
}

pub fn expect_refused(reply: Reply, status: Int, error: Str) {
  expect reply.status() == status and reply.text_at("error") == error
}

pub fn expect_progress(plan: Reply, done: Str, steps_left: Int?, next_step: Int?) {
  expect of_steps(plan, "done") == done
  expect plan.json_at("steps_left") == json.encode(steps_left)
  expect plan.json_at("next_step") == json.encode(next_step)
}

pub fn expect_safe(plan: Reply, status: Str = "accepted") {
  expect plan.text_at("status") == status
  expect plan.json_at("unsafe_step") == "null" and plan.json_at("findings") == "[]"
}

pub fn expect_unsafe(plan: Reply, step: Str, findings: Str) {
  expect plan.text_at("status") == "unsafe"
  expect plan.text_at("unsafe_step") == step and plan.json_at("findings") == findings
}

pub fn expect_field_failing(plan: Reply, findings: Str) {
  expect plan.text_at("status") == "field_failing"
  expect plan.json_at("unsafe_step") == "null" and plan.json_at("findings") == findings
}

pub fn expect_field(client: TestClient, findings: Str = "[]", suspected: Str = "[]") {
  report = client.get("/substations/north/field")
  expect report.json_at("findings") == findings and report.json_at("suspected") == suspected
}

// The findings if the incomer doesn't wait long enough for the feeder, at each of these currents.
pub fn short_margin(
  feeder_ms: Int,
  incomer_ms: Int,
  upstream: Str = "null",
  at_amps: List<Int> = [1000],
) -> Text {
  findings = at_amps.map(amps => {
    "\{\"relay\":\"feeder\",\"backup\":\"incomer\",\"fault_amps\":{amps},"
      + "\"relay_ms\":{feeder_ms},\"backup_ms\":{incomer_ms},\"margin_ms\":{incomer_ms - feeder_ms},"
      + "\"upstream\":{upstream},\"verdict\":\"short_margin\"}"
  })

  "[{findings.join(",")}]"
}
