// What the scenes share. They run the real server on a simulated network, disk and clock.
import json
import server/scenarios { Reply, TestClient, anonymous, as_user }
import ./access { Role }
import ./main
import ./samples { flat, just, pair, pair_study }
import ./setting { Setting }
import ./study { Margin, Name, Settings, Study }

pub fn with_server(scene: fn()) {
  scenarios.run(main.main, settings: ["ADMIN_NAME=ada", "ADMIN_PASSWORD=ada password"], scene)
}

pub fn try_login(name: Str, password: Str) -> Reply {
  anonymous().post("/login", json.object().put("name", name).put("password", password).finish())
}

pub fn logged_in(name: Str) -> TestClient {
  as_user(name).with_login(try_login(name, "{name} password"))
}

pub fn new_account(name: Str, role: Role) -> Text {
  json.object().put("name", name).put("password", "{name} password").put("role", role).finish()
}

// Has the admin make an account, and logs in to it.
pub fn hire(name: Str, role: Role) -> TestClient {
  expect logged_in("ada").post("/accounts", new_account(name, role)).status() == 201
  logged_in(name)
}

// A feeder that trips after 200 ms, and its backup, which trips after 600 ms.
pub const north = """
  \{"name":"north",
   "study":\{"margin_ms":300,"relays":\{
     "feeder":\{"backup":"incomer","fault_amps":[1000,5000]},
     "incomer":\{"fault_amps":[8000]}}},
   "settings":\{
     "feeder":\{"pickup_amps":400,"delays":[\{"from_amps":0,"delay_ms":200}]},
     "incomer":\{"pickup_amps":400,"delays":[\{"from_amps":0,"delay_ms":600}]}}}
  """

pub data Crew { technician: TestClient, engineer: TestClient, senior: TestClient }

// Hires one person in each role, and enters the substation "north".
pub fn open_north() -> Crew {
  senior = hire("sam", :senior)
  expect senior.post("/substations", north).status() == 201
  Crew { technician: hire("tom", :technician), engineer: hire("eve", :engineer), senior }
}

// The body of a request that keeps north's relays, and requires this margin.
pub fn study_with_margin(base_revision: Int, margin_ms: Margin) -> Text {
  study = Study { ..pair_study(), margin_ms }
  json.object().put("base_revision", base_revision).put("study", study).finish()
}

pub fn send_reading(client: TestClient, settings: Settings, read_at: Moment? = none) -> Reply {
  body = json.object().put("settings", settings).put("read_at", read_at).finish()
  client.post("/substations/north/readings", body)
}

pub fn send_change(client: TestClient, base_revision: Int, settings: Settings) -> Reply {
  body = json.object().put("base_revision", base_revision).put("reason", "A new motor")
  client.post("/substations/north/changes", body.put("settings", settings).finish())
}

// Like `open_north`, and both relays have been read and found as intended.
pub fn commission_north() -> Crew {
  crew = open_north()
  expect send_reading(crew.technician, pair(flat(200), flat(600))).status() == 201
  crew
}

// Proposes a change to one relay, and returns its id.
pub fn new_change(
  client: TestClient,
  relay: Name,
  setting: Setting,
  base_revision: Int = 1,
) -> Text {
  send_change(client, base_revision, just(relay, setting)).text_at("id")
}

pub fn send_undo(client: TestClient, change: Str, reason: Str = "Nuisance trips") -> Reply {
  body = json.object().put("reason", reason).finish()
  client.post("/substations/north/changes/{change}/undo", body)
}

pub fn send_plan(client: TestClient, changes: List<Text>) -> Reply {
  client.post("/substations/north/plans", json.object().put("changes", changes).finish())
}

pub fn accept_plan(client: TestClient, plan: Reply) -> Reply {
  client.post("/substations/north/plans/{plan.text_at("id")}/accept", "")
}
