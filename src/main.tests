// These tests find every route by themselves, including any that's added later.
import json
import server/access_test { Customer }
import server/request_search
import server/scenarios
import ./samples { flat, just, pair, pair_study, stepped }
import ./scene { hire, logged_in, north, with_server }
import ./study { Relay }

// Takes a substation of this name through a reading, a change, a plan and an undo, so that every
// route has something to work on.
fn set_up(name: Str) -> Customer {
  senior = hire("{name}-senior", :senior)
  engineer = hire("{name}-engineer", :engineer)
  technician = hire("{name}-technician", :technician)
  path = "/substations/{name}"
  expect senior.post("/substations", north.replace("north", name)).status() == 201

  var study = pair_study()
  study.relays["cable"] = Relay { backup: "incomer", fault_amps: [900, 3000] }
  revised = json.object()
    .put("base_revision", 1)
    .put("study", study)
    .put("settings", just("cable", flat(100)))
  expect senior.put("{path}/study", revised.finish()).status() == 200

  for fast_ms in [100, 150] {
    book = engineer.get(path)
    reading = "\{\"settings\":{book.json_at("settings")}}"
    expect technician.post("{path}/readings", reading).status() == 201

    settings = pair(stepped(200, 3000, fast_ms), stepped(700, 3000, 600))
    body = json.object().put("base_revision", book.int_at("revision")).put("reason", name)
    change = engineer.post("{path}/changes", body.put("settings", settings).finish()).text_at("id")
    via = pair(stepped(200, 3000, 120), stepped(800, 3000, 600))
    wanted = json.object().put("changes", [change]).put("via", via)
    plan = engineer.post("{path}/plans", wanted.finish()).text_at("id")

    // The second plan is left ready.
    if fast_ms == 100 {
      expect senior.post("{path}/plans/{plan}/accept", "").status() == 200
      undo = json.object().put("reason", name).finish()
      expect engineer.post("{path}/changes/{change}/undo", undo).status() == 201
    }
  }

  Customer {
    people: [senior, engineer, technician],
    staff: [logged_in("ada")],
    refused: [
      (technician, "POST PUT /substations/* except /substations/:substation/readings"),
      (engineer, "POST /substations"),
      (engineer, "PUT /substations/:substation/study"),
      (engineer, "POST /substations/:substation/plans/:id/accept"),
      (senior, "POST PATCH /accounts/*"),
    ],
  }
}

// All of the staff share every substation, so this is a test of roles and of signing in.
test "each route refuses strangers, and the roles that it isn't for" with scenarios {
  set_time_limit(5m)
  access_test.run(with_server, set_up, [:shared("/*")])
}

test "no sequence of requests breaks a rule or causes a panic" (seed: request_search.Seed)
    with scenarios {
  set_time_limit(5m)
  request_search.run(with_server, seed, set_up)
}
