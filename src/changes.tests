import server/scenarios
import ./samples { flat, just }
import ./scene { Crew, hire, open_north, send_change, with_server }

test "a change records just what differs from its base, and leaves the book alone" with scenarios {
  with_server(() => {
    eve = open_north().engineer
    edits = `[{"relay":"feeder","from":{"pickup_amps":400},"to":{"pickup_amps":500}}]`
    whole = send_change(eve, 1, just("feeder", flat(200, 500)))
    expect whole.status() == 201 and whole.json_at("edits") == edits
    expect eve.get("/substations/north/changes/{whole.text_at("id")}").body == whole.body

    one_part = `{"base_revision":1,"reason":"r","settings":{"feeder":{"pickup_amps":500}}}`
    expect eve.post("/substations/north/changes", one_part).json_at("edits") == edits
    expect eve.get("/substations/north").int_at("settings.feeder.pickup_amps") == 400
  })
}

test "an ordinary change's undoes is null, wherever it's shown" with scenarios {
  with_server(() => {
    eve = open_north().engineer
    change = send_change(eve, 1, just("feeder", flat(250)))
    expect change.json_at("undoes") == "null" and not change.body.contains("closed")
    expect eve.get("/substations/north/changes").json_at("items.0.undoes") == "null"

    path = "/substations/north/changes/{change.text_at("id")}"
    expect eve.get(path).json_at("undoes") == "null"
    expect eve.post("{path}/withdraw", "").json_at("undoes") == "null"
  })
}

test "a change needs an engineer, a real revision and relay, and something to do" with scenarios {
  with_server(() => {
    Crew { technician, engineer, .. } = open_north()
    expect send_change(technician, 1, just("feeder", flat(250))).status() == 403
    expect send_change(engineer, 2, just("feeder", flat(250))).text_at("field") == "base_revision"
    expect send_change(engineer, 1, just("cable", flat(250))).text_at("error") == "unknown_relays"
    expect send_change(engineer, 1, just("feeder", flat(200))).text_at("error") == "no_edits"
  })
}

test "a change can be withdrawn once, by its author or a senior" with scenarios {
  with_server(() => {
    Crew { engineer, senior, .. } = open_north()
    ids = [250, 260, 270].map(
      ms => send_change(engineer, 1, just("feeder", flat(ms))).text_at("id")
    )
    paths = ids.map(id => "/substations/north/changes/{id}/withdraw")
    expect hire("eli", :engineer).post(paths[0], "").status() == 403
    expect engineer.post(paths[0], "").text_at("status") == "withdrawn"
    expect senior.post(paths[1], "").text_at("status") == "withdrawn"
    expect engineer.post(paths[1], "").status() == 409

    expect senior.get("/substations/north/changes").int_at("items.size") == 3
    open = senior.get("/substations/north/changes?status=open")
    expect open.int_at("items.size") == 1 and open.text_at("items.0.id") == ids[2]
  })
}
