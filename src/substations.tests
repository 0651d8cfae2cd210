import tasks
import server/scenarios { kill, start }
import ./scene { Crew, hire, north, open_north, study_with_margin, with_server }

test "a substation is entered once, and survives a crash" with scenarios {
  with_server(() => {
    sam = hire("sam", :senior)
    entered = sam.post("/substations", north)
    expect entered.int_at("revision") == 1
    kill()
    start([])
    expect sam.get("/substations/north").body == entered.body
    expect sam.post("/substations", north).text_at("error") == "taken"
  })
}

test "a malformed substation is refused" with scenarios {
  with_server(() => {
    sam = hire("sam", :senior)
    for (good, bad) in [
      (`"north"`, `"no/rth"`),
      (`"feeder"`, `""`),
      (`"margin_ms":300`, `"margin_ms":0`),
      (`"delay_ms":200`, `"delay_ms":200.5`),
      (`"delay_ms":200`, `"delay_ms":-1`),
      (`"from_amps":0`, `"from_amps":1`),
      (`"delay_ms":200}`, `"delay_ms":200},{"from_amps":0,"delay_ms":100}`),
      (`[{"from_amps":0,"delay_ms":200}]`, `[]`),
      (`[1000,5000]`, `[]`),
      (`"incomer":{"pickup`, `"feeder":{"pickup`),
    ] {
      expect sam.post("/substations", north.replace(good, bad)).status() == 400
    }
  })
}

test "a substation whose settings don't suit its study is refused with a report" with scenarios {
  with_server(() => {
    sam = hire("sam", :senior)
    slow = sam.post("/substations", north.replace(`"delay_ms":200`, `"delay_ms":301`))
    expect slow.status() == 422 and slow.text_at("error") == "inadequate_margins"
    expect slow.int_at("findings.size") == 2 and slow.int_at("findings.0.margin_ms") == 299

    misspelled = sam.post("/substations", north.replace(`"backup":"incomer"`, `"backup":"Incomer"`))
    expect misspelled.text_at("error") == "unknown_relays"
    expect misspelled.json_at("relays") == `["Incomer"]`

    with_spare = north.replace(`"relays":{`, `"relays":{"spare":{"fault_amps":[1]},`)
    expect sam.post("/substations", with_spare).text_at("error") == "missing_settings"

    expect sam.post("/substations", north).status() == 201  // None of those took the name.
  })
}

test "anyone on the staff can read the substations and their margins" with scenarios {
  with_server(() => {
    Crew { technician, senior, .. } = open_north()
    expect senior.post("/substations", north.replace("north", "north-2")).status() == 201
    expect senior.put("/substations/north/study", study_with_margin(1, 350)).status() == 200

    first = technician.get("/substations?limit=1")
    expect first.json_at("items") == `[{"name":"north","revision":2}]`
    rest = technician.get("/substations?from={first.text_at("next")}")
    expect rest.json_at("items") == `[{"name":"north-2","revision":1}]`

    report = technician.get("/substations/north/margins")
    expect report.int_at("required_ms") == 350 and report.int_at("margins.size") == 3
    expect report.int_at("margins.0.margin_ms") == 400
    expect technician.get("/substations/south").status() == 404
  })
}

test "a new study is refused unless the settings pass it, and the old one is kept" with scenarios {
  with_server(() => {
    sam = open_north().senior
    too_strict = sam.put("/substations/north/study", study_with_margin(1, 401))
    expect too_strict.text_at("error") == "inadequate_margins"
    expect sam.put("/substations/north/study", study_with_margin(1, 400)).int_at("revision") == 2
    expect sam.get("/substations/north").int_at("study.margin_ms") == 400
    expect sam.get("/substations/north/revisions/1").int_at("study.margin_ms") == 300
    expect sam.get("/substations/north/revisions/3").status() == 404
  })
}

test "a new study adds and removes relays, but can't change a setting" with scenarios {
  with_server(() => {
    sam = open_north().senior
    body = `{"base_revision":1,"study":{"margin_ms":300,"relays":{"incomer":{"fault_amps":[8000]},`
      + `"cable":{"backup":"incomer","fault_amps":[900]}}},`
      + `"settings":{"RELAY":{"pickup_amps":1,"delays":[{"from_amps":0,"delay_ms":5}]}}}`

    refused = sam.put("/substations/north/study", body.replace("RELAY", "incomer"))
    expect refused.text_at("error") == "already_set"

    revised = sam.put("/substations/north/study", body.replace("RELAY", "cable"))
    expect revised.int_at("settings.cable.delays.0.delay_ms") == 5
    expect revised.int_at("settings.incomer.delays.0.delay_ms") == 600
    expect not revised.contains("feeder")
  })
}

test "of two studies that are sent at once, only one is saved" with scenarios {
  with_server(() => {
    seniors = [open_north().senior, hire("sue", :senior)]
    statuses = simulate(only: [], () => tasks.map_index(2, i => {
      seniors[i].put("/substations/north/study", study_with_margin(1, 350 + i)).status()
    }))

    expect statuses.sorted() == [200, 409]
  })
}
