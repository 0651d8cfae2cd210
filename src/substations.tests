import tasks
import server/scenarios { Reply, TestClient, kill, start }
import ./samples { chain, chain_study, flat, just, pair, pair_study, stepped }
import ./scene {
  Crew, commission, expect_refused, hire, north, open_north, send_reading, send_study,
  send_substation, with_server,
}
import ./study { Relay }

test "a substation is entered once, and survives a crash" with scenarios {
  with_server(() => {
    sam = hire("sam", :senior)
    entered = sam.post("/substations", north)
    expect entered.int_at("revision") == 1
    kill()
    start([])
    expect sam.get("/substations/north").body == entered.body
    expect sam.post("/substations", north).text_at("error") == "taken"
  })
}

test "a malformed substation is refused" with scenarios {
  with_server(() => {
    sam = hire("sam", :senior)
    for (good, bad) in [
      (`"north"`, `"no/rth"`),
      (`"feeder"`, `""`),
      (`"margin_ms":300`, `"margin_ms":0`),
      (`"delay_ms":200`, `"delay_ms":200.5`),
      (`"delay_ms":200`, `"delay_ms":-1`),
      (`"from_amps":0`, `"from_amps":1`),
      (`"delay_ms":200}`, `"delay_ms":200},{"from_amps":0,"delay_ms":100}`),
      (`[{"from_amps":0,"delay_ms":200}]`, `[]`),
      (`[1000,5000]`, `[]`),
      (`"incomer":{"pickup`, `"feeder":{"pickup`),
    ] {
      expect sam.post("/substations", north.replace(good, bad)).status() == 400
    }
  })
}

test "a substation whose settings don't suit its study is refused with a report" with scenarios {
  with_server(() => {
    sam = hire("sam", :senior)
    slow = sam.post("/substations", north.replace(`"delay_ms":200`, `"delay_ms":301`))
    expect_refused(slow, 422, "inadequate_margins")
    expect slow.int_at("findings.size") == 2 and slow.int_at("findings.0.margin_ms") == 299

    misspelled = sam.post("/substations", north.replace(`"backup":"incomer"`, `"backup":"Incomer"`))
    expect misspelled.text_at("error") == "unknown_relays"
    expect misspelled.json_at("relays") == `["Incomer"]`

    with_spare = north.replace(`"relays":{`, `"relays":{"spare":{"fault_amps":[1]},`)
    expect sam.post("/substations", with_spare).text_at("error") == "missing_settings"

    expect sam.post("/substations", north).status() == 201  // None of those took the name.
  })
}

test "anyone on the staff can read the substations and their margins" with scenarios {
  with_server(() => {
    Crew { technician, senior, .. } = open_north()
    expect senior.post("/substations", north.replace("north", "north-2")).status() == 201
    expect send_study(senior, 1, pair_study(margin_ms: 350)).status() == 200

    first = technician.get("/substations?limit=1")
    expect first.json_at("items") == `[{"name":"north","revision":2}]`
    rest = technician.get("/substations?from={first.text_at("next")}")
    expect rest.json_at("items") == `[{"name":"north-2","revision":1}]`

    report = technician.get("/substations/north/margins")
    expect report.int_at("required_ms") == 350 and report.int_at("margins.size") == 3
    expect report.int_at("margins.0.margin_ms") == 400
    expect technician.get("/substations/south").status() == 404
  })
}

test "a new study is refused unless the settings pass it, and the old one is kept" with scenarios {
  with_server(() => {
    sam = open_north().senior
    too_strict = send_study(sam, 1, pair_study(margin_ms: 401))
    expect too_strict.text_at("error") == "inadequate_margins"
    expect send_study(sam, 1, pair_study(margin_ms: 400)).int_at("revision") == 2
    expect sam.get("/substations/north").int_at("study.margin_ms") == 400
    expect sam.get("/substations/north/revisions/1").int_at("study.margin_ms") == 300
    expect sam.get("/substations/north/revisions/3").status() == 404
  })
}

test "a new study adds and removes relays, but can't change a setting" with scenarios {
  with_server(() => {
    sam = open_north().senior
    body = `{"base_revision":1,"study":{"margin_ms":300,"relays":{"incomer":{"fault_amps":[8000]},`
      + `"cable":{"backup":"incomer","fault_amps":[900]}}},`
      + `"settings":{"RELAY":{"pickup_amps":1,"delays":[{"from_amps":0,"delay_ms":5}]}}}`

    refused = sam.put("/substations/north/study", body.replace("RELAY", "incomer"))
    expect refused.text_at("error") == "already_set"

    revised = sam.put("/substations/north/study", body.replace("RELAY", "cable"))
    expect revised.int_at("settings.cable.delays.0.delay_ms") == 5
    expect revised.int_at("settings.incomer.delays.0.delay_ms") == 600
    expect not revised.contains("feeder")
  })
}

// `more` has any further members of the request, each after a comma.
fn send_raw_study(sam: TestClient, base_revision: Int, study: Str, more: Str = "") -> Reply {
  sam.put(
    "/substations/north/study",
    "\{\"base_revision\":{base_revision},\"study\":{study}{more}}",
  )
}

fn without_backups(take study: Study, relays: [Name]) -> Text {
  for name in relays { study.relays[name].backup = none }
  json.encode(study)
}

fn expect_backup_removed(refusal: Reply, relays: Str) {
  expect_refused(refusal, 422, "backup_removed")
  expect refusal.json_at("relays") == relays
}

test "a study takes away a relay's backup only if no_backup names the relay" with scenarios {
  with_server(() => {
    sam = open_north().senior
    var alone = pair_study()
    alone.relays.swap_remove("incomer")
    left_out = without_backups(pair_study(), ["feeder"])
    null = json.encode(pair_study()).replace(`"backup":"incomer"`, `"backup":null`)
    for study in [left_out, null, without_backups(alone, ["feeder"])] {
      for more in ["", `,"no_backup":null`, `,"no_backup":["incomer"]`] {
        expect_backup_removed(send_raw_study(sam, 1, study, more), `["feeder"]`)
      }
    }

    expect sam.get("/substations/north").int_at("revision") == 1
    expect send_raw_study(sam, 1, left_out, `,"no_backup":["feeder"]`).status() == 200
    expect send_raw_study(sam, 2, left_out).status() == 200
  })
}

test "other names in no_backup have no effect, then or later" with scenarios {
  with_server(() => {
    sam = open_north().senior
    study = json.encode(pair_study())
    expect send_raw_study(sam, 1, study, `,"no_backup":["feeder","spare"]`).json_at("study")
      == study
    refusal = send_raw_study(sam, 2, without_backups(pair_study(), ["feeder"]))
    expect_backup_removed(refusal, `["feeder"]`)
  })
}

test "a relay can be given another backup with no list" with scenarios {
  with_server(() => {
    var study = pair_study()
    study.relays["tie"] = Relay { fault_amps: [8000] }
    study.relays["feeder"].backup = "tie"
    added = ",\"settings\":{json.encode(just("tie", flat(500)))}"
    expect send_raw_study(open_north().senior, 1, json.encode(study), added).status() == 200
  })
}

test "backup_removed names every such relay, and comes after the other refusals" with scenarios {
  with_server(() => {
    sam = commission(chain(flat(200), flat(600)), chain_study()).senior
    study = without_backups(chain_study(), ["feeder", "incomer"])
    expect_backup_removed(send_raw_study(sam, 1, study), `["feeder","incomer"]`)
    expect_backup_removed(send_raw_study(sam, 1, study, `,"no_backup":["feeder"]`), `["incomer"]`)

    expect send_raw_study(sam, 2, study).text_at("error") == "out_of_date"
    expect send_raw_study(sam, 1, study.replace("1000", "1")).text_at("error")
      == "inadequate_margins"
    expect send_raw_study(sam, 1, study.replace("grid", "spare")).text_at("error")
      == "missing_settings"
    for (relay, error) in [("grid", "already_set"), ("spare", "unknown_relays")] {
      added = ",\"settings\":{json.encode(just(relay, flat(500)))}"
      expect send_raw_study(sam, 1, study, added).text_at("error") == error
    }
  })
}

test "of two studies that are sent at once, only one is saved" with scenarios {
  with_server(() => {
    seniors = [open_north().senior, hire("sue", :senior)]
    statuses = simulate(only: [], () => tasks.map_index(2, i => {
      send_study(seniors[i], 1, pair_study(margin_ms: 350 + i)).status()
    }))

    expect statuses.sorted() == [200, 409]
  })
}

test "fault currents are compared as they're listed, even out of order or twice" with scenarios {
  with_server(() => {
    sam = commission(pair(flat(200), flat(500)), pair_study([5000, 1000, 5000])).senior
    shown = comparisons_in(sam.get("/substations/north/margins"), "margins")
    expect shown.map(each => Int(each.fault_amps)) == [5000, 1000, 5000, 8000]

    expect send_reading(sam, pair(flat(200), flat(499))).status() == 201
    findings = comparisons_in(sam.get("/substations/north/field"), "findings")
    expect findings.map(each => Int(each.fault_amps)) == [5000, 1000, 5000]
    expect findings.all(each => each.verdict is :short_margin)
  })
}

fn comparisons_in(reply: Reply, list: Str) -> List<Comparison> {
  json.decode<List<Comparison>>(reply.json_at(list))
}

test "a relay that's its own backup has no margin" with scenarios {
  with_server(() => {
    var study = pair_study()
    study.relays["feeder"] = Relay { backup: "feeder", fault_amps: [1000] }
    study.relays.swap_remove("incomer")
    refusal = send_substation(hire("sam", :senior), just("feeder", flat(200)), study)
    expect_refused(refusal, 422, "inadequate_margins")
    expect comparisons_in(refusal, "findings")
        .map(each => (each.verdict, each.relay_ms, each.backup_ms))
      == [(:short_margin, some(200), some(200))]
  })
}

test "upstream is the quickest relay beyond the backup, or the nearest of those that tie"
    with scenarios {
  (top_ms, upstream) =
    each((800, `{"relay":"grid","trip_ms":800}`), (799, `{"relay":"top","trip_ms":799}`))
  with_server(() => {
    var relays = Map<Name, Relay>(), settings = Settings()
    relays["top"] = Relay { fault_amps: [9000] }
    relays["grid"] = Relay { backup: "top", fault_amps: [9000] }
    relays["incomer"] = Relay { backup: "grid", fault_amps: [8000] }
    relays["feeder"] = Relay { backup: "incomer", fault_amps: [1000] }
    settings["top"] = stepped(top_ms, 8000, 1100)
    settings["grid"] = flat(800)
    settings["incomer"] = flat(500)
    settings["feeder"] = flat(200)

    sam = commission(settings, Study { margin_ms: 300, relays }).senior
    report = sam.get("/substations/north/margins")
    expect report.text_at("margins.3.relay") == "feeder"
    expect report.json_at("margins.3.upstream") == upstream
  })
}
