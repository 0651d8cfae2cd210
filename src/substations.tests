import server/scenarios { kill, start }
import ./scene { hire, north, with_server }

test "a substation is entered once, and survives a crash" with scenarios {
  with_server(() => {
    sam = hire("sam", :senior)
    expect sam.post("/substations", north).int_at("revision") == 1
    kill()
    start([])
    expect sam.post("/substations", north).text_at("error") == "taken"
  })
}

test "a malformed substation is refused" with scenarios {
  with_server(() => {
    sam = hire("sam", :senior)
    for (good, bad) in [
      (`"north"`, `"no/rth"`),
      (`"feeder"`, `""`),
      (`"margin_ms":300`, `"margin_ms":0`),
      (`"delay_ms":200`, `"delay_ms":200.5`),
      (`"delay_ms":200`, `"delay_ms":-1`),
      (`"from_amps":0`, `"from_amps":1`),
      (`"delay_ms":200}`, `"delay_ms":200},{"from_amps":0,"delay_ms":100}`),
      (`[{"from_amps":0,"delay_ms":200}]`, `[]`),
      (`[1000,5000]`, `[]`),
      (`"incomer":{"pickup`, `"feeder":{"pickup`),
    ] {
      expect sam.post("/substations", north.replace(good, bad)).status() == 400
    }
  })
}

test "a substation whose settings don't suit its study is refused with a report" with scenarios {
  with_server(() => {
    sam = hire("sam", :senior)
    slow = sam.post("/substations", north.replace(`"delay_ms":200`, `"delay_ms":301`))
    expect slow.status() == 422 and slow.text_at("error") == "inadequate_margins"
    expect slow.int_at("findings.size") == 2 and slow.int_at("findings.0.margin_ms") == 299

    misspelled = sam.post("/substations", north.replace(`"backup":"incomer"`, `"backup":"Incomer"`))
    expect misspelled.text_at("error") == "unknown_relays"
    expect misspelled.json_at("relays") == `["Incomer"]`

    with_spare = north.replace(`"relays":{`, `"relays":{"spare":{"fault_amps":[1]},`)
    expect sam.post("/substations", with_spare).text_at("error") == "missing_settings"

    expect sam.post("/substations", north).status() == 201  // None of those took the name.
  })
}
