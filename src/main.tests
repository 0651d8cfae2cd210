import server/scenarios { kill, start }
import ./scene { north, sign_up }

fn with_server(scene: fn()) { scenarios.run(main, scene) }

test "a substation is entered once, and survives a crash" with scenarios {
  with_server(() => {
    sam = sign_up("sam")
    expect sam.post("/substations", north).int_at("revision") == 1
    kill()
    start([])
    expect sam.post("/substations", north).text_at("error") == "taken"
  })
}

test "a malformed substation is refused" with scenarios {
  with_server(() => {
    sam = sign_up("sam")
    for (good, bad) in [
      (`"north"`, `"no/rth"`),
      (`"feeder"`, `""`),
      (`"margin_ms":300`, `"margin_ms":0`),
      (`"delay_ms":200`, `"delay_ms":200.5`),
      (`"delay_ms":200`, `"delay_ms":-1`),
      (`"from_amps":0`, `"from_amps":1`),
      (`"delay_ms":200}`, `"delay_ms":200},{"from_amps":0,"delay_ms":100}`),
      (`[{"from_amps":0,"delay_ms":200}]`, `[]`),
      (`[1000,5000]`, `[]`),
      (`"incomer":{"pickup`, `"feeder":{"pickup`),
    ] {
      expect sam.post("/substations", north.replace(good, bad)).status() == 400
    }
  })
}
