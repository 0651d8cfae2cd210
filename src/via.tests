// Orders that go by way of temporary settings, from the request to the last reading.
import json
import server/scenarios { Reply, TestClient, kill, start }
import ./samples { chain_of, chain_study, flat, just, pair, stepped }
import ./scene {
  accept_plan, commission, expect_field, expect_field_failing, expect_progress, expect_refused,
  expect_safe, expect_unsafe, look_at, new_change, of_steps, read_relay, send_change, send_plan,
  send_reading, send_undo, short_margin, with_server,
}
import ./setting { DelayRow, Millis, Setting }
import ./study { Name, Relay, Settings, Study }

fn curve(low_ms: Millis, high_ms: Millis) -> Setting { stepped(low_ms, 4000, high_ms) }
fn present() -> Settings { pair(curve(600, 100), curve(900, 400)) }
fn regraded() -> Settings { pair(curve(500, 200), curve(800, 500)) }
fn slow_incomer() -> Settings { just("incomer", curve(900, 500)) }

// Enters the pair and proposes its regrade, in which neither relay can go first.
fn propose_regrade() -> (TestClient, List<Text>) {
  sam = commission(present()).senior
  (sam, [send_change(sam, 1, regraded()).text_at("id")])
}

fn send_via(client: TestClient, changes: List<Text>, via: Settings?) -> Reply {
  body = json.object().put("changes", changes).put("via", via)
  client.post("/substations/north/plans", body.finish())
}

fn accept_regrade() -> (TestClient, Reply) {
  (sam, changes) = propose_regrade()
  (sam, accept_plan(sam, send_via(sam, changes, slow_incomer())))
}

fn status_in_field(client: TestClient, relay: Name) -> Text {
  client.get("/substations/north/field").text_at("relays.{relay}.status")
}

// Expects the relay's step to leave `nearest` too little margin, at this current and these times.
fn expect_blocked(refusal: Reply, relay: Name, nearest: Name, amps: Int, times: [Int; 2]) {
  expect_refused(refusal, 422, "no_safe_order")
  at = "blocked.{relay}"
  expect refusal.text_at("{at}.verdict") == "short_margin"
  expect refusal.text_at("{at}.relay") == nearest and refusal.int_at("{at}.fault_amps") == amps
  expect [refusal.int_at("{at}.relay_ms"), refusal.int_at("{at}.backup_ms")] == times
}

test "a regrade that has no direct order goes by way of a slower incomer" with scenarios {
  with_server(() => {
    (sam, changes) = propose_regrade()
    refusal = send_plan(sam, changes)
    expect refusal.json_at("relays") == `["feeder","incomer"]`
    expect_blocked(refusal, "feeder", "feeder", 5000, [200, 400])
    expect_blocked(refusal, "incomer", "feeder", 1000, [600, 800])
    expect refusal.json_at("suggested_via") == json.encode(slow_incomer())
    expect send_via(sam, changes, Settings()).body == refusal.body

    // This one moves no relay, but it isn't empty.
    expect send_via(sam, changes, present()).json_at("suggested_via") == "null"

    plan = send_via(sam, changes, slow_incomer())
    expect plan.status() == 201 and plan.text_at("status") == "ready"
    expect of_steps(plan, "relay") == `"incomer" "feeder" "incomer"`
    expect of_steps(plan, "temporary") == "true false false"
    for at, (from, to) in [
      (curve(900, 400), curve(900, 500)),
      (curve(600, 100), curve(500, 200)),
      (curve(900, 500), curve(800, 500)),
    ] {
      expect plan.json_at("steps.{at}.from") == json.encode(from)
      expect plan.json_at("steps.{at}.to") == json.encode(to)
    }

    expect_progress(plan, "null null null", none, none)
  })
}

test "a blocked step shows a failure with the backup, in preference to one beyond it"
    with scenarios {
  with_server(() => {
    intended = chain_of(flat(400), curve(900, 700), flat(1000))
    sam = commission(intended, chain_study([1000, 5000])).senior
    read_relay(sam, "feeder", flat(200))
    read_relay(sam, "incomer", curve(900, 450))
    read_relay(sam, "grid", curve(450, 1000))

    refusal = send_plan(sam, [])
    expect_blocked(refusal, "feeder", "feeder", 5000, [400, 450])
    expect_blocked(refusal, "grid", "feeder", 5000, [200, 450])
    expect ["relay", "verdict", "fault_amps"].map(name => refusal.json_at("blocked.incomer.{name}"))
      == [`"feeder"`, `"upstream_too_quick"`, "1000"]
  })
}

test "an order is followed until its temporary setting is gone" with scenarios {
  with_server(() => {
    (sam, plan) = accept_regrade()
    expect sam.get("/substations/north").json_at("settings") == json.encode(regraded())
    expect_progress(plan, "false false false", 3, 1)
    expect look_at(sam, plan).body == plan.body
    expect_field(sam)

    stages: List<(Name, Setting, Text, Int, Int?)> = [
      ("incomer", curve(900, 500), "true false false", 2, 2),
      ("feeder", curve(500, 200), "true true false", 1, 3),
      ("incomer", curve(800, 500), "true true true", 0, none),
    ]

    for (relay, setting, done, steps_left, next_step) in stages {
      read_relay(sam, relay, setting)
      shown = look_at(sam, plan)
      expect_progress(shown, done, steps_left, next_step)
      expect_safe(shown)
      expect_field(sam)

      kill()
      start([])
      expect look_at(sam, plan).body == shown.body
    }
  })
}

test "a relay is temporary only at that setting, and only once its plan is accepted"
    with scenarios {
  with_server(() => {
    (sam, changes) = propose_regrade()
    plan = send_via(sam, changes, slow_incomer())
    read_relay(sam, "incomer", curve(900, 500))
    expect status_in_field(sam, "incomer") == "differs"
    read_relay(sam, "incomer", curve(900, 400))
    expect accept_plan(sam, plan).status() == 200

    for (high_ms, status) in [(400, "differs"), (501, "differs"), (500, "temporary")] {
      read_relay(sam, "incomer", curve(900, high_ms))
      expect status_in_field(sam, "incomer") == status
    }

    read_relay(sam, "feeder", curve(900, 500))
    kill()
    start([])
    expect status_in_field(sam, "incomer") == "temporary"
    expect status_in_field(sam, "feeder") == "differs"

    expect send_reading(sam, regraded()).status() == 201
    for name, _ in regraded() { expect status_in_field(sam, name) == "as_intended" }
  })
}

test "a via is refused if it's unsafe, doesn't help or names an unknown relay" with scenarios {
  with_server(() => {
    (sam, changes) = propose_regrade()
    too_quick = send_via(sam, changes, just("incomer", curve(899, 500)))
    expect_refused(too_quick, 422, "unsafe_via")
    expect too_quick.json_at("findings") == short_margin(600, 899)

    second_leg = send_via(sam, changes, just("incomer", curve(900, 499)))
    expect_blocked(second_leg, "feeder", "feeder", 5000, [200, 499])
    expect second_leg.json_at("suggested_via") == "null"

    // Neither leg has a safe order here, and the refusal is about the first.
    first_leg = send_via(sam, changes, pair(curve(400, 300), curve(700, 600)))
    expect_blocked(first_leg, "feeder", "feeder", 5000, [300, 400])

    spare = send_via(sam, changes, just("spare", flat(900)))
    expect_refused(spare, 422, "unknown_relays")
    expect spare.json_at("relays") == `["spare"]`
    expect sam.get("/substations/north/plans").int_at("items.size") == 0
  })
}

test "conflicts, inadequate margins and unread relays come before a bad via" with scenarios {
  via = each(just("incomer", flat(1)), just("spare", flat(900)))
  with_server(() => {
    (sam, _) = accept_regrade()
    changes = [700, 800].map(ms => new_change(sam, "feeder", flat(ms), 2))
    expect_refused(send_via(sam, changes, via), 422, "conflicts")
    expect_refused(send_via(sam, [changes[0]], via), 422, "inadequate_margins")
    expect_refused(send_via(sam, [], via), 422, "unread_relays")
  })
}

test "a relay has no step in a leg if it's already there, even if the field fails" with scenarios {
  with_server(() => {
    sam = commission(pair(flat(200), flat(600))).senior
    read_relay(sam, "feeder", flat(400))
    direct = send_plan(sam, [])
    expect of_steps(direct, "temporary") == "false"

    vias: List<Settings?> = [
      none,
      Settings(),
      just("feeder", flat(400)),
      pair(flat(200), flat(600)),
    ]
    for via in vias {
      expect send_via(sam, [], via).json_at("steps") == direct.json_at("steps")
    }
  })
}

// Two feeders share an incomer, and each is found 10 ms too slow.
fn find_two_slow_feeders() -> TestClient {
  var relays = Map<Name, Relay>(), settings = Settings()
  for name in ["east", "west"] {
    relays[name] = Relay { backup: "incomer", fault_amps: [1000] }
    settings[name] = flat(200)
  }

  relays["incomer"] = Relay { fault_amps: [8000] }
  settings["incomer"] = flat(500)
  sam = commission(settings, Study { margin_ms: 300, relays }).senior
  for name in ["east", "west"] { read_relay(sam, name, flat(210)) }
  sam
}

test "a relay that ends where it began isn't done until the steps between are" with scenarios {
  with_server(() => {
    sam = find_two_slow_feeders()
    refusal = send_plan(sam, [])
    expect_blocked(refusal, "east", "west", 1000, [210, 500])
    expect refusal.json_at("suggested_via") == "null"

    plan = accept_plan(sam, send_via(sam, [], just("incomer", flat(510))))
    expect of_steps(plan, "relay") == `"incomer" "east" "west" "incomer"`
    expect of_steps(plan, "to.delays.0.delay_ms") == "510 200 200 500"
    report = sam.get("/substations/north/field")
    expect report.int_at("suspected.size") == 2
    expect [0, 1].map(at => report.text_at("suspected.{at}.relay")) == ["east", "west"]
    expect report.text_at("relays.incomer.status") == "unread"

    read_relay(sam, "incomer", flat(500))
    expect_progress(look_at(sam, plan), "false false false false", 4, 1)
    read_relay(sam, "incomer", flat(510))
    for name in ["east", "west"] { read_relay(sam, name, flat(200)) }
    expect_progress(look_at(sam, plan), "true true true false", 1, 4)
    read_relay(sam, "incomer", flat(500))
    expect_progress(look_at(sam, plan), "true true true true", 0, none)

    read_relay(sam, "west", flat(210))
    expect_progress(look_at(sam, plan), "false true false false", 3, 1)
  })
}

test "a temporary step can be unsafe, and is done if its relay's last is taken early"
    with scenarios {
  with_server(() => {
    (sam, plan) = accept_regrade()
    read_relay(sam, "feeder", curve(601, 100))
    expect_unsafe(look_at(sam, plan), "incomer", short_margin(601, 900))
    expect_progress(look_at(sam, plan), "false false false", 3, none)

    read_relay(sam, "feeder", curve(600, 100))
    read_relay(sam, "incomer", curve(800, 500))
    expect_field_failing(look_at(sam, plan), short_margin(600, 800))
    expect_progress(look_at(sam, plan), "true false true", 1, 2)
    expect_field(sam, findings: short_margin(600, 800))
  })
}

test "a new plan can start from a temporary setting, and supersedes the old one" with scenarios {
  with_server(() => {
    (sam, first) = accept_regrade()
    read_relay(sam, "incomer", curve(900, 500))
    read_relay(sam, "feeder", curve(600, 100))
    second = send_plan(sam, [])
    expect of_steps(second, "relay") == `"feeder" "incomer"`
    expect of_steps(second, "temporary") == "false false"

    expect accept_plan(sam, second).status() == 200
    superseded = sam.get("/substations/north/plans/{first.text_at("id")}")
    expect_safe(superseded, "superseded")
    expect_progress(superseded, "null null null", none, none)
    read_relay(sam, "incomer", curve(900, 500))
    expect status_in_field(sam, "incomer") == "differs"
  })
}

test "a suggestion has the higher threshold, and the planned setting of a relay that isn't stuck"
    with scenarios {
  with_server(() => {
    var settings = present(), planned = regraded(), via = slow_incomer()
    settings["grid"] = curve(1200, 700)
    planned["grid"] = curve(1200, 800)
    planned["incomer"].pickup_amps = 600
    via["grid"] = curve(1200, 800)
    via["incomer"].pickup_amps = 600

    sam = commission(settings, chain_study([1000, 5000])).senior
    change = send_change(sam, 1, planned).text_at("id")
    refusal = send_plan(sam, [change])
    expect refusal.json_at("relays") == `["feeder","incomer"]`
    expect refusal.json_at("suggested_via") == json.encode(via)

    plan = send_via(sam, [change], via)
    expect of_steps(plan, "relay") == `"grid" "incomer" "feeder" "incomer"`
    expect of_steps(plan, "temporary") == "false true false false"
  })
}

// Rows whose delays fall by 1 ms every `width` amps.
fn falling_rows(count: Size, from_amps: Int, width: Int, delay_ms: Int) -> List<DelayRow> {
  List.filled_by(count, at => DelayRow {
    from_amps: from_amps + width * at,
    delay_ms: delay_ms - at,
  })
}

test "a suggested table may have 32 rows, and there's no suggestion if it needs 33" with scenarios {
  extra_rows = each(15, 16)
  with_server(() => {
    var settings = present(), planned = regraded()
    low_rows = falling_rows(15, 0, 10, 2000) + [DelayRow { from_amps: 150, delay_ms: 900 }]
    settings["incomer"].delays = low_rows + settings["incomer"].delays[1..]
    planned["incomer"].delays =
      planned["incomer"].delays + falling_rows(extra_rows, 9000, 1000, 499)

    sam = commission(settings).senior
    change = send_change(sam, 1, planned).text_at("id")
    suggested = send_plan(sam, [change]).json_at("suggested_via")
    if extra_rows == 15 {
      via = json.decode<Settings>(suggested)
      expect via["incomer"].delays == low_rows + planned["incomer"].delays[1..]
      expect via["incomer"].delays.size == 32 and send_via(sam, [change], via).status() == 201
    } else {
      expect suggested == "null"
    }
  })
}

test "undoing a regrade after its first step takes back just that step" with scenarios {
  with_server(() => {
    (sam, regrade) = accept_regrade()
    read_relay(sam, "incomer", curve(900, 500))
    read_relay(sam, "feeder", curve(600, 100))

    plan = send_plan(sam, [send_undo(sam, regrade.text_at("changes.0")).text_at("id")])
    expect of_steps(plan, "relay") == `"incomer"` and of_steps(plan, "temporary") == "false"
    expect plan.json_at("steps.0.from") == json.encode(curve(900, 500))
    expect plan.json_at("steps.0.to") == json.encode(curve(900, 400))

    first = "/substations/north/plans/{regrade.text_at("id")}"
    expect sam.get(first).text_at("status") == "accepted"
    expect accept_plan(sam, plan).status() == 200
    expect sam.get(first).text_at("status") == "superseded"
  })
}
