// What a technician is told between the acceptance of an order and the last of its readings.
import json
import server/scenarios { Reply, TestClient, kill, start }
import ./samples { chain_of, chain_study, flat, just, pair, pair_study, stepped }
import ./scene {
  accept_plan, accept_settings, add_feeder, commission, expect_field, expect_field_failing,
  expect_progress, expect_refused, expect_safe, expect_unsafe, look_at, new_change, of_steps,
  read_relay, remove_feeder, send_plan, send_reading, send_study, short_margin, with_server,
}

test "an accepted order is unsafe for as long as a reading makes it so" with scenarios {
  with_server(() => {
    sam = commission(pair(flat(200), flat(900)), pair_study([1000])).senior
    plan = accept_settings(sam, just("feeder", flat(500)))
    read_relay(sam, "incomer", flat(700))
    expect_unsafe(look_at(sam, plan), "feeder", short_margin(500, 700))

    kill()
    start([])
    expect_unsafe(look_at(sam, plan), "feeder", short_margin(500, 700))
    again = accept_plan(sam, plan)
    expect_refused(again, 409, "not_ready")
    expect_field(sam)

    // The reading has changed neither the book nor the order.
    expect sam.get("/substations/north").json_at("settings")
      == json.encode(pair(flat(500), flat(900)))
    expect look_at(sam, plan).json_at("steps") == plan.json_at("steps")

    read_relay(sam, "incomer", flat(799))
    expect_unsafe(look_at(sam, plan), "feeder", short_margin(500, 799))
    read_relay(sam, "incomer", flat(800))
    expect_safe(look_at(sam, plan))

    // With no step left, none can be unsafe.
    expect send_reading(sam, pair(flat(500), flat(700))).status() == 201
    expect_field_failing(look_at(sam, plan), short_margin(500, 700))
    expect_field(sam, findings: short_margin(500, 700))
  })
}

test "a superseded plan isn't shown as unsafe" with scenarios {
  with_server(() => {
    sam = commission(pair(flat(200), flat(900)), pair_study([1000])).senior
    plan = accept_settings(sam, just("feeder", flat(500)))
    read_relay(sam, "incomer", flat(700))
    expect send_study(sam, 2, pair_study([1000])).status() == 200
    expect_safe(look_at(sam, plan), "superseded")
  })
}

// Has every relay of a chain slowed by 300 ms, which has to start with the grid relay.
fn slow_the_chain() -> (TestClient, Reply) {
  sam = commission(chain_of(flat(200), flat(500), flat(800)), chain_study()).senior
  plan = accept_settings(sam, chain_of(flat(500), flat(800), flat(1100)))
  expect of_steps(plan, "relay") == `"grid" "incomer" "feeder"`
  (sam, plan)
}

test "a step that's taken too early makes the order unsafe until the next would mend it"
    with scenarios {
  with_server(() => {
    (sam, plan) = slow_the_chain()
    read_relay(sam, "feeder", flat(500))
    findings = short_margin(500, 500, `{"relay":"grid","trip_ms":1100}`)
    expect_unsafe(look_at(sam, plan), "grid", findings)
    expect_field(sam, suspected: short_margin(500, 500, `{"relay":"grid","trip_ms":800}`))

    read_relay(sam, "grid", flat(1100))
    expect_field_failing(look_at(sam, plan), findings)
    expect_field(sam, suspected: findings)

    read_relay(sam, "incomer", flat(800))
    expect_safe(look_at(sam, plan))
    expect_field(sam)
  })
}

test "an order that's followed raises no alarm" with scenarios {
  with_server(() => {
    (sam, plan) = slow_the_chain()
    expect_safe(plan)
    expect_field(sam)
    for (relay, delay_ms) in [("grid", 1100), ("incomer", 800), ("feeder", 500)] {
      read_relay(sam, relay, flat(delay_ms))
      expect_safe(look_at(sam, plan))
      expect_field(sam)
    }
  })
}

test "a plan shows its progress while it's accepted or unsafe, and a reading can undo a step"
    with scenarios {
  with_server(() => {
    (sam, plan) = slow_the_chain()
    expect_progress(plan, "false false false", 3, 1)
    read_relay(sam, "feeder", flat(500))
    expect_progress(look_at(sam, plan), "false false true", 2, none)
    read_relay(sam, "grid", flat(1100))
    expect_progress(look_at(sam, plan), "true false true", 1, 2)
    read_relay(sam, "incomer", flat(800))
    expect_progress(look_at(sam, plan), "true true true", 0, none)
    read_relay(sam, "grid", flat(1101))
    expect_progress(look_at(sam, plan), "false true true", 1, 1)

    repair = send_plan(sam, [])
    expect_progress(look_at(sam, repair), "null", none, none)
    read_relay(sam, "grid", flat(1100))
    expect_safe(look_at(sam, repair), "field_changed")
    expect_progress(look_at(sam, repair), "null", none, none)
  })
}

test "a repeated acceptance gets its first reply, whatever has been read since" with scenarios {
  with_server(() => {
    sam = commission(pair(flat(200), flat(900)), pair_study([1000])).senior
    plan = send_plan(sam, [new_change(sam, "feeder", flat(500))])
    keyed = sam.with_header("idempotency-key", "k")
    first = accept_plan(keyed, plan)
    read_relay(sam, "incomer", flat(700))
    expect look_at(sam, plan).text_at("status") == "unsafe"
    expect accept_plan(keyed, plan).body == first.body
  })
}

test "an order is unsafe if a step would let a relay beyond the backup trip too soon"
    with scenarios {
  with_server(() => {
    sam = commission(chain_of(flat(200), stepped(900, 4000, 300), flat(1300)), chain_study()).senior
    plan = accept_settings(sam, just("feeder", flat(500)))
    read_relay(sam, "grid", flat(700))
    findings = `[{"relay":"feeder","backup":"incomer","fault_amps":1000,"relay_ms":500,`
      + `"backup_ms":900,"margin_ms":400,"upstream":{"relay":"grid","trip_ms":700},`
      + `"verdict":"upstream_too_quick"}]`
    expect_unsafe(look_at(sam, plan), "feeder", findings)
  })
}

// The feeder is found 100 ms too slow, and an order to restore it is accepted.
fn order_a_repair() -> (TestClient, Reply) {
  sam = commission(pair(flat(200), flat(900)), pair_study([1000])).senior
  read_relay(sam, "feeder", flat(700))
  expect_field(sam, findings: short_margin(700, 900))
  plan = accept_plan(sam, send_plan(sam, []))
  expect plan.text_at("status") == "accepted"
  (sam, plan)
}

test "a known failure is suspected until its relay is read again" with scenarios {
  with_server(() => {
    (sam, plan) = order_a_repair()
    report = sam.get("/substations/north/field")
    expect report.text_at("relays.feeder.status") == "unread"
    expect report.json_at("relays.feeder.installed") == "null"
    expect_field(sam, suspected: short_margin(700, 900))

    expect send_study(sam, 2, pair_study([1000], margin_ms: 250)).status() == 200
    expect_safe(look_at(sam, plan), "superseded")
    kill()
    start([])
    expect_field(sam, suspected: short_margin(700, 900))

    read_relay(sam, "feeder", flat(700))
    expect_field(sam, findings: short_margin(700, 900))
    read_relay(sam, "feeder", flat(200))
    expect_field(sam)
  })
}

test "nothing is suspected of a relay because an earlier one had its name" with scenarios {
  with_server(() => {
    (sam, _) = order_a_repair()
    remove_feeder(sam, 2)
    expect_field(sam)

    add_feeder(sam, 3, flat(200), pair_study([1000]))
    expect_field(sam)
  })
}
