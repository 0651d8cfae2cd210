// What an accepted plan says when a slip leaves the field failing the margin check.
import server/scenarios { Reply, TestClient, kill, start }
import ./samples { flat, just, pair, pair_study }
import ./scene {
  accept_plan, accept_settings, commission, expect_progress, expect_safe, look_at, read_relay,
  send_plan, send_study, with_server,
}

// Expects a finding with these times at each of the feeder's currents.
fn expect_slip(plan: Reply, feeder_ms: Int, incomer_ms: Int) {
  expect plan.text_at("status") == "field_failing" and plan.json_at("unsafe_step") == "null"
  expect plan.int_at("findings.size") == 2
  for at, amps in [1000, 5000] {
    shown = ["fault_amps", "relay_ms", "backup_ms"].map(name => plan.int_at("findings.{at}.{name}"))
    expect shown == [amps, feeder_ms, incomer_ms]
  }
}

test "a step that's set wrongly makes the plan field_failing until the margin is back"
    with scenarios {
  with_server(() => {
    sam = commission(pair(flat(200), flat(500))).senior
    plan = accept_settings(sam, pair(flat(300), flat(600)))
    read_relay(sam, "incomer", 60)
    shown = look_at(sam, plan)
    expect_slip(shown, 200, 60)
    expect_progress(shown, "false false", 2, 1)

    kill()
    start([])
    expect look_at(sam, plan).body == shown.body
    again = accept_plan(sam, plan)
    expect again.status() == 409 and again.text_at("error") == "not_ready"

    read_relay(sam, "incomer", 450)
    expect_slip(look_at(sam, plan), 200, 450)
    read_relay(sam, "incomer", 550)
    expect_safe(look_at(sam, plan))
    expect_progress(look_at(sam, plan), "false false", 2, 1)
    read_relay(sam, "incomer", 600)
    expect_safe(look_at(sam, plan))
    expect_progress(look_at(sam, plan), "true false", 1, 2)
  })
}

test "a step that's taken early is judged with the unread relay as the plan found it"
    with scenarios {
  with_server(() => {
    sam = commission(pair(flat(200), flat(500))).senior
    plan = accept_settings(sam, pair(flat(300), flat(600)))
    read_relay(sam, "feeder", 300)
    expect_slip(look_at(sam, plan), 300, 500)
    expect_progress(look_at(sam, plan), "false true", 1, 1)
  })
}

test "unsafe and superseded come before field_failing, which needs no step to be left"
    with scenarios {
  with_server(() => {
    sam = commission(pair(flat(200), flat(500))).senior
    plan = accept_settings(sam, just("feeder", flat(150)))
    read_relay(sam, "incomer", 100)
    shown = look_at(sam, plan)
    expect shown.text_at("status") == "unsafe" and shown.text_at("unsafe_step") == "feeder"

    read_relay(sam, "feeder", 150)
    expect_slip(look_at(sam, plan), 150, 100)
    expect_progress(look_at(sam, plan), "true", 0, none)

    expect send_study(sam, 2, pair_study()).status() == 200
    expect_safe(look_at(sam, plan), "superseded")
  })
}

test "a repair raises no alarm while every relay is as its plan found it" with scenarios {
  with_server(() => {
    sam = commission(pair(flat(200), flat(500))).senior
    read_relay(sam, "feeder", 450)
    plan = accept_plan(sam, send_plan(sam, []))
    expect_safe(plan)
    expect_safe(look_at(sam, plan))
    read_relay(sam, "feeder", 450)
    expect_safe(look_at(sam, plan))

    read_relay(sam, "feeder", 440)
    expect_slip(look_at(sam, plan), 440, 500)
    expect_progress(look_at(sam, plan), "false", 1, 1)
    read_relay(sam, "feeder", 200)
    expect_safe(look_at(sam, plan))
    expect_progress(look_at(sam, plan), "true", 0, none)
  })
}
