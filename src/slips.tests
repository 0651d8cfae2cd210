// What an accepted plan says when a slip leaves the field failing the margin check.
import server/scenarios { Reply, TestClient, kill, start }
import ./samples { flat, just, pair, pair_study }
import ./scene {
  accept_plan, accept_settings, commission, expect_field_failing, expect_progress, expect_refused,
  expect_safe, look_at, read_relay, send_plan, send_study, short_margin, with_server,
}

test "a step that's set wrongly makes the plan field_failing until the margin is back"
    with scenarios {
  with_server(() => {
    sam = commission(pair(flat(200), flat(500))).senior
    plan = accept_settings(sam, pair(flat(300), flat(600)))
    read_relay(sam, "incomer", flat(60))
    shown = look_at(sam, plan)
    expect_field_failing(shown, short_margin(200, 60, at_amps: [1000, 5000]))
    expect_progress(shown, "false false", 2, 1)

    kill()
    start([])
    expect look_at(sam, plan).body == shown.body
    again = accept_plan(sam, plan)
    expect_refused(again, 409, "not_ready")

    read_relay(sam, "incomer", flat(450))
    expect_field_failing(look_at(sam, plan), short_margin(200, 450, at_amps: [1000, 5000]))
    read_relay(sam, "incomer", flat(550))
    expect_safe(look_at(sam, plan))
    expect_progress(look_at(sam, plan), "false false", 2, 1)
    read_relay(sam, "incomer", flat(600))
    expect_safe(look_at(sam, plan))
    expect_progress(look_at(sam, plan), "true false", 1, 2)
  })
}

test "a step that's taken early is judged with the unread relay as the plan found it"
    with scenarios {
  with_server(() => {
    sam = commission(pair(flat(200), flat(500))).senior
    plan = accept_settings(sam, pair(flat(300), flat(600)))
    read_relay(sam, "feeder", flat(300))
    expect_field_failing(look_at(sam, plan), short_margin(300, 500, at_amps: [1000, 5000]))
    expect_progress(look_at(sam, plan), "false true", 1, 1)
  })
}

test "unsafe and superseded come before field_failing, which needs no step to be left"
    with scenarios {
  with_server(() => {
    sam = commission(pair(flat(200), flat(500))).senior
    plan = accept_settings(sam, just("feeder", flat(150)))
    read_relay(sam, "incomer", flat(100))
    shown = look_at(sam, plan)
    expect shown.text_at("status") == "unsafe" and shown.text_at("unsafe_step") == "feeder"

    read_relay(sam, "feeder", flat(150))
    expect_field_failing(look_at(sam, plan), short_margin(150, 100, at_amps: [1000, 5000]))
    expect_progress(look_at(sam, plan), "true", 0, none)

    expect send_study(sam, 2, pair_study()).status() == 200
    expect_safe(look_at(sam, plan), "superseded")
  })
}

test "a repair raises no alarm while every relay is as its plan found it" with scenarios {
  with_server(() => {
    sam = commission(pair(flat(200), flat(500))).senior
    read_relay(sam, "feeder", flat(450))
    plan = accept_plan(sam, send_plan(sam, []))
    expect_safe(plan)
    expect_safe(look_at(sam, plan))
    read_relay(sam, "feeder", flat(450))
    expect_safe(look_at(sam, plan))

    read_relay(sam, "feeder", flat(440))
    expect_field_failing(look_at(sam, plan), short_margin(440, 500, at_amps: [1000, 5000]))
    expect_progress(look_at(sam, plan), "false", 1, 1)
    read_relay(sam, "feeder", flat(200))
    expect_safe(look_at(sam, plan))
    expect_progress(look_at(sam, plan), "true", 0, none)
  })
}
