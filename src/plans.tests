import tasks
import server/scenarios { Reply, wait }
import ./samples { chain, chain_study, flat, just, pair, pair_study }
import ./scene {
  Crew, accept_plan, commission, expect_refused, hire, new_change, north, of_steps, open_north,
  send_plan, send_reading, send_study, with_server,
}

test "a change that fails alone passes with another engineer's, in a safe order" with scenarios {
  with_server(() => {
    (eve, eli) = (commission().engineer, hire("eli", :engineer))
    feeder = new_change(eve, "feeder", flat(500))
    incomer = new_change(eli, "incomer", flat(850))
    expect send_plan(eve, [feeder]).text_at("error") == "inadequate_margins"

    plan = send_plan(eve, [feeder, incomer])
    expect plan.status() == 201 and of_steps(plan, "relay") == `"incomer" "feeder"`
    expect plan.json_at("steps.0.from") == json.encode(flat(600))
    expect plan.json_at("steps.0.to") == json.encode(flat(850))
    expect plan.int_at("margins.0.margin_ms") == 350

    expect eli.get("/substations/north/plans/{plan.text_at("id")}").body == plan.body
    expect eli.get("/substations/north/plans").int_at("items.size") == 1
    expect eli.get("/substations/north").int_at("revision") == 1
  })
}

test "two changes that each pass are reported if they fail together" with scenarios {
  with_server(() => {
    eve = commission().engineer
    feeder = new_change(eve, "feeder", flat(300))
    incomer = new_change(eve, "incomer", flat(500))
    expect send_plan(eve, [feeder]).status() == 201 and send_plan(eve, [incomer]).status() == 201

    together = send_plan(eve, [feeder, incomer])
    expect together.status() == 422 and together.int_at("findings.0.margin_ms") == 200
  })
}

test "a conflict is reported once, with the changes that are part of it" with scenarios {
  with_server(() => {
    eve = commission().engineer
    delays = [250, 260, 270].map(ms => new_change(eve, "feeder", flat(ms)))
    threshold = new_change(eve, "feeder", flat(200, 500))
    expected = ConflictReport {
      slot: format.Flat(merge.Slot { relay: "feeder", part: :delays }),
      cause: :edits_disagree,
      changes: delays,
    }

    expect send_plan(eve, delays + [threshold]).json_at("conflicts") == "[{json.encode(expected)}]"
    expect send_plan(eve, [delays[0], threshold]).json_at("steps.0.to")
      == json.encode(flat(250, 500))
  })
}

test "an order starts from what's in the field, and not from the book" with scenarios {
  with_server(() => {
    Crew { technician, engineer, .. } = open_north()
    change = new_change(engineer, "feeder", flat(300))
    _ = send_reading(technician, just("feeder", flat(200)))
    unread = send_plan(engineer, [change])
    expect unread.text_at("error") == "unread_relays" and unread.json_at("relays") == `["incomer"]`

    _ = send_reading(technician, just("incomer", flat(500)))
    expect of_steps(send_plan(engineer, [change]), "relay") == `"incomer" "feeder"`
    expect of_steps(send_plan(engineer, []), "relay") == `"incomer"`

    _ = send_reading(technician, pair(flat(400), flat(500)))
    expect send_plan(engineer, [change]).text_at("error") == "no_safe_order"
  })
}

test "a plan needs an engineer, and open changes to its own substation" with scenarios {
  with_server(() => {
    Crew { technician, engineer, senior } = commission()
    change = new_change(engineer, "feeder", flat(300))
    expect send_plan(technician, [change]).status() == 403

    expect senior.post("/substations", north.replace("north", "south")).status() == 201
    elsewhere = engineer.post("/substations/south/plans", "\{\"changes\":[\"{change}\"]}")
    expect elsewhere.text_at("field") == "changes[0]"

    _ = engineer.post("/substations/north/changes/{change}/withdraw", "")
    expect send_plan(engineer, [change]).text_at("error") == "closed"
  })
}

test "a plan may list 20 changes, and one that's repeated is merged once" with scenarios {
  with_server(() => {
    sam = commission(pair(flat(200), flat(500))).senior
    change = new_change(sam, "feeder", flat(150))
    plan = send_plan(sam, List.filled(20, change))
    expect plan.status() == 201 and plan.int_at("steps.size") == 1
    expect plan.json_at("changes") == json.encode([change])
    expect send_plan(sam, List.filled(21, change)).status() == 400
  })
}

fn status_of(plan: Reply, crew: Crew) -> Text {
  crew.technician.get("/substations/north/plans/{plan.text_at("id")}").text_at("status")
}

test "only a senior accepts a plan, which then becomes the book" with scenarios {
  with_server(() => {
    Crew { technician, engineer, senior } = commission()
    change = new_change(engineer, "feeder", flat(300))
    plan = send_plan(engineer, [change])
    for person in [technician, engineer] { expect accept_plan(person, plan).status() == 403 }
    expect accept_plan(senior, plan).text_at("status") == "accepted"
    expect accept_plan(senior, plan).status() == 409

    book = senior.get("/substations/north")
    expect book.int_at("revision") == 2 and book.text_at("plan") == plan.text_at("id")
    expect book.json_at("settings") == json.encode(pair(flat(300), flat(600)))
    expect senior.get("/substations/north/changes/{change}").text_at("status") == "accepted"
  })
}

test "a plan can't be accepted once the field, a change or the book has moved" with scenarios {
  with_server(() => {
    crew = commission()
    change = new_change(crew.engineer, "feeder", flat(300))
    plan = send_plan(crew.engineer, [change])

    _ = send_reading(crew.technician, just("incomer", flat(500)))
    expect status_of(plan, crew) == "field_changed"
      and accept_plan(crew.senior, plan).status() == 409
    _ = send_reading(crew.technician, just("incomer", flat(600)))
    expect status_of(plan, crew) == "ready"

    expected = each("change_withdrawn", "book_changed")
    if expected == "change_withdrawn" {
      _ = crew.engineer.post("/substations/north/changes/{change}/withdraw", "")
    } else {
      _ = send_study(crew.senior, 1, pair_study(margin_ms: 400))
    }

    expect status_of(plan, crew) == expected and accept_plan(crew.senior, plan).status() == 409
  })
}

test "after a plan is accepted, the next waits for a new reading of its relays" with scenarios {
  with_server(() => {
    crew = commission()
    first = send_plan(crew.engineer, [new_change(crew.engineer, "incomer", flat(900))])
    earlier = Clock.now()
    wait(1h)
    _ = accept_plan(crew.senior, first)

    change = new_change(crew.engineer, "feeder", flat(600), 2)
    expect send_reading(crew.technician, just("incomer", flat(600)), earlier).status() == 409
    expect send_plan(crew.engineer, [change]).json_at("relays") == `["incomer"]`

    // Nobody has installed the first plan, so the feeder has to wait for the incomer.
    _ = send_reading(crew.technician, just("incomer", flat(600)))
    second = send_plan(crew.engineer, [change])
    expect of_steps(second, "relay") == `"incomer" "feeder"`
    expect accept_plan(crew.senior, second).status() == 200
    expect status_of(first, crew) == "superseded"
  })
}

test "a change to an old revision merges, unless it would overwrite an edit" with scenarios {
  with_server(() => {
    Crew { technician, engineer, senior } = commission()
    _ = accept_plan(senior, send_plan(engineer, [new_change(engineer, "feeder", flat(250))]))
    _ = send_reading(technician, just("feeder", flat(250)))

    threshold = send_plan(engineer, [new_change(engineer, "feeder", flat(200, 500))])
    expect threshold.json_at("steps.0.to") == json.encode(flat(250, 500))
    delay = send_plan(engineer, [new_change(engineer, "feeder", flat(150))])
    expect delay.text_at("conflicts.0.cause") == "changed_in_book"
  })
}

test "of two plans that are unsafe together and accepted at once, only one is" with scenarios {
  with_server(() => {
    Crew { engineer, senior, .. } = commission()
    seniors = [senior, hire("sue", :senior)]
    changes = [
      new_change(engineer, "feeder", flat(300)),
      new_change(engineer, "incomer", flat(500)),
    ]
    plans = changes.map(change => send_plan(engineer, [change]))
    statuses =
      simulate(only: [], () => tasks.map_index(2, i => accept_plan(seniors[i], plans[i]).status()))
    expect statuses.sorted() == [200, 409]
    expect engineer.get("/substations/north/margins").int_at("margins.0.margin_ms") == 300
  })
}

test "a change that's withdrawn as its plan is accepted ends up one or the other" with scenarios {
  with_server(() => {
    Crew { engineer, senior, .. } = commission()
    change = new_change(engineer, "feeder", flat(300))
    path = "/substations/north/changes/{change}"
    plan = send_plan(engineer, [change])
    statuses = simulate(only: [], () => tasks.map_index(2, i => {
      if i == 0 {
        accept_plan(senior, plan).status()
      } else {
        engineer.post("{path}/withdraw", "").status()
      }
    }))

    saved =
      (engineer.get(path).text_at("status"), engineer.get("/substations/north").int_at("revision"))
    expect (statuses == [200, 409] and saved == ("accepted", 2))
      or (statuses == [409, 200] and saved == ("withdrawn", 1))
  })
}

test "a reading that arrives as a plan is accepted is never lost" with scenarios {
  with_server(() => {
    Crew { technician, engineer, senior } = commission()
    plan = send_plan(engineer, [new_change(engineer, "feeder", flat(300))])
    statuses = simulate(only: [], () => tasks.map_index(2, i => {
      if i == 0 {
        accept_plan(senior, plan).status()
      } else {
        send_reading(technician, just("feeder", flat(250))).status()
      }
    }))

    // If the reading came first, the plan is out of date. If it came second, it's the latest news.
    report = engineer.get("/substations/north/field")
    expect report.json_at("relays.feeder.installed") == json.encode(flat(250))
    expect (statuses == [200, 201] and report.int_at("revision") == 2)
      or (statuses == [409, 201] and report.int_at("revision") == 1)
  })
}

test "whatever fails, a plan is accepted wholly or not at all, and only once" with scenarios {
  with_server(() => {
    Crew { engineer, senior, .. } = commission()
    change = new_change(engineer, "feeder", flat(300))
    plan = send_plan(engineer, [change])
    keyed = senior.with_header("idempotency-key", "k")
    reply = simulate(() => accept_plan(keyed, plan))

    saved = (
      engineer.get("/substations/north").int_at("revision"),
      engineer.get("/substations/north/changes/{change}").text_at("status"),
      engineer.get("/substations/north/field").text_at("relays.feeder.status"),
    )

    expect saved == (2, "accepted", "unread")
      or (saved == (1, "open", "as_intended") and reply.end is not :status(200))
    expect accept_plan(keyed, plan).status() == 200
    expect engineer.get("/substations/north").int_at("revision") == 2
  })
}

test "a change can't let a relay further upstream trip before the nearest one" with scenarios {
  with_server(() => {
    sam = commission(chain(flat(1000), flat(600, 2000)), chain_study()).senior

    // The grid relay would now see the feeder's 1,000 A fault, and trip 400 ms before it.
    plan = send_plan(sam, [new_change(sam, "grid", flat(600, 800))])
    expect_refused(plan, 422, "inadequate_margins")
    expect plan.text_at("findings.0.verdict") == "upstream_too_quick"
    expect plan.json_at("findings.0.upstream") == `{"relay":"grid","trip_ms":600}`
  })
}
