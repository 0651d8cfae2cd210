import server/scenarios { Reply }
import ./samples { flat, just, pair }
import ./scene {
  Crew, commission_north, hire, new_change, north, open_north, send_plan, send_reading, with_server,
}

fn order_of(plan: Reply) -> List<Text> {
  List.filled_by(plan.int_at("steps.size"), i => plan.text_at("steps.{i}.relay"))
}

test "a change that fails alone passes with another engineer's, in a safe order" with scenarios {
  with_server(() => {
    (eve, eli) = (commission_north().engineer, hire("eli", :engineer))
    feeder = new_change(eve, "feeder", flat(500))
    incomer = new_change(eli, "incomer", flat(850))
    expect send_plan(eve, [feeder]).text_at("error") == "inadequate_margins"

    plan = send_plan(eve, [feeder, incomer])
    expect plan.status() == 201 and order_of(plan) == ["incomer", "feeder"]
    expect plan.json_at("steps.0.from") == json.encode(flat(600))
    expect plan.json_at("steps.0.to") == json.encode(flat(850))
    expect plan.int_at("margins.0.margin_ms") == 350

    expect eli.get("/substations/north/plans/{plan.text_at("id")}").body == plan.body
    expect eli.get("/substations/north/plans").int_at("items.size") == 1
    expect eli.get("/substations/north").int_at("revision") == 1
  })
}

test "two changes that each pass are reported if they fail together" with scenarios {
  with_server(() => {
    eve = commission_north().engineer
    feeder = new_change(eve, "feeder", flat(300))
    incomer = new_change(eve, "incomer", flat(500))
    expect send_plan(eve, [feeder]).status() == 201 and send_plan(eve, [incomer]).status() == 201

    together = send_plan(eve, [feeder, incomer])
    expect together.status() == 422 and together.int_at("findings.0.margin_ms") == 200
  })
}

test "a conflict is reported once, with the changes that are part of it" with scenarios {
  with_server(() => {
    eve = commission_north().engineer
    delays = [250, 260, 270].map(ms => new_change(eve, "feeder", flat(ms)))
    threshold = new_change(eve, "feeder", flat(200, 500))
    expected = ConflictReport {
      relay: "feeder",
      part: :delays,
      cause: :edits_disagree,
      changes: delays,
    }

    expect send_plan(eve, delays + [threshold]).json_at("conflicts") == "[{json.encode(expected)}]"
    expect send_plan(eve, [delays[0], threshold]).json_at("steps.0.to")
      == json.encode(flat(250, 500))
  })
}

test "an order starts from what's in the field, and not from the book" with scenarios {
  with_server(() => {
    Crew { technician, engineer, .. } = open_north()
    change = new_change(engineer, "feeder", flat(300))
    _ = send_reading(technician, just("feeder", flat(200)))
    unread = send_plan(engineer, [change])
    expect unread.text_at("error") == "unread_relays" and unread.json_at("relays") == `["incomer"]`

    _ = send_reading(technician, just("incomer", flat(500)))
    expect order_of(send_plan(engineer, [change])) == ["incomer", "feeder"]
    expect order_of(send_plan(engineer, [])) == ["incomer"]

    _ = send_reading(technician, pair(flat(400), flat(500)))
    expect send_plan(engineer, [change]).text_at("error") == "no_safe_order"
  })
}

test "a plan needs an engineer, and open changes to its own substation" with scenarios {
  with_server(() => {
    Crew { technician, engineer, senior } = commission_north()
    change = new_change(engineer, "feeder", flat(300))
    expect send_plan(technician, [change]).status() == 403

    expect senior.post("/substations", north.replace("north", "south")).status() == 201
    elsewhere = engineer.post("/substations/south/plans", "\{\"changes\":[\"{change}\"]}")
    expect elsewhere.text_at("field") == "changes[0]"

    _ = engineer.post("/substations/north/changes/{change}/withdraw", "")
    expect send_plan(engineer, [change]).text_at("error") == "closed"
  })
}
