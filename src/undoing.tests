// Undoing an accepted change, from the request to the revision that has the old settings back.
import json
import tasks
import server/scenarios { Reply, TestClient, kill, start }
import ./merge { Edit }
import ./samples { delay, flat, pair, pickup }
import ./scene {
  Crew, accept_changes, accept_plan, add_feeder, commission, expect_refused, hire, logged_in,
  look_at, new_account, new_change, north, of_steps, read_and_plan, remove_feeder, send_change,
  send_plan, send_undo, with_server,
}
import ./study { Settings }

fn at_first() -> Settings { pair(flat(200), flat(500, 800)) }
fn slowed() -> Settings { pair(flat(300), flat(600, 800)) }
fn speeding_up() -> List<Edit> { [delay("feeder", 300, 200), delay("incomer", 600, 500)] }

// Has a change that slows both relays accepted as revision 2, and returns its id.
fn accept_slowing() -> (TestClient, Text) {
  sam = commission(at_first()).senior
  slowing = send_change(sam, 1, slowed()).text_at("id")
  accept_changes(sam, [slowing])
  (sam, slowing)
}

// Expects an undo with just these edits, and returns its id.
fn expect_undo(client: TestClient, change: Str, edits: List<Edit>) -> Text {
  undo = send_undo(client, change)
  expect undo.status() == 201 and undo.text_at("undoes") == change
  expect undo.json_at("edits") == json.encode(edits)
  undo.text_at("id")
}

// Expects an undo to be refused, and the list of changes to stay as it was.
fn expect_no_undo(client: TestClient, change: Str, status: Int, error: Str) -> Reply {
  listed = client.get("/substations/north/changes").body
  refusal = send_undo(client, change)
  expect_refused(refusal, status, error)
  expect client.get("/substations/north/changes").body == listed
  refusal
}

fn expect_book(client: TestClient, revision: Int, settings: Settings) {
  book = client.get("/substations/north")
  expect book.int_at("revision") == revision and book.json_at("settings") == json.encode(settings)
}

test "another engineer's undo brings the old settings back, once it's accepted" with scenarios {
  with_server(() => {
    (sam, slowing) = accept_slowing()
    paths = ["", "/field", "/changes/{slowing}"].map(rest => "/substations/north{rest}")
    shown = paths.map(path => sam.get(path).body)

    account = logged_in("ada").post("/accounts", new_account("eli", :engineer))
    undo = send_undo(logged_in("eli"), slowing, "Too slow for the cable")
    expect undo.status() == 201 and undo.text_at("status") == "open"
    expect undo.text_at("reason") == "Too slow for the cable"
    expect undo.text_at("proposed.by") == account.text_at("id")
    expect undo.int_at("base_revision") == 2 and undo.text_at("undoes") == slowing
    expect undo.json_at("edits") == json.encode(speeding_up())
    expect paths.map(path => sam.get(path).body) == shown
    expect_book(sam, 2, slowed())

    plan = read_and_plan(sam, [undo.text_at("id")])
    expect of_steps(plan, "relay") == `"feeder" "incomer"`
    expect accept_plan(sam, plan).status() == 200
    expect_book(sam, 3, at_first())

    kill()
    start([])
    listed = sam.get("/substations/north/changes?status=accepted")
    expect listed.int_at("items.size") == 2 and listed.text_at("items.1.id") == slowing
    expect listed.text_at("items.0.undoes") == slowing
      and listed.json_at("items.1.undoes") == "null"
  })
}

test "an undo can be undone in turn, and that can be withdrawn" with scenarios {
  with_server(() => {
    (sam, slowing) = accept_slowing()
    undo = expect_undo(sam, slowing, speeding_up())
    accept_changes(sam, [undo])

    eli = hire("eli", :engineer)
    redo = expect_undo(eli, undo, [delay("feeder", 200, 300), delay("incomer", 500, 600)])
    plan = read_and_plan(sam, [redo])
    expect of_steps(plan, "relay") == `"incomer" "feeder"`
    expect eli.post("/substations/north/changes/{redo}/withdraw", "").text_at("undoes") == undo
    expect look_at(sam, plan).text_at("status") == "change_withdrawn"
  })
}

test "an undo keeps a later edit of another part" with scenarios {
  with_server(() => {
    (sam, slowing) = accept_slowing()
    accept_changes(sam, [new_change(sam, "feeder", flat(300, 450), 2)])
    accept_changes(sam, [expect_undo(sam, slowing, speeding_up())])
    expect_book(sam, 4, pair(flat(200, 450), flat(500, 800)))
  })
}

test "an undo conflicts with a later edit of the same part, until that's undone" with scenarios {
  with_server(() => {
    (sam, slowing) = accept_slowing()
    later = new_change(sam, "feeder", flat(250), 2)
    accept_changes(sam, [later])

    undo = expect_undo(sam, slowing, speeding_up())
    expect sam.get("/substations/north/changes/{undo}").int_at("base_revision") == 2
    expect read_and_plan(sam, [undo]).text_at("conflicts.0.cause") == "changed_in_book"

    accept_changes(sam, [expect_undo(sam, later, [delay("feeder", 250, 300)])])
    accept_changes(sam, [undo])
    expect_book(sam, 5, at_first())
  })
}

test "a second undo of the same change alters nothing more" with scenarios {
  with_server(() => {
    (sam, slowing) = accept_slowing()
    for revision in [3, 4] {
      accept_changes(sam, [expect_undo(sam, slowing, speeding_up())])
      expect_book(sam, revision, at_first())
    }
  })
}

test "changes that were accepted in one plan are undone one by one" with scenarios {
  with_server(() => {
    sam = commission(at_first()).senior
    feeder = new_change(sam, "feeder", flat(300))
    incomer = new_change(sam, "incomer", flat(600, 800))
    accept_changes(sam, [feeder, incomer])

    undo = expect_undo(sam, incomer, [delay("incomer", 600, 500)])
    alone = read_and_plan(sam, [undo])
    expect_refused(alone, 422, "inadequate_margins")
    expect alone.int_at("findings.size") == 2
    for at, amps in [1000, 5000] {
      shown =
        ["fault_amps", "relay_ms", "backup_ms"].map(name => alone.int_at("findings.{at}.{name}"))
      expect shown == [amps, 300, 500]
    }

    both = read_and_plan(sam, [undo, expect_undo(sam, feeder, [delay("feeder", 300, 200)])])
    expect both.text_at("status") == "ready" and both.int_at("steps.size") == 2
  })
}

test "only an accepted change can be undone" with scenarios {
  with_server(() => {
    sam = commission(at_first()).senior
    slowing = send_change(sam, 1, slowed()).text_at("id")
    _ = read_and_plan(sam, [slowing])
    _ = expect_no_undo(sam, slowing, 409, "not_accepted")
    expect sam.post("/substations/north/changes/{slowing}/withdraw", "").status() == 200
    _ = expect_no_undo(sam, slowing, 409, "not_accepted")
    _ = expect_no_undo(sam, "unknown", 404, "not_found")
  })
}

test "an undo needs an engineer, just a reason, and the change's own substation" with scenarios {
  with_server(() => {
    (sam, slowing) = accept_slowing()
    _ = expect_no_undo(hire("tia", :technician), slowing, 403, "wrong_role")
    _ = expect_no_undo(logged_in("ada"), slowing, 403, "wrong_role")
    for size in [0, 4001] {
      expect send_undo(sam, slowing, "r".repeat(size)).status() == 400
    }

    for body in [`{}`, `{"reason":"r","base_revision":2}`] {
      expect sam.post("/substations/north/changes/{slowing}/undo", body).status() == 400
    }

    expect sam.post("/substations", north.replace("north", "south")).status() == 201
    for other in ["south", "unknown"] {
      expect sam.post("/substations/{other}/changes/{slowing}/undo", `{"reason":"r"}`).status()
        == 404
    }

    expect sam.get("/substations/north/changes").int_at("items.size") == 1
    expect sam.get("/substations/south/changes").int_at("items.size") == 0
    expect send_undo(sam, slowing, "r".repeat(4000)).status() == 201
  })
}

test "an undo leaves out the parts that the acceptance didn't alter" with scenarios {
  with_server(() => {
    sam = commission(at_first()).senior
    changes = [800, 800, 900].map(amps => new_change(sam, "incomer", flat(600, amps)))
    for change in changes { accept_changes(sam, [change]) }

    _ = expect_undo(sam, changes[0], [delay("incomer", 600, 500)])
    _ = expect_no_undo(sam, changes[1], 400, "no_edits")
    _ = expect_undo(sam, changes[2], [pickup("incomer", 900, 800)])
  })
}

test "a change can't be undone while one of its relays is out of the study" with scenarios {
  with_server(() => {
    (sam, slowing) = accept_slowing()
    remove_feeder(sam, 2)
    expect expect_no_undo(sam, slowing, 422, "unknown_relays").json_at("relays") == `["feeder"]`

    add_feeder(sam, 3, flat(300))
    _ = expect_undo(sam, slowing, speeding_up())
  })
}

test "a removed relay is named once, even if it has nothing to put back" with scenarios {
  with_server(() => {
    sam = commission(at_first()).senior
    changes = List.filled_by(2, _ => new_change(sam, "feeder", flat(100, 450)))
    for change in changes { accept_changes(sam, [change]) }

    remove_feeder(sam, 3)
    expect expect_no_undo(sam, changes[1], 422, "unknown_relays").json_at("relays") == `["feeder"]`
  })
}

test "an undo that's asked for as its change is accepted is whole, or isn't saved" with scenarios {
  with_server(() => {
    Crew { senior: sam, engineer: eve, .. } = commission(at_first())
    slowing = send_change(sam, 1, slowed()).text_at("id")
    plan = send_plan(sam, [slowing])
    statuses = simulate(only: [], () => tasks.map_index(2, i => {
      if i == 0 { accept_plan(sam, plan).status() } else { send_undo(eve, slowing).status() }
    }))

    open = eve.get("/substations/north/changes?status=open")
    if statuses == [200, 201] {
      expect open.json_at("items.0.edits") == json.encode(speeding_up())
    } else {
      expect statuses == [200, 409] and open.int_at("items.size") == 0
    }

    expect_book(sam, 2, slowed())
  })
}
