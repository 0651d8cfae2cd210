// Edits whose `from` is in the book again, after it has had other values.
import server/scenarios { TestClient, kill, start }
import ./samples { flat, pair, pair_study }
import ./scene {
  accept_changes, add_feeder, commission, expect_refused, new_change, open_north, read_and_plan,
  remove_feeder, send_study, send_undo, with_server,
}
import ./setting { Setting }

// Has a change to the latest revision accepted, and returns its id.
fn set_feeder(sam: TestClient, setting: Setting) -> Text {
  change = new_change(sam, "feeder", setting, sam.get("/substations/north").int_at("revision"))
  accept_changes(sam, [change])
  change
}

fn new_undo(sam: TestClient, change: Str) -> Text { send_undo(sam, change).text_at("id") }

fn accept_undo(sam: TestClient, change: Str) -> Text {
  undo = new_undo(sam, change)
  accept_changes(sam, [undo])
  undo
}

fn feeder_ms(sam: TestClient) -> Int {
  sam.get("/substations/north").int_at("settings.feeder.delays.0.delay_ms")
}

fn expect_ready(sam: TestClient, change: Text) {
  expect read_and_plan(sam, [change]).text_at("status") == "ready"
}

fn expect_changed_in_book(sam: TestClient, changes: List<Text>, part: Str = "delays") {
  refusal = read_and_plan(sam, changes)
  expect_refused(refusal, 422, "conflicts")
  expect refusal.int_at("conflicts.size") == 1
  expect ["relay", "part", "cause"].map(name => refusal.text_at("conflicts.0.{name}"))
    == ["feeder", part, "changed_in_book"]
}

test "a second undo doesn't take away a value that was set again on purpose" with scenarios {
  with_server(() => {
    sam = open_north().senior
    quicker = set_feeder(sam, flat(150))
    other_undo = new_undo(sam, quicker)
    _ = accept_undo(sam, quicker)
    _ = set_feeder(sam, flat(150))
    kill()
    start([])
    expect_changed_in_book(sam, [other_undo])
    expect_ready(sam, new_change(sam, "feeder", flat(150)))
    expect_ready(sam, new_change(sam, "feeder", flat(200, 450)))
  })
}

test "a value that an ordinary change brought back is a new edit" with scenarios {
  with_server(() => {
    sam = open_north().senior
    left_open = new_change(sam, "feeder", flat(100))
    for delay_ms in [150, 200] { _ = set_feeder(sam, flat(delay_ms)) }
    expect_changed_in_book(sam, [left_open])

    // Each change in a batch is judged by its own base revision.
    informed = new_change(sam, "feeder", flat(100), 3)
    expect_ready(sam, informed)
    expect_changed_in_book(sam, [informed, left_open])

    // An undo gives the value back that date, and not an earlier one.
    _ = accept_undo(sam, set_feeder(sam, flat(120)))
    expect_changed_in_book(sam, [left_open])
    expect_ready(sam, informed)
  })
}

test "a value keeps its date only if undos alone put it back" with scenarios {
  (also_sent, is_ready): (List<Setting>, Bool) =
    each(([], true), ([flat(150, 450)], true), ([flat(200)], false))
  with_server(() => {
    sam = open_north().senior
    left_open = new_change(sam, "feeder", flat(100))
    undo = new_undo(sam, set_feeder(sam, flat(150)))
    accept_changes(sam, also_sent.map(setting => new_change(sam, "feeder", setting, 2)) + [undo])
    if is_ready { expect_ready(sam, left_open) } else { expect_changed_in_book(sam, [left_open]) }
  })
}

test "a change can be undone once the later ones have been" with scenarios {
  with_server(() => {
    sam = open_north().senior
    first = set_feeder(sam, flat(150))
    _ = accept_undo(sam, set_feeder(sam, flat(100)))
    _ = accept_undo(sam, first)
    expect feeder_ms(sam) == 200
  })
}

test "an undo doesn't reach a relay that was added again since" with scenarios {
  with_server(() => {
    sam = open_north().senior
    raised = set_feeder(sam, flat(200, 450))
    remove_feeder(sam, 2)
    add_feeder(sam, 3, flat(200, 450))
    expect_changed_in_book(sam, [new_undo(sam, raised)], "pickup_amps")
  })
}

test "neither a study nor a change that finds its edit made gives a value a new date"
    with scenarios {
  with_server(() => {
    sam = open_north().senior
    first = set_feeder(sam, flat(150))
    accept_changes(sam, [new_change(sam, "feeder", flat(150))])
    expect send_study(sam, 3, pair_study(margin_ms: 350)).status() == 200
    _ = accept_undo(sam, first)
    expect feeder_ms(sam) == 200
  })
}

test "a value that two undos put back together has the later of their dates" with scenarios {
  with_server(() => {
    sam = open_north().senior
    left_open = new_change(sam, "feeder", flat(100))
    (quicker, slower) = (set_feeder(sam, flat(150)), set_feeder(sam, flat(200)))
    undo_of_slower = accept_undo(sam, slower)
    redo_of_quicker = accept_undo(sam, accept_undo(sam, quicker))

    // These bring back the 200 ms of revisions 3 and 1.
    accept_changes(sam, [new_undo(sam, undo_of_slower), new_undo(sam, redo_of_quicker)])
    expect_changed_in_book(sam, [left_open])
    expect_ready(sam, new_change(sam, "feeder", flat(100), 3))
  })
}

test "a second undo merges once the first has been undone" with scenarios {
  with_server(() => {
    sam = commission(pair(flat(200), flat(500))).senior
    quicker = set_feeder(sam, flat(150))
    (first, second) = (new_undo(sam, quicker), new_undo(sam, quicker))
    accept_changes(sam, [first])
    _ = accept_undo(sam, first)
    expect feeder_ms(sam) == 150

    expect_ready(sam, second)
    accept_changes(sam, [second])
    expect feeder_ms(sam) == 200
  })
}

test "undoing one of two changes that made the same edit takes it from both" with scenarios {
  with_server(() => {
    sam = commission(pair(flat(200), flat(500))).senior
    changes = List.filled_by(2, _ => new_change(sam, "feeder", flat(150)))
    for change in changes { accept_changes(sam, [change]) }

    _ = accept_undo(sam, changes[0])
    expect feeder_ms(sam) == 200
    for change in changes {
      expect sam.get("/substations/north/changes/{change}").text_at("status") == "accepted"
    }
  })
}

test "a change conflicts once its relay is removed, and still does when it's added again"
    with scenarios {
  with_server(() => {
    sam = commission(pair(flat(200), flat(500))).senior
    change = new_change(sam, "feeder", flat(150))
    remove_feeder(sam, 1)
    refusal = read_and_plan(sam, [change])
    expect_refused(refusal, 422, "conflicts")
    expect refusal.json_at("conflicts")
      == `[{"relay":"feeder","part":"delays","cause":"relay_removed","changes":["` + change + `"]}]`

    // It's a new relay, so it needs no `no_backup`.
    var study = pair_study()
    study.relays["feeder"].backup = none
    add_feeder(sam, 2, flat(200), study)
    expect_changed_in_book(sam, [change])
  })
}
