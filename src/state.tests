// These break each rule in `State.rules` on purpose. The routes never do, so nothing else would
// notice if a rule were weakened.
import ./book { overtaken_book }
import ./samples { delay, flat, just, pair, pair_study, pickup }
import ./setting { Millis, Setting }
import ./stored_field { await_readings }
import ./study { Relay, Study }

fn now() -> Moment { Moment.epoch() + 9h }
fn last_read() -> Moment { now() - 2h }
fn signed() -> Stamp { Stamp { by: "sam", at: now() } }
fn book_with(feeder_ms: Millis) -> Book { Book(pair_study(), pair(flat(feeder_ms), flat(600))) }

fn slower_feeder() -> Change {
  slower = Edit { relay: "feeder", from: :delays(flat(200).delays), to: :delays(flat(300).delays) }
  Change { reason: "r", base_revision: 1, edits: [slower], proposed: signed() }
}

// A substation with a reading, and a plan that's ready to slow its feeder from 200 ms to 300 ms.
fn planned() -> State {
  var state = State {}
  settings = book_with(200).settings
  state.revisions.put(("north", 1), Revision { book: book_with(200), accepted: signed() })
  state.readings.put(("north", "r"), Reading { settings, read_at: last_read(), uploaded: signed() })

  for name, setting in settings { put_record(edit state, name, setting, last_read()) }

  state.changes.put(("north", "c"), slower_feeder())

  plan = Plan(settings, book_with(300))
  proposal = Proposal { plan, base_revision: 1, changes: ["c"], proposed: signed() }
  state.proposals.put(("north", "p"), proposal)
  state
}

// The study with a smaller margin, with fewer currents, and with no backup.
fn lax_studies() -> List<Study> {
  var fewer = pair_study(), alone = pair_study()
  fewer.relays["feeder"].fault_amps = [1000]
  alone.relays["feeder"].backup = none
  [Study { ..pair_study(), margin_ms: 299 }, fewer, alone]
}

fn is_allowed(before: State, role: Role, make_edit: fn(edit State)) -> Bool {
  var after = copy before, tx = saved_state.fake_tx("sam", now(), role.number)
  make_edit(edit after)
  saved_state.run_rules(before, after, edit tx)
  tx.broken_rule is none
}

fn put_revision(edit state: State, feeder_ms: Millis, plan: Text?, number: Int = 2) {
  state.revisions.put(("north", number), Revision {
    book: book_with(feeder_ms),
    accepted: signed(),
    plan,
  })
}

fn close_change(edit state: State, status: ChangeStatus, id: Str = "c") {
  expect state.changes.update(("north", id), change => change.close(status, signed()))
}

// Adds a revision, with all else that goes with accepting its plan.
fn revise(edit state: State, feeder_ms: Millis, plan: Text?, number: Int = 2) {
  put_revision(edit state, feeder_ms, plan, number)
  if plan is not none {
    close_change(edit state, :accepted)
    await_readings(edit state.field, "north", ["feeder"], now())
  }
}

fn put_reading(edit state: State, settings: Settings, read_at: Moment) {
  state.readings.put(("north", "s"), Reading { settings, read_at, uploaded: signed() })
}

fn put_record(edit state: State, relay: Str, installed: Setting?, as_of: Moment) {
  state.field.put(("north", relay), FieldRecord { installed, as_of })
}

// Adds a reading of the incomer, and shows it in the field.
fn read_incomer(edit state: State, read_at: Moment) {
  put_reading(edit state, just("incomer", flat(700)), read_at)
  put_record(edit state, "incomer", flat(700), read_at)
}

test "only a senior adds a revision" {
  role = each(Role.all)
  expect is_allowed(planned(), role, state => revise(edit state, 300, "p")) == (role is :senior)
}

test "a setting changes only as a plan says" {
  expect is_allowed(planned(), :senior, state => revise(edit state, 200, none))
  expect not is_allowed(planned(), :senior, state => revise(edit state, 300, none))
  expect not is_allowed(planned(), :senior, state => revise(edit state, 250, "p"))
  expect not is_allowed(planned(), :senior, state => revise(edit state, 300, none, 3))
}

test "a revision has the study of its plan" {
  study = each(lax_studies())
  book = Book(study, book_with(300).settings)
  expect not is_allowed(planned(), :senior, state => {
    revise(edit state, 300, "p")
    expect state.revisions.update(("north", 2), revision => revision.book = book)
  })
}

test "a study leaves a relay without its backup only if the senior named that relay" {
  var study = pair_study()
  study.relays["feeder"].backup = none
  book = Book(study, book_with(200).settings)
  no_backup: List<Name> = each([], ["incomer"], ["feeder"])
  expect no_backup.has("feeder") == is_allowed(planned(), :senior, state => {
    state.revisions.put(("north", 2), Revision { book, accepted: signed(), no_backup })
  })
}

test "a plan that's out of date can't be the reason for a revision" {
  var moved = planned(), withdrawn = planned(), unread = planned()
  revise(edit moved, 200, none)
  expect not is_allowed(moved, :senior, state => revise(edit state, 300, "p", 3))

  expect withdrawn.changes.update(("north", "c"), change => change.close(:withdrawn, signed()))
  expect not is_allowed(withdrawn, :senior, state => revise(edit state, 300, "p"))

  await_readings(edit unread.field, "north", ["incomer"], now())
  expect not is_allowed(unread, :senior, state => revise(edit state, 300, "p"))
}

test "a new revision keeps the margin beyond each relay's backup too" {
  (book, passes) = each((overtaken_book(), false), (book_with(200), true))
  expect passes == is_allowed(planned(), :senior, state => {
    state.revisions.put(("south", 1), Revision { book, accepted: signed() })
  })
}

test "a reading and a revision are never saved together" {
  expect is_allowed(planned(), :senior, state => read_incomer(edit state, now()))
  expect not is_allowed(planned(), :senior, state => {
    read_incomer(edit state, now())
    revise(edit state, 300, "p")
  })
}

test "the record can't be rewritten" {
  expect not is_allowed(planned(), :senior, state => revise(edit state, 300, none, 1))
  expect not is_allowed(planned(), :senior, state => state.readings.remove(("north", "r")))
  expect not is_allowed(planned(), :senior, state => state.proposals.remove(("north", "p")))
  expect not is_allowed(planned(), :senior, state => state.changes.remove(("north", "c")))
  expect not is_allowed(planned(), :senior, state => {
    _ = state.changes.update(("north", "c"), change => change.edits.clear())
  })
}

// Each new row here would be allowed under a new id, so only one rule stands in its way.
test "a reading or a plan can't be replaced by another that's valid" {
  var twice_read = planned()
  read_incomer(edit twice_read, last_read())
  expect not is_allowed(twice_read, :senior, state => read_incomer(edit state, now()))

  plan = Plan(book_with(200).settings, book_with(200))
  proposal = Proposal { plan, base_revision: 1, changes: [], proposed: signed() }
  expect not is_allowed(planned(), :senior, state => state.proposals.put(("north", "p"), proposal))
}

// Whether a plan to reach `target` may be saved as the merge of these changes.
fn may_plan(before: State, changes: List<Text>, target: Book, start_ms: Millis = 200) -> Bool {
  plan = Plan(book_with(start_ms).settings, target)
  proposal = Proposal { plan, base_revision: 1, changes, proposed: signed() }
  is_allowed(before, :engineer, state => state.proposals.put(("north", "q"), proposal))
}

test "a plan has its changes' edits and no others" {
  expect may_plan(planned(), ["c"], book_with(300)) and may_plan(planned(), [], book_with(200))
  expect not may_plan(planned(), ["c"], book_with(200))
  expect not may_plan(planned(), ["c"], book_with(250))
  expect not may_plan(planned(), [], book_with(300))

  extra = each(pair(flat(300, 500), flat(600)), pair(flat(300), flat(700)))
  expect not may_plan(planned(), ["c"], Book(pair_study(), extra))
}

test "a plan can't replace a value that isn't its edit's from" {
  var moved = planned()
  revise(edit moved, 250, none, 1)
  expect not may_plan(moved, ["c"], book_with(300))
}

test "a plan is checked against the book's own study" {
  expect not may_plan(planned(), ["c"], Book(each(lax_studies()), book_with(300).settings))
}

test "a plan starts from the field, and its changes are open" {
  expect not may_plan(planned(), ["c"], book_with(300), start_ms: 250)
  expect not may_plan(planned(), ["c", "unknown"], book_with(300))
}

test "a change is accepted together with a revision for its plan, and never otherwise" {
  expect not is_allowed(planned(), :senior, state => put_revision(edit state, 300, "p"))
  expect not is_allowed(planned(), :senior, state => {
    put_revision(edit state, 300, "p")
    await_readings(edit state.field, "north", ["feeder"], now())
  })

  expect not is_allowed(planned(), :senior, state => close_change(edit state, :accepted))
  expect not is_allowed(planned(), :senior, state => {
    revise(edit state, 200, none)
    close_change(edit state, :accepted)
  })

  var with_other = planned()
  with_other.changes.put(("north", "d"), slower_feeder())
  expect is_allowed(with_other, :senior, state => revise(edit state, 300, "p"))
  expect not is_allowed(with_other, :senior, state => {
    revise(edit state, 300, "p")
    close_change(edit state, :accepted, "d")
  })
}

test "a change starts out open, and closing it alters nothing else" {
  status = each(ChangeStatus.all)
  added = Change { ..slower_feeder(), status }
  expect is_allowed(planned(), :senior, state => state.changes.put(("north", "d"), added))
    == (status is :open)

  withdrawn = Change { ..slower_feeder(), status: :withdrawn, closed: signed() }
  expect is_allowed(planned(), :senior, state => state.changes.put(("north", "c"), withdrawn))
  for altered in [
    Change { ..withdrawn, reason: "another" },
    Change { ..withdrawn, base_revision: 2 },
    Change { ..withdrawn, edits: [] },
    Change { ..withdrawn, undoes: "d" },
    Change { ..withdrawn, proposed: Stamp { ..signed(), by: "eve" } },
  ] {
    expect not is_allowed(planned(), :senior, state => state.changes.put(("north", "c"), altered))
  }

  var closed = planned()
  close_change(edit closed, :withdrawn)
  expect not is_allowed(
    closed,
    :senior,
    state => state.changes.put(("north", "c"), slower_feeder()),
  )
}

fn with_slower_feeder() -> State {
  var state = planned()
  revise(edit state, 300, "p")
  state
}

fn put_undo(edit state: State, original: Str, more_edits: List<Edit> = []) {
  edits = more_edits + [delay("feeder", 300, 200)]
  undo = Change { reason: "r", base_revision: 2, edits, proposed: signed(), undoes: original }
  state.changes.put(("north", "u"), undo)
}

test "an undo is of an accepted change, and edits only what that edited" {
  expect is_allowed(with_slower_feeder(), :engineer, state => put_undo(edit state, "c"))
  expect not is_allowed(with_slower_feeder(), :engineer, state => put_undo(edit state, "unknown"))
  expect not is_allowed(planned(), :engineer, state => put_undo(edit state, "c"))

  extra = each(pickup("feeder", 400, 450), delay("incomer", 600, 700))
  expect not is_allowed(with_slower_feeder(), :engineer, state => put_undo(edit state, "c", [
    extra,
  ]))
}

test "a new undo is never saved with a revision or a change to the field" {
  (has_undo, is_revised) = (each(false, true), each(false, true))
  expect has_undo != is_allowed(with_slower_feeder(), :senior, state => {
    if has_undo { put_undo(edit state, "c") }
    if is_revised { revise(edit state, 300, none, 3) } else { read_incomer(edit state, now()) }
  })
}

test "a change that's undone stays accepted" {
  expect not is_allowed(with_slower_feeder(), :senior, state => {
    put_undo(edit state, "c")
    close_change(edit state, :withdrawn)
  })
}

test "a reading is neither late nor from the future, unless the clock was set back" {
  for read_at in [last_read(), now()] {
    expect is_allowed(planned(), :technician, state => read_incomer(edit state, read_at))
  }

  for read_at in [last_read() - 1ms, now() + 1ms] {
    expect not is_allowed(planned(), :technician, state => read_incomer(edit state, read_at))
  }

  var ahead = planned()
  put_record(edit ahead, "incomer", flat(600), now() + 1h)
  expect is_allowed(ahead, :technician, state => read_while_behind(edit state, now()))

  // A dated one is judged by the cutoff, and not by the time of the last reading.
  var behind = planned()
  hold_cutoff(edit behind)
  expect not is_allowed(behind, :technician, state => read_while_behind(edit state, now() - 1ms))
}

fn hold_cutoff(edit state: State) {
  expect state.field.update(("north", "incomer"), record => record.held_cutoff = now() + 1h)
}

fn read_while_behind(edit state: State, read_at: Moment) {
  read_incomer(edit state, read_at)
  hold_cutoff(edit state)
}

test "neither a reading nor an order moves a relay's cutoff back" {
  var ahead = planned()
  for name, setting in book_with(200).settings { put_record(edit ahead, name, setting, now() + 1h) }
  expect not is_allowed(ahead, :senior, state => read_incomer(edit state, now()))
  expect is_allowed(ahead, :senior, state => revise(edit state, 300, "p"))
  expect not is_allowed(ahead, :senior, state => {
    revise(edit state, 300, "p")
    put_record(edit state, "feeder", none, now())
  })
}

test "the field shows each new reading, and nothing else" {
  expect not is_allowed(
    planned(),
    :senior,
    state => put_reading(edit state, just("incomer", flat(700)), now()),
  )
  expect not is_allowed(planned(), :senior, state => state.field.remove(("north", "feeder")))

  relay = each("feeder", "incomer")
  (installed, as_of): (Setting?, Moment) =
    each((some(flat(800)), now()), (some(flat(700)), last_read()), (none, now()))
  expect not is_allowed(
    planned(),
    :senior,
    state => put_record(edit state, relay, installed, as_of),
  )
  expect not is_allowed(planned(), :senior, state => {
    read_incomer(edit state, now())
    put_record(edit state, relay, installed, as_of)
  })
}

test "accepting a plan makes just its order's relays unread, from then on" {
  (relay, installed, as_of): (Str, Setting?, Moment) = each(
    ("feeder", some(flat(200)), last_read()),
    ("feeder", some(flat(300)), now()),
    ("feeder", none, last_read()),
    ("incomer", none, now()),
  )

  expect not is_allowed(planned(), :senior, state => {
    revise(edit state, 300, "p")
    put_record(edit state, relay, installed, as_of)
  })
}

test "a relay whose only step is in the first leg becomes unread too" {
  var before = planned()
  plan = Plan(book_with(200).settings, book_with(300), just("feeder", flat(300)))
  expect before.proposals.update(("north", "p"), proposal => proposal.plan = plan)
  expect is_allowed(before, :senior, state => revise(edit state, 300, "p"))
  expect not is_allowed(before, :senior, state => {
    put_revision(edit state, 300, "p")
    close_change(edit state, :accepted)
  })
}

test "a relay that a study adds is unread" {
  var study = pair_study()
  study.relays["cable"] = Relay { fault_amps: [900] }
  book = book_with(200).with_study(study, just("cable", flat(100)))
  is_marked = each(true, false)
  expect is_marked == is_allowed(planned(), :senior, state => {
    state.revisions.put(("north", 2), Revision { book, accepted: signed() })
    if is_marked { put_record(edit state, "cable", none, now()) }
  })
}

test "a role saves only what it's for" {
  role = each(Role.all)
  is_engineer = role is :engineer | :senior
  plan = planned().proposals.get(("north", "p")) else panic("it was just added")
  expect is_allowed(planned(), role, state => read_incomer(edit state, now()))
    == (role is not :admin)
  expect is_allowed(planned(), role, state => state.proposals.put(("north", "q"), plan))
    == is_engineer
  expect is_allowed(planned(), role, state => state.changes.put(("north", "d"), slower_feeder()))
    == is_engineer
  expect is_allowed(planned(), role, state => close_change(edit state, :withdrawn)) == is_engineer

  var by_other = planned()
  by_other.changes.put(("north", "c"), Change {
    ..slower_feeder(),
    proposed: Stamp { ..signed(), by: "eve" },
  })

  expect is_allowed(by_other, role, state => close_change(edit state, :withdrawn))
    == (role is :senior)
}

test "nothing is saved under another name or time" {
  forged = each(Stamp { ..signed(), by: "eve" }, Stamp { ..signed(), at: last_read() })
  plan = planned().proposals.get(("north", "p")) else panic("it was just added")
  expect not is_allowed(planned(), :senior, state => {
    state.revisions.put(("north", 2), Revision { book: book_with(200), accepted: forged })
  })

  expect not is_allowed(planned(), :senior, state => {
    read_incomer(edit state, now())
    expect state.readings.update(("north", "s"), reading => reading.uploaded = forged)
  })

  expect not is_allowed(planned(), :senior, state => {
    state.proposals.put(("north", "q"), Proposal { ..plan, proposed: forged })
  })

  expect not is_allowed(planned(), :senior, state => {
    state.changes.put(("north", "d"), Change { ..slower_feeder(), proposed: forged })
  })

  expect not is_allowed(planned(), :senior, state => {
    expect state.changes.update(("north", "c"), change => change.close(:withdrawn, forged))
  })
}
