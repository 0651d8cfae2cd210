// Runs the server beside a plain model of the spec, which shares no code with it. A server that
// refused everything would keep every rule, so this expects each request's exact outcome.
import json
import random
import server/scenarios { Reply, TestClient, kill, start }
import ./samples { flat }
import ./scene { hire, with_server }
import ./study { Name, Relay, Settings, Study }

// The relays are numbered, each is backed up by the next, and all have the same fault current.
const relay_count = 3
const fault_amps = 1000

type Parts = [Int; 2]  // a threshold and a delay

data ModelEdit { relay: Int, part: Int, from: Int, to: Int }
data ModelStep { relay: Int, to: Parts }

data ModelChange {
  id: Text,
  base: Int,  // the position of its base revision
  edits: List<ModelEdit>,
  status: Text = "open",
  undoes: Text? = none,
  accepted_at: Int? = none,  // the position of the revision that accepted it
}

data ModelPlan {
  id: Text,
  base_revision: Int,
  changes: List<Int>,
  start: List<Parts>,
  target: List<Parts>,
  steps: List<ModelStep>,
}

data Model {
  path: Text,
  uses_via: Bool,
  margin_ms: Int = 300,
  revisions: List<List<Parts>>,
  dates: List<List<Parts>>,  // for each revision, the positions of those that its values date from
  field: List<Parts?> = [none, none, none],
  last_read: List<Parts?> = [none, none, none],
  without_first: Set<Int> = Set(),  // the positions of the revisions that lack relay 0
  changes: List<ModelChange> = [],
  plans: List<ModelPlan> = [],
  last_accepted: ModelPlan? = none,
}

fn passes(relays: [Parts], margin_ms: Int) -> Bool {
  relays.all(parts => parts[0] <= fault_amps)
    and every i in 1..relays.size { relays[i][1] - relays[i - 1][1] >= margin_ms }
}

// The relays whose fault isn't cleared properly, even with the unread ones set as well as can be.
fn failing(relays: [Parts?], margin_ms: Int) -> List<Int> {
  List.filled_by(relay_count, relay => relay).filter(relay => {
    nearest = relays[relay] else [0, 0]
    nearest[0] > fault_amps or any further in relay + 1..relay_count {
      relays[further] is some(parts)
        and if parts[0] > fault_amps {
          further == relay + 1
        } else {
          parts[1] - nearest[1] < margin_ms
        }
    }
  })
}

// Expects a list of findings to be for just the `expected` relays, with the times of these
// settings.
fn check_findings(reply: Reply, list: Str, expected: [Int], relays: [Parts?]) {
  expect reply.int_at("{list}.size") == expected.size
  for at, relay in expected {
    expect reply.text_at("{list}.{at}.relay") == "{relay}"
    expect reply.json_at("{list}.{at}.relay_ms") == time_of(relays, relay)
    expect reply.json_at("{list}.{at}.backup_ms") == time_of(relays, relay + 1)
  }
}

fn time_of(relays: [Parts?], relay: Int) -> Text {
  if relay < relay_count and relays[relay] is some(parts) and parts[0] <= fault_amps {
    "{parts[1]}"
  } else {
    "null"
  }
}

// Tries every order.
fn has_order(installed: [Parts], target: [Parts], margin_ms: Int) -> Bool {
  for relay in 0..relay_count {
    if installed[relay] == target[relay] { continue }
    var next = copy installed
    next[relay] = target[relay]
    if passes(next, margin_ms) and has_order(next, target, margin_ms) { return true }
  }

  installed == target
}

fn study_of(margin_ms: Int) -> Study {
  var relays = Map<Name, Relay>()
  for relay in 0..relay_count {
    backup: Name? = if relay + 1 < relay_count { "{relay + 1}" } else { none }
    relays["{relay}"] = Relay { backup, fault_amps: [fault_amps] }
  }

  Study { margin_ms, relays }
}

fn settings_of(relays: [Parts?]) -> Settings {
  var settings = Settings()
  for relay, known in relays {
    if known is some(parts) { settings["{relay}"] = flat(parts[1], parts[0]) }
  }

  settings
}

fn json_of(parts: Parts) -> Text { json.encode(flat(parts[1], parts[0])) }

// Usually a value that has a fair chance of passing.
fn any_value(edit rng: random.Rng, relay: Int, part: Int) -> Int {
  if part == 1 { return 450 * relay + 100 * rng.below(4) }
  if rng.below(12) == 0 { fault_amps + 1 } else { fault_amps - 100 * rng.below(3) }
}

// Returns a position among the last three.
fn recent(edit rng: random.Rng, size: Int) -> Int { size - 1 - rng.below(min(size, 3)) }

// Expects a reply to be a success if `outcome` is "ok", and that error otherwise.
fn check(reply: Reply, outcome: Str) -> Text {
  expect outcome == if reply.status() < 300 { "ok" } else { reply.text_at("error") }
  outcome
}

fn Model.book(self) -> List<Parts> { @revisions[@revisions.size - 1] }

fn Model.book_dates(self) -> List<Parts> { @dates[@dates.size - 1] }

fn Model.repeat_book(edit self) {
  @revisions.push(@book())
  @dates.push(@book_dates())
}

fn Model.upload(edit self, client: TestClient, edit rng: random.Rng) -> Text {
  var found = @book().map(parts => some(parts))
  relay = rng.below(relay_count)
  match rng.below(5) {
    0 => found[relay] = none
    1 => found[relay] = [any_value(edit rng, relay, 0), any_value(edit rng, relay, 1)]
    2 => found.reverse()  // The two ends have each other's settings, which no one step can mend.
    else => {}
  }

  @send_reading(client, found)
}

// Reads one relay, as a technician does after a step. It may have been set wrongly, or by a step
// that was taken out of turn.
fn Model.read_one(edit self, client: TestClient, edit rng: random.Rng) -> Text {
  relay = rng.below(relay_count)
  var parts = @book()[relay], found: List<Parts?> = [none, none, none]
  if rng.below(2) == 0 { parts[1] = 100 * rng.below(13) }
  found[relay] = parts
  if @uses_via and @last_accepted is some(plan) and rng.choice(plan.steps) is some(step) {
    if rng.below(4) > 0 { found[relay] = none }
    found[step.relay] = step.to
  }

  @send_reading(client, found)
}

fn Model.send_reading(edit self, client: TestClient, found: [Parts?]) -> Text {
  for at, parts in found {
    @field[at] = parts else @field[at]
    @last_read[at] = parts else @last_read[at]
  }

  body = json.object().put("settings", settings_of(found)).finish()
  check(client.post("{@path}/readings", body), "ok")
}

// Sends back a whole recent revision, with a few parts drawn afresh.
fn Model.propose(edit self, client: TestClient, edit rng: random.Rng) -> Text {
  at = recent(edit rng, @revisions.size)
  var sent = copy @revisions[at]
  for relay in 0..relay_count {
    for part in 0..2 {
      if rng.below(4) == 0 { sent[relay][part] = any_value(edit rng, relay, part) }
    }
  }

  @send_change(client, at, sent)
}

fn Model.send_change(edit self, client: TestClient, at: Int, sent: [Parts]) -> Text {
  var edits = List<ModelEdit>()
  for relay in 0..relay_count {
    for part in 0..2 {
      (from, to) = (@revisions[at][relay][part], sent[relay][part])
      if from != to { edits.push(ModelEdit { relay, part, from, to }) }
    }
  }

  body = json.object().put("base_revision", at + 1).put("reason", "r")
  settings = settings_of(sent.map(parts => some(parts)))
  reply = client.post("{@path}/changes", body.put("settings", settings).finish())
  if @without_first.has(at) { return check(reply, "unknown_relays") }
  if edits.is_empty() { return check(reply, "no_edits") }
  @changes.push(ModelChange { id: reply.text_at("id"), base: at, edits })
  check(reply, "ok")
}

fn Model.withdraw(edit self, client: TestClient, edit rng: random.Rng) -> Text {
  edit change = @changes[recent(edit rng, @changes.size)]
  reply = client.post("{@path}/changes/{change.id}/withdraw", "")
  if change.status != "open" { return check(reply, "closed") }
  change.status = "withdrawn"
  check(reply, "ok")
}

// Usually it's of an accepted change, however old.
fn Model.undo(edit self, client: TestClient, edit rng: random.Rng) -> Text {
  var original = @changes[recent(edit rng, @changes.size)]
  accepted = @changes.filter(change => change.status == "accepted")
  if rng.below(4) > 0 and rng.choice(accepted) is some(change) { original = change }
  reply = client.post("{@path}/changes/{original.id}/undo", `{"reason":"r"}`)
  at = original.accepted_at else return check(reply, "not_accepted")

  var edits = List<ModelEdit>()
  for ModelEdit { relay, part, .. } in original.edits {
    (from, to) = (@revisions[at][relay][part], @revisions[at - 1][relay][part])
    if from != to { edits.push(ModelEdit { relay, part, from, to }) }
  }

  if edits.is_empty() { return check(reply, "no_edits") }
  expect reply.int_at("base_revision") == at + 1 and reply.int_at("edits.size") == edits.size
  for i, one in edits {
    value = if one.part == 0 { "pickup_amps" } else { "delays.0.delay_ms" }
    expect reply.text_at("edits.{i}.relay") == "{one.relay}"
    expect reply.int_at("edits.{i}.from.{value}") == one.from
    expect reply.int_at("edits.{i}.to.{value}") == one.to
  }

  @changes.push(ModelChange { id: reply.text_at("id"), base: at, edits, undoes: original.id })
  if original.undoes is none { "ok" } else { "of an undo" }
}

// Now and then it has a relay that isn't in the study.
fn any_via(edit rng: random.Rng) -> List<Parts?> {
  var via: List<Parts?> = [none, none, none]
  for relay in 0..relay_count {
    if rng.below(2) == 0 {
      via[relay] = [any_value(edit rng, relay, 0), any_value(edit rng, relay, 1)]
    }
  }

  if rng.below(10) == 0 { via.push([900, 2000]) }
  via
}

fn Model.plan(edit self, client: TestClient, edit rng: random.Rng) -> Text {
  changes = List.filled_by(1 + rng.below(2), _ => recent(edit rng, @changes.size))
  @send_plan(client, changes, edit rng)
}

fn Model.send_plan(edit self, client: TestClient, changes: [Int], edit rng: random.Rng) -> Text {
  var body = json.object().put("changes", changes.map(at => copy @changes[at].id))
  via: List<Parts?> = if @uses_via { any_via(edit rng) } else { [none, none, none] }
  if @uses_via { body = body.put("via", settings_of(via)) }
  reply = client.post("{@path}/plans", body.finish())
  if changes.any(at => @changes[at].status != "open") { return check(reply, "closed") }

  edits = changes.flat_map(at => @changes[at].edits)
  var target = @book()
  for one in edits {
    is_stale = not [one.from, one.to].has(@book()[one.relay][one.part])
    is_disputed =
      edits.any(other => (other.relay, other.part) == (one.relay, one.part) and other.to != one.to)
    if is_stale or is_disputed { return check(reply, "conflicts") }
    target[one.relay][one.part] = one.to
  }

  for at in changes {
    for ModelEdit { relay, part, to, .. } in @changes[at].edits {
      if @book_dates()[relay][part] > @changes[at].base and @book()[relay][part] != to {
        expect reply.contains("changed_in_book")
        return "{check(reply, "conflicts")} by date"
      }
    }
  }

  if not passes(target, @margin_ms) { return check(reply, "inadequate_margins") }
  if @field.has(none) { return check(reply, "unread_relays") }
  read_settings = @field.filter_map(parts => parts)
  if via.size > relay_count { return check(reply, "unknown_relays") }
  between = List.filled_by(relay_count, relay => via[relay] else read_settings[relay])
  if between != read_settings and not passes(between, @margin_ms) {
    return check(reply, "unsafe_via")
  }

  if not has_order(read_settings, between, @margin_ms)
      or not has_order(between, target, @margin_ms) {
    return check(reply, "no_safe_order")
  }

  steps = follow_steps(reply, read_settings, between, target, @margin_ms)
  id = reply.text_at("id")
  @plans.push(ModelPlan {
    id,
    base_revision: @revisions.size,
    changes,
    start: read_settings,
    target,
    steps,
  })

  check(reply, "ok")
}

// Does as a technician would, and checks the times that the senior engineer is shown. The first leg
// ends at `between`.
fn follow_steps(
  plan: Reply,
  read_settings: [Parts],
  between: [Parts],
  target: [Parts],
  margin_ms: Int,
) -> List<ModelStep> {
  var installed = copy read_settings, steps = List<ModelStep>(), goal = copy between
  for step in 0..plan.int_at("steps.size") {
    if installed == goal { goal = target }
    relay = plan.text_at("steps.{step}.relay").to_int() else panic("the relays are numbered")
    expect installed[relay] != goal[relay]
    expect plan.json_at("steps.{step}.from") == json_of(installed[relay])
    expect plan.json_at("steps.{step}.to") == json_of(goal[relay])
    expect plan.json_at("steps.{step}.temporary") == "{goal[relay] != target[relay]}"
    installed[relay] = goal[relay]
    expect passes(installed, margin_ms)
    steps.push(ModelStep { relay, to: goal[relay] })
  }

  expect goal == target
  expect installed == target
  for relay in 0..relay_count - 1 {
    expect plan.int_at("margins.{relay}.margin_ms") == target[relay + 1][1] - target[relay][1]
  }

  steps
}

fn listed_relays(reply: Reply, list: Str) -> List<Text> {
  List.filled_by(reply.int_at("{list}.size"), at => reply.text_at("{list}.{at}.relay"))
}

fn Model.dates_after(self, plan: ModelPlan) -> List<Parts> {
  var dates = @book_dates()
  for relay in 0..relay_count {
    for part in 0..2 {
      if plan.target[relay][part] == @book()[relay][part] { continue }
      editors = plan.changes
        .map(at => copy @changes[at])
        .filter(change => change.edits.any(one => (one.relay, one.part) == (relay, part)))
      dates[relay][part] = if editors.all(change => change.undoes is not none) {
        editors.map(undo => @dates[undo.base - 1][relay][part]).max() else panic("it was edited")
      } else {
        @revisions.size
      }
    }
  }

  dates
}

fn Model.accept(edit self, client: TestClient, edit rng: random.Rng) -> Text {
  plan = @plans[recent(edit rng, @plans.size)]
  warned_of = listed_relays(client.get("{@path}/field"), "findings")
  reply = client.post("{@path}/plans/{plan.id}/accept", "")
  is_ready = plan.base_revision == @revisions.size
    and plan.changes.all(at => @changes[at].status == "open")
    and @field == plan.start.map(parts => some(parts))
  if not is_ready { return check(reply, "not_ready") }

  @dates.push(@dates_after(plan))
  @revisions.push(plan.target)
  @last_accepted = plan
  for at in plan.changes {
    @changes[at].status = "accepted"
    @changes[at].accepted_at = @revisions.size - 1
  }

  for step in plan.steps { @field[step.relay] = none }

  // Whatever the rules for the two lists are, no warning may be lost.
  report = client.get("{@path}/field")
  still_warned_of = listed_relays(report, "findings") + listed_relays(report, "suspected")
  expect warned_of.all(relay => still_warned_of.has(relay))

  check(reply, "ok")
}

fn Model.revise_study(edit self, client: TestClient, edit rng: random.Rng) -> Text {
  margin_ms = 250 + 100 * rng.below(3)
  body = json.object().put("base_revision", @revisions.size).put("study", study_of(margin_ms))
  reply = client.put("{@path}/study", body.finish())
  if not passes(@book(), margin_ms) { return check(reply, "inadequate_margins") }
  @margin_ms = margin_ms
  @repeat_book()
  check(reply, "ok")
}

// Takes relay 0 out of the study, and then adds another of that name.
fn Model.replace_first(edit self, client: TestClient) -> Text {
  var smaller = study_of(@margin_ms)
  smaller.relays.swap_remove("0")
  removed = json.object().put("base_revision", @revisions.size).put("study", smaller)
  expect client.put("{@path}/study", removed.finish()).status() == 200
  @without_first.add(@revisions.size)
  @repeat_book()

  added = json.object().put("base_revision", @revisions.size).put("study", study_of(@margin_ms))
  body = added.put("settings", settings_of([@book()[0]])).finish()
  @repeat_book()
  @dates[@dates.size - 1][0] = [@dates.size - 1; 2]
  @field[0] = none
  @last_read[0] = none
  check(client.put("{@path}/study", body), "ok")
}

fn Model.compare_failures(self, client: TestClient) -> Text {
  report = client.get("{@path}/field")
  known = failing(@field, @margin_ms)
  suspected = failing(@last_read, @margin_ms).filter(relay => not known.has(relay))
  check_findings(report, "findings", known, @field)
  check_findings(report, "suspected", suspected, @last_read)
  if not suspected.is_empty() { return "suspected" }
  if known.is_empty() { "clear" } else { "known" }
}

fn Model.field_status(self, relay: Int) -> Text {
  parts = @field[relay] else return "unread"
  if parts == @book()[relay] { return "as_intended" }
  is_temporary = @last_accepted is some(plan)
    and plan.base_revision + 1 == @revisions.size
    and plan.steps.has(ModelStep { relay, to: parts })
  if is_temporary { "temporary" } else { "differs" }
}

fn Model.compare(self, client: TestClient) {
  (book, field) = (client.get(@path), client.get("{@path}/field"))
  expect book.int_at("revision") == @revisions.size
  expect book.json_at("study") == json.encode(study_of(@margin_ms))
  for relay, parts in @book() {
    expect book.json_at("settings.{relay}") == json_of(parts)
    expect field.json_at("relays.{relay}.installed") == (@field[relay].map(json_of) else "null")
    expect field.text_at("relays.{relay}.status") == @field_status(relay)
  }

  listed = client.get("{@path}/changes?limit=3")
  for at, change in @changes.last_items(3).reversed() {
    expect listed.text_at("items.{at}.status") == change.status
    expect listed.json_at("items.{at}.undoes") == json.encode(change.undoes)
  }
}

fn Model.meets_first_test(self, plan: ModelPlan, at: Int) -> Bool {
  relay = plan.steps[at].relay
  @field[relay] == plan.steps[at].to or @field[relay] == plan.target[relay]
}

fn Model.is_done(self, plan: ModelPlan, at: Int) -> Bool {
  relay = plan.steps[at].relay
  if plan.start[relay] == plan.target[relay] and @field[relay] == plan.start[relay] {
    last = plan.steps.find_last_where(step => step.relay == relay) else panic("it has a step")
    return every earlier in 0..last { @meets_first_test(plan, earlier) }
  }

  @meets_first_test(plan, at)
}

// Takes what remains of the last accepted order, and checks what the technician is told of it.
fn Model.compare_order(self, client: TestClient) -> Text {
  plan = @last_accepted else return "none"
  reply = client.get("{@path}/plans/{plan.id}")
  if plan.base_revision + 1 < @revisions.size {
    expect reply.json_at("steps_left") == "null" and reply.json_at("next_step") == "null"
    return check_no_warning(reply, "superseded")
  }

  done = List.filled_by(plan.steps.size, at => @is_done(plan, at))
  for at, is_done in done { expect reply.json_at("steps.{at}.done") == "{is_done}" }
  expect reply.int_at("steps_left") == done.count(is_done => not is_done)
  next = if reply.text_at("status") == "unsafe" { none } else { done.find(false) }
  expect reply.json_at("next_step") == json.encode(next.map(at => at + 1))

  // Whatever the rule for `done` is, the work isn't over while a relay is anywhere else.
  if reply.int_at("steps_left") == 0 {
    expect plan.steps.all(step => @field[step.relay] == plan.target[step.relay])
  }

  latest = List.filled_by(relay_count, relay => @field[relay] else plan.start[relay])
  var installed = copy latest
  for at, step in plan.steps {
    if done[at] { continue }
    relay = step.relay
    installed[relay] = step.to
    if not passes(installed, @margin_ms) {
      expect reply.text_at("status") == "unsafe" and reply.text_at("unsafe_step") == "{relay}"
      after = installed.map(parts => some(parts))
      check_findings(reply, "findings", failing(after, @margin_ms), after)
      return "unsafe"
    }
  }

  if latest == plan.start or passes(latest, @margin_ms) {
    return check_no_warning(reply, "accepted")
  }

  expect reply.text_at("status") == "field_failing" and reply.json_at("unsafe_step") == "null"
  now = latest.map(parts => some(parts))
  check_findings(reply, "findings", failing(now, @margin_ms), now)
  "field_failing"
}

fn check_no_warning(plan: Reply, status: Str) -> Text {
  expect plan.text_at("status") == status
  expect plan.json_at("unsafe_step") == "null" and plan.json_at("findings") == "[]"
  status
}

fn enter(client: TestClient, name: Str, uses_via: Bool) -> Model {
  book: List<Parts> = [[900, 100], [900, 550], [900, 1000]]
  body = json.object().put("name", name).put("study", study_of(300))
  settings = settings_of(book.map(parts => some(parts)))
  expect client.post("/substations", body.put("settings", settings).finish()).status() == 201
  Model { path: "/substations/{name}", uses_via, revisions: [book], dates: [book.map(_ => [0, 0])] }
}

test "the server agrees with a plain model, over 900 requests to two substations" with scenarios {
  set_time_limit(120s)
  (uses_via, uses_undo) = each((false, false), (true, false), (false, true))
  with_server(() => {
    sam = hire("sam", :senior)
    var models = [enter(sam, "north", uses_via), enter(sam, "north-2", uses_via)]
    var rng = random.new(4), seen = Set<Text>()
    for step in 1..=900 {
      edit model = models[rng.below(2)]
      seen.add(match rng.below(20) {
        0..=5 if not model.changes.is_empty() => "plan {model.plan(sam, edit rng)}"
        6..=8 if not model.plans.is_empty() => "accept {model.accept(sam, edit rng)}"
        9 if not model.changes.is_empty() => "withdraw {model.withdraw(sam, edit rng)}"
        10 => "study {model.revise_study(sam, edit rng)}"
        11 | 12 => "reading {model.upload(sam, edit rng)}"
        13..=15 => "reading {model.read_one(sam, edit rng)}"
        16 if rng.below(2) == 0 => "study {model.replace_first(sam)}"
        17 | 18 if uses_undo and not model.changes.is_empty() => "undo {model.undo(sam, edit rng)}"
        else => "change {model.propose(sam, edit rng)}"
      })

      if step % 200 == 0 {
        kill()
        start([])
      }

      model.compare(sam)
      seen.add("field {model.compare_failures(sam)}")
      seen.add("order {model.compare_order(sam)}")
      for relay in 0..relay_count { seen.add("relay {model.field_status(relay)}") }
    }

    // The run has to reach every outcome, or it would show less than it seems to.
    var outcomes: List<Text> = [
      "accept not_ready",
      "accept ok",
      "change no_edits",
      "change ok",
      "change unknown_relays",
      "field clear",
      "field known",
      "field suspected",
      "order accepted",
      "order field_failing",
      "order none",
      "order superseded",
      "order unsafe",
      "plan closed",
      "plan conflicts",
      "plan conflicts by date",
      "plan inadequate_margins",
      "plan no_safe_order",
      "plan ok",
      "plan unread_relays",
      "reading ok",
      "relay as_intended",
      "relay differs",
      "relay unread",
      "study inadequate_margins",
      "study ok",
      "withdraw closed",
      "withdraw ok",
    ]

    if uses_via {
      outcomes += ["plan unknown_relays", "plan unsafe_via", "relay temporary"]
    }

    if uses_undo {
      outcomes += ["undo no_edits", "undo not_accepted", "undo of an undo", "undo ok"]
    }

    expect seen.keys().sorted() == outcomes.sorted()
  })
}

// Swaps relay 0's delay or threshold, in a recent revision, for the other of two values.
fn Model.propose_swap(edit self, client: TestClient, edit rng: random.Rng) -> Text {
  at = recent(edit rng, @revisions.size)
  var sent = copy @revisions[at]
  if rng.below(4) == 0 { sent[0][0] = 1700 - sent[0][0] } else { sent[0][1] = 100 - sent[0][1] }
  @send_change(client, at, sent)
}

// Plans one or two of the latest open changes, and has them accepted if they can be.
fn Model.merge_open(edit self, client: TestClient, edit rng: random.Rng) -> Text {
  open = List.filled_by(@changes.size, at => at).filter(at => @changes[at].status == "open")
  changes = List.filled_by(1 + rng.below(2), _ => open[recent(edit rng, open.size)])
  _ = @send_reading(client, @book().map(parts => some(parts)))
  @plans.clear()
  outcome = @send_plan(client, changes, edit rng)
  if outcome != "ok" { return outcome }

  has_come_back = changes.any(at => @changes[at].edits.any(one => {
    @book()[one.relay][one.part] == one.from
      and @revisions[@changes[at].base..].any(book => book[one.relay][one.part] != one.from)
  }))

  expect @accept(client, edit rng) == "ok"
  if has_come_back { "ok after an undo" } else { "ok" }
}

test "the server agrees with the model where the same values keep coming back" with scenarios {
  set_time_limit(120s)
  with_server(() => {
    sam = hire("sam", :senior)
    var rng = random.new(2), seen = Map<Text, Int>()
    for history in 0..30 {
      var model = enter(sam, "north-{history}", false)
      for _ in 0..30 {
        match rng.below(20) {
          0..=8 if model.changes.any(change => change.status == "open") =>
            seen.increment(model.merge_open(sam, edit rng))
          9..=14 if not model.changes.is_empty() => _ = model.undo(sam, edit rng)
          15 if rng.below(2) == 0 => _ = model.replace_first(sam)
          else => _ = model.propose_swap(sam, edit rng)
        }
      }

      model.compare(sam)
    }

    for outcome in ["ok", "ok after an undo", "conflicts by date"] { expect seen[outcome] >= 10 }
  })
}
