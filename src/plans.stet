// The routes for plans. A plan merges a batch of changes, checks the result and orders its steps.
import error
import format
import json { Json }
import server/http { Request, Response, SignedIn }
import server/saved_state { Tx }
import server/verbs { Verbs }
import ./access
import ./book { Book }
import ./dates { History }
import ./margin_report { Comparison, is_full_report }
import ./merge { Conflict, Edit, differs_only_by, finds_from_or_to, is_made }
import ./paging
import ./plan { Plan, is_safe }
import ./progress
import ./refusal { ConflictReport, Refusal }
import ./standing { PlanStatus, Standing, standing_of }
import ./state { Change, Changes, Proposal, Revision, Stamp, State, database, stamp }
import ./steps { Step }
import ./stored_field { await_readings, current_readings, current_readings_among }
import ./study { Name, Settings }
import ./terms

pub fn add_routes(edit router: http.Router<Text>) {
  router.write("POST /substations/:substation/plans", propose)
  router.read("GET /substations/:substation/plans", list)
  router.read("GET /substations/:substation/plans/:id", show)
  router.write("POST /substations/:substation/plans/:id/accept", accept)
}

data Summary {
  id: Text,
  status: PlanStatus,
  base_revision: Int,
  changes: List<Text>,
  proposed: Stamp,
  steps_left: Int?,
}

Summary is Json { writes_null = true }

// Returns the positions of the steps that aren't done, or none unless the plan is being installed.
fn progress_of(state: State, substation: Str, plan: Plan, status: PlanStatus) -> List<Int>? {
  if status is not :accepted | :field_failing | :unsafe { return none }
  progress.positions_left(plan, current_readings_among(state, substation, plan.start))
}

fn summary_for(id: Str, proposal: Proposal, status: PlanStatus, left: List<Int>?) -> Summary {
  Proposal { base_revision, changes, proposed, .. } = proposal
  Summary { id, status, base_revision, changes, proposed, steps_left: left?.size }
}

data ShownStep { step: format.Flat<Step>, done: Bool? }
ShownStep is Json { writes_null = true }

// `margins` are those after the last step. If the plan is unsafe, `findings` are the comparisons
// that fail after `unsafe_step`. If the field is failing, they're those that fail now.
data PlanReply {
  summary: format.Flat<Summary>,
  steps: List<ShownStep>,
  next_step: Int?,
  margins: List<Comparison>,
  unsafe_step: Name? = none,
  findings: List<Comparison> = [],
}

PlanReply is Json { writes_null = true }

fn reply_for(
  state: State,
  substation: Str,
  id: Str,
  proposal: Proposal,
  status: PlanStatus,
) -> PlanReply {
  claim result.steps.map(shown => shown.step.value) == proposal.plan.steps()
  claim is_full_report(result.margins, proposal.plan.target.study, proposal.plan.target.settings)

  spec not_done = progress.positions_left(
    proposal.plan,
    current_readings_among(state, substation, proposal.plan.start),
  )
  claim if status is :accepted | :field_failing | :unsafe {
    result.summary.value.steps_left == not_done.size
      and every at, shown in result.steps { shown.done == (not not_done.has(at)) }
  } else {
    result.summary.value.steps_left is none and every shown in result.steps { shown.done is none }
  }

  claim match result.next_step {
    some(number) =>
      status is :accepted | :field_failing and not_done.first() is some(at) and number == at + 1
    none => status is not :accepted | :field_failing or not_done.is_empty()
  }

  target = proposal.plan.target
  left = progress_of(state, substation, proposal.plan, status)
  steps = proposal.plan.steps()
  PlanReply {
    summary: format.Flat(summary_for(id, proposal, status, left)),
    steps: List.filled_by(steps.size, at => ShownStep {
      step: format.Flat(steps[at]),
      done: left.map(positions => not positions.has(at)),
    }),
    next_step: if status is not :unsafe and left?.first() is some(at) { at + 1 } else { none },
    margins: margin_report.comparisons(target.study, target.settings),
  }
}

// Returns the plan as it stands now.
fn current_reply(state: State, substation: Str, id: Str, proposal: Proposal) -> PlanReply {
  spec readings = current_readings_among(state, substation, proposal.plan.start)
  claim result.summary.value.status == standing_of(state, substation, id, proposal).status
  claim if result.summary.value.status is :unsafe {
    progress.breach_of(proposal.plan, readings) is some(breach)
      and result.unsafe_step == breach.relay
      and result.findings == margin_report.findings(proposal.plan.target.study, breach.installed)
  } else if result.summary.value.status is :field_failing {
    result.unsafe_step is none and result.findings == progress.slips_in(proposal.plan, readings)
  } else {
    result.unsafe_step is none and result.findings.is_empty()
  }

  Standing { status, warning } = standing_of(state, substation, id, proposal)
  var reply = reply_for(state, substation, id, proposal, status)
  match take warning {
    some(:breach(breach)) => {
      reply.unsafe_step = breach.relay
      reply.findings = margin_report.findings(proposal.plan.target.study, breach.installed)
    }
    some(:slips(slips)) => reply.findings = slips
    none => {}
  }

  reply
}

// Changes by their ids.
type Batch = Map<Text, Change>

fn open_changes(state: State, substation: Str, ids: [Text]) -> Batch {
  claim succeeds == every id in ids { state.changes.row((substation, id))?.status is some(:open) }
  claim if succeeds {
    (every id: Text { result.has(id) == ids.has(id) }) and every id, change in result {
      identical(state.changes.row((substation, id)), some(change))
    }
  }

  var batch = Batch()
  for at, id in ids {
    change = error.check_field(
      "changes[{at}]",
      state.changes.get((substation, id)),
      "isn't a change to this substation",
    )
    if change.status is not :open {
      fail error.conflict("changes[{at}] is already {change.status}.", code: "closed")
    }

    batch[id] = change
  }

  batch
}

fn edits_in(batch: Batch) -> List<Edit> {
  claim every _, change in batch {
    every one in change.edits { result.has(one) }
  }

  claim every one in result {
    any _, change in batch { change.edits.has(one) }
  }

  batch.values().flat_map(change => change.edits)
}

fn plan_for(
  current: Book,
  batch: Batch,
  outdated: Set<Edit>,
  take installed: Settings,
  via: Settings,
) -> Plan {
  claim if succeeds { is_safe(result) }
  claim if succeeds {
    identical(result.start, old installed) and identical(result.target.study, current.study)
  }

  claim if succeeds {
    every _, change in batch {
      every one in change.edits {
        is_made(result.target.settings, one)
          and finds_from_or_to(current.settings, one)
          and if outdated.has(one) { is_made(current.settings, one) }
      }
    }
  }

  claim if succeeds {
    differs_only_by(result.target.settings, current.settings, edits_in(batch))
  }

  merged = merge.merge(current.settings, edits_in(batch), outdated) catch conflicts {
    fail Refusal.conflicts(Set.of(conflicts.found).map(conflict => report_for(conflict, batch)))
  }

  Plan(installed, Book(current.study, merged), via)
}

fn report_for(conflict: Conflict, batch: Batch) -> ConflictReport {
  Conflict { slot, cause } = conflict
  changes = batch.filter_map((id, change) => {
    if change.edits.any(one => one.is_of(slot)) { copy id } else { none }
  })

  ConflictReport { slot: format.Flat(slot), cause, changes }
}

const max_batch = 20

// With no changes, the plan just brings the field back to the book.
type ChangeIds = List<Text> where it.size <= max_batch

// `via` has settings to install on the way to the planned ones.
data NewPlan is Json { changes: ChangeIds, via: Settings? = none }

fn proposal_for(
  state: State,
  substation: Str,
  ids: [Text],
  via: Settings,
  take proposed: Stamp,
) -> Proposal {
  claim if succeeds {
    every id: Text { result.changes.has(id) == ids.has(id) }
  }

  claim if succeeds { terms.are_open(state, substation, result.changes) }
  claim if succeeds { terms.is_in_field(state, substation, result.plan.start) }
  claim if succeeds { terms.is_merge(state, substation, result) }
  claim if succeeds {
    dates.replaces_only_seen(History { state, substation }, result)
  }

  claim if succeeds { is_safe(result.plan) }

  current = state.book(substation)
  batch = open_changes(state, substation, ids)
  base_revision = state.latest(substation)
  outdated = History { state, substation }.outdated_edits(base_revision, batch)
  plan = plan_for(current, batch, outdated, current_readings(state, substation), via)
  Proposal { plan, base_revision, changes: batch.keys(), proposed }
}

fn propose(caller: SignedIn<Text>, request: Request, substation: Name, new: NewPlan) -> Response {
  database.write(request, caller, (state, tx) => {
    access.permit(tx.role, :propose)
    via = new.via else Settings()
    proposal = proposal_for(state, substation, new.changes, via, stamp(tx)) catch Refusal(refusal) {
      return refusal.response()
    }

    id = tx.new_id()
    state.proposals.insert((substation, id), proposal)
    http.json_of(201, current_reply(state, substation, id, proposal))
  })
}

fn list(
  _: SignedIn<Text>,
  request: Request,
  substation: Name,
  wanted: paging.Wanted,
) -> paging.Page<Summary> {
  database.read(request, state => {
    state.check_exists(substation)
    rows = state.proposals.all().under(substation).reversed()
    paging.reply(rows.page(wanted.from, wanted.limit, ((_, id), proposal) => {
      status = standing_of(state, substation, id, proposal).status
      summary_for(id, proposal, status, progress_of(state, substation, proposal.plan, status))
    }))
  })
}

fn show(_: SignedIn<Text>, request: Request, substation: Name, id: Str) -> PlanReply {
  database.read(
    request,
    state => current_reply(
      state,
      substation,
      id,
      error.found(state.proposals.get((substation, id))),
    ),
  )
}

fn accept_changes(edit changes: Changes, substation: Str, ids: [Text], accepted: Stamp) {
  claim every id in ids { changes.row((substation, id))?.status is some(:accepted) }
  claim every key: (Text, Text) {
    if key.0 == substation and ids.has(key.1) {
      (old changes).row(key) is some(was)
        and changes.row(key) is some(now)
        and identical(now, Change { ..was, status: :accepted, closed: accepted })
    } else {
      identical(changes.row(key), (old changes).row(key))
    }
  }

  for id in ids {
    is_found = changes.update((substation, id), change => change.close(:accepted, accepted))
    if not is_found { panic("a ready plan's changes are open") }
  }
}

// Makes a ready plan's settings the next revision.
fn add_revision(edit state: State, tx: Tx, substation: Name, id: Str, proposal: Proposal) {
  proved require identical(state.proposals.row((substation, id)), some(proposal))

  // So the reply needn't check the order again, which would keep other writers waiting.
  claim if standing_of(state, substation, id, proposal) returns shown {
    if succeeds and terms.skips_no_revision(old state) { shown.status is :accepted }
  }

  // So no failure goes from the field report (`terms.accepting_hides_no_failure`).
  claim if succeeds and terms.skips_no_revision(old state) and terms.has_sound_plans(old state) {
    terms.forgets_no_reading(old state, state, substation, proposal.base_revision)
  }

  // `State.rules` asks these of every write, and they're easier to prove here than for the route.
  claim if succeeds and terms.skips_no_revision(old state) { terms.skips_no_revision(state) }
  claim if succeeds and terms.has_sound_plans(old state) { terms.has_sound_plans(state) }
  claim if succeeds
      and terms.has_sound_plans(old state)
      and terms.has_every_accepted_change(old state) {
    terms.has_every_accepted_change(state)
  }

  status = standing_of(state, substation, id, proposal).status
  if status is not :ready {
    fail error.conflict("The plan's status is {status}.", code: "not_ready")
  }

  if not proposal.plan.still_passes() {
    fail error.conflict("The plan fails the margin check. Ask for a new one.", code: "not_ready")
  }

  prove if terms.has_sound_plans(state) { terms.is_merge(state, substation, proposal) }
  revision = Revision { book: proposal.plan.target, accepted: stamp(tx), plan: id }
  state.revisions.insert((substation, proposal.base_revision + 1), revision)
  accept_changes(edit state.changes, substation, proposal.changes, revision.accepted)
  await_readings(edit state.field, substation, proposal.plan.order(), tx.now)
  prove if current_readings_among(state, substation, proposal.plan.start) returns readings {
    progress.is_unstarted(proposal.plan, readings)
  }
}

fn accept(caller: SignedIn<Text>, request: Request, substation: Name, id: Str) -> Response {
  database.write(request, caller, (state, tx) => {
    access.permit(tx.role, :accept_plan)
    proposal = error.found(state.proposals.get((substation, id)))
    add_revision(edit state, tx, substation, id, proposal)
    http.json_of(200, reply_for(state, substation, id, proposal, :accepted))
  })
}
