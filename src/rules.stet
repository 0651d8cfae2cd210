// What `State.rules` asks of each row that's saved. The routes don't call any of this, and it calls
// none of their helpers, so one slip can't change both a rule and the code that it judges.
import server/saved_state { Tx }
import ./access { Role }
import ./field { FieldRecord }
import ./merge { Edit }
import ./state { Change, Proposal, Reading, Revision, Stamp, State }
import ./study { Settings }
import ./terms

// With a plan, a revision has to be just what the senior engineer was shown. Without one, it can't
// alter any relay's setting.
pub fn may_add_revision(before: State, substation: Str, number: Int, revision: Revision) -> Bool {
  if number == 1 and revision.plan is none { return true }
  previous = before.revisions.get((substation, number - 1)) else return false
  settings = revision.book.settings
  id = revision.plan else return previous.book.settings.all(
    (name, setting) => not settings.has(name) or settings.get(name) == setting
  )

  proposal = before.proposals.get((substation, id)) else return false
  proposal.base_revision == number - 1
    and revision.book.study == proposal.plan.target.study
    and settings == proposal.plan.target.settings
    and has_open_changes(before, substation, proposal)
    and starts_from_field(before, substation, proposal)
}

// A relay that had a backup still has one, unless it's gone or the senior named it. A plan's study
// is that of its base revision (`may_add_proposal`).
pub fn keeps_backups(before: State, substation: Str, number: Int, revision: Revision) -> Bool {
  if number == 1 or revision.plan is not none { return true }
  previous = before.revisions.get((substation, number - 1)) else return false
  revision.book.study.relays.all((name, relay) => {
    relay.backup is not none
      or previous.book.study.relays.get(name)?.backup is none
      or revision.no_backup.has(name)
  })
}

// The field now shows the reading, which is from no earlier than what it showed before. One that's
// taken now always counts as the latest, since the clock may have been set back.
pub fn is_latest_reading(
  before: State,
  after: State,
  substation: Str,
  reading: Reading,
  now: Moment,
) -> Bool {
  reading.read_at <= now and reading.settings.all((relay, setting) => {
    record = after.field.get((substation, relay)) else return false
    is_late =
      before.field.get((substation, relay)) is some(known) and reading.read_at < cutoff_of(known)
    record.installed == setting
      and record.as_of == reading.read_at
      and (not is_late or reading.read_at == now)
  })
}

// Each relay that the revision has someone set is unread from now on.
pub fn awaits_readings(
  after: State,
  substation: Str,
  number: Int,
  revision: Revision,
  now: Moment,
) -> Bool {
  revision.book.settings.all((relay, _) => {
    not sets_relay(after, substation, number, revision, relay)
      or (after.field.get((substation, relay)) is some(record)
        and record.installed is none
        and record.as_of == now)
  })
}

// Whether the relay is in the order of the revision's plan, or else is one that its study adds.
fn sets_relay(state: State, substation: Str, number: Int, revision: Revision, relay: Text) -> Bool {
  if revision.plan is some(id) {
    return state.proposals.read(
      (substation, id),
      proposal => proposal.plan.first_leg.any(name => name == relay)
        or proposal.plan.second_leg.any(name => name == relay),
    ) else false
  }

  number > 1
    and revision.book.settings.has(relay)
    and (state.revisions.read(
      (substation, number - 1),
      previous => not previous.book.settings.has(relay),
    ) else false)
}

// A relay's new record is from a reading that's being saved, or it's unread because of a revision.
pub inline fn has_source(
  before: State,
  after: State,
  substation: Str,
  relay: Text,
  record: FieldRecord,
) -> Bool {
  if record.installed is some(setting) {
    not after.readings.all_changes(before.readings, ((name, _), _, added) => {
      not (name == substation
        and added is some(reading)
        and reading.read_at == record.as_of
        and reading.settings.get(relay) == setting)
    })
  } else {
    not after.revisions.all_changes(before.revisions, ((name, number), _, added) => {
      not (name == substation
        and added is some(revision)
        and sets_relay(after, substation, number, revision, relay))
    })
  }
}

// The earliest `read_at` that a relay accepts is the latest time that any of its news has had.
pub fn keeps_cutoff(was: FieldRecord?, now: FieldRecord) -> Bool {
  cutoff_of(now)
    == if was is some(earlier) { max(cutoff_of(earlier), now.as_of) } else { now.as_of }
}

fn cutoff_of(record: FieldRecord) -> Moment { record.held_cutoff else record.as_of }

pub fn only_closes(earlier: Change, later: Change) -> Bool {
  earlier.status is :open
    and later.status is not :open
    and later == Change { ..earlier, status: later.status, closed: later.closed }
}

// If it's an undo, its original is accepted, and edited every part that it edits.
pub fn may_add_change(before: State, substation: Str, change: Change) -> Bool {
  id = change.undoes else return true
  original = before.changes.get((substation, id)) else return false
  original.status is :accepted
    and change.edits.all(one => original.edits.any(other => are_of_same_part(one, other)))
}

fn are_of_same_part(a: Edit, b: Edit) -> Bool {
  a.relay == b.relay
    and (a.to, b.to) is (:pickup_amps(_), :pickup_amps(_)) | (:delays(_), :delays(_))
}

// Whether a revision is being added for a plan that has this change.
pub inline fn adds_revision_with(
  before: State,
  after: State,
  substation: Str,
  change: Text,
) -> Bool {
  not after.revisions.all_changes(before.revisions, ((name, _), _, added) => {
    not (name == substation
      and added?.plan is some(id)
      and before.proposals.read((substation, id), proposal => proposal.changes.has(change)) == true)
  })
}

pub fn accepts_its_changes(after: State, substation: Str, revision: Revision) -> Bool {
  id = revision.plan else return true
  proposal = after.proposals.get((substation, id)) else return false
  proposal.changes.all(
    change => after.changes.read((substation, change), row => row.status is :accepted) else false
  )
}

// A plan leads from what's in the field to its base revision with just its changes made, and is
// checked against that revision's study.
pub fn may_add_proposal(before: State, substation: Str, proposal: Proposal) -> Bool {
  claim result
    == (terms.is_merge(before, substation, proposal)
      and terms.are_open(before, substation, proposal.changes)
      and terms.is_in_field(before, substation, proposal.plan.start))

  base = before.revisions.get((substation, proposal.base_revision)) else return false
  proposal.plan.target.study == base.book.study
    and has_open_changes(before, substation, proposal)
    and starts_from_field(before, substation, proposal)
    and makes_every_edit(before, substation, proposal, base.book.settings)
    and makes_nothing_else(before, substation, proposal, base.book.settings)
}

// Each edit also finds its `from` or its `to` in `base`. How old that value is isn't checked here,
// but is proved (`terms.proposes_no_overwrite`).
fn makes_every_edit(state: State, substation: Str, proposal: Proposal, base: Settings) -> Bool {
  claim result == terms.loses_no_edit(
    state.changes, substation, proposal.changes, base, proposal.plan.target.settings,
  )

  target = proposal.plan.target.settings
  proposal.changes.all(id => {
    state.changes.read(
      (substation, id),
      change => change.edits.all(one => is_merged(one, base, target)),
    ) else true
  })
}

fn is_merged(one: Edit, base: Settings, target: Settings) -> Bool {
  was = base.get(one.relay) else return false
  now = target.get(one.relay) else return false
  match (one.from, one.to) {
    (:pickup_amps(seen), :pickup_amps(amps)) =>
      now.pickup_amps == amps and (was.pickup_amps == seen or was.pickup_amps == amps)
    (:delays(seen), :delays(rows)) =>
      now.delays == rows and (was.delays == seen or was.delays == rows)
    else => false
  }
}

fn makes_nothing_else(state: State, substation: Str, proposal: Proposal, base: Settings) -> Bool {
  claim result == terms.adds_no_edit(
    state.changes, substation, proposal.changes, base, proposal.plan.target.settings,
  )

  target = proposal.plan.target.settings
  base.all((name, _) => target.has(name)) and target.all((name, now) => {
    was = base.get(name) else return false
    (now.pickup_amps == was.pickup_amps
        or has_edit(
          state,
          substation,
          proposal,
          one => one.to is :pickup_amps(_) and one.relay == name,
        ))
      and (now.delays == was.delays
        or has_edit(state, substation, proposal, one => one.to is :delays(_) and one.relay == name))
  })
}

fn has_edit(
  state: State,
  substation: Str,
  proposal: Proposal,
  is_wanted: fn(Edit) -> Bool,
) -> Bool {
  proposal.changes.any(
    id => state.changes.read((substation, id), change => change.edits.any(is_wanted)) == true
  )
}

fn has_open_changes(state: State, substation: Str, proposal: Proposal) -> Bool {
  claim result == terms.are_open(state, substation, proposal.changes)

  proposal.changes.all(id => {
    state.changes.read((substation, id), change => change.status is :open) else false
  })
}

fn starts_from_field(state: State, substation: Str, proposal: Proposal) -> Bool {
  claim result == terms.is_in_field(state, substation, proposal.plan.start)

  every name, setting in proposal.plan.start {
    state.field.get((substation, name)) is some(record) and record.installed == setting
  }
}

// Whatever is added or closed has the caller's name and the time. Only an engineer or a senior
// proposes, and only a change's author or a senior closes it. An admin saves none of these.
pub inline fn are_signed(before: State, after: State, tx: Tx) -> Bool {
  signature = Stamp { by: tx.user_id, at: tx.now }
  is_senior = tx.role == Role.senior.number
  may_propose = is_senior or tx.role == Role.engineer.number
  may_upload = may_propose or tx.role == Role.technician.number

  after.revisions.all_changes(before.revisions, (_, _, added) => added?.accepted == signature)
    and after.readings.all_changes(
      before.readings,
      (_, _, added) => may_upload and added?.uploaded == signature,
    )
    and after.proposals.all_changes(
      before.proposals,
      (_, _, added) => may_propose and added?.proposed == signature,
    )
    and after.changes.all_changes(
      before.changes,
      (_, was, now) => may_propose and match was {
        none => now?.proposed == signature
        some(earlier) =>
          now?.closed == signature and (is_senior or earlier.proposed.by == tx.user_id)
      },
    )
}
