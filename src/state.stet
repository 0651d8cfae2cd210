// The stored data. state_rules.stet has the rules that every write to it has to keep.
part state_rules

import error
import server/saved_state { Tx }
import server/store
import ./access { Role }
import ./book { Book }
import ./field { FieldRecord }
import ./margin_report { Comparison }
import ./margins
import ./merge { Edit }
import ./plan { Plan }
import ./progress
import ./rules
import ./steps { Breach, all_pass }
import ./stored_field { current_readings_among }
import ./study { Name, Settings, overlaid }
import ./terms

// Who did something, by their account's id, and when.
pub data Stamp { by: Text, at: Moment }

pub fn stamp(tx: Tx) -> Stamp { Stamp { by: tx.user_id, at: tx.now } }

pub data Revision {
  book: Book,
  accepted: Stamp,
  plan: Text? = none,          // the id of the accepted plan, or none for a new substation or study
  no_backup: List<Name> = [],  // relays that the senior said may be left without a backup
}

pub data Reading { settings: Settings, read_at: Moment, uploaded: Stamp }

pub type FieldRecords = store.Table<(Text, Text), FieldRecord>

pub type ChangeStatus = open | accepted | withdrawn

pub data Change {
  reason: Text,
  base_revision: Int,
  edits: List<Edit>,
  proposed: Stamp,
  status: ChangeStatus = :open,
  closed: Stamp? = none,
  undoes: Text? = none,  // the id of the change that this one undoes
}

pub type Changes = store.Table<(Text, Text), Change>

pub fn Change.close(edit self, status: ChangeStatus, take closed: Stamp) {
  @status = status
  @closed = closed
}

// A plan that's put to the senior engineer. `changes` are the ids of those that it merged.
pub data Proposal { plan: Plan, base_revision: Int, changes: List<Text>, proposed: Stamp }

// Every key starts with a substation's name.
pub type State {
  // Each substation's revisions are numbered from 1, and its last has the intended settings.
  pub revisions: store.Table<(Text, Int), Revision> = store.Table(),
  pub readings: store.Table<(Text, Text), Reading> = store.Table(),    // by id
  pub field: store.Table<(Text, Text), FieldRecord> = store.Table(),   // by relay
  pub changes: store.Table<(Text, Text), Change> = store.Table(),      // by id
  pub proposals: store.Table<(Text, Text), Proposal> = store.Table(),  // by id
}

pub State is store.Tables

pub const database = saved_state.Database<State>.new()

pub fn State.check_exists(self, substation: Str) {
  if not @revisions.has((substation, 1)) { fail error.not_found("There's no such substation.") }
}

// Returns the number of the substation's latest revision, or fails with 404.
pub fn State.latest(self, substation: Str) -> Int {
  claim if succeeds {
    result >= 1 and result == @revisions.count_in(:under(substation))
  }

  claim if succeeds and terms.skips_no_revision(self) { terms.is_latest(self, substation, result) }

  @check_exists(substation)
  @revisions.count_under(substation)
}

// Returns the substation's study and intended settings, or fails with 404.
pub fn State.book(self, substation: Str) -> Book {
  claim if succeeds {
    identical(@revisions.row((substation, @latest(substation)))?.book, some(result))
  }

  revision = @revisions.get((substation, @latest(substation))) else panic("no number is skipped")
  revision.book
}

// Returns the number of the revision whose plan has this change, if there's one.
pub fn State.accepted_in(self, substation: Str, change: Text) -> Int? {
  claim if succeeds and result is some(found) {
    terms.accepts_change(self, substation, found, change)
  }

  for number in reverse 1..@latest(substation) + 1 {
    plan = @revisions.read((substation, number), revision => revision.plan)
      else panic("no number is skipped")
    id = plan else continue
    has_change = @proposals.read((substation, id), proposal => proposal.changes.has(change))
      else panic("no plan is removed")
    if has_change { return number }
  }

  none
}

pub type PlanStatus =
  | ready
  | accepted
  // It was accepted, but by the latest readings, a step that remains would fail the check.
  | unsafe
  // It isn't unsafe, but the latest readings fail the check, and aren't all as it found them.
  | field_failing
  | superseded  // It was accepted, but the book has moved on, so its order mustn't be followed.
  | book_changed
  | change_withdrawn
  | field_changed

// A plan is ready to be accepted only while all that it was worked out from still stands.
pub fn State.plan_status(self, substation: Str, id: Str, proposal: Proposal) -> PlanStatus {
  spec next_revision = @revisions.row((substation, proposal.base_revision + 1))
  spec is_overtaken = @revisions.row((substation, proposal.base_revision + 2)) is not none
  spec has_open_changes = terms.are_open(self, substation, proposal.changes)
  spec has_same_start = terms.is_in_field(self, substation, proposal.plan.start)
  spec readings = current_readings_among(self, substation, proposal.plan.start)
  spec is_safe_now = all_pass(
    proposal.plan.target.study,
    overlaid(proposal.plan.start, readings),
    progress.remaining_steps(proposal.plan, readings),
  )
  claim match result {
    :ready => next_revision is none and has_open_changes and has_same_start
    :accepted => next_revision?.plan == id and not is_overtaken and is_safe_now
    :field_failing => next_revision?.plan == id
      and not is_overtaken
      and is_safe_now
      and progress.has_slipped(proposal.plan, readings)
    :unsafe => next_revision?.plan == id and not is_overtaken and not is_safe_now
    :superseded => next_revision?.plan == id and is_overtaken
    :book_changed => next_revision is some(other) and other.plan != id
    :change_withdrawn => next_revision is none and not has_open_changes
    :field_changed => next_revision is none and not has_same_start
  }

  // The harm to a technician: being told that all is well, after a slip has lost a margin.
  claim if result is :accepted { not progress.has_slipped(proposal.plan, readings) }

  if not @revisions.has((substation, proposal.base_revision)) { panic("no revision is removed") }

  next = proposal.base_revision + 1
  if @revisions.get((substation, next)) is some(revision) {
    if revision.plan != id { return :book_changed }
    if @revisions.has((substation, next + 1)) { return :superseded }
    if @breach_of(substation, proposal.plan) is not none { return :unsafe }
    return if @slips_in(substation, proposal.plan).is_empty() { :accepted } else { :field_failing }
  }

  if not @are_open(substation, proposal.changes) { return :change_withdrawn }
  if not @is_installed(substation, proposal.plan.start) { return :field_changed }
  :ready
}

// Follows an accepted order from the latest readings, with any unread relay as the plan found it.
pub fn State.breach_of(self, substation: Str, plan: Plan) -> Breach? {
  progress.breach_of(plan, current_readings_among(self, substation, plan.start))
}

pub fn State.slips_in(self, substation: Str, plan: Plan) -> List<Comparison> {
  progress.slips_in(plan, current_readings_among(self, substation, plan.start))
}

fn State.are_open(self, substation: Str, changes: [Text]) -> Bool {
  changes.all(id => @changes.get((substation, id))?.status is some(:open))
}

fn State.is_installed(self, substation: Str, settings: Settings) -> Bool {
  settings.all((name, setting) => @field.get((substation, name))?.installed == setting)
}
