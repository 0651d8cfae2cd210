// The stored data. state_rules.stet has the rules that every write to it has to keep.
part state_rules

import error
import server/saved_state { Tx }
import server/store
import ./access { Role }
import ./book { Book }
import ./field { FieldRecord }
import ./margins
import ./merge { Edit }
import ./plan { Plan }
import ./rules
import ./study { Name, Settings }
import ./terms

// Who did something, by their account's id, and when.
pub data Stamp { by: Text, at: Moment }

pub fn stamp(tx: Tx) -> Stamp { Stamp { by: tx.user_id, at: tx.now } }

pub data Revision {
  book: Book,
  accepted: Stamp,
  plan: Text? = none,          // the id of the accepted plan, or none for a new substation or study
  no_backup: List<Name> = [],  // relays that the senior said may be left without a backup
}

pub data Reading { settings: Settings, read_at: Moment, uploaded: Stamp }

pub type FieldRecords = store.Table<(Text, Text), FieldRecord>

pub type ChangeStatus = open | accepted | withdrawn

pub data Change {
  reason: Text,
  base_revision: Int,
  edits: List<Edit>,
  proposed: Stamp,
  status: ChangeStatus = :open,
  closed: Stamp? = none,
  undoes: Text? = none,  // the id of the change that this one undoes
}

pub type Changes = store.Table<(Text, Text), Change>

pub fn Change.close(edit self, status: ChangeStatus, take closed: Stamp) {
  @status = status
  @closed = closed
}

// A plan that's put to the senior engineer. `changes` are the ids of those that it merged.
pub data Proposal { plan: Plan, base_revision: Int, changes: List<Text>, proposed: Stamp }

// Every key starts with a substation's name.
pub type State {
  // Each substation's revisions are numbered from 1, and its last has the intended settings.
  pub revisions: store.Table<(Text, Int), Revision> = store.Table(),
  pub readings: store.Table<(Text, Text), Reading> = store.Table(),    // by id
  pub field: store.Table<(Text, Text), FieldRecord> = store.Table(),   // by relay
  pub changes: store.Table<(Text, Text), Change> = store.Table(),      // by id
  pub proposals: store.Table<(Text, Text), Proposal> = store.Table(),  // by id
}

pub State is store.Tables

pub const database = saved_state.Database<State>.new()

pub fn State.check_exists(self, substation: Str) {
  if not @revisions.has((substation, 1)) { fail error.not_found("There's no such substation.") }
}

// Returns the number of the substation's latest revision, or fails with 404.
pub fn State.latest(self, substation: Str) -> Int {
  claim if succeeds {
    result >= 1 and result == @revisions.count_in(:under(substation))
  }

  claim if succeeds and terms.skips_no_revision(self) { terms.is_latest(self, substation, result) }

  @check_exists(substation)
  @revisions.count_under(substation)
}

// Returns the substation's study and intended settings, or fails with 404.
pub fn State.book(self, substation: Str) -> Book {
  claim if succeeds {
    identical(@revisions.row((substation, @latest(substation)))?.book, some(result))
  }

  revision = @revisions.get((substation, @latest(substation))) else panic("no number is skipped")
  revision.book
}

// Returns the number of the revision whose plan has this change, if there's one.
pub fn State.revision_accepting(self, substation: Str, change: Text) -> Int? {
  claim if succeeds and result is some(found) {
    terms.accepts_change(self, substation, found, change)
  }

  for number in reverse 1..@latest(substation) + 1 {
    plan = @revisions.read((substation, number), revision => revision.plan)
      else panic("no number is skipped")
    id = plan else continue
    has_change = @proposals.read((substation, id), proposal => proposal.changes.has(change))
      else panic("no plan is removed")
    if has_change { return number }
  }

  none
}
