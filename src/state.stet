// The stored data, and the rules that every change to it has to keep.
import error
import server/saved_state { Tx }
import server/store
import ./access { Role }
import ./book { Book }

// Who did something, by their account's id, and when.
pub data Stamp { by: Text, at: Moment }

pub fn stamp(tx: Tx) -> Stamp { Stamp { by: tx.user_id, at: tx.now } }

pub data Revision { book: Book, accepted: Stamp }

// Every key starts with a substation's name.
pub type State {
  // Each substation's revisions are numbered from 1, and its last has the intended settings.
  pub revisions: store.Table<(Text, Int), Revision> = store.Table(),
}

pub State is store.Tables

pub const database = saved_state.Database<State>.new()

// Returns the number of the substation's latest revision, or fails with 404.
pub fn State.latest(self, substation: Str) -> Int {
  number = @revisions.count_under(substation)
  if number == 0 { fail error.not_found("There's no such substation.") }
  number
}

// Returns the substation's study and intended settings, or fails with 404.
pub fn State.book(self, substation: Str) -> Book {
  revision = @revisions.get((substation, @latest(substation))) else panic("no number is skipped")
  revision.book
}

pub State is saved_state.Stored {
  keeps_members = true

  fn rules(before: State, after: State, edit tx: Tx) {
    State { revisions } = after  // A new table won't compile until it's listed here.

    revisions_are_fixed = revisions.all_old_rows(before.revisions, _ => false)
    kept_revisions = tx.keeps_rule("a revision is never edited or removed", revisions_are_fixed)
    proved require kept_revisions

    by_senior = revisions.all_changes(before.revisions, (_, _, _) => tx.role == Role.senior.number)
    kept_by_senior = tx.keeps_rule("only a senior engineer adds a revision", by_senior)
    proved require kept_by_senior
  }
}
