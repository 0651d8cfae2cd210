// The routes for a substation's book: its study and its intended settings.
import error
import json { Json }
import server/http { Request, Response, SignedIn }
import server/verbs { Verbs }
import ./access
import ./book { Book }
import ./state { Revision, Stamp, State, database, stamp }
import ./stored_field { await_readings }
import ./study { Name, Settings, Study }
import ./paging
import ./margin_report { Comparison, is_full_report }

pub fn add_routes(edit router: http.Router<Text>) {
  router.write("POST /substations", create)
  router.read("GET /substations", list)
  router.read("GET /substations/:substation", show)
  router.read("GET /substations/:substation/margins", show_margins)
  router.write("PUT /substations/:substation/study", revise_study)
  router.read("GET /substations/:substation/revisions/:number", show_revision)
}

data RevisionReply is Json {
  name: Text,
  revision: Int,
  accepted: Stamp,
  plan: Text?,
  study: Study,
  settings: Settings,
}

fn reply_for(name: Str, number: Int, revision: Revision) -> RevisionReply {
  RevisionReply {
    name,
    revision: number,
    accepted: revision.accepted,
    plan: revision.plan,
    study: revision.book.study,
    settings: revision.book.settings,
  }
}

data NewSubstation is Json { name: Name, study: Study, settings: Settings }

fn create(caller: SignedIn<Text>, request: Request, new: NewSubstation) -> Response {
  database.write(request, caller, (state, tx) => {
    access.permit(tx.role, :enter_study)
    if state.revisions.has((new.name, 1)) {
      fail error.conflict("A substation already has that name.", code: "taken")
    }

    book = Book(new.study, new.settings) catch refusal { return refusal.response() }
    revision = Revision { book, accepted: stamp(tx) }
    state.revisions.insert((new.name, 1), revision)
    http.json_of(201, reply_for(new.name, 1, revision))
  })
}

data Summary is Json { name: Text, revision: Int }

fn list(_: SignedIn<Text>, request: Request, wanted: paging.Wanted) -> paging.Page<Summary> {
  database.read(request, state => {
    paging.reply(state.revisions.all().page(wanted.from, wanted.limit, ((name, number), _) => {
      if number == 1 { Summary { name, revision: state.latest(name) } } else { none }
    }))
  })
}

fn show(caller: SignedIn<Text>, substation: Name) -> RevisionReply {
  show_revision(caller, substation, database.state().latest(substation))
}

fn show_revision(_: SignedIn<Text>, substation: Name, number: Int) -> RevisionReply {
  reply_for(substation, number, error.found(database.state().revisions.get((substation, number))))
}

data MarginsReply is Json { revision: Int, required_ms: Int, margins: List<Comparison> }

fn margins_reply(state: State, substation: Str) -> MarginsReply {
  claim if succeeds {
    state.revisions.row((substation, result.revision))?.book is some(book)
      and result.revision == state.latest(substation)
      and result.required_ms == book.study.margin_ms
      and is_full_report(result.margins, book.study, book.settings)
  }

  book = state.book(substation)
  MarginsReply {
    revision: state.latest(substation),
    required_ms: book.study.margin_ms,
    margins: margin_report.comparisons(book.study, book.settings),
  }
}

fn show_margins(_: SignedIn<Text>, request: Request, substation: Name) -> MarginsReply {
  database.read(request, state => margins_reply(state, substation))
}

// `settings` are for the relays that the study adds, and `no_backup` has those that are meant to
// lose their backups.
data NewStudy is Json {
  base_revision: Int,
  study: Study,
  settings: Settings = Map(),
  no_backup: List<Name>? = none,
}

fn revise_study(
  caller: SignedIn<Text>,
  request: Request,
  substation: Name,
  new: NewStudy,
) -> Response {
  database.write(request, caller, (state, tx) => {
    access.permit(tx.role, :enter_study)
    latest = state.latest(substation)
    if new.base_revision != latest {
      fail error.conflict("The book is now at revision {latest}.", code: "out_of_date")
    }

    current = state.book(substation)
    no_backup = Set.of(new.no_backup else []).keys().filter(name => current.study.has_backup(name))
    book = current.with_study(new.study, new.settings, no_backup) catch refusal {
      return refusal.response()
    }

    revision = Revision { book, accepted: stamp(tx), no_backup }
    state.revisions.insert((substation, latest + 1), revision)
    await_readings(edit state.field, substation, new.settings.keys(), tx.now)
    http.json_of(200, reply_for(substation, latest + 1, revision))
  })
}
