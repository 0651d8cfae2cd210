// The routes for a substation's book: its study and its intended settings.
import error
import json { Json }
import server/http { Request, Response, SignedIn }
import server/verbs { Verbs }
import ./access
import ./book { Book }
import ./state { Revision, Stamp, database, stamp }
import ./study { Name, Settings, Study }

pub fn add_routes(edit router: http.Router<Text>) { router.write("POST /substations", create) }

data RevisionReply is Json {
  name: Text,
  revision: Int,
  accepted: Stamp,
  study: Study,
  settings: Settings,
}

fn reply_for(name: Str, number: Int, revision: Revision) -> RevisionReply {
  RevisionReply {
    name,
    revision: number,
    accepted: revision.accepted,
    study: revision.book.study,
    settings: revision.book.settings,
  }
}

data NewSubstation is Json { name: Name, study: Study, settings: Settings }

fn create(caller: SignedIn<Text>, request: Request, new: NewSubstation) -> Response {
  database.write(request, caller, (state, tx) => {
    access.permit(tx.role, :accept)
    if state.revisions.has((new.name, 1)) {
      fail error.conflict("A substation already has that name.", code: "taken")
    }

    book = Book(new.study, new.settings) catch refusal { return refusal.response() }
    revision = Revision { book, accepted: stamp(tx) }
    state.revisions.insert((new.name, 1), revision)
    http.json_of(201, reply_for(new.name, 1, revision))
  })
}
