// The routes for engineers' changes. A change isn't checked for margins by itself, since it may
// only pass together with someone else's. That happens when a plan merges them.
import error
import json { Json }
import server/http { Request, Response, SignedIn }
import server/saved_state { Tx }
import server/verbs { Verbs }
import ./access
import ./merge { Edit, Slot, edits_slot, has_value, is_made }
import ./paging
import ./refusal { Refusal }
import ./setting { Amps, DelayTable, Setting }
import ./state { Change, ChangeStatus, Stamp, State, database, stamp }
import ./study { Name, Settings }
import ./terms

pub fn add_routes(edit router: http.Router<Text>) {
  router.write("POST /substations/:substation/changes", propose)
  router.read("GET /substations/:substation/changes", list)
  router.read("GET /substations/:substation/changes/:id", show)
  router.write("POST /substations/:substation/changes/:id/withdraw", withdraw)
  router.write("POST /substations/:substation/changes/:id/undo", undo)
}

data ChangeReply is Json {
  id: Text,
  status: ChangeStatus,
  reason: Text,
  base_revision: Int,
  proposed: Stamp,
  closed: Stamp?,
  edits: List<Edit>,
  undoes: Text??,  // It's null for an ordinary change, and never left out.
}

fn reply_for(id: Str, change: Change) -> ChangeReply {
  Change { status, reason, base_revision, proposed, closed, edits, undoes } = change
  ChangeReply { id, status, reason, base_revision, proposed, closed, edits, undoes: some(undoes) }
}

// A part that's left out stays as it is.
data NewParts { pickup_amps: Amps? = none, delays: DelayTable? = none }

type Reason = Text where 1 <= it.size <= 4_000
data NewChange is Json { base_revision: Int, reason: Reason, settings: Map<Name, NewParts> }

// The edit goes from a part's value in `base` to a different one that was sent for it.
spec fn was_sent(one: Edit, base: Settings, sent: Map<Name, NewParts>) -> Bool {
  base.get(one.relay) is some(before)
    and sent.get(one.relay) is some(parts)
    and match (one.from, one.to) {
      (:pickup_amps(from), :pickup_amps(to)) =>
        before.pickup_amps == from and parts.pickup_amps == to and from != to
      (:delays(from), :delays(to)) => before.delays == from and parts.delays == to and from != to
      else => false
    }
}

// Every edit was sent, and every part that was sent with a new value has an edit.
spec fn are_as_sent(edits: [Edit], base: Settings, sent: Map<Name, NewParts>) -> Bool {
  (every one in edits { was_sent(one, base, sent) }) and every relay, parts in sent {
    base.get(relay) is some(before)
      and (if parts.pickup_amps is some(amps) and amps != before.pickup_amps {
        any one in edits { one.relay == relay and one.to is :pickup_amps(_) }
      })
      and (if parts.delays is some(rows) and rows != before.delays {
        any one in edits { one.relay == relay and one.to is :delays(_) }
      })
  }
}

// Returns an edit for each part that differs from `base`. So an engineer who sends back a whole
// setting doesn't undo what others have since done to the part that they left alone.
fn edits_from(base: Settings, wanted: Map<Name, NewParts>) -> List<Edit> {
  claim are_as_sent(result, base, wanted)

  var edits = List<Edit>()
  for relay, parts in wanted {
    invariant every one in edits { was_sent(one, base, wanted) }

    before = base[relay]
    if parts.pickup_amps is some(amps) and amps != before.pickup_amps {
      edits.push(Edit { relay, from: :pickup_amps(before.pickup_amps), to: :pickup_amps(amps) })
    }

    if parts.delays is some(rows) and rows != before.delays {
      edits.push(Edit { relay, from: :delays(before.delays), to: :delays(rows) })
    }
  }

  edits
}

// Saves the change, and returns its id.
fn add_change(
  edit state: State,
  edit tx: Tx,
  substation: Name,
  new: NewChange,
  take undoes: Text? = none,
) -> Text {
  claim if succeeds {
    state.changes.row((substation, result)) is some(change)
      and change.reason == new.reason
      and change.undoes == old undoes
      and change.base_revision == new.base_revision
      and state.revisions.row((substation, new.base_revision)) is some(base)
      and are_as_sent(change.edits, base.book.settings, new.settings)
  }

  state.check_exists(substation)
  revision = state.revisions.get((substation, new.base_revision))
  base = error.check_field("base_revision", revision, "isn't a revision of this book").book
  unknown = base.study.unknown_among(new.settings.keys())
  if not unknown.is_empty() { fail Refusal.unknown_relays(unknown) }

  edits = edits_from(base.settings, new.settings)
  error.check(not edits.is_empty(), "That revision has these settings already.", code: "no_edits")

  id = tx.new_id()
  change = Change {
    reason: new.reason,
    base_revision: new.base_revision,
    edits,
    proposed: stamp(tx),
    undoes,
  }

  state.changes.insert((substation, id), change)
  id
}

fn propose(caller: SignedIn<Text>, request: Request, substation: Name, new: NewChange) -> Response {
  database.write(request, caller, (state, tx) => {
    access.permit(tx.role, :propose)
    id = add_change(edit state, edit tx, substation, new) catch Refusal(refusal) {
      return refusal.response()
    }

    change = state.changes.get((substation, id)) else panic("it was just added")
    http.json_of(201, reply_for(id, change))
  })
}

data Search is http.Query {
  status: ChangeStatus? = none,
  from: Text = "",
  limit: paging.PageSize = 50,
}

fn list(
  _: SignedIn<Text>,
  request: Request,
  substation: Name,
  search: Search,
) -> paging.Page<ChangeReply> {
  database.read(request, state => {
    state.check_exists(substation)
    rows = state.changes.all().under(substation).reversed()
    paging.reply(rows.page(search.from, search.limit, ((_, id), change) => {
      if search.status is none or search.status == change.status {
        reply_for(id, change)
      } else {
        none
      }
    }))
  })
}

fn show(_: SignedIn<Text>, substation: Name, id: Str) -> ChangeReply {
  reply_for(id, error.found(database.state().changes.get((substation, id))))
}

fn withdraw(caller: SignedIn<Text>, request: Request, substation: Name, id: Str) -> Response {
  database.write(request, caller, (state, tx) => {
    var change = error.found(state.changes.get((substation, id)))
    is_own = change.proposed.by == tx.user_id
    access.permit(tx.role, if is_own { :propose } else { :withdraw_any_change })
    if change.status is not :open {
      fail error.conflict("It's already {change.status}.", code: "closed")
    }

    change.close(:withdrawn, stamp(tx))
    state.changes.put((substation, id), change)
    http.json_of(200, reply_for(id, change))
  })
}

// Returns the values that `settings` has for the parts that these edits are of.
fn edited_parts(settings: Settings, edits: [Edit]) -> Map<Name, NewParts> {
  claim every one in edits { result.has(one.relay) }
  claim every relay, parts in result {
    settings.get(relay) is some(setting)
      and parts.pickup_amps
        == (if edits_slot(edits, Slot { relay, part: :pickup_amps }) {
          some(setting.pickup_amps)
        } else {
          none
        })
      and parts.delays
        == (if edits_slot(edits, Slot { relay, part: :delays }) {
          some(setting.delays)
        } else {
          none
        })
  }

  var found = Map<Name, NewParts>()
  for one in edits {
    edit parts = found.get_or_insert(one.relay, NewParts {})
    match one.to.part() {
      :pickup_amps => parts.pickup_amps = settings[one.relay].pickup_amps
      :delays => parts.delays = settings[one.relay].delays
    }
  }

  found
}

// The edits lead from `after` back to `before`, in just the parts that `original` edited and that
// differ between the two.
spec fn puts_back(edits: [Edit], original: [Edit], before: Settings, after: Settings) -> Bool {
  (every one in edits {
    edits_slot(original, one.slot())
      and after.get(one.relay) is some(accepted)
      and has_value(accepted, one.from)
      and is_made(before, one)
      and one.from != one.to
  })
    and every one in original {
      before.get(one.relay) is some(was) and after.get(one.relay) is some(now) and match one.to {
        :pickup_amps(_) => was.pickup_amps == now.pickup_amps or edits_slot(edits, one.slot())
        :delays(_) => was.delays == now.delays or edits_slot(edits, one.slot())
      }
    }
}

// Merged into any later book, an undo replaces only values that equal those its original left. So a
// later edit to a different value is kept, whatever the dates say. One that set the same value
// again is kept only by its date, which is what `dates.standing_edit_is_newer` adds.
pub proof fn undo_replaces_only_equal_values(
  edits: [Edit],
  original: [Edit],
  before: Settings,
  after: Settings,
  later: Settings,
  outdated: Set<Edit>,
) {
  require puts_back(edits, original, before, after)
  claim if merge.merge(later, edits, outdated) returns merged {
    every relay, was in later {
      merged.get(relay) is some(now)
        and (now.pickup_amps == was.pickup_amps or after.get(relay)?.pickup_amps == was.pickup_amps)
        and (now.delays == was.delays or after.get(relay)?.delays == was.delays)
    }
  }
}

// Saves a change that undoes the one with this id, and returns the new one's id.
fn add_undo(edit state: State, edit tx: Tx, substation: Name, id: Text, reason: Reason) -> Text {
  claim if succeeds {
    (old state).changes.row((substation, id)) is some(original)
      and state.changes.row((substation, result)) is some(added)
      and added.undoes == id
      and added.reason == reason
      and terms.accepts_change(old state, substation, added.base_revision, id)
      and state.revisions.row((substation, added.base_revision - 1)) is some(before)
      and state.revisions.row((substation, added.base_revision)) is some(after)
      and puts_back(added.edits, original.edits, before.book.settings, after.book.settings)
  }

  original = error.found(state.changes.get((substation, id)))
  if original.status is not :accepted {
    fail error.conflict("The change's status is {original.status}.", code: "not_accepted")
  }

  relays = Set.of(original.edits.map(one => one.relay)).keys()
  unknown = state.book(substation).study.unknown_among(relays)
  if not unknown.is_empty() { fail Refusal.unknown_relays(unknown) }

  // If this were the latest revision, the undo could overwrite an edit that its author hadn't seen.
  base_revision =
    state.revision_accepting(substation, id) else panic("an accepted change has a revision")
  before = state.revisions.get((substation, base_revision - 1)) else panic("a plan has a base")
  settings = edited_parts(before.book.settings, original.edits)
  add_change(edit state, edit tx, substation, NewChange { base_revision, reason, settings }, id)
}

data NewUndo is Json { reason: Reason }

fn undo(
  caller: SignedIn<Text>,
  request: Request,
  substation: Name,
  id: Str,
  new: NewUndo,
) -> Response {
  database.write(request, caller, (state, tx) => {
    access.permit(tx.role, :propose)
    added = add_undo(edit state, edit tx, substation, id, new.reason) catch Refusal(refusal) {
      return refusal.response()
    }

    change = state.changes.get((substation, added)) else panic("it was just added")
    http.json_of(201, reply_for(added, change))
  })
}
