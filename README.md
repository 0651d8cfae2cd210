# Substation Relay Settings Book

An HTTP service where engineers edit shared relay settings. It merges changes that were made
separately, checks that the nearest breaker still trips before those upstream, and finds an order of
installing them that's safe at every step, for a senior engineer to accept. Technicians upload what's
actually installed, which is kept beside the intended settings. NOTES.md has the rules and the open
questions.

## Running it

    stet build
    ADMIN_NAME=ada ADMIN_PASSWORD='a long password' tmp/main

It listens on 127.0.0.1:8080 (`HOST`, `PORT`) and keeps its data in data/ (`DATA`). It opens an
earlier release's data, but a release from before `via` can't open this one's. Nor can one from
before `undoes`, once an undo has been saved. Nor can one from before `no_backup`, once that has been
used, or a relay has been read or made unread with the clock set back.

## An example

This needs curl and jq. One senior engineer plays every part, to keep it short.

```sh
post() { curl -s "127.0.0.1:8080$1" ${token:+-H "Authorization: Bearer $token"} --json "$2"; }

token=$(post /login '{"name": "ada", "password": "a long password"}' | jq -r .token)
post /accounts '{"name": "sam", "password": "another password", "role": "senior"}'
token=$(post /login '{"name": "sam", "password": "another password"}' | jq -r .token)

# Enter a substation, and a reading of what's installed in it.
settings='{
  "feeder": {"pickup_amps": 400, "delays": [{"from_amps": 0, "delay_ms": 200}]},
  "incomer": {"pickup_amps": 800, "delays": [{"from_amps": 0, "delay_ms": 900},
                                             {"from_amps": 4000, "delay_ms": 600}]}}'
post /substations '{"name": "north", "settings": '"$settings"', "study": {"margin_ms": 300, "relays": {
  "feeder": {"backup": "incomer", "fault_amps": [1000, 5000]}, "incomer": {"fault_amps": [8000]}}}}'
post /substations/north/readings '{"settings": '"$settings"'}'

# Two separate changes.
a=$(post /substations/north/changes '{"base_revision": 1, "reason": "Ride through motor starts",
  "settings": {"feeder": {"delays": [{"from_amps": 0, "delay_ms": 500}]}}}' | jq .id)
b=$(post /substations/north/changes '{"base_revision": 1, "reason": "Make room for the feeder",
  "settings": {"incomer": {"delays": [{"from_amps": 0, "delay_ms": 900}]}}}' | jq .id)

# Alone, the first is refused, since it leaves 100 ms at 5,000 A.
post /substations/north/plans "{\"changes\": [$a]}" | jq .findings

# Together they pass, if the incomer is installed first.
plan=$(post /substations/north/plans "{\"changes\": [$a, $b]}")
echo "$plan" | jq '.steps[].relay'
post "/substations/north/plans/$(echo "$plan" | jq -r .id)/accept" '{}' | jq .status
```

## When there's no safe order

Regrading a board to another curve can leave no relay that's safe to set first. A plan can then go
by way of temporary settings. This carries on from the example above.

```sh
# One delay from 0 A, and another from 4,000 A.
curve() { echo '{"pickup_amps": 400, "delays": [{"from_amps": 0, "delay_ms": '$1'},
                                                {"from_amps": 4000, "delay_ms": '$2'}]}'; }
present='{"feeder": '$(curve 600 100)', "incomer": '$(curve 900 400)'}'
regraded='{"feeder": '$(curve 500 200)', "incomer": '$(curve 800 500)'}'

post /substations '{"name": "south", "settings": '"$present"', "study": {"margin_ms": 300, "relays": {
  "feeder": {"backup": "incomer", "fault_amps": [1000, 5000]}, "incomer": {"fault_amps": [8000]}}}}'
post /substations/south/readings '{"settings": '"$present"'}'
c=$(post /substations/south/changes '{"base_revision": 1, "reason": "Regrade",
  "settings": '"$regraded"'}' | jq .id)

# The refusal says what each relay's step would break.
refusal=$(post /substations/south/plans "{\"changes\": [$c]}")
echo "$refusal" | jq -c '.error, (.blocked | map_values([.fault_amps, .relay_ms, .backup_ms]))'
#   "no_safe_order"
#   {"feeder":[5000,200,400],"incomer":[1000,600,800]}

# It suggests slowing the incomer first.
via=$(echo "$refusal" | jq .suggested_via)
echo "$via" | jq -c 'map_values([.delays[].delay_ms])'
#   {"incomer":[900,500]}

# Sent back, that gives a plan.
post /substations/south/plans "{\"changes\": [$c], \"via\": $via}" |
  jq -c '.steps[] | [.relay, [.to.delays[].delay_ms], .temporary]'
#   ["incomer",[900,500],true]
#   ["feeder",[500,200],false]
#   ["incomer",[800,500],false]
```

`via` has whole settings, by relay, and never changes what goes in the book. The order's first leg
takes those relays from their readings to these settings, and its second takes every relay from
there to its planned setting. A step is `temporary` if its `to` isn't the planned setting.

In `no_safe_order`, `relays` are those left stuck in the first leg that has no safe order, once
every safe step is taken. `blocked` has, for each, one comparison that would fail if its step came
next.

`suggested_via` gives each relay that isn't stuck its planned setting. A stuck relay that's upstream
of another gets the slower of its reading and its planned setting: the higher threshold, and the
longer delay at every current. Other stuck relays are left out, and so is any that wouldn't move.
It's null if the request had a `via`, or if it wouldn't give a plan, as when a table needs over 32
rows. A `via` of your own may still work then.

## Routes

Anyone who's signed in may read. An `engineer` may also do what a `technician` may, and a `senior`
what an engineer may. An `admin` only looks after accounts. Here `…` is `/substations/NAME`.

| Route | Who | What it does |
|-|-|-|
| `POST /login`, `/logout`, `/password` | all | The last takes `old_password` and `password` |
| `POST /accounts`, `PATCH /accounts/ID` | admin | Makes an account, or sets someone else's `role` or `disabled` |
| `POST /substations` | senior | Enters a study and its first settings |
| `PUT …/study` | senior | Takes `base_revision`, a whole `study`, `settings` for any new relays, and `no_backup`, a list of any relays that are meant to lose their backups |
| `POST …/readings` | technician | Takes some relays' `settings`, and `read_at` (RFC 3339) if they were read earlier |
| `POST …/changes` | engineer | Proposes `pickup_amps`, `delays` or both, for some relays |
| `POST …/changes/ID/withdraw` | its author, or a senior | Closes an open change |
| `POST …/changes/ID/undo` | engineer | Takes a `reason`, and proposes a change that puts back what an accepted one altered |
| `POST …/plans` | engineer | Merges `changes`, checks them and orders the steps, by way of any `via` |
| `POST …/plans/ID/accept` | senior | Makes a `ready` plan's settings the next revision |
| `GET …`, `…/revisions/N` | all | The study and the intended settings, now or earlier |
| `GET …/margins` | all | Each relay against its backup, at each fault current. `upstream` is the first to trip of the relays beyond that |
| `GET …/field` | all | Whether each relay is `as_intended`, `temporary`, `differs` or is `unread`, and the margins that fail as installed (`findings`) or may still fail (`suspected`) |
| `GET …/changes/ID`, `…/plans/ID`, `/accounts` | all | One change or plan, or the people behind the ids |
| `GET /substations`, `…/readings`, `…/changes`, `…/plans` | all | A page of `items`. Pass `limit`, its `next` as `from`, and for changes a `status` |

An error has `error` and `message`. These get 422, with a list that says what to mend:

| `error` | List |
|-|-|
| `inadequate_margins`, `unsafe_via` | `findings`, each a `short_margin`, `relay_does_not_trip`, `backup_does_not_trip` or `upstream_too_quick` |
| `conflicts` | `conflicts`, each an `edits_disagree`, `changed_in_book` or `relay_removed` |
| `no_safe_order` | `relays`, with `blocked` and `suggested_via` |
| `unread_relays`, `unknown_relays`, `missing_settings`, `already_set`, `backup_removed` | `relays` |

A revised study gets `backup_removed` if it keeps a relay that had a backup, gives it none, and doesn't
list it in `no_backup`. That comes after every other refusal. Other names in the list have no effect.

An upload that's too old for some of its relays gets 409 `out_of_date`, whose `relays` names them.

A plan is `ready`, then `accepted`, and `superseded` once the book moves on again. One that's out of
date is `book_changed`, `change_withdrawn` or `field_changed`, and accepting it gets 409. So does
accepting one that's `unsafe` or `field_failing`.

A substation may have 200 relays, each with 32 fault currents and 32 delay rows. A plan may merge 20
changes, and a request's body may be 1 MiB.

The case of a stuck breaker is checked beyond the backup only if that fault current is listed under
the backup too. Otherwise, if the nearest breaker sticks, a relay further upstream may trip before
the backup does.

## Installing an order

**Upload a reading after each step, and look at the plan before the next.** Go on only if
`GET …/plans/ID` says `accepted`. Otherwise:
- **`field_failing` with a `next_step`:** what's installed now fails the margin check, as `findings`
  shows. Take that step at once, setting its relay to the step's `to`, even if you thought it was
  done. That mends the failure. Upload a reading, and look again.
- **`field_failing` with no `next_step`:** nothing in this plan will mend it. Tell an engineer at
  once. They can ask for a plan with no changes, which puts back the book's settings.
- **`unsafe`:** stop, upload a reading of every relay, and if it's still `unsafe`, ask for a new plan.
- **`superseded`:** stop, since the book has moved on.

While a plan is `accepted`, `field_failing` or `unsafe`, it shows its progress. For every other
status these are null.
- A step is `done` while its relay is read at the `to` of that step or of its later one. But if a
  relay ends where it began and is read there, neither of its steps is done until every step before
  its last meets that test.
- `steps_left` counts the steps that aren't done. It's in the list of plans too.
- `next_step` is the position of the first of them, from 1. It's null if none is left, or the plan
  is `unsafe`.

Meanwhile, the field report shows a relay that's read at its temporary setting as `temporary`. Once
another plan or a new study supersedes the plan, that relay `differs`.

Until it's superseded, an accepted plan is checked against the latest readings. If a step that isn't
done would fail the margin check, its status is `unsafe`. `unsafe_step` is then the relay of the
first such step, and `findings` has the comparisons that fail after it.

If it isn't `unsafe`, but the latest readings themselves fail the check, it's `field_failing`, even
with no steps left. `findings` then has the comparisons that fail now, and `unsafe_step` is null. An
unread relay is taken to be as the plan found it. While every relay is as the plan found it, the plan
stays `accepted`, so a repair starts without an alarm.

For every other status, `unsafe_step` is null and `findings` is empty. A later reading can make the
plan `accepted` again.

Accepting an order makes its relays `unread`. The field report's `suspected` then lists the findings
that it would give if they were still at their latest readings, with those times. It leaves out any
whose relay and fault current are already in `findings`.

The service can't know what was installed but not uploaded, so `unsafe`, `field_failing` and
`suspected` may be false alarms until the readings arrive.

## If the server's clock is wrong

The earliest `read_at` that a relay accepts is the latest time given to any of its readings, or to an
order or a study that made it unread. It never moves back, so it can be after the field report's
`as_of`. An upload with no `read_at` always counts as the latest. But a wrong clock can still do this:
- While it's behind, a true `read_at` may get 400 for being in the future.
- An acceptance, or an upload with no `read_at`, is dated too early while it's behind. So an upload
  that was really read before that, but after the relay's earlier news, can still get 201. It then
  replaces the newer reading, and can clear a failure.
- Whatever is dated while it's ahead makes its relays refuse every true `read_at` with 409, until that
  date comes, even once the clock is right. Uploads with no `read_at` still work.
- The wrong times stay in the record.

So after putting the clock right, read the relays again, and upload that with no `read_at`.

## When the book has moved on

A threshold or table in the book *dates from* the revision that last altered it or added its relay.
But one that undos alone put back keeps the date that it had before.

A plan gets `conflicts`, with `changed_in_book`, if the book's value for one of its edits isn't that
edit's `from`, or dates from after its change's `base_revision`. An edit whose `to` is already in the
book never gets that. To replace the newer value, propose the change again from the latest revision.

Dates are worked out from the saved history, whichever release saved it. A plan that's already made
isn't checked against them again.

## Undoing a change

`POST …/changes/ID/undo` proposes a new change in the caller's name, whoever wrote ID. For each
threshold or table that ID edited, it puts back what the book had just before ID was accepted, and
it leaves out any that the acceptance didn't alter. Its `undoes` is ID, where an ordinary change's is
null. It's planned, accepted, withdrawn and undone like any other.

It's refused with 409 `not_accepted` if ID is open or withdrawn, 422 `unknown_relays` if one of ID's
relays has left the study, and 400 `no_edits` if there's nothing to put back.

An undo never replaces a later edit that still stands, even one that set ID's value again. A plan for
it gets `changed_in_book`. Undo the later change first, in an earlier plan, or propose the old value
against the latest revision.

Undoing one of two changes that made the same edit can take it from both, and both stay `accepted`.
A change that finds its edit already in the book alters nothing, so it gives the value no new date.

## What's proved, and what's tested

All of the proofs take the storage library at its word. They say nothing of a request that panics or
runs out of CPU time, which saves nothing. A write gets about 1 s before it's refused with 422
`over_cpu`, and the hardest plans that we know of take about 0.2 s.

"The check" is the margin check, which looks only at the listed fault currents.

Proved of the calculations:
- A relay's trip time is that of the table's row for the current, and it doesn't trip under its
  threshold.
- In settings that pass the check, a relay trips at each of its listed fault currents, and nothing
  upstream of it trips until the margin has passed.
- Settings are found unfit for a study exactly when they fail the check, a relay has no setting, a
  setting has no relay, or a revised study gives a setting for a relay that has one.
- Otherwise a revised study is refused exactly when it takes a relay from having a backup to
  having none, and `no_backup` doesn't name that relay. The refusal names just those relays.
- The margins that are shown for a book or a plan cover every relay and fault current, with the true
  times and verdicts. The findings in `inadequate_margins` are just those that fail.
- The field report shows every relay's intended setting beside what was read. Its findings are
  exactly the comparisons that fail whatever the unread relays are set to, each taken by itself.
- Its `suspected` are exactly the further comparisons that fail if each unread relay is as the last
  accepted plan found it. A relay that a study has added since then stays unread.
- When any route proposes or accepts a plan, the check passes after each step, temporary or not, and
  the steps end at the planned settings. No relay has two steps in a leg, no step leaves its relay
  as it was, and a step's `from` is what the readings and the earlier steps leave in its relay.
- When any route proposes a plan, whatever an edit replaces dates from no later than that edit's base
  revision.
- The search for an order gives up only if a relay is unread, `via` has an unknown one, or a leg has
  no safe order.
- A `suggested_via` gives a plan from the same readings to the same settings. That's checked on
  every call, since the server tries a suggestion before it makes it.
- A merge makes every edit and changes nothing else. It's refused exactly when two edits disagree,
  one is for a removed relay, or an edit would replace a value that isn't its `from` or that dates from
  after its base revision.
- Once an ordinary change alters a threshold or table, that dates from no earlier, until an undo
  takes it back to before that change.
- A saved change has just the parts that were sent and that differ from its base revision. A saved
  reading is the one that was sent, and a plan has the changes that were asked for.
- An undo puts back just the thresholds and tables that its original edited and that the acceptance
  altered. Each goes `from` its value just after that acceptance `to` its value just before. Merged
  into any later book, the undo replaces no other value.
- A late upload's refusal names exactly the relays that it's too old for.
- A plan is `ready` exactly while its base revision is the latest, its changes are open and the
  field is as it found it. Each other status is shown only when it's true.
- A plan is `accepted` or `field_failing` only if the check passes after every remaining step,
  starting from the latest readings, and `unsafe` only if it doesn't.
- A plan is never `accepted` while the latest readings fail the check, unless every relay is as it
  found them. It's `field_failing` only if they fail and some relay isn't, and its `findings` are
  then just the comparisons that fail.
- `unsafe_step` is the relay of the first step that fails, and the plan's `findings` are just the
  comparisons that fail after it.
- A plan's `done`, `steps_left` and `next_step` follow the rules above. `steps_left` is 0 only when
  every relay with a step is read at its planned setting.
- A relay that isn't as intended is `temporary` exactly when it's read at its temporary setting in
  the latest revision's plan.

Proved of every route, including any that's added later, and also checked on every write
(`State.rules`):
- A new revision's settings pass the check.
- A saved plan starts from the field's readings, has its base revision's study, and ends at that
  revision's settings with just its changes made.
- Only a senior adds a revision. A relay's setting differs from one revision to the next only by a
  plan that's up to date, and the new revision then has just that plan's study and settings. But a
  study needs no plan to remove a relay, or to add it again with another setting.
- A revised study takes a relay from having a backup to having none only if the revision records that
  the senior named it. That the record is of the request's `no_backup` is only tested.
- A change is marked `accepted` exactly when a revision is added for a plan that has it.
- An undo is of an accepted change, and edits only thresholds and tables that this change edited.
  Proposing one alters neither the book, the field nor that change.
- The field holds each relay's latest reading, until an accepted order includes the relay or a study
  adds it, which makes it unread. Nothing else alters the field. A reading that's dated now counts
  as the latest even if the clock was set back, and any other late one can't be saved.
- The earliest `read_at` that a relay accepts never moves back.
- Saving a reading never changes the intended settings.
- Revisions, readings and plans are never edited or removed. A change is only closed, and only once.
- Each revision, reading, plan and change names who saved it and when, and their role allowed it.

Proved of a store that starts empty, but not checked at run time (src/terms.stet):
- Every accepted change has a revision that holds all of its edits.
- A revision that came from a plan keeps the study of the one before it, and differs from that one
  by just the plan's changes.
- Every setting that the field shows as installed is in a saved reading.
- No revision number is skipped, so the book that's shown and planned from is the last revision.
- Just after a plan is accepted, each relay and fault current that was in the field's `findings` is
  still in `findings` or `suspected`.

A revision or a plan that an earlier release saved is only proved to keep the margin between each
relay and its own backup.

Only tested:
- That a route accepts a valid request, and which error it gives for a bad one. src/model.tests
  compares those with a plain model.
- Reading and writing JSON, and that each handler passes its request to the proved function and
  sends what that returns. The same goes for lists and their pages.
- That a plan goes by way of the `via` that was sent. Its steps are proved safe either way.
- That `suspected` uses each unread relay's latest upload, however many studies have followed.
- Which relays or changes a refusal names, apart from a late upload's. The same goes for a conflict's
  cause, and the findings in `unsafe_via`.
- That `blocked` is for the settings at which the search stopped, and that `suggested_via` follows
  the rule above and isn't null when it would work.
- Signing in, and looking after accounts. The proofs take a caller's name and role as given.
- Crashes, disk faults, and people who act at the same time.
- The largest substation and batch, which test/largest.stet sends to the built server. It also times
  the hardest plans.
