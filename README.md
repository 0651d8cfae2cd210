# Substation Relay Settings Book

This is an HTTP service that keeps the intended settings of a substation's protection relays.
Engineers propose changes separately. The service merges them, checks that the nearest breaker still
trips first, and finds an order of installing them that's safe at every step. A senior engineer
accepts that order, and a technician installs it.

To install an order, see [Instructions for technicians](#instructions-for-technicians).

## Terms

- A **relay** trips a breaker to cut the power during a fault. Its **setting** is a threshold, which
  is the least current that it trips at, and a table of how long it waits at each current.
- A relay's **backup** is the next relay towards the supply, which trips if the nearer one fails to.
  That backup, its own backup and so on are **upstream**, and each cuts off a larger area.
- A **study** lists a substation's relays, with each one's backup and the fault currents to check it
  at. It also gives the **margin**, which is how many milliseconds longer those upstream must wait.
- Settings pass the **margin check** if, at each of a relay's fault currents, both it and any backup
  trip, and nothing upstream trips until the margin has passed.
- The **book** is a substation's study and its intended settings. Each version of it is a numbered
  **revision**.
- A **reading** is a technician's upload of what's actually installed in some relays. The **field**
  is what those readings show. A relay is **unread** until its first one, and again once it's due to
  be set.
- A **change** is an engineer's proposal to edit some thresholds or tables. Its **base revision** is
  the one that they were looking at.
- A **plan** merges some changes into the book. Its **order** is a list of **steps** that lead from
  the readings to the merged settings, one relay at a time. Accepting it makes the next revision.

## From a change to an installed setting

Build the server and start it. It listens on 127.0.0.1:8080 and keeps its data in data/, unless you
set `HOST`, `PORT` or `DATA`.

    stet build
    ADMIN_NAME=ada ADMIN_PASSWORD='a long password' tmp/main

Then run this in another terminal. It needs curl, jq and a server with no data yet. One senior
engineer plays every part, and the lines that start with `#>` show what's printed.

```sh
get() { curl -s "127.0.0.1:8080$1" -H "Authorization: Bearer $token"; }
post() { curl -s "127.0.0.1:8080$1" ${token:+-H "Authorization: Bearer $token"} --json "$2"; }

# The admin makes an account for Sam, who signs in.
token=$(post /login '{"name": "ada", "password": "a long password"}' | jq -r .token)
post /accounts '{"name": "sam", "password": "another password", "role": "senior"}' | jq .role
#> "senior"
token=$(post /login '{"name": "sam", "password": "another password"}' | jq -r .token)

# Enter a substation whose feeder is backed up by its incomer, and upload a reading of both.
settings='{
  "feeder": {"pickup_amps": 400, "delays": [{"from_amps": 0, "delay_ms": 200}]},
  "incomer": {"pickup_amps": 800, "delays": [{"from_amps": 0, "delay_ms": 900},
                                             {"from_amps": 4000, "delay_ms": 600}]}}'
study='{"margin_ms": 300, "relays": {
  "feeder": {"backup": "incomer", "fault_amps": [1000, 5000]}, "incomer": {"fault_amps": [8000]}}}'
post /substations "{\"name\": \"north\", \"study\": $study, \"settings\": $settings}" | jq .revision
#> 1
post /substations/north/readings "{\"settings\": $settings}" > /dev/null

# Propose two separate changes.
a=$(post /substations/north/changes '{"base_revision": 1, "reason": "Ride through motor starts",
  "settings": {"feeder": {"delays": [{"from_amps": 0, "delay_ms": 500}]}}}' | jq .id)
b=$(post /substations/north/changes '{"base_revision": 1, "reason": "Make room for the feeder",
  "settings": {"incomer": {"delays": [{"from_amps": 0, "delay_ms": 900}]}}}' | jq .id)

# A plan for the first alone is refused, since it leaves only 100 ms at 5,000 A.
post /substations/north/plans "{\"changes\": [$a]}" |
  jq -c '.error, (.findings[] | {relay, fault_amps, margin_ms})'
#> "inadequate_margins"
#> {"relay":"feeder","fault_amps":5000,"margin_ms":100}

# Together they pass, if the incomer is set first. Accept that plan.
id=$(post /substations/north/plans "{\"changes\": [$a, $b]}" | jq -r .id)
plan=/substations/north/plans/$id
post "$plan/accept" '{}' | jq -c '{status, order: [.steps[].relay], steps_left}'
#> {"status":"accepted","order":["incomer","feeder"],"steps_left":2}

# Install the order. After setting each relay, upload its reading and look at the plan again.
for step in 0 1; do
  reading=$(get "$plan" | jq ".steps[$step] | {settings: {(.relay): .to}}")
  post /substations/north/readings "$reading" > /dev/null
  get "$plan" | jq -c '{status, steps_left, next_step}'
done
#> {"status":"accepted","steps_left":1,"next_step":2}
#> {"status":"accepted","steps_left":0,"next_step":null}
```

## Instructions for technicians

**Upload a reading after each step, and look at the plan before the next.** Go on only if its status
is `accepted`. Otherwise:
- **`field_failing` with a `next_step`:** What's installed now fails the margin check, as `findings`
  shows. Take that step at once, setting its relay to the step's `to`, even if you thought it was
  done. That mends the failure. Upload a reading, and look again.
- **`field_failing` with no `next_step`:** Nothing in this plan will mend it. Tell an engineer at
  once. They can ask for a plan with no changes, which puts back the book's settings.
- **`unsafe`:** Stop, since a step that's left would fail the check. `unsafe_step` names its relay,
  and `findings` shows what would fail. Upload a reading of every relay, and if the plan is still
  `unsafe`, ask for a new one.
- **`superseded`:** Stop, since the book has moved on.

`steps_left` counts the steps that aren't `done`, and `next_step` is the position of the first of
them, from 1. It's null if none is left, or if the plan is `unsafe`.

The service can't know what was installed but not uploaded, so its warnings may be false alarms
until the readings arrive.

## When a plan is refused

An error has an `error` and a `message`. These get 422, with a list that says what to mend.

| `error` | What it means |
|-|-|
| `conflicts` | Each of its `conflicts` has a cause. Two changes give different values (`edits_disagree`), a relay has left the study (`relay_removed`), or the book's value has changed since the base revision (`changed_in_book`). To replace that value, propose the change again from the latest revision. |
| `inadequate_margins` | The merged settings fail the check. Each of its `findings` is a `short_margin`, `relay_does_not_trip`, `backup_does_not_trip` or `upstream_too_quick`. |
| `unread_relays` | Its `relays` need a reading first. |
| `no_safe_order` | None of its `relays` is safe to set next. For each, `blocked` has one comparison that would fail. |

If there's no safe order, a plan can go by way of temporary settings, which you send by relay as
`via`. The order's first leg takes those relays to these settings, and its second takes every relay
to its planned one. A `via` gets `unsafe_via` if it fails the check, and `unknown_relays` if it
names a relay that isn't in the study. The refusal often suggests one, as this continuation of the
example shows. If `suggested_via` is null, one of your own may still work.

```sh
# Each relay has one delay from 0 A, which is to fall, and another from 4,000 A, which is to rise.
curve() { echo '{"pickup_amps": 400, "delays": [{"from_amps": 0, "delay_ms": '$1'},
                                                {"from_amps": 4000, "delay_ms": '$2'}]}'; }
present='{"feeder": '$(curve 600 100)', "incomer": '$(curve 900 400)'}'
wanted='{"feeder": '$(curve 500 200)', "incomer": '$(curve 800 500)'}'
post /substations "{\"name\": \"south\", \"study\": $study, \"settings\": $present}" > /dev/null
post /substations/south/readings "{\"settings\": $present}" > /dev/null
c=$(post /substations/south/changes \
  "{\"base_revision\": 1, \"reason\": \"Regrade\", \"settings\": $wanted}" | jq .id)

refusal=$(post /substations/south/plans "{\"changes\": [$c]}")
echo "$refusal" | jq -c '{error, relays}'
#> {"error":"no_safe_order","relays":["feeder","incomer"]}

# The suggestion slows the incomer first. Send it back to get a plan.
via=$(echo "$refusal" | jq .suggested_via)
post /substations/south/plans "{\"changes\": [$c], \"via\": $via}" |
  jq -c '.steps[] | {relay, delays: [.to.delays[].delay_ms], temporary}'
#> {"relay":"incomer","delays":[900,500],"temporary":true}
#> {"relay":"feeder","delays":[500,200],"temporary":false}
#> {"relay":"incomer","delays":[800,500],"temporary":false}
```

A new plan is `ready`. If what it was made from moves on, it becomes `book_changed`,
`change_withdrawn` or `field_changed`. Accepting a plan that isn't `ready` gets 409.

## Routes

Anyone who's signed in may read. An `engineer` may also do what a `technician` may, and a `senior`
what an engineer may. An `admin` only looks after accounts. Here `…` is `/substations/NAME`.
[NOTES.md](NOTES.md) has the finer rules.

| Route | Who | What it does |
|-|-|-|
| `POST /login`, `/logout`, `/password` | all | Signs in, signs out, or replaces `old_password` with `password` |
| `POST /accounts`, `PATCH /accounts/ID` | admin | Makes an account, or sets someone else's `role` or `disabled` |
| `POST /substations` | senior | Enters a study and its first settings |
| `PUT …/study` | senior | Takes `base_revision`, a whole `study`, `settings` for any new relays, and `no_backup`, a list of any relays that are meant to lose their backups |
| `POST …/readings` | technician | Takes some relays' `settings`, and `read_at` (RFC 3339) if they were read earlier |
| `POST …/changes` | engineer | Proposes `pickup_amps`, `delays` or both, for some relays |
| `POST …/changes/ID/withdraw` | its author, or a senior | Closes an open change |
| `POST …/changes/ID/undo` | engineer | Takes a `reason`, and proposes a change that puts back what an accepted one altered. It needs a plan, like any other |
| `POST …/plans` | engineer | Merges `changes`, checks them and orders the steps, by way of any `via` |
| `POST …/plans/ID/accept` | senior | Makes a `ready` plan's settings the next revision |
| `GET …`, `…/revisions/N` | all | Shows the book, now or earlier |
| `GET …/margins` | all | Compares each relay with its backup at each fault current. `upstream` is the first to trip of the relays beyond that |
| `GET …/field` | all | Reports whether each relay is `as_intended`, `temporary`, `differs` or is `unread`, and the margins that fail as installed (`findings`) or may still fail (`suspected`) |
| `GET …/changes/ID`, `…/plans/ID`, `/accounts` | all | Shows one change or plan, or the people behind the ids |
| `GET /substations`, `…/readings`, `…/changes`, `…/plans` | all | Lists a page of `items`. Pass `limit`, its `next` as `from`, and for changes a `status` |

## Limits

A substation may have 200 relays, each with 32 fault currents and 32 delay rows. A plan may list 20
changes, a page may have 200 items, and a request's body may be 1 MiB. A write gets about 1 s of CPU
time before it's refused with 422 `over_cpu`. The hardest plans that we know of take about 0.2 s.

**The margin check looks only at the listed fault currents.** Between them, a backup could trip
first and still pass. And if the nearest breaker sticks, a relay further upstream may trip before
the backup does, unless that fault current is listed under the backup too.

**The server trusts its clock.** An upload's `read_at` can't be before its relays were last read or
made unread, so a wrong clock can do this:
- While it's behind, a true `read_at` may get 400 for being in the future. An acceptance or an
  undated upload is also dated too early, so an upload that was really read before it can still get
  201, replace a newer reading and clear a failure.
- Whatever is dated while it's ahead makes its relays refuse every true `read_at` with 409 until
  that date comes, even once the clock is right.

The wrong times stay in the record. After putting the clock right, read the relays again, and upload
that with no `read_at`, which always counts as the latest.

## What's proved, and what's only tested

The three promises in [SPEC.md](SPEC.md) are proved. What they say of saved data holds for every
route, including any that's added later.
1. **Accepted settings keep the required margin, in whole milliseconds, at every listed fault
   current.** Every new revision passes the margin check.
2. **Every step of a proposed installation order passes the same check.** That includes temporary
   steps. The order starts from the readings, and ends at the planned settings.
3. **A field reading never silently replaces the intended setting.** Saving one never changes the
   book, and the field report shows each relay's intended setting beside what was read.

The proofs take the storage library at its word. They say nothing of a request that panics or runs
out of CPU time, which saves nothing. `stet prove` checks them, and `stet test --scripts` runs the
tests.

### Also proved of the calculations
- A relay's trip time is the one in its table. Settings are refused for a study exactly when they
  fail the check or aren't for just its relays. A revised study is also refused if it gives a relay
  a second setting, or takes away a backup that `no_backup` doesn't allow.
- The margins that are shown cover every relay and fault current, with the true times and verdicts.
  The findings in `inadequate_margins` are just those that fail.
- A saved change has just the parts that were sent and that differ from its base revision. A saved
  reading is the one that was sent, and a plan has the changes that were asked for. An undo puts
  back just what its original edited and the acceptance altered.
- A merge makes every edit and changes nothing else, and it's refused exactly when there's a
  conflict. A new plan never replaces a value that's newer than its change's base revision. A value
  that an ordinary change altered counts as newer than every earlier revision, until an undo takes
  it back.
- The search gives up only if a relay is unread, `via` has an unknown one, or a leg has no safe
  order. No relay has two steps in a leg, each step alters its relay, and its `from` is what the
  readings and the earlier steps leave there.
- A `suggested_via` gives a plan. That's checked on every call, since the server tries it first.
- A plan's status, progress, `unsafe_step` and `findings` follow the rules above and in NOTES.md. So
  it's never `accepted` while a remaining step would fail the check, or while the field has moved to
  settings that fail it. `steps_left` is 0 only when every relay with a step is read at its planned
  setting.
- The field report's `findings` are exactly the comparisons that each fail whatever the unread
  relays are set to. Its `suspected` are the further ones that fail if those are as the last
  accepted plan found them, leaving out any that a study has added since. Each relay's status is
  true.

### Also proved of every route, and checked on every write
- Only a senior adds a revision. A relay's setting differs from one revision to the next only by an
  up-to-date plan, which is its base revision with just its changes made. But a study needs no plan
  to remove a relay, or to add it again with another setting.
- A change is marked `accepted` exactly when a revision is added for a plan that has it.
- A study takes away a relay's backup only if the revision records that the senior named the relay.
- An undo edits only what an accepted change edited. Proposing one alters neither the book, the
  field nor that change.
- The field holds each relay's latest reading, until an accepted order or a study makes it unread.
  The earliest `read_at` that a relay accepts never moves back.
- Revisions, readings and plans are never edited or removed, and a change is only closed, once. Each
  names who saved it and when, and their role allowed it.

### Also proved of a store that starts empty
- No revision number is skipped, and every accepted change has a revision that holds its edits.
- Every setting that the field shows as installed is in a saved reading.
- Just after a plan is accepted, whatever was in the field's `findings` is still there or in
  `suspected`.

### Only tested
- Each route accepts a valid request, and gives the right error for a bad one. src/model.tests
  compares those with a plain model.
- Each handler reads its JSON, passes it to the proved function and sends what that returns. That
  includes `via`, `no_backup`, and lists and their pages.
- A refusal names the right relays, changes and causes, and has the right `blocked`, `suggested_via`
  or findings for `unsafe_via`. Only the relays of a late upload and of `backup_removed` are proved.
- `suspected` uses each unread relay's latest upload, however many studies have followed.
- Signing in and looking after accounts work. The proofs take a caller's name and role as given.
- The data survives crashes, disk faults, and people who act at the same time.
- The largest substation and batch are planned in time. test/largest.stet sends them to the built
  server.

## Data from earlier releases

This release opens any earlier release's data. The revisions and plans in that data are only proved
to keep the margin between each relay and its own backup. So such a book may show
`upstream_too_quick`, which its next plan has to mend. Such a plan may be shown as `ready` though it
fails the check, and accepting it then gets 409.

The age of each value in the book is worked out from the saved history, whichever release saved it,
but a plan that's already made isn't checked against that again. If an earlier release let a relay's
earliest `read_at` move back, it goes on from there.

A release from before `via` can't open this one's data. Nor can one from before `undoes`, once an
undo has been saved. Nor can one from before `no_backup`, once that has been used, or a relay has
been read or made unread with the clock set back.
