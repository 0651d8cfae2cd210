# Notes

## Rules that must always hold
1. Accepted settings keep the required margin, in whole milliseconds, at every listed fault current,
   between the nearest relay and each one upstream that trips.
2. Every step of a proposed installation order, temporary or not, passes that same check, and the
   last step leaves the planned settings installed. An order starts from each relay's latest
   reading, and is checked against the book's own study. `via` never changes what a plan puts in the
   book.
3. A field reading never changes the intended settings or a saved order, and a difference between
   a reading and the intended setting is shown.
4. A merge never loses an engineer's edit, or overwrites a standing edit that its author hadn't
   seen. It makes no edit that nobody sent, and a change is accepted only into a revision that holds
   its edits.
5. Only a senior engineer changes the intended settings, and never by a plan that's out of date.
6. Nothing that was accepted or read in the field is lost or rewritten, and the record names who did
   each thing.
7. A plan is shown as `accepted` or `field_failing` only if every remaining step passes the margin
   check from the latest readings, and as `unsafe` only if one fails it. It's never `accepted` while
   the latest readings fail the check, unless every relay is as it found them.
8. Accepting a plan never hides a failing comparison: whatever was in the field report's `findings`
   is still in `findings` or `suspected` afterwards.
9. A `suggested_via` that's sent back with the same changes gives a plan, if nothing else has
   changed.
10. `steps_left` is 0 only when every relay with a step is read at its planned setting.
11. Asking for an undo alters neither the book nor the field, and the original change stays
    `accepted`, just as it was.
12. An undo edits only thresholds and tables that the original change edited.
13. A relay never goes from having a backup to having none unless a senior asked for that by name.
14. The earliest `read_at` that a relay accepts never moves back, whatever the clock does.

## Other rules
- A delay table is a set of steps. A row's delay applies from its current up to the next row's, and
  nothing is interpolated. For a relay with a smooth curve, give a row at each listed fault current.
- A delay table starts at 0 A and rises, so that it suits any threshold. A relay trips at its
  threshold or above.
- A substation has one margin, of at least 1 ms, and exactly that margin passes. Include the
  breaker's opening time in it.
- Every relay lists at least one fault current and has to trip at each, even if it has no backup.
- A backup has to trip at those currents too, or nothing would clear the fault if the nearest
  breaker stuck.
- A relay has at most one backup, in the same substation. The relays upstream of it are that backup,
  that one's backup and so on, at most once round a ring. All see the whole fault current, so across
  a transformer, refer all currents to one voltage first.
- A relay beyond the backup needn't trip for the fault, but if it does, it keeps the margin behind
  the nearest relay.
- Backups may form a ring, if the margins hold.
- A relay that's removed and later added again is new, so it needs no `no_backup`.
- A new substation or study is refused if the settings fail it. Mend the settings by a plan first.
- A book that an earlier release saved may show `upstream_too_quick` in its margins, and then its
  next plan has to mend that. Such a release's plan may be shown as `ready` though it fails the
  check, and accepting it gets 409.
- A change needs a `reason`, of at most 4,000 bytes.
- Names of substations and relays are 1 to 64 ASCII letters, digits, hyphens or underscores, and
  case matters.
- A threshold and a delay table merge separately, and a table only as a whole. A part that's sent
  with its base revision's value isn't an edit.
- A change can't be edited. Withdraw it and propose another.
- An undo's `base_revision` is the revision that accepted the original change, however far the book
  has moved on, and its edits are `from` that revision's values.
- A value that an undo puts back has the date that it had just before the original change was
  accepted. If several undos in one plan put it back, it has the latest of those dates. If an
  ordinary change in that plan makes the same edit, it dates from the plan's revision.
- Undoing an undo gives the original change's values their first date back, so another undo of that
  change can then merge.
- A change may be undone more than once. An undo whose values are already back in the book still
  gets 201, and merging it alters nothing.
- An undo's `unknown_relays` comes before `no_edits`, and covers every relay that the original
  change edited, even one with nothing to put back. As in any change, a relay is known by its name,
  so one that was removed and added again counts as in the study. But its settings date from when
  it was added, so an earlier change's undo can't alter them.
- A step installs one relay's whole setting. Temporary settings are used only if `via` asks for them.
- Two settings are the same only if their thresholds and rows are. So a row that repeats the delay
  before it makes a setting differ, for a step, a reading or a suggestion, though it trips alike.
- A relay's temporary setting is the `to` of its `temporary` step. One that `via` leaves at its
  reading has none, so it `differs` while it's read there.
- Conflicts, inadequate margins and unread relays come before an unknown relay in `via`, and before
  `unsafe_via`.
- A `via` that isn't empty counts as one even if it moves no relay, so it gets no `suggested_via`.
- An order starts from the field readings. So every relay needs a reading before an order is
  proposed, and each relay in an accepted order needs a new one before the next.
- An accepted order's remaining steps are those that aren't `done`. They're taken in the plan's
  order, and a relay that's been unread since the acceptance starts as the plan found it. The start
  needn't pass, so a plan with no remaining steps is never `unsafe`.
- `unsafe_step` names a relay, and doesn't say which of its two steps fails.
- If the installed settings already fail the check, an order's first step has to mend them all. So
  if two feeders are each 10 ms too slow, a plan needs a first step that slows their backup, which
  `via` can give it if that backup has room under its own.
- Separate failures in the field may leave no plan, even with `via`, since no one step mends them
  all. Someone then has to set a relay without a checked order, and upload its reading.
- An order also restores any relay that differs from the book, and a plan with no changes does only
  that. To keep what was found in the field, propose it as a change.
- The field's `findings` are the comparisons that each fail whatever the unread relays are set to.
  An unread relay's time is null there, and so is the margin. If it could keep its margin with the
  relay below it or the one above, but not with both, nothing is reported until it's read, unless
  those two fail with each other.
- The field's `suspected` is checked against the latest study, and outlasts the plan that caused it.
  A relay that a study added has no reading until it's next read, even if an earlier relay had its
  name.
- A reading never expires. A relay's latest is trusted even if it's years old.
- A reading is refused if its `read_at` is in the future, or is before any reading of one of its
  relays, or before an order or a study that set one was accepted. It may be from before the
  substation was entered. If an earlier release let that limit move back, it goes on from there.
- A tie in `read_at` goes to the later upload. So sending a file again replaces a correction that has
  the same `read_at`.
- An upload that's too old for any one of its relays is refused whole, and isn't kept as history.
- A request that repeats an `idempotency-key` within a day gets a copy of its first reply. So a
  repeated acceptance says `accepted`, with no step done, whatever has been read since. But if the
  first reply was very large (over about 1 MB), or made an account, the repeat gets 409
  `already_done`. Nothing is done twice, and the lists show what was saved.
- An unknown page cursor in `from` gives the first page, and no error.
- A senior engineer may accept their own change. The book records who did each.
- An admin is in effect trusted with the settings, since they can make a senior's account and know
  its password.
- Nobody can reset a forgotten password. The admin disables the account and makes another.
- An admin may edit any account but their own, including another admin's. If no admin can sign in,
  start the server with a new `ADMIN_NAME` to add one.
- All staff share all substations.
- Staff have no quota, and nothing is ever removed. Each plan keeps the whole substation, and on the
  largest one adds about 30 ms to every start of the server, or twice that with two full legs.
