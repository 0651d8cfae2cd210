# Notes

## Rules that must always hold
1. Accepted settings keep the required margin, in whole milliseconds, at every listed fault current,
   between the nearest relay and each one upstream that trips.
2. Every step of a proposed installation order, temporary or not, passes that same check, and the
   last step leaves the planned settings installed. An order starts from each relay's latest
   reading, and is checked against the book's own study. `via` never changes what a plan puts in the
   book.
3. A field reading never changes the intended settings or a saved order, and a difference between
   a reading and the intended setting is shown.
4. A merge never loses an engineer's edit, or overwrites a standing edit that its author hadn't
   seen. It makes no edit that nobody sent, and a change is accepted only into a revision that holds
   its edits.
5. Only a senior engineer changes the intended settings, and never by a plan that's out of date.
6. Nothing that was accepted or read in the field is lost or rewritten, and the record names who did
   each thing.
7. A plan is shown as `accepted` or `field_failing` only if every remaining step passes the margin
   check from the latest readings, and as `unsafe` only if one fails it. It's never `accepted` while
   the latest readings fail the check, unless every relay is as it found them.
8. Accepting a plan never hides a failing comparison: whatever was in the field report's `findings`
   is still in `findings` or `suspected` afterwards.
9. A `suggested_via` that's sent back with the same changes gives a plan, if nothing else has
   changed.
10. `steps_left` is 0 only when every relay with a step is read at its planned setting.
11. An undo edits only thresholds and tables that the original change edited. Asking for one alters
    neither the book, the field nor that change.
12. A relay never goes from having a backup to having none unless a senior asked for that by name.
13. The earliest `read_at` that a relay accepts never moves back, whatever the clock does.

## Other rules

### Studies and settings
- A delay table starts at 0 A, and its currents rise. A row's delay applies up to the next row's
  current, and nothing is interpolated. For a smooth curve, give a row at each listed fault current.
- A substation has one margin, of at least 1 ms, and exactly that margin passes. Include the
  breaker's opening time in it.
- Every relay lists at least one fault current. They're reported in the order given, even if
  repeated.
- A relay has at most one backup, in the same substation. Backups may form a ring if the margins
  hold, and the check goes once round it. If several relays tie for `upstream`, it's the nearest.
- Every relay upstream sees the whole fault current, so across a transformer, refer all currents to
  one voltage first.
- Names of substations and relays are 1 to 64 ASCII letters, digits, hyphens or underscores, and
  case matters.
- A study gets 422 `already_set`, `unknown_relays` or `missing_settings` if its relays and settings
  don't match, and `inadequate_margins` if the settings fail it. Mend those by a plan first.
- After every other refusal, a study gets 422 `backup_removed` if it keeps a relay that had a
  backup, gives it none, and doesn't list it in `no_backup`. Other names in that list have no
  effect.
- A relay that's removed and later added again is new. It needs no `no_backup`, and it's unread. So
  two studies can change its setting with no plan, and clear its failure from `findings` and
  `suspected`.

### Changes and undos
- A change needs a `reason`, of at most 4,000 bytes. It can't be edited, so withdraw it and propose
  another.
- A threshold and a delay table merge separately, and a table only as a whole. A part that's sent
  with its base revision's value isn't an edit.
- An edit gets `changed_in_book` if the book's value isn't its `from`, or dates from after its base
  revision, unless the book already has its `to`. A value dates from the revision that last altered
  it or added its relay.
- A value that undos alone put back has the date that it had just before their original was
  accepted, or the latest of those dates if they differ. So once a later change or undo has been
  undone, in an earlier plan, an undo that it blocked can merge.
- An undo is a new change in the caller's name, whose `undoes` is the original's id, and not null as
  in other changes. Its base revision is the one that accepted the original, and it goes from that
  revision's values to those just before, leaving out any that are the same.
- An undo gets 409 `not_accepted` if the original is open or withdrawn, then 422 `unknown_relays` if
  the study lacks the name of any relay that it edited, then 400 `no_edits` if its acceptance
  altered nothing that it edited. A second undo whose values are already back gets 201, and alters
  nothing.
- Undoing one of two changes that made the same edit can take it from both. Both stay `accepted`,
  and nothing warns the senior engineer.

### Plans
- A change that a plan lists twice is merged once, but counts twice towards the limit.
- Conflicts, inadequate margins and unread relays are reported before anything that's wrong with
  `via`.
- A step installs one relay's whole setting, and `via` gives whole settings. Two settings are the
  same only if their thresholds and rows are, even if they trip alike.
- An order also restores any relay that differs from the book. To keep what was found in the field,
  propose it as a change.
- If the field already fails the check, an order's first step has to mend every failure. Two slow
  feeders need a `via` that slows their shared backup, if it has room under its own. If no one step
  will do, there's no plan, and someone has to set a relay without a checked order and upload its
  reading.
- The `relays` of `no_safe_order` are those left in the first leg that's stuck, once every safe step
  is taken.
- `suggested_via` gives each relay that isn't stuck its planned setting. A stuck relay that's
  upstream of another gets the higher threshold, and the longer delay at every current, of its
  reading and its planned setting. Other stuck relays are left out, and so is any that wouldn't
  move.
- `suggested_via` is null if it wouldn't give a plan, as when a table needs over 32 rows, or if the
  request's `via` wasn't empty, even if that moved no relay.

### Installing
- A step is `done` while its relay is read at the `to` of that step or of its later one. But if a
  relay ends where it began and is read there, neither of its steps is done until every step before
  its last meets that test.
- An accepted plan is judged from the latest readings, with any unread relay as the plan found it.
  It's `unsafe` at the first step that fails, taking those that aren't done in order. `unsafe_step`
  doesn't say which of its relay's two steps that is. Otherwise it's `field_failing` if the readings
  fail and aren't all as it found them, even with no step left. A later reading can make it
  `accepted` again.
- `done`, `steps_left` and `next_step` are null unless a plan is `accepted`, `field_failing` or
  `unsafe`. Only the last two have `findings`, and only the last has an `unsafe_step`. The list of
  plans shows `steps_left` too.
- Any new revision makes an accepted plan `superseded`, and ends the checking of its order. Even a
  study that alters nothing does, and there's no new plan until every relay in that order is read.
- A relay is `temporary` in the field while it's read at the `to` of its `temporary` step, which is
  a step that doesn't lead to its planned setting. It `differs` once the plan is superseded, or if
  `via` just left it at its reading.

### Readings
- A reading never expires, even if it's years old, and may be from before the substation was
  entered.
- An upload gets 400 if its `read_at` is in the future. It gets 409 `out_of_date`, which names the
  `relays`, if that's before the latest time at which one was read or made unread. After the clock
  is set back, that time can be later than the field report's `as_of`.
- An upload with a relay that's unknown, or that it's too old for, is refused whole and isn't kept.
  So a failure that it shows in another relay isn't reported.
- A tie in `read_at` goes to the later upload, so sending a file again replaces a correction that
  has the same time.
- In the field's `findings`, an unread relay's time is null, and so is the margin. If it could keep
  its margin with the relay below it or the one above, but not with both, nothing is reported until
  it's read, unless those two fail with each other.
- The field's `suspected` has the times of the last readings, and leaves out any relay and fault
  current that's in `findings`. It's checked against the latest study, and outlasts the plan that
  caused it.

### Requests and accounts
- A request that repeats an `idempotency-key` within a day gets a copy of its first reply. So a
  repeated acceptance says `accepted`, with no step done, whatever has been read since. But if the
  first reply was over about 1 MB, or made an account, the repeat gets 409 `already_done`. Nothing
  is done twice, and the lists show what was saved.
- An unknown page cursor in `from` gives the first page, and no error.
- All staff share all substations, and a senior engineer may accept their own change.
- An admin is in effect trusted with the settings, since they can make a senior's account and know
  its password.
- Nobody can reset a forgotten password. An admin disables the account, even another admin's, and
  makes a new one. If no admin can sign in, start the server with a new `ADMIN_NAME` to add one.
- Staff have no quota. Each plan keeps the whole substation for good, and on the largest one adds
  about 30 ms to every start of the server, or twice that with two full legs.
