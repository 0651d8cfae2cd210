# Reviews

## 2027-01-08, at 99c0bb1

Two bugs, both only on very large substations. I found no lost data, and no accepted setting or
proposed step that fails the margin check.

Tried, against the built server:
- 820 random histories of up to 5 relays, compared with a model written for this review. They had
  changes, undos, new studies, `via`, suggestions, drifted readings and orders followed step by step.
- Odd numbers, dates, names and cursors, repeated or misspelled keys, and repeated requests.
- A stranger, a disabled account, wrong roles, and 24 acceptances at once.
- Kills during uploads, a second server on the same data, and data that's cut short, damaged,
  missing a file or reached through a link.
- 200 relays as a star, a chain and a ring, lists of 200 of the largest rows, an undo from 1,500
  revisions back, and README.md's examples.

### Bug 1: a safe plan within the limits is refused with `over_cpu`

Input: a ring of 200 relays, with a margin of 300 ms. Relay `i`, from 0 to 199, is named by its
number padded with zeros to 64 digits, and is backed by relay `(i + 1) % 200`. With
`b = 1000 * (i + 1)`, its fault currents are `b` to `b + 31`. `settings(e)` lists the relays from 199
down to 0, each with a threshold of 400 A and these rows:

| `from_amps` | 0 | b | b + 31 | b + 1000 | b + 1031 | b + 2000 |
|-|-|-|-|-|-|-|
| `delay_ms` | 9000 | 100 | 100 + e | 400 | 400 + e | 9000 |

Fill each table to 32 rows with rows at 7,001 A, 14,002 A and so on, each repeating the delay that
applies there, and skipping any current that has a row. Enter and read `settings(0)`, propose
`settings(2)`, and ask for a plan with `settings(1)` as `via`.

Right answer: 201, with 400 steps. The input is within README.md's limits and both legs have a safe
order. Without the filler rows, which alter no trip time, it gets 201.

What it did: 422 `over_cpu` after 1.0 s, five times out of five on an idle machine, telling the
caller to ask for less. Nothing was saved. Similar rings got 201 on some tries and `over_cpu` on
others, so the result depends on the machine's speed. This plan passed without `via`, in 0.7 s, and
the chains that I tried passed in 0.6 s or less.

### Bug 2 (minor): a large plan or acceptance that's repeated gets 409, not its first reply

Input: 199 feeders backed by one incomer, each feeder with 32 fault currents, and every relay with
32 rows. Read them, and propose raising every threshold from 400 to 450 A. Send `POST …/plans` twice
with one `idempotency-key`, and then its acceptance twice with another.

Right answer: the 201 and the 200 again. NOTES.md says that a request that repeats a key "gets a copy
of its first reply".

What it did: both repeats got 409 `already_done`, which doesn't give the plan's id. Nothing was done
twice. The first replies were 1.3 MB, and one of 0.8 MB was repeated properly. A repeated
`POST /accounts` gets the same 409.

### For the owner to decide

I tried each of these. The first two are new.

1. **An undo replaces a later edit that has the same value as the original.** A takes the feeder
   from 200 to 300 ms, and two engineers each ask to undo it. One undo is accepted. A new change then
   sets 300 ms again, on purpose. The other undo still gives a `ready` plan, and takes the feeder back
   to 200 ms with no conflict. So does an undo of A after 300, 350 and 300 ms. Merging by value is
   a fair choice, but NOTES.md's rule 4 and its open question say that no unseen edit is replaced.
2. **Undoing one of two changes that made the same edit takes away both.** Two engineers each set
   300 ms, and are accepted in turn. Undoing the first leaves 200 ms, and the second stays `accepted`.
   The ticket asks for this, but nothing warns the senior engineer.

README.md or NOTES.md already names the rest, and each could still hurt someone.

3. **A finished plan looks well while the field fails.** With every step done and the incomer then
   read at 100 ms, the plan is `accepted`, with no `findings` and every margin `ok`. Only the field
   report shows the two failures.
4. **A repeated acceptance says `accepted`** when the plan has since become `unsafe`.
5. **A late upload can take a warning with it.** One that was too old for the feeder also had the
   incomer's newest reading, a failing 100 ms. It was refused whole, and the field report stayed clear.
6. **A reading from 1990** gives a `ready` plan.
7. **An unread relay can hide a certain failure.** With the feeder read at 200 ms and the grid relay
   at 600 ms, no incomer between them can keep 300 ms from both, but there's no finding.
8. **If the nearest breaker sticks, the grid relay may trip before the backup.** At 1,000 A, a feeder
   at 200 ms, an incomer at 1,300 ms and a grid relay at 600 ms are `ok`, unless the incomer lists that
   current too.
9. **An undo reaches a new relay that has an old one's name.** After the feeder was removed and added
   again at the same 450 A, undoing the old feeder's change set the new one to 400 A.

## 2027-01-08, a second review, at 89756cf

One minor bug, which needs the server's clock to be set back. I found no lost data, and no accepted
setting or proposed step that fails the margin check.

Tried, where the review above didn't look. All but the clock were against the built server.
- Data from four earlier releases, after a clean stop and after a kill: opening it, going on with its
  plans, undoing its changes, and going back a release.
- Eight callers at once proposing, undoing, withdrawing, accepting, reading and revising the study,
  through 40 kills and stops. Every acknowledged write was there, and each of 3,213 revisions was the
  one before with just its changes made.
- A limit on file size in place of a full disk, a full memory limit, and a restart after each.
- Odd account names and passwords, sessions after a new password or a logout, `ADMIN_NAME` for a
  disabled or existing account, and one `idempotency-key` across two callers and a restart.
- 300 revisions of a 200-relay star, pages of 12,000 changes while more arrive, 64 large reads at once,
  and plans for a 200-relay chain whose field is badly wrong.
- Times finer than a millisecond, and a clock that's set back.

Bug 1 above didn't recur: its input got 201, and was accepted, nine times of nine. But the plan and
the acceptance each took up to 1.2 s, so it's still at the limit.

### Bug 3 (minor): once the clock has been set back, a stale upload is taken and clears a failure

Input, in a scene with `move_clock`. It starts from `commission_north()` in src/scene.tests: a margin
of 300 ms, and a feeder at 200 ms and an incomer at 600 ms, both read at 09:00:00.
1. At 09:01:10, accept a plan that takes the incomer to 700 ms.
2. Upload the incomer at 600 ms, with a `read_at` of 09:00:10. It rightly gets 409.
3. Set the clock back an hour, and upload the incomer at 100 ms with no `read_at`. The field report
   has two findings.
4. Put the clock right, and send the upload of step 2 again.

Right answer: 409 `out_of_date` again, with the findings still shown. NOTES.md refuses a reading
from "before an order or a study that set one was accepted", and the book still dates that 09:01:10.

What it did: 201. The field report shows the incomer installed at 600 ms, with no findings, though
its newest reading is a failing 100 ms.

### More for the owner to decide

I tried each of these. The numbers go on from the list above. Unless it says otherwise, each has a
margin of 300 ms, and a feeder at 200 ms (faults of 1,000 and 5,000 A) under an incomer at 500 ms.

10. **A wrongly installed step leaves the plan `accepted`.** Step 1 takes the incomer to 600 ms, but
    it's set and read at 60 ms. The plan has no `findings`, and README.md tells the technician to go on
    if it says `accepted`. Only `next_step` staying at 1, and the field report, show the slip. Taking
    step 2 first, which leaves 200 ms of margin, is `accepted` too.
11. **Two separate failures in the field can leave no plan at all.** Two feeders, each under its own
    incomer, are read 10 ms too slow. Every plan is refused, since its first step has to mend both.
    NOTES.md's remedy of a `via` that slows the backup fails here. It also fails for one shared incomer
    that has just the margin under a grid relay. Someone has to set a relay with no checked order.
12. **A study that leaves out a `backup` turns off that relay's margin, with no warning.** The field is
    optional, so the study gets 200. A plan then took the feeder to 900 ms, and was accepted.
13. **A tie in `read_at` goes to the later upload.** A reading is corrected, under the same time, to a
    failing 100 ms. Sending the first file again replaces the correction, and the findings go.
14. **One unknown relay loses a whole upload.** One with a `spare` relay and the incomer at a failing
    100 ms got 422, and the field report stayed clear. This is like 5.
15. **Two studies change a setting with no plan, and clear its failure.** With the feeder read at a
    failing 450 ms, one study removes it and the next adds it at 100 ms. The field report then shows
    it `unread`, with nothing in `findings` or `suspected`.
16. **Any study ends the checking of an order that's being installed,** even one that alters nothing.
    The plan is `superseded`, and there's no new one until every relay in it has been read.
17. **Between the listed currents, anything passes.** An incomer at 50 ms from 2,000 to 4,999 A is
    accepted with every margin `ok`, though it would trip before the feeder throughout that range.
