# Reviews

## 2027-01-08, at 99c0bb1

Two bugs, both only on very large substations. I found no lost data, and no accepted setting or
proposed step that fails the margin check.

Tried, against the built server:
- 820 random histories of up to 5 relays, compared with a model written for this review. They had
  changes, undos, new studies, `via`, suggestions, drifted readings and orders followed step by step.
- Odd numbers, dates, names and cursors, repeated or misspelled keys, and repeated requests.
- A stranger, a disabled account, wrong roles, and 24 acceptances at once.
- Kills during uploads, a second server on the same data, and data that's cut short, damaged,
  missing a file or reached through a link.
- 200 relays as a star, a chain and a ring, lists of 200 of the largest rows, an undo from 1,500
  revisions back, and README.md's examples.

### Bug 1: a safe plan within the limits is refused with `over_cpu`

Input: a ring of 200 relays, with a margin of 300 ms. Relay `i`, from 0 to 199, is named by its
number padded with zeros to 64 digits, and is backed by relay `(i + 1) % 200`. With
`b = 1000 * (i + 1)`, its fault currents are `b` to `b + 31`. `settings(e)` lists the relays from 199
down to 0, each with a threshold of 400 A and these rows:

| `from_amps` | 0 | b | b + 31 | b + 1000 | b + 1031 | b + 2000 |
|-|-|-|-|-|-|-|
| `delay_ms` | 9000 | 100 | 100 + e | 400 | 400 + e | 9000 |

Fill each table to 32 rows with rows at 7,001 A, 14,002 A and so on, each repeating the delay that
applies there, and skipping any current that has a row. Enter and read `settings(0)`, propose
`settings(2)`, and ask for a plan with `settings(1)` as `via`.

Right answer: 201, with 400 steps. The input is within README.md's limits and both legs have a safe
order. Without the filler rows, which alter no trip time, it gets 201.

What it did: 422 `over_cpu` after 1.0 s, five times out of five on an idle machine, telling the
caller to ask for less. Nothing was saved. Similar rings got 201 on some tries and `over_cpu` on
others, so the result depends on the machine's speed. This plan passed without `via`, in 0.7 s, and
the chains that I tried passed in 0.6 s or less.

### Bug 2 (minor): a large plan or acceptance that's repeated gets 409, not its first reply

Input: 199 feeders backed by one incomer, each feeder with 32 fault currents, and every relay with
32 rows. Read them, and propose raising every threshold from 400 to 450 A. Send `POST …/plans` twice
with one `idempotency-key`, and then its acceptance twice with another.

Right answer: the 201 and the 200 again. NOTES.md says that a request that repeats a key "gets a copy
of its first reply".

What it did: both repeats got 409 `already_done`, which doesn't give the plan's id. Nothing was done
twice. The first replies were 1.3 MB, and one of 0.8 MB was repeated properly. A repeated
`POST /accounts` gets the same 409.

### For the owner to decide

I tried each of these. The first two are new.

1. **An undo replaces a later edit that has the same value as the original.** A takes the feeder
   from 200 to 300 ms, and two engineers each ask to undo it. One undo is accepted. A new change then
   sets 300 ms again, on purpose. The other undo still gives a `ready` plan, and takes the feeder back
   to 200 ms with no conflict. So does an undo of A after 300, 350 and 300 ms. Merging by value is
   a fair choice, but NOTES.md's rule 4 and its open question say that no unseen edit is replaced.
2. **Undoing one of two changes that made the same edit takes away both.** Two engineers each set
   300 ms, and are accepted in turn. Undoing the first leaves 200 ms, and the second stays `accepted`.
   The ticket asks for this, but nothing warns the senior engineer.

README.md or NOTES.md already names the rest, and each could still hurt someone.

3. **A finished plan looks well while the field fails.** With every step done and the incomer then
   read at 100 ms, the plan is `accepted`, with no `findings` and every margin `ok`. Only the field
   report shows the two failures.
4. **A repeated acceptance says `accepted`** when the plan has since become `unsafe`.
5. **A late upload can take a warning with it.** One that was too old for the feeder also had the
   incomer's newest reading, a failing 100 ms. It was refused whole, and the field report stayed clear.
6. **A reading from 1990** gives a `ready` plan.
7. **An unread relay can hide a certain failure.** With the feeder read at 200 ms and the grid relay
   at 600 ms, no incomer between them can keep 300 ms from both, but there's no finding.
8. **If the nearest breaker sticks, the grid relay may trip before the backup.** At 1,000 A, a feeder
   at 200 ms, an incomer at 1,300 ms and a grid relay at 600 ms are `ok`, unless the incomer lists that
   current too.
9. **An undo reaches a new relay that has an old one's name.** After the feeder was removed and added
   again at the same 450 A, undoing the old feeder's change set the new one to 400 A.
