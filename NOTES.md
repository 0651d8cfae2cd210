# Notes

## Open questions
The spec leaves these open. Each has the answer that the service gives today.

- **Is a delay table a set of steps, or points on a curve?** Steps. A row's delay applies from its
  current up to the next row's, and nothing is interpolated. For a relay with a smooth curve, give
  a row at each listed fault current.
- **Does a backup that never trips keep the margin?** No. The nearest relay would trip first, but
  nothing would clear the fault if its breaker stuck, so such settings are refused.
- **Do a relay and its backup see the same current?** Yes, and a relay has at most one backup, in
  the same substation. Across a transformer, refer all currents to one voltage first.
- **Where does an installation order start?** From the field readings, and not from the intended
  settings. So every relay needs a reading before an order is proposed, and each relay in an
  accepted order needs a new one before the next.
- **May a senior engineer accept their own change?** Yes. The book records who did each.

## Rules that must always hold
1. Accepted settings keep the required margin, in whole milliseconds, at every listed fault current.
2. Every step of a proposed installation order passes that same check, and the last step leaves
   the planned settings installed.
3. A field reading never replaces the intended setting, and a difference between them is shown.
4. A merge never loses an engineer's edit, or overwrites one that they hadn't seen.
5. Only a senior engineer changes the intended settings, and never by a plan that's out of date.
6. Nothing that was accepted or read in the field is lost or rewritten.
