// The rules that every write has to keep. Each is checked as the server runs, and proved of every
// route. rules.stet has the tests that they make of a row.
part of state

pub State is saved_state.Stored {
  keeps_members = true

  fn rules(before: State, after: State, edit tx: Tx) {
    // A new table won't compile until it's listed here, as a reminder to give it rules.
    State { revisions: _, readings: _, field: _, changes: _, proposals: _ } = after

    keep_revision_rules(before, after, edit tx)
    keep_reading_rules(before, after, edit tx)
    keep_field_rules(before, after, edit tx)
    keep_change_rules(before, after, edit tx)
    keep_plan_rules(before, after, edit tx)
    keep_signatures(before, after, edit tx)

    // These are proved, but not checked. They have to stay in this function, since it passes the
    // rules above on to the routes' proofs only if it has a `proved require` of its own.
    // Tests that break a rule on purpose skip these proofs, but package.stet lets no route do that.
    if not tx.skips_proof {
      proved require terms.uses_only_safe_plans(before, after)
      proved require terms.proposes_no_overwrite(before, after)
      proved require if terms.skips_no_revision(before) { terms.skips_no_revision(after) }
      proved require if terms.has_sound_plans(before) { terms.has_sound_plans(after) }
      proved require if terms.has_sound_revisions(before) { terms.has_sound_revisions(after) }
      proved require if terms.has_sound_plans(before) and terms.has_every_accepted_change(before) {
        terms.has_every_accepted_change(after)
      }

      proved require if terms.has_only_read_settings(before) { terms.has_only_read_settings(after) }
    }
  }
}

fn keep_revision_rules(before: State, after: State, edit tx: Tx) {
  revisions_are_fixed = after.revisions.all_old_rows(before.revisions, _ => false)
  kept_revisions = tx.keeps_rule("a revision is never edited or removed", revisions_are_fixed)
  proved require kept_revisions

  by_senior =
    after.revisions.all_changes(before.revisions, (_, _, _) => tx.role == Role.senior.number)
  kept_by_senior = tx.keeps_rule("only a senior engineer adds a revision", by_senior)
  proved require kept_by_senior

  by_plan = after.revisions.all_changes(before.revisions, ((substation, number), _, added) => {
    added is some(revision) and rules.may_add_revision(before, substation, number, revision)
  })

  kept_by_plan = tx.keeps_rule("a setting changes only by a plan that's up to date", by_plan)
  proved require kept_by_plan

  have_backups = after.revisions.all_changes(before.revisions, ((substation, number), _, added) => {
    added is some(revision) and rules.keeps_backups(before, substation, number, revision)
  })

  kept_backups = tx.keeps_rule("a study drops a backup only if it's asked to", have_backups)
  proved require kept_backups

  have_margins = after.revisions.all_changes(before.revisions, (_, _, added) => {
    added is some(revision) and margins.passes(revision.book.study, revision.book.settings)
  })

  kept_margins = tx.keeps_rule("a new revision keeps every margin", have_margins)
  proved require kept_margins
}

fn keep_reading_rules(before: State, after: State, edit tx: Tx) {
  readings_are_fixed = after.readings.all_old_rows(before.readings, _ => false)
  kept_readings = tx.keeps_rule("a reading is never edited or removed", readings_are_fixed)
  proved require kept_readings

  are_apart = after.readings.all_changes(before.readings, (_, _, _) => false)
    or after.revisions.all_changes(before.revisions, (_, _, _) => false)
  kept_apart = tx.keeps_rule("a reading never changes the intended settings", are_apart)
  proved require kept_apart

  are_in_field = after.readings.all_changes(before.readings, ((substation, _), _, added) => {
    added is some(reading) and rules.is_latest_reading(before, after, substation, reading, tx.now)
  })

  kept_in_field = tx.keeps_rule("a new reading is its relays' latest", are_in_field)
  proved require kept_in_field
}

fn keep_field_rules(before: State, after: State, edit tx: Tx) {
  are_unread = after.revisions.all_changes(before.revisions, ((substation, number), _, added) => {
    added is some(revision) and rules.awaits_readings(after, substation, number, revision, tx.now)
  })

  kept_unread = tx.keeps_rule("a relay that's to be set becomes unread", are_unread)
  proved require kept_unread

  has_source = after.field.all_changes(before.field, ((substation, relay), _, now) => {
    now is some(record) and rules.has_source(before, after, substation, relay, record)
  })

  kept_source = tx.keeps_rule("only a reading or a revision alters the field", has_source)
  proved require kept_source

  go_forward = after.field.all_changes(before.field, (_, was, now) => {
    now is some(record) and rules.keeps_cutoff(was, record)
  })

  kept_forward = tx.keeps_rule("a relay's earliest read_at never moves back", go_forward)
  proved require kept_forward
}

fn keep_change_rules(before: State, after: State, edit tx: Tx) {
  only_closes = after.changes.all_changes(before.changes, (_, was, now) => match (was, now) {
    (none, some(added)) => added.status is :open and added.closed is none
    (some(earlier), some(later)) => rules.only_closes(earlier, later)
    (_, none) => false
  })

  kept_changes = tx.keeps_rule("a change keeps its edits, and is closed only once", only_closes)
  proved require kept_changes

  are_within = after.changes.all_changes(before.changes, ((substation, _), was, now) => {
    was is not none or (now is some(added) and rules.may_add_change(before, substation, added))
  })

  kept_within = tx.keeps_rule("an undo edits only what an accepted change edited", are_within)
  proved require kept_within

  adds_no_undo = after.changes.all_changes(
    before.changes,
    (_, was, now) => was is not none or now?.undoes is none,
  )
  only_proposes = adds_no_undo
    or (after.revisions.all_changes(before.revisions, (_, _, _) => false)
      and after.field.all_changes(before.field, (_, _, _) => false))
  kept_proposes = tx.keeps_rule("a new undo alters neither the book nor the field", only_proposes)
  proved require kept_proposes

  in_revision = after.changes.all_changes(before.changes, ((substation, id), _, now) => {
    now?.status is not some(:accepted) or rules.adds_revision_with(before, after, substation, id)
  })

  kept_in_revision = tx.keeps_rule("a change is accepted only with its plan", in_revision)
  proved require kept_in_revision

  all_accepted = after.revisions.all_changes(before.revisions, ((substation, _), _, added) => {
    added is some(revision) and rules.accepts_its_changes(after, substation, revision)
  })

  kept_accepted = tx.keeps_rule("a plan's changes are accepted with it", all_accepted)
  proved require kept_accepted
}

fn keep_plan_rules(before: State, after: State, edit tx: Tx) {
  plans_are_fixed = after.proposals.all_old_rows(before.proposals, _ => false)
  kept_plans = tx.keeps_rule("a proposed plan is never edited or removed", plans_are_fixed)
  proved require kept_plans

  are_merges = after.proposals.all_changes(before.proposals, ((substation, _), _, added) => {
    added is some(proposal) and rules.may_add_proposal(before, substation, proposal)
  })

  kept_merges = tx.keeps_rule("a plan is the book with just its changes made", are_merges)
  proved require kept_merges
}

fn keep_signatures(before: State, after: State, edit tx: Tx) {
  are_signed = rules.are_signed(before, after, tx)
  kept_signed = tx.keeps_rule("each row names who saved it, and their role allows it", are_signed)
  proved require kept_signed
}
