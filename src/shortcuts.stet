// Quicker ways to repeat the margin check after one relay has changed.
import ./margin_report { Comparison, is_finding }
import ./margins {
  Check, is_backed_up, is_protected, keeps_backup_margins, keeps_margins, keeps_upstream_margins,
  stays_ahead, stays_ahead_of_all,
}
import ./study { Name, Settings, Study }
import ./upstream { is_beyond_backup }

// Any comparison beyond a backup that fails is with the changed relay, or is a failing relay's.
pub spec fn others_stay_ahead(
  study: Study,
  settings: Settings,
  changed: Name,
  failing: [Name],
) -> Bool {
  every name, relay in study.relays {
    every other: Name {
      if is_beyond_backup(study, name, other)
          and name != changed
          and other != changed
          and not failing.has(name) {
        stays_ahead(relay, study.margin_ms, settings.get(name), settings.get(other))
      }
    }
  }
}

// Any comparison that fails is with the changed relay, or is one of a failing relay's own.
spec fn others_are_protected(
  study: Study,
  settings: Settings,
  changed: Name,
  failing: [Name],
) -> Bool {
  others_stay_ahead(study, settings, changed, failing) and every name, relay in study.relays {
    name == changed
      or relay.backup == changed
      or failing.has(name)
      or is_backed_up(study, settings, name, relay)
  }
}

// Returns a relay that has a finding, if any has. It's quicker than `passes`, for settings in which
// just one relay has changed since `failing` was worked out.
pub fn failing_relay(check: Check, settings: Settings, changed: Name, failing: [Name]) -> Name? {
  proved require others_are_protected(check.study, settings, changed, failing)
  claim (result is none) == keeps_margins(check.study, settings)
  claim if result is some(name) {
    check.study.relays.get(name) is some(relay)
      and not is_protected(check.study, settings, name, relay)
  }

  for name, relay in check.study.relays {
    may_fail = name == changed or relay.backup == changed or failing.has(name)
    if may_fail and not check.backup_passes(settings, name) { return name }
  }

  find_overtaken(check, settings, changed, failing)
}

// Returns one of the failing relay's findings.
pub fn any_finding(
  check: Check,
  settings: Settings,
  changed: Name,
  failing: [Name],
) -> Comparison? {
  proved require others_are_protected(check.study, settings, changed, failing)
  claim (result is none) == keeps_margins(check.study, settings)
  claim if result is some(shown) { is_finding(shown, check.study, settings) }

  name = try failing_relay(check, settings, changed, failing)
  margin_report.main_finding(check.study, settings, name)
}

// Compares one relay with just its backup and those that it backs up, which is a quick way to rule
// out a change to it.
pub fn backups_pass_around(check: Check, settings: Settings, changed: Name) -> Bool {
  claim if keeps_backup_margins(check.study, settings) { result }

  if not check.study.relays.has(changed) { return true }
  check.backup_passes(settings, changed)
    and check.backed_up_by(changed).all(name => check.backup_passes(settings, name))
}

// Looks for an overtaken relay, in settings that passed apart from those in `failing` until one
// was changed. On a long chain, making every comparison again for each step would take seconds.
pub fn find_overtaken(check: Check, settings: Settings, changed: Name, failing: [Name]) -> Name? {
  proved require others_stay_ahead(check.study, settings, changed, failing)
  claim match result {
    some(name) => not stays_ahead_of_all(check.study, settings, name)
    none => keeps_upstream_margins(check.study, settings)
  }

  if not check.is_ahead_of_all(settings, changed) { return changed }
  for name, _ in check.study.relays {
    if check.is_overtaken(name, settings.get(name), changed, settings.get(changed)) { return name }
  }

  failing.first_where(name => not check.is_ahead_of_all(settings, name))
}

// Whether the changed relay overtakes one of the suspects, or is overtaken by one. It drops each
// that it clears on the way.
pub fn clashes(check: Check, settings: Settings, changed: Name, edit suspects: List<Name>) -> Bool {
  claim if result { not keeps_upstream_margins(check.study, settings) }

  while suspects.last() is some(other) {
    if check.is_overtaken(changed, settings.get(changed), other, settings.get(other))
        or check.is_overtaken(other, settings.get(other), changed, settings.get(changed)) {
      return true
    }

    _ = suspects.pop()
  }

  false
}
