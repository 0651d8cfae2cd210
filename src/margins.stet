// The margin check, which compares each relay with its backup at each of its fault currents, and
// with the relays beyond that (upstream.stet).
import ./margin_report { Comparison, is_finding }
import ./setting { Setting }
import ./study { Name, Relay, Settings, Study }
import ./upstream { Paths, are_paths_of, keeps_upstream_margins, others_stay_ahead }

// The rule that the whole service is about.
pub spec fn keeps_margins(study: Study, settings: Settings) -> Bool {
  keeps_backup_margins(study, settings) and keeps_upstream_margins(study, settings)
}

pub spec fn keeps_backup_margins(study: Study, settings: Settings) -> Bool {
  every name, relay in study.relays {
    clears_first(
      relay,
      study.margin_ms,
      settings.get(name),
      if relay.backup is some(backup) { settings.get(backup) } else { none },
    )
  }
}

// At every listed fault current the nearest relay trips, and any backup that it has trips too, but
// at least the margin later.
pub spec fn clears_first(
  relay: Relay,
  margin_ms: Int,
  nearest: Setting?,
  backup: Setting?,
) -> Bool {
  every amps in relay.fault_amps {
    nearest?.trip_ms(amps) is some(nearest_ms)
      and (relay.backup is none
        or (backup?.trip_ms(amps) is some(backup_ms) and nearest_ms + margin_ms <= backup_ms))
  }
}

pub fn passes(study: Study, settings: Settings) -> Bool {
  claim result == keeps_margins(study, settings)

  failing_relays(study, upstream.paths_of(study), settings).is_empty()
}

spec fn is_backed_up(study: Study, settings: Settings, name: Name, relay: Relay) -> Bool {
  backup = if relay.backup is some(next) { settings.get(next) } else { none }
  clears_first(relay, study.margin_ms, settings.get(name), backup)
}

// Each of this relay's own faults is cleared as the check requires.
pub spec fn is_protected(study: Study, settings: Settings, name: Name, relay: Relay) -> Bool {
  is_backed_up(study, settings, name, relay) and upstream.stays_ahead_of_all(study, settings, name)
}

// Returns the relays that have a finding.
pub fn failing_relays(study: Study, paths: Paths, settings: Settings) -> List<Name> {
  proved require are_paths_of(study, paths)
  claim every name, relay in study.relays {
    result.has(name) == not is_protected(study, settings, name, relay)
  }

  claim result.is_empty() == keeps_margins(study, settings)

  var found = List<Name>()
  for name, _ in study.relays {
    if not backup_passes(study, paths, settings, name)
        or not upstream.is_ahead_of_all(study, paths, settings, name) {
      found.push(name)
    }
  }

  found
}

// Any comparison that fails is with the changed relay, or is one of a failing relay's own.
spec fn others_are_protected(
  study: Study,
  settings: Settings,
  changed: Name,
  failing: [Name],
) -> Bool {
  others_stay_ahead(study, settings, changed, failing) and every name, relay in study.relays {
    name == changed
      or relay.backup == changed
      or failing.has(name)
      or is_backed_up(study, settings, name, relay)
  }
}

// Returns a relay that has a finding, if any has. It's quicker than `passes`, for settings in which
// just one relay has changed since `failing` was worked out.
pub fn failing_relay(
  study: Study,
  paths: Paths,
  settings: Settings,
  changed: Name,
  failing: [Name],
) -> Name? {
  proved require are_paths_of(study, paths)
  proved require others_are_protected(study, settings, changed, failing)
  claim (result is none) == keeps_margins(study, settings)
  claim if result is some(name) {
    study.relays.get(name) is some(relay) and not is_protected(study, settings, name, relay)
  }

  for name, relay in study.relays {
    may_fail = name == changed or relay.backup == changed or failing.has(name)
    if may_fail and not backup_passes(study, paths, settings, name) { return name }
  }

  upstream.find_overtaken(study, paths, settings, changed, failing)
}

// Returns one of the failing relay's findings.
pub fn any_finding(
  study: Study,
  paths: Paths,
  settings: Settings,
  changed: Name,
  failing: [Name],
) -> Comparison? {
  proved require are_paths_of(study, paths)
  proved require others_are_protected(study, settings, changed, failing)
  claim (result is none) == keeps_margins(study, settings)
  claim if result is some(shown) { is_finding(shown, study, settings) }

  name = try failing_relay(study, paths, settings, changed, failing)
  margin_report.main_finding(study, settings, name)
}

// Compares one relay with just its own backup.
fn backup_passes(study: Study, paths: Paths, settings: Settings, name: Name) -> Bool {
  proved require are_paths_of(study, paths)
  claim result
    == if study.relays.get(name) is some(relay) { is_backed_up(study, settings, name, relay) }

  relay = study.relays.get(name) else return true
  faults = paths[name].fault_amps
  nearest = settings.get(name) else return false
  if faults.any(amps => amps < nearest.pickup_amps) { return false }

  backup = settings.get(relay.backup else return true) else return false
  faults.all(amps => amps >= backup.pickup_amps)
    and upstream.keeps_gap(faults, study.margin_ms, nearest, backup)
}

// Compares one relay with just its backup and those that it backs up, which is a quick way to rule
// out a change to it.
pub fn backups_pass_around(study: Study, paths: Paths, settings: Settings, changed: Name) -> Bool {
  proved require are_paths_of(study, paths)
  claim if keeps_backup_margins(study, settings) { result }

  path = paths.get(changed) else return true
  backup_passes(study, paths, settings, changed)
    and path.backs_up.all(name => backup_passes(study, paths, settings, name))
}
