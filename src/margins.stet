// The margin check, which compares each relay with its backup at each of its fault currents, and
// with the relays beyond that. The rule comes first, and then the code that's proved to decide it.
import ./setting { Amps, Setting }
import ./study { FaultAmps, Name, Relay, Settings, Study }
import ./upstream { beyond_backup, is_beyond_backup }

// The rule that the whole service is about.
pub spec fn keeps_margins(study: Study, settings: Settings) -> Bool {
  keeps_backup_margins(study, settings) and keeps_upstream_margins(study, settings)
}

pub spec fn keeps_backup_margins(study: Study, settings: Settings) -> Bool {
  every name, relay in study.relays {
    clears_first(
      relay,
      study.margin_ms,
      settings.get(name),
      if relay.backup is some(backup) { settings.get(backup) } else { none },
    )
  }
}

// At every listed fault current the nearest relay trips, and any backup that it has trips too, but
// at least the margin later.
pub spec fn clears_first(
  relay: Relay,
  margin_ms: Int,
  nearest: Setting?,
  backup: Setting?,
) -> Bool {
  every amps in relay.fault_amps {
    nearest?.trip_ms(amps) is some(nearest_ms)
      and (relay.backup is none
        or (backup?.trip_ms(amps) is some(backup_ms) and nearest_ms + margin_ms <= backup_ms))
  }
}

// The relays beyond the backup have their own comparisons at other currents, so those don't show
// that they'll wait for the nearest one.
pub spec fn keeps_upstream_margins(study: Study, settings: Settings) -> Bool {
  every name, _ in study.relays { stays_ahead_of_all(study, settings, name) }
}

pub spec fn stays_ahead_of_all(study: Study, settings: Settings, name: Name) -> Bool {
  every other: Name {
    if study.relays.get(name) is some(relay) and is_beyond_backup(study, name, other) {
      stays_ahead(relay, study.margin_ms, settings.get(name), settings.get(other))
    }
  }
}

// The other relay needn't trip at these faults, but if it does, it's at least the margin later.
pub spec fn stays_ahead(relay: Relay, margin_ms: Int, nearest: Setting?, other: Setting?) -> Bool {
  opaque
  every amps in relay.fault_amps {
    if nearest?.trip_ms(amps) is some(nearest_ms) and other?.trip_ms(amps) is some(other_ms) {
      nearest_ms + margin_ms <= other_ms
    }
  }
}

// Each of this relay's own faults is cleared as the check requires.
pub spec fn is_protected(study: Study, settings: Settings, name: Name, relay: Relay) -> Bool {
  is_backed_up(study, settings, name, relay) and stays_ahead_of_all(study, settings, name)
}

pub spec fn is_backed_up(study: Study, settings: Settings, name: Name, relay: Relay) -> Bool {
  backup = if relay.backup is some(next) { settings.get(next) } else { none }
  clears_first(relay, study.margin_ms, settings.get(name), backup)
}

pub fn passes(study: Study, settings: Settings) -> Bool {
  claim result == keeps_margins(study, settings)

  Check(study).unprotected_relays(settings).is_empty()
}

// The check for one study, which is prepared once and can then judge many settings.
pub type Check { pub readonly study: read Study, paths: Map<Name, Path> }
  claim every name, _ in @study.relays {
    @paths.get(name) is some(path) and is_path_of(@study, name, path)
  }

// One relay's faults, in rising order since that's quickest for `keeps_gap`, and the relays that
// their current flows through beyond its backup.
data Path { fault_amps: List<FaultAmps>, beyond: Set<Name> }

spec fn is_path_of(study: Study, name: Name, path: Path) -> Bool {
  study.relays.get(name) is some(relay)
    and (every amps: FaultAmps { path.fault_amps.has(amps) == relay.fault_amps.has(amps) })
    and every other: Name {
      path.beyond.has(other) == is_beyond_backup(study, name, other)
    }
}

pub fn Check.new(study: Study) -> Check {
  claim identical(result.study, study)

  var paths = Map<Name, Path>()
  for name, _ in study.relays { paths[name] = path_of(study, name) }
  Check { study, paths }
}

fn path_of(study: Study, name: Name) -> Path {
  require study.relays.has(name)
  claim is_path_of(study, name, result)

  Path { fault_amps: study.relays[name].fault_amps.sorted(), beyond: beyond_backup(study, name) }
}

// The whole check. Returns the relays that have a finding.
pub fn Check.unprotected_relays(self, settings: Settings) -> List<Name> {
  claim every name, relay in @study.relays {
    result.has(name) == not is_protected(@study, settings, name, relay)
  }

  claim result.is_empty() == keeps_margins(@study, settings)

  var found = List<Name>()
  for name, _ in @study.relays {
    if not @backup_passes(settings, name) or not @is_ahead_of_all(settings, name) {
      found.push(name)
    }
  }

  found
}

// Compares one relay with just its own backup.
pub fn Check.backup_passes(self, settings: Settings, name: Name) -> Bool {
  claim result
    == if @study.relays.get(name) is some(relay) { is_backed_up(@study, settings, name, relay) }

  relay = @study.relays.get(name) else return true
  @pair_passes(name, settings.get(name), relay.backup_setting(settings))
}

// The same comparison, given the settings of the relay and of any backup that it has.
pub fn Check.pair_passes(self, name: Name, nearest: read Setting?, backup: read Setting?) -> Bool {
  claim result
    == if @study.relays.get(name) is some(relay) {
      clears_first(relay, @study.margin_ms, nearest, backup)
    }

  relay = @study.relays.get(name) else return true
  faults = @paths[name].fault_amps
  first = nearest else return false
  if faults.any(amps => amps < first.pickup_amps) { return false }
  if relay.backup is none { return true }

  second = backup else return false
  faults.all(amps => amps >= second.pickup_amps)
    and keeps_gap(faults, @study.margin_ms, first, second)
}

// Compares one relay with all of those beyond its backup.
pub fn Check.is_ahead_of_all(self, settings: Settings, name: Name) -> Bool {
  claim result == stays_ahead_of_all(@study, settings, name)

  if not @study.relays.has(name) { return true }
  nearest = settings.get(name) else return true
  path = @paths[name]
  path.beyond.all(other => {
    further = settings.get(other) else return true
    keeps_gap(path.fault_amps, @study.margin_ms, nearest, further)
  })
}

// Whether `other` is beyond this relay's backup, and with these settings trips too soon after it.
pub fn Check.is_overtaken(
  self,
  name: Name,
  setting: read Setting?,
  other: Name,
  other_setting: read Setting?,
) -> Bool {
  claim result
    == (@study.relays.get(name) is some(relay)
      and is_beyond_backup(@study, name, other)
      and not stays_ahead(relay, @study.margin_ms, setting, other_setting))

  if not @study.relays.has(name) { return false }
  path = @paths[name]

  // The paths are too large to stay in the processor's cache, so the lookup in one comes last.
  setting is some(nearest)
    and other_setting is some(further)
    and not keeps_gap(path.fault_amps, @study.margin_ms, nearest, further)
    and path.beyond.has(other)
}

// Whether `further` is at least the margin later at each of these currents where both trip.
fn keeps_gap(fault_amps: [FaultAmps], margin_ms: Int, nearest: Setting, further: Setting) -> Bool {
  claim result == every amps in fault_amps { has_gap(amps, margin_ms, nearest, further) }

  var nearest_row: Size = 0, further_row: Size = 0, at: Size = 0
  while at < fault_amps.size {
    invariant every i in 0..at { has_gap(fault_amps[i], margin_ms, nearest, further) }

    amps = fault_amps[at]
    at += 1
    nearest_ms = nearest.trip_ms_from(edit nearest_row, amps) else continue
    further_ms = further.trip_ms_from(edit further_row, amps) else continue
    if further_ms - nearest_ms < margin_ms { return false }

    // Higher currents in the same two rows have the same times.
    same_to = min(nearest.row_end(nearest_row), further.row_end(further_row))
    while at < fault_amps.size and amps <= fault_amps[at] <= same_to { at += 1 }
  }

  true
}

spec fn has_gap(amps: Amps, margin_ms: Int, nearest: Setting, further: Setting) -> Bool {
  if nearest.trip_ms(amps) is some(nearest_ms) and further.trip_ms(amps) is some(further_ms) {
    nearest_ms + margin_ms <= further_ms
  }
}
