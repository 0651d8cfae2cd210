// A fault's current also flows through the relays beyond the nearest one's backup. Their own
// comparisons are made at other currents, so those don't show that they'll wait for it.
import ./setting { Amps, Millis, Setting }
import ./study { Name, Relay, Settings, Study, is_upstream, steps_up }

pub spec fn is_beyond_backup(study: Study, name: Name, other: Name) -> Bool {
  opaque
  is_upstream(study, name, other) and study.relays.get(name)?.backup != other
}

// The other relay needn't trip at these faults, but if it does, it's at least the margin later.
pub spec fn stays_ahead(relay: Relay, margin_ms: Int, nearest: Setting?, other: Setting?) -> Bool {
  opaque
  every amps in relay.fault_amps {
    if nearest?.trip_ms(amps) is some(nearest_ms) and other?.trip_ms(amps) is some(other_ms) {
      nearest_ms + margin_ms <= other_ms
    }
  }
}

pub spec fn stays_ahead_of_all(study: Study, settings: Settings, name: Name) -> Bool {
  every other: Name {
    if study.relays.get(name) is some(relay) and is_beyond_backup(study, name, other) {
      stays_ahead(relay, study.margin_ms, settings.get(name), settings.get(other))
    }
  }
}

pub spec fn keeps_upstream_margins(study: Study, settings: Settings) -> Bool {
  every name, _ in study.relays { stays_ahead_of_all(study, settings, name) }
}

// Returns the backup's backup, its backup, and so on, going at most once round a ring.
pub fn beyond_backup(study: Study, name: Name) -> Set<Name> {
  claim every other: Name { result.has(other) == is_beyond_backup(study, name, other) }

  var passed = Set<Name>(), at = name
  passed.add(name)
  loop {
    invariant steps_up(study, name, passed.size - 1) == at
    invariant passed.has(name) and passed.has(at)
    invariant every other in passed { other == name or is_upstream(study, name, other) }
    invariant every other in passed {
      if other != at and study.relays.get(other)?.backup is some(backup) { passed.has(backup) }
    }

    next = study.relays.get(at)?.backup else break
    prove steps_up(study, name, passed.size) == next
    if not passed.add(next) { break }
    at = next
  }

  prove every steps: Int {
    if steps_up(study, name, steps) is some(other) { passed.has(other) }
  } by {
    never_leaves(study, name, passed, steps)
  }

  prove every other: Name {
    passed.has(other) == (other == name or is_upstream(study, name, other))
  }

  backup = study.relays.get(name)?.backup
  passed.filter(other => other != name and backup != other)
}

// Following backups never leads out of a set that holds each of its relays' backups.
proof fn never_leaves(study: Study, name: Name, passed: Set<Name>, steps: Int) {
  require passed.has(name)
  require every other in passed {
    if study.relays.get(other)?.backup is some(backup) { passed.has(backup) }
  }

  claim if steps_up(study, name, steps) is some(other) { passed.has(other) }

  if steps > 0 { never_leaves(study, name, passed, steps - 1) }
}

pub proof fn is_some_backup(study: Study, name: Name, other: Name) {
  claim if is_beyond_backup(study, name, other) {
    any _, relay in study.relays { relay.backup == other }
  }
}

pub proof fn same_paths(a: Study, b: Study, name: Name, other: Name) {
  require a == b
  claim is_beyond_backup(a, name, other) == is_beyond_backup(b, name, other)

  prove every steps: Int { steps_up(a, name, steps) == steps_up(b, name, steps) } by {
    same_steps_up(a, b, name, steps)
  }
}

proof fn same_steps_up(a: Study, b: Study, name: Name, steps: Int) {
  require a == b
  claim steps_up(a, name, steps) == steps_up(b, name, steps)

  if steps > 0 { same_steps_up(a, b, name, steps - 1) }
}

pub data Trip { relay: Name, trip_ms: Millis }

// The trip is that of the quickest relay beyond the backup, or none if none of them trips.
pub spec fn is_first_trip(
  first: Trip?,
  study: Study,
  settings: Settings,
  name: Name,
  amps: Amps,
) -> Bool {
  (if first is some(trip) {
    is_beyond_backup(study, name, trip.relay)
      and settings.get(trip.relay)?.trip_ms(amps) == trip.trip_ms
  })
    and every other: Name {
      if is_beyond_backup(study, name, other) and settings.get(other)?.trip_ms(amps) is some(ms) {
        first is some(trip) and trip.trip_ms <= ms
      }
    }
}

// Returns the first of these relays to trip at this current.
pub fn first_trip(settings: Settings, relays: Set<Name>, amps: Amps) -> Trip? {
  claim if result is some(trip) {
    relays.has(trip.relay) and settings.get(trip.relay)?.trip_ms(amps) == trip.trip_ms
  }

  claim every relay in relays {
    if settings.get(relay)?.trip_ms(amps) is some(ms) {
      result is some(trip) and trip.trip_ms <= ms
    }
  }

  var first: Trip? = none
  for relay in relays {
    trip_ms = settings.get(relay)?.trip_ms(amps) else continue
    if first is some(trip) and trip.trip_ms <= trip_ms { continue }
    first = Trip { relay, trip_ms }
  }

  first
}

// The relays beyond each one's backup. A search keeps this, as it checks many settings.
pub type Paths = Map<Name, Set<Name>>

pub spec fn are_paths_of(study: Study, paths: Paths) -> Bool {
  every name, _ in study.relays {
    paths.get(name) is some(beyond)
      and every other: Name { beyond.has(other) == is_beyond_backup(study, name, other) }
  }
}

pub fn paths_of(study: Study) -> Paths {
  claim are_paths_of(study, result)

  var paths = Paths()
  for name, _ in study.relays { paths[name] = beyond_backup(study, name) }
  paths
}

fn is_ahead(study: Study, settings: Settings, name: Name, other: Name) -> Bool {
  proved require study.relays.has(name)
  claim result
    == stays_ahead(study.relays[name], study.margin_ms, settings.get(name), settings.get(other))

  nearest = settings.get(name) else return true
  further = settings.get(other) else return true
  study.relays[name].fault_amps.all(amps => match (nearest.trip_ms(amps), further.trip_ms(amps)) {
    (some(nearest_ms), some(other_ms)) => other_ms - nearest_ms >= study.margin_ms
    else => true
  })
}

fn is_ahead_of_all(study: Study, paths: Paths, settings: Settings, name: Name) -> Bool {
  proved require are_paths_of(study, paths)
  claim result == stays_ahead_of_all(study, settings, name)

  not study.relays.has(name) or paths[name].all(other => is_ahead(study, settings, name, other))
}

// Returns the relays that something beyond their backup doesn't wait for.
pub fn overtaken(study: Study, paths: Paths, settings: Settings) -> List<Name> {
  proved require are_paths_of(study, paths)
  claim every name, _ in study.relays {
    result.has(name) or stays_ahead_of_all(study, settings, name)
  }

  claim if keeps_upstream_margins(study, settings) { result.is_empty() }

  var found = List<Name>()
  for name, _ in study.relays {
    if not is_ahead_of_all(study, paths, settings, name) { found.push(name) }
  }

  found
}

// Any comparison beyond a backup that fails is with the changed relay, or is an overtaken relay's.
pub spec fn others_stay_ahead(
  study: Study,
  settings: Settings,
  changed: Name,
  overtaken: [Name],
) -> Bool {
  every name, relay in study.relays {
    every other: Name {
      if is_beyond_backup(study, name, other)
          and name != changed
          and other != changed
          and not overtaken.has(name) {
        stays_ahead(relay, study.margin_ms, settings.get(name), settings.get(other))
      }
    }
  }
}

// Looks for an overtaken relay, in settings that passed apart from those in `overtaken` until one
// was changed. On a long chain, making every comparison again for each step would take seconds.
pub fn find_overtaken(
  study: Study,
  paths: Paths,
  settings: Settings,
  changed: Name,
  overtaken: [Name],
) -> Name? {
  proved require are_paths_of(study, paths)
  proved require others_stay_ahead(study, settings, changed, overtaken)
  claim match result {
    some(name) => not stays_ahead_of_all(study, settings, name)
    none => keeps_upstream_margins(study, settings)
  }

  if not is_ahead_of_all(study, paths, settings, changed) { return changed }
  for name, _ in study.relays {
    if is_overtaken_by(study, paths, settings, name, changed) { return name }
  }

  overtaken.first_where(name => not is_ahead_of_all(study, paths, settings, name))
}

// Whether the changed relay overtakes one of the suspects, or is overtaken by one. It drops each
// that it clears on the way.
pub fn clashes(
  study: Study,
  paths: Paths,
  settings: Settings,
  changed: Name,
  edit suspects: List<Name>,
) -> Bool {
  proved require are_paths_of(study, paths)
  claim if result { not keeps_upstream_margins(study, settings) }

  while suspects.last() is some(other) {
    if is_overtaken_by(study, paths, settings, changed, other)
        or is_overtaken_by(study, paths, settings, other, changed) {
      return true
    }

    _ = suspects.pop()
  }

  false
}

fn is_overtaken_by(
  study: Study,
  paths: Paths,
  settings: Settings,
  name: Name,
  other: Name,
) -> Bool {
  study.relays.has(name) and paths[name].has(other) and not is_ahead(study, settings, name, other)
}
