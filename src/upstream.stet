// A fault's current also flows through the relays beyond the nearest one's backup. Their own
// comparisons are made at other currents, so those don't show that they'll wait for it.
import ./setting { Amps, Millis, Setting }
import ./study { FaultAmps, Name, Relay, Settings, Study, is_upstream, steps_up }

pub spec fn is_beyond_backup(study: Study, name: Name, other: Name) -> Bool {
  opaque
  is_upstream(study, name, other) and study.relays.get(name)?.backup != other
}

// The other relay needn't trip at these faults, but if it does, it's at least the margin later.
pub spec fn stays_ahead(relay: Relay, margin_ms: Int, nearest: Setting?, other: Setting?) -> Bool {
  opaque
  every amps in relay.fault_amps {
    if nearest?.trip_ms(amps) is some(nearest_ms) and other?.trip_ms(amps) is some(other_ms) {
      nearest_ms + margin_ms <= other_ms
    }
  }
}

pub spec fn stays_ahead_of_all(study: Study, settings: Settings, name: Name) -> Bool {
  every other: Name {
    if study.relays.get(name) is some(relay) and is_beyond_backup(study, name, other) {
      stays_ahead(relay, study.margin_ms, settings.get(name), settings.get(other))
    }
  }
}

pub spec fn keeps_upstream_margins(study: Study, settings: Settings) -> Bool {
  every name, _ in study.relays { stays_ahead_of_all(study, settings, name) }
}

// Returns the backup's backup, its backup, and so on, going at most once round a ring.
pub fn beyond_backup(study: Study, name: Name) -> Set<Name> {
  claim every other: Name { result.has(other) == is_beyond_backup(study, name, other) }

  var passed = Set<Name>(), at = name
  passed.add(name)
  loop {
    invariant steps_up(study, name, passed.size - 1) == at
    invariant passed.has(name) and passed.has(at)
    invariant every other in passed { other == name or is_upstream(study, name, other) }
    invariant every other in passed {
      if other != at and study.relays.get(other)?.backup is some(backup) { passed.has(backup) }
    }

    next = study.relays.get(at)?.backup else break
    prove steps_up(study, name, passed.size) == next
    if not passed.add(next) { break }
    at = next
  }

  prove every steps: Int {
    if steps_up(study, name, steps) is some(other) { passed.has(other) }
  } by {
    never_leaves(study, name, passed, steps)
  }

  prove every other: Name {
    passed.has(other) == (other == name or is_upstream(study, name, other))
  }

  backup = study.relays.get(name)?.backup
  passed.retain(other => other != name and backup != other)
  passed
}

// Following backups never leads out of a set that holds each of its relays' backups.
proof fn never_leaves(study: Study, name: Name, passed: Set<Name>, steps: Int) {
  require passed.has(name)
  require every other in passed {
    if study.relays.get(other)?.backup is some(backup) { passed.has(backup) }
  }

  claim if steps_up(study, name, steps) is some(other) { passed.has(other) }

  if steps > 0 { never_leaves(study, name, passed, steps - 1) }
}

pub proof fn is_some_backup(study: Study, name: Name, other: Name) {
  claim if is_beyond_backup(study, name, other) {
    any _, relay in study.relays { relay.backup == other }
  }
}

pub proof fn same_paths(a: Study, b: Study, name: Name, other: Name) {
  require a == b
  claim is_beyond_backup(a, name, other) == is_beyond_backup(b, name, other)

  prove every steps: Int { steps_up(a, name, steps) == steps_up(b, name, steps) } by {
    same_steps_up(a, b, name, steps)
  }
}

proof fn same_steps_up(a: Study, b: Study, name: Name, steps: Int) {
  require a == b
  claim steps_up(a, name, steps) == steps_up(b, name, steps)

  if steps > 0 { same_steps_up(a, b, name, steps - 1) }
}

// What the check needs to know of one relay's place in the study. A search keeps these, as it
// checks many settings. The faults are in rising order, which is quickest for `trip_ms_from`.
pub data Path { fault_amps: List<FaultAmps>, beyond: Set<Name>, backs_up: List<Name> }
pub type Paths = Map<Name, Path>

spec fn is_path_of(study: Study, name: Name, path: Path) -> Bool {
  study.relays.get(name) is some(relay)
    and (every amps: FaultAmps { path.fault_amps.has(amps) == relay.fault_amps.has(amps) })
    and every other: Name {
      path.beyond.has(other) == is_beyond_backup(study, name, other)
    }
}

pub spec fn are_paths_of(study: Study, paths: Paths) -> Bool {
  every name, _ in study.relays {
    paths.get(name) is some(path) and is_path_of(study, name, path)
  }
}

fn path_of(study: Study, name: Name) -> Path {
  require study.relays.has(name)
  claim is_path_of(study, name, result)

  Path {
    fault_amps: study.relays[name].fault_amps.sorted(),
    beyond: beyond_backup(study, name),
    backs_up: study.relays.filter_map((other, relay) => if relay.backup == name {
      copy other
    } else {
      none
    }),
  }
}

pub fn paths_of(study: Study) -> Paths {
  claim are_paths_of(study, result)

  var paths = Paths()
  for name, _ in study.relays { paths[name] = path_of(study, name) }
  paths
}

spec fn has_gap(amps: Amps, margin_ms: Int, nearest: Setting, further: Setting) -> Bool {
  if nearest.trip_ms(amps) is some(nearest_ms) and further.trip_ms(amps) is some(further_ms) {
    nearest_ms + margin_ms <= further_ms
  }
}

// Whether `further` is at least the margin later at each of these currents where both trip.
pub fn keeps_gap(
  fault_amps: [FaultAmps],
  margin_ms: Int,
  nearest: Setting,
  further: Setting,
) -> Bool {
  claim result == every amps in fault_amps { has_gap(amps, margin_ms, nearest, further) }

  var nearest_row: Size = 0, further_row: Size = 0, at: Size = 0
  while at < fault_amps.size {
    invariant every i in 0..at { has_gap(fault_amps[i], margin_ms, nearest, further) }

    amps = fault_amps[at]
    at += 1
    nearest_ms = nearest.trip_ms_from(edit nearest_row, amps) else continue
    further_ms = further.trip_ms_from(edit further_row, amps) else continue
    if further_ms - nearest_ms < margin_ms { return false }

    // Higher currents in the same two rows have the same times.
    same_to = min(nearest.row_end(nearest_row), further.row_end(further_row))
    while at < fault_amps.size and amps <= fault_amps[at] <= same_to { at += 1 }
  }

  true
}

pub fn is_ahead_of_all(study: Study, paths: Paths, settings: Settings, name: Name) -> Bool {
  proved require are_paths_of(study, paths)
  claim result == stays_ahead_of_all(study, settings, name)

  if not study.relays.has(name) { return true }
  nearest = settings.get(name) else return true
  path = paths[name]
  path.beyond.all(other => {
    further = settings.get(other) else return true
    keeps_gap(path.fault_amps, study.margin_ms, nearest, further)
  })
}

// Any comparison beyond a backup that fails is with the changed relay, or is a failing relay's.
pub spec fn others_stay_ahead(
  study: Study,
  settings: Settings,
  changed: Name,
  failing: [Name],
) -> Bool {
  every name, relay in study.relays {
    every other: Name {
      if is_beyond_backup(study, name, other)
          and name != changed
          and other != changed
          and not failing.has(name) {
        stays_ahead(relay, study.margin_ms, settings.get(name), settings.get(other))
      }
    }
  }
}

// Looks for an overtaken relay, in settings that passed apart from those in `failing` until one
// was changed. On a long chain, making every comparison again for each step would take seconds.
pub fn find_overtaken(
  study: Study,
  paths: Paths,
  settings: Settings,
  changed: Name,
  failing: [Name],
) -> Name? {
  proved require are_paths_of(study, paths)
  proved require others_stay_ahead(study, settings, changed, failing)
  claim match result {
    some(name) => not stays_ahead_of_all(study, settings, name)
    none => keeps_upstream_margins(study, settings)
  }

  if not is_ahead_of_all(study, paths, settings, changed) { return changed }
  for name, _ in study.relays {
    if is_overtaken_by(study, paths, settings, name, changed) { return name }
  }

  failing.first_where(name => not is_ahead_of_all(study, paths, settings, name))
}

// Whether the changed relay overtakes one of the suspects, or is overtaken by one. It drops each
// that it clears on the way.
pub fn clashes(
  study: Study,
  paths: Paths,
  settings: Settings,
  changed: Name,
  edit suspects: List<Name>,
) -> Bool {
  proved require are_paths_of(study, paths)
  claim if result { not keeps_upstream_margins(study, settings) }

  while suspects.last() is some(other) {
    if is_overtaken_by(study, paths, settings, changed, other)
        or is_overtaken_by(study, paths, settings, other, changed) {
      return true
    }

    _ = suspects.pop()
  }

  false
}

fn is_overtaken_by(
  study: Study,
  paths: Paths,
  settings: Settings,
  name: Name,
  other: Name,
) -> Bool {
  proved require are_paths_of(study, paths)
  claim result
    == (study.relays.get(name) is some(relay)
      and is_beyond_backup(study, name, other)
      and not stays_ahead(relay, study.margin_ms, settings.get(name), settings.get(other)))

  if not study.relays.has(name) { return false }
  path = paths[name]

  // The paths are too large to stay in the processor's cache, so the lookup in one comes last.
  settings.get(name) is some(nearest)
    and settings.get(other) is some(further)
    and not keeps_gap(path.fault_amps, study.margin_ms, nearest, further)
    and path.beyond.has(other)
}
