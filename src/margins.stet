// The margin check, which compares each relay with its backup at each of its fault currents, and
// with the relays beyond that (upstream.stet).
import json { Json }
import ./setting { Amps, Millis, Setting }
import ./study { FaultAmps, Name, Relay, Settings, Study }
import ./upstream {
  Paths, Trip, are_paths_of, is_first_trip, keeps_upstream_margins, others_stay_ahead,
}

// The rule that the whole service is about.
pub spec fn keeps_margins(study: Study, settings: Settings) -> Bool {
  keeps_backup_margins(study, settings) and keeps_upstream_margins(study, settings)
}

pub spec fn keeps_backup_margins(study: Study, settings: Settings) -> Bool {
  every name, relay in study.relays {
    clears_first(
      relay,
      study.margin_ms,
      settings.get(name),
      if relay.backup is some(backup) { settings.get(backup) } else { none },
    )
  }
}

// At every listed fault current the nearest relay trips, and any backup that it has trips too, but
// at least the margin later.
pub spec fn clears_first(
  relay: Relay,
  margin_ms: Int,
  nearest: Setting?,
  backup: Setting?,
) -> Bool {
  every amps in relay.fault_amps {
    nearest?.trip_ms(amps) is some(nearest_ms)
      and (relay.backup is none
        or (backup?.trip_ms(amps) is some(backup_ms) and nearest_ms + margin_ms <= backup_ms))
  }
}

pub type Verdict =
  | ok
  | relay_does_not_trip
  | backup_does_not_trip
  | short_margin
  | upstream_too_quick

// One relay and its backup at one fault current. A time is none if that relay doesn't trip.
// `upstream` is the first to trip of the relays beyond the backup.
pub data Comparison {
  relay: Name,
  backup: Name?,
  fault_amps: FaultAmps,
  relay_ms: Millis?,
  backup_ms: Millis?,
  margin_ms: Int?,
  upstream: Trip?,
  verdict: Verdict,
}

pub Comparison is Json { writes_null = true }

// The comparison is one that the study asks for, and its times are those of these settings.
pub spec fn has_true_times(shown: Comparison, study: Study, settings: Settings) -> Bool {
  study.relays.get(shown.relay) is some(relay)
    and relay.fault_amps.has(shown.fault_amps)
    and shown.backup == relay.backup
    and shown.relay_ms == settings.get(shown.relay)?.trip_ms(shown.fault_amps)
    and match relay.backup {
      some(backup) => shown.backup_ms == settings.get(backup)?.trip_ms(shown.fault_amps)
      none => shown.backup_ms is none
    }
    and match (shown.relay_ms, shown.backup_ms) {
      (some(relay_ms), some(backup_ms)) =>
        shown.margin_ms is some(ms) and relay_ms + ms == backup_ms
      else => shown.margin_ms is none
    }
    and is_first_trip(shown.upstream, study, settings, shown.relay, shown.fault_amps)
}

spec fn has_true_verdict(shown: Comparison, required_ms: Int) -> Bool {
  match shown.verdict {
    :ok => shown.relay_ms is some(relay_ms)
      and (shown.backup is none or (shown.margin_ms is some(ms) and ms >= required_ms))
      and (if shown.upstream is some(first) { relay_ms + required_ms <= first.trip_ms })
    :relay_does_not_trip => shown.relay_ms is none
    :backup_does_not_trip => shown.backup is not none and shown.backup_ms is none
    :short_margin => shown.margin_ms is some(ms) and ms < required_ms
    :upstream_too_quick => shown.relay_ms is some(relay_ms)
      and shown.upstream is some(first)
      and first.trip_ms < relay_ms + required_ms
  }
}

pub spec fn mentions(report: [Comparison], relay: Name, amps: Int) -> Bool {
  any shown in report { shown.relay == relay and shown.fault_amps == amps }
}

// All that the report shows is true, and it leaves out no relay or fault current.
pub spec fn is_full_report(report: [Comparison], study: Study, settings: Settings) -> Bool {
  (every shown in report {
    has_true_times(shown, study, settings) and has_true_verdict(shown, study.margin_ms)
  })
    and (every name, relay in study.relays {
      every amps in relay.fault_amps { mentions(report, name, amps) }
    })
}

// A relay with its own setting and its backup's, which are looked up once for all of its faults.
type Pair { relay: read Relay, margin_ms: Int, nearest: read Setting?, backup: read Setting? }

fn pair_for(study: Study, settings: Settings, name: Name, relay: Relay) -> Pair {
  Pair {
    relay,
    margin_ms: study.margin_ms,
    nearest: settings.get(name),
    backup: if relay.backup is some(backup) { settings.get(backup) } else { none },
  }
}

fn Pair.verdict(self, amps: Amps, beyond: Trip? = none) -> Verdict {
  relay_ms = @nearest?.trip_ms(amps) else return :relay_does_not_trip
  if @relay.backup is not none {
    backup_ms = @backup?.trip_ms(amps) else return :backup_does_not_trip
    if backup_ms - relay_ms < @margin_ms { return :short_margin }
  }

  if beyond is some(first) and first.trip_ms - relay_ms < @margin_ms { return :upstream_too_quick }

  :ok
}

fn Pair.compare(self, name: Name, amps: FaultAmps, beyond: Trip?) -> Comparison {
  (relay_ms, backup_ms) = (@nearest?.trip_ms(amps), @backup?.trip_ms(amps))
  Comparison {
    relay: name,
    backup: @relay.backup,
    fault_amps: amps,
    relay_ms,
    backup_ms,
    margin_ms: time_between(relay_ms, backup_ms),
    upstream: beyond,
    verdict: @verdict(amps, beyond),
  }
}

fn time_between(first: Millis?, second: Millis?) -> Int? { (try second) - (try first) }

// Returns every comparison, in the study's order.
pub fn comparisons(study: Study, settings: Settings) -> List<Comparison> {
  claim is_full_report(result, study, settings)
  claim result.all(each => each.verdict is :ok) == keeps_margins(study, settings)

  var found = List<Comparison>()
  for name, relay in study.relays {
    both = pair_for(study, settings, name, relay)
    beyond = upstream.first_trips(study, settings, name)
    for amps in relay.fault_amps { found.push(both.compare(name, amps, beyond[amps])) }
  }

  found
}

// Returns the comparisons that fail.
pub fn findings(study: Study, settings: Settings) -> List<Comparison> {
  claim result.is_empty() == keeps_margins(study, settings)
  claim every shown: Comparison {
    result.has(shown) == (comparisons(study, settings).has(shown) and shown.verdict is not :ok)
  }

  comparisons(study, settings).filter(each => each.verdict is not :ok)
}

pub fn passes(study: Study, settings: Settings) -> Bool {
  claim result == keeps_margins(study, settings)

  failing_relays(study, upstream.paths_of(study), settings).is_empty()
}

spec fn is_backed_up(study: Study, settings: Settings, name: Name, relay: Relay) -> Bool {
  backup = if relay.backup is some(next) { settings.get(next) } else { none }
  clears_first(relay, study.margin_ms, settings.get(name), backup)
}

// Each of this relay's own faults is cleared as the check requires.
pub spec fn is_protected(study: Study, settings: Settings, name: Name, relay: Relay) -> Bool {
  is_backed_up(study, settings, name, relay) and upstream.stays_ahead_of_all(study, settings, name)
}

// Returns the relays that have a finding.
pub fn failing_relays(study: Study, paths: Paths, settings: Settings) -> List<Name> {
  proved require are_paths_of(study, paths)
  claim every name, relay in study.relays {
    result.has(name) == not is_protected(study, settings, name, relay)
  }

  claim result.is_empty() == keeps_margins(study, settings)

  var found = List<Name>()
  for name, _ in study.relays {
    if not backup_passes(study, paths, settings, name)
        or not upstream.is_ahead_of_all(study, paths, settings, name) {
      found.push(name)
    }
  }

  found
}

// Any comparison that fails is with the changed relay, or is one of a failing relay's own.
spec fn others_are_protected(
  study: Study,
  settings: Settings,
  changed: Name,
  failing: [Name],
) -> Bool {
  others_stay_ahead(study, settings, changed, failing) and every name, relay in study.relays {
    name == changed
      or relay.backup == changed
      or failing.has(name)
      or is_backed_up(study, settings, name, relay)
  }
}

// Returns a relay that has a finding, if any has. It's quicker than `passes`, for settings in which
// just one relay has changed since `failing` was worked out.
pub fn failing_relay(
  study: Study,
  paths: Paths,
  settings: Settings,
  changed: Name,
  failing: [Name],
) -> Name? {
  proved require are_paths_of(study, paths)
  proved require others_are_protected(study, settings, changed, failing)
  claim (result is none) == keeps_margins(study, settings)
  claim if result is some(name) {
    study.relays.get(name) is some(relay) and not is_protected(study, settings, name, relay)
  }

  for name, relay in study.relays {
    may_fail = name == changed or relay.backup == changed or failing.has(name)
    if may_fail and not backup_passes(study, paths, settings, name) { return name }
  }

  upstream.find_overtaken(study, paths, settings, changed, failing)
}

pub spec fn is_finding(shown: Comparison, study: Study, settings: Settings) -> Bool {
  has_true_times(shown, study, settings)
    and has_true_verdict(shown, study.margin_ms)
    and shown.verdict is not :ok
}

// Returns one of the failing relay's findings.
pub fn any_finding(
  study: Study,
  paths: Paths,
  settings: Settings,
  changed: Name,
  failing: [Name],
) -> Comparison? {
  proved require are_paths_of(study, paths)
  proved require others_are_protected(study, settings, changed, failing)
  claim (result is none) == keeps_margins(study, settings)
  claim if result is some(shown) { is_finding(shown, study, settings) }

  name = try failing_relay(study, paths, settings, changed, failing)
  relay = study.relays[name]
  both = pair_for(study, settings, name, relay)
  beyond = upstream.first_trips(study, settings, name)

  // Prefer a current at which the backup itself fails.
  for amps in relay.fault_amps.sorted_by(amps => both.verdict(amps) is :ok) {
    comparison = both.compare(name, amps, beyond[amps])
    if comparison.verdict is not :ok { return comparison }
  }

  none
}

// Compares one relay with just its own backup.
fn backup_passes(study: Study, paths: Paths, settings: Settings, name: Name) -> Bool {
  proved require are_paths_of(study, paths)
  claim result
    == if study.relays.get(name) is some(relay) { is_backed_up(study, settings, name, relay) }

  relay = study.relays.get(name) else return true
  faults = paths[name].fault_amps
  nearest = settings.get(name) else return false
  if faults.any(amps => amps < nearest.pickup_amps) { return false }

  backup = settings.get(relay.backup else return true) else return false
  faults.all(amps => amps >= backup.pickup_amps)
    and upstream.keeps_gap(faults, study.margin_ms, nearest, backup)
}

// Compares one relay with just its backup and those that it backs up, which is a quick way to rule
// out a change to it.
pub fn backups_pass_around(study: Study, paths: Paths, settings: Settings, changed: Name) -> Bool {
  proved require are_paths_of(study, paths)
  claim if keeps_backup_margins(study, settings) { result }

  path = paths.get(changed) else return true
  backup_passes(study, paths, settings, changed)
    and path.backs_up.all(name => backup_passes(study, paths, settings, name))
}
