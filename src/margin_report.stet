// The margin check (margins.stet) as people are shown it: one comparison for each relay and fault
// current, with its times and a verdict.
import json { Json }
import ./margins { is_protected, keeps_margins }
import ./setting { Amps, Millis, Setting }
import ./study { FaultAmps, Name, Settings, Study }
import ./upstream { beyond_backup, is_beyond_backup }

pub type Verdict =
  | ok
  | relay_does_not_trip
  | backup_does_not_trip
  | short_margin
  | upstream_too_quick

pub data Trip { relay: Name, trip_ms: Millis }

// One relay and its backup at one fault current. A time is none if that relay doesn't trip.
// `upstream` is the first to trip of the relays beyond the backup.
pub data Comparison {
  relay: Name,
  backup: Name?,
  fault_amps: FaultAmps,
  relay_ms: Millis?,
  backup_ms: Millis?,
  margin_ms: Int?,
  upstream: Trip?,
  verdict: Verdict,
}

pub Comparison is Json { writes_null = true }

// Returns every comparison, in the study's order.
pub fn comparisons(study: Study, settings: Settings) -> List<Comparison> {
  claim is_full_report(result, study, settings)
  claim result.all(each => each.verdict is :ok) == keeps_margins(study, settings)

  var found = List<Comparison>()
  for name, _ in study.relays { found.append(compare_relay(study, settings, name)) }
  found
}

// Returns the comparisons that fail.
pub fn findings(study: Study, settings: Settings) -> List<Comparison> {
  claim result.is_empty() == keeps_margins(study, settings)
  claim every shown: Comparison {
    result.has(shown) == (comparisons(study, settings).has(shown) and shown.verdict is not :ok)
  }

  comparisons(study, settings).filter(each => each.verdict is not :ok)
}

// Returns the relay's first finding, but one with a relay beyond its backup only if it has no
// other.
pub fn main_finding(study: Study, settings: Settings, name: Name) -> Comparison? {
  require study.relays.has(name)
  claim (result is none) == is_protected(study, settings, name, study.relays[name])
  claim if result is some(shown) { is_finding(shown, study, settings) }

  own = compare_relay(study, settings, name)
  own.first_where(each => each.verdict is not :ok | :upstream_too_quick)
    else own.first_where(each => each.verdict is :upstream_too_quick)
}

// Returns a comparison for each of the relay's fault currents.
fn compare_relay(study: Study, settings: Settings, name: Name) -> List<Comparison> {
  require study.relays.has(name)
  claim every shown in result {
    has_true_times(shown, study, settings) and has_true_verdict(shown, study.margin_ms)
  }

  claim every amps in study.relays[name].fault_amps { mentions(result, name, amps) }
  claim result.all(each => each.verdict is :ok)
    == is_protected(study, settings, name, study.relays[name])

  relay = study.relays[name]
  nearest: read Setting? = settings.get(name)
  backup = relay.backup_setting(settings)
  beyond = first_trips(study, settings, name)
  relay.fault_amps.map(amps => {
    first = beyond[amps]
    times = Times {
      relay_ms: nearest?.trip_ms(amps),
      has_backup: relay.backup is not none,
      backup_ms: backup?.trip_ms(amps),
      upstream_ms: first?.trip_ms,
    }

    Comparison {
      relay: name,
      backup: relay.backup,
      fault_amps: amps,
      relay_ms: times.relay_ms,
      backup_ms: times.backup_ms,
      margin_ms: times.margin_ms(),
      upstream: first,
      verdict: times.verdict(study.margin_ms),
    }
  })
}

// What a verdict depends on. A time is none if that relay doesn't trip.
pub data Times { relay_ms: Millis?, has_backup: Bool, backup_ms: Millis?, upstream_ms: Millis? }

pub fn Times.verdict(self, required_ms: Int) -> Verdict {
  relay_ms = @relay_ms else return :relay_does_not_trip
  if @has_backup {
    backup_ms = @backup_ms else return :backup_does_not_trip
    if backup_ms - relay_ms < required_ms { return :short_margin }
  }

  if @upstream_ms is some(ms) and ms - relay_ms < required_ms { return :upstream_too_quick }

  :ok
}

fn Times.margin_ms(self) -> Int? { (try @backup_ms) - (try @relay_ms) }

// Returns the first to trip of the relays beyond this one's backup, for each of its faults. A tie
// goes to the nearer relay.
fn first_trips(study: Study, settings: Settings, name: Name) -> Map<FaultAmps, Trip?> {
  require study.relays.has(name)
  claim every amps in study.relays[name].fault_amps {
    result.get(amps) is some(first) and is_first_trip(first, study, settings, name, amps)
  }

  fault_amps = study.relays[name].fault_amps.sorted()
  beyond = beyond_backup(study, name)
  var quickest: List<Quickest?> = List.filled(fault_amps.size, none)
  for relay in beyond {
    invariant quickest.size == fault_amps.size
    invariant every at, amps in fault_amps {
      if quickest[at] is some(found) {
        beyond.has(found.relay) and settings.get(found.relay)?.trip_ms(amps) == found.trip_ms
      }
    }

    invariant every at, amps in fault_amps {
      every other in beyond {
        if not _rest.has(other) and settings.get(other)?.trip_ms(amps) is some(ms) {
          quickest[at] is some(found) and found.trip_ms <= ms
        }
      }
    }

    if settings.get(relay) is some(setting) {
      keep_quicker(edit quickest, fault_amps, relay, setting)
    }
  }

  var trips = Map<FaultAmps, Trip?>()
  for at, amps in fault_amps {
    invariant every done in fault_amps[..at] {
      trips.get(done) is some(first) and is_first_trip(first, study, settings, name, done)
    }

    trip = quickest[at].map(found => Trip { relay: found.relay, trip_ms: found.trip_ms })
    prove is_first_trip(trip, study, settings, name, amps)
    trips[amps] = trip
  }

  trips
}

// A Trip that borrows its name, since most are soon replaced.
data Quickest { relay: read Name, trip_ms: Millis }

fn keep_quicker(
  edit quickest: List<Quickest?>,
  fault_amps: [FaultAmps],
  relay: Name,
  setting: Setting,
) {
  from relay
  require quickest.size == fault_amps.size
  claim quickest.size == fault_amps.size and every at, amps in fault_amps {
    if setting.trip_ms(amps) is some(ms)
        and not ((old quickest)[at] is some(was) and was.trip_ms <= ms) {
      quickest[at] is some(now) and now.relay == relay and now.trip_ms == ms
    } else {
      identical(quickest[at], (old quickest)[at])
    }
  }

  var row: Size = 0
  for at, amps in fault_amps {
    trip_ms = setting.trip_ms_from(edit row, amps) else continue
    if quickest[at] is some(found) and found.trip_ms <= trip_ms { continue }
    quickest[at] = Quickest { relay, trip_ms }
  }
}

// The definitions below are for claims, and call none of the code above.

// The trip is that of the quickest relay beyond the backup, or none if none of them trips.
spec fn is_first_trip(
  first: Trip?,
  study: Study,
  settings: Settings,
  name: Name,
  amps: Amps,
) -> Bool {
  (if first is some(trip) {
    is_beyond_backup(study, name, trip.relay)
      and settings.get(trip.relay)?.trip_ms(amps) == trip.trip_ms
  })
    and every other: Name {
      if is_beyond_backup(study, name, other) and settings.get(other)?.trip_ms(amps) is some(ms) {
        first is some(trip) and trip.trip_ms <= ms
      }
    }
}

// The comparison is one that the study asks for, and its times are those of these settings.
pub spec fn has_true_times(shown: Comparison, study: Study, settings: Settings) -> Bool {
  study.relays.get(shown.relay) is some(relay)
    and relay.fault_amps.has(shown.fault_amps)
    and shown.backup == relay.backup
    and shown.relay_ms == settings.get(shown.relay)?.trip_ms(shown.fault_amps)
    and match relay.backup {
      some(backup) => shown.backup_ms == settings.get(backup)?.trip_ms(shown.fault_amps)
      none => shown.backup_ms is none
    }
    and match (shown.relay_ms, shown.backup_ms) {
      (some(relay_ms), some(backup_ms)) =>
        shown.margin_ms is some(ms) and relay_ms + ms == backup_ms
      else => shown.margin_ms is none
    }
    and is_first_trip(shown.upstream, study, settings, shown.relay, shown.fault_amps)
}

spec fn has_true_verdict(shown: Comparison, required_ms: Int) -> Bool {
  match shown.verdict {
    :ok => shown.relay_ms is some(relay_ms)
      and (shown.backup is none or (shown.margin_ms is some(ms) and ms >= required_ms))
      and (if shown.upstream is some(first) { relay_ms + required_ms <= first.trip_ms })
    :relay_does_not_trip => shown.relay_ms is none
    :backup_does_not_trip => shown.backup is not none and shown.backup_ms is none
    :short_margin => shown.margin_ms is some(ms) and ms < required_ms
    :upstream_too_quick => shown.relay_ms is some(relay_ms)
      and shown.upstream is some(first)
      and first.trip_ms < relay_ms + required_ms
  }
}

pub spec fn is_finding(shown: Comparison, study: Study, settings: Settings) -> Bool {
  has_true_times(shown, study, settings)
    and has_true_verdict(shown, study.margin_ms)
    and shown.verdict is not :ok
}

pub spec fn mentions(report: [Comparison], relay: Name, amps: Int) -> Bool {
  any shown in report { shown.relay == relay and shown.fault_amps == amps }
}

// All that the report shows is true, and it leaves out no relay or fault current.
pub spec fn is_full_report(report: [Comparison], study: Study, settings: Settings) -> Bool {
  (every shown in report {
    has_true_times(shown, study, settings) and has_true_verdict(shown, study.margin_ms)
  })
    and (every name, relay in study.relays {
      every amps in relay.fault_amps { mentions(report, name, amps) }
    })
}
