// The margin check, which compares each relay with its backup at each of its fault currents.
import json { Json }
import ./setting { Amps, Millis, Setting }
import ./study { FaultAmps, Name, Relay, Settings, Study }

// The rule that the whole service is about: at every listed fault current the nearest relay trips,
// and its backup trips too, but at least the margin later.
pub spec fn keeps_margins(study: Study, settings: Settings) -> Bool {
  every name, relay in study.relays {
    every amps in relay.fault_amps { clears_first(study, settings, name, relay, amps) }
  }
}

spec fn clears_first(
  study: Study,
  settings: Settings,
  name: Name,
  relay: Relay,
  amps: Amps,
) -> Bool {
  match relay.backup {
    none => trips(settings.get(name), amps)
    some(backup) => trips_ahead(settings.get(name), settings.get(backup), amps, study.margin_ms)
  }
}

pub spec fn trips(nearest: Setting?, amps: Amps) -> Bool { nearest?.trip_ms(amps) is not none }

pub spec fn trips_ahead(nearest: Setting?, backup: Setting?, amps: Amps, margin_ms: Int) -> Bool {
  nearest_ms = nearest?.trip_ms(amps) else return false
  backup_ms = backup?.trip_ms(amps) else return false
  nearest_ms + margin_ms <= backup_ms
}

pub type Verdict = ok | relay_does_not_trip | backup_does_not_trip | short_margin

// One relay and its backup at one fault current. A time is none if that relay doesn't trip.
pub data Comparison {
  relay: Name,
  backup: Name?,
  fault_amps: FaultAmps,
  relay_ms: Millis?,
  backup_ms: Millis?,
  margin_ms: Int?,
  verdict: Verdict,
}

pub Comparison is Json { writes_null = true }

fn trip_ms(settings: Settings, name: Name, amps: Amps) -> Millis? {
  settings.get(name)?.trip_ms(amps)
}

fn verdict(study: Study, settings: Settings, name: Name, relay: Relay, amps: Amps) -> Verdict {
  claim (result is :ok) == clears_first(study, settings, name, relay, amps)

  relay_ms = trip_ms(settings, name, amps) else return :relay_does_not_trip
  backup = relay.backup else return :ok
  backup_ms = trip_ms(settings, backup, amps) else return :backup_does_not_trip
  if backup_ms - relay_ms < study.margin_ms { :short_margin } else { :ok }
}

fn compare(
  study: Study,
  settings: Settings,
  name: Name,
  relay: Relay,
  amps: FaultAmps,
) -> Comparison {
  relay_ms = trip_ms(settings, name, amps)
  backup_ms = if relay.backup is some(backup) { trip_ms(settings, backup, amps) } else { none }
  Comparison {
    relay: name,
    backup: relay.backup,
    fault_amps: amps,
    relay_ms,
    backup_ms,
    margin_ms: if (relay_ms, backup_ms) is (some(first), some(second)) {
      second - first
    } else {
      none
    },
    verdict: verdict(study, settings, name, relay, amps),
  }
}

// Returns every comparison, in the study's order.
pub fn comparisons(study: Study, settings: Settings) -> List<Comparison> {
  claim result.all(each => each.verdict is :ok) == keeps_margins(study, settings)

  var found = List<Comparison>()
  for name, relay in study.relays {
    for amps in relay.fault_amps { found.push(compare(study, settings, name, relay, amps)) }
  }

  found
}

// Returns the comparisons that fail.
pub fn findings(study: Study, settings: Settings) -> List<Comparison> {
  claim result.is_empty() == keeps_margins(study, settings)

  comparisons(study, settings).filter(each => each.verdict is not :ok)
}

// Returns whether this one relay passes the check at all of its fault currents.
fn relay_passes(study: Study, settings: Settings, name: Name, relay: Relay) -> Bool {
  relay.fault_amps.all(amps => verdict(study, settings, name, relay, amps) is :ok)
}

pub fn passes(study: Study, settings: Settings) -> Bool {
  claim result == keeps_margins(study, settings)

  study.relays.all((name, relay) => relay_passes(study, settings, name, relay))
}

// Makes just the comparisons that one relay takes part in, which is a quick way to rule out a
// change to it.
pub fn passes_around(study: Study, settings: Settings, changed: Name) -> Bool {
  claim if keeps_margins(study, settings) { result }

  study.relays.all((name, relay) => {
    is_involved = name == changed or relay.backup == changed
    not is_involved or relay_passes(study, settings, name, relay)
  })
}
