// The margin check, which compares each relay with its backup at each of its fault currents.
import json { Json }
import ./setting { Amps, Millis }
import ./study { FaultAmps, Name, Relay, Settings, Study }

// The rule that the whole service is about: at every listed fault current the nearest relay trips,
// and its backup trips too, but at least the margin later.
pub spec fn keeps_margins(study: Study, settings: Settings) -> Bool {
  every name, relay in study.relays {
    every amps in relay.fault_amps { clears_first(study, settings, name, relay, amps) }
  }
}

pub spec fn clears_first(
  study: Study,
  settings: Settings,
  name: Name,
  relay: Relay,
  amps: Amps,
) -> Bool {
  nearest_ms = settings.get(name)?.trip_ms(amps) else return false
  backup = relay.backup else return true
  backup_ms = settings.get(backup)?.trip_ms(amps) else return false
  nearest_ms + study.margin_ms <= backup_ms
}

pub type Verdict = ok | relay_does_not_trip | backup_does_not_trip | short_margin

// One relay and its backup at one fault current. A time is none if that relay doesn't trip.
pub data Comparison {
  relay: Name,
  backup: Name?,
  fault_amps: FaultAmps,
  relay_ms: Millis?,
  backup_ms: Millis?,
  margin_ms: Int?,
  verdict: Verdict,
}

pub Comparison is Json { writes_null = true }

fn trip_ms(settings: Settings, name: Name, amps: Amps) -> Millis? {
  settings.get(name)?.trip_ms(amps)
}

fn verdict(study: Study, settings: Settings, name: Name, relay: Relay, amps: Amps) -> Verdict {
  claim (result is :ok) == clears_first(study, settings, name, relay, amps)

  relay_ms = trip_ms(settings, name, amps) else return :relay_does_not_trip
  backup = relay.backup else return :ok
  backup_ms = trip_ms(settings, backup, amps) else return :backup_does_not_trip
  if backup_ms - relay_ms < study.margin_ms { :short_margin } else { :ok }
}

fn compare(
  study: Study,
  settings: Settings,
  name: Name,
  relay: Relay,
  amps: FaultAmps,
) -> Comparison {
  relay_ms = trip_ms(settings, name, amps)
  backup_ms = if relay.backup is some(backup) { trip_ms(settings, backup, amps) } else { none }
  Comparison {
    relay: name,
    backup: relay.backup,
    fault_amps: amps,
    relay_ms,
    backup_ms,
    margin_ms: if (relay_ms, backup_ms) is (some(first), some(second)) {
      second - first
    } else {
      none
    },
    verdict: verdict(study, settings, name, relay, amps),
  }
}

// Returns every comparison, in the study's order.
pub fn comparisons(study: Study, settings: Settings) -> List<Comparison> {
  claim result.all(each => each.verdict is :ok) == keeps_margins(study, settings)

  var found = List<Comparison>()
  for name, relay in study.relays {
    for amps in relay.fault_amps { found.push(compare(study, settings, name, relay, amps)) }
  }

  found
}

// Returns the comparisons that fail.
pub fn findings(study: Study, settings: Settings) -> List<Comparison> {
  claim result.is_empty() == keeps_margins(study, settings)

  comparisons(study, settings).filter(each => each.verdict is not :ok)
}
