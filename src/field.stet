// What's known about the setting that's actually installed in a relay.
import json { Json }
import ./margin_report { Comparison, Times, has_true_times, mentions }
import ./setting { DelayRow, Millis, Setting }
import ./study { FaultAmps, Name, Relay, Settings, Study }
import ./upstream { is_beyond_backup }

// The latest news of one relay. `installed` is none if its setting may have changed at any time
// from `as_of` on, and nobody has read it since.
pub data FieldRecord {
  installed: Setting?,
  as_of: Moment,
  // The cutoff from earlier news, if that's after `as_of` because the clock was set back.
  held_cutoff: Moment? = none,
}

// The earliest `read_at` that the relay accepts.
pub fn FieldRecord.cutoff(self) -> Moment { @held_cutoff else @as_of }

pub fn record_after(earlier: FieldRecord?, take installed: Setting?, as_of: Moment) -> FieldRecord {
  cutoff = earlier?.cutoff() else as_of
  FieldRecord { installed, as_of, held_cutoff: if cutoff > as_of { cutoff } else { none } }
}

pub type FieldStatus = as_intended | temporary | differs | unread
pub FieldStatus is Json

pub fn status(intended: Setting, temporary: Setting?, installed: Setting?) -> FieldStatus {
  claim (result is :as_intended) == (installed == intended)
  claim (result is :temporary)
    == (installed is some(found) and temporary == found and intended != found)
  claim (result is :unread) == (installed is none)

  setting = installed else return :unread
  if setting == intended { return :as_intended }
  if temporary == setting { :temporary } else { :differs }
}

// `suspected` are the further findings if the unread relays haven't been touched.
pub data Failures { findings: List<Comparison>, suspected: List<Comparison> }

// `latest` is `installed`, together with the last readings of relays that an order made unread.
pub fn failures(study: Study, installed: Settings, latest: Settings) -> Failures {
  claim result.findings == known_findings(study, installed)
  claim every shown: Comparison {
    result.suspected.has(shown)
      == (known_findings(study, latest).has(shown)
        and not mentions(result.findings, shown.relay, shown.fault_amps))
  }

  findings = known_findings(study, installed)
  if latest == installed {
    proof same_failures(study, latest, study, installed)
    return Failures { findings, suspected: [] }
  }

  known = Set.of(findings.map(each => (copy each.relay, each.fault_amps)))
  suspected =
    known_findings(study, latest).filter(each => not known.has((each.relay, each.fault_amps)))
  Failures { findings, suspected }
}

// Returns the comparisons that fail whatever the unread relays are set to. An unread relay has no
// time in one, but is never reported as one that doesn't trip.
pub fn known_findings(study: Study, installed: Settings) -> List<Comparison> {
  claim every name, relay in study.relays {
    every amps in relay.fault_amps {
      mentions(result, name, amps) == not may_pass(study, installed, name, relay, amps)
    }
  }

  claim every shown in result {
    has_true_times(shown, study, installed) and match shown.verdict {
      :ok => false
      :relay_does_not_trip => installed.has(shown.relay) and shown.relay_ms is none
      :backup_does_not_trip =>
        shown.backup is some(backup) and installed.has(backup) and shown.backup_ms is none
      :short_margin => shown.backup is not none
      :upstream_too_quick => shown.upstream is not none
    }
  }

  // If any settings would pass, these two would.
  prove every name, relay in study.relays {
    every amps in relay.fault_amps {
      may_pass(study, installed, name, relay, amps) == would_pass(
        study,
        installed,
        name,
        relay,
        amps,
        tripping_after(0),
        tripping_after(Int.max_value()),
      )
    }
  }

  margin_report.comparisons(study, installed)
    .map(each => Comparison {
      ..each,
      verdict: best_times(each, installed).verdict(study.margin_ms),
    })
    .filter(each => each.verdict is not :ok)
}

// Gives an unread relay the benefit of the doubt: it trips at once if it's the nearest, as late as
// can be if it's the backup, and not at all if it's further upstream.
fn best_times(shown: Comparison, installed: Settings) -> Times {
  is_backup_unread = shown.backup is some(backup) and not installed.has(backup)
  Times {
    relay_ms: if installed.has(shown.relay) { shown.relay_ms } else { 0 },
    has_backup: shown.backup is not none,
    backup_ms: if is_backup_unread { Int.max_value() } else { shown.backup_ms },
    upstream_ms: shown.upstream?.trip_ms,
  }
}

// The relay and its backup could have settings that agree with their readings, if they have any,
// and that pass at this current, ahead of any relay further upstream that's been read.
spec fn may_pass(
  study: Study,
  installed: Settings,
  name: Name,
  relay: Relay,
  amps: FaultAmps,
) -> Bool {
  any nearest: Setting {
    any backup: Setting {
      would_pass(study, installed, name, relay, amps, nearest, backup)
    }
  }
}

spec fn would_pass(
  study: Study,
  installed: Settings,
  name: Name,
  relay: Relay,
  amps: FaultAmps,
  nearest: Setting,
  backup: Setting,
) -> Bool {
  (installed.get(name) else nearest).trip_ms(amps) is some(nearest_ms)
    and match relay.backup {
      some(next) => (installed.get(next) else backup).trip_ms(amps) is some(backup_ms)
        and nearest_ms + study.margin_ms <= backup_ms
      none => true
    }
    and every other: Name {
      if is_beyond_backup(study, name, other)
          and installed.get(other)?.trip_ms(amps) is some(other_ms) {
        nearest_ms + study.margin_ms <= other_ms
      }
    }
}

// What fails doesn't depend on the order in which the relays are listed.
pub proof fn same_failures(a_study: Study, a: Settings, b_study: Study, b: Settings) {
  require a_study == b_study
  require every name: Name { a.get(name) == b.get(name) }
  claim if known_findings(a_study, a) returns ours and known_findings(b_study, b) returns theirs {
    every shown in ours { mentions(theirs, shown.relay, shown.fault_amps) }
  }

  prove every name: Name {
    every other: Name {
      is_beyond_backup(a_study, name, other) == is_beyond_backup(b_study, name, other)
    }
  } by {
    upstream.same_paths(a_study, b_study, name, other)
  }

  prove every name, relay in a_study.relays {
    every amps in relay.fault_amps {
      may_pass(a_study, a, name, relay, amps) == may_pass(b_study, b, name, relay, amps)
    }
  }

  if known_findings(a_study, a) returns ours {
    prove every shown in ours { mentions(ours, shown.relay, shown.fault_amps) }
    prove every shown in ours {
      b_study.relays.get(shown.relay) is some(relay)
        and relay.fault_amps.has(shown.fault_amps)
        and not may_pass(b_study, b, shown.relay, relay, shown.fault_amps)
    }
  }
}

spec fn tripping_after(delay_ms: Millis) -> Setting {
  Setting { pickup_amps: 0, delays: [DelayRow { from_amps: 0, delay_ms }] }
}
