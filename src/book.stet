// A study together with settings that pass its margin check. Only this module can make one, so
// nothing else can be stored as a substation's intended settings.
import server/store
import ./margin_report
import ./margins { keeps_backup_margins, keeps_margins }
import ./refusal { Refusal }
import ./study { Name, Settings, Study, is_upstream }

pub type Book { pub readonly study: Study, pub readonly settings: Settings }
  // A new book keeps every margin (`Book.new`). But a saved one has to meet this claim to be read,
  // and may be from a release that didn't look beyond a relay's backup.
  claim keeps_backup_margins(@study, @settings)

pub Book is store.Row

// The settings are for just the study's relays, and keep its margins.
pub spec fn suits(study: Study, settings: Settings) -> Bool {
  keeps_margins(study, settings) and every name, _ in settings { study.relays.has(name) }
}

pub fn Book.new(take study: Study, take settings: Settings) -> Book {
  claim succeeds == suits(old study, old settings)
  claim if fails Refusal.inadequate_margins(found) {
    found == margin_report.findings(old study, old settings)
  }

  claim if succeeds {
    identical(result.study, old study) and identical(result.settings, old settings)
  }

  unknown = unknown_relays(study, settings)
  if not unknown.is_empty() { fail Refusal.unknown_relays(unknown) }

  unset = study.relays.keys().filter(name => not settings.has(name))
  if not unset.is_empty() { fail Refusal.missing_settings(unset) }

  findings = margin_report.findings(study, settings)
  if not findings.is_empty() { fail Refusal.inadequate_margins(findings) }

  Book { study, settings }
}

// Returns the book under a new study. `added` has the settings of the relays that are new in it,
// and `no_backup` has the relays that may lose their backups.
pub fn Book.with_study(self, study: Study, added: Settings, no_backup: [Name] = []) -> Book {
  spec is_fit = suits(study, @settings_under(study, added))
    and every name, _ in added { not @settings.has(name) }
  claim succeeds
    == (is_fit and every name: Name {
      if loses_backup(@study, study, name) { no_backup.has(name) }
    })

  claim if fails Refusal.backup_removed(relays) {
    is_fit and every name: Name {
      relays.has(name) == (loses_backup(@study, study, name) and not no_backup.has(name))
    }
  }

  claim if succeeds { identical(result.study, study) }
  claim if succeeds {
    every name, setting in added {
      not @settings.has(name) and result.settings.get(name) == setting
    }
  }

  claim if succeeds {
    every name, _ in result.settings { @settings.has(name) or added.has(name) }
  }

  // A setting that changed here would skip the search for a safe order of installing it.
  claim if succeeds {
    every name, setting in @settings {
      if study.relays.has(name) { result.settings.get(name) == setting }
    }
  }

  already_set = added.keys().filter(name => @settings.has(name))
  if not already_set.is_empty() { fail Refusal.already_set(already_set) }

  revised = Book(study, @settings_under(study, added))
  dropped = study.relays.keys().filter(name => {
    @study.has_backup(name) and not study.has_backup(name) and not no_backup.has(name)
  })

  if not dropped.is_empty() { fail Refusal.backup_removed(dropped) }
  revised
}

spec fn loses_backup(before: Study, after: Study, name: Name) -> Bool {
  before.relays.get(name) is some(was)
    and after.relays.get(name) is some(now)
    and was.backup is not none
    and now.backup is none
}

// Returns the settings of the relays that stay in the study, together with those that are added.
fn Book.settings_under(self, study: Study, added: Settings) -> Settings {
  claim every name: Name {
    if study.relays.has(name) and @settings.has(name) {
      result.get(name) == @settings.get(name)
    } else {
      result.get(name) == added.get(name)
    }
  }

  var settings = added
  for name, setting in @settings {
    if study.relays.has(name) { settings[name] = setting }
  }

  settings
}

// Returns the names that have a setting or are given as a backup, but aren't relays of the study.
fn unknown_relays(study: Study, settings: Settings) -> List<Name> {
  claim every name: Name {
    result.has(name)
      == (not study.relays.has(name)
        and (settings.has(name) or any _, relay in study.relays { relay.backup == name }))
  }

  backups = study.relays.filter_map((_, relay) => relay.backup)
  study.unknown_among(Set.of(settings.keys() + backups).keys())
}

// The harm that the margin is there to prevent: a backup never cuts off its whole area by tripping
// before the nearest relay, or with it. This holds of every Book, even one that an earlier release
// saved and that fails today's check.
pub proof fn backup_never_trips_first(book: Book) {
  claim every name, relay in book.study.relays {
    every amps in relay.fault_amps {
      if relay.backup is some(backup)
          and book.settings.get(backup)?.trip_ms(amps) is some(backup_ms) {
        book.settings.get(name)?.trip_ms(amps) is some(nearest_ms) and nearest_ms < backup_ms
      }
    }
  }
}

// The same harm, for every relay that the fault's current flows through. This needs the whole check
// to pass, so unlike `backup_never_trips_first`, it may not cover an earlier release's book.
pub proof fn nothing_upstream_trips_first(study: Study, settings: Settings, other: Name) {
  require suits(study, settings)
  claim every name, relay in study.relays {
    every amps in relay.fault_amps {
      if is_upstream(study, name, other) and settings.get(other)?.trip_ms(amps) is some(other_ms) {
        settings.get(name)?.trip_ms(amps) is some(nearest_ms) and nearest_ms < other_ms
      }
    }
  }
}
