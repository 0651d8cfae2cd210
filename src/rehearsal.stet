// Tries out an installation, one step at a time. Making every comparison again after each step
// would take seconds on a long chain, so this makes just those that could fail.
import ./margin_report { Comparison, is_finding }
import ./margins {
  Check, is_backed_up, is_protected, keeps_backup_margins, keeps_margins, stays_ahead,
  stays_ahead_of_all,
}
import ./setting { Setting }
import ./study { Name, Relay, Settings, Study }
import ./upstream { is_beyond_backup }

// `failing` are the relays that have a finding. A step has to mend them all, so there are none once
// one has been taken.
pub type Rehearsal {
  pub readonly check: Check,
  pub readonly installed: Settings,
  failing: List<Name>,
}
  claim every name, relay in @check.study.relays {
    @failing.has(name) or is_protected(@check.study, @installed, name, relay)
  }

// The start needn't pass the check.
pub fn Rehearsal.new(study: Study, start: Settings) -> Rehearsal {
  from study
  claim identical(result.check.study, study) and identical(result.installed, start)

  check = Check(study)
  failing = check.unprotected_relays(start)
  Rehearsal { check, installed: start, failing }
}

// Returns what would be installed after this step.
pub fn after_step(installed: Settings, relay: Name, setting: Setting) -> Settings {
  claim every name: Name {
    result.get(name)
      == if name == relay and installed.has(relay) { setting } else { installed.get(name) }
  }

  var after = installed
  if edit after.get(relay) is some(own) { own = setting }
  after
}

// Takes the step if the whole check passes after it, and returns whether it did.
pub fn Rehearsal.try_step(edit self, relay: Name, setting: Setting) -> Bool {
  require @installed.has(relay)
  claim identical(@check, old @check)
  claim result == keeps_margins(@check.study, after_step(old @installed, relay, setting))
  claim @installed
    == if result { after_step(old @installed, relay, setting) } else { old @installed }

  previous = replace(edit @installed[relay], setting)
  if find_unprotected(@check, @installed, relay, @failing) is not none {
    @installed[relay] = previous
    return false
  }

  @failing.clear()
  true
}

// Returns a comparison that would fail after this step, if any would. It doesn't take the step.
pub fn Rehearsal.finding_after(edit self, relay: Name, setting: Setting) -> Comparison? {
  require @installed.has(relay)
  claim identical(@check, old @check) and @installed == old @installed
  claim (result is none) == keeps_margins(@check.study, after_step(old @installed, relay, setting))
  claim if result is some(shown) {
    is_finding(shown, @check.study, after_step(old @installed, relay, setting))
  }

  previous = replace(edit @installed[relay], setting)
  finding = match find_unprotected(@check, @installed, relay, @failing) {
    some(name) => margin_report.main_finding(@check.study, @installed, name)
    none => none
  }

  @installed[relay] = previous
  finding
}

// Returns a relay that has a finding, if any has, now that one has changed. It isn't a method,
// since a Rehearsal's claim doesn't hold while a step is being tried.
fn find_unprotected(check: Check, settings: Settings, changed: Name, failing: [Name]) -> Name? {
  // Any comparison that fails is with the changed relay, or is one of a failing relay's own.
  proved require every name, relay in check.study.relays {
    name == changed
      or failing.has(name)
      or is_protected_apart_from(check.study, settings, name, relay, changed)
  }

  claim (result is none) == keeps_margins(check.study, settings)
  claim if result is some(name) {
    check.study.relays.get(name) is some(relay)
      and not is_protected(check.study, settings, name, relay)
  }

  for name, relay in check.study.relays {
    may_fail = name == changed or relay.backup == changed or failing.has(name)
    if may_fail and not check.backup_passes(settings, name) { return name }
  }

  prove keeps_backup_margins(check.study, settings)
  if not check.is_ahead_of_all(settings, changed) { return changed }
  for name, _ in check.study.relays {
    if check.is_overtaken(name, settings.get(name), changed, settings.get(changed)) { return name }
  }

  prove every name, _ in check.study.relays {
    failing.has(name) or stays_ahead_of_all(check.study, settings, name)
  }

  failing.first_where(name => not check.is_ahead_of_all(settings, name))
}

// This is `is_protected`, but it leaves out any comparison with `changed`.
spec fn is_protected_apart_from(
  study: Study,
  settings: Settings,
  name: Name,
  relay: Relay,
  changed: Name,
) -> Bool {
  (relay.backup == changed or is_backed_up(study, settings, name, relay)) and every other: Name {
    if other != changed and is_beyond_backup(study, name, other) {
      stays_ahead(relay, study.margin_ms, settings.get(name), settings.get(other))
    }
  }
}
