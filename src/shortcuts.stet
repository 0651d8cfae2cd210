// Quick ways for the search to rule out a step. It tries each waiting relay again after every step,
// which would otherwise take seconds on a long chain. They never change which order is found.
import ./margins { keeps_margins }
import ./rehearsal { Rehearsal, after_step }
import ./setting { Setting }
import ./study { Name, Study }

pub type Shortcuts {
  backs_up: Map<Name, List<Name>>,
  // For each relay whose step has failed the whole check, the others that may still hold it up.
  may_block: Map<Name, List<Name>> = Map(),
}

pub fn Shortcuts.new(study: Study) -> Shortcuts {
  var backs_up = Map<Name, List<Name>>()
  for name, relay in study.relays {
    if relay.backup is some(backup) { backs_up.get_or_insert(backup, []).push(name) }
  }

  Shortcuts { backs_up }
}

// Notes that the relay's step failed the whole check while these were waiting for theirs.
pub fn Shortcuts.note_failure(edit self, relay: Name, waiting: [Name]) {
  @may_block[relay] = waiting
}

// A step that isn't ruled out may still fail the whole check.
pub fn Shortcuts.rule_out(edit self, rehearsal: Rehearsal, relay: Name, setting: Setting) -> Bool {
  claim if result { is_unsafe(rehearsal, relay, setting) }

  if edit @may_block.get(relay) is some(others) {
    while others.last() is some(other) {
      if clashes(rehearsal, relay, setting, other) { return true }
      _ = others.pop()
    }
  }

  fails_with_backup(rehearsal, relay, setting)
    or (@backs_up.get(relay) is some(names)
      and names.any(name => fails_as_backup(rehearsal, relay, setting, name)))
}

// Whether the relay would overtake the other, or be overtaken by it.
fn clashes(rehearsal: Rehearsal, relay: Name, setting: Setting, other: Name) -> Bool {
  claim if result { is_unsafe(rehearsal, relay, setting) }

  Rehearsal { check, installed, .. } = rehearsal
  check.is_overtaken(relay, setting, other, installed.get(other))
    or check.is_overtaken(other, installed.get(other), relay, setting)
}

fn fails_with_backup(rehearsal: Rehearsal, relay: Name, setting: Setting) -> Bool {
  claim if result { is_unsafe(rehearsal, relay, setting) }

  Rehearsal { check, installed, .. } = rehearsal
  own = check.study.relays.get(relay) else return false
  not check.pair_passes(relay, setting, own.backup_setting(installed))
}

fn fails_as_backup(rehearsal: Rehearsal, relay: Name, setting: Setting, nearest: Name) -> Bool {
  claim if result { is_unsafe(rehearsal, relay, setting) }

  // The second test means that no slip in `backs_up` could rule out a safe step.
  Rehearsal { check, installed, .. } = rehearsal
  not check.pair_passes(nearest, installed.get(nearest), setting)
    and check.study.relays[nearest].backup == relay
}

spec fn is_unsafe(rehearsal: Rehearsal, relay: Name, setting: Setting) -> Bool {
  not keeps_margins(rehearsal.check.study, after_step(rehearsal.installed, relay, setting))
}
