// Follows a list of steps, from settings that needn't be those that they were found for.
import ./margins { keeps_margins }
import ./rehearsal { Rehearsal, after_step }
import ./setting { Setting }
import ./study { Name, Settings, Study }

// A step is `temporary` if its `to` isn't the relay's planned setting.
pub data Step { relay: Name, from: Setting, to: Setting, temporary: Bool }

// What a relay has installed once these steps have been taken.
pub spec fn left_by(found: Settings, steps: [Step], name: Name) -> Setting? {
  last = steps.last() else return found.get(name)
  if last.relay == name { last.to } else { left_by(found, steps[..steps.size - 1], name) }
}

pub spec fn are_left_by(found: Settings, steps: [Step], settings: Settings) -> Bool {
  every name: Name { settings.get(name) == left_by(found, steps, name) }
}

pub spec fn passes_after(study: Study, found: Settings, steps: [Step]) -> Bool {
  opaque
  every settings: Settings {
    if are_left_by(found, steps, settings) { keeps_margins(study, settings) }
  }
}

// The whole check passes after each step. What's found before the first needn't pass.
pub spec fn all_pass(study: Study, found: Settings, steps: [Step]) -> Bool {
  every count in 1..=steps.size { passes_after(study, found, steps[..count]) }
}

// The first step after which the check fails, and what's installed once it's taken.
pub data Breach { relay: Name, installed: Settings }

pub fn first_breach(study: Study, found: Settings, steps: [Step]) -> Breach? {
  require every step in steps { found.has(step.relay) }
  claim (result is none) == all_pass(study, found, steps)
  claim if result is some(breach) {
    not keeps_margins(study, breach.installed) and any at, step in steps {
      step.relay == breach.relay
        and all_pass(study, found, steps[..at])
        and are_left_by(found, steps[..at + 1], breach.installed)
    }
  }

  var rehearsal = Rehearsal(study, found)
  for at, step in steps {
    invariant identical(rehearsal.check.study, study)
    invariant are_left_by(found, steps[..at], rehearsal.installed)
    invariant all_pass(study, found, steps[..at])

    if not rehearsal.try_step(step.relay, step.to) {
      installed = after_step(rehearsal.installed, step.relay, step.to)
      prove are_left_by(found, steps[..at + 1], installed)
      prove not passes_after(study, found, steps[..at + 1])
      return Breach { relay: step.relay, installed }
    }
  }

  none
}

// Whether steps pass doesn't depend on the order in which the relays are listed.
pub proof fn same_start(study: Study, a: Settings, b: Settings, steps: [Step]) {
  require every name: Name { a.get(name) == b.get(name) }
  claim all_pass(study, a, steps) == all_pass(study, b, steps)

  prove every count in 1..=steps.size {
    passes_after(study, a, steps[..count]) == passes_after(study, b, steps[..count])
  } by {
    prove every name: Name {
      left_by(a, steps[..count], name) == left_by(b, steps[..count], name)
    }
  }
}
