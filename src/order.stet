// Looks for an order of installing settings, one relay at a time, that passes the margin check
// after every step.
import ./margins { clears_first, keeps_margins }
import ./setting { Setting }
import ./study { Name, Settings, Study }

// What a relay has installed once those in `done` have been given their target settings.
pub spec fn setting_after(start: Settings, target: Settings, done: [Name], name: Name) -> Setting? {
  if done.has(name) { target.get(name) } else { start.get(name) }
}

// This is `keeps_margins`, for the settings partway through an installation.
spec fn is_safe_after(study: Study, start: Settings, target: Settings, done: [Name]) -> Bool {
  every name, relay in study.relays {
    clears_first(
      relay,
      study.margin_ms,
      setting_after(start, target, done, name),
      if relay.backup is some(backup) { setting_after(start, target, done, backup) } else { none },
    )
  }
}

// The check passes after each step, and every relay that isn't at its target has a step. The start
// itself needn't pass, since it's whatever was found in the field.
pub spec fn is_safe_order(study: Study, start: Settings, target: Settings, order: [Name]) -> Bool {
  (every count in 1..=order.size { is_safe_after(study, start, target, order[..count]) })
    and (every name, setting in target { order.has(name) or start.get(name) == setting })
}

// Each step is for a relay that isn't at its target, and no relay has two.
pub spec fn has_no_needless_step(start: Settings, target: Settings, order: [Name]) -> Bool {
  every at, name in order {
    target.has(name) and start.get(name) != target.get(name) and not order[..at].has(name)
  }
}

// None of these relays can be installed next.
pub data Stuck { waiting: List<Name> }

// A safe step never has to be taken back, so this takes any that it finds (`dead_end_is_final`).
pub fn find_order(study: Study, start: Settings, target: Settings) -> List<Name> {
  require every name, _ in target { start.has(name) }
  claim if succeeds { is_safe_order(study, start, target, result) }
  claim if succeeds { has_no_needless_step(start, target, result) }

  // It gives up only if there's no safe order at all.
  claim if fails and keeps_margins(study, target) {
    every other: List<Name> { not is_safe_order(study, start, target, other) }
  }

  var installed = start, order = List<Name>()
  var waiting = target.keys().filter(name => start[name] != target[name])
  while not waiting.is_empty() {
    invariant every name: Name {
      installed.get(name) == setting_after(start, target, order, name)
    }

    invariant every name in waiting {
      target.has(name) and start.get(name) != target.get(name) and not order.has(name)
    }

    invariant every name in waiting { waiting.count(each => each == name) == 1 }
    invariant every name, setting in target {
      order.has(name) or waiting.has(name) or start.get(name) == setting
    }

    invariant every count in 1..=order.size { is_safe_after(study, start, target, order[..count]) }
    invariant has_no_needless_step(start, target, order)

    at = install_one(study, edit installed, target, waiting) else {
      prove every name in waiting { not is_safe_after(study, start, target, order + [name]) }
      prove order.is_empty() or is_safe_after(study, start, target, order[..order.size])
      prove order.is_empty() or is_safe_after(study, start, target, order)
      prove every other: List<Name> {
        if keeps_margins(study, target) { not is_safe_order(study, start, target, other) }
      } by {
        if keeps_margins(study, target) {
          dead_end_is_final(study, start, target, order, waiting, other)
        }
      }

      fail Stuck { waiting }
    }

    order.push(waiting.remove(at))
  }

  order
}

// Installs the first waiting relay after which the check passes, and returns its position.
fn install_one(study: Study, edit installed: Settings, target: Settings, waiting: [Name]) -> Size? {
  require every name in waiting { target.has(name) and installed.has(name) }
  claim if result is some(at) {
    at < waiting.size and keeps_margins(study, installed) and every name: Name {
      installed.get(name) == setting_after(old installed, target, [waiting[at]], name)
    }
  }

  claim if result is none {
    every name in waiting { not is_safe_after(study, old installed, target, [name]) }
  }

  for at, name in waiting {
    invariant installed == old installed
    invariant every i in 0..at {
      not is_safe_after(study, old installed, target, [waiting[i]])
    }

    previous = replace(edit installed[name], target[name])
    if margins.passes_around(study, installed, name) and margins.passes(study, installed) {
      return at
    }

    installed[name] = previous
  }

  none
}

// If no waiting relay can follow `done`, then no other order is safe either. Take the first waiting
// relay that the other order installs. A comparison involves only two relays, so if we installed
// that one next, each comparison would be as it is after `done`, in the target, or at that step of
// the other order. One of them fails, and it's in neither of the first two.
proof fn dead_end_is_final(
  study: Study,
  start: Settings,
  target: Settings,
  done: [Name],
  waiting: [Name],
  other: [Name],
) {
  require keeps_margins(study, target)
  require done.is_empty() or is_safe_after(study, start, target, done)
  require not waiting.is_empty()
  require every name in waiting {
    target.has(name) and start.get(name) != target.get(name) and not done.has(name)
  }

  require every name, setting in target {
    done.has(name) or waiting.has(name) or start.get(name) == setting
  }

  require every name in waiting { not is_safe_after(study, start, target, done + [name]) }
  claim not is_safe_order(study, start, target, other)

  if other.find_where(name => waiting.has(name)) is some(at) {
    prove not is_safe_after(study, start, target, done + [other[at]])
    prove every name in waiting { other[..at + 1].has(name) == (name == other[at]) }
    prove not is_safe_after(study, start, target, other[..at + 1])
  } else {
    prove not other.has(waiting[0])
  }
}
