// Looks for an order of installing settings, one relay at a time, that passes the margin check
// after every step.
import ./margin_report { Comparison, is_finding }
import ./margins { clears_first, keeps_margins, keeps_upstream_margins, stays_ahead }
import ./rehearsal { Rehearsal, after_step }
import ./setting { Setting }
import ./shortcuts { Shortcuts }
import ./study { Name, Settings, Study }
import ./upstream { is_beyond_backup }

// What a relay has installed once those in `done` have been given their target settings.
pub spec fn setting_after(start: Settings, target: Settings, done: [Name], name: Name) -> Setting? {
  if done.has(name) { target.get(name) } else { start.get(name) }
}

// This is `keeps_margins`, for the settings partway through an installation.
pub spec fn is_safe_after(study: Study, start: Settings, target: Settings, done: [Name]) -> Bool {
  opaque
  is_backed_up_after(study, start, target, done) and is_ahead_after(study, start, target, done)
}

spec fn is_ahead_after(study: Study, start: Settings, target: Settings, done: [Name]) -> Bool {
  every name, relay in study.relays {
    every other: Name {
      if is_beyond_backup(study, name, other) {
        stays_ahead(
          relay,
          study.margin_ms,
          setting_after(start, target, done, name),
          setting_after(start, target, done, other),
        )
      }
    }
  }
}

pub spec fn is_backed_up_after(
  study: Study,
  start: Settings,
  target: Settings,
  done: [Name],
) -> Bool {
  every name, relay in study.relays {
    clears_first(
      relay,
      study.margin_ms,
      setting_after(start, target, done, name),
      if relay.backup is some(backup) { setting_after(start, target, done, backup) } else { none },
    )
  }
}

// The check passes after each step, and every relay that isn't at its target has a step. The start
// itself needn't pass, since it's whatever was found in the field.
pub spec fn is_safe_order(study: Study, start: Settings, target: Settings, order: [Name]) -> Bool {
  (every count in 1..=order.size { is_safe_after(study, start, target, order[..count]) })
    and reaches_target(start, target, order)
}

pub spec fn reaches_target(start: Settings, target: Settings, order: [Name]) -> Bool {
  every name, setting in target { order.has(name) or start.get(name) == setting }
}

// Each step is for a relay that isn't at its target, and no relay has two.
pub spec fn has_no_needless_step(start: Settings, target: Settings, order: [Name]) -> Bool {
  every at, name in order {
    target.has(name) and start.get(name) != target.get(name) and not order[..at].has(name)
  }
}

// The relays that can't be installed next, each with a comparison that would fail if it were.
pub type Blocked = Map<Name, Comparison>
pub data Stuck { blocked: Blocked }

// A safe step never has to be taken back, so this takes any that it finds (`dead_end_is_final`).
pub fn find_order(study: Study, start: Settings, target: Settings) -> List<Name> {
  require every name, _ in target { start.has(name) }
  claim if succeeds { is_safe_order(study, start, target, result) }
  claim if succeeds { has_no_needless_step(start, target, result) }

  // It gives up only if there's no safe order at all.
  claim if fails and keeps_margins(study, target) {
    every other: List<Name> { not is_safe_order(study, start, target, other) }
  }

  var rehearsal = Rehearsal(study, start), shortcuts = Shortcuts(study), order = List<Name>()
  var waiting = target.keys().filter(name => start[name] != target[name])
  while not waiting.is_empty() {
    invariant every name: Name {
      rehearsal.installed.get(name) == setting_after(start, target, order, name)
    }

    invariant every name in waiting {
      target.has(name) and start.get(name) != target.get(name) and not order.has(name)
    }

    invariant every name in waiting { waiting.count(each => each == name) == 1 }

    // The order so far is safe.
    invariant every count in 1..=order.size { is_safe_after(study, start, target, order[..count]) }

    // Every relay that still needs a step is waiting.
    invariant every name, setting in target {
      order.has(name) or waiting.has(name) or start.get(name) == setting
    }

    spec before = rehearsal.installed
    at = install_one(edit rehearsal, edit shortcuts, target, waiting) else {
      prove every name in waiting { not is_safe_after(study, start, target, order + [name]) } by {
        same_step(study, before, target, [name], start, order + [name])
      }

      prove every other: List<Name> {
        if keeps_margins(study, target) { not is_safe_order(study, start, target, other) }
      } by {
        if keeps_margins(study, target) {
          dead_end_is_final(study, start, target, order, waiting, other)
        }
      }

      fail Stuck { blocked: why_blocked(edit rehearsal, target, waiting) }
    }

    order.push(waiting.remove(at))
    proof same_check(study, rehearsal.installed, start, target, order)
  }

  order
}

// Installs the first waiting relay after which the check passes, and returns its position.
fn install_one(
  edit rehearsal: Rehearsal,
  edit shortcuts: Shortcuts,
  target: Settings,
  waiting: [Name],
) -> Size? {
  require every name in waiting { target.has(name) and rehearsal.installed.has(name) }

  spec study = (old rehearsal).check.study
  spec before = (old rehearsal).installed
  claim identical(rehearsal.check.study, study)
  claim if result is some(at) {
    at < waiting.size and keeps_margins(study, rehearsal.installed) and every name: Name {
      rehearsal.installed.get(name) == setting_after(before, target, [waiting[at]], name)
    }
  }

  claim if result is none {
    rehearsal.installed == before
      and every name in waiting { not is_safe_after(study, before, target, [name]) }
  }

  for at, name in waiting {
    invariant identical(rehearsal.check.study, study) and rehearsal.installed == before

    setting = target[name]
    proof same_check(study, after_step(rehearsal.installed, name, setting), before, target, [name])
    if shortcuts.rule_out(rehearsal, name, setting) { continue }
    if rehearsal.try_step(name, setting) { return at }
    shortcuts.note_failure(name, waiting)
  }

  none
}

// The comparison fails once this relay is given its target setting.
spec fn blocks(
  study: Study,
  installed: Settings,
  target: Settings,
  name: Name,
  shown: Comparison,
) -> Bool {
  any tried: Settings {
    is_finding(shown, study, tried) and every other: Name {
      tried.get(other) == setting_after(installed, target, [name], other)
    }
  }
}

fn why_blocked(edit rehearsal: Rehearsal, target: Settings, waiting: [Name]) -> Blocked {
  require every name in waiting { target.has(name) and rehearsal.installed.has(name) }

  spec study = (old rehearsal).check.study
  spec installed = (old rehearsal).installed
  claim every name: Name {
    result.has(name) == (waiting.has(name) and not is_safe_after(study, installed, target, [name]))
  }

  claim every name, shown in result { blocks(study, installed, target, name, shown) }

  var blocked = Blocked()
  for name in waiting {
    invariant identical(rehearsal.check.study, study) and rehearsal.installed == installed

    proof same_check(
      study,
      after_step(rehearsal.installed, name, target[name]),
      installed,
      target,
      [name],
    )
    if rehearsal.finding_after(name, target[name]) is some(finding) { blocked[name] = finding }
  }

  blocked
}

// The check depends only on what each relay has installed, however that came about.
pub proof fn same_check(
  study: Study,
  settings: Settings,
  start: Settings,
  target: Settings,
  done: [Name],
) {
  require every name: Name {
    settings.get(name) == setting_after(start, target, done, name)
  }

  claim keeps_margins(study, settings) == is_safe_after(study, start, target, done)
}

proof fn same_step(
  study: Study,
  a: Settings,
  target: Settings,
  a_done: [Name],
  b: Settings,
  b_done: [Name],
) {
  require every name: Name {
    setting_after(a, target, a_done, name) == setting_after(b, target, b_done, name)
  }

  claim is_safe_after(study, a, target, a_done) == is_safe_after(study, b, target, b_done)
}

pub proof fn same_order(study: Study, a: Settings, b: Settings, target: Settings, order: [Name]) {
  claim if a == b {
    is_safe_order(study, a, target, order) == is_safe_order(study, b, target, order)
  }

  if a == b {
    prove every count in 1..=order.size {
      is_safe_after(study, a, target, order[..count])
        == is_safe_after(study, b, target, order[..count])
    } by {
      same_step(study, a, target, order[..count], b, order[..count])
    }
  }
}

// An order's last step installs the target, so none is safe if that fails the check.
pub proof fn ends_safely(study: Study, start: Settings, target: Settings, order: [Name]) {
  require start != target and every name, _ in start { target.has(name) }
  claim if is_safe_order(study, start, target, order) { keeps_margins(study, target) }

  if is_safe_order(study, start, target, order) {
    prove order.size > 0
    same_check(study, target, start, target, order[..order.size])
  }
}

// If no waiting relay can follow `done`, then no other order is safe either. Take the first waiting
// relay that the other order installs. A comparison involves only two relays, so if we installed
// that one next, each comparison would be as it is after `done`, in the target, or at that step of
// the other order. One of them fails, and it's in neither of the first two.
proof fn dead_end_is_final(
  study: Study,
  start: Settings,
  target: Settings,
  done: [Name],
  waiting: [Name],
  other: [Name],
) {
  require keeps_margins(study, target)
  require done.is_empty() or is_safe_after(study, start, target, done)
  require not waiting.is_empty()
  require every name in waiting {
    target.has(name) and start.get(name) != target.get(name) and not done.has(name)
  }

  require every name, setting in target {
    done.has(name) or waiting.has(name) or start.get(name) == setting
  }

  require every name in waiting { not is_safe_after(study, start, target, done + [name]) }
  claim not is_safe_order(study, start, target, other)

  if other.find_where(name => waiting.has(name)) is some(at) {
    prove not is_safe_after(study, start, target, done + [other[at]])
    prove every name in waiting { other[..at + 1].has(name) == (name == other[at]) }
    prove every name: Name {
      every further: Name {
        if is_beyond_backup(study, name, further) { target.has(further) }
      }
    } by {
      upstream.is_some_backup(study, name, further)
    }

    spec ours = done + [other[at]]
    spec theirs = other[..at + 1]
    prove is_backed_up_after(study, start, target, ours)
      or not is_safe_after(study, start, target, theirs)
    prove every name, _ in target {
      if waiting.has(name) or done.is_empty() {
        setting_after(start, target, ours, name) == setting_after(start, target, theirs, name)
      }
    }

    prove every name, _ in target {
      if not waiting.has(name) or name == other[at] {
        setting_after(start, target, ours, name) == target.get(name)
      }
    }

    prove every name, _ in target {
      if name != other[at] {
        setting_after(start, target, ours, name) == setting_after(start, target, done, name)
      }
    }

    prove every name, _ in study.relays { target.has(name) }
    prove keeps_upstream_margins(study, target)
    prove done.is_empty() or is_ahead_after(study, start, target, done)
    prove if is_ahead_after(study, start, target, theirs) {
      is_ahead_after(study, start, target, ours)
    }

    prove not is_safe_after(study, start, target, other[..at + 1])
  } else {
    prove not other.has(waiting[0])
  }
}
