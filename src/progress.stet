// How far an accepted plan has got. In this file, `readings` leaves out the relays that are unread.
import ./margin_report { Comparison }
import ./margins { keeps_margins }
import ./plan { Plan, are_steps_of, is_safe }
import ./steps { Breach, Step, all_pass, first_breach, same_start }
import ./study { Settings, overlaid }

// The relay is read at the `to` of this step or of its later one.
pub spec fn is_reached(steps: [Step], readings: Settings, at: Int) -> Bool {
  steps.get(at) is some(step) and any later in at..steps.size {
    steps[later].relay == step.relay and readings.get(step.relay) == steps[later].to
  }
}

// A relay that ends where it began reads the same before its steps as after them. So if it's read
// there, they're done only once every step before its last is reached.
pub spec fn is_done(plan: Plan, steps: [Step], readings: Settings, at: Int) -> Bool {
  relay = steps.get(at)?.relay else return false
  began = plan.start.get(relay)
  is_reached(steps, readings, at)
    and if plan.target.settings.get(relay) == began and readings.get(relay) == began {
      every own, step in steps {
        if step.relay == relay {
          every earlier in 0..own { is_reached(steps, readings, earlier) }
        }
      }
    }
}

// Every relay with a step is unread, and any other that's read is as the plan found it.
pub spec fn is_unstarted(plan: Plan, readings: Settings) -> Bool {
  every name, setting in readings {
    plan.start.get(name) == setting
      and not plan.first_leg.has(name)
      and not plan.second_leg.has(name)
  }
}

// Returns the positions of the steps that aren't done, in order.
pub fn positions_left(plan: Plan, readings: Settings) -> List<Int> {
  claim every at: Int {
    result.has(at)
      == (0 <= at < plan.steps().size and not is_done(plan, plan.steps(), readings, at))
  }

  claim every i in 1..result.size { result[i - 1] < result[i] }
  claim if is_unstarted(plan, readings) { result == range_list(0, plan.steps().size) }

  // The harm to a technician: being told that the work is over, with a relay still to be set.
  claim if result.is_empty() {
    every step in plan.steps() {
      readings.get(step.relay) is some(found) and plan.target.settings.get(step.relay) == found
    }
  }

  steps = plan.steps()
  reached = List.filled_by(steps.size, at => has_reached(steps, readings, at))
  first_gap = reached.find(false) else steps.size
  prove every at in 0..steps.size { reached[at] == is_reached(steps, readings, at) }
  var left = List<Int>()
  for at, step in steps {
    invariant every i: Int {
      left.has(i) == (0 <= i < at and not is_done(plan, steps, readings, i))
    }

    invariant every i in 1..left.size { left[i - 1] < left[i] }

    // It's where it began, and a step before its last is outstanding, so it may never have left.
    is_untouched = readings.get(step.relay) == plan.start.get(step.relay)
      and steps[first_gap..].any(later => later.relay == step.relay)
    proof done_unless_untouched(plan, steps, readings, first_gap, at)
    prove is_done(plan, steps, readings, at) == (reached[at] and not is_untouched)
    if is_untouched or not reached[at] { left.push(at) }
  }

  prove if left.is_empty() {
    every at in 0..steps.size { not left.has(at) and is_reached(steps, readings, at) }
  }

  proof all_reached_is_planned(plan, steps, readings)
  left
}

fn has_reached(steps: [Step], readings: Settings, at: Size) -> Bool {
  require at < steps.size
  claim result == is_reached(steps, readings, at)

  relay = steps[at].relay
  reading = readings.get(relay) else return false
  steps[at..].any(step => step.relay == relay and step.to == reading)
}

pub fn remaining_steps(plan: Plan, readings: Settings) -> List<Step> {
  claim result.size == positions_left(plan, readings).size
  claim every i, at in positions_left(plan, readings) { plan.steps().get(at) == result.get(i) }
  claim if is_unstarted(plan, readings) { result == plan.steps() }

  steps = plan.steps()
  positions_left(plan, readings).map(at => copy steps[at])
}

// Takes the remaining steps from the readings, with any unread relay as the plan found it.
pub fn breach_of(plan: Plan, readings: Settings) -> Breach? {
  claim (result is none)
    == all_pass(plan.target.study, overlaid(plan.start, readings), remaining_steps(plan, readings))

  // There's no alarm straight after the acceptance.
  claim if is_safe(plan) and is_unstarted(plan, readings) { result is none }

  (found, steps) = (overlaid(plan.start, readings), remaining_steps(plan, readings))
  prove if is_safe(plan) and is_unstarted(plan, readings) {
    all_pass(plan.target.study, found, steps)
  } by {
    same_start(plan.target.study, plan.start, found, steps)
  }

  first_breach(plan.target.study, found, steps)
}

// Some relay isn't as the plan found it, and the check fails with any unread relay as it was found.
pub spec fn has_slipped(plan: Plan, readings: Settings) -> Bool {
  (any name, found in plan.start { readings.get(name) is some(latest) and latest != found })
    and not keeps_margins(plan.target.study, overlaid(plan.start, readings))
}

// Returns the comparisons that fail now. There are none while every relay is as the plan found it,
// so that a repair starts without an alarm.
pub fn slips_in(plan: Plan, readings: Settings) -> List<Comparison> {
  claim result.is_empty() == not has_slipped(plan, readings)
  claim if not result.is_empty() {
    result == margin_report.findings(plan.target.study, overlaid(plan.start, readings))
  }

  latest = overlaid(plan.start, readings)
  if latest == plan.start { [] } else { margin_report.findings(plan.target.study, latest) }
}

spec fn is_first_gap(steps: [Step], readings: Settings, gap: Int) -> Bool {
  0 <= gap <= steps.size
    and not is_reached(steps, readings, gap)
    and every at in 0..gap { is_reached(steps, readings, at) }
}

// A relay that's read where it began can have reached a step only if it ends there too.
proof fn done_unless_untouched(plan: Plan, steps: [Step], readings: Settings, gap: Int, at: Int) {
  require are_steps_of(plan, steps) and is_first_gap(steps, readings, gap) and 0 <= at < steps.size

  spec relay = steps[at].relay
  spec is_untouched =
    readings.get(relay) == plan.start.get(relay) and steps[gap..].any(later => later.relay == relay)
  claim is_done(plan, steps, readings, at) == (is_reached(steps, readings, at) and not is_untouched)
  claim if is_unstarted(plan, readings) { not is_reached(steps, readings, at) }
}

// A relay's last step is to its planned setting.
proof fn all_reached_is_planned(plan: Plan, steps: [Step], readings: Settings) {
  require are_steps_of(plan, steps)
  claim if every at in 0..steps.size { is_reached(steps, readings, at) } {
    every step in steps {
      readings.get(step.relay) is some(found) and plan.target.settings.get(step.relay) == found
    }
  }

  if every at in 0..steps.size { is_reached(steps, readings, at) } {
    prove every at, step in steps {
      readings.get(step.relay) is some(found) and plan.target.settings.get(step.relay) == found
    } by {
      if plan.second_leg.find(step.relay) is some(later) {
        // Its step in the second leg is reached, and it has none after that.
        prove is_reached(steps, readings, plan.first_leg.size + later)
      }
    }
  }
}
