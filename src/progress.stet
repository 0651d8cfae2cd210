// How far an accepted plan has got. In this file, `readings` leaves out the relays that are unread.
import ./plan { Plan }
import ./steps { Breach, Step, all_pass, first_breach }
import ./study { Settings, overlaid }

// The relay is read at the `to` of this step or of its later one.
pub spec fn is_reached(steps: [Step], readings: Settings, at: Int) -> Bool {
  steps.get(at) is some(step) and any later in at..steps.size {
    steps[later].relay == step.relay and readings.get(step.relay) == steps[later].to
  }
}

// A relay that ends where it began reads the same before its steps as after them. So if it's read
// there, they're done only once every step before its last is reached.
pub spec fn is_done(plan: Plan, steps: [Step], readings: Settings, at: Int) -> Bool {
  relay = steps.get(at)?.relay else return false
  began = plan.start.get(relay)
  is_reached(steps, readings, at)
    and if plan.target.settings.get(relay) == began and readings.get(relay) == began {
      every own, step in steps {
        if step.relay == relay {
          every earlier in 0..own { is_reached(steps, readings, earlier) }
        }
      }
    }
}

// Returns the positions of the steps that aren't done, in order.
pub fn positions_left(plan: Plan, readings: Settings) -> List<Int> {
  claim every at: Int {
    result.has(at)
      == (0 <= at < plan.steps().size and not is_done(plan, plan.steps(), readings, at))
  }

  claim every i in 1..result.size { result[i - 1] < result[i] }

  steps = plan.steps()
  var left = List<Int>()
  first_gap =
    List.filled_by(steps.size, at => has_reached(steps, readings, at)).find(false) else return left
  for at, step in steps {
    is_untouched = readings.get(step.relay) == plan.start.get(step.relay)
      and steps[first_gap..].any(later => later.relay == step.relay)
    if is_untouched or not has_reached(steps, readings, at) { left.push(at) }
  }

  left
}

fn has_reached(steps: [Step], readings: Settings, at: Size) -> Bool {
  require at < steps.size
  claim result == is_reached(steps, readings, at)

  relay = steps[at].relay
  reading = readings.get(relay) else return false
  steps[at..].any(step => step.relay == relay and step.to == reading)
}

pub fn remaining_steps(plan: Plan, readings: Settings) -> List<Step> {
  claim result.size == positions_left(plan, readings).size
  claim every i, at in positions_left(plan, readings) { plan.steps().get(at) == result.get(i) }

  steps = plan.steps()
  positions_left(plan, readings).map(at => copy steps[at])
}

// Takes the remaining steps from the readings, with any unread relay as the plan found it.
pub fn breach_of(plan: Plan, readings: Settings) -> Breach? {
  claim (result is none)
    == all_pass(plan.target.study, overlaid(plan.start, readings), remaining_steps(plan, readings))

  first_breach(plan.target.study, overlaid(plan.start, readings), remaining_steps(plan, readings))
}
