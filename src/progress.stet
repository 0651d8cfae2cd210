// How far an accepted plan has got. In this file, `readings` leaves out the relays that are unread.
import ./plan { Plan }
import ./steps { Breach, Step, all_pass, first_breach }
import ./study { Settings, overlaid }

// Returns the positions of the steps that aren't done, in order.
pub fn positions_left(plan: Plan, readings: Settings) -> List<Int> {
  steps = plan.steps()
  List.filled_by(steps.size, at => at).filter(at => readings.get(steps[at].relay) != steps[at].to)
}

pub fn remaining_steps(plan: Plan, readings: Settings) -> List<Step> {
  claim result.size == positions_left(plan, readings).size
  claim every i, at in positions_left(plan, readings) { plan.steps().get(at) == result.get(i) }

  steps = plan.steps()
  positions_left(plan, readings).map(at => copy steps[at])
}

// Takes the remaining steps from the readings, with any unread relay as the plan found it.
pub fn breach_of(plan: Plan, readings: Settings) -> Breach? {
  claim (result is none)
    == all_pass(plan.target.study, overlaid(plan.start, readings), remaining_steps(plan, readings))

  first_breach(plan.target.study, overlaid(plan.start, readings), remaining_steps(plan, readings))
}
