// A new book, with a safe order of getting there from the settings that are installed.
import server/store
import ./book { Book }
import ./margin_report
import ./margins { keeps_margins }
import ./order {
  find_order, has_no_needless_step, is_backed_up_after, is_safe_order, reaches_target, ends_safely,
  same_check, same_order, setting_after,
}
import ./refusal { Refusal }
import ./setting { Setting }
import ./steps { Step, all_pass, are_left_by, left_by, passes_after }
import ./study { Name, Settings, Study, overlaid }
import ./suggestion

// An order has two legs. `waypoint` is every relay's setting between them, or none if the first has
// no steps.
pub type Plan {
  pub readonly start: Settings,
  pub readonly target: Book,
  pub readonly first_leg: List<Name> = [],
  pub readonly waypoint: Settings? = none,
  pub readonly second_leg: List<Name>,
}
  // As with a Book, this is what every saved plan meets. A new one is safe in full (`Plan.new`).
  // These don't use `waypoint_of`, since rewording them would make earlier releases refuse the
  // data.
  // allow(slow-guard): a study has at most 200 relays, and plans are only read from the store.
  claim is_leg(@target.study, @start, @waypoint else @start, @first_leg)
  // allow(slow-guard): the same goes for this leg.
  claim is_leg(@target.study, @waypoint else @start, @target.settings, @second_leg)
  claim moves_only_planned(@start, @waypoint else @start, @target.settings)

pub Plan is store.Row { second_leg as "order" }

// Returns every relay's setting once the first leg is done, even if that has no steps.
fn Plan.between_legs(self) -> read Settings { @waypoint else @start }

// The same for claims, which mustn't share a slip with the code.
spec fn waypoint_of(plan: Plan) -> Settings { plan.waypoint else plan.start }

spec fn is_leg(study: Study, from: Settings, to: Settings, order: [Name]) -> Bool {
  (every count in 1..=order.size { is_backed_up_after(study, from, to, order[..count]) })
    and reaches_target(from, to, order)
    and has_no_needless_step(from, to, order)
    and every name, _ in to { from.has(name) }
}

// The first leg drops no relay, and sets none that the second couldn't bring to a planned setting.
spec fn moves_only_planned(start: Settings, waypoint: Settings, planned: Settings) -> Bool {
  every name, setting in start {
    waypoint.get(name) is some(between) and (between == setting or planned.has(name))
  }
}

// Every relay has been read, and each leg has some order that's safe.
pub spec fn can_reach(installed: Settings, waypoint: Settings, target: Book) -> Bool {
  (every name, _ in target.settings { installed.has(name) })
    and (any order: List<Name> { is_safe_order(target.study, installed, waypoint, order) })
    and any order: List<Name> {
      is_safe_order(target.study, waypoint, target.settings, order)
    }
}

// The whole check passes after each step, and for the planned settings.
pub spec fn is_safe(plan: Plan) -> Bool {
  opaque
  waypoint = waypoint_of(plan)
  keeps_margins(plan.target.study, plan.target.settings)
    and is_safe_order(plan.target.study, plan.start, waypoint, plan.first_leg)
    and is_safe_order(plan.target.study, waypoint, plan.target.settings, plan.second_leg)
}

pub fn Plan.new(take installed: Settings, take target: Book, via: Settings = Map()) -> Plan {
  proved require keeps_margins(target.study, target.settings)
  claim succeeds
    == (can_reach(old installed, overlaid(old installed, via), old target)
      and every name, _ in via { (old target).settings.has(name) })
  claim if succeeds { is_safe(result) }
  claim if succeeds {
    identical(result.start, old installed) and identical(result.target, old target)
  }

  claim if succeeds { waypoint_of(result) == overlaid(old installed, via) }

  // By the first claim, a suggestion that's sent back gives a plan.
  claim if fails Refusal.no_safe_order(_, some(suggested)) {
    can_reach(old installed, overlaid(old installed, suggested), old target)
      and every name, _ in suggested { (old target).settings.has(name) }
  }

  unread = target.settings.keys().filter(name => not installed.has(name))
  if not unread.is_empty() { fail Refusal.unread_relays(unread) }

  unknown = via.keys().filter(name => not target.settings.has(name))
  if not unknown.is_empty() { fail Refusal.unknown_relays(unknown) }

  plan_through(installed, overlaid(installed, via), target) catch order.Stuck(stuck) {
    suggested = if via.is_empty() { suggest(installed, target, stuck.blocked.keys()) } else { none }
    fail Refusal.no_safe_order(stuck.blocked, suggested)
  }
}

// Returns the `via` to suggest, if it gives a plan.
fn suggest(installed: Settings, target: Book, stuck: [Name]) -> Settings? {
  proved require keeps_margins(target.study, target.settings)
  proved require every name, _ in target.settings { installed.has(name) }

  via = try suggestion.via_for(target.study, installed, target.settings, stuck)
  _ = plan_through(installed, overlaid(installed, via), target) catch _ { return none }
  via
}

fn plan_through(start: Settings, waypoint: Settings, target: Book) -> Plan {
  proved require keeps_margins(target.study, target.settings)
  proved require moves_only_planned(start, waypoint, target.settings)
  proved require every name, _ in waypoint { start.has(name) }
  proved require every name, _ in target.settings { start.has(name) }
  claim succeeds == can_reach(start, waypoint, target)
  claim if succeeds { is_safe(result) }
  claim if succeeds {
    identical(result.start, start)
      and identical(result.target, target)
      and if waypoint == start {
        result.waypoint is none and result.first_leg.is_empty()
      } else {
        identical(result.waypoint, some(waypoint))
      }
  }

  if waypoint == start {
    prove is_safe_order(target.study, start, waypoint, [])
    prove every order: List<Name> {
      is_safe_order(target.study, start, target.settings, order)
        == is_safe_order(target.study, waypoint, target.settings, order)
    } by {
      same_order(target.study, start, waypoint, target.settings, order)
    }

    return Plan { start, target, second_leg: find_order(target.study, start, target.settings) }
  }

  findings = margin_report.findings(target.study, waypoint)
  if not findings.is_empty() {
    prove every order: List<Name> { not is_safe_order(target.study, start, waypoint, order) } by {
      ends_safely(target.study, start, waypoint, order)
    }

    fail Refusal.unsafe_via(findings)
  }

  first_leg = find_order(target.study, start, waypoint)
  second_leg = find_order(target.study, waypoint, target.settings)
  Plan { start, target, first_leg, waypoint, second_leg }
}

// Whether the search still gives this order. An earlier release's may fail today's check.
pub fn Plan.still_passes(self) -> Bool {
  claim if result { is_safe(self) }

  if not margins.passes(@target.study, @target.settings) { return false }
  again = plan_through(@start, @between_legs(), @target) catch _ { return false }
  proof same_order(@target.study, @start, waypoint_of(self), @target.settings, @second_leg)
  again.first_leg == @first_leg and again.second_leg == @second_leg
}

// Returns the relay of each step.
pub fn Plan.order(self) -> List<Name> { @first_leg + @second_leg }

// Returns the `to` of each temporary step, by its relay.
pub fn Plan.temporary_settings(self) -> Settings {
  claim every name: Name { result.get(name) == temporary_setting(self, name) }

  var settings = @waypoint else Settings()
  settings.retain((name, setting) => @first_leg.has(name) and @target.settings.get(name) != setting)
  settings
}

pub spec fn temporary_setting(plan: Plan, name: Name) -> Setting? {
  between = plan.waypoint?.get(name)
  if between == plan.start.get(name) or between == plan.target.settings.get(name) {
    none
  } else {
    between
  }
}

// The first leg's steps lead to the waypoint, and the second's from there to the planned settings.
pub spec fn are_steps_of(plan: Plan, steps: [Step]) -> Bool {
  waypoint = waypoint_of(plan)
  steps.size == plan.first_leg.size + plan.second_leg.size and every at, step in steps {
    if at < plan.first_leg.size {
      step.relay == plan.first_leg[at]
        and plan.start.get(step.relay) == step.from
        and waypoint.get(step.relay) == step.to
    } else {
      step.relay == plan.second_leg[at - plan.first_leg.size]
        and waypoint.get(step.relay) == step.from
        and plan.target.settings.get(step.relay) == step.to
    }
  }
}

pub fn Plan.steps(self) -> List<Step> {
  claim are_steps_of(self, result)
  claim every step in result {
    step.temporary == (@target.settings.get(step.relay) != step.to)
  }

  // A step's `from` is what the technician will find in the relay, and isn't what they'll leave.
  claim every at, step in result {
    left_by(@start, result[..at], step.relay) == step.from and step.from != step.to
  }

  // Taken as they're shown, each passes the whole check, and the last leaves the planned settings.
  claim if is_safe(self) { all_pass(@target.study, @start, result) }
  claim every name, planned in @target.settings { left_by(@start, result, name) == planned }

  waypoint = @between_legs()
  steps = @first_leg.map(relay => @step(relay, @start, waypoint))
    + @second_leg.map(relay => @step(relay, waypoint, @target.settings))
  proof follows_legs(self, steps)
  steps
}

fn Plan.step(self, relay: Name, before: Settings, after: Settings) -> Step {
  to = after[relay]
  Step { relay, from: before[relay], to, temporary: @target.settings.get(relay) != to }
}

// What's known of each leg holds of the steps, taken one after another.
proof fn follows_legs(plan: Plan, steps: [Step]) {
  require are_steps_of(plan, steps)
  claim every at, step in steps { left_by(plan.start, steps[..at], step.relay) == step.from } by {
    left_by_legs(plan, steps, at, step.relay)
  }

  claim every name, planned in plan.target.settings {
    left_by(plan.start, steps, name) == planned
  } by {
    left_by_legs(plan, steps, steps.size, name)
  }

  claim if is_safe(plan) { all_pass(plan.target.study, plan.start, steps) }

  if is_safe(plan) {
    prove every count in 1..=steps.size {
      passes_after(plan.target.study, plan.start, steps[..count])
    } by {
      step_passes(plan, steps, count)
    }
  }
}

proof fn step_passes(plan: Plan, steps: [Step], count: Int) {
  require are_steps_of(plan, steps) and is_safe(plan) and 1 <= count <= steps.size
  claim passes_after(plan.target.study, plan.start, steps[..count])

  spec study = plan.target.study
  spec waypoint = waypoint_of(plan)
  prove every settings: Settings {
    if are_left_by(plan.start, steps[..count], settings) { keeps_margins(study, settings) }
  } by {
    prove every name: Name { settings.get(name) == setting_at(plan, count, name) } by {
      left_by_legs(plan, steps, count, name)
    }

    // These are the settings partway through one of the legs, each of which is safe.
    if count <= plan.first_leg.size {
      same_check(study, settings, plan.start, waypoint, plan.first_leg[..count])
    } else {
      done = plan.second_leg[..count - plan.first_leg.size]
      same_check(study, settings, waypoint, plan.target.settings, done)
    }
  }
}

// What a relay has installed after this many of the plan's steps.
spec fn setting_at(plan: Plan, count: Int, name: Name) -> Setting? {
  waypoint = waypoint_of(plan)
  later = count - plan.first_leg.size
  if count < 0 or later > plan.second_leg.size { return none }
  if later <= 0 {
    return setting_after(plan.start, waypoint, plan.first_leg[..count], name)
  }

  setting_after(waypoint, plan.target.settings, plan.second_leg[..later], name)
}

proof fn left_by_legs(plan: Plan, steps: [Step], count: Int, name: Name) {
  require are_steps_of(plan, steps) and 0 <= count <= steps.size
  claim left_by(plan.start, steps[..count], name) == setting_at(plan, count, name)

  if count > 0 { left_by_legs(plan, steps, count - 1, name) }
}
