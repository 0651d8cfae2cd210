// A new book, with a safe order of getting there from the settings that are installed.
import server/store
import ./book { Book }
import ./margins { keeps_margins }
import ./order {
  find_order, has_no_needless_step, is_backed_up_after, is_safe_order, reaches_target,
}
import ./refusal { Refusal }
import ./setting { Setting }
import ./steps { Step, all_pass, left_by }
import ./study { Name, Settings, Study, overlaid }
import ./suggestion

// An order has two legs. `waypoint` is every relay's setting between them, or none if the first has
// no steps.
pub type Plan {
  pub readonly start: Settings,
  pub readonly target: Book,
  pub readonly first_leg: List<Name> = [],
  pub readonly waypoint: Settings? = none,
  pub readonly second_leg: List<Name>,
}
  // As with a Book, this is what every saved plan meets. A new one is safe in full (`Plan.new`).
  // allow(slow-guard): a study has at most 200 relays, and plans are only read from the store.
  claim is_leg(@target.study, @start, @waypoint else @start, @first_leg)
  // allow(slow-guard): the same goes for this leg.
  claim is_leg(@target.study, @waypoint else @start, @target.settings, @second_leg)

pub Plan is store.Row { second_leg as "order" }

spec fn is_leg(study: Study, from: Settings, to: Settings, order: [Name]) -> Bool {
  (every count in 1..=order.size { is_backed_up_after(study, from, to, order[..count]) })
    and reaches_target(from, to, order)
    and has_no_needless_step(from, to, order)
    and every name, _ in to { from.has(name) }
}

// Every relay has been read, and each leg has some order that's safe.
pub spec fn can_reach(installed: Settings, waypoint: Settings, target: Book) -> Bool {
  (every name, _ in target.settings { installed.has(name) })
    and (any order: List<Name> { is_safe_order(target.study, installed, waypoint, order) })
    and any order: List<Name> {
      is_safe_order(target.study, waypoint, target.settings, order)
    }
}

// The whole check passes after each step, and for the planned settings.
pub spec fn is_safe(plan: Plan) -> Bool {
  opaque
  waypoint = plan.waypoint else plan.start
  keeps_margins(plan.target.study, plan.target.settings)
    and is_safe_order(plan.target.study, plan.start, waypoint, plan.first_leg)
    and is_safe_order(plan.target.study, waypoint, plan.target.settings, plan.second_leg)
}

pub fn Plan.new(take installed: Settings, take target: Book, via: Settings = Map()) -> Plan {
  proved require keeps_margins(target.study, target.settings)
  claim succeeds
    == (can_reach(old installed, overlaid(old installed, via), old target)
      and every name, _ in via { (old target).settings.has(name) })
  claim if succeeds { is_safe(result) }
  claim if succeeds {
    identical(result.start, old installed) and identical(result.target, old target)
  }

  claim if succeeds {
    (result.waypoint else result.start) == overlaid(old installed, via)
  }

  // By the first claim, a suggestion that's sent back gives a plan.
  claim if fails Refusal.no_safe_order(_, some(suggested)) {
    can_reach(old installed, overlaid(old installed, suggested), old target)
      and every name, _ in suggested { (old target).settings.has(name) }
  }

  unread = target.settings.keys().filter(name => not installed.has(name))
  if not unread.is_empty() { fail Refusal.unread_relays(unread) }

  unknown = via.keys().filter(name => not target.settings.has(name))
  if not unknown.is_empty() { fail Refusal.unknown_relays(unknown) }

  plan_through(installed, overlaid(installed, via), target) catch order.Stuck(stuck) {
    suggested = if via.is_empty() { suggest(installed, target, stuck.blocked.keys()) } else { none }
    fail Refusal.no_safe_order(stuck.blocked, suggested)
  }
}

// Returns the `via` to suggest, if it gives a plan.
fn suggest(installed: Settings, target: Book, stuck: [Name]) -> Settings? {
  via = try suggestion.via_for(target.study, installed, target.settings, stuck)
  _ = plan_through(installed, overlaid(installed, via), target) catch _ { return none }
  via
}

fn plan_through(start: Settings, waypoint: Settings, target: Book) -> Plan {
  if waypoint == start {
    return Plan { start, target, second_leg: find_order(target.study, start, target.settings) }
  }

  findings = margins.findings(target.study, waypoint)
  if not findings.is_empty() { fail Refusal.unsafe_via(findings) }

  first_leg = find_order(target.study, start, waypoint)
  second_leg = find_order(target.study, waypoint, target.settings)
  Plan { start, target, first_leg, waypoint, second_leg }
}

// Whether the search still gives this order. An earlier release's may fail today's check.
pub fn Plan.still_passes(self) -> Bool {
  claim if result { is_safe(self) }

  if not margins.passes(@target.study, @target.settings) { return false }
  again = plan_through(@start, @waypoint else @start, @target) catch _ { return false }
  again.first_leg == @first_leg and again.second_leg == @second_leg
}

// Returns the relay of each step.
pub fn Plan.order(self) -> List<Name> { @first_leg + @second_leg }

// Returns the `to` of each temporary step, by its relay.
pub fn Plan.temporary_settings(self) -> Settings {
  claim every name: Name { result.get(name) == temporary_setting(self, name) }

  var settings = @waypoint else Settings()
  settings.retain((name, setting) => @first_leg.has(name) and @target.settings.get(name) != setting)
  settings
}

pub spec fn temporary_setting(plan: Plan, name: Name) -> Setting? {
  between = plan.waypoint?.get(name)
  if between == plan.start.get(name) or between == plan.target.settings.get(name) {
    none
  } else {
    between
  }
}

pub fn Plan.steps(self) -> List<Step> {
  claim result.map(step => step.relay) == @first_leg + @second_leg
  claim every at, step in result {
    (if at < @first_leg.size {
      @waypoint?.get(step.relay)
    } else {
      @target.settings.get(step.relay)
    }) == step.to and step.temporary == (@target.settings.get(step.relay) != step.to)
  }

  // A step's `from` is what the technician will find in the relay, and isn't what they'll leave.
  claim every at, step in result {
    left_by(@start, result[..at], step.relay) == step.from and step.from != step.to
  }

  waypoint = @waypoint else @start
  @first_leg.map(relay => @step(relay, @start, waypoint))
    + @second_leg.map(relay => @step(relay, waypoint, @target.settings))
}

fn Plan.step(self, relay: Name, before: Settings, after: Settings) -> Step {
  to = after[relay]
  Step { relay, from: before[relay], to, temporary: @target.settings.get(relay) != to }
}
