// A new book, with a safe order of getting there from the settings that are installed.
import server/store
import ./book { Book }
import ./margins { keeps_margins }
import ./order {
  find_order, has_no_needless_step, is_backed_up_after, is_safe_order, reaches_target,
  setting_after,
}
import ./refusal { Refusal }
import ./steps { Step }
import ./study { Name, Settings }

pub type Plan {
  pub readonly start: Settings,
  pub readonly target: Book,
  pub readonly order: List<Name>,
}
  // As with a Book, this is what every saved plan meets. A new one is safe in full (`Plan.new`).
  // allow(slow-guard): a study has at most 200 relays, and plans are only read from the store.
  claim every count in 1..=@order.size {
    is_backed_up_after(@target.study, @start, @target.settings, @order[..count])
  }

  // allow(slow-guard): an order has at most one step for each of those relays.
  claim reaches_target(@start, @target.settings, @order)
  // allow(slow-guard): an order has at most one step for each of those relays.
  claim has_no_needless_step(@start, @target.settings, @order)
  claim every name, _ in @target.settings { @start.has(name) }

pub Plan is store.Row

// Every relay has been read, and some order of installing them is safe.
pub spec fn can_reach(installed: Settings, target: Book) -> Bool {
  (every name, _ in target.settings { installed.has(name) }) and any order: List<Name> {
    is_safe_order(target.study, installed, target.settings, order)
  }
}

// The whole check passes after each step, and for the planned settings.
pub spec fn is_safe(plan: Plan) -> Bool {
  opaque
  keeps_margins(plan.target.study, plan.target.settings)
    and is_safe_order(plan.target.study, plan.start, plan.target.settings, plan.order)
}

pub fn Plan.new(take installed: Settings, take target: Book) -> Plan {
  proved require keeps_margins(target.study, target.settings)
  claim succeeds == can_reach(old installed, old target)
  claim if succeeds { is_safe(result) }
  claim if succeeds {
    identical(result.start, old installed) and identical(result.target, old target)
  }

  unread = target.settings.keys().filter(name => not installed.has(name))
  if not unread.is_empty() { fail Refusal.unread_relays(unread) }

  order = find_order(target.study, installed, target.settings) catch stuck {
    fail Refusal.no_safe_order(stuck.waiting)
  }

  Plan { start: installed, target, order }
}

// Whether the search still gives this order. An earlier release's may fail today's check.
pub fn Plan.still_passes(self) -> Bool {
  claim if result { is_safe(self) }

  if not margins.passes(@target.study, @target.settings) { return false }
  order = find_order(@target.study, @start, @target.settings) catch _ { return false }
  order == @order
}

pub fn Plan.steps(self) -> List<Step> {
  claim result.map(step => step.relay) == @order
  claim every step in result { @target.settings.get(step.relay) == step.to }

  // A step's `from` is what the technician will find in the relay, and isn't what they'll leave.
  claim every at, step in result {
    setting_after(@start, @target.settings, @order[..at], step.relay) == step.from
      and step.from != step.to
  }

  @order.map(relay => Step { relay, from: @start[relay], to: @target.settings[relay] })
}
