// A new book, with a safe order of getting there from the settings that are installed.
import server/store
import ./book { Book }
import ./order { find_order, is_safe_order }
import ./refusal { Refusal }
import ./setting { Setting }
import ./study { Name, Settings }

pub type Plan {
  pub readonly start: Settings,
  pub readonly target: Book,
  pub readonly order: List<Name>,
}
  // allow(slow-guard): a study has at most 200 relays, and plans are only read from the store.
  claim is_safe_order(@target.study, @start, @target.settings, @order)

pub Plan is store.Row

pub fn Plan.new(take installed: Settings, take target: Book) -> Plan {
  claim if succeeds {
    identical(result.start, old installed) and identical(result.target, old target)
  }

  unread = target.settings.keys().filter(name => not installed.has(name))
  if not unread.is_empty() { fail Refusal.unread_relays(unread) }

  order = find_order(target.study, installed, target.settings) catch stuck {
    fail Refusal.no_safe_order(stuck.waiting)
  }

  Plan { start: installed, target, order }
}

pub data Step { relay: Name, from: Setting, to: Setting }

pub fn Plan.steps(self) -> List<Step> {
  claim result.map(step => step.relay) == @order
  claim every step in result { @target.settings.get(step.relay) == step.to }

  @order.map(relay => Step { relay, from: @start[relay], to: @target.settings[relay] })
}
