// Merges edits that were made separately. A threshold and a delay table merge independently, but a
// table merges only as a whole, since mixing two tables' rows would give a curve that nobody chose.
import json { Json }
import ./setting { Amps, DelayTable, Setting }
import ./study { Name, Settings }

pub type Part = pickup_amps | delays

// One relay's threshold or table.
pub data Slot { relay: Name, part: Part }

// The value of one part of a setting.
pub type Value = pickup_amps(Amps) | delays(DelayTable)

pub fn Value.part(self) -> Part {
  match self {
    :pickup_amps(_) => :pickup_amps
    :delays(_) => :delays
  }
}

fn Value.is_in(self, setting: Setting) -> Bool {
  match self {
    :pickup_amps(amps) => setting.pickup_amps == amps
    :delays(rows) => setting.delays == rows
  }
}

fn Value.write_to(self, edit setting: Setting) {
  match self {
    :pickup_amps(amps) => setting.pickup_amps = amps
    :delays(rows) => setting.delays = rows
  }
}

// `from` is the value that the edit's author saw.
pub data Edit is Json { relay: Name, from: Value, to: Value } where from.part() == to.part()

pub fn Edit.slot(self) -> Slot { Slot { relay: @relay, part: @to.part() } }

pub fn Edit.is_of(self, slot: Slot) -> Bool { @relay == slot.relay and @to.part() == slot.part }

pub type Cause = relay_removed | changed_in_book | edits_disagree
pub data Conflict { slot: Slot, cause: Cause }
pub data Conflicts { found: List<Conflict> }

// Returns `current` with all of the edits made, or fails with their conflicts. An edit is
// `outdated` if the value in `current` is newer than the one that its author saw.
pub fn merge(current: Settings, edits: [Edit], outdated: Set<Edit>) -> Settings {
  claim succeeds == (fit_the_book(current, edits, outdated) and agree(edits))

  // No edit is lost.
  claim if succeeds {
    every one in edits { is_made(result, one) }
  }

  // Nothing changes that nobody edited.
  claim if succeeds { differs_only_by(result, current, edits) }

  merged = overwritten(current, edits)
  found = edits.filter_map(one => conflict(current, merged, one, outdated.has(one)))
  if not found.is_empty() { fail Conflicts { found } }
  merged
}

// Makes each edit in turn, so that the last of any that disagree wins.
fn overwritten(current: Settings, edits: [Edit]) -> Settings {
  claim differs_only_by(result, current, edits)
  claim if agree(edits) {
    every one in edits {
      if current.has(one.relay) { is_made(result, one) }
    }
  }

  var merged = current
  for next in edits {
    invariant differs_only_by(merged, current, edits)

    if edit merged.get(next.relay) is some(setting) { next.to.write_to(edit setting) }
  }

  merged
}

fn conflict(current: Settings, merged: Settings, one: Edit, is_outdated: Bool) -> Conflict? {
  cause: Cause = match current.get(one.relay) {
    none => :relay_removed
    some(setting) if (is_outdated or not one.from.is_in(setting)) and not one.to.is_in(setting) =>
      :changed_in_book
    some(_) if not one.to.is_in(merged[one.relay]) => :edits_disagree
    some(_) => return none
  }

  Conflict { slot: one.slot(), cause }
}

// The definitions below are for claims, and call none of the code above.

pub spec fn has_value(setting: Setting, value: Value) -> Bool {
  match value {
    :pickup_amps(amps) => setting.pickup_amps == amps
    :delays(rows) => setting.delays == rows
  }
}

// The book has the edit's `from`, or already has its `to`. This only compares values, so it holds
// even if someone has since set the `from` again. Dates tell those apart (dates.stet).
pub spec fn finds_from_or_to(current: Settings, one: Edit) -> Bool {
  current.get(one.relay) is some(setting)
    and (has_value(setting, one.from) or has_value(setting, one.to))
}

// No edit conflicts with the book, by its value or by its date.
spec fn fit_the_book(current: Settings, edits: [Edit], outdated: Set<Edit>) -> Bool {
  every one in edits {
    finds_from_or_to(current, one) and if outdated.has(one) { is_made(current, one) }
  }
}

pub spec fn agree(edits: [Edit]) -> Bool {
  every a in edits {
    every b in edits {
      match (a.to, b.to) {
        (:pickup_amps(_), :pickup_amps(_)) | (:delays(_), :delays(_)) =>
          a.relay != b.relay or a.to == b.to
        else => true
      }
    }
  }
}

pub spec fn edits_slot(edits: [Edit], slot: Slot) -> Bool {
  any one in edits {
    one.relay == slot.relay and (one.to is :delays(_)) == (slot.part is :delays)
  }
}

pub spec fn is_made(settings: Settings, one: Edit) -> Bool {
  settings.get(one.relay) is some(setting) and has_value(setting, one.to)
}

pub spec fn differs_only_by(merged: Settings, current: Settings, edits: [Edit]) -> Bool {
  every name: Name {
    match (current.get(name), merged.get(name)) {
      (some(before), some(after)) => (before.pickup_amps == after.pickup_amps
          or any one in edits { one.relay == name and one.to is :pickup_amps(_) })
        and (before.delays == after.delays
          or any one in edits { one.relay == name and one.to is :delays(_) })
      (none, none) => true
      else => false
    }
  }
}
