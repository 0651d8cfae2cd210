// A substation's protection study: its relays, which one backs up which, the fault currents to
// compare them at, and the margin that they have to keep.
import json { Json }
import ./setting { Setting }

pub const max_relays = 200
pub const max_faults = 32

// The name of a substation or a relay.
pub type Name = Text where is_name(it), "must be 1 to 64 letters, digits, hyphens or underscores"

fn is_name(text: Str) -> Bool {
  1 <= text.size <= 64 and text.bytes.all(c => c.is_letter() or c.is_digit() or c is '-' | '_')
}

// A margin of 0 would let a relay and its backup trip together.
pub type Margin = Int where it >= 1

pub type FaultAmps = Int where it >= 1

// A relay with no fault currents would pass the check whatever its setting was.
pub type Faults = List<FaultAmps> where 1 <= it.size <= max_faults

// `fault_amps` are the faults that this relay is the nearest to.
pub data Relay { backup: Name? = none, fault_amps: Faults }

pub type Relays = Map<Name, Relay> where 1 <= it.size <= max_relays
pub data Study is Json { margin_ms: Margin, relays: Relays }

// Settings by the name of their relay.
pub type Settings = Map<Name, Setting>

pub fn Relay.backup_setting(self, settings: Settings) -> read Setting? { settings.get(try @backup) }

// Returns `base`, with each setting replaced by that relay's in `newer`, if it has one.
pub fn overlaid(base: Settings, newer: Settings) -> Settings {
  claim every name: Name {
    result.get(name)
      == if base.has(name) and newer.has(name) { newer.get(name) } else { base.get(name) }
  }

  var settings = Settings()
  for name, setting in base { settings[name] = newer.get(name) else setting }
  settings
}

// Returns those of `names` that aren't relays of this study.
pub fn Study.unknown_among(self, names: [Name]) -> List<Name> {
  names.filter(name => not @relays.has(name))
}

pub fn Study.has_backup(self, name: Name) -> Bool { @relays.get(name)?.backup is not none }

// The relay that's reached by going from one to its backup this many times.
pub spec fn steps_up(study: Study, name: Name, steps: Int) -> Name? {
  if steps <= 0 { return name }
  below = steps_up(study, name, steps - 1) else return none
  study.relays.get(below)?.backup
}

// `other` is this relay's backup, or that one's backup, and so on.
pub spec fn is_upstream(study: Study, name: Name, other: Name) -> Bool {
  other != name and any steps: Int { steps_up(study, name, steps) == other }
}
