// Small studies, settings and edits for tests.
import ./merge { Edit }
import ./setting { Amps, DelayRow, Millis, Setting }
import ./study { Faults, Margin, Name, Relay, Settings, Study }

// A setting with the same delay at every current.
pub fn flat(delay_ms: Millis, pickup_amps: Amps = 400) -> Setting {
  Setting { pickup_amps, delays: [DelayRow { from_amps: 0, delay_ms }] }
}

// A setting that speeds up, or slows down, at `from_amps`.
pub fn stepped(low_ms: Millis, from_amps: Amps, high_ms: Millis) -> Setting {
  Setting {
    pickup_amps: 400,
    delays: [
      DelayRow { from_amps: 0, delay_ms: low_ms },
      DelayRow { from_amps, delay_ms: high_ms },
    ],
  }
}

// A feeder and the incomer that backs it up.
pub fn pair_study(feeder_amps: Faults = [1000, 5000], margin_ms: Margin = 300) -> Study {
  var relays = Map<Name, Relay>()
  relays["feeder"] = Relay { backup: "incomer", fault_amps: feeder_amps }
  relays["incomer"] = Relay { fault_amps: [8000] }
  Study { margin_ms, relays }
}

pub fn pair(feeder: Setting, incomer: Setting) -> Settings {
  var settings = Settings()
  settings["feeder"] = feeder
  settings["incomer"] = incomer
  settings
}

pub fn just(name: Name, setting: Setting) -> Settings {
  var settings = Settings()
  settings[name] = setting
  settings
}

// The same pair, and the grid relay that backs up the incomer. Faults are larger nearer the grid.
pub fn chain_study(feeder_amps: Faults = [1000]) -> Study {
  var study = pair_study(feeder_amps)
  study.relays["incomer"].backup = "grid"
  study.relays["grid"] = Relay { fault_amps: [9000] }
  study
}

pub fn chain_of(feeder: Setting, incomer: Setting, grid: Setting) -> Settings {
  var settings = pair(feeder, incomer)
  settings["grid"] = grid
  settings
}

// The incomer is slow at the feeder's fault and quick at its own, so it leaves room for a grid
// relay that's quicker than the feeder.
pub fn chain(feeder: Setting, grid: Setting) -> Settings {
  chain_of(feeder, stepped(1300, 4000, 300), grid)
}

pub fn pickup(relay: Name, from: Amps, to: Amps) -> Edit {
  Edit { relay, from: :pickup_amps(from), to: :pickup_amps(to) }
}

pub fn delay(relay: Name, from: Millis, to: Millis) -> Edit {
  Edit { relay, from: :delays(flat(from).delays), to: :delays(flat(to).delays) }
}
