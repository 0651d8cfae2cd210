import random
import ./samples { flat, pair, pair_study, stepped }
import ./study { Relay }

test "a backup is slowed before its feeder, and sped up after it" {
  (fast, slow) = (pair(flat(200), flat(600)), pair(flat(500), flat(900)))
  expect find_order(pair_study(), fast, slow) == ["incomer", "feeder"]
  expect find_order(pair_study(), slow, fast) == ["feeder", "incomer"]
  expect find_order(pair_study(), slow, slow) == []
}

test "there's no order if both get slower at one current and faster at another" {
  start = pair(stepped(200, 3000, 500), stepped(500, 3000, 800))
  target = pair(stepped(500, 3000, 200), stepped(800, 3000, 500))
  expect find_order(pair_study(), start, target) fails Stuck { blocked }
    and blocked.keys() == ["feeder", "incomer"]
}

test "if the start fails the check, the first step has to mend it" {
  target = pair(flat(200), flat(600))
  expect find_order(pair_study(), pair(flat(300), flat(400)), target) == ["incomer", "feeder"]
  expect find_order(pair_study(), pair(flat(400), flat(400)), target) fails Stuck { .. }
}

// The model below shares no code with the search. Its relays are numbered, and a curve is a relay's
// delays at a low and a high current.
type Curve = (u8, u8)

fn model_passes(backups: [Int?], curves: [Curve]) -> Bool {
  for relay, backup in backups {
    if backup is some(upstream) {
      if curves[upstream].0 <= curves[relay].0 or curves[upstream].1 <= curves[relay].1 {
        return false
      }
    }
  }

  true
}

// Tries every order.
fn model_has_order(backups: [Int?], installed: [Curve], target: [Curve]) -> Bool {
  for relay in 0..target.size {
    if installed[relay] == target[relay] { continue }
    var next = copy installed
    next[relay] = target[relay]
    if model_passes(backups, next) and model_has_order(backups, next, target) { return true }
  }

  installed == target
}

fn study_of(backups: [Int?]) -> Study {
  var relays = Map<Name, Relay>()
  for relay, backup in backups {
    relays["{relay}"] = Relay { backup: backup.map(number => "{number}"), fault_amps: [1000, 5000] }
  }

  Study { margin_ms: 1, relays }
}

fn settings_of(curves: [Curve]) -> Settings {
  var settings = Settings()
  for relay, (low, high) in curves { settings["{relay}"] = stepped(low, 3000, high) }
  settings
}

// Each relay's backup has a lower number, and is a little slower.
fn graded_curves(edit rng: random.Rng, backups: [Int?]) -> List<Curve> {
  var curves = List<Curve>()
  for backup in backups {
    (low, high): Curve = if backup is some(upstream) { curves[upstream] } else { (30, 30) }
    curves.push((low - u8(1 + rng.below(3)), high - u8(1 + rng.below(3))))
  }

  curves
}

test "the search agrees with trying every order, on 2,000 small substations" {
  var rng = random.new(1), found = 0, impossible = 0
  for _ in 0..2_000 {
    backups: List<Int?> =
      List.filled_by(5, relay => if relay == 0 { none } else { some(rng.below(relay)) })
    var installed = graded_curves(edit rng, backups)
    target = graded_curves(edit rng, backups)
    if rng.below(3) == 0 { installed[rng.below(5)].0 += 2 }  // It has drifted in the field.

    order = find_order(study_of(backups), settings_of(installed), settings_of(target)) catch _ {
      expect not model_has_order(backups, installed, target)
      impossible += 1
      continue
    }

    for name in order {
      relay = name.to_int() else panic("the relays are numbered")
      expect installed[relay] != target[relay]
      installed[relay] = target[relay]
      expect model_passes(backups, installed)
    }

    expect installed == target
    found += 1
  }

  expect found > 200 and impossible > 200
}
