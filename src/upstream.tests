// Compares the check and the search with a plain model, on small substations of any shape, rings
// included. The relays have different fault currents, so margins don't add up along a chain.
import random
import ./book { Book }
import ./margin_report
import ./margins
import ./order
import ./plan { Plan }
import ./refusal { Refusal }
import ./setting { DelayRow, Setting }
import ./steps { Step, first_breach }
import ./study { Name, Relay, Settings, Study }

const relay_count = 4
const margin_ms = 2

// A relay has one fault, whose size is 0, 1 or 2.
data Place { backup: Int?, fault: Int }

// A relay's delay for each size of fault, of which it ignores those under `pickup`.
data Curve { pickup: Int, delays: List<Int> }

fn amps_of(fault: Int) -> Int { 1000 * (fault + 1) }

fn study_of(places: [Place]) -> Study {
  var relays = Map<Name, Relay>()
  for relay, place in places {
    backup: Name? = place.backup.map(number => "{number}")
    relays["{relay}"] = Relay { backup, fault_amps: [amps_of(place.fault)] }
  }

  Study { margin_ms, relays }
}

fn settings_of(curves: [Curve]) -> Settings {
  var settings = Settings()
  for relay, curve in curves {
    settings["{relay}"] = Setting {
      pickup_amps: amps_of(curve.pickup),
      delays: List.filled_by(3, at => DelayRow {
        from_amps: 1500 * at,
        delay_ms: curve.delays[at],
      }),
    }
  }

  settings
}

// Follows each fault's current past as many as `reach` relays, of which the first has to trip.
fn model_passes(places: [Place], curves: [Curve], reach: Int = relay_count) -> Bool {
  for relay, place in places {
    if place.fault < curves[relay].pickup { return false }
    var at = relay
    for step in 0..reach {
      at = places[at].backup else break
      if at == relay { break }
      if place.fault < curves[at].pickup {
        if step == 0 { return false }
      } else if curves[at].delays[place.fault] < curves[relay].delays[place.fault] + margin_ms {
        return false
      }
    }
  }

  true
}

// Tries every order.
fn model_has_order(places: [Place], installed: [Curve], target: [Curve]) -> Bool {
  for relay in 0..relay_count {
    if installed[relay] == target[relay] { continue }
    var next = copy installed
    next[relay] = target[relay]
    if model_passes(places, next) and model_has_order(places, next, target) { return true }
  }

  installed == target
}

fn any_places(edit rng: random.Rng) -> List<Place> {
  List.filled_by(relay_count, relay => {
    other = rng.below(relay_count)
    Place { backup: if other == relay { none } else { some(other) }, fault: rng.below(3) }
  })
}

// Returns curves in which each relay keeps the margin with its own backup, if it finds any.
fn graded_curves(edit rng: random.Rng, places: [Place]) -> List<Curve>? {
  for _ in 0..200 {
    curves = List.filled_by(relay_count, relay => Curve {
      pickup: rng.below(places[relay].fault + 1),
      delays: List.filled_by(3, _ => rng.below(12)),
    })

    if model_passes(places, curves, reach: 1) { return curves }
  }

  none
}

test "settings pass only if the nearest relay is ahead of all those upstream" {
  var rng = random.new(1), passed = 0, failed = 0
  for _ in 0..1_000 {
    places = any_places(edit rng)
    curves = graded_curves(edit rng, places) else continue
    expected = model_passes(places, curves)
    expect margins.passes(study_of(places), settings_of(curves)) == expected
    expect margin_report.findings(study_of(places), settings_of(curves)).is_empty() == expected
    if expected { passed += 1 } else { failed += 1 }
  }

  expect passed > 100 and failed > 100
}

// Takes every safe step, from the other end than the search does. Each relay that's left has to be
// blocked by a comparison that its step would fail.
fn check_blocked(places: [Place], installed: [Curve], target: [Curve], blocked: order.Blocked) {
  var failures = Map<Name, List<margin_report.Comparison>>()
  for relay in reverse 0..relay_count {
    if installed[relay] == target[relay] { continue }
    var next = copy installed
    next[relay] = target[relay]
    if model_passes(places, next) { return check_blocked(places, next, target, blocked) }
    failures["{relay}"] = margin_report.findings(study_of(places), settings_of(next))
  }

  expect blocked.size == failures.size
  for relay, findings in failures { expect findings.has(blocked[relay]) }
}

test "an order keeps it ahead at every step, and is found if there's one" {
  var rng = random.new(2), found = 0, impossible = 0
  for _ in 0..5_000 {
    places = any_places(edit rng)
    var installed = graded_curves(edit rng, places) else continue
    target = graded_curves(edit rng, places) else continue
    if not model_passes(places, target) { continue }

    names = order.find_order(
      study_of(places),
      settings_of(installed),
      settings_of(target),
    ) catch stuck {
      expect not model_has_order(places, installed, target)
      check_blocked(places, installed, target, stuck.blocked)
      impossible += 1
      continue
    }

    for name in names {
      relay = name.to_int() else panic("the relays are numbered")
      installed[relay] = target[relay]
      expect model_passes(places, installed)
    }

    expect installed == target
    found += 1
  }

  expect found > 100 and impossible > 100
}

// Returns the position of the first step after which the check fails, and what's then installed.
fn model_breach(places: [Place], found: [Curve], target: [Curve]) -> (Int, List<Curve>)? {
  var installed = copy found
  for relay in 0..relay_count {
    if installed[relay] == target[relay] { continue }
    installed[relay] = target[relay]
    if not model_passes(places, installed) { return (relay, installed) }
  }

  none
}

test "following an order from any settings stops at the first step that fails" {
  var rng = random.new(3), breaches = Set<Int?>()
  names: List<Name> = List.filled_by(relay_count, relay => "{relay}")
  for _ in 0..2_000 {
    places = any_places(edit rng)
    var found = graded_curves(edit rng, places) else continue
    target = graded_curves(edit rng, places) else continue
    for relay in 0..relay_count {
      if rng.below(2) == 0 { found[relay] = target[relay] }  // That step has been taken.
    }

    (from, to) = (settings_of(found), settings_of(target))
    remaining = names
      .filter(relay => from[relay] != to[relay])
      .map(relay => Step { relay, from: from[relay], to: to[relay], temporary: false })
    breach = first_breach(study_of(places), from, remaining)
    expected = model_breach(places, found, target)
    expect breach.map(it => (it.relay.to_int(), copy it.installed))
      == expected.map(((at, curves)) => (some(at), settings_of(curves)))
    breaches.add(expected?.0)
  }

  expect breaches.size == relay_count + 1  // Each step fails in some, and none in others.
}

fn is_above(places: [Place], upper: Int, lower: Int) -> Bool {
  var at = lower
  for _ in 0..relay_count {
    at = places[at].backup else break
    if at == upper { return upper != lower }
  }

  false
}

fn model_suggestion(places: [Place], found: [Curve], target: [Curve], stuck: [Int]) -> Settings? {
  var between = copy target, via = Settings()
  for relay in 0..relay_count {
    (was, planned) = (found[relay], target[relay])
    is_slowed = stuck.has(relay) and stuck.any(other => is_above(places, relay, other))
    if is_slowed {
      delays = List.filled_by(3, at => max(was.delays[at], planned.delays[at]))
      between[relay] = Curve { pickup: max(was.pickup, planned.pickup), delays }
    } else if stuck.has(relay) {
      between[relay] = was
    }

    var setting = copy settings_of(between)["{relay}"]
    if is_slowed { setting.delays.dedup_by(row => row.delay_ms) }
    if setting != settings_of(found)["{relay}"] { via["{relay}"] = setting }
  }

  gives_plan = model_has_order(places, found, between) and model_has_order(places, between, target)
  if gives_plan { via } else { none }
}

fn refusal_of(found: Settings, book: Book) -> Refusal {
  _ = Plan(found, book) catch refusal { return refusal }
  panic("the model found no order")
}

test "a via is suggested exactly when the rule's one would work, and then gives a plan" {
  var rng = random.new(4), helped = 0, unhelped = 0
  for _ in 0..10_000 {
    places = any_places(edit rng)
    found = graded_curves(edit rng, places) else continue
    target = graded_curves(edit rng, places) else continue
    if not model_passes(places, target) or model_has_order(places, found, target) { continue }

    book = Book(study_of(places), settings_of(target))
    :no_safe_order(blocked, suggested) =
      refusal_of(settings_of(found), book) else panic("all else is in order")
    stuck = blocked.filter_map((name, _) => name.to_int())
    expect suggested == model_suggestion(places, found, target, stuck)
    if suggested is some(via) {
      expect Plan(settings_of(found), book, via).steps().any(step => step.temporary)
      helped += 1
    } else {
      unhelped += 1
    }
  }

  expect helped > 20 and unhelped > 20
}
