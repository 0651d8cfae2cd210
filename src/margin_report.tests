import ./samples { chain, chain_study, flat, pair, pair_study, stepped }
import ./setting { Setting }

// The verdicts are for the feeder at 1,000 A and 5,000 A, and the incomer at 8,000 A.
fn verdicts(feeder: Setting, incomer: Setting) -> List<Verdict> {
  comparisons(pair_study(), pair(feeder, incomer)).map(each => each.verdict)
}

test "the exact margin passes, and a millisecond less doesn't" {
  expect verdicts(flat(300), flat(600)) == [:ok, :ok, :ok]
  expect verdicts(flat(301), flat(600)) == [:short_margin, :short_margin, :ok]
}

test "both relays have to trip" {
  expect verdicts(flat(200, 1001), flat(600)) == [:relay_does_not_trip, :ok, :ok]
  expect verdicts(flat(200), flat(600, 8001))
    == [:backup_does_not_trip, :backup_does_not_trip, :relay_does_not_trip]
}

test "the longest delays don't overflow" {
  expect verdicts(flat(0), flat(Int.max_value())) == [:ok, :ok, :ok]
  expect verdicts(flat(Int.max_value()), flat(0)) == [:short_margin, :short_margin, :ok]
}

test "tables that cross are reported at just that current" {
  expect findings(pair_study(), pair(flat(200), stepped(600, 5000, 150))) == [
    Comparison {
      relay: "feeder",
      backup: "incomer",
      fault_amps: 5000,
      relay_ms: 200,
      backup_ms: 150,
      margin_ms: -50,
      upstream: none,
      verdict: :short_margin,
    },
  ]
}

test "a relay beyond the backup needn't trip, but has to keep the margin if it does" {
  expect findings(chain_study(), chain(flat(1000), flat(600, 1001))) == []
  expect findings(chain_study(), chain(flat(1000), flat(1300, 1000))) == []
  expect findings(chain_study(), chain(flat(1000), flat(1299, 1000))) == [
    Comparison {
      relay: "feeder",
      backup: "incomer",
      fault_amps: 1000,
      relay_ms: 1000,
      backup_ms: 1300,
      margin_ms: 300,
      upstream: Trip { relay: "grid", trip_ms: 1299 },
      verdict: :upstream_too_quick,
    },
  ]
}
