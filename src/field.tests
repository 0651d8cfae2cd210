import ./margin_report { Verdict }
import ./samples { chain_study, flat, just, pair, pair_study }
import ./setting { Setting }

// What's reported of the feeder, whose faults are 1,000 A and 5,000 A, if just one relay is read.
fn feeder_findings(read_relay: Name, setting: Setting) -> List<(Int, Verdict)> {
  known_findings(pair_study(), just(read_relay, setting))
    .filter(finding => finding.relay == "feeder")
    .map(finding => (Int(finding.fault_amps), finding.verdict))
}

test "a backup that can't trip is reported though its feeder is unread" {
  expect feeder_findings("incomer", flat(600, 2000)) == [(1000, :backup_does_not_trip)]
  expect feeder_findings("incomer", flat(600, 1000)) == []
}

test "a backup that's quicker than the margin is reported though its feeder is unread" {
  expect feeder_findings("incomer", flat(299)) == [(1000, :short_margin), (5000, :short_margin)]
  expect feeder_findings("incomer", flat(300)) == []
}

test "a feeder that no backup could wait for is reported though its backup is unread" {
  expect feeder_findings("feeder", flat(Int.max_value() - 299)).size == 2
  expect feeder_findings("feeder", flat(Int.max_value() - 300)) == []
}

test "a failure is suspected at just the currents where it isn't known" {
  installed = just("incomer", flat(600, 2000))
  found = failures(pair_study(), installed, pair(flat(400), flat(600, 2000)))
  expect found.findings.map(each => Int(each.fault_amps)) == [1000]
  expect found.suspected.map(each => (Int(each.fault_amps), each.margin_ms)) == [(5000, some(200))]
}

test "a grid relay that would trip before the feeder is reported though the incomer is unread" {
  var installed = just("feeder", flat(1000))
  expect known_findings(chain_study(), installed) == []
  installed["grid"] = flat(600)
  expect known_findings(chain_study(), installed).map(each => each.verdict) == [:upstream_too_quick]
}
