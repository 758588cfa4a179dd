import ./records { Layout }
import ./simulation { no_edits, plain }

// The claims are about calls that return, so this shows that some do, with either verdict.
test "an audit counts each microsecond over, where the slots aren't evenly spaced" {
  // The slots are at 0, 333, 666, 1000, 1333 and 1666us, and each one renews the range.
  (allowed_over, verdict) = each((200us, Verdict.met), (199us, Verdict.missed))
  scenario = Scenario {
    ..plain,
    plant_count: 1,
    layout: Layout { range_count: 1, keys_per_range: 1 },
    slots_per_second: 3000,
    workload: no_edits,
    target: 300us,
    allowed_over,
  }

  found = audit(scenario, 0, 0, Moment.epoch() + 2ms)
  expect found.micros_over == 200 and found.verdict == verdict
}
