import ./encoder { Interleaving }
import ./link { Conditions }
import ./records { Layout }
import ./schedule { Schedule }
import ./workload { Workload }

// The claims are about calls that return, so this shows that some do, with either verdict.
test "an audit counts each microsecond over, where the slots aren't evenly spaced" {
  // The slots are at 0, 333, 666, 1000, 1333 and 1666us, and each one renews the range.
  (allowed_over, verdict) = each((200us, Verdict.met), (199us, Verdict.missed))
  scenario = Scenario {
    plant_count: 1,
    layout: Layout { range_count: 1, keys_per_range: 1 },
    schedule: Schedule { sweep_share: 25, interleaving: Interleaving { group_size: 8, depth: 8 } },
    slots_per_second: 3000,
    conditions: Conditions {},
    workload: Workload { edits_per_second: 0.0, record_bytes: 1 },
    target: 300us,
    allowed_over,
    seed: 1,
  }

  found = audit(scenario, 0, 0, Moment.epoch() + 2ms)
  expect found.micros_over == 200 and found.verdict == verdict
}
