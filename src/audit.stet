// The proof of rule 7 in NOTES.md, which says when a range can't have met its target. Only its test
// runs it.
import ./simulation { Scenario, Simulation }
import ./targets { Findings, Verdict, can_be_missed, verdict_on }

// `micros_over` and `was_confirmed` are found without the watch that the verdict and the findings
// come from.
pub data Audit { micros_over: Int, was_confirmed: Bool, findings: Findings, verdict: Verdict }

// Runs any scenario, and asks the mirror how old the range has got by the end of every microsecond.
pub fn audit(scenario: Scenario, plant_number: Int, range: Int, end: Moment) -> Audit {
  require 0 <= plant_number < scenario.plant_count and 0 <= range < scenario.layout.range_count
  require end >= Moment.epoch()
  claim result.findings.time_over.micros() == result.micros_over
  claim if result.verdict == :met { result.micros_over <= scenario.allowed_over.micros() }

  // A range that was never confirmed earns no pass, with any target that the command accepts.
  claim if result.verdict == :met
      and (scenario.critical.get((plant_number, range)) else scenario.target) is some(time)
      and can_be_missed(time, scenario.allowed_over, end - Moment.epoch()) {
    result.was_confirmed
  }

  // Nor does a clock that's over the limit.
  claim if result.verdict == :met {
    (scenario.clocks_ahead.get(plant_number) else 0s) <= scenario.clock_limit
  }

  target =
    scenario.critical.get((plant_number, range)) else scenario.target else panic("it has no target")
  var simulation = Simulation.new(scenario), micros_over = 0, now = Moment.epoch()
  var was_confirmed = false
  while now < end {
    invariant Moment.epoch() <= now <= end and simulation.elapsed().micros() >= now.micros()
    invariant is_judged_until(simulation, plant_number, range, target, now, micros_over)
    invariant was_confirmed or micros_over == max(now.micros() - target.micros(), 0)

    while simulation.elapsed().micros() <= now.micros() {
      invariant simulation.elapsed().micros() >= now.micros()
      invariant is_judged_until(simulation, plant_number, range, target, now, micros_over)

      simulation.run_slot()
    }

    now += 1us
    age = simulation.mirror.age_of(plant_number, range, now)
    if age is not none { was_confirmed = true }
    is_over = if age is some(known) { known > target } else { true }
    if now.micros() > target.micros() and is_over { micros_over += 1 }
  }

  site = simulation.sites[plant_number]
  findings = site.watches[range].findings_at(end)
  verdict =
    verdict_on(findings, scenario.allowed_over, scenario.bad_clock(plant_number, site.tally))
  Audit { micros_over, was_confirmed, findings, verdict }
}

spec fn is_judged_until(
  simulation: Simulation,
  plant_number: Int,
  range: Int,
  target: Duration,
  now: Moment,
  micros_over: Int,
) -> Bool {
  simulation.sites.get(plant_number) is some(site)
    and site.watches.get(range) is some(watch)
    and watch.target == target
    and watch.since <= now
    and watch.micros_over(now) == micros_over
}
