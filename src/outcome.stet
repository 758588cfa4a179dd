// Runs a scenario to its end, and gathers what the report shows: each range's ages along the way,
// and the verdict on each target.
import ./simulation { Scenario, Simulation }
import ./targets { BadClock, Findings, Target, Verdict, verdict_on }

const sample_count = 40

// A range's age at even steps through the run, of which the last is its end. It's none until a
// sweep has been completed.
pub type Ages = List<Duration?>

pub data Judgment { range: Int, target: Target, findings: Findings, verdict: Verdict }

pub data PlantOutcome {
  ages: List<Ages>,  // One for each range.
  bad_clock: BadClock?,
  judgments: List<Judgment>,  // For the ranges that have a target, in key order.
}

pub data Outcome { duration: Duration, simulation: Simulation, plants: List<PlantOutcome> }

pub fn run(scenario: Scenario, duration: Duration) -> Outcome {
  var simulation = Simulation.new(scenario), plants = List<PlantOutcome>()
  samples = run_sampled(edit simulation, duration)
  for plant_number, ages in take samples {
    bad_clock = scenario.bad_clock(plant_number, simulation.sites[plant_number].tally)
    judgments = judge(simulation, plant_number, bad_clock, Moment.epoch() + duration)
    plants.push(PlantOutcome { ages, bad_clock, judgments })
  }

  Outcome { duration, simulation, plants }
}

// Returns the ages by plant and range.
fn run_sampled(edit simulation: Simulation, duration: Duration) -> List<List<Ages>> {
  of_each_plant = List.filled(simulation.scenario.layout.range_count, Ages())
  var samples = List.filled(simulation.sites.size, of_each_plant)
  for sample in 1..=sample_count {
    time = duration * sample / sample_count
    simulation.run_until(time)
    for plant_number, edit of_plant in samples {
      for range, edit ages in of_plant {
        ages.push(simulation.mirror.age_of(plant_number, range, Moment.epoch() + time))
      }
    }
  }

  samples
}

fn judge(
  simulation: Simulation,
  plant_number: Int,
  bad_clock: BadClock?,
  end: Moment,
) -> List<Judgment> {
  simulation.sites[plant_number].watches.map((range, watch) => {
    findings = watch.findings_at(end)
    verdict = verdict_on(findings, simulation.scenario.allowed_over, bad_clock)
    Judgment { range, target: watch.target, findings, verdict }
  })
}

pub fn Outcome.target_count(self) -> Int { @plants.sum(plant => plant.judgments.size) }

// A bad clock counts as a miss.
pub fn Outcome.missed_targets(self) -> Int {
  @plants.sum(plant => plant.judgments.count(judgment => judgment.verdict != :met))
}

// The greatest age in any sample, or 0s if none was known.
pub fn Outcome.oldest_age(self) -> Duration {
  var oldest = 0s
  for plant in @plants {
    for ages in plant.ages {
      for age in ages { oldest = max(oldest, age else 0s) }
    }
  }

  oldest
}
