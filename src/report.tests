import ./link { Conditions }
import ./records { Layout, Value }
import ./simulation { Scenario, no_edits, plain }
import ./workload { Workload }

// The links are bad and the plants are busy, so the ranges differ from each other in every column.
const busy = Scenario {
  ..plain,
  layout: Layout { range_count: 3, keys_per_range: 20 },
  conditions: Conditions { loss: 20.0, burst: 3.0, damage: 5.0 },
  workload: Workload { edits_per_second: 20.0, record_bytes: 200 },
}

fn words_of(line: Str) -> List<Text> { line.words().map(word => Text(word)) }

test "each row counts the records that the mirror shows, and those that differ from the plant's" {
  var simulation = Simulation.new(busy), marks = 0
  simulation.run_until(30s)
  text = text_of(outcome.run(busy, 30s))
  rows = text.lines().filter(line => line.contains("▁")).map(line => words_of(line))
  expect rows.size == 6

  for plant_number in 0..2 {
    for range, replica in simulation.mirror.feeds[plant_number].replicas {
      var records = 0, differences = 0
      for key in 20 * range..20 * range + 20 {
        held: Value? =
          simulation.sites[plant_number].plant.disk.sources[range].records.get(u32(key))
        shown = replica.get(u32(key))
        records += Int(shown is not none)
        differences += Int(shown != held)
        marks += Int(shown is none and replica.entries.has(u32(key)))
      }

      age = Moment.epoch() + 30s - (replica.fresh_as_of else panic("every range was swept"))
      keys = "{20 * range}-{20 * range + 19}"
      expect rows[3 * plant_number + range][..4].join(" ")
        == "{keys} {records} {differences} {duration_text(age)}"
    }
  }

  // The mirror holds some marks of deletions, which mustn't be counted as records.
  expect marks > 0
}

test "each plant's summary has its own counts" {
  // 300 slots hold 20 sets of 3 parity groups. The changes fill all that the sweeps and parity
  // leave.
  var simulation = Simulation.new(busy)
  simulation.run_until(30s)
  text = text_of(outcome.run(busy, 30s))
  for plant_number, site in simulation.sites {
    tally = site.tally
    expect text.contains(
      "Plant {plant_number + 1}: 598 edits, 0 restarts, "
        + "{site.plant.unsent_count()} changes waiting\n"
        + "  300 packets sent: 55.0% changes, 20.0% parity, 25.0% sweep\n"
        + "  {tally.lost} lost, {tally.damaged} damaged, {tally.recovered} recovered, "
        + "{tally.inferred_deletions.with_noun("deletion", "deletions")} inferred\n"
    )
  }
}

type Tenths = Int where 0 <= it <= 20

test "a plant has a warning and bad verdicts just if its clock is over the limit, whatever the delay" (
  ahead: [Tenths; 2],
  limit: Tenths,
  jitter: Tenths,
) {
  scenario = Scenario {
    ..plain,
    layout: Layout { range_count: 2, keys_per_range: 2 },
    slots_per_second: 1,
    conditions: Conditions { jitter: 100ms * jitter },
    workload: no_edits,
    clocks_ahead: Map.of([0, 1], plant_number => (plant_number, 100ms * ahead[plant_number])),
    clock_limit: 100ms * limit,
    target: 9s,
  }

  found = outcome.run(scenario, 10s)
  sections = text_of(found).split_text("\nPlant ").list()[1..].map(section => Text(section))
  for plant_number, section in sections {
    is_over = ahead[plant_number] > limit
    expect section.count("  clock too far ahead: ") == Int(is_over)
    expect section.count(if is_over { "  bad clock\n" } else { "  met\n" }) == 2
  }

  expect sections.size == 2 and found.missed_targets() == 2 * ahead.count(tenths => tenths > limit)
}
