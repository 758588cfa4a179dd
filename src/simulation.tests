import ./decoder { Decoder }
import ./encoder { Interleaving }
import ./records { RecordKey, Value }
import ./targets { Findings, Spell }

// The tests of the report and the audit start from this too.
pub const plain = Scenario {
  plant_count: 2,
  layout: Layout { range_count: 2, keys_per_range: 8 },
  schedule: Schedule { sweep_share: 25, interleaving: Interleaving { group_size: 4, depth: 3 } },
  slots_per_second: 10,
  conditions: Conditions {},
  workload: Workload { edits_per_second: 3.0, record_bytes: 600 },
  seed: 1,
}

pub const no_edits = Workload { edits_per_second: 0.0, record_bytes: 1 }
const stormy = Conditions { loss: 25.0, burst: 3.0, damage: 3.0, jitter: 700ms }

// What the plant holds and what the mirror shows, for each key in a range.
fn Simulation.both_ends(self, plant_number: Int, range: Int) -> List<(Value?, Value?)> {
  size = @scenario.layout.keys_per_range
  List.filled_by(size, offset => {
    key = u32(range * size + offset)
    held: Value? = @sites[plant_number].plant.disk.sources[range].records.get(key)
    (held, @mirror.feeds[plant_number].replicas[range].get(key))
  })
}

// This compares the keys one by one, so that a slip in `differences` can't hide a failure.
fn Simulation.total_differences(self) -> Int {
  var total = 0
  for plant_number in 0..@sites.size {
    for range in 0..@scenario.layout.range_count {
      count = @both_ends(plant_number, range).count(((held, shown)) => held != shown)
      expect @differences(plant_number, range) == count
      total += count
    }
  }

  total
}

fn after(scenario: Scenario, time: Duration) -> Simulation {
  var simulation = Simulation.new(scenario)
  simulation.run_until(time)
  simulation
}

// A value that a key has had, and the time at which it got it.
data Held { since: Moment, value: Value? }

// Runs slot by slot. What the mirror shows always has to be something that the plant held, and that
// it hadn't replaced by the time that the mirror reports. There's at most one edit in a slot.
fn Simulation.expect_honest_until(edit self, time: Duration) {
  layout = @scenario.layout
  var held = List.filled(@sites.size, List.filled(layout.key_count(), List<Held>()))
  while @elapsed() < time {
    now = Moment.epoch() + @elapsed()
    @run_slot()
    for plant_number in 0..@sites.size {
      for key in 0..layout.key_count() {
        @expect_honest_about(plant_number, u32(key), edit held[plant_number][key], now)
      }
    }
  }
}

fn Simulation.expect_honest_about(
  self,
  plant_number: Int,
  key: RecordKey,
  edit held: List<Held>,
  now: Moment,
) {
  range = Int(key) / @scenario.layout.keys_per_range
  value: Value? = @sites[plant_number].plant.disk.sources[range].records.get(key)
  if held.is_empty() or held[held.size - 1].value != value { held.push(Held { since: now, value }) }

  shown = @mirror.feeds[plant_number].replicas[range].get(key)
  if @mirror.age_of(plant_number, range, now) is some(age) {
    // With a clock limit, the time that's reported can be before the run began.
    current = max(held.partition_point(version => version.since <= now - age) - 1, 0)
    expect held[current..].any(version => version.value == shown)
  } else {
    expect shown is none or held.any(version => version.value == shown)
  }
}

test "over a perfect link, nothing needs recovering, and the mirror catches up" {
  simulation = after(Scenario { ..plain, edits_end: 10s }, 15s)
  expect simulation.total_differences() == 0
  for site in simulation.sites {
    expect site.editor.edits == 30 and site.tally.sent.sum() == 150
    expect site.tally.lost == 0 and site.tally.recovered == 0

    // Parity is a fifth of the link, but its last packet is still waiting behind a reserved slot.
    expect site.tally.sent_as(:parity) == 29
  }
}

test "before anything arrives, every record is a difference" {
  simulation = Simulation.new(plain)
  expect simulation.differences(1, 0) == simulation.sites[1].plant.disk.sources[0].records.size > 0
}

test "over a bad link, the mirror is never fresher than it is, and it catches up" {
  var simulation =
    Simulation.new(Scenario { ..plain, conditions: stormy, edits_end: 60s, seed: each(1..=5) })
  simulation.expect_honest_until(90s)
  expect simulation.total_differences() == 0
  expect simulation.sites.all(site => site.tally.recovered > 0 and site.tally.damaged > 0)
}

test "a busy range is confirmed over a link that loses nothing, but delays by many rounds" {
  layout = Layout { range_count: 1, keys_per_range: 40 }
  simulation = after(Scenario { ..plain, layout, conditions: Conditions { jitter: 60s } }, 200s)
  expect simulation.is_fresh_since(0, 130s) and simulation.is_fresh_since(1, 130s)
}

test "a flood of edits leaves the sweeps their share, and every range fresh" {
  workload = Workload { edits_per_second: 200.0, record_bytes: 600 }
  simulation = after(Scenario { ..plain, workload }, 20s)
  for plant_number, site in simulation.sites {
    expect site.tally.sent_as(:sweep) == 50 and site.plant.unsent_count() > 0
    for replica in simulation.mirror.feeds[plant_number].replicas {
      expect replica.fresh_as_of is some(time) and time >= Moment.epoch() + 14s
    }
  }
}

// If they were alike, a mix-up between plants would go unnoticed.
test "each plant has records of its own" {
  simulation = Simulation.new(plain)
  expect simulation.sites[0].plant.disk != simulation.sites[1].plant.disk
}

test "what's lost on the link changes nothing at the plant" {
  calm = after(plain, 10s)
  rough = after(Scenario { ..plain, conditions: stormy }, 10s)
  expect calm.sites[0].plant == rough.sites[0].plant
}

fn with_outage(victim: Victim, start: Duration, length: Duration) -> Scenario {
  Scenario { ..plain, planned_outages: [(victim, Outage { start, length })] }
}

fn Simulation.is_fresh_since(self, plant_number: Int, time: Duration) -> Bool {
  @mirror.feeds[plant_number].replicas.all(
    replica => replica.fresh_as_of is some(as_of) and as_of >= Moment.epoch() + time
  )
}

test "a cut link ages its own plant's ranges, which recover when it's mended" {
  var simulation = after(with_outage(:link(1), 10s, 20s), 30s)
  expect simulation.sites[1].tally.lost == 200 and simulation.differences(1, 0) > 0
  expect simulation.is_fresh_since(0, 25s)
  expect simulation.is_fresh_since(1, 5s) and not simulation.is_fresh_since(1, 10s)

  simulation.run_until(35s)
  expect simulation.is_fresh_since(1, 30s) and simulation.sites[1].tally.inferred_deletions > 0
}

test "records that are missing, outdated or not yet deleted all count as differences" {
  simulation = after(with_outage(:link(0), 10s, 20s), 30s)
  ends = simulation.both_ends(0, 0) + simulation.both_ends(0, 1)
  missing = ends.count(((held, shown)) => held is not none and shown is none)
  outdated = ends.count(((held, shown)) => held is some(a) and shown is some(b) and a != b)
  undeleted = ends.count(((held, shown)) => held is none and shown is not none)
  expect missing > 0 and outdated > 0 and undeleted > 0
  expect simulation.differences(0, 0) + simulation.differences(0, 1)
    == missing + outdated + undeleted
}

test "a plant that's down edits nothing and sends nothing" {
  simulation = after(with_outage(:plant(0), 10s, 10s), 30s)
  expect simulation.sites.map(site => site.tally.sent.sum()) == [200, 300]
  expect simulation.sites.map(site => site.editor.edits) == [59, 89]
}

test "a restart of no length still starts the plant afresh" {
  simulation = after(with_outage(:plant(0), 10s, 0s), 12s)
  expect simulation.sites.map(site => site.plant.slot) == [20, 120]
}

test "an office that restarts forgets every plant's unfinished sweeps and parity groups" {
  // These ranges are too large for a whole sweep to get through.
  layout = Layout { range_count: 2, keys_per_range: 60 }
  scenario = Scenario { ..with_outage(:office, 10s, 1s), layout, conditions: stormy }
  var simulation = after(scenario, 10s)
  for feed in simulation.mirror.feeds {
    expect feed.decoder != Decoder.new() and not feed.replicas[1].open_sweeps.is_empty()
  }

  simulation.run_slot()
  for feed in simulation.mirror.feeds {
    expect feed.decoder == Decoder.new()
    expect feed.replicas.all(replica => replica.open_sweeps.is_empty())
  }
}

test "each deletion that a cut hid is counted once, when it's inferred" {
  layout = Layout { range_count: 1, keys_per_range: 20 }
  var simulation =
    after(Scenario { ..with_outage(:link(0), 10s, 30s), layout, edits_end: 30s }, 40s)
  hidden = simulation.both_ends(0, 0).count(((held, shown)) => held is none and shown is not none)
  before = simulation.sites[0].tally.inferred_deletions
  simulation.run_until(45s)
  expect simulation.sites[0].tally.inferred_deletions - before == hidden > 1
}

test "a link that damages every frame tells the mirror nothing" {
  simulation = after(Scenario { ..plain, conditions: Conditions { damage: 100.0 } }, 10s)
  expect simulation.sites.all(site => site.tally.damaged == 100)
  expect simulation.mirror == Mirror.new(plain.layout, 2)
}

test "an office that's down hears no plant, but keeps its records" {
  simulation = after(with_outage(:office, 10s, 10s), 20s)
  expect simulation.sites.all(site => site.tally.lost == 100) and simulation.is_fresh_since(0, 5s)
}

test "an office that loses its disk is rebuilt from sweeps alone" {
  var simulation = after(Scenario { ..with_outage(:office_disk, 10s, 1s), edits_end: 5s }, 11s)
  expect simulation.mirror == Mirror.new(plain.layout, 2)

  simulation.run_until(15s)
  expect simulation.total_differences() == 0 and simulation.is_fresh_since(1, 11s)
}

test "with every node restarting at random on bad links, the mirror is honest and catches up" {
  var simulation = Simulation.new(Scenario {
    ..with_outage(:office_disk, 30s, 0s),
    conditions: stormy,
    random_restarts: RandomOutages { mean_uptime: 8s, length: each(0s, 2s) },
    edits_end: 60s,
    seed: each(1..=4),
  })

  simulation.expect_honest_until(100s)
  expect simulation.total_differences() == 0 and simulation.office_restarts.count > 0
  expect simulation.sites.all(site => site.restart_count() > 0)
}

fn with_clocks(scenario: Scenario, ahead: Duration, limit: Duration) -> Scenario {
  Scenario { ..scenario, clocks_ahead: Map.of_pairs([(0, ahead)]), clock_limit: limit }
}

test "with clocks within the limit, the mirror is honest, and keeps the limit if it loses its disk" {
  scenario = Scenario { ..with_outage(:office_disk, 20s, 0s), conditions: stormy, edits_end: 40s }
  var simulation = Simulation.new(with_clocks(scenario, each(1ms, 3s, 5s), 5s))
  simulation.expect_honest_until(70s)
  expect simulation.total_differences() == 0 and simulation.is_fresh_since(0, 45s)
  expect simulation.sites.all(site => site.tally.untrusted_pages == 0)
}

test "a clock that's over the limit changes nothing but its own plant's freshness" {
  scenario = Scenario { ..plain, conditions: stormy }
  right = after(scenario, 30s)
  wrong = after(with_clocks(scenario, 1h, 0s), 30s)
  expect wrong.mirror.feeds[1] == right.mirror.feeds[1]
  expect wrong.sites[0].tally.untrusted_pages > 0
  expect Tally { ..wrong.sites[0].tally, untrusted_pages: 0 } == right.sites[0].tally
  for range, replica in wrong.mirror.feeds[0].replicas {
    expect replica.entries == right.mirror.feeds[0].replicas[range].entries
    expect replica.fresh_as_of is none
  }
}

fn restore_at(start: Duration, length: Duration, backup: Duration) -> (Int, Restore) {
  (0, Restore { outage: Outage { start, length }, backup })
}

test "a restored plant has its backup, and the mirror keeps what it had until it hears more" {
  scenario = Scenario { ..plain, planned_restores: [restore_at(20s, 5s, 8s)] }
  down = after(scenario, 25s)
  backup = after(plain, 8s).sites[0].plant.disk
  expect down.sites[0].plant.disk.sources == backup.sources
  expect down.sites[0].plant.disk.next_turn == backup.next_turn
  expect down.mirror.feeds[0] == after(plain, 20s).mirror.feeds[0] and down.differences(0, 0) > 0
  expect down.mirror.feeds[1] == after(plain, 25s).mirror.feeds[1]
}

test "a restore takes a plant down as a restart does, but isn't counted as one" {
  random_restarts = RandomOutages { mean_uptime: 3s, length: 1s }
  restarted = after(Scenario { ..with_outage(:plant(0), 10s, 10s), random_restarts }, 60s).sites[0]
  planned_restores = [restore_at(10s, 10s, 2s)]
  restored = after(Scenario { ..plain, planned_restores, random_restarts }, 60s).sites[0]
  expect restored.editor.edits == restarted.editor.edits
  expect restored.tally.sent.sum() == restarted.tally.sent.sum()
  expect restored.restores.count == 1 and restored.restart_count() == restarted.restart_count() - 1
}

test "through restores, restarts and bad links, the mirror is honest and catches up" {
  // One backup is restored twice, one undoes a restore, and the last is after the editing stops.
  scenario = Scenario {
    ..plain,
    conditions: Conditions { ..stormy, jitter: each(700ms, 6s) },
    planned_restores: [
      restore_at(15s, 0s, 5s),
      restore_at(17s, 1s, 5s),
      restore_at(30s, 0s, 14s),
      restore_at(45s, 0s, 25s),
    ],
    random_restarts: RandomOutages { mean_uptime: 20s, length: 1s },
    edits_end: 40s,
    seed: each(1..=2),
  }

  var simulation = Simulation.new(with_clocks(scenario, each(0s, 2s), 2s))
  simulation.expect_honest_until(80s)
  expect simulation.total_differences() == 0 and simulation.is_fresh_since(0, 50s)
}

test "a target changes no packet, and a critical range changes only its own plant's" {
  scenario = Scenario { ..plain, conditions: stormy }
  without = after(scenario, 20s)
  watched = after(Scenario { ..scenario, target: 2s }, 20s)
  expect watched.mirror == without.mirror
  expect watched.sites.map(site => (site.plant, site.tally))
    == without.sites.map(site => (site.plant, site.tally))

  favored = after(Scenario { ..scenario, critical: Map.of_pairs([((1, 1), 2s)]) }, 20s)
  expect favored.sites[0].plant == without.sites[0].plant
  expect favored.sites.map(site => site.watches.keys()) == [[], [1]]
  expect favored.mirror.feeds[1] != without.mirror.feeds[1]
}

// The slow way to judge. `reached` has the age that a range reached by the end of each 50ms of the
// run. All of the scenario's times have to be multiples of that.
fn findings_from(reached: [Duration?], target: Duration) -> Findings {
  var findings = Findings {}, run = 0s
  for step in target / 50ms..reached.size {
    end = Moment.epoch() + 50ms * (step + 1)
    is_over = if reached[step] is some(age) { age > target } else { true }
    run = if is_over { run + 50ms } else { 0s }
    if is_over { findings.time_over += 50ms }
    if run > (findings.longest_spell?.length() else 0s) {
      findings.longest_spell = Spell { start: end - run, end }
    }

    findings.worst_age = findings.worst_age.map(worst => max(worst, reached[step] else 0s))
    if reached[step] is none { findings.worst_age = none }
  }

  findings
}

test "whatever happens, the findings are those of asking the mirror for every age all the time" {
  // With this jitter and parity, a slot can renew several ranges, or one range twice.
  scenario = Scenario {
    ..plain,
    layout: Layout { range_count: 3, keys_per_range: 3 },
    conditions: stormy,
    planned_outages: [
      (:link(1), Outage { start: 10s, length: 5s }),
      (:office_disk, Outage { start: each(20.05s, 1h), length: each(0s, 2s) }),
    ],
    planned_restores: [restore_at(25s, 1s, 5s)],
    random_restarts: RandomOutages { mean_uptime: 15s, length: 1s },
    target: 4.05s,
    critical: Map.of_pairs([((0, 1), 2.5s)]),
    seed: each(1..=2),
  }

  (ahead, limit) = each((0s, 0s), (1s, 1s), (1s, 700ms))
  var simulation = Simulation.new(with_clocks(scenario, ahead, limit))
  var reached = List.filled(2, List.filled(3, List<Duration?>()))
  end = 40.05s
  for step in 1..=end / 50ms {
    simulation.run_until(50ms * step)
    for plant_number in 0..2 {
      for range in 0..3 {
        age = simulation.mirror.age_of(plant_number, range, Moment.epoch() + 50ms * step)
        reached[plant_number][range].push(age)
      }
    }
  }

  for plant_number, site in simulation.sites {
    for range in 0..3 {
      target = if plant_number == 0 and range == 1 { 2.5s } else { 4.05s }
      expect site.watches[range].findings_at(Moment.epoch() + end)
        == findings_from(reached[plant_number][range], target)
    }
  }

  expect simulation.sites[1].watches[0].findings_at(Moment.epoch() + end).time_over > 0s
}

test "a range that's lost and confirmed again in one slot is never unknown" {
  scenario = Scenario {
    ..with_outage(:office_disk, 2s, 0s),
    layout: Layout { range_count: 1, keys_per_range: 1 },
    workload: no_edits,
    target: 1s,
  }

  // Every slot renews the range, but for three of parity in a row.
  findings = after(scenario, 3s).sites[1].watches[0].findings_at(Moment.epoch() + 3s)
  expect findings == Findings { worst_age: 400ms }
}

const critical_first = Scenario {
  ..plain,
  schedule: Schedule { ..plain.schedule, critical_first: true },
  critical: Map.of_pairs([((0, 0), 5s), ((1, 1), 5s)]),
}

test "a flood of critical edits leaves the sweeps their share, and every range fresh" {
  workload = Workload { edits_per_second: 200.0, record_bytes: 600 }
  simulation = after(Scenario { ..critical_first, workload }, 20s)
  for plant_number, site in simulation.sites {
    expect site.tally.sent_as(:sweep) == 50 and site.plant.unsent_count() > 8
    expect simulation.is_fresh_since(plant_number, 14s)
  }
}

test "with critical changes first, the mirror is honest through any trouble, and catches up" {
  var simulation = Simulation.new(Scenario {
    ..critical_first,
    workload: Workload { edits_per_second: 9.0, record_bytes: 1000 },
    conditions: stormy,
    planned_restores: [restore_at(15s, 1s, 5s)],
    random_restarts: RandomOutages { mean_uptime: 20s, length: 1s },
    edits_end: 40s,
    seed: each(1..=3),
  })

  simulation.expect_honest_until(90s)
  expect simulation.total_differences() == 0 and simulation.sites[1].tally.recovered > 0
}
