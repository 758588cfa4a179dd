// Runs the plants, their links and the mirror on simulated time, one slot after another.
import random
import ./clocks { ClockLimit }
import ./link { Conditions, Link, Span }
import ./mirror { Mirror }
import ./outages { Outage, Outages, RandomOutages }
import ./plant { Plant, Traffic }
import ./records { Layout }
import ./restores { Restore, Restores }
import ./schedule { Schedule }
import ./targets { BadClock, Target, Watch }
import ./workload { Editor, Workload }

pub type PlantCount = Int where 1 <= it <= 65_535, "has to be from 1 to 65535"

// The clock counts microseconds, and each slot needs a time of its own.
pub type SlotRate = Int where 1 <= it <= 1_000_000

// What an outage takes down. Plants are counted from 0.
pub type Victim =
  | plant(plant_number: Int)
  | link(plant_number: Int)
  | office
  | office_disk  // The office comes back with no records.

pub data Scenario {
  plant_count: PlantCount,
  layout: Layout,
  schedule: Schedule,
  slots_per_second: SlotRate,
  conditions: Conditions,
  workload: Workload,
  edits_end: Duration? = none,
  planned_outages: List<(Victim, Outage)> = [],
  planned_restores: List<(Int, Restore)> = [],  // Each has the plant that it happens to.
  random_restarts: RandomOutages? = none,  // These happen to each plant, and to the office.
  clocks_ahead: Map<Int, Span> = Map(),  // By plant. The other clocks agree with the office's.
  clock_limit: ClockLimit = 0s,
  target: Target? = none,                     // For each range that isn't critical.
  critical: Map<(Int, Int), Target> = Map(),  // By plant and range.
  allowed_over: Span = 0s,                    // How long each range may be over its target in all.
  seed: Int,
}

// What happened on one link. The simulation sees both ends, which no real node could.
pub data Tally {
  sent: [Int; 3] = [0; 3],  // By Traffic.
  lost: Int = 0,            // In a burst, in a cut, or while the office was down.
  damaged: Int = 0,
  recovered: Int = 0,
  inferred_deletions: Int = 0,
  untrusted_pages: Int = 0,
}

pub fn Tally.sent_as(self, traffic: Traffic) -> Int { @sent[Int(traffic)] }

// The tally has what the office noticed, but only the scenario says how the clock was really set.
pub fn Scenario.bad_clock(self, plant_number: Int, tally: Tally) -> BadClock? {
  claim (result is not none)
    == (tally.untrusted_pages > 0 or (@clocks_ahead.get(plant_number) else 0s) > @clock_limit)

  if tally.untrusted_pages > 0 { return :noticed(tally.untrusted_pages) }
  if (@clocks_ahead.get(plant_number) else 0s) > @clock_limit { :unnoticed } else { none }
}

pub type Site {
  pub readonly plant: Plant,
  pub readonly editor: Editor,
  pub readonly tally: Tally = Tally {},
  pub readonly restores: Restores,
  pub readonly watches: Map<Int, Watch>,  // For the ranges that have a target, in key order.
  outages: Outages,                       // The plant's restarts and its restores.
  link: Link,
  cuts: Outages,
  clock_ahead: Span,
  running_time: Duration = 0s,
}

pub type Simulation {
  pub readonly scenario: Scenario,
  pub readonly sites: List<Site>,
  pub readonly mirror: Mirror,
  pub readonly office_restarts: Outages,
  pub readonly office_wipes: Outages,
  slot: Size = 0,
}
  // No watch has missed a change to its range's freshness.
  claim @sites.size == @mirror.feeds.size == @scenario.plant_count
  claim @mirror.layout == @scenario.layout
  claim every plant_number, site in @sites { follow(site.watches, @mirror, plant_number) }

spec fn follow(watches: Map<Int, Watch>, mirror: Mirror, plant_number: Int) -> Bool {
  every range, watch in watches {
    0 <= range < mirror.layout.range_count
      and watch.age == mirror.age_of(plant_number, range, watch.since)
  }
}

pub spec fn go_on_from(watches: Map<Int, Watch>, before: Map<Int, Watch>, now: Moment) -> Bool {
  every range, had in before {
    watches.get(range) is some(watch) and watch.goes_on_from(had, now)
  }
}

// Each part has its own random numbers, so that changing the loss, say, doesn't change the edits.
type Dice = edits | link | outages

fn dice_for(scenario: Scenario, node: Int, dice: Dice) -> random.Rng {
  random.stream(scenario.seed, node * Dice.all.size + Int(dice))
}

fn restores_of(scenario: Scenario, plant_number: Int) -> List<Restore> {
  scenario.planned_restores
    .filter(((each, _)) => each == plant_number)
    .map(((_, restore)) => restore)
}

fn outages_of(scenario: Scenario, victim: Victim) -> Outages {
  var planned =
    scenario.planned_outages.filter(((each, _)) => each == victim).map(((_, outage)) => outage)
  if victim is :plant(plant_number) {
    planned += restores_of(scenario, plant_number).map(restore => restore.outage)
  }

  (random_outages, node) = match victim {
    :plant(plant_number) => (scenario.random_restarts, plant_number)
    :office => (scenario.random_restarts, -1)
    :link(_) | :office_disk => (none, 0)
  }

  Outages.new(planned, random_outages, dice_for(scenario, node, :outages))
}

fn critical_ranges_of(scenario: Scenario, plant_number: Int) -> Set<Int> {
  var ranges = Set<Int>()
  for range in 0..scenario.layout.range_count {
    if scenario.critical.has((plant_number, range)) { ranges.add(range) }
  }

  ranges
}

// Each range that has a target has a new watch for it.
pub spec fn are_new_watches(
  watches: Map<Int, Watch>,
  scenario: Scenario,
  plant_number: Int,
) -> Bool {
  (every range, watch in watches {
    0 <= range < scenario.layout.range_count and watch.age is none and watch.since == Moment.epoch()
  })
    and every range in 0..scenario.layout.range_count {
      watches.get(range)?.target
        == (scenario.critical.get((plant_number, range)) else scenario.target)
    }
}

fn watches_of(scenario: Scenario, plant_number: Int) -> Map<Int, Watch> {
  claim are_new_watches(result, scenario, plant_number)

  var watches = Map<Int, Watch>()
  for range in 0..scenario.layout.range_count {
    target = scenario.critical.get((plant_number, range)) else scenario.target
    if target is some(time) { watches[range] = Watch.new(time) }
  }

  watches
}

fn Site.new(scenario: Scenario, plant_number: Int) -> Site {
  claim are_new_watches(result.watches, scenario, plant_number)

  var editor = Editor.new(scenario.workload, dice_for(scenario, plant_number, :edits))
  disk = editor.fill_disk(scenario.layout, critical_ranges_of(scenario, plant_number))
  Site {
    plant: Plant.boot(plant_number, disk, scenario.schedule),
    editor,
    restores: Restores.new(restores_of(scenario, plant_number)),
    watches: watches_of(scenario, plant_number),
    outages: outages_of(scenario, :plant(plant_number)),
    link: Link.new(scenario.conditions, dice_for(scenario, plant_number, :link)),
    cuts: outages_of(scenario, :link(plant_number)),
    clock_ahead: scenario.clocks_ahead.get(plant_number) else 0s,
  }
}

pub fn Site.restart_count(self) -> Int { @outages.count - @restores.count }

// What the plant's clock says. The link and the office go by the true time.
fn Site.clock(self, elapsed: Duration) -> Moment { Moment.epoch() + elapsed + @clock_ahead }

fn empty_mirror(scenario: Scenario) -> Mirror {
  Mirror.new(scenario.layout, scenario.plant_count, scenario.clock_limit)
}

pub fn Simulation.new(scenario: Scenario) -> Simulation {
  claim result.elapsed() == 0s and result.sites.size == scenario.plant_count
  claim every plant_number, site in result.sites {
    are_new_watches(site.watches, scenario, plant_number)
  }

  Simulation {
    scenario,
    sites: List.filled_by(scenario.plant_count, plant_number => Site.new(scenario, plant_number)),
    mirror: empty_mirror(scenario),
    office_restarts: outages_of(scenario, :office),
    office_wipes: outages_of(scenario, :office_disk),
  }
}

// The time from the start to the next slot.
pub fn Simulation.elapsed(self) -> Duration { 1s * @slot / @scenario.slots_per_second }

// Runs every slot that begins before this time.
pub fn Simulation.run_until(edit self, time: Duration) {
  while @elapsed() < time { @run_slot() }
}

pub fn Simulation.run_slot(edit self) {
  claim @elapsed() >= (old self).elapsed() and @sites.size == (old @sites).size
  claim every plant_number, site in @sites {
    go_on_from(
      site.watches,
      (old @sites)[plant_number].watches,
      Moment.epoch() + (old self).elapsed(),
    )
  }

  elapsed = @elapsed()
  now = Moment.epoch() + elapsed
  @slot += 1
  slot_length = @elapsed() - elapsed
  is_editing = if @scenario.edits_end is some(end) { elapsed <= end } else { true }

  if @office_restarts.advance(elapsed) { @mirror.restart() }
  if @office_wipes.advance(elapsed) { @wipe_office(now) }
  is_office_down = @office_restarts.is_down(elapsed) or @office_wipes.is_down(elapsed)

  for plant_number, edit site in @sites {
    site.begin_outages(elapsed)
    if not site.outages.is_down(elapsed) {
      if is_editing {
        site.editor.make_due_edits(edit site.plant, site.running_time)
      }

      site.send(elapsed)
      site.running_time += slot_length
    }

    if is_office_down {
      site.drop_arrivals(now)
    } else {
      site.deliver(edit @mirror, plant_number, now)
    }
  }
}

fn Simulation.wipe_office(edit self, now: Moment) {
  claim identical(self, Simulation { ..old self, mirror: @mirror, sites: @sites })
  claim every plant_number, site in @sites {
    go_on_from(site.watches, (old @sites)[plant_number].watches, now)
  }

  @mirror = empty_mirror(@scenario)
  for edit site in @sites { site.forget_ages(now) }
}

fn Site.forget_ages(edit self, now: Moment) {
  claim go_on_from(@watches, old @watches, now)
  claim every range, watch in @watches { watch.age is none and (old @watches).has(range) }

  for _, edit watch in @watches { watch.set_age(none, now) }
}

// A restore is one of the plant's outages too. Of several in one slot, only the last leaves a
// trace.
fn Site.begin_outages(edit self, elapsed: Duration) {
  backup = @restores.advance(elapsed, @plant.disk)
  if not @outages.advance(elapsed) { return }
  match take backup {
    some(disk) => @plant = Plant.restore(@plant.number, disk, @plant.schedule, @clock(elapsed))
    none => @plant.restart()
  }
}

fn Site.send(edit self, elapsed: Duration) {
  now = Moment.epoch() + elapsed
  sent = @plant.send(@clock(elapsed))
  @tally.sent[Int(sent.traffic)] += 1
  _ = @cuts.advance(elapsed)
  if @cuts.is_down(elapsed) or not @link.carry(sent.frame, now) { @tally.lost += 1 }
}

fn Site.drop_arrivals(edit self, now: Moment) {
  while @link.next_arrival(now) is not none { @tally.lost += 1 }
}

fn Site.deliver(edit self, edit mirror: Mirror, plant_number: Int, now: Moment) {
  proved require 0 <= plant_number < mirror.feeds.size and follow(@watches, mirror, plant_number)
  claim follow(@watches, mirror, plant_number) and go_on_from(@watches, old @watches, now)
  claim mirror.layout == old mirror.layout and mirror.clock_limit == old mirror.clock_limit
  claim mirror.feeds.size == (old mirror).feeds.size
  claim every other in 0..mirror.feeds.size {
    other == plant_number or identical(mirror.feeds[other], (old mirror).feeds[other])
  }

  while @link.next_arrival(now) is some(frame) {
    invariant follow(@watches, mirror, plant_number) and go_on_from(@watches, old @watches, now)

    receipt = mirror.receive(plant_number, frame, now)
    @tally.damaged += Int(receipt.is_damaged)
    @tally.recovered += Int(receipt.recovered is not none)
    @tally.inferred_deletions += receipt.inferred_deletions
    @tally.untrusted_pages += receipt.untrusted_pages

    // Looking at every range in every slot would be too slow.
    for at, range in receipt.renewed {
      invariant go_on_from(@watches, old @watches, now)
      invariant every watched, watch in @watches {
        0 <= watched < mirror.layout.range_count
          and (receipt.renewed[at..].has(watched)
            or watch.age == mirror.age_of(plant_number, watched, watch.since))
      }

      if edit @watches.get(range) is some(watch) {
        watch.set_age(mirror.age_of(plant_number, range, now), now)
      }
    }
  }
}

// How many of a range's records are missing from the mirror, outdated there, or not yet deleted.
pub fn Simulation.differences(self, plant_number: Int, range: Int) -> Int {
  held = @sites[plant_number].plant.disk.sources[range].records
  replica = @mirror.feeds[plant_number].replicas[range]
  held.count((key, value) => replica.get(key) != value)
    + replica.entries.count((key, entry) => entry.value is not none and not held.has(key))
}
