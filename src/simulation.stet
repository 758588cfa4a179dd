// Runs the plants, their links and the mirror on simulated time, one slot after another.
import random
import ./link { Conditions, Link }
import ./mirror { Mirror }
import ./plant { Plant, Traffic }
import ./records { Layout }
import ./schedule { Schedule }
import ./workload { Editor, Workload }

pub type PlantCount = Int where 1 <= it <= u16.max_value()

// The clock counts microseconds, and each slot needs a time of its own.
pub type SlotRate = Int where 1 <= it <= 1_000_000

pub data Scenario {
  plant_count: PlantCount,
  layout: Layout,
  schedule: Schedule,
  slots_per_second: SlotRate,
  conditions: Conditions,
  workload: Workload,
  edits_end: Duration? = none,
  seed: Int,
}

// What happened on one link. The simulation sees both ends, which no real node could.
pub data Tally {
  sent: [Int; 3] = [0; 3],  // By Traffic.
  lost: Int = 0,
  damaged: Int = 0,
  recovered: Int = 0,
  inferred_deletions: Int = 0,
}

pub fn Tally.sent_as(self, traffic: Traffic) -> Int { @sent[Int(traffic)] }

pub type Site {
  pub readonly plant: Plant,
  pub readonly editor: Editor,
  pub readonly tally: Tally = Tally {},
  link: Link,
}

pub type Simulation {
  pub readonly scenario: Scenario,
  pub readonly sites: List<Site>,
  pub readonly mirror: Mirror,
  slot: Size = 0,
}

// Each part has its own random numbers, so that changing the loss, say, doesn't change the edits.
type Dice = edits | link

fn dice_for(scenario: Scenario, node: Int, dice: Dice) -> random.Rng {
  random.stream(scenario.seed, node * Dice.all.size + Int(dice))
}

fn Site.new(scenario: Scenario, index: Int) -> Site {
  var editor = Editor.new(scenario.workload, dice_for(scenario, index, :edits))
  plant = Plant.boot(editor.fill_disk(scenario.layout), scenario.schedule)
  Site { plant, editor, link: Link.new(scenario.conditions, dice_for(scenario, index, :link)) }
}

pub fn Simulation.new(scenario: Scenario) -> Simulation {
  Simulation {
    scenario,
    sites: List.filled_by(scenario.plant_count, index => Site.new(scenario, index)),
    mirror: Mirror.new(scenario.layout, scenario.plant_count),
  }
}

// The time from the start to the next slot.
pub fn Simulation.elapsed(self) -> Duration { 1s * @slot / @scenario.slots_per_second }

// Runs every slot that begins before this time.
pub fn Simulation.run_until(edit self, time: Duration) {
  while @elapsed() < time { @run_slot() }
}

pub fn Simulation.run_slot(edit self) {
  elapsed = @elapsed()
  now = Moment.epoch() + elapsed
  for index, edit site in @sites {
    site.editor.catch_up(edit site.plant, min(elapsed, @scenario.edits_end else elapsed))
    site.send(now)
    site.deliver(edit @mirror, index, now)
  }

  @slot += 1
}

fn Site.send(edit self, now: Moment) {
  sent = @plant.send(now)
  @tally.sent[Int(sent.traffic)] += 1
  if not @link.carry(sent.frame, now) { @tally.lost += 1 }
}

fn Site.deliver(edit self, edit mirror: Mirror, index: Int, now: Moment) {
  while @link.next_arrival(now) is some(frame) {
    receipt = mirror.receive(index, frame, now)
    @tally.damaged += Int(receipt.is_damaged)
    @tally.recovered += Int(receipt.recovered is not none)
    @tally.inferred_deletions += receipt.inferred_deletions
  }
}

// How many of a range's records are missing from the mirror, outdated there, or not yet deleted.
pub fn Simulation.differences(self, plant: Int, range: Int) -> Int {
  held = @sites[plant].plant.disk.sources[range].records
  replica = @mirror.feeds[plant].replicas[range]
  held.count((key, value) => replica.get(key) != value)
    + replica.entries.count((key, entry) => entry.value is not none and not held.has(key))
}
