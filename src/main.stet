// The command line: it turns the options into a scenario, runs that and prints the report.
import cli
import io
import ./clocks { ClockLimit }
import ./encoder { Depth, GroupSize, Interleaving }
import ./link { BurstLength, Conditions, Percent, Span, can_lose }
import ./outages { Outage, RandomOutages }
import ./outcome
import ./records { Layout }
import ./report
import ./restores { Restore }
import ./schedule { Schedule, Share, leaves_room_for_changes }
import ./simulation { PlantCount, Scenario, SlotRate, Victim }
import ./targets { Target, can_be_missed }
import ./workload { EditRate, RecordBytes, Workload }

const max_keys = 100_000_000  // In all the plants together.

type Count = Int where it >= 1
type RunLength = Duration where it > 0s, "has to be more than 0s"

// One use of --restore or of --critical, of which only the plant has been checked so far.
data RestoreRequest { plant_number: Int, outage: Outage, backup: Span }
data CriticalRequest { plant_number: Int, key: Int, target: Target }

// Simulates plants that keep an office mirror current over one-way links, and reports how fresh
// each range of keys is known to be.
data Options {
  duration: RunLength = 10m,  // how much time to simulate
  seed: Int = 1,  // the same seed and options give the same run
  plants: PlantCount = 3,  // how many plants there are
  ranges: Count = 6,  // key ranges at each plant
  range_keys: Count = 500,  // keys in each range; at most 100,000,000 over all plants and ranges
  record_bytes: RecordBytes = 120,  // the size of the largest record
  edits: EditRate = 10.0,  // edits a second at each plant, up to 1,000,000
  edits_end: Span?,  // stop editing at this time
  rate: SlotRate = 20,  // packets a second on each link
  sweep_share: Share = 25,  // the share of each link that's reserved for sweeps
  parity_group: GroupSize = 8,  // packets that each parity packet covers
  parity_depth: Depth = 8,  // the longest burst that parity is sure to repair
  loss: Percent = 3.0,  // packets that are lost
  burst: BurstLength = 4.0,  // the mean number of packets lost in a row
  damage: Percent = 0.1,  // packets that arrive damaged
  jitter: Span = 0s,  // delay each packet by up to this, which reorders them
  uptime: Span = 10m,  // each node's mean time between random restarts, or 0s for none
  downtime: Span = 15s,  // how long a random restart takes
  cut: List<(PlantCount, Span, Span)>,  // cut a plant's link
  restart: List<(PlantCount, Span, Span)>,  // restart a plant
  // restart a plant with its disk as it was at BACKUP
  restore: List<(PlantCount, Span, Span, Span)>,
  restart_office: List<(Span, Span)>,  // restart the mirror
  wipe_office: List<(Span, Span)>,  // restart the mirror with an empty disk
  clock_ahead: List<(PlantCount, Span)>,  // set a plant's clock ahead for the whole run
  clock_limit: ClockLimit = 0s,  // the agreed most that any plant's clock is ahead
  target: Target?,  // the oldest that every range should get; exits with 3 if one misses it
  // sweep the range that holds KEY more often, with TIME as its target
  critical: List<(PlantCount, Int, Target)>,
  // send changes to critical ranges ahead of the others; sweeps keep their share
  critical_first: Bool,
  allowed_over: Span = 0s,  // how long each range may be over its target in all
}

Options is cli.Cli {
  sweep_share as "--sweep-share PERCENT"
  loss as "--loss PERCENT"
  damage as "--damage PERCENT"
  cut as "--cut PLANT START LENGTH"
  restart as "--restart PLANT START LENGTH"
  restore as "--restore PLANT START LENGTH BACKUP"
  restart_office as "--restart-office START LENGTH"
  wipe_office as "--wipe-office START LENGTH"
  clock_ahead as "--clock-ahead PLANT TIME"
  clock_limit as "--clock-limit TIME"
  target as "--target TIME"
  critical as "--critical PLANT KEY TIME"
  allowed_over as "--allowed-over TIME"
}

// Fails with a `cli.Error` if the options can't work together.
//
// Only the first mistake that's found is reported. So the order of these lines, and of the checks
// in each, decides which message a user gets.
fn Options.scenario(self) -> Scenario {
  layout = @layout()
  schedule = @schedule()
  conditions = @conditions()
  planned_outages = @planned_outages()
  planned_restores = @planned_restores()
  clocks_ahead = @clocks_ahead()
  (target, critical) = @targets()
  Scenario {
    plant_count: @plants,
    layout,
    schedule,
    slots_per_second: @rate,
    conditions,
    workload: Workload { edits_per_second: @edits, record_bytes: @record_bytes },
    edits_end: @edits_end,
    planned_outages,
    planned_restores,
    random_restarts: if @uptime > 0s {
      RandomOutages { mean_uptime: @uptime, length: @downtime }
    } else {
      none
    },
    clocks_ahead,
    clock_limit: @clock_limit,
    target,
    critical,
    allowed_over: @allowed_over,
    seed: @seed,
  }
}

fn refusal(message: LogLine) -> cli.Error { cli.invalid("mirror", message) }

// The command line counts plants from 1, and their numbers start at 0.
fn Options.plant_number(self, plant: PlantCount, option: Literal) -> Int {
  if plant > @plants { fail refusal("{option} names a plant above --plants") }
  plant - 1
}

fn Options.layout(self) -> Layout {
  if @ranges > max_keys / @plants / @range_keys {
    fail refusal("--plants times --ranges times --range-keys is more than 100,000,000")
  }

  Layout { range_count: @ranges, keys_per_range: @range_keys }
}

fn Options.schedule(self) -> Schedule {
  if not leaves_room_for_changes(@sweep_share, @parity_group) {
    fail refusal(
      "--sweep-share and parity leave no room for changes: lower it, or raise --parity-group"
    )
  }

  interleaving = Interleaving { group_size: @parity_group, depth: @parity_depth }
  Schedule { sweep_share: @sweep_share, interleaving, critical_first: @critical_first }
}

fn Options.conditions(self) -> Conditions {
  if @loss >= 100.0 {
    fail refusal("--loss has to be under 100: to lose everything, use --cut")
  }

  if not can_lose(@loss, @burst) {
    fail refusal("--loss is too high for bursts that short: lower it, or raise --burst")
  }

  Conditions { loss: @loss, burst: @burst, damage: @damage, jitter: @jitter }
}

fn Options.planned_outages(self) -> List<(Victim, Outage)> {
  var planned = List<(Victim, Outage)>()
  for (plant, start, length) in @cut {
    planned.push((:link(@plant_number(plant, "--cut or --restart")), Outage { start, length }))
  }

  for (plant, start, length) in @restart {
    planned.push((:plant(@plant_number(plant, "--cut or --restart")), Outage { start, length }))
  }

  for (start, length) in @restart_office { planned.push((:office, Outage { start, length })) }
  for (start, length) in @wipe_office { planned.push((:office_disk, Outage { start, length })) }
  planned
}

fn Options.planned_restores(self) -> List<(Int, Restore)> {
  requests = @restore.map(((plant, start, length, backup)) => RestoreRequest {
    plant_number: @plant_number(plant, "--restore"),
    outage: Outage { start, length },
    backup,
  })

  if requests.any(each => each.backup > each.outage.start) {
    fail refusal("--restore has a BACKUP after its START")
  }

  requests.map(each => (each.plant_number, Restore { outage: each.outage, backup: each.backup }))
}

fn Options.clocks_ahead(self) -> Map<Int, Span> {
  by_plant =
    Map.of(@clock_ahead, ((plant, ahead)) => (@plant_number(plant, "--clock-ahead"), ahead))
  if by_plant.size < @clock_ahead.size {
    fail refusal("--clock-ahead is given twice for one plant")
  }

  // A clock would stand still at the last Moment.
  if by_plant.any((_, ahead) => Moment.checked_from_micros((ahead + @duration).micros()) is none) {
    fail refusal("--clock-ahead would take a clock past its last date, about 18,000 years on")
  }

  by_plant
}

// Returns the common target, and the critical ranges' own. A range has to be able to miss each.
fn Options.targets(self) -> (Target?, Map<(Int, Int), Target>) {
  if @target is some(common) and common >= @duration {
    fail refusal("--target has to be shorter than --duration")
  }

  critical = @critical_targets()
  var times = critical.values()
  if @target is some(common) { times.push(common) }
  if not times.all(time => can_be_missed(time, @allowed_over, @duration)) {
    fail refusal("--allowed-over plus each target has to be shorter than --duration")
  }

  (@target, critical)
}

// They're by plant and range.
fn Options.critical_targets(self) -> Map<(Int, Int), Target> {
  requests = @critical.map(((plant, key, target)) => {
    CriticalRequest { plant_number: @plant_number(plant, "--critical"), key, target }
  })

  if requests.any(each => each.key < 0 or each.key / @range_keys >= @ranges) {
    fail refusal("--critical has a KEY that's in no range")
  }

  if requests.any(each => each.target >= @duration) {
    fail refusal("--critical has a TIME that isn't shorter than --duration")
  }

  by_range = Map.of(requests, each => ((each.plant_number, each.key / @range_keys), each.target))
  if by_range.size < requests.size { fail refusal("--critical is given twice for one range") }
  by_range
}

fn main() -> u8 {
  options = cli.read<Options>("mirror") catch e { return cli.report(e) }
  scenario = options.scenario() catch e { return cli.report(e) }
  finished = outcome.run(scenario, options.duration)
  text = report.text_of(finished)
  io.with_stdout(add => add(text)) catch e { return io.report(1, "mirror: output was lost: {e}") }
  if finished.missed_targets() > 0 { 3 } else { 0 }
}
