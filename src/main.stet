// The command line: it turns the options into a scenario, runs that and prints the report.
import cli
import io
import ./clocks { ClockLimit }
import ./encoder { Depth, GroupSize, Interleaving }
import ./link { BurstLength, Conditions, Percent, Span, can_lose }
import ./outages { Outage, RandomOutages }
import ./records { Layout }
import ./report { Report }
import ./restores { Restore }
import ./schedule { Schedule, Share, leaves_room_for_changes }
import ./simulation { PlantCount, Scenario, SlotRate, Victim }
import ./targets { Target, can_be_missed }
import ./workload { EditRate, RecordBytes, Workload }

const max_keys = 100_000_000  // In all the plants together.

type Count = Int where it >= 1
type RunLength = Duration where it > 0s, "has to be more than 0s"

// A clock would stand still at the last Moment.
fn fits_on_a_clock(time: Duration) -> Bool { Moment.checked_from_micros(time.micros()) is not none }

fn by_plant_and_range(
  critical: [(PlantCount, Int, Target)],
  range_keys: Count,
) -> Map<(Int, Int), Target> {
  Map.of(critical, ((plant, key, target)) => ((plant - 1, key / range_keys), target))
}

// Simulates plants that keep an office mirror current over one-way links, and reports how fresh
// each range of keys is known to be.
data Options {
  duration: RunLength = 10m,  // how much time to simulate
  seed: Int = 1,  // the same seed and options give the same run
  plants: PlantCount = 3,  // how many plants there are
  ranges: Count = 6,  // key ranges at each plant
  range_keys: Count = 500,  // keys in each range; at most 100,000,000 over all plants and ranges
  record_bytes: RecordBytes = 120,  // the size of the largest record
  edits: EditRate = 10.0,  // edits a second at each plant, up to 1,000,000
  edits_end: Span?,  // stop editing at this time
  rate: SlotRate = 20,  // packets a second on each link
  sweep_share: Share = 25,  // the share of each link that's reserved for sweeps
  parity_group: GroupSize = 8,  // packets that each parity packet covers
  parity_depth: Depth = 8,  // the longest burst that parity is sure to repair
  loss: Percent = 3.0,  // packets that are lost
  burst: BurstLength = 4.0,  // the mean number of packets lost in a row
  damage: Percent = 0.1,  // packets that arrive damaged
  jitter: Span = 0s,  // delay each packet by up to this, which reorders them
  uptime: Span = 10m,  // each node's mean time between random restarts, or 0s for none
  downtime: Span = 15s,  // how long a random restart takes
  cut: List<(PlantCount, Span, Span)>,  // cut a plant's link
  restart: List<(PlantCount, Span, Span)>,  // restart a plant
  // restart a plant with its disk as it was at BACKUP
  restore: List<(PlantCount, Span, Span, Span)>,
  restart_office: List<(Span, Span)>,  // restart the mirror
  wipe_office: List<(Span, Span)>,  // restart the mirror with an empty disk
  clock_ahead: List<(PlantCount, Span)>,  // set a plant's clock ahead for the whole run
  clock_limit: ClockLimit = 0s,  // the agreed most that any plant's clock is ahead
  target: Target?,  // the oldest that every range should get; exits with 3 if one misses it
  // sweep the range that holds KEY more often, with TIME as its target
  critical: List<(PlantCount, Int, Target)>,
  // send changes to critical ranges ahead of the others; sweeps keep their share
  critical_first: Bool,
  allowed_over: Span = 0s,  // how long each range may be over its target in all
}
  where ranges <= max_keys / plants / range_keys,
    "--plants times --ranges times --range-keys is more than 100,000,000",
    leaves_room_for_changes(sweep_share, parity_group),
    "--sweep-share and parity leave no room for changes: lower it, or raise --parity-group",
    loss < 100.0, "--loss has to be under 100: to lose everything, use --cut",
    can_lose(loss, burst), "--loss is too high for bursts that short: lower it, or raise --burst",
    (cut + restart).all(((plant, _, _)) => plant <= plants),
    "--cut or --restart names a plant above --plants",
    restore.all(((plant, _, _, _)) => plant <= plants), "--restore names a plant above --plants",
    restore.all(((_, start, _, backup)) => backup <= start),
    "--restore has a BACKUP after its START",
    clock_ahead.all(((plant, _)) => plant <= plants), "--clock-ahead names a plant above --plants",
    Map.of_pairs(clock_ahead).size == clock_ahead.size,
    "--clock-ahead is given twice for one plant",
    clock_ahead.all(((_, ahead)) => fits_on_a_clock(ahead + duration)),
    "--clock-ahead would take a clock past its last date, about 18,000 years on",
    (target else 0s) < duration, "--target has to be shorter than --duration",
    critical.all(((plant, _, _)) => plant <= plants), "--critical names a plant above --plants",
    critical.all(((_, key, _)) => key >= 0 and key / range_keys < ranges),
    "--critical has a KEY that's in no range",
    critical.all(((_, _, time)) => time < duration),
    "--critical has a TIME that isn't shorter than --duration",
    by_plant_and_range(critical, range_keys).size == critical.size,
    "--critical is given twice for one range",
    (target is none or target is some(common) and can_be_missed(common, allowed_over, duration))
      and critical.all(((_, _, time)) => can_be_missed(time, allowed_over, duration)),
    "--allowed-over plus each target has to be shorter than --duration"

Options is cli.Cli {
  sweep_share as "--sweep-share PERCENT"
  loss as "--loss PERCENT"
  damage as "--damage PERCENT"
  cut as "--cut PLANT START LENGTH"
  restart as "--restart PLANT START LENGTH"
  restore as "--restore PLANT START LENGTH BACKUP"
  restart_office as "--restart-office START LENGTH"
  wipe_office as "--wipe-office START LENGTH"
  clock_ahead as "--clock-ahead PLANT TIME"
  clock_limit as "--clock-limit TIME"
  target as "--target TIME"
  critical as "--critical PLANT KEY TIME"
  allowed_over as "--allowed-over TIME"
}

// The command line counts plants from 1.
fn Options.planned_outages(self) -> List<(Victim, Outage)> {
  var planned = List<(Victim, Outage)>()
  for (plant, start, length) in @cut { planned.push((:link(plant - 1), Outage { start, length })) }
  for (plant, start, length) in @restart {
    planned.push((:plant(plant - 1), Outage { start, length }))
  }

  for (start, length) in @restart_office { planned.push((:office, Outage { start, length })) }
  for (start, length) in @wipe_office { planned.push((:office_disk, Outage { start, length })) }
  planned
}

fn Options.scenario(self) -> Scenario {
  interleaving = Interleaving { group_size: @parity_group, depth: @parity_depth }
  Scenario {
    plant_count: @plants,
    layout: Layout { range_count: @ranges, keys_per_range: @range_keys },
    schedule: Schedule { sweep_share: @sweep_share, interleaving, critical_first: @critical_first },
    slots_per_second: @rate,
    conditions: Conditions { loss: @loss, burst: @burst, damage: @damage, jitter: @jitter },
    workload: Workload { edits_per_second: @edits, record_bytes: @record_bytes },
    edits_end: @edits_end,
    planned_outages: @planned_outages(),
    planned_restores: @restore.map(((plant, start, length, backup)) => {
      (plant - 1, Restore { outage: Outage { start, length }, backup })
    }),
    random_restarts: if @uptime > 0s {
      RandomOutages { mean_uptime: @uptime, length: @downtime }
    } else {
      none
    },
    clocks_ahead: Map.of(@clock_ahead, ((plant, ahead)) => (plant - 1, ahead)),
    clock_limit: @clock_limit,
    target: @target,
    critical: by_plant_and_range(@critical, @range_keys),
    allowed_over: @allowed_over,
    seed: @seed,
  }
}

fn main() -> u8 {
  options = cli.read<Options>("mirror") catch e { return cli.report(e) }
  Report { text, missed_targets } = report.run(options.scenario(), options.duration)
  io.with_stdout(add => add(text)) catch e { return io.report(1, "mirror: output was lost: {e}") }
  if missed_targets > 0 { 3 } else { 0 }
}
