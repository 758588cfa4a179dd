// The tests of which options the command accepts and refuses, and the helpers that the tests in
// src/command/ share with them. They run the real main on a simulated machine.
import server/scenarios { CommandResult, run_command }
import ./records { KeyCount }

// Tests put these together, and no two of them set the same option.
pub const calm = "--uptime 0s --loss 0 --damage 0"  // Nothing goes wrong at random.
pub const idle = "--edits 0 --record-bytes 1"  // The records are tiny, and never change.
pub const slow = "--range-keys 5 --rate 1"  // Each range is one page, and each slot takes a second.
pub const small = "--plants 2 --ranges 2 --range-keys 20 --duration 20s"

const too_many_keys = "--plants times --ranges times --range-keys is more than 100,000,000"
const not_a_time = "has to be a length of time, such as 250ms, 30s or 1h30m"
const cannot_miss = "--allowed-over plus each target has to be shorter than --duration"

type Nudge = Int where -1 <= it <= 1

pub fn with_tool(scene: fn()) { scenarios.run(main, autostart: false, scene) }

pub fn report_of(arguments: Str, exit_code: Int = 0) -> Text {
  outcome = run_command(arguments)
  expect outcome.exit_code == exit_code and outcome.stderr == ""
  outcome.stdout
}

// Checks a whole report, which is its body, the legend and any count of targets. `oldest` is the
// age that the legend gives to the tallest bar.
pub fn expect_report(
  arguments: Str,
  body: Str,
  oldest: Str?,
  targets: Str? = none,
  exit_code: Int = 0,
) {
  scale = if oldest is some(age) { "█ is up to {age} old, and " } else { "" }
  last_lines = if targets is some(count) { "\nTargets: {count}\n" } else { "" }
  expected = """
    {body}

    The mirror knows that it has every edit made before "fresh as of". Only the simulation
    knows how many records differ from the plant's.
    In the ages, {scale}· means no complete sweep yet.
    {last_lines}
    """
  with_tool(() => { expect report_of(arguments, exit_code) == expected })
}

fn expect_refusal(arguments: Str, message: Str) {
  expect run_command(arguments)
    == CommandResult { exit_code: 2, stderr: "mirror: {message} (see --help)\n" }
}

fn scenario_for(arguments: Str) -> Scenario {
  cli.parse<Options>("mirror", arguments.words().list()).scenario()
}

// This only reads the options, so that it can ask about runs that would take too long.
fn is_accepted(arguments: Str) -> Bool {
  _ = scenario_for(arguments) catch _ { return false }
  true
}

test "every option reaches the scenario" {
  // No value here is a default, and no two options have the same one.
  arguments = "--seed 2 --plants 4 --ranges 5 --range-keys 6 --record-bytes 7 --edits 8.5"
    + " --edits-end 9s --rate 10 --sweep-share 11 --parity-group 12 --parity-depth 13 --loss 14"
    + " --burst 15 --damage 16 --jitter 17ms --uptime 18s --downtime 19s --cut 1 20s 21s"
    + " --cut 2 22s 23s --restart 4 24s 25s --restart-office 26s 27s --wipe-office 28s 29s"
    + " --clock-ahead 3 30s --clock-ahead 1 31s --clock-limit 32s"
    + " --restore 2 35s 33s 34s --restore 4 38s 36s 37s --target 39s --allowed-over 40s"
    + " --critical 3 29 41s --critical 1 6 42s --critical-first"
  expect scenario_for(arguments) == Scenario {
    plant_count: 4,
    layout: Layout { range_count: 5, keys_per_range: 6 },
    schedule: Schedule {
      sweep_share: 11,
      interleaving: Interleaving { group_size: 12, depth: 13 },
      critical_first: true,
    },
    slots_per_second: 10,
    conditions: Conditions { loss: 14.0, burst: 15.0, damage: 16.0, jitter: 17ms },
    workload: Workload { edits_per_second: 8.5, record_bytes: 7 },
    edits_end: 9s,
    planned_outages: [
      (:link(0), Outage { start: 20s, length: 21s }),
      (:link(1), Outage { start: 22s, length: 23s }),
      (:plant(3), Outage { start: 24s, length: 25s }),
      (:office, Outage { start: 26s, length: 27s }),
      (:office_disk, Outage { start: 28s, length: 29s }),
    ],
    planned_restores: [
      (1, Restore { outage: Outage { start: 35s, length: 33s }, backup: 34s }),
      (3, Restore { outage: Outage { start: 38s, length: 36s }, backup: 37s }),
    ],
    random_restarts: RandomOutages { mean_uptime: 18s, length: 19s },
    clocks_ahead: Map.of_pairs([(2, 30s), (0, 31s)]),
    clock_limit: 32s,
    target: 39s,
    critical: Map.of_pairs([((2, 4), 41s), ((0, 1), 42s)]),
    allowed_over: 40s,
    seed: 2,
  }

  expect scenario_for("--uptime 0s").random_restarts is none
}

test "--help describes --critical-first, which takes no value" with scenarios {
  with_tool(() => {
    help = report_of("--help")
    line = help.lines().first_where(each => each.contains("--critical-first")) else panic("no line")
    expect line.words().list().join(" ")
      == "--critical-first send changes to critical ranges ahead of the others; sweeps keep their share"
    expect run_command("--critical-first 1").exit_code == 2
  })
}

test "options that can't work are refused" with scenarios {
  with_tool(() => {
    expect_refusal("--plants 0", "--plants: has to be from 1 to 65535")
    expect_refusal("--duration 0s", "--duration: has to be more than 0s")
    expect_refusal("--cut 4 1s 1s", "--cut or --restart names a plant above --plants")
    expect_refusal("--restart 4 1s 1s", "--cut or --restart names a plant above --plants")
    expect_refusal("--ranges 65537 --range-keys 65536", too_many_keys)
    expect_refusal("--loss 100", "--loss has to be under 100: to lose everything, use --cut")
    expect_refusal(
      "--loss 81",
      "--loss is too high for bursts that short: lower it, or raise --burst",
    )
    for share in ["--sweep-share 89", "--sweep-share 80 --parity-group 4"] {
      expect_refusal(
        share,
        "--sweep-share and parity leave no room for changes: lower it, or raise --parity-group",
      )
    }
  })
}

test "runs that can't finish aren't accepted" {
  expect not is_accepted(each("--ranges 1 --range-keys 4294967296", "--edits 1e300 --duration 1s"))
}

test "a run that's too large is refused by the option's name, and --help gives the limits"
    with scenarios {
  with_tool(() => {
    expect_refusal("--plants 2 --ranges 1000 --range-keys 50001", too_many_keys)
    expect_refusal("--ranges {Int.max_value()} --range-keys {Int.max_value()}", too_many_keys)
    expect_refusal(
      "--plants 1 --edits 1000001 --duration 1s",
      "--edits: can't be more than 1,000,000",
    )
    help = report_of("--help")
    expect help.contains("keys in each range; at most 100,000,000 over all plants and ranges")
    expect help.contains("edits a second at each plant, up to 1,000,000")
  })
}

test "a run is accepted just if it has at most 100,000,000 keys, however they're split up" (
  plants: PlantCount,
  size: KeyCount,
  any_size: KeyCount,
  nudge: Nudge,
) {
  other_size = each(any_size, max(100_000_000 / (plants * size) + nudge, 1))
  (ranges, range_keys) = each((size, other_size), (other_size, size))
  expect is_accepted("--plants {plants} --ranges {ranges} --range-keys {range_keys}")
    == (i128(plants) * ranges * range_keys <= 100_000_000)
}

test "a rate of edits is accepted just if it's from 0 to 1,000,000" (any_rate: F64, nudge: Nudge) {
  rate = each(any_rate, 1_000_000.0 + F64(nudge) / 1000.0)
  expect is_accepted("--edits {rate}") == (0.0 <= rate <= 1_000_000.0)
}

test "restores that can't work are refused" with scenarios {
  with_tool(() => {
    expect_refusal("--restore 4 1s 1s 1s", "--restore names a plant above --plants")
    expect_refusal(
      "--plants 2 --restore 3 1s 1s 0s --critical 3 0 1s",
      "--restore names a plant above --plants",
    )
    expect_refusal("--restore 1 20s 5s 21s", "--restore has a BACKUP after its START")
    for times in ["-1s 1s 0s", "1s -1s 0s", "1s 1s -1s"] {
      expect_refusal("--restore 1 {times}", "--restore {not_a_time}")
    }
  })
}

test "clocks that can't work are refused" with scenarios {
  with_tool(() => {
    expect_refusal("--clock-ahead 4 1s", "--clock-ahead names a plant above --plants")
    expect_refusal(
      "--clock-ahead 1 1s --clock-ahead 1 2s",
      "--clock-ahead is given twice for one plant",
    )
    expect_refusal(
      "--clock-ahead 1 200000000h",
      "--clock-ahead would take a clock past its last date, about 18,000 years on",
    )
    expect_refusal("--clock-ahead 1 -1s", "--clock-ahead {not_a_time}")
    expect_refusal("--clock-limit -1s", "--clock-limit {not_a_time}")
  })
}

test "targets that can't work are refused" with scenarios {
  with_tool(() => {
    expect_refusal("--target 0s", "--target: a target has to be more than 0s")
    expect_refusal("--duration 5m --target 5m", "--target has to be shorter than --duration")
    expect_refusal("--target -1s", "--target {not_a_time}")
    expect_refusal("--allowed-over -1s", "--allowed-over {not_a_time}")
  })
}

test "critical ranges that can't work are refused" with scenarios {
  with_tool(() => {
    expect_refusal("--critical 4 0 1s", "--critical names a plant above --plants")
    for key in [-1, 3000, 1 << 32] {
      expect_refusal("--critical 1 {key} 1s", "--critical has a KEY that's in no range")
    }

    expect_refusal("--critical 1 0 0s", "--critical: a target has to be more than 0s")
    expect_refusal("--critical 1 0 -1s", "--critical {not_a_time}")
    expect_refusal("--critical 1 0 10m", "--critical has a TIME that isn't shorter than --duration")
    expect_refusal(
      "--critical 1 0 30s --critical 1 499 1m",
      "--critical is given twice for one range",
    )
  })
}

test "a target that a range could meet with no record at all is refused" with scenarios {
  with_tool(() => {
    all_lost = "--plants 1 --uptime 0s --ranges 1 --cut 1 0s 10m"
    expect_refusal("{all_lost} --target 5m --allowed-over 5m", cannot_miss)
    expect_refusal("--duration 1m --target 10s --critical 2 0 40s --allowed-over 20s", cannot_miss)
  })
}

// Each has the start of its message. They're in the order that the command looks for them.
const mistakes: List<(Text, Text)> = [
  ("--ranges 100000", "--plants times --ranges"),
  ("--sweep-share 89", "--sweep-share and parity"),
  ("--loss 100", "--loss has to be under 100"),
  ("--loss 81", "--loss is too high"),
  ("--restart 4 1s 1s", "--cut or --restart names a plant"),
  ("--restore 4 1s 1s 0s", "--restore names a plant"),
  ("--restore 1 1s 1s 2s", "--restore has a BACKUP"),
  ("--clock-ahead 4 1s", "--clock-ahead names a plant"),
  ("--clock-ahead 2 1s --clock-ahead 2 1s", "--clock-ahead is given twice"),
  ("--clock-ahead 1 200000000h", "--clock-ahead would take"),
  ("--target 10m", "--target has to be shorter"),
  ("--critical 4 0 1s", "--critical names a plant"),
  ("--critical 3 -1 1s", "--critical has a KEY"),
  ("--critical 2 0 10m", "--critical has a TIME"),
  ("--critical 1 0 1s --critical 1 1 1s", "--critical is given twice"),
  ("--target 5m --allowed-over 5m", "--allowed-over plus each target"),
]

test "of several mistakes, the first in that order is reported, even if it's typed last"
    with scenarios {
  with_tool(() => {
    var arguments = "--seed 1"
    for (mistake, message) in mistakes.reversed() {
      arguments += " {mistake}"
      outcome = run_command(arguments)
      expect outcome.exit_code == 2 and outcome.stderr.starts_with("mirror: {message}")
    }
  })
}
