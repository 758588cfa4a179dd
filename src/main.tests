// These tests run the real main on a simulated machine.
import server/scenarios { CommandResult, run_command }
import ./records { KeyCount }

// Tests put these together, and no two of them set the same option.
pub const calm = "--uptime 0s --loss 0 --damage 0"  // Nothing goes wrong at random.
pub const idle = "--edits 0 --record-bytes 1"  // The records are tiny, and never change.
pub const slow = "--range-keys 5 --rate 1"  // Each range is one page, and each slot takes a second.
pub const small = "--plants 2 --ranges 2 --range-keys 20 --duration 20s"

pub fn with_tool(scene: fn()) { scenarios.run(main, autostart: false, scene) }

pub fn report_of(arguments: Str, exit_code: Int = 0) -> Text {
  outcome = run_command(arguments)
  expect outcome.exit_code == exit_code and outcome.stderr == ""
  outcome.stdout
}

// Checks a whole report, which is its body, the legend and any count of targets. `oldest` is the
// age that the legend gives to the tallest bar.
pub fn expect_report(
  arguments: Str,
  body: Str,
  oldest: Str?,
  targets: Str? = none,
  exit_code: Int = 0,
) {
  scale = if oldest is some(age) { "█ is up to {age} old, and " } else { "" }
  last_lines = if targets is some(count) { "\nTargets: {count}\n" } else { "" }
  expected = """
    {body}

    The mirror knows that it has every edit made before "fresh as of". Only the simulation
    knows how many records differ from the plant's.
    In the ages, {scale}· means no complete sweep yet.
    {last_lines}
    """
  with_tool(() => { expect report_of(arguments, exit_code) == expected })
}

fn scenario_for(arguments: Str) -> Scenario {
  cli.parse<Options>("mirror", arguments.words().list()).scenario()
}

test "every option reaches the scenario" {
  // No value here is a default, and no two options have the same one.
  arguments = "--seed 2 --plants 4 --ranges 5 --range-keys 6 --record-bytes 7 --edits 8.5"
    + " --edits-end 9s --rate 10 --sweep-share 11 --parity-group 12 --parity-depth 13 --loss 14"
    + " --burst 15 --damage 16 --jitter 17ms --uptime 18s --downtime 19s --cut 1 20s 21s"
    + " --cut 2 22s 23s --restart 4 24s 25s --restart-office 26s 27s --wipe-office 28s 29s"
    + " --clock-ahead 3 30s --clock-ahead 1 31s --clock-limit 32s"
    + " --restore 2 35s 33s 34s --restore 4 38s 36s 37s --target 39s --allowed-over 40s"
    + " --critical 3 29 41s --critical 1 6 42s --critical-first"
  expect scenario_for(arguments) == Scenario {
    plant_count: 4,
    layout: Layout { range_count: 5, keys_per_range: 6 },
    schedule: Schedule {
      sweep_share: 11,
      interleaving: Interleaving { group_size: 12, depth: 13 },
      critical_first: true,
    },
    slots_per_second: 10,
    conditions: Conditions { loss: 14.0, burst: 15.0, damage: 16.0, jitter: 17ms },
    workload: Workload { edits_per_second: 8.5, record_bytes: 7 },
    edits_end: 9s,
    planned_outages: [
      (:link(0), Outage { start: 20s, length: 21s }),
      (:link(1), Outage { start: 22s, length: 23s }),
      (:plant(3), Outage { start: 24s, length: 25s }),
      (:office, Outage { start: 26s, length: 27s }),
      (:office_disk, Outage { start: 28s, length: 29s }),
    ],
    planned_restores: [
      (1, Restore { outage: Outage { start: 35s, length: 33s }, backup: 34s }),
      (3, Restore { outage: Outage { start: 38s, length: 36s }, backup: 37s }),
    ],
    random_restarts: RandomOutages { mean_uptime: 18s, length: 19s },
    clocks_ahead: Map.of_pairs([(2, 30s), (0, 31s)]),
    clock_limit: 32s,
    target: 39s,
    critical: Map.of_pairs([((2, 4), 41s), ((0, 1), 42s)]),
    allowed_over: 40s,
    seed: 2,
  }

  expect scenario_for("--uptime 0s").random_restarts is none
}

const too_many_keys = "--plants times --ranges times --range-keys is more than 100,000,000"
const not_a_time = "has to be a length of time, such as 250ms, 30s or 1h30m"

fn expect_refusal(arguments: Str, message: Str) {
  expect run_command(arguments)
    == CommandResult { exit_code: 2, stderr: "mirror: {message} (see --help)\n" }
}

test "options that can't work are refused" with scenarios {
  with_tool(() => {
    expect_refusal("--plants 0", "--plants: has to be from 1 to 65535")
    expect_refusal("--duration 0s", "--duration: has to be more than 0s")
    expect_refusal("--cut 4 1s 1s", "--cut or --restart names a plant above --plants")
    expect_refusal("--restart 4 1s 1s", "--cut or --restart names a plant above --plants")
    expect_refusal("--ranges 65537 --range-keys 65536", too_many_keys)
    expect_refusal("--loss 100", "--loss has to be under 100: to lose everything, use --cut")
    expect_refusal(
      "--loss 81",
      "--loss is too high for bursts that short: lower it, or raise --burst",
    )
    expect_refusal(
      "--sweep-share 89",
      "--sweep-share and parity leave no room for changes: lower it, or raise --parity-group",
    )
  })
}

test "clocks that can't work are refused" with scenarios {
  with_tool(() => {
    expect_refusal("--clock-ahead 4 1s", "--clock-ahead names a plant above --plants")
    expect_refusal(
      "--clock-ahead 1 1s --clock-ahead 1 2s",
      "--clock-ahead is given twice for one plant",
    )
    expect_refusal(
      "--clock-ahead 1 200000000h",
      "--clock-ahead would take a clock past its last date, about 18,000 years on",
    )
    expect_refusal("--clock-ahead 1 -1s", "--clock-ahead {not_a_time}")
    expect_refusal("--clock-limit -1s", "--clock-limit {not_a_time}")
  })
}

test "restores that can't work are refused" with scenarios {
  with_tool(() => {
    expect_refusal("--restore 4 1s 1s 1s", "--restore names a plant above --plants")
    expect_refusal("--restore 1 20s 5s 21s", "--restore has a BACKUP after its START")
    for times in ["-1s 1s 0s", "1s -1s 0s", "1s 1s -1s"] {
      expect_refusal("--restore 1 {times}", "--restore {not_a_time}")
    }
  })
}

test "targets that can't work are refused" with scenarios {
  with_tool(() => {
    expect_refusal("--target 0s", "--target: a target has to be more than 0s")
    expect_refusal("--duration 5m --target 5m", "--target has to be shorter than --duration")
    expect_refusal("--target -1s", "--target {not_a_time}")
    expect_refusal("--allowed-over -1s", "--allowed-over {not_a_time}")
  })
}

test "critical ranges keep their order through a restart and a restore" with scenarios {
  arguments = "{calm} {idle} {slow} --plants 2 --ranges 5 --duration 60s --critical 1 17 4s"
    + " --critical 1 5 3s --restart 1 20s 2s --restore 1 41s 0s 4s"
  body = """
    After 1m00s, with 0 restarts at the office

    Plant 1: 0 edits, 1 restart, 1 restore, 0 changes waiting
      58 packets sent: 0.0% changes, 0.0% parity, 100.0% sweep
      0 lost, 0 damaged, 0 recovered, 0 deletions inferred
      keys   records  differ  fresh as of  age over the run
      0-4          4       0     3.0s ago  ·▁▂▄▅▆▇▁▂▄▅▆▇█▁▂▃▄▆▇▁▂▃▄▆▇▁▂▃▄▆▇▂▃▄▅▆█▂▃
      5-9          4       0     2.0s ago  ▂▃▂▃▂▃▂▃▂▃▂▃▂▃▄▁▂▁▂▁▂▁▂▁▂▁▂▄▁▂▁▂▁▂▁▂▁▂▁▂
      10-14        5       0     9.0s ago  ···▁▂▄▅▆▇▁▂▄▅▆▇█▁▂▃▄▆▇▁▂▃▄▆▇▂▃▄▅▆█▂▃▄▅▆█
      15-19        4       0     1.0s ago  ▁▂▁▂▁▂▁▂▁▂▁▂▁▂▃▄▂▃▂▃▂▃▂▃▂▃▂▁▂▁▂▁▂▁▂▁▂▁▂▁
      20-24        5       0     6.0s ago  ·····▁▂▄▅▆▇▁▂▄▅▆▇█▁▂▃▄▆▇▁▂▃▄▆▇▂▃▄▅▆█▂▃▄▅
      keys   target  worst age  time over    longest spell  verdict
      5-9      3.0s       5.0s       4.0s  2.0s from 21.0s  missed
      15-19    4.0s       5.0s       1.0s  1.0s from 23.0s  missed

    Plant 2: 0 edits, 0 restarts, 0 changes waiting
      60 packets sent: 0.0% changes, 0.0% parity, 100.0% sweep
      0 lost, 0 damaged, 0 recovered, 0 deletions inferred
      keys   records  differ  fresh as of  age over the run
      0-4          4       0     5.0s ago  ▂▃▄▁▂▄▁▂▃▄▂▃▄▁▂▄▁▂▃▄▂▃▄▁▂▄▁▂▃▄▂▃▄▁▂▄▁▂▃▄
      5-9          3       0     4.0s ago  ▁▂▃▄▂▃▄▁▂▄▁▂▃▄▂▃▄▁▂▄▁▂▃▄▂▃▄▁▂▄▁▂▃▄▂▃▄▁▂▄
      10-14        4       0     3.0s ago  ·▁▂▄▁▂▃▄▂▃▄▁▂▄▁▂▃▄▂▃▄▁▂▄▁▂▃▄▂▃▄▁▂▄▁▂▃▄▂▃
      15-19        4       0     2.0s ago  ··▂▃▄▁▂▄▁▂▃▄▂▃▄▁▂▄▁▂▃▄▂▃▄▁▂▄▁▂▃▄▂▃▄▁▂▄▁▂
      20-24        5       0     1.0s ago  ··▁▂▃▄▂▃▄▁▂▄▁▂▃▄▂▃▄▁▂▄▁▂▃▄▂▃▄▁▂▄▁▂▃▄▂▃▄▁
    """
  expect_report(arguments, body, oldest: "10.0s", targets: "0 met, 2 missed", exit_code: 3)
}

test "on a busy link, a critical range meets a shorter target than the others could"
    with scenarios {
  arguments = "--plants 1 --uptime 0s --damage 0 --edits 200 --duration 20m --target 6m"
    + " --critical 1 1234 1m30s --allowed-over 20s"
  body = """
    After 20m00s, with 0 restarts at the office

    Plant 1: 239,990 edits, 0 restarts, 605 changes waiting
      24,000 packets sent: 63.9% changes, 11.1% parity, 25.0% sweep
      610 lost, 0 damaged, 388 recovered, 39 deletions inferred
      keys       records  differ  fresh as of  age over the run
      0-499          392     155    1m20s ago  ···▁▂▃▁▂▃▂▃▃▄▅▆▇█▁▂▃▁▂▃▁▂▃▂▂▃▂▃▁▂▃▁▂▃▁▂▃
      500-999        375     127    1m03s ago  ·▂▃▃▂▃▁▂▃▁▂▃▁▂▃▁▂▃▄▅▆▂▃▁▂▃▁▂▃▁▂▃▄▅▆▁▂▃▂▂
      1000-1499      393     126    20.2s ago  ▁▁▁▁▁▁▁▂▁▁▁▁▁▁▂▁▁▁▁▁▁▁▁▁▂▁▁▁▂▁▁▁▁▁▁▂▁▁▁▁
      1500-1999      399      87    45.6s ago  ·▁▂▃▁▂▃▁▂▃▁▂▃▂▃▁▂▃▁▂▃▁▂▃▁▂▃▄▅▆▂▂▃▂▃▁▂▃▁▂
      2000-2499      400      52    28.8s ago  ··▁▂▃▂▂▃▂▃▁▂▃▁▂▃▁▂▃▁▂▃▂▂▃▂▃▁▂▃▁▂▃▄▅▆▇██▁
      2500-2999      397      26    12.0s ago  ·····▁▂▃▁▂▃▁▂▃▁▂▃▂▃▁▂▃▁▂▃▄▅▆▁▂▃▁▂▃▂▂▃▂▃▁
      keys       target  worst age  time over  longest spell  verdict
      0-499       6m00s      4m25s       0.0s           none  met
      500-999     6m00s      2m59s       0.0s           none  met
      1000-1499   1m30s      43.4s       0.0s           none  met
      1500-1999   6m00s      3m00s       0.0s           none  met
      2000-2499   6m00s      4m26s       0.0s           none  met
      2500-2999   6m00s      3m00s       0.0s           none  met
    """
  expect_report(arguments, body, oldest: "4m17s", targets: "6 met, 0 missed")
}

test "if every range is critical, the run is the same as with --target" with scenarios {
  // The two plants' ranges have the same keys, and aren't the same ranges.
  critical = "--critical 2 39 9s --critical 1 0 9s --critical 2 19 9s --critical 1 20 9s"
  arguments = "{small} --uptime 0s"
  with_tool(() => {
    expect report_of("{arguments} {critical} --target 1ms") == report_of("{arguments} --target 9s")
  })
}

test "critical ranges that can't work are refused" with scenarios {
  with_tool(() => {
    expect_refusal("--critical 4 0 1s", "--critical names a plant above --plants")
    for key in [-1, 3000, 1 << 32] {
      expect_refusal("--critical 1 {key} 1s", "--critical has a KEY that's in no range")
    }

    expect_refusal("--critical 1 0 0s", "--critical: a target has to be more than 0s")
    expect_refusal("--critical 1 0 -1s", "--critical {not_a_time}")
    expect_refusal("--critical 1 0 10m", "--critical has a TIME that isn't shorter than --duration")
    expect_refusal(
      "--critical 1 0 30s --critical 1 499 1m",
      "--critical is given twice for one range",
    )
  })
}

test "critical changes go first, and the sweeps keep their share" with scenarios {
  arguments = "{calm} --plants 1 --ranges 3 --range-keys 30 --record-bytes 500 --edits 70"
    + " --sweep-share 10 --duration 4s --critical 1 60 3s --critical-first --seed 2341"
  body = """
    After 4.0s, with 0 restarts at the office

    Plant 1: 276 edits, 0 restarts, 27 changes waiting
      80 packets sent: 80.0% changes, 10.0% parity, 10.0% sweep
      0 lost, 0 damaged, 0 recovered, 0 deletions inferred
      keys   records  differ  fresh as of  age over the run
      0-29        24      17      unknown  ········································
      30-59       20      10      unknown  ········································
      60-89       23       0     4.0s ago  ···································█████
      keys   target  worst age  time over   longest spell  verdict
      60-89    3.0s    unknown       1.0s  1.0s from 3.0s  missed
    """
  expect_report(arguments, body, oldest: "4.0s", targets: "0 met, 1 missed", exit_code: 3)
}

test "parity that's due goes before critical changes" with scenarios {
  arguments = "{calm} --plants 1 --ranges 3 --range-keys 40 --edits 400 --sweep-share 1"
    + " --parity-group 4 --parity-depth 2 --duration 4s --critical 1 80 3s --critical-first"
    + " --seed 1"
  body = """
    After 4.0s, with 0 restarts at the office

    Plant 1: 1,580 edits, 0 restarts, 63 changes waiting
      80 packets sent: 78.8% changes, 20.0% parity, 1.3% sweep
      0 lost, 0 damaged, 0 recovered, 0 deletions inferred
      keys    records  differ  fresh as of  age over the run
      0-39         36      37      unknown  ········································
      40-79        32      20      unknown  ········································
      80-119       25       7      unknown  ········································
      keys    target  worst age  time over   longest spell  verdict
      80-119    3.0s    unknown       1.0s  1.0s from 3.0s  missed
    """
  expect_report(arguments, body, oldest: none, targets: "0 met, 1 missed", exit_code: 3)
}

test "changes to two critical ranges go oldest first, and can leave no room for the others"
    with scenarios {
  arguments = "{calm} --plants 1 --ranges 3 --range-keys 20 --record-bytes 700 --edits 100"
    + " --sweep-share 1 --duration 3s --critical 1 20 2s --critical 1 0 2s --critical-first"
    + " --seed 1"
  body = """
    After 3.0s, with 0 restarts at the office

    Plant 1: 295 edits, 0 restarts, 33 changes waiting
      60 packets sent: 98.3% changes, 0.0% parity, 1.7% sweep
      0 lost, 0 damaged, 0 recovered, 0 deletions inferred
      keys   records  differ  fresh as of  age over the run
      0-19        14      10      unknown  ········································
      20-39       19       8      unknown  ········································
      40-59        0      16      unknown  ········································
      keys   target  worst age  time over   longest spell  verdict
      0-19     2.0s    unknown       1.0s  1.0s from 2.0s  missed
      20-39    2.0s    unknown       1.0s  1.0s from 2.0s  missed
    """
  expect_report(arguments, body, oldest: none, targets: "0 met, 2 missed", exit_code: 3)
}

test "--critical-first changes nothing at a plant that has no critical range" with scenarios {
  arguments = "{calm} --plants 2 --ranges 2 --range-keys 30 --record-bytes 500 --edits 80"
    + " --sweep-share 1 --duration 3s --critical 1 30 2s --critical-first --seed 1"
  body = """
    After 3.0s, with 0 restarts at the office

    Plant 1: 236 edits, 0 restarts, 15 changes waiting
      60 packets sent: 98.3% changes, 0.0% parity, 1.7% sweep
      0 lost, 0 damaged, 0 recovered, 0 deletions inferred
      keys   records  differ  fresh as of  age over the run
      0-29        21      13      unknown  ········································
      30-59       18       5      unknown  ········································
      keys   target  worst age  time over   longest spell  verdict
      30-59    2.0s    unknown       1.0s  1.0s from 2.0s  missed

    Plant 2: 236 edits, 0 restarts, 13 changes waiting
      60 packets sent: 98.3% changes, 0.0% parity, 1.7% sweep
      0 lost, 0 damaged, 0 recovered, 0 deletions inferred
      keys   records  differ  fresh as of  age over the run
      0-29        22       9      unknown  ········································
      30-59       18       8      unknown  ········································
    """
  expect_report(arguments, body, oldest: none, targets: "0 met, 1 missed", exit_code: 3)
}

test "critical changes still go first after a restart and a restore" with scenarios {
  arguments = "{calm} --plants 1 --ranges 2 --range-keys 30 --record-bytes 500 --edits 80"
    + " --sweep-share 1 --duration 8s --critical 1 30 5s --restart 1 2s 1s --restore 1 4s 1s 1s"
    + " --critical-first --seed 4"
  body = """
    After 8.0s, with 0 restarts at the office

    Plant 1: 476 edits, 1 restart, 1 restore, 12 changes waiting
      120 packets sent: 97.5% changes, 0.0% parity, 2.5% sweep
      0 lost, 0 damaged, 0 recovered, 0 deletions inferred
      keys   records  differ  fresh as of  age over the run
      0-29        25      12      unknown  ········································
      30-59       26       6      unknown  ········································
      keys   target  worst age  time over   longest spell  verdict
      30-59    5.0s    unknown       3.0s  3.0s from 5.0s  missed
    """
  expect_report(arguments, body, oldest: none, targets: "0 met, 1 missed", exit_code: 3)
}

test "the changes that were overtaken are all sent once the editing stops" with scenarios {
  arguments = "{calm} --plants 1 --ranges 2 --range-keys 30 --record-bytes 500 --edits 80"
    + " --edits-end 2s --sweep-share 1 --duration 20s --critical 1 30 10s --critical-first --seed 1"
  body = """
    After 20.0s, with 0 restarts at the office

    Plant 1: 160 edits, 0 restarts, 0 changes waiting
      400 packets sent: 10.8% changes, 10.0% parity, 79.3% sweep
      0 lost, 0 damaged, 0 recovered, 0 deletions inferred
      keys   records  differ  fresh as of  age over the run
      0-29        22       0     0.6s ago  ·······▃▁▂▁▂▁▂▃▁▂▁▂▁▂▃▁▂▁▂▁▂▃▁▂▁▂▁▂▃▁▂▁▂
      30-59       24       0     0.1s ago  ·····▆▇█▂▁▂▁▂▃▁▂▁▂▁▂▁▂▃▁▂▁▂▁▂▃▁▂▁▂▁▂▃▁▂▁
      keys   target  worst age  time over  longest spell  verdict
      30-59   10.0s       1.5s       0.0s           none  met
    """
  expect_report(arguments, body, oldest: "4.0s", targets: "1 met, 0 missed")
}

test "--critical-first needs no critical range" with scenarios {
  arguments =
    "{calm} --plants 1 --ranges 3 --range-keys 200 --edits 300 --duration 1m --critical-first"
  body = """
    After 1m00s, with 0 restarts at the office

    Plant 1: 17,985 edits, 0 restarts, 212 changes waiting
      1,200 packets sent: 64.3% changes, 10.7% parity, 25.0% sweep
      0 lost, 0 damaged, 0 recovered, 0 deletions inferred
      keys     records  differ  fresh as of  age over the run
      0-199        157      97     8.8s ago  ··▃▄▅▆▇█▃▃▄▅▆▇█▃▃▄▅▆▇█▃▄▅▅▆▇█▃▄▅▆▆▇█▃▄▅▆
      200-399      159      67     5.2s ago  ····▃▄▅▆▇▇█▃▄▅▆▇██▃▄▅▆▇█▃▃▄▅▆▇█▃▄▄▅▆▇█▃▄
      400-599      166      41    12.4s ago  ······▃▄▅▅▆▇█▃▄▅▅▆▇█▃▄▅▆▆▇█▃▄▅▆▇██▃▄▅▆▇█
    """
  expect_report(arguments, body, oldest: "13.6s")
}

test "--help describes --critical-first, which takes no value" with scenarios {
  with_tool(() => {
    help = report_of("--help")
    line = help.lines().first_where(each => each.contains("--critical-first")) else panic("no line")
    expect line.words().list().join(" ")
      == "--critical-first send changes to critical ranges ahead of the others; sweeps keep their share"
    expect run_command("--critical-first 1").exit_code == 2
  })
}

const cannot_miss = "--allowed-over plus each target has to be shorter than --duration"

test "a target that a range could meet with no record at all is refused" with scenarios {
  with_tool(() => {
    all_lost = "--plants 1 --uptime 0s --ranges 1 --cut 1 0s 10m"
    expect_refusal("{all_lost} --target 5m --allowed-over 5m", cannot_miss)
    expect_refusal("--duration 1m --target 10s --critical 2 0 40s --allowed-over 20s", cannot_miss)
  })
}

// This only reads the options, so that it can ask about runs that would take too long.
fn is_accepted(arguments: Str) -> Bool {
  _ = scenario_for(arguments) catch _ { return false }
  true
}

test "runs that can't finish aren't accepted" {
  expect not is_accepted(each("--ranges 1 --range-keys 4294967296", "--edits 1e300 --duration 1s"))
}

test "a run that's too large is refused by the option's name, and --help gives the limits"
    with scenarios {
  with_tool(() => {
    expect_refusal("--plants 2 --ranges 1000 --range-keys 50001", too_many_keys)
    expect_refusal("--ranges {Int.max_value()} --range-keys {Int.max_value()}", too_many_keys)
    expect_refusal(
      "--plants 1 --edits 1000001 --duration 1s",
      "--edits: can't be more than 1,000,000",
    )
    help = report_of("--help")
    expect help.contains("keys in each range; at most 100,000,000 over all plants and ranges")
    expect help.contains("edits a second at each plant, up to 1,000,000")
  })
}

type Nudge = Int where -1 <= it <= 1

test "a run is accepted just if it has at most 100,000,000 keys, however they're split up" (
  plants: PlantCount,
  size: KeyCount,
  any_size: KeyCount,
  nudge: Nudge,
) {
  other_size = each(any_size, max(100_000_000 / (plants * size) + nudge, 1))
  (ranges, range_keys) = each((size, other_size), (other_size, size))
  expect is_accepted("--plants {plants} --ranges {ranges} --range-keys {range_keys}")
    == (i128(plants) * ranges * range_keys <= 100_000_000)
}

test "a rate of edits is accepted just if it's from 0 to 1,000,000" (any_rate: F64, nudge: Nudge) {
  rate = each(any_rate, 1_000_000.0 + F64(nudge) / 1000.0)
  expect is_accepted("--edits {rate}") == (0.0 <= rate <= 1_000_000.0)
}
