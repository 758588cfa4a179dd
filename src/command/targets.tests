// How the report judges ranges against their targets.
import server/scenarios { run_command }
import ../main { calm, expect_report, idle, report_of, slow, small, with_tool }

test "a target catches the cuts that fall between samples" with scenarios {
  arguments = "{calm} {idle} {slow} --plants 1 --ranges 2 --duration 20m --cut 1 305s 18s"
    + " --cut 1 664s 24s --target 15s"
  body = """
    After 20m00s, with 0 restarts at the office

    Plant 1: 0 edits, 0 restarts, 0 changes waiting
      1,200 packets sent: 0.0% changes, 10.7% parity, 89.3% sweep
      42 lost, 0 damaged, 0 recovered, 0 deletions inferred
      keys  records  differ  fresh as of  age over the run
      0-4         4       0     2.0s ago  ▂▂▂▂▂▂▂▂▂▂▂█▂▂▂▂▂▂▂▂▂▂▂█▂▂▂▂▂▂▂▂▂▂▂█▂▂▂▂
      5-9         4       0     1.0s ago  ▁▁▁▁▁▁▃▁▁▁▁▄▁▁▁▁▁▁▃▁▁▁▁▄▁▁▁▁▁▁▃▁▁▁▁▄▁▁▁▁
      keys  target  worst age  time over      longest spell  verdict
      0-4    15.0s      26.0s      16.0s  11.0s from 11m17s  missed
      5-9    15.0s      26.0s      16.0s  11.0s from 11m18s  missed
    """
  expect_report(arguments, body, oldest: "8.0s", targets: "0 met, 2 missed", exit_code: 3)
}

test "exactly the target is met, and the clock limit counts toward it" with scenarios {
  arguments = "{calm} {idle} {slow} --plants 2 --ranges 2 --duration 40s --clock-ahead 1 2s"
    + " --clock-limit 2s --target 2s"
  body = """
    After 40.0s, with 0 restarts at the office

    Plant 1: 0 edits, 0 restarts, 0 changes waiting
      40 packets sent: 0.0% changes, 0.0% parity, 100.0% sweep
      0 lost, 0 damaged, 0 recovered, 0 deletions inferred
      keys  records  differ  fresh as of  age over the run
      0-4         4       0     2.0s ago  ▂▄▂▄▂▄▂▄▂▄▂▄▂▄▂▄▂▄▂▄▂▄▂▄▂▄▂▄▂▄▂▄▂▄▂▄▂▄▂▄
      5-9         4       0     1.0s ago  ·▂▄▂▄▂▄▂▄▂▄▂▄▂▄▂▄▂▄▂▄▂▄▂▄▂▄▂▄▂▄▂▄▂▄▂▄▂▄▂
      keys  target  worst age  time over  longest spell  verdict
      0-4     2.0s       2.0s       0.0s           none  met
      5-9     2.0s       2.0s       0.0s           none  met

    Plant 2: 0 edits, 0 restarts, 0 changes waiting
      40 packets sent: 0.0% changes, 0.0% parity, 100.0% sweep
      0 lost, 0 damaged, 0 recovered, 0 deletions inferred
      keys  records  differ  fresh as of  age over the run
      0-4         4       0     4.0s ago  ▆█▆█▆█▆█▆█▆█▆█▆█▆█▆█▆█▆█▆█▆█▆█▆█▆█▆█▆█▆█
      5-9         3       0     3.0s ago  ·▆█▆█▆█▆█▆█▆█▆█▆█▆█▆█▆█▆█▆█▆█▆█▆█▆█▆█▆█▆
      keys  target  worst age  time over    longest spell  verdict
      0-4     2.0s       4.0s      38.0s  38.0s from 2.0s  missed
      5-9     2.0s       4.0s      38.0s  38.0s from 2.0s  missed
    """
  expect_report(arguments, body, oldest: "4.0s", targets: "2 met, 2 missed", exit_code: 3)
}

test "an unknown age is over, and a range may be over for exactly the time allowed" with scenarios {
  arguments = "{calm} {idle} {slow} --plants 1 --ranges 3 --duration 60s --wipe-office 20s 4s"
    + " --target 5s --allowed-over 5s"
  body = """
    After 1m00s, with 0 restarts and 1 lost disk at the office

    Plant 1: 0 edits, 0 restarts, 0 changes waiting
      60 packets sent: 0.0% changes, 0.0% parity, 100.0% sweep
      4 lost, 0 damaged, 0 recovered, 0 deletions inferred
      keys   records  differ  fresh as of  age over the run
      0-4          4       0     3.0s ago  ▄█▄█▄█▄█▄█▄█▄···▄█▄█▄█▄█▄█▄█▄█▄█▄█▄█▄█▄█
      5-9          4       0     2.0s ago  ▂▆▂▆▂▆▂▆▂▆▂▆▂···▂▆▂▆▂▆▂▆▂▆▂▆▂▆▂▆▂▆▂▆▂▆▂▆
      10-14        5       0     1.0s ago  ·▃▇▃▇▃▇▃▇▃▇▃▇····▃▇▃▇▃▇▃▇▃▇▃▇▃▇▃▇▃▇▃▇▃▇▃
      keys   target  worst age  time over    longest spell  verdict
      0-4      5.0s    unknown       4.0s  4.0s from 20.0s  met
      5-9      5.0s    unknown       5.0s  5.0s from 20.0s  met
      10-14    5.0s    unknown       6.0s  6.0s from 20.0s  missed
    """
  expect_report(arguments, body, oldest: "3.0s", targets: "2 met, 1 missed", exit_code: 3)
}

test "a range keeps its age through a restore, and can still meet its target" with scenarios {
  arguments = "{calm} {idle} {slow} --plants 2 --ranges 2 --duration 40s --restore 2 10s 3s 5s"
    + " --target 6s"
  body = """
    After 40.0s, with 0 restarts at the office

    Plant 1: 0 edits, 0 restarts, 0 changes waiting
      40 packets sent: 0.0% changes, 0.0% parity, 100.0% sweep
      0 lost, 0 damaged, 0 recovered, 0 deletions inferred
      keys  records  differ  fresh as of  age over the run
      0-4         4       0     2.0s ago  ▂▃▂▃▂▃▂▃▂▃▂▃▂▃▂▃▂▃▂▃▂▃▂▃▂▃▂▃▂▃▂▃▂▃▂▃▂▃▂▃
      5-9         4       0     1.0s ago  ·▂▃▂▃▂▃▂▃▂▃▂▃▂▃▂▃▂▃▂▃▂▃▂▃▂▃▂▃▂▃▂▃▂▃▂▃▂▃▂
      keys  target  worst age  time over  longest spell  verdict
      0-4     6.0s       2.0s       0.0s           none  met
      5-9     6.0s       2.0s       0.0s           none  met

    Plant 2: 0 edits, 0 restarts, 1 restore, 0 changes waiting
      37 packets sent: 0.0% changes, 0.0% parity, 100.0% sweep
      0 lost, 0 damaged, 0 recovered, 0 deletions inferred
      keys  records  differ  fresh as of  age over the run
      0-4         4       0     2.0s ago  ▂▃▂▃▂▃▂▃▂▃▄▆▇█▂▃▂▃▂▃▂▃▂▃▂▃▂▃▂▃▂▃▂▃▂▃▂▃▂▃
      5-9         3       0     1.0s ago  ·▂▃▂▃▂▃▂▃▂▃▄▆▂▃▂▃▂▃▂▃▂▃▂▃▂▃▂▃▂▃▂▃▂▃▂▃▂▃▂
      keys  target  worst age  time over  longest spell  verdict
      0-4     6.0s       6.0s       0.0s           none  met
      5-9     6.0s       4.0s       0.0s           none  met
    """
  expect_report(arguments, body, oldest: "6.0s", targets: "4 met, 0 missed")
}

test "a verdict goes by exact times, though the report rounds them up" with scenarios {
  // Each of the five slots leaves the range a microsecond over, before the next renews it.
  arguments = "{calm} {idle} {slow} --plants 1 --ranges 1 --duration 5s --target 999999us"
  row = "  0-4     1.0s       1.0s       0.1s  0.1s from 1.0s"
  with_tool(() => {
    expect report_of("{arguments} --allowed-over 5us").contains("{row}  met\n")
    expect report_of("{arguments} --allowed-over 4us", exit_code: 3).contains("{row}  missed\n")
  })
}

test "with no target, the time allowed over changes nothing" with scenarios {
  arguments = "{small} --uptime 0s"
  with_tool(() => {
    expect report_of("{arguments} --allowed-over 5s") == report_of(arguments)
  })
}

test "a range that never gets a record misses its target, if only just" with scenarios {
  arguments = "{calm} {idle} {slow} --plants 1 --ranges 1 --duration 60s --cut 1 0s 60s"
    + " --target 30s --allowed-over 29999ms"
  body = """
    After 1m00s, with 0 restarts at the office

    Plant 1: 0 edits, 0 restarts, 0 changes waiting
      60 packets sent: 0.0% changes, 0.0% parity, 100.0% sweep
      60 lost, 0 damaged, 0 recovered, 0 deletions inferred
      keys  records  differ  fresh as of  age over the run
      0-4         0       4      unknown  ········································
      keys  target  worst age  time over     longest spell  verdict
      0-4    30.0s    unknown      30.0s  30.0s from 30.0s  missed
    """
  expect_report(arguments, body, oldest: none, targets: "0 met, 1 missed", exit_code: 3)
}

type Seconds = Int where 1 <= it <= 6

test "where nothing arrives, a run is refused or misses all its targets, whatever its times" (
  duration: Seconds,
  target: Seconds?,
  critical: [Seconds?; 2],
  allowed_over: Seconds,
) with scenarios {
  var arguments = "{calm} {idle} {slow} --plants 1 --ranges 2 --cut 1 0s 1h --duration {duration}s"
    + " --allowed-over {allowed_over - 1}s"
  if target is some(time) { arguments += " --target {time}s" }
  for range, own in critical {
    if own is some(time) { arguments += " --critical 1 {5 * range} {time}s" }
  }

  longest = [target, critical[0], critical[1]].filter_map(time => time).max()
  with_tool(() => {
    outcome = run_command(arguments)
    expect not outcome.stdout.contains("  met\n")
    if longest is some(time) and time + allowed_over - 1 >= duration {
      expect outcome.exit_code == 2 and outcome.stdout == ""
      expect outcome.stderr.contains("--allowed-over") == (time < duration)
    } else {
      expect outcome.exit_code == if longest is none { 0 } else { 3 }
    }
  })
}
