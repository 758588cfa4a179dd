// What critical ranges, and letting their changes go first, do to the report.
import server/scenarios
import ../main { calm, expect_report, idle, report_of, slow, small, with_tool }

test "critical ranges keep their order through a restart and a restore" with scenarios {
  arguments = "{calm} {idle} {slow} --plants 2 --ranges 5 --duration 60s --critical 1 17 4s"
    + " --critical 1 5 3s --restart 1 20s 2s --restore 1 41s 0s 4s"
  body = """
    After 1m00s, with 0 restarts at the office

    Plant 1: 0 edits, 1 restart, 1 restore, 0 changes waiting
      58 packets sent: 0.0% changes, 0.0% parity, 100.0% sweep
      0 lost, 0 damaged, 0 recovered, 0 deletions inferred
      keys   records  differ  fresh as of  age over the run
      0-4          4       0     3.0s ago  ·▁▂▄▅▆▇▁▂▄▅▆▇█▁▂▃▄▆▇▁▂▃▄▆▇▁▂▃▄▆▇▂▃▄▅▆█▂▃
      5-9          4       0     2.0s ago  ▂▃▂▃▂▃▂▃▂▃▂▃▂▃▄▁▂▁▂▁▂▁▂▁▂▁▂▄▁▂▁▂▁▂▁▂▁▂▁▂
      10-14        5       0     9.0s ago  ···▁▂▄▅▆▇▁▂▄▅▆▇█▁▂▃▄▆▇▁▂▃▄▆▇▂▃▄▅▆█▂▃▄▅▆█
      15-19        4       0     1.0s ago  ▁▂▁▂▁▂▁▂▁▂▁▂▁▂▃▄▂▃▂▃▂▃▂▃▂▃▂▁▂▁▂▁▂▁▂▁▂▁▂▁
      20-24        5       0     6.0s ago  ·····▁▂▄▅▆▇▁▂▄▅▆▇█▁▂▃▄▆▇▁▂▃▄▆▇▂▃▄▅▆█▂▃▄▅
      keys   target  worst age  time over    longest spell  verdict
      5-9      3.0s       5.0s       4.0s  2.0s from 21.0s  missed
      15-19    4.0s       5.0s       1.0s  1.0s from 23.0s  missed

    Plant 2: 0 edits, 0 restarts, 0 changes waiting
      60 packets sent: 0.0% changes, 0.0% parity, 100.0% sweep
      0 lost, 0 damaged, 0 recovered, 0 deletions inferred
      keys   records  differ  fresh as of  age over the run
      0-4          4       0     5.0s ago  ▂▃▄▁▂▄▁▂▃▄▂▃▄▁▂▄▁▂▃▄▂▃▄▁▂▄▁▂▃▄▂▃▄▁▂▄▁▂▃▄
      5-9          3       0     4.0s ago  ▁▂▃▄▂▃▄▁▂▄▁▂▃▄▂▃▄▁▂▄▁▂▃▄▂▃▄▁▂▄▁▂▃▄▂▃▄▁▂▄
      10-14        4       0     3.0s ago  ·▁▂▄▁▂▃▄▂▃▄▁▂▄▁▂▃▄▂▃▄▁▂▄▁▂▃▄▂▃▄▁▂▄▁▂▃▄▂▃
      15-19        4       0     2.0s ago  ··▂▃▄▁▂▄▁▂▃▄▂▃▄▁▂▄▁▂▃▄▂▃▄▁▂▄▁▂▃▄▂▃▄▁▂▄▁▂
      20-24        5       0     1.0s ago  ··▁▂▃▄▂▃▄▁▂▄▁▂▃▄▂▃▄▁▂▄▁▂▃▄▂▃▄▁▂▄▁▂▃▄▂▃▄▁
    """
  expect_report(arguments, body, oldest: "10.0s", targets: "0 met, 2 missed", exit_code: 3)
}

test "on a busy link, a critical range meets a shorter target than the others could"
    with scenarios {
  arguments = "--plants 1 --uptime 0s --damage 0 --edits 200 --duration 20m --target 6m"
    + " --critical 1 1234 1m30s --allowed-over 20s"
  body = """
    After 20m00s, with 0 restarts at the office

    Plant 1: 239,990 edits, 0 restarts, 605 changes waiting
      24,000 packets sent: 63.9% changes, 11.1% parity, 25.0% sweep
      610 lost, 0 damaged, 388 recovered, 39 deletions inferred
      keys       records  differ  fresh as of  age over the run
      0-499          392     155    1m20s ago  ···▁▂▃▁▂▃▂▃▃▄▅▆▇█▁▂▃▁▂▃▁▂▃▂▂▃▂▃▁▂▃▁▂▃▁▂▃
      500-999        375     127    1m03s ago  ·▂▃▃▂▃▁▂▃▁▂▃▁▂▃▁▂▃▄▅▆▂▃▁▂▃▁▂▃▁▂▃▄▅▆▁▂▃▂▂
      1000-1499      393     126    20.2s ago  ▁▁▁▁▁▁▁▂▁▁▁▁▁▁▂▁▁▁▁▁▁▁▁▁▂▁▁▁▂▁▁▁▁▁▁▂▁▁▁▁
      1500-1999      399      87    45.6s ago  ·▁▂▃▁▂▃▁▂▃▁▂▃▂▃▁▂▃▁▂▃▁▂▃▁▂▃▄▅▆▂▂▃▂▃▁▂▃▁▂
      2000-2499      400      52    28.8s ago  ··▁▂▃▂▂▃▂▃▁▂▃▁▂▃▁▂▃▁▂▃▂▂▃▂▃▁▂▃▁▂▃▄▅▆▇██▁
      2500-2999      397      26    12.0s ago  ·····▁▂▃▁▂▃▁▂▃▁▂▃▂▃▁▂▃▁▂▃▄▅▆▁▂▃▁▂▃▂▂▃▂▃▁
      keys       target  worst age  time over  longest spell  verdict
      0-499       6m00s      4m25s       0.0s           none  met
      500-999     6m00s      2m59s       0.0s           none  met
      1000-1499   1m30s      43.4s       0.0s           none  met
      1500-1999   6m00s      3m00s       0.0s           none  met
      2000-2499   6m00s      4m26s       0.0s           none  met
      2500-2999   6m00s      3m00s       0.0s           none  met
    """
  expect_report(arguments, body, oldest: "4m17s", targets: "6 met, 0 missed")
}

test "if every range is critical, the run is the same as with --target" with scenarios {
  // The two plants' ranges have the same keys, and aren't the same ranges.
  critical = "--critical 2 39 9s --critical 1 0 9s --critical 2 19 9s --critical 1 20 9s"
  arguments = "{small} --uptime 0s"
  with_tool(() => {
    expect report_of("{arguments} {critical} --target 1ms") == report_of("{arguments} --target 9s")
  })
}

test "critical changes go first, and the sweeps keep their share" with scenarios {
  arguments = "{calm} --plants 1 --ranges 3 --range-keys 30 --record-bytes 500 --edits 70"
    + " --sweep-share 10 --duration 4s --critical 1 60 3s --critical-first --seed 2341"
  body = """
    After 4.0s, with 0 restarts at the office

    Plant 1: 276 edits, 0 restarts, 27 changes waiting
      80 packets sent: 80.0% changes, 10.0% parity, 10.0% sweep
      0 lost, 0 damaged, 0 recovered, 0 deletions inferred
      keys   records  differ  fresh as of  age over the run
      0-29        24      17      unknown  ········································
      30-59       20      10      unknown  ········································
      60-89       23       0     4.0s ago  ···································█████
      keys   target  worst age  time over   longest spell  verdict
      60-89    3.0s    unknown       1.0s  1.0s from 3.0s  missed
    """
  expect_report(arguments, body, oldest: "4.0s", targets: "0 met, 1 missed", exit_code: 3)
}

test "parity that's due goes before critical changes" with scenarios {
  arguments = "{calm} --plants 1 --ranges 3 --range-keys 40 --edits 400 --sweep-share 1"
    + " --parity-group 4 --parity-depth 2 --duration 4s --critical 1 80 3s --critical-first"
    + " --seed 1"
  body = """
    After 4.0s, with 0 restarts at the office

    Plant 1: 1,580 edits, 0 restarts, 63 changes waiting
      80 packets sent: 78.8% changes, 20.0% parity, 1.3% sweep
      0 lost, 0 damaged, 0 recovered, 0 deletions inferred
      keys    records  differ  fresh as of  age over the run
      0-39         36      37      unknown  ········································
      40-79        32      20      unknown  ········································
      80-119       25       7      unknown  ········································
      keys    target  worst age  time over   longest spell  verdict
      80-119    3.0s    unknown       1.0s  1.0s from 3.0s  missed
    """
  expect_report(arguments, body, oldest: none, targets: "0 met, 1 missed", exit_code: 3)
}

test "changes to two critical ranges go oldest first, and can leave no room for the others"
    with scenarios {
  arguments = "{calm} --plants 1 --ranges 3 --range-keys 20 --record-bytes 700 --edits 100"
    + " --sweep-share 1 --duration 3s --critical 1 20 2s --critical 1 0 2s --critical-first"
    + " --seed 1"
  body = """
    After 3.0s, with 0 restarts at the office

    Plant 1: 295 edits, 0 restarts, 33 changes waiting
      60 packets sent: 98.3% changes, 0.0% parity, 1.7% sweep
      0 lost, 0 damaged, 0 recovered, 0 deletions inferred
      keys   records  differ  fresh as of  age over the run
      0-19        14      10      unknown  ········································
      20-39       19       8      unknown  ········································
      40-59        0      16      unknown  ········································
      keys   target  worst age  time over   longest spell  verdict
      0-19     2.0s    unknown       1.0s  1.0s from 2.0s  missed
      20-39    2.0s    unknown       1.0s  1.0s from 2.0s  missed
    """
  expect_report(arguments, body, oldest: none, targets: "0 met, 2 missed", exit_code: 3)
}

test "critical changes still go first after a restart and a restore" with scenarios {
  arguments = "{calm} --plants 1 --ranges 2 --range-keys 30 --record-bytes 500 --edits 80"
    + " --sweep-share 1 --duration 8s --critical 1 30 5s --restart 1 2s 1s --restore 1 4s 1s 1s"
    + " --critical-first --seed 4"
  body = """
    After 8.0s, with 0 restarts at the office

    Plant 1: 476 edits, 1 restart, 1 restore, 12 changes waiting
      120 packets sent: 97.5% changes, 0.0% parity, 2.5% sweep
      0 lost, 0 damaged, 0 recovered, 0 deletions inferred
      keys   records  differ  fresh as of  age over the run
      0-29        25      12      unknown  ········································
      30-59       26       6      unknown  ········································
      keys   target  worst age  time over   longest spell  verdict
      30-59    5.0s    unknown       3.0s  3.0s from 5.0s  missed
    """
  expect_report(arguments, body, oldest: none, targets: "0 met, 1 missed", exit_code: 3)
}

test "the changes that were overtaken are all sent once the editing stops" with scenarios {
  arguments = "{calm} --plants 1 --ranges 2 --range-keys 30 --record-bytes 500 --edits 80"
    + " --edits-end 2s --sweep-share 1 --duration 20s --critical 1 30 10s --critical-first --seed 1"
  body = """
    After 20.0s, with 0 restarts at the office

    Plant 1: 160 edits, 0 restarts, 0 changes waiting
      400 packets sent: 10.8% changes, 10.0% parity, 79.3% sweep
      0 lost, 0 damaged, 0 recovered, 0 deletions inferred
      keys   records  differ  fresh as of  age over the run
      0-29        22       0     0.6s ago  ·······▃▁▂▁▂▁▂▃▁▂▁▂▁▂▃▁▂▁▂▁▂▃▁▂▁▂▁▂▃▁▂▁▂
      30-59       24       0     0.1s ago  ·····▆▇█▂▁▂▁▂▃▁▂▁▂▁▂▁▂▃▁▂▁▂▁▂▃▁▂▁▂▁▂▃▁▂▁
      keys   target  worst age  time over  longest spell  verdict
      30-59   10.0s       1.5s       0.0s           none  met
    """
  expect_report(arguments, body, oldest: "4.0s", targets: "1 met, 0 missed")
}

test "--critical-first changes nothing at a plant that has no critical range" with scenarios {
  arguments = "{calm} --plants 2 --ranges 2 --range-keys 30 --record-bytes 500 --edits 80"
    + " --sweep-share 1 --duration 3s --critical 1 30 2s --critical-first --seed 1"
  body = """
    After 3.0s, with 0 restarts at the office

    Plant 1: 236 edits, 0 restarts, 15 changes waiting
      60 packets sent: 98.3% changes, 0.0% parity, 1.7% sweep
      0 lost, 0 damaged, 0 recovered, 0 deletions inferred
      keys   records  differ  fresh as of  age over the run
      0-29        21      13      unknown  ········································
      30-59       18       5      unknown  ········································
      keys   target  worst age  time over   longest spell  verdict
      30-59    2.0s    unknown       1.0s  1.0s from 2.0s  missed

    Plant 2: 236 edits, 0 restarts, 13 changes waiting
      60 packets sent: 98.3% changes, 0.0% parity, 1.7% sweep
      0 lost, 0 damaged, 0 recovered, 0 deletions inferred
      keys   records  differ  fresh as of  age over the run
      0-29        22       9      unknown  ········································
      30-59       18       8      unknown  ········································
    """
  expect_report(arguments, body, oldest: none, targets: "0 met, 1 missed", exit_code: 3)
}

test "--critical-first needs no critical range" with scenarios {
  arguments =
    "{calm} --plants 1 --ranges 3 --range-keys 200 --edits 300 --duration 1m --critical-first"
  body = """
    After 1m00s, with 0 restarts at the office

    Plant 1: 17,985 edits, 0 restarts, 212 changes waiting
      1,200 packets sent: 64.3% changes, 10.7% parity, 25.0% sweep
      0 lost, 0 damaged, 0 recovered, 0 deletions inferred
      keys     records  differ  fresh as of  age over the run
      0-199        157      97     8.8s ago  ··▃▄▅▆▇█▃▃▄▅▆▇█▃▃▄▅▆▇█▃▄▅▅▆▇█▃▄▅▆▆▇█▃▄▅▆
      200-399      159      67     5.2s ago  ····▃▄▅▆▇▇█▃▄▅▆▇██▃▄▅▆▇█▃▃▄▅▆▇█▃▄▄▅▆▇█▃▄
      400-599      166      41    12.4s ago  ······▃▄▅▅▆▇█▃▄▅▅▆▇█▃▄▅▆▆▇█▃▄▅▆▇██▃▄▅▆▇█
    """
  expect_report(arguments, body, oldest: "13.6s")
}
