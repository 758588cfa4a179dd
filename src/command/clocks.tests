// What the report says when a plant's clock is ahead.
import server/scenarios
import ../main { calm, expect_report, idle, slow, small }

test "a clock that's ahead by the limit is trusted, and every age allows for it" with scenarios {
  arguments = "{calm} {idle} {small} --clock-ahead 1 2s --clock-limit 2s"
  body = """
    After 20.0s, with 0 restarts at the office

    Plant 1: 0 edits, 0 restarts, 0 changes waiting
      400 packets sent: 0.0% changes, 10.0% parity, 90.0% sweep
      0 lost, 0 damaged, 0 recovered, 0 deletions inferred
      keys   records  differ  fresh as of  age over the run
      0-19        17       0     0.1s ago  ▁▁▁▁▁▁▁▁▁▁▁▁▁▁▁▁▁▁▁▁▁▁▁▁▁▁▁▁▁▁▁▁▁▁▁▂▁▁▁▁
      20-39       20       0     0.1s ago  ▁▁▁▁▁▁▁▁▁▁▁▁▁▁▁▁▁▁▁▁▁▁▁▁▁▁▁▁▁▁▁▁▁▁▁▁▁▁▁▁

    Plant 2: 0 edits, 0 restarts, 0 changes waiting
      400 packets sent: 0.0% changes, 10.0% parity, 90.0% sweep
      0 lost, 0 damaged, 0 recovered, 0 deletions inferred
      keys   records  differ  fresh as of  age over the run
      0-19        15       0     2.1s ago  ▇▇▇▇▇▇█▇▇▇▇▇▇█▇▇▇▇▇▇▇█▇▇▇▇▇▇▇▇▇▇▇▇▇█▇▇▇▇
      20-39       18       0     2.1s ago  ▇▇▇▇▇▇▇▇▇▇▇▇▇█▇▇▇▇▇▇█▇▇▇▇▇▇▇█▇▇▇▇▇▇█▇▇▇▇
    """
  expect_report(arguments, body, oldest: "2.4s")
}

test "a clock that's further ahead gives records, a warning and no freshness" with scenarios {
  arguments = "{calm} {idle} {small} --clock-ahead 1 2001ms --clock-limit 2s"
  body = """
    After 20.0s, with 0 restarts at the office

    Plant 1: 0 edits, 0 restarts, 0 changes waiting
      400 packets sent: 0.0% changes, 10.0% parity, 90.0% sweep
      0 lost, 0 damaged, 0 recovered, 0 deletions inferred
      clock too far ahead: 360 pages not trusted
      keys   records  differ  fresh as of  age over the run
      0-19        17       0      unknown  ········································
      20-39       20       0      unknown  ········································

    Plant 2: 0 edits, 0 restarts, 0 changes waiting
      400 packets sent: 0.0% changes, 10.0% parity, 90.0% sweep
      0 lost, 0 damaged, 0 recovered, 0 deletions inferred
      keys   records  differ  fresh as of  age over the run
      0-19        15       0     2.1s ago  ▇▇▇▇▇▇█▇▇▇▇▇▇█▇▇▇▇▇▇▇█▇▇▇▇▇▇▇▇▇▇▇▇▇█▇▇▇▇
      20-39       18       0     2.1s ago  ▇▇▇▇▇▇▇▇▇▇▇▇▇█▇▇▇▇▇▇█▇▇▇▇▇▇▇█▇▇▇▇▇▇█▇▇▇▇
    """
  expect_report(arguments, body, oldest: "2.4s")
}

test "a bad clock that the office didn't notice is reported with no target too" with scenarios {
  arguments = "{calm} {idle} {slow} --plants 1 --ranges 1 --duration 20s --jitter 300ms"
    + " --clock-ahead 1 1s"
  body = """
    After 20.0s, with 0 restarts at the office

    Plant 1: 0 edits, 0 restarts, 0 changes waiting
      20 packets sent: 0.0% changes, 0.0% parity, 100.0% sweep
      0 lost, 0 damaged, 0 recovered, 0 deletions inferred
      clock too far ahead: the office didn't notice
      keys  records  differ  fresh as of  age over the run
      0-4         4       0     1.0s ago  ··▄█▄█▄█▄█▄█▄█▄█▄█▄█▄█▄█▄█▄█▄█▄█▄█▄█▄█▄█
    """
  expect_report(arguments, body, oldest: "1.0s")
}

test "a plant with untrusted pages misses all of its targets, however fresh it looks"
    with scenarios {
  arguments = "--plants 2 --ranges 2 --uptime 0s --loss 0 --damage 0 --duration 2m"
    + " --clock-ahead 2 2s --target 1m"
  body = """
    After 2m00s, with 0 restarts at the office

    Plant 1: 1,199 edits, 0 restarts, 0 changes waiting
      2,400 packets sent: 43.1% changes, 11.0% parity, 45.9% sweep
      0 lost, 0 damaged, 0 recovered, 0 deletions inferred
      keys     records  differ  fresh as of  age over the run
      0-499        410       0    11.4s ago  ·▄▆█▄▆█▄▆█▄▆█▄▆█▄▆█▄▆█▄▆█▄▆█▄▆█▄▆▇▄▆▇▄▅▇
      500-999      402       0     6.8s ago  ··▃▅▇▃▅▇▃▅▇▃▅▇▃▅▇█▅▇█▅▇█▅▇█▅▇█▅▇█▅▆█▅▆█▅
      keys     target  worst age  time over  longest spell  verdict
      0-499     1m00s      13.8s       0.0s           none  met
      500-999   1m00s      13.7s       0.0s           none  met

    Plant 2: 1,199 edits, 0 restarts, 0 changes waiting
      2,400 packets sent: 43.1% changes, 11.0% parity, 45.9% sweep
      0 lost, 0 damaged, 0 recovered, 0 deletions inferred
      clock too far ahead: 479 pages not trusted
      keys     records  differ  fresh as of  age over the run
      0-499        410       0     4.7s ago  ·▃▅▆▃▅▆▂▄▆▂▄▆▂▄▆▇▃▅▇▃▅▇▃▅▆▃▅▆▂▄▆█▄▆▇▄▅▇▃
      500-999      417       0     9.4s ago  ···▄▆▇▄▅▇▃▅▇▃▅▇▃▅▆▃▄▆▂▄▆█▄▆▇▃▅▇▃▅▇▃▅▆▃▄▆
      keys     target  worst age  time over  longest spell  verdict
      0-499     1m00s      12.2s       0.0s           none  bad clock
      500-999   1m00s      12.3s       0.0s           none  bad clock
    """
  expect_report(arguments, body, oldest: "13.5s", targets: "2 met, 2 missed", exit_code: 3)
}

test "a bad clock that a delay hides doesn't turn a miss into a pass" with scenarios {
  arguments = "{calm} {slow} --plants 1 --ranges 1 --jitter 10ms --target 4s --clock-ahead 1 1s"
  body = """
    After 10m00s, with 0 restarts at the office

    Plant 1: 5,990 edits, 0 restarts, 0 changes waiting
      600 packets sent: 64.3% changes, 10.7% parity, 25.0% sweep
      0 lost, 0 damaged, 0 recovered, 108 deletions inferred
      clock too far ahead: the office didn't notice
      keys  records  differ  fresh as of  age over the run
      0-4         5       5     3.0s ago  ▄▂█▆▄▂█▆▄▂█▆▄▂█▆▄▂█▆▄▂█▆▄▂█▆▄▂█▆▄▂█▆▄▂█▆
      keys  target  worst age  time over  longest spell  verdict
      0-4     4.0s       4.0s       0.0s           none  bad clock
    """
  expect_report(arguments, body, oldest: "4.0s", targets: "0 met, 1 missed", exit_code: 3)
}

test "a clock may be ahead by exactly the limit, and no more, though the office can't tell"
    with scenarios {
  arguments = "{calm} {idle} {slow} --plants 2 --ranges 2 --duration 40s --jitter 300ms"
    + " --target 10s --clock-ahead 1 2s --clock-ahead 2 2001ms --clock-limit 2s"
  body = """
    After 40.0s, with 0 restarts at the office

    Plant 1: 0 edits, 0 restarts, 0 changes waiting
      40 packets sent: 0.0% changes, 0.0% parity, 100.0% sweep
      0 lost, 0 damaged, 0 recovered, 0 deletions inferred
      keys  records  differ  fresh as of  age over the run
      0-4         4       0     2.0s ago  ·▆█▆█▆█▆█▆█▆█▆█▆█▆█▆█▆█▆█▆█▆█▆█▆█▆█▆█▆█▆
      5-9         4       0     3.0s ago  ··▆█▆█▆█▆█▆█▆█▆█▆█▆█▆█▆█▆█▆█▆█▆█▆█▆█▆█▆█
      keys  target  worst age  time over  longest spell  verdict
      0-4    10.0s       3.0s       0.0s           none  met
      5-9    10.0s       3.0s       0.0s           none  met

    Plant 2: 0 edits, 0 restarts, 0 changes waiting
      40 packets sent: 0.0% changes, 0.0% parity, 100.0% sweep
      0 lost, 0 damaged, 0 recovered, 0 deletions inferred
      clock too far ahead: the office didn't notice
      keys  records  differ  fresh as of  age over the run
      0-4         4       0     2.0s ago  ·▆█▆█▆█▆█▆█▆█▆█▆█▆█▆█▆█▆█▆█▆█▆█▆█▆█▆█▆█▆
      5-9         3       0     3.0s ago  ··▆█▆█▆█▆█▆█▆█▆█▆█▆█▆█▆█▆█▆█▆█▆█▆█▆█▆█▆█
      keys  target  worst age  time over  longest spell  verdict
      0-4    10.0s       3.0s       0.0s           none  bad clock
      5-9    10.0s       3.0s       0.0s           none  bad clock
    """
  expect_report(arguments, body, oldest: "3.0s", targets: "2 met, 2 missed", exit_code: 3)
}
