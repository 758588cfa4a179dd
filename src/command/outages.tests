// What the report says of cuts, restarts and restores.
import server/scenarios
import ../main { calm, expect_report, idle, report_of, slow, small, with_tool }

test "README.md's run, with a cut, a restart and a lost disk" with scenarios {
  arguments = "--plants 1 --ranges 4 --range-keys 200 --duration 5m --uptime 0s --cut 1 1m 1m"
    + " --restart 1 3m 20s --wipe-office 4m 10s"
  body = """
    After 5m00s, with 0 restarts and 1 lost disk at the office

    Plant 1: 2,799 edits, 1 restart, 0 changes waiting
      5,600 packets sent: 43.1% changes, 11.0% parity, 45.9% sweep
      1,503 lost, 4 damaged, 58 recovered, 68 deletions inferred
      keys     records  differ  fresh as of  age over the run
      0-199        160       0     5.4s ago  ▁▂▁▁▁▁▁▁▂▃▄▅▆▇██▁▂▂▁▁▁▁▂▂▃▄▁▁▁▁▁··▁▁▁▁▁▁
      200-399      158       0     3.7s ago  ▁▂▁▁▁▁▁▁▂▃▄▅▆▇▇█▁▁▁▁▁▁▁▁▂▃▁▁▁▁▁▁·▁▁▁▁▁▂▁
      400-599      162       0     9.2s ago  ▁▁▁▁▁▁▁▁▂▃▄▅▅▆▇█▁▁▁▁▂▁▁▁▂▃▄▁▁▁▂▂··▂▁▂▁▂▂
      600-799      158       0     7.4s ago  ▁▁▁▁▁▁▁▁▂▃▃▄▅▆▇█▁▁▁▁▂▁▁▁▂▃▄▁▁▁▁▁··▁▁▁▁▁▁
    """
  expect_report(arguments, body, oldest: "1m09s")
}

test "each kind of outage reaches the node that it names" with scenarios {
  with_tool(() => {
    outages = "--restart 2 5s 10s --cut 1 0s 20s --restart-office 1s 0s --wipe-office 2s 0s"
    lines = report_of("{small} --uptime 0s {outages}").lines().map(line => Text(line))
    expect lines[0] == "After 20.0s, with 1 restart and 1 lost disk at the office"
    expect lines[2].starts_with("Plant 1: 199 edits, 0 restarts")
    expect lines[4] == "  400 lost, 0 damaged, 0 recovered, 0 deletions inferred"
    expect lines[6].contains("unknown") and lines[7].contains("unknown")
    expect lines[9].starts_with("Plant 2: 99 edits, 1 restart")
    expect lines[13].contains("s ago") and lines[14].contains("s ago")
  })
}

test "a plant that never runs has sent nothing, and nothing is known of it" with scenarios {
  with_tool(() => {
    text = report_of("--plants 1 --ranges 1 --range-keys 5 --duration 1s --restart 1 0s 1h")
    expect text.contains("  0 packets sent\n") and text.contains("unknown")
  })
}

test "every record of a plant that never runs counts as differing" with scenarios {
  arguments = "{calm} {idle} {slow} --plants 1 --ranges 1 --duration 10s --restart 1 0s 3600s"
  body = """
    After 10.0s, with 0 restarts at the office

    Plant 1: 0 edits, 1 restart, 0 changes waiting
      0 packets sent
      0 lost, 0 damaged, 0 recovered, 0 deletions inferred
      keys  records  differ  fresh as of  age over the run
      0-4         0       4      unknown  ········································
    """
  expect_report(arguments, body, oldest: none)
}

test "the packets that arrive while the office is down are lost" with scenarios {
  arguments = "{calm} {idle} {slow} --plants 1 --ranges 2 --duration 40s --parity-group 2"
    + " --parity-depth 2 --restart-office 15s 4s"
  body = """
    After 40.0s, with 1 restart at the office

    Plant 1: 0 edits, 0 restarts, 0 changes waiting
      40 packets sent: 0.0% changes, 30.0% parity, 70.0% sweep
      4 lost, 0 damaged, 1 recovered, 0 deletions inferred
      keys  records  differ  fresh as of  age over the run
      0-4         4       0     2.0s ago  ▂▃▂▃▂▃▄▆▂▃▄▆▂▃▂▃▄▆▇█▂▃▄▆▂▃▂▃▂▃▄▆▂▃▄▆▂▃▂▃
      5-9         4       0     1.0s ago  ·▂▃▂▃▄▆▂▃▂▃▄▆▂▃▄▆▇█▂▃▂▃▄▆▂▃▂▃▄▆▂▃▂▃▄▆▂▃▂
    """
  expect_report(arguments, body, oldest: "6.0s")
}

test "only a plant that was restored shows a count of restores" with scenarios {
  with_tool(() => {
    lines = report_of("{small} --uptime 0s --edits 0 --restore 2 5s 1s 5s --restore 1 1m 0s 0s")
      .lines()
      .map(line => Text(line))
    expect lines[2] == "Plant 1: 0 edits, 0 restarts, 0 changes waiting"
    expect lines[9] == "Plant 2: 0 edits, 0 restarts, 1 restore, 0 changes waiting"
  })
}

test "the mirror follows a restored plant" with scenarios {
  arguments = "{calm} --plants 1 --ranges 1 --range-keys 100 --duration 40s --edits-end 15s"
    + " --restore 1 20s 5s 0s"
  body = """
    After 40.0s, with 0 restarts at the office

    Plant 1: 150 edits, 0 restarts, 1 restore, 0 changes waiting
      700 packets sent: 18.6% changes, 10.3% parity, 71.1% sweep
      0 lost, 0 damaged, 0 recovered, 13 deletions inferred
      keys  records  differ  fresh as of  age over the run
      0-99       78       0     0.4s ago  ▂▂▂▃▂▃▃▃▃▃▃▃▂▂▂▁▁▂▁▁▂▄▅▇█▁▁▁▂▁▁▁▁▁▁▂▁▁▁▁
    """
  expect_report(arguments, body, oldest: "5.1s")
}

test "part of a sweep from after a restore deletes nothing, and confirms nothing" with scenarios {
  arguments = "{calm} --plants 1 --ranges 1 --range-keys 100 --duration 40s --edits-end 15s"
    + " --restore 1 20s 5s 0s --cut 1 25.2s 1m"
  body = """
    After 40.0s, with 0 restarts at the office

    Plant 1: 150 edits, 0 restarts, 1 restore, 0 changes waiting
      700 packets sent: 18.6% changes, 10.3% parity, 71.1% sweep
      296 lost, 0 damaged, 0 recovered, 0 deletions inferred
      keys  records  differ  fresh as of  age over the run
      0-99       87      31    20.1s ago  ▁▁▁▁▁▁▁▁▁▁▁▁▁▁▁▁▁▁▁▁▁▁▂▂▃▃▃▄▄▅▅▅▆▆▇▇▇███
    """
  expect_report(arguments, body, oldest: "20.1s")
}

test "the mirror follows a second restore of the same backup" with scenarios {
  arguments = "{calm} --plants 1 --ranges 1 --range-keys 100 --duration 1m --edits-end 45s"
    + " --restore 1 20s 2s 5s --restore 1 40s 2s 5s"
  body = """
    After 1m00s, with 0 restarts at the office

    Plant 1: 410 edits, 0 restarts, 2 restores, 0 changes waiting
      1,120 packets sent: 32.2% changes, 10.4% parity, 57.4% sweep
      0 lost, 0 damaged, 0 recovered, 22 deletions inferred
      keys  records  differ  fresh as of  age over the run
      0-99       78       0     0.4s ago  ▄▃▄▃▃▄▃▄▃▃▄▃▂▅█▃▄▃▄▃▄▃▄▃▄▃▄█▄▃▁▁▂▁▁▁▁▁▁▁
    """
  expect_report(arguments, body, oldest: "3.9s")
}

test "parity repairs after a restore as it does after a restart" with scenarios {
  arguments = "{calm} {idle} --plants 1 --ranges 1 --range-keys 20 --duration 40s --restart 1 5s 1s"
    + " --restart 1 10s 1s --cut 1 11s 500ms --restore 1 20s 1s 0s --cut 1 21s 400ms"
  body = """
    After 40.0s, with 0 restarts at the office

    Plant 1: 0 edits, 2 restarts, 1 restore, 0 changes waiting
      740 packets sent: 0.0% changes, 9.7% parity, 90.3% sweep
      18 lost, 0 damaged, 14 recovered, 0 deletions inferred
      keys  records  differ  fresh as of  age over the run
      0-19       17       0     0.1s ago  ▁▁▁▁▁█▁▁▁▁█▁▁▁▁▁▁▂▁▁█▁▁▁▁▁▁▂▁▁▁▁▁▁▁▁▁▁▂▁
    """
  expect_report(arguments, body, oldest: "1.1s")
}
