// What the report says of packets that a link loses or delays.
import server/scenarios
import ../main { calm, expect_report, idle, report_of, slow, small, with_tool }

test "the whole report, for an idle plant that loses one packet" with scenarios {
  // It sweeps its one record each second. The sweep at 4s is cut, and parity brings it back at 9s,
  // too late to matter. So the age reaches 2s at those two slots, and 1s at the others.
  arguments = "{calm} --plants 1 --ranges 1 --range-keys 1 --edits 0 --rate 1 --parity-depth 1"
    + " --cut 1 4s 1s --duration 10s"
  body = """
    After 10.0s, with 0 restarts at the office

    Plant 1: 0 edits, 0 restarts, 0 changes waiting
      10 packets sent: 0.0% changes, 10.0% parity, 90.0% sweep
      1 lost, 0 damaged, 1 recovered, 0 deletions inferred
      keys  records  differ  fresh as of  age over the run
      0-0         1       0     2.0s ago  ▁▂▃▄▁▂▃▄▁▂▃▄▁▂▃▄▅▆▇█▁▂▃▄▁▂▃▄▁▂▃▄▁▂▃▄▅▆▇█
    """
  expect_report(arguments, body, oldest: "2.0s")
}

test "parity repairs all of a cut that's as long as its depth, and part of a longer one"
    with scenarios {
  arguments = "{calm} {idle} {slow} --plants 2 --ranges 1 --duration 40s --parity-group 3"
    + " --parity-depth 4 --cut 1 2s 4s --cut 2 2s 5s"
  body = """
    After 40.0s, with 0 restarts at the office

    Plant 1: 0 edits, 0 restarts, 0 changes waiting
      40 packets sent: 0.0% changes, 20.0% parity, 80.0% sweep
      4 lost, 0 damaged, 4 recovered, 0 deletions inferred
      keys  records  differ  fresh as of  age over the run
      0-4         4       0     1.0s ago  ▂▂▃▄▆▇▂▂▂▂▂▂▂▃▄▆▂▃▂▂▂▂▂▂▂▂▂▂▂▃▄▆▂▃▂▂▂▂▂▂

    Plant 2: 0 edits, 0 restarts, 0 changes waiting
      40 packets sent: 0.0% changes, 20.0% parity, 80.0% sweep
      5 lost, 0 damaged, 3 recovered, 0 deletions inferred
      keys  records  differ  fresh as of  age over the run
      0-4         4       0     1.0s ago  ▂▂▃▄▆▇█▂▂▂▂▂▂▃▄▆▂▃▂▂▂▂▂▂▂▂▂▂▂▃▄▆▂▃▂▂▂▂▂▂
    """
  expect_report(arguments, body, oldest: "6.0s")
}

test "jitter delays packets" with scenarios {
  with_tool(() => {
    // With delays of up to a year, nothing arrives in 20 seconds, and nothing is lost either.
    expect report_of("{calm} {small}").count("s ago") == 4
    delayed = report_of("{calm} {small} --jitter 8760h")
    expect delayed.count("unknown") == 4 and delayed.count("  0 lost") == 2
  })
}

test "a seed repeats its run" with scenarios {
  arguments = "{small} --uptime 0s"
  with_tool(() => {
    expect report_of("{arguments} --seed 7") == report_of("{arguments} --seed 7")
    expect report_of("{arguments} --seed 7") != report_of("{arguments} --seed 8")
  })
}
