#!/bin/sh
# Runs the built program, $PROGRAM, on scenarios that are too large for the other tests.
set -eu

fail() {
  echo "$1"
  cat out
  exit 1
}

# Checks that the report has this many ranges, and that each is fresh and equal to the plant's.
expect_caught_up() {
  caught_up=$(awk '$5 == "ago" && $3 == "0"' out | wc -l)
  [ "$caught_up" -eq "$1" ] || fail "expected $1 ranges to have caught up, but $caught_up had"
}

# An hour of bursts, reordering, cuts and restarts, and then ten minutes with no edits.
"$PROGRAM" --duration 70m --edits-end 60m --loss 15 --burst 10 --damage 2 --jitter 300ms \
  --uptime 4m --cut 2 50m 11m --wipe-office 59m 30s > out
expect_caught_up 18

# Runs an idle plant on a perfect link for this long. It restarts every 10s for the first 5 minutes.
run_restarting() {
  "$PROGRAM" --plants 1 --ranges 2 --range-keys 5000 --edits 0 --loss 0 --damage 0 --uptime 0s \
    $(seq -f '--restart 1 %gs 0s' 10 10 300) --duration "$1" > out
}

# That's too short for a round, so nothing is known.
run_restarting 300s
[ "$(grep -c unknown out)" -eq 2 ] || fail "a range looks fresh, though no sweep of it was finished"

# A page holds at least 7 records, so a round is at most 1,430 pages. With parity, that's 80.4s.
run_restarting 380400ms
expect_caught_up 2

# A million keys in one plant.
"$PROGRAM" --plants 1 --ranges 1000 --range-keys 1000 --rate 5000 --edits 2000 --loss 0.5 \
  --edits-end 20s --duration 2m --uptime 0s > out
expect_caught_up 1000

# A million keys in one range. The first sweep loses a second's pages, and the next fills that gap.
# This takes a few seconds.
timeout 45 "$PROGRAM" --plants 1 --ranges 1 --range-keys 1000000 --record-bytes 600 --rate 10000 \
  --edits 0 --loss 0 --damage 0 --uptime 0s --cut 1 20s 1s --duration 80s > out ||
  fail "one large range took too long"
expect_caught_up 1

# A million keys go back to a backup twice, and the plant's clock is ahead by the limit.
"$PROGRAM" --plants 1 --ranges 1000 --range-keys 1000 --rate 5000 --edits 2000 --loss 0.5 \
  --jitter 50ms --restore 1 25s 1s 5s --restore 1 40s 0s 5s --clock-ahead 1 3s --clock-limit 3s \
  --edits-end 30s --duration 140s --uptime 0s > out
expect_caught_up 1000
grep -qF ' 0 restarts, 2 restores, ' out || fail "the restores weren't counted"

# Runs the program, and checks its exit code and the report's last line.
expect_targets() {
  expected_code=$1 summary=$2 code=0
  shift 2
  timeout 45 "$PROGRAM" "$@" > out || code=$?
  [ "$code" -eq "$expected_code" ] || fail "expected exit code $expected_code, but got $code"
  [ "$(tail -n 1 out)" = "Targets: $summary" ] || fail "expected $summary"
}

# A cut of 20 minutes in a day falls between two samples.
expect_targets 3 '0 met, 6 missed' --plants 1 --duration 24h --cut 1 5h 20m --target 5m
[ "$(grep -c ' from 5h04m' out)" -eq 6 ] || fail "the longest spells aren't those of the cut"

# This takes a few seconds. If each slot looked at each range, it would take many minutes.
expect_targets 0 '100,000 met, 0 missed' --plants 1 --ranges 100000 --range-keys 1 --rate 10000 \
  --edits 0 --loss 0 --damage 0 --uptime 0s --duration 100s --target 12s
expect_caught_up 100000

# Half of 1,000 ranges are critical, so a round is 250,500 pages. With parity, that's 28.2s from the
# restore. The critical ranges' target is a hundredth of that, and the others aren't shut out.
expect_targets 0 '1,000 met, 0 missed' --plants 1 --ranges 1000 --range-keys 5 --rate 10000 \
  $(seq -f '--critical 1 %g 282ms' 0 10 4990) --edits 100 --edits-end 5s --restore 1 10s 0s 2s \
  --loss 0 --damage 0 --uptime 0s --duration 38200ms --target 38s
expect_caught_up 1000

# Far more edits than the link can carry.
"$PROGRAM" --plants 1 --edits 5000 --sweep-share 40 --duration 5m --uptime 0s > out
grep -qF ' 40.0% sweep' out || fail "the sweeps didn't get their share"
if grep -q unknown out; then fail "a range was never swept"; fi

# The same, though the critical ranges' edits alone are too many, and go first.
expect_targets 0 '6 met, 0 missed' --plants 1 --edits 5000 --sweep-share 40 --duration 5m \
  --uptime 0s --loss 0 --damage 0 --critical 1 0 1m --critical 1 500 1m --critical-first --target 2m
grep -qF ' 40.0% sweep' out || fail "critical changes took the sweeps' share"

# A million keys are edited for 20s, far faster than the link can carry. Ten ranges are critical.
run_critical_first() {
  expect_targets 0 '10 met, 0 missed' --plants 1 --ranges 1000 --range-keys 1000 --rate 2000 \
    --edits 50000 --edits-end 20s --loss 0 --damage 0 --uptime 0s --duration "$1" \
    $(seq -f '--critical 1 %g 19s' 0 100000 900000) --critical-first
}

# Those ten are current, while 400,000 other changes wait.
run_critical_first 20s
expect_caught_up 10
grep -qE ' 4[0-9]{2},[0-9]{3} changes waiting' out || fail "the other changes aren't waiting"

# They're all sent once there's room.
run_critical_first 60s
grep -qF ' 0 changes waiting' out || fail "the overtaken changes weren't all sent"

# The deepest and largest groups, with parity as late as it can be. The cut takes 256 sweep pages.
"$PROGRAM" --plants 1 --parity-depth 256 --parity-group 32 --sweep-share 96 --edits 0 --loss 0 \
  --damage 0 --uptime 0s --cut 1 10s 12800ms --duration 15m > out
grep -qF ' 256 lost, 0 damaged, 256 recovered' out || fail "a burst of the depth wasn't repaired"

# The most edits that are allowed.
"$PROGRAM" --plants 1 --edits 1000000 --edits-end 1s --loss 0 --damage 0 --uptime 0s \
  --duration 1m > out
grep -qF ' 1,000,000 edits' out || fail "expected a million edits"
expect_caught_up 6

# Runs that can't work, or can't finish, are refused at once.
for options in '--sweep-share 0' '--ranges 1 --range-keys 4294967296' '--edits 1e300 --duration 1s'
do
  code=0
  timeout 10 "$PROGRAM" $options > out 2>&1 || code=$?
  [ "$code" -eq 2 ] || fail "expected exit code 2 for $options, but got $code"
done
