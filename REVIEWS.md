# Reviews

## 2027-01-07, after `--critical-first`
**No bug was found.**

### What was tried
- The owner's 23 cases, README.md's examples and its table of costs. All match.
- 4,000 random command lines, against a separate model written for this review. They mixed cuts,
  restarts, restores, lost disks, clocks and critical ranges, on and between slots, with ranges of
  one page and no random loss. The counts of edits and of lost, recovered and untrusted packets, the
  final ages, the target tables and the exit codes all agreed.
- 1,200 random runs with bursts, damage, jitter of up to 20s, floods of edits and the extremes of
  share, group, depth and record size, most with `--critical-first`. Once the editing stopped, each
  ended with no record differing and no change waiting.
- Odd options, such as a run of 1us, times of 36,000 years and repeated flags. None panicked.
- A million keys in 1, 1,000 and a million ranges, 10,000 plants, 10,000 critical ranges and 20,000
  restores. None took over 30s.

### Gaps for the owner to decide
README.md or NOTES.md names each of these. Every command here also has
`--plants 1 --uptime 0s --loss 0 --damage 0`.
1. **A clock that's over the limit can turn `missed` into `met`, with no warning.** With `--rate 1
   --ranges 1 --range-keys 5 --jitter 10ms --target 4s`, the range is over for 2m29s, and the exit
   code is 3. Add `--clock-ahead 1 1s`, and the same packets give `met` and 0. The jitter is tiny,
   but an arrival waits for the next slot, which hides the whole second. The office can't tell, but
   the simulation can. Should the report warn whenever `--clock-ahead` is over `--clock-limit`?
2. **A critical change can wait minutes, where the ticket says "the very next packet".** It waits
   for reserved slots and for parity, and parity waits for reserved slots too. With `--ranges 2
   --edits 1 --critical 1 0 1m --critical-first --sweep-share 96 --parity-group 32 --parity-depth
   256 --duration 729s`, no change is sent in the last 5m19s, and only sweeps carry the edits. The
   parity alone would take 12.8s. This is the worst case of the open question in NOTES.md. Should a
   critical change be able to borrow a reserved slot, and pay it back later?
3. **One busy critical range can stop all other changes, while every target is met.** With
   `--edits 1000 --critical 1 0 9m --critical-first --target 2m`, 2,718 changes are left waiting,
   and in four of the other five ranges over 460 of the 500 keys differ. The ages are true, and the
   exit code is 0. Should the other changes have a small share of their own?

The limits that the owner has already decided were tried too, on a plant that keeps restarting and
on a busy range of 10,000 keys. The report showed those ranges as unknown or old, as it should.

### Too small to call bugs
These commands have the same four options.
- `--edits-end` drops the edits since the slot before it. `--rate 1 --edits 100 --edits-end 10.9s`
  makes 1,000 edits, and not 1,090.
- An edit that's due exactly at a slot can miss it. `--edits 200 --edits-end 1150ms` makes 229.
- An office's restart can count packets that had arrived as "recovered". `--parity-group 1 --ranges
  1 --restart-office 10s 0s` gives 0 lost and 8 recovered.
- A million ranges of one key, with a target, take 1.7 GB, where README.md gives 400 MB for a
  million keys.
