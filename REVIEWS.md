# Reviews
Each review describes the program as it was then. Since these, the first review's gap 1 and the
second's gaps 1 to 3 have been dealt with, and the owner has decided the first's gaps 2 and 3.

## 2027-01-07, after `--critical-first`
**No bug was found.**

### What was tried
- The owner's 23 cases, README.md's examples and its table of costs. All match.
- 4,000 random command lines, against a separate model written for this review. They mixed cuts,
  restarts, restores, lost disks, clocks and critical ranges, on and between slots, with ranges of
  one page and no random loss. The counts of edits and of lost, recovered and untrusted packets, the
  final ages, the target tables and the exit codes all agreed.
- 1,200 random runs with bursts, damage, jitter of up to 20s, floods of edits and the extremes of
  share, group, depth and record size, most with `--critical-first`. Once the editing stopped, each
  ended with no record differing and no change waiting.
- Odd options, such as a run of 1us, times of 36,000 years and repeated flags. None panicked.
- A million keys in 1, 1,000 and a million ranges, 10,000 plants, 10,000 critical ranges and 20,000
  restores. None took over 30s.

### Gaps for the owner to decide
README.md or NOTES.md names each of these. Every command here also has
`--plants 1 --uptime 0s --loss 0 --damage 0`.
1. **A clock that's over the limit can turn `missed` into `met`, with no warning.** With `--rate 1
   --ranges 1 --range-keys 5 --jitter 10ms --target 4s`, the range is over for 2m29s, and the exit
   code is 3. Add `--clock-ahead 1 1s`, and the same packets give `met` and 0. The jitter is tiny,
   but an arrival waits for the next slot, which hides the whole second. The office can't tell, but
   the simulation can. Should the report warn whenever `--clock-ahead` is over `--clock-limit`?
2. **A critical change can wait minutes, where the ticket says "the very next packet".** It waits
   for reserved slots and for parity, and parity waits for reserved slots too. With `--ranges 2
   --edits 1 --critical 1 0 1m --critical-first --sweep-share 96 --parity-group 32 --parity-depth
   256 --duration 729s`, no change is sent in the last 5m19s, and only sweeps carry the edits. The
   parity alone would take 12.8s. This is the worst case of the open question in NOTES.md. Should a
   critical change be able to borrow a reserved slot, and pay it back later?
3. **One busy critical range can stop all other changes, while every target is met.** With
   `--edits 1000 --critical 1 0 9m --critical-first --target 2m`, 2,718 changes are left waiting,
   and in four of the other five ranges over 460 of the 500 keys differ. The ages are true, and the
   exit code is 0. Should the other changes have a small share of their own?

The limits that the owner has already decided were tried too, on a plant that keeps restarting and
on a busy range of 10,000 keys. The report showed those ranges as unknown or old, as it should.

### Too small to call bugs
These commands have the same four options.
- `--edits-end` drops the edits since the slot before it. `--rate 1 --edits 100 --edits-end 10.9s`
  makes 1,000 edits, and not 1,090.
- An edit that's due exactly at a slot can miss it. `--edits 200 --edits-end 1150ms` makes 229.
- An office's restart can count packets that had arrived as "recovered". `--parity-group 1 --ranges
  1 --restart-office 10s 0s` gives 0 lost and 8 recovered.
- A million ranges of one key, with a target, take 1.7 GB, where README.md gives 400 MB for a
  million keys.

## 2027-01-07, a second review of the same code
**No bug was found.** This one looked where the review above didn't.

### What was tried
- 1,500 random scenarios with bursts, jitter, random restarts and ranges of many pages, each run
  again with changes that shouldn't matter. Those were the options' order, other plants and their
  mishaps, a target, a clock that's ahead by exactly the limit, all ranges critical, a cut given in
  pieces and a restore after the end. None mattered. A clock an hour over the limit gave the same
  records and no freshness, and the sweeps always had their share.
- 200 more, each stopped after every one of its 200 slots. The worst ages, times over, spells and
  verdicts were worked out from the ages in those reports, and all matched the target tables.
- The random link and restarts. Loss and damage over a day, the repair of lone losses, and the
  restarts of 1,000 plants came at about the rates that the options predict.
- A plant and the mirror, called from tests that aren't committed. In 150 runs the share and parity
  changed at a boot, among restores, lost disks, and frames that were empty, cut short, doubled or
  random. Then every frame was replayed, newest first. The mirror stayed true and caught up. The
  last key, an empty record and a record that's itself a frame all got through a lost packet.
- Runs of 100 hours, 65,535 plants, a million packets a second and 60 million edits of one key. None
  took much over 30s.
- Odd spellings of times and numbers, a slow pipe, a full disk and a closed output. A report that
  can't be written gives a message and exit code 1.

### Gaps for the owner to decide
README.md or NOTES.md names the rule behind each of these.
1. **Correcting a clock between two restores can freeze the mirror, which still says it's fresh.**
   The command can't set a clock back, so this was seen in a test. A plant was restored with its
   clock an hour ahead, and again a minute later with the clock put right. Nearly three hours on,
   the mirror had ignored every edit since, and gave the range an age of 0s. README.md assumes that
   a clock never goes back, but the warning "clock too far ahead" invites just that. Should a page
   from an older era count toward freshness, or raise a warning?
2. **One frame from another plant can do the same, with no forgery,** as when two cables are crossed
   for a moment. In a test, one sweep page from a plant that had been restored arrived on the link
   of one that hadn't. After 1,000s of edits, the mirror still showed the other plant's record, with
   an age of 6s. The owner has decided that frames aren't signed. Should they name their plant?
3. **A range that never gets a record can be `met`.** With `--plants 1 --uptime 0s --ranges 1 --cut
   1 0s 10m --target 5m --allowed-over 5m`, all 12,000 packets are lost, and the exit code is 0. No
   range can be over for too long once its target and `--allowed-over` add up to `--duration`. Should
   that be refused, as a target as long as the run is?
4. **A link with long bursts can pass without having one.** `--loss 3 --burst 6000 --uptime 0s
   --target 2m` loses nothing, and all 18 targets are met. With `--duration 24h`, all 18 are missed.
   Should the report warn when a run loses far less than `--loss`?
5. **Jitter that spans far more than 1,024 parity groups all but stops repair.** With `--plants 1
   --uptime 0s --loss 0 --damage 0 --edits 0 --ranges 1 --range-keys 1000000 --record-bytes 300
   --rate 10000 --duration 30s --cut 1 5s 100us --jitter 5s`, the one lost packet isn't repaired,
   and the range is unknown. With `--jitter 1s` it's confirmed. NOTES.md allows this, but `--help`
   says that parity is "sure to repair" such a burst. Should the mirror hold more groups, or the
   help say less?
6. **Groups that can't be repaired can take far more memory than the records.** `--plants 100
   --ranges 1 --range-keys 100 --uptime 0s --duration 30m --parity-group 32 --loss 10` takes 1.5 GB
   for 10,000 keys, against 49 MB with the default group and loss. README.md's figures leave these
   groups out. Is 15 MB for each plant acceptable?

### Too small to call bugs
- `--loss 50 --burst 1` loses exactly every second packet, which can keep step with the round. With
  `--plants 1 --uptime 0s --edits 0 --range-keys 5`, three of the six ranges are still unknown after
  10 hours. Rule 6 allows it, and the report shows it.
- `--plants 1 --ranges 1 --range-keys 1000000 --uptime 2s --downtime 0s` takes a minute for its 278
  restarts, which is the cost that README.md gives.
- A plant that's already down can have a random restart. `--plants 1 --restart 1 0s 10m --uptime 1m`
  counts 2 restarts of a plant that never ran.
- NOTES.md says that packets sent while the office was down are lost, but it's those that arrive
  then. With `--plants 1 --uptime 0s --loss 0 --damage 0 --ranges 1 --jitter 60s --restart-office 0s
  10s`, that's 18 and not 200.
- `--loss 99.9 --burst 999` is refused, though it's exactly at the limit, as `--loss 90 --burst 9`
  is.
