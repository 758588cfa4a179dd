# Mirror behind a one-way link

An energy company's plants send their equipment records to an office, over links that carry data in
only one direction. The office's copy is called the *mirror*. A plant can never learn what was lost,
so besides its fresh changes, it keeps sending packets that repair losses, and lists of all that it
holds.

This program has the rules that the plants and the office follow, and a command that runs them over
a simulated network. It can lose packets in bursts, restart either end, restore a plant from a
backup and set a clock ahead. Use it to see how fresh the mirror would be known to be over such a
link, and whether that meets a target.

## How it works
A record has a numbered key. A plant's keys are cut into **ranges** of equal size, which both ends
agree on in advance, and the mirror keeps track of how fresh each range is.

A **sweep** lists every record that a range held at one moment. It's sent as one or more **pages**,
which each fit in a packet. The ranges take turns to be swept, and a **round** is over when all have
had a turn.

Time on a link is cut into **slots**, of which there are `--rate` in a second. Each slot carries one
packet, and the plant chooses it in this order (src/plant.stet):
1. If the slot is one of those that `--sweep-share` reserves, it carries a page.
2. Otherwise it carries **parity**, if any is due. That's the XOR of a group of `--parity-group`
   packets, from which the mirror can rebuild any one of them. A group's packets are spaced apart,
   so parity repairs a lone burst of up to `--parity-depth` losses, unless either end restarts.
3. Otherwise it carries **changes**, if any are waiting, with the oldest first. A change gives an
   edited key's latest value, or says that it was deleted.
4. Otherwise it carries another page.

The mirror takes whatever is newer than its own copy (src/replica.stet). Once it has every page of a
sweep, it deletes the older records that weren't listed. The range is then **confirmed**, or fresh
as of that sweep, and its **age** is the time since the sweep was made.

A packet crosses the link as a **frame**, which has a checksum and the number of the plant that sent
it. The mirror ignores a frame that doesn't name the plant whose link it came on, as when cables are
crossed.

## Running it
Build it with `stet build`. With no options, `tmp/main` simulates three plants for ten minutes, and
`tmp/main --help` lists what you can change. Here a link is cut for a minute, then the plant
restarts, and then the office loses its disk:

    $ tmp/main --plants 1 --ranges 4 --range-keys 200 --duration 5m --uptime 0s \
        --cut 1 1m 1m --restart 1 3m 20s --wipe-office 4m 10s
    After 5m00s, with 0 restarts and 1 lost disk at the office

    Plant 1: 2,799 edits, 1 restart, 0 changes waiting
      5,600 packets sent: 43.1% changes, 11.0% parity, 45.9% sweep
      1,503 lost, 4 damaged, 58 recovered, 68 deletions inferred
      keys     records  differ  fresh as of  age over the run
      0-199        160       0     5.4s ago  ▁▂▁▁▁▁▁▁▂▃▄▅▆▇██▁▂▂▁▁▁▁▂▂▃▄▁▁▁▁▁··▁▁▁▁▁▁
      200-399      158       0     3.7s ago  ▁▂▁▁▁▁▁▁▂▃▄▅▆▇▇█▁▁▁▁▁▁▁▁▂▃▁▁▁▁▁▁·▁▁▁▁▁▂▁
      400-599      162       0     9.2s ago  ▁▁▁▁▁▁▁▁▂▃▄▅▅▆▇█▁▁▁▁▂▁▁▁▂▃▄▁▁▁▂▂··▂▁▂▁▂▂
      600-799      158       0     7.4s ago  ▁▁▁▁▁▁▁▁▂▃▃▄▅▆▇█▁▁▁▁▂▁▁▁▂▃▄▁▁▁▁▁··▁▁▁▁▁▁

    The mirror knows that it has every edit made before "fresh as of". Only the simulation
    knows how many records differ from the plant's.
    In the ages, █ is up to 1m09s old, and · means no complete sweep yet.

Each plant's first two lines count what it did, the changes that it had yet to send at the end, and
what its slots carried. The third says what came of its packets.
- A packet is **lost** if a burst takes it, if it's sent into a cut, or if it arrives while the
  office is down. It's **damaged** if its checksum fails.
- It's **recovered** if parity rebuilt it. With `--jitter`, that can happen before it arrives. After
  the office restarts, the count can also include packets that had arrived.
- A deletion is **inferred** if the mirror learned of it from a complete sweep.

The table has a row for each range, as it was at the end of the run.
- **keys** gives the range's first and last key.
- **records** counts the records that the mirror has in it.
- **differ** counts those that are missing from the mirror, out of date there, or not yet deleted.
- **fresh as of** gives the range's age, rounded up. It's "unknown" until the range is confirmed.
- **age over the run** shows the age at 40 even steps through the run. A taller bar is older.

The command exits with 2 for options that can't work, and with 3 if a range missed its target.

## Freshness targets
The bars are only 40 samples, so they can miss a cut. A target is judged at every moment.
- `--target TIME` is the oldest that every range should get. It changes no packet.
- `--critical PLANT KEY TIME` makes the range that holds KEY critical, with TIME as its own target.
  It can be repeated, and needs no `--target`.
- `--allowed-over TIME` is how long each range may be over its target in all, and is 0s by default.
  Each target plus that time has to be shorter than `--duration`, or the range couldn't miss it.

A plant's ranges that have a target get a second table, and the report ends with a count:

    $ tmp/main --plants 1 --ranges 4 --range-keys 200 --duration 5m --uptime 0s \
        --cut 1 1m 20s --target 40s --critical 1 450 15s --allowed-over 5s
    ...
      keys     target  worst age  time over     longest spell  verdict
      0-199     40.0s      35.3s       0.0s              none  met
      200-399   40.0s      37.4s       0.0s              none  met
      400-599   15.0s      27.6s      12.6s  12.6s from 1m10s  missed
      600-799   40.0s      35.4s       0.0s              none  met
    ...
    Targets: 3 met, 1 missed

The mirror begins empty, so a range is judged from the time that equals its **target**. It's over
while its age is above the target, or unknown.
- **worst age** is the greatest age that it reached, or "unknown" if it was ever unknown.
- **time over** is how long it was over in all.
- **longest spell** gives the length and the start of its longest unbroken stretch of being over.
- **verdict** is `met` if the time over is at most `--allowed-over`, and otherwise `missed`. If the
  plant's clock is more than `--clock-limit` ahead, it's `bad clock`, which counts as missed.

Times are shown rounded up, but verdicts go by the exact ones.

## Critical ranges, and what they cost the others
A plant sweeps all of its critical ranges in key order, then one other range, and repeats, with the
others taking turns. So with the second and fourth of five critical, a round goes 2 4 1 2 4 3 2 4 5.
If all are critical, they simply take turns. A restart goes on with the next sweep in that order,
and a restore with the one that was next in the backup.

**The other ranges get older.** Sweeps get no more of the link, and each other range is still swept
once a round. But with C critical ranges and N others, a round has (C + 1) × N sweeps in place of
C + N. The others' ages, the wait for a lost page and the deadlines for catching up all grow with
it. For ranges of equal size:

| Ranges | Critical | A critical range is one sweep in | Another is one in | The others wait |
|-:|-:|-:|-:|-|
| 6 | 1 | 2 | 10 | 1.7 times as long |
| 6 | 3 | 4 | 12 | twice as long |
| 1,000 | 10 | 11 | 10,890 | 11 times as long |
| 1,000 | 500 | 501 | 250,500 | 250 times as long |

A critical range with more records than the others costs them more. So keep critical ranges few and
small, and use `--target` to see what becomes of the rest.

## Letting critical changes go first
A critical range's changes wait their turn, unless you add `--critical-first`, which applies to
every plant. Then the changes to a plant's critical ranges stand first, oldest first, and the
ordinary ones behind them. With or without the option, a packet takes changes from the front, and
stops at the first that doesn't fit, and a key that's edited again keeps its place. A restart or a
restore loses the changes that were waiting, and the option goes on working afterward.

**A critical change still waits for a slot that's reserved for sweeps,** and for parity that's due.
Otherwise heavy editing of a critical range could stop the sweeps, and no range would be known to be
fresh. It goes in the next slot that's free of both, if the older critical changes leave room.

**The other ranges' changes wait longer, with no limit.** Changes get no more of the link, so the
others have only the room that critical ones leave. If those fill it, no other change is sent until
they let up, and the other ranges get their edits only from sweeps. No change is dropped for that.

The first row below shows the end of this run, without `--critical-first` and then with it. The
other rows make other ranges critical.

    $ tmp/main --plants 1 --uptime 0s --edits 200 --critical 1 1000 9m

| Critical keys | Changes waiting | Critical records that differ | Other records that differ |
|-|-:|-:|-:|
| 1000-1499 | 579 → 603 | 100 → 0 | 443 → 569 |
| 0-499, the busiest | 579 → 712 | 145 → 0 | 398 → 672 |
| 0-1499 | 579 → 1,422 | 375 → 10 | 170 → 1,037 |

Ages and targets go by sweeps, so they show neither this gain nor this cost. Look at "differ" and
"changes waiting", which counts both kinds.

## Restoring a plant from a backup
`--restore PLANT START LENGTH BACKUP` takes a plant down as `--restart` does, and puts its disk back
to what the slots before the time BACKUP left there. So 0s is the disk that the run began with. It
can be repeated, even with the same backup.

A restored plant begins a new *era*, which it names by the time on its clock, and puts in every
packet. All that's from a later era is newer, so the mirror follows with nothing done at the office.
It keeps its records and freshness until newer ones arrive. Old values come back page by page, and a
complete sweep deletes the records that were made since the backup.

Once the mirror has taken a range's change or page from one era, whatever its date, no page from an
earlier era renews that range's freshness, even after the office restarts. That goes for a page
that's merely late, too.

The plant has to be told that it was restored, and no two restores may be at the same microsecond on
its clock. Otherwise the mirror can ignore its edits, and still report it as fresh.

**Putting a clock back between two restores can freeze the mirror.** Say that a plant is restored
with its clock an hour ahead, and again a minute later with the clock put right. The office can't
know which came last, and takes the second era as the earlier. So in each range that it heard of in
between, it can ignore the plant's edits, and that range stays "unknown", or grows old. Waiting
doesn't mend that, and nor does restarting either end. To recover, do one of these:
- Wait until the plant's clock is past the time that it showed at the first restore, and then
  restore the plant again. Use a backup that's made just before, so that no edit is lost.
- Once no packet from the wrong era is still on its way, start the office with an empty disk. Every
  plant's ranges are then unknown until they've been swept again.

## Clocks that are ahead
`--clock-ahead PLANT TIME` sets one plant's clock ahead for the whole run. The office knows only
`--clock-limit`, which is the agreed most that any clock is ahead, and is 0s by default. It adds
that limit to every age, for every plant.

A page that's dated more than the limit after its arrival gives its records and deletions, but no
freshness. The report counts those above the plant's table:

      clock too far ahead: 360 pages not trusted

**A delay can hide a clock that's over the limit.** If a page is delayed by at least as much as the
clock is over, it's trusted, and its range looks fresher than it is by up to that excess. The delay
may be on the link, in waiting for parity, or behind the earlier pages of a long sweep. A real
office couldn't tell, but the simulation knows. So if no page of such a plant was untrusted, the
report has this line in the same place, with or without targets:

      clock too far ahead: the office didn't notice

## Catching up
After the last edit or restore, the mirror catches up when one round of sweeps gets through. Rule 6
in NOTES.md has the exact deadlines. A page holds at least 1,100 / (`--record-bytes` + 20) records,
rounded down. So with the defaults a round is at most 432 pages, and if nothing is lost, the mirror
catches up within 101 seconds of the last edit. After a restart or a restore with no more edits, it
takes at most 25 seconds. A round counts each repeat of a critical range, so with one of those it's
at most 720 pages, and those times are 159 and 41 seconds.

## Limits
- **A plant has to stay up for a whole round.** A restart drops the sweep that's being sent, so a
  plant that always restarts sooner may never send some records, even over a perfect link. The
  report then shows their ranges as "unknown", or as growing old.
- **A large, busy range may go unconfirmed for hours,** as ranges of 10,000 keys do on the default
  link. One that's being edited is only confirmed when a whole sweep gets through. If one stays
  "unknown", or grows old, use more and smaller ranges, or smaller parity groups.
- **An announced deletion can be lost.** The mirror obeys one at once. If its packet is lost for
  good, the record stays until a complete sweep removes it.
- **Only the plant may be able to write to its link.** Frames aren't signed, so one forged frame
  could fix a false record in the mirror for good.
- **The plants and the office have to be upgraded together.** Frames from releases whose plants had
  no numbers name no plant, so the mirror ignores them. Such a plant's ranges stay "unknown", or
  grow old.
- **Long delays defeat parity.** Jitter that spans far more than 1,024 parity groups all but stops
  repair, even of a burst within `--parity-depth`.

The simulation has limits of its own.
- **A short run can flatter a link.** A link begins outside a burst, so a run that's short beside
  `--burst` loses less than `--loss`, and can meet targets that a longer one misses.
  `--loss 3 --burst 6000 --uptime 0s --target 2m` meets all 18, and misses all 18 with
  `--duration 24h`.
- **Editing stops at a slot.** `--edits-end` drops the edits since the slot before it.
- **The largest runs are refused.** A run can't have more than 100,000,000 keys in all (`--plants` ×
  `--ranges` × `--range-keys`), or `--edits` above 1,000,000.
- **Memory can still run out.** Every record is held in memory, which comes to about 400 MB for a
  million keys, and so about 40 GB for the most keys. A backup is held until its last restore, and
  takes about 130 MB for a million keys. A million ranges of one key, with a target, took 1.7 GB.
  Parity groups that can't be repaired took about 15 MB a plant with `--parity-group 32 --loss 10`.
- **Nothing limits how long a run takes.** It simulates about 400,000 packets a second. Each restart
  of a plant makes a whole sweep afresh, which takes about a third of a second for a range of a
  million keys. With 1,000 ranges, `--target` adds 2 to 17%, and most in the shortest runs.

## What's proved
The compiler proves these for a plant and the mirror, through any edits, restarts, restores, losses,
repeats and delays (src/end_to_end.stet, src/catch_up.stet, src/plant.stet and src/mirror.stet).
- **Deletions.** A sweep removes a record only when all of its pages have arrived, and it's newer
  than the mirror's copy. A page is ignored unless it's of an agreed range, and lists no key outside
  that range.
- **No false records, and no going back.** A record in the mirror may be out of date, but its plant
  did hold it. It never goes back to an earlier version unless the office loses its disk. A restore
  counts as an edit of every record, so no late packet undoes it. One plant's packets never affect
  another's records.
- **Crossed cables.** Every frame names the plant that sent it, and on any other plant's link it
  changes nothing in the mirror.
- **Earlier eras.** Once a range has had a change or a page from one era, no page from an earlier
  one renews it, unless the office loses its disk. This holds whatever the plant's clock does.
- **Freshness.** If the plant's clock is within the limit, a range has every edit and restore that's
  older than the age that the mirror gives it. A date that's more than the limit after its page's
  arrival never makes a range fresh.
- **Recovery.** A recovered packet is one that the plant sent, byte for byte, and it's used like any
  other. If the mirror holds a group's parity and all but one of its packets, it rebuilds that one.
  A late packet never makes it drop a later group.
- **Slow sweeps.** Unless it restarts, the mirror waits for the rest of a sweep while up to 16,384
  other pages of that range arrive in a row.
- **The sweeps' share.** A reserved slot always carries a sweep page, and editing doesn't move those
  slots or disturb a sweep, even with `--critical-first`. While a plant is running, any run of slots
  has its share of reserved ones, to within one slot.
- **Catching up.** Once editing stops, a plant that stays up sends every page of every range by the
  deadlines in rule 6 of NOTES.md, which go by the number of pages. A range equals the plant's once
  all of those pages of it are in, with no restart of the mirror in between.
- **Critical ranges.** Whichever are critical, every range is swept in every round, and the
  deadlines hold for the longer round.
- **Critical changes first.** With `--critical-first`, a plant never sends an ordinary change ahead
  of a critical one that's waiting. Each kind goes oldest first, and a key that's edited again keeps
  its place.
- **Waiting changes.** While a plant stays up, an edited key waits until a packet carries its latest
  value, though the link may lose that packet. Each slot that isn't reserved for a sweep or used for
  parity takes waiting changes from the front, up to one that doesn't fit.
- **Sizes.** The records or changes in a packet come to at most 1,100 bytes, counting 20 extra for
  each.

It proves these for any simulated run (src/audit.stet).
- **Targets.** Once judging has begun, a range's time over counts exactly the microseconds in which
  its age is above its target, or unknown. It's never `met` if that's more than allowed.
- **No false passes.** A range is never `met` if its plant's clock is over the limit. If its target
  plus the time allowed over is shorter than the run, it's only `met` if it was confirmed at some
  time.

### What the proofs assume
- A packet arrives either as it was sent, on any link, or with a checksum that fails. Every frame's
  CRC-32C is checked, including a recovered one's. Random damage gets past that about once in 4
  billion frames, and it's no defense against forgery.
- Both ends have the same ranges, and no two plants have the same number.
- Except in "Earlier eras", a plant's clock never goes back.
- A plant's disk goes back only in a restore that it's told of, and no two of its restores are at
  the same microsecond.
- Each call returns. So the proofs don't rule out a panic, or running out of memory.

## What's only tested
Nothing in this section is proved. Where a heading is also above, this is what that proof leaves to
the tests.
- **The command.** The options, the report and the exit code are tested (src/main.tests and
  src/command/). That includes whether the ages and verdicts that you see are the proved ones.
- **The rest of the simulation.** Its links, outages and backups are tested. The mirror is compared
  with a plain history of the plant, key by key (src/protocol.tests and src/simulation.tests).
- **Crossed cables.** The simulation gives each plant its own number.
- **Earlier eras.** Both ways to recover from a clock that was put back do work.
- **Freshness.** An age is no older than it need be.
- **Recovery.** The mirror stores each packet that arrives, and parity is sent in time. A burst is
  repaired from a real plant to the mirror, with pages between the parity packets. That's tried at
  every position for depths of 1, 2 and 5, and at a few for depths up to 256 (src/repair.tests and
  test/run.sh).
- **Slow sweeps.** Parity brings a page back while the mirror is still waiting for it.
- **Catching up.** A page holds as many records as is said above, which the times in seconds depend
  on. A range that has caught up is also reported as fresh by the deadline.
- **Critical ranges.** They're swept more often, in the order above, and after a restart or a
  restore too.
- **Critical changes first.** A plant is given the option and its critical ranges, at the start and
  at a restore.
- **Waiting changes.** Parity goes first when it's due, and all changes are sent once editing stops.
  A plant's packets of changes are compared with a slow model's (src/plant.tests).
- **Sizes.** A whole frame is at most 1,400 bytes.
- **Targets.** The worst age and the longest spell are compared with those of a slow judge that
  looks at every moment (src/targets.tests and src/simulation.tests).
- **No false passes.** The command refuses a target that couldn't be missed, and the report warns of
  a clock that's over the limit.

The figures for speed and memory were measured by hand. To run the proofs and the tests, use
`stet prove --thorough` and `stet test --thorough --scripts`.

NOTES.md has the rules that must always hold, and the smaller ones that this page leaves out.
