# Notes

## Open questions about the spec
**Should the mirror take a frame that names no plant?** Earlier releases send those. They still
open, but the mirror can't tell whose they are, so it ignores them to keep rule 11. A plant on an
earlier release then shows as unknown, or grows old, so the plants and the office have to be
upgraded together. Taking them would allow the office to go first, but crossed cables could spoil
the mirror until the last plant was upgraded.

The owner has decided these:
- **A critical change never takes or borrows a slot that's reserved for sweeps.** It goes in the
  first slot that's neither reserved nor needed for parity.
- **Ordinary changes get no share of their own.** With `--critical-first`, they have only the room
  that critical ones leave.
- **The mirror judges each page's date alone,** when it arrives or is recovered. A sweep's pages all
  have one date, so if the sweep takes longer to send than the clock is over the limit, its last
  page still confirms the range. The report warns of the earlier ones, and all of that plant's
  verdicts are `bad clock`.
- **A plant may announce a deletion.** It's a fresh change, which the mirror obeys without waiting
  for a sweep.
- **Only the plant can write to its link.** Frames aren't signed.
- **Nothing more than rule 6 is promised for a plant that keeps restarting.**
- **Nothing more than rule 6 is promised for a large, busy range.** There's no deadline for
  confirming one.

## Rules that must always hold
They hold across restores too. A restore counts as an edit of every record, made when the plant goes
down for it, so the restored records are newer than all that the plant sent before. Rules 1, 4, 5
and 6 need its clock to have moved on since each earlier restore. README.md says what happens if it
hasn't, and how to recover.
1. The mirror infers a deletion only from a complete sweep that's newer than its copy of the record.
2. A recovered packet matches the original byte for byte.
3. Heavy editing never takes away the share of the link reserved for sweeps.
4. The mirror never shows what the plant never held, and never goes back to an older version of a
   record unless it loses its disk. A late packet doesn't bring a deleted record back.
5. While its plant's clock is no more than the agreed limit ahead, a range is never reported fresher
   than it is: the mirror has every edit made up to that time.
6. Once one round of sweeps gets through after the last edit or restore, the mirror has caught up:
   it has exactly the plant's records, whatever was lost and whoever restarted before. A round is
   every page of every range, as they are after that edit or restore. Call that P pages, counting a
   critical range's pages each time that the round repeats them.
   - **At the mirror.** A range has caught up once each of those pages of it has arrived or been
     recovered, with no restart of the mirror in between. They may come in any order, and from
     different rounds.
   - **At the plant.** While it stays up, it sends a whole round within 100 × (L + P) / share slots,
     rounded up, where L is the pages left of the sweep that it's sending. From a start with no edit
     after it, P + P / group slots are enough, rounded down. Here share is `--sweep-share`, and
     group is `--parity-group`.
   - **So** if both nodes stay up for that long, and those packets all arrive, the mirror has caught
     up by then. A page that's lost comes again in the next round.
   - **No more is promised.** If either node never stays up for that long, or the link loses the
     same page in every round, a range may stay behind for good. Rules 1 to 5 still hold.
7. No range is reported as met if it was over its target for longer than allowed, however long the
   run or short the spells.
8. Critical ranges never shut out another range: every range is swept in every round, and rule 6
   still holds.
9. With `--critical-first`, a plant never sends an ordinary change ahead of a critical one that's
   waiting.
10. A change that's overtaken is never dropped. If the plant stays up, it's sent once there's room.
11. A frame from another plant changes nothing in the mirror.
12. No page from an earlier era renews a range that has taken a change or a page from a later one,
    trusted or not, even after the office restarts.
13. No range is reported as met if its plant's clock is over the limit, or if it was never
    confirmed.

## Other rules
- Keys are numbers below 2^32, in equal ranges that both ends agree on in advance. The mirror
  ignores a sweep of any other range, a page that lists a key outside its range, and a change past
  the last range.
- A plant is told its number each time that it boots, and puts it in every frame. The number isn't
  in a backup. The mirror ignores a frame that doesn't name the plant whose link it came on.
- A record is at most 1,000 bytes, so that it fits in one packet. No frame is over 1,400 bytes.
- A sweep that's at the same revision as the mirror's copy, with no restore between them, isn't
  newer, and doesn't delete it.
- Waiting changes stand oldest first. With `--critical-first`, those to any of the plant's critical
  ranges stand ahead of the others, after a restart or a restore too. A packet takes changes from
  the front, and stops at the first that doesn't fit.
- If a key is edited again before its change is sent, it keeps its place, and only its latest value
  is sent.
- `--critical-first` is accepted with no `--critical`. It changes nothing at a plant where no range
  is critical, or all are.
- Sweeps of an unchanged range fill each other's gaps. Once the mirror has that revision, any one
  page renews the range's freshness, unless rule 12 forbids it.
- The mirror waits for the rest of an unfinished sweep while up to 16,384 other pages of its range
  arrive in a row, which is longer than parity can take. After that it may forget the sweep, unless
  it's the range's newest.
- The mirror may give up on repairing a parity group once it hears of one that's at least 1,024
  groups later, or from after a restart or a restore of the plant. It never mixes packets from
  before and after either.
- The office knows only the agreed limit on how far a clock is ahead. It takes every sweep as made
  that long before its date, so the limit is added to every age.
- A page that's dated more than the limit after its arrival gives its records and deletions, but
  doesn't count toward freshness. Exactly the limit does count. A recovered page arrives when it's
  recovered.
- A plant sweeps all of its critical ranges in key order, then one other range, and repeats, with
  the others taking turns in key order. If all are critical, or none, they simply take turns.
- A plant that restarts loses its unsent changes, its parity and the sweep that it was sending. It
  goes on with the next sweep in its round, so that one large range can't hold up the others.
- A restored plant is told so. It has its backup, its number and its clock, and nothing else. It
  has no changes waiting, and goes on with the sweep that was next in the backup.
- A restore doesn't empty the mirror, which keeps its records and freshness until newer ones arrive.
  Old values come back as their pages arrive, and records made since the backup are inferred deleted
  by a complete sweep. A late packet from before the restore undoes neither, but is still taken for
  a key of which the mirror has nothing newer.
- Rule 12 goes range by range. Parity, and a change or a page that's ignored as not fitting the
  agreed ranges, count for no range's era. A page that's merely late renews nothing either.
- A mirror that restarts keeps its records, their freshness and each range's latest era, and loses
  its unfinished sweeps and parity groups. One that loses its disk forgets the eras too.
- The sweeps' share is of the packets that a plant sends while it's running. A share that, with
  parity, would leave no room for changes is refused.
- In the simulation, plants begin with about four keys in five filled, and the mirror begins empty.
  One edit in five is a deletion, and low keys are edited most. A plant that's down isn't edited.
- The simulation's time moves a slot at a time. An edit, an outage or an arrival that falls between
  two slots takes effect at the later one, so the report doesn't show one after the last slot.
- A backup is the disk that the slots before its time left, so it doesn't have a restore that takes
  effect at that time. Restores apply in order of their start, and then as given.
- A restore takes a plant down as a restart does, and its edits go on in the same way. It's counted
  as neither an edit nor a restart.
- A `--clock-ahead` that would take a clock past its last date, about 18,000 years on, is refused.
- A link begins outside a burst, so a run that's short beside `--burst` loses less than `--loss`.
- In the report, "lost" includes packets that are sent into a cut or arrive while the office is
  down. With `--jitter`, "recovered" includes packets that parity rebuilt before they arrived. Ages
  are rounded up, and are sampled at 40 even steps through the run.
- "Pages not trusted" counts a page each time that it arrives or is recovered too early, whether or
  not it would have confirmed its range. The count goes on through the office's restarts and lost
  disks.
- A range with a target is judged from the time that equals its target until the end of the run, by
  the report's age at every moment. All that a slot does counts at once, from that slot's time. So a
  range that's lost with the office's disk and confirmed again in one slot is never unknown.
- A range is over while its age is above the target, or unknown. Exactly the target isn't over, but
  spells that touch are one. The worst age includes the age that a range has reached when a slot
  renews it, unless that slot is the very moment at which judging begins.
- A range has met its target if its exact time over is at most `--allowed-over`. The report rounds
  times up, so a spell's start can be shown late, and two ranges that show the same time over can
  have different verdicts.
- A plant whose clock is over the limit gets a warning and `bad clock` verdicts even if none of its
  pages arrived. The warning alone doesn't change the exit code.
- `--target` plus `--allowed-over` has to be shorter than the run even if every range is critical.
- A critical range has its own target, even if that's longer than `--target`. With no target,
  `--allowed-over` does nothing.
- The counts of targets met and missed have commas, as the report's other counts do.
