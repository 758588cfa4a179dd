# Notes

## Rules that must always hold
They hold across restores too. A restore counts as an edit of every record, made when the plant goes
down for it, so the restored records are newer than all that the plant sent before. Rules 1, 4, 5
and 6 need its clock to have moved on since each earlier restore. README.md says what happens if it
hasn't, and how to recover.
1. The mirror infers a deletion only from a complete sweep that's newer than its copy of the record.
2. A recovered packet matches the original byte for byte.
3. Heavy editing never takes away the share of the link reserved for sweeps. Not even a critical
   change takes or borrows a reserved slot.
4. The mirror never shows what the plant never held, and never goes back to an older version of a
   record unless it loses its disk. A late packet doesn't bring a deleted record back.
5. While its plant's clock is no more than the agreed limit ahead, a range is never reported fresher
   than it is: the mirror has every edit made up to that time.
6. Once one round of sweeps gets through after the last edit or restore, the mirror has caught up:
   it has exactly the plant's records, whatever was lost and whoever restarted before. A round is
   every page of every range, as they are after that edit or restore. Call that P pages, counting a
   critical range's pages each time that the round repeats them.
   - **At the mirror.** A range has caught up once each of those pages of it has arrived or been
     recovered, with no restart of the mirror in between. They may come in any order, and from
     different rounds.
   - **At the plant.** While it stays up, it sends a whole round within 100 × (L + P) / share slots,
     rounded up, where L is the pages left of the sweep that it's sending. From a start with no edit
     after it, P + P / group slots are enough, rounded down. Here share is `--sweep-share`, and
     group is `--parity-group`.
   - **So** if both nodes stay up for that long, and those packets all arrive, the mirror has caught
     up by then. A page that's lost comes again in the next round.
   - **No more is promised.** If either node never stays up for that long, or the link loses the
     same page in every round, a range may stay behind for good. Nor is there a deadline for
     confirming a large range that's still being edited. Rules 1 to 5 still hold.
7. No range is reported as met if it was over its target for longer than allowed, however long the
   run or short the spells. Nor is one that was never confirmed, or whose plant's clock is over the
   limit.
8. Critical ranges never shut out another range: every range is swept in every round, and rule 6
   still holds.
9. With `--critical-first`, a plant never sends an ordinary change ahead of a critical one that's
   waiting, and never drops a change that's overtaken. If the plant stays up, that change is sent
   once there's room.
10. A frame changes nothing in the mirror unless it names the plant whose link it came on. So one
    from another plant is ignored, and so is one that names no plant.
11. No page from an earlier era renews a range that has taken a change or a page from a later one,
    trusted or not, even after the office restarts, and even if the page is merely late. This goes
    range by range. Parity counts for no range's era, and nor does a change or a page that's ignored
    as not fitting the agreed ranges. An office that loses its disk forgets the eras.

## Other rules
These are the ones that neither SPEC.md nor README.md gives.

### The plants
- Keys are numbers below 2^32. A record is at most 1,000 bytes, so that it fits in one packet.
- The sweeps' share is of the packets that a plant sends while it's running.
- A plant that restarts or is restored has its disk, its number and its clock, and nothing else, so
  it loses the parity that it hadn't sent. It's told its number each time, and that isn't in a
  backup.

### The mirror
- The mirror ignores a change to a key past the last range.
- A sweep that's at the same revision as the mirror's copy, with no restore between them, isn't
  newer, and doesn't delete it.
- Sweeps of an unchanged range fill each other's gaps. Once the mirror has that revision, any one
  trusted page renews the range's freshness, unless rule 11 forbids it.
- The mirror may forget an unfinished sweep once more than 16,384 other pages of its range have
  arrived in a row, unless it's the range's newest.
- The mirror may give up on repairing a parity group once it hears of one that's at least 1,024
  groups later, or from after a restart or a restore of the plant. It never mixes packets from
  before and after either.
- The mirror judges each page's date alone, when it arrives or is recovered, and trusts one that's
  exactly the clock limit ahead. A sweep's pages all have one date, so if the sweep takes longer to
  send than the clock is over the limit, its last page still confirms the range.
- A late packet from before a restore is still taken for a key of which the mirror has nothing
  newer.
- A mirror that restarts keeps its records and their freshness, and loses its unfinished sweeps and
  parity groups.

### The options
- A `--sweep-share` that, with parity, would leave no room for changes is refused.
- A `--clock-ahead` that would take a clock past its last date, about 18,000 years on, is refused.
- A critical range's own target holds even if it's longer than `--target`. `--target` plus
  `--allowed-over` has to be shorter than the run even if every range is critical.
- With no target, `--allowed-over` does nothing.
- `--critical-first` is accepted with no `--critical`. It has no effect at a plant where no range is
  critical, or all are.

### The simulation
- Plants begin with about four keys in five filled. One edit in five is a deletion, and low keys are
  edited most. A plant that's down isn't edited, whether for a restart or a restore.
- Time moves a slot at a time. An edit, an outage or an arrival that falls between two slots takes
  effect at the later one, so the report doesn't show one after the last slot.
- A backup doesn't have a restore that takes effect at the backup's own time. Restores apply in
  order of their start, and then as given.

### The report
- A restore is counted as neither an edit nor a restart.
- "Pages not trusted" counts a page each time that it arrives or is recovered too early, whether or
  not it would have confirmed its range. The count goes on through the office's restarts and lost
  disks.
- A plant whose clock is over the limit gets its warning and its `bad clock` verdicts even if none
  of its pages arrived. The warning alone doesn't change the exit code.
- In judging a target, all that a slot does counts at once, from that slot's time. So a range that's
  lost with the office's disk and confirmed again in one slot is never unknown. The worst age
  includes the age that a range has reached when a slot renews it, unless that slot is the very
  moment at which judging begins.
- Spells that touch are one. A spell's start is rounded up like any other time, so it can be shown
  late.
- Counts have commas, including those of targets met and missed.
