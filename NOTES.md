# Notes

## Open questions about the spec
- **May a plant announce a deletion?** The spec says when the mirror may *infer* one. We take it
  that a deletion is also a fresh change, which the mirror obeys without waiting for a sweep. If
  that packet is lost, only a complete sweep removes the record.
- **Do the plants' clocks agree with the office's?** With no replies, the office can't measure the
  difference, so we assume that they do. Only the reported freshness depends on it. What's newer is
  decided by revision numbers, and never by a clock. If a plant's clock is ahead, its ranges look
  that much fresher than they are. If it's ahead by more than a sweep takes to arrive, they're never
  confirmed. An agreed limit on the difference would mend both, by being added to every age.
- **What survives a restart?** We assume that a plant saves each edit together with its revision
  number, and that its disk never goes back in time. A plant that's restored from a backup would
  reuse revision numbers, so it needs a new, empty mirror. **Nothing warns of this:** the old mirror
  ignores the plant's edits until its revisions pass the old ones, and still reports it as fresh. To
  notice, the mirror would need each restored disk to send a new identity.
- **Must the mirror catch up with a plant that keeps restarting?** We take it that it needn't. A
  restart drops the sweep that's being sent, so a plant that never stays up for a whole round may
  never send some records, even over a perfect link (rule 6). To resume a sweep, a plant would have
  to save its place after every page.
- **How often must a large, busy range be confirmed?** We take it that there's no deadline. It needs
  one sweep with no page missing, since an edit stops the next from filling its gaps. With the
  default link, ranges of 10,000 keys go unconfirmed for hours, and a lost deletion waits as long.
  Smaller ranges avoid that. The alternative is for each page to vouch for its own span of keys,
  which would no longer be the spec's "complete sweep".
- **Can anyone but the plant write to its link?** We assume not. One forged frame with a huge
  revision would fix a false record in the mirror for good, in a range that's reported as fresh.
  Signing the frames would prevent that.

## Rules that must always hold
1. The mirror infers a deletion only from a complete sweep that's newer than its copy of the record.
2. A recovered packet matches the original byte for byte.
3. Heavy editing never takes away the share of the link reserved for sweeps.
4. The mirror never shows what the plant never held, and never goes back to an older version of a
   record unless it loses its disk. A late packet doesn't bring a deleted record back.
5. A range is never reported fresher than it is: the mirror has every edit made up to that time.
6. Once the editing stops and one round of sweeps gets through, the mirror has caught up: it has
   exactly the plant's records, whatever was lost and whoever restarted before. A round is every
   page of every range, as they are after the last edit. Call that P pages.
   - **At the mirror.** A range has caught up once each of those pages of it has arrived or been
     recovered, with no restart of the mirror in between. They may come in any order, and from
     different rounds.
   - **At the plant.** While it stays up, it sends a whole round within 100 × (L + P) / share slots,
     rounded up, where L is the pages left of the sweep that it's sending. From a start with no edit
     after it, P + P / group slots are enough, rounded down. Here share is `--sweep-share`, and
     group is `--parity-group`.
   - **So** if both nodes stay up for that long, and those packets all arrive, the mirror has caught
     up by then. A page that's lost comes again in the next round.
   - **No more is promised.** If either node never stays up for that long, or the link loses the
     same page in every round, a range may stay behind for good. Rules 1 to 5 still hold.

## Other rules
- Keys are numbers below 2^32, in equal ranges that both ends agree on in advance. The mirror
  ignores a sweep of any other range, a page that lists a key outside its range, and a change past
  the last range.
- A record is at most 1,000 bytes, so that it fits in one packet. No frame is over 1,400 bytes.
- A sweep that's at the same revision as the mirror's copy isn't newer, and doesn't delete it.
- If a key is edited again before its change is sent, only its latest value is sent.
- Sweeps of an unchanged range fill each other's gaps. Once the mirror has that revision, any one
  page renews the range's freshness.
- The mirror waits for the rest of an unfinished sweep while up to 16,384 other pages of its range
  arrive in a row, which is longer than parity can take. After that it may forget the sweep, unless
  it's the range's newest.
- The mirror may give up on repairing a parity group once it hears of one that's at least 1,024
  groups later, or from after a restart of the plant.
- A sweep that's dated after its arrival gives its records, but doesn't count toward freshness.
- A plant that restarts loses its unsent changes, its parity and the sweep that it was sending. It
  goes on with the next range, so that one large range can't hold up the others.
- A mirror that restarts keeps its records and their freshness, and loses its unfinished sweeps and
  parity groups.
- The sweeps' share is of the packets that a plant sends while it's running. A share that, with
  parity, would leave no room for changes is refused.
- In the simulation, plants begin with about four keys in five filled, and the mirror begins empty.
  One edit in five is a deletion, and low keys are edited most. A plant that's down isn't edited.
- The simulation's time moves a slot at a time. An edit, an outage or an arrival that falls between
  two slots takes effect at the later one, so the report doesn't show one after the last slot.
- A link begins outside a burst, so a run that's short beside `--burst` loses less than `--loss`.
- In the report, "lost" includes packets sent into a cut or while the office was down. With
  `--jitter`, "recovered" includes packets that parity rebuilt before they arrived. Ages are rounded
  up, and are sampled at 40 even steps through the run.
