# Notes

## Open questions about the spec
- **May a plant announce a deletion?** The spec says when the mirror may *infer* one. We take it
  that a deletion is also a fresh change, which the mirror obeys without waiting for a sweep. If
  that packet is lost, only a complete sweep removes the record.
- **Do the plants' clocks agree with the office's?** With no replies, the office can't measure the
  difference, so we assume that they do. Only the reported freshness depends on it. What's newer is
  decided by revision numbers, and never by a clock.
- **What survives a restart?** We assume that a plant saves each edit together with its revision
  number, and that its disk never goes back in time. A plant that's restored from a backup would
  reuse revision numbers, so it needs a new, empty mirror.

## Rules that must always hold
1. The mirror infers a deletion only from a complete sweep that's newer than its copy of the record.
2. A recovered packet matches the original byte for byte.
3. Heavy editing never takes away the share of the link reserved for sweeps.
4. The mirror never shows what the plant never held, and never goes back to an older version of a
   record. A late packet doesn't bring a deleted record back.
5. A range is never reported fresher than it is: the mirror has every edit made up to that time.
6. Once the editing stops and packets get through, the mirror catches up, whatever was lost and
   whoever restarted.
