# Mirror behind a one-way link

Plants keep an office's copy of their equipment records current, over links that allow no replies.
This has the rules that the plants and the office follow, and a command that runs them over a
simulated network with loss bursts and restarts. It reports how fresh each range of keys is known
to be.

## Running it
Build it with `stet build`. With no options, `tmp/main` simulates three plants for ten minutes, and
`tmp/main --help` lists what you can change. Here a link is cut for a minute, then the plant
restarts, and then the office loses its disk:

    $ tmp/main --plants 1 --ranges 4 --range-keys 200 --duration 5m --uptime 0s \
        --cut 1 1m 1m --restart 1 3m 20s --wipe-office 4m 10s
    After 5m00s, with 0 restarts and 1 lost disk at the office

    Plant 1: 2,799 edits, 1 restart, 0 changes waiting
      5,600 packets sent: 43.1% changes, 11.0% parity, 45.9% sweep
      1,503 lost, 4 damaged, 58 recovered, 68 deletions inferred
      keys     records  differ  fresh as of  age over the run
      0-199        160       0     5.4s ago  ▁▂▁▁▁▁▁▁▂▃▄▅▆▇██▁▂▂▁▁▁▁▂▂▃▄▁▁▁▁▁··▁▁▁▁▁▁
      200-399      158       0     3.7s ago  ▁▂▁▁▁▁▁▁▂▃▄▅▆▇▇█▁▁▁▁▁▁▁▁▂▃▁▁▁▁▁▁·▁▁▁▁▁▂▁
      400-599      162       0     9.2s ago  ▁▁▁▁▁▁▁▁▂▃▄▅▅▆▇█▁▁▁▁▂▁▁▁▂▃▄▁▁▁▂▂··▂▁▂▁▂▂
      600-799      158       0     7.4s ago  ▁▁▁▁▁▁▁▁▂▃▃▄▅▆▇█▁▁▁▁▂▁▁▁▂▃▄▁▁▁▁▁··▁▁▁▁▁▁

    The mirror knows that it has every edit made before "fresh as of". Only the simulation
    knows how many records differ from the plant's.
    In the ages, █ is up to 1m09s old, and · means no complete sweep yet.

It exits with 2 for options that can't work. It simulates about 400,000 packets a second, and holds
every record in memory, which comes to about 400 MB for a million keys.

## How it works
Each slot on a plant's link carries one packet (src/plant.stet):
1. A **sweep** page, if the slot is one of those reserved by `--sweep-share`. A sweep lists all of a
   range at one revision, and the ranges take turns.
2. Otherwise **parity**, if any is due. It's the XOR of `--parity-group` packets that are spaced
   apart, so it repairs a lone burst of up to `--parity-depth` losses.
3. Otherwise fresh **changes**, if any are waiting.
4. Otherwise another sweep page.

The mirror takes whatever is newer than its own copy (src/replica.stet). Once it has every page of a
sweep, it deletes the older records that weren't listed, and the range is fresh as of that sweep.

A range that's being edited is only confirmed when a whole sweep gets through. If one stays
"unknown", or grows old, use more and smaller ranges, or smaller parity groups.

## What's proved
- **Deletions.** A sweep removes a record only when all of its pages have arrived, and it's newer
  than the mirror's copy.
- **No false or outdated records.** Whichever of a range's changes and pages arrive, however often
  and in whatever order, and across restarts, each key shows what the plant held at some revision,
  and never goes back to an earlier one. It has every edit from before the time that's reported, if
  the clocks agree (src/truth.stet). Passing each message from the right range at the plant to the
  right one at the mirror is only tested.
- **Recovery.** If the frames that arrive are as the plant sent them, then a recovered frame is one
  that the plant sent, byte for byte. A group with its parity and one gap is always rebuilt. That the
  plant labels its groups correctly, and that the mirror holds a group for long enough, is only
  tested.
- **The sweeps' share.** A reserved slot always carries a sweep page, and editing doesn't move those
  slots or disturb a sweep. While a plant is running, any run of slots has its share of reserved
  ones, to within one slot.

## What's only tested, or checked as it runs
- Every frame's CRC-32C is checked, including a recovered one's. Random damage gets past that about
  once in 4 billion frames, and it's no defense against forgery.
- Tests cover catching up after losses and restarts, repairing a burst, the size of a frame, and the
  simulation and its report. They compare the mirror with a plain history of the plant after every
  step (src/protocol.tests and src/simulation.tests).

NOTES.md has the open questions about the spec, and what we decided where it's silent.
