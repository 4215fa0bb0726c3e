# clickjoin

Simulated workers match clicks to the ad displays that caused them, while the two streams and their
unmatched records move between owners at different speeds. Nodes crash, and packets are lost,
repeated and reordered. The report is still the one that a single worker would give.

## Running it

    stet build
    tmp/main examples/rebalance.txt

This prints each click and the display that it names:

    matched c1 d1
    matched c2 d2
    late c4 d3
    no-display c3 d9

- `matched`: the click happened from 0 to `window` ticks after its display, both included.
- `late`: it happened after that, while the display was still kept.
- `no-display`: its display doesn't exist, came after the click, or is no longer kept.

Each group is in order of the clicks' times, and then their ids. To watch the same run on a worse
network:

    tmp/main examples/rebalance.txt --trace --seed 7 --loss 40 --repeat 40 --latency 20

`--trace` first prints each message and fault, with its tick. `[3.1]` after a message means partition
3, after its first change of owner. `--help` describes the other options. The exit code is 1 for a
mistake in the scenario, 2 for a bad option or a file that can't be read, and 3 if output was lost.

## Scenarios

A scenario comes from any number of files, or from standard input, and its lines may be in any
order. A word that begins with `#` starts a comment. Times are whole ticks, from 0 to 10^18.

| Line | Meaning |
|-|-|
| `window TICKS` | How long after a display a click matches it. Required. |
| `keep TICKS` | How long after its window a display is remembered. For ever, by default. |
| `workers NAME,NAME` | The workers at the start. Required. |
| `partitions COUNT` | How many parts the display ids are hashed into, up to 4096. 16 by default. |
| `TIME display ID [delay TICKS]` | A display, which reaches the exchange after its delay. |
| `TIME click ID DISPLAY [delay TICKS]` | A click on that display. |
| `TIME workers NAME,NAME [display-lag TICKS] [click-lag TICKS]` | New workers. Each stream switches after its own lag. |
| `TIME crash NODE for TICKS` | The node loses its memory, and later restarts from its disk. |
| `TIME cut NODE NODE for TICKS` | No packets arrive between the two nodes. |

A node is a worker, one of the sources `displays` and `clicks`, or the `collector` of the verdicts.

## How it works

- **A source** (src/source.stet) sends each record to its partition's owner, along with *markers*
  that give the earliest time still to come in its stream. When it switches a partition to a new
  owner, it tells the old one. It never waits for the other source.
- **A worker** (src/worker.stet, src/tenure.stet) hands one stream's records and marker to the next
  owner once that stream has switched away and its own predecessor's handover is in. It matches
  two records whenever they meet. It gives up on a click, or forgets a display, only while it has
  both streams and no handover to it is pending for that partition.
- **Every node** (src/node.stet, src/link.stet) numbers its messages and repeats them until they're
  acknowledged. It saves its inputs in a journal before it sends anything that depends on them.

src/simulation.stet supplies the clock and the faults. A million displays and a million clicks, with
100 worker changes and 200 crashes, take about 13 s and 600 MB with `keep`, and three times that
without. Runs slow down sharply as `--loss` passes 90.

## What's proved, and what isn't

**Proved,** for each step that a worker takes on a partition:
- A click that it holds or is sent is judged, handed over or kept, and only one of those.
- Its verdicts follow the three rules above, for the displays that it has.
- It calls a click late or without a display only when both handovers to it are complete, neither
  stream has switched away, and the displays' marker has passed the click. Then it does so at once.
- It drops a display without handing it over only when that can't change the verdict on a click
  that's waiting, or on one at or after the clicks' marker.

It's also proved that no marker that's worked out for a stream passes a record that's still to come,
and that a link takes from any packet just the next messages, with no repeat or gap. Putting the
markers in a source's log, and a link's recovery from a crash, are only tested.

**Checked on every run:** the whole report equals a single worker's, so each click is in it once. If
it didn't, the program would panic and not print it.

**Only tested:** that those steps add up to that result and that a run ends, which takes in routing,
chains of handovers and crash recovery. The tests compare generated scenarios with a separate model,
crash each node at each tick of a handover, and run the built program on 200,000 clicks. Reading
scenarios, and writing the report and the trace, are only tested too.
