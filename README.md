# clickjoin

Simulated workers match clicks to the ad displays that caused them, while the two streams and their
unmatched records move between owners at different speeds. Nodes crash, and packets are lost,
repeated and reordered. The report is still the one that a single worker would give.

## Running it

    stet build
    tmp/main examples/rebalance.txt

This prints each click and the display that it names:

    matched c1 d1
    matched c2 d2
    late c4 d3
    no-display c3 d9

- `matched`: the click happened from 0 to `window` ticks after its display, both included.
- `late`: it happened after that, while the display was still kept.
- `no-display`: its display doesn't exist, came after the click or is no longer kept, or one of the
  two missed the other's [deadline](#limiting-the-wait).

Each group is in order of the clicks' times, and then their ids. To watch the same run on a worse
network:

    tmp/main examples/rebalance.txt --trace --seed 7 --loss 40 --repeat 40 --latency 20

`--trace` first prints each message and fault, with its tick. `[3.1]` after a message means partition
3, after its first change of owner. `--help` describes the other options. The exit code is 1 for a
mistake in the scenario, 2 for a bad option or a file that can't be read, and 3 if output was lost.
If the reader closes the pipe, as `head` does, the program stops quietly with 141.

## Scenarios

A scenario comes from any number of files, or from standard input, and its lines may be in any
order. A word that begins with `#` starts a comment. Times are whole ticks, from 0 to 10^18.

| Line | Meaning |
|-|-|
| `window TICKS` | How long after a display a click matches it. Required. |
| `keep TICKS` | How long after its window a display is remembered. For ever, by default. |
| `wait-for-displays TICKS` | How long after its time a click waits for its display. No limit, by default. |
| `wait-for-clicks TICKS` | How long after `window` and `keep` a display waits for slow clicks. No limit, by default or without `keep`. |
| `workers NAME,NAME` | The workers at the start. Required. |
| `partitions COUNT` | How many parts the display ids are hashed into, up to 4096. 16 by default. |
| `TIME display ID [delay TICKS]` | A display, which reaches the exchange after its delay. |
| `TIME click ID DISPLAY [delay TICKS]` | A click on that display. |
| `TIME workers NAME,NAME [display-lag TICKS] [click-lag TICKS]` | New workers. Each stream switches after its own lag. |
| `TIME crash NODE for TICKS` | The node loses its memory, and later restarts from its disk. |
| `TIME cut NODE NODE for TICKS` | No packets arrive between the two nodes. |
| `TIME retire NAME` | A worker that has been removed is [switched off for good](#retiring-a-worker). |

A node is a worker, one of the sources `displays` and `clicks`, or the `collector` of the verdicts.

## Limiting the wait

A record's *arrival* is its time plus its delay. The waits give records *deadlines*, which no crash,
cut, lag or packet changes:
- A click's is its time plus `wait-for-displays`.
- A display's is its time plus `window`, `keep` and `wait-for-clicks`.
- A record that arrives later than that has its own arrival as its deadline.

A click and its display *meet* if neither arrives after the other's deadline. If they don't, the
click is `no-display`. With `wait-for-displays`, a click is declared `late` or `no-display` just after
its deadline, unless a fault or a handover holds that up. A match doesn't wait. With `keep` and both
waits, a slow record doesn't keep workers from forgetting the other displays.

`--missed` shows what the waits cost. After the report, it lists each click that would be `matched`
without them and isn't, in order of time and then id, with the least setting that would have saved it:

    missed c2 d2 wait-for-displays 11

## Retiring a worker

`100 retire ann` switches ann off at tick 100, and her memory and disk are gone. The trace says
`100 ann is retired`. Packets that reach her afterwards are lost, she doesn't restart, and a crash or
a cut that names her does nothing. A packet that she had already sent may still arrive, but it has
only repeats, which are skipped. Until the first worker is retired, the run is as it would be without
these lines.

The scenario is refused if the name is never a worker's, has two `retire` lines, or is one of the
workers at that time or in a later change. That goes by the times on the `workers` lines, without
their lags.

So a lag, a fault or a slow packet can leave a worker with something to hand over when its time
comes. **A worker is only retired once it has finished:** neither source has anything more for it, it
has handed over every partition, and other nodes have saved all of its handovers and verdicts. One
that has finished goes on time, even if it's down. Any other runs on until it has. The trace gives
the tick at which it really goes, and the exit code is still 0. If that's a later tick, standard
error has one warning for the worker:

    clickjoin: ann hadn't handed over at 100, so it ran until 149

If all that was left at the booked tick was for the collector to save its verdicts, that's:

    clickjoin: ann was waiting for the collector at 100, so it ran until 5005

## How it works

- **A source** (src/source.stet) sends each record to its partition's owner, along with *markers*
  that give the earliest time still to come in its stream. If the stream has a wait, they don't look
  ahead, and give the tick before which every arrival has been sent. The simulation leaves out those
  that pass no deadline (src/feed.stet). When a source switches a partition to a new owner, it tells
  the old one. It never waits for the other source.
- **A worker** (src/worker.stet, src/tenure.stet) hands one stream's records and marker to the next
  owner once that stream has switched away and its own predecessor's handover is in. It matches
  two records whenever they meet. It gives up on a click, or forgets a display, only while it has
  both streams and no handover to it is pending for that partition. Each spell as a partition's
  owner is a *tenure*, and its *term* counts the changes of owner before it.
- **Every node** (src/node.stet, src/link.stet) numbers its messages and repeats them until they're
  acknowledged. It gathers inputs, and acts on them as it saves them in a journal, so nothing that
  it sends depends on one that a crash could lose.
- **A retirement** waits until src/retirement.stet says that the worker has finished.

src/simulation.stet supplies the clock and the faults. A million displays and a million clicks, with
100 worker changes and 200 crashes, take about 14 s and 700 MB with `keep`, and 30 s and 1 GB
without. Short waits add little. Waits that outlast the log have the workers hold every display and
unmatched click through every change, which takes 80 s and 1.6 GB. A backlog doesn't slow the rest of
a run once it has cleared, and a link or a node that keeps failing costs about as much as one long
outage. Three things make a run slower:
- Every marker goes to every partition, so 20,000 clicks take 5 s with 4096 of them.
- A record that's waiting for a lagging stream passes through each of its partition's owners in turn.
- `--trace` prints a backlog again each time that it arrives and a crash loses it.

## What's proved, and what isn't

No proof says that the program can't panic, that a message ever arrives, or that a run ends. The
proofs that nothing is lost also suppose that no worker is retired. It's only tested that a worker
has finished when it's retired, and so takes nothing with it.

**Proved of the matching rule:** a click is `matched` or `late` only if it meets its display, and is
then judged by their times alone. A longer wait never loses a match, and waits that cover the two
records' delays give the same outcome as none.

**Proved for a partition's whole chain of owners** (src/model/), for every scenario that can be read
and every order in which an owner's messages can interleave. The model runs the program's own logs,
sources and tenures, and supposes that each sender's messages arrive once and in order.
- Every verdict is the one that a single worker would give by the matching rule.
- Each click is always in just one place: judged, held or on its way. When no message is left to
  deliver, each has exactly one verdict.
- A display is held or on its way for as long as a click without a verdict could use it.
- An owner gives up on a click, or forgets a display, only while it has both streams. No handover of
  that partition is pending then, and it holds every display before its marker that a click could
  still use.
- An owner that has both streams gives up on an unmatched click just when the displays' marker has
  passed the click's time, or its deadline if there's a `wait-for-displays`.

**Proved of each part by itself:**
- **A log**, which is what a source reads, has each of its stream's records once, and never after a
  marker that has passed it. Both logs have the same worker changes in the same order. A stream
  without a wait has a marker that ends it. In a stream with a wait, no marker is ahead of the clock.
  With `wait-for-displays`, the displays have a marker at the tick after each click's deadline.
- **A source** sends each record, marker and switch once to the current owner of each partition
  that it concerns, and sends nothing else. Both sources take a partition through the same owners.
- **A handover** happens just when the stream has switched away and its previous handover is in. It
  goes to the owner that the source named, with all of that stream's records and no others, and with
  the marker that the stream had reached.
- **A worker** gives an event to the tenure that it names, and leaves the others alone. It sends the
  verdicts to the collector and a handover to the partition's next term, and drops a tenure only
  once both streams have left it. The collector adds each verdict that it's given to its list.
- **A link** keeps a message until it's acknowledged, and takes from any packet just the next
  messages, with no repeat or gap.
- **A node** comes back from a crash with the records, messages and place in its log that it had at
  its last save. Packets only leave just after a save. Every message that has left keeps its number,
  and every acknowledgment stays true, through any later input or crash.
- **Any two nodes** (src/node/pair.stet) take each other's messages once and in order, however packets are
  lost, repeated or reordered, and whenever either crashes. The sender keeps each message until the
  receiver has saved it.
- **A report** has one line for each of its verdicts, in the order given above, and nothing else. A
  run that exits with 0 has printed all of it. Without `--trace` or `--missed`, there's nothing more
  on standard output.
- **`--missed`** lists just the clicks that the waits cost a match, once each and in order, after the
  report. Each has a setting, and the least value of it that saves the match.
- **The check of the `retire` lines** passes just if each names a worker that has been removed by its
  time, and isn't added again. It doesn't show that the worker has handed over by then. That every
  scenario gets this check, and that a second line for one worker is refused, are only tested.
- **A worker that has been switched off** is never put back by a later step of the simulation. That
  `retire` switches it off, and at which tick, is only tested.

**Checked on every run:** the collected verdicts are a single worker's. If they weren't, the program
would panic and print no report. It's proved that a report which passes has each click once, with the
outcome that the matching rule gives.

**Only tested:**
- That the parts add up to the model: that packets go to the right node, that a node passes messages
  to and from its worker or source unchanged, and that a run ends. The model also runs a partition's
  owners one after another. That this leaves out no order is argued in src/model/chain.stet, and not
  proved. The tests compare generated scenarios with a separate plain join, and find every record
  after every action, to see that none is lost, doubled or given up on too soon. They also crash
  each node at each tick of a handover, and run the built program on 200,000 clicks.
- That markers advance, records match and displays are forgotten as soon as they can be.
- That a verdict reaches the collector after its click's deadline, and within 30 ticks of it in a run
  with no faults or worker changes and `--latency 1`.
- The clock and the faults: the ticks at which things happen, that packets are lost, repeated and
  delayed as the options say, that a crash destroys what wasn't saved, and that a seed repeats its
  run.
- That a retirement loses no record or verdict, is put off just as described above, and changes
  nothing before it, and that a retired worker sends and receives nothing more.
- Which worker the hashing picks, and that the worker changes are made in order of their times.
- Reading a scenario, apart from the check of the `retire` lines and a proof that its ids are unique.
- The wording of the output, including the word that's printed for each outcome.
- The trace, the warnings and the exit codes.
- Time and memory. Peak memory is checked by hand, with `slow/memory.py tmp/main`, and the time of
  long runs with backlogs and recurring faults with `slow/backlogs.py tmp/main`.
