# clickjoin

An advertising exchange has to pair each *click* with the *display*, the showing of an ad, that
caused it. Either record may arrive first. The job is shared among machines called *workers*, which
are added and removed while the records keep coming.

clickjoin lets an operator rehearse that. You give it a *scenario*, which is a text that lists the
records, the changes of workers and any faults. It runs the workers on a simulated network, and
prints a *report* of what became of each click. Machines may crash, and the network may lose, repeat
and reorder what they send, but the report is still the one that a single worker would give.

## A first run

Times are whole numbers of *ticks*, in whatever unit you like. In this scenario, a click matches a
display for a *window* of 30 ticks. The worker ann is replaced by bo at tick 108, so she has to pass
him the display d1 before he can match its click. Run this in the project's folder:

```sh
stet build
tmp/main <<END
window 30
workers ann
100 display d1
108 workers bo
110 click c1 d1
115 click c2 d9
150 click c3 d1
END
```

The report has a line for each click, with its *verdict*, its id and the display that it names:

```
matched c1 d1
late c3 d1
no-display c2 d9
```

- A click is `matched` if it happened from 0 to `window` ticks after its display, both included.
- It's `late` if it happened after that, while the display was still remembered.
- It's `no-display` if its display doesn't exist, came after the click or is no longer remembered, or
  if one of the two arrived after [a limit that you set](#limiting-the-wait).

The groups come in that order, and each is in order of the clicks' times, and then their ids.

## What is simulated

The displays are one *stream* of records, and the clicks are another. Each stream has a *source*,
which sends its records to the workers, and the workers send their verdicts to one *collector*. The
sources, the workers and the collector are all *nodes*. They send each other messages in *packets*,
and each has a disk that survives a crash.

The display ids are hashed into groups called *partitions*, and each partition has one worker as its
*owner*. A click goes to the partition of the display that it names. When the workers change, each
source switches to the new owners in its own time, and an old owner passes the records that it holds
to the next in a *handover*.

## Scenarios

A scenario comes from any number of files, or from standard input, and its lines may be in any
order. A word that begins with `#` starts a comment. Times go from 0 to 10^18.

| Line | Meaning |
|-|-|
| `window TICKS` | A click matches for this long after its display. This line is required. |
| `keep TICKS` | A display is remembered for this long after its window. By default, it's never forgotten. |
| `wait-for-displays TICKS` | A click waits this long after its time for its display. By default, there's no limit. |
| `wait-for-clicks TICKS` | A display waits this long after `window` and `keep` for slow clicks. By default, or without `keep`, there's no limit. |
| `workers NAME,NAME` | These are the workers at the start. This line is required. |
| `partitions COUNT` | There are this many partitions, up to 4096. The default is 16. |
| `TIME display ID [delay TICKS]` | An ad is shown. The record reaches the exchange after its delay. |
| `TIME click ID DISPLAY [delay TICKS]` | That display is clicked. This record may be delayed too. |
| `TIME workers NAME,NAME [display-lag TICKS] [click-lag TICKS]` | These become the workers. Each stream switches to them that many ticks later, which is its *lag*. |
| `TIME crash NODE for TICKS` | The node loses its memory, and later restarts from its disk. |
| `TIME cut NODE NODE for TICKS` | No packets arrive between the two nodes. |
| `TIME retire NAME` | A worker that has been removed is [switched off for good](#retiring-a-worker). |

A `NODE` is a worker's name, `displays` or `clicks` for a source, or `collector`.

Two mistakes in a file can change the report with no error:
- Ids are compared byte for byte. So an invisible character in one, such as a zero-width space, loses
  a match, though the two ids look the same.
- A last line needs no line end, so a file that's cut short may not be noticed. If `15 click c1 d12`
  loses its last character, it's read as a click on d1.

## Watching a run

examples/rebalance.txt is a scenario with a delay, a lag, a cut and a crash. This runs it on a bad
network, and shows what happens:

```sh
tmp/main examples/rebalance.txt --trace --seed 7 --loss 40 --repeat 40 --latency 20
```

The network loses 40% of the packets, delivers 40% of the others twice, and takes up to 20 ticks over
each. The seed decides which, so the same seed repeats a run. `--help` gives the defaults. `--trace`
prints the *trace* before the report, with a line for each message and fault, which begins with its
tick. `[3.1]` after a message means partition 3, after its first change of owner.

The exit code is 1 for a mistake in the scenario, 2 for a bad option or a file that can't be read,
and 3 if output was lost. If the reader closes the pipe, as `head` does, the program stops quietly
with 141.

## Limiting the wait

A record's *arrival* is its time plus its delay. The two *waits*, `wait-for-displays` and
`wait-for-clicks`, give records *deadlines*, which no crash, cut, lag or packet changes:
- A click's deadline is its time plus `wait-for-displays`.
- A display's deadline is its time plus `window`, `keep` and `wait-for-clicks`.
- A record that arrives later than that has its own arrival as its deadline.

A click and its display *meet* if neither arrives after the other's deadline. If they don't, the
click is `no-display`. With `wait-for-displays`, a click is declared `late` or `no-display` just
after its deadline, unless a fault or a handover holds that up. A match doesn't wait. With `keep`
and both waits, a slow record doesn't keep workers from forgetting the other displays.

`--missed` shows what the waits cost. After the report, it lists each click that would be `matched`
without them and isn't, in order of time and then id, with the least setting that would have saved
it:

    missed c2 d2 wait-for-displays 11

## Retiring a worker

`100 retire ann` *books* ann to be switched off at tick 100, when her memory and disk are gone. The
trace says `100 ann is retired`. Packets that reach her afterwards are lost, she doesn't restart,
and a crash or a cut that names her does nothing. A packet that she had already sent may still
arrive, but it has only repeats, which are skipped. Until the first worker is retired, the run is as
it would be without these lines.

The scenario is refused if the name is never a worker's, has two `retire` lines, or is one of the
workers at that time or in a later change. That goes by the times on the `workers` lines, without
their lags.

So a lag, a fault or a slow packet can leave a worker with something to hand over when its time
comes. **A worker is only retired once it has finished:** neither source has anything more for it, it
has handed over every partition, and other nodes have saved all of its handovers and verdicts. One
that has finished goes on time, even if it's down. Any other runs on until it has. The trace gives
the tick at which it really goes, and the exit code is still 0. If that's a later tick, standard
error has one warning for the worker:

    clickjoin: ann hadn't handed over at 100, so it ran until 149

If all that was left at the booked tick was for the collector to save its verdicts, the warning is:

    clickjoin: ann was waiting for the collector at 100, so it ran until 5005

## Time and memory

A million displays and a million clicks, with 100 worker changes and 200 crashes, take about 14 s and
700 MB with `keep`, and 30 s and 1 GB without. A pile of held-up records doesn't slow the rest of a
run once it has cleared, and a cut or a crash that keeps recurring costs about as much as one long
one. These things do make a run slower:
- **Many partitions.** A source tells every partition how far its stream has got, so 20,000 clicks
  take 5 s with 4096 of them.
- **`wait-for-clicks`, even if it's short.** The clicks' source then does that after every display's
  deadline, however few clicks there are. Take 200,000 displays 10 ticks apart, a click on every
  20th, `window 30`, `keep 30`, two workers, 512 partitions and `wait-for-displays 100`. That takes
  1.3 s, and 6.6 s with `wait-for-clicks 100` too.
- **One slow click, even with `keep`.** The workers can't forget any display that it might name until
  it comes, so every worker change hands them all over. 200,000 displays with a click on each, and
  1,000 changes between two workers, take 2.5 s. With `0 click slow d0 delay 2000000` they take 61 s,
  and `wait-for-clicks 100` brings that back to 2.4 s.
- **Waits that outlast the scenario.** The workers hold every display and unmatched click through
  every change, so the million displays and clicks take 80 s and 1.6 GB.
- **A long lag.** A record that's waiting for the other stream passes through each of its partition's
  owners in turn.
- **`--trace` with crashes.** It prints messages again each time that they arrive and a crash loses
  them.

## How it works

- **A source** (src/source.stet) reads a *log* of its stream's records and the worker changes
  (src/feed.stet). It sends each record to its partition's owner, along with *markers* that give the
  earliest time still to come in its stream. If the stream has a wait, they don't look ahead, and
  give the tick before which every arrival has been sent. The log leaves out those that pass no
  deadline. When a source switches a partition to a new owner, it tells the old one. It never waits
  for the other source.
- **A worker** (src/worker.stet) has a *tenure* (src/tenure.stet) for each spell as a partition's
  owner, whose *term* counts the changes of owner before it. An *event* is anything that a tenure is
  told. A tenure hands one stream's records and marker to the next owner once that stream has
  switched away and its own predecessor's handover is in. It matches two records whenever they meet,
  by the *matching rule* (src/matching.stet) that gives the verdicts above. It *gives up on* a
  click, by declaring it `late` or `no-display`, or forgets a display, only while it has both
  streams and no handover to it is pending.
- **Every node** (src/node.stet, src/node/) has a *link* (src/link.stet) with each node that it talks
  to, which numbers its messages and repeats them until they're acknowledged. A node gathers inputs,
  and acts on them as it saves them on its disk, so nothing that it sends depends on one that a crash
  could lose.
- **A retirement** (src/retirement.stet) decides when its worker has finished, and words the warning.
- **The simulation** (src/simulation.stet) supplies the clock and the faults.

## What's proved, and what isn't

`stet prove` checks what's called proved here for every possible input, and `stet test --scripts`
tries the rest on chosen and random ones. In short, every run checks its report against a single
worker's before it prints it. The parts that get the workers to that report are proved separately,
and it's only tested that they fit together.

No proof says that the program can't panic, that a message ever arrives, or that a run ends. The
proofs that nothing is lost also suppose that no worker is retired. It's only tested that a worker
has finished when it's retired, and so takes nothing with it.

**The matching rule is proved.** A click is `matched` or `late` only if it meets its display, and is
then judged by their times alone. A longer wait never loses a match, and waits that cover the two
records' delays give the same outcome as none.

**These are proved for a partition's whole chain of owners,** for every scenario that can be read
and every order in which an owner's messages can interleave. The proof is about a *model*
(src/model/) that runs the program's own logs, sources and tenures, and supposes that each sender's
messages arrive once and in order.
- Every verdict is the one that a single worker would give by the matching rule.
- Each click is always in just one place: judged, held or on its way. When no message is left to
  deliver, each has exactly one verdict.
- A display is held or on its way for as long as a click without a verdict could use it.
- An owner gives up on a click, or forgets a display, only while it has both streams. No handover of
  that partition is pending then, and it holds every display before its marker that a click could
  still use.
- An owner that has both streams gives up on an unmatched click just when the displays' marker has
  passed the click's time, or its deadline if there's a `wait-for-displays`.

**These are proved of each part by itself:**
- **A log** has each of its stream's records once, and never after a marker that has passed it. Both
  logs have the same worker changes in the same order. A stream without a wait has a marker that
  ends it. In a stream with a wait, no marker is ahead of the clock. With `wait-for-displays`, the
  displays have a marker at the tick after each click's deadline.
- **A source** sends each record, marker and switch once to the current owner of each partition
  that it concerns, and sends nothing else. Both sources take a partition through the same owners.
- **A handover** happens just when the stream has switched away and its previous handover is in. It
  goes to the owner that the source named, with all of that stream's records and no others, and with
  the marker that the stream had reached.
- **A worker** gives an event to the tenure that it names, and leaves the others alone. It sends the
  verdicts to the collector and a handover to the partition's next term, and drops a tenure only
  once both streams have left it. The collector adds each verdict that it's given to its list.
- **A link** keeps a message until it's acknowledged, and takes from any packet just the next
  messages, with no repeat or gap.
- **A node** comes back from a crash with the records, messages and place in its log that it had at
  its last save. Packets only leave just after a save. Every message that has left keeps its number,
  and every acknowledgment stays true, through any later input or crash.
- **Any two nodes** (src/node/pair.stet) take each other's messages once and in order, however
  packets are lost, repeated or reordered, and whenever either crashes. The sender keeps each
  message until the receiver has saved it.
- **A report** has one line for each of its verdicts, in the order given above, and nothing else. A
  run that exits with 0 has printed all of it. Without `--trace` or `--missed`, there's nothing more
  on standard output.
- **`--missed`** lists just the clicks that the waits cost a match, once each and in order, after the
  report. Each has a setting, and the least value of it that saves the match.
- **The check of the `retire` lines** passes just if each names a worker that has been removed by its
  time, and isn't added again. It doesn't show that the worker has handed over by then. That every
  scenario gets this check, and that a second line for one worker is refused, are only tested.
- **A worker that has been switched off** is never put back by a later step of the simulation. That
  `retire` switches it off, and at which tick, is only tested.

**Every run checks** that the collected verdicts are a single worker's. If they weren't, the program
would panic and print no report. It's proved that a report which passes has each click once, with the
outcome that the matching rule gives.

**These are only tested:**
- The parts add up to the model: packets go to the right node, a node passes messages to and from its
  worker or source unchanged, and a run ends. The model also runs a partition's owners one after
  another. That this leaves out no order is argued in src/model/chain.stet, and not proved. The tests
  in src/runs/ compare generated scenarios with a separate plain join, and find every record after
  every step, to see that none is lost, doubled or given up on too soon. They also crash each node at
  each tick of a handover, and test/large.py runs the built program on 200,000 clicks.
- Markers advance, records match and displays are forgotten as soon as they can be.
- A click that's given up on reaches the collector after its deadline, and within 30 ticks of it in a
  run with no faults or worker changes and `--latency 1`.
- Things happen at the right ticks, packets are lost, repeated and delayed as the options say, a
  crash destroys what wasn't saved, and a seed repeats its run.
- A retirement loses no record or verdict, is put off just as described above, and changes nothing
  before it. A retired worker sends and receives nothing more.
- The hashing picks the right worker, and the worker changes are made in order of their times.
- A scenario is read correctly. Only the check of the `retire` lines, and that its ids are unique,
  are proved.
- The output is worded as shown above, including the word that's printed for each verdict, and the
  trace, the warnings and the exit codes are right.
- Time and memory stay in proportion. Peak memory is checked by hand, with `slow/memory.py
  tmp/main`, and the time of long runs with held-up records and recurring faults with
  `slow/backlogs.py tmp/main`.
