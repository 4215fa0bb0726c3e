# Notes

## Rules that must always hold
1. The report is the one that a single worker would give, and has every click exactly once. It depends
   only on the records, `window`, `keep` and the waits, and never on workers, partitions, faults or
   the network.
2. No click is given up on, and no display is forgotten, while a record that it would meet and match
   is still on its way. A click is declared late or without a display only when no handover that
   could affect it is pending, and the display stream has passed its window. That means the click's
   own time, since no later display can match it, or its deadline if there's a `wait-for-displays`.
3. A longer wait never loses a match, and waits that cover every delay give the same report as none.
4. A crash never takes back something that another node has already been told.
5. The same input and seed give the same run.
6. No worker is retired before it has finished, as README.md defines that, whatever the clicks and the
   other `retire` lines are. Once the trace says that it's retired, it never sends, receives or
   restarts again.

## Other rules
Reading a scenario:
- Only ASCII white space divides words, and a line ends with LF or CR LF. One that has a CR in the
  middle is refused, even in its comment.
- Two displays, or two clicks, with the same id are refused, and so is a setting that's given twice.
- Several clicks may name one display, and each of them can match it.
- A crash or a cut may name any worker that appears anywhere in the scenario.

Waits:
- A stream with a wait sends a marker at tick 0, and at the tick after each deadline of the other
  stream's records. The marker is that tick, and the trace never says that the stream has ended.
- With `keep` and either wait, a display is forgotten once no click to come can use it, and the
  clicks on it that came soon enough to use it have their verdicts. That may be after its deadline.

Worker changes and retirements:
- Each stream makes the worker changes in order of their times, or of their lines in a tie. A change
  with a short lag waits for an earlier one with a long lag.
- A worker that's removed may be added again, and keeps running until it's retired. It can still
  crash, be cut off and restart, even while its retirement is put off.
- A retirement comes before the crashes, cuts, restarts, packets and saves of its tick, unless it's
  put off, and those of one tick are in order of their lines. So a handover that's saved during the
  booked tick still counts as `hadn't handed over`.

Faults and the network:
- Crashes of one node that overlap last until the later restart, and cuts do likewise.
- A node saves its inputs 2 ticks after the first of them, so a crash loses at most that much.
- The second copy of a repeated packet may take up to ten times `--latency`.
- A node doesn't retry while its peer is down or cut off, and does so as soon as that ends. It
  stops retrying once its peer is retired. But a node that restarts may try each peer once, even one
  that's down, cut off or retired.
- The trace shows a message again if a crash lost it and it was sent again. It doesn't show
  acknowledgments, except as packets that are lost.
