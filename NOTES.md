# Notes

## Open questions about the spec
- Which warning does a worker get if its last handover is saved during the booked tick, and it then
  waits for the collector? It gets `hadn't handed over`, since a retirement comes first in its tick.

## Rules that must always hold
1. Every click is reported exactly once, so none is matched twice and none goes missing.
2. The report is the one that a single worker would give. It depends only on the records, `window`,
   `keep` and the waits, and never on workers, partitions, faults or the network.
3. A click is declared late or without a display only after the display stream has passed its
   window, and no handover that could affect it is pending. With `wait-for-displays`, the stream
   has to have passed the click's deadline.
4. No click is given up on, and no display is forgotten, while a record that it would meet and match
   is still on its way.
5. A longer wait never loses a match, and waits that cover every delay give the same report as none.
6. A crash never takes back something that another node has already been told.
7. The same input and seed give the same run.
8. Once the trace says that a worker is retired, it never sends, receives or restarts again.
9. No worker is retired before it has finished, whatever the clicks and the other `retire` lines are:
   neither source has anything more for it, it has handed over every partition, and other nodes have
   saved all of its handovers and verdicts.

## Other rules
- The display stream has passed a click's window once it has passed the click's own time, since a
  display can only match a click that isn't before it.
- Several clicks may name one display, and each of them can match it.
- A crash destroys a node's memory and not its disk, and the node comes back unless it's retired.
- Ids are compared byte for byte, and only ASCII white space divides words.
- A stream with a wait sends a marker at tick 0, and at the tick after each deadline of the other
  stream's records. The marker is that tick, and the trace never says that the stream has ended.
- With `keep` and either wait, a display is forgotten once no click to come can use it, and the
  clicks on it that came soon enough to use it have their verdicts. That may be after its deadline.
- Two displays, or two clicks, with the same id are refused, and so is a setting that's given twice.
- A line ends with LF or CR LF. One that has a CR in the middle is refused, even in its comment.
- Each stream makes the worker changes in order of their times, or of their lines in a tie. A change
  with a short lag waits for an earlier one with a long lag.
- A worker that's removed keeps running until it's retired, and may be added again before then.
- A retirement comes before the crashes, cuts, restarts and packets of its tick, unless it's put off.
  Those of one tick are in order of their lines.
- A worker whose retirement is put off can still crash, be cut off and restart.
- A crash or a cut may name any worker that appears anywhere in the scenario. Crashes of one node
  that overlap last until the later restart, and cuts do likewise.
- A node saves its inputs 2 ticks after the first of them, so a crash loses at most that much.
- The second copy of a repeated packet may take up to ten times `--latency`.
- A node doesn't retry while its peer is down or cut off, and does so as soon as that ends. It
  stops retrying once its peer is retired. But a node that restarts may try each peer once, even one
  that's down, cut off or retired.
- The trace shows a message again if a crash lost it and it was sent again. It doesn't show
  acknowledgments, except as packets that are lost.
