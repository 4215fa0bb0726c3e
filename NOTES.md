# Notes

## Open questions about the spec
- **What is a click that "came too late"?** Here it's one that happened after its display's window
  had closed. It could also mean one that reached the exchange behind its stream's progress marker.
  That can't happen here: a marker never passes a record that's still to come, so a delayed click
  is judged like any other.
- **When has the display stream "passed a click's window"?** Here it's once the stream has passed
  the click's own time, since a display can only match a click that isn't before it. Waiting a
  further `window` ticks would delay verdicts, and change none.
- **How long is a display remembered after its window?** It takes a remembered display to tell a
  late click from one with no display, and the spec gives no limit. So the default is for ever, and
  an operator who wants workers to forget says when, with `keep`.
- **How is a click tied to the display that caused it?** Here the click names the display's id.
  Several clicks may name one display, and each of them can match it.
- **What does a crash destroy?** Here it's the node's memory, and not its disk, and the node always
  comes back. A node that's lost for good would need replicas, which the spec doesn't ask for.
- **May a source know its future?** Here it reads a finished log, so its marker looks ahead: it's the
  time of the earliest record that hasn't arrived, or the stream's end if there's none. A live source
  couldn't. The operator would have to supply markers or a limit on delays, and records could then
  arrive behind a marker.
- **Should ids that only look alike be refused?** Here they're compared byte for byte, and only ASCII
  white space divides words. So a no-break space after `d1` makes a different id, and its click is
  reported with no display. Refusing such characters would catch that, but restrict the ids.

## Rules that must always hold
1. Every click is reported exactly once, so none is matched twice and none goes missing.
2. The report is the one that a single worker would give, whatever the worker changes, crashes and
   lost or repeated messages.
3. A click is declared late or without a display only after the display stream has passed its
   window, and no handover that could affect it is pending.
4. Nothing that could still match is thrown away.
5. A crash never takes back something that another node has already been told.
6. The same input and seed give the same run.

## Other rules
- Two displays, or two clicks, with the same id are refused, and so is a setting that's given twice.
- A line ends with LF or CR LF. One that has a CR in the middle is refused, even in its comment.
- Each stream makes the worker changes in order of their times, or of their lines in a tie. A change
  with a short lag waits for an earlier one with a long lag.
- A worker that's removed keeps running until it has handed over, and may be added again.
- A crash or a cut may name any worker that appears anywhere in the scenario. Crashes of one node
  that overlap last until the later restart, and cuts do likewise.
- A node saves its inputs 2 ticks after the first of them, so a crash loses at most that much.
- The second copy of a repeated packet may take up to ten times `--latency`.
- A node doesn't retry while its peer is down or cut off, and does so as soon as that ends.
- The trace shows a message again if a crash lost it and it was sent again. It doesn't show
  acknowledgments, except as packets that are lost.
