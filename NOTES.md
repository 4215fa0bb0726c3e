# Notes

## Open questions about the spec
- **What is a click that "came too late"?** Here it's one that happened after its display's window
  had closed. It could also mean one that reached the exchange behind its stream's progress marker.
  That can't happen here: a marker never passes a record that's still to come, so a delayed click
  is judged like any other.
- **How long is a display remembered after its window?** It takes a remembered display to tell a
  late click from one with no display, and the spec gives no limit. So the default is for ever, and
  an operator who wants workers to forget says when, with `keep`.
- **How is a click tied to the display that caused it?** Here the click names the display's id.
  Several clicks may name one display, and each of them can match it.
- **What does a crash destroy?** Here it's the node's memory, and not its disk, and the node always
  comes back. A node that's lost for good would need replicas, which the spec doesn't ask for.

## Rules that must always hold
1. Every click is reported exactly once, so none is matched twice and none goes missing.
2. The report is the one that a single worker would give, whatever the worker changes, crashes and
   lost or repeated messages.
3. A click is declared late or without a display only after the display stream has passed its
   window, and no handover that could affect it is pending.
4. Nothing that could still match is thrown away.
5. A crash never takes back something that another node has already been told.
6. The same input and seed give the same run.
