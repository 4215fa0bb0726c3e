# Reviews

## 2027-01-08, at e8f769b
One bug, which is about time. No wrong report, lost click or panic was found.

### Tried
- 40,000 random scenarios against a separate join, with `--missed`: waits, lags, ties, crashes, cuts,
  times near 10^18 and up to 80% loss. 26,717 had retirements, which were put off in 20,129. Each
  trace was checked for early verdicts, for a retired worker that receives or restarts, for the
  warnings, and for a change before the first retirement.
- Odd text: a byte order mark, CR LF, emoji, Persian, bad UTF-8, `#` in ids, keywords as names, a
  50 MB id and malformed `retire` lines. Also a file given twice, a link, a folder, the report piped
  back in, and a full or closed output.
- Size: a million displays and clicks, 300,000 clicks on one display, 20,000 retirements, 99% loss,
  bursts and long outages.

### Bug: once a backlog has cleared, the rest of the run stays slow
With `keep`, one slow click or one outage of a source turns seconds into minutes. This is a million
displays and clicks, the size that README.md quotes, with a single crash:

    awk 'BEGIN {
      print "window 30\nkeep 30\nworkers ann,bo\n0 crash clicks for 4000000"
      for (i = 0; i < 1000000; i++) {
        print 10 * i, "display d" i; print 10 * i + 3, "click c" i, "d" i
      }
    }' > /tmp/backlog.txt
    time tmp/main /tmp/backlog.txt > /dev/null

| The fourth line | Time |
|-|-|
| none | 21 s |
| `0 crash clicks for 4000000` | 127 s |
| `0 crash displays for 4000000` | 121 s |
| `0 click slow d0 delay 4000000` | 121 s |
| `6000000 click slow d0 delay 4000000`, the same delay at the log's end | 21 s |

A burst does it with no fault or delay. Take `window 30`, `keep 30`, `workers ann` and 500,000 such
pairs from tick 1000, and add 500,000 displays that nobody clicks. If those are all at tick 9000000,
the run takes 8 s. If they're at tick 0, and so forgotten before the first pair, it takes 78 s. That
same file without `keep`, so that nothing is ever forgotten, takes 8 s.

**The right answer** is the same report in about the time of the run without the backlog. The reports
are right. But README.md gives 14 s for this size with 100 changes and 200 crashes, and none of its
four causes of a slow run applies. Outages and slow records are what the program is there to rehearse.

### For the owner to decide
These follow README.md and NOTES.md, but could hurt an operator. Each scenario begins with
`window 1000`, `workers ann`, `partitions 1`, `10 display d1` and `20 workers bo`, and is run with
`--trace --latency 1 --loss 0 --repeat 0`.

1. **A retired worker can run past its tick, and restart, with exit code 0.** Add `35 click c1 d1`,
   `15 crash ann for 5000` and `100 retire ann`. The trace has `5015 ann restarts` and
   `5023 ann is retired`, though the ticket says that she goes at 100 and doesn't restart. A script
   that looks only at the report and the exit code takes the booking for a safe one.
2. **A retirement that destroys a handover can pass with no warning.** Add just `21 retire ann`. She
   goes on time with the only copy of d1, whose window is open until 1010, and bo never gets his
   handover. SPEC.md says "Nothing that could still match is thrown away", but the program asks only
   whether this scenario's clicks get verdicts. Add `900 click c1 d1`, and the same booking is put
   off with a warning. So a quiet rehearsal doesn't show that a booking is safe.
3. **One early retirement can put off another that costs nothing.** Add `35 click c1 d1`,
   `70 workers cy display-lag 100000` and `80 retire bo`, and bo goes at 80. Add `21 retire ann` too,
   which is put off until 28, and bo now runs until 100078, although c1 was reported at 41.
4. **The trace can show a worker's packet after its retirement.** Add `35 click c1 d1` and
   `26 retire ann`. Three `26 ann > bo` lines follow `26 ann is retired`. They were sent earlier, but
   the trace doesn't say so, and a reader who checks rule 8 by it will see a breach.
