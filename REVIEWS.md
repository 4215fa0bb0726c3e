# Reviews

## 2027-01-08, at e8f769b
One bug, which is about time. No wrong report, lost click or panic was found.

### Tried
- 40,000 random scenarios against a separate join, with `--missed`: waits, lags, ties, crashes, cuts,
  times near 10^18 and up to 80% loss. 26,717 had retirements, which were put off in 20,129. Each
  trace was checked for early verdicts, for a retired worker that receives or restarts, for the
  warnings, and for a change before the first retirement.
- Odd text: a byte order mark, CR LF, emoji, Persian, bad UTF-8, `#` in ids, keywords as names, a
  50 MB id and malformed `retire` lines. Also a file given twice, a link, a folder, the report piped
  back in, and a full or closed output.
- Size: a million displays and clicks, 300,000 clicks on one display, 20,000 retirements, 99% loss,
  bursts and long outages.

### Bug: once a backlog has cleared, the rest of the run stays slow
With `keep`, one slow click or one outage of a source turns seconds into minutes. This is a million
displays and clicks, the size that README.md quotes, with a single crash:

    awk 'BEGIN {
      print "window 30\nkeep 30\nworkers ann,bo\n0 crash clicks for 4000000"
      for (i = 0; i < 1000000; i++) {
        print 10 * i, "display d" i; print 10 * i + 3, "click c" i, "d" i
      }
    }' > /tmp/backlog.txt
    time tmp/main /tmp/backlog.txt > /dev/null

| The fourth line | Time |
|-|-|
| none | 21 s |
| `0 crash clicks for 4000000` | 127 s |
| `0 crash displays for 4000000` | 121 s |
| `0 click slow d0 delay 4000000` | 121 s |
| `6000000 click slow d0 delay 4000000`, the same delay at the log's end | 21 s |

A burst does it with no fault or delay. Take `window 30`, `keep 30`, `workers ann` and 500,000 such
pairs from tick 1000, and add 500,000 displays that nobody clicks. If those are all at tick 9000000,
the run takes 8 s. If they're at tick 0, and so forgotten before the first pair, it takes 78 s. That
same file without `keep`, so that nothing is ever forgotten, takes 8 s.

**The right answer** is the same report in about the time of the run without the backlog. The reports
are right. But README.md gives 14 s for this size with 100 changes and 200 crashes, and none of its
four causes of a slow run applies. Outages and slow records are what the program is there to rehearse.

### For the owner to decide
These follow README.md and NOTES.md, but could hurt an operator. Each scenario begins with
`window 1000`, `workers ann`, `partitions 1`, `10 display d1` and `20 workers bo`, and is run with
`--trace --latency 1 --loss 0 --repeat 0`.

1. **A retired worker can run past its tick, and restart, with exit code 0.** Add `35 click c1 d1`,
   `15 crash ann for 5000` and `100 retire ann`. The trace has `5015 ann restarts` and
   `5023 ann is retired`, though the ticket says that she goes at 100 and doesn't restart. A script
   that looks only at the report and the exit code takes the booking for a safe one.
2. **A retirement that destroys a handover can pass with no warning.** Add just `21 retire ann`. She
   goes on time with the only copy of d1, whose window is open until 1010, and bo never gets his
   handover. SPEC.md says "Nothing that could still match is thrown away", but the program asks only
   whether this scenario's clicks get verdicts. Add `900 click c1 d1`, and the same booking is put
   off with a warning. So a quiet rehearsal doesn't show that a booking is safe.
3. **One early retirement can put off another that costs nothing.** Add `35 click c1 d1`,
   `70 workers cy display-lag 100000` and `80 retire bo`, and bo goes at 80. Add `21 retire ann` too,
   which is put off until 28, and bo now runs until 100078, although c1 was reported at 41.
4. **The trace can show a worker's packet after its retirement.** Add `35 click c1 d1` and
   `26 retire ann`. Three `26 ann > bo` lines follow `26 ann is retired`. They were sent earlier, but
   the trace doesn't say so, and a reader who checks rule 8 by it will see a breach.

## 2027-01-08, at e837c60
A second review of the same code, where the first didn't look. One bug about time, and a small one in
the trace. No wrong report, lost click or panic was found.

### Tried
- 40,000 random scenarios, with up to 30 crashes and 30 cuts, outages of 0 ticks and up to 90% loss.
  Without `retire` lines, each gave the same trace and report as the build at c7208f2, before the
  ticket. The report was the same with its lines shuffled, and with retirements (19,557 scenarios).
- In those traces: nothing is received while down or cut off, restarts come at their ticks, no record
  or marker is early, and a match doesn't wait in a calm run. Each scenario's first `missed` line was
  run again with its setting, which saved the match, and with one tick less, which didn't.
- The edges of each option and of numbers, a pipe as a file, 5,000 files, a file name that isn't
  UTF-8, a closed standard input, and a full or closed standard error when there's a warning.
- Time, in 32 shapes of up to 200,000 displays and clicks: long latencies, streams that arrive
  backwards, times in nanoseconds, hundreds of workers, 20,000 changes, and faults that keep recurring.

### Bug: a flapping link takes time in the square of the log's length
This is 500,000 displays and clicks, and a link that comes back for 2 ticks in every 100:

    awk 'BEGIN {
      print "window 30\nworkers ann,bo"
      for (i = 0; i < 500000; i++) {
        print 10 * i, "display d" i; print 10 * i + 3, "click c" i, "d" i
      }
      for (t = 0; t < 5000000; t += 100) print t, "cut displays ann for 98"
    }' > /tmp/flap.txt
    time tmp/main /tmp/flap.txt > /dev/null

| The last loop | Time |
|-|-|
| as above | 156 s |
| `for 100`, so that the link never comes back | 6 s |
| `for 90` | 5 s |
| every 1000 ticks, `crash ann for 995` | 280 s |
| every 1000 ticks, `crash ann for 1000` | 5 s |

With both loops cut to a quarter and to a half, the first row takes 9 s and 40 s. It takes a gap that's
too short for a packet to get through: among 200,000 pairs, gaps of 1, 2 and 4 ticks took 18 to 24 s,
and one of 5 took 3 s. `cut ann collector` does it too.

**The right answer** is the same report in about the time of the unbroken outage, which holds up at
least as much. The reports are right. None of README.md's four causes of a slow run applies to the
cuts, though its cause for crashes may be part of the 280 s. This isn't the first review's bug, since
it needs no `keep`, and one long outage is fast.

### Small bug: a node that restarts retries to a peer that's retired or down
NOTES.md says "A node doesn't retry while its peer is down or cut off", and "It stops retrying once its
peer is retired". Run `window 30`, `workers ann`, `20 workers bo`, `21 retire ann` and
`500 crash displays for 5` with `--trace --latency 1 --loss 0 --repeat 0`. The trace should end at
`505 displays restarts`, but it goes on to `508 displays > ann: a packet is lost`. The same happens
with `0 crash ann for 1000` in place of the change and the retirement. It's one packet for each peer
at each restart, and the report is right, so it may be the note that should change.

### For the owner to decide
1. **The warning can blame a handover that was finished.** Run `window 1000`, `workers ann`,
   `partitions 1`, `10 display d1`, `15 click c1 d1`, `20 workers bo`, `0 crash collector for 5000` and
   `100 retire ann` with the options above. bo has both of ann's handovers at 26, and she's only
   waiting for the collector. The warning is `ann hadn't handed over at 100, so it ran until 5005`,
   which sends the operator to the wrong node.
2. **A file that's cut short can give a wrong verdict with exit code 0.** A last line needs no line
   end, so `15 click c1 d12` cut to `15 click c1 d1` is read as a click on d1.
3. **An invisible character in an id loses the match silently.** With a zero-width space after `d1` in
   `10 display d1`, `15 click c1 d1` is `no-display`. NOTES.md does say that ids are compared byte for
   byte, but the two look the same in the file.
4. **One slow click makes every worker change dear, even with `keep`.** 200,000 pairs as above, with
   `keep 30` and 1,000 changes between two workers, take 1 s. With `0 click slow d0 delay 2000000` they
   take 43 s, and with `wait-for-clicks 100` too they take 1 s again. That follows from the rules, but
   isn't among README.md's causes of a slow run.
