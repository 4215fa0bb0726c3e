// These tests run the real main on a simulated machine.
import server/scenarios { CommandResult, run_command }
import ./matching { Click, Display, Rule }

const setup = "window 30\nworkers ann,bo\n108 workers bo,cy click-lag 20\n"
const displays = "100 display d1\n105 display d2 delay 40\n"
const clicks = "140 click c4 d1\n120 click c3 d9\n110 click c2 d2\n110 click c1 d1\n"
const expected = "matched c1 d1\nmatched c2 d2\nlate c4 d1\nno-display c3 d9"

type Files = List<(Text, Text)>

const usual_files: Files = [("setup", setup), ("displays", displays), ("clicks", clicks)]
const example: [u8] = embed "../examples/rebalance.txt"

// Every packet arrives once, in the next tick.
const calm = "--latency 1 --loss 0 --repeat 0"
const calm_trace = "--trace {calm}"

// The tests of retirement add their own lines to this scenario, in which ann hands over to bo.
const handover = "window 1000\nworkers ann\npartitions 1\n10 display d1\n20 workers bo\n"
const prompt_click = "35 click c1 d1\n"
const slow_click = "35 click c1 d1 delay 200\n"

// Its calm trace as far as ann's handover, if it also has `prompt_click` or `slow_click`.
const until_handover = """
  3 displays > ann: displays have reached 10 [0.0]
  3 clicks > ann: clicks have reached 35 [0.0]
  13 displays > ann: display d1 at 10 [0.0]
  13 displays > ann: displays have ended [0.0]
  23 clicks > ann: clicks switch to bo [0.0]
  23 displays > ann: displays switch to bo [0.0]
  26 ann > bo: handover done, clicks have reached 35 [0.1]
  26 ann > bo: display d1 at 10 [0.1]
  26 ann > bo: handover done, displays have ended [0.1]
  """

// The whole output, with these lines between the handover and the tick at which bo gets the click.
fn handover_trace(between: Str, click_tick: Int = 238) -> Text {
  """
    {until_handover}
    {between}
    {click_tick} clicks > bo: click c1 on d1 at 35 [0.1]
    {click_tick} clicks > bo: clicks have ended [0.1]
    {click_tick + 3} bo > collector: matched c1 d1
    matched c1 d1
    """
}

fn with_tool(scene: fn()) { with_files(usual_files, scene) }

fn with_files(files: Files, scene: fn()) {
  scenarios.run(main, autostart: false, files: files.map(x => (x.0, x.1.bytes)), scene)
}

// Expects a run to succeed and print these lines, with nothing but the warning on standard error.
fn expect_output(
  options: Str,
  input: [u8],
  lines: Str,
  warning: Str? = none,
  files: Files = usual_files,
) {
  stderr = if warning is some(text) { "clickjoin: {text}\n" } else { "" }
  with_files(files, () => {
    expect run_command(options, input: input) == CommandResult { stdout: "{lines}\n", stderr }
  })
}

fn expect_refusal(
  options: Str,
  input: Str,
  message: Str,
  exit_code: u8 = 1,
  files: Files = usual_files,
) {
  with_files(files, () => {
    expect run_command(options, input: input)
      == CommandResult { exit_code, stderr: "clickjoin: {message}\n" }
  })
}

// Reading a scenario

test "reads a scenario from several files, or from standard input" with scenarios {
  expect_output("setup displays clicks", "", expected)
  expect_output("", clicks + displays + setup, expected)
  with_tool(() => { expect run_command("setup") == CommandResult {} })
}

test "files may come in any order, with CR LF, tabs, comments or no last line end" with scenarios {
  files: Files = [
    (
      "setup",
      "# the plan\r\nwindow 30\r\nkeep 10\r\n\r\nworkers ann,bo\r\n"
        + "108 workers cy click-lag 20 # clicks follow\r\n",
    ),
    ("displays", "100\tdisplay d#1 delay 50\n"),
    (
      "clicks",
      """
        141 click c5 d#1
        140 click c4 d#1
        131 click c3 d#1
        130 click c2 d#1
        100 click c1 d#1
        99 click c0 d#1
        """,
    ),
  ]
  lines = """
    matched c1 d#1
    matched c2 d#1
    late c3 d#1
    late c4 d#1
    no-display c0 d#1
    no-display c5 d#1
    """
  expect_output("clicks setup displays", "", lines, files: files)
}

test "ids are compared and sorted byte for byte" with scenarios {
  (composed, decomposed) = ("caf\u{e9}", "cafe\u{301}")
  input = """
    window 30
    workers ann,bo
    10 display d1
    10 display {composed}
    15 click c9 d1
    15 click c10 d1
    15 click c2 D1
    15 click c3 {decomposed}
    15 click c4 {composed}
    """
  lines = """
    matched c10 d1
    matched c4 {composed}
    matched c9 d1
    no-display c2 D1
    no-display c3 {decomposed}
    """
  expect_output("", input, lines)
}

test "says what's wrong with the input, and where" with scenarios {
  expect_refusal("setup clicks clicks", "", "clicks, line 1: there's already a click c4")
  expect_refusal("missing", "", "\"missing\": no such file or folder", exit_code: 2)
}

test "a problem with a later file is blamed on that file, and nothing is reported" with scenarios {
  files: Files = [
    ("first", "window 30\nworkers ann\n10 display d1\n"),
    ("second", "15 click c1 d1\n20 display d1\n"),
    ("setup", "window 30\nworkers ann\n15 click c1 d1\n"),
  ]
  expect_refusal("first second", "", "second, line 2: there's already a display d1", files: files)
  expect_refusal(
    "setup absent",
    "",
    "\"absent\": no such file or folder",
    exit_code: 2,
    files: files,
  )
}

test "a file whose lines end in a bare CR is refused, and not taken for one comment"
    with scenarios {
  input = setup + "# exported\r110 click c1 d1\r"
  expect_refusal(
    "",
    input,
    "standard input, line 4: a line has to end with LF or CR LF, and not CR",
  )
}

test "a wait that's given twice is refused" with scenarios {
  input = "window 10\nworkers ann\nwait-for-clicks 5\nwait-for-clicks 5\n1 click c1 d1\n"
  expect_refusal("", input, "standard input, line 4: wait-for-clicks is given twice")
}

// The options and the faults

test "the network's faults don't change the report" with scenarios {
  options = each("--loss 0 --repeat 0", "--loss 90 --seed -7", "--repeat 100 --latency 1000000000")
  expect_output("setup displays clicks {options}", "", expected)
  with_tool(() => { expect run_command("setup --loss 100").exit_code == 2 })
}

test "the options choose which faults a run has, and how long its packets take" with scenarios {
  with_tool(() => {
    command = "setup displays clicks --trace"
    reliable = run_command("{command} --loss 0 --repeat 0").stdout
    expect not reliable.contains("lost") and not reliable.contains("skipped")
    expect run_command("{command} --loss 50 --repeat 0").stdout.contains("a packet is lost")

    repeating = run_command("{command} --loss 0 --repeat 100").stdout
    expect repeating.contains("skipped") and not repeating.contains("lost")

    slow = run_command("{command} --loss 0 --latency 1000000").stdout
    expect slow.cut(' ').0.to_int() is some(first_tick) and 100 < first_tick <= 1_000_002
  })
}

test "a seed repeats its run exactly, and another gives a different one" with scenarios {
  with_tool(() => {
    command = "setup displays clicks --trace --repeat 50"
    first = run_command("{command} --seed 1")
    expect first.stdout.contains("repeated message") and first.stdout.ends_with("{expected}\n")
    expect run_command("{command} --seed 1") == first
    expect run_command("{command} --seed 2") != first
  })
}

test "the longest outages don't change the report, or take long to run" with scenarios {
  most = "1000000000000000000"
  outages = ["crash bo", "crash clicks", "crash collector", "cut ann cy"].map(
    fault => "109 {fault} for {most}\n"
  )
  last = "{most} display d3 delay {most}\n{most} crash displays for {most}\n"
  expect_output("", setup + displays + clicks + outages.join("") + last, expected)
}

test "a slow click, flapping faults and an early retirement don't change the report"
    with scenarios {
  var input = "window 30\nkeep 30\nworkers ann,bo\n"
  for at in 0..10 {
    gap = [3, 30, 31, 60, 61][at % 5]
    input.add("{100 * at} display d{at}\n{100 * at + gap} click c{at} d{at}\n")
  }

  input.add("0 click slow d0 delay 4000\n")
  for time in 0..1000 by 100 { input.add("{time} cut displays ann for 98\n") }
  for time in 0..1000 by 200 { input.add("{time} crash bo for 195\n") }
  input.add("450 workers bo,cy\n460 retire ann\n")
  lines = """
    matched slow d0
    matched c0 d0
    matched c1 d1
    matched c5 d5
    matched c6 d6
    late c2 d2
    late c3 d3
    late c7 d7
    late c8 d8
    no-display c4 d4
    no-display c9 d9
    """
  with_tool(() => {
    outcome = run_command("", input: input)
    expect outcome.exit_code == 0 and outcome.stdout == "{lines}\n"
    expect outcome.stderr.starts_with("clickjoin: ann hadn't handed over at 460, so it ran until ")
    expect outcome.stderr.lines().size == 1
  })
}

// The report

test "the first run in README.md" with scenarios {
  input = """
    window 30
    workers ann
    100 display d1
    108 workers bo
    110 click c1 d1
    115 click c2 d9
    150 click c3 d1
    """
  expect_output("", input, "matched c1 d1\nlate c3 d1\nno-display c2 d9")
}

test "the scenario in examples/" with scenarios {
  expect_output("", example, "matched c1 d1\nmatched c2 d2\nlate c4 d3\nno-display c3 d9")
}

test "the check on every run refuses a verdict that's missing, repeated, wrong or made up" {
  hit = Verdict { click: Click { time: 110, id: "c1", display_id: "d" }, outcome: :matched }
  miss = Verdict { click: Click { time: 140, id: "c2", display_id: "d" }, outcome: :late }
  plan = Scenario {
    rule: Rule { window: 30 },
    workers: ["ann"],
    displays: [Display { time: 100, id: "d" }],
    clicks: [hit, miss].map(verdict => verdict.click),
  }

  expect checked_report(plan, [miss, hit])?.lines() == "matched c1 d\nlate c2 d\n"
  expect checked_report(plan, [hit]) is none
  expect checked_report(plan, [hit, hit]) is none
  expect checked_report(plan, [hit, hit, miss]) is none
  expect checked_report(plan, [hit, Verdict { ..miss, outcome: :no_display }]) is none
  expect checked_report(plan, [
    hit,
    miss,
    Verdict { ..hit, click: Click { ..hit.click, id: "c3" } },
  ]) is none
}

// Few times and ids, so that clicks tie and fall on the edges of the window.
type Small = Int where 0 <= it <= 7

// The model reads the printed text, and shares no code with the program.
test "the printed report has each click once, in its group and in order" (
  shown: [Small?; 3],
  clicked: [(Small, Small)],
) with scenarios {
  var input = "window 2\nkeep 2\nworkers ann\n3 workers bo click-lag 2\n"
  for number, time in shown {
    if time is some(tick) { input.add("{tick} display d{number}\n") }
  }

  var rows = List<(Int, Int, Text)>()
  for at, (time, choice) in clicked {
    ids = "c{clicked.size - at} d{choice % 3}"
    input.add("{time} click {ids}\n")
    (group, word) = match shown[choice % 3].map(tick => time - tick) {
      some(0..=2) => (0, "matched")
      some(3..=4) => (1, "late")
      else => (2, "no-display")
    }

    rows.push((group, time, "{word} {ids}\n"))
  }

  lines = rows.sorted().map(row => row.2)
  with_tool(() => {
    expect run_command("", input: input) == CommandResult { stdout: lines.join("") }
  })
}

// The waits

test "a slow display misses some of its clicks, and matches another" with scenarios {
  input = """
    window 30
    workers ann,bo
    wait-for-displays 10
    100 display d1 delay 15
    105 click c1 d1
    100 display d2 delay 16
    105 click c2 d2
    106 click c3 d2
    100 display d3 delay 60
    140 click c4 d3
    150 click c5 d3
    104 click c6 d3
    120 click c7 d9
    """
  lines = """
    matched c1 d1
    matched c3 d2
    late c5 d3
    no-display c6 d3
    no-display c2 d2
    no-display c7 d9
    no-display c4 d3
    missed c6 d3 wait-for-displays 56
    missed c2 d2 wait-for-displays 11
    """
  expect_output("--missed", input, lines)
}

test "a slow click misses its display's deadline" with scenarios {
  input = """
    window 30
    keep 20
    workers ann,bo
    wait-for-clicks 5
    100 display d1
    110 click c1 d1 delay 45
    110 click c2 d1 delay 46
    140 click c3 d1 delay 15
    140 click c4 d1 delay 16
    151 click c5 d1
    """
  lines = """
    matched c1 d1
    late c3 d1
    no-display c2 d1
    no-display c4 d1
    no-display c5 d1
    missed c2 d1 wait-for-clicks 6
    """
  expect_output("--missed", input, lines)
}

test "with no wait at all, records meet only if they arrive together" with scenarios {
  input = """
    window 10
    keep 0
    workers ann
    wait-for-displays 0
    wait-for-clicks 0
    0 display d1 delay 100
    5 click c1 d1 delay 94
    5 click c2 d1 delay 95
    5 click c3 d1 delay 96
    """
  lines = """
    matched c2 d1
    no-display c1 d1
    no-display c3 d1
    missed c1 d1 wait-for-displays 95
    missed c3 d1 wait-for-clicks 91
    """
  expect_output("--missed", input, lines)
}

test "without keep, a display waits for its clicks for ever" with scenarios {
  input = """
    window 10
    workers ann
    wait-for-displays 3
    wait-for-clicks 0
    0 display d1 delay 50
    5 click c1 d1 delay 100000
    5 click c2 d1
    """
  lines = """
    matched c1 d1
    no-display c2 d1
    """
  expect_output("", input, lines)
}

test "faults and lags don't move a deadline" with scenarios {
  input = """
    window 30
    keep 10
    workers ann,bo
    wait-for-displays 10
    wait-for-clicks 10
    100 display d1 delay 12
    105 click c1 d1
    100 display d2 delay 16
    105 click c2 d2
    110 click c3 d1 delay 41
    135 click c4 d1 delay 15
    101 crash displays for 500
    108 workers cy display-lag 40 click-lag 200
    109 cut ann cy for 900
    120 workers bo,cy
    140 crash clicks for 2000
    650 crash cy for 50
    """
  lines = """
    matched c1 d1
    late c4 d1
    no-display c2 d2
    no-display c3 d1
    missed c2 d2 wait-for-displays 11
    missed c3 d1 wait-for-clicks 11
    """
  expect_output("--missed --seed 7 --loss 40 --repeat 40 --latency 20", input, lines)
}

test "a click is still late when its verdict comes long after its display's deadline"
    with scenarios {
  input = """
    window 10
    keep 10
    workers ann
    wait-for-displays 1000
    wait-for-clicks 0
    0 display d1
    15 click c1 d1
    0 display d2 delay 900
    5 click c2 d2
    300 workers bo click-lag 100
    """
  lines = """
    matched c2 d2
    late c1 d1
    """
  expect_output("--missed", input, lines)
}

test "the longest waits take no longer to run" with scenarios {
  input = """
    window 1000000000000000000
    keep 1000000000000000000
    workers ann,bo
    wait-for-displays 999999999999999999
    wait-for-clicks 1000000000000000000
    0 click c0 d9
    1000000000000000000 display d1 delay 999999999999999999
    1000000000000000000 display d2 delay 1000000000000000000
    1000000000000000000 click c1 d1
    1000000000000000000 click c2 d2
    1000000000000000000 click c3 d2 delay 1000000000000000000
    """
  lines = """
    matched c1 d1
    matched c3 d2
    no-display c0 d9
    no-display c2 d2
    missed c2 d2 wait-for-displays 1000000000000000000
    """
  expect_output("--missed", input, lines)
}

test "misses take both a wait and the option, and ties are in order of id" with scenarios {
  input = "window 9\nworkers ann\n0 display d delay 7\n2 click c9 d\n2 click c10 d\n"
  expect_output("--missed", input, "matched c10 d\nmatched c9 d")

  waiting = input + "wait-for-displays 4"
  unmatched = "no-display c10 d\nno-display c9 d"
  expect_output("", waiting, unmatched)
  expect_output(
    "--missed",
    waiting,
    "{unmatched}\nmissed c10 d wait-for-displays 5\nmissed c9 d wait-for-displays 5",
  )
}

// The trace

test "the trace follows a click and its display through separate handovers" with scenarios {
  input = """
    window 30
    keep 60
    partitions 1
    workers ann
    100 display d1
    104 click c1 d2
    105 workers bo click-lag 20
    106 cut ann bo for 40
    110 click c2 d1
    126 crash bo for 5
    """
  lines = """
    3 displays > ann: displays have reached 100 [0.0]
    3 clicks > ann: clicks have reached 104 [0.0]
    103 displays > ann: display d1 at 100 [0.0]
    103 displays > ann: displays have ended [0.0]
    106 ann is cut off from bo until 146
    107 clicks > ann: click c1 on d2 at 104 [0.0]
    107 clicks > ann: clicks have reached 110 [0.0]
    108 displays > ann: displays switch to bo [0.0]
    110 ann > collector: no-display c1 d2
    110 ann > bo: a packet is lost
    113 clicks > ann: click c2 on d1 at 110 [0.0]
    113 clicks > ann: clicks have ended [0.0]
    126 bo crashes, and loses 0 unsaved inputs
    128 clicks > ann: clicks switch to bo [0.0]
    131 bo restarts
    149 ann > bo: display d1 at 100 [0.1]
    149 ann > bo: handover done, displays have ended [0.1]
    149 ann > bo: click c2 on d1 at 110 [0.1]
    149 ann > bo: handover done, clicks have ended [0.1]
    152 bo > collector: matched c2 d1
    matched c2 d1
    no-display c1 d2
    """
  expect_output(calm_trace, input, lines)
}

test "a partition can come back to a worker before its clicks have left" with scenarios {
  input = """
    window 30
    workers ann
    partitions 1
    10 display d1
    20 workers bo click-lag 30
    30 workers ann
    25 click c1 d1
    """
  lines = """
    3 displays > ann: displays have reached 10 [0.0]
    3 clicks > ann: clicks have reached 25 [0.0]
    13 displays > ann: display d1 at 10 [0.0]
    13 displays > ann: displays have ended [0.0]
    23 displays > ann: displays switch to bo [0.0]
    26 ann > bo: display d1 at 10 [0.1]
    26 ann > bo: handover done, displays have ended [0.1]
    28 clicks > ann: click c1 on d1 at 25 [0.0]
    28 clicks > ann: clicks have ended [0.0]
    33 displays > bo: displays switch to ann [0.1]
    36 bo > ann: display d1 at 10 [0.2]
    36 bo > ann: handover done, displays have ended [0.2]
    53 clicks > ann: clicks switch to bo [0.0]
    53 clicks > bo: clicks switch to ann [0.1]
    56 ann > bo: click c1 on d1 at 25 [0.1]
    56 ann > bo: handover done, clicks have ended [0.1]
    59 bo > ann: click c1 on d1 at 25 [0.2]
    59 bo > ann: handover done, clicks have ended [0.2]
    62 ann > collector: matched c1 d1
    matched c1 d1
    """
  expect_output(calm_trace, input, lines)
}

test "the trace shows a click being given up on at its deadline, ahead of its display"
    with scenarios {
  input = """
    window 30
    keep 0
    wait-for-displays 10
    wait-for-clicks 20
    partitions 1
    workers ann
    100 display d1 delay 900
    105 click c1 d1
    """
  lines = """
    3 displays > ann: displays have reached 0 [0.0]
    3 clicks > ann: clicks have reached 0 [0.0]
    108 clicks > ann: click c1 on d1 at 105 [0.0]
    119 displays > ann: displays have reached 116 [0.0]
    122 ann > collector: no-display c1 d1
    1003 displays > ann: display d1 at 100 [0.0]
    1004 clicks > ann: clicks have reached 1001 [0.0]
    no-display c1 d1
    """
  expect_output(calm_trace, input, lines)
}

test "a clock that passes the last time isn't taken for the stream's end" with scenarios {
  input = "window 1\nworkers ann\nwait-for-displays 0\n1000000000000000000 click c d"
  with_tool(() => {
    lines = run_command("--trace", input: input).stdout
    expect lines.contains("displays have reached 1000000000000000001")
    expect lines.contains("clicks have ended") and not lines.contains("displays have ended")
  })
}

test "the trace shows both of two crashes that overlap, and one restart" with scenarios {
  input = """
    window 30
    workers ann
    partitions 1
    100 click c1 d9
    104 crash ann for 10
    110 crash ann for 2
    """
  lines = """
    3 displays > ann: displays have ended [0.0]
    3 clicks > ann: clicks have reached 100 [0.0]
    103 clicks > ann: click c1 on d9 at 100 [0.0]
    103 clicks > ann: clicks have ended [0.0]
    104 ann crashes, and loses 1 unsaved input
    110 ann crashes, and loses 0 unsaved inputs
    114 ann restarts
    117 clicks > ann: click c1 on d9 at 100 [0.0]
    117 clicks > ann: clicks have ended [0.0]
    120 ann > collector: no-display c1 d9
    no-display c1 d9
    """
  expect_output(calm_trace, input, lines)
}

test "a node that restarts tries a peer that's down just once" with scenarios {
  input = "window 30\nworkers ann\npartitions 1\n0 crash ann for 1000\n500 crash displays for 5"
  lines = """
    0 ann crashes, and loses 0 unsaved inputs
    3 displays > ann: a packet is lost
    3 clicks > ann: a packet is lost
    500 displays crashes, and loses 0 unsaved inputs
    505 displays restarts
    508 displays > ann: a packet is lost
    1000 ann restarts
    1003 clicks > ann: clicks have ended [0.0]
    1003 displays > ann: displays have ended [0.0]
    """
  expect_output(calm_trace, input, lines)
}

// Retirements

test "a retirement that can't be made is refused, with no output" with scenarios {
  start = "window 30\nworkers ann,bo\n10 display d1\n15 click c1 d1\n"
  (lines, message) = each(
    (
      "500 workers bo\n499 retire ann",
      "ann is retired at 499, but is one of the workers then or later",
    ),
    (
      "20 workers bo\n5000 retire ann\n9000 workers ann,bo",
      "ann is retired at 5000, but is one of the workers then or later",
    ),
    (
      "20 workers bo\n5000 retire ann\n6000 retire ann",
      "standard input, line 7: ann is retired twice",
    ),
    ("5000 retire collector", "collector is retired at 5000, but is never a worker"),
    ("20 workers bo\n5000 retire ann for 10", "standard input, line 6: expected: TIME retire NAME"),
  )
  expect_refusal("", start + lines, message)
}

test "the trace shows a retirement once, at its tick" with scenarios {
  expect_output(
    calm_trace,
    handover + slow_click + "100 retire ann",
    handover_trace("100 ann is retired"),
  )
}

test "a retired worker doesn't restart, and later crashes and cuts that name it do nothing"
    with scenarios {
  faults = "80 crash ann for 50\n150 crash ann for 5\n160 cut bo ann for 500\n"
  expect_output(
    calm_trace,
    "100 retire ann\n" + handover + slow_click + faults,
    handover_trace("80 ann crashes, and loses 0 unsaved inputs\n100 ann is retired"),
  )
}

test "a retirement comes before the restarts, crashes and cuts of its tick" with scenarios {
  faults = "80 crash ann for 20\n100 crash ann for 5\n100 cut ann bo for 5\n"
  expect_output(
    calm_trace,
    handover + slow_click + faults + "100 retire ann",
    handover_trace("80 ann crashes, and loses 0 unsaved inputs\n100 ann is retired"),
  )
}

test "a packet that reaches a retired worker is lost" with scenarios {
  expect_output(
    calm_trace,
    handover + slow_click + "28 retire ann",
    handover_trace("28 ann is retired\n29 bo > ann: a packet is lost"),
  )
}

test "a source stops retrying once its worker is retired" with scenarios {
  // The cut loses ann's acknowledgment of the switch.
  input = handover + slow_click + "24 cut clicks ann for 500\n100 retire ann"
  with_tool(() => {
    lines = run_command(calm_trace, input: input).stdout
    expect lines.contains("26 ann > clicks: a packet is lost\n")
    expect lines.contains("100 ann is retired\n238 clicks > bo")
    expect lines.ends_with("241 bo > collector: matched c1 d1\nmatched c1 d1\n")
  })
}

test "several workers can be retired, also at one tick or at the last" with scenarios {
  input = """
    window 30
    keep 60
    wait-for-displays 10
    workers ann,bo
    100 display d1
    102 display d2 delay 40
    110 click c1 d1 delay 90000
    112 click c2 d2
    150 click c3 d1
    108 workers cy
    200 workers ann,cy
    300 workers cy,di
    50000 retire ann
    50000 retire bo
    60000 display d3
    60005 click c4 d3
    60010 click c5 d9
    70000 workers di
    1000000000000000000 retire cy
    """
  lines = """
    matched c1 d1
    matched c4 d3
    late c3 d1
    no-display c2 d2
    no-display c5 d9
    missed c2 d2 wait-for-displays 30
    """
  expect_output("--missed --seed 7 --loss 40 --repeat 40 --latency 20", input, lines)
}

test "a retirement that's put off is traced when it happens, and warned of" with scenarios {
  input = handover + slow_click + "20 retire ann"
  warning = "ann hadn't handed over at 20, so it ran until 28"
  lines = handover_trace("28 ann is retired\n29 bo > ann: a packet is lost")
  expect_output(calm_trace, input, lines, warning)
  expect_output(calm, input, "matched c1 d1", warning)
}

test "a worker hands over a display that nobody clicks before it's retired" with scenarios {
  lines = """
    3 displays > ann: displays have reached 10 [0.0]
    3 clicks > ann: clicks have ended [0.0]
    13 displays > ann: display d1 at 10 [0.0]
    13 displays > ann: displays have ended [0.0]
    23 clicks > ann: clicks switch to bo [0.0]
    23 displays > ann: displays switch to bo [0.0]
    26 ann > bo: handover done, clicks have ended [0.1]
    26 ann > bo: display d1 at 10 [0.1]
    26 ann > bo: handover done, displays have ended [0.1]
    28 ann is retired
    29 bo > ann: a packet is lost
    """
  expect_output(
    calm_trace,
    handover + "21 retire ann",
    lines,
    "ann hadn't handed over at 21, so it ran until 28",
  )
}

test "a retirement waits for lagging streams, though no click needs what the worker has"
    with scenarios {
  input = """
    window 100
    partitions 1
    workers ann
    10 display d1
    50 workers bo display-lag 100 click-lag 100
    60 retire ann
    170 display d2
    180 click c2 d2
    """
  lines = """
    3 displays > ann: displays have reached 10 [0.0]
    3 clicks > ann: clicks have reached 180 [0.0]
    13 displays > ann: display d1 at 10 [0.0]
    13 displays > ann: displays have reached 170 [0.0]
    153 clicks > ann: clicks switch to bo [0.0]
    153 displays > ann: displays switch to bo [0.0]
    156 ann > bo: handover done, clicks have reached 180 [0.1]
    156 ann > bo: display d1 at 10 [0.1]
    156 ann > bo: handover done, displays have reached 170 [0.1]
    158 ann is retired
    159 bo > ann: a packet is lost
    173 displays > bo: display d2 at 170 [0.1]
    173 displays > bo: displays have ended [0.1]
    183 clicks > bo: click c2 on d2 at 180 [0.1]
    183 clicks > bo: clicks have ended [0.1]
    186 bo > collector: matched c2 d2
    matched c2 d2
    """
  expect_output(calm_trace, input, lines, "ann hadn't handed over at 60, so it ran until 158")
}

test "a retirement waits for a handover that comes after the last verdict" with scenarios {
  input = handover + prompt_click + "70 workers cy display-lag 100000\n80 retire bo"
  lines = """
    {until_handover}
    38 clicks > bo: click c1 on d1 at 35 [0.1]
    38 clicks > bo: clicks have ended [0.1]
    41 bo > collector: matched c1 d1
    73 clicks > bo: clicks switch to cy [0.1]
    76 bo > cy: handover done, clicks have ended [0.2]
    100073 displays > bo: displays switch to cy [0.1]
    100076 bo > cy: display d1 at 10 [0.2]
    100076 bo > cy: handover done, displays have ended [0.2]
    100078 bo is retired
    100079 cy > bo: a packet is lost
    matched c1 d1
    """
  expect_output(calm_trace, input, lines, "bo hadn't handed over at 80, so it ran until 100078")
}

test "a retirement waits for a handover that has been sent, and not saved" with scenarios {
  expect_output(
    calm_trace,
    handover + prompt_click + "26 retire ann",
    handover_trace("28 ann is retired\n29 bo > ann: a packet is lost", click_tick: 38),
    "ann hadn't handed over at 26, so it ran until 28",
  )
}

test "a warning names the collector if that's all that the worker was waiting for" with scenarios {
  // bo saves the handover during tick 28, and a retirement comes first in its tick.
  (time, reason) = each(
    (21, "hadn't handed over"),
    (28, "hadn't handed over"),
    (29, "was waiting for the collector"),
    (100, "was waiting for the collector"),
  )
  input = handover + "15 click c1 d1\n0 crash collector for 5000\n{time} retire ann"
  lines = """
    0 collector crashes, and loses 0 unsaved inputs
    3 displays > ann: displays have reached 10 [0.0]
    3 clicks > ann: clicks have reached 15 [0.0]
    13 displays > ann: display d1 at 10 [0.0]
    13 displays > ann: displays have ended [0.0]
    18 clicks > ann: click c1 on d1 at 15 [0.0]
    18 clicks > ann: clicks have ended [0.0]
    21 ann > collector: a packet is lost
    23 displays > ann: displays switch to bo [0.0]
    23 clicks > ann: clicks switch to bo [0.0]
    26 ann > bo: display d1 at 10 [0.1]
    26 ann > bo: handover done, displays have ended [0.1]
    26 ann > bo: handover done, clicks have ended [0.1]
    5000 collector restarts
    5003 ann > collector: matched c1 d1
    5005 ann is retired
    5006 collector > ann: a packet is lost
    matched c1 d1
    """
  warning = "ann {reason} at {time}, so it ran until 5005"
  expect_output(calm_trace, input, lines, warning)
  expect_output(calm, input, "matched c1 d1", warning)
}
