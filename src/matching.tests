test "both ends of the window match" {
  rule = Rule { window: 30 }
  expect rule.judge_by_time(99, 100) == :no_display
  expect rule.judge_by_time(100, 100) == :matched
  expect rule.judge_by_time(130, 100) == :matched
  expect rule.judge_by_time(131, 100) == :late
  expect rule.judge_by_time(max_ticks, 100) == :late
  expect rule.judge(Timing { time: 100 }, none) == :no_display
}

test "a click is late only while its display is kept" {
  rule = Rule { window: 30, keep: 10 }
  expect rule.judge_by_time(140, 100) == :late
  expect rule.judge_by_time(141, 100) == :no_display
}

test "the largest times don't overflow" {
  rule = Rule { window: max_ticks, keep: max_ticks }
  expect rule.judge_by_time(max_ticks, each(0, max_ticks)) == :matched
}

test "one worker judges each click by the display that it names" {
  displays = [Display { time: 10, id: "d1" }, Display { time: 0, id: "d2" }]
  clicks = ["d1", "d2", "d3", "d1"].map(display_id => Click { time: 12, id: "c", display_id })
  verdicts = join_on_one_worker(Rule { window: 5 }, displays, clicks)
  expect verdicts.map(verdict => verdict.outcome) == [:matched, :late, :no_display, :matched]
}

test "a display is in time up to the click's deadline, or its arrival if that's later" {
  rule = Rule { window: 30, wait_for_displays: 10 }
  (delay, last) = each((0, 15), (10, 15), (40, 45))
  clicked = Timing { time: 105, delay }
  expect rule.judge(clicked, Timing { time: 100, delay: last }) == :matched
  expect rule.judge(clicked, Timing { time: 100, delay: last + 1 }) == :no_display
}

test "a click is in time up to the display's deadline, or its arrival if that's later" {
  rule = Rule { window: 30, keep: 20, wait_for_clicks: 5 }
  (delay, last) = each((0, 15), (55, 15), (70, 30))
  shown = Timing { time: 100, delay }
  expect rule.judge(Timing { time: 140, delay: last }, shown) == :late
  expect rule.judge(Timing { time: 140, delay: last + 1 }, shown) == :no_display
}

test "a display that's kept for ever has no deadline" {
  rule = Rule { window: 30, wait_for_clicks: 0 }
  expect rule.judge(Timing { time: 110, delay: max_ticks }, Timing { time: 100 }) == :matched
}

test "the largest waits don't overflow" {
  most = max_ticks
  rule = Rule { window: most, keep: most, wait_for_displays: most, wait_for_clicks: most }
  last = Timing { time: most, delay: most }
  expect rule.display_deadline(last) == 4 * most and rule.judge(last, last) == :matched
}
