test "both ends of the window match" {
  window = Window { length: 30 }
  expect window.judge_by_time(99, 100) == :no_display
  expect window.judge_by_time(100, 100) == :matched
  expect window.judge_by_time(130, 100) == :matched
  expect window.judge_by_time(131, 100) == :late
  expect window.judge_by_time(max_ticks, 100) == :late
  expect window.judge_by_time(100, none) == :no_display
}

test "a click is late only while its display is kept" {
  window = Window { length: 30, keep: 10 }
  expect window.judge_by_time(140, 100) == :late
  expect window.judge_by_time(141, 100) == :no_display
}

test "the largest times don't overflow" {
  window = Window { length: max_ticks, keep: max_ticks }
  expect window.judge_by_time(max_ticks, each(0, max_ticks)) == :matched
}

test "one worker judges each click by the display that it names" {
  displays = [Display { time: 10, id: "d1" }, Display { time: 0, id: "d2" }]
  clicks = ["d1", "d2", "d3", "d1"].map(display_id => Click { time: 12, id: "c", display_id })
  verdicts = join_on_one_worker(Window { length: 5 }, displays, clicks)
  expect verdicts.map(verdict => verdict.outcome) == [:matched, :late, :no_display, :matched]
}
