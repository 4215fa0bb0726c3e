import sim
import ./matching { Ticks }

const rule = Rule { window: 30, keep: 10 }
const display = Display { time: 100, id: "d" }

fn click_at(time: Ticks) -> Click { Click { time, id: "c{time}", display_id: "d" } }

test "a click matches as soon as both records are there, whichever came first" {
  matched = Verdict { click: click_at(110), outcome: :matched }

  var display_first = Join(rule)
  expect display_first.add_display(display) == []
  expect display_first.add_click(click_at(110)) == [matched]

  var click_first = Join(rule)
  expect click_first.add_click(click_at(110)) == []
  expect click_first.add_display(display) == [matched]
  expect click_first.judge_clicks_before(999) == []
}

test "any other verdict waits until the marker has passed the click" {
  var join = Join(rule)
  for time in [135, 90] { expect join.add_click(click_at(time)) == [] }
  expect join.add_display(display) == []
  expect join.judge_clicks_before(90) == []
  expect join.judge_clicks_before(135) == [Verdict { click: click_at(90), outcome: :no_display }]
  expect join.judge_clicks_before(136) == [Verdict { click: click_at(135), outcome: :late }]
}

test "nothing is left once the markers have passed" {
  var join = Join(rule)
  _ = join.add_click(Click { time: 5, id: "stray", display_id: "other" })
  _ = join.add_display(display)
  _ = join.judge_clicks_before(140)
  join.forget_displays(140)
  expect join.displays.has("d")

  join.forget_displays(141)
  expect join.displays.is_empty() and join.expiring.is_empty()
  expect join.waiting.is_empty() and join.by_display.is_empty()
}

const impatient = Rule { ..rule, wait_for_displays: 20, wait_for_clicks: 5 }

test "clicks are given up on in order of their deadlines, and not of their times" {
  slow = Click { ..click_at(101), delay: 70 }
  var join = Join(impatient)
  for click in [slow, click_at(110)] { expect join.add_click(click) == [] }
  expect join.judge_clicks_before(130) == []
  expect join.judge_clicks_before(171) == [Verdict { click: click_at(110), outcome: :no_display }]
  expect join.judge_clicks_before(172) == [Verdict { click: slow, outcome: :no_display }]
}

test "a slow display misses one click and matches another, though both are held" {
  var join = Join(impatient)
  for time in [105, 106] { expect join.add_click(click_at(time)) == [] }
  expect join.add_display(Display { ..display, delay: 26 })
    == [Verdict { click: click_at(106), outcome: :matched }]
  expect join.judge_clicks_before(999) == [Verdict { click: click_at(105), outcome: :no_display }]
}

test "displays are forgotten in order of their deadlines" {
  var join = Join(impatient)
  _ = join.add_display(Display { time: 0, id: "slow", delay: 500 })
  _ = join.add_display(display)
  for (marker, held) in [(145, 2), (146, 1), (500, 1), (501, 0)] {
    join.forget_displays(marker)
    expect join.displays.size == held
  }
}

test "a display outlasts its deadline until its late clicks are judged, and no longer" {
  var join = Join(impatient)
  _ = join.add_display(display)
  for time in [135, 140, 131, 150] { expect join.add_click(click_at(time)) == [] }
  for (marker, late, is_kept) in [(146, 0, true), (156, 2, true), (161, 1, false)] {
    expect join.judge_clicks_before(marker).count(verdict => verdict.outcome == :late) == late
    join.forget_displays(marker)
    expect join.displays.has("d") == is_kept
  }
}

fn Join.bytes_to_fill(edit self) -> Int {
  sim.bytes_allocated(
    () => for time in 0..1000 {
      _ = @add_click(Click { time, id: "c{time}", display_id: "absent{time}" })
      _ = @add_display(Display { time, id: "d{time}" })
    }
  )
}

// If it had kept any room, it would need less the second time.
test "records that have been handed over leave no memory behind" {
  var join = Join(rule)
  first = join.bytes_to_fill()
  _ = join.take_clicks()
  _ = join.take_displays()
  expect join.bytes_to_fill() == first
}
