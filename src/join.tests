import sim
import ./matching { Ticks }

const window = Window { length: 30, keep: 10 }
const display = Display { time: 100, id: "d" }

fn click_at(time: Ticks) -> Click { Click { time, id: "c{time}", display_id: "d" } }

test "a click matches as soon as both records are there, whichever came first" {
  matched = Verdict { click: click_at(110), outcome: :matched }

  var display_first = Join(window)
  expect display_first.add_display(display) == []
  expect display_first.add_click(click_at(110)) == [matched]

  var click_first = Join(window)
  expect click_first.add_click(click_at(110)) == []
  expect click_first.add_display(display) == [matched]
  expect click_first.judge_clicks_before(999) == []
}

test "any other verdict waits until the marker has passed the click" {
  var join = Join(window)
  for time in [135, 90] { expect join.add_click(click_at(time)) == [] }
  expect join.add_display(display) == []
  expect join.judge_clicks_before(90) == []
  expect join.judge_clicks_before(135) == [Verdict { click: click_at(90), outcome: :no_display }]
  expect join.judge_clicks_before(136) == [Verdict { click: click_at(135), outcome: :late }]
}

test "nothing is left once the markers have passed" {
  var join = Join(window)
  _ = join.add_click(Click { time: 5, id: "stray", display_id: "other" })
  _ = join.add_display(display)
  _ = join.judge_clicks_before(140)
  join.forget_displays(140)
  expect join.displays.has("d")

  join.forget_displays(141)
  expect join.displays.is_empty() and join.oldest_displays.is_empty()
  expect join.waiting.is_empty() and join.awaiting_display.is_empty()
}

fn Join.bytes_to_fill(edit self) -> Int {
  sim.bytes_allocated(
    () => for time in 0..1000 {
      _ = @add_click(Click { time, id: "c{time}", display_id: "absent{time}" })
      _ = @add_display(Display { time, id: "d{time}" })
    }
  )
}

// If it had kept any room, it would need less the second time.
test "records that have been handed over leave no memory behind" {
  var join = Join(window)
  first = join.bytes_to_fill()
  _ = join.take_clicks()
  _ = join.take_displays()
  expect join.bytes_to_fill() == first
}
