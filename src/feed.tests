import ./matching { Click, Display, Rule }

const empty = Scenario { rule: Rule { window: 1 }, workers: ["ann"] }

test "a delayed record holds the marker back until it has arrived" {
  slow = Display { time: 10, id: "slow", delay: 15 }
  quick = Display { time: 20, id: "quick" }
  last = Display { time: 50, id: "last" }
  expect log_of(Scenario { ..empty, displays: [last, slow, quick] }, :displays) == [
    Timed { tick: 0, entry: :progress(10) },
    Timed { tick: 20, entry: :display(quick) },
    Timed { tick: 25, entry: :display(slow) },
    Timed { tick: 25, entry: :progress(50) },
    Timed { tick: 50, entry: :display(last) },
    Timed { tick: 50, entry: :progress(end_marker) },
  ]
}

test "each stream makes the changes in order, at its own pace" {
  first = Change { time: 10, workers: ["bo"], click_lag: 30 }
  second = Change { time: 20, workers: ["cy"], display_lag: 1 }
  plan = Scenario { ..empty, changes: [second, first] }
  for (stream, ticks) in [(Stream.displays, [10, 21]), (:clicks, [40, 40])] {
    expect log_of(plan, stream) == [
      Timed { tick: 0, entry: :progress(end_marker) },
      Timed { tick: ticks[0], entry: :change(["bo"]) },
      Timed { tick: ticks[1], entry: :change(["cy"]) },
    ]
  }
}

test "a log is in order of its ticks, and a change applies to its own tick's records" (
  shown: [(u8, u8)],
  changed: [(u8, u8)],
) {
  var plan = copy empty
  for at, (time, delay) in shown { plan.displays.push(Display { time, id: "d{at}", delay }) }

  for (time, lag) in changed {
    plan.changes.push(Change { time, workers: ["bo"], display_lag: lag })
  }

  expect log_of(plan, :displays)
    .map(timed => (timed.tick, timed.entry is not :change(_)))
    .is_sorted()
}

test "a record arrives after its delay, and a marker is the earliest time still to come" (
  records: [(u8, u8)],
  stream: Stream,
) {
  var plan = copy empty, due = List<(Int, Timed)>()
  for at, (time, delay) in records {
    display = Display { time, id: "d{at}", delay }
    click = Click { time, id: "c{at}", display_id: "d", delay }
    plan.displays.push(display)
    plan.clicks.push(click)
    entry: Entry = if stream == :displays { :display(display) } else { :click(click) }
    due.push((time, Timed { tick: Int(time) + delay, entry }))
  }

  log = log_of(plan, stream)
  for (_, arrival) in due {
    expect log.has(arrival)

    to_come = due.filter(((_, timed)) => timed.tick > arrival.tick).map(((time, _)) => time)
    latest = log.last_where(timed => timed.tick <= arrival.tick and timed.entry is :progress(_))
    expect latest?.entry == :progress(to_come.min() else end_marker)
  }
}

test "a stream with a wait follows the clock, past a slow record and after its last" {
  slow = Display { time: 10, id: "slow", delay: 15 }
  clicks = [(12, 0), (13, 4), (12, 3), (14, 90)].map(((time, delay)) => {
    Click { time, id: "c{time}+{delay}", display_id: "slow", delay }
  })

  rule = Rule { window: 1, keep: 2, wait_for_displays: 5 }
  expect log_of(Scenario { ..empty, rule, displays: [slow], clicks }, :displays) == [
    Timed { tick: 0, entry: :progress(0) },
    Timed { tick: 18, entry: :progress(18) },
    Timed { tick: 19, entry: :progress(19) },
    Timed { tick: 25, entry: :display(slow) },
    Timed { tick: 105, entry: :progress(105) },
  ]
}

test "a wait changes its own stream's markers, and not the other's" {
  plan = Scenario {
    ..empty,
    displays: [Display { time: 10, id: "d" }],
    clicks: [Click { time: 11, id: "c", display_id: "d", delay: 50 }],
  }

  (keep, ticks) = each<(Ticks?, List<Int>)>((2, [0, 19]), (none, [0]))
  waiting = Scenario { ..plan, rule: Rule { window: 1, keep, wait_for_clicks: 5 } }
  expect log_of(waiting, :displays) == log_of(plan, :displays)
  expect log_of(waiting, :clicks).filter(timed => timed.entry is :progress(_))
    == ticks.map(tick => Timed { tick, entry: :progress(tick) })
}
