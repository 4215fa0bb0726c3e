pub fn parse(text: Str) -> Scenario {
  var reader = Reader()
  for line in text.lines() { reader.add_line(line) }
  reader.finish()
}

fn problem(text: Str) -> Text {
  _ = parse(text) catch e { return e.message }
  "accepted"
}

test "reads settings and records in any order, and skips comments" {
  scenario = parse("7 click c#1 d1 delay 2 # why\n\n  keep\t5\n3 display d1\nworkers a\nwindow 30")
  expect scenario.rule == Rule { window: 30, keep: 5 }
  expect scenario.displays == [Display { time: 3, id: "d1" }]
  expect scenario.clicks == [Click { time: 7, id: "c#1", display_id: "d1", delay: 2 }]
}

test "reads the workers and their changes" {
  scenario = parse("window 1\nworkers a,b\npartitions 3\n9 workers c click-lag 4 display-lag 2")
  expect scenario.workers == ["a", "b"] and scenario.partitions == 3
  expect scenario.changes == [Change { time: 9, workers: ["c"], display_lag: 2, click_lag: 4 }]
}

test "reads crashes and cuts" {
  scenario =
    parse("window 1\nworkers a\n5 crash clicks for 2\n6 cut b collector for 3\n7 workers b")
  expect scenario.outages == [
    Outage { time: 5, fault: :crash(:source(:clicks)), duration: 2 },
    Outage { time: 6, fault: :cut(:worker("b"), :collector), duration: 3 },
  ]
}

test problem {
  "partitions"                           => "expected: partitions COUNT"
  "1 workers"                            => "expected: TIME workers NAME,NAME,... [display-lag TICKS] [click-lag TICKS]"
  "1 view d"                             => "expected window, keep, wait-for-displays, wait-for-clicks, workers or partitions, or a time and then what happens"
  "workers displays"                     => "displays can't be a worker's name"
  "1 crash a"                            => "expected: TIME crash NODE for TICKS"
  "1 cut a for 2"                        => "expected: TIME cut NODE NODE for TICKS"
  "window 1\nworkers a\n5 cut a b for 2" => "the crash or cut at 5 names b, which is never a worker"
  "window 1"                             => "the scenario needs a line such as: workers ann,bo"
  "workers a b"                          => "expected: workers NAME,NAME,..."
  "workers a,"                           => "a worker's name is missing from a,"
  "1 workers a,a"                        => "the worker a is listed twice"
  "1 workers a click-lag"                => "only `display-lag TICKS` and `click-lag TICKS` can follow the workers"
  "partitions 0"                         => "0 isn't a number of partitions from 1 to 4096"
  ""                                     => "the scenario needs a line such as: window 30"
  "window 1\nwindow 1"                   => "window is given twice"
  "window"                               => "expected: window TICKS"
  "keep 1 2"                             => "expected: keep TICKS"
  "window -1"                            => "-1 isn't a whole number from 0 to 10^18"
  "window 1000000000000000001"           => "1000000000000000001 isn't a whole number from 0 to 10^18"
  "1 display"                            => "expected: TIME display ID [delay TICKS]"
  "1 click c"                            => "expected: TIME click ID DISPLAY [delay TICKS]"
  "1 click c d 5"                        => "only `delay TICKS` can follow a record"
  "1 display d\n2 display d"             => "there's already a display d"
  "1 click c d\n1 click c d"             => "there's already a click c"
  "1 display d\u{1b}"                    => "the line has a control character"
}

test "reads each wait" {
  expect parse("window 1\nworkers a\nwait-for-displays 0").rule
    == Rule { window: 1, wait_for_displays: 0 }
  expect parse("window 1\nworkers a\nwait-for-clicks 7").rule
    == Rule { window: 1, wait_for_clicks: 7 }
}

test "a wait is refused for the same mistakes as keep" {
  name = each("wait-for-displays", "wait-for-clicks")
  mistake =
    each("keep", "keep 1 2", "keep -1", "keep x", "keep 1000000000000000001", "keep 1\nkeep 1")
  expect problem(mistake.replace("keep", name)) == problem(mistake).replace("keep", name)
}

test "reads retirements, wherever their lines are" {
  scenario = parse("9 retire b\nwindow 1\nworkers a,b\n5 workers c\n5 retire a")
  expect scenario.retirements == Map.of_pairs([("a", 5), ("b", 9)])
}

fn retirement_problem(lines: Str) -> Text { problem("window 1\nworkers a,b\n5 workers b\n{lines}") }

test retirement_problem {
  "1000000000000000000 retire a"         => "accepted"
  "1000000000000000001 retire a"         => "1000000000000000001 isn't a whole number from 0 to 10^18"
  "9 retire"                             => "expected: TIME retire NAME"
  "9 retire a for 1"                     => "expected: TIME retire NAME"
  "retire a"                             => "expected: TIME retire NAME"
  "9 retire c"                           => "c is retired at 9, but is never a worker"
  "9 retire displays"                    => "displays is retired at 9, but is never a worker"
  "9 retire clicks"                      => "clicks is retired at 9, but is never a worker"
  "9 retire a\n9 retire a"               => "a is retired twice"
  "4 retire a"                           => "a is retired at 4, but is one of the workers then or later"
  "9 retire b"                           => "b is retired at 9, but is one of the workers then or later"
  "6 workers c click-lag 90\n6 retire b" => "accepted"
  "9 retire a\n10 crash a for 1"         => "accepted"
}

// Few times and names, so that changes tie with each other and with the retirement.
type Small = Int where 0 <= it <= 3

test "a retirement is accepted just if its worker has left for good by then" (
  changes: [(Small, Small)],
  time: Small,
  retired: Small,
) {
  var text = "window 1\nworkers w0\n{time} retire w{retired}\n"
  var current = 0, since = 0
  for (tick, worker) in changes {
    text.add("{tick} workers w{worker}\n")
    if since <= tick <= time { (current, since) = (worker, tick) }
  }

  is_worker = retired == 0 or changes.any(((_, worker)) => worker == retired)
  is_in_later_change = changes.any(((tick, worker)) => tick > time and worker == retired)
  if is_worker and retired != current and not is_in_later_change {
    expect problem(text) == "accepted"
  } else {
    expect problem(text).starts_with("w{retired} is retired at {time}, but")
  }
}

expect words_of([0xff]) fails Invalid { message: "the line isn't UTF-8" }

type Line =
  | display(delay: Ticks?)
  | click(delay: Ticks?)
  | change(display_lag: Ticks?, click_lag: Ticks?)
  | crash(duration: Ticks)
  | cut(duration: Ticks)
  | blank

fn option(name: Str, value: Ticks?) -> Text { value.map(ticks => " {name}\t{ticks}") else "" }

// Adds what the line means to the scenario, and returns its text.
fn Line.write(self, time: Ticks, id: Text, edit plan: Scenario) -> Text {
  match self {
    :display(delay) => {
      plan.displays.push(Display { time, id, delay: delay else 0 })
      "{time} display {id}{option("delay", delay)}"
    }
    :click(delay) => {
      plan.clicks.push(Click { time, id, display_id: "0", delay: delay else 0 })
      "{time} click {id} 0{option("delay", delay)}"
    }
    :change(displays, clicks) => {
      plan.changes.push(Change {
        time,
        workers: ["b", "a"],
        display_lag: displays else 0,
        click_lag: clicks else 0,
      })

      "{time} workers b,a{option("display-lag", displays)}{option("click-lag", clicks)}"
    }
    :crash(duration) => {
      plan.outages.push(Outage { time, fault: :crash(:source(:displays)), duration })
      "{time} crash displays for {duration}"
    }
    :cut(duration) => {
      plan.outages.push(Outage { time, fault: :cut(:collector, :worker("a")), duration })
      "{time} cut collector a for {duration}"
    }
    :blank => ""
  }
}

test "every line that's written is read, whatever comments and line ends are between them" (
  lines: [(Ticks, Line, Bool)],
) {
  ending = each("\n", "\r\n", "\r\r\n", "\r")
  var plan = Scenario { rule: Rule { window: 1 }, workers: ["a"] }
  var text = "window 1\nworkers a\n"
  for at, (time, line, has_comment) in lines {
    text.add(line.write(time, "{at}", edit plan))
    if has_comment { text.add(" # 1 click c d") }
    text.add(ending)
  }

  scenario = parse(text) catch _ {
    expect ending == "\r"
    return
  }

  expect scenario == plan
}
