// The records that a worker holds for one partition: displays that may yet be clicked, and clicks
// that have no verdict. It's the caller who knows when it's safe to give up on either.
import sorted { SortedMap }
import ./matching { Click, Display, Timing, Verdict, Window }

pub type Join {
  pub readonly window: Window,
  pub readonly displays: Map<Text, Timing> = Map(),
  pub readonly waiting: SortedMap<Click, ()> = SortedMap.new(),

  // These two indexes only suggest what to look at. A mistake in one could delay a match or keep a
  // display too long, but couldn't change a verdict.
  awaiting_display: Map<Text, Set<Click>> = Map(),
  oldest_displays: Heap<Display> = Heap.of([], is_older),
}
  claim @waiting.is_valid()

fn is_older(a: Display, b: Display) -> Bool { a.time < b.time }

pub fn Join.new(window: Window) -> Join { Join { window } }

// Counts the verdicts on a click.
pub spec fn times_judged(verdicts: [Verdict], click: Click) -> Int {
  verdicts.count(verdict => verdict.click == click)
}

pub spec fn Join.times_held(self, click: Click) -> Int {
  if @waiting.has(click) { 1 } else { 0 }
}

// Says whether a verdict is what the matching rule gives for these displays.
pub spec fn is_fair(verdict: Verdict, window: Window, displays: Map<Text, Timing>) -> Bool {
  verdict.outcome == window.judge(verdict.click.timing(), displays.get(verdict.click.display_id))
}

// Matches the click if it can, and otherwise keeps it.
pub fn Join.add_click(edit self, click: Click) -> List<Verdict> {
  claim @window == old @window and identical(@displays, old @displays)
  claim every verdict in result {
    verdict.outcome == :matched and is_fair(verdict, @window, @displays)
  }

  claim if not (old @waiting).has(click) { times_judged(result, click) + @times_held(click) == 1 }
  claim every other: Click {
    other == click
      or (times_judged(result, other) == 0 and @waiting.has(other) == (old @waiting).has(other))
  }

  shown = @displays.get(click.display_id)
  if @window.judge(click.timing(), shown) == :matched {
    return [Verdict { click, outcome: :matched }]
  }

  if shown is none {
    @awaiting_display.get_or_insert(click.display_id, Set()).add(click)
  }

  _ = @waiting.put(click, ())
  []
}

// Keeps the display, and matches the clicks that were waiting for it.
pub fn Join.add_display(edit self, display: Display) -> List<Verdict> {
  claim @window == old @window
  claim every id: Text {
    @displays.get(id)
      == if id == display.id { some(display.timing()) } else { (old @displays).get(id) }
  }

  claim every verdict in result {
    verdict.outcome == :matched and is_fair(verdict, @window, @displays)
  }

  claim every click: Click {
    times_judged(result, click) + @times_held(click) == (old self).times_held(click)
  }

  @displays[display.id] = display.timing()
  if @window.keep is not none { @oldest_displays.push(display, is_older) }

  var verdicts = List<Verdict>()
  clicks = @awaiting_display.swap_remove(display.id) else return verdicts
  for click in clicks.into_list() {
    outcome = @window.judge(click.timing(), @displays.get(click.display_id))
    if outcome == :matched and @waiting.remove(click) is not none {
      verdicts.push(Verdict { click, outcome })
    }
  }

  verdicts
}

// Gives a verdict on each waiting click that happened before `marker`.
pub fn Join.judge_clicks_before(edit self, marker: Int) -> List<Verdict> {
  claim @window == old @window and identical(@displays, old @displays)
  claim every verdict in result {
    verdict.click.time < marker and is_fair(verdict, @window, @displays)
  }

  claim every click: Click {
    times_judged(result, click) + @times_held(click) == (old self).times_held(click)
  }

  claim every click: Click {
    if @waiting.has(click) { click.time >= marker }
  }

  var verdicts = List<Verdict>()
  while @waiting.first() is some(first) and first.key.time < marker {
    click = first.key
    _ = @waiting.remove(click)
    remove_from_index(edit @awaiting_display, click)
    outcome = @window.judge(click.timing(), @displays.get(click.display_id))
    verdicts.push(Verdict { click, outcome })
  }

  verdicts
}

fn remove_from_index(edit index: Map<Text, Set<Click>>, click: Click) {
  edit clicks = index.get(click.display_id) else return
  clicks.swap_remove(click)
  if clicks.is_empty() { index.swap_remove(click.display_id) }
}

// Drops the displays that mean nothing to a click at `marker` or later.
pub fn Join.forget_displays(edit self, marker: Int) {
  claim @window == old @window and identical(@waiting, old @waiting)
  claim every id, shown in @displays { (old @displays).get(id) == shown }
  claim every id, shown in old @displays {
    @displays.has(id) or @window.has_forgotten(shown.time, marker)
  }

  while @oldest_displays.peek() is some(oldest) {
    shown = @displays.get(oldest.id) else panic("the index only lists displays that are held")
    if not @window.has_forgotten(shown.time, marker) { return }
    @displays.swap_remove(oldest.id)
    @oldest_displays.pop(is_older)
  }
}

// Removes all the displays, so that they can be handed over. It frees their room too, as `clear`
// wouldn't, since any number of old tenures may be left waiting for the other stream.
pub fn Join.take_displays(edit self) -> Map<Text, Timing> {
  claim @window == old @window and identical(@waiting, old @waiting)
  claim identical(result, old @displays) and @displays.is_empty()

  @oldest_displays = Heap.of([], is_older)
  replace(edit @displays, Map())
}

// The same for the waiting clicks.
pub fn Join.take_clicks(edit self) -> List<Click> {
  claim @window == old @window and identical(@displays, old @displays)
  claim every click: Click {
    not @waiting.has(click) and result.count(each => each == click) == (old self).times_held(click)
  }

  @awaiting_display = Map()
  var clicks = List<Click>()
  while @waiting.pop_first() is some(entry) {
    invariant every click: Click {
      clicks.count(each => each == click) + @times_held(click) == (old self).times_held(click)
    }

    clicks.push(entry.key)
  }

  @waiting = SortedMap.new()
  clicks
}
