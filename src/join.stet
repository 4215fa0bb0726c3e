// The records that a worker holds for one partition: displays that may yet be clicked, and clicks
// that have no verdict. It's the caller who knows when it's safe to give up on either.
import sorted { SortedMap }
import ./matching { Click, Display, Rule, Timing, Verdict }
import ./room { Room }

// Clicks wait in the order in which they fall due.
pub data Waiting { due: Int, click: Click }
pub Waiting is Ordered

type Expiring { expiry: Int, id: Text }

// Clicks, by the display that they name.
type ClickIndex = Map<Text, Set<Click>>

pub type Join {
  pub readonly rule: Rule,
  pub readonly displays: Map<Text, Timing> = Map(),
  pub readonly waiting: SortedMap<Waiting, ()> = SortedMap.new(),
  by_display: ClickIndex = Map(),  // the same clicks
  room: Room = Room(),

  // These two only suggest what to look at. A mistake in one could keep a display too long, but
  // couldn't change a verdict.
  expiring: Heap<Expiring> = Heap.of([], expires_sooner),
  last_users: Set<Click> = Set(),  // Each is the last that an expired display is kept for.
}
  claim @waiting.is_valid()
  claim every entry: Waiting {
    if @waiting.has(entry) {
      entry == Waiting.of(entry.click, @rule) and is_listed(@by_display, entry.click)
    }
  }

fn Waiting.of(click: Click, rule: Rule) -> Waiting {
  Waiting { due: rule.due(click.timing()), click }
}

fn expires_sooner(a: Expiring, b: Expiring) -> Bool { a.expiry < b.expiry }

spec fn is_listed(index: ClickIndex, click: Click) -> Bool {
  index.get(click.display_id) is some(clicks) and clicks.has(click)
}

pub fn Join.new(rule: Rule) -> Join { Join { rule } }

// Counts the verdicts on a click.
pub spec fn times_judged(verdicts: [Verdict], click: Click) -> Int {
  verdicts.count(verdict => verdict.click == click)
}

pub spec fn Join.holds(self, click: Click) -> Bool { @waiting.has(Waiting.of(click, @rule)) }

pub spec fn Join.times_held(self, click: Click) -> Int {
  if @holds(click) { 1 } else { 0 }
}

// Says whether a verdict is what the matching rule gives for these displays.
pub spec fn is_fair(verdict: Verdict, rule: Rule, displays: Map<Text, Timing>) -> Bool {
  verdict.outcome == rule.judge(verdict.click.timing(), displays.get(verdict.click.display_id))
}

// Matches the click if it can, and otherwise keeps it.
pub fn Join.add_click(edit self, click: Click) -> List<Verdict> {
  claim @rule == old @rule and identical(@displays, old @displays)
  claim every verdict in result {
    verdict.outcome == :matched and is_fair(verdict, @rule, @displays)
  }

  claim if not (old self).holds(click) { times_judged(result, click) + @times_held(click) == 1 }
  claim every other: Click {
    other == click
      or (times_judged(result, other) == 0 and @holds(other) == (old self).holds(other))
  }

  shown = @displays.get(click.display_id)
  if @rule.judge(click.timing(), shown) == :matched {
    return [Verdict { click, outcome: :matched }]
  }

  @room.add_entry()
  @by_display.get_or_insert(click.display_id, Set()).add(click)
  _ = @waiting.put(Waiting.of(click, @rule), ())
  []
}

// Keeps the display, and matches the clicks that were waiting for it.
pub fn Join.add_display(edit self, display: Display) -> List<Verdict> {
  claim @rule == old @rule
  claim every id: Text {
    @displays.get(id)
      == if id == display.id { some(display.timing()) } else { (old @displays).get(id) }
  }

  claim every verdict in result {
    verdict.outcome == :matched and is_fair(verdict, @rule, @displays)
  }

  claim every click: Click {
    times_judged(result, click) + @times_held(click) == (old self).times_held(click)
  }

  @room.add_entry()
  @displays[display.id] = display.timing()
  @queue_expiry(display.id, display.timing())

  var verdicts = List<Verdict>()
  clicks = @by_display.get(display.id)?.keys() else return verdicts
  for click in take clicks {
    outcome = @rule.judge(click.timing(), @displays.get(click.display_id))
    if outcome == :matched and @waiting.remove(Waiting.of(click, @rule)) is not none {
      remove_from_index(edit @by_display, click)
      verdicts.push(Verdict { click, outcome })
    }
  }

  verdicts
}

fn Join.queue_expiry(edit self, id: Text, shown: Timing) {
  if @rule.expiry(shown) is some(expiry) { @expiring.push(Expiring { expiry, id }, expires_sooner) }
}

// Gives a verdict on each waiting click that was due before `marker`.
pub fn Join.judge_clicks_before(edit self, marker: Int) -> List<Verdict> {
  claim @rule == old @rule and identical(@displays, old @displays)
  claim every verdict in result {
    @rule.due(verdict.click.timing()) < marker and is_fair(verdict, @rule, @displays)
  }

  claim every click: Click {
    times_judged(result, click) + @times_held(click) == (old self).times_held(click)
  }

  claim every click: Click {
    if @holds(click) { @rule.due(click.timing()) >= marker }
  }

  var verdicts = List<Verdict>()
  while @waiting.first() is some(first) and first.key.due < marker {
    entry = first.key
    click = entry.click
    _ = @waiting.remove(entry)
    remove_from_index(edit @by_display, click)
    shown = @displays.get(click.display_id)
    if @last_users.swap_remove(click) and shown is some(kept) {
      @queue_expiry(click.display_id, kept)
    }

    verdicts.push(Verdict { click, outcome: @rule.judge(click.timing(), shown) })
  }

  verdicts
}

fn remove_from_index(edit index: ClickIndex, click: Click) {
  claim every other: Click {
    if other != click and is_listed(old index, other) { is_listed(index, other) }
  }

  edit clicks = index.get(click.display_id) else return
  clicks.swap_remove(click)
  if clicks.is_empty() { index.swap_remove(click.display_id) }
}

// Drops the displays that mean nothing to a click at `marker` or later, or to one that's waiting.
pub fn Join.forget_displays(edit self, marker: Int) {
  claim @rule == old @rule and identical(@waiting, old @waiting)
  claim every id, shown in @displays { (old @displays).get(id) == shown }
  claim every id, shown in old @displays { @displays.has(id) or @rule.has_expired(shown, marker) }
  claim every click: Click {
    if @holds(click) and (old @displays).get(click.display_id) is some(shown) {
      @displays.has(click.display_id) or not @rule.could_use(click.timing(), shown)
    }
  }

  while @expiring.peek() is some(first) {
    shown = @displays.get(first.id) else panic("the index only lists displays that are held")
    if not @rule.has_expired(shown, marker) { return }
    if last_user(@by_display, @rule, first.id, shown) is some(click) {
      @last_users.add(click)
    } else {
      @displays.swap_remove(first.id)
    }

    @expiring.pop(expires_sooner)
  }
}

// Of the clicks that could use this display, returns the one that will be judged last.
fn last_user(index: ClickIndex, rule: Rule, id: Text, shown: Timing) -> Click? {
  claim every click: Click {
    if click.display_id == id
        and is_listed(index, click)
        and rule.could_use(click.timing(), shown) {
      result is not none
    }
  }

  clicks = try index.get(id)
  users = clicks.keys().filter(click => rule.could_use(click.timing(), shown))
  users.max_by(click => rule.due(click.timing()))
}

pub fn Join.record_count(self) -> Int { @displays.size + @waiting.size }

// Gives back the room of the records that have gone, once they're most of it.
pub fn Join.shrink(edit self) {
  claim @rule == old @rule and identical(@waiting, old @waiting)
  claim every id: Text { @displays.get(id) == (old @displays).get(id) }

  if not @room.reclaim(@record_count()) { return }
  @displays.shrink_to_fit()
  @last_users.shrink_to_fit()
  @by_display.shrink_to_fit()
  for _, edit clicks in @by_display { clicks.shrink_to_fit() }
}

// Removes all the displays, so that they can be handed over. It frees their room too, as `clear`
// wouldn't, since any number of old tenures may be left waiting for the other stream.
pub fn Join.take_displays(edit self) -> Map<Text, Timing> {
  claim @rule == old @rule and identical(@waiting, old @waiting)
  claim identical(result, old @displays) and @displays.is_empty()

  @expiring = Heap.of([], expires_sooner)
  @last_users = Set()
  replace(edit @displays, Map())
}

// The same for the waiting clicks.
pub fn Join.take_clicks(edit self) -> List<Click> {
  claim @rule == old @rule and identical(@displays, old @displays)
  claim every click: Click {
    not @holds(click) and result.count(each => each == click) == (old self).times_held(click)
  }

  var clicks = List<Click>()
  while @waiting.pop_first() is some(entry) {
    invariant every click: Click {
      clicks.count(each => each == click) + @times_held(click) == (old self).times_held(click)
    }

    clicks.push(entry.key.click)
  }

  @waiting = SortedMap.new()
  @by_display = Map()
  clicks
}
