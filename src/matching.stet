// The records of the two streams, and the rule that decides what becomes of a click.

// A time or a length of time, in whatever unit the operator uses. The limit leaves room to add
// several of them in an Int.
pub const max_ticks = 1_000_000_000_000_000_000
pub type Ticks = Int where 0 <= it <= max_ticks

// A record reaches the exchange `delay` ticks after it happened. Records are ordered by their time,
// and then by their id.
pub data Display { time: Ticks, id: Text, delay: Ticks = 0 }
pub data Click { time: Ticks, id: Text, display_id: Text, delay: Ticks = 0 }
pub Display is Ordered
pub Click is Ordered

// All that the rule needs to know of a record.
pub data Timing { time: Ticks, delay: Ticks = 0 }

pub fn Timing.arrival(self) -> Int { @time + @delay }
pub fn Display.timing(self) -> Timing { Timing { time: @time, delay: @delay } }
pub fn Click.timing(self) -> Timing { Timing { time: @time, delay: @delay } }

pub fn Display.of(id: Text, shown: Timing) -> Display {
  Display { time: shown.time, id, delay: shown.delay }
}

// The matching rule, as the scenario sets it. A click matches for `window` ticks after its display.
// For `keep` ticks more, or for ever if that's none, the display is remembered so that a click on
// it can be called late. The waits limit how long each kind of record is waited for, and there's no
// limit if one is none.
pub data Rule {
  window: Ticks,
  keep: Ticks? = none,
  wait_for_displays: Ticks? = none,
  wait_for_clicks: Ticks? = none,
}

pub fn Rule.has_any_wait(self) -> Bool {
  @wait_for_displays is not none or @wait_for_clicks is not none
}

pub fn Rule.without_waits(self) -> Rule { Rule { window: @window, keep: @keep } }

pub table Outcome | word: Str {
  matched         | "matched"
  late            | "late"
  no_display      | "no-display"
}

pub data Verdict { click: Click, outcome: Outcome }

// Returns true if a display that was shown at `shown` means nothing to a click at `time` or later.
fn Rule.has_forgotten(self, shown: Ticks, time: Int) -> Bool {
  @keep is some(keep) and time > shown + @window + keep
}

// Returns the last tick at which a display may arrive and still meet the click.
pub fn Rule.click_deadline(self, clicked: Timing) -> Int? {
  max(clicked.time + try @wait_for_displays, clicked.arrival())
}

// Returns the last tick at which a click may arrive and still meet the display.
pub fn Rule.display_deadline(self, shown: Timing) -> Int? {
  keep = try @keep
  wait = try @wait_for_clicks
  max(shown.time + @window + keep + wait, shown.arrival())
}

fn Timing.arrives_after(self, deadline: Int?) -> Bool {
  deadline is some(tick) and @arrival() > tick
}

// Says that each record either arrives first, or arrives within the other's wait.
spec fn Rule.meet(self, clicked: Timing, shown: Timing) -> Bool {
  click_arrival = clicked.time + clicked.delay
  display_arrival = shown.time + shown.delay
  if display_arrival > click_arrival {
    if @wait_for_displays is some(wait) { display_arrival <= clicked.time + wait }
  } else if click_arrival > display_arrival {
    if @keep is some(keep) and @wait_for_clicks is some(wait) {
      click_arrival <= shown.time + @window + keep + wait
    }
  } else {
    true
  }
}

// Decides a click's outcome. `shown` is for the display that it names, if there is one.
pub fn Rule.judge(self, clicked: Timing, shown: Timing?) -> Outcome {
  claim result
    == if shown is some(display) and @meet(clicked, display) {
      @judge_by_time(clicked.time, display.time)
    } else {
      :no_display
    }

  display = shown else return :no_display
  if display.arrives_after(@click_deadline(clicked))
      or clicked.arrives_after(@display_deadline(display)) {
    return :no_display
  }

  @judge_by_time(clicked.time, display.time)
}

// Decides it for records that meet.
fn Rule.judge_by_time(self, clicked: Ticks, shown: Ticks) -> Outcome {
  claim (result == :matched) == (shown <= clicked <= shown + @window)
  claim (result == :late)
    == (clicked > shown + @window
      and (if @keep is some(keep) { clicked <= shown + @window + keep }))

  if clicked < shown or @has_forgotten(shown, clicked) { return :no_display }
  if clicked - shown <= @window { :matched } else { :late }
}

// A stream's markers count in the records' times, or in their arrivals if the stream has a wait.
// These two return a record's place on that scale.
pub fn Rule.display_mark(self, shown: Timing) -> Int {
  if @wait_for_displays is none { shown.time } else { shown.arrival() }
}

pub fn Rule.click_mark(self, clicked: Timing) -> Int {
  if @wait_for_clicks is none { clicked.time } else { clicked.arrival() }
}

// Returns what the displays' marker has to pass before the click can be given up on.
pub fn Rule.due(self, clicked: Timing) -> Int {
  claim result
    == clicked.time + if @wait_for_displays is some(wait) { max(wait, clicked.delay) } else { 0 }

  @click_deadline(clicked) else clicked.time
}

// Returns what the clicks' marker has to pass before the display can be forgotten, if it ever can.
pub fn Rule.expiry(self, shown: Timing) -> Int? {
  keep = try @keep
  @display_deadline(shown) else (shown.time + @window + keep)
}

pub fn Rule.has_expired(self, shown: Timing, marker: Int) -> Bool {
  @expiry(shown) is some(expiry) and expiry < marker
}

// Returns false if the click is too far along its stream for the display to matter.
pub fn Rule.could_use(self, clicked: Timing, shown: Timing) -> Bool {
  claim result or @judge(clicked, shown) == :no_display

  not @has_expired(shown, @click_mark(clicked))
}

// Forgetting a display does no harm: no click from then on can tell that it's gone.
pub proof fn forgetting_is_harmless(rule: Rule, shown: Timing, marker: Int, clicked: Timing) {
  require rule.has_expired(shown, marker), rule.click_mark(clicked) >= marker

  claim rule.judge(clicked, shown) == rule.judge(clicked, none)
}

// Nor does giving up on one: a display that comes after a click is due can't change its outcome.
pub proof fn later_display_is_irrelevant(rule: Rule, shown: Timing, clicked: Timing) {
  require rule.display_mark(shown) > rule.due(clicked)

  claim rule.judge(clicked, shown) == rule.judge(clicked, none)
}

// No wait at all is the longest.
spec fn is_at_least(wait: Ticks?, ticks: Ticks?) -> Bool {
  wait is none or (wait is some(long) and ticks is some(short) and long >= short)
}

// A longer wait never loses a match, or a late click. So a wait never makes one up either.
pub proof fn longer_wait_loses_nothing(short: Rule, long: Rule, clicked: Timing, shown: Timing) {
  require long.without_waits() == short.without_waits()
  require is_at_least(long.wait_for_displays, short.wait_for_displays)
  require is_at_least(long.wait_for_clicks, short.wait_for_clicks)

  claim short.judge(clicked, shown) == :no_display
    or long.judge(clicked, shown) == short.judge(clicked, shown)
}

// Waits that cover the delays leave the outcome to the records' times, as having none does.
pub proof fn covering_waits_cost_nothing(rule: Rule, clicked: Timing, shown: Timing) {
  require is_at_least(rule.wait_for_displays, shown.delay)
  require is_at_least(rule.wait_for_clicks, clicked.delay)

  claim rule.judge(clicked, shown) == rule.judge_by_time(clicked.time, shown.time)
}

pub spec fn have_unique_ids(displays: [Display]) -> Bool {
  every later in 0..displays.size {
    every at in 0..later { displays[at].id != displays[later].id }
  }
}

// Returns each display's timing, by its id.
pub fn display_timings(displays: [Display]) -> Map<Text, Timing> {
  claim every id, shown in result { displays.has(Display.of(id, shown)) }
  claim if have_unique_ids(displays) {
    every display in displays { result.get(display.id) == display.timing() }
  }

  Map.of(displays, display => (display.id, display.timing()))
}

// Joins the two streams in one place, with all of their records at hand.
pub fn join_on_one_worker(rule: Rule, displays: [Display], clicks: [Click]) -> List<Verdict> {
  claim result.size == clicks.size
  claim every at, click in clicks {
    result[at].click == click
      and result[at].outcome
        == rule.judge(click.timing(), display_timings(displays).get(click.display_id))
  }

  shown = display_timings(displays)
  clicks.map(click => Verdict {
    click,
    outcome: rule.judge(click.timing(), shown.get(click.display_id)),
  })
}
