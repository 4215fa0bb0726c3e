// The records of the two streams, and the rule that decides what becomes of a click.

// A time or a length of time, in whatever unit the operator uses. The limit leaves room to add
// several of them in an Int.
pub const max_ticks = 1_000_000_000_000_000_000
pub type Ticks = Int where 0 <= it <= max_ticks

// A record reaches the exchange `delay` ticks after it happened. Records are ordered by their time,
// and then by their id.
pub data Display { time: Ticks, id: Text, delay: Ticks = 0 }
pub data Click { time: Ticks, id: Text, display_id: Text, delay: Ticks = 0 }
pub Display is Ordered
pub Click is Ordered

// All that the rule needs to know of a record.
pub data Timing { time: Ticks, delay: Ticks = 0 }

pub fn Timing.arrival(self) -> Int { @time + @delay }
pub fn Display.timing(self) -> Timing { Timing { time: @time, delay: @delay } }
pub fn Click.timing(self) -> Timing { Timing { time: @time, delay: @delay } }

pub fn Display.of(id: Text, shown: Timing) -> Display {
  Display { time: shown.time, id, delay: shown.delay }
}

// A click matches for `length` ticks after its display. For `keep` ticks more, or for ever if
// that's none, the display is remembered so that a click on it can be called late.
pub data Window { length: Ticks, keep: Ticks? = none }

pub table Outcome | word: Str {
  matched         | "matched"
  late            | "late"
  no_display      | "no-display"
}

pub data Verdict { click: Click, outcome: Outcome }

// Returns true if a display that was shown at `shown` means nothing to a click at `time` or later.
pub fn Window.has_forgotten(self, shown: Ticks, time: Int) -> Bool {
  @keep is some(keep) and time > shown + @length + keep
}

// Decides a click's outcome. `shown` is for the display that it names, if there is one.
pub fn Window.judge(self, clicked: Timing, shown: Timing?) -> Outcome {
  @judge_by_time(clicked.time, shown?.time)
}

fn Window.judge_by_time(self, clicked: Ticks, shown: Ticks?) -> Outcome {
  claim (result == :matched) == (shown is some(time) and time <= clicked <= time + @length)
  claim (result == :late)
    == (shown is some(time)
      and clicked > time + @length
      and (if @keep is some(keep) { clicked <= time + @length + keep }))

  time = shown else return :no_display
  if clicked < time or @has_forgotten(time, clicked) { return :no_display }
  if clicked - time <= @length { :matched } else { :late }
}

// Forgetting a display does no harm: no click from then on can tell that it's gone.
pub proof fn forgetting_is_harmless(window: Window, shown: Ticks, marker: Int, clicked: Ticks) {
  require window.has_forgotten(shown, marker), clicked >= marker

  claim window.judge_by_time(clicked, shown) == window.judge_by_time(clicked, none)
}

// Nor does giving up on one: a display that's shown after a click can't change its outcome.
pub proof fn later_display_is_irrelevant(window: Window, shown: Ticks, clicked: Ticks) {
  require shown > clicked

  claim window.judge_by_time(clicked, shown) == window.judge_by_time(clicked, none)
}

pub spec fn have_unique_ids(displays: [Display]) -> Bool {
  every later in 0..displays.size {
    every at in 0..later { displays[at].id != displays[later].id }
  }
}

// Returns each display's timing, by its id.
pub fn display_times(displays: [Display]) -> Map<Text, Timing> {
  claim every id, shown in result { displays.has(Display.of(id, shown)) }
  claim if have_unique_ids(displays) {
    every display in displays { result.get(display.id) == display.timing() }
  }

  Map.of(displays, display => (display.id, display.timing()))
}

// Joins the two streams in one place, with all of their records at hand.
pub fn join_on_one_worker(window: Window, displays: [Display], clicks: [Click]) -> List<Verdict> {
  claim result.size == clicks.size
  claim every at, click in clicks {
    result[at].click == click
      and result[at].outcome
        == window.judge(click.timing(), display_times(displays).get(click.display_id))
  }

  shown = display_times(displays)
  clicks.map(click => Verdict {
    click,
    outcome: window.judge(click.timing(), shown.get(click.display_id)),
  })
}
