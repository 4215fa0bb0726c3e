// What the waits cost. This is hindsight, so it uses the whole scenario, as no node could.
import ./matching { Click, Rule, Ticks, Timing, display_timings }
import ./scenario { Scenario }
import ./tenure { Stream }

// A match that was lost because this stream wasn't waited for, and the wait that would have saved
// it.
pub data Miss { click: Click, stream: Stream, wait: Ticks }

spec fn with_wait(rule: Rule, stream: Stream, wait: Ticks) -> Rule {
  match stream {
    :displays => Rule { ..rule, wait_for_displays: wait }
    :clicks => Rule { ..rule, wait_for_clicks: wait }
  }
}

fn miss_of(rule: Rule, click: Click, shown: Timing?) -> Miss? {
  claim (result is not none)
    == (Rule { ..rule, wait_for_displays: none, wait_for_clicks: none }.judge(click.timing(), shown)
        == :matched
      and rule.judge(click.timing(), shown) != :matched)

  // Changing that one setting saves the match, and no shorter wait does.
  claim if result is some(miss) {
    miss.click == click and every wait: Ticks {
      (with_wait(rule, miss.stream, wait).judge(click.timing(), shown) == :matched)
        == (wait >= miss.wait)
    }
  }

  clicked = click.timing()
  display = try shown
  if rule.without_waits().judge(clicked, display) != :matched { return none }
  if rule.judge(clicked, display) == :matched { return none }

  // Only the record that arrived second can have missed a deadline.
  if display.arrival() > clicked.arrival() {
    return Miss { click, stream: :displays, wait: display.arrival() - clicked.time }
  }

  keep = rule.keep else panic("a display only has a deadline with keep")
  Miss { click, stream: :clicks, wait: clicked.arrival() - (display.time + rule.window + keep) }
}

// Returns the misses in order of their clicks' times, and then their ids.
pub fn misses_in(plan: Scenario) -> List<Miss> {
  claim is_permutation(result, plan.clicks.filter_map(click => {
    miss_of(plan.rule, click, display_timings(plan.displays).get(click.display_id))
  }))

  claim every at in 1..result.size {
    (a, b) = (result[at - 1].click, result[at].click)
    a.time < b.time or (a.time == b.time and a.id <= b.id)
  }

  shown = display_timings(plan.displays)
  var misses =
    plan.clicks.filter_map(click => miss_of(plan.rule, click, shown.get(click.display_id)))
  misses.sort_by(miss => (miss.click.time, miss.click.id[..]))
  misses
}

pub fn Miss.line(self) -> Text {
  "missed {@click.id} {@click.display_id} wait-for-{@stream.name} {@wait}\n"
}
