// The model: a single worker that looks through every display. It shares no code with the program.
import ../matching { Click, Display, Outcome, Verdict }
import ../scenario { Scenario }

pub fn expected_outcome(plan: Scenario, click: Click) -> Outcome {
  for display in plan.displays {
    gap = click.time - display.time
    if display.id != click.display_id or gap < 0 { continue }
    if display.time + display.delay > (deadline_of_click(plan, click) else never_due) { continue }
    if click.time + click.delay > (deadline_of_display(plan, display) else never_due) { continue }
    if gap <= plan.rule.window { return :matched }
    if gap - plan.rule.window <= (plan.rule.keep else gap) { return :late }
  }

  :no_display
}

const never_due = Int.max_value()

pub fn deadline_of_click(plan: Scenario, click: Click) -> Int? {
  plan.rule.wait_for_displays.map(wait => click.time + max(wait, click.delay))
}

pub fn deadline_of_display(plan: Scenario, display: Display) -> Int? {
  (some(keep), some(wait)) = (plan.rule.keep, plan.rule.wait_for_clicks) else return none
  display.time + max(plan.rule.window + keep + wait, display.delay)
}

// Says that the click mustn't be given up on while this display is on its way.
pub fn waits_for(plan: Scenario, click: Click, display: Display) -> Bool {
  deadline = deadline_of_click(plan, click) else return display.time <= click.time
  display.time + display.delay <= deadline
}

pub fn expect_one_right_verdict_each(plan: Scenario, verdicts: [Verdict]) {
  expect verdicts.size == plan.clicks.size
  for click in plan.clicks {
    expect verdicts.filter(verdict => verdict.click.id == click.id)
      == [Verdict { click, outcome: expected_outcome(plan, click) }]
  }
}
