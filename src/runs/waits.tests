// With a wait, clicks are given up on and displays are forgotten at their deadlines.
import ../feed
import ../matching { Click, Display, Verdict }
import ../scenario { Scenario }
import ../simulation { Probe }
import ./census { Census }
import ./generators { calm, some_conditions, waiting_scenario }
import ./history { Delivery, deliveries_of }
import ./plain_join { deadline_of_click, deadline_of_display }

test "no click is given up on before its deadline, or long after it in a calm run" (seed: u32) {
  var plan = waiting_scenario(seed)
  plan.rule.wait_for_displays = plan.rule.wait_for_displays else 1000
  is_calm = each(false, true)
  if is_calm { plan = Scenario { ..plan, changes: [], outages: [] } }
  for delivery in deliveries_of(plan, if is_calm { calm } else { some_conditions(seed) }) {
    Delivery { tick, to, message, .. } = delivery
    if to != :collector { continue }

    :verdict(Verdict { click, outcome }) = message else panic("that's all that it's sent")
    if outcome == :matched {
      display =
        plan.displays.first_where(each => each.id == click.display_id) else panic("it matched")
      expect not is_calm or tick <= max(click.time + click.delay, display.time + display.delay) + 30
    } else {
      deadline = deadline_of_click(plan, click) else panic("there's a wait")
      expect deadline < tick and (not is_calm or tick <= deadline + 30)
    }
  }
}

test "with keep and both waits, a display is forgotten on time, however slow other records are" (
  seed: u32,
) {
  var plan = Scenario { ..waiting_scenario(seed), changes: [], outages: [] }
  plan.rule.keep = plan.rule.keep else 0
  plan.rule.wait_for_displays = plan.rule.wait_for_displays else 1000
  plan.rule.wait_for_clicks = plan.rule.wait_for_clicks else 1000
  plan.displays.push(Display { time: 0, id: "slow", delay: 9000 })
  plan.clicks.push(Click { time: 0, id: "slow", display_id: "d0", delay: 9000 })

  var probe = Probe(plan, calm), before = Census.of(probe)
  while probe.step() {
    for display, place in before.displays {
      if place is not :held_by(_) { continue }
      deadline = deadline_of_display(plan, display) else panic("there's a wait")
      in_time = plan.clicks.filter(
        click => click.display_id == display.id and click.time + click.delay <= deadline
      )
      last = in_time.filter_map(click => deadline_of_click(plan, click)).max() else deadline
      expect probe.now() <= max(deadline, last) + 30
    }

    before = Census.of(probe)
  }
}

test "a stream with a wait never gets ahead of the clock" (seed: u32) {
  plan = waiting_scenario(seed)
  for delivery in deliveries_of(plan, some_conditions(seed)) {
    Delivery { tick, message, .. } = delivery
    if message is :progress(_, stream, marker) | :event(_, :handed_over(stream, marker)) {
      expect marker <= tick or not feed.has_wait_for(plan.rule, stream)
    }
  }
}
