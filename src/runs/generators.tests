// Scenarios and networks for the tests of whole runs, drawn from a seed.
import random
import ../matching { Click, Display, Outcome, Rule }
import ../messages { Address }
import ../network { Conditions }
import ../scenario { Change, Fault, Outage, Scenario }
import ../simulation { run }
import ./plain_join { expected_outcome, waits_for }

// Every packet arrives once, in the next tick.
pub const calm = Conditions { latency: 1 }

const names = ["ann", "bo", "cy", "di"]

// Makes a scenario in which records, windows and changes are close enough to get in each other's
// way.
pub fn busy_scenario(seed: Int) -> Scenario {
  var rng = random.new(seed)
  span = rng.between(10, 300)
  var plan = Scenario {
    rule: Rule {
      window: rng.below(span / 2),
      keep: if rng.chance(0.7) { some_ticks(edit rng, span / 4) } else { none },
    },
    workers: some_workers(edit rng),
    partitions: rng.between(1, 5),
  }

  for _ in 0..rng.below(7) {
    plan.changes.push(Change {
      time: rng.below(span),
      workers: some_workers(edit rng),
      display_lag: some_ticks(edit rng, span),
      click_lag: some_ticks(edit rng, span),
    })
  }

  nodes = (plan.worker_names().keys() + ["displays", "clicks", "collector"]).map(
    name => Address.of_name(name)
  )
  for _ in 0..rng.below(20) {
    pair = rng.sample(nodes, 2)
    fault: Fault = if rng.chance(0.7) { :crash(pair[0]) } else { :cut(pair[0], pair[1]) }
    plan.outages.push(Outage {
      time: rng.below(2 * span),
      fault,
      duration: some_ticks(edit rng, span),
    })
  }

  ids = rng.between(1, 20)
  for number in 0..ids {
    if rng.chance(0.2) { continue }
    plan.displays.push(Display {
      time: rng.below(span),
      id: "d{number}",
      delay: some_ticks(edit rng, span),
    })
  }

  for number in 0..rng.below(40) {
    plan.clicks.push(Click {
      time: rng.below(span),
      id: "c{number}",
      display_id: "d{rng.below(ids)}",
      delay: some_ticks(edit rng, span),
    })
  }

  plan
}

// The same scenario, with one wait or both.
pub fn waiting_scenario(seed: Int) -> Scenario {
  var plan = busy_scenario(seed), rng = random.stream(seed, 3)
  choice = rng.below(4)
  if choice != 0 { plan.rule.wait_for_displays = some_wait(edit rng) }
  if choice != 1 { plan.rule.wait_for_clicks = some_wait(edit rng) }
  plan
}

fn some_wait(edit rng: random.Rng) -> Int {
  rng.below(if rng.chance(0.7) { 10 } else { 200 })
}

pub fn some_scenario(seed: Int, has_waits: Bool) -> Scenario {
  if has_waits { waiting_scenario(seed) } else { busy_scenario(seed) }
}

// A scenario that also retires each worker that leaves, often before it can have handed over.
pub fn retiring_scenario(seed: Int) -> Scenario {
  var rng = random.stream(seed, 4)
  var plan = some_scenario(seed, has_waits: rng.chance(0.5))
  for name in plan.worker_names() {
    var left_at: Int? = none, was_listed = plan.workers.has(name)
    for change in plan.changes.sorted_by(change => change.time) {
      if was_listed { left_at = change.time }
      was_listed = change.workers.has(name)
    }

    if not was_listed and left_at is some(time) {
      plan.retirements[name] = time + rng.below(if rng.chance(0.5) { 30 } else { 1500 })
    }
  }

  plan
}

fn some_ticks(edit rng: random.Rng, limit: Int) -> Int {
  if rng.chance(0.6) { 0 } else { rng.below(limit) }
}

fn some_workers(edit rng: random.Rng) -> List<Text> {
  count = rng.between(1, 3)
  rng.sample(names, count).map(name => "{name}")
}

pub fn some_conditions(seed: Int) -> Conditions {
  var rng = random.stream(seed, 1)
  Conditions { seed, latency: rng.between(1, 30), loss: rng.below(60), repeat: rng.below(101) }
}

// The generated tests would pass without showing much if their scenarios were all quiet.
test "the generated scenarios reach the hard cases" {
  var counts = Map<Text, Int>()
  for seed in 0..50 {
    _ = run(busy_scenario(seed), some_conditions(seed), (_, note) => match note {
      :received(from, _, receipt) => for message in receipt.new_messages() {
        match message {
          :event(_, :display(_)) if from is :worker(_) => counts.increment("display handed over")
          :event(_, :click(_)) if from is :worker(_) => counts.increment("click handed over")
          :verdict(verdict) => counts.increment(verdict.outcome.word)
          else => {}
        }
      }
      :crashed(_, unsaved) => if unsaved > 0 { counts.increment("input lost in a crash") }
      :skipped(_, _, _) => counts.increment("repeat")
      :lost(_, _) => counts.increment("loss")
      :restarted(_) | :cut(_, _, _) | :retired(_) => {}
    })
  }

  expect counts.size == 8 and counts.all((_, count) => count >= 20)
}

test "each of the generated waits costs matches and late clicks" {
  var counts = Map<(Outcome, Bool), Int>()
  for seed in 0..300 {
    plan = waiting_scenario(seed)
    for click in plan.clicks {
      outcome = expected_outcome(busy_scenario(seed), click)
      if expected_outcome(plan, click) == outcome { continue }
      is_display_slow = plan.displays.any(
        display => display.id == click.display_id and not waits_for(plan, click, display)
      )
      counts.increment((outcome, is_display_slow))
    }
  }

  expect counts.size == 4 and counts.all((_, count) => count >= 10)
}
