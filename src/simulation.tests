import random
import ./matching { Click, Display, Outcome, Window }
import ./scenario { Change, Delayed, Fault }

const names = ["ann", "bo", "cy", "di"]

// Makes a scenario in which records, windows and changes are close enough to get in each other's
// way.
fn busy_scenario(seed: Int) -> Scenario {
  var rng = random.new(seed)
  span = rng.between(10, 300)
  var plan = Scenario {
    window: Window {
      length: rng.below(span / 2),
      keep: if rng.chance(0.7) { some_ticks(edit rng, span / 4) } else { none },
    },
    workers: some_workers(edit rng),
    partitions: rng.between(1, 5),
  }

  for _ in 0..rng.below(7) {
    plan.changes.push(Change {
      time: rng.below(span),
      workers: some_workers(edit rng),
      display_lag: some_ticks(edit rng, span),
      click_lag: some_ticks(edit rng, span),
    })
  }

  nodes = (plan.worker_names().keys() + ["displays", "clicks", "collector"]).map(
    name => Address.of_name(name)
  )
  for _ in 0..rng.below(20) {
    pair = rng.sample(nodes, 2)
    fault: Fault = if rng.chance(0.7) { :crash(pair[0]) } else { :cut(pair[0], pair[1]) }
    plan.outages.push(Outage {
      time: rng.below(2 * span),
      fault,
      duration: some_ticks(edit rng, span),
    })
  }

  ids = rng.between(1, 20)
  for number in 0..ids {
    if rng.chance(0.2) { continue }
    record = Display { time: rng.below(span), id: "d{number}" }
    plan.displays.push(Delayed { record, delay: some_ticks(edit rng, span) })
  }

  for number in 0..rng.below(40) {
    record = Click { time: rng.below(span), id: "c{number}", display_id: "d{rng.below(ids)}" }
    plan.clicks.push(Delayed { record, delay: some_ticks(edit rng, span) })
  }

  plan
}

fn some_ticks(edit rng: random.Rng, limit: Int) -> Int {
  if rng.chance(0.6) { 0 } else { rng.below(limit) }
}

fn some_workers(edit rng: random.Rng) -> List<Text> {
  count = rng.between(1, 3)
  rng.sample(names, count).map(name => "{name}")
}

fn some_conditions(seed: Int) -> Conditions {
  var rng = random.stream(seed, 1)
  Conditions { seed, latency: rng.between(1, 30), loss: rng.below(60), repeat: rng.below(101) }
}

// The model: a single worker that looks through every display. It shares no code with the program.
fn expected_outcome(plan: Scenario, click: Click) -> Outcome {
  for display in plan.displays {
    gap = click.time - display.record.time
    if display.record.id != click.display_id or gap < 0 { continue }
    if gap <= plan.window.length { return :matched }
    if gap - plan.window.length <= (plan.window.keep else gap) { return :late }
  }

  :no_display
}

fn expect_one_right_verdict_each(plan: Scenario, verdicts: [Verdict]) {
  expect verdicts.size == plan.clicks.size
  for click in plan.clicks {
    expect verdicts.filter(verdict => verdict.click.id == click.record.id)
      == [Verdict { click: click.record, outcome: expected_outcome(plan, click.record) }]
  }
}

// At the end, each partition has one tenure, and it holds only displays that are kept for ever.
fn Simulation.expect_nothing_left_over(self, plan: Scenario) {
  var partitions = List<Int>(), records = 0
  for _, host in @hosts {
    :worker(worker) = host.node.state.role else continue
    for id, _ in worker.tenures { partitions.push(id.partition) }
    records += worker.record_count()
  }

  expect partitions.sorted() == List.filled_by(plan.partitions, partition => partition)
  expect records == if plan.window.keep is none { plan.displays.size } else { 0 }
}

test "each click gets the one verdict that a single worker would give" (seed: u32) {
  plan = busy_scenario(seed)
  var simulation = Simulation(plan, some_conditions(seed))
  simulation.run_to_end((_, _) => {})
  expect_one_right_verdict_each(plan, simulation.verdicts())
  simulation.expect_nothing_left_over(plan)
}
