import random
import ./matching { Click, Display, Outcome, Window }
import ./model/inputs { chain_for }
import ./placement { partition_of }
import ./scenario { Change, Delayed, Fault }

const names = ["ann", "bo", "cy", "di"]

// Makes a scenario in which records, windows and changes are close enough to get in each other's
// way.
fn busy_scenario(seed: Int) -> Scenario {
  var rng = random.new(seed)
  span = rng.between(10, 300)
  var plan = Scenario {
    window: Window {
      length: rng.below(span / 2),
      keep: if rng.chance(0.7) { some_ticks(edit rng, span / 4) } else { none },
    },
    workers: some_workers(edit rng),
    partitions: rng.between(1, 5),
  }

  for _ in 0..rng.below(7) {
    plan.changes.push(Change {
      time: rng.below(span),
      workers: some_workers(edit rng),
      display_lag: some_ticks(edit rng, span),
      click_lag: some_ticks(edit rng, span),
    })
  }

  nodes = (plan.worker_names().keys() + ["displays", "clicks", "collector"]).map(
    name => Address.of_name(name)
  )
  for _ in 0..rng.below(20) {
    pair = rng.sample(nodes, 2)
    fault: Fault = if rng.chance(0.7) { :crash(pair[0]) } else { :cut(pair[0], pair[1]) }
    plan.outages.push(Outage {
      time: rng.below(2 * span),
      fault,
      duration: some_ticks(edit rng, span),
    })
  }

  ids = rng.between(1, 20)
  for number in 0..ids {
    if rng.chance(0.2) { continue }
    record = Display { time: rng.below(span), id: "d{number}" }
    plan.displays.push(Delayed { record, delay: some_ticks(edit rng, span) })
  }

  for number in 0..rng.below(40) {
    record = Click { time: rng.below(span), id: "c{number}", display_id: "d{rng.below(ids)}" }
    plan.clicks.push(Delayed { record, delay: some_ticks(edit rng, span) })
  }

  plan
}

fn some_ticks(edit rng: random.Rng, limit: Int) -> Int {
  if rng.chance(0.6) { 0 } else { rng.below(limit) }
}

fn some_workers(edit rng: random.Rng) -> List<Text> {
  count = rng.between(1, 3)
  rng.sample(names, count).map(name => "{name}")
}

fn some_conditions(seed: Int) -> Conditions {
  var rng = random.stream(seed, 1)
  Conditions { seed, latency: rng.between(1, 30), loss: rng.below(60), repeat: rng.below(101) }
}

// The model: a single worker that looks through every display. It shares no code with the program.
fn expected_outcome(plan: Scenario, click: Click) -> Outcome {
  for display in plan.displays {
    gap = click.time - display.record.time
    if display.record.id != click.display_id or gap < 0 { continue }
    if gap <= plan.window.length { return :matched }
    if gap - plan.window.length <= (plan.window.keep else gap) { return :late }
  }

  :no_display
}

fn expect_one_right_verdict_each(plan: Scenario, verdicts: [Verdict]) {
  expect verdicts.size == plan.clicks.size
  for click in plan.clicks {
    expect verdicts.filter(verdict => verdict.click.id == click.record.id)
      == [Verdict { click: click.record, outcome: expected_outcome(plan, click.record) }]
  }
}

// At the end, each partition has one tenure, and it holds only displays that are kept for ever.
fn Simulation.expect_nothing_left_over(self, plan: Scenario) {
  var partitions = List<Int>(), records = 0
  for _, host in @hosts {
    :worker(worker) = host.node.state.role else continue
    for id, _ in worker.tenures { partitions.push(id.partition) }
    records += worker.record_count()
  }

  expect partitions.sorted() == List.filled_by(plan.partitions, partition => partition)
  expect records == if plan.window.keep is none { plan.displays.size } else { 0 }
}

test "each click gets the one verdict that a single worker would give" (seed: u32) {
  plan = busy_scenario(seed)
  var simulation = Simulation(plan, some_conditions(seed))
  simulation.run_to_end((_, _) => {})
  expect_one_right_verdict_each(plan, simulation.verdicts())
  simulation.expect_nothing_left_over(plan)
}

// The proof's chain and the simulation are put together separately, from the same parts.
test "the proof's chains come to rest with those verdicts too, in any order of steps" (seed: u32) {
  plan = busy_scenario(seed)
  var rng = random.stream(seed, 2), verdicts = List<Verdict>()
  for partition in 0..plan.partitions {
    var chain = chain_for(plan, partition)
    while not chain.is_at_rest() {
      chain.deliver(
        Stream.all[rng.below(2)],
        if rng.chance(0.8) { :source } else { :previous_owner },
      )
      chain.start_next_term()
    }

    verdicts.extend(chain.verdicts)
  }

  expect_one_right_verdict_each(plan, verdicts)
}

// This looks only at the messages between the nodes, and not at their markers.
test "a worker gives up on a click only after it was sent every earlier display" (seed: u32) {
  var plan = busy_scenario(seed)
  plan.window.keep = none  // Otherwise an earlier owner may rightly have forgotten a display.

  var seen = Set<(Address, Text)>()
  _ = run(plan, some_conditions(seed), (_, note) => {
    :received(from, to, messages) = note else return
    for message in messages {
      if message is :event(_, :display(display)) { seen.add((to, display.id)) }
      if message is :verdict(verdict) and verdict.outcome != :matched {
        partition = partition_of(verdict.click.display_id, plan.partitions)
        for display in plan.displays {
          is_relevant = partition_of(display.record.id, plan.partitions) == partition
            and display.record.time <= verdict.click.time
          if is_relevant { expect seen.has((from, display.record.id)) }
        }
      }
    }
  })
}

// Returns the tick at which the collector hears of the one click.
fn verdict_tick(plan: Scenario) -> Int {
  var ticks = List<Int>()
  _ = run(plan, Conditions { latency: 1 }, (tick, note) => {
    if note is :received(_, :collector, _) { ticks.push(tick) }
  })

  expect ticks.size == 1
  ticks[0]
}

test "an unmatched click waits for a slow display or handover, and not for the stream's end" {
  click = Delayed { record: Click { time: 100, id: "c", display_id: "absent" }, delay: 0 }
  last = Delayed { record: Display { time: 9000, id: "last" }, delay: 0 }
  plan = Scenario {
    window: Window { length: 30 },
    workers: ["ann"],
    displays: [last],
    clicks: [click],
  }

  expect 100 < verdict_tick(plan) < 120

  slow = Delayed { record: Display { time: 100, id: "slow" }, delay: 400 }
  expect 500 < verdict_tick(Scenario { ..plan, displays: [slow, last] }) < 520

  changes: List<Change> = [Change { time: 50, workers: ["bo"] }]
  cut = Outage { time: 0, fault: :cut(:worker("ann"), :worker("bo")), duration: 700 }
  expect 700 < verdict_tick(Scenario { ..plan, changes, outages: [cut] }) < 720
}

test "any node can crash at any tick of a handover" {
  shown = [(10, "d1", 0), (12, "d2", 20)]
  clicked = [(14, "d2"), (22, "d1"), (24, "d3"), (31, "d1")]
  plan = Scenario {
    window: Window { length: 15, keep: 10 },
    workers: ["ann"],
    partitions: 1,
    changes: [
      Change { time: 15, workers: ["bo"], click_lag: 8 },
      Change { time: 20, workers: ["ann"], display_lag: 15 },
    ],
    outages: [
      Outage {
        time: each(0..60),
        fault: :crash(Address.of_name(each("ann", "bo", "displays", "clicks", "collector"))),
        duration: each(0, 9),
      },
    ],
    displays: shown.map(((time, id, delay)) => Delayed { record: Display { time, id }, delay }),
    clicks: clicked.map(((time, display_id)) => {
      Delayed { record: Click { time, id: "c{time}", display_id }, delay: 0 }
    }),
  }

  expect_one_right_verdict_each(plan, run(plan, Conditions { latency: 2 }, (_, _) => {}))
}

// The generated tests would pass without showing much if their scenarios were all quiet.
test "the generated scenarios reach the hard cases" {
  var counts = Map<Text, Int>()
  for seed in 0..50 {
    _ = run(busy_scenario(seed), some_conditions(seed), (_, note) => match note {
      :received(from, _, messages) => for message in messages {
        match message {
          :event(_, :display(_)) if from is :worker(_) => counts.increment("display handed over")
          :event(_, :click(_)) if from is :worker(_) => counts.increment("click handed over")
          :verdict(verdict) => counts.increment(verdict.outcome.word)
          else => {}
        }
      }
      :crashed(_, unsaved) => if unsaved > 0 { counts.increment("input lost in a crash") }
      :skipped(_, _, _) => counts.increment("repeat")
      :lost(_, _) => counts.increment("loss")
      :restarted(_) | :cut(_, _, _) => {}
    })
  }

  expect counts.size == 8 and counts.all((_, count) => count >= 20)
}
