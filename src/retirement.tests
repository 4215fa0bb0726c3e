// The rules of retirement, in whole runs. src/main.tests has the warnings and the trace.
import ./matching { Click, Display, Rule }
import ./network { Conditions }
import ./node { Node }
import ./placement { owner_of }
import ./runs/census { expect_every_action_safe, expect_nothing_left_over }
import ./runs/generators { calm, retiring_scenario, some_conditions }
import ./runs/history { history_of }
import ./runs/plain_join { expect_one_right_verdict_each }
import ./scenario { Change, Fault, Outage }
import ./simulation { Probe, run }

// Returns the tick at which each worker is retired, and checks the report on the way.
fn retirement_ticks(plan: Scenario, conditions: Conditions) -> Map<Text, Int> {
  var ticks = Map<Text, Int>()
  results = run(plan, conditions, (tick, note) => {
    if note is :retired(worker) { expect ticks.put(worker.name(), tick) is none }
  })

  expect_one_right_verdict_each(plan, results.verdicts)
  ticks
}

// In a calm run, ann sends the display at 25. It reaches bo at 26, who saves it at 28.
fn handover_retiring_at(time: Int) -> Scenario {
  Scenario {
    rule: Rule { window: 30 },
    workers: ["ann"],
    partitions: 1,
    changes: [Change { time: 20, workers: ["bo"] }],
    retirements: Map.of_pairs([("ann", time)]),
    displays: [Display { time: 10, id: "d" }],
    clicks: [Click { time: 35, id: "c", display_id: "d" }],
  }
}

fn count_sent(from: Node, to: Address) -> Int {
  link = from.state.links.get(to) else return 0
  link.acknowledged + link.unacknowledged.size
}

fn count_received(to: Node, from: Address) -> Int { to.state.links.get(from)?.received else 0 }

// Whether this source has a partition with the worker, or will have.
fn has_partition_for(probe: Probe, address: Address, name: Text) -> Bool {
  :source(source) = probe.node(address).state.role else return false
  source.routes.any(route => route.owner == name) or probe.unread(address).any(timed => {
    timed.entry is :change(workers)
      and source.routes.any(route => owner_of(route.tenure.partition, workers) == name)
  })
}

// Returns the nodes that would lack one of this worker's messages if they crashed now, or none if
// it still has work to do. It looks at the nodes themselves, and shares no code with a Retirement.
fn holdouts(probe: Probe, name: Text, node: Node) -> List<Address>? {
  :worker(worker) = node.state.role else panic("that's its role")
  is_busy = not worker.tenures.is_empty() or probe.addresses().any(peer => {
    has_partition_for(probe, peer, name)
      or count_sent(probe.node(peer), :worker(name)) > count_received(node, peer)
  })

  if is_busy { return none }

  probe.addresses().filter(peer => {
    var restarted = copy probe.node(peer)
    restarted.crash()
    count_received(restarted, :worker(name)) < count_sent(node, peer)
  })
}

test "each worker is retired once, never early, and without costing a verdict" (seed: u32) {
  plan = retiring_scenario(seed)
  ticks = retirement_ticks(plan, some_conditions(seed))
  expect ticks.size == plan.retirements.size
  for name, time in plan.retirements { expect ticks[name] >= time }
}

test "a retired worker never sends, receives, crashes or restarts" (seed: u32) {
  conditions = some_conditions(seed)
  var retired_at = Map<Address, Int>()
  for (tick, note) in history_of(retiring_scenario(seed), conditions) {
    (sender, others): (Address?, List<Address>) = match note {
      :received(from, to, _) | :skipped(from, to, _) => (from, [to])
      :lost(from, _) => (from, [])
      :crashed(node, _) | :restarted(node) | :retired(node) => (none, [node])
      :cut(one, other, _) => (none, [one, other])
    }

    expect not others.any(node => retired_at.has(node))

    // Only a packet that had already left can still turn up, and it has nothing new.
    if sender is some(from) and retired_at.get(from) is some(since) {
      expect tick <= since + 10 * conditions.latency and note is not :received(_, _, _)
    }

    if note is :retired(worker) { retired_at[worker] = tick }
  }
}

test "until the first worker is retired, the run is as it would be without them" (seed: u32) {
  plan = retiring_scenario(seed)
  history = history_of(plan, some_conditions(seed))
  plain = history_of(Scenario { ..plan, retirements: Map() }, some_conditions(seed))
  first = history.find_where(((_, note)) => note is :retired(_)) else return
  expect history[..first] == plain[..first]
  expect plain[first..].all(((tick, _)) => tick >= history[first].0)
}

test "a worker is retired on time if it has finished, and otherwise just when it has" (seed: u32) {
  set_time_limit(120s)
  var plan = retiring_scenario(seed)
  if each(false, true) { plan.clicks.clear() }

  var probe = Probe(plan, some_conditions(seed))
  var running = Map<Text, Node>(), finished_at = Map<Text, Int>()
  for name, _ in plan.retirements { running[name] = probe.node(:worker(name)) }
  while probe.step() {
    for name in running.keys() {
      if not probe.is_retired(:worker(name)) { running[name] = probe.node(:worker(name)) }
      has_finished = holdouts(probe, name, running[name])?.is_empty() == true
      if has_finished and not finished_at.has(name) { finished_at[name] = probe.now() }
      if probe.is_retired(:worker(name)) {
        expect has_finished
        expect probe.now() == max(plan.retirements[name], finished_at[name])
        running.swap_remove(name)
      }
    }
  }

  expect running.is_empty()
}

test "a retirement is blamed on the collector just if nothing else was left when it was due" (
  seed: u32,
) {
  var plan = retiring_scenario(seed)
  if each(false, true) {
    plan.outages.push(Outage { time: 0, fault: :crash(:collector), duration: 1000 })
  }

  var probe = Probe(plan, some_conditions(seed)), expected = Map<Address, Holdup?>()
  loop {
    if probe.retiring_next() is some(worker) {
      expected[worker] = match holdouts(probe, worker.name(), probe.node(worker)) {
        some([]) => none
        some([:collector]) => :collector
        else => :handover
      }
    }

    if not probe.step() { break }
  }

  expect probe.departures().size == plan.retirements.size
  for departure in probe.departures() {
    expect departure.holdup == expected[:worker(departure.worker)]
  }
}

test "a worker that's retired takes no record with it, and leaves nothing stuck" (seed: u32) {
  set_time_limit(120s)
  plan = retiring_scenario(seed)
  var probe = Probe(plan, some_conditions(seed))
  expect_every_action_safe(edit probe, plan)
  expect_nothing_left_over(probe, plan)
  expect plan.retirements.all((name, _) => probe.is_retired(:worker(name)))
}

test "the generated scenarios have retirements that are on time, and ones that are put off" {
  var counts = Map<Bool, Int>()
  for seed in 0..100 {
    plan = retiring_scenario(seed)
    for name, tick in retirement_ticks(plan, some_conditions(seed)) {
      counts.increment(tick == plan.retirements[name])
    }
  }

  expect counts.size == 2 and counts.all((_, count) => count >= 20)
}

test "a retirement is put off until the handover is saved, whenever the click comes" {
  time = each(20..35)
  plan = handover_retiring_at(time)
  expect retirement_ticks(plan, calm)["ann"] == max(time, 28)

  // With this one the clicks switch first, and the display waits for the answer to their handover.
  early = Click { time: 12, id: "c", display_id: "d" }
  expect retirement_ticks(Scenario { ..plan, clicks: [early] }, calm)["ann"] == max(time, 32)
}

test "a retirement waits for whatever holds up the handover" {
  (time, fault) = each(
    (22, Fault.crash(:worker("ann"))),
    (27, :crash(:worker("bo"))),
    (19, :crash(:source(:displays))),
    (22, :cut(:worker("ann"), :worker("bo"))),
    (22, :cut(:worker("ann"), :source(:displays))),
  )
  duration = each(500, 1_000_000_000_000_000_000)
  plan = Scenario { ..handover_retiring_at(100), outages: [Outage { time, fault, duration }] }
  expect 0 < retirement_ticks(plan, calm)["ann"] - (time + duration) < 20
}

test "a retirement waits for a verdict that the collector hasn't saved" {
  plan = Scenario {
    ..handover_retiring_at(100),
    clicks: [Click { time: 12, id: "c", display_id: "d" }],
    outages: [Outage { time: 19, fault: :crash(:collector), duration: 481 }],
  }

  expect 500 < retirement_ticks(plan, calm)["ann"] < 520
}

test "a retirement waits for a tenure that hasn't begun, and holds up no worker that has finished" {
  plan = Scenario {
    ..handover_retiring_at(100),
    changes: [
      Change { time: 20, workers: ["bo"] },
      Change { time: 40, workers: ["cy"], display_lag: 460, click_lag: 460 },
      Change { time: 50, workers: ["di"] },
    ],
    retirements: Map.of_pairs([("ann", 100), ("cy", 100)]),
    outages: [Outage { time: 27, fault: :crash(:worker("ann")), duration: 900 }],
    clicks: [Click { time: 35, id: "c", display_id: "d", delay: 900 }],
  }

  ticks = retirement_ticks(plan, calm)
  expect ticks["ann"] == 100 and 500 < ticks["cy"] < 520
}

test "a worker can be retired at any tick of a handover, while any node crashes" {
  crash = Outage {
    time: each(20..32),
    fault: :crash(Address.of_name(each("ann", "bo", "displays", "clicks", "collector"))),
    duration: 9,
  }

  plan = Scenario { ..handover_retiring_at(each(20..32)), outages: [crash] }
  expect retirement_ticks(plan, Conditions { latency: 2 }).size == 1
}
