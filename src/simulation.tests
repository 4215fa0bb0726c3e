import random
import sim
import ./matching { Click, Display, Outcome, Rule, Ticks }
import ./messages { Message, TenureId }
import ./model/inputs { chain_for }
import ./placement { owner_of, partition_of }
import ./retirement { Holdup }
import ./runs/census { Census, expect_every_action_safe, expect_nothing_left_over }
import ./runs/generators {
  busy_scenario, calm, retiring_scenario, some_conditions, some_scenario, waiting_scenario,
}
import ./runs/plain_join {
  deadline_of_click, deadline_of_display, expect_one_right_verdict_each, expected_outcome,
  waits_for,
}
import ./scenario { Change, Fault }

// A run that a test takes one action at a time, so that it can look at the nodes in between.
pub type Probe { simulation: Simulation }

pub fn Probe.new(plan: Scenario, conditions: Conditions) -> Probe {
  Probe { simulation: Simulation(plan, conditions) }
}

pub fn Probe.step(edit self) -> Bool {
  @simulation.step((_, _) => {})
}

pub fn Probe.now(self) -> Int { @simulation.now }
pub fn Probe.verdicts(self) -> List<Verdict> { @simulation.verdicts() }
pub fn Probe.departures(self) -> [Departure] { @simulation.departures }

// These leave out the workers that have been retired.
pub fn Probe.addresses(self) -> List<Address> { @simulation.hosts.keys() }
pub fn Probe.node(self, address: Address) -> read Node { @simulation.hosts[address].node }
pub fn Probe.is_retired(self, address: Address) -> Bool { @simulation.is_retired(address) }

// Returns the part of a node's log that it hasn't acted on.
pub fn Probe.unread(self, address: Address) -> [Timed] {
  host = @simulation.hosts[address]
  host.log[host.node.state.entries_read..]
}

// Returns the worker that the next action is about, if that's the start of its booked tick.
pub fn Probe.retiring_next(self) -> Address? {
  if @simulation.agenda.peek()?.action is some(:retire(worker)) { worker } else { none }
}

test "each click gets the one verdict that a single worker would give" (seed: u32) {
  plan = some_scenario(seed, has_waits: each(false, true))
  var probe = Probe(plan, some_conditions(seed))
  while probe.step() {}
  expect_one_right_verdict_each(plan, probe.verdicts())
  expect_nothing_left_over(probe, plan)
}

// The proof's chain and the simulation are put together separately, from the same parts.
test "the proof's chains come to rest with those verdicts too, in any order of steps" (seed: u32) {
  plan = some_scenario(seed, has_waits: each(false, true))
  var rng = random.stream(seed, 2), verdicts = List<Verdict>()
  for partition in 0..plan.partitions {
    var chain = chain_for(plan, partition)
    while not chain.is_at_rest() {
      chain.deliver(
        Stream.all[rng.below(2)],
        if rng.chance(0.8) { :source } else { :previous_owner },
      )
      chain.start_next_term()
    }

    verdicts.extend(chain.verdicts)
  }

  expect_one_right_verdict_each(plan, verdicts)
}

// This looks only at the messages between the nodes, and not at their markers.
test "a worker gives up on a click only after it was sent every earlier display" (seed: u32) {
  var plan = some_scenario(seed, has_waits: each(false, true))
  plan.rule.keep = none  // Otherwise an earlier owner may rightly have forgotten a display.

  var seen = Set<(Address, Text)>()
  _ = run(plan, some_conditions(seed), (_, note) => {
    :received(from, to, receipt) = note else return
    for message in receipt.new_messages() {
      if message is :event(_, :display(display)) { seen.add((to, display.id)) }
      if message is :verdict(verdict) and verdict.outcome != :matched {
        partition = partition_of(verdict.click.display_id, plan.partitions)
        for display in plan.displays {
          is_relevant = partition_of(display.id, plan.partitions) == partition
            and waits_for(plan, verdict.click, display)
          if is_relevant { expect seen.has((from, display.id)) }
        }
      }
    }
  })
}

test "no click is given up on before its deadline, or long after it in a calm run" (seed: u32) {
  var plan = waiting_scenario(seed)
  plan.rule.wait_for_displays = plan.rule.wait_for_displays else 1000
  is_calm = each(false, true)
  if is_calm { plan = Scenario { ..plan, changes: [], outages: [] } }
  _ = run(plan, if is_calm { calm } else { some_conditions(seed) }, (tick, note) => {
    :received(_, :collector, receipt) = note else return
    for message in receipt.new_messages() {
      :verdict(Verdict { click, outcome }) = message else panic("that's all that it's sent")
      if outcome == :matched {
        display =
          plan.displays.first_where(each => each.id == click.display_id) else panic("it matched")
        expect not is_calm
          or tick <= max(click.time + click.delay, display.time + display.delay) + 30
      } else {
        deadline = deadline_of_click(plan, click) else panic("there's a wait")
        expect deadline < tick and (not is_calm or tick <= deadline + 30)
      }
    }
  })
}

test "with keep and both waits, a display is forgotten on time, however slow other records are" (
  seed: u32,
) {
  var plan = Scenario { ..waiting_scenario(seed), changes: [], outages: [] }
  plan.rule.keep = plan.rule.keep else 0
  plan.rule.wait_for_displays = plan.rule.wait_for_displays else 1000
  plan.rule.wait_for_clicks = plan.rule.wait_for_clicks else 1000
  plan.displays.push(Display { time: 0, id: "slow", delay: 9000 })
  plan.clicks.push(Click { time: 0, id: "slow", display_id: "d0", delay: 9000 })

  var probe = Probe(plan, calm), before = Census.of(probe)
  while probe.step() {
    for display, place in before.displays {
      if place is not :held_by(_) { continue }
      deadline = deadline_of_display(plan, display) else panic("there's a wait")
      in_time = plan.clicks.filter(
        click => click.display_id == display.id and click.time + click.delay <= deadline
      )
      last = in_time.filter_map(click => deadline_of_click(plan, click)).max() else deadline
      expect probe.now() <= max(deadline, last) + 30
    }

    before = Census.of(probe)
  }
}

test "a stream with a wait never gets ahead of the clock" (seed: u32) {
  plan = waiting_scenario(seed)
  _ = run(plan, some_conditions(seed), (tick, note) => {
    :received(_, _, receipt) = note else return
    for message in receipt.new_messages() {
      if message is :progress(_, stream, marker) | :event(_, :handed_over(stream, marker)) {
        expect marker <= tick or not feed.has_wait_for(plan.rule, stream)
      }
    }
  })
}

// Returns the tick at which the collector hears of the one click.
fn verdict_tick(plan: Scenario) -> Int {
  var ticks = List<Int>()
  _ = run(plan, calm, (tick, note) => {
    if note is :received(_, :collector, _) { ticks.push(tick) }
  })

  expect ticks.size == 1
  ticks[0]
}

test "an unmatched click waits for a slow display or handover, and not for the stream's end" {
  click = Click { time: 100, id: "c", display_id: "absent" }
  last = Display { time: 9000, id: "last" }
  plan = Scenario { rule: Rule { window: 30 }, workers: ["ann"], displays: [last], clicks: [click] }

  expect 100 < verdict_tick(plan) < 120

  slow = Display { time: 100, id: "slow", delay: 400 }
  expect 500 < verdict_tick(Scenario { ..plan, displays: [slow, last] }) < 520

  changes: List<Change> = [Change { time: 50, workers: ["bo"] }]
  cut = Outage { time: 0, fault: :cut(:worker("ann"), :worker("bo")), duration: 700 }
  expect 700 < verdict_tick(Scenario { ..plan, changes, outages: [cut] }) < 720
}

test "crashes or cuts that overlap last until the later end" {
  fault = each(
    Fault.crash(:worker("ann")),
    :cut(:worker("ann"), :collector),
    :cut(:collector, :worker("ann")),
  )
  (first, second) = each((500, 50), (100, 450))
  plan = Scenario {
    rule: Rule { window: 30 },
    workers: ["ann"],
    outages: [
      Outage { time: 0, fault, duration: first },
      Outage { time: 50, fault, duration: second },
    ],
    clicks: [Click { time: 200, id: "c", display_id: "absent" }],
  }

  expect 500 < verdict_tick(plan) < 520
}

test "a short crash doesn't end a longer one" {
  crash = Outage { time: 0, fault: :crash(:worker("ann")), duration: 500 }
  plan = Scenario {
    rule: Rule { window: 30 },
    workers: ["ann"],
    outages: [crash, Outage { ..crash, time: 50, duration: 50 }],
  }

  var restarts = List<Int>()
  _ = run(plan, Conditions {}, (tick, note) => {
    if note is :restarted(_) { restarts.push(tick) }
  })

  expect restarts == [500]
}

// The verdicts would be right even if a crash destroyed nothing.
test "a crash destroys a message that wasn't saved yet, and no other" {
  crash_tick = each(104..110)  // The click arrives at 103, and is saved at the end of 105.
  plan = Scenario {
    rule: Rule { window: 30 },
    workers: ["ann"],
    outages: [Outage { time: crash_tick, fault: :crash(:worker("ann")), duration: 0 }],
    clicks: [Click { time: 100, id: "c", display_id: "absent" }],
  }

  var arrivals = 0
  _ = run(plan, calm, (_, note) => {
    :received(_, _, receipt) = note else return
    arrivals += receipt.new_messages().count(message => message is :event(_, :click(_)))
  })

  expect arrivals == if crash_tick <= 105 { 2 } else { 1 }
}

test "any node can crash at any tick of a handover" {
  shown = [(10, "d1", 0), (12, "d2", 20)]
  clicked = [(14, "d2"), (22, "d1"), (24, "d3"), (31, "d1")]
  plan = Scenario {
    rule: Rule { window: 15, keep: 10 },
    workers: ["ann"],
    partitions: 1,
    changes: [
      Change { time: 15, workers: ["bo"], click_lag: 8 },
      Change { time: 20, workers: ["ann"], display_lag: 15 },
    ],
    outages: [
      Outage {
        time: each(0..60),
        fault: :crash(Address.of_name(each("ann", "bo", "displays", "clicks", "collector"))),
        duration: each(0, 9),
      },
    ],
    displays: shown.map(((time, id, delay)) => Display { time, id, delay }),
    clicks: clicked.map(((time, display_id)) => { Click { time, id: "c{time}", display_id } }),
  }

  expect_one_right_verdict_each(plan, run(plan, Conditions { latency: 2 }, (_, _) => {}).verdicts)
}

// The generated tests would pass without showing much if their scenarios were all quiet.
test "the generated scenarios reach the hard cases" {
  var counts = Map<Text, Int>()
  for seed in 0..50 {
    _ = run(busy_scenario(seed), some_conditions(seed), (_, note) => match note {
      :received(from, _, receipt) => for message in receipt.new_messages() {
        match message {
          :event(_, :display(_)) if from is :worker(_) => counts.increment("display handed over")
          :event(_, :click(_)) if from is :worker(_) => counts.increment("click handed over")
          :verdict(verdict) => counts.increment(verdict.outcome.word)
          else => {}
        }
      }
      :crashed(_, unsaved) => if unsaved > 0 { counts.increment("input lost in a crash") }
      :skipped(_, _, _) => counts.increment("repeat")
      :lost(_, _) => counts.increment("loss")
      :restarted(_) | :cut(_, _, _) | :retired(_) => {}
    })
  }

  expect counts.size == 8 and counts.all((_, count) => count >= 20)
}

test "each of the generated waits costs matches and late clicks" {
  var counts = Map<(Outcome, Bool), Int>()
  for seed in 0..300 {
    plan = waiting_scenario(seed)
    for click in plan.clicks {
      outcome = expected_outcome(busy_scenario(seed), click)
      if expected_outcome(plan, click) == outcome { continue }
      is_display_slow = plan.displays.any(
        display => display.id == click.display_id and not waits_for(plan, click, display)
      )
      counts.increment((outcome, is_display_slow))
    }
  }

  expect counts.size == 4 and counts.all((_, count) => count >= 10)
}

type History = List<(Int, Note)>

fn history_of(plan: Scenario, conditions: Conditions) -> History {
  var history = History()
  _ = run(plan, conditions, (tick, note) => history.push((tick, note)))
  history
}

// Returns the tick at which each worker is retired, and checks the report on the way.
fn retirement_ticks(plan: Scenario, conditions: Conditions) -> Map<Text, Int> {
  var ticks = Map<Text, Int>()
  results = run(plan, conditions, (tick, note) => {
    if note is :retired(worker) { expect ticks.put(worker.name(), tick) is none }
  })

  expect_one_right_verdict_each(plan, results.verdicts)
  ticks
}

test "each worker is retired once, never early, and without costing a verdict" (seed: u32) {
  plan = retiring_scenario(seed)
  ticks = retirement_ticks(plan, some_conditions(seed))
  expect ticks.size == plan.retirements.size
  for name, time in plan.retirements { expect ticks[name] >= time }
}

test "a retired worker never sends, receives, crashes or restarts" (seed: u32) {
  conditions = some_conditions(seed)
  var retired_at = Map<Address, Int>()
  for (tick, note) in history_of(retiring_scenario(seed), conditions) {
    (sender, others): (Address?, List<Address>) = match note {
      :received(from, to, _) | :skipped(from, to, _) => (from, [to])
      :lost(from, _) => (from, [])
      :crashed(node, _) | :restarted(node) | :retired(node) => (none, [node])
      :cut(one, other, _) => (none, [one, other])
    }

    expect not others.any(node => retired_at.has(node))

    // Only a packet that had already left can still turn up, and it has nothing new.
    if sender is some(from) and retired_at.get(from) is some(since) {
      expect tick <= since + 10 * conditions.latency and note is not :received(_, _, _)
    }

    if note is :retired(worker) { retired_at[worker] = tick }
  }
}

test "until the first worker is retired, the run is as it would be without them" (seed: u32) {
  plan = retiring_scenario(seed)
  history = history_of(plan, some_conditions(seed))
  plain = history_of(Scenario { ..plan, retirements: Map() }, some_conditions(seed))
  first = history.find_where(((_, note)) => note is :retired(_)) else return
  expect history[..first] == plain[..first]
  expect plain[first..].all(((tick, _)) => tick >= history[first].0)
}

fn count_sent(from: Node, to: Address) -> Int {
  link = from.state.links.get(to) else return 0
  link.acknowledged + link.unacknowledged.size
}

fn count_received(to: Node, from: Address) -> Int { to.state.links.get(from)?.received else 0 }

// Whether this source has a partition with the worker, or will have.
fn has_partition_for(probe: Probe, address: Address, name: Text) -> Bool {
  :source(source) = probe.node(address).state.role else return false
  source.routes.any(route => route.owner == name) or probe.unread(address).any(timed => {
    timed.entry is :change(workers)
      and source.routes.any(route => owner_of(route.tenure.partition, workers) == name)
  })
}

// Returns the nodes that would lack one of this worker's messages if they crashed now, or none if
// it still has work to do. It looks at the nodes themselves, and shares no code with a Retirement.
fn holdouts(probe: Probe, name: Text, node: Node) -> List<Address>? {
  :worker(worker) = node.state.role else panic("that's its role")
  is_busy = not worker.tenures.is_empty() or probe.addresses().any(peer => {
    has_partition_for(probe, peer, name)
      or count_sent(probe.node(peer), :worker(name)) > count_received(node, peer)
  })

  if is_busy { return none }

  probe.addresses().filter(peer => {
    var restarted = copy probe.node(peer)
    restarted.crash()
    count_received(restarted, :worker(name)) < count_sent(node, peer)
  })
}

test "a worker is retired on time if it has finished, and otherwise just when it has" (seed: u32) {
  set_time_limit(120s)
  var plan = retiring_scenario(seed)
  if each(false, true) { plan.clicks.clear() }

  var probe = Probe(plan, some_conditions(seed))
  var running = Map<Text, Node>(), finished_at = Map<Text, Int>()
  for name, _ in plan.retirements { running[name] = probe.node(:worker(name)) }
  while probe.step() {
    for name in running.keys() {
      if not probe.is_retired(:worker(name)) { running[name] = probe.node(:worker(name)) }
      has_finished = holdouts(probe, name, running[name])?.is_empty() == true
      if has_finished and not finished_at.has(name) { finished_at[name] = probe.now() }
      if probe.is_retired(:worker(name)) {
        expect has_finished
        expect probe.now() == max(plan.retirements[name], finished_at[name])
        running.swap_remove(name)
      }
    }
  }

  expect running.is_empty()
}

test "a retirement is blamed on the collector just if nothing else was left when it was due" (
  seed: u32,
) {
  var plan = retiring_scenario(seed)
  if each(false, true) {
    plan.outages.push(Outage { time: 0, fault: :crash(:collector), duration: 1000 })
  }

  var probe = Probe(plan, some_conditions(seed)), expected = Map<Address, Holdup?>()
  loop {
    if probe.retiring_next() is some(worker) {
      expected[worker] = match holdouts(probe, worker.name(), probe.node(worker)) {
        some([]) => none
        some([:collector]) => :collector
        else => :handover
      }
    }

    if not probe.step() { break }
  }

  expect probe.departures().size == plan.retirements.size
  for departure in probe.departures() {
    expect departure.holdup == expected[:worker(departure.worker)]
  }
}

test "a worker that's retired takes no record with it, and leaves nothing stuck" (seed: u32) {
  set_time_limit(120s)
  plan = retiring_scenario(seed)
  var probe = Probe(plan, some_conditions(seed))
  expect_every_action_safe(edit probe, plan)
  expect_nothing_left_over(probe, plan)
  expect plan.retirements.all((name, _) => probe.is_retired(:worker(name)))
}

test "the generated scenarios have retirements that are on time, and ones that are put off" {
  var counts = Map<Bool, Int>()
  for seed in 0..100 {
    plan = retiring_scenario(seed)
    for name, tick in retirement_ticks(plan, some_conditions(seed)) {
      counts.increment(tick == plan.retirements[name])
    }
  }

  expect counts.size == 2 and counts.all((_, count) => count >= 20)
}

// In a calm run, ann sends the display at 25. It reaches bo at 26, who saves it at 28.
fn handover_retiring_at(time: Int) -> Scenario {
  Scenario {
    rule: Rule { window: 30 },
    workers: ["ann"],
    partitions: 1,
    changes: [Change { time: 20, workers: ["bo"] }],
    retirements: Map.of_pairs([("ann", time)]),
    displays: [Display { time: 10, id: "d" }],
    clicks: [Click { time: 35, id: "c", display_id: "d" }],
  }
}

test "a retirement is put off until the handover is saved, whenever the click comes" {
  time = each(20..35)
  plan = handover_retiring_at(time)
  expect retirement_ticks(plan, calm)["ann"] == max(time, 28)

  // With this one the clicks switch first, and the display waits for the answer to their handover.
  early = Click { time: 12, id: "c", display_id: "d" }
  expect retirement_ticks(Scenario { ..plan, clicks: [early] }, calm)["ann"] == max(time, 32)
}

test "a retirement waits for whatever holds up the handover" {
  (time, fault) = each(
    (22, Fault.crash(:worker("ann"))),
    (27, :crash(:worker("bo"))),
    (19, :crash(:source(:displays))),
    (22, :cut(:worker("ann"), :worker("bo"))),
    (22, :cut(:worker("ann"), :source(:displays))),
  )
  duration = each(500, 1_000_000_000_000_000_000)
  plan = Scenario { ..handover_retiring_at(100), outages: [Outage { time, fault, duration }] }
  expect 0 < retirement_ticks(plan, calm)["ann"] - (time + duration) < 20
}

test "a retirement waits for a verdict that the collector hasn't saved" {
  plan = Scenario {
    ..handover_retiring_at(100),
    clicks: [Click { time: 12, id: "c", display_id: "d" }],
    outages: [Outage { time: 19, fault: :crash(:collector), duration: 481 }],
  }

  expect 500 < retirement_ticks(plan, calm)["ann"] < 520
}

test "a retirement waits for a tenure that hasn't begun, and holds up no worker that has finished" {
  plan = Scenario {
    ..handover_retiring_at(100),
    changes: [
      Change { time: 20, workers: ["bo"] },
      Change { time: 40, workers: ["cy"], display_lag: 460, click_lag: 460 },
      Change { time: 50, workers: ["di"] },
    ],
    retirements: Map.of_pairs([("ann", 100), ("cy", 100)]),
    outages: [Outage { time: 27, fault: :crash(:worker("ann")), duration: 900 }],
    clicks: [Click { time: 35, id: "c", display_id: "d", delay: 900 }],
  }

  ticks = retirement_ticks(plan, calm)
  expect ticks["ann"] == 100 and 500 < ticks["cy"] < 520
}

test "a worker can be retired at any tick of a handover, while any node crashes" {
  crash = Outage {
    time: each(20..32),
    fault: :crash(Address.of_name(each("ann", "bo", "displays", "clicks", "collector"))),
    duration: 9,
  }

  plan = Scenario { ..handover_retiring_at(each(20..32)), outages: [crash] }
  expect retirement_ticks(plan, Conditions { latency: 2 }).size == 1
}

// A display every 10 ticks, and a click on each 3 ticks later.
fn steady_scenario(pairs: Size, keep: Ticks?) -> Scenario {
  Scenario {
    rule: Rule { window: 30, keep },
    workers: ["ann"],
    partitions: 1,
    displays: List.filled_by(pairs, at => Display { time: 10 * at, id: "d{at}" }),
    clicks: List.filled_by(pairs, at => Click {
      time: 10 * at + 3,
      id: "c{at}",
      display_id: "d{at}",
    }),
  }
}

// Unlike the time that a run takes, this is the same on every machine.
fn bytes_to_run(plan: Scenario, conditions: Conditions) -> Int {
  sim.bytes_allocated(() => {
    expect run(plan, conditions, (_, _) => {}).verdicts.size == plan.clicks.size
  })
}

test "a backlog that has cleared doesn't make the rest of the run dearer" {
  set_time_limit(120s)
  plan = steady_scenario(10_000, keep: 30)
  outage = Outage { time: 0, fault: :crash(:source(:clicks)), duration: 40_000 }
  slow = Click { time: 0, id: "slow", display_id: "d0", delay: 40_000 }
  burst = List.filled_by(5000, at => Display { time: 0, id: "unclicked{at}" })

  limit = bytes_to_run(plan, calm) * 3 / 2
  held_up = each(
    Scenario { ..plan, outages: [outage] },
    Scenario { ..plan, clicks: plan.clicks + [slow] },
    Scenario { ..plan, displays: plan.displays + burst },
  )
  expect bytes_to_run(held_up, calm) < limit
}

// The same scenario, with an outage at the start of each period until the last click.
fn with_flapping(plan: Scenario, fault: Fault, period: Ticks, duration: Ticks) -> Scenario {
  var flapping = plan
  for time in 0..10 * plan.clicks.size by period {
    flapping.outages.push(Outage { time, fault, duration })
  }

  flapping
}

test "a link or a worker that keeps coming back costs about as much as a dead one" {
  set_time_limit(120s)
  (fault, period, duration) = each(
    (Fault.cut(:source(:displays), :worker("ann")), 100, 98),
    (:crash(:worker("ann")), 1000, 995),
  )
  plan = steady_scenario(10_000, keep: none)
  conditions = Conditions { loss: 10, repeat: 10 }
  dead = bytes_to_run(with_flapping(plan, fault, period, period), conditions)
  expect bytes_to_run(with_flapping(plan, fault, period, duration), conditions) < 2 * dead
}

type FewSeeds = Int where 0 <= it < 48

// The gap may be too short for a packet, for a save or for the answer, or long enough for all
// three. Another node may be cut off throughout, so that the one which flaps has a backlog too.
test "no fault that keeps recurring costs much more than an unbroken one, or than none" (
  seed: FewSeeds,
) {
  set_time_limit(120s)
  var rng = random.new(seed)
  var plan = steady_scenario(1500, keep: if rng.chance(0.3) { 30 } else { none })
  nodes = rng.sample(["displays", "clicks", "collector"], 2).map(name => Address.of_name(name))
  fault = each(Fault.cut(nodes[0], :worker("ann")), :crash(nodes[0]), :crash(:worker("ann")))
  if rng.chance(0.3) {
    plan.outages.push(Outage {
      time: 0,
      fault: :cut(rng.sample(nodes, 1)[0], :worker("ann")),
      duration: 15_000,
    })
  }

  conditions = Conditions {
    seed,
    latency: rng.between(1, 5),
    loss: rng.below(20),
    repeat: rng.below(50),
  }

  period = rng.between(20, 40)
  duration = period - rng.between(1, 15)
  dead = bytes_to_run(with_flapping(plan, fault, period, period), conditions)
  limit = 2 * max(dead, bytes_to_run(plan, conditions))
  expect bytes_to_run(with_flapping(plan, fault, period, duration), conditions) < limit
}
