import random
import ./matching { Click, Display, Outcome, Rule }
import ./messages { Message, TenureId }
import ./model/inputs { chain_for }
import ./placement { partition_of }
import ./runs/census { Census, expect_nothing_left_over }
import ./runs/generators { busy_scenario, calm, some_conditions, some_scenario, waiting_scenario }
import ./runs/plain_join {
  deadline_of_click, deadline_of_display, expect_one_right_verdict_each, expected_outcome,
  waits_for,
}
import ./scenario { Change, Fault }

// A run that a test takes one action at a time, so that it can look at the nodes in between.
pub type Probe { simulation: Simulation }

pub fn Probe.new(plan: Scenario, conditions: Conditions) -> Probe {
  Probe { simulation: Simulation(plan, conditions) }
}

pub fn Probe.step(edit self) -> Bool {
  @simulation.step((_, _) => {})
}

pub fn Probe.now(self) -> Int { @simulation.now }
pub fn Probe.verdicts(self) -> List<Verdict> { @simulation.verdicts() }
pub fn Probe.departures(self) -> [Departure] { @simulation.departures }

// These leave out the workers that have been retired.
pub fn Probe.addresses(self) -> List<Address> { @simulation.hosts.keys() }
pub fn Probe.node(self, address: Address) -> read Node { @simulation.hosts[address].node }
pub fn Probe.is_retired(self, address: Address) -> Bool { @simulation.is_retired(address) }

// Returns the part of a node's log that it hasn't acted on.
pub fn Probe.unread(self, address: Address) -> [Timed] {
  host = @simulation.hosts[address]
  host.log[host.node.state.entries_read..]
}

// Returns the worker that the next action is about, if that's the start of its booked tick.
pub fn Probe.retiring_next(self) -> Address? {
  if @simulation.agenda.peek()?.action is some(:retire(worker)) { worker } else { none }
}

test "each click gets the one verdict that a single worker would give" (seed: u32) {
  plan = some_scenario(seed, has_waits: each(false, true))
  var probe = Probe(plan, some_conditions(seed))
  while probe.step() {}
  expect_one_right_verdict_each(plan, probe.verdicts())
  expect_nothing_left_over(probe, plan)
}

// The proof's chain and the simulation are put together separately, from the same parts.
test "the proof's chains come to rest with those verdicts too, in any order of steps" (seed: u32) {
  plan = some_scenario(seed, has_waits: each(false, true))
  var rng = random.stream(seed, 2), verdicts = List<Verdict>()
  for partition in 0..plan.partitions {
    var chain = chain_for(plan, partition)
    while not chain.is_at_rest() {
      chain.deliver(
        Stream.all[rng.below(2)],
        if rng.chance(0.8) { :source } else { :previous_owner },
      )
      chain.start_next_term()
    }

    verdicts.extend(chain.verdicts)
  }

  expect_one_right_verdict_each(plan, verdicts)
}

// This looks only at the messages between the nodes, and not at their markers.
test "a worker gives up on a click only after it was sent every earlier display" (seed: u32) {
  var plan = some_scenario(seed, has_waits: each(false, true))
  plan.rule.keep = none  // Otherwise an earlier owner may rightly have forgotten a display.

  var seen = Set<(Address, Text)>()
  _ = run(plan, some_conditions(seed), (_, note) => {
    :received(from, to, receipt) = note else return
    for message in receipt.new_messages() {
      if message is :event(_, :display(display)) { seen.add((to, display.id)) }
      if message is :verdict(verdict) and verdict.outcome != :matched {
        partition = partition_of(verdict.click.display_id, plan.partitions)
        for display in plan.displays {
          is_relevant = partition_of(display.id, plan.partitions) == partition
            and waits_for(plan, verdict.click, display)
          if is_relevant { expect seen.has((from, display.id)) }
        }
      }
    }
  })
}

test "no click is given up on before its deadline, or long after it in a calm run" (seed: u32) {
  var plan = waiting_scenario(seed)
  plan.rule.wait_for_displays = plan.rule.wait_for_displays else 1000
  is_calm = each(false, true)
  if is_calm { plan = Scenario { ..plan, changes: [], outages: [] } }
  _ = run(plan, if is_calm { calm } else { some_conditions(seed) }, (tick, note) => {
    :received(_, :collector, receipt) = note else return
    for message in receipt.new_messages() {
      :verdict(Verdict { click, outcome }) = message else panic("that's all that it's sent")
      if outcome == :matched {
        display =
          plan.displays.first_where(each => each.id == click.display_id) else panic("it matched")
        expect not is_calm
          or tick <= max(click.time + click.delay, display.time + display.delay) + 30
      } else {
        deadline = deadline_of_click(plan, click) else panic("there's a wait")
        expect deadline < tick and (not is_calm or tick <= deadline + 30)
      }
    }
  })
}

test "with keep and both waits, a display is forgotten on time, however slow other records are" (
  seed: u32,
) {
  var plan = Scenario { ..waiting_scenario(seed), changes: [], outages: [] }
  plan.rule.keep = plan.rule.keep else 0
  plan.rule.wait_for_displays = plan.rule.wait_for_displays else 1000
  plan.rule.wait_for_clicks = plan.rule.wait_for_clicks else 1000
  plan.displays.push(Display { time: 0, id: "slow", delay: 9000 })
  plan.clicks.push(Click { time: 0, id: "slow", display_id: "d0", delay: 9000 })

  var probe = Probe(plan, calm), before = Census.of(probe)
  while probe.step() {
    for display, place in before.displays {
      if place is not :held_by(_) { continue }
      deadline = deadline_of_display(plan, display) else panic("there's a wait")
      in_time = plan.clicks.filter(
        click => click.display_id == display.id and click.time + click.delay <= deadline
      )
      last = in_time.filter_map(click => deadline_of_click(plan, click)).max() else deadline
      expect probe.now() <= max(deadline, last) + 30
    }

    before = Census.of(probe)
  }
}

test "a stream with a wait never gets ahead of the clock" (seed: u32) {
  plan = waiting_scenario(seed)
  _ = run(plan, some_conditions(seed), (tick, note) => {
    :received(_, _, receipt) = note else return
    for message in receipt.new_messages() {
      if message is :progress(_, stream, marker) | :event(_, :handed_over(stream, marker)) {
        expect marker <= tick or not feed.has_wait_for(plan.rule, stream)
      }
    }
  })
}

// Returns the tick at which the collector hears of the one click.
fn verdict_tick(plan: Scenario) -> Int {
  var ticks = List<Int>()
  _ = run(plan, calm, (tick, note) => {
    if note is :received(_, :collector, _) { ticks.push(tick) }
  })

  expect ticks.size == 1
  ticks[0]
}

test "an unmatched click waits for a slow display or handover, and not for the stream's end" {
  click = Click { time: 100, id: "c", display_id: "absent" }
  last = Display { time: 9000, id: "last" }
  plan = Scenario { rule: Rule { window: 30 }, workers: ["ann"], displays: [last], clicks: [click] }

  expect 100 < verdict_tick(plan) < 120

  slow = Display { time: 100, id: "slow", delay: 400 }
  expect 500 < verdict_tick(Scenario { ..plan, displays: [slow, last] }) < 520

  changes: List<Change> = [Change { time: 50, workers: ["bo"] }]
  cut = Outage { time: 0, fault: :cut(:worker("ann"), :worker("bo")), duration: 700 }
  expect 700 < verdict_tick(Scenario { ..plan, changes, outages: [cut] }) < 720
}

test "crashes or cuts that overlap last until the later end" {
  fault = each(
    Fault.crash(:worker("ann")),
    :cut(:worker("ann"), :collector),
    :cut(:collector, :worker("ann")),
  )
  (first, second) = each((500, 50), (100, 450))
  plan = Scenario {
    rule: Rule { window: 30 },
    workers: ["ann"],
    outages: [
      Outage { time: 0, fault, duration: first },
      Outage { time: 50, fault, duration: second },
    ],
    clicks: [Click { time: 200, id: "c", display_id: "absent" }],
  }

  expect 500 < verdict_tick(plan) < 520
}

test "a short crash doesn't end a longer one" {
  crash = Outage { time: 0, fault: :crash(:worker("ann")), duration: 500 }
  plan = Scenario {
    rule: Rule { window: 30 },
    workers: ["ann"],
    outages: [crash, Outage { ..crash, time: 50, duration: 50 }],
  }

  var restarts = List<Int>()
  _ = run(plan, Conditions {}, (tick, note) => {
    if note is :restarted(_) { restarts.push(tick) }
  })

  expect restarts == [500]
}

// The verdicts would be right even if a crash destroyed nothing.
test "a crash destroys a message that wasn't saved yet, and no other" {
  crash_tick = each(104..110)  // The click arrives at 103, and is saved at the end of 105.
  plan = Scenario {
    rule: Rule { window: 30 },
    workers: ["ann"],
    outages: [Outage { time: crash_tick, fault: :crash(:worker("ann")), duration: 0 }],
    clicks: [Click { time: 100, id: "c", display_id: "absent" }],
  }

  var arrivals = 0
  _ = run(plan, calm, (_, note) => {
    :received(_, _, receipt) = note else return
    arrivals += receipt.new_messages().count(message => message is :event(_, :click(_)))
  })

  expect arrivals == if crash_tick <= 105 { 2 } else { 1 }
}

test "any node can crash at any tick of a handover" {
  shown = [(10, "d1", 0), (12, "d2", 20)]
  clicked = [(14, "d2"), (22, "d1"), (24, "d3"), (31, "d1")]
  plan = Scenario {
    rule: Rule { window: 15, keep: 10 },
    workers: ["ann"],
    partitions: 1,
    changes: [
      Change { time: 15, workers: ["bo"], click_lag: 8 },
      Change { time: 20, workers: ["ann"], display_lag: 15 },
    ],
    outages: [
      Outage {
        time: each(0..60),
        fault: :crash(Address.of_name(each("ann", "bo", "displays", "clicks", "collector"))),
        duration: each(0, 9),
      },
    ],
    displays: shown.map(((time, id, delay)) => Display { time, id, delay }),
    clicks: clicked.map(((time, display_id)) => { Click { time, id: "c{time}", display_id } }),
  }

  expect_one_right_verdict_each(plan, run(plan, Conditions { latency: 2 }, (_, _) => {}).verdicts)
}

// The generated tests would pass without showing much if their scenarios were all quiet.
test "the generated scenarios reach the hard cases" {
  var counts = Map<Text, Int>()
  for seed in 0..50 {
    _ = run(busy_scenario(seed), some_conditions(seed), (_, note) => match note {
      :received(from, _, receipt) => for message in receipt.new_messages() {
        match message {
          :event(_, :display(_)) if from is :worker(_) => counts.increment("display handed over")
          :event(_, :click(_)) if from is :worker(_) => counts.increment("click handed over")
          :verdict(verdict) => counts.increment(verdict.outcome.word)
          else => {}
        }
      }
      :crashed(_, unsaved) => if unsaved > 0 { counts.increment("input lost in a crash") }
      :skipped(_, _, _) => counts.increment("repeat")
      :lost(_, _) => counts.increment("loss")
      :restarted(_) | :cut(_, _, _) | :retired(_) => {}
    })
  }

  expect counts.size == 8 and counts.all((_, count) => count >= 20)
}

test "each of the generated waits costs matches and late clicks" {
  var counts = Map<(Outcome, Bool), Int>()
  for seed in 0..300 {
    plan = waiting_scenario(seed)
    for click in plan.clicks {
      outcome = expected_outcome(busy_scenario(seed), click)
      if expected_outcome(plan, click) == outcome { continue }
      is_display_slow = plan.displays.any(
        display => display.id == click.display_id and not waits_for(plan, click, display)
      )
      counts.increment((outcome, is_display_slow))
    }
  }

  expect counts.size == 4 and counts.all((_, count) => count >= 10)
}
