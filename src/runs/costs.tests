// Backlogs and recurring faults mustn't make a run much dearer. slow/backlogs.py times larger ones.
import random
import sim
import ../matching { Click, Display, Rule, Ticks }
import ../messages { Address }
import ../network { Conditions }
import ../scenario { Fault, Outage, Scenario }
import ../simulation { run }
import ./generators { calm }

// A display every 10 ticks, and a click on each 3 ticks later.
fn steady_scenario(pairs: Size, keep: Ticks?) -> Scenario {
  Scenario {
    rule: Rule { window: 30, keep },
    workers: ["ann"],
    partitions: 1,
    displays: List.filled_by(pairs, at => Display { time: 10 * at, id: "d{at}" }),
    clicks: List.filled_by(pairs, at => Click {
      time: 10 * at + 3,
      id: "c{at}",
      display_id: "d{at}",
    }),
  }
}

// The same scenario, with an outage at the start of each period until the last click.
fn with_flapping(plan: Scenario, fault: Fault, period: Ticks, duration: Ticks) -> Scenario {
  var flapping = plan
  for time in 0..10 * plan.clicks.size by period {
    flapping.outages.push(Outage { time, fault, duration })
  }

  flapping
}

// Unlike the time that a run takes, this is the same on every machine.
fn bytes_to_run(plan: Scenario, conditions: Conditions) -> Int {
  sim.bytes_allocated(() => {
    expect run(plan, conditions, (_, _) => {}).verdicts.size == plan.clicks.size
  })
}

test "a backlog that has cleared doesn't make the rest of the run dearer" {
  set_time_limit(120s)
  plan = steady_scenario(10_000, keep: 30)
  outage = Outage { time: 0, fault: :crash(:source(:clicks)), duration: 40_000 }
  slow = Click { time: 0, id: "slow", display_id: "d0", delay: 40_000 }
  burst = List.filled_by(5000, at => Display { time: 0, id: "unclicked{at}" })

  limit = bytes_to_run(plan, calm) * 3 / 2
  held_up = each(
    Scenario { ..plan, outages: [outage] },
    Scenario { ..plan, clicks: plan.clicks + [slow] },
    Scenario { ..plan, displays: plan.displays + burst },
  )
  expect bytes_to_run(held_up, calm) < limit
}

test "a link or a worker that keeps coming back costs about as much as a dead one" {
  set_time_limit(120s)
  (fault, period, duration) = each(
    (Fault.cut(:source(:displays), :worker("ann")), 100, 98),
    (:crash(:worker("ann")), 1000, 995),
  )
  plan = steady_scenario(10_000, keep: none)
  conditions = Conditions { loss: 10, repeat: 10 }
  dead = bytes_to_run(with_flapping(plan, fault, period, period), conditions)
  expect bytes_to_run(with_flapping(plan, fault, period, duration), conditions) < 2 * dead
}

type FewSeeds = Int where 0 <= it < 48

// The gap may be too short for a packet, for a save or for the answer, or long enough for all
// three. Another node may be cut off throughout, so that the one which flaps has a backlog too.
test "no fault that keeps recurring costs much more than an unbroken one, or than none" (
  seed: FewSeeds,
) {
  set_time_limit(120s)
  var rng = random.new(seed)
  var plan = steady_scenario(1500, keep: if rng.chance(0.3) { 30 } else { none })
  nodes = rng.sample(["displays", "clicks", "collector"], 2).map(name => Address.of_name(name))
  fault = each(Fault.cut(nodes[0], :worker("ann")), :crash(nodes[0]), :crash(:worker("ann")))
  if rng.chance(0.3) {
    plan.outages.push(Outage {
      time: 0,
      fault: :cut(rng.sample(nodes, 1)[0], :worker("ann")),
      duration: 15_000,
    })
  }

  conditions = Conditions {
    seed,
    latency: rng.between(1, 5),
    loss: rng.below(20),
    repeat: rng.below(50),
  }

  period = rng.between(20, 40)
  duration = period - rng.between(1, 15)
  dead = bytes_to_run(with_flapping(plan, fault, period, period), conditions)
  limit = 2 * max(dead, bytes_to_run(plan, conditions))
  expect bytes_to_run(with_flapping(plan, fault, period, duration), conditions) < limit
}
