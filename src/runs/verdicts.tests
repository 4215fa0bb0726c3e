// Each click gets a single worker's verdict, and isn't given up on too soon.
import random
import ../matching { Click, Display, Rule, Verdict }
import ../messages { Address }
import ../model/inputs { chain_for }
import ../network { Conditions }
import ../placement { partition_of }
import ../scenario { Change, Outage, Scenario }
import ../simulation { Probe, run }
import ../tenure { Stream }
import ./census { expect_nothing_left_over }
import ./generators { some_conditions, some_scenario }
import ./history { Delivery, deliveries_of, verdict_tick }
import ./plain_join { expect_one_right_verdict_each, waits_for }

test "each click gets the one verdict that a single worker would give" (seed: u32) {
  plan = some_scenario(seed, has_waits: each(false, true))
  var probe = Probe(plan, some_conditions(seed))
  while probe.step() {}
  expect_one_right_verdict_each(plan, probe.verdicts())
  expect_nothing_left_over(probe, plan)
}

// The proof's chain and the simulation are put together separately, from the same parts.
test "the proof's chains come to rest with those verdicts too, in any order of steps" (seed: u32) {
  plan = some_scenario(seed, has_waits: each(false, true))
  var rng = random.stream(seed, 2), verdicts = List<Verdict>()
  for partition in 0..plan.partitions {
    var chain = chain_for(plan, partition)
    while not chain.is_at_rest() {
      chain.deliver(
        Stream.all[rng.below(2)],
        if rng.chance(0.8) { :source } else { :previous_owner },
      )
      chain.start_next_term()
    }

    verdicts.extend(chain.verdicts)
  }

  expect_one_right_verdict_each(plan, verdicts)
}

// This looks only at the messages between the nodes, and not at their markers.
test "a worker gives up on a click only after it was sent every earlier display" (seed: u32) {
  var plan = some_scenario(seed, has_waits: each(false, true))
  plan.rule.keep = none  // Otherwise an earlier owner may rightly have forgotten a display.

  var seen = Set<(Address, Text)>()
  for delivery in deliveries_of(plan, some_conditions(seed)) {
    Delivery { from, to, message, .. } = delivery
    if message is :event(_, :display(display)) { seen.add((to, display.id)) }
    if message is :verdict(verdict) and verdict.outcome != :matched {
      partition = partition_of(verdict.click.display_id, plan.partitions)
      for display in plan.displays {
        is_relevant = partition_of(display.id, plan.partitions) == partition
          and waits_for(plan, verdict.click, display)
        if is_relevant { expect seen.has((from, display.id)) }
      }
    }
  }
}

test "an unmatched click waits for a slow display or handover, and not for the stream's end" {
  click = Click { time: 100, id: "c", display_id: "absent" }
  last = Display { time: 9000, id: "last" }
  plan = Scenario { rule: Rule { window: 30 }, workers: ["ann"], displays: [last], clicks: [click] }

  expect 100 < verdict_tick(plan) < 120

  slow = Display { time: 100, id: "slow", delay: 400 }
  expect 500 < verdict_tick(Scenario { ..plan, displays: [slow, last] }) < 520

  changes: List<Change> = [Change { time: 50, workers: ["bo"] }]
  cut = Outage { time: 0, fault: :cut(:worker("ann"), :worker("bo")), duration: 700 }
  expect 700 < verdict_tick(Scenario { ..plan, changes, outages: [cut] }) < 720
}

test "any node can crash at any tick of a handover" {
  shown = [(10, "d1", 0), (12, "d2", 20)]
  clicked = [(14, "d2"), (22, "d1"), (24, "d3"), (31, "d1")]
  plan = Scenario {
    rule: Rule { window: 15, keep: 10 },
    workers: ["ann"],
    partitions: 1,
    changes: [
      Change { time: 15, workers: ["bo"], click_lag: 8 },
      Change { time: 20, workers: ["ann"], display_lag: 15 },
    ],
    outages: [
      Outage {
        time: each(0..60),
        fault: :crash(Address.of_name(each("ann", "bo", "displays", "clicks", "collector"))),
        duration: each(0, 9),
      },
    ],
    displays: shown.map(((time, id, delay)) => Display { time, id, delay }),
    clicks: clicked.map(((time, display_id)) => { Click { time, id: "c{time}", display_id } }),
  }

  expect_one_right_verdict_each(plan, run(plan, Conditions { latency: 2 }, (_, _) => {}).verdicts)
}
