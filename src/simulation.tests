// The clock and the faults. src/runs/ and src/retirement.tests have the other tests of whole runs.
import ./matching { Click, Rule }
import ./runs/generators { calm }
import ./runs/history { deliveries_of, verdict_tick }
import ./scenario { Fault }

// A run that a test takes one action at a time, so that it can look at the nodes in between.
pub type Probe { simulation: Simulation }

pub fn Probe.new(plan: Scenario, conditions: Conditions) -> Probe {
  Probe { simulation: Simulation(plan, conditions) }
}

pub fn Probe.step(edit self) -> Bool {
  @simulation.step((_, _) => {})
}

pub fn Probe.now(self) -> Int { @simulation.now }
pub fn Probe.verdicts(self) -> List<Verdict> { @simulation.verdicts() }
pub fn Probe.departures(self) -> [Departure] { @simulation.departures }

// These leave out the workers that have been retired.
pub fn Probe.addresses(self) -> List<Address> { @simulation.hosts.keys() }
pub fn Probe.node(self, address: Address) -> read Node { @simulation.hosts[address].node }
pub fn Probe.is_retired(self, address: Address) -> Bool { @simulation.is_retired(address) }

// Returns the part of a node's log that it hasn't acted on.
pub fn Probe.unread(self, address: Address) -> [Timed] {
  host = @simulation.hosts[address]
  host.log[host.node.state.entries_read..]
}

// Returns the worker that the next action is about, if that's the start of its booked tick.
pub fn Probe.retiring_next(self) -> Address? {
  if @simulation.agenda.peek()?.action is some(:retire(worker)) { worker } else { none }
}

test "crashes or cuts that overlap last until the later end" {
  fault = each(
    Fault.crash(:worker("ann")),
    :cut(:worker("ann"), :collector),
    :cut(:collector, :worker("ann")),
  )
  (first, second) = each((500, 50), (100, 450))
  plan = Scenario {
    rule: Rule { window: 30 },
    workers: ["ann"],
    outages: [
      Outage { time: 0, fault, duration: first },
      Outage { time: 50, fault, duration: second },
    ],
    clicks: [Click { time: 200, id: "c", display_id: "absent" }],
  }

  expect 500 < verdict_tick(plan) < 520
}

test "a short crash doesn't end a longer one" {
  crash = Outage { time: 0, fault: :crash(:worker("ann")), duration: 500 }
  plan = Scenario {
    rule: Rule { window: 30 },
    workers: ["ann"],
    outages: [crash, Outage { ..crash, time: 50, duration: 50 }],
  }

  var restarts = List<Int>()
  _ = run(plan, Conditions {}, (tick, note) => {
    if note is :restarted(_) { restarts.push(tick) }
  })

  expect restarts == [500]
}

// The verdicts would be right even if a crash destroyed nothing.
test "a crash destroys a message that wasn't saved yet, and no other" {
  crash_tick = each(104..110)  // The click arrives at 103, and is saved at the end of 105.
  plan = Scenario {
    rule: Rule { window: 30 },
    workers: ["ann"],
    outages: [Outage { time: crash_tick, fault: :crash(:worker("ann")), duration: 0 }],
    clicks: [Click { time: 100, id: "c", display_id: "absent" }],
  }

  arrivals = deliveries_of(plan, calm).count(delivery => delivery.message is :event(_, :click(_)))
  expect arrivals == if crash_tick <= 105 { 2 } else { 1 }
}
