// Runs a scenario on simulated nodes. It owns the clock and the network, and none of the rules.
import ./feed { Timed }
import ./matching { Verdict }
import ./messages { Address }
import ./network { Conditions, Network }
import ./node { Envelope, Node }
import ./retirement { Departure, Retirement, retirements_in }
import ./role { Role }
import ./scenario { Outage, Scenario }
import ./source { Source }
import ./tenure { Stream }
import ./trace { Note }
import ./worker { Worker }

// How long a node gathers inputs before it saves them.
const flush_delay = 2

type Timer = restart | read_log | flush | timeout(peer: Address, end: Size)

// A timer only fires if its node hasn't crashed or been retired since it was set.
type Action =
  | arrive(Envelope)
  | outage(Outage)
  | retire(Address)
  | timer(Address, crash_count: Int, Timer)

// Actions in the same tick happen in the order in which they were scheduled.
type Scheduled { tick: Int, order: Int, action: Action }

fn is_sooner(a: Scheduled, b: Scheduled) -> Bool { (a.tick, a.order) < (b.tick, b.order) }

// The machine that a node runs on.
type Host {
  node: Node,
  log: List<Timed> = [],
  is_flush_due: Bool = false,
  crash_count: Int = 0,
  down_until: Int? = none,
}

type Simulation {
  hosts: Map<Address, Host> = Map(),      // A worker that has been retired has none.
  retirements: Map<Address, Retirement>,  // for the workers that are still to be retired
  departures: List<Departure> = [],
  network: Network,
  agenda: Heap<Scheduled> = Heap.of([], is_sooner),
  scheduled_count: Int = 0,
  now: Int = 0,
  notes: List<Note> = [],  // what has happened in the current action
}
  // A worker that has been retired never comes back.
  claim every method except [add_host] {
    every address: Address {
      if @hosts.has(address) { (old @hosts).has(address) }
    }
  }

// The verdicts that were collected, and the retirements in the order in which they happened.
pub data Results { verdicts: List<Verdict>, departures: List<Departure> }

// Runs until there's nothing left to do. `observe` is told what happens, and at which tick.
pub fn run<E>(
  scenario: Scenario,
  conditions: Conditions,
  observe: fn(Int, Note) fails E,
) -> Results {
  var simulation = Simulation(scenario, conditions)
  simulation.run_to_end(observe)
  Results { verdicts: simulation.verdicts(), departures: simulation.departures }
}

fn Simulation.new(scenario: Scenario, conditions: Conditions) -> Simulation {
  var simulation = Simulation {
    retirements: retirements_in(scenario),
    network: Network(conditions),
  }

  simulation.add_host(:collector, :collector([]))
  for name in scenario.worker_names() {
    simulation.add_host(:worker(name), :worker(Worker(scenario.rule)))
  }

  for stream in Stream.all {
    source = Source(stream, scenario.partitions, scenario.workers)
    simulation.add_host(:source(stream), :source(source), feed.log_of(scenario, stream))
    simulation.set_timer(:source(stream), 0, :read_log)
  }

  // These come first in their ticks.
  for name, time in scenario.retirements { simulation.schedule(time, :retire(:worker(name))) }
  for outage in scenario.outages { simulation.schedule(outage.time, :outage(outage)) }
  simulation
}

fn Simulation.add_host(edit self, address: Address, role: Role, take log: List<Timed> = []) {
  @hosts[address] = Host { node: Node(address, role), log }
}

fn Simulation.verdicts(self) -> List<Verdict> {
  :collector(verdicts) = @hosts[:collector].node.state.role else panic("that's its role")
  verdicts
}

fn Simulation.run_to_end<E>(edit self, observe: fn(Int, Note) fails E) {
  while @step(observe) {}
}

// Takes the next action, or returns false if there's none.
fn Simulation.step<E>(edit self, observe: fn(Int, Note) fails E) -> Bool {
  next = @agenda.pop(is_sooner) else return false
  @now = next.tick
  match next.action {
    :arrive(envelope) => @deliver(envelope)
    :outage(outage) => @begin_outage(outage)
    :retire(address) => @review_retirement(address)
    :timer(address, crash_count, timer) => if @hosts.get(address)?.crash_count == crash_count {
      @fire(address, timer)
    }
  }

  for note in @notes { observe(@now, note) }
  @notes.clear()
  true
}

fn Simulation.fire(edit self, address: Address, timer: Timer) {
  match timer {
    :restart => @restart(address)
    :read_log => @read_log(address)
    :flush => @flush(address)
    :timeout(peer, end) => @time_out(address, peer, end)
  }
}

fn Simulation.begin_outage(edit self, outage: Outage) {
  if outage.fault.nodes().any(address => @is_retired(address)) { return }

  until = outage.time + outage.duration
  match outage.fault {
    :crash(address) => @crash(address, until)
    :cut(one, other) => {
      @network.cut(one, other, until)
      @notes.push(:cut(one, other, until))
    }
  }
}

// A node that's already down stays down until the later of the two restarts.
fn Simulation.crash(edit self, address: Address, until: Int) {
  edit host = @hosts[address]
  restart_tick = max(until, host.down_until else until)
  @notes.push(:crashed(address, host.node.unsaved_count()))
  host.node.crash()
  host.crash_count += 1
  host.is_flush_due = false
  host.down_until = restart_tick
  @set_timer(address, restart_tick, :restart)
}

fn Simulation.restart(edit self, address: Address) {
  @hosts[address].down_until = none
  @notes.push(:restarted(address))
  if address is :source(_) { @read_log(address) }
  @flush_soon(address)
}

// Switches the worker off, if its retirement says so.
fn Simulation.review_retirement(edit self, address: Address) {
  departure = @retirements[address].review(@now, @hosts[address].node.state) else return
  @departures.push(departure)
  @notes.push(:retired(address))
  @retirements.swap_remove(address)
  @hosts.swap_remove(address)
}

fn Simulation.is_retired(self, address: Address) -> Bool { not @hosts.has(address) }

// Returns the first tick at which a packet could get through, given the outages so far.
fn Simulation.reachable_at(self, from: Address, to: Address) -> Int {
  max(@network.mended_at(from, to), @hosts[to].down_until else 0)
}

fn Simulation.schedule(edit self, tick: Int, take action: Action) {
  @agenda.push(Scheduled { tick, order: @scheduled_count, action }, is_sooner)
  @scheduled_count += 1
}

fn Simulation.set_timer(edit self, address: Address, tick: Int, timer: Timer) {
  @schedule(tick, :timer(address, @hosts[address].crash_count, timer))
}

// Gives a source the entries that are due, and wakes it again for the next.
fn Simulation.read_log(edit self, address: Address) {
  edit host = @hosts[address]
  while host.log.get(host.node.next_entry()) is some(timed) and timed.tick <= @now {
    host.node.read(timed.entry)
  }

  next_tick = host.log.get(host.node.next_entry())?.tick
  if next_tick is some(tick) { @set_timer(address, tick, :read_log) }
  @flush_soon(address)
}

fn Simulation.deliver(edit self, envelope: Envelope) {
  is_cut_off = @network.mended_at(envelope.from, envelope.to) > @now
  if is_cut_off or @is_retired(envelope.to) or @hosts[envelope.to].down_until is not none {
    return @notes.push(:lost(envelope.from, envelope.to))
  }

  receipt = @hosts[envelope.to].node.receive(envelope)
  if receipt.repeats > 0 {
    @notes.push(:skipped(envelope.from, envelope.to, receipt.repeats))
  }

  if receipt.new_count() > 0 { @notes.push(:received(envelope.from, envelope.to, receipt)) }
  @flush_soon(envelope.to)
}

fn Simulation.flush_soon(edit self, address: Address) {
  edit host = @hosts[address]
  if host.is_flush_due { return }
  host.is_flush_due = true
  @set_timer(address, @now + flush_delay, :flush)
}

fn Simulation.flush(edit self, address: Address) {
  edit host = @hosts[address]
  host.is_flush_due = false
  envelopes = host.node.flush()
  for envelope in envelopes {
    @transmit(envelope)
    if edit @retirements.get(envelope.to) is some(retirement) {
      retirement.observe(envelope)
      @review_retirement(envelope.to)
    }
  }
}

fn Simulation.transmit(edit self, envelope: Envelope) {
  delays = @network.delays()
  if delays.is_empty() { @notes.push(:lost(envelope.from, envelope.to)) }
  for delay in delays { @schedule(@now + delay, :arrive(envelope)) }
  if envelope.packet.messages.is_empty() { return }

  round_trip = 2 * @network.conditions.latency + flush_delay
  @set_timer(envelope.from, @now + round_trip + 1, :timeout(envelope.to, envelope.packet.end()))
}

fn Simulation.time_out(edit self, address: Address, peer: Address, end: Size) {
  if not @hosts[address].node.awaits(peer, end) or @is_retired(peer) { return }

  // A real node would keep trying. Those packets would be lost, so skipping them lets a long outage
  // pass in one step.
  tick = @reachable_at(address, peer)
  if tick > @now { return @set_timer(address, tick, :timeout(peer, end)) }

  @hosts[address].node.retry(peer)
  @flush_soon(address)
}
