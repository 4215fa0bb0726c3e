// The rules of retirement: when a worker that has been removed is switched off, and what the
// operator is told if that's later than it was booked for.
//
// A worker that holds no tenure may not have finished, since a lagging source may have one to come.
// So this looks at the whole run, as the operator could and the worker can't.
import ./feed
import ./matching { Ticks }
import ./messages { Address }
import ./node { Envelope, State }
import ./scenario { Scenario }
import ./source { Source }
import ./tenure { Stream }

// What a worker's retirement is waiting for.
pub table Holdup | wording: Str {
  handover       | "hadn't handed over"
  collector      | "was waiting for the collector"
}

// A retirement that's still to happen.
pub type Retirement {
  worker: Text,
  booked: Ticks,                      // the time on its `retire` line
  first_holdup: Holdup? = none,       // what it was waiting for at that time
  expected: Int = 0,                  // how many messages the two sources will ever send it
  saved: Map<Address, Size> = Map(),  // how many of its own each peer has saved
}

// One that has happened. The holdup is none if the worker had finished when the booked tick began.
pub data Departure { worker: Text, booked: Ticks, tick: Int, holdup: Holdup? }

// Returns one for each worker that's to be retired.
pub fn retirements_in(scenario: Scenario) -> Map<Address, Retirement> {
  var retirements = Map<Address, Retirement>()
  for worker, booked in scenario.retirements {
    retirements[:worker(worker)] = Retirement { worker, booked }
  }

  if retirements.is_empty() { return retirements }

  // What a source sends depends only on its log.
  for stream in Stream.all {
    var source = Source(stream, scenario.partitions, scenario.workers)
    for timed in feed.log_of(scenario, stream) {
      for item in source.handle(timed.entry) {
        if edit retirements.get(item.to) is some(retirement) { retirement.expected += 1 }
      }
    }
  }

  retirements
}

// Takes note of a packet that's sent to the worker. It needn't arrive, since its sender has already
// saved all that it acknowledges.
pub fn Retirement.observe(edit self, envelope: Envelope) {
  @saved[envelope.from] = envelope.packet.received
}

// Returns the worker's departure if it's to be switched off now. This has to be called at the start
// of the booked tick, and after each packet that's observed, since the last thing that a retirement
// waits for is always that a peer saves a message, and acknowledges it.
pub fn Retirement.review(edit self, now: Int, state: State) -> Departure? {
  if now < @booked { return none }

  holdup = @holdup(state)
  if @first_holdup is none { @first_holdup = holdup }
  if holdup is not none { return none }
  Departure { worker: @worker, booked: @booked, tick: now, holdup: @first_holdup }
}

// Returns none once the worker has finished: it has heard the last of both sources, has handed over
// every tenure, and has had all of its handovers and verdicts saved.
fn Retirement.holdup(self, state: State) -> Holdup? {
  :worker(worker) = state.role else panic("only a worker is retired")
  heard = Stream.all.sum(stream => state.received_from(:source(stream)))
  if heard != @expected or not worker.tenures.is_empty() { return :handover }

  var holdup: Holdup? = none
  for peer, link in state.links {
    if (@saved.get(peer) else 0) == link.sent_count() { continue }
    if peer != :collector { return :handover }
    holdup = :collector
  }

  holdup
}

// Returns none if the worker went during its booked tick.
pub fn Departure.warning(self) -> Text? {
  if @tick == @booked { return none }

  holdup = @holdup else panic("a retirement is only put off by a holdup")
  "{@worker} {holdup.wording} at {@booked}, so it ran until {@tick}"
}
