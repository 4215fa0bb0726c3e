// Tells when a worker that has been removed can be switched off without losing anything.
//
// Holding no tenure isn't enough, since a lagging source may have one to come. So this looks at the
// whole run, as the operator could and the worker can't.
import ./feed
import ./matching { Ticks }
import ./messages { Address }
import ./node { Envelope, State }
import ./scenario { Scenario }
import ./source { Source }
import ./tenure { Stream }

// What a worker's retirement is waiting for.
pub table Holdup | wording: Str {
  handover       | "hadn't handed over"
  collector      | "was waiting for the collector"
}

pub type Drain {
  pub readonly due: Ticks,  // the time on its `retire` line
  pub holdup_when_due: Holdup? = none,
  expected: Int = 0,                  // how many messages the two sources will ever send it
  saved: Map<Address, Size> = Map(),  // how many of its own each peer has saved
}

pub type Drains = Map<Address, Drain>

// Returns one for each worker that's to be retired.
pub fn drains_for(scenario: Scenario) -> Drains {
  var drains = Drains()
  for name, due in scenario.retirements { drains[:worker(name)] = Drain { due } }
  if drains.is_empty() { return drains }

  // What a source sends depends only on its log.
  for stream in Stream.all {
    var source = Source(stream, scenario.partitions, scenario.workers)
    for timed in feed.log_of(scenario, stream) {
      for item in source.handle(timed.entry) {
        if edit drains.get(item.to) is some(drain) { drain.expected += 1 }
      }
    }
  }

  drains
}

// Takes note of a packet that's sent to the worker. It needn't arrive, since its sender has already
// saved all that it acknowledges.
pub fn Drain.observe(edit self, envelope: Envelope) {
  @saved[envelope.from] = envelope.packet.received
}

// Returns none once the worker has finished: it has heard the last of both sources, has handed over
// every tenure, and has had all of its handovers and verdicts saved.
pub fn Drain.holdup(self, state: State) -> Holdup? {
  :worker(worker) = state.role else panic("only a worker is retired")
  heard = Stream.all.sum(stream => state.received_from(:source(stream)))
  if heard != @expected or not worker.tenures.is_empty() { return :handover }

  var holdup: Holdup? = none
  for peer, link in state.links {
    if (@saved.get(peer) else 0) == link.sent_count() { continue }
    if peer != :collector { return :handover }
    holdup = :collector
  }

  holdup
}
