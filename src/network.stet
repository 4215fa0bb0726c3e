// The simulated network, which decides when each packet arrives, and how many times.
import random
import ./messages { Address }

pub type Latency = Int where 1 <= it <= 1_000_000_000

// A network that lost every packet would never let a run finish.
pub type LossPercent = Int where 0 <= it <= 99
pub type Percent = Int where 0 <= it <= 100

pub data Conditions {
  seed: Int = 1,
  latency: Latency = 5,
  loss: LossPercent = 0,
  repeat: Percent = 0,
}

// A repeat may take this many times as long as a packet, so that it can be thoroughly stale.
const repeat_slowness = 10

pub type Network {
  pub readonly conditions: Conditions,
  rng: random.Rng,
  cut_until: Map<(Address, Address), Int> = Map(),
}

pub fn Network.new(conditions: Conditions) -> Network {
  Network { conditions, rng: random.new(conditions.seed) }
}

// Returns how long each copy of a packet takes to arrive. There's none if it's lost.
pub fn Network.delays(edit self) -> List<Int> {
  if @rng.below(100) < @conditions.loss { return [] }
  delay = @rng.between(1, @conditions.latency)
  if @rng.below(100) >= @conditions.repeat { return [delay] }
  [delay, @rng.between(delay, repeat_slowness * @conditions.latency)]
}

// Until that tick, no packet arrives between the two nodes, in either direction.
pub fn Network.cut(edit self, one: Address, other: Address, until: Int) {
  end = max(until, @mended_at(one, other))
  @cut_until[(one, other)] = end
  @cut_until[(other, one)] = end
}

// Returns the tick at which the cuts so far between the two nodes end.
pub fn Network.mended_at(self, one: Address, other: Address) -> Int {
  @cut_until.get((one, other)) else 0
}
