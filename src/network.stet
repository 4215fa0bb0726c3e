// The simulated network, which decides when each packet arrives.
import random

pub type Latency = Int where 1 <= it <= 1_000_000_000

pub data Conditions { seed: Int = 1, latency: Latency = 5 }

pub type Network { pub readonly conditions: Conditions, rng: random.Rng }

pub fn Network.new(conditions: Conditions) -> Network {
  Network { conditions, rng: random.new(conditions.seed) }
}

// Returns how long a packet takes. Each takes its own time, so packets overtake each other.
pub fn Network.delay(edit self) -> Int { @rng.between(1, @conditions.latency) }
