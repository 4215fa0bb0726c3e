// Says that `count` is within six standard deviations of that share of the trials.
fn is_about(count: Int, percent: Percent, trials: Int) -> Bool {
  (100 * count - percent * trials).pow(2) <= 36 * trials * percent * (100 - percent)
}

test "packets are lost and repeated as often as the conditions say" {
  conditions = Conditions { loss: each(0, 10, 50, 99), repeat: each(0, 10, 50, 100) }
  var network = Network(conditions)
  copies = List.filled_by(10_000, _ => network.delays().size)
  lost = copies.count(count => count == 0)
  expect is_about(lost, conditions.loss, copies.size)
  expect is_about(copies.count(count => count == 2), conditions.repeat, copies.size - lost)
}

test "a packet takes any time up to the latency, and a repeat up to ten times that" {
  latency = each(1, 2, 7)
  var network = Network(Conditions { latency, repeat: 100 })
  delays = List.filled_by(10_000, _ => network.delays())
  expect Set.of(delays.map(pair => pair[0])) == Set.of(List.filled_by(latency, at => at + 1))
  expect Set.of(delays.map(pair => pair[1])) == Set.of(List.filled_by(10 * latency, at => at + 1))
}
