// A node's disk: a snapshot of its state, and a journal of the inputs since then.
part of node

type Storage {
  snapshot: State,
  journal: List<Input> = [],

  // A snapshot replaces the journal once that outweighs the last one. So the cost of snapshots is
  // in proportion to the inputs, and the journal's size to the state.
  max_work: Int = 0,
}

spec fn Storage.memory(self) -> Memory { @snapshot.memory.after_all(@journal) }

fn Storage.save(edit self, take inputs: List<Input>, current: State) {
  proved require identical(current.memory, @memory().after_all(inputs))
  claim identical(@memory(), current.memory)

  proof retries_change_nothing(@memory(), inputs)
  inputs.retain(input => input is not :retry(_))
  proof journals_join(@snapshot.memory, @journal, inputs)
  @journal.append(inputs)
  if current.work > @max_work {
    self = Storage { snapshot: current, max_work: current.work + current.weight() }
  }
}

// Brings the snapshot up to date, so that no input is replayed twice, however often a node crashes.
fn Storage.replay(edit self) {
  claim identical(@memory(), (old self).memory()) and @journal.is_empty()

  @snapshot.apply_all(@journal)
  @journal.clear()
}

// A rough measure of the work that it takes to save the state.
fn State.weight(self) -> Int {
  held = match @role {
    :source(source) => source.partitions
    :worker(worker) => worker.tenures.size + worker.record_count()
    :collector(verdicts) => verdicts.size
  }

  held + @links.map((_, link) => 1 + link.unacknowledged.size).sum()
}

// A message that's acknowledged weighs more here than it did in the state. So a large snapshot is
// replaced once its records have been handed over, even if the node never has another input.
//
// Repeats are skipped at once, and the journal shares all but their last part with the sender. If
// they all counted, each retry of a long backlog would cost its receiver a snapshot.
fn Input.weight(self, state: State) -> Int {
  :packet(from, packet) = self else return Int(self is :entry(_))
  acknowledged = max(packet.received - state.acknowledged_by(from), 0)
  repeats = packet.repeats(state.received_from(from))
  1 + (packet.messages.size - repeats) + min(repeats, part_size) + 2 * acknowledged
}
