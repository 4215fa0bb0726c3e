// The rules of a worker, which runs a tenure for each partition that it owns or is handing over.
import ./matching { Rule }
import ./messages { Message, Outgoing, TenureId }
import ./room { Room }
import ./tenure { Effects, Event, Tenure }

pub type Worker {
  rule: Rule,
  pub readonly tenures: Map<TenureId, Tenure> = Map(),
  room: Room = Room(),
}

pub fn Worker.new(rule: Rule) -> Worker {
  claim result.rule == rule and result.tenures.is_empty()

  Worker { rule }
}

// Counts the displays and clicks that it holds.
pub fn Worker.record_count(self) -> Int {
  @tenures.map((_, tenure) => tenure.join.record_count()).sum()
}

// For the claims: what an event does to the tenure with this id, and what that then sends. A tenure
// that isn't there yet is started, and only a partition's first has no handovers to wait for.
fn step(rule: Rule, held: Tenure?, id: TenureId, event: Event) -> (Tenure, List<Outgoing>)? {
  var tenure = held else Tenure(rule, is_first: id.term == 0)
  effects = tenure.handle(event)
  (tenure, addressed(effects, id))
}

// Says that this tenure has handled the event, and is kept unless that ended it.
spec fn Worker.has_stepped(self, before: Worker, id: TenureId, event: Event) -> Bool {
  (tenure, _) = step(before.rule, before.tenures.get(id), id, event) else return false
  if tenure.is_over() { not @tenures.has(id) } else { identical(@tenures.get(id), some(tenure)) }
}

spec fn Worker.replies(self, id: TenureId, event: Event) -> [Outgoing] {
  (_, outgoing) = step(@rule, @tenures.get(id), id, event) else return []
  outgoing
}

spec fn Worker.has_stepped_each(
  self,
  before: Worker,
  ids: [TenureId],
  event: Event,
  sent: [Outgoing],
) -> Bool {
  (every id in ids { @has_stepped(before, id, event) })
    and sent == ids.flat_map(id => before.replies(id, event))
}

spec fn are_distinct(ids: [TenureId]) -> Bool {
  every later in 0..ids.size {
    every at in 0..later { ids[at] != ids[later] }
  }
}

pub fn Worker.handle(edit self, message: Message) -> List<Outgoing> {
  claim @rule == old @rule
  claim if message is :event(id, event) {
    @has_stepped(old self, id, event) and result == (old self).replies(id, event)
  }

  // A source never lists a tenure twice.
  claim if message is :progress(ids, stream, marker) and are_distinct(ids) {
    @has_stepped_each(old self, ids, :progress(stream, marker), result)
  }

  claim every id: TenureId {
    message.is_for(id) or identical(@tenures.get(id), (old @tenures).get(id))
  }

  match message {
    :event(id, event) => @handle_event(id, event)
    :progress(ids, stream, marker) => @handle_for_each(ids, :progress(stream, marker))
    :verdict(_) => panic("verdicts are only sent to the collector")
  }
}

fn Worker.handle_for_each(edit self, ids: [TenureId], event: Event) -> List<Outgoing> {
  claim @rule == old @rule
  claim every id: TenureId {
    ids.has(id) or identical(@tenures.get(id), (old @tenures).get(id))
  }

  claim if are_distinct(ids) { @has_stepped_each(old self, ids, event, result) }

  var outgoing = List<Outgoing>()
  for at, id in ids {
    invariant every other: TenureId {
      ids[..at].has(other) or identical(@tenures.get(other), (old @tenures).get(other))
    }

    outgoing.append(@handle_event(id, event))
  }

  outgoing
}

fn Worker.handle_event(edit self, id: TenureId, event: Event) -> List<Outgoing> {
  claim @rule == old @rule
  claim @has_stepped(old self, id, event) and result == (old self).replies(id, event)
  claim every other: TenureId {
    other == id or identical(@tenures.get(other), (old @tenures).get(other))
  }

  if not @tenures.has(id) {
    @room.add_entry()
    @tenures[id] = Tenure(@rule, is_first: id.term == 0)
  }

  edit tenure = @tenures[id]
  effects = tenure.handle(event)

  // Both sources and the previous owner have finished with it, so no message can bring it back.
  if tenure.is_over() {
    if not tenure.join.displays.is_empty() or not tenure.join.waiting.is_empty() {
      panic("a tenure that has handed over both streams holds no records")
    }

    @tenures.swap_remove(id)
    if @room.reclaim(@tenures.size) { @tenures.shrink_to_fit() }
  }

  addressed(effects, id)
}

fn addressed(effects: Effects, id: TenureId) -> List<Outgoing> {
  spec verdicts =
    effects.verdicts.map(verdict => Outgoing { to: :collector, message: :verdict(verdict) })

  // Verdicts go to the collector, and a handover to the same partition's next owner and term.
  claim if effects.handover is some(handover) {
    result
      == verdicts + handover.events()
        .map(event => Outgoing { to: :worker(handover.to), message: :event(id.next(), event) })
  } else {
    result == verdicts
  }

  var outgoing =
    effects.verdicts.map(verdict => Outgoing { to: :collector, message: :verdict(verdict) })
  handover = effects.handover else return outgoing
  next = id.next()
  for event in handover.events() {
    outgoing.push(Outgoing { to: :worker(handover.to), message: :event(next, event) })
  }

  outgoing
}
