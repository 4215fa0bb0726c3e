// The rules of a worker, which runs a tenure for each partition that it owns or is handing over.
import ./matching { Window }
import ./messages { Message, Outgoing, TenureId }
import ./tenure { Event, Tenure }

pub type Worker { window: Window, pub readonly tenures: Map<TenureId, Tenure> = Map() }

pub fn Worker.new(window: Window) -> Worker { Worker { window } }

// Counts the displays and clicks that it holds.
pub fn Worker.record_count(self) -> Int {
  @tenures.map((_, tenure) => tenure.join.displays.size + tenure.join.waiting.size).sum()
}

pub fn Worker.handle(edit self, message: Message) -> List<Outgoing> {
  var outgoing = List<Outgoing>()
  match message {
    :event(id, event) => @handle_event(id, event, edit outgoing)
    :progress(ids, stream, marker) => for id in ids {
      @handle_event(id, :progress(stream, marker), edit outgoing)
    }
    :verdict(_) => panic("verdicts are only sent to the collector")
  }

  outgoing
}

fn Worker.handle_event(edit self, id: TenureId, event: Event, edit outgoing: List<Outgoing>) {
  if not @tenures.has(id) { @tenures[id] = Tenure(@window, is_first: id.term == 0) }
  edit tenure = @tenures[id]
  effects = tenure.handle(event)
  for verdict in effects.verdicts {
    outgoing.push(Outgoing { to: :collector, message: :verdict(verdict) })
  }

  handover = effects.handover else return
  next = TenureId { partition: id.partition, term: id.term + 1 }
  for each_event in handover.events() {
    outgoing.push(Outgoing { to: :worker(handover.to), message: :event(next, each_event) })
  }

  // Both sources and the previous owner have finished with it, so no message can bring it back.
  if tenure.is_over() {
    if not tenure.join.displays.is_empty() or not tenure.join.waiting.is_empty() {
      panic("a tenure that has handed over both streams holds no records")
    }

    @tenures.swap_remove(id)
  }
}
