// The nodes, and what they say to each other.
import ./matching { Verdict }
import ./tenure { Event, Marker, Stream }

pub type Address = source(Stream) | worker(Text) | collector

// Any name that isn't a source's or the collector's is a worker's.
pub fn Address.of_name(name: Str) -> Address {
  if Stream.from_name(name) is some(stream) { return :source(stream) }
  if name == "collector" { :collector } else { :worker(name) }
}

pub fn Address.name(self) -> Text {
  match self {
    :source(stream) => stream.name
    :worker(name) => name
    :collector => "collector"
  }
}

// A partition's terms count its changes of owner. So a worker that gets a partition back has a new
// tenure, and the old one may still be waiting for the slower stream.
pub data TenureId { partition: Size, term: Size }

pub fn TenureId.next(self) -> TenureId {
  claim result.partition == @partition and result.term == @term + 1

  TenureId { ..self, term: @term + 1 }
}

// The list is shared, since a marker for each record may be waiting for a worker that's down.
pub type TenureIds = Frozen<List<TenureId>>

pub type Message =
  | event(TenureId, Event)
  | progress(TenureIds, Stream, Marker)  // One message stands for an event for each tenure.
  | verdict(Verdict)

pub data Outgoing { to: Address, message: Message }

pub spec fn Message.is_for(self, id: TenureId) -> Bool {
  match self {
    :event(to, _) => to == id
    :progress(ids, _, _) => ids.has(id)
    :verdict(_) => false
  }
}

// Counts the times that a message gives this event to this tenure.
pub spec fn Message.times_told(self, id: TenureId, event: Event) -> Int {
  match self {
    :event(to, told) => Int(to == id and told == event)
    :progress(ids, stream, marker) => if event == :progress(stream, marker) {
      ids.count(each => each == id)
    } else {
      0
    }
    :verdict(_) => 0
  }
}

// The same, for all the messages that go to one worker.
pub spec fn times_sent(outgoing: [Outgoing], worker: Text, id: TenureId, event: Event) -> Int {
  outgoing.sum(item => if item.to == :worker(worker) {
    item.message.times_told(id, event)
  } else {
    0
  })
}
