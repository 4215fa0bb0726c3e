// The nodes, and what they say to each other.
import ./matching { Verdict }
import ./tenure { Event, Marker, Stream }

pub type Address = source(Stream) | worker(Text) | collector

// Any name that isn't a source's or the collector's is a worker's.
pub fn Address.of_name(name: Str) -> Address {
  if Stream.from_name(name) is some(stream) { return :source(stream) }
  if name == "collector" { :collector } else { :worker(name) }
}

pub fn Address.name(self) -> Text {
  match self {
    :source(stream) => stream.name
    :worker(name) => name
    :collector => "collector"
  }
}

// A partition's terms count its changes of owner. So a worker that gets a partition back has a new
// tenure, and the old one may still be waiting for the slower stream.
pub data TenureId { partition: Size, term: Size }

pub type Message =
  | event(TenureId, Event)
  | progress(List<TenureId>, Stream, Marker)  // One message stands for an event for each tenure.
  | verdict(Verdict)

pub data Outgoing { to: Address, message: Message }
