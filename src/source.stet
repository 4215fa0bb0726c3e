// The rules of a source, which sends one stream's records to the workers. The two sources are given
// the same worker changes in the same order, but never wait for each other.
import ./matching { Click, Display }
import ./messages { Outgoing, TenureId }
import ./placement { PartitionCount, Workers, owner_of, partition_of }
import ./tenure { Event, Marker, Stream }

// An entry in the log that a source reads.
pub type Entry = display(Display) | click(Click) | progress(Marker) | change(Workers)

pub spec fn Entry.is_before(self, marker: Int) -> Bool {
  match self {
    :display(display) => display.time < marker
    :click(click) => click.time < marker
    :progress(_) | :change(_) => false
  }
}

pub spec fn Entry.is_record(self) -> Bool { self is :display(_) | :click(_) }

type Route { owner: Text, tenure: TenureId }

pub type Source {
  stream: Stream,
  pub readonly partitions: PartitionCount,
  routes: List<Route>,                  // by partition
  by_owner: Map<Text, List<TenureId>>,  // the same routes, grouped for sending a marker
}

pub fn Source.new(stream: Stream, partitions: PartitionCount, workers: Workers) -> Source {
  routes = List.filled_by(partitions, partition => {
    Route { owner: owner_of(partition, workers), tenure: TenureId { partition, term: 0 } }
  })

  Source { stream, partitions, routes, by_owner: group_by_owner(routes) }
}

fn group_by_owner(routes: [Route]) -> Map<Text, List<TenureId>> {
  var groups = Map<Text, List<TenureId>>()
  for route in routes { groups.get_or_insert(route.owner, []).push(route.tenure) }
  groups
}

pub fn Source.handle(edit self, entry: Entry) -> List<Outgoing> {
  match entry {
    :display(display) => [@route_of(display.id).send(:display(display))]
    :click(click) => [@route_of(click.display_id).send(:click(click))]
    :progress(marker) => @by_owner.map((owner, tenures) => {
      Outgoing { to: :worker(owner), message: :progress(tenures, @stream, marker) }
    })
    :change(workers) => @switch_to(workers)
  }
}

fn Source.route_of(self, display_id: Str) -> read Route {
  @routes[partition_of(display_id, @partitions)]
}

fn Route.send(self, event: Event) -> Outgoing {
  Outgoing { to: :worker(@owner), message: :event(@tenure, event) }
}

// Only the old owner is told. The new one learns of its tenure from the first message for it.
fn Source.switch_to(edit self, workers: Workers) -> List<Outgoing> {
  var outgoing = List<Outgoing>()
  for edit route in @routes {
    next = owner_of(route.tenure.partition, workers)
    if next == route.owner { continue }
    outgoing.push(route.send(:switched(@stream, next)))
    route.owner = next
    route.tenure.term += 1
  }

  @by_owner = group_by_owner(@routes)
  outgoing
}
