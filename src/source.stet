// The rules of a source, which sends one stream's records to the workers. The two sources are given
// the same worker changes in the same order, but never wait for each other.
import ./matching { Click, Display, Rule }
import ./messages { Outgoing, TenureId, TenureIds, times_sent }
import ./placement { PartitionCount, Workers, owner_of, partition_of }
import ./tenure { Event, Marker, Stream }

// An entry in the log that a source reads.
pub type Entry = display(Display) | click(Click) | progress(Marker) | change(Workers)

pub spec fn Entry.is_before(self, marker: Int, rule: Rule) -> Bool {
  match self {
    :display(display) => rule.display_mark(display.timing()) < marker
    :click(click) => rule.click_mark(click.timing()) < marker
    :progress(_) | :change(_) => false
  }
}

pub spec fn Entry.is_record(self) -> Bool { self is :display(_) | :click(_) }

pub data Route { owner: Text, tenure: TenureId }

pub type Source {
  pub readonly stream: Stream,
  pub readonly partitions: PartitionCount,
  pub readonly routes: List<Route>,  // by partition
  by_owner: Map<Text, TenureIds>,    // the same routes, grouped for sending a marker
}
  claim @routes.size == @partitions
  claim every partition, route in @routes { route.tenure.partition == partition }
  claim is_grouping(@by_owner, @routes)

spec fn has_route(routes: [Route], owner: Text, tenure: TenureId) -> Bool {
  routes.get(tenure.partition) == Route { owner, tenure }
}

spec fn is_grouping(groups: Map<Text, TenureIds>, routes: [Route]) -> Bool {
  every owner: Text {
    every id: TenureId {
      (if groups.get(owner) is some(ids) { ids.count(each => each == id) } else { 0 })
        == Int(has_route(routes, owner, id))
    }
  }
}

pub fn Source.new(stream: Stream, partitions: PartitionCount, workers: Workers) -> Source {
  claim result.stream == stream and result.partitions == partitions
  claim every partition, route in result.routes {
    route.owner == owner_of(partition, workers) and route.tenure.term == 0
  }

  routes = List.filled_by(partitions, partition => {
    Route { owner: owner_of(partition, workers), tenure: TenureId { partition, term: 0 } }
  })

  Source { stream, partitions, routes, by_owner: group_by_owner(routes) }
}

fn group_by_owner(routes: [Route]) -> Map<Text, TenureIds> {
  proved require every partition, route in routes { route.tenure.partition == partition }
  claim is_grouping(result, routes)

  var groups = Map<Text, TenureIds>()
  for at, route in routes {
    invariant is_grouping(groups, routes[..at])

    groups.get_or_insert(route.owner, Frozen.of([])).edit_value(ids => ids.push(route.tenure))
  }

  groups
}

// Returns what an entry means for one route, if anything.
pub spec fn Source.event_for(self, entry: Entry, route: Route) -> Event? {
  partition = route.tenure.partition
  match entry {
    :display(display) if partition_of(display.id, @partitions) == partition => :display(display)
    :click(click) if partition_of(click.display_id, @partitions) == partition => :click(click)
    :progress(marker) => :progress(@stream, marker)
    :change(workers) if owner_of(partition, workers) != route.owner =>
      :switched(@stream, owner_of(partition, workers))
    else => none
  }
}

// Says that a route leads to its owner among these workers, in the next term if that's a new one.
spec fn Route.follows(self, before: Route, workers: Workers) -> Bool {
  @owner == owner_of(before.tenure.partition, workers)
    and @tenure.partition == before.tenure.partition
    and @tenure.term == before.tenure.term + Int(@owner != before.owner)
}

// Says that each current tenure is sent what the entry means for it, once, and no other is sent
// anything.
spec fn Source.is_routed(self, entry: Entry, routes: [Route], outgoing: [Outgoing]) -> Bool {
  every route: Route {
    every event: Event {
      times_sent(outgoing, route.owner, route.tenure, event)
        == Int(has_route(routes, route.owner, route.tenure) and @event_for(entry, route) == event)
    }
  }
}

pub fn Source.handle(edit self, entry: Entry) -> List<Outgoing> {
  claim @stream == old @stream and @partitions == old @partitions
  claim (old self).is_routed(entry, old @routes, result)
  claim every item in result { item.to is :worker(_) and item.message is not :verdict(_) }
  claim if entry is :change(workers) {
    every at, route in @routes { route.follows((old @routes)[at], workers) }
  } else {
    @routes == old @routes
  }

  match entry {
    :display(display) => [@route_of(display.id).send(:display(display))]
    :click(click) => [@route_of(click.display_id).send(:click(click))]
    :progress(marker) => @announce(marker)
    :change(workers) => @switch_to(workers)
  }
}

fn Source.route_of(self, display_id: Str) -> read Route {
  @routes[partition_of(display_id, @partitions)]
}

fn Route.send(self, event: Event) -> Outgoing {
  Outgoing { to: :worker(@owner), message: :event(@tenure, event) }
}

fn Source.announce(self, marker: Marker) -> List<Outgoing> {
  claim @is_routed(:progress(marker), @routes, result)

  var outgoing = List<Outgoing>()
  for owner, tenures in @by_owner {
    invariant every route: Route {
      every event: Event {
        times_sent(outgoing, route.owner, route.tenure, event) == Int(
          has_route(@routes, route.owner, route.tenure)
            and not _rest.has(route.owner)
            and event == :progress(@stream, marker)
        )
      }
    }

    outgoing.push(Outgoing { to: :worker(owner), message: :progress(tenures, @stream, marker) })
  }

  outgoing
}

// Only the old owner is told. The new one learns of its tenure from the first message for it.
fn Source.switch_to(edit self, workers: Workers) -> List<Outgoing> {
  claim @stream == old @stream and @partitions == old @partitions
  claim (old self).is_routed(:change(workers), old @routes, result)
  claim every at, route in @routes { route.follows((old @routes)[at], workers) }

  var outgoing = List<Outgoing>()
  for at, edit route in @routes {
    invariant every done in 0..at { @routes[done].follows((old @routes)[done], workers) }
    invariant every left in at..@routes.size { @routes[left] == (old @routes)[left] }
    invariant (old self).is_routed(:change(workers), (old @routes)[..at], outgoing)

    next = owner_of(route.tenure.partition, workers)
    if next == route.owner { continue }
    outgoing.push(route.send(:switched(@stream, next)))
    route.owner = next
    route.tenure.term += 1
  }

  @by_owner = group_by_owner(@routes)
  outgoing
}
