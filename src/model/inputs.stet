// The proof that the real logs and sources give a Chain all that it requires, for every scenario.
import ../feed {
  Timed, as_entries, changes_in, entries_of, settling_marker, times_given, times_logged,
}
import ../matching { Click, Display, display_timings }
import ../messages { Outgoing, TenureId, times_sent }
import ../placement { owner_of, partition_of }
import ../scenario { Scenario, in_order }
import ../source { Entry, Route, Source }
import ../tenure { Event, Marker, Stream }
import ./chain { Chain, Records }
import ./flow { has_safe_markers, switch_count }

// Listens to what a source says to one partition's tenures, and follows it from each to the next.
type Listener { source: Source, route: Route }
  claim @source.routes.get(@route.tenure.partition) == @route

fn Listener.hear(edit self, entry: Entry) -> Event? {
  claim result == (old @source).event_for(entry, old @route)
  claim @source.stream == old @source.stream and @source.partitions == old @source.partitions
  claim @route.tenure.partition == old @route.tenure.partition
  claim @route.owner == if result is some(:switched(_, next)) { next } else { old @route.owner }

  event = first_event_to(@route, @source.handle(entry))
  if event is some(:switched(_, next)) {
    @route = Route { owner: next, tenure: @route.tenure.next() }
  }

  event
}

fn first_event_to(route: Route, outgoing: [Outgoing]) -> Event? {
  claim if result is some(event) {
    times_sent(outgoing, route.owner, route.tenure, event) > 0
  } else {
    every event: Event { times_sent(outgoing, route.owner, route.tenure, event) == 0 }
  }

  for item in outgoing {
    if item.to != :worker(route.owner) { continue }
    match item.message {
      :event(id, event) if id == route.tenure => return event
      :progress(ids, stream, marker) if ids.has(route.tenure) => return :progress(stream, marker)
      else => {}
    }
  }

  none
}

// Lists a partition's owners after its first, as these changes make them.
spec fn later_owners(first: Text, partition: Size, changes: [Entry]) -> [Text] {
  last = changes.last() else return []
  owners = later_owners(first, partition, changes[..changes.size - 1])
  if last is :change(workers) and owner_of(partition, workers) != (owners.last() else first) {
    owners + [owner_of(partition, workers)]
  } else {
    owners
  }
}

spec fn named_owners(events: [Event]) -> [Text] {
  claim result.size == switch_count(events)

  last = events.last() else return []
  owners = named_owners(events[..events.size - 1])
  if last is :switched(_, next) { owners + [next] } else { owners }
}

spec fn is_in(partition: Size, scenario: Scenario, display_id: Text) -> Bool {
  partition_of(display_id, scenario.partitions) == partition
}

// Says that an event is one of that stream's source's, and has no record that's made up.
spec fn is_genuine(event: Event, scenario: Scenario, stream: Stream) -> Bool {
  match event {
    :display(display) =>
      stream == :displays and times_given(scenario, stream, :display(display)) > 0
    :click(_) => stream == :clicks
    :progress(of, _) | :switched(of, _) => of == stream
    :handed_over(_, _) => false
  }
}

// Returns all that a stream's source says about a partition, in order.
fn events_for(scenario: Scenario, stream: Stream, partition: Size) -> List<Event> {
  require partition < scenario.partitions

  claim has_safe_markers(result, scenario.rule)
  claim if stream == :displays {
    every click in scenario.clicks {
      result.has(:progress(stream, settling_marker(scenario.rule, click)))
    }
  }

  claim every event in result { is_genuine(event, scenario, stream) }
  claim every display: Display {
    if is_in(partition, scenario, display.id) {
      result.count_of(:display(display)) == times_given(scenario, stream, :display(display))
    }
  }

  claim every click: Click {
    given = times_given(scenario, stream, :click(click))
    result.count_of(:click(click))
      == if is_in(partition, scenario, click.display_id) { given } else { 0 }
  }

  // This doesn't depend on the stream, so both sources take a partition through the same owners.
  claim named_owners(result) == later_owners(
    owner_of(partition, scenario.workers),
    partition,
    as_entries(in_order(scenario.changes)),
  )

  log = feed.log_of(scenario, stream)
  spec first = owner_of(partition, scenario.workers)
  var listener = Listener {
    source: Source(stream, scenario.partitions, scenario.workers),
    route: Route {
      owner: owner_of(partition, scenario.workers),
      tenure: TenureId { partition, term: 0 },
    },
  }

  var events = List<Event>()
  for at, timed in log {
    invariant listener.source.stream == stream and listener.source.partitions == scenario.partitions
    invariant listener.route.tenure.partition == partition
    invariant every event in events { is_genuine(event, scenario, stream) }
    invariant every event in events {
      if event is :progress(_, marker) {
        every later in at..log.size { not log[later].entry.is_before(marker, scenario.rule) }
      }
    }

    invariant has_safe_markers(events, scenario.rule)
    invariant every marker: Marker {
      events.count_of(:progress(stream, marker)) == times_logged(log[..at], :progress(marker))
    }

    invariant every display: Display {
      if is_in(partition, scenario, display.id) {
        events.count_of(:display(display)) == times_logged(log[..at], :display(display))
      }
    }

    invariant every click: Click {
      logged = times_logged(log[..at], :click(click))
      events.count_of(:click(click))
        == if is_in(partition, scenario, click.display_id) { logged } else { 0 }
    }

    invariant listener.route.owner == (named_owners(events).last() else first)
    invariant named_owners(events)
      == later_owners(first, partition, entries_of(changes_in(log[..at])))

    prove times_logged(log, timed.entry) > 0
    if listener.hear(timed.entry) is some(event) { events.push(event) }
  }

  events
}

// Starts the chain for any partition of any scenario that can be read.
pub fn chain_for(scenario: Scenario, partition: Size) -> Chain {
  require partition < scenario.partitions
  proved require scenario.has_unique_ids()
  claim result.records.rule == scenario.rule
  claim every display: Display {
    (result.records.shown.get(display.id) == display.timing()) == scenario.displays.has(display)
  }

  claim every click: Click {
    result.records.clicks.has(click)
      == (scenario.clicks.has(click) and is_in(partition, scenario, click.display_id))
  }

  clicks = scenario.clicks.filter(
    click => partition_of(click.display_id, scenario.partitions) == partition
  )
  records = Records {
    rule: scenario.rule,
    shown: display_timings(scenario.displays),
    clicks: Set.of(clicks),
  }

  prove every display: Display {
    (records.shown.get(display.id) == display.timing())
      == (times_given(scenario, :displays, :display(display)) > 0)
  }

  prove every click: Click {
    times_given(scenario, :clicks, :click(click)) == Int(scenario.clicks.has(click))
  }

  Chain(
    records,
    events_for(scenario, :displays, partition),
    events_for(scenario, :clicks, partition),
  )
}
