// One stream's events on their way to and from a tenure, for the proof in chain.stet.
import ../matching { Rule, Timing }
import ../tenure { Event, Lane, Marker, Stream }

pub type Sender = source | previous_owner

// The timing of each of the partition's displays, by its id.
type DisplayTimings = Map<Text, Timing>

pub data Flow {
  rule: Rule,                  // which says what the markers count in
  log: List<Event>,            // from the source, to this tenure and then the later ones
  incoming: List<Event> = [],  // from the previous tenure
  outgoing: List<Event> = [],  // to the next one
}

spec fn is_record(event: Event, stream: Stream, shown: DisplayTimings) -> Bool {
  match event {
    :display(display) => stream == :displays and shown.get(display.id) == display.timing()
    :click(_) => stream == :clicks
    else => false
  }
}

spec fn is_from_source(event: Event, stream: Stream, shown: DisplayTimings) -> Bool {
  is_record(event, stream, shown) or (event is :progress(of, _) | :switched(of, _) and of == stream)
}

spec fn ends_handover(event: Event, stream: Stream) -> Bool {
  event is :handed_over(of, _) and of == stream
}

spec fn is_before(event: Event, marker: Int, rule: Rule) -> Bool {
  match event {
    :display(display) => rule.display_mark(display.timing()) < marker
    :click(click) => rule.click_mark(click.timing()) < marker
    else => false
  }
}

// Says that no record comes after a marker that has passed it.
pub spec fn has_safe_markers(log: [Event], rule: Rule) -> Bool {
  every later in 0..log.size {
    every at in 0..later {
      if log[at] is :progress(_, marker) { not is_before(log[later], marker, rule) }
    }
  }
}

pub spec fn is_log(log: [Event], stream: Stream, shown: DisplayTimings, rule: Rule) -> Bool {
  has_safe_markers(log, rule) and every event in log { is_from_source(event, stream, shown) }
}

spec fn is_handover(events: [Event], stream: Stream, shown: DisplayTimings) -> Bool {
  events.size > 0
    and ends_handover(events[events.size - 1], stream)
    and every at in 0..events.size - 1 { is_record(events[at], stream, shown) }
}

pub spec fn switch_count(log: [Event]) -> Int { log.count(event => event is :switched(_, _)) }

// Returns the marker that the lane will have once its handover is in.
spec fn Flow.marker(self, lane: Lane) -> Int {
  if @incoming.last() is some(:handed_over(_, marker)) {
    max(marker, lane.marker)
  } else {
    lane.marker
  }
}

// Says that the lane is right about what's still to come to it.
pub spec fn Flow.feeds(self, lane: Lane, stream: Stream, shown: DisplayTimings) -> Bool {
  is_log(@log, stream, shown, @rule)
    and (if lane.is_inherited {
      @incoming.is_empty()
    } else {
      is_handover(@incoming, stream, shown)
    })
    and every event in @log { not is_before(event, @marker(lane), @rule) }
}

// Says that a handover has left, with the lane's marker, if and only if the lane is over.
pub spec fn Flow.drains(self, lane: Lane, stream: Stream, shown: DisplayTimings) -> Bool {
  if lane.is_over() {
    is_handover(@outgoing, stream, shown) and @outgoing.last() == :handed_over(stream, lane.marker)
  } else {
    @outgoing.is_empty()
  }
}

// Says that the lane has reached this marker, or that it's on its way.
pub spec fn Flow.will_reach(self, lane: Lane, stream: Stream, marker: Marker) -> Bool {
  @log.has(:progress(stream, marker)) or @marker(lane) >= marker
}

pub spec fn Flow.copies(self, event: Event) -> Int {
  @log.count_of(event) + @incoming.count_of(event) + @outgoing.count_of(event)
}

// Counts the tenures that the stream will reach after this one.
pub spec fn Flow.terms_left(self, lane: Lane) -> Int {
  switch_count(@log) + Int(lane.next_owner is not none)
}

// What a source says after it has switched is for later tenures.
pub fn Flow.has_event_for(self, lane: Lane) -> Bool {
  not @incoming.is_empty() or (lane.next_owner is none and not @log.is_empty())
}

// Removes the next event that the sender has for this lane.
pub fn Flow.next_event(
  edit self,
  sender: Sender,
  lane: Lane,
  stream: Stream,
  shown: DisplayTimings,
) -> Event? {
  proved require @feeds(lane, stream, shown)
  claim @rule == old @rule and @outgoing == old @outgoing
  claim every event: Event {
    @copies(event) + Int(result == event) == (old self).copies(event)
  }

  claim if result is none { self == old self }
  claim if result is some(event) {
    not lane.is_over() and (is_from_source(event, stream, shown) or ends_handover(event, stream))
  }

  claim if result is some(event) {
    next = lane.after(stream, event)
    @feeds(next, stream, shown)
      and @terms_left(next) == (old self).terms_left(lane)
      and every marker: Marker {
        if (old self).will_reach(lane, stream, marker) { @will_reach(next, stream, marker) }
      }
  }

  match sender {
    :source => if lane.next_owner is none { take_first(edit @log) } else { none }
    :previous_owner => take_first(edit @incoming)
  }
}

fn take_first(edit events: List<Event>) -> Event? {
  claim result == (old events).first()
  claim events == if result is none { old events } else { (old events)[1..] }
  claim every event: Event {
    events.count_of(event) + Int(result == event) == (old events).count_of(event)
  }

  claim switch_count(events) + Int(result is some(:switched(_, _))) == switch_count(old events)

  if events.is_empty() { none } else { events.remove(0) }
}
