// The handover protocol.
//
// A tenure is one worker's spell as the owner of one partition. A partition's tenures form a chain,
// and each stream moves down that chain at its own pace, taking its records and its marker along.
// So the displays may be several owners ahead of the clicks, or behind them. A match is final
// wherever the two records meet, but a tenure gives up on a record only while it has both streams.
import ./join { Join, is_fair, times_judged }
import ./matching { Click, Display, Rule, Timing, Verdict }

pub type Stream = displays | clicks

// A stream's marker says that all of its records with earlier times have been sent. If the stream
// has a wait, it says that of the records with earlier arrivals.
pub type Marker = Int

// A record may come from its source or in a handover. Each sender's events arrive once, in order.
pub type Event =
  | display(Display)
  | click(Click)
  | progress(Stream, Marker)      // The source's marker has advanced.
  | switched(Stream, next: Text)  // The source has sent this tenure its last record.
  | handed_over(Stream, Marker)   // So has the previous owner, and this was its marker.

// One stream's place in a tenure.
pub data Lane {
  is_inherited: Bool,  // The previous owner's handover is complete, or there's no such owner.
  marker: Marker = 0,
  next_owner: Text? = none,
}

// Whether the records before the marker have all come here, and the rest are still coming.
pub fn Lane.is_here(self) -> Bool { @is_inherited and @next_owner is none }

// Whether nothing more will come, which is when the stream is handed over.
pub fn Lane.is_over(self) -> Bool { @is_inherited and @next_owner is not none }

// One stream's records and marker, on their way to the next owner.
pub data Handover {
  to: Text,
  stream: Stream,
  marker: Marker,
  displays: Map<Text, Timing> = Map(),
  clicks: List<Click> = [],
}

pub data Effects { verdicts: List<Verdict> = [], handover: Handover? = none }

pub type Tenure {
  pub readonly join: Join,
  pub readonly display_lane: Lane,
  pub readonly click_lane: Lane,
}

pub fn Tenure.new(rule: Rule, is_first: Bool) -> Tenure {
  claim result.is_new(rule, is_first)

  lane = Lane { is_inherited: is_first }
  Tenure { join: Join(rule), display_lane: lane, click_lane: lane }
}

pub spec fn Tenure.is_new(self, rule: Rule, is_first: Bool) -> Bool {
  lane = Lane { is_inherited: is_first, marker: 0, next_owner: none }
  @join.rule == rule
    and @display_lane == lane
    and @click_lane == lane
    and @holds_none_of(:displays)
    and @holds_none_of(:clicks)
}

pub spec fn Tenure.holds_none_of(self, stream: Stream) -> Bool {
  match stream {
    :displays => every id: Text { not @join.displays.has(id) }
    :clicks => every click: Click { not @join.holds(click) }
  }
}

pub fn Tenure.is_over(self) -> Bool { @display_lane.is_over() and @click_lane.is_over() }

fn Tenure.lane(self, stream: Stream) -> edit Lane {
  match stream {
    :displays => @display_lane
    :clicks => @click_lane
  }
}

pub spec fn Effects.times_handed_over(self, click: Click) -> Int {
  if @handover is some(handover) { handover.clicks.count(each => each == click) } else { 0 }
}

// Returns the timing of a display that's held, or that comes in `event`.
spec fn Tenure.shown(self, event: Event, id: Text) -> Timing? {
  if event is :display(display) and display.id == id {
    display.timing()
  } else {
    @join.displays.get(id)
  }
}

pub spec fn Tenure.has_both_streams(self) -> Bool {
  [@display_lane, @click_lane].all(lane => lane.is_inherited and lane.next_owner is none)
}

// Returns the lane once it has learned what `event` says about its stream, and nothing else.
pub spec fn Lane.after(self, stream: Stream, event: Event) -> Lane {
  match event {
    :progress(of, marker) if of == stream => Lane { ..self, marker: max(@marker, marker) }
    :switched(of, next) if of == stream => Lane { ..self, next_owner: next }
    :handed_over(of, marker) if of == stream => {
      Lane { ..self, is_inherited: true, marker: max(@marker, marker) }
    }
    else => self
  }
}

// Says that a stream is handed over just as its lane comes to an end, to the owner that its source
// named, and with the lane's own marker.
spec fn Effects.hands_over_when_due(self, stream: Stream, before: Lane, after: Lane) -> Bool {
  if @handover is some(handover) and handover.stream == stream {
    after.is_inherited and after.next_owner == handover.to and handover.marker == after.marker
  } else {
    not (after.is_inherited and after.next_owner is not none)
      or (before.is_inherited and before.next_owner is not none)
  }
}

pub fn Tenure.handle(edit self, event: Event) -> Effects {
  spec rule = old @join.rule

  claim @join.rule == rule
  claim @display_lane == (old @display_lane).after(:displays, event)
  claim @click_lane == (old @click_lane).after(:clicks, event)

  // A click that's held or arrives goes one way: it's judged, it's handed over or it's kept.
  claim every click: Click {
    judged = times_judged(result.verdicts, click)
    arrived = if event == :click(click) { 1 } else { 0 }
    before = (old @join).times_held(click) + arrived
    if before <= 1 {
      judged + result.times_handed_over(click) + @join.times_held(click) == before
    }
  }

  // A verdict follows the matching rule, for the displays that this tenure has.
  claim every verdict in result.verdicts {
    shown = (old self).shown(event, verdict.click.display_id)
    verdict.outcome == rule.judge(verdict.click.timing(), shown)
  }

  // No click is given up on while a handover is pending or its display could still come.
  claim every verdict in result.verdicts {
    verdict.outcome == :matched
      or (@has_both_streams() and rule.due(verdict.click.timing()) < @display_lane.marker)
  }

  // After that, it doesn't wait.
  claim every click: Click {
    if @has_both_streams() and @join.holds(click) {
      rule.due(click.timing()) >= @display_lane.marker
    }
  }

  // A display is kept or handed over, unless no click that's waiting or still to come can use it.
  claim every id: Text {
    if (old self).shown(event, id) is some(shown) {
      @join.displays.get(id) == shown
        or (result.handover is some(handover) and handover.displays.get(id) == shown)
        or (@has_both_streams()
          and rule.has_expired(shown, @click_lane.marker)
          and every click: Click {
            if @join.holds(click) and (click.display_id == id or not rule.has_any_wait()) {
              not rule.could_use(click.timing(), shown)
            }
          })
    }
  }

  // No display is made up, or has its timing changed.
  claim every id: Text {
    if @join.displays.get(id) is some(shown) { (old self).shown(event, id) == shown }
  }

  claim result.hands_over_when_due(:displays, old @display_lane, @display_lane)
  claim result.hands_over_when_due(:clicks, old @click_lane, @click_lane)

  // Only a sender's last event sets off a handover, which takes all of one stream's records and
  // none of the other's.
  claim if result.handover is some(handover) {
    (event is :switched(stream, _) | :handed_over(stream, _) and stream == handover.stream)
      and @holds_none_of(handover.stream)
      and match handover.stream {
        :displays => identical(handover.displays, old @join.displays) and handover.clicks.is_empty()
        :clicks => handover.displays.is_empty()
      }
  }

  var verdicts = List<Verdict>()
  match event {
    :display(display) => verdicts = @join.add_display(display)
    :click(click) => verdicts = @join.add_click(click)
    :progress(stream, marker) => @lane(stream).advance(marker)
    :switched(stream, next) => {
      @lane(stream).next_owner = next
      if @lane(stream).is_over() { return Effects { handover: @hand_over(stream, next) } }
    }
    :handed_over(stream, marker) => {
      @lane(stream).advance(marker)
      @lane(stream).is_inherited = true
      if @lane(stream).next_owner is some(next) {
        return Effects { handover: @hand_over(stream, next) }
      }
    }
  }

  if @display_lane.is_here() and @click_lane.is_here() {
    verdicts.append(@join.judge_clicks_before(@display_lane.marker))
    @join.forget_displays(@forgetting_marker())
  }

  @join.shrink()
  Effects { verdicts }
}

// Without waits, a display is kept until both streams have passed it. With one, the displays'
// marker is left out, since it may be held up by a slow display, or count in other terms than the
// clicks'.
fn Tenure.forgetting_marker(self) -> Int {
  if @join.rule.has_any_wait() {
    @click_lane.marker
  } else {
    min(@display_lane.marker, @click_lane.marker)
  }
}

// The source's marker may overtake the one in a handover, so the later of them counts.
fn Lane.advance(edit self, marker: Marker) { @marker = max(@marker, marker) }

fn Tenure.hand_over(edit self, stream: Stream, to: Str) -> Handover {
  marker = @lane(stream).marker
  match stream {
    :displays => Handover { to, stream, marker, displays: @join.take_displays() }
    :clicks => Handover { to, stream, marker, clicks: @join.take_clicks() }
  }
}

// Returns the events that the next owner has to be sent, in order.
pub fn Handover.events(self) -> List<Event> {
  claim result.size == @displays.size + @clicks.size + 1
  claim every id, shown in @displays { result.has(:display(Display.of(id, shown))) }
  claim every click in @clicks { result.has(:click(click)) }
  claim every click: Click {
    result.count_of(:click(click)) == @clicks.count(each => each == click)
  }

  claim result.last() == :handed_over(@stream, @marker)
  claim every at in 0..result.size - 1 {
    match result[at] {
      :display(display) => @displays.get(display.id) == display.timing()
      :click(click) => @clicks.has(click)
      else => false
    }
  }

  var events = @displays.map((id, shown) => Event.display(Display.of(id, shown)))
  for click in @clicks { events.push(:click(click)) }
  events.push(:handed_over(@stream, @marker))
  events
}
