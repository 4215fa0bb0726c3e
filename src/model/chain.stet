// The proof that a partition's chain of tenures gives a single worker's verdicts. The program
// doesn't call this module, but the tenures that it runs are the real ones.
//
// A tenure has up to four queues of events: for each stream, one from the source and one from the
// previous owner. Links deliver each queue once and in order, and a Chain lets them interleave in
// any way. A tenure never hears from a later one, so running each to its end before the next starts
// leaves out no order in which any of them could get its events.
import ../feed { settling_marker }
import ./flow { Flow, Sender, is_log, switch_count }
import ../join { is_fair, times_judged }
import ../matching { Click, Display, Rule, Timing, Verdict }
import ../tenure { Event, Stream, Tenure }

// All the displays, as a single worker would have them, and one partition's clicks.
pub data Records { rule: Rule, shown: Map<Text, Timing>, clicks: Set<Click> }

pub type Chain {
  pub readonly records: Records,
  pub readonly verdicts: List<Verdict> = [],
  tenure: Tenure,
  displays: Flow,
  clicks: Flow,
}
  // Each verdict is the one that a single worker would give.
  claim every verdict in @verdicts { is_fair(verdict, @records.rule, @records.shown) }

  // Each click is in just one place: it has been judged, it's held, or it's on its way.
  claim every click: Click {
    times_judged(@verdicts, click) + @tenure.join.times_held(click) + @clicks.copies(:click(click))
      == Int(@records.clicks.has(click))
  }

  // A display is held or on its way for as long as a click that has no verdict could use it.
  claim every click: Click {
    id = click.display_id
    if @records.shown.get(id) is some(shown) and @could_use(click, shown) {
      @tenure.join.displays.has(id) or @displays.copies(:display(Display.of(id, shown))) > 0
    }
  }

  // The rest is what it takes to carry those three from one step to the next.
  claim @tenure.join.rule == @records.rule
  claim @displays.rule == @records.rule and @clicks.rule == @records.rule
  claim every id: Text {
    if @tenure.join.displays.get(id) is some(shown) { @records.shown.get(id) == shown }
  }

  claim @displays.feeds(@tenure.display_lane, :displays, @records.shown)
  claim @clicks.feeds(@tenure.click_lane, :clicks, @records.shown)
  claim @displays.drains(@tenure.display_lane, :displays, @records.shown)
  claim @clicks.drains(@tenure.click_lane, :clicks, @records.shown)
  claim if @tenure.display_lane.is_over() { @tenure.holds_none_of(:displays) }
  claim if @tenure.click_lane.is_over() { @tenure.holds_none_of(:clicks) }

  // These keep a click from waiting for ever.
  claim @displays.terms_left(@tenure.display_lane) == @clicks.terms_left(@tenure.click_lane)
  claim every click in @records.clicks {
    @displays.will_reach(@tenure.display_lane, :displays, settling_marker(@records.rule, click))
  }

  claim every click: Click {
    if @tenure.has_both_streams() and @tenure.join.holds(click) {
      @records.rule.due(click.timing()) >= @tenure.display_lane.marker
    }
  }

// Says that a click has no verdict yet, and isn't too long after `shown` for that to matter.
spec fn Chain.could_use(self, click: Click, shown: Timing) -> Bool {
  @records.clicks.has(click)
    and times_judged(@verdicts, click) == 0
    and @records.rule.could_use(click.timing(), shown)
}

// `displays` and `clicks` are all that the two sources will say about the partition.
pub fn Chain.new(records: Records, displays: [Event], clicks: [Event]) -> Chain {
  proved require is_log(displays, :displays, records.shown, records.rule)
  proved require is_log(clicks, :clicks, records.shown, records.rule)
  proved require every click in records.clicks {
    id = click.display_id
    if records.shown.get(id) is some(shown) { displays.has(:display(Display.of(id, shown))) }
  }

  proved require every click: Click {
    clicks.count_of(:click(click)) == Int(records.clicks.has(click))
  }

  proved require switch_count(displays) == switch_count(clicks)
  proved require every click in records.clicks {
    displays.has(:progress(:displays, settling_marker(records.rule, click)))
  }

  claim identical(result.records, records)

  Chain {
    records,
    tenure: Tenure(records.rule, is_first: true),
    displays: Flow { rule: records.rule, log: displays },
    clicks: Flow { rule: records.rule, log: clicks },
  }
}

// Gives the tenure the next event in one of its queues, if there is one.
pub fn Chain.deliver(edit self, stream: Stream, sender: Sender) {
  claim identical(@records, old @records)

  lane = if stream == :displays { @tenure.display_lane } else { @tenure.click_lane }
  edit queues = if stream == :displays { @displays } else { @clicks }
  event = queues.next_event(sender, lane, stream, @records.shown) else return
  prove queues.outgoing.is_empty()
  effects = @tenure.handle(event)
  if effects.handover is some(handover) { queues.outgoing = handover.events() }

  prove every click: Click {
    queues.outgoing.count_of(:click(click)) == effects.times_handed_over(click)
  }

  // If the tenure gave up on a click, a display that matters would be behind the displays' marker.
  prove every verdict in effects.verdicts { is_fair(verdict, @records.rule, @records.shown) } by {
    click = verdict.click
    prove times_judged(effects.verdicts, click) > 0
    prove @records.clicks.has(click) and times_judged(@verdicts, click) == 0
    if verdict.outcome != :matched
        and @records.shown.get(click.display_id) is some(shown)
        and @records.rule.display_mark(shown) <= @records.rule.due(click.timing()) {
      display = Display.of(click.display_id, shown)
      prove not @displays.log.has(:display(display))
      prove @displays.copies(:display(display)) == 0
    }
  }

  @verdicts.extend(effects.verdicts)

  // If the tenure dropped a display, a click that could use it would be behind the clicks' marker.
  prove every click: Click {
    id = click.display_id
    if @records.shown.get(id) is some(shown) and @could_use(click, shown) {
      @tenure.join.displays.has(id) or @displays.copies(:display(Display.of(id, shown))) > 0
    }
  } by {
    if @records.shown.get(click.display_id) is some(shown) {
      prove (old self).could_use(click, shown)
      if @tenure.has_both_streams()
          and @records.rule.has_expired(shown, @tenure.click_lane.marker) {
        prove not @clicks.log.has(:click(click))
        prove @tenure.join.holds(click)
      }

      if effects.handover is some(handover) and handover.displays.get(click.display_id) == shown {
        prove @displays.outgoing.has(:display(Display.of(click.display_id, shown)))
      }
    }
  }
}

// Moves on to the next tenure, if this one has handed over both streams.
pub fn Chain.start_next_term(edit self) {
  claim identical(@records, old @records)

  if not @tenure.is_over() { return }
  @tenure = Tenure(@records.rule, is_first: false)
  @displays.incoming = replace(edit @displays.outgoing, [])
  @clicks.incoming = replace(edit @clicks.outgoing, [])
}

// Returns true if neither kind of step has anything to do.
pub fn Chain.is_at_rest(self) -> Bool {
  // A chain never gets stuck: it only comes to rest once each click has exactly one verdict.
  claim if result {
    every click: Click {
      times_judged(@verdicts, click) == Int(@records.clicks.has(click))
    }
  }

  not @tenure.is_over()
    and not @displays.has_event_for(@tenure.display_lane)
    and not @clicks.has_event_for(@tenure.click_lane)
}

// A tenure only gives up on a record while it has both streams. No handover is on its way then, and
// it holds every display before its marker that a click could still use.
pub proof fn nothing_is_pending(chain: Chain, click: Click) {
  require chain.tenure.has_both_streams()

  claim every queues in [chain.displays, chain.clicks] {
    queues.incoming.is_empty() and queues.outgoing.is_empty()
  }

  claim if chain.records.shown.get(click.display_id) is some(shown)
      and chain.could_use(click, shown)
      and chain.records.rule.display_mark(shown) < chain.tenure.display_lane.marker {
    chain.tenure.join.displays.get(click.display_id) == shown
  }
}
