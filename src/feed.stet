// Turns a scenario into the log that each source reads: its records as they arrive, its progress
// markers, and the worker changes.
import ./matching { Click, Rule, Ticks, Timing, max_ticks }
import ./scenario { Change, Scenario, in_order }
import ./source { Entry }
import ./tenure { Marker, Stream }

// The marker of a stream that has ended. One with a wait never does, and its clock may pass this.
pub const end_marker: Marker = max_ticks + 1

// An entry, and the tick from which the source can read it.
pub data Timed { tick: Int, entry: Entry }

type Arrival { timing: Timing, entry: Entry }
  claim match @entry {
    :display(display) => display.timing() == @timing
    :click(click) => click.timing() == @timing
    :progress(_) | :change(_) => false
  }

pub fn has_wait_for(rule: Rule, stream: Stream) -> Bool {
  match stream {
    :displays => rule.wait_for_displays is not none
    :clicks => rule.wait_for_clicks is not none
  }
}

// Counts the scenario's lines that give this record of the stream.
pub spec fn times_given(scenario: Scenario, stream: Stream, record: Entry) -> Int {
  match stream {
    :displays => scenario.displays.count(each => record == :display(each))
    :clicks => scenario.clicks.count(each => record == :click(each))
  }
}

pub spec fn times_logged(log: [Timed], entry: Entry) -> Int {
  log.count(timed => timed.entry == entry)
}

pub spec fn entries_of(log: [Timed]) -> [Entry] { log.map(timed => timed.entry) }

pub spec fn changes_in(log: [Timed]) -> [Timed] { log.filter(timed => timed.entry is :change(_)) }

pub spec fn as_entries(changes: [Change]) -> [Entry] {
  changes.map(change => Entry.change(change.workers))
}

// Says that no record comes after a marker that has passed it.
pub spec fn has_safe_markers(log: [Timed], rule: Rule) -> Bool {
  every later in 0..log.size {
    every at in 0..later {
      if log[at].entry is :progress(marker) { not log[later].entry.is_before(marker, rule) }
    }
  }
}

// Says that each marker is its own tick, and that there's one at each of these.
pub spec fn keeps_time(log: [Timed], ticks: [Int]) -> Bool {
  (every timed in log {
    if timed.entry is :progress(marker) { marker == timed.tick }
  }) and every tick in ticks { times_logged(log, :progress(tick)) > 0 }
}

// Returns a marker of the displays' that lets the click be given up on.
pub fn settling_marker(rule: Rule, click: Click) -> Marker {
  claim result > rule.due(click.timing())

  if rule.click_deadline(click.timing()) is some(deadline) { deadline + 1 } else { end_marker }
}

pub fn log_of(scenario: Scenario, stream: Stream) -> List<Timed> {
  claim has_safe_markers(result, scenario.rule)

  // A stream either ends, or passes each of the other's deadlines and never gets ahead of the
  // clock.
  claim if has_wait_for(scenario.rule, stream) {
    keeps_time(result, ticks_past_deadlines(scenario, stream))
  } else {
    times_logged(result, :progress(end_marker)) > 0
  }

  // So no click waits for ever.
  claim if stream == :displays {
    every click in scenario.clicks {
      times_logged(result, :progress(settling_marker(scenario.rule, click))) > 0
    }
  }

  claim every entry: Entry {
    if entry.is_record() {
      times_logged(result, entry) == times_given(scenario, stream, entry)
    }
  }

  // Both streams make the same changes in the same order.
  claim entries_of(changes_in(result)) == as_entries(in_order(scenario.changes))

  records = arrivals(scenario, stream)
  marked = if has_wait_for(scenario.rule, stream) {
    with_clock(records, ticks_past_deadlines(scenario, stream))
  } else {
    with_markers(records)
  }

  merged(switches(scenario.changes, stream), marked)
}

// Merges two logs by their ticks. A change goes first in a tie, so it applies to its tick's
// records.
fn merged(changes: [Timed], take others: List<Timed>) -> List<Timed> {
  proved require every timed in changes { timed.entry is :change(_) }
  proved require every timed in others { timed.entry is not :change(_) }
  claim every rule: Rule {
    if has_safe_markers(others, rule) { has_safe_markers(result, rule) }
  }

  claim changes_in(result) == changes
  claim every timed: Timed {
    timed.entry is :change(_) or result.has(timed) == others.has(timed)
  }

  claim every entry: Entry {
    entry is :change(_) or times_logged(result, entry) == times_logged(others, entry)
  }

  var log = List<Timed>(), made = 0
  for at, timed in take others {
    invariant made <= changes.size and changes_in(log) == changes[..made]
    invariant every entry: Entry {
      entry is :change(_) or times_logged(log, entry) == times_logged((old others)[..at], entry)
    }

    rest = changes[made..]
    due = rest.find_where(change => change.tick > timed.tick) else rest.size
    log.extend(rest[..due])
    made += due
    log.push(timed)
  }

  log.extend(changes[made..])
  log
}

// Both streams must make the same changes in the same order, so a change waits for earlier ones.
fn switches(changes: [Change], stream: Stream) -> List<Timed> {
  claim entries_of(result) == as_entries(in_order(changes))
  claim every timed in result { timed.entry is :change(_) }

  var log = List<Timed>(), tick = 0
  ordered = in_order(changes)
  for at, change in ordered {
    invariant entries_of(log) == as_entries(ordered[..at])

    lag = match stream {
      :displays => change.display_lag
      :clicks => change.click_lag
    }

    tick = max(tick, change.time + lag)
    log.push(Timed { tick, entry: :change(change.workers) })
  }

  log
}

fn arrivals(scenario: Scenario, stream: Stream) -> List<Arrival> {
  claim every entry: Entry {
    result.count(each => each.entry == entry) == times_given(scenario, stream, entry)
  }

  match stream {
    :displays =>
      scenario.displays.map(each => Arrival { timing: each.timing(), entry: :display(each) })
    :clicks => scenario.clicks.map(each => Arrival { timing: each.timing(), entry: :click(each) })
  }
}

// Returns the tick after each deadline of the other stream's records, which wait for this one.
pub fn ticks_past_deadlines(scenario: Scenario, stream: Stream) -> List<Int> {
  rule = scenario.rule
  deadlines = match stream {
    :displays => scenario.clicks.filter_map(click => rule.click_deadline(click.timing()))
    :clicks => scenario.displays.filter_map(display => rule.display_deadline(display.timing()))
  }

  deadlines.map(deadline => deadline + 1)
}

// Puts the records in order of arrival, among markers that follow the clock. A live source would
// send one at every tick. Only those that pass a deadline change anything, so the rest are left
// out, and a long wait passes in one step.
fn with_clock(take records: List<Arrival>, ticks: [Int]) -> List<Timed> {
  claim every rule: Rule {
    if (every record in records { not record.entry.is_before(record.timing.arrival(), rule) }) {
      has_safe_markers(result, rule)
    }
  }

  claim keeps_time(result, ticks)
  claim every timed in result { timed.entry is not :change(_) }
  claim every entry: Entry {
    if entry.is_record() {
      times_logged(result, entry) == records.count(each => each.entry == entry)
    }
  }

  var markers = Set.of(ticks)
  markers.add(0)

  var log = markers.map(tick => Timed { tick, entry: :progress(tick) })
  for record in take records {
    log.push(Timed { tick: record.timing.arrival(), entry: record.entry })
  }

  log.sort_by_int(timed => timed.tick)
  log
}

// Puts the records in order of arrival, with a marker after each tick that lets it advance.
fn with_markers(take records: List<Arrival>) -> List<Timed> {
  claim every rule: Rule { has_safe_markers(result, rule) }
  claim times_logged(result, :progress(end_marker)) > 0
  claim every timed in result { timed.entry is not :change(_) }
  claim every entry: Entry {
    if entry.is_record() {
      times_logged(result, entry) == records.count(each => each.entry == entry)
    }
  }

  records.sort_by_int(record => record.timing.arrival())
  markers = earliest_times(records.map(record => record.timing.time))
  var marker = markers[0], log: List<Timed> = [Timed { tick: 0, entry: :progress(markers[0]) }]
  for at, record in records {
    invariant every timed in log {
      if timed.entry is :progress(sent) { sent <= marker }
    }

    invariant every later in at..records.size { marker <= records[later].timing.time }
    invariant times_logged(log, :progress(marker)) > 0
    invariant at < records.size or marker == end_marker
    invariant every entry: Entry {
      if entry.is_record() {
        times_logged(log, entry) == records[..at].count(each => each.entry == entry)
      }
    }

    tick = record.timing.arrival()
    log.push(Timed { tick, entry: record.entry })
    ends_tick = records.get(at + 1)?.timing.arrival() != tick
    if ends_tick and markers[at + 1] > marker {
      marker = markers[at + 1]
      log.push(Timed { tick, entry: :progress(marker) })
    }
  }

  log
}

// For each position in the stream, and its end, returns the earliest time that's still to come.
fn earliest_times(times: [Ticks]) -> List<Marker> {
  claim result.size == times.size + 1 and result[times.size] == end_marker

  // A marker never passes a record that's still to come.
  claim every at in 0..times.size {
    every later in at..times.size { result[at] <= times[later] }
  }

  var markers = List.filled(times.size + 1, end_marker)
  for at in reverse 0..times.size { markers[at] = min(times[at], markers[at + 1]) }
  markers
}
