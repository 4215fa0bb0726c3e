// Turns a scenario into the log that each source reads: its records as they arrive, its progress
// markers, and the worker changes.
import ./matching { Ticks, max_ticks }
import ./scenario { Change, Scenario }
import ./source { Entry }
import ./tenure { Marker, Stream }

// The marker of a stream that has ended.
pub const end_marker: Marker = max_ticks + 1

// An entry, and the tick from which the source can read it.
pub data Timed { tick: Int, entry: Entry }

type Arrival { tick: Int, time: Ticks, entry: Entry }

pub fn log_of(scenario: Scenario, stream: Stream) -> List<Timed> {
  var log = switches(scenario.changes, stream)
  log.append(with_markers(arrivals(scenario, stream)))

  // The sort is stable, so a change applies to the records of its own tick.
  log.sort_by_int(timed => timed.tick)
  log
}

// Both streams must make the same changes in the same order, so a change waits for earlier ones.
fn switches(changes: [Change], stream: Stream) -> List<Timed> {
  var log = List<Timed>(), tick = 0
  for change in changes.sorted_by(change => change.time) {
    lag = match stream {
      :displays => change.display_lag
      :clicks => change.click_lag
    }

    tick = max(tick, change.time + lag)
    log.push(Timed { tick, entry: :change(change.workers) })
  }

  log
}

fn arrivals(scenario: Scenario, stream: Stream) -> List<Arrival> {
  match stream {
    :displays => scenario.displays.map(each => {
      Arrival {
        tick: each.record.time + each.delay,
        time: each.record.time,
        entry: :display(each.record),
      }
    })
    :clicks => scenario.clicks.map(each => {
      Arrival {
        tick: each.record.time + each.delay,
        time: each.record.time,
        entry: :click(each.record),
      }
    })
  }
}

// Puts the records in order of arrival, with a marker after each tick that lets it advance.
fn with_markers(take records: List<Arrival>) -> List<Timed> {
  records.sort_by_int(record => record.tick)
  markers = earliest_times(records.map(record => record.time))
  var marker = markers[0], log: List<Timed> = [Timed { tick: 0, entry: :progress(markers[0]) }]
  for at, record in records {
    log.push(Timed { tick: record.tick, entry: record.entry })
    ends_tick = records.get(at + 1)?.tick != record.tick
    if ends_tick and markers[at + 1] > marker {
      marker = markers[at + 1]
      log.push(Timed { tick: record.tick, entry: :progress(marker) })
    }
  }

  log
}

// For each position in the stream, and its end, returns the earliest time that's still to come.
fn earliest_times(times: [Ticks]) -> List<Marker> {
  claim result.size == times.size + 1 and result[times.size] == end_marker

  // A marker never passes a record that's still to come.
  claim every at in 0..times.size {
    every later in at..times.size { result[at] <= times[later] }
  }

  var markers = List.filled(times.size + 1, end_marker)
  for at in reverse 0..times.size { markers[at] = min(times[at], markers[at + 1]) }
  markers
}
