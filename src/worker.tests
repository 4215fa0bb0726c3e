import sim
import ./matching { Click, Display, Verdict }
import ./tenure { Stream }

const display = Display { time: 100, id: "d" }
const click = Click { time: 110, id: "c", display_id: "d" }

fn term(term: Size) -> TenureId { TenureId { partition: 3, term } }

fn to_bo(event: Event) -> Outgoing {
  Outgoing { to: :worker("bo"), message: :event(term(1), event) }
}

test "a tenure's records go to the next term, and then it's dropped" {
  var ann = Worker(Rule { window: 30 })
  expect ann.handle(:event(term(0), :display(display))) == []
  expect ann.handle(:progress(Frozen.of([term(0)]), :displays, 101)) == []
  expect ann.handle(:event(term(0), :switched(:displays, "bo")))
    == [to_bo(:display(display)), to_bo(:handed_over(:displays, 101))]
  expect ann.tenures.size == 1
  expect ann.handle(:event(term(0), :switched(:clicks, "bo"))) == [to_bo(:handed_over(:clicks, 0))]
  expect ann.tenures.is_empty()
}

test "a worker that gets a partition back doesn't mistake its old tenure for the new one" {
  var ann = Worker(Rule { window: 30 })
  expect ann.handle(:event(term(0), :display(display))) == []
  expect ann.handle(:event(term(2), :click(click))) == []
  expect ann.handle(:progress(Frozen.of([term(2)]), :displays, 999)) == []
  expect ann.record_count() == 2

  _ = ann.handle(:event(term(0), :switched(:displays, "bo")))
  expect ann.handle(:event(term(2), :display(display)))
    == [Outgoing { to: :collector, message: :verdict(Verdict { click, outcome: :matched }) }]
}

// The ways in which a worker comes to hold a great deal for a while.
type Crowd = displays | stray_clicks | clicks_on_one_display | early_clicks | late_clicks | tenures

// Returns what happens to one member of a crowd, first and last.
fn Crowd.events(self, time: Int, number: Size) -> (List<Event>, List<Event>) {
  id = "{time}.{number}"
  shown = Event.display(Display { time, id })
  match self {
    :displays => ([shown], [])
    :stray_clicks => ([:click(Click { time, id, display_id: id })], [])
    :clicks_on_one_display => {
      is_straggler = number == 0
      (
        [
          :click(Click {
            time: if is_straggler { 1_000_000 } else { time },
            id,
            display_id: "{time}",
          }),
        ],
        [],
      )
    }
    :early_clicks => ([:click(Click { time, id, display_id: id })], [shown])
    :late_clicks => ([shown, :click(Click { time: time + 35, id, display_id: id })], [])
    :tenures => (
      Stream.all.map(stream => Event.switched(stream, "bo")),
      Stream.all.map(stream => Event.handed_over(stream, 0)),
    )
  }
}

type Crowds = List<Crowd> where it.size <= 4

// A node takes a snapshot as often as it can afford to, going by what it holds.
test "what it costs to copy a worker depends on what it holds, and not on what it once held" (
  crowds: Crowds,
  has_wait: Bool,
) {
  set_time_limit(120s)
  var ann =
    Worker(Rule { window: 30, keep: 10, wait_for_displays: if has_wait { 50 } else { none } })
  for round, crowd in crowds {
    time = 1000 * round
    members = List.filled_by(3000, number => {
      (term(if crowd == :tenures { 1 + number } else { 0 }), crowd.events(time, number))
    })

    for (id, (first, _)) in members {
      for event in first { _ = ann.handle(:event(id, event)) }
    }

    for (id, (_, last)) in members {
      for event in last { _ = ann.handle(:event(id, event)) }
    }

    for stream in [Stream.clicks, :displays] {
      _ = ann.handle(:event(term(0), :progress(stream, time + 500)))
    }

    expect ann.record_count() <= crowds.size and ann.tenures.size == 1
    var snapshots = List<Worker>()
    expect sim.bytes_allocated(() => snapshots.push(copy ann)) < 8000
  }
}
