import ./matching { Click, Display, Verdict }

const display = Display { time: 100, id: "d" }
const click = Click { time: 110, id: "c", display_id: "d" }

fn term(term: Size) -> TenureId { TenureId { partition: 3, term } }

fn to_bo(event: Event) -> Outgoing {
  Outgoing { to: :worker("bo"), message: :event(term(1), event) }
}

test "a tenure's records go to the next term, and then it's dropped" {
  var ann = Worker(Window { length: 30 })
  expect ann.handle(:event(term(0), :display(display))) == []
  expect ann.handle(:progress(Frozen.of([term(0)]), :displays, 101)) == []
  expect ann.handle(:event(term(0), :switched(:displays, "bo")))
    == [to_bo(:display(display)), to_bo(:handed_over(:displays, 101))]
  expect ann.tenures.size == 1
  expect ann.handle(:event(term(0), :switched(:clicks, "bo"))) == [to_bo(:handed_over(:clicks, 0))]
  expect ann.tenures.is_empty()
}

test "a worker that gets a partition back doesn't mistake its old tenure for the new one" {
  var ann = Worker(Window { length: 30 })
  expect ann.handle(:event(term(0), :display(display))) == []
  expect ann.handle(:event(term(2), :click(click))) == []
  expect ann.handle(:progress(Frozen.of([term(2)]), :displays, 999)) == []
  expect ann.record_count() == 2

  _ = ann.handle(:event(term(0), :switched(:displays, "bo")))
  expect ann.handle(:event(term(2), :display(display)))
    == [Outgoing { to: :collector, message: :verdict(Verdict { click, outcome: :matched }) }]
}
