import sim

const click = Click { time: 5, id: "c", display_id: "d" }

fn to(worker: Str, term: Size, event: Event) -> Outgoing {
  Outgoing { to: :worker(worker), message: :event(TenureId { partition: 0, term }, event) }
}

test "a change ends the old tenure, and a worker that returns gets a new one" {
  var source = Source(:clicks, 1, ["ann"])
  expect source.handle(:click(click)) == [to("ann", 0, :click(click))]
  expect source.handle(:change(["ann"])) == []
  expect source.handle(:change(["bo"])) == [to("ann", 0, :switched(:clicks, "bo"))]
  expect source.handle(:change(["ann"])) == [to("bo", 1, :switched(:clicks, "ann"))]
  expect source.handle(:click(click)) == [to("ann", 2, :click(click))]
}

test "a marker goes to the current tenures" {
  var source = Source(:displays, 2, ["ann"])
  _ = source.handle(:change(["bo"]))
  tenures = Frozen.of([0, 1].map(partition => TenureId { partition, term: 1 }))
  expect source.handle(:progress(9))
    == [Outgoing { to: :worker("bo"), message: :progress(tenures, :displays, 9) }]
}

test "a click is sent to the same tenure as its display" (id: Text) {
  var displays = Source(:displays, 16, ["ann", "bo"]), clicks = Source(:clicks, 16, ["bo", "ann"])
  first = displays.handle(:display(Display { time: 0, id }))[0]
  second = clicks.handle(:click(Click { ..click, display_id: id }))[0]
  expect first.to == second.to
  expect first.message is :event(a, _) and second.message is :event(b, _) and a == b
}

fn bytes_for_marker(partitions: PartitionCount) -> Int {
  var source = Source(:displays, partitions, ["ann"])
  sim.bytes_allocated(() => { _ = source.handle(:progress(9)) })
}

test "a marker takes no more memory for many partitions than for one" {
  expect bytes_for_marker(4096) == bytes_for_marker(1)
}
