import ./matching { Click, Display, Window }

const click = Click { time: 110, id: "c", display_id: "d" }

fn source_node() -> Node { Node(:source(:clicks), :source(Source(:clicks, 1, ["ann"]))) }
fn worker_node() -> Node { Node(:worker("ann"), :worker(Worker(Window { length: 30 }))) }

fn Node.flush_to(edit self, peer: Address) -> Envelope {
  envelopes = @flush()
  envelopes.first_where(envelope => envelope.to == peer) else panic("expected a packet")
}

test "a crash loses the inputs since the last flush, and no others" (saved: u8, unsaved: u8) {
  var source = source_node()
  for marker in 0..Int(saved) {
    source.read(:progress(marker))
    _ = source.flush()
  }

  for _ in 0..unsaved { source.read(:click(click)) }
  source.crash()
  expect source.state.entries_read == saved
  expect source.flush().sum(envelope => envelope.packet.messages.size) == saved
}

test "a message that a crash lost wasn't acknowledged, and is taken when it comes again" {
  var source = source_node(), ann = worker_node()
  source.read(:click(click))
  expect ann.receive(source.flush_to(:worker("ann"))).size == 1
  ann.crash()
  expect ann.flush().is_empty() and source.awaits(:worker("ann"), 1)

  source.retry(:worker("ann"))
  expect ann.receive(source.flush_to(:worker("ann"))).size == 1
  _ = source.receive(ann.flush_to(:source(:clicks)))
  expect not source.awaits(:worker("ann"), 1)
}

test "a match that's sent again after a crash is collected once" {
  var source = source_node(), ann = worker_node(), collector = Node(:collector, :collector([]))
  source.read(:display(Display { time: 100, id: "d" }))
  source.read(:click(click))
  records = source.flush_to(:worker("ann"))
  for _ in 0..3 {
    _ = ann.receive(records)
    _ = collector.receive(ann.flush_to(:collector))
    ann.crash()
  }

  expect collector.state.role is :collector(verdicts)
    and verdicts == [Verdict { click, outcome: :matched }]
}
