import ./matching { Click, Display, Window }

const click = Click { time: 110, id: "c", display_id: "d" }

fn source_node() -> Node { Node(:source(:clicks), :source(Source(:clicks, 1, ["ann"]))) }
fn worker_node() -> Node { Node(:worker("ann"), :worker(Worker(Window { length: 30 }))) }

fn Node.flush_to(edit self, peer: Address) -> Envelope {
  envelopes = @flush()
  envelopes.first_where(envelope => envelope.to == peer) else panic("expected a packet")
}

test "a crash loses the inputs since the last flush, and no others" (saved: u8, unsaved: u8) {
  var source = source_node()
  for marker in 0..Int(saved) {
    source.read(:progress(marker))
    _ = source.flush()
  }

  for _ in 0..unsaved { source.read(:click(click)) }
  source.crash()
  expect source.state.entries_read == saved
  expect source.flush().sum(envelope => envelope.packet.messages.size) == saved
}

test "a message that a crash lost wasn't acknowledged, and is taken when it comes again" {
  var source = source_node(), ann = worker_node()
  source.read(:click(click))
  expect ann.receive(source.flush_to(:worker("ann"))).size == 1
  ann.crash()
  expect ann.flush().is_empty() and source.awaits(:worker("ann"), 1)

  source.retry(:worker("ann"))
  expect ann.receive(source.flush_to(:worker("ann"))).size == 1
  _ = source.receive(ann.flush_to(:source(:clicks)))
  expect not source.awaits(:worker("ann"), 1)
}

test "a match that's sent again after a crash is collected once" {
  var source = source_node(), ann = worker_node(), collector = Node(:collector, :collector([]))
  source.read(:display(Display { time: 100, id: "d" }))
  source.read(:click(click))
  records = source.flush_to(:worker("ann"))
  for _ in 0..3 {
    _ = ann.receive(records)
    _ = collector.receive(ann.flush_to(:collector))
    ann.crash()
  }

  expect collector.state.role is :collector(verdicts)
    and verdicts == [Verdict { click, outcome: :matched }]
}

// The source of the clicks, and two workers.
type Cluster { nodes: Map<Address, Node> }

fn Cluster.new() -> Cluster {
  bo = Node(:worker("bo"), :worker(Worker(Window { length: 30 })))
  nodes = [source_node(), worker_node(), bo]
  Cluster { nodes: Map.of(nodes, node => (node.address, node)) }
}

fn Cluster.read(edit self, entry: Entry) { @nodes[:source(:clicks)].read(entry) }

// These clicks have no display, so they wait.
fn Cluster.read_clicks(edit self, count: Size) {
  first = @nodes[:source(:clicks)].state.entries_read
  for at in 0..count { @read(:click(Click { ..click, id: "c{first + at}" })) }
}

// Flushes one node and delivers its packets. Returns false if it had none.
fn Cluster.flush(edit self, address: Address) -> Bool {
  envelopes = @nodes[address].flush()
  for envelope in envelopes { _ = @nodes[envelope.to].receive(envelope) }
  not envelopes.is_empty()
}

fn Cluster.settle(edit self) {
  addresses = @nodes.keys()
  while addresses.any(address => @flush(address)) {}
}

// Counts the records and messages on a worker's disk.
fn Cluster.saved_by(self, name: Text) -> Int {
  storage = @nodes[:worker(name)].storage
  :worker(worker) = storage.snapshot.role else panic("that's its role")
  worker.record_count()
    + storage.snapshot.links.values().sum(link => link.unacknowledged.size)
    + storage.journal.sum(input => if input is :packet(_, sent) { sent.messages.size } else { 0 })
}

test "a worker that has handed over doesn't keep the records on its disk" {
  var cluster = Cluster()
  cluster.read_clicks(1000)
  cluster.settle()
  cluster.read(:change(["bo"]))
  cluster.settle()
  expect cluster.saved_by("bo") >= 1000
  expect cluster.saved_by("ann") < 10
}
