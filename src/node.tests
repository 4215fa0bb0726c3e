import sim
import ./matching { Click, Display, Rule, Verdict }
import ./source { Source }
import ./tenure { Stream }
import ./worker { Worker }

const click = Click { time: 110, id: "c", display_id: "d" }

fn source_node() -> Node { Node(:source(:clicks), :source(Source(:clicks, 1, ["ann"]))) }
fn worker_node() -> Node { Node(:worker("ann"), :worker(Worker(Rule { window: 30 }))) }

fn Node.flush_to(edit self, peer: Address) -> Envelope {
  envelopes = @flush()
  envelopes.first_where(envelope => envelope.to == peer) else panic("expected a packet")
}

test "a crash loses the inputs since the last flush, and no others" (saved: u8, unsaved: u8) {
  var source = source_node()
  for marker in 0..Int(saved) {
    source.read(:progress(marker))
    _ = source.flush()
  }

  for _ in 0..unsaved { source.read(:click(click)) }
  source.crash()
  expect source.next_entry() == saved
  expect source.flush().sum(envelope => envelope.packet.messages.size) == saved
}

test "a message that a crash lost wasn't acknowledged, and is taken when it comes again" {
  var source = source_node(), ann = worker_node()
  source.read(:click(click))
  expect ann.receive(source.flush_to(:worker("ann"))).new_count() == 1
  ann.crash()
  expect ann.flush().is_empty() and source.awaits(:worker("ann"), 1)

  source.retry(:worker("ann"))
  expect ann.receive(source.flush_to(:worker("ann"))).new_count() == 1
  _ = source.receive(ann.flush_to(:source(:clicks)))
  expect source.flush().is_empty() and not source.awaits(:worker("ann"), 1)
}

test "a match that's sent again after a crash is collected once" {
  var source = source_node(), ann = worker_node(), collector = Node(:collector, :collector([]))
  source.read(:display(Display { time: 100, id: "d" }))
  source.read(:click(click))
  records = source.flush_to(:worker("ann"))
  for _ in 0..3 {
    _ = ann.receive(records)
    _ = collector.receive(ann.flush_to(:collector))
    ann.crash()
  }

  _ = collector.flush()
  expect collector.state.role is :collector(verdicts)
    and verdicts == [Verdict { click, outcome: :matched }]
}

test "the proof's pair takes a message again after a crash, but not after a save" {
  var pair = Pair { near: End { node: source_node() }, far: End { node: worker_node() } }
  pair.read(:click(click))
  envelope = pair.flush()[0]
  pair.turn()
  pair.receive(envelope)
  pair.crash()
  expect pair.near.taken.is_empty()

  pair.receive(envelope)
  _ = pair.flush()
  pair.crash()
  pair.receive(envelope)
  expect pair.near.taken is [:event(_, event)] and event == :click(click)
}

// The two sources, and two workers.
type Cluster { nodes: Map<Address, Node> }

fn Cluster.new() -> Cluster {
  bo = Node(:worker("bo"), :worker(Worker(Rule { window: 30 })))
  displays = Node(:source(:displays), :source(Source(:displays, 1, ["ann"])))
  nodes = [displays, source_node(), worker_node(), bo]
  Cluster { nodes: Map.of(nodes, node => (node.address, node)) }
}

fn Cluster.move_to(edit self, name: Text) {
  for stream in Stream.all { @nodes[:source(stream)].read(:change([name])) }
}

// These clicks have no display, so they wait.
fn Cluster.read_clicks(edit self, count: Size) {
  edit source = @nodes[:source(:clicks)]
  for _ in 0..count {
    source.read(:click(Click { ..click, id: "c{source.next_entry()}" }))
  }
}

// Flushes one node and delivers its packets. Returns false if it had none.
fn Cluster.flush(edit self, address: Address) -> Bool {
  envelopes = @nodes[address].flush()
  for envelope in envelopes { _ = @nodes[envelope.to].receive(envelope) }
  not envelopes.is_empty()
}

fn Cluster.settle(edit self) {
  addresses = @nodes.keys()
  while addresses.any(address => @flush(address)) {}
}

// Counts the records and messages on a worker's disk.
fn Cluster.saved_by(self, name: Text) -> Int {
  storage = @nodes[:worker(name)].storage
  :worker(worker) = storage.snapshot.role else panic("that's its role")
  worker.record_count()
    + storage.snapshot.links.values().sum(link => link.unacknowledged.size)
    + storage.journal.sum(input => if input is :packet(_, sent) { sent.messages.size } else { 0 })
}

test "a worker that has handed over doesn't keep the records on its disk" {
  var cluster = Cluster()
  cluster.read_clicks(1000)
  cluster.settle()
  cluster.move_to("bo")
  cluster.settle()
  expect cluster.saved_by("bo") >= 1000
  expect cluster.saved_by("ann") < 10
}

type Member = ann | bo
type Step = read_clicks(u8) | move_to(Member) | flush_source(Stream) | flush(Member)
type Steps = List<Step> where it.size <= 40

fn cluster_after(steps: [Step]) -> Cluster {
  var cluster = Cluster()
  for step in steps {
    match step {
      :read_clicks(count) => cluster.read_clicks(count)
      :move_to(member) => cluster.move_to(member.name)
      :flush_source(stream) => _ = cluster.flush(:source(stream))
      :flush(member) => _ = cluster.flush(:worker(member.name))
    }
  }

  cluster
}

test "what a removed worker has saved doesn't depend on how much it held" (steps: Steps) {
  var cluster = cluster_after(steps)
  cluster.move_to("bo")
  cluster.settle()
  expect cluster.saved_by("ann") < 10
}

test "what it costs any node to try again doesn't depend on what it has to say" (
  steps: List<Step>,
) {
  var cluster = cluster_after(steps)
  for _, edit node in cluster.nodes {
    _ = node.flush()
    for peer in node.state.links.keys() { node.retry(peer) }
    expect sim.bytes_allocated(() => { _ = node.flush() }) < 2000
  }
}

// As when the answers are lost, and the packets aren't.
test "a backlog that's sent again and again costs its receiver only what's new" {
  var source = source_node(), ann = worker_node()
  count = 4000
  used = sim.bytes_allocated(
    () => for number in 0..count {
      source.read(:click(Click { ..click, id: "c{number}" }))
      if number > 0 { source.retry(:worker("ann")) }
      expect ann.receive(source.flush_to(:worker("ann"))).new_count() == 1
      _ = ann.flush()
    }
  )

  expect used < 30_000 * count
}
