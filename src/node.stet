// What every node does, whatever its role: it talks over reliable links, and it survives crashes.
//
// A node acts on an input at once, but only in memory. Nothing leaves it, not even an
// acknowledgment, until a flush has added that input to the journal on its disk. After a crash it
// replays the journal. Its rules are deterministic, so that gives the same messages with the same
// numbers, and its peers skip the ones they have. What it hadn't saved, they send again.
import ./link { Link, Packet }
import ./matching { Verdict }
import ./messages { Address, Message, Outgoing }
import ./source { Entry, Source }
import ./worker { Worker }

pub type Role = source(Source) | worker(Worker) | collector(List<Verdict>)

// The packet is shared, since the network may repeat it and the journal keeps it.
pub data Envelope { from: Address, to: Address, packet: Frozen<Packet<Message>> }

pub type Input = entry(Entry) | packet(from: Address, Frozen<Packet<Message>>)

pub type State {
  pub readonly role: Role,
  pub readonly entries_read: Size = 0,  // a source's position in its log
  links: Map<Address, Link<Message>> = Map(),
}

// Returns the messages in the input that were new.
fn State.apply(edit self, input: Input) -> List<Message> {
  match input {
    :entry(entry) => {
      outgoing = @role.handle_entry(entry)
      @send(outgoing)
      @entries_read += 1
      []
    }
    :packet(from, packet) => {
      messages = @links.get_or_insert(from, Link.new()).receive(packet.value)
      for message in messages {
        outgoing = @role.handle_message(message)
        @send(outgoing)
      }

      messages
    }
  }
}

fn State.send(edit self, take outgoing: List<Outgoing>) {
  for item in take outgoing { @links.get_or_insert(item.to, Link.new()).send(item.message) }
}

fn Role.handle_entry(edit self, entry: Entry) -> List<Outgoing> {
  if edit self is :source(source) { source.handle(entry) } else { panic("only a source has a log") }
}

fn Role.handle_message(edit self, message: Message) -> List<Outgoing> {
  match edit self {
    :source(_) => panic("a source is only sent acknowledgments")
    :worker(worker) => worker.handle(message)
    :collector(verdicts) => {
      // The collector doesn't look for repeats, which would only hide a fault in the workers.
      :verdict(verdict) = message else panic("the collector is only sent verdicts")
      verdicts.push(verdict)
      []
    }
  }
}

// A rough measure of the work that it takes to save the state.
fn State.weight(self) -> Int {
  held = match @role {
    :source(source) => source.partitions
    :worker(worker) => worker.tenures.size + worker.record_count()
    :collector(verdicts) => verdicts.size
  }

  held + @links.map((_, link) => 1 + link.unacknowledged.size).sum()
}

fn Input.weight(self) -> Int {
  if self is :packet(_, packet) { 1 + packet.messages.size } else { 1 }
}

type Storage {
  snapshot: State,
  journal: List<Input> = [],

  // A snapshot replaces the journal once that outweighs the last one. So the cost of snapshots is
  // in proportion to the inputs, and the cost of a restart to the state.
  room: Int = 0,
}

fn Storage.save(edit self, take inputs: List<Input>, current: State) {
  @room -= inputs.sum(input => input.weight())
  @journal.append(inputs)
  if @room < 0 { self = Storage { snapshot: current, room: current.weight() } }
}

fn Storage.recover(self) -> State {
  var state = @snapshot
  for input in @journal { _ = state.apply(input) }
  state
}

pub type Node {
  address: Address,
  pub readonly state: State,
  pub readonly unsaved: List<Input> = [],
  storage: Storage,
}

pub fn Node.new(address: Address, role: Role) -> Node {
  Node { address, state: State { role }, storage: Storage { snapshot: State { role } } }
}

// Gives a source the next entry in its log.
pub fn Node.read(edit self, entry: Entry) { _ = @accept(:entry(entry)) }

// Returns the messages that were new.
pub fn Node.receive(edit self, envelope: Envelope) -> List<Message> {
  @accept(:packet(envelope.from, envelope.packet))
}

fn Node.accept(edit self, take input: Input) -> List<Message> {
  messages = @state.apply(input)
  @unsaved.push(input)
  messages
}

// Saves the inputs so far, and then returns the packets to send. There's no other way to get one.
pub fn Node.flush(edit self) -> List<Envelope> {
  @storage.save(replace(edit @unsaved, []), @state)
  var envelopes = List<Envelope>()
  for peer, edit link in @state.links {
    packet = link.next_packet() else continue
    envelopes.push(Envelope { from: @address, to: peer, packet: Frozen.of(packet) })
  }

  envelopes
}

// Whether the packet with this end is still unanswered.
pub fn Node.awaits(self, peer: Address, end: Size) -> Bool {
  @state.links.get(peer) is some(link) and link.awaits(end)
}

// Has the next flush repeat what the peer hasn't acknowledged.
pub fn Node.retry(edit self, peer: Address) { @state.links[peer].retry() }

// Loses all that's in memory, and starts again from the disk.
pub fn Node.crash(edit self) {
  @unsaved.clear()
  @state = @storage.recover()
  for _, edit link in @state.links { link.retry() }
}
