// What every node does, whatever its role: it talks over reliable links, and it survives crashes.
//
// A node gathers inputs in memory, and a flush adds them to the journal on its disk. It only acts
// on them then, so a crash leaves nothing to undo, and nothing has left that depends on a lost
// input. After a crash it replays the journal. Its rules are deterministic, so that gives the same
// messages with the same numbers, and its peers skip the ones they have. What it hadn't saved, they
// send again.
part memory, pair

import ./backlog { part_size }
import ./link { Link, Packet, is_part }
import ./matching { Verdict }
import ./messages { Address, Message, Outgoing }
import ./source { Entry, Source }
import ./worker { Worker }

pub type Role = source(Source) | worker(Worker) | collector(List<Verdict>)

pub data Envelope { from: Address, to: Address, packet: Packet<Message> }

// A retry takes its turn among the others, but isn't saved, since a restart retries everything.
pub type Input = entry(Entry) | packet(from: Address, Packet<Message>) | retry(peer: Address)

pub type Links = Map<Address, Link<Message>>

pub type State {
  pub readonly role: Role,
  pub readonly entries_read: Size = 0,  // a source's position in its log
  pub readonly links: Links = Map(),
  memory: ProofOnly<Memory>,  // what a crash mustn't change in those three
  work: Int = 0,              // the weight of all its inputs so far
  touched: Set<Int> = Set(),  // the positions of the links that the next flush has to look at
}
  claim @memory.describes(@role, @entries_read, @links)
  claim are_quiet_except(@links, @touched)

spec fn are_quiet_except(links: Links, touched: Set<Int>) -> Bool {
  every at in 0..links.size { touched.has(at) or links.value_at(at).is_quiet() }
}

fn State.new(role: Role) -> State {
  claim identical(result.memory, Memory { role })

  State { role, memory: proof_only(Memory { role }) }
}

fn State.apply(edit self, input: Input) {
  claim identical(@memory, (old @memory).after(input))
  claim every peer: Address { ledger_of(@links, peer).extends(ledger_of(old @links, peer)) }
  claim @memory.has_counted(old @memory, input)
  claim @entries_read == old @entries_read + Int(input is :entry(_))

  @work += input.weight(@links)
  match input {
    :entry(entry) => {
      outgoing = @role.handle_entry(entry)
      @entries_read += 1
      @memory =
        proof_only(Memory { ..@memory.with_step(@role, outgoing), entries_read: @entries_read })
      send(edit @links, edit @touched, outgoing)
    }
    :packet(from, packet) => {
      messages = receive(edit @links, edit @touched, from, packet)
      spec start = @memory.after_receipt(from, packet)
      prove messages == @memory.ledger(from).new_messages(packet)
      spec var memory = start
      for at, message in messages {
        invariant identical(memory, start.after_messages(messages[..at]))
        invariant memory.describes(@role, @entries_read, @links)
        invariant every peer: Address {
          ledger_of(@links, peer).extends(ledger_of(old @links, peer))
        }

        outgoing = @role.handle_message(message)
        spec memory = memory.with_step(@role, outgoing)
        send(edit @links, edit @touched, outgoing)
      }

      @memory = proof_only(memory)
    }
    :retry(peer) => @retry(peer)
  }
}

fn State.apply_all(edit self, inputs: [Input]) {
  claim identical(@memory, (old @memory).after_all(inputs))
  claim @has_advanced(old self, inputs)

  for at, input in inputs {
    invariant @has_advanced(old self, inputs[..at])

    @apply(input)
  }
}

// Says that it has counted these inputs, and taken nothing back.
spec fn State.has_advanced(self, before: State, inputs: [Input]) -> Bool {
  @entries_read == before.entries_read + inputs.count(input => input is :entry(_))
    and every peer: Address {
      earlier = before.memory.ledger(peer)
      @memory.ledger(peer).extends(earlier)
        and @memory.ledger(peer).has_counts_of(earlier.after_inputs(peer, inputs))
    }
}

fn receive(
  edit links: Links,
  edit touched: Set<Int>,
  from: Address,
  packet: Packet<Message>,
) -> List<Message> {
  spec before = ledger_of(old links, from)

  proved require are_quiet_except(links, touched)
  claim are_quiet_except(links, touched)
  claim result == before.new_messages(packet) and ledger_of(links, from) == before.after(packet)
  claim every peer: Address {
    peer == from or ledger_of(links, peer) == ledger_of(old links, peer)
  }

  position = links.position_or_insert(from, Link.new())
  touched.add(position)
  links.value_at(position).receive(packet)
}

fn send(edit links: Links, edit touched: Set<Int>, take outgoing: List<Outgoing>) {
  proved require are_quiet_except(links, touched)
  claim are_quiet_except(links, touched)
  claim every peer: Address {
    before = ledger_of(old links, peer)
    ledger_of(links, peer) == Ledger { ..before, sent: before.sent + messages_to(peer, outgoing) }
  }

  for at, item in take outgoing {
    invariant every peer: Address {
      before = ledger_of(old links, peer)
      ledger_of(links, peer)
        == Ledger { ..before, sent: before.sent + messages_to(peer, (old outgoing)[..at]) }
    }

    position = links.position_or_insert(item.to, Link.new())
    touched.add(position)
    links.value_at(position).send(item.message)
  }
}

fn Role.handle_entry(edit self, entry: Entry) -> List<Outgoing> {
  if edit self is :source(source) { source.handle(entry) } else { panic("only a source has a log") }
}

fn Role.handle_message(edit self, message: Message) -> List<Outgoing> {
  claim if old self is :collector(before) {
    self is :collector(after) and message is :verdict(verdict) and after == before + [verdict]
  }

  match edit self {
    :source(_) => panic("a source is only sent acknowledgments")
    :worker(worker) => worker.handle(message)
    :collector(verdicts) => {
      // The collector doesn't look for repeats, which would only hide a fault in the workers.
      :verdict(verdict) = message else panic("the collector is only sent verdicts")
      verdicts.push(verdict)
      []
    }
  }
}

// A rough measure of the work that it takes to save the state.
fn State.weight(self) -> Int {
  held = match @role {
    :source(source) => source.partitions
    :worker(worker) => worker.tenures.size + worker.record_count()
    :collector(verdicts) => verdicts.size
  }

  held + @links.map((_, link) => 1 + link.unacknowledged.size).sum()
}

// A message that's acknowledged weighs more here than it did in the state. So a large snapshot is
// replaced once its records have been handed over, even if the node never has another input.
//
// Repeats are skipped at once, and the journal shares all but their last part with the sender. If
// they all counted, each retry of a long backlog would cost its receiver a snapshot.
fn Input.weight(self, links: Links) -> Int {
  :packet(from, packet) = self else return Int(self is :entry(_))
  acknowledged = max(packet.received - (links.get(from)?.acknowledged else 0), 0)
  repeats = packet.repeats(links.get(from)?.received else 0)
  1 + (packet.messages.size - repeats) + min(repeats, part_size) + 2 * acknowledged
}

type Storage {
  snapshot: State,
  journal: List<Input> = [],

  // A snapshot replaces the journal once that outweighs the last one. So the cost of snapshots is
  // in proportion to the inputs, and the journal's size to the state.
  max_work: Int = 0,
}

spec fn Storage.memory(self) -> Memory { @snapshot.memory.after_all(@journal) }

fn Storage.save(edit self, take inputs: List<Input>, current: State) {
  proved require identical(current.memory, @memory().after_all(inputs))
  claim identical(@memory(), current.memory)

  proof retries_change_nothing(@memory(), inputs)
  inputs.retain(input => input is not :retry(_))
  proof journals_join(@snapshot.memory, @journal, inputs)
  @journal.append(inputs)
  if current.work > @max_work {
    self = Storage { snapshot: current, max_work: current.work + current.weight() }
  }
}

// Brings the snapshot up to date, so that no input is replayed twice, however often a node crashes.
fn Storage.replay(edit self) {
  claim identical(@memory(), (old self).memory()) and @journal.is_empty()

  @snapshot.apply_all(@journal)
  @journal.clear()
}

pub type Node {
  address: Address,
  pub readonly state: State,
  unsaved: List<Input> = [],
  pub readonly entries_read: Size = 0,  // This counts the unsaved ones too.
  heard: Map<Address, Size> = Map(),    // So does this, of the messages from each peer among them.
  storage: Storage,
  told: ProofOnly<List<Envelope>> = proof_only([]),  // all that has ever left the node
}
  // Nothing that a peer has been told is ever taken back, in memory or on the disk.
  claim every envelope in @told {
    ledger_of(@state.links, envelope.to).stands_by(envelope.packet)
  }
  claim every envelope in @told {
    @storage.memory().ledger(envelope.to).stands_by(envelope.packet)
  }
  claim every method except [flush] {
    identical(@told, old @told) and identical(@storage.memory(), (old @storage).memory())
  }

  // The state is never ahead of the disk.
  claim identical(@state.memory, @storage.memory())

  // The counts that it keeps of the unsaved inputs are the ones that the state will have.
  claim @entries_read == @state.entries_read + @unsaved.count(input => input is :entry(_))
  claim every peer: Address { @heard_from(peer) == @ledger(peer).received }

spec fn Node.ledger(self, peer: Address) -> Ledger {
  @state.memory.ledger(peer).after_inputs(peer, @unsaved)
}

pub fn Node.new(address: Address, role: Role) -> Node {
  Node { address, state: State(role), storage: Storage { snapshot: State(role) } }
}

// Gives a source the next entry in its log.
pub fn Node.read(edit self, entry: Entry) {
  claim identical(@unsaved, old @unsaved + [:entry(entry)])

  @unsaved.push(:entry(entry))
  @entries_read += 1
}

// Returns how many of the packet's messages are repeats. The rest are new.
pub fn Node.receive(edit self, envelope: Envelope) -> Size {
  spec before = (old self).ledger(envelope.from)

  claim identical(@unsaved, old @unsaved + [:packet(envelope.from, envelope.packet)])
  claim result <= envelope.packet.messages.size
  claim envelope.packet.messages.items()[result..] == before.new_messages(envelope.packet)

  known = @heard_from(envelope.from)
  @unsaved.push(:packet(envelope.from, envelope.packet))
  if envelope.packet.end() > known { @heard[envelope.from] = envelope.packet.end() }
  envelope.packet.repeats(known)
}

fn Node.heard_from(self, peer: Address) -> Size {
  @heard.get(peer) else (@state.links.get(peer)?.received else 0)
}

pub fn Node.unsaved_count(self) -> Int { @unsaved.count(input => input is not :retry(_)) }

// Acts on the inputs so far and saves them, and then returns the packets to send. There's no other
// way to get one.
pub fn Node.flush(edit self) -> List<Envelope> {
  claim identical(@told, old @told + result)
  claim every envelope in result { envelope.from == @address }
  claim every _, link in @state.links { link.is_quiet() }
  claim identical(@storage.memory(), (old @state.memory).after_all(old @unsaved))
  claim @state.has_advanced(old @state, old @unsaved) and @unsaved.is_empty()

  @state.apply_all(@unsaved)
  @heard.clear()
  @storage.save(replace(edit @unsaved, []), @state)
  envelopes = @state.next_packets(@address)
  @told = proof_only(@told + envelopes)
  envelopes
}

fn State.next_packets(edit self, from: Address) -> List<Envelope> {
  claim identical(@memory, old @memory)
  claim every envelope in result { @memory.ledger(envelope.to).stands_by(envelope.packet) }
  claim every envelope in result {
    envelope.packet.first == @memory.ledger(envelope.to).acknowledged
  }

  claim every envelope in result { envelope.from == from }
  claim @touched.is_empty()

  var envelopes = List<Envelope>()
  positions = replace(edit @touched, Set())
  for position in positions {
    invariant every at in 0..@links.size { _rest.has(at) or @links.value_at(at).is_quiet() }
    invariant every each: Address { ledger_of(@links, each) == @memory.ledger(each) }
    invariant every envelope in envelopes { @memory.ledger(envelope.to).stands_by(envelope.packet) }

    packet = @links.value_at(position).next_packet() else continue
    envelopes.push(Envelope { from, to: @links.key_at(position), packet })
  }

  envelopes
}

// Whether the packet with this end was still unanswered at the last flush.
pub fn Node.awaits(self, peer: Address, end: Size) -> Bool {
  @state.links.get(peer) is some(link) and link.awaits(end)
}

// Has the next flush repeat what the peer hasn't acknowledged.
pub fn Node.retry(edit self, peer: Address) { @unsaved.push(:retry(peer)) }

fn State.retry(edit self, peer: Address) {
  claim identical(@memory, old @memory)

  position = @links.position(peer) else panic("a retry is for a link that exists")
  @touched.add(position)
  @links.value_at(position).retry()
}

// Loses all that's in memory, and starts again from the disk.
pub fn Node.crash(edit self) {
  claim identical(@state.memory, @storage.memory()) and @unsaved.is_empty()

  @unsaved.clear()
  @heard.clear()
  @storage.replay()
  @state.reload(@storage.snapshot)
  @entries_read = @state.entries_read
  @state.retry_all()
}

// The role is proved to be the same as the disk's already. Copying it would make every crash cost
// as much as all the records that the node holds.
fn State.reload(edit self, saved: State) {
  proved require identical(@memory, saved.memory)
  claim identical(@role, saved.role) and identical(@memory, saved.memory)

  @links = saved.links
  @touched = saved.touched
}

fn State.retry_all(edit self) {
  claim identical(@memory, old @memory)

  peers = @links.keys()
  for peer in peers { @retry(peer) }
}
