// What every node does, whatever its role: it talks over reliable links, and it survives crashes.
//
// A node gathers inputs in memory, and a flush adds them to the journal on its disk. It only acts
// on them then, so a crash leaves nothing to undo, and nothing has left that depends on a lost
// input. After a crash it replays the journal. Its rules are deterministic, so that gives the same
// messages with the same numbers, and its peers skip the ones they have. What it hadn't saved, they
// send again.
part node/state, node/storage, node/memory, node/pair

import ./backlog { Backlog, part_size }
import ./link { Link, Packet, is_part }
import ./messages { Address, Message, Outgoing }
import ./role { Role }
import ./source { Entry }

pub data Envelope { from: Address, to: Address, packet: Packet<Message> }

// The messages of a packet that has been received. The repeats come first, and the rest are new.
pub data Receipt { messages: Frozen<Backlog<Message>>, repeats: Size }

pub fn Receipt.new_count(self) -> Size { @messages.size - @repeats }
pub fn Receipt.new_messages(self) -> List<Message> { @messages.after(@repeats) }

pub type Node {
  address: Address,
  pub readonly state: State,

  // The inputs since the last flush, and how many entries and new messages are among them.
  unsaved: List<Input> = [],
  unsaved_entries: Size = 0,
  unsaved_messages: Map<Address, Size> = Map(),  // by sender

  storage: Storage,
  told: ProofOnly<List<Envelope>> = proof_only([]),  // all that has ever left the node
}
  // Nothing that a peer has been told is ever taken back, in memory or on the disk.
  claim every envelope in @told {
    ledger_of(@state.links, envelope.to).stands_by(envelope.packet)
  }
  claim every envelope in @told {
    @storage.memory().ledger(envelope.to).stands_by(envelope.packet)
  }
  claim every method except [flush] {
    identical(@told, old @told) and identical(@storage.memory(), (old @storage).memory())
  }

  // The state is never ahead of the disk.
  claim identical(@state.memory, @storage.memory())

  // The counts that it keeps of the unsaved inputs are the ones that the state will have.
  claim @unsaved_entries == @unsaved.count(input => input is :entry(_))
  claim every peer: Address { @next_number_from(peer) == @ledger(peer).received }

spec fn Node.ledger(self, peer: Address) -> Ledger {
  @state.memory.ledger(peer).after_inputs(peer, @unsaved)
}

pub fn Node.new(address: Address, role: Role) -> Node {
  Node { address, state: State(role), storage: Storage { snapshot: State(role) } }
}

// The position of the entry that a source has to read next.
pub fn Node.next_entry(self) -> Size { @state.entries_read + @unsaved_entries }

// The number of the first message that it doesn't have from this peer, saved or unsaved.
fn Node.next_number_from(self, peer: Address) -> Int {
  @state.received_from(peer) + (@unsaved_messages.get(peer) else 0)
}

// Gives a source the next entry in its log.
pub fn Node.read(edit self, entry: Entry) {
  claim identical(@unsaved, old @unsaved + [:entry(entry)])

  @unsaved.push(:entry(entry))
  @unsaved_entries += 1
}

pub fn Node.receive(edit self, envelope: Envelope) -> Receipt {
  spec before = (old self).ledger(envelope.from)

  claim identical(@unsaved, old @unsaved + [:packet(envelope.from, envelope.packet)])
  claim result.repeats <= result.messages.size and result.messages == envelope.packet.messages
  claim result.messages.items()[result.repeats..] == before.new_messages(envelope.packet)

  repeats = envelope.packet.repeats(@next_number_from(envelope.from))
  receipt = Receipt { messages: envelope.packet.messages, repeats }
  @unsaved.push(:packet(envelope.from, envelope.packet))
  if receipt.new_count() > 0 {
    @unsaved_messages.get_or_insert(envelope.from, 0) += receipt.new_count()
  }

  receipt
}

pub fn Node.unsaved_count(self) -> Int { @unsaved.count(input => input is not :retry(_)) }

// Acts on the inputs so far and saves them, and then returns the packets to send. There's no other
// way to get one.
pub fn Node.flush(edit self) -> List<Envelope> {
  claim identical(@told, old @told + result)
  claim every envelope in result { envelope.from == @address }
  claim every _, link in @state.links { link.is_quiet() }
  claim identical(@storage.memory(), (old @state.memory).after_all(old @unsaved))
  claim @state.has_advanced(old @state, old @unsaved) and @unsaved.is_empty()

  @state.apply_all(@unsaved)
  @unsaved_entries = 0
  @unsaved_messages.clear()
  @storage.save(replace(edit @unsaved, []), @state)
  envelopes = @state.next_packets(@address)
  @told = proof_only(@told + envelopes)
  envelopes
}

// Whether the packet with this end was still unanswered at the last flush.
pub fn Node.awaits(self, peer: Address, end: Size) -> Bool {
  @state.links.get(peer) is some(link) and link.awaits(end)
}

// Has the next flush repeat what the peer hasn't acknowledged.
pub fn Node.retry(edit self, peer: Address) { @unsaved.push(:retry(peer)) }

// Loses the unsaved inputs, takes its links from the disk again, and has them all retry. It keeps
// its role and its place in its log, which are proved to be the same as the disk's. Copying the
// role would make every crash cost as much as all the records that the node holds.
pub fn Node.crash(edit self) {
  claim identical(@state.memory, @storage.memory()) and @unsaved.is_empty()

  @unsaved.clear()
  @unsaved_entries = 0
  @unsaved_messages.clear()
  @storage.replay()
  @state.reload_links(@storage.snapshot)
  @state.retry_all()
}
