// The proof that any two nodes get each other's messages once and in order, as src/model/ supposes.
// The program doesn't call this part, but the nodes that it runs are the real ones.
//
// Any packet that has ever left a node may arrive at any time, any number of times or never. Either
// node may crash between any two steps.
part of node

// A node, and the messages from the other end that its state and its disk have taken in.
type End { node: Node, taken: List<Message> = [], saved: List<Message> = [] }

spec fn End.in_memory(self, peer: End) -> Ledger { @node.ledger(peer.node.address) }
spec fn End.on_disk(self, peer: End) -> Ledger { @node.storage.memory().ledger(peer.node.address) }

// Says that it has the sender's first messages, with no repeat or gap, and knows how many.
spec fn End.has_start_of(self, sender: End) -> Bool {
  @saved.is_prefix_of(@taken)
    and @taken.is_prefix_of(sender.on_disk(self).sent)
    and @taken.size == @in_memory(sender).received
    and @saved.size == @on_disk(sender).received
}

// Says that it still has each message that the receiver hasn't saved, and never sent past one.
spec fn End.keeps_rest_for(self, receiver: End) -> Bool {
  @in_memory(receiver).acknowledged <= receiver.saved.size
    and @on_disk(receiver).acknowledged <= receiver.saved.size
    and every envelope in @node.told {
      if envelope.to == receiver.node.address { envelope.packet.first <= receiver.saved.size }
    }
}

// Each step is the near end's, and `turn` swaps the two.
pub type Pair { near: End, far: End }
  claim @near.node.address != @far.node.address
  claim @near.has_start_of(@far) and @far.has_start_of(@near)
  claim @near.keeps_rest_for(@far) and @far.keeps_rest_for(@near)

pub fn Pair.new(near: Address, near_role: Role, far: Address, far_role: Role) -> Pair {
  require near != far

  Pair { near: End { node: Node(near, near_role) }, far: End { node: Node(far, far_role) } }
}

pub fn Pair.turn(edit self) { swap(edit @near, edit @far) }

pub fn Pair.read(edit self, entry: Entry) { @near.node.read(entry) }

// The packet may be any of the far end's, or anything at all from a third node.
pub fn Pair.receive(edit self, envelope: Envelope) {
  proved require if envelope.from == @far.node.address {
    envelope.to == @near.node.address and @far.node.told.has(envelope)
  }

  // The far end's packet always meets what `Link.receive` requires.
  claim if envelope.from == @far.node.address {
    before = (old @near).in_memory(@far)
    envelope.packet.first <= before.received and envelope.packet.received <= before.sent.size
  }

  // None of its messages is refused.
  claim if envelope.from == @far.node.address {
    @near.taken.size >= envelope.packet.first + envelope.packet.messages.size
  }

  receipt = @near.node.receive(envelope)
  if envelope.from == @far.node.address { @near.taken.append(receipt.new_messages()) }
}

pub fn Pair.flush(edit self) -> List<Envelope> {
  @near.saved = @near.taken
  @near.node.flush()
}

pub fn Pair.crash(edit self) {
  @near.taken = @near.saved
  @near.node.crash()
}
