// For the claims about a node: the part of its state that has to survive a crash, and what each
// input does to it. It leaves out only when a link will next send, which is safe to forget.
part of node

pub spec data Memory {
  role: Role,
  entries_read: Int = 0,
  sent: List<Outgoing> = [],
  acknowledged: SpecMap<Address, Int> = SpecMap<Address, Int>(),
  received: SpecMap<Address, Int> = SpecMap<Address, Int>(),
}

// What a node knows of its link with one peer.
spec data Ledger { sent: List<Message> = [], acknowledged: Int = 0, received: Int = 0 }

spec fn ledger_of(links: Links, peer: Address) -> Ledger {
  link = links.get(peer) else return Ledger {}
  Ledger { sent: link.sent, acknowledged: link.acknowledged, received: link.received }
}

spec fn messages_to(peer: Address, outgoing: [Outgoing]) -> [Message] {
  outgoing.filter(item => item.to == peer).map(item => item.message)
}

spec fn Memory.ledger(self, peer: Address) -> Ledger {
  Ledger {
    sent: messages_to(peer, @sent),
    acknowledged: @acknowledged.get(peer) else 0,
    received: @received.get(peer) else 0,
  }
}

spec fn Memory.describes(self, role: Role, entries_read: Int, links: Links) -> Bool {
  identical(@role, role)
    and @entries_read == entries_read
    and every peer: Address { @ledger(peer) == ledger_of(links, peer) }
}

// Says that a packet's messages still have its numbers, and that what it acknowledged is still
// here.
spec fn Ledger.stands_by(self, packet: Packet<Message>) -> Bool {
  is_part(@sent, packet.first, packet.messages.items()) and packet.received <= @received
}

spec fn Ledger.extends(self, earlier: Ledger) -> Bool {
  earlier.sent.is_prefix_of(@sent) and earlier.received <= @received
}

spec fn Ledger.new_messages(self, packet: Packet<Message>) -> [Message] {
  packet.messages.items()[min(max(@received - packet.first, 0), packet.messages.size)..]
}

spec fn Ledger.after(self, packet: Packet<Message>) -> Ledger {
  Ledger {
    ..self,
    acknowledged: max(@acknowledged, packet.received),
    received: max(@received, packet.first + packet.messages.size),
  }
}

// Counts the messages and acknowledgments in this peer's packets, without acting on them.
spec fn Ledger.after_inputs(self, peer: Address, inputs: [Input]) -> Ledger {
  claim result.sent == @sent and result.received >= @received

  last = inputs.last() else return self
  before = @after_inputs(peer, inputs[..inputs.size - 1])
  if last is :packet(from, packet) and from == peer { before.after(packet) } else { before }
}

spec fn Ledger.has_counts_of(self, other: Ledger) -> Bool {
  @received == other.received and @acknowledged == other.acknowledged
}

// Says that only a packet changes the counts of messages, and only those for its sender.
spec fn Memory.has_counted(self, before: Memory, input: Input) -> Bool {
  counted = if input is :packet(from, packet) { before.after_receipt(from, packet) } else { before }
  identical(@received, counted.received) and identical(@acknowledged, counted.acknowledged)
}

// These two let a claim name what a role does, since it can't edit one.
fn entry_step(take role: Role, entry: Entry) -> (Role, List<Outgoing>)? {
  outgoing = role.handle_entry(entry)
  (role, outgoing)
}

fn message_step(take role: Role, message: Message) -> (Role, List<Outgoing>)? {
  outgoing = role.handle_message(message)
  (role, outgoing)
}

spec fn Memory.with_step(self, role: Role, outgoing: [Outgoing]) -> Memory {
  Memory { ..self, role, sent: @sent + outgoing }
}

// A step is only none if it would panic.
spec fn Memory.after_step(self, step: (Role, List<Outgoing>)?) -> Memory {
  (role, outgoing) = step else return self
  @with_step(role, outgoing)
}

spec fn Memory.after_messages(self, messages: [Message]) -> Memory {
  last = messages.last() else return self
  before = @after_messages(messages[..messages.size - 1])
  before.after_step(message_step(before.role, last))
}

spec fn Memory.after_receipt(self, from: Address, packet: Packet<Message>) -> Memory {
  ledger = @ledger(from).after(packet)
  Memory {
    ..self,
    acknowledged: @acknowledged.with_entry(from, ledger.acknowledged),
    received: @received.with_entry(from, ledger.received),
  }
}

spec fn Memory.after(self, input: Input) -> Memory {
  match input {
    :entry(entry) => Memory {
      ..@after_step(entry_step(@role, entry)),
      entries_read: @entries_read + 1,
    }
    :packet(from, packet) =>
      @after_receipt(from, packet).after_messages(@ledger(from).new_messages(packet))
    :retry(_) => self
  }
}

spec fn Memory.after_all(self, inputs: [Input]) -> Memory {
  last = inputs.last() else return self
  @after_all(inputs[..inputs.size - 1]).after(last)
}

proof fn retries_change_nothing(memory: Memory, inputs: [Input]) {
  claim identical(
    memory.after_all(inputs.filter(input => input is not :retry(_))),
    memory.after_all(inputs),
  )

  if inputs.size > 0 { retries_change_nothing(memory, inputs[..inputs.size - 1]) }
}

proof fn journals_join(memory: Memory, first: [Input], second: [Input]) {
  claim identical(memory.after_all(first + second), memory.after_all(first).after_all(second))

  if second.size > 0 { journals_join(memory, first, second[..second.size - 1]) }
}
