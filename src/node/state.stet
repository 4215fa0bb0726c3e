// What a node has made of its inputs: its role, its place in its log and its links.
part of node

// A retry takes its turn among the others, but isn't saved, since a restart retries everything.
pub type Input = entry(Entry) | packet(from: Address, Packet<Message>) | retry(peer: Address)

pub type Links = Map<Address, Link<Message>>

pub type State {
  pub readonly role: Role,
  pub readonly entries_read: Size = 0,  // a source's position in its log
  pub readonly links: Links = Map(),
  memory: ProofOnly<Memory>,  // what a crash mustn't change in those three
  work: Int = 0,              // the weight of all its inputs so far
  touched: Set<Int> = Set(),  // the positions of the links that the next flush has to look at
}
  claim @memory.describes(@role, @entries_read, @links)
  claim are_quiet_except(@links, @touched)

spec fn are_quiet_except(links: Links, touched: Set<Int>) -> Bool {
  every at in 0..links.size { touched.has(at) or links.value_at(at).is_quiet() }
}

fn State.new(role: Role) -> State {
  claim identical(result.memory, Memory { role })

  State { role, memory: proof_only(Memory { role }) }
}

// These two count messages. There's no link with a peer until one end has sent something.
pub fn State.received_from(self, peer: Address) -> Size { @links.get(peer)?.received else 0 }
fn State.acknowledged_by(self, peer: Address) -> Size { @links.get(peer)?.acknowledged else 0 }

fn State.apply(edit self, input: Input) {
  claim identical(@memory, (old @memory).after(input))
  claim every peer: Address { ledger_of(@links, peer).extends(ledger_of(old @links, peer)) }
  claim @memory.has_counted(old @memory, input)
  claim @entries_read == old @entries_read + Int(input is :entry(_))

  @work += input.weight(self)
  match input {
    :entry(entry) => {
      outgoing = @role.handle_entry(entry)
      @entries_read += 1
      @memory =
        proof_only(Memory { ..@memory.with_step(@role, outgoing), entries_read: @entries_read })
      send(edit @links, edit @touched, outgoing)
    }
    :packet(from, packet) => {
      messages = receive(edit @links, edit @touched, from, packet)
      spec start = @memory.after_receipt(from, packet)
      prove messages == @memory.ledger(from).new_messages(packet)
      spec var memory = start
      for at, message in messages {
        invariant identical(memory, start.after_messages(messages[..at]))
        invariant memory.describes(@role, @entries_read, @links)
        invariant every peer: Address {
          ledger_of(@links, peer).extends(ledger_of(old @links, peer))
        }

        outgoing = @role.handle_message(message)
        spec memory = memory.with_step(@role, outgoing)
        send(edit @links, edit @touched, outgoing)
      }

      @memory = proof_only(memory)
    }
    :retry(peer) => @retry(peer)
  }
}

fn State.apply_all(edit self, inputs: [Input]) {
  claim identical(@memory, (old @memory).after_all(inputs))
  claim @has_advanced(old self, inputs)

  for at, input in inputs {
    invariant @has_advanced(old self, inputs[..at])

    @apply(input)
  }
}

// Says that it has counted these inputs, and taken nothing back.
spec fn State.has_advanced(self, before: State, inputs: [Input]) -> Bool {
  @entries_read == before.entries_read + inputs.count(input => input is :entry(_))
    and every peer: Address {
      earlier = before.memory.ledger(peer)
      @memory.ledger(peer).extends(earlier)
        and @memory.ledger(peer).has_counts_of(earlier.after_inputs(peer, inputs))
    }
}

fn receive(
  edit links: Links,
  edit touched: Set<Int>,
  from: Address,
  packet: Packet<Message>,
) -> List<Message> {
  spec before = ledger_of(old links, from)

  proved require are_quiet_except(links, touched)
  claim are_quiet_except(links, touched)
  claim result == before.new_messages(packet) and ledger_of(links, from) == before.after(packet)
  claim every peer: Address {
    peer == from or ledger_of(links, peer) == ledger_of(old links, peer)
  }

  position = links.position_or_insert(from, Link.new())
  touched.add(position)
  links.value_at(position).receive(packet)
}

fn send(edit links: Links, edit touched: Set<Int>, take outgoing: List<Outgoing>) {
  proved require are_quiet_except(links, touched)
  claim are_quiet_except(links, touched)
  claim every peer: Address {
    before = ledger_of(old links, peer)
    ledger_of(links, peer) == Ledger { ..before, sent: before.sent + messages_to(peer, outgoing) }
  }

  for at, item in take outgoing {
    invariant every peer: Address {
      before = ledger_of(old links, peer)
      ledger_of(links, peer)
        == Ledger { ..before, sent: before.sent + messages_to(peer, (old outgoing)[..at]) }
    }

    position = links.position_or_insert(item.to, Link.new())
    touched.add(position)
    links.value_at(position).send(item.message)
  }
}

fn State.next_packets(edit self, from: Address) -> List<Envelope> {
  claim identical(@memory, old @memory)
  claim every envelope in result { @memory.ledger(envelope.to).stands_by(envelope.packet) }
  claim every envelope in result {
    envelope.packet.first == @memory.ledger(envelope.to).acknowledged
  }

  claim every envelope in result { envelope.from == from }
  claim @touched.is_empty()

  var envelopes = List<Envelope>()
  positions = replace(edit @touched, Set())
  for position in positions {
    invariant every at in 0..@links.size { _rest.has(at) or @links.value_at(at).is_quiet() }
    invariant every each: Address { ledger_of(@links, each) == @memory.ledger(each) }
    invariant every envelope in envelopes { @memory.ledger(envelope.to).stands_by(envelope.packet) }

    packet = @links.value_at(position).next_packet() else continue
    envelopes.push(Envelope { from, to: @links.key_at(position), packet })
  }

  envelopes
}

fn State.retry(edit self, peer: Address) {
  claim identical(@memory, old @memory)

  position = @links.position(peer) else panic("a retry is for a link that exists")
  @touched.add(position)
  @links.value_at(position).retry()
}

fn State.reload_links(edit self, saved: State) {
  proved require identical(@memory, saved.memory)
  claim identical(@role, saved.role) and identical(@memory, saved.memory)

  @links = saved.links
  @touched = saved.touched
}

fn State.retry_all(edit self) {
  claim identical(@memory, old @memory)

  peers = @links.keys()
  for peer in peers { @retry(peer) }
}
