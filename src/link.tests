import sim

type End = left | right

// The network keeps every packet, and may deliver any of them at any time, or never.
type Step = send(End) | transmit(End) | retry(End) | deliver(End, packet: u8)

type Side {
  link: Link<Int> = Link.new(),
  sent: Int = 0,
  incoming: List<Packet<Int>> = [],
  delivered: List<Int> = [],
}

fn Side.deliver(edit self, packet: Packet<Int>) { @delivered.append(@link.receive(packet)) }

test "messages arrive once and in order, whatever the network does" (steps: List<Step>) {
  var sides = [Side {}, Side {}]
  for step in steps {
    match step {
      :send(end) => {
        edit side = sides[Int(end)]
        side.link.send(side.sent)
        side.sent += 1
      }
      :transmit(end) => if sides[Int(end)].link.next_packet() is some(packet) {
        sides[1 - Int(end)].incoming.push(packet)
      }
      :retry(end) => sides[Int(end)].link.retry()
      :deliver(end, choice) => {
        edit side = sides[Int(end)]
        if not side.incoming.is_empty() { side.deliver(side.incoming[choice % side.incoming.size]) }
      }
    }
  }

  // Once the network works, a retry and its answer finish the job.
  for at in [0, 1, 0] {
    sides[at].link.retry()
    if sides[at].link.next_packet() is some(packet) { sides[1 - at].deliver(packet) }
  }

  for at, side in sides {
    expect side.delivered == List.filled_by(sides[1 - at].sent, number => number)
    expect side.link.unacknowledged.is_empty()
  }
}

test "new messages wait for the answer to the last packet" {
  var sender = Link<Int>(), receiver = Link<Int>()
  sender.send(7)
  packet = sender.next_packet() else panic("there's a message")
  sender.send(8)
  expect sender.awaits(1) and sender.next_packet() is none

  expect receiver.receive(packet) == [7]
  answer = receiver.next_packet() else panic("there's an answer")
  expect sender.receive(answer) == []
  expect sender.next_packet()
    == Packet { first: 1, messages: Frozen.of(Backlog.of([8])), received: 0 }
}

test "packets that are lost don't each copy a backlog that's still growing" {
  var sender = Link<Int>()
  used = sim.bytes_allocated(() => {
    for number in 0..1000 {
      sender.send(number)
      sender.retry()
      _ = sender.next_packet() else panic("there's a message")
    }
  })

  expect used < 1000 * 100
}
