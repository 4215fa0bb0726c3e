// Delivers messages once each and in order, over a network that loses, repeats and reorders
// packets.
//
// Messages are numbered from 0. A packet carries all that haven't been acknowledged, so it never
// leaves a gap, and the receiver only has to skip the ones that it already has.
import ./backlog { Backlog }

pub data Packet<T: Owned> {
  first: Size,                   // the number of the first message
  messages: Frozen<Backlog<T>>,  // shared with the link, so that retries and repeats cost little
  received: Size,                // how many of the other end's messages this end has
}

// The number after the last message's.
pub fn Packet.end(self) -> Size { @first + @messages.size }

// Counts its messages that aren't new to an end which has received this many.
pub fn Packet.repeats(self, received: Size) -> Size {
  require @first <= received

  min(received - @first, @messages.size)
}

// One node's end of its link with another.
pub type Link<T: Owned> {
  pub readonly acknowledged: Size = 0,
  pub readonly unacknowledged: Frozen<Backlog<T>> = Frozen.of(Backlog.of([])),
  pub readonly received: Size = 0,
  pub readonly sent: ProofOnly<List<T>> = proof_only([]),

  // While a packet is unanswered, this is its end, and new messages wait to go in the next one.
  awaited: Size? = none,
  owes_reply: Bool = false,
}
  // A message is kept until it has been acknowledged.
  claim @acknowledged <= @sent.size and @unacknowledged.items() == @sent[@acknowledged..]

pub fn Link.new<T: Owned>() -> Link<T> { Link<T> {} }

// Counts every message that it has been given to send, whether or not that has left yet.
pub fn Link.sent_count(self) -> Size { @acknowledged + @unacknowledged.size }

pub fn Link.send<T: Copy + Owned>(edit self, take message: T) {
  claim @sent == old @sent + [old message]

  @sent = proof_only(@sent + [message])
  @unacknowledged.edit_value(messages => messages.push(message))
}

// Says that it owes no reply, and has no message that it's free to send.
pub spec fn Link.is_quiet(self) -> Bool {
  not @owes_reply and (@awaited is not none or @unacknowledged.is_empty())
}

// Returns the packet that should go out now, if there's anything to say.
pub fn Link.next_packet<T: Owned>(edit self) -> Packet<T>? {
  claim @sent == old @sent and @received == old @received
  claim (result is none) == (old self).is_quiet() and @is_quiet()
  claim if result is some(packet) {
    is_part(@sent, packet.first, packet.messages.items()) and packet.received == @received
  }

  // Unless it's waiting for an answer, it sends all that hasn't been acknowledged.
  claim if result is some(packet) { packet.first == @acknowledged }
  claim if old @awaited is none and not @unacknowledged.is_empty() {
    result is some(packet)
      and packet.messages.items() == @unacknowledged.items()
      and @awaited == packet.first + packet.messages.size
  }

  is_sending = @awaited is none and not @unacknowledged.is_empty()
  if not is_sending and not @owes_reply { return none }

  @owes_reply = false
  if not is_sending {
    return Packet { first: @acknowledged, messages: Frozen.of(Backlog.of([])), received: @received }
  }

  @awaited = @sent_count()
  Packet { first: @acknowledged, messages: @unacknowledged, received: @received }
}

// Says that `sent` has these messages, starting at `first`.
pub spec fn is_part<T: Exact>(sent: [T], first: Int, messages: [T]) -> Bool {
  0 <= first <= sent.size - messages.size and messages == sent[first..first + messages.size]
}

// Returns the packet's messages that are new.
pub fn Link.receive<T: Copy + Equal + Owned>(edit self, packet: Packet<T>) -> List<T> {
  // Either of these would mean that a crash took back something that the other end was told.
  require packet.first <= @received
  require packet.received <= @sent_count()

  claim @sent == old @sent and @acknowledged == max(old @acknowledged, packet.received)
  claim @received == max(old @received, packet.first + packet.messages.size)

  // Whichever of the other end's packets this is, the messages carry on just where they left off.
  claim every sent: List<T> {
    if is_part(sent, packet.first, packet.messages.items()) and old @received <= sent.size {
      result == sent[old @received..@received]
    }
  }

  if packet.received > @acknowledged {
    @unacknowledged = Frozen.of(Backlog.of(@unacknowledged.after(packet.received - @acknowledged)))
    @acknowledged = packet.received
  }

  if @awaited is some(end) and end <= @acknowledged { @awaited = none }

  // A repeat is answered too, since it may mean that the last answer was lost.
  if not packet.messages.is_empty() { @owes_reply = true }
  if packet.end() <= @received { return [] }
  repeats = packet.repeats(@received)
  @received = packet.end()
  packet.messages.after(repeats)
}

// Whether the packet with this end is still unanswered.
pub fn Link.awaits(self, end: Size) -> Bool { @awaited == end }

// Gives up on an answer, so that the unacknowledged messages are sent again.
pub fn Link.retry(edit self) { @awaited = none }
