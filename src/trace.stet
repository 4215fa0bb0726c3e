// Describes what happens during a run, for an operator who wants to watch it.
import ./feed { end_marker, has_wait_for }
import ./matching { Rule }
import ./messages { Address, Message, TenureId }
import ./node { Receipt }
import ./tenure { Event, Marker, Stream }

pub type Note =
  | received(from: Address, to: Address, Receipt)
  | skipped(from: Address, to: Address, repeats: Int)
  | lost(from: Address, to: Address)
  | crashed(Address, unsaved: Int)
  | restarted(Address)
  | cut(Address, Address, until: Int)
  | retired(Address)

// Returns a line for each message in the note, or one line if it has none.
pub fn Note.lines(self, tick: Int, rule: Rule) -> Text {
  match self {
    :received(from, to, receipt) => {
      receipt.new_messages()
        .map(message => "{tick} {from.name()} > {to.name()}: {describe(message, rule)}\n")
        .join("")
    }
    :skipped(from, to, repeats) => {
      count = repeats.with_noun("repeated message", "repeated messages")
      "{tick} {from.name()} > {to.name()}: {count} skipped\n"
    }
    :lost(from, to) => "{tick} {from.name()} > {to.name()}: a packet is lost\n"
    :crashed(node, unsaved) => {
      count = unsaved.with_noun("unsaved input", "unsaved inputs")
      "{tick} {node.name()} crashes, and loses {count}\n"
    }
    :restarted(node) => "{tick} {node.name()} restarts\n"
    :cut(one, other, until) => "{tick} {one.name()} is cut off from {other.name()} until {until}\n"
    :retired(worker) => "{tick} {worker.name()} is retired\n"
  }
}

fn describe(message: Message, rule: Rule) -> Text {
  match message {
    :event(tenure, event) => "{describe_event(event, rule)} [{label(tenure)}]"
    :progress(tenures, stream, marker) => {
      "{describe_progress(stream, marker, rule)} [{tenures.map(tenure => label(tenure)).join(" ")}]"
    }
    :verdict(verdict) => "{verdict.outcome.word} {verdict.click.id} {verdict.click.display_id}"
  }
}

fn describe_event(event: Event, rule: Rule) -> Text {
  match event {
    :display(display) => "display {display.id} at {display.time}"
    :click(click) => "click {click.id} on {click.display_id} at {click.time}"
    :progress(stream, marker) => describe_progress(stream, marker, rule)
    :switched(stream, next) => "{stream.name} switch to {next}"
    :handed_over(stream, marker) => "handover done, {describe_progress(stream, marker, rule)}"
  }
}

fn describe_progress(stream: Stream, marker: Marker, rule: Rule) -> Text {
  if marker == end_marker and not has_wait_for(rule, stream) {
    "{stream.name} have ended"
  } else {
    "{stream.name} have reached {marker}"
  }
}

fn label(tenure: TenureId) -> Text { "{tenure.partition}.{tenure.term}" }
