// The three kinds of node, and what each does with an entry in its log or a message.
import ./matching { Verdict }
import ./messages { Message, Outgoing }
import ./source { Entry, Source }
import ./worker { Worker }

pub type Role = source(Source) | worker(Worker) | collector(List<Verdict>)

pub fn Role.handle_entry(edit self, entry: Entry) -> List<Outgoing> {
  if edit self is :source(source) { source.handle(entry) } else { panic("only a source has a log") }
}

pub fn Role.handle_message(edit self, message: Message) -> List<Outgoing> {
  claim if old self is :collector(before) {
    self is :collector(after) and message is :verdict(verdict) and after == before + [verdict]
  }

  match edit self {
    :source(_) => panic("a source is only sent acknowledgments")
    :worker(worker) => worker.handle(message)
    :collector(verdicts) => {
      // The collector doesn't look for repeats, which would only hide a fault in the workers.
      :verdict(verdict) = message else panic("the collector is only sent verdicts")
      verdicts.push(verdict)
      []
    }
  }
}
