// Reads what the operator supplies. README.md describes the format.
import ./matching { Click, Display, Ticks, Window, max_ticks }

// A record, which reaches the exchange `delay` ticks after it happened.
pub data Delayed<T> { record: T, delay: Ticks }

pub data Scenario {
  window: Window,
  displays: List<Delayed<Display>> = [],
  clicks: List<Delayed<Click>> = [],
}

pub data Invalid { message: Text }

fn invalid(message: Str) -> Invalid { Invalid { message } }

// Collects a scenario's lines, which may come in any order and from several files.
pub type Reader {
  length: Ticks? = none,
  keep: Ticks? = none,
  displays: List<Delayed<Display>> = [],
  clicks: List<Delayed<Click>> = [],
  display_ids: Set<Text> = Set(),
  click_ids: Set<Text> = Set(),
}

pub fn Reader.new() -> Reader { Reader {} }

pub fn Reader.add_line(edit self, line: [u8]) {
  words = words_of(line)
  match words {
    [] => {}
    ["window", length] => set_once(edit @length, "window", parse_ticks(length))
    ["keep", keep] => set_once(edit @keep, "keep", parse_ticks(keep))
    [time, "display", id, ..] => {
      record = Display { time: parse_ticks(time), id }
      if not @display_ids.add(id) { fail invalid("there's already a display {id}") }
      @displays.push(Delayed { record, delay: parse_delay(words[3..]) })
    }
    [time, "click", id, display_id, ..] => {
      record = Click { time: parse_ticks(time), id, display_id }
      if not @click_ids.add(id) { fail invalid("there's already a click {id}") }
      @clicks.push(Delayed { record, delay: parse_delay(words[4..]) })
    }
    else => fail invalid(expected_form(words))
  }
}

pub fn Reader.finish(take self) -> Scenario {
  length = @length else fail invalid("the scenario needs a line such as: window 30")
  Scenario { window: Window { length, keep: @keep }, displays: @displays, clicks: @clicks }
}

// Splits a line into the words before its comment.
fn words_of(line: [u8]) -> List<Str> {
  text = line.utf8() else fail invalid("the line isn't UTF-8")
  var words = List<Str>()
  for word in text.words() {
    if word.starts_with("#") { break }
    for char in word.chars {
      if char.is_unsafe_to_print() { fail invalid("the line has a control character") }
    }

    words.push(word)
  }

  words
}

// Says how a line that wasn't understood should have looked.
fn expected_form(words: [Str]) -> Str {
  match words {
    ["window", ..] => "expected: window TICKS"
    ["keep", ..] => "expected: keep TICKS"
    [_, "display", ..] => "expected: TIME display ID [delay TICKS]"
    [_, "click", ..] => "expected: TIME click ID DISPLAY [delay TICKS]"
    else => "expected window or keep, or a time and then display or click"
  }
}

fn set_once<T>(edit setting: T?, name: Str, take value: T) {
  if setting is not none { fail invalid("{name} is given twice") }
  setting = value
}

fn parse_ticks(word: Str) -> Ticks {
  if word.parse_digits(10) is some(number) and number <= max_ticks { return number }
  fail invalid("{word} isn't a whole number from 0 to 10^18")
}

fn parse_delay(words: [Str]) -> Ticks {
  match words {
    [] => 0
    ["delay", ticks] => parse_ticks(ticks)
    else => fail invalid("only `delay TICKS` can follow a record")
  }
}
