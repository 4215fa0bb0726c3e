// Reads what the operator supplies. README.md describes the format.
import ./matching { Click, Display, Rule, Ticks, max_ticks }
import ./messages { Address }
import ./placement { PartitionCount, Workers, max_partitions }

const default_partitions = 16

// A new set of workers. Each stream switches to it after a lag of its own.
pub data Change { time: Ticks, workers: Workers, display_lag: Ticks = 0, click_lag: Ticks = 0 }

pub fn in_order(changes: [Change]) -> List<Change> { changes.sorted_by(change => change.time) }

// A node crashes and restarts, or two nodes can't reach each other for a while.
pub type Fault = crash(Address) | cut(Address, Address)
pub data Outage { time: Ticks, fault: Fault, duration: Ticks }

pub fn Fault.nodes(self) -> List<Address> {
  match self {
    :crash(node) => [node]
    :cut(one, other) => [one, other]
  }
}

// The tick at which each of these workers is to be switched off for good.
pub type Retirements = Map<Text, Ticks>

pub data Scenario {
  rule: Rule,
  workers: Workers,
  partitions: PartitionCount = default_partitions,
  changes: List<Change> = [],
  outages: List<Outage> = [],
  retirements: Retirements = Map(),
  displays: List<Display> = [],
  clicks: List<Click> = [],
}

pub spec fn Scenario.has_unique_ids(self) -> Bool { are_ids_unique(@displays, @clicks) }

spec fn are_ids_unique(displays: [Display], clicks: [Click]) -> Bool {
  (every later in 0..displays.size {
    every at in 0..later { displays[at].id != displays[later].id }
  })
    and every later in 0..clicks.size {
      every at in 0..later { clicks[at].id != clicks[later].id }
    }
}

// Returns every worker that's named, at the start or in a change.
pub fn Scenario.worker_names(self) -> Set<Text> {
  var names = Set.of(@workers)
  for change in @changes { names.extend(change.workers) }
  names
}

pub data Invalid { message: Text }

fn invalid(message: Str) -> Invalid { Invalid { message } }

// Collects a scenario's lines, which may come in any order and from several files.
pub type Reader {
  window: Ticks? = none,
  keep: Ticks? = none,
  wait_for_displays: Ticks? = none,
  wait_for_clicks: Ticks? = none,
  workers: Workers? = none,
  partitions: PartitionCount? = none,
  changes: List<Change> = [],
  outages: List<Outage> = [],
  retirements: Retirements = Map(),
  displays: List<Display> = [],
  clicks: List<Click> = [],
  display_ids: Set<Text> = Set(),
  click_ids: Set<Text> = Set(),
}
  claim are_ids_unique(@displays, @clicks)
  claim every display in @displays { @display_ids.has(display.id) }
  claim every click in @clicks { @click_ids.has(click.id) }

pub fn Reader.new() -> Reader { Reader {} }

pub fn Reader.add_line(edit self, line: [u8]) {
  words = words_of(line)
  match words {
    [] => {}
    ["window", window] => set_once(edit @window, "window", parse_ticks(window))
    ["keep", keep] => set_once(edit @keep, "keep", parse_ticks(keep))
    ["wait-for-displays", wait] =>
      set_once(edit @wait_for_displays, "wait-for-displays", parse_ticks(wait))
    ["wait-for-clicks", wait] =>
      set_once(edit @wait_for_clicks, "wait-for-clicks", parse_ticks(wait))
    ["workers", names] => set_once(edit @workers, "workers", parse_workers(names))
    ["partitions", count] => set_once(edit @partitions, "partitions", parse_partitions(count))
    [time, "workers", names, ..] => @changes.push(parse_change(time, names, words[3..]))
    [time, "crash", node, "for", duration] => {
      @outages.push(parse_outage(time, :crash(Address.of_name(node)), duration))
    }
    [time, "cut", one, other, "for", duration] => {
      @outages.push(
        parse_outage(time, :cut(Address.of_name(one), Address.of_name(other)), duration)
      )
    }
    [time, "retire", name] => if @retirements.put(name, parse_ticks(time)) is not none {
      fail invalid("{name} is retired twice")
    }
    [time, "display", id, ..] => {
      shown = parse_ticks(time)
      if not @display_ids.add(id) { fail invalid("there's already a display {id}") }
      @displays.push(Display { time: shown, id, delay: parse_delay(words[3..]) })
    }
    [time, "click", id, display_id, ..] => {
      clicked = parse_ticks(time)
      if not @click_ids.add(id) { fail invalid("there's already a click {id}") }
      @clicks.push(Click { time: clicked, id, display_id, delay: parse_delay(words[4..]) })
    }
    else => fail invalid(expected_form(words))
  }
}

pub fn Reader.finish(take self) -> Scenario {
  claim if succeeds { result.has_unique_ids() }

  window = @window else fail invalid("the scenario needs a line such as: window 30")
  workers = @workers else fail invalid("the scenario needs a line such as: workers ann,bo")
  scenario = Scenario {
    rule: Rule {
      window,
      keep: @keep,
      wait_for_displays: @wait_for_displays,
      wait_for_clicks: @wait_for_clicks,
    },
    workers,
    partitions: @partitions else default_partitions,
    changes: @changes,
    outages: @outages,
    retirements: @retirements,
    displays: @displays,
    clicks: @clicks,
  }

  check_outages(scenario.outages, scenario.worker_names())
  check_retirements(scenario.retirements, scenario.workers, in_order(scenario.changes))
  scenario
}

fn check_outages(outages: [Outage], workers: Set<Text>) {
  for outage in outages {
    for node in outage.fault.nodes() {
      if node is :worker(name) and not workers.has(name) {
        fail invalid("the crash or cut at {outage.time} names {name}, which is never a worker")
      }
    }
  }
}

// Says that it's a worker at some time, but not at this one or in a later change.
spec fn has_left_by(time: Int, name: Text, starting: [Text], changes: [Change]) -> Bool {
  current = if changes.find_last_where(change => change.time <= time) is some(at) {
    changes[at].workers[..]
  } else {
    starting
  }

  (starting.has(name) or changes.any(change => change.workers.has(name)))
    and not current.has(name)
    and not changes.any(change => change.time > time and change.workers.has(name))
}

spec fn is_removal(position: Int?, name: Text, starting: [Text], changes: [Change]) -> Bool {
  at = position
    else return not starting.has(name) and changes.all(change => not change.workers.has(name))
  0 <= at <= changes.size
    and (if at == 0 { starting.has(name) } else { changes[at - 1].workers.has(name) })
    and every later in at..changes.size { not changes[later].workers.has(name) }
}

// A worker can only be retired once it has been removed for the last time. The changes are in
// order.
fn check_retirements(retirements: Retirements, starting: Workers, changes: [Change]) {
  proved require every later in 0..changes.size {
    every at in 0..later { changes[at].time <= changes[later].time }
  }

  claim succeeds == every name, time in retirements { has_left_by(time, name, starting, changes) }

  // For each worker, the position of the change after the last one that lists it.
  var removals = Map.of(starting, name => (name, 0))
  for at, change in changes {
    invariant every name: Text {
      is_removal(removals.get(name), name, starting, changes[..at])
    }

    for done, name in change.workers {
      invariant every each: Text {
        if change.workers[..done].has(each) {
          removals.get(each) == at + 1
        } else {
          is_removal(removals.get(each), each, starting, changes[..at])
        }
      }

      removals[name] = at + 1
    }
  }

  for name, time in retirements {
    at = removals.get(name) else fail invalid("{name} is retired at {time}, but is never a worker")
    if at == changes.size or changes[at].time > time {
      fail invalid("{name} is retired at {time}, but is one of the workers then or later")
    }
  }
}

// Splits a line into the words before its comment.
fn words_of(line: [u8]) -> List<Str> {
  text = line.utf8() else fail invalid("the line isn't UTF-8")

  // A file with those line ends comes as one line, and its first comment would hide the rest.
  if text.trim().has('\r') {
    fail invalid("a line has to end with LF or CR LF, and not CR")
  }

  var words = List<Str>()
  for word in text.words() {
    if word.starts_with("#") { break }
    for char in word.chars {
      if char.is_unsafe_to_print() { fail invalid("the line has a control character") }
    }

    words.push(word)
  }

  words
}

// Says how a line that wasn't understood should have looked.
fn expected_form(words: [Str]) -> Text {
  match words {
    ["window", ..] => "expected: window TICKS"
    ["keep", ..] => "expected: keep TICKS"
    ["wait-for-displays", ..] => "expected: wait-for-displays TICKS"
    ["wait-for-clicks", ..] => "expected: wait-for-clicks TICKS"
    ["workers", ..] => "expected: workers NAME,NAME,..."
    ["partitions", ..] => "expected: partitions COUNT"
    [_, "workers", ..] =>
      "expected: TIME workers NAME,NAME,... [display-lag TICKS] [click-lag TICKS]"
    [_, "crash", ..] => "expected: TIME crash NODE for TICKS"
    [_, "cut", ..] => "expected: TIME cut NODE NODE for TICKS"
    [_, "display", ..] => "expected: TIME display ID [delay TICKS]"
    [_, "click", ..] => "expected: TIME click ID DISPLAY [delay TICKS]"
    [_, "retire", ..] | ["retire", ..] => "expected: TIME retire NAME"
    else => "expected window, keep, wait-for-displays, wait-for-clicks, workers or partitions, "
      + "or a time and then what happens"
  }
}

fn set_once<T>(edit setting: T?, name: Str, take value: T) {
  if setting is not none { fail invalid("{name} is given twice") }
  setting = value
}

fn parse_ticks(word: Str) -> Ticks {
  if word.parse_digits(10) is some(number) and number <= max_ticks { return number }
  fail invalid("{word} isn't a whole number from 0 to 10^18")
}

fn parse_delay(words: [Str]) -> Ticks {
  match words {
    [] => 0
    ["delay", ticks] => parse_ticks(ticks)
    else => fail invalid("only `delay TICKS` can follow a record")
  }
}

fn parse_partitions(word: Str) -> PartitionCount {
  if word.parse_digits(10) is some(number) and 1 <= number <= max_partitions { return number }
  fail invalid("{word} isn't a number of partitions from 1 to {max_partitions}")
}

fn parse_workers(word: Str) -> Workers {
  var names = Set<Text>()
  for name in word.split(',') {
    if name.is_empty() { fail invalid("a worker's name is missing from {word}") }
    if Address.of_name(name) is not :worker(_) { fail invalid("{name} can't be a worker's name") }
    if not names.add(name) { fail invalid("the worker {name} is listed twice") }
  }

  names.into_list()
}

fn parse_change(time: Str, names: Str, lags: [Str]) -> Change {
  var display_lag: Ticks? = none, click_lag: Ticks? = none
  for pair in lags.chunks(2) {
    match pair {
      ["display-lag", ticks] => set_once(edit display_lag, "display-lag", parse_ticks(ticks))
      ["click-lag", ticks] => set_once(edit click_lag, "click-lag", parse_ticks(ticks))
      else => fail invalid("only `display-lag TICKS` and `click-lag TICKS` can follow the workers")
    }
  }

  Change {
    time: parse_ticks(time),
    workers: parse_workers(names),
    display_lag: display_lag else 0,
    click_lag: click_lag else 0,
  }
}

fn parse_outage(time: Str, fault: Fault, duration: Str) -> Outage {
  Outage { time: parse_ticks(time), fault, duration: parse_ticks(duration) }
}
