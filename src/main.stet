// The command: reads a scenario, runs it and prints what became of each click.
import cli
import io
import system
import ./join { is_fair }
import ./link
import ./matching { Verdict }
import ./missed { Miss, misses_in }
import ./network { Conditions, Latency, LossPercent, Percent }
import ./node
import ./report { Report, line_of }
import ./retirement { Departure }
import ./scenario { Invalid, Scenario }
import ./simulation { Results }

// No packet leaves a node except by a flush, which first saves all that the packet depends on.
claim never uses link.Link.next_packet except [node.Node.flush]

// Matches clicks to ad displays on simulated workers.
data Options {
  files: List<cli.File>,   // the scenario, which is read from standard input if there's no file
  seed: Int = 1,           // chooses what the network does
  latency: Latency = 5,    // a packet takes from 1 to N ticks
  loss: LossPercent = 10,  // lose N percent of the packets
  repeat: Percent = 10,    // deliver N percent of the others twice
  trace: Bool,             // print every message and fault before the report
  missed: Bool,            // list the matches that the waits lost, after the report
}

Options is cli.Cli { files as "FILE" }

fn Options.conditions(self) -> Conditions {
  Conditions { seed: @seed, latency: @latency, loss: @loss, repeat: @repeat }
}

fn read_lines(edit reader: scenario.Reader, name: Str, take input: io.Reader) {
  var line_number = 0
  input.each_line(line => {
    line_number += 1
    reader.add_line(line)
  }) catch Invalid(problem) {
    fail Invalid { message: "{name}, line {line_number}: {problem.message}" }
  }
}

fn read_scenario(files: [cli.File]) -> Scenario {
  var reader = scenario.Reader()
  if files.is_empty() { read_lines(edit reader, "standard input", io.stdin()) }
  for file in files { read_lines(edit reader, file.text(), io.reader(file.path())) }
  reader.finish()
}

// Returns none unless the verdicts are the ones that a single worker gives.
fn checked_report(plan: Scenario, take verdicts: List<Verdict>) -> Report? {
  // Each of the scenario's clicks is in the report once, whatever the workers did.
  claim if result is some(checked) {
    is_permutation(checked.verdicts.map(verdict => verdict.click), plan.clicks)
  }

  // Its outcome follows the matching rule, for the display that it names.
  claim if result is some(checked) {
    shown = matching.display_timings(plan.displays)
    every verdict in checked.verdicts { is_fair(verdict, plan.rule, shown) }
  }

  expected = Report(matching.join_on_one_worker(plan.rule, plan.displays, plan.clicks))
  actual = Report(verdicts)
  if actual == expected { actual } else { none }
}

fn print_report(checked: Report) {
  claim if succeeds {
    io.printed() == checked.verdicts.flat_map(verdict => line_of(verdict))
  }

  io.with_stdout(print => print(checked.lines()))
}

fn print_misses(misses: [Miss]) {
  claim if succeeds { io.printed() == misses.flat_map(miss => miss.line().bytes) }

  io.with_stdout(print => for miss in misses { print(miss.line()) })
}

// Prints the trace as the run goes, if that was asked for.
fn simulate_and_trace(plan: Scenario, options: Options) -> Results {
  claim if succeeds and not options.trace { io.printed() == "".bytes }

  var results = Results { verdicts: [], departures: [] }
  io.with_stdout(print => {
    results = simulation.run(plan, options.conditions(), (tick, note) => {
      if options.trace { print(note.lines(tick, plan.rule)) }
    })
  })

  results
}

fn print_warnings(departures: [Departure]) {
  for departure in departures {
    if departure.warning() is some(warning) { io.print_error("clickjoin: {warning}") }
  }
}

fn main() -> u8 {
  // The only report is one that passed the check, against the scenario that was read.
  claim before checked_report(plan, _) { last read_scenario returned given and given == plan }
  claim before print_report(printed) { last checked_report returned checked and checked == printed }
  claim print_report.calls.size <= 1
  claim never uses Stdout except [
    simulate_and_trace,
    print_report,
    print_misses,
    cli.read,
    cli.report,
  ]

  // A run doesn't succeed without it.
  claim if result == 0 {
    after read_scenario(_) returned _ { print_report returned _ }
  }

  // The scenario's misses follow it if they were asked for, and never otherwise.
  claim before misses_in(plan) { last read_scenario returned given and given == plan }
  claim before print_misses(printed) {
    (last misses_in returned misses and misses == printed)
      and (last cli.read<Options> returned options and options.missed)
      and print_report returned _
  }

  claim print_misses.calls.size <= 1
  claim if result == 0 {
    after cli.read<Options>(_) returned options { not options.missed or print_misses returned _ }
  }

  options = cli.read<Options>("clickjoin") catch e { return cli.report(e) }
  plan = read_scenario(options.files) catch e {
    return match e {
      Invalid(problem) => io.report(1, "clickjoin: {system.unquoted_line(problem.message)}")
      io.Error(reason) => io.report(2, "clickjoin: {reason}")
    }
  }

  {
    Results { verdicts, departures } = simulate_and_trace(plan, options)
    print_warnings(departures)

    // A difference would be a bug in the nodes' rules, so that report is never printed.
    checked = checked_report(plan, verdicts)
      else panic("the workers' verdicts differ from a single worker's")
    print_report(checked)
    if options.missed { print_misses(misses_in(plan)) }
  } catch e {
    return io.report(3, "clickjoin: the output is incomplete: {e}")
  }

  0
}
