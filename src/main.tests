// These tests run the real main on a simulated machine.
import server/scenarios { CommandResult, run_command }

const setup = "window 30\nworkers ann,bo\n108 workers bo,cy click-lag 20\n"
const displays = "100 display d1\n105 display d2 delay 40\n"
const clicks = "140 click c4 d1\n120 click c3 d9\n110 click c2 d2\n110 click c1 d1\n"
const expected = "matched c1 d1\nmatched c2 d2\nlate c4 d1\nno-display c3 d9\n"

fn with_tool(scene: fn()) {
  files = [("setup", setup), ("displays", displays), ("clicks", clicks)]
  scenarios.run(main, autostart: false, files: files.map(x => (x.0, x.1.bytes)), scene)
}

test "reads a scenario from several files, or from standard input" with scenarios {
  with_tool(() => {
    expect run_command("setup displays clicks") == CommandResult { stdout: expected }
    expect run_command("", input: clicks + displays + setup) == CommandResult { stdout: expected }
    expect run_command("setup") == CommandResult {}
  })
}

test "says what's wrong with the input, and where" with scenarios {
  with_tool(() => {
    expect run_command("setup clicks clicks") == CommandResult {
      exit_code: 1,
      stderr: "clickjoin: clicks, line 1: there's already a click c4\n",
    }

    expect run_command("missing")
      == CommandResult { exit_code: 2, stderr: "clickjoin: \"missing\": no such file or folder\n" }
  })
}

test "the network's faults don't change the report" with scenarios {
  with_tool(() => {
    for options in [
      "--loss 0 --repeat 0",
      "--loss 90 --seed -7",
      "--repeat 100 --latency 1000000000",
    ] {
      expect run_command("setup displays clicks {options}") == CommandResult { stdout: expected }
    }

    expect run_command("setup --loss 100").exit_code == 2
  })
}

test "the longest outages don't change the report, or take long to run" with scenarios {
  most = "1000000000000000000"
  outages = ["crash bo", "crash clicks", "crash collector", "cut ann cy"].map(
    fault => "109 {fault} for {most}\n"
  )
  last = "{most} display d3 delay {most}\n{most} crash displays for {most}\n"
  with_tool(() => {
    expect run_command("", input: setup + displays + clicks + outages.join("") + last)
      == CommandResult { stdout: expected }
  })
}
