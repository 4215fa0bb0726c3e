import ../feed { end_marker }

type Step = deliver(Stream, Sender) | start_next_term

const all_steps: List<Step> = [
  :deliver(:displays, :source),
  :deliver(:displays, :previous_owner),
  :deliver(:clicks, :source),
  :deliver(:clicks, :previous_owner),
  :start_next_term,
]

fn Chain.take_steps(edit self, steps: [Step]) {
  for step in steps {
    match step {
      :deliver(stream, sender) => @deliver(stream, sender)
      :start_next_term => @start_next_term()
    }
  }
}

// The claims would also hold of a chain that never moved.
test "a chain comes to rest, whichever steps it takes first" (steps: List<Step>) {
  stray = Click { time: 105, id: "stray", display_id: "other" }
  prompt = Click { time: 110, id: "prompt", display_id: "d" }
  slow = Click { time: 135, id: "slow", display_id: "d" }
  var chain = Chain(
    Records {
      rule: Rule { window: 30, keep: 10 },
      shown: Map.of_pairs([("d", Timing { time: 100 })]),
      clicks: Set.of([stray, prompt, slow]),
    },
    [
      :switched(:displays, "bo"),
      :display(Display { time: 100, id: "d" }),
      :progress(:displays, end_marker),
      :switched(:displays, "ann"),
    ],
    [
      :click(stray),
      :click(prompt),
      :switched(:clicks, "bo"),
      :switched(:clicks, "ann"),
      :click(slow),
    ],
  )

  chain.take_steps(steps)
  while not chain.is_at_rest() { chain.take_steps(all_steps) }
  expect chain.verdicts.map(verdict => "{verdict.outcome.word} {verdict.click.id}").sorted()
    == ["late slow", "matched prompt", "no-display stray"]
}
