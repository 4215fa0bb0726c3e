const rule = Rule { window: 30, keep: 0 }
const display = Display { time: 100, id: "d" }
const click = Click { time: 110, id: "c", display_id: "d" }

// Handles events that mustn't cause a handover, and returns the outcomes that they give.
fn Tenure.outcomes(edit self, events: [Event]) -> List<Text> {
  var outcomes = List<Text>()
  for event in events {
    effects = @handle(event)
    expect effects.handover is none
    for verdict in effects.verdicts { outcomes.push(verdict.outcome.word) }
  }

  outcomes
}

// Handles an event that must cause a handover, and returns what the next owner is sent.
fn Tenure.handover_after(edit self, event: Event) -> List<Event> {
  handover = @handle(event).handover else panic("expected a handover")
  handover.events()
}

test "a click waits for a display that's in a slow handover, whatever the markers say" {
  var ann = Tenure(rule, true), bo = Tenure(rule, false)
  expect ann.outcomes([:display(display)]) == []
  displays = ann.handover_after(:switched(:displays, "bo"))
  clicks = ann.handover_after(:switched(:clicks, "bo"))
  expect ann.is_over()

  expect bo.outcomes(clicks + [:click(click), :progress(:displays, 999)]) == []
  expect bo.outcomes(displays) == ["matched"]
}

test "a display waits for a click that's in a slow handover, whatever the markers say" {
  var ann = Tenure(rule, true), bo = Tenure(rule, false)
  expect bo.outcomes(ann.handover_after(:switched(:displays, "bo"))) == []
  expect bo.outcomes([:display(display), :progress(:displays, 999), :progress(:clicks, 999)]) == []

  expect ann.outcomes([:click(click)]) == []
  expect bo.outcomes(ann.handover_after(:switched(:clicks, "bo"))) == ["matched"]
  expect bo.join.displays.is_empty()
}

test "an owner whose displays have left doesn't give up on the clicks that it's still sent" {
  var ann = Tenure(rule, true)
  expect ann.outcomes([:display(display), :progress(:displays, 999)]) == []
  _ = ann.handover_after(:switched(:displays, "bo"))
  expect ann.outcomes([:click(click), :progress(:clicks, 120)]) == []
  expect ann.handover_after(:switched(:clicks, "bo")) == [:click(click), :handed_over(:clicks, 120)]
}

test "an owner that's replaced before its handover arrives passes that on, with the marker" {
  var bo = Tenure(rule, false)
  expect bo.outcomes([:progress(:displays, 120), :switched(:displays, "cy"), :display(display)])
    == []
  expect bo.handover_after(:handed_over(:displays, 101))
    == [:display(display), :handed_over(:displays, 120)]
}

test "the marker in a handover settles a click when the source has nothing more to say" {
  var bo = Tenure(rule, false)
  expect bo.outcomes([:click(click), :handed_over(:displays, 111)]) == []
  expect bo.outcomes([:handed_over(:clicks, 0)]) == ["no-display"]
}

test "a late click keeps its display through a handover, long after the display's deadline" {
  patient = Rule { window: 5, keep: 10, wait_for_displays: 1000, wait_for_clicks: 0 }
  var ann = Tenure(patient, true), bo = Tenure(patient, false)
  unused = Display { time: 100, id: "unused" }
  expect ann.outcomes([:display(display), :display(unused), :click(click), :progress(:clicks, 116)])
    == []

  displays = ann.handover_after(:switched(:displays, "bo"))
  expect displays == [:display(display), :handed_over(:displays, 0)]
  expect bo.outcomes(displays + ann.handover_after(:switched(:clicks, "bo"))) == []
  expect bo.outcomes([:progress(:displays, 1110)]) == []
  expect bo.outcomes([:progress(:displays, 1111)]) == ["late"]
  expect bo.join.displays.is_empty()
}
