// Finds every record between two actions, to see that none is lost or given up on too soon.
import ../matching { Click, Display, Outcome }
import ../messages { Address, Message, TenureId }
import ../placement { partition_of }
import ../role { Role }
import ../scenario { Scenario }
import ../simulation { Probe }
import ./generators { some_conditions, some_scenario }
import ./plain_join { expected_outcome, waits_for }

pub type Place = unread | sent_to(TenureId) | held_by(TenureId) | judged(Outcome)

// Where everything is between two actions. It reads no marker, so it can't share their mistakes.
pub type Census {
  pub readonly displays: Map<Display, Place> = Map(),
  clicks: Map<Click, Place> = Map(),
  unfinished: Set<TenureId> = Set(),  // running, or with events still to come
  awaiting_handover: Set<TenureId> = Set(),
}

fn Census.add_display(edit self, display: Display, place: Place) {
  expect @displays.put(display, place) is none
}

fn Census.add_click(edit self, click: Click, place: Place) {
  expect @clicks.put(click, place) is none
}

fn Census.add_role(edit self, role: Role) {
  match role {
    :source(source) => for route in source.routes { @unfinished.add(route.tenure) }
    :worker(worker) => for id, tenure in worker.tenures {
      @unfinished.add(id)
      for name, shown in tenure.join.displays {
        @add_display(Display.of(name, shown), :held_by(id))
      }

      for entry in tenure.join.waiting.keys() { @add_click(entry.click, :held_by(id)) }
    }
    :collector(verdicts) => for verdict in verdicts {
      @add_click(verdict.click, :judged(verdict.outcome))
    }
  }
}

fn Census.add_message(edit self, from: Address, message: Message) {
  match message {
    :event(id, event) => {
      @unfinished.add(id)
      if from is :worker(_) { @awaiting_handover.add(id) }
      if event is :display(display) { @add_display(display, :sent_to(id)) }
      if event is :click(click) { @add_click(click, :sent_to(id)) }
    }
    :progress(_, _, _) => {}
    :verdict(verdict) => @add_click(verdict.click, :judged(verdict.outcome))
  }
}

pub fn Census.of(probe: Probe) -> Census {
  var census = Census {}
  for address in probe.addresses() {
    state = probe.node(address).state
    census.add_role(state.role)
    for timed in probe.unread(address) {
      if timed.entry is :display(display) { census.add_display(display, :unread) }
      if timed.entry is :click(click) { census.add_click(click, :unread) }
    }

    for peer, link in state.links {
      // What it didn't take is then missing from the census.
      if probe.is_retired(peer) { continue }
      received = probe.node(peer).state.links.get(address)?.received else 0
      for message in link.unacknowledged.after(received - link.acknowledged) {
        census.add_message(address, message)
      }
    }
  }

  census
}

// A display may only be gone once it's too old for every click that could yet reach its partition,
// whichever display that click names. With a wait, it's once no such click needs it.
fn Census.expect_useful_displays_kept(self, plan: Scenario) {
  var earliest = List.filled(plan.partitions, Int.max_value())
  for click, place in @clicks {
    match place {
      :unread => for edit time in earliest { time = min(time, click.time) }
      :sent_to(id) | :held_by(id) =>
        earliest[id.partition] = min(earliest[id.partition], click.time)
      :judged(_) => {}
    }
  }

  gone = plan.displays.filter(display => not @displays.has(display))
  expect @displays.size + gone.size == plan.displays.size
  for display in gone {
    if plan.rule.has_any_wait() {
      for click in plan.clicks.filter(click => click.display_id == display.id) {
        expect @clicks[click] is :judged(_) or expected_outcome(plan, click) == :no_display
      }

      continue
    }

    expect plan.rule.keep is some(keep)
      and display.time + plan.rule.window + keep
        < earliest[partition_of(display.id, plan.partitions)]
  }
}

// The action since `before` has given up on this click, so no handover or display may be pending.
fn Census.expect_nothing_pending_for(self, click: Click, before: Census, plan: Scenario) {
  (:sent_to(judge) | :held_by(judge)) =
    before.clicks[click] else panic("only a tenure judges a click")
  expect not @awaiting_handover.has(judge)
  expect not @unfinished.any(id => id.partition == judge.partition and id.term < judge.term)
  for display, place in before.displays {
    if not waits_for(plan, click, display)
        or partition_of(display.id, plan.partitions) != judge.partition {
      continue
    }

    expect place == :held_by(judge)
      or (place == :sent_to(judge) and @displays.get(display) != place)
  }
}

// Runs to the end, and takes a census after each action.
pub fn expect_every_action_safe(edit probe: Probe, plan: Scenario) {
  var before = Census.of(probe)
  while probe.step() {
    now = Census.of(probe)
    expect now.clicks.size == plan.clicks.size and plan.clicks.all(click => now.clicks.has(click))
    now.expect_useful_displays_kept(plan)
    for click, place in now.clicks {
      if place is :judged(:late | :no_display) and before.clicks[click] != place {
        now.expect_nothing_pending_for(click, before, plan)
      }
    }

    before = now
  }
}

// At the end, each partition has one tenure, and it holds only displays that are kept for ever.
pub fn expect_nothing_left_over(probe: Probe, plan: Scenario) {
  var partitions = List<Int>(), records = 0
  for address in probe.addresses() {
    :worker(worker) = probe.node(address).state.role else continue
    for id, _ in worker.tenures { partitions.push(id.partition) }
    records += worker.record_count()
  }

  expect partitions.sorted() == List.filled_by(plan.partitions, partition => partition)
  expect records == if plan.rule.keep is none { plan.displays.size } else { 0 }
}

test "after every action, no record is lost or doubled, or given up on too soon" (seed: u32) {
  set_time_limit(120s)
  plan = some_scenario(seed, has_waits: each(false, true))
  var probe = Probe(plan, some_conditions(seed))
  expect_every_action_safe(edit probe, plan)
}
