// What can be seen of a run from outside its nodes.
import ../messages { Address, Message }
import ../network { Conditions }
import ../scenario { Scenario }
import ../simulation { run }
import ../trace { Note }
import ./generators { calm }

pub type History = List<(Int, Note)>

pub fn history_of(plan: Scenario, conditions: Conditions) -> History {
  var history = History()
  _ = run(plan, conditions, (tick, note) => history.push((tick, note)))
  history
}

pub data Delivery { tick: Int, from: Address, to: Address, message: Message }

// Returns each message that was new to its receiver, in order.
pub fn deliveries_of(plan: Scenario, conditions: Conditions) -> List<Delivery> {
  history_of(plan, conditions).flat_map(((tick, note)) => {
    :received(from, to, receipt) = note else return []
    receipt.new_messages().map(message => Delivery { tick, from, to, message })
  })
}

// Returns the tick at which the collector hears of the one click.
pub fn verdict_tick(plan: Scenario) -> Int {
  var ticks = List<Int>()
  _ = run(plan, calm, (tick, note) => {
    if note is :received(_, :collector, _) { ticks.push(tick) }
  })

  expect ticks.size == 1
  ticks[0]
}
