// What can be seen of a run from outside its nodes.
import ../network { Conditions }
import ../scenario { Scenario }
import ../simulation { run }
import ../trace { Note }

pub type History = List<(Int, Note)>

pub fn history_of(plan: Scenario, conditions: Conditions) -> History {
  var history = History()
  _ = run(plan, conditions, (tick, note) => history.push((tick, note)))
  history
}
