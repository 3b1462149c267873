// How units are shown to callers.
import format
import json { Json }
import ./catalog { Code, Yuan }
import ./history { Action, Fault }
import ./state { State }
import ./unit { Serial, Stage, Unit }

pub data UnitView {
  serial: Serial,
  model: Code,
  received_at: Moment,
  stage: Stage,
  claimed_by: Text?,
  spent: Yuan,
  due_tests: List<Code>,
  faults: List<Fault>,
}

pub UnitView is Json { writes_null = true }

pub fn unit_view(state: State, serial: Serial, unit: Unit) -> UnitView {
  model = state.model_of(unit)
  is_open = not unit.is_closed()
  UnitView {
    serial,
    model: unit.model,
    received_at: unit.received_at,
    stage: unit.stage(model),
    claimed_by: unit.holder.map(id => state.name_of(id)),
    spent: unit.spent(),
    due_tests: if is_open { unit.due_tests(model) } else { [] },
    faults: if is_open { history.open_faults(model, unit.history) } else { [] },
  }
}

data EventView is Json { action: format.Flat<Action>, cost: Yuan, by: Text, at: Moment, note: Text }
pub data HistoryView is Json { events: List<EventView> }

pub fn history_view(state: State, unit: Unit) -> HistoryView {
  events = unit.history.map(event => EventView {
    action: format.Flat(event.action),
    cost: event.cost,
    by: state.name_of(event.stamp.by),
    at: event.stamp.at,
    note: event.stamp.note,
  })

  HistoryView { events }
}
