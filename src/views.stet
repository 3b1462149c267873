// How units are shown to callers.
import format
import json { Json }
import ./catalog { Code, Yuan }
import ./history { Action, Fault }
import ./offers
import ./ranking { Ranked }
import ./state { State }
import ./tally { Rate, Tally }
import ./unit { Serial, Stage, Unit }

// A unit as a queue lists it.
pub data UnitSummary {
  serial: Serial,
  model: Code,
  received_at: Moment,
  stage: Stage,
  claimed_by: Text?,
  spent: Yuan,
  budget: Yuan,
  repairs: Int,
  max_repairs: Int,
  due_tests: List<Code>,
  faults: List<Fault>,
}

pub UnitSummary is Json { writes_null = true }

pub fn summary(state: State, serial: Serial, unit: Unit) -> UnitSummary {
  model = state.model_of(unit)
  is_open = not unit.is_closed()
  UnitSummary {
    serial,
    model: unit.model,
    received_at: unit.received_at,
    stage: unit.stage(model),
    claimed_by: unit.holder.map(id => state.name_of(id)),
    spent: unit.spent(),
    budget: unit.limits.budget,
    repairs: unit.repair_count(),
    max_repairs: unit.limits.max_repairs,
    due_tests: if is_open { unit.due_tests(model) } else { [] },
    faults: if is_open { history.open_faults(model, unit.history) } else { [] },
  }
}

pub data UnitView is Json { summary: format.Flat<UnitSummary>, suggestions: List<Suggestion> }

pub fn unit_view(state: State, serial: Serial, unit: Unit) -> UnitView {
  UnitView {
    summary: format.Flat(summary(state, serial, unit)),
    suggestions: if unit.is_closed() { [] } else { suggestions(state, unit) },
  }
}

data Suggestion is Json {
  remedy: Code,
  name: Text,
  symptoms: List<Code>,
  retests: List<Code>,
  cost: Yuan,
  needs_approval: Bool,
  record: Tally,
  chance: Rate,
  expected_cost: Yuan,
}

fn suggestions(state: State, unit: Unit) -> List<Suggestion> {
  model = state.model_of(unit)
  uncommitted = unit.uncommitted(model)
  offered = offers.for_unit(model, unit.history)
  ranked = ranking.rank(offered, (remedy, symptom) => state.tally(unit.model, remedy, symptom))
  ranked.map((Ranked { offer, record, chance, expected_cost }) => Suggestion {
    remedy: offer.remedy,
    name: model.remedies.get(offer.remedy)?.name else panic("offers come from the catalog"),
    symptoms: offer.faults.map(fault => fault.symptom),
    retests: offer.retests,
    cost: offer.cost,
    needs_approval: offer.cost > uncommitted,
    record,
    chance,
    expected_cost,
  })
}

data EventView is Json { action: format.Flat<Action>, cost: Yuan, by: Text, at: Moment, note: Text }
pub data HistoryView is Json { events: List<EventView> }

pub fn history_view(state: State, unit: Unit) -> HistoryView {
  events = unit.history.map(event => EventView {
    action: format.Flat(event.action),
    cost: event.cost,
    by: state.name_of(event.stamp.by),
    at: event.stamp.at,
    note: event.stamp.note,
  })

  HistoryView { events }
}
