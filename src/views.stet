// How units are shown to callers.
part proofs/views

import format
import json { Json }
import ./catalog { Code, Model, Yuan }
import ./guarantees
import ./history { Action, Fault }
import ./offers
import ./ranking { Ranked }
import ./referrals
import ./routing
import ./state { State }
import ./tally { Rate, Tally }
import ./test_status
import ./unit { Serial, Stage, Unit }

pub data Referral { by: Text, note: Text }

// A unit as a queue lists it.
pub data UnitSummary {
  serial: Serial,
  model: Code,
  received_at: Moment,
  stage: Stage,
  referral: Referral?,
  claimed_by: Text?,
  spent: Yuan,
  budget: Yuan,
  repairs: Int,
  max_repairs: Int,
  due_tests: List<Code>,
  faults: List<Fault>,
}

pub UnitSummary is Json { writes_null = true }

pub fn summary(state: State, serial: Serial, unit: Unit) -> UnitSummary {
  claim state.models.row(unit.model) is some(model) and is_right_summary(model, unit, result)

  model = state.model_of(unit)
  is_in_rework = unit.is_in_rework()
  referral = if is_in_rework { referrals.unanswered(unit.history) } else { none }
  UnitSummary {
    serial,
    model: unit.model,
    received_at: unit.received_at,
    stage: unit.stage(model),
    referral: referral.map(stamp => Referral { by: state.name_of(stamp.by), note: stamp.note }),
    claimed_by: state.holder_of(unit).map(id => state.name_of(id)),
    spent: unit.spent(),
    budget: unit.limits.budget,
    repairs: unit.repair_count(),
    max_repairs: unit.limits.max_repairs,
    due_tests: if is_in_rework { unit.due_tests(model) } else { [] },
    faults: if is_in_rework { test_status.listed_faults(model, unit.history) } else { [] },
  }
}

spec fn is_right_summary(model: Model, unit: Unit, shown: UnitSummary) -> Bool {
  opaque

  is_in_rework = guarantees.is_in_rework(unit.history)
  shown.stage == routing.stage(model, unit.limits, unit.history)
    and (shown.referral is not none) == (shown.stage == :referred)
    and (shown.referral is none or any i in 0..unit.history.size {
      guarantees.is_unanswered(unit.history, i)
        and shown.referral?.note == unit.history[i].stamp.note
    })
    and shown.spent == unit.history.sum(event => event.cost)
    and shown.budget == unit.limits.budget
    and every test: Code {
      shown.due_tests.has(test) == (is_in_rework and guarantees.is_due(model, unit.history, test))
    }
    and every fault: Fault {
      shown.faults.has(fault) == (is_in_rework and guarantees.is_listed(model, unit.history, fault))
    }
}

pub data UnitView is Json { summary: format.Flat<UnitSummary>, suggestions: List<Suggestion> }

pub fn unit_view(state: State, serial: Serial, unit: Unit) -> UnitView {
  claim state.models.row(unit.model) is some(model)
    and is_right_summary(model, unit, result.summary.value)
    and (not guarantees.is_in_rework(unit.history)
      or are_right_suggestions(model, unit, result.suggestions))
  claim if not guarantees.is_in_rework(unit.history) { result.suggestions.is_empty() }

  // A repairer is never shown a remedy for a symptom that it has failed on.
  claim every shown in result.suggestions {
    not shown.symptoms.is_empty() and every symptom in shown.symptoms {
      not guarantees.has_failed_on(unit.history, shown.remedy, symptom)
    }
  }

  // Nor for one that the catalog doesn't say it treats, however often that has been named.
  claim state.models.row(unit.model) is some(model) and every shown in result.suggestions {
    model.remedies.get(shown.remedy) is some(remedy)
      and every symptom in shown.symptoms { remedy.treats.has(symptom) }
  }

  UnitView {
    summary: format.Flat(summary(state, serial, unit)),
    suggestions: if unit.is_in_rework() { suggestions(state, unit) } else { [] },
  }
}

data Suggestion is Json {
  remedy: Code,
  name: Text,
  symptoms: List<Code>,
  retests: List<Code>,
  cost: Yuan,
  needs_approval: Bool,
  record: Tally,
  chance: Rate,
  expected_cost: Yuan,
}

fn suggestions(state: State, unit: Unit) -> List<Suggestion> {
  claim state.models.row(unit.model) is some(model) and are_right_suggestions(model, unit, result)

  model = state.model_of(unit)
  uncommitted = unit.uncommitted(model)
  offered = offers.for_unit(model, unit.history)
  ranked = ranking.rank(offered, (remedy, symptom) => state.tally(unit.model, remedy, symptom))

  prove every offer in offered {
    any each in ranked { each.offer == offer }
  }

  all = ranked.map(each => Suggestion(model, each, uncommitted))
  prove every i in 0..all.size { is_right_suggestion(model, unit, all[i]) } by {
    shows_offer(model, unit, ranked[i], all[i])
  }

  prove every each in ranked {
    any shown in all {
      shown.remedy == each.offer.remedy
        and every fault in each.offer.faults { shown.symptoms.has(fault.symptom) }
    }
  }

  all
}

fn Suggestion.new(model: Model, ranked: Ranked, uncommitted: Yuan) -> Suggestion {
  Ranked { offer, record, chance, expected_cost } = ranked
  Suggestion {
    remedy: offer.remedy,
    name: model.remedies.get(offer.remedy)?.name else panic("offers come from the catalog"),
    symptoms: offer.faults.map(fault => fault.symptom),
    retests: offer.retests,
    cost: offer.cost,
    needs_approval: offer.cost > uncommitted,
    record,
    chance,
    expected_cost,
  }
}

// Every remedy that's worth trying is there, with the best first.
spec fn are_right_suggestions(model: Model, unit: Unit, all: [Suggestion]) -> Bool {
  opaque

  every shown in all { is_right_suggestion(model, unit, shown) }
    and every code, _ in model.remedies {
      every fault: Fault {
        if guarantees.may_cure(model, unit.history, code, fault) {
          any shown in all { shown.remedy == code and shown.symptoms.has(fault.symptom) }
        }
      }
    }
    and every j in 0..all.size {
      every i in 0..j { all[i].expected_cost <= all[j].expected_cost }
    }
}

spec fn is_right_suggestion(model: Model, unit: Unit, shown: Suggestion) -> Bool {
  not shown.symptoms.is_empty()
    and every symptom in shown.symptoms {
      any fault: Fault {
        fault.symptom == symptom and guarantees.may_cure(model, unit.history, shown.remedy, fault)
      }
    }
    and shown.retests == guarantees.retests(model, unit.history, shown.remedy)
    and shown.cost == guarantees.cost_with_retests(model, unit.history, shown.remedy)
    and shown.needs_approval
      != routing.is_affordable(model, unit.limits, unit.history, shown.remedy)
    and ranking.is_weighed_right(shown.cost, shown.record, shown.chance, shown.expected_cost)
}

data EventView is Json {
  number: Int,
  is_withdrawn: Bool,
  action: format.Flat<Action>,
  cost: Yuan,
  by: Text,
  at: Moment,
  note: Text,
}

pub data HistoryView is Json { events: List<EventView> }

pub fn history_view(state: State, unit: Unit) -> HistoryView {
  var events = List<EventView>()
  for at, event in unit.history {
    action: Action = match event.action {
      :approved(approval) => :approved(referrals.with_answer(approval, unit.history[..at]))
      else => event.action_as_entered()
    }

    events.push(EventView {
      number: at + 1,
      is_withdrawn: event.is_withdrawn(),
      action: format.Flat(action),
      cost: event.cost,
      by: state.name_of(event.stamp.by),
      at: event.stamp.at,
      note: event.stamp.note,
    })
  }

  HistoryView { events }
}
