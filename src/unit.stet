// One engraver in rework: where it has to go next, and what may be done to it.
import error
import server/store
import ./catalog { Code, Model }
import ./history { Event, Results, Stamp }

// Serial numbers have only one spelling, so that a unit can't start afresh under another.
pub type Serial = Text
  where 1 <= it.size <= 40 and it.bytes.all(byte => byte is 'A'..='Z' | '0'..='9' | '-'),
    "must be 1 to 40 capital letters, digits or hyphens"

pub type Stage = needs_tests | needs_repair | ready_to_ship

pub type Unit {
  pub readonly model: Code,
  pub readonly received_at: Moment,
  pub readonly history: List<Event>,
}

pub Unit is store.Row

// Takes in a unit with what's known from its final test, which isn't charged to its rework.
pub fn Unit.new(code: Code, model: Model, take results: Results, take stamp: Stamp) -> Unit {
  if model.required_tests().is_empty() {
    fail error.conflict("the model has no required tests yet", code: "no_tests")
  }

  received_at = stamp.at
  Unit { model: code, received_at, history: [Event { action: :tested(results), stamp }] }
}

// Repairs come before tests that are due, since a dead unit may not be able to run those, and the
// next repair might disturb them again.
pub fn Unit.stage(self, model: Model) -> Stage {
  if not history.tests_that_are(:failed, model, @history).is_empty() { return :needs_repair }
  if history.tests_that_are(:due, model, @history).is_empty() {
    :ready_to_ship
  } else {
    :needs_tests
  }
}
