// One engraver in rework: where it has to go next, and what may be done to it.
import error
import json { Json }
import server/store
import ./catalog { Code, Model }
import ./history { Event, Results, Stamp }

// Serial numbers have only one spelling, so that a unit can't start afresh under another.
pub type Serial = Text
  where 1 <= it.size <= 40 and it.bytes.all(byte => byte is 'A'..='Z' | '0'..='9' | '-'),
    "must be 1 to 40 capital letters, digits or hyphens"

pub type Role = tester | repairer | engineer
pub type Queue = testing | repair | shipping
pub Queue is Json

// `bench` is who may claim a unit at that stage.
pub table Stage | queue: Queue | bench: Role {
  needs_tests   | :testing     | :tester
  needs_repair  | :repair      | :repairer
  ready_to_ship | :shipping    | :tester
}

pub type Unit {
  pub readonly model: Code,
  pub readonly received_at: Moment,
  pub readonly history: List<Event>,
  pub readonly holder: Text? = none,  // the id of whoever has claimed it
}

pub Unit is store.Row

// Takes in a unit with what's known from its final test, which isn't charged to its rework.
pub fn Unit.new(code: Code, model: Model, take results: Results, take stamp: Stamp) -> Unit {
  if model.required_tests().is_empty() {
    fail error.conflict("the model has no required tests yet", code: "no_tests")
  }

  received_at = stamp.at
  Unit { model: code, received_at, history: [Event { action: :tested(results), stamp }] }
}

// Repairs come before tests that are due, since a dead unit may not be able to run those, and the
// next repair might disturb them again.
pub fn Unit.stage(self, model: Model) -> Stage {
  if not history.tests_that_are(:failed, model, @history).is_empty() { return :needs_repair }
  if history.tests_that_are(:due, model, @history).is_empty() {
    :ready_to_ship
  } else {
    :needs_tests
  }
}

// ## Claims

pub fn Unit.hand_to(edit self, model: Model, worker: Str, role: Role) {
  if @holder is some(holder) and holder != worker {
    fail error.conflict("someone else has claimed this unit", code: "claimed")
  }

  stage = @stage(model)
  if stage.bench != role { fail wrong_stage(stage) }
  @holder = worker
}

pub fn Unit.release(edit self) { @holder = none }

fn wrong_stage(stage: Stage) -> error.Error {
  error.conflict("that can't be done at the stage {stage}", code: "wrong_stage")
}
