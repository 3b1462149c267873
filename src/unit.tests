import ./catalog { Test }
import ./fixtures { engraver, received, results, stamp }
import ./history { Fault }

fn Unit.due(self, model: Model) -> List<Code> { history.tests_that_are(:due, model, @history) }

// ## Receiving

test "a unit keeps the results of its final test" {
  unit = received(["motor"], ["blurry"])
  expect unit.stage(engraver()) == :needs_repair
  expect unit.due(engraver()) == ["power"]
  expect history.open_faults(engraver(), unit.history)
    == [Fault { test: "focus", symptom: "blurry" }]
}

test "a unit that comes with no results owes every test" {
  unit = received([], [])
  expect unit.stage(engraver()) == :needs_tests
  expect unit.due(engraver()) == ["focus", "motor", "power"]
}

test "a test that's added to the catalog is owed, and a retired one isn't" {
  var model = engraver()
  unit = received(["motor", "power"], ["blurry"])
  model.put_test("focus", Test { name: "Focus check", cost: 5, is_retired: true })
  expect unit.stage(model) == :ready_to_ship
  expect Results(model, Set(), Set.of(["blurry"])) fails error.Error { code: "test_retired", .. }

  model.put_test("lid", Test { name: "Lid interlock", cost: 1 })
  expect unit.stage(model) == :needs_tests and unit.due(model) == ["lid"]
}

test "results have to make sense for the model" {
  expect results(["fan"], []) fails error.Error { code: "unknown_test", .. }
  expect results([], ["noisy"]) fails error.Error { code: "unknown_symptom", .. }
  expect results(["focus"], ["blurry"]) fails error.Error { code: "passed_and_failed", .. }
}

test "a model with no tests takes no units, since they could ship at once" {
  bare = Model(engraver().settings)
  expect Unit("e40", bare, results([], []), stamp("tao")) fails error.Error { code: "no_tests", .. }
}

// ## Claims

test "a unit is claimed by one person, in the role that it's waiting for" {
  var unit = received([], ["blurry"])
  expect unit.hand_to(engraver(), "tao", :tester) fails error.Error { code: "wrong_stage", .. }
  unit.hand_to(engraver(), "ren", :repairer)
  unit.hand_to(engraver(), "ren", :repairer)
  expect unit.hand_to(engraver(), "rui", :repairer) fails error.Error { code: "claimed", .. }

  unit.release()
  unit.hand_to(engraver(), "rui", :repairer)
  expect unit.holder == "rui"
}
