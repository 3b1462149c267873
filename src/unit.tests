import ./catalog { Test }
import ./findings
import ./fixtures { engraver, overlapping_engraver, received, remedy, results, retired, stamp }
import ./history { Action }
import ./state { Person, State }
import ./views

fn Unit.run_tests(edit self, model: Model, passed: [Code], symptoms: [Code] = []) {
  @hand_to(model, "tao", :tester, term: 0)
  @record_results(model, results(passed, symptoms), stamp("tao"))
}

fn Unit.apply(edit self, model: Model, remedy: Code, symptom: Code? = none) {
  @hand_to(model, "ren", :repairer, term: 0)
  @repair(model, remedy, symptom, stamp("ren"))
}

fn Unit.offered(self, model: Model) -> List<Code> {
  offers.for_unit(model, @history).map(offer => offer.remedy)
}

// ## Receiving

test "a unit keeps the results of its final test" {
  unit = received(["motor"], ["blurry"])
  expect unit.stage(engraver()) == :needs_repair
  expect unit.due_tests(engraver()) == ["power"]
  expect test_status.listed_faults(engraver(), unit.history)
    == [Fault { test: "focus", symptom: "blurry" }]
}

test "a unit that comes with no results owes every test" {
  unit = received([], [])
  expect unit.stage(engraver()) == :needs_tests
  expect unit.due_tests(engraver()) == ["focus", "motor", "power"]
}

test "a test that's added to the catalog is owed, and a retired one isn't" {
  var model = engraver()
  unit = received(["motor", "power"], ["blurry"])
  model.put_test("focus", Test { name: "Focus check", cost: 5, is_retired: true })
  expect unit.stage(model) == :ready_to_ship
  expect findings.to_results(model, Set(), Set.of(["blurry"])) fails error.Error {
    code: "test_retired",
    ..,
  }

  model.put_test("lid", Test { name: "Lid interlock", cost: 1 })
  expect unit.stage(model) == :needs_tests and unit.due_tests(model) == ["lid"]
}

test "results have to make sense for the model" {
  expect results(["fan"], []) fails error.Error { code: "unknown_test", .. }
  expect results([], ["noisy"]) fails error.Error { code: "unknown_symptom", .. }
  expect results(["focus"], ["blurry"]) fails error.Error { code: "passed_and_failed", .. }
}

test "a model with no tests takes no units, since they could ship at once" {
  bare = Model(engraver().settings)
  expect Unit("e40", bare, results([], []), stamp("tao")) fails error.Error { code: "no_tests", .. }
}

// ## Claims

test "a unit is claimed by one person, in the role that it's waiting for" {
  var unit = received([], ["blurry"])
  expect unit.hand_to(engraver(), "tao", :tester, term: 0) fails error.Error {
    code: "wrong_stage",
    ..,
  }

  unit.hand_to(engraver(), "ren", :repairer, term: 0)
  unit.hand_to(engraver(), "ren", :repairer, term: 0)
  expect unit.hand_to(engraver(), "rui", :repairer, term: 0) fails error.Error {
    code: "claimed",
    ..,
  }

  unit.release()
  unit.hand_to(engraver(), "rui", :repairer, term: 0)
  expect unit.holder == "rui"
}

// ## Testing and shipping

test "a unit ships once its last test has passed, and that's final" {
  model = engraver()
  var unit = received(["motor"], [])
  unit.run_tests(model, ["power"])
  expect unit.ship(model, stamp("tao")) fails error.Error { code: "wrong_stage", .. }

  unit.run_tests(model, ["focus"])
  expect unit.ship(model, stamp("tian")) fails error.Error { code: "not_claimed", .. }
  unit.ship(model, stamp("tao"))
  expect unit.stage(model) == :shipped and unit.holder is none and unit.spent() == 8
  expect unit.hand_to(model, "tao", :tester, term: 0) fails error.Error { code: "wrong_stage", .. }
}

test "a test isn't run again after a pass, or rerun until it passes" {
  model = engraver()
  var unit = received(["motor"], [])
  expect unit.run_tests(model, ["motor"]) fails error.Error { code: "not_due", .. }
  expect unit.run_tests(model, []) fails error.Error { code: "no_results", .. }

  unit.run_tests(model, [], ["blurry"])
  expect unit.holder is none
  expect unit.run_tests(model, ["focus"]) fails error.Error { code: "wrong_stage", .. }
}

test "a symptom that's noticed after a pass stops the unit from shipping" {
  var unit = received(["focus", "motor", "power"], [])
  unit.run_tests(engraver(), [], ["stalls"])
  expect unit.stage(engraver()) == :needs_repair and unit.spent() == 0
}

// ## Repairing

test "replacing a lens repeats the focus check, but spares the motor test" {
  var unit = received(["motor", "power"], ["blurry"])
  unit.apply(engraver(), "lens")
  expect unit.due_tests(engraver()) == ["focus"] and unit.holder is none

  unit.run_tests(engraver(), ["focus"])
  expect unit.stage(engraver()) == :ready_to_ship and unit.spent() == 65
}

test "a repair repeats the tests that it invalidates, and its symptom's own" {
  var unit = received(["focus"], ["stalls", "weak"])
  unit.apply(engraver(), "belt")  // The catalog says that this invalidates nothing.
  expect unit.due_tests(engraver()) == ["motor"] and unit.holder == "ren"

  unit.apply(engraver(), "tube")
  expect unit.due_tests(engraver()) == ["focus", "motor", "power"]
}

test "a correction to a remedy adds tests to past repairs, but waives none that they invalidated" {
  var model = engraver(), unit = received(["focus", "motor"], ["weak"])
  unit.apply(model, "tube")
  model.put_remedy("tube", remedy(300, ["weak"], ["motor"]))
  expect unit.due_tests(model) == ["focus", "motor", "power"]
}

test "a remedy that has failed on a symptom isn't offered or accepted for it again" {
  model = engraver()
  var unit = received(["motor", "power"], ["blurry"])
  expect unit.offered(model) == ["align", "lens"]
  unit.apply(model, "align")
  unit.run_tests(model, [], ["blurry"])
  expect unit.offered(model) == ["lens"]
  expect unit.apply(model, "align") fails error.Error { code: "not_suggested", .. }
  expect unit.apply(model, "belt") fails error.Error { code: "not_suggested", .. }
  expect unit.apply(model, "prayer") fails error.Error { code: "unknown_remedy", .. }

  // It's still worth trying on a different symptom.
  unit.apply(model, "lens")
  unit.run_tests(model, [], ["doubled"])
  expect unit.offered(model) == ["align"]
}

test "a repair is judged on each symptom that it was meant to clear" {
  var unit = received(["motor", "power"], ["blurry", "doubled"])
  unit.apply(engraver(), "align")
  expect verdicts.attempts(unit.history).map(attempt => attempt.outcome) == [:pending, :pending]

  unit.run_tests(engraver(), [], ["doubled"])
  expect verdicts.attempts(unit.history).map(attempt => attempt.outcome) == [:fixed, :failed]
}

test "a remedy has failed if the symptom comes back by itself, but not if a repair brings it back" {
  model = engraver()
  var unit = received(["motor"], ["blurry"])
  unit.apply(model, "align")
  unit.run_tests(model, ["focus"])

  var relapsed = copy unit
  relapsed.run_tests(model, [], ["blurry"])
  expect relapsed.offered(model) == ["lens"]

  unit.run_tests(model, [], ["weak"])
  unit.apply(model, "tube")
  unit.run_tests(model, ["power"], ["blurry"])
  expect unit.offered(model) == ["align", "lens"]
}

fn Unit.uses(self, remedy: Str) -> List<Code> {
  verdicts.attempts(@history).filter(use => use.remedy == remedy).map(use => use.symptom)
}

test "a repair isn't used on a symptom while its test is retired" {
  var model = overlapping_engraver(), unit = received([], ["blurry", "weak"])
  model.put_test("focus", Test { name: "Focus check", cost: 5, is_retired: true })
  unit.apply(model, "tube")
  expect unit.uses("tube") == ["weak"]

  unit.run_tests(overlapping_engraver(), ["power"], ["blurry"])
  expect unit.offered(overlapping_engraver()) == ["lens", "tube", "clean"]
}

test "a repair is used on what its remedy treats at the time, unless it has failed on that" {
  var model = overlapping_engraver(), unit = received([], ["blurry"])
  model.put_remedy("tube", remedy(10, ["blurry", "weak"], []))
  unit.apply(model, "tube")
  unit.run_tests(model, [], ["blurry", "doubled", "weak"])
  unit.apply(model, "clean")
  unit.apply(model, "tube")
  model.put_remedy("tube", remedy(10, ["blurry", "doubled", "weak"], []))
  unit.run_tests(model, ["power"], ["blurry", "doubled"])
  expect unit.uses("tube") == ["blurry", "weak"]
  expect unit.offered(model) == ["align", "lens", "tube"]
}

test "a repair repeats the test of a symptom that it's used on, even if that was already due" {
  var model = engraver(), unit = received([], ["blurry", "stalls", "weak"])
  model.put_remedy("tube", remedy(300, ["blurry", "weak"], []))
  unit.apply(model, "belt")
  model.put_remedy("belt", remedy(20, ["stalls"], ["focus"]))
  unit.apply(model, "tube")
  model.put_remedy("belt", remedy(20, ["stalls"], []))
  expect unit.due_tests(model) == ["focus", "motor", "power"]
}

test "a retired remedy isn't offered" {
  var model = engraver()
  model.put_remedy("align", retired(remedy(10, ["blurry"], [])))
  expect received([], ["blurry"]).offered(model) == ["lens"]
}

// ## Naming a symptom

test "a unit doesn't ship until the named symptom's test has passed or been retired" {
  var model = engraver(), unit = received(["motor", "power"], ["blurry"])
  unit.apply(model, "belt", "blurry")  // The catalog says that this invalidates nothing.
  unit.hand_to(model, "tao", :tester, term: 0)
  expect unit.due_tests(model) == ["focus"]
  expect unit.ship(model, stamp("tao")) fails error.Error { code: "wrong_stage", .. }

  if each(false, true) {
    unit.run_tests(model, ["focus"])
  } else {
    model.put_test("focus", Test { name: "Focus check", cost: 5, is_retired: true })
  }

  unit.ship(model, stamp("tao"))
}

test "a symptom can be named while its test is due, but not while it's retired" {
  var model = engraver(), unit = received(["power"], ["blurry", "doubled", "stalls"])
  unit.apply(model, "lens")
  model.put_test("focus", Test { name: "Focus check", cost: 5, is_retired: true })
  expect unit.apply(model, "belt", "doubled") fails error.Error { code: "not_listed", .. }

  unit.apply(engraver(), "belt", "doubled")
  expect unit.uses("belt") == ["doubled", "stalls"]
}

test "a remedy is refused for just the symptom that it's pending on" {
  var model = engraver(), unit = received(["motor"], ["blurry", "doubled"])
  unit.apply(model, "lens")
  unit.run_tests(model, ["power"])
  unit.release()
  expect unit.apply(model, "lens", "blurry") fails error.Error { code: "not_suggested", .. }

  unit.apply(model, "belt", "doubled")
  unit.apply(model, "belt", "blurry")
  expect unit.uses("belt") == ["doubled", "blurry"]
}

test "a remedy that has failed on one symptom can be named for another, and is used on just that" {
  var model = engraver(), unit = received(["motor", "power"], ["blurry"])
  unit.apply(model, "lens")
  unit.run_tests(model, [], ["blurry", "doubled"])
  unit.apply(model, "lens", "doubled")
  expect unit.uses("lens") == ["blurry", "doubled"]
}

test "a remedy can't be named for a symptom that it has failed on, even if it's offered for another" {
  var model = engraver(), unit = received(["motor", "power"], ["blurry"])
  unit.apply(model, "align")
  unit.run_tests(model, [], ["blurry", "doubled"])
  expect unit.offered(model) == ["align", "lens"]
  expect unit.apply(model, "align", "blurry") fails error.Error { code: "not_suggested", .. }
}

test "a remedy that failed on a named symptom isn't offered once it's said to treat that" {
  var model = engraver(), unit = received(["motor", "power"], ["blurry", "doubled"])
  unit.apply(model, "belt", "blurry")
  unit.run_tests(model, [], ["blurry", "doubled"])
  model.put_remedy("belt", remedy(20, ["blurry"], []))
  expect unit.offered(model) == ["align", "lens"]

  // It wasn't used on the other symptom of that test.
  model.put_remedy("belt", remedy(20, ["doubled"], []))
  expect unit.offered(model) == ["align", "lens", "belt"]
}

// ## Budgets

fn Unit.set_budget(edit self, budget: catalog.Budget) {
  @approve(Limits { ..@limits, budget }, answers_referral: false, stamp("en"))
}

test "a repair has to fit the budget along with every test that's then owed" {
  model = engraver()
  var unit = received(["power"], ["blurry"])
  unit.set_budget(72.99)  // A lens is 60, the focus check is 5, and the motor test that's due is 8.
  expect unit.apply(model, "lens") fails error.Error { code: "needs_approval", .. }

  unit.set_budget(73)
  unit.apply(model, "lens")
  unit.run_tests(model, ["focus", "motor"])
  expect unit.spent() == 73 and unit.stage(model) == :ready_to_ship
  expect unit.set_budget(72.99) fails error.Error { code: "already_used", .. }
}

test "a unit waits for an engineer if one of its symptoms has no affordable remedy" {
  var unit = received(["focus"], ["stalls", "weak"])
  unit.set_budget(100)
  expect unit.stage(engraver()) == :over_budget
  expect unit.apply(engraver(), "belt") fails error.Error { code: "wrong_stage", .. }
}

test "a test whose price has risen past the budget waits for an engineer" {
  var model = engraver(), unit = received(["motor", "power"], [])
  unit.hand_to(model, "tao", :tester, term: 0)
  model.put_test("focus", Test { name: "Focus check", cost: 500.01 })
  expect unit.stage(model) == :over_budget
  expect unit.record_results(model, results(["focus"], []), stamp("tao")) fails error.Error {
    code: "wrong_stage",
    ..,
  }
}

test "a unit that its holder refers stays with the engineers until one answers" {
  model = engraver()
  var unit = received(["focus", "motor", "power"], [])
  expect unit.refer(stamp("tao")) fails error.Error { code: "not_claimed", .. }
  unit.hand_to(model, "tao", :tester, term: 0)
  unit.refer(stamp("tao"))
  expect unit.hand_to(model, "tao", :tester, term: 0) fails error.Error { code: "wrong_stage", .. }

  unit.approve(unit.limits, answers_referral: true, stamp("en"))
  expect unit.stage(model) == :ready_to_ship
}

test "an approval that an older build stored ends a referral, and shows whether it did" {
  var unit = received(["focus", "motor", "power"], [])
  stored = Action.approved(Approval { budget: 500, max_repairs: 4, answers_referral: none })
  for action in [stored, :referred, stored, stored] {
    unit.history.push(Event { action, stamp: stamp("en") })
  }

  unit.set_budget(600)
  expect unit.stage(engraver()) == :ready_to_ship

  var floor = State {}
  for name in ["tao", "en"] { floor.people.put(name, Person { name, role: none }) }
  shown = json.parse(json.encode(views.history_view(floor, unit))).at("events")
  expect [1, 3, 4, 5].map(i => shown.item(i).at("answers_referral").bool())
    == [false, true, false, false]
}

// ## Hopeless units

test "a unit is referred for scrapping when a symptom has no remedy left" {
  var model = engraver(), unit = received(["power"], ["blurry", "stalls"])
  unit.apply(model, "align")
  unit.apply(model, "belt")
  unit.run_tests(model, [], ["blurry", "stalls"])
  expect unit.stage(model) == :no_remedy_left
  expect unit.apply(model, "lens") fails error.Error { code: "wrong_stage", .. }

  // More money doesn't help, but a new remedy does.
  unit.set_budget(9_000)
  expect unit.stage(model) == :no_remedy_left
  model.put_remedy("driver", remedy(40, ["stalls"], []))
  expect unit.stage(model) == :needs_repair
}

test "two free remedies that undo each other are stopped by the limit on repairs" {
  var model = engraver(), unit = received(["motor", "power"], ["blurry"])
  model.put_remedy("loosen", remedy(0, ["blurry"], ["motor"]))
  model.put_remedy("tighten", remedy(0, ["stalls"], ["focus"]))
  for _ in 0..2 {
    unit.apply(model, "loosen")
    unit.run_tests(model, ["focus"], ["stalls"])
    unit.apply(model, "tighten")
    unit.run_tests(model, ["motor"], ["blurry"])
  }

  expect unit.stage(model) == :too_many_repairs
  too_few = Limits { ..unit.limits, max_repairs: 3 }
  expect unit.approve(too_few, answers_referral: false, stamp("en")) fails error.Error {
    code: "already_used",
    ..,
  }

  // The last repair that's allowed still gets its tests.
  unit.approve(Limits { ..unit.limits, max_repairs: 5 }, answers_referral: false, stamp("en"))
  unit.apply(model, "lens")
  unit.run_tests(model, ["focus"])
  expect unit.stage(model) == :ready_to_ship
}

test "scrapping ends a claim, and is final" {
  var unit = received([], ["blurry"])
  unit.hand_to(engraver(), "ren", :repairer, term: 0)
  unit.scrap(stamp("en"))
  expect unit.stage(engraver()) == :scrapped and unit.holder is none
  expect unit.scrap(stamp("en")) fails error.Error { code: "wrong_stage", .. }
  expect unit.set_budget(900) fails error.Error { code: "wrong_stage", .. }
}

// ## Withdrawals

test "a withdrawn unit isn't ready to ship, even if its model no longer requires any test" {
  var model = engraver(), unit = received([], [])
  unit.withdraw(1, stamp("en"))
  for code in model.tests.keys() {
    model.put_test(code, Test { name: "A test", cost: 0, is_retired: true })
  }

  expect unit.stage(model) == :withdrawn
}
