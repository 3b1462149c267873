// A small engraver, which the tests of the other modules share.
import ./catalog { Code, Model, Price, Remedy, Settings, Symptom, Test }
import ./history { Results, Stamp }
import ./unit { Unit }

pub fn remedy(cost: Price, treats: [Code], invalidates: [Code]) -> Remedy {
  Remedy { name: "A remedy", cost, treats: Set.of(treats), invalidates: Set.of(invalidates) }
}

pub fn engraver() -> Model {
  build_engraver() catch _ { panic("the fixture is valid") }
}

fn build_engraver() -> Model {
  var model = Model(Settings { name: "E40", budget: 500, max_repairs: 4 })
  model.put_test("focus", Test { name: "Focus check", cost: 5 })
  model.put_test("motor", Test { name: "Motor test", cost: 8 })
  model.put_test("power", Test { name: "Beam power", cost: 3 })
  model.put_symptom("blurry", Symptom { name: "Blurry lines", test: "focus" })
  model.put_symptom("doubled", Symptom { name: "Doubled lines", test: "focus" })
  model.put_symptom("stalls", Symptom { name: "Gantry stalls", test: "motor" })
  model.put_symptom("weak", Symptom { name: "Weak beam", test: "power" })
  model.put_remedy("align", remedy(10, ["blurry", "doubled"], ["focus"]))
  model.put_remedy("lens", remedy(60, ["blurry"], ["focus"]))
  model.put_remedy("belt", remedy(20, ["stalls"], []))
  model.put_remedy("tube", remedy(300, ["weak"], ["power", "focus"]))
  model
}

// An engraver whose tube treats symptoms of both its tests.
pub fn cutter() -> Model {
  var model = Model(Settings { name: "C60", budget: 1_000, max_repairs: 6 })
  model.put_test("focus", Test { name: "Focus check", cost: 5 })
  model.put_test("power", Test { name: "Beam power", cost: 3 })
  model.put_symptom("blurry", Symptom { name: "Blurry lines", test: "focus" })
  model.put_symptom("doubled", Symptom { name: "Doubled lines", test: "focus" })
  model.put_symptom("weak", Symptom { name: "Weak beam", test: "power" })
  model.put_remedy("clean", remedy(4, ["blurry"], ["focus"]))
  model.put_remedy("belt", remedy(20, ["doubled"], ["focus"]))
  model.put_remedy("lens", remedy(60, ["blurry"], ["focus"]))
  model.put_remedy("tube", remedy(300, ["blurry", "weak"], ["focus", "power"]))
  model
}

// An engraver each of whose remedies disturbs just one of its two tests.
pub fn marker() -> Model {
  var model = Model(Settings { name: "M20", budget: 500, max_repairs: 6 })
  model.put_test("focus", Test { name: "Focus check", cost: 5 })
  model.put_test("motor", Test { name: "Motor test", cost: 8 })
  model.put_symptom("blurry", Symptom { name: "Blurry lines", test: "focus" })
  model.put_symptom("stalls", Symptom { name: "Gantry stalls", test: "motor" })
  model.put_remedy("lens", remedy(60, ["blurry"], ["focus"]))
  model.put_remedy("align", remedy(150, ["blurry"], ["focus"]))
  model.put_remedy("belt", remedy(20, ["stalls"], ["motor"]))
  model
}

// An engraver whose cheaper remedy for a blur spares the power test, and whose dearer one doesn't.
pub fn etcher() -> Model {
  var model = Model(Settings { name: "E40", budget: 500, max_repairs: 4 })
  model.put_test("focus", Test { name: "Focus check", cost: 5 })
  model.put_test("power", Test { name: "Beam power", cost: 12 })
  model.put_symptom("blurry", Symptom { name: "Blurry lines", test: "focus" })
  model.put_remedy("clean", remedy(4, ["blurry"], ["focus"]))
  model.put_remedy("align", remedy(15, ["blurry"], ["focus", "power"]))
  model
}

// An engraver whose belt isn't known to cure a blur, and whose shim is retired.
pub fn plotter() -> Model {
  var model = Model(Settings { name: "E40", budget: 500, max_repairs: 4 })
  model.put_test("focus", Test { name: "Focus check", cost: 5 })
  model.put_test("motor", Test { name: "Motor test", cost: 8 })
  model.put_test("power", Test { name: "Beam power", cost: 12 })
  model.put_symptom("blurry", Symptom { name: "Blurry lines", test: "focus" })
  model.put_symptom("stalls", Symptom { name: "Gantry stalls", test: "motor" })
  model.put_remedy("clean", remedy(4, ["blurry"], ["focus"]))
  model.put_remedy("belt", remedy(10, ["stalls"], ["motor"]))
  model.put_remedy("shim", Remedy { ..remedy(2, ["blurry"], ["focus"]), is_retired: true })
  model
}

pub fn stamp(by: Str) -> Stamp { Stamp { by, at: Moment.epoch() } }

pub fn results(passed: [Code], symptoms: [Code]) -> Results {
  Results(engraver(), Set.of(passed), Set.of(symptoms))
}

pub fn received(passed: [Code], symptoms: [Code]) -> Unit {
  Unit("e40", engraver(), results(passed, symptoms), stamp("tao"))
}
