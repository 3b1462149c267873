// The catalogs and units that the tests of the other modules share. A test that needs another
// remedy or price edits one of these, and doesn't add a catalog here.
import ./catalog { Code, Model, Price, Remedy, Settings, Symptom, Test }
import ./findings
import ./history { Results, Stamp }
import ./unit { Unit }

pub fn remedy(cost: Price, treats: [Code], invalidates: [Code]) -> Remedy {
  Remedy { name: "A remedy", cost, treats: Set.of(treats), invalidates: Set.of(invalidates) }
}

pub fn retired(take was: Remedy) -> Remedy { Remedy { ..was, is_retired: true } }

// The usual catalog, which has a little of everything: a test with two symptoms, a remedy that
// treats both, one that invalidates no test, and one that invalidates another symptom's.
pub fn engraver() -> Model {
  build_engraver() catch _ { panic("the fixture is valid") }
}

fn build_engraver() -> Model {
  var model = Model(Settings { name: "E40", budget: 500, max_repairs: 4 })
  model.put_test("focus", Test { name: "Focus check", cost: 5 })
  model.put_test("motor", Test { name: "Motor test", cost: 8 })
  model.put_test("power", Test { name: "Beam power", cost: 3 })
  model.put_symptom("blurry", Symptom { name: "Blurry lines", test: "focus" })
  model.put_symptom("doubled", Symptom { name: "Doubled lines", test: "focus" })
  model.put_symptom("stalls", Symptom { name: "Gantry stalls", test: "motor" })
  model.put_symptom("weak", Symptom { name: "Weak beam", test: "power" })
  model.put_remedy("align", remedy(10, ["blurry", "doubled"], ["focus"]))
  model.put_remedy("lens", remedy(60, ["blurry"], ["focus"]))
  model.put_remedy("belt", remedy(20, ["stalls"], []))
  model.put_remedy("tube", remedy(300, ["weak"], ["power", "focus"]))
  model
}

// The usual catalog, edited so that the tube treats symptoms of two tests. A unit can then have
// several repairs for a blur before it's retested.
pub fn overlapping_engraver() -> Model {
  var model = engraver()
  model.settings = Settings { name: "Overlapping engraver", budget: 1_000, max_repairs: 6 }
  model.put_remedy("clean", remedy(4, ["blurry"], ["focus"]))
  model.put_remedy("align", remedy(20, ["doubled"], ["focus"]))
  model.put_remedy("tube", remedy(300, ["blurry", "weak"], ["focus", "power"]))
  model
}

// A catalog in which each remedy treats one symptom, and invalidates just that symptom's test.
pub fn simple_engraver() -> Model {
  var model = Model(Settings { name: "Simple engraver", budget: 500, max_repairs: 4 })
  model.put_test("focus", Test { name: "Focus check", cost: 5 })
  model.put_test("motor", Test { name: "Motor test", cost: 8 })
  model.put_test("power", Test { name: "Beam power", cost: 12 })
  model.put_symptom("blurry", Symptom { name: "Blurry lines", test: "focus" })
  model.put_symptom("stalls", Symptom { name: "Gantry stalls", test: "motor" })
  model.put_remedy("clean", remedy(4, ["blurry"], ["focus"]))
  model.put_remedy("lens", remedy(60, ["blurry"], ["focus"]))
  model.put_remedy("belt", remedy(10, ["stalls"], ["motor"]))
  model.put_remedy("shim", retired(remedy(2, ["blurry"], ["focus"])))
  model
}

pub fn stamp(by: Str) -> Stamp { Stamp { by, at: Moment.epoch() } }

pub fn results(passed: [Code], symptoms: [Code]) -> Results {
  findings.to_results(engraver(), Set.of(passed), Set.of(symptoms))
}

pub fn received(passed: [Code], symptoms: [Code]) -> Unit {
  Unit("e40", engraver(), results(passed, symptoms), stamp("tao"))
}
