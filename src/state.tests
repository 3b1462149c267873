// These tests break each rule in `State.rules` on purpose. The routes never do, so nothing else
// would notice if a rule were weakened or removed.
import ./fixtures { engraver, received, remedy, results, stamp }
import ./catalog { Price, Test }
import ./history

// Returns whether the rules let `user_id` make this edit.
fn is_allowed(before: State, user_id: Str, make_edit: fn(edit State)) -> Bool {
  role = if user_id == "admin" { admin_role } else { 0 }
  var after = copy before, tx = saved_state.fake_tx(user_id, Moment.epoch(), role)
  make_edit(edit after)
  saved_state.run_rules(before, after, edit tx)
  tx.broken_rule is none
}

fn factory() -> State {
  var state = State {}
  state.people.put("tao", Person { name: "tao", role: :tester })
  state.people.put("tian", Person { name: "tian", role: :tester })
  state.people.put("ren", Person { name: "ren", role: :repairer })
  state.people.put("rui", Person { name: "rui", role: :repairer })
  state.people.put("en", Person { name: "en", role: :engineer })
  state.models.put("e40", Frozen.of(engraver()))
  state
}

test "only the admin changes who works here" {
  user_id = each("admin", "tao", "en", "")
  promoted = Person { name: "tao", role: :engineer, term: 1 }
  is_promoted = is_allowed(factory(), user_id, state => state.people.put("tao", promoted))
  expect is_promoted == (user_id == "admin")
}

test "a change of role, and nothing else, starts a new term" {
  (role, term) = (each(Role.tester, Role.repairer), each(-1..=1))
  changed = Person { name: "tao", role, term }
  expect is_allowed(factory(), "admin", state => state.people.put("tao", changed))
    == (term == if role == :tester { 0 } else { 1 })
  expect not is_allowed(factory(), "admin", state => state.people.remove("tao"))
}

test "only an engineer changes a model's catalog" {
  user_id = each("admin", "tao", "ren", "en", "")
  is_added = is_allowed(factory(), user_id, state => state.models.put("e60", Frozen.of(engraver())))
  expect is_added == (user_id == "en")
}

// Returns the engraver with a test, a symptom and a remedy added, unless they're `left_out`.
fn extended(left_out: Str, hum_test: catalog.Code = "motor") -> Frozen<Model> {
  var model = engraver()
  if left_out != "lid" {
    model.put_test("lid", Test { name: "Lid interlock", cost: 1 })
  }

  if left_out != "hum" {
    model.put_symptom("hum", catalog.Symptom { name: "Hum", test: hum_test })
  }

  if left_out != "oil" { model.put_remedy("oil", remedy(1, ["stalls"], [])) }
  Frozen.of(model)
}

test "a catalog loses nothing, and a symptom stays with its test" {
  var before = factory()
  before.models.put("e40", extended(""))
  model = extended(each("lid", "hum", "oil"))
  moved = extended("", hum_test: "power")
  expect is_allowed(factory(), "en", state => state.models.put("e40", model))
  expect not is_allowed(before, "en", state => state.models.put("e40", model))
  expect not is_allowed(before, "en", state => state.models.put("e40", moved))
  expect not is_allowed(before, "en", state => state.models.remove("e40"))
}

fn factory_with(take unit: Unit) -> State {
  var state = factory()
  state.units.put("A1", unit)
  state
}

fn may_replace(was: Unit, user_id: Str, now: Unit) -> Bool {
  is_allowed(factory_with(was), user_id, state => state.units.put("A1", now))
}

test "a unit's history is never lost or rewritten" {
  (unit, user_id) = (received([], ["blurry"]), each("tao", "en"))
  expect not is_allowed(factory_with(unit), user_id, state => state.units.remove("A1"))
  expect not may_replace(unit, user_id, received(["focus"], []))
}

fn claimed(take unit: Unit, worker: Str, role: Role, term: Int = 0) -> Unit {
  unit.hand_to(engraver(), worker, role, term)
  unit
}

test "nobody takes a unit that someone else has claimed" {
  (free, user_id) = (received([], ["blurry"]), each("ren", "rui", "en", "admin"))
  held = claimed(free, "ren", :repairer)
  expect may_replace(free, user_id, held) == (user_id == "ren")
  expect may_replace(held, user_id, free) == (user_id is "ren" | "en")
  expect not may_replace(held, user_id, claimed(free, "rui", :repairer))
}

test "work is recorded by the right person, in their own name" {
  held = claimed(received([], []), "tao", :tester)
  var tested = copy held
  tested.record_results(engraver(), results(["focus"], []), stamp("tao"))
  user_id = each("tao", "tian", "en")
  expect may_replace(held, user_id, tested) == (user_id == "tao")
  expect not may_replace(received([], []), "tao", tested)
}

test "a claim counts only during the term in which it was made" {
  held = claimed(received([], []), "tao", :tester)
  var before = factory_with(held), tested = copy held
  before.people.put("tao", Person { name: "tao", role: :tester, term: 2 })
  tested.record_results(engraver(), results([], ["blurry"]), stamp("tao"))
  expect may_replace(held, "tao", tested)
  expect not is_allowed(before, "tao", state => state.units.put("A1", tested))

  (user_id, term) = (each("tao", "tian"), each(1..=3))
  taken = claimed(received([], []), user_id, :tester, term)
  expect is_allowed(before, user_id, state => state.units.put("A1", taken))
    == (user_id == "tao" and term == 2)
}

fn shipped(take unit: Unit, model: Model) -> Unit {
  unit.ship(model, stamp("tao"))
  unit
}

test "a unit ships only when its tests have passed" {
  var lax = engraver()
  lax.put_test("power", Test { name: "Beam power", cost: 3, is_retired: true })
  untested = claimed(received(["focus", "motor"], []), "tao", :tester)
  expect not may_replace(untested, "tao", shipped(untested, lax))

  tested = claimed(received(["focus", "motor", "power"], []), "tao", :tester)
  expect may_replace(tested, "tao", shipped(tested, engraver()))
  expect not may_replace(shipped(tested, engraver()), "tao", tested)
}

// Returns whether the rules accept a lens that was fitted by this catalog, and not the stored one.
fn may_fit_lens(model: Model) -> Bool {
  held = claimed(received([], ["blurry"]), "ren", :repairer)
  var repaired = copy held
  repaired.repair(model, "lens", symptom: none, stamp("ren"))
  may_replace(held, "ren", repaired)
}

test "a repair is charged at the catalog's price" {
  var model = engraver()
  price: Price = each(59.99, 60, 60.01)
  model.put_remedy("lens", remedy(price, ["blurry"], ["focus"]))
  expect may_fit_lens(model) == (price == 60)
}

test "a repair invalidates just the tests that it disturbs" {
  var model = engraver()
  model.put_remedy("lens", remedy(60, ["blurry"], []))
  expect may_fit_lens(model)
  model.put_remedy("lens", remedy(60, ["blurry"], ["motor"]))
  expect not may_fit_lens(model)

  // The catalog says that a new tube disturbs the focus.
  held = claimed(received([], ["weak"]), "ren", :repairer)
  var repaired = copy held
  model.put_remedy("tube", remedy(300, ["weak"], ["power"]))
  repaired.repair(model, "tube", symptom: none, stamp("ren"))
  expect not may_replace(held, "ren", repaired)
}

test "a test is charged at the catalog's price" {
  var model = engraver()
  price: Price = each(0, 5, 5.01)
  model.put_test("focus", Test { name: "Focus check", cost: price })
  held = claimed(received(["motor"], []), "tao", :tester)
  var tested = copy held
  tested.record_results(model, results(["focus"], ["stalls"]), stamp("tao"))
  expect may_replace(held, "tao", tested) == (price == 5)
}

test "a unit arrives with nothing but its final test" {
  var worked = claimed(received([], []), "tao", :tester)
  expect not is_allowed(factory(), "tao", state => state.units.put("A1", worked))
  worked.record_results(engraver(), results(["focus"], []), stamp("tao"))
  worked.release()
  expect not is_allowed(factory(), "tao", state => state.units.put("A1", worked))
}

test "only an engineer sets a unit's limits" {
  (unit, user_id) = (received([], []), each("tao", "ren", "en", "admin"))
  var approved = copy unit
  approved.approve(
    history.Limits { ..unit.limits, budget: 900 },
    answers_referral: false,
    stamp(user_id),
  )
  expect may_replace(unit, user_id, approved) == (user_id == "en")

  var generous = engraver()
  generous.settings.budget = 900
  lavish = Unit("e40", generous, results([], []), stamp("tao"))
  expect is_allowed(factory(), "tao", state => state.units.put("A1", unit))
  expect not is_allowed(factory(), "tao", state => state.units.put("A1", lavish))
}

test "not even an engineer changes a unit's limits without an approval in its history" {
  var generous = engraver()
  generous.settings.budget = 900
  lavish = Unit("e40", generous, results([], []), stamp("tao"))
  expect not may_replace(received([], []), "en", lavish)
}

test "only an engineer scraps a unit" {
  (unit, user_id) = (received([], []), each("tao", "ren", "en", "admin"))
  var scrapped = copy unit
  scrapped.scrap(stamp(user_id))
  expect may_replace(unit, user_id, scrapped) == (user_id == "en")
}

fn withdrawn(take unit: Unit, entry: Int, by: Str = "en") -> Unit {
  unit.withdraw(entry, stamp(by))
  unit
}

fn repaired_with(code: catalog.Code, model: Model = engraver()) -> Unit {
  var unit = claimed(received([], ["blurry"]), "ren", :repairer)
  unit.repair(model, code, symptom: none, stamp("ren"))
  unit
}

test "only an engineer withdraws an entry, and that can't be undone" {
  (unit, user_id) = (repaired_with("lens"), each("tao", "ren", "en", "admin"))
  expect may_replace(unit, user_id, withdrawn(unit, 2, user_id)) == (user_id == "en")
  expect not may_replace(withdrawn(unit, 2), user_id, unit)
}

test "a withdrawal leaves its entry as it was" {
  var model = engraver()
  model.put_remedy("align", remedy(60, ["blurry"], ["focus"]))
  expect not may_replace(repaired_with("lens"), "en", withdrawn(repaired_with("align", model), 2))
}

test "only a tester receives a withdrawn unit again, with its history and its model's limits" {
  (gone, user_id) = (withdrawn(received([], ["blurry"]), 1), each("tao", "ren", "en", "admin"))
  var model = engraver()
  model.settings.budget = each(500, 900)
  var again = Unit("e40", model, results([], []), stamp(user_id))
  expect not may_replace(gone, user_id, again)
  again.follow(gone)
  expect may_replace(gone, user_id, again) == (user_id == "tao" and model.settings.budget == 500)
}
