// Keeping a model's catalog.
import json
import random
import tasks
import server/scenarios { Reply, kill, start }
import ../catalog { Code, Model, Settings, Symptom, Test }
import ../fixtures { engraver }
import ../plain_model
import ./floor {
  Floor, add_model, catalog_parts, claim_unit, receive, refusal, repair, send_results,
  with_blurry_unit, with_floor, with_unit,
}

test "an engineer keeps a model's catalog, and everyone reads it" with scenarios {
  with_floor(floor => {
    settings = `{"name":"桌面雕刻机","budget":650.50,"max_repairs":3}`
    expect refusal(floor.tester.put("/models/e40", settings)) == "403 wrong_role"
    expect floor.engineer.put("/models/e40", settings).status() == 204

    model = floor.repairer.get("/models/e40")
    expect model.text_at("name") == "桌面雕刻机" and model.json_at("budget") == "650.50"
    expect model.json_at("remedies.lens.invalidates") == `["focus"]`
    expect floor.tester.get("/models").text_at("items.0.code") == "e40"
    expect refusal(floor.tester.get("/models/e60")) == "404 not_found"
  })
}

test "a remedy has to have a real price, and say which tests it invalidates" with scenarios {
  with_floor(floor => {
    good = `{"name":"Oil","cost":1.25,"treats":["stalls"],"invalidates":[]}`
    bad_prices = ["-1", "1.255", "1000000.01"].map(price => good.replace("1.25", price))
    for bad in bad_prices + [good.replace(`,"invalidates":[]`, "")] {
      expect refusal(floor.engineer.put("/models/e40/remedies/oil", bad)) == "400 bad_request"
    }

    expect floor.engineer.put("/models/e40/remedies/oil", good).status() == 204
  })
}

// ## Editing what a remedy invalidates

// The model has just a focus check and a motor test. "A1" has come in blurry, with its motor
// passed.
fn with_two_tests(scene: fn(Floor)) {
  var model = Model(Settings { name: "E40", budget: 500, max_repairs: 4 })
  model.put_test("focus", Test { name: "Focus check", cost: 5 })
  model.put_test("motor", Test { name: "Motor test", cost: 8 })
  model.put_symptom("blurry", Symptom { name: "Blurry lines", test: "focus" })
  model.put_remedy("lens", fixtures.remedy(60, ["blurry"], ["focus"]))
  with_unit(model, ["motor"], ["blurry"], scene)
}

fn Floor.have_lens_invalidate(self, tests: [Code]) {
  @put_remedy("lens", fixtures.remedy(60, ["blurry"], tests))
}

fn Floor.receive_and_fit_lens(self, serial: Str) {
  expect receive(@tester, serial, ["motor"], ["blurry"]).status() == 201
  _ = claim_unit(@repairer, serial)
  expect repair(@repairer, serial, "lens").status() == 200
}

fn Floor.pass(self, serial: Str, test: Text) {
  _ = claim_unit(@tester, serial)
  expect send_results(@tester, serial, [test]).status() == 200
}

fn Floor.ship(self, serial: Str) -> Reply { @tester.post("/units/{serial}/ship", "") }

fn Floor.owed_by(self, serial: Str) -> Text { @tester.get("/units/{serial}").json_at("due_tests") }

test "a test that's taken off a remedy is owed by just the units repaired while it was on"
    with scenarios {
  with_two_tests(floor => {
    (focus, both) = (`["focus"]`, `["focus","motor"]`)
    floor.apply(["lens"])
    expect floor.owed_by("A1") == focus

    floor.have_lens_invalidate(["focus", "motor"])
    floor.receive_and_fit_lens("A2")
    expect ["A1", "A2"].map(serial => floor.owed_by(serial)) == [both, both]

    floor.have_lens_invalidate(["focus"])
    floor.receive_and_fit_lens("A3")
    expect ["A1", "A2", "A3"].map(serial => floor.owed_by(serial)) == [focus, both, focus]
    kill()
    start([])
    expect ["A1", "A2", "A3"].map(serial => floor.owed_by(serial)) == [focus, both, focus]

    for serial in ["A1", "A3"] {
      floor.pass(serial, "focus")
      shipped = floor.ship(serial)
      expect shipped.text_at("stage") == "shipped" and shipped.json_at("spent") == "65.00"
    }

    floor.pass("A2", "focus")
    expect refusal(floor.ship("A2")) == "409 wrong_stage"
    floor.pass("A2", "motor")
    shipped = floor.ship("A2")
    expect shipped.text_at("stage") == "shipped" and shipped.json_at("spent") == "73.00"
  })
}

test "taking a symptom's own test off a remedy lets no unit off it" with scenarios {
  with_two_tests(floor => {
    floor.have_lens_invalidate([])
    floor.apply(["lens"])
    floor.have_lens_invalidate(["focus"])
    floor.have_lens_invalidate([])
    expect floor.owed_by("A1") == `["focus"]`
  })
}

test "a test that's added to a remedy isn't owed if it has passed since the repair, or is retired"
    with scenarios {
  with_two_tests(floor => {
    floor.have_lens_invalidate(["focus", "motor"])
    floor.apply(["lens"])
    floor.pass("A1", "motor")
    floor.have_lens_invalidate(["focus"])
    floor.receive_and_fit_lens("A2")
    floor.have_lens_invalidate(["focus", "motor"])
    expect floor.owed_by("A1") == `["focus"]` and floor.owed_by("A2") == `["focus","motor"]`

    retired = `{"name":"Motor test","cost":8,"is_retired":true}`
    expect floor.engineer.put("/models/e40/tests/motor", retired).status() == 204
    expect floor.owed_by("A2") == `["focus"]`
  })
}

test "a repair keeps a test that was taken off its remedy, until the repair itself is withdrawn"
    with scenarios {
  with_two_tests(floor => {
    floor.have_lens_invalidate(["focus", "motor"])
    floor.apply(["lens"])
    floor.pass("A1", "motor")
    floor.have_lens_invalidate(["focus"])
    expect floor.withdraw(3).json_at("due_tests") == `["focus","motor"]`

    expect floor.withdraw(2).json_at("due_tests") == "[]"
    floor.apply(["lens"])
    expect floor.owed_by("A1") == `["focus"]`
  })
}

// ## Editing from an older copy

fn Floor.etag(self) -> Text { @engineer.get("/models/e40").header("etag") }

fn Floor.put_clean(self, if_match: Str, cost: catalog.Price, invalidates: [Code]) -> Reply {
  clean = json.encode(fixtures.remedy(cost, ["blurry"], invalidates))
  @engineer.with_header("if-match", if_match).put("/models/e40/remedies/clean", clean)
}

test "an edit with a stale If-Match doesn't undo another, even after a restart" with scenarios {
  with_blurry_unit(floor => {
    floor.apply(["clean"])
    stale = floor.etag()
    expect floor.put_clean(stale, 4, ["focus", "motor"]).status() == 204
    expect refusal(floor.put_clean(stale, 5, ["focus"])) == "412 stale_copy"
    start([])
    expect refusal(floor.put_clean(stale, 5, ["focus"])) == "412 stale_copy"
    expect floor.tester.get("/models/e40").json_at("remedies.clean.cost") == "4.00"
    expect floor.tester.get("/units/A1").json_at("due_tests") == `["focus","motor"]`

    fresh = floor.etag()
    start([])
    expect floor.put_clean(fresh, 5, ["focus", "motor"]).status() == 204
  })
}

test "If-Match is checked after the role, and before the catalog's own checks" with scenarios {
  with_floor(floor => {
    stale = floor.engineer.with_header("if-match", `"stale"`)
    for (path, body) in catalog_parts(engraver()) {
      for other in [floor.tester, floor.repairer, floor.admin] {
        refused = other.with_header("if-match", `"stale"`).put("/models/e40{path}", body)
        expect refusal(refused) == "403 wrong_role"
      }

      expect refusal(stale.put("/models/e40{path}", body)) == "412 stale_copy"
    }

    expect refusal(stale.put("/models/e40/symptoms/hum", `{"name":"Hum","test":"fan"}`))
      == "412 stale_copy"
    expect refusal(stale.put("/models/e60/tests/fan", `{"name":"Fan","cost":1}`)) == "404 not_found"
  })
}

test "If-Match is read as HTTP says, and matches no model that isn't there" with scenarios {
  with_floor(floor => {
    (etag, settings) = (floor.etag(), json.encode(engraver().settings))
    for (if_match, status) in [
      (etag, 204),
      ("*", 204),
      (`"stale", ` + etag, 204),
      ("W/{etag}", 412),
      (etag.replace(`"`, ""), 412),
      (" ", 412),
    ] {
      engineer = floor.engineer.with_header("if-match", if_match)
      expect engineer.put("/models/e40", settings).status() == status
      expect refusal(engineer.put("/models/e60", settings)) == "412 stale_copy"
    }

    expect refusal(floor.engineer.get("/models/e60")) == "404 not_found"

    // Without If-Match, no other condition is looked at.
    unconditional = floor.engineer.with_header("if-none-match", "*")
    expect unconditional.put("/models/e40", settings).status() == 204
    expect unconditional.get("/models/e40").status() == 200
  })
}

// Returns the path and the body of a PUT that edits one thing in this catalog, or else changes
// nothing.
fn random_edit(edit rng: random.Rng, original: Model) -> (Text, Text) {
  var model = copy original
  match rng.below(4) {
    0 => model.settings.max_repairs = rng.below(9)
    1 => model.put_symptom("hum", Symptom { name: "Hum {rng.below(9)}", test: "focus" })
    else => plain_model.edit_catalog(edit rng, edit model)
  }

  parts = catalog_parts(model)
  parts.first_where(part => not catalog_parts(original).has(part)) else parts[0]
}

// Three engineers each keep a copy of a catalog, and edit from it without reading it again.
test "an edit is accepted just when the copy that it was made from is still right" (seed: u32)
    with scenarios {
  with_floor(floor => {
    var rng = random.new(seed), copies = List.filled(3, floor.engineer.get("/models/e40"))
    for turn in 0..40 {
      (who, current) = (rng.below(copies.size), floor.engineer.get("/models/e40"))
      expect (copies[who].header("etag") == current.header("etag"))
        == (copies[who].body == current.body)
      match rng.below(12) {
        0 => {
          kill()
          start([])
        }
        1 => add_model(floor.engineer, "other-{turn}", engraver())
        2 => _ = receive(floor.tester, "A{turn}", [], [])
        3..=6 => copies[who] = current
        else => {
          (path, body) = random_edit(edit rng, engraver())
          engineer = floor.engineer.with_header("if-match", copies[who].header("etag"))
          status = engineer.put("/models/e40{path}", body).status()
          expect status == if copies[who].body == current.body { 204 } else { 412 }
          expect status == 204 or floor.engineer.get("/models/e40").body == current.body
        }
      }
    }
  })
}

test "of several edits that are made at once from one copy, only one counts" with scenarios {
  with_floor(floor => {
    engineer = floor.engineer.with_header("if-match", floor.etag())
    edits = [
      ("", `{"name":"Edited","budget":1,"max_repairs":1}`),
      ("/tests/focus", `{"name":"Edited","cost":1}`),
      ("/symptoms/blurry", `{"name":"Edited","test":"focus"}`),
      ("/remedies/lens", `{"name":"Edited","cost":1,"treats":[],"invalidates":[]}`),
    ]
    statuses = simulate(only: [], () => tasks.map_index(4, i => {
      engineer.put("/models/e40{edits[i].0}", edits[i].1).status()
    }))

    expect statuses.sorted() == [204, 412, 412, 412]
    expect floor.tester.get("/models/e40").body.count("Edited") == 1
  })
}
