import ./fixtures { engraver, remedy }

expect Code.of("lens-2") is not none
expect Code.of(each("", "Lens", "lens ", "镜片", "a".repeat(41))) is none

test "a symptom or a remedy can only name what the model has" {
  var model = engraver()
  expect model.put_symptom("noisy", Symptom { name: "Noisy", test: "fan" }) fails error.Error {
    code: "unknown_test",
    ..,
  }

  expect model.put_remedy("oil", remedy(1, ["noisy"], [])) fails error.Error {
    code: "unknown_symptom",
    ..,
  }

  expect model.put_remedy("oil", remedy(1, ["stalls"], ["fan"])) fails error.Error {
    code: "unknown_test",
    ..,
  }

  expect model == engraver()
}

test "a symptom can be renamed, but stays with its test" {
  var model = engraver()
  model.put_symptom("blurry", Symptom { name: "线条模糊", test: "focus" })
  expect model.put_symptom("blurry", Symptom { name: "Blurry", test: "motor" }) fails error.Error {
    code: "test_is_fixed",
    ..,
  }
}

test "a full model can be edited, but not added to" {
  var model = engraver()
  test = Test { name: "A test", cost: 0 }
  symptom = Symptom { name: "A symptom", test: "focus" }
  for i in model.tests.size..100 { model.put_test("t{i}", test) }
  for i in model.symptoms.size..1_000 { model.put_symptom("s{i}", symptom) }
  for i in model.remedies.size..500 { model.put_remedy("r{i}", remedy(0, [], [])) }
  expect model.put_test("more", test) fails error.Error { code: "too_many", .. }
  expect model.put_symptom("more", symptom) fails error.Error { code: "too_many", .. }
  expect model.put_remedy("more", remedy(0, [], [])) fails error.Error { code: "too_many", .. }

  model.put_test("focus", test)
  model.put_symptom("blurry", symptom)
  model.put_remedy("lens", remedy(0, [], []))
}
