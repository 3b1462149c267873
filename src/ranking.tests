import ./fixtures { engraver, received, remedy }

// With the focus check, aligning costs 15 and a lens costs 65.
fn order_for_blur(model: catalog.Model, align: Tally, lens: Tally) -> List<Code> {
  offered = offers.for_unit(model, received(["motor", "power"], ["blurry"]).history)
  ranked = rank(offered, (code, _) => if code == "align" { align } else { lens })
  ranked.map(each => each.offer.remedy)
}

test "a cheap remedy comes first, until it has failed often enough" {
  proven = Tally { fixed: 8 }  // 65 at 9 in 10 is 72.22.
  expect order_for_blur(engraver(), Tally {}, Tally {}) == ["align", "lens"]
  expect order_for_blur(engraver(), Tally { failed: 2 }, proven) == ["align", "lens"]  // 60
  expect order_for_blur(engraver(), Tally { failed: 3 }, proven) == ["lens", "align"]  // 75
  expect order_for_blur(engraver(), Tally { pending: 50 }, proven) == ["align", "lens"]
}

test "the tests that a remedy disturbs count toward its cost" {
  var model = engraver()
  model.put_remedy("align", remedy(55, ["blurry"], ["motor"]))
  expect order_for_blur(model, Tally {}, Tally {}) == ["lens", "align"]
}

test "among free remedies the likeliest comes first, and a tie goes by code" {
  var model = engraver()
  model.put_test("focus", catalog.Test { name: "Focus check", cost: 0 })
  for code in ["align", "lens"] { model.put_remedy(code, remedy(0, ["blurry"], [])) }
  expect order_for_blur(model, Tally {}, Tally { fixed: 1 }) == ["lens", "align"]
  expect order_for_blur(model, Tally { fixed: 1 }, Tally { fixed: 1 }) == ["align", "lens"]
}

test "a remedy for two symptoms is judged on both" {
  offered = offers.for_unit(engraver(), received([], ["blurry", "doubled"]).history)
  ranked = rank(offered, (_, symptom) => if symptom == "blurry" {
    Tally { fixed: 2 }
  } else {
    Tally { failed: 6 }
  })

  expect ranked[0].chance == 0.3 and ranked[0].expected_cost == 50
}

test "success never lowers a remedy's rank, and failure never raises it" (
  fixed: u8,
  failed: u8,
  lens_fixed: u8,
  lens_failed: u8,
) {
  lens = Tally { fixed: lens_fixed, failed: lens_failed }
  if order_for_blur(engraver(), Tally { fixed, failed }, lens)[0] == "align" {
    expect order_for_blur(engraver(), Tally { fixed: Int(fixed) + 1, failed }, lens)[0] == "align"
  } else {
    expect order_for_blur(engraver(), Tally { fixed, failed: Int(failed) + 1 }, lens)[0] == "lens"
  }
}
