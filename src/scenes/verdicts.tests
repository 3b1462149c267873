// How repairs are judged, and what the rankings and the report make of that.
import server/scenarios { kill, start }
import ../catalog { Code }
import ../fixtures { engraver, overlapping_engraver, retired, simple_engraver }
import ./floor {
  Floor, add_model, claim_unit, column, receive, refusal, repair, send_results, with_blurry_unit,
  with_floor, with_unit,
}

// ## The rankings and the report

// Receives a blurry unit, tries one remedy on it, and repeats the focus check.
fn Floor.try_on_blur(self, serial: Str, remedy: Str, does_work: Bool) {
  _ = receive(@tester, serial, ["motor", "power"], ["blurry"])
  _ = claim_unit(@repairer, serial)
  _ = repair(@repairer, serial, remedy)
  _ = claim_unit(@tester, serial)
  retest = if does_work {
    send_results(@tester, serial, ["focus"])
  } else {
    send_results(@tester, serial, [], ["blurry"])
  }

  expect retest.status() == 200
}

test "what happened to earlier units reorders the suggestions for the next" with scenarios {
  with_floor(floor => {
    _ = receive(floor.tester, "NEXT", ["motor", "power"], ["blurry"])
    expect column(floor.repairer.get("/units/NEXT"), "suggestions", "remedy") == ["align", "lens"]

    for i in 0..5 { floor.try_on_blur("A{i}", "align", does_work: false) }
    floor.try_on_blur("B", "lens", does_work: true)
    claimed = claim_unit(floor.repairer, "NEXT")
    expect column(claimed, "suggestions", "remedy") == ["lens", "align"]
    expect claimed.json_at("suggestions.0.expected_cost") == "97.50"
    expect claimed.json_at("suggestions.1.expected_cost") == "105.00"
  })
}

test "the report says which remedies work, at the prices that were paid" with scenarios {
  with_floor(floor => {
    add_model(floor.engineer, "e60", engraver())
    for i in 0..4 { floor.try_on_blur("A{i}", "align", does_work: i == 0) }
    floor.try_on_blur("B", "lens", does_work: true)
    _ = claim_unit(floor.repairer, "A1")
    _ = repair(floor.repairer, "A1", "lens")
    dearer = `{"name":"Align","cost":99,"treats":["blurry","doubled"],"invalidates":[]}`
    _ = floor.engineer.put("/models/e40/remedies/align", dearer)
    kill()
    start([])

    found = floor.engineer.get("/models/e40/report")
    expect column(found, "remedies", "remedy") == ["lens", "align", "belt", "tube"]
    expect found.json_at("remedies.0.symptoms.0")
      == `{"symptom":"blurry","fixed":1,"failed":0,"pending":1,"success_rate":1.0000}`
    expect found.json_at("remedies.1.success_rate") == "0.2500"
    expect found.json_at("remedies.1.spent") == "40.00"
    expect found.json_at("remedies.1.cost_per_fix") == "40.00"
    expect found.json_at("remedies.1.symptoms.1.success_rate") == "null"
    expect floor.engineer.get("/models/e60/report").json_at("remedies.0.spent") == "0.00"
  })
}

test "a named use counts for its symptom once the catalog says that the remedy treats it"
    with scenarios {
  with_blurry_unit(floor => {
    _ = floor.apply_for("belt", "blurry")
    unit = floor.retest(["focus", "motor"], [])
    expect unit.text_at("stage") == "ready_to_ship" and unit.json_at("spent") == "23.00"
    expect floor.totals("belt") == "1 fixed, 0 failed, 0 pending, 10.00 spent; stalls"
    expect floor.uses().is_empty()
    next = receive(floor.tester, "A2", ["motor", "power"], ["blurry"])
    expect column(next, "suggestions", "remedy") == ["clean", "lens"]

    floor.put_remedy("belt", fixtures.remedy(10, ["stalls", "blurry"], ["motor"]))
    expect floor.uses() == ["belt blurry: 1 fixed"]
    ranked = floor.repairer.get("/units/A2")
    expect column(ranked, "suggestions", "remedy") == ["clean", "belt", "lens"]
    expect ranked.json_at("suggestions.0.expected_cost") == "18.00"
    expect ranked.json_at("suggestions.1.expected_cost") == "34.50"
  })
}

test "a remedy keeps its record while the catalog says that it treats nothing" with scenarios {
  with_blurry_unit(floor => {
    floor.apply(["clean"])
    _ = floor.retest(["focus"], [])
    floor.put_remedy("clean", fixtures.remedy(4, [], ["focus"]))
    expect floor.totals("clean") == "1 fixed, 0 failed, 0 pending, 4.00 spent; "
    next = receive(floor.tester, "A2", ["motor", "power"], ["blurry"])
    expect column(next, "suggestions", "remedy") == ["lens"]

    floor.put_remedy("clean", fixtures.remedy(4.01, ["blurry"], ["focus"]))
    ranked = floor.repairer.get("/units/A2")
    expect column(ranked, "suggestions", "remedy") == ["clean", "lens"]
    expect ranked.json_at("suggestions.0.chance") == "0.6667"
    expect ranked.json_at("suggestions.0.expected_cost") == "13.52"
    expect ranked.json_at("suggestions.1.chance") == "0.5000"
    expect ranked.json_at("suggestions.1.expected_cost") == "130.00"
  })
}

// ## Which symptoms a repair answers for

test "a remedy fails on a symptom whose test an earlier repair had made due" with scenarios {
  with_unit(overlapping_engraver(), ["motor"], ["blurry", "weak"], floor => {
    floor.apply(["clean", "tube"])
    unit = floor.retest(["power"], ["blurry"])
    expect unit.text_at("stage") == "needs_repair" and unit.json_at("spent") == "312.00"
    expect column(unit, "suggestions", "remedy") == ["lens"]

    _ = claim_unit(floor.repairer, "A1")
    expect refusal(repair(floor.repairer, "A1", "tube")) == "409 not_suggested"
    expect floor.uses() == ["clean blurry: 1 failed", "tube blurry: 1 failed", "tube weak: 1 fixed"]
    found = floor.engineer.get("/models/e40/report")
    expect found.text_at("remedies.0.remedy") == "tube"
    expect found.json_at("remedies.0.spent") == "300.00"

    // The next unit's ranking knows of that failure.
    next = receive(floor.tester, "A2", ["motor", "power"], ["blurry"])
    expect next.text_at("suggestions.2.remedy") == "tube"
    expect next.int_at("suggestions.2.record.failed") == 1
  })
}

test "a unit is hopeless once its last remedies have failed at the same retest" with scenarios {
  with_unit(overlapping_engraver(), ["motor"], ["blurry", "weak"], floor => {
    floor.put_remedy("lens", retired(fixtures.remedy(60, ["blurry"], ["focus"])))
    floor.apply(["clean", "tube"])
    unit = floor.retest(["power"], ["blurry"])
    expect unit.text_at("stage") == "no_remedy_left" and unit.json_at("suggestions") == "[]"
  })
}

test "every repair that was used on a symptom is credited when its test passes" with scenarios {
  with_unit(overlapping_engraver(), ["motor"], ["blurry", "weak"], floor => {
    floor.apply(["clean", "tube"])
    history = floor.engineer.get("/units/A1/history")
    expect column(history, "events.2.faults", "symptom") == ["blurry", "weak"]
    expect floor.uses()
      == ["clean blurry: 1 pending", "tube blurry: 1 pending", "tube weak: 1 pending"]

    unit = floor.retest(["focus", "power"], [])
    expect unit.text_at("stage") == "ready_to_ship" and unit.json_at("spent") == "312.00"
    expect floor.uses() == ["clean blurry: 1 fixed", "tube blurry: 1 fixed", "tube weak: 1 fixed"]
  })
}

test "a symptom whose test is due isn't listed, but a remedy can still fail on it" with scenarios {
  with_unit(overlapping_engraver(), ["motor"], ["blurry", "doubled", "weak"], floor => {
    floor.apply(["align"])
    waiting = floor.repairer.get("/units/A1")
    expect column(waiting, "faults", "symptom") == ["weak"]
    expect column(waiting, "suggestions", "remedy") == ["tube"]
    expect waiting.json_at("suggestions.0.symptoms") == `["weak"]`
    expect waiting.json_at("suggestions.0.retests") == `["power"]`
    expect waiting.json_at("suggestions.0.cost") == "303.00"

    floor.apply(["tube"])
    unit = floor.retest(["power"], ["blurry"])
    expect unit.json_at("spent") == "328.00"
    expect column(unit, "suggestions", "remedy") == ["clean", "lens"]
  })
}

test "a symptom that first shows after a repair isn't held against it" with scenarios {
  with_unit(overlapping_engraver(), ["focus", "motor"], ["weak"], floor => {
    floor.apply(["tube"])
    unit = floor.retest(["power"], ["blurry"])
    expect column(unit, "suggestions", "remedy") == ["clean", "lens", "tube"]
    expect floor.uses() == ["tube weak: 1 fixed"]
  })
}

test "a symptom that was cleared before a repair isn't held against it" with scenarios {
  with_unit(overlapping_engraver(), ["motor"], ["blurry"], floor => {
    floor.apply(["clean"])
    expect floor.retest(["focus"], ["weak"]).status() == 200
    floor.apply(["tube"])
    unit = floor.retest(["power"], ["blurry"])
    expect column(unit, "suggestions", "remedy") == ["clean", "lens", "tube"]
    expect unit.json_at("spent") == "320.00"
  })
}

test "a repair that names a symptom is also used on those that its remedy treats" with scenarios {
  with_unit(simple_engraver(), ["power"], ["blurry", "stalls"], floor => {
    _ = floor.apply_for("belt", "blurry")
    expect floor.used_on(1) == ["blurry", "stalls"]
    expect floor.totals("belt") == "0 fixed, 0 failed, 2 pending, 10.00 spent; stalls"

    unit = floor.retest(["focus"], ["stalls"])
    expect unit.text_at("stage") == "no_remedy_left" and unit.json_at("spent") == "23.00"
    expect floor.totals("belt") == "1 fixed, 1 failed, 0 pending, 10.00 spent; stalls"
  })
}

// ## A symptom that comes back

// Runs a scene in which cleaning has cleared a blur, and the same retest has shown a stall.
fn with_stall_after_cleaning(scene: fn(Floor)) {
  with_unit(simple_engraver(), ["power"], ["blurry"], floor => {
    floor.apply(["clean"])
    expect floor.retest(["focus"], ["stalls"]).status() == 200
    scene(floor)
  })
}

fn Floor.have_belt_invalidate(self, tests: [Code]) {
  @put_remedy("belt", fixtures.remedy(10, ["stalls"], tests))
}

fn Floor.expect_cleaning_failed(self) {
  unit = @repairer.get("/units/A1")
  expect unit.text_at("stage") == "needs_repair" and unit.json_at("spent") == "35.00"
  expect column(unit, "suggestions", "remedy") == ["lens"]
  expect unit.json_at("suggestions.0.expected_cost") == "130.00"
  expect @uses() == ["belt stalls: 1 fixed", "clean blurry: 1 failed"]
}

fn Floor.expect_cleaning_excused(self) {
  unit = @repairer.get("/units/A1")
  expect unit.text_at("stage") == "needs_repair" and unit.json_at("spent") == "40.00"
  expect column(unit, "suggestions", "remedy") == ["clean", "lens"]
  expect unit.json_at("suggestions.0.expected_cost") == "13.50"
  expect unit.json_at("suggestions.1.expected_cost") == "130.00"
  expect @uses() == ["belt stalls: 1 fixed", "clean blurry: 1 fixed"]
}

test "an unrelated repair doesn't excuse a remedy, and nor does a later edit" with scenarios {
  with_stall_after_cleaning(floor => {
    floor.apply(["belt"])
    _ = floor.retest(["motor"], ["blurry"])
    floor.expect_cleaning_failed()

    floor.have_belt_invalidate(["motor", "focus"])
    floor.expect_cleaning_failed()
    _ = claim_unit(floor.repairer, "A1")
    expect refusal(repair(floor.repairer, "A1", "clean")) == "409 not_suggested"

    kill()
    start([])
    floor.expect_cleaning_failed()
  })
}

test "a repair that disturbs the test excuses the remedy" with scenarios {
  with_stall_after_cleaning(floor => {
    floor.have_belt_invalidate(["motor", "focus"])
    floor.apply(["belt"])
    _ = floor.retest(["motor"], ["blurry"])
    floor.expect_cleaning_excused()
  })
}

test "a remedy stays excused if the edit that made its test due is taken back" with scenarios {
  with_stall_after_cleaning(floor => {
    floor.apply(["belt"])
    floor.have_belt_invalidate(["motor", "focus"])
    _ = floor.retest(["motor"], ["blurry"])
    floor.have_belt_invalidate(["motor"])
    floor.expect_cleaning_excused()

    kill()
    start([])
    floor.expect_cleaning_excused()
  })
}

test "a test that was due for a while excuses the remedy only if it was run then" with scenarios {
  with_stall_after_cleaning(floor => {
    is_run_while_due = each(false, true)
    floor.apply(["belt"])
    floor.have_belt_invalidate(["motor", "focus"])
    if is_run_while_due { expect floor.retest(["focus"], []).status() == 200 }
    floor.have_belt_invalidate(["motor"])
    _ = floor.retest(["motor"], ["blurry"])
    if is_run_while_due { floor.expect_cleaning_excused() } else { floor.expect_cleaning_failed() }
  })
}
