// Which repairs are accepted, what they cost and which tests they make due. How they're then
// judged is in verdicts.tests.
import json
import tasks
import server/scenarios { Reply, kill, start }
import ../fixtures { retired, simple_engraver }
import ./floor {
  Floor, claim_unit, column, receive, refusal, repair, repair_for, send_results, with_blurry_unit,
  with_floor, with_unit,
}

fn Floor.put_focus(self, body: Str) {
  expect @engineer.put("/models/e40/tests/focus", body).status() == 204
}

// ## A suggested remedy

test "a repairer claims a unit with its remedies, and one that fails is dropped" with scenarios {
  with_floor(floor => {
    _ = receive(floor.tester, "A1", ["motor", "power"], ["blurry"])
    claimed = claim_unit(floor.repairer, "A1")
    expect column(claimed, "suggestions", "remedy") == ["align", "lens"]
    expect claimed.json_at("suggestions.0.cost") == "15.00"
    expect refusal(repair(floor.tester, "A1", "align")) == "403 wrong_role"
    expect repair(floor.repairer, "A1", "align").json_at("due_tests") == `["focus"]`

    _ = claim_unit(floor.tester, "A1")
    _ = send_results(floor.tester, "A1", [], ["blurry"])
    expect column(claim_unit(floor.repairer, "A1"), "suggestions", "remedy") == ["lens"]
    expect refusal(repair(floor.repairer, "A1", "align")) == "409 not_suggested"
  })
}

// ## Naming a symptom

test "a remedy that isn't suggested is recorded for a symptom that's named" with scenarios {
  with_blurry_unit(floor => {
    catalog_before = floor.tester.get("/models/e40")
    _ = claim_unit(floor.repairer, "A1")
    for body in [`{"remedy":"belt"}`, `{"remedy":"belt","symptom":null}`] {
      expect refusal(floor.repairer.post("/units/A1/repairs", body)) == "409 not_suggested"
    }

    unit = floor.apply_for("belt", "blurry")
    expect unit.status() == 200 and unit.text_at("stage") == "needs_tests"
    expect unit.json_at("claimed_by") == "null" and unit.json_at("due_tests") == `["focus","motor"]`
    expect unit.json_at("spent") == "10.00" and unit.int_at("repairs") == 1

    kill()
    start([])
    expect floor.used_on(1) == ["blurry"]
    expect floor.totals("belt") == "0 fixed, 0 failed, 1 pending, 10.00 spent; stalls"
    expect floor.tester.get("/models/e40").body == catalog_before.body
  })
}

test "naming a symptom that the remedy is suggested for makes no difference" with scenarios {
  with_blurry_unit(floor => {
    _ = claim_unit(floor.repairer, "A1")
    symptom = each("", `,"symptom":null`, `,"symptom":"blurry"`)
    unit = floor.repairer.post("/units/A1/repairs", `{"remedy":"clean"` + symptom + "}")
    expect unit.json_at("spent") == "4.00" and unit.json_at("due_tests") == `["focus"]`
    expect floor.used_on(1) == ["blurry"]
    expect floor.totals("clean") == "0 fixed, 0 failed, 1 pending, 4.00 spent; blurry"
  })
}

test "naming a symptom doesn't bring back a remedy that has failed on it" with scenarios {
  with_blurry_unit(floor => {
    (tried, other) = each(("belt", "clean"), ("clean", "belt"))
    _ = floor.apply_for(tried, "blurry")
    expect floor.retest([], ["blurry"]).text_at("stage") == "needs_repair"
    expect refusal(floor.apply_for(tried, "blurry")) == "409 not_suggested"
    expect floor.apply_for(other, "blurry").status() == 200
  })
}

test "a repair that names a symptom is checked in order, and a refusal changes nothing"
    with scenarios {
  with_blurry_unit(floor => {
    expect refusal(repair_for(floor.repairer, "A1", "prayer", "smoke")) == "409 not_claimed"
    claimed = claim_unit(floor.repairer, "A1")
    for (remedy, symptom, expected) in [
      ("prayer", "smoke", "400 unknown_remedy"),
      ("belt", "smoke", "400 unknown_symptom"),
      ("shim", "smoke", "400 unknown_symptom"),
      ("belt", "stalls", "409 not_listed"),
      ("shim", "stalls", "409 not_listed"),
      ("shim", "blurry", "409 not_suggested"),
    ] {
      expect refusal(repair_for(floor.repairer, "A1", remedy, symptom)) == expected
    }

    for symptom in ["", "Blurry"] {
      expect refusal(floor.apply_for("clean", symptom)) == "400 bad_request"
    }

    expect floor.history("number") == ["1"] and claimed.text_at("claimed_by") == "ren"
    expect floor.tester.get("/units/A1").body == claimed.body

    // A budget of 9 covers only the cleaning, and one of 8 sends the unit to the engineers.
    _ = floor.approve(`{"budget":9}`)
    floor.put_remedy("shim", retired(fixtures.remedy(99, ["blurry"], [])))
    expect refusal(floor.apply_for("shim", "blurry")) == "409 not_suggested"
    expect refusal(floor.apply_for("belt", "stalls")) == "409 not_listed"
    _ = floor.approve(`{"budget":8}`)
    expect refusal(floor.apply_for("prayer", "smoke")) == "409 wrong_stage"
  })
}

// ## A second repair for one symptom

test "a second repair for one symptom is recorded, and its tests are owed" with scenarios {
  with_blurry_unit(floor => {
    floor.apply(["clean"])
    expect claim_unit(floor.repairer, "A1").status() == 200
    unit = repair_for(floor.repairer, "A1", "belt", "blurry")
    expect unit.status() == 200 and unit.text_at("stage") == "needs_tests"
    expect unit.json_at("claimed_by") == "null" and unit.json_at("due_tests") == `["focus","motor"]`
    expect unit.json_at("spent") == "14.00" and unit.int_at("repairs") == 2

    expect floor.retest(["focus"], []).status() == 200
    expect refusal(floor.tester.post("/units/A1/ship", "")) == "409 wrong_stage"
    passed = floor.retest(["motor"], [])
    expect passed.text_at("stage") == "ready_to_ship" and passed.json_at("spent") == "27.00"
    expect floor.totals("clean") == "1 fixed, 0 failed, 0 pending, 4.00 spent; blurry"
    expect floor.totals("belt") == "1 fixed, 0 failed, 0 pending, 10.00 spent; stalls"
  })
}

test "a second repair has to name an outstanding symptom, and isn't entered twice" with scenarios {
  with_blurry_unit(floor => {
    floor.apply(["clean"])
    claimed = claim_unit(floor.repairer, "A1")
    expect floor.queue("testing") == ["A1"] and floor.queue("repair").is_empty()
    expect refusal(claim_unit(floor.tester, "A1")) == "409 claimed"
    for remedy in ["belt", "lens", "prayer"] {
      expect refusal(repair(floor.repairer, "A1", remedy)) == "409 wrong_stage"
    }

    expect refusal(repair_for(floor.repairer, "A1", "belt", "stalls")) == "409 not_listed"
    expect refusal(repair_for(floor.repairer, "A1", "clean", "blurry")) == "409 not_suggested"
    expect refusal(repair_for(floor.repairer, "A1", "shim", "blurry")) == "409 not_suggested"
    expect claimed.json_at("spent") == "4.00" and claimed.text_at("claimed_by") == "ren"
    expect floor.tester.get("/units/A1").body == claimed.body
  })
}

test "a symptom gets a second repair while another is listed" with scenarios {
  with_unit(simple_engraver(), ["power"], ["blurry", "stalls"], floor => {
    floor.apply(["clean"])
    expect column(floor.repairer.get("/units/A1"), "faults", "symptom") == ["stalls"]
    expect refusal(floor.apply_for("clean", "blurry")) == "409 not_suggested"
    unit = floor.apply_for("lens", "blurry")
    expect unit.status() == 200 and unit.text_at("stage") == "needs_repair"
    expect unit.text_at("claimed_by") == "ren" and unit.json_at("spent") == "64.00"
    expect unit.json_at("due_tests") == `["focus"]`
    expect floor.uses() == ["clean blurry: 1 pending", "lens blurry: 1 pending"]
  })
}

test "a second repair needs an outstanding symptom that its remedy hasn't failed on"
    with scenarios {
  with_blurry_unit(floor => {
    floor.apply(["clean"])
    untested = receive(floor.tester, "A2", ["motor", "power"], [])
    expect untested.text_at("stage") == "needs_tests"
    expect refusal(claim_unit(floor.repairer, "A2")) == "409 wrong_stage"

    expect floor.retest([], ["blurry"]).status() == 200
    floor.apply(["lens"])
    expect refusal(floor.apply_for("clean", "blurry")) == "409 not_suggested"
  })
}

test "a symptom can't be named while its test is retired, even by the unit's holder"
    with scenarios {
  with_unit(simple_engraver(), ["motor"], ["blurry"], floor => {
    floor.apply(["clean"])
    _ = claim_unit(floor.repairer, "A1")
    floor.put_focus(`{"name":"Focus check","cost":5,"is_retired":true}`)
    expect refusal(floor.apply_for("belt", "blurry")) == "409 wrong_stage"
    waiting = floor.repairer.get("/units/A1")
    expect waiting.text_at("stage") == "needs_tests" and waiting.json_at("due_tests") == `["power"]`
    expect waiting.json_at("spent") == "4.00" and waiting.text_at("claimed_by") == "ren"

    floor.put_focus(`{"name":"Focus check","cost":5}`)
    unit = floor.apply_for("belt", "blurry")
    expect unit.status() == 200 and unit.json_at("spent") == "14.00"
    expect unit.json_at("due_tests") == `["focus","motor","power"]`
  })
}

test "a remedy that's pending on one symptom is recorded for another, and charged again"
    with scenarios {
  with_unit(simple_engraver(), ["power"], ["blurry", "stalls"], floor => {
    floor.apply(["clean"])
    unit = floor.apply_for("clean", "stalls")
    expect unit.status() == 200 and unit.text_at("stage") == "needs_tests"
    expect unit.json_at("spent") == "8.00" and unit.json_at("due_tests") == `["focus","motor"]`
    expect floor.totals("clean") == "0 fixed, 0 failed, 3 pending, 8.00 spent; blurry"
    expect refusal(floor.apply_for("clean", "stalls")) == "409 not_suggested"
  })
}

test "a repairer whose second repair is refused can refer the unit" with scenarios {
  with_blurry_unit(floor => {
    floor.apply(["clean"])
    expect refusal(floor.apply_for("shim", "blurry")) == "409 not_suggested"
    referred = floor.repairer.post("/units/A1/refer", `{"note":"I fitted a shim too."}`)
    expect referred.text_at("stage") == "referred"
  })
}

// ## The budget and the repair limit

test "a repair that's over the budget needs an engineer's approval" with scenarios {
  with_floor(floor => {
    _ = floor.engineer.put("/models/e40", `{"name":"E40","budget":50,"max_repairs":4}`)
    _ = receive(floor.tester, "A1", ["motor", "power"], ["blurry"])
    claimed = claim_unit(floor.repairer, "A1")
    expect claimed.json_at("suggestions.0.needs_approval") == "false"
    expect claimed.json_at("suggestions.1.needs_approval") == "true"
    expect refusal(repair(floor.repairer, "A1", "lens")) == "409 needs_approval"

    _ = floor.repairer.post("/units/A1/refer", `{"note":"The lens is cracked."}`)
    expect floor.queue("approval") == ["A1"]
    expect floor.engineer.get("/units/A1/history").text_at("events.1.note")
      == "The lens is cracked."
    expect refusal(floor.repairer.post("/units/A1/approve", `{"budget":65}`)) == "403 wrong_role"
    answer = `{"budget":65,"answers_referral":true}`
    expect floor.engineer.post("/units/A1/approve", answer).text_at("stage") == "needs_repair"

    _ = claim_unit(floor.repairer, "A1")
    expect repair(floor.repairer, "A1", "lens").json_at("spent") == "60.00"
  })
}

test "a repair has to fit the budget with the test of the symptom that it names" with scenarios {
  with_blurry_unit(floor => {
    _ = floor.approve(`{"budget":22.99}`)
    expect refusal(floor.apply_for("belt", "blurry")) == "409 needs_approval"
    _ = floor.approve(`{"budget":23}`)
    expect floor.apply_for("belt", "blurry").status() == 200
  })
}

test "a second repair has to fit the budget and the repair limit" with scenarios {
  with_blurry_unit(floor => {
    floor.apply(["clean"])
    for limits in [`{"budget":26.99}`, `{"budget":27,"max_repairs":1}`] {
      expect floor.approve(limits).status() == 200
      expect refusal(floor.apply_for("belt", "blurry")) == "409 needs_approval"

      // No approval would help these.
      expect refusal(floor.apply_for("belt", "stalls")) == "409 not_listed"
      expect refusal(floor.apply_for("clean", "blurry")) == "409 not_suggested"
    }

    expect floor.approve(`{"max_repairs":2}`).status() == 200
    expect floor.apply_for("belt", "blurry").status() == 200
  })
}

test "a second repair is refused for the stage once the tests that are due don't fit"
    with scenarios {
  with_blurry_unit(floor => {
    floor.apply(["clean"])
    _ = claim_unit(floor.repairer, "A1")
    floor.put_focus(`{"name":"Focus check","cost":496.01}`)
    unit = floor.repairer.get("/units/A1")
    expect unit.text_at("stage") == "over_budget" and unit.text_at("claimed_by") == "ren"
    expect refusal(floor.apply_for("belt", "blurry")) == "409 wrong_stage"

    floor.put_focus(`{"name":"Focus check","cost":496}`)
    expect floor.repairer.get("/units/A1").text_at("stage") == "needs_tests"
    expect refusal(floor.apply_for("belt", "blurry")) == "409 needs_approval"
  })
}

// ## Races and failures

// Each repair is sent under a key of its own, so that it can be retried.
fn Floor.fit_belt(self, serial: Str) -> Reply {
  repair(@repairer.with_header("idempotency-key", serial), serial, "belt")
}

// This runs many times, with a crash, a power loss, a full disk or a failed sync at each point.
test "whatever fails, an acknowledged repair is kept and a retry isn't charged twice"
    with scenarios {
  set_time_limit(120s)
  with_floor(floor => {
    serials = ["A1", "A2"]
    for serial in serials {
      _ = receive(floor.tester, serial, ["focus", "power"], ["stalls"])
      _ = claim_unit(floor.repairer, serial)
    }

    replies = simulate(() => tasks.map_index(2, i => floor.fit_belt(serials[i])))
    for i, serial in serials {
      if replies[i].end is :status(200) {
        expect floor.tester.get("/units/{serial}").int_at("repairs") == 1
      }

      expect floor.fit_belt(serial).status() == 200
      expect floor.tester.get("/units/{serial}").json_at("spent") == "20.00"
    }

    found = floor.engineer.get("/models/e40/report")
    expect found.text_at("remedies.1.remedy") == "belt" and found.int_at("remedies.1.pending") == 2
  })
}

test "two repairs that are sent at once can't both spend the last of a budget" with scenarios {
  with_floor(floor => {
    _ = receive(floor.tester, "A1", ["power"], ["blurry", "stalls"])
    _ = floor.engineer.post("/units/A1/approve", `{"budget":70}`)
    _ = claim_unit(floor.repairer, "A1")
    remedies = ["lens", "belt"]
    statuses = simulate(
      only: [],
      () => tasks.map_index(2, i => repair(floor.repairer, "A1", remedies[i]).status()),
    )
    expect statuses.sorted() == [200, 409]
  })
}

test "a remedy that's retired as it's named for a symptom is either recorded or refused whole"
    with scenarios {
  with_blurry_unit(floor => {
    _ = claim_unit(floor.repairer, "A1")
    belt = retired(fixtures.remedy(99, ["stalls"], ["power"]))
    statuses = simulate(only: [], () => tasks.map_index(3, i => {
      if i < 2 {
        return repair_for(floor.repairer, "A1", "belt", "blurry").status()
      }

      floor.engineer.put("/models/e40/remedies/belt", json.encode(belt)).status()
    }))

    spent = floor.tester.get("/units/A1").json_at("spent")
    expect (spent, statuses.sorted()) is ("10.00", [200, 204, 409]) | ("0.00", [204, 409, 409])
  })
}

test "a second repair that races with the retest is either retested or refused" with scenarios {
  with_blurry_unit(floor => {
    floor.apply(["clean"])
    statuses = simulate(only: [], () => tasks.map_index(3, i => {
      if i < 2 { return floor.apply_for("belt", "blurry").status() }
      floor.retest(["focus"], []).status()
    }))

    (unit, repairs) = (floor.tester.get("/units/A1"), statuses[..2].sorted())
    expect (repairs, statuses[2], unit.json_at("spent"), unit.json_at("due_tests")) is (
      [409, 409],
      200,
      "9.00",
      "[]",
    )
      | ([200, 409], 200, "19.00", `["motor"]`)
      | ([200, 409], 409, "14.00", `["focus","motor"]`)
  })
}
