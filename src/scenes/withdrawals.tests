// Withdrawing results or a repair that were entered by mistake.
import json
import tasks
import server/scenarios { kill, start, wait }
import ../catalog { Model }
import ../fixtures { engraver }
import ../plain_factory
import ./floor {
  Floor, add_model, claim_unit, column, receive, refusal, send_results, with_blurry_unit, withdraw,
}

// ## Repairs and results

test "a wrong remedy is withdrawn, and the right one makes its own tests due" with scenarios {
  with_blurry_unit(floor => {
    floor.put_remedy("align", fixtures.remedy(15, ["blurry"], ["focus", "power"]))
    unused = floor.engineer.get("/models/e40/report")
    floor.apply(["clean"])
    entered = floor.tester.get("/units/A1/history").json_at("events.1")
    _ = claim_unit(floor.tester, "A1")
    wait(1h)
    unit = floor.withdraw(2)
    expect unit.text_at("stage") == "needs_repair" and unit.json_at("claimed_by") == "null"
    expect unit.json_at("spent") == "0.00" and unit.int_at("repairs") == 0
    expect unit.json_at("due_tests") == "[]"
    expect column(unit, "suggestions", "remedy") == ["clean", "align", "lens"]
    expect unit.json_at("suggestions.0.expected_cost") == "18.00"
    expect unit.json_at("suggestions.1.expected_cost") == "64.00"
    expect floor.engineer.get("/models/e40/report").body == unused.body

    expect floor.history("cost") == ["0.00", "4.00", "-4.00"]
    expect floor.history("is_withdrawn") == ["false", "true", "false"]
    history = floor.tester.get("/units/A1/history")
    expect history.json_at("events.1")
      == entered.replace(`"is_withdrawn":false`, `"is_withdrawn":true`)
    expect history.text_at("events.2.type") == "withdrawn" and history.int_at("events.2.entry") == 2
    expect history.text_at("events.2.by") == "en" and history.text_at("events.2.note") == "A slip."
    expect history.text_at("events.2.at").starts_with("2027-03-01T10")

    floor.apply(["align"])
    repaired = floor.tester.get("/units/A1")
    expect repaired.json_at("spent") == "15.00"
    expect repaired.json_at("due_tests") == `["focus","power"]`
  })
}

test "a repair that names a symptom is withdrawn like any other" with scenarios {
  with_blurry_unit(floor => {
    _ = floor.apply_for("belt", "blurry")
    unit = floor.withdraw(2)
    expect unit.text_at("stage") == "needs_repair" and unit.json_at("due_tests") == "[]"
    expect unit.json_at("spent") == "0.00" and unit.int_at("repairs") == 0
    expect floor.totals("belt") == "0 fixed, 0 failed, 0 pending, 0.00 spent; stalls"
  })
}

test "a second repair that's withdrawn can be entered again" with scenarios {
  with_blurry_unit(floor => {
    floor.apply(["clean"])
    cleaned = floor.tester.get("/units/A1")
    expect floor.apply_for("belt", "blurry").status() == 200
    expect floor.withdraw(3).body == cleaned.body
    expect floor.totals("belt") == "0 fixed, 0 failed, 0 pending, 0.00 spent; stalls"
    expect floor.apply_for("belt", "blurry").json_at("spent") == "14.00"
  })
}

test "a false symptom is withdrawn, and its remedy is judged afresh" with scenarios {
  with_blurry_unit(floor => {
    floor.apply(["clean"])
    failed = floor.retest([], ["blurry"])
    expect failed.json_at("spent") == "9.00" and column(failed, "suggestions", "remedy") == ["lens"]
    expect refusal(floor.withdraw(2)) == "409 not_latest"

    unit = floor.withdraw(3)
    expect unit.text_at("stage") == "needs_tests" and unit.json_at("due_tests") == `["focus"]`
    expect unit.json_at("spent") == "4.00" and floor.uses() == ["clean blurry: 1 pending"]
    for entry in [3, 4] { expect refusal(floor.withdraw(entry)) == "409 not_latest" }

    passed = floor.retest(["focus"], [])
    expect passed.text_at("stage") == "ready_to_ship" and passed.json_at("spent") == "9.00"
    expect floor.uses() == ["clean blurry: 1 fixed"]
    expect floor.history("type")[2] == `"tested"`
  })
}

test "no unit ships on a withdrawn pass" with scenarios {
  with_blurry_unit(floor => {
    floor.apply(["clean"])
    expect floor.retest(["focus"], []).text_at("claimed_by") == "tao"
    unit = floor.withdraw(3)
    expect unit.text_at("stage") == "needs_tests" and unit.json_at("claimed_by") == "null"

    kill()
    start([])
    expect floor.tester.get("/units/A1").body == unit.body
    expect claim_unit(floor.tester, "A1").status() == 200
    expect refusal(floor.tester.post("/units/A1/ship", "")) == "409 wrong_stage"
  })
}

test "a pass counts again once the symptom that overturned it is withdrawn" with scenarios {
  with_blurry_unit(floor => {
    floor.apply(["clean"])
    _ = floor.retest(["focus"], [])
    _ = floor.retest([], ["blurry"])
    expect floor.uses() == ["clean blurry: 1 failed"]

    unit = floor.withdraw(4)
    expect unit.text_at("stage") == "ready_to_ship" and unit.json_at("spent") == "9.00"
    expect floor.uses() == ["clean blurry: 1 fixed"]
    _ = claim_unit(floor.tester, "A1")
    expect floor.tester.post("/units/A1/ship", "").text_at("stage") == "shipped"
    expect refusal(floor.withdraw(3)) == "409 wrong_stage"
  })
}

test "withdrawals give back a repair, and leave approved limits alone" with scenarios {
  with_blurry_unit(floor => {
    _ = floor.approve(`{"budget":300,"max_repairs":1}`)
    floor.apply(["clean"])
    expect floor.retest([], ["blurry"]).text_at("stage") == "too_many_repairs"
    _ = floor.withdraw(4)
    unit = floor.withdraw(3)
    expect unit.text_at("stage") == "needs_repair" and unit.int_at("repairs") == 0
    expect unit.json_at("spent") == "0.00" and unit.json_at("budget") == "300.00"
    expect unit.int_at("max_repairs") == 1 and unit.text_at("suggestions.0.remedy") == "clean"
    expect refusal(floor.withdraw(2)) == "409 not_latest"
  })
}

test "a withdrawal doesn't end a referral" with scenarios {
  with_blurry_unit(floor => {
    floor.apply(["clean"])
    _ = claim_unit(floor.tester, "A1")
    _ = floor.tester.post("/units/A1/refer", `{"note":"wrong remedy"}`)
    unit = floor.withdraw(2)
    expect unit.json_at("spent") == "0.00" and unit.text_at("stage") == "referred"
    expect unit.json_at("referral") == `{"by":"tao","note":"wrong remedy"}`
    expect floor.approve(`{"answers_referral":true}`).text_at("stage") == "needs_repair"
  })
}

test "a withdrawal refunds the price that was paid, and then today's catalog applies"
    with scenarios {
  with_blurry_unit(floor => {
    floor.apply(["clean"])
    floor.put_remedy("clean", fixtures.remedy(70, ["blurry"], ["focus"]))
    unit = floor.withdraw(2)
    expect unit.json_at("spent") == "0.00" and floor.history("cost")[2] == "-4.00"
    expect column(unit, "suggestions", "remedy") == ["lens", "clean"]
  })
}

test "a withdrawal that's refused changes nothing" with scenarios {
  with_blurry_unit(floor => {
    claimed = claim_unit(floor.repairer, "A1")
    for other in [floor.tester, floor.repairer, floor.admin] {
      expect refusal(withdraw(other, "A1", 1)) == "403 wrong_role"
      expect refusal(other.post("/units/A1/withdraw", `{}`)) == "403 wrong_role"
    }

    bad_entries =
      ["0", "-1", "1.5", `"1"`, "null"].map(entry => `{"note":"x","entry":` + entry + "}")
    bad_notes = [" ", "", "\u{3000}", "x".repeat(2_001)].map(
      note => json.object().put("entry", 1).put("note", note).finish()
    )
    for body in bad_entries + bad_notes + [`{"entry":1}`, `{"note":"x"}`] {
      expect refusal(floor.engineer.post("/units/A1/withdraw", body)) == "400 bad_request"
    }

    for entry in [2, 9, Int.max_value()] {
      expect refusal(floor.withdraw(entry)) == "409 not_latest"
    }

    expect refusal(withdraw(floor.engineer, "A2", 1)) == "404 not_found"
    expect floor.history("is_withdrawn") == ["false"]
    expect floor.tester.get("/units/A1").body == claimed.body

    _ = floor.engineer.post("/units/A1/scrap", `{"note":""}`)
    for entry in [1, 9] { expect refusal(floor.withdraw(entry)) == "409 wrong_stage" }
  })
}

test "a withdrawal's role is checked before its unit, but after the spelling of its path"
    with scenarios {
  with_blurry_unit(floor => {
    expect refusal(withdraw(floor.tester, "A2", 1)) == "403 wrong_role"
    expect refusal(withdraw(floor.tester, "a1", 1)) == "404 not_found"
  })
}

// ## Arrivals

// Runs a scene in which a unit was given a budget and referred, and its arrival was then withdrawn.
fn with_withdrawn_arrival(scene: fn(Floor)) {
  with_blurry_unit(floor => {
    _ = floor.approve(`{"budget":600}`)
    _ = claim_unit(floor.repairer, "A1")
    _ = floor.repairer.post("/units/A1/refer", `{"note":"this is an E60"}`)
    expect floor.withdraw(1).text_at("stage") == "withdrawn"
    scene(floor)
  })
}

// Adds the model "e60", whose only test is the focus check.
fn Floor.add_e60(self) {
  var model = Model(catalog.Settings { name: "E60", budget: 800, max_repairs: 3 })
  model.put_test("focus", catalog.Test { name: "Focus check", cost: 5 })
  add_model(@engineer, "e60", model)
}

test "a unit whose arrival is withdrawn can be read, and nothing else" with scenarios {
  with_withdrawn_arrival(floor => {
    kill()
    start([])
    unit = floor.tester.get("/units/A1")
    expect unit.text_at("stage") == "withdrawn" and unit.json_at("referral") == "null"
    for list in ["due_tests", "faults", "suggestions"] { expect unit.json_at(list) == "[]" }
    for name in plain_factory.queues { expect floor.queue(name).is_empty() }

    for refused in [
      claim_unit(floor.tester, "A1"),
      claim_unit(floor.repairer, "A1"),
      floor.approve(`{"budget":700}`),
      floor.approve(`{"answers_referral":true}`),
      floor.engineer.post("/units/A1/scrap", `{"note":""}`),
      floor.withdraw(1),
    ] {
      expect refusal(refused) == "409 wrong_stage"
    }

    expect refusal(send_results(floor.tester, "A1", ["focus"])) == "409 not_claimed"
    expect floor.history("is_withdrawn") == ["true", "false", "false", "false"]
  })
}

test "a withdrawn unit is received again as another model, and is still referred" with scenarios {
  with_withdrawn_arrival(floor => {
    floor.add_e60()
    unit = receive(floor.tester, "A1", ["focus"], [], "e60")
    expect unit.status() == 201 and unit.text_at("model") == "e60"
    expect unit.json_at("budget") == "800.00" and unit.int_at("max_repairs") == 3
    expect unit.json_at("spent") == "0.00" and unit.text_at("stage") == "referred"
    expect unit.json_at("referral") == `{"by":"ren","note":"this is an E60"}`
    expect column(floor.tester.get("/units/A1/history"), "events", "type")
      == ["tested", "approved", "referred", "withdrawn", "tested"]
    expect refusal(receive(floor.tester, "A1", ["focus"], [], "e60")) == "409 already_received"
    expect floor.approve(`{"answers_referral":true}`).text_at("stage") == "ready_to_ship"
  })
}

test "a second arrival is checked as a first one is" with scenarios {
  with_withdrawn_arrival(floor => {
    floor.add_e60()
    gone = floor.tester.get("/units/A1")
    _ = floor.engineer.put("/models/bare", `{"name":"Bare","budget":1,"max_repairs":1}`)
    expect refusal(receive(floor.engineer, "A1", [], [])) == "403 wrong_role"
    expect refusal(receive(floor.tester, "A1", [], [], "e99")) == "400 unknown_model"
    expect refusal(receive(floor.tester, "A1", ["motor"], [], "e60")) == "400 unknown_test"
    expect refusal(receive(floor.tester, "A1", [], [], "bare")) == "409 no_tests"
    expect floor.tester.get("/units/A1").body == gone.body and floor.history("number").size == 4
  })
}

test "a second arrival goes to the back of the queue, and can be withdrawn in turn" with scenarios {
  with_blurry_unit(floor => {
    add_model(floor.engineer, "e60", engraver())
    floor.apply(["lens"])
    wait(1h)
    _ = receive(floor.tester, "A2", [], ["blurry"])
    for entry in [2, 1] { _ = floor.withdraw(entry) }
    wait(1h)

    // The withdrawn repair doesn't move to the new model's remedy of the same code.
    unused = floor.engineer.get("/models/e60/report")
    unit = receive(floor.tester, "A1", [], ["blurry"], "e60")
    expect unit.text_at("received_at").starts_with("2027-03-01T11")
    expect unit.json_at("due_tests") == `["motor","power"]`
      and floor.queue("repair") == ["A2", "A1"]
    expect floor.engineer.get("/models/e60/report").body == unused.body and floor.uses().is_empty()

    expect refusal(floor.withdraw(1)) == "409 not_latest"
    expect floor.withdraw(5).text_at("stage") == "withdrawn" and floor.queue("repair") == ["A2"]
    expect receive(floor.tester, "A1", [], []).text_at("stage") == "needs_tests"
  })
}

// ## Races

test "a pass that's withdrawn as its unit is shipped either stands or stops it" with scenarios {
  with_blurry_unit(floor => {
    floor.apply(["clean"])
    _ = floor.retest(["focus"], [])
    statuses = simulate(only: [], () => tasks.map_index(2, i => {
      if i == 0 { return floor.tester.post("/units/A1/ship", "").status() }
      floor.withdraw(3).status()
    }))

    stage = floor.tester.get("/units/A1").text_at("stage")
    expect (stage, statuses) is ("shipped", [200, 409]) | ("needs_tests", [409, 200])
  })
}

test "of two withdrawals or two second arrivals that are sent at once, only one counts"
    with scenarios {
  with_blurry_unit(floor => {
    add_model(floor.engineer, "e60", engraver())
    floor.apply(["clean"])
    is_arrival = each(false, true)
    if is_arrival {
      for entry in [2, 1] { _ = floor.withdraw(entry) }
    }

    statuses = simulate(only: [], () => tasks.map_index(2, _ => {
      if is_arrival { return receive(floor.tester, "A1", [], [], "e60").status() }
      floor.withdraw(2).status()
    }))

    expect statuses.sorted() == [if is_arrival { 201 } else { 200 }, 409]
    expect floor.history("number").size == if is_arrival { 5 } else { 3 }
  })
}
