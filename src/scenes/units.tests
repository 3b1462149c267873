// A unit's way through the factory, apart from its repairs and the engineers' decisions.
import tasks
import server/scenarios { wait }
import ../fixtures { simple_engraver }
import ./floor {
  Floor, claim_unit, column, hire, receive, refusal, repair, send_results, try_login,
  with_blurry_unit, with_floor, with_unit,
}

// ## Receiving, testing and shipping

test "a tester receives a unit once, with the results of its final test" with scenarios {
  with_floor(floor => {
    expect refusal(receive(floor.repairer, "A1", [], [])) == "403 wrong_role"
    expect refusal(receive(floor.tester, "A1", [], [], "e60")) == "400 unknown_model"
    expect receive(floor.tester, "A1", ["motor"], ["blurry"]).status() == 201
    expect refusal(receive(floor.tester, "A1", [], [])) == "409 already_received"
    expect refusal(receive(floor.tester, "a1", [], [])) == "400 bad_request"

    unit = floor.repairer.get("/units/A1")
    expect unit.text_at("stage") == "needs_repair" and unit.json_at("due_tests") == `["power"]`
    expect unit.json_at("faults") == `[{"test":"focus","symptom":"blurry"}]`

    history = floor.engineer.get("/units/A1/history")
    expect history.text_at("events.0.type") == "tested" and history.text_at("events.0.by") == "tao"
    expect refusal(floor.engineer.get("/units/A2")) == "404 not_found"
  })
}

test "a tester runs the tests that are due, and ships the unit" with scenarios {
  with_floor(floor => {
    _ = receive(floor.tester, "A1", ["motor"], [])
    expect refusal(send_results(floor.tester, "A1", ["focus"])) == "409 not_claimed"
    expect claim_unit(floor.tester, "A1").json_at("due_tests") == `["focus","power"]`
    expect refusal(floor.tester.post("/units/A1/ship", "")) == "409 wrong_stage"
    expect send_results(floor.tester, "A1", ["focus", "power"]).json_at("spent") == "8.00"
    expect floor.queue("shipping") == ["A1"]
    expect floor.tester.post("/units/A1/ship", "").text_at("stage") == "shipped"

    // A test that's added later isn't owed by a unit that has left.
    _ = floor.engineer.put("/models/e40/tests/lid", `{"name":"Lid interlock","cost":1}`)
    expect floor.tester.get("/units/A1").json_at("due_tests") == "[]"
    expect floor.queue("shipping").is_empty() and floor.queue("testing").is_empty()
  })
}

test "a unit's history says who did what, when, and what it cost" with scenarios {
  with_floor(floor => {
    Floor { tester, repairer, engineer, .. } = floor
    _ = tester.post("/units", `{"serial":"A1","model":"e40","symptoms":["stalls"],"note":"a"}`)
    _ = claim_unit(repairer, "A1")
    _ = repairer.post("/units/A1/repairs", `{"remedy":"belt","note":"b"}`)
    wait(1h)
    _ = claim_unit(tester, "A1")
    _ = tester.post("/units/A1/results", `{"passed":["motor","power"],"note":"c"}`)
    _ = tester.post("/units/A1/refer", `{"note":"d"}`)
    _ = engineer.post("/units/A1/approve", `{"budget":40,"note":"e"}`)
    _ = engineer.post("/units/A1/scrap", `{"note":"f"}`)

    history = tester.get("/units/A1/history")
    expect column(history, "events", "type")
      == ["tested", "repaired", "tested", "referred", "approved", "scrapped"]
    expect List.filled_by(6, i => history.int_at("events.{i}.number")) == [1, 2, 3, 4, 5, 6]
    expect column(history, "events", "by") == ["tao", "ren", "tao", "tao", "en", "en"]
    expect column(history, "events", "note") == ["a", "b", "c", "d", "e", "f"]
    expect column(history, "events", "at").map(at => at[..13])
      == List.filled(2, "2027-03-01T09") + List.filled(4, "2027-03-01T10")
    expect List.filled_by(6, i => history.json_at("events.{i}.cost"))
      == ["0.00", "20.00", "11.00", "0.00", "0.00", "0.00"]
    expect history.json_at("events.1.invalidated") == `["motor"]`
    expect history.json_at("events.2.passed") == `["motor","power"]`
    expect history.json_at("events.4.budget") == "40.00"
  })
}

// ## Queues and claims

test "each queue lists its units, oldest first, a page at a time" with scenarios {
  with_floor(floor => {
    for serial in ["C", "A", "B"] {
      _ = receive(floor.tester, serial, [], if serial == "A" { [] } else { ["blurry"] })
      wait(1m)
    }

    expect floor.queue("testing") == ["A"] and floor.queue("repair") == ["C", "B"]
    first = floor.repairer.get("/queues/repair?limit=1")
    second = floor.repairer.get("/queues/repair?limit=1&from={first.text_at("next")}")
    expect column(second, "items", "serial") == ["B"] and second.json_at("next") == "null"
    expect refusal(floor.repairer.get("/queues/painting")) == "404 not_found"
  })
}

test "a page has from 1 to 200 items" with scenarios {
  with_blurry_unit(floor => {
    for limit in [1, 200] {
      expect floor.tester.get("/queues/repair?limit={limit}").status() == 200
    }

    for limit in [0, 201] {
      expect refusal(floor.tester.get("/queues/repair?limit={limit}")) == "400 bad_request"
    }
  })
}

test "when several repairers claim a unit at once, only one gets it" with scenarios {
  with_floor(floor => {
    names = ["rui", "rong", "ran"]
    repairers = names.map(name => hire(floor.admin, name, "repairer"))
    _ = receive(floor.tester, "A1", [], ["blurry"])
    statuses =
      simulate(only: [], () => tasks.map_index(3, i => claim_unit(repairers[i], "A1").status()))
    expect statuses.sorted() == [200, 409, 409]
    expect statuses.find(200) is some(winner)
      and floor.tester.get("/units/A1").text_at("claimed_by") == names[winner]
  })
}

test "a claim is ended by its holder, an engineer, or the holder's losing their role"
    with scenarios {
  with_floor(floor => {
    _ = receive(floor.tester, "A1", [], ["blurry"])
    id = try_login("ren", "ren password").text_at("id")
    expect claim_unit(floor.repairer, "A1").text_at("claimed_by") == "ren"
    expect refusal(floor.tester.delete("/units/A1/claim")) == "403 not_holder"
    _ = floor.admin.put("/people/{id}/role", `{"role":"repairer"}`)
    expect floor.tester.get("/units/A1").text_at("claimed_by") == "ren"

    _ = match each(0..4) {
      0 => floor.repairer.delete("/units/A1/claim")
      1 => floor.engineer.delete("/units/A1/claim")
      2 => floor.admin.put("/people/{id}/role", `{"role":"tester"}`)
      else => floor.admin.delete("/people/{id}")
    }

    expect floor.tester.get("/units/A1").json_at("claimed_by") == "null"
  })
}

test "a claim that ended with a role doesn't come back with it" with scenarios {
  with_floor(floor => {
    other = hire(floor.admin, "rui", "repairer")
    for serial in ["A1", "A2", "A3"] {
      _ = receive(floor.tester, serial, [], ["blurry"])
      _ = claim_unit(floor.repairer, serial)
    }

    id = try_login("ren", "ren password").text_at("id")
    _ = floor.admin.put("/people/{id}/role", `{"role":"tester"}`)
    expect refusal(floor.repairer.post("/units/A1/refer", `{"note":""}`)) == "409 not_claimed"
    _ = floor.admin.put("/people/{id}/role", `{"role":"repairer"}`)
    expect floor.tester.get("/queues/repair").json_at("items.0.claimed_by") == "null"
    expect refusal(repair(floor.repairer, "A1", "lens")) == "409 not_claimed"
    expect refusal(floor.repairer.delete("/units/A1/claim")) == "403 not_holder"

    expect claim_unit(floor.repairer, "A1").text_at("claimed_by") == "ren"
    expect refusal(claim_unit(other, "A1")) == "409 claimed"
    expect repair(floor.repairer, "A1", "lens").status() == 200
    expect claim_unit(other, "A2").text_at("claimed_by") == "rui"
    expect floor.engineer.post("/units/A3/approve", `{}`).json_at("claimed_by") == "null"
  })
}

test "a unit that's claimed as its claimer's role changes ends up free" with scenarios {
  with_floor(floor => {
    _ = receive(floor.tester, "A1", [], ["blurry"])
    id = try_login("ren", "ren password").text_at("id")
    statuses = simulate(only: [], () => tasks.map_index(2, i => {
      if i == 0 { return claim_unit(floor.repairer, "A1").status() }
      floor.admin.put("/people/{id}/role", `{"role":"tester"}`).status()
    }))

    expect statuses is [200 | 409, 200]
    expect floor.tester.get("/units/A1").json_at("claimed_by") == "null"
  })
}

// ## Findings sent to the wrong route

test "symptoms that are sent with a claim or a shipment get 400, and stop it" with scenarios {
  with_unit(simple_engraver(), ["focus", "motor", "power"], [], floor => {
    expect refusal(floor.tester.post("/units/A1/claim", `{"symptoms":["blurry"]}`))
      == "400 unknown_name"
    expect floor.tester.get("/units/A1").json_at("claimed_by") == "null"
    expect claim_unit(floor.tester, "A1").status() == 200

    findings = `{"symptoms":["blurry"],"note":"smoke!"}`
    expect refusal(floor.tester.post("/units/A1/ship", findings)) == "400 unknown_name"
    unit = floor.tester.get("/units/A1")
    expect unit.text_at("stage") == "ready_to_ship" and unit.text_at("claimed_by") == "tao"
    expect floor.history("number") == ["1"]
    expect floor.tester.post("/units/A1/ship", `{}`).text_at("stage") == "shipped"
  })
}

// Returns bodies that each say something that `good`, a JSON object, doesn't.
fn bodies_beyond(good: Str) -> List<Text> {
  start = if good == "\{}" { "\{" } else { good.trim_suffix("}") + "," }
  fields = [
    `"symptoms":["blurry"]`,
    `"passed":[]`,
    `"note":"smoke!"`,
    `"remedy":"lens"`,
    `"smoke":null`,
  ]
  unknown = fields.filter(field => not good.contains(field.cut(':').0))
  not_objects: List<Text> = ["[]", "null", "0", `""`, "smoke!", "note=smoke", " ", "\{"]
  unknown.map(field => start + field + "}") + not_objects + [good + good, good + " smoke!"]
}

// Each request works when it's reached, so only what's added to it can have it refused.
test "no write to a unit drops any part of its body" with scenarios {
  with_floor(floor => {
    Floor { tester, repairer, engineer, .. } = floor
    arrival = `{"serial":"A1","model":"e40","passed":["motor"],"symptoms":["blurry"],"note":""}`
    for (caller, method, path, good) in [
      (tester, "POST", "", arrival),
      (tester, "POST", "", arrival.replace("A1", "A2")),
      (engineer, "POST", "/A2/scrap", `{"note":""}`),
      (repairer, "POST", "/A1/claim", `{}`),
      (repairer, "POST", "/A1/repairs", `{"remedy":"lens","symptom":"blurry","note":""}`),
      (tester, "POST", "/A1/claim", `{}`),
      (tester, "POST", "/A1/results", `{"passed":["power"],"symptoms":[],"note":""}`),
      (engineer, "POST", "/A1/withdraw", `{"entry":3,"note":"A slip."}`),
      (tester, "POST", "/A1/claim", `{}`),
      (tester, "POST", "/A1/refer", `{"note":""}`),
      (engineer, "POST", "/A1/approve", `{"answers_referral":true,"note":""}`),
      (tester, "POST", "/A1/claim", `{}`),
      (tester, "POST", "/A1/results", `{"passed":["focus","power"],"symptoms":[],"note":""}`),
      (tester, "DELETE", "/A1/claim", `{}`),
      (tester, "POST", "/A1/claim", `{}`),
      (tester, "POST", "/A1/ship", `{}`),
    ] {
      reads = ["/units/A1", "/units/A1/history", "/units/A2", "/units/A2/history"]
      earlier = reads.map(read => tester.get(read).body)
      for body in bodies_beyond(good) {
        expect refusal(caller.call(method, "/units{path}", body)) is "400 bad_request"
          | "400 unknown_name"
      }

      expect reads.map(read => tester.get(read).body) == earlier
      expect caller.call(method, "/units{path}", good).status()
        == if path == "" { 201 } else { 200 }
    }
  })
}

test "claiming, releasing and shipping take an empty body or object, of any type" with scenarios {
  with_unit(simple_engraver(), ["focus", "motor", "power"], [], floor => {
    (body, kind) = (each("", `{}`, " \{ }\n"), each(scenarios.BodyType.json, :form, :text))
    for (method, action) in [
      ("POST", "claim"),
      ("DELETE", "claim"),
      ("POST", "claim"),
      ("POST", "ship"),
    ] {
      expect refusal(floor.tester.call(method, "/units/A1/{action}", "note=smoke", kind))
        == "400 bad_request"
      expect floor.tester.call(method, "/units/A1/{action}", body, kind).status() == 200
    }
  })
}
