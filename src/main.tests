// These tests run the real server on a simulated network, disk and clock.
import json
import random
import tasks
import server/access_test { Customer }
import server/request_search
import server/scenarios { Reply, kill, start, wait }
import ./catalog { Code, Model }
import ./fixtures { engraver, overlapping_engraver }
import ./plain_factory { Factory, ReportReply, Tagged, UnitReply }
import ./plain_model { Step, Tag }
import ./scenes/floor {
  Floor, add_model, catalog_parts, claim_unit, column, hire, log_in, receive, refusal, repair,
  repair_for, send_results, with_blurry_unit, with_floor, with_server, withdraw,
}

// ## Withdrawing an entry

test "a wrong remedy is withdrawn, and the right one makes its own tests due" with scenarios {
  with_blurry_unit(floor => {
    floor.put_remedy("align", fixtures.remedy(15, ["blurry"], ["focus", "power"]))
    unused = floor.engineer.get("/models/e40/report")
    floor.apply(["clean"])
    entered = floor.tester.get("/units/A1/history").json_at("events.1")
    _ = claim_unit(floor.tester, "A1")
    wait(1h)
    unit = floor.withdraw(2)
    expect unit.text_at("stage") == "needs_repair" and unit.json_at("claimed_by") == "null"
    expect unit.json_at("spent") == "0.00" and unit.int_at("repairs") == 0
    expect unit.json_at("due_tests") == "[]"
    expect column(unit, "suggestions", "remedy") == ["clean", "align", "lens"]
    expect unit.json_at("suggestions.0.expected_cost") == "18.00"
    expect unit.json_at("suggestions.1.expected_cost") == "64.00"
    expect floor.engineer.get("/models/e40/report").body == unused.body

    expect floor.history("cost") == ["0.00", "4.00", "-4.00"]
    expect floor.history("is_withdrawn") == ["false", "true", "false"]
    history = floor.tester.get("/units/A1/history")
    expect history.json_at("events.1")
      == entered.replace(`"is_withdrawn":false`, `"is_withdrawn":true`)
    expect history.text_at("events.2.type") == "withdrawn" and history.int_at("events.2.entry") == 2
    expect history.text_at("events.2.by") == "en" and history.text_at("events.2.note") == "A slip."
    expect history.text_at("events.2.at").starts_with("2027-03-01T10")

    floor.apply(["align"])
    repaired = floor.tester.get("/units/A1")
    expect repaired.json_at("spent") == "15.00"
    expect repaired.json_at("due_tests") == `["focus","power"]`
  })
}

test "a false symptom is withdrawn, and its remedy is judged afresh" with scenarios {
  with_blurry_unit(floor => {
    floor.apply(["clean"])
    failed = floor.retest([], ["blurry"])
    expect failed.json_at("spent") == "9.00" and column(failed, "suggestions", "remedy") == ["lens"]
    expect refusal(floor.withdraw(2)) == "409 not_latest"

    unit = floor.withdraw(3)
    expect unit.text_at("stage") == "needs_tests" and unit.json_at("due_tests") == `["focus"]`
    expect unit.json_at("spent") == "4.00" and floor.uses() == ["clean blurry: 1 pending"]
    for entry in [3, 4] { expect refusal(floor.withdraw(entry)) == "409 not_latest" }

    passed = floor.retest(["focus"], [])
    expect passed.text_at("stage") == "ready_to_ship" and passed.json_at("spent") == "9.00"
    expect floor.uses() == ["clean blurry: 1 fixed"]
    expect floor.history("type")[2] == `"tested"`
  })
}

test "no unit ships on a withdrawn pass" with scenarios {
  with_blurry_unit(floor => {
    floor.apply(["clean"])
    expect floor.retest(["focus"], []).text_at("claimed_by") == "tao"
    unit = floor.withdraw(3)
    expect unit.text_at("stage") == "needs_tests" and unit.json_at("claimed_by") == "null"

    kill()
    start([])
    expect floor.tester.get("/units/A1").body == unit.body
    expect claim_unit(floor.tester, "A1").status() == 200
    expect refusal(floor.tester.post("/units/A1/ship", "")) == "409 wrong_stage"
  })
}

test "a pass counts again once the symptom that overturned it is withdrawn" with scenarios {
  with_blurry_unit(floor => {
    floor.apply(["clean"])
    _ = floor.retest(["focus"], [])
    _ = floor.retest([], ["blurry"])
    expect floor.uses() == ["clean blurry: 1 failed"]

    unit = floor.withdraw(4)
    expect unit.text_at("stage") == "ready_to_ship" and unit.json_at("spent") == "9.00"
    expect floor.uses() == ["clean blurry: 1 fixed"]
    _ = claim_unit(floor.tester, "A1")
    expect floor.tester.post("/units/A1/ship", "").text_at("stage") == "shipped"
    expect refusal(floor.withdraw(3)) == "409 wrong_stage"
  })
}

test "withdrawals give back a repair, and leave approved limits alone" with scenarios {
  with_blurry_unit(floor => {
    _ = floor.approve(`{"budget":300,"max_repairs":1}`)
    floor.apply(["clean"])
    expect floor.retest([], ["blurry"]).text_at("stage") == "too_many_repairs"
    _ = floor.withdraw(4)
    unit = floor.withdraw(3)
    expect unit.text_at("stage") == "needs_repair" and unit.int_at("repairs") == 0
    expect unit.json_at("spent") == "0.00" and unit.json_at("budget") == "300.00"
    expect unit.int_at("max_repairs") == 1 and unit.text_at("suggestions.0.remedy") == "clean"
    expect refusal(floor.withdraw(2)) == "409 not_latest"
  })
}

test "a withdrawal doesn't end a referral" with scenarios {
  with_blurry_unit(floor => {
    floor.apply(["clean"])
    _ = claim_unit(floor.tester, "A1")
    _ = floor.tester.post("/units/A1/refer", `{"note":"wrong remedy"}`)
    unit = floor.withdraw(2)
    expect unit.json_at("spent") == "0.00" and unit.text_at("stage") == "referred"
    expect unit.json_at("referral") == `{"by":"tao","note":"wrong remedy"}`
    expect floor.approve(`{"answers_referral":true}`).text_at("stage") == "needs_repair"
  })
}

test "a withdrawal refunds the price that was paid, and then today's catalog applies"
    with scenarios {
  with_blurry_unit(floor => {
    floor.apply(["clean"])
    floor.put_remedy("clean", fixtures.remedy(70, ["blurry"], ["focus"]))
    unit = floor.withdraw(2)
    expect unit.json_at("spent") == "0.00" and floor.history("cost")[2] == "-4.00"
    expect column(unit, "suggestions", "remedy") == ["lens", "clean"]
  })
}

// Runs a scene in which a unit was given a budget and referred, and its arrival was then withdrawn.
fn with_withdrawn_arrival(scene: fn(Floor)) {
  with_blurry_unit(floor => {
    _ = floor.approve(`{"budget":600}`)
    _ = claim_unit(floor.repairer, "A1")
    _ = floor.repairer.post("/units/A1/refer", `{"note":"this is an E60"}`)
    expect floor.withdraw(1).text_at("stage") == "withdrawn"
    scene(floor)
  })
}

test "a unit whose arrival is withdrawn can be read, and nothing else" with scenarios {
  with_withdrawn_arrival(floor => {
    kill()
    start([])
    unit = floor.tester.get("/units/A1")
    expect unit.text_at("stage") == "withdrawn" and unit.json_at("referral") == "null"
    for list in ["due_tests", "faults", "suggestions"] { expect unit.json_at(list) == "[]" }
    for name in plain_factory.queues { expect floor.queue(name).is_empty() }

    for refused in [
      claim_unit(floor.tester, "A1"),
      claim_unit(floor.repairer, "A1"),
      floor.approve(`{"budget":700}`),
      floor.approve(`{"answers_referral":true}`),
      floor.engineer.post("/units/A1/scrap", `{"note":""}`),
      floor.withdraw(1),
    ] {
      expect refusal(refused) == "409 wrong_stage"
    }

    expect refusal(send_results(floor.tester, "A1", ["focus"])) == "409 not_claimed"
    expect floor.history("is_withdrawn") == ["true", "false", "false", "false"]
  })
}

// Adds the model "e60", whose only test is the focus check.
fn Floor.add_e60(self) {
  var model = Model(catalog.Settings { name: "E60", budget: 800, max_repairs: 3 })
  model.put_test("focus", catalog.Test { name: "Focus check", cost: 5 })
  add_model(@engineer, "e60", model)
}

test "a withdrawn unit is received again as another model, and is still referred" with scenarios {
  with_withdrawn_arrival(floor => {
    floor.add_e60()
    unit = receive(floor.tester, "A1", ["focus"], [], "e60")
    expect unit.status() == 201 and unit.text_at("model") == "e60"
    expect unit.json_at("budget") == "800.00" and unit.int_at("max_repairs") == 3
    expect unit.json_at("spent") == "0.00" and unit.text_at("stage") == "referred"
    expect unit.json_at("referral") == `{"by":"ren","note":"this is an E60"}`
    expect column(floor.tester.get("/units/A1/history"), "events", "type")
      == ["tested", "approved", "referred", "withdrawn", "tested"]
    expect refusal(receive(floor.tester, "A1", ["focus"], [], "e60")) == "409 already_received"
    expect floor.approve(`{"answers_referral":true}`).text_at("stage") == "ready_to_ship"
  })
}

test "a second arrival is checked as a first one is" with scenarios {
  with_withdrawn_arrival(floor => {
    floor.add_e60()
    gone = floor.tester.get("/units/A1")
    _ = floor.engineer.put("/models/bare", `{"name":"Bare","budget":1,"max_repairs":1}`)
    expect refusal(receive(floor.engineer, "A1", [], [])) == "403 wrong_role"
    expect refusal(receive(floor.tester, "A1", [], [], "e99")) == "400 unknown_model"
    expect refusal(receive(floor.tester, "A1", ["motor"], [], "e60")) == "400 unknown_test"
    expect refusal(receive(floor.tester, "A1", [], [], "bare")) == "409 no_tests"
    expect floor.tester.get("/units/A1").body == gone.body and floor.history("number").size == 4
  })
}

test "a second arrival goes to the back of the queue, and can be withdrawn in turn" with scenarios {
  with_blurry_unit(floor => {
    add_model(floor.engineer, "e60", engraver())
    floor.apply(["lens"])
    wait(1h)
    _ = receive(floor.tester, "A2", [], ["blurry"])
    for entry in [2, 1] { _ = floor.withdraw(entry) }
    wait(1h)

    // The withdrawn repair doesn't move to the new model's remedy of the same code.
    unused = floor.engineer.get("/models/e60/report")
    unit = receive(floor.tester, "A1", [], ["blurry"], "e60")
    expect unit.text_at("received_at").starts_with("2027-03-01T11")
    expect unit.json_at("due_tests") == `["motor","power"]`
      and floor.queue("repair") == ["A2", "A1"]
    expect floor.engineer.get("/models/e60/report").body == unused.body and floor.uses().is_empty()

    expect refusal(floor.withdraw(1)) == "409 not_latest"
    expect floor.withdraw(5).text_at("stage") == "withdrawn" and floor.queue("repair") == ["A2"]
    expect receive(floor.tester, "A1", [], []).text_at("stage") == "needs_tests"
  })
}

test "a withdrawal that's refused changes nothing" with scenarios {
  with_blurry_unit(floor => {
    claimed = claim_unit(floor.repairer, "A1")
    for other in [floor.tester, floor.repairer, floor.admin] {
      expect refusal(withdraw(other, "A1", 1)) == "403 wrong_role"
      expect refusal(other.post("/units/A1/withdraw", `{}`)) == "403 wrong_role"
    }

    bad_entries =
      ["0", "-1", "1.5", `"1"`, "null"].map(entry => `{"note":"x","entry":` + entry + "}")
    bad_notes = [" ", "", "\u{3000}", "x".repeat(2_001)].map(
      note => json.object().put("entry", 1).put("note", note).finish()
    )
    for body in bad_entries + bad_notes + [`{"entry":1}`, `{"note":"x"}`] {
      expect refusal(floor.engineer.post("/units/A1/withdraw", body)) == "400 bad_request"
    }

    for entry in [2, 9, Int.max_value()] {
      expect refusal(floor.withdraw(entry)) == "409 not_latest"
    }

    expect refusal(withdraw(floor.engineer, "A2", 1)) == "404 not_found"
    expect floor.history("is_withdrawn") == ["false"]
    expect floor.tester.get("/units/A1").body == claimed.body

    _ = floor.engineer.post("/units/A1/scrap", `{"note":""}`)
    for entry in [1, 9] { expect refusal(floor.withdraw(entry)) == "409 wrong_stage" }
  })
}

// ## Naming a symptom

test "a repair that names a symptom is withdrawn like any other" with scenarios {
  with_blurry_unit(floor => {
    _ = floor.apply_for("belt", "blurry")
    unit = floor.withdraw(2)
    expect unit.text_at("stage") == "needs_repair" and unit.json_at("due_tests") == "[]"
    expect unit.json_at("spent") == "0.00" and unit.int_at("repairs") == 0
    expect floor.totals("belt") == "0 fixed, 0 failed, 0 pending, 0.00 spent; stalls"
  })
}

// ## A second repair for one symptom

test "a second repair that's withdrawn can be entered again" with scenarios {
  with_blurry_unit(floor => {
    floor.apply(["clean"])
    cleaned = floor.tester.get("/units/A1")
    expect floor.apply_for("belt", "blurry").status() == 200
    expect floor.withdraw(3).body == cleaned.body
    expect floor.totals("belt") == "0 fixed, 0 failed, 0 pending, 0.00 spent; stalls"
    expect floor.apply_for("belt", "blurry").json_at("spent") == "14.00"
  })
}

// ## A whole factory against its paper tags

// A worker who doesn't hold the unit has it released, and tries to claim it.
fn Floor.send_step(self, unit: Tagged, step: Step) -> Reply {
  path = "/units/{unit.serial}"
  worker = if step.worker() == :tester { @tester } else { @repairer }
  if step.worker() is some(role) and unit.tag.holder != role {
    expect @engineer.delete("{path}/claim").status() == 200
    _ = claim_unit(worker, unit.serial)
  }

  match step {
    :report(passed, seen) => send_results(worker, unit.serial, passed, seen)
    :repair(remedy, none) => repair(worker, unit.serial, remedy)
    :repair(remedy, some(symptom)) => repair_for(worker, unit.serial, remedy, symptom)
    :refer(_) => worker.post("{path}/refer", `{"note":"Please look."}`)
    :approve(budget, max_repairs, answers_referral) => {
      limits = json.object().put("budget", budget).put("max_repairs", max_repairs)
      @engineer.post("{path}/approve", limits.put("answers_referral", answers_referral).finish())
    }
    :ship => worker.post("{path}/ship", "")
    :scrap => @engineer.post("{path}/scrap", `{"note":"It's hopeless."}`)
    :withdraw(entry) => withdraw(@engineer, unit.serial, entry)
  }
}

fn Floor.receive_at_random(self, edit rng: random.Rng, edit factory: Factory, code: Code) {
  // The serial numbers are out of order, since a queue goes by age.
  var serial = "U{factory.units.size * 7 % 10}-{factory.units.size}"
  again = if rng.below(2) == 0 {
    factory.units.find_where(unit => unit.tag.is_withdrawn())
  } else {
    none
  }

  if again is some(at) { serial = factory.units[at].serial }
  model = factory.model(code)
  seen = plain_model.pick_few(edit rng, model.symptoms)
  failed = seen.map(symptom => plain_model.test_of(model, symptom))
  passed = model.tests.keys().filter(test => not failed.has(test) and rng.below(2) == 0)
  is_valid = (passed + failed).all(test => model.tests.get(test)?.is_retired == false)
  reply = receive(@tester, serial, passed, seen, code)
  expect reply.status() == if is_valid { 201 } else { 409 }
  if not is_valid { return }

  tag = match again {
    some(at) => factory.units.remove(at).tag.received_again(model, passed, seen)
    none => Tag(model, passed, seen)
  }

  unit = Tagged { serial, model: code, tag }
  factory.units.push(unit)
  expect json.decode<UnitReply>(reply.body) == factory.unit_reply(unit)
  wait(1s)
}

fn Floor.work_at_random(self, edit rng: random.Rng, edit factory: Factory, at: Size) {
  model = factory.model(factory.units[at].model)
  step = plain_model.random_step(edit rng, model, factory.units[at].tag)
  reply = @send_step(factory.units[at], step)
  if factory.units[at].tag.take_step(model, step) {
    expect json.decode<UnitReply>(reply.body) == factory.unit_reply(factory.units[at])
  } else {
    expect reply.status() is 400 | 409
  }
}

fn Floor.compare_with(self, factory: Factory) {
  for unit in factory.units {
    shown = @repairer.get("/units/{unit.serial}")
    expect json.decode<UnitReply>(shown.body) == factory.unit_reply(unit)
  }

  for name in plain_factory.queues { expect @queue(name) == factory.queue(name) }
  for code in factory.models.keys() {
    found = @engineer.get("/models/{code}/report")
    expect json.decode<ReportReply>(found.body) == factory.report_reply(code)
  }
}

// The two models use the same codes, so that one's records would show in the other's if they
// leaked.
test "the replies, rankings, queues and reports agree with the units' paper tags" (seed: u32)
    with scenarios {
  set_time_limit(120s)
  with_floor(floor => {
    var rng = random.new(seed)
    var factory = Factory {
      models: Map.of_pairs([("e40", engraver()), ("e60", overlapping_engraver())]),
    }

    add_model(floor.engineer, "e60", overlapping_engraver())
    for turn in 1..=250 {
      code = factory.models.keys()[rng.below(2)]
      if rng.below(20) == 0 {
        edit model = factory.models.get(code) else panic("that's one of its keys")
        sent = catalog_parts(model)
        plain_model.edit_catalog(edit rng, edit model)
        add_model(floor.engineer, code, model, sent)
      } else if factory.units.is_empty() or rng.below(15) == 0 {
        floor.receive_at_random(edit rng, edit factory, code)
      } else {
        floor.work_at_random(edit rng, edit factory, rng.below(factory.units.size))
      }

      if turn % 25 == 0 { floor.compare_with(factory) }
    }

    // The records are indexes, which a restart builds again.
    kill()
    start([])
    floor.compare_with(factory)
  })
}

// ## Races and failures

test "a pass that's withdrawn as its unit is shipped either stands or stops it" with scenarios {
  with_blurry_unit(floor => {
    floor.apply(["clean"])
    _ = floor.retest(["focus"], [])
    statuses = simulate(only: [], () => tasks.map_index(2, i => {
      if i == 0 { return floor.tester.post("/units/A1/ship", "").status() }
      floor.withdraw(3).status()
    }))

    stage = floor.tester.get("/units/A1").text_at("stage")
    expect (stage, statuses) is ("shipped", [200, 409]) | ("needs_tests", [409, 200])
  })
}

test "of two withdrawals or two second arrivals that are sent at once, only one counts"
    with scenarios {
  with_blurry_unit(floor => {
    add_model(floor.engineer, "e60", engraver())
    floor.apply(["clean"])
    is_arrival = each(false, true)
    if is_arrival {
      for entry in [2, 1] { _ = floor.withdraw(entry) }
    }

    statuses = simulate(only: [], () => tasks.map_index(2, _ => {
      if is_arrival { return receive(floor.tester, "A1", [], [], "e60").status() }
      floor.withdraw(2).status()
    }))

    expect statuses.sorted() == [if is_arrival { 201 } else { 200 }, 409]
    expect floor.history("number").size == if is_arrival { 5 } else { 3 }
  })
}

// ## Every route

// Takes one unit through every step. Each step is also left waiting on a unit of its own, so that
// it works when it's sent again.
fn set_up_units(floor: Floor, model: Str) {
  Floor { tester, repairer, engineer, .. } = floor
  serial = model.upper_ascii()
  _ = receive(tester, serial, ["motor", "power"], ["blurry"], model)
  _ = claim_unit(repairer, serial)
  _ = repairer.post("/units/{serial}/refer", `{"note":"Is it worth it?"}`)
  _ = engineer.post("/units/{serial}/approve", `{"budget":80,"answers_referral":true}`)
  _ = claim_unit(repairer, serial)
  _ = repair(repairer, serial, "align")
  _ = claim_unit(tester, serial)
  _ = send_results(tester, serial, ["focus"])
  expect tester.post("/units/{serial}/ship", "").status() == 200

  _ = receive(tester, "{serial}-1", ["motor", "power"], [], model)
  _ = receive(tester, "{serial}-2", ["focus", "motor", "power"], [], model)
  _ = receive(tester, "{serial}-3", [], ["blurry", "stalls"], model)
  for i, worker in [tester, tester, repairer] { _ = claim_unit(worker, "{serial}-{i + 1}") }
  _ = repair(repairer, "{serial}-3", "belt")
  expect withdraw(engineer, "{serial}-3", 2).status() == 200
  _ = claim_unit(repairer, "{serial}-3")
  _ = repair(repairer, "{serial}-3", "belt")
  _ = receive(tester, "{serial}-4", [], [], model)
  _ = engineer.post("/units/{serial}-4/scrap", `{"note":"It was dropped."}`)
  expect tester.get("/queues/repair").status() == 200
}

// The next two tests find each route by themselves. Send each new write route one request that
// works here, or they'll spend minutes looking for one.
fn set_up_floor(name: Str) -> Customer {
  admin = log_in("admin")
  engineer = hire(admin, "{name}-engineer", "engineer")
  tester = hire(admin, "{name}-tester", "tester")
  repairer = hire(admin, "{name}-repairer", "repairer")
  add_model(engineer, name, engraver())
  set_up_units(Floor { admin, tester, repairer, engineer }, name)
  same_password = json.object()
    .put("old_password", "{name}-engineer password")
    .put("new_password", "{name}-engineer password")
  expect engineer.post("/password", same_password.finish()).status() == 200
  Customer {
    people: [log_in("{name}-engineer"), tester, repairer],
    staff: [admin],
    staff_only: ["/people/*"],
    refused: [
      (tester, "PUT /models/*"),
      (tester, "POST /units/:serial/repairs"),
      (tester, "POST /units/:serial/approve"),
      (tester, "POST /units/:serial/scrap"),
      (tester, "POST /units/:serial/withdraw"),
      (repairer, "PUT /models/*"),
      (
        repairer,
        "POST /units/* except /units/:serial/claim /units/:serial/repairs /units/:serial/refer",
      ),
    ],
  }
}

// Everyone works for one factory and shares its data, so this is about roles and strangers.
test "each route refuses those who may not use it" with scenarios {
  set_time_limit(5m)
  access_test.run(with_server, set_up_floor, [:shared("/*")])
}

test "no sequence of requests breaks a rule" (seed: request_search.Seed) with scenarios {
  set_time_limit(120s)
  request_search.run(with_server, seed, set_up_floor)
}
