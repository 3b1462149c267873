// An engineer's decisions on a unit: approving, scrapping and answering a referral.
import json
import tasks
import server/scenarios { kill, start }
import ../fixtures { simple_engraver }
import ./floor {
  Floor, claim_unit, receive, refusal, repair, send_results, try_login, with_blurry_unit,
  with_floor, with_unit,
}

// ## Approving and scrapping

test "an approval keeps the limit that it leaves out, whatever the model now has" with scenarios {
  with_floor(floor => {
    _ = receive(floor.tester, "A1", [], ["blurry"])
    _ = floor.engineer.put("/models/e40", `{"name":"E40","budget":50,"max_repairs":1}`)
    for (body, budget, max_repairs) in [
      (`{}`, "500.00", 4),
      (`{"budget":700}`, "700.00", 4),
      (`{"max_repairs":9}`, "700.00", 9),
      (`{"budget":0}`, "0.00", 9),
    ] {
      unit = floor.engineer.post("/units/A1/approve", body)
      expect unit.json_at("budget") == budget and unit.int_at("max_repairs") == max_repairs
    }
  })
}

test "a hopeless unit is referred for scrapping, and an engineer decides" with scenarios {
  with_floor(floor => {
    _ = receive(floor.tester, "A1", ["focus", "power"], ["stalls"])
    _ = claim_unit(floor.repairer, "A1")
    _ = repair(floor.repairer, "A1", "belt")
    _ = claim_unit(floor.tester, "A1")
    expect send_results(floor.tester, "A1", [], ["stalls"]).text_at("stage") == "no_remedy_left"
    expect floor.queue("scrap") == ["A1"] and floor.queue("repair").is_empty()

    reason = `{"note":"The frame is bent."}`
    expect refusal(floor.tester.post("/units/A1/scrap", reason)) == "403 wrong_role"
    scrapped = floor.engineer.post("/units/A1/scrap", reason)
    expect scrapped.text_at("stage") == "scrapped" and scrapped.json_at("spent") == "28.00"
    expect floor.queue("scrap").is_empty()
    expect refusal(receive(floor.tester, "A1", [], [])) == "409 already_received"
  })
}

test "a unit that's shipped and scrapped at once ends up as only one of those" with scenarios {
  with_floor(floor => {
    _ = receive(floor.tester, "A1", ["focus", "motor", "power"], [])
    _ = claim_unit(floor.tester, "A1")
    calls = [(floor.tester, "ship"), (floor.engineer, "scrap")]
    statuses = simulate(only: [], () => tasks.map_index(2, i => {
      calls[i].0.post("/units/A1/{calls[i].1}", if i == 0 { "" } else { `{"note":"Dropped."}` })
        .status()
    }))

    stage = floor.tester.get("/units/A1").text_at("stage")
    expect statuses == if stage == "shipped" { [200, 409] } else { [409, 200] }
  })
}

// ## Referrals

const smoke = `{"by":"tao","note":"smoke from the supply"}`

// Runs a scene in which a unit that has passed its tests has been referred for smoke.
fn with_referred_unit(scene: fn(Floor)) {
  with_unit(simple_engraver(), ["focus", "motor", "power"], [], floor => {
    expect claim_unit(floor.tester, "A1").json_at("referral") == "null"
    referred = floor.tester.post("/units/A1/refer", `{"note":"smoke from the supply"}`)
    expect referred.json_at("referral") == smoke
    scene(floor)
  })
}

fn Floor.expect_referred_for_smoke(self) {
  (unit, queue) = (@tester.get("/units/A1"), @engineer.get("/queues/approval"))
  expect unit.text_at("stage") == "referred" and unit.json_at("referral") == smoke
  expect queue.text_at("items.0.stage") == "referred" and queue.json_at("items.0.referral") == smoke
}

test "a referred unit shows who referred it and why, until it's scrapped" with scenarios {
  with_referred_unit(floor => {
    floor.expect_referred_for_smoke()
    expect floor.engineer.post("/units/A1/scrap", `{"note":""}`).json_at("referral") == "null"
  })
}

test "a unit stays referred when only its limits change" with scenarios {
  with_referred_unit(floor => {
    unit = floor.approve(each(`{"budget":600}`, `{"budget":600,"answers_referral":false}`))
    expect unit.text_at("stage") == "referred" and unit.json_at("budget") == "600.00"
    expect unit.json_at("referral") == smoke

    kill()
    start([])
    floor.expect_referred_for_smoke()
    expect floor.queue("approval") == ["A1"] and floor.queue("shipping").is_empty()
    expect floor.tester.get("/units/A1").json_at("budget") == "600.00"
    expect refusal(claim_unit(floor.tester, "A1")) == "409 wrong_stage"
    expect refusal(floor.tester.post("/units/A1/ship", "")) == "409 not_claimed"
    expect floor.engineer.post("/units/A1/scrap", `{"note":""}`).text_at("stage") == "scrapped"
  })
}

test "a referral outlasts the dismissal of whoever made it, and still names them" with scenarios {
  with_blurry_unit(floor => {
    _ = claim_unit(floor.repairer, "A1")
    _ = floor.repairer.post("/units/A1/refer", `{"note":"bent"}`)
    id = try_login("ren", "ren password").text_at("id")
    expect floor.admin.delete("/people/{id}").status() == 204

    start([])
    unit = floor.engineer.get("/units/A1")
    expect unit.text_at("stage") == "referred"
    expect unit.json_at("referral") == `{"by":"ren","note":"bent"}`
    expect floor.history("by") == [`"tao"`, `"ren"`]
  })
}

test "a referral ends when an engineer answers it, which they can do only once" with scenarios {
  with_referred_unit(floor => {
    _ = floor.approve(`{"budget":600}`)
    unit = floor.approve(`{"answers_referral":true}`)
    expect unit.text_at("stage") == "ready_to_ship" and unit.json_at("budget") == "600.00"
    expect unit.json_at("referral") == "null"
    expect floor.tester.get("/queues/shipping").json_at("items.0.referral") == "null"
    history = floor.tester.get("/units/A1/history")
    expect history.json_at("events.2.answers_referral") == "false"
    expect history.json_at("events.3.answers_referral") == "true"

    expect refusal(floor.approve(`{"answers_referral":true,"budget":700}`)) == "409 not_referred"
    expect floor.tester.get("/units/A1").json_at("budget") == "600.00"
    expect floor.tester.get("/units/A1/history").body == history.body
  })
}

test "an answer that's refused leaves the unit referred" with scenarios {
  with_unit(simple_engraver(), ["power"], ["blurry", "stalls"], floor => {
    floor.apply(["clean"])
    _ = floor.repairer.post("/units/A1/refer", `{"note":"The rail is bent."}`)
    history = floor.tester.get("/units/A1/history")
    expect refusal(floor.approve(`{"answers_referral":true,"budget":1}`)) == "409 already_used"
    expect refusal(floor.approve(`{"answers_referral":"yes"}`)) == "400 bad_request"
    expect refusal(floor.repairer.post("/units/A1/approve", `{"answers_referral":true}`))
      == "403 wrong_role"
    expect floor.queue("approval") == ["A1"]
    expect floor.tester.get("/units/A1/history").body == history.body

    _ = floor.engineer.post("/units/A1/scrap", `{"note":""}`)
    expect refusal(floor.approve(`{"answers_referral":true}`)) == "409 wrong_stage"
  })
}

test "of two answers to a referral that are sent at once, only one counts" with scenarios {
  with_referred_unit(floor => {
    budgets = [600, 700]
    statuses = simulate(only: [], () => tasks.map_index(2, i => {
      answer = json.object().put("answers_referral", true).put("budget", budgets[i])
      floor.approve(answer.finish()).status()
    }))

    expect statuses.sorted() == [200, 409]
    expect statuses.find(200) is some(winner)
      and floor.tester.get("/units/A1").json_at("budget") == "{budgets[winner]}.00"
  })
}
