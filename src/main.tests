// The tests that find every route by themselves. The other scenes are in scenes/, by subject.
import json
import server/access_test { Customer }
import server/request_search
import server/scenarios
import ./fixtures { engraver }
import ./scenes/floor {
  Floor, add_model, claim_unit, hire, log_in, receive, repair, send_results, with_server, withdraw,
}

// Takes one unit through every step. Each step is also left waiting on a unit of its own, so that
// it works when it's sent again.
fn set_up_units(floor: Floor, model: Str) {
  Floor { tester, repairer, engineer, .. } = floor
  serial = model.upper_ascii()
  _ = receive(tester, serial, ["motor", "power"], ["blurry"], model)
  _ = claim_unit(repairer, serial)
  _ = repairer.post("/units/{serial}/refer", `{"note":"Is it worth it?"}`)
  _ = engineer.post("/units/{serial}/approve", `{"budget":80,"answers_referral":true}`)
  _ = claim_unit(repairer, serial)
  _ = repair(repairer, serial, "align")
  _ = claim_unit(tester, serial)
  _ = send_results(tester, serial, ["focus"])
  expect tester.post("/units/{serial}/ship", "").status() == 200

  _ = receive(tester, "{serial}-1", ["motor", "power"], [], model)
  _ = receive(tester, "{serial}-2", ["focus", "motor", "power"], [], model)
  _ = receive(tester, "{serial}-3", [], ["blurry", "stalls"], model)
  for i, worker in [tester, tester, repairer] { _ = claim_unit(worker, "{serial}-{i + 1}") }
  _ = repair(repairer, "{serial}-3", "belt")
  expect withdraw(engineer, "{serial}-3", 2).status() == 200
  _ = claim_unit(repairer, "{serial}-3")
  _ = repair(repairer, "{serial}-3", "belt")
  _ = receive(tester, "{serial}-4", [], [], model)
  _ = engineer.post("/units/{serial}-4/scrap", `{"note":"It was dropped."}`)
  expect tester.get("/queues/repair").status() == 200
}

// The next two tests find each route by themselves. Send each new write route one request that
// works here, or they'll spend minutes looking for one.
fn set_up_floor(name: Str) -> Customer {
  admin = log_in("admin")
  engineer = hire(admin, "{name}-engineer", "engineer")
  tester = hire(admin, "{name}-tester", "tester")
  repairer = hire(admin, "{name}-repairer", "repairer")
  add_model(engineer, name, engraver())
  set_up_units(Floor { admin, tester, repairer, engineer }, name)
  same_password = json.object()
    .put("old_password", "{name}-engineer password")
    .put("new_password", "{name}-engineer password")
  expect engineer.post("/password", same_password.finish()).status() == 200
  Customer {
    people: [log_in("{name}-engineer"), tester, repairer],
    staff: [admin],
    staff_only: ["/people/*"],
    refused: [
      (tester, "PUT /models/*"),
      (tester, "POST /units/:serial/repairs"),
      (tester, "POST /units/:serial/approve"),
      (tester, "POST /units/:serial/scrap"),
      (tester, "POST /units/:serial/withdraw"),
      (repairer, "PUT /models/*"),
      (
        repairer,
        "POST /units/* except /units/:serial/claim /units/:serial/repairs /units/:serial/refer",
      ),
    ],
  }
}

// Everyone works for one factory and shares its data, so this is about roles and strangers.
test "each route refuses those who may not use it" with scenarios {
  set_time_limit(5m)
  access_test.run(with_server, set_up_floor, [:shared("/*")])
}

test "no sequence of requests breaks a rule" (seed: request_search.Seed) with scenarios {
  set_time_limit(120s)
  request_search.run(with_server, seed, set_up_floor)
}
