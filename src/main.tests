// These tests run the real server on a simulated network, disk and clock.
import json
import random
import server/access_test { Customer }
import server/request_search
import server/scenarios { Reply, kill, start, wait }
import ./catalog { Code }
import ./fixtures { engraver, overlapping_engraver }
import ./plain_factory { Factory, ReportReply, Tagged, UnitReply }
import ./plain_model { Step, Tag }
import ./scenes/floor {
  Floor, add_model, catalog_parts, claim_unit, hire, log_in, receive, repair, repair_for,
  send_results, with_floor, with_server, withdraw,
}

// ## A whole factory against its paper tags

// A worker who doesn't hold the unit has it released, and tries to claim it.
fn Floor.send_step(self, unit: Tagged, step: Step) -> Reply {
  path = "/units/{unit.serial}"
  worker = if step.worker() == :tester { @tester } else { @repairer }
  if step.worker() is some(role) and unit.tag.holder != role {
    expect @engineer.delete("{path}/claim").status() == 200
    _ = claim_unit(worker, unit.serial)
  }

  match step {
    :report(passed, seen) => send_results(worker, unit.serial, passed, seen)
    :repair(remedy, none) => repair(worker, unit.serial, remedy)
    :repair(remedy, some(symptom)) => repair_for(worker, unit.serial, remedy, symptom)
    :refer(_) => worker.post("{path}/refer", `{"note":"Please look."}`)
    :approve(budget, max_repairs, answers_referral) => {
      limits = json.object().put("budget", budget).put("max_repairs", max_repairs)
      @engineer.post("{path}/approve", limits.put("answers_referral", answers_referral).finish())
    }
    :ship => worker.post("{path}/ship", "")
    :scrap => @engineer.post("{path}/scrap", `{"note":"It's hopeless."}`)
    :withdraw(entry) => withdraw(@engineer, unit.serial, entry)
  }
}

fn Floor.receive_at_random(self, edit rng: random.Rng, edit factory: Factory, code: Code) {
  // The serial numbers are out of order, since a queue goes by age.
  var serial = "U{factory.units.size * 7 % 10}-{factory.units.size}"
  again = if rng.below(2) == 0 {
    factory.units.find_where(unit => unit.tag.is_withdrawn())
  } else {
    none
  }

  if again is some(at) { serial = factory.units[at].serial }
  model = factory.model(code)
  seen = plain_model.pick_few(edit rng, model.symptoms)
  failed = seen.map(symptom => plain_model.test_of(model, symptom))
  passed = model.tests.keys().filter(test => not failed.has(test) and rng.below(2) == 0)
  is_valid = (passed + failed).all(test => model.tests.get(test)?.is_retired == false)
  reply = receive(@tester, serial, passed, seen, code)
  expect reply.status() == if is_valid { 201 } else { 409 }
  if not is_valid { return }

  tag = match again {
    some(at) => factory.units.remove(at).tag.received_again(model, passed, seen)
    none => Tag(model, passed, seen)
  }

  unit = Tagged { serial, model: code, tag }
  factory.units.push(unit)
  expect json.decode<UnitReply>(reply.body) == factory.unit_reply(unit)
  wait(1s)
}

fn Floor.work_at_random(self, edit rng: random.Rng, edit factory: Factory, at: Size) {
  model = factory.model(factory.units[at].model)
  step = plain_model.random_step(edit rng, model, factory.units[at].tag)
  reply = @send_step(factory.units[at], step)
  if factory.units[at].tag.take_step(model, step) {
    expect json.decode<UnitReply>(reply.body) == factory.unit_reply(factory.units[at])
  } else {
    expect reply.status() is 400 | 409
  }
}

fn Floor.compare_with(self, factory: Factory) {
  for unit in factory.units {
    shown = @repairer.get("/units/{unit.serial}")
    expect json.decode<UnitReply>(shown.body) == factory.unit_reply(unit)
  }

  for name in plain_factory.queues { expect @queue(name) == factory.queue(name) }
  for code in factory.models.keys() {
    found = @engineer.get("/models/{code}/report")
    expect json.decode<ReportReply>(found.body) == factory.report_reply(code)
  }
}

// The two models use the same codes, so that one's records would show in the other's if they
// leaked.
test "the replies, rankings, queues and reports agree with the units' paper tags" (seed: u32)
    with scenarios {
  set_time_limit(120s)
  with_floor(floor => {
    var rng = random.new(seed)
    var factory = Factory {
      models: Map.of_pairs([("e40", engraver()), ("e60", overlapping_engraver())]),
    }

    add_model(floor.engineer, "e60", overlapping_engraver())
    for turn in 1..=250 {
      code = factory.models.keys()[rng.below(2)]
      if rng.below(20) == 0 {
        edit model = factory.models.get(code) else panic("that's one of its keys")
        sent = catalog_parts(model)
        plain_model.edit_catalog(edit rng, edit model)
        add_model(floor.engineer, code, model, sent)
      } else if factory.units.is_empty() or rng.below(15) == 0 {
        floor.receive_at_random(edit rng, edit factory, code)
      } else {
        floor.work_at_random(edit rng, edit factory, rng.below(factory.units.size))
      }

      if turn % 25 == 0 { floor.compare_with(factory) }
    }

    // The records are indexes, which a restart builds again.
    kill()
    start([])
    floor.compare_with(factory)
  })
}

// ## Every route

// Takes one unit through every step. Each step is also left waiting on a unit of its own, so that
// it works when it's sent again.
fn set_up_units(floor: Floor, model: Str) {
  Floor { tester, repairer, engineer, .. } = floor
  serial = model.upper_ascii()
  _ = receive(tester, serial, ["motor", "power"], ["blurry"], model)
  _ = claim_unit(repairer, serial)
  _ = repairer.post("/units/{serial}/refer", `{"note":"Is it worth it?"}`)
  _ = engineer.post("/units/{serial}/approve", `{"budget":80,"answers_referral":true}`)
  _ = claim_unit(repairer, serial)
  _ = repair(repairer, serial, "align")
  _ = claim_unit(tester, serial)
  _ = send_results(tester, serial, ["focus"])
  expect tester.post("/units/{serial}/ship", "").status() == 200

  _ = receive(tester, "{serial}-1", ["motor", "power"], [], model)
  _ = receive(tester, "{serial}-2", ["focus", "motor", "power"], [], model)
  _ = receive(tester, "{serial}-3", [], ["blurry", "stalls"], model)
  for i, worker in [tester, tester, repairer] { _ = claim_unit(worker, "{serial}-{i + 1}") }
  _ = repair(repairer, "{serial}-3", "belt")
  expect withdraw(engineer, "{serial}-3", 2).status() == 200
  _ = claim_unit(repairer, "{serial}-3")
  _ = repair(repairer, "{serial}-3", "belt")
  _ = receive(tester, "{serial}-4", [], [], model)
  _ = engineer.post("/units/{serial}-4/scrap", `{"note":"It was dropped."}`)
  expect tester.get("/queues/repair").status() == 200
}

// The next two tests find each route by themselves. Send each new write route one request that
// works here, or they'll spend minutes looking for one.
fn set_up_floor(name: Str) -> Customer {
  admin = log_in("admin")
  engineer = hire(admin, "{name}-engineer", "engineer")
  tester = hire(admin, "{name}-tester", "tester")
  repairer = hire(admin, "{name}-repairer", "repairer")
  add_model(engineer, name, engraver())
  set_up_units(Floor { admin, tester, repairer, engineer }, name)
  same_password = json.object()
    .put("old_password", "{name}-engineer password")
    .put("new_password", "{name}-engineer password")
  expect engineer.post("/password", same_password.finish()).status() == 200
  Customer {
    people: [log_in("{name}-engineer"), tester, repairer],
    staff: [admin],
    staff_only: ["/people/*"],
    refused: [
      (tester, "PUT /models/*"),
      (tester, "POST /units/:serial/repairs"),
      (tester, "POST /units/:serial/approve"),
      (tester, "POST /units/:serial/scrap"),
      (tester, "POST /units/:serial/withdraw"),
      (repairer, "PUT /models/*"),
      (
        repairer,
        "POST /units/* except /units/:serial/claim /units/:serial/repairs /units/:serial/refer",
      ),
    ],
  }
}

// Everyone works for one factory and shares its data, so this is about roles and strangers.
test "each route refuses those who may not use it" with scenarios {
  set_time_limit(5m)
  access_test.run(with_server, set_up_floor, [:shared("/*")])
}

test "no sequence of requests breaks a rule" (seed: request_search.Seed) with scenarios {
  set_time_limit(120s)
  request_search.run(with_server, seed, set_up_floor)
}
