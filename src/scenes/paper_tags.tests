// Runs random work through the server and through the plain model of a factory, and compares them.
import json
import random
import server/scenarios { Reply, kill, start, wait }
import ../catalog { Code }
import ../fixtures { engraver, overlapping_engraver }
import ../plain_factory { Factory, ReportReply, Tagged, UnitReply }
import ../plain_model { Step, Tag }
import ./floor {
  Floor, add_model, catalog_parts, claim_unit, receive, repair, repair_for, send_results,
  with_floor, withdraw,
}

// A worker who doesn't hold the unit has it released, and tries to claim it.
fn Floor.send_step(self, unit: Tagged, step: Step) -> Reply {
  path = "/units/{unit.serial}"
  worker = if step.worker() == :tester { @tester } else { @repairer }
  if step.worker() is some(role) and unit.tag.holder != role {
    expect @engineer.delete("{path}/claim").status() == 200
    _ = claim_unit(worker, unit.serial)
  }

  match step {
    :report(passed, seen) => send_results(worker, unit.serial, passed, seen)
    :repair(remedy, none) => repair(worker, unit.serial, remedy)
    :repair(remedy, some(symptom)) => repair_for(worker, unit.serial, remedy, symptom)
    :refer(_) => worker.post("{path}/refer", `{"note":"Please look."}`)
    :approve(budget, max_repairs, answers_referral) => {
      limits = json.object().put("budget", budget).put("max_repairs", max_repairs)
      @engineer.post("{path}/approve", limits.put("answers_referral", answers_referral).finish())
    }
    :ship => worker.post("{path}/ship", "")
    :scrap => @engineer.post("{path}/scrap", `{"note":"It's hopeless."}`)
    :withdraw(entry) => withdraw(@engineer, unit.serial, entry)
  }
}

fn Floor.receive_at_random(self, edit rng: random.Rng, edit factory: Factory, code: Code) {
  // The serial numbers are out of order, since a queue goes by age.
  var serial = "U{factory.units.size * 7 % 10}-{factory.units.size}"
  again = if rng.below(2) == 0 {
    factory.units.find_where(unit => unit.tag.is_withdrawn())
  } else {
    none
  }

  if again is some(at) { serial = factory.units[at].serial }
  model = factory.model(code)
  seen = plain_model.pick_few(edit rng, model.symptoms)
  failed = seen.map(symptom => plain_model.test_of(model, symptom))
  passed = model.tests.keys().filter(test => not failed.has(test) and rng.below(2) == 0)
  is_valid = (passed + failed).all(test => model.tests.get(test)?.is_retired == false)
  reply = receive(@tester, serial, passed, seen, code)
  expect reply.status() == if is_valid { 201 } else { 409 }
  if not is_valid { return }

  tag = match again {
    some(at) => factory.units.remove(at).tag.received_again(model, passed, seen)
    none => Tag(model, passed, seen)
  }

  unit = Tagged { serial, model: code, tag }
  factory.units.push(unit)
  expect json.decode<UnitReply>(reply.body) == factory.unit_reply(unit)
  wait(1s)
}

fn Floor.work_at_random(self, edit rng: random.Rng, edit factory: Factory, at: Size) {
  model = factory.model(factory.units[at].model)
  step = plain_model.random_step(edit rng, model, factory.units[at].tag)
  reply = @send_step(factory.units[at], step)
  if factory.units[at].tag.take_step(model, step) {
    expect json.decode<UnitReply>(reply.body) == factory.unit_reply(factory.units[at])
  } else {
    expect reply.status() is 400 | 409
  }
}

fn Floor.compare_with(self, factory: Factory) {
  for unit in factory.units {
    shown = @repairer.get("/units/{unit.serial}")
    expect json.decode<UnitReply>(shown.body) == factory.unit_reply(unit)
  }

  for name in plain_factory.queues { expect @queue(name) == factory.queue(name) }
  for code in factory.models.keys() {
    found = @engineer.get("/models/{code}/report")
    expect json.decode<ReportReply>(found.body) == factory.report_reply(code)
  }
}

// The two models use the same codes, so that one's records would show in the other's if they
// leaked.
test "the replies, rankings, queues and reports agree with the units' paper tags" (seed: u32)
    with scenarios {
  set_time_limit(120s)
  with_floor(floor => {
    var rng = random.new(seed)
    var factory = Factory {
      models: Map.of_pairs([("e40", engraver()), ("e60", overlapping_engraver())]),
    }

    add_model(floor.engineer, "e60", overlapping_engraver())
    for turn in 1..=250 {
      code = factory.models.keys()[rng.below(2)]
      if rng.below(20) == 0 {
        edit model = factory.models.get(code) else panic("that's one of its keys")
        sent = catalog_parts(model)
        plain_model.edit_catalog(edit rng, edit model)
        add_model(floor.engineer, code, model, sent)
      } else if factory.units.is_empty() or rng.below(15) == 0 {
        floor.receive_at_random(edit rng, edit factory, code)
      } else {
        floor.work_at_random(edit rng, edit factory, rng.below(factory.units.size))
      }

      if turn % 25 == 0 { floor.compare_with(factory) }
    }

    // The records are indexes, which a restart builds again.
    kill()
    start([])
    floor.compare_with(factory)
  })
}
