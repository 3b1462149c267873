// What the scenes share. A scene runs the real server on a simulated network, disk and clock. A
// helper that only one file's scenes need stays in that file.
import json
import server/scenarios { Reply, TestClient, anonymous, as_user }
import ../catalog { Model, Remedy }
import ../fixtures { engraver, simple_engraver }
import ../main

// ## Signing in

pub fn try_login(name: Str, password: Str) -> Reply {
  anonymous().post("/login", json.object().put("name", name).put("password", password).finish())
}

pub fn log_in(name: Str) -> TestClient {
  as_user(name).with_login(try_login(name, "{name} password"))
}

pub fn new_person(name: Str, role: Str) -> Text {
  json.object().put("name", name).put("password", "{name} password").put("role", role).finish()
}

pub fn hire(admin: TestClient, name: Str, role: Str) -> TestClient {
  expect admin.post("/people", new_person(name, role)).status() == 201
  log_in(name)
}

// ## Setting up

pub fn with_server(scene: fn()) {
  scenarios.run(main.main, settings: ["ADMIN_NAME=admin", "ADMIN_PASSWORD=admin password"], scene)
}

// Returns the path and the body of each request that it takes to enter this catalog.
pub fn catalog_parts(model: Model) -> List<(Text, Text)> {
  var parts: List<(Text, Text)> = [("", json.encode(model.settings))]
  for key, test in model.tests { parts.push(("/tests/{key}", json.encode(test))) }
  for key, symptom in model.symptoms { parts.push(("/symptoms/{key}", json.encode(symptom))) }
  for key, remedy in model.remedies { parts.push(("/remedies/{key}", json.encode(remedy))) }
  parts
}

pub fn add_model(engineer: TestClient, code: Str, model: Model, already_sent: [(Text, Text)] = []) {
  for (path, body) in catalog_parts(model).filter(part => not already_sent.has(part)) {
    expect engineer.put("/models/{code}{path}", body).status() == 204
  }
}

pub data Floor { admin: TestClient, tester: TestClient, repairer: TestClient, engineer: TestClient }

// Runs a scene in a factory that has one person in each role, and makes this model as "e40".
fn with_model(model: Model, scene: fn(Floor)) {
  with_server(() => {
    admin = log_in("admin")
    floor = Floor {
      admin,
      tester: hire(admin, "tao", "tester"),
      repairer: hire(admin, "ren", "repairer"),
      engineer: hire(admin, "en", "engineer"),
    }

    add_model(floor.engineer, "e40", model)
    scene(floor)
  })
}

// The factory has the usual catalog, and no units yet.
pub fn with_floor(scene: fn(Floor)) { with_model(engraver(), scene) }

// The factory has this catalog, and the unit "A1" has come in with these results.
pub fn with_unit(model: Model, passed: [Text], symptoms: [Text], scene: fn(Floor)) {
  with_model(model, floor => {
    expect receive(floor.tester, "A1", passed, symptoms).status() == 201
    scene(floor)
  })
}

// The factory has the simple catalog, and "A1" has come in blurry, with its other tests passed.
pub fn with_blurry_unit(scene: fn(Floor)) {
  with_unit(simple_engraver(), ["motor", "power"], ["blurry"], scene)
}

// ## Single requests

pub fn receive(
  tester: TestClient,
  serial: Str,
  passed: [Text],
  symptoms: [Text],
  model: Str = "e40",
) -> Reply {
  arrival = json.object().put("serial", serial).put("model", model)
  tester.post("/units", arrival.put("passed", copy passed).put("symptoms", copy symptoms).finish())
}

pub fn claim_unit(worker: TestClient, serial: Str) -> Reply {
  worker.post("/units/{serial}/claim", "")
}

pub fn send_results(
  tester: TestClient,
  serial: Str,
  passed: [Text],
  symptoms: [Text] = [],
) -> Reply {
  findings = json.object().put("passed", copy passed).put("symptoms", copy symptoms)
  tester.post("/units/{serial}/results", findings.finish())
}

pub fn repair(repairer: TestClient, serial: Str, remedy: Str) -> Reply {
  repairer.post("/units/{serial}/repairs", json.object().put("remedy", remedy).finish())
}

pub fn repair_for(repairer: TestClient, serial: Str, remedy: Str, symptom: Str) -> Reply {
  body = json.object().put("remedy", remedy).put("symptom", symptom)
  repairer.post("/units/{serial}/repairs", body.finish())
}

pub fn withdraw(caller: TestClient, serial: Str, entry: Int) -> Reply {
  mistake = json.object().put("entry", entry).put("note", "A slip.")
  caller.post("/units/{serial}/withdraw", mistake.finish())
}

// ## Reading replies

// Returns one field of each item of a list in a reply.
pub fn column(reply: Reply, list: Str, field: Str) -> List<Text> {
  List.filled_by(reply.int_at("{list}.size"), i => reply.text_at("{list}.{i}.{field}"))
}

// Returns a refusal's status and error code, as in "409 not_claimed".
pub fn refusal(reply: Reply) -> Text { "{reply.status()} {reply.text_at("error")}" }

// Returns the serial numbers in a queue.
pub fn Floor.queue(self, name: Str) -> List<Text> {
  column(@engineer.get("/queues/{name}"), "items", "serial")
}

// ## The unit "A1"

pub fn Floor.apply(self, remedies: [Text]) {
  _ = claim_unit(@repairer, "A1")
  for remedy in remedies { expect repair(@repairer, "A1", remedy).status() == 200 }
}

pub fn Floor.apply_for(self, remedy: Str, symptom: Str) -> Reply {
  _ = claim_unit(@repairer, "A1")
  repair_for(@repairer, "A1", remedy, symptom)
}

pub fn Floor.retest(self, passed: [Text], symptoms: [Text]) -> Reply {
  _ = claim_unit(@tester, "A1")
  send_results(@tester, "A1", passed, symptoms)
}

pub fn Floor.approve(self, body: Str) -> Reply { @engineer.post("/units/A1/approve", body) }

pub fn Floor.withdraw(self, entry: Int) -> Reply { withdraw(@engineer, "A1", entry) }

// Returns one field of each event in the unit's history, as JSON.
pub fn Floor.history(self, field: Str) -> List<Text> {
  history = @tester.get("/units/A1/history")
  List.filled_by(history.int_at("events.size"), i => history.json_at("events.{i}.{field}"))
}

// Returns the symptoms that the repair at this position in the history was used on.
pub fn Floor.used_on(self, at: Int) -> List<Text> {
  column(@tester.get("/units/A1/history"), "events.{at}.faults", "symptom")
}

// ## The model "e40"

pub fn Floor.put_remedy(self, code: Str, remedy: Remedy) {
  expect @engineer.put("/models/e40/remedies/{code}", json.encode(remedy)).status() == 204
}

// Returns each count in the report that isn't zero, as in "tube weak: 1 fixed".
pub fn Floor.uses(self) -> List<Text> {
  found = @engineer.get("/models/e40/report")
  var uses = List<Text>()
  for i, remedy in column(found, "remedies", "remedy") {
    for j, symptom in column(found, "remedies.{i}.symptoms", "symptom") {
      for outcome in ["fixed", "failed", "pending"] {
        count = found.int_at("remedies.{i}.symptoms.{j}.{outcome}")
        if count != 0 { uses.push("{remedy} {symptom}: {count} {outcome}") }
      }
    }
  }

  uses.sorted()
}

// Returns a remedy's totals in the report, and the symptoms that it has lines for.
pub fn Floor.totals(self, remedy: Text) -> Text {
  found = @engineer.get("/models/e40/report")
  at = column(found, "remedies", "remedy").find(remedy) else panic("every remedy has a line")
  totals = ["fixed", "failed", "pending", "spent"].map(
    name => "{found.json_at("remedies.{at}.{name}")} {name}"
  )
  "{totals.join(", ")}; {column(found, "remedies.{at}.symptoms", "symptom").join(", ")}"
}
