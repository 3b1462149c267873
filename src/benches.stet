// The routes for work on a unit.
import error
import json { Json }
import server/http { Body, Created, Later, Reply, Request, Response, SignedIn }
import server/saved_state { Tx }
import server/verbs { Verbs }
import ./access
import ./catalog { Budget, Code, Model, RepairLimit, SymptomCodes, TestCodes }
import ./findings
import ./history { Limits, Note, Stamp }
import ./state { database, State }
import ./unit { Role, Serial, Unit }
import ./views { HistoryView, UnitView }

pub fn add_routes(edit router: http.Router<Text>) {
  router.write("POST /units", receive)
  router.read("GET /units/:serial", show)
  router.read("GET /units/:serial/history", show_history)
  router.write("POST /units/:serial/claim", claim_unit)
  router.write("DELETE /units/:serial/claim", release)
  router.write("POST /units/:serial/results", record_results)
  router.write("POST /units/:serial/repairs", repair)
  router.write("POST /units/:serial/ship", ship)
  router.write("POST /units/:serial/refer", refer)
  router.write("POST /units/:serial/approve", approve)
  router.write("POST /units/:serial/scrap", scrap)
  router.write("POST /units/:serial/withdraw", withdraw)
}

data Arrival is Json {
  serial: Serial,
  model: Code,
  passed: TestCodes = Set(),
  symptoms: SymptomCodes = Set(),
  note: Note = "",
}

fn receive(caller: SignedIn<Text>, request: Request, new: Arrival) -> Response {
  database.write(request, caller, (state, tx) => {
    access.require_role(state, tx, [:tester])
    earlier = state.units.get(new.serial)
    if earlier is some(known) and not known.is_withdrawn() {
      fail error.conflict("that unit has already been received", code: "already_received")
    }

    model = state.models.get(new.model) else fail error.with_field(
      error.bad_request("there's no such model", code: "unknown_model"),
      "model",
    )
    results = findings.to_results(model, new.passed, new.symptoms)
    var unit = Unit(new.model, model, results, new_stamp(tx, new.note))
    if earlier is some(withdrawn) { unit.follow(withdrawn) }
    state.units.put(new.serial, unit)
    Created(views.unit_view(state, new.serial, unit)).respond()
  })
}

fn show(_: SignedIn<Text>, request: Request, serial: Serial) -> UnitView {
  database.read(
    request,
    state => views.unit_view(state, serial, error.found(state.units.get(serial))),
  )
}

fn show_history(_: SignedIn<Text>, request: Request, serial: Serial) -> HistoryView {
  database.read(request, state => views.history_view(state, error.found(state.units.get(serial))))
}

data NoFields is Json {}

// Refuses any body but an empty one or `{}`, so that findings which were meant for another route
// aren't dropped unseen.
//
// Its routes take their body twice, since neither form will do alone. `NoFields` refuses an empty
// body, which isn't JSON, so `body` says whether there's anything to read. `fields` then gives the
// same 400 as other routes do, and shows the tests what to send. Given only a `Body`, their search
// for a request that works takes minutes.
fn check_empty(body: Body, fields: Later<NoFields>) {
  if not body.bytes.is_empty() { _ = fields.read() }
}

fn claim_unit(
  caller: SignedIn<Text>,
  request: Request,
  serial: Serial,
  body: Body,
  fields: Later<NoFields>,
) -> Response {
  check_empty(body, fields)
  database.write(request, caller, (state, tx) => {
    role = access.require_role(state, tx, [:tester, :repairer])
    var unit = state.unit_to_change(serial)
    unit.hand_to(state.model_of(unit), tx.user_id, role, state.term_of(tx.user_id))
    save(edit state, serial, unit)
  })
}

fn release(
  caller: SignedIn<Text>,
  request: Request,
  serial: Serial,
  body: Body,
  fields: Later<NoFields>,
) -> Response {
  check_empty(body, fields)
  database.write(request, caller, (state, tx) => {
    var unit = state.unit_to_change(serial)
    access.require_right_to_release(state, tx, unit)
    unit.release()
    save(edit state, serial, unit)
  })
}

data Findings is Json { passed: TestCodes = Set(), symptoms: SymptomCodes = Set(), note: Note = "" }

fn record_results(
  caller: SignedIn<Text>,
  request: Request,
  serial: Serial,
  found: Findings,
) -> Response {
  database.write(request, caller, (state, tx) => {
    access.require_role(state, tx, [:tester])
    var unit = state.unit_to_change(serial)
    model = state.model_of(unit)
    results = findings.to_results(model, found.passed, found.symptoms)
    unit.record_results(model, results, new_stamp(tx, found.note))
    save(edit state, serial, unit)
  })
}

data NewRepair is Json { remedy: Code, symptom: Code?, note: Note = "" }

fn repair(caller: SignedIn<Text>, request: Request, serial: Serial, new: NewRepair) -> Response {
  database.write(request, caller, (state, tx) => {
    access.require_role(state, tx, [:repairer])
    var unit = state.unit_to_change(serial)
    unit.repair(state.model_of(unit), new.remedy, new.symptom, new_stamp(tx, new.note))
    save(edit state, serial, unit)
  })
}

fn ship(
  caller: SignedIn<Text>,
  request: Request,
  serial: Serial,
  body: Body,
  fields: Later<NoFields>,
) -> Response {
  check_empty(body, fields)
  database.write(request, caller, (state, tx) => {
    access.require_role(state, tx, [:tester])
    var unit = state.unit_to_change(serial)
    unit.ship(state.model_of(unit), new_stamp(tx, ""))
    save(edit state, serial, unit)
  })
}

data Reason is Json { note: Note }

fn refer(caller: SignedIn<Text>, request: Request, serial: Serial, reason: Reason) -> Response {
  database.write(request, caller, (state, tx) => {
    access.require_role(state, tx, [:tester, :repairer])
    var unit = state.unit_to_change(serial)
    unit.refer(new_stamp(tx, reason.note))
    save(edit state, serial, unit)
  })
}

// A limit that's left out stays as it is.
data NewApproval is Json {
  budget: Budget?,
  max_repairs: RepairLimit?,
  answers_referral: Bool = false,
  note: Note = "",
}

fn approve(caller: SignedIn<Text>, request: Request, serial: Serial, new: NewApproval) -> Response {
  database.write(request, caller, (state, tx) => {
    access.require_role(state, tx, [:engineer])
    var unit = state.unit_to_change(serial)
    budget = new.budget else unit.limits.budget
    max_repairs = new.max_repairs else unit.limits.max_repairs
    unit.approve(Limits { budget, max_repairs }, new.answers_referral, new_stamp(tx, new.note))
    save(edit state, serial, unit)
  })
}

fn scrap(caller: SignedIn<Text>, request: Request, serial: Serial, reason: Reason) -> Response {
  database.write(request, caller, (state, tx) => {
    access.require_role(state, tx, [:engineer])
    var unit = state.unit_to_change(serial)
    unit.scrap(new_stamp(tx, reason.note))
    save(edit state, serial, unit)
  })
}

type EntryNumber = Int where it >= 1
type Explanation = Note where not it.is_blank(), "can't be blank"
data Mistake is Json { entry: EntryNumber, note: Explanation }

// Other roles get 403, whatever they send.
fn withdraw(
  caller: SignedIn<Text>,
  request: Request,
  serial: Serial,
  body: Later<Mistake>,
) -> Response {
  database.write(request, caller, (state, tx) => {
    access.require_role(state, tx, [:engineer])
    mistake = body.read()
    var unit = state.unit_to_change(serial)
    unit.withdraw(mistake.entry, new_stamp(tx, mistake.note))
    save(edit state, serial, unit)
  })
}

fn new_stamp(tx: Tx, note: Note) -> Stamp { Stamp { by: tx.user_id, at: tx.now, note } }

// Stores a unit, and responds with it as it now is.
fn save(edit state: State, serial: Serial, take unit: Unit) -> Response {
  state.units.put(serial, unit)
  http.json_of(200, views.unit_view(state, serial, unit))
}
