// What the engineers have recorded about one model of engraver: its tests, the symptoms that those
// can show, and the remedies for them. Nothing is ever deleted, because units' histories refer to
// it. A test or a remedy is retired instead.
import error
import json { Json }
import server/store

// Codes have only one spelling, so that "Lens" can't be tried after "lens" has failed.
pub type Code = Text
  where 1 <= it.size <= 40 and it.bytes.all(byte => byte is 'a'..='z' | '0'..='9' | '-'),
    "must be 1 to 40 lower-case letters, digits or hyphens"

pub type Name = Text where not it.is_blank() and it.size <= 300, "must be 1 to 300 bytes of text"

pub type Yuan = Decimal(2)
pub type Price = Yuan where 0 <= it <= 1_000_000
pub type Budget = Yuan where 0 <= it <= 1_000_000_000
pub type RepairLimit = Int where 0 <= it <= 100

const max_tests = 100
const max_symptoms = 1_000
const max_remedies = 500

pub type TestCodes = Set<Code> where it.size <= max_tests
pub type SymptomCodes = Set<Code> where it.size <= 50

// Every test is required, unless it has been retired.
pub data Test is Json { name: Name, cost: Price, is_retired: Bool = false }

// `test` is the one that shows this symptom, and so says whether a repair has cleared it.
pub data Symptom is Json { name: Name, test: Code }

pub data Remedy is Json {
  name: Name,
  cost: Price,
  treats: SymptomCodes,
  invalidates: TestCodes,
  is_retired: Bool = false,
}

// Each unit starts with its model's `budget` and `max_repairs`.
pub data Settings is Json { name: Name, budget: Budget, max_repairs: RepairLimit }

pub type Model {
  pub settings: Settings,
  pub readonly tests: Map<Code, Test> = Map(),
  pub readonly symptoms: Map<Code, Symptom> = Map(),
  pub readonly remedies: Map<Code, Remedy> = Map(),
}

pub Model is store.Row

pub fn Model.new(take settings: Settings) -> Model { Model { settings } }

pub fn Model.requires(self, test: Str) -> Bool {
  @tests.get(test) is some(known) and not known.is_retired
}

pub fn Model.required_tests(self) -> List<Code> { @tests.keys().filter(test => @requires(test)) }

pub spec fn Model.price_of(self, test: Str) -> Yuan { @tests.get(test)?.cost else 0 }

pub fn Model.cost_of_tests(self, tests: [Code]) -> Yuan {
  claim result == tests.sum(test => @price_of(test)) and result >= 0

  tests.sum(test => @tests.get(test)?.cost else panic("tests are never removed"))
}

pub fn Model.put_test(edit self, code: Code, take test: Test) {
  if not @tests.has(code) and @tests.size >= max_tests { fail too_many(max_tests) }
  @tests[code] = test
}

pub fn Model.put_symptom(edit self, code: Code, take symptom: Symptom) {
  if not @tests.has(symptom.test) { fail unknown_test("test") }
  if @symptoms.get(code) is some(known) {
    // Past repairs were judged by the old test.
    if known.test != symptom.test {
      fail error.conflict("a symptom can't move to another test", code: "test_is_fixed")
    }
  } else if @symptoms.size >= max_symptoms {
    fail too_many(max_symptoms)
  }

  @symptoms[code] = symptom
}

pub fn Model.put_remedy(edit self, code: Code, take remedy: Remedy) {
  if not remedy.treats.all(symptom => @symptoms.has(symptom)) { fail unknown_symptom("treats") }
  if not remedy.invalidates.all(test => @tests.has(test)) { fail unknown_test("invalidates") }
  if not @remedies.has(code) and @remedies.size >= max_remedies { fail too_many(max_remedies) }
  @remedies[code] = remedy
}

pub fn unknown_test(field: Str) -> error.Error {
  error.with_field(error.bad_request("the model has no such test", code: "unknown_test"), field)
}

pub fn unknown_symptom(field: Str) -> error.Error {
  failure = error.bad_request("the model has no such symptom", code: "unknown_symptom")
  error.with_field(failure, field)
}

pub fn unknown_remedy(field: Str) -> error.Error {
  error.with_field(error.bad_request("the model has no such remedy", code: "unknown_remedy"), field)
}

fn too_many(limit: Int) -> error.Error {
  error.conflict("a model can have only {limit} of those", code: "too_many")
}
