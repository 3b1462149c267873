// What has been done to a unit, and what that says about each of its tests. A unit's progress is
// always worked out from its history and the current catalog, so it can't go stale.
import error
import json { Json }
import ./catalog { Code, Model, SymptomCodes, TestCodes, Yuan }

pub type Note = Text where it.size <= 2_000

// Who did something and when, and what they had to say about it.
pub data Stamp { by: Text, at: Moment, note: Note = "" }

// A symptom, with the test that shows it.
pub data Fault is Json { test: Code, symptom: Code }

// What a tester found. A test has failed if one of `faults` names it.
pub data Results is Json { passed: Set<Code>, faults: List<Fault> }

pub type Action = tested(Results) | shipped
pub Action is Json { tag = :member("type") }

pub type Cost = Yuan where it >= 0
pub data Event { action: Action, cost: Cost = 0, stamp: Stamp }

// Looks up what a tester reported in the catalog.
pub fn Results.new(model: Model, passed: TestCodes, symptoms: SymptomCodes) -> Results {
  if not passed.all(test => model.tests.has(test)) { fail catalog.unknown_test("passed") }
  var faults = List<Fault>()
  for symptom in symptoms {
    known = model.symptoms.get(symptom) else fail catalog.unknown_symptom("symptoms")
    faults.push(Fault { test: known.test, symptom })
  }

  if faults.any(fault => passed.has(fault.test)) {
    fail error.bad_request("a test that shows a symptom hasn't passed", code: "passed_and_failed")
  }

  if not passed.all(test => model.requires(test))
      or not faults.all(fault => model.requires(fault.test)) {
    fail error.conflict("one of those tests has been retired", code: "test_retired")
  }

  Results { passed, faults }
}

pub fn Results.has_failed(self, test: Str) -> Bool { @faults.any(fault => fault.test == test) }

pub fn Results.covers(self, test: Str) -> Bool { @passed.has(test) or @has_failed(test) }

pub type Standing = due | passed | failed

// The latest event that bears on a test decides its standing.
pub fn standing(history: [Event], test: Str) -> Standing {
  for event in reverse history {
    :tested(results) = event.action else continue
    if results.has_failed(test) { return :failed }
    if results.passed.has(test) { return :passed }
  }

  :due
}

// Returns the required tests that have this standing, in the catalog's order.
pub fn tests_that_are(wanted: Standing, model: Model, history: [Event]) -> List<Code> {
  model.required_tests().filter(test => standing(history, test) == wanted)
}

// Returns the symptoms that were seen at the last run of each required test that stands as failed.
pub fn open_faults(model: Model, history: [Event]) -> List<Fault> {
  tests_that_are(:failed, model, history).flat_map(test => latest_faults(history, test))
}

fn latest_faults(history: [Event], test: Str) -> List<Fault> {
  for event in reverse history {
    if event.action is :tested(results) and results.has_failed(test) {
      return results.faults.filter(fault => fault.test == test)
    }
  }

  []
}
