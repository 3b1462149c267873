// Checks what a tester has sent against the catalog.
import error
import ./catalog { Model, SymptomCodes, TestCodes }
import ./guarantees
import ./history { Fault, Results }

pub fn to_results(model: Model, passed: TestCodes, symptoms: SymptomCodes) -> Results {
  // No symptom is lost or made up, and each fails the test that the catalog gives it.
  claim if succeeds {
    result.passed == passed and every fault: Fault {
      result.faults.has(fault)
        == (symptoms.has(fault.symptom) and model.symptoms.get(fault.symptom)?.test == fault.test)
    }
  }

  claim succeeds
    == (every test in passed { guarantees.is_required(model, test) } and every symptom in symptoms {
      model.symptoms.get(symptom) is some(known)
        and guarantees.is_required(model, known.test)
        and not passed.has(known.test)
    })

  if not passed.all(test => model.tests.has(test)) { fail catalog.unknown_test("passed") }
  faults = symptoms.keys().map(symptom => {
    known = model.symptoms.get(symptom) else fail catalog.unknown_symptom("symptoms")
    Fault { test: known.test, symptom }
  })

  if faults.any(fault => passed.has(fault.test)) {
    fail error.bad_request("a test that shows a symptom hasn't passed", code: "passed_and_failed")
  }

  if not passed.all(test => model.requires(test))
      or not faults.all(fault => model.requires(fault.test)) {
    fail error.conflict("one of those tests has been retired", code: "test_retired")
  }

  Results { passed, faults }
}
