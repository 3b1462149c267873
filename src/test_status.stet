// What a unit's history says about each of its tests, and the symptoms that they showed. It's
// always worked out from the current catalog, so it can't go stale.
import ./catalog { Code, Model }
import ./guarantees
import ./history { Event, Fault, Repair, Results }

pub type TestStatus = due | passed | failed

// A repair keeps the tests that it was recorded with. One that's added to its remedy later is
// repeated too, but only for as long as the remedy invalidates it.
fn affects(repair: Repair, model: Model, test: Str) -> Bool {
  repair.invalidated.has(test)
    or (model.remedies.get(repair.remedy) is some(remedy) and remedy.invalidates.has(test))
}

// The latest event that bears on a test decides its status.
fn status_of(model: Model, events: [Event], test: Str) -> TestStatus {
  claim (result == :passed) == guarantees.has_good_pass(model, events, test)
  claim (result == :failed) == guarantees.counts_as_failed(model, events, test)
  claim (result == :due) == guarantees.needs_run(model, events, test)

  for at, event in reverse events {
    invariant not guarantees.is_run(events, at, events.size, test)

    // Nor has any later repair affected the test.
    invariant not guarantees.is_disturbed(model, events, at, test)

    if event.action is :tested(results) {
      if results.has_failed(test) { return :failed }
      if results.passed.has(test) { return :passed }
    }

    if event.action is :repaired(repair) and affects(repair, model, test) { return :due }
  }

  :due
}

// Returns the required tests that have this status, in the catalog's order.
pub fn tests_that_are(wanted: TestStatus, model: Model, events: [Event]) -> List<Code> {
  claim if wanted == :due {
    result == model.tests.keys().filter(test => guarantees.is_due(model, events, test))
  }

  model.tests.keys()
    .filter(test => model.requires(test) and status_of(model, events, test) == wanted)
}

// Returns the tests that these new results fail, and whose last pass still counts.
pub fn overturned_by(results: Results, model: Model, events: [Event]) -> List<Code> {
  claim every fault in results.faults {
    result.has(fault.test) == guarantees.has_good_pass(model, events, fault.test)
  }

  failed = Set.of(results.faults.map(fault => fault.test)).keys()
  failed.filter(test => status_of(model, events, test) == :passed)
}

// ## Symptoms

// Returns the symptoms that were seen at the last run of each required test that counts as failed.
pub fn listed_faults(model: Model, events: [Event]) -> List<Fault> {
  claim every fault: Fault {
    result.has(fault) == guarantees.is_listed(model, events, fault)
  }

  // No failed test is left without a symptom to repair.
  claim every test, known in model.tests {
    if not known.is_retired and guarantees.counts_as_failed(model, events, test) {
      any fault in result { fault.test == test }
    }
  }

  failed = tests_that_are(:failed, model, events)
  prove every test: Code {
    failed.has(test)
      == (guarantees.is_required(model, test) and guarantees.counts_as_failed(model, events, test))
  }

  faults_of(events, failed)
}

// Returns the symptoms that were seen at the last run of each required test. Unlike the listed
// ones, they include those whose test a repair has made due since.
pub fn outstanding_faults(model: Model, events: [Event]) -> List<Fault> {
  claim every fault: Fault {
    result.has(fault) == guarantees.is_outstanding(model, events, fault)
  }

  faults_of(events, model.required_tests())
}

fn faults_of(events: [Event], tests: [Code]) -> List<Fault> {
  claim every fault: Fault {
    result.has(fault) == (tests.has(fault.test) and guarantees.was_seen_at_last_run(events, fault))
  }

  tests.flat_map(test => latest_faults(events, test))
}

fn latest_faults(events: [Event], test: Str) -> List<Fault> {
  claim every fault: Fault {
    result.has(fault) == (fault.test == test and guarantees.was_seen_at_last_run(events, fault))
  }

  for at, event in reverse events {
    invariant not guarantees.is_run(events, at, events.size, test)

    if event.action is :tested(results) and results.covers(test) {
      return results.faults.filter(fault => fault.test == test)
    }
  }

  []
}
