// Which symptoms a repair is used on, and which tests it invalidates.
import ./catalog { Code, Model, Remedy }
import ./guarantees
import ./history { Event, Fault, Repair }
import ./test_status
import ./verdicts { Failures }

// Returns the repair that would be recorded. It's used on every outstanding symptom that it could
// clear, whichever it was chosen for. The repairer's word is taken that it could clear the one that
// they `named`.
pub fn plan(
  model: Model,
  events: [Event],
  code: Code,
  remedy: Remedy,
  named: Fault?,
  failures: Failures,
) -> Repair {
  proved require failures.are_those_of(events)
  claim result.remedy == code
  claim every fault: Fault {
    result.faults.has(fault) == guarantees.is_use(model, events, code, remedy, named, fault)
  }

  claim every test: Code {
    result.invalidated.has(test)
      == (remedy.invalidates.has(test) or result.faults.any(fault => fault.test == test))
  }

  outstanding = test_status.outstanding_faults(model, events)
  faults = treatable(outstanding, code, remedy, named, failures)
  Repair { remedy: code, faults, invalidated: tests_to_repeat(remedy, faults) }
}

// Returns those of the faults that the remedy treats or is named for, and hasn't already failed on.
pub fn treatable(
  faults: [Fault],
  code: Code,
  remedy: Remedy,
  named: Fault?,
  failures: Failures,
) -> List<Fault> {
  faults.filter(fault => {
    (remedy.treats.has(fault.symptom) or named == fault)
      and not failures.has_failed_on(code, fault.symptom)
  })
}

// A symptom's own test is always repeated, since nothing else shows whether the repair worked.
pub fn tests_to_repeat(remedy: Remedy, faults: [Fault]) -> Set<Code> {
  claim every test: Code {
    result.has(test) == (remedy.invalidates.has(test) or faults.any(fault => fault.test == test))
  }

  Set.of(faults.map(fault => fault.test)).union(remedy.invalidates)
}

// Returns whether the remedy has been used on this fault since its test was last run.
pub fn is_pending(events: [Event], remedy: Str, fault: Fault) -> Bool {
  claim result == guarantees.is_pending_on(events, remedy, fault)

  for event in reverse events {
    if event.action is :tested(results) and results.covers(fault.test) { return false }
    if event.action is :repaired(repair) and repair.remedy == remedy and repair.faults.has(fault) {
      return true
    }
  }

  false
}
