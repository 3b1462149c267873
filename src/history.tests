import tasks
import ./catalog { Model, Settings, Symptom, Test }
import ./fixtures { remedy, stamp }

// Returns a history of 100 repairs, each of which repeats all 100 tests. Their results come one at
// a time, but "t1" always fails before "t0" has been run, so 49 symptoms stay outstanding.
fn long_history() -> List<Event> {
  tests = List.filled_by<Code>(100, i => "t{i}")
  lagging = List.filled_by(49, i => Fault { test: "t0", symptom: "s{i}" })
  recurring = Fault { test: "t1", symptom: "recurs" }
  var actions: List<Action> = [:tested(Results { passed: Set(), faults: lagging + [recurring] })]
  for round in 0..100 {
    faults = lagging + [recurring]
    actions.push(:repaired(Repair { remedy: "r{round}", faults, invalidated: Set.of(tests) }))
    for test in tests[2..] {
      actions.push(:tested(Results { passed: Set.of([test]), faults: [] }))
    }

    actions.push(:tested(Results { passed: Set(), faults: [recurring] }))
  }

  actions.map(action => Event { action, stamp: stamp("tao") })
}

// A write has about a second, and judges a unit's repairs up to five times.
test "repairs that stay pending through the longest history are judged in time" {
  events = long_history()
  judged = tasks.isolated(limits: tasks.Limits { cpu: :total(200ms) }, () => attempts(events))
  expect judged.count(attempt => attempt.outcome == :pending) == 100 * 49
  expect judged.count(attempt => attempt.outcome == :failed) == 100
}
