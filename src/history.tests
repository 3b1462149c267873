import tasks
import ./catalog { Settings, Test }
import ./fixtures { remedy, stamp }
import ./offers

fn all_tests() -> List<Code> { List.filled_by<Code>(100, i => "t{i}") }

type Lagging = Int where 1 <= it <= 49
type Repeated = Int where 0 <= it <= 99

// Returns a history of 100 repairs. After each, the `repeated` tests pass one at a time, and "t99"
// fails. So the first `lagging` tests are never run again, and their 49 symptoms stay outstanding.
fn long_history(lagging: Lagging, repeated: Repeated) -> List<Event> {
  tests = all_tests()
  recurring = Fault { test: "t99", symptom: "recurs" }
  faults =
    List.filled_by(49, i => Fault { test: tests[i % lagging], symptom: "s{i}" }) + [recurring]
  passed = tests[lagging..99].first_items(repeated)
  invalidated = Set.of(faults.map(fault => fault.test) + passed)

  var actions: List<Action> = [:tested(Results { passed: Set.of(tests[lagging..99]), faults })]
  for round in 0..100 {
    actions.push(:repaired(Repair { remedy: "r{round}", faults, invalidated }))
    for test in passed {
      actions.push(:tested(Results { passed: Set.of([test]), faults: [] }))
    }

    actions.push(:tested(Results { passed: Set(), faults: [recurring] }))
  }

  actions.map(action => Event { action, stamp: stamp("tao") })
}

// A write has about a second, and reads a unit's history up to five times.
const time_for_one_reading = tasks.Limits { cpu: :total(200ms) }

test "repairs that stay pending through the longest history are judged in time" {
  events = long_history(lagging: 1, repeated: 98)
  judged = tasks.isolated(limits: time_for_one_reading, () => attempts(events))
  expect judged.count(attempt => attempt.outcome == :pending) == 100 * 49
  expect judged.count(attempt => attempt.outcome == :failed) == 100
}

test "a unit's tests, faults and offers are found in time, whichever tests it has repeated" (
  lagging: Lagging,
  repeated: Repeated,
) {
  var model = Model(Settings { name: "Big", budget: 0, max_repairs: 100 })
  for test in all_tests() { model.put_test(test, Test { name: "A test", cost: 0 }) }
  model.put_symptom("recurs", catalog.Symptom { name: "A symptom", test: "t99" })
  for i in 0..=100 { model.put_remedy("r{i}", remedy(0, ["recurs"], [])) }

  events = long_history(lagging, repeated)
  offered = tasks.isolated(limits: time_for_one_reading, () => offers.for_unit(model, events))
  expect offered.map(offer => offer.remedy) == ["r100"]
}
