import tasks
import ./catalog { Model, Settings, Test }
import ./fixtures { remedy, stamp }
import ./history { Action, Repair, Results, Withdrawal }
import ./offers

// Returns a history of a lens, a pass, a belt and the lens's symptom.
fn relapse(overturned: List<Code>) -> List<Event> {
  blurry = Fault { test: "focus", symptom: "blurry" }
  stalls = Fault { test: "motor", symptom: "stalls" }
  actions: List<Action> = [
    :tested(Results { passed: Set(), faults: [blurry] }),
    :repaired(Repair { remedy: "lens", faults: [blurry], invalidated: Set.of(["focus"]) }),
    :tested(Results { passed: Set.of(["focus"]), faults: [stalls] }),
    :repaired(Repair { remedy: "belt", faults: [stalls], invalidated: Set.of(["motor"]) }),
  ]

  last = Results { passed: Set.of(["motor"]), faults: [blurry] }
  actions.map(action => Event { action, stamp: stamp("tao") })
    + [Event { action: :tested(last), overturned, stamp: stamp("tao") }]
}

test "results that were stored without the passes that they overturned keep their verdicts" {
  expect attempts(relapse(overturned: [])).map(use => use.outcome) == [:fixed, :fixed]
  expect attempts(relapse(overturned: ["focus"])).map(use => use.outcome) == [:failed, :fixed]

  // With no other repair to blame, the lens has failed even in those.
  without_belt = relapse(overturned: [])[..3] + relapse(overturned: [])[4..]
  expect attempts(without_belt).map(use => use.outcome) == [:failed]
}

fn all_tests() -> List<Code> { List.filled_by<Code>(100, i => "t{i}") }

type Lagging = Int where 1 <= it <= 49
type Repeated = Int where 0 <= it <= 99

// Returns a history of 100 repairs. After each, the `repeated` tests pass one at a time, and "t99"
// fails. So the first `lagging` tests are never run again, and their 49 symptoms stay outstanding.
fn long_history(lagging: Lagging, repeated: Repeated) -> List<Event> {
  tests = all_tests()
  recurring = Fault { test: "t99", symptom: "recurs" }
  faults =
    List.filled_by(49, i => Fault { test: tests[i % lagging], symptom: "s{i}" }) + [recurring]
  passed = tests[lagging..99].first_items(repeated)
  invalidated = Set.of(faults.map(fault => fault.test) + passed)

  var actions: List<Action> = [:tested(Results { passed: Set.of(tests[lagging..99]), faults })]
  for round in 0..100 {
    actions.push(:repaired(Repair { remedy: "r{round}", faults, invalidated }))
    for test in passed {
      actions.push(:tested(Results { passed: Set.of([test]), faults: [] }))
    }

    actions.push(:tested(Results { passed: Set(), faults: [recurring] }))
  }

  actions.map(action => Event { action, stamp: stamp("tao") })
}

// A write has about a second, and reads a unit's history up to five times.
const time_for_one_reading = tasks.Limits { cpu: :total(200ms) }

test "repairs that stay pending through the longest history are judged in time" {
  events = long_history(lagging: 1, repeated: 98)
  judged = tasks.isolated(limits: time_for_one_reading, () => attempts(events))
  expect judged.count(attempt => attempt.outcome == :pending) == 100 * 49
  expect judged.count(attempt => attempt.outcome == :failed) == 100
}

test "a unit's tests, faults and offers are found in time, whichever tests it has repeated" (
  lagging: Lagging,
  repeated: Repeated,
) {
  var model = Model(Settings { name: "Big", budget: 0, max_repairs: 100 })
  for test in all_tests() { model.put_test(test, Test { name: "A test", cost: 0 }) }
  model.put_symptom("recurs", catalog.Symptom { name: "A symptom", test: "t99" })
  for i in 0..=100 { model.put_remedy("r{i}", remedy(0, ["recurs"], [])) }

  events = long_history(lagging, repeated)
  offered = tasks.isolated(limits: time_for_one_reading, () => offers.for_unit(model, events))
  expect offered.map(offer => offer.remedy) == ["r100"]
}

// The search for each test's second run reads the whole history, and finds none.
test "repairs whose tests pass once, and are never run again, are judged in time" {
  events = long_history(lagging: 49, repeated: 50)
  repairs = events.filter(event => event.action is :repaired(_))
  runs = events.filter(event => event.action is :tested(_))
  passes = Results { passed: Set.of(all_tests()[..49]), faults: [] }
  clearing = Event { action: :tested(passes), stamp: stamp("tao") }
  reordered = runs[..1] + repairs[..99] + [clearing] + repairs[99..] + runs[1..]
  judged = tasks.isolated(limits: time_for_one_reading, () => attempts(reordered))
  expect judged.count(attempt => attempt.outcome == :fixed) == 99 * 49
}

// No later repair stands, so nothing but the end of the history says that these ones have worked.
test "repairs that are followed by the longest run of withdrawn work are judged in time" {
  events = long_history(lagging: 1, repeated: 98)
  repairs = events.filter(event => event.action is :repaired(_))
  passes = Results { passed: Set.of(all_tests()), faults: [] }
  clearing = Event { action: :tested(passes), stamp: stamp("tao") }
  standing = events[..1] + repairs[..99] + [clearing]
  struck = events[1..].map(event => event.struck_out())
  withdrawals = List.filled_by(struck.size, i => {
    entry = standing.size + struck.size - i
    Event { action: :withdrawn(Withdrawal { entry }), stamp: stamp("en") }
  })

  all = standing + struck + withdrawals
  judged = tasks.isolated(limits: time_for_one_reading, () => attempts(all))
  expect judged.count(attempt => attempt.outcome == :fixed) == 99 * 50
}
