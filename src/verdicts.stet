// How each repair turned out. A verdict goes by a unit's history alone, so that no edit of the
// catalog can change it.
import ./catalog { Code }
import ./guarantees
import ./history { Event, Fault }

pub type Outcome = pending | fixed | failed

// One use of a remedy on one symptom.
pub data Attempt { remedy: Code, symptom: Code, outcome: Outcome }

pub fn attempts(events: [Event]) -> List<Attempt> {
  claim every i in 0..events.size {
    if events[i].action is :repaired(repair) {
      every fault in repair.faults {
        if guarantees.outlasts_repair(events, i, fault) {
          result.has(Attempt { remedy: repair.remedy, symptom: fault.symptom, outcome: :failed })
        }
      }
    }
  }

  claim every attempt in result {
    attempt.outcome != :failed or guarantees.has_failed_on(events, attempt.remedy, attempt.symptom)
  }

  // Many repairs can wait on one test, so they share one search for its next runs.
  var found = List<Attempt>(), searched = Map<Code, NextRuns>()
  for at, event in events {
    invariant every test, runs in searched {
      runs.first < at or are_next_runs(events, at, test, runs)
    }

    :repaired(repair) = event.action else continue
    for fault in repair.faults {
      is_known = searched.get(fault.test) is some(known) and known.first > at
      if not is_known { searched[fault.test] = next_runs(events, at + 1, fault.test) }

      runs = searched.get(fault.test) else panic("that test has been searched for")
      found.push(Attempt {
        remedy: repair.remedy,
        symptom: fault.symptom,
        outcome: outcome(events, at, runs, fault),
      })
    }
  }

  found
}

// Judges the repair at `repaired_at` by the next runs of the fault's test. It can fail in two ways,
// and neither covers the other.
fn outcome(events: [Event], repaired_at: Size, runs: NextRuns, fault: Fault) -> Outcome {
  require repaired_at < runs.first <= events.size
  proved require are_next_runs(events, repaired_at + 1, fault.test, runs)
  claim (result == :failed) == guarantees.outlasts_repair(events, repaired_at, fault)

  // The first run passed, and the symptom came back while that pass still counted. Any repairs in
  // between had left this test alone, so they can't be blamed.
  if events.get(runs.second) is some(rerun)
      and rerun.overturned.has(fault.test)
      and rerun.action is :tested(results)
      and results.faults.has(fault) {
    return :failed
  }

  // The symptom was still there at the first run. The later runs in this list are for results that
  // an older build stored, whose `overturned` is always empty. In those, a symptom that comes back
  // counts against the repair only if no other repair has followed the first run.
  for at in runs.before_repair {
    if events[at].action is :tested(results) and results.faults.has(fault) { return :failed }
  }

  if runs.first < events.size { :fixed } else { :pending }
}

// ## Failed remedies

// Each remedy that has failed on a unit, paired with the symptom that it failed on. Finding them
// takes a search of the whole history, so they're found once and passed along.
pub type Failures { pairs: Set<(Text, Text)> }

// This takes `Text`, since a `Str` would be copied for each lookup, and a large catalog makes many.
pub fn Failures.has_failed_on(self, remedy: Text, symptom: Text) -> Bool {
  @pairs.has((remedy, symptom))
}

pub spec fn Failures.are_those_of(self, events: [Event]) -> Bool {
  opaque

  every remedy: Text, symptom: Text {
    @has_failed_on(remedy, symptom) == guarantees.has_failed_on(events, remedy, symptom)
  }
}

pub fn failed_remedies(events: [Event]) -> Failures {
  claim result.are_those_of(events)

  all = attempts(events)
  var pairs = Set<(Text, Text)>()
  for at, attempt in all {
    invariant every done in all[..at] {
      done.outcome != :failed or pairs.has((done.remedy, done.symptom))
    }

    if attempt.outcome == :failed { pairs.add((attempt.remedy, attempt.symptom)) }
  }

  Failures { pairs }
}

// ## Finding a test's next runs

// Where a test is next run, and where it's run after that. Each is the history's size if it isn't.
// `before_repair` is everywhere that it's run, from the first of those until the next repair.
data NextRuns { first: Size, second: Size, before_repair: List<Size> }

spec fn are_next_runs(events: [Event], from: Int, test: Str, runs: NextRuns) -> Bool {
  is_next_run(events, from, test, runs.first)
    and is_next_run(events, min(runs.first + 1, events.size), test, runs.second)
    and every at: Size {
      runs.before_repair.has(at) == is_run_before_repair(events, runs.first, test, at)
    }
}

spec fn is_run_before_repair(events: [Event], from: Int, test: Str, at: Int) -> Bool {
  from <= at < events.size
    and guarantees.is_run(events, at, at + 1, test)
    and every k in from..at { events.get(k)?.action is not some(:repaired(_)) }
}

spec fn is_next_run(events: [Event], from: Int, test: Str, at: Int) -> Bool {
  from <= at <= events.size
    and not guarantees.is_run(events, from, at, test)
    and (at == events.size or guarantees.is_run(events, at, at + 1, test))
}

fn next_runs(events: [Event], from: Size, test: Str) -> NextRuns {
  require from <= events.size
  claim are_next_runs(events, from, test, result)

  first = next_run(events, from, test)
  second = next_run(events, min(first + 1, events.size), test)
  NextRuns { first, second, before_repair: runs_before_repair(events, first, test) }
}

fn runs_before_repair(events: [Event], from: Size, test: Str) -> List<Size> {
  claim every at: Size {
    result.has(at) == is_run_before_repair(events, from, test, at)
  }

  var found = List<Size>()
  for at in from..events.size {
    invariant every k in from..at { events.get(k)?.action is not some(:repaired(_)) }

    if events[at].action is :repaired(_) { break }
    if events[at].action is :tested(results) and results.covers(test) { found.push(at) }
  }

  found
}

fn next_run(events: [Event], from: Size, test: Str) -> Size {
  require from <= events.size
  claim is_next_run(events, from, test, result)

  for at in from..events.size {
    if events[at].action is :tested(results) and results.covers(test) { return at }
  }

  events.size
}
