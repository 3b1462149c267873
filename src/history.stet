// What's stored of the work on a unit. What that means for its tests, repairs and referrals is
// worked out in test_status.stet, verdicts.stet and referrals.stet.
import json { Json }
import ./catalog { Budget, Code, RepairLimit, Yuan }

pub type Note = Text where it.size <= 2_000

// Who did something and when, and what they had to say about it.
pub data Stamp { by: Text, at: Moment, note: Note = "" }

// A symptom, with the test that shows it.
pub data Fault is Json { test: Code, symptom: Code }

// What a tester found. A test has failed if one of `faults` names it.
pub data Results is Json { passed: Set<Code>, faults: List<Fault> }

pub fn Results.has_failed(self, test: Str) -> Bool { @faults.any(fault => fault.test == test) }

pub fn Results.covers(self, test: Str) -> Bool { @passed.has(test) or @has_failed(test) }

// `faults` are those that it was used on. `invalidated` is what the catalog said at the time, along
// with the tests of those faults.
pub data Repair is Json { remedy: Code, faults: List<Fault>, invalidated: Set<Code> }

// How much rework a unit may have.
pub data Limits is Json { budget: Budget, max_repairs: RepairLimit }

// A unit's new limits. `answers_referral` is none only in an approval that an older build stored,
// which ended any referral without saying so.
pub data Approval is Json { budget: Budget, max_repairs: RepairLimit, answers_referral: Bool? }

// `entry` is the number of the event that was withdrawn, counting from 1.
pub data Withdrawal is Json { entry: Int }

// `referred` is a worker's request for an engineer's decision. Results or a repair that have been
// withdrawn stay where they were, as a `struck` case, so that nothing can take them for real work.
pub type Action =
  | tested(Results)
  | repaired(Repair)
  | referred
  | approved(Approval)
  | shipped
  | scrapped
  | withdrawn(Withdrawal)
  | struck_results(Results)
  | struck_repair(Repair)

pub Action is Json { tag = :member("type") }

// `overturned` lists the tests that failed here while their last pass still counted. That goes by
// the catalog at the time, so it's stored, and no later edit can change a remedy's verdict. It's
// always empty in results that an older build stored.
pub data Event { action: Action, cost: Yuan = 0, overturned: List<Code> = [], stamp: Stamp }
  where cost >= 0 or action is :withdrawn(_)

// ## Standing and struck entries

// Returns whether this is results or a repair that hasn't been withdrawn.
pub fn Event.is_standing_work(self) -> Bool { @action is :tested(_) | :repaired(_) }

pub fn Event.is_withdrawn(self) -> Bool { @action is :struck_results(_) | :struck_repair(_) }

pub fn Event.struck_out(self) -> Event {
  require @is_standing_work()

  action: Action = match @action {
    :tested(results) => :struck_results(results)
    :repaired(repair) => :struck_repair(repair)
    else => panic("only results and repairs are withdrawn")
  }

  Event { ..self, action }
}

// Returns the action as it was entered, even if it has been withdrawn. This is only for showing it.
pub fn Event.action_as_entered(self) -> Action {
  match @action {
    :struck_results(results) => :tested(results)
    :struck_repair(repair) => :repaired(repair)
    else => @action
  }
}
