// What has been done to a unit, and what that says about each of its tests. A unit's progress is
// always worked out from its history and the current catalog, so it can't go stale.
import json { Json }
import ./catalog { Budget, Code, Model, Remedy, RepairLimit, SymptomCodes, TestCodes, Yuan }
import ./guarantees

pub type Note = Text where it.size <= 2_000

// Who did something and when, and what they had to say about it.
pub data Stamp { by: Text, at: Moment, note: Note = "" }

// A symptom, with the test that shows it.
pub data Fault is Json { test: Code, symptom: Code }

// What a tester found. A test has failed if one of `faults` names it.
pub data Results is Json { passed: Set<Code>, faults: List<Fault> }

// `faults` are those that it was used on. `invalidated` is what the catalog said at the time, along
// with the tests of those faults.
pub data Repair is Json { remedy: Code, faults: List<Fault>, invalidated: Set<Code> }

// How much rework a unit may have.
pub data Limits is Json { budget: Budget, max_repairs: RepairLimit }

// A unit's new limits. `answers_referral` is none only in an approval that an older build stored,
// which ended any referral without saying so.
pub data Approval is Json { budget: Budget, max_repairs: RepairLimit, answers_referral: Bool? }

// `entry` is the number of the event that was withdrawn, counting from 1.
pub data Withdrawal is Json { entry: Int }

// `referred` is a worker's request for an engineer's decision. Results or a repair that have been
// withdrawn stay where they were, as a `struck` case, so that nothing can take them for real work.
pub type Action =
  | tested(Results)
  | repaired(Repair)
  | referred
  | approved(Approval)
  | shipped
  | scrapped
  | withdrawn(Withdrawal)
  | struck_results(Results)
  | struck_repair(Repair)

pub Action is Json { tag = :member("type") }

// `overturned` lists the tests that failed here while their last pass still counted. That goes by
// the catalog at the time, so it's stored, and no later edit can change a remedy's verdict. It's
// always empty in results that an older build stored.
pub data Event { action: Action, cost: Yuan = 0, overturned: List<Code> = [], stamp: Stamp }
  where cost >= 0 or action is :withdrawn(_)

pub fn Results.has_failed(self, test: Str) -> Bool { @faults.any(fault => fault.test == test) }

pub fn Results.covers(self, test: Str) -> Bool { @passed.has(test) or @has_failed(test) }

// ## Referrals

// Returns who made the referral that no engineer has answered yet, and why, if there is one.
pub fn unanswered_referral(history: [Event]) -> Stamp? {
  claim (result is not none) == guarantees.awaits_answer(history)
  claim if result is some(stamp) {
    any i in 0..history.size {
      guarantees.is_unanswered(history, i) and history[i].stamp == stamp
    }
  }

  for event in reverse history {
    if event.action is :referred { return event.stamp }
    if event.action is :approved(approval) and approval.answers_referral != false { return none }
  }

  none
}

// Returns the action at this position as it was entered, even if it has been withdrawn. If it's an
// approval that doesn't say whether it answered a referral, that's filled in: any approval that
// came straight after one used to end it.
pub fn action_at(history: [Event], at: Size) -> Action {
  if history[at].action is :struck_results(results) { return :tested(results) }
  if history[at].action is :struck_repair(repair) { return :repaired(repair) }
  :approved(approval) = history[at].action else return history[at].action
  follows_referral = history.get(at - 1)?.action is some(:referred)
  :approved(Approval {
    ..approval,
    answers_referral: approval.answers_referral else follows_referral,
  })
}

// ## Withdrawals

// Returns whether this is results or a repair that hasn't been withdrawn.
pub fn Event.is_standing_work(self) -> Bool { @action is :tested(_) | :repaired(_) }

pub fn Event.is_withdrawn(self) -> Bool { @action is :struck_results(_) | :struck_repair(_) }

pub fn Event.struck_out(self) -> Event {
  require @is_standing_work()

  action: Action = match @action {
    :tested(results) => :struck_results(results)
    :repaired(repair) => :struck_repair(repair)
    else => panic("only results and repairs are withdrawn")
  }

  Event { ..self, action }
}
