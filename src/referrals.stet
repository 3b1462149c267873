// Which of a unit's referrals have been answered.
import ./guarantees
import ./history { Approval, Event, Stamp }

// Returns who made the referral that no engineer has answered yet, and why, if there is one.
pub fn unanswered(events: [Event]) -> Stamp? {
  claim (result is not none) == guarantees.awaits_answer(events)
  claim if result is some(stamp) {
    any i in 0..events.size {
      guarantees.is_unanswered(events, i) and events[i].stamp == stamp
    }
  }

  for event in reverse events {
    if event.action is :referred { return event.stamp }
    if event.action is :approved(approval) and approval.answers_referral != false { return none }
  }

  none
}

// An approval that an older build stored doesn't say whether it answered a referral, so this fills
// that in from the `earlier` events. Any approval that came straight after one used to end it.
pub fn with_answer(approval: Approval, earlier: [Event]) -> Approval {
  follows_referral = earlier.last()?.action is some(:referred)
  Approval { ..approval, answers_referral: approval.answers_referral else follows_referral }
}
