part of views

proof fn shows_offer(model: Model, unit: Unit, ranked: Ranked, shown: Suggestion) {
  require offers.is_right(model, unit.history, ranked.offer) and not ranked.offer.faults.is_empty()
  require ranking.is_weighed_right(
    ranked.offer.cost, ranked.record, ranked.chance, ranked.expected_cost,
  )
  require shown == Suggestion(model, ranked, routing.spare_money(model, unit.limits, unit.history))
  claim is_right_suggestion(model, unit, shown)
}
