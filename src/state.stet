// The stored data, and the rules that every change to it has to follow.
import error
import server/saved_state { Tx }
import server/store
import ./catalog { Code, Model, Yuan }
import ./guarantees
import ./routing
import ./tally { Tally }
import ./unit { Role, Serial, Unit }
import ./verdicts { Attempt, Outcome }

// Someone who works on the floor. The admin, who only manages accounts, isn't one. `role` is none
// once they've been dismissed. Each change of role starts a new `term`, and a claim lasts only for
// the term in which it was made.
pub data Person { name: Text, role: Role?, term: Int = 0 }
pub type People = store.Table<Text, Person>  // by account id

// The server library's role for the admin's account.
pub const admin_role = 1

// The remedies' records are indexes over the units' histories, so the two can't disagree.
pub data UnitIndexes {
  in_rework_since: store.Index<Moment>,
  outcomes: store.Index<(Text, Text, Text, Text)>,    // by model, remedy, symptom and outcome
  overall_outcomes: store.Index<(Text, Text, Text)>,  // by model, remedy and outcome
  fen_spent: store.Index<(Text, Text)>,               // by model and remedy
}

pub UnitIndexes is store.Indexes<Serial, Unit> {
  fn add_keys(edit self, _serial: Serial, unit: Unit) {
    if unit.is_in_rework() { @in_rework_since.add(unit.received_at) }
    for Attempt { remedy, symptom, outcome } in verdicts.attempts(unit.history) {
      @outcomes.add_amount((unit.model, remedy, symptom, outcome.name), 1)
      @overall_outcomes.add_amount((unit.model, remedy, outcome.name), 1)
    }

    for event in unit.history {
      if event.action is :repaired(repair) {
        @fen_spent.add_amount((unit.model, repair.remedy), event.cost.units)
      }
    }
  }
}

pub type Units = store.Table<Serial, Unit, store.InMemory, UnitIndexes>

pub type State {
  pub people: People = store.Table(),
  pub models: store.Table<Code, Frozen<Model>> = store.Table(),
  pub units: Units = store.Table(),
}

pub State is store.Tables

pub const database = saved_state.Database<State>.new()

pub State is saved_state.Stored {
  keeps_members = true

  // This runs after every change, whichever route made it. If a rule is broken, nothing is saved.
  fn rules(before: State, after: State, edit tx: Tx) {
    // A new table won't compile until it's listed here.
    State { people, models, units } = after
    role = before.people.get(tx.user_id)?.role

    only_admin = people.all_changes(before.people, (_, _, _) => tx.role >= admin_role)
    kept_only_admin = tx.keeps_rule("only the admin changes who works here", only_admin)
    proved require kept_only_admin

    terms_follow_roles =
      people.all_changes(before.people, (_, was, now) => guarantees.keeps_terms(was, now))
    kept_terms_follow_roles =
      tx.keeps_rule("a change of role, and nothing else, starts a new term", terms_follow_roles)
    proved require kept_terms_follow_roles

    only_engineers = models.all_changes(before.models, (_, _, _) => role == :engineer)
    kept_only_engineers =
      tx.keeps_rule("only an engineer changes a model's catalog", only_engineers)
    proved require kept_only_engineers

    catalog_is_kept = models.all_changes(before.models, (_, was, now) => {
      old_model = was else return true
      now is some(new_model) and guarantees.keeps_catalog(old_model, new_model)
    })

    kept_catalog_is_kept =
      tx.keeps_rule("a catalog loses nothing, and a symptom stays with its test", catalog_is_kept)
    proved require kept_catalog_is_kept

    history_is_kept =
      units.all_changes(before.units, (_, was, now) => guarantees.keeps_history(was, now))
    kept_history_is_kept = tx.keeps_rule(
      "a unit's history is never rewritten, or added to once it's closed",
      history_is_kept,
    )
    proved require kept_history_is_kept

    one_bench = units.all_changes(before.units, (_, was, now) => {
      guarantees.respects_claim(before.people, was, now, tx.user_id, role)
    })

    kept_one_bench = tx.keeps_rule("nobody takes a unit that someone else has claimed", one_bench)
    proved require kept_one_bench

    only_holder_works = units.all_changes(before.units, (_, was, now) => {
      guarantees.is_authorized(before.people, was, now, tx.user_id, role)
    })

    kept_only_holder_works =
      tx.keeps_rule("work is recorded by the right person, in their own name", only_holder_works)
    proved require kept_only_holder_works

    ships_tested = units.all_changes(before.units, (_, was, now) => {
      if not guarantees.has_shipped(now) or guarantees.has_shipped(was) { return true }
      now is some(unit)
        and models.get(unit.model) is some(model)
        and guarantees.is_fully_tested(model, unit.history)
    })

    kept_ships_tested = tx.keeps_rule("a unit ships only when its tests have passed", ships_tested)
    proved require kept_ships_tested

    is_priced = units.all_changes(before.units, (_, was, now) => {
      new_unit = now else return true
      old_unit = was else return guarantees.is_fresh(new_unit)
      event = new_unit.history.get(old_unit.history.size) else return true
      models.get(new_unit.model) is some(model)
        and guarantees.is_charged_right(model, old_unit.history, event)
    })

    kept_is_priced = tx.keeps_rule("work is charged at the catalog's price", is_priced)
    proved require kept_is_priced

    repeats_tests = units.all_changes(before.units, (_, was, now) => {
      (some(old_unit), some(new_unit)) = (was, now) else return true
      some(:repaired(repair)) = new_unit.history.get(old_unit.history.size)?.action else return true
      models.get(new_unit.model) is some(model) and guarantees.invalidates_right(model, repair)
    })

    kept_repeats_tests =
      tx.keeps_rule("a repair invalidates just the tests that it disturbs", repeats_tests)
    proved require kept_repeats_tests

    // Only an engineer can add an approval, by the rule on who records work.
    limits_hold = units.all_changes(before.units, (_, was, now) => {
      new_unit = now else return true
      if was is some(old_unit) and not guarantees.arrives_again(old_unit, new_unit) {
        return guarantees.has_approved_limits(old_unit, new_unit)
      }

      models.get(new_unit.model) is some(model) and guarantees.has_usual_limits(model, new_unit)
    })

    kept_limits_hold = tx.keeps_rule("only an engineer sets a unit's limits", limits_hold)
    proved require kept_limits_hold

    // These rules are only proved, since most of them would be too slow to run.
    if not tx.skips_proof {
      // The store refuses a large change, so one that wrote many units could be made to fail.
      proved require every a: Serial, b: Serial {
        a == b
          or identical(units.row(a), before.units.row(a))
          or identical(units.row(b), before.units.row(b))
      }

      proved require every serial: Serial {
        if before.units.row(serial) is some(was) and units.row(serial) is some(now) {
          routing.allows_change(before.people, models.row(was.model), was, now, role)
        }
      }

      proved require every serial: Serial {
        if before.units.row(serial) is some(was) and units.row(serial) is some(now) {
          guarantees.respects_referral(was, now) and guarantees.keeps_referral(was, now)
        }
      }

      proved require every serial: Serial {
        if before.units.row(serial) is some(was)
            and units.row(serial) is some(now)
            and now.history.get(was.history.size)?.action is some(:withdrawn(withdrawal)) {
          guarantees.undoes_entry(was.history, withdrawal.entry, now.history)
        }
      }

      proved require every serial: Serial {
        if before.units.row(serial) is some(was)
            and units.row(serial) is some(now)
            and now.history.get(was.history.size)?.action is some(:repaired(repair)) {
          guarantees.respects_failures(was.history, repair)
            and models.row(now.model) is some(model)
            and routing.spare_money(model, now.limits, now.history) >= 0
        }
      }

      proved require every serial: Serial {
        if before.units.row(serial) is some(was)
            and units.row(serial) is some(now)
            and now.history.get(was.history.size)?.action is some(:tested(results)) {
          models.row(now.model) is some(model)
            and guarantees.judges_right(model, was.history, results, now.history)
        }
      }
    }
  }
}

// Someone whose role changes can't finish the units that they've claimed. A new term ends all those
// claims at once, however many there are.
pub fn State.set_role(edit self, id: Str, role: Role?) -> Person {
  var person = error.found(@people.get(id))
  if person.role != role { person.term += 1 }

  person.role = role
  @people.put(id, person)
  person
}

// Returns who holds the unit. Its row may still name someone whose term has ended.
pub fn State.holder_of(self, unit: Unit) -> Text? {
  holder = try unit.holder
  if @term_of(holder) == unit.holder_term { holder } else { none }
}

// Returns a copy to work on, which is free if its claim has lapsed.
pub fn State.unit_to_change(self, serial: Serial) -> Unit {
  var unit = error.found(@units.get(serial))
  if @holder_of(unit) is none { unit.release() }
  unit
}

pub fn State.term_of(self, id: Str) -> Int {
  @people.get(id)?.term else panic("people are never removed")
}

pub fn State.role_of(self, id: Str) -> Role? { @people.get(id)?.role }

pub fn State.name_of(self, id: Str) -> Text {
  @people.get(id)?.name else panic("people are never removed")
}

pub fn State.model_of(self, unit: Unit) -> Frozen<Model> {
  @models.get(unit.model) else panic("models are never removed")
}

// ## The remedies' records

pub fn State.tally(self, model: Str, remedy: Str, symptom: Str) -> Tally {
  tally_of(outcome => @units.sum_by(it => it.outcomes, (model, remedy, symptom, outcome.name)))
}

pub fn State.overall_tally(self, model: Str, remedy: Str) -> Tally {
  tally_of(outcome => @units.sum_by(it => it.overall_outcomes, (model, remedy, outcome.name)))
}

fn tally_of(count: fn(Outcome) -> Size) -> Tally {
  Tally { fixed: count(:fixed), failed: count(:failed), pending: count(:pending) }
}

pub fn State.spent_on(self, model: Str, remedy: Str) -> Yuan {
  Yuan.units(@units.sum_by(it => it.fen_spent, (model, remedy)))
}
