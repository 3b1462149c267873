// The stored data, and the rules that every change to it has to follow.
import error
import server/saved_state { Tx }
import server/store
import ./catalog { Code, Model, Yuan }
import ./guarantees
import ./routing
import ./tally { Tally }
import ./unit { Role, Serial, Unit }
import ./verdicts { Attempt, Outcome }

// Someone who works on the floor. The admin, who only manages accounts, isn't one. `role` is none
// once they've been dismissed. Each change of role starts a new `term`, and a claim lasts only for
// the term in which it was made.
pub data Person { name: Text, role: Role?, term: Int = 0 }
pub type People = store.Table<Text, Person>  // by account id

// The server library's role for the admin's account.
pub const admin_role = 1

// The remedies' records are indexes over the units' histories, so the two can't disagree.
pub data UnitIndexes {
  in_rework_since: store.Index<Moment>,
  outcomes: store.Index<(Text, Text, Text, Text)>,    // by model, remedy, symptom and outcome
  overall_outcomes: store.Index<(Text, Text, Text)>,  // by model, remedy and outcome
  fen_spent: store.Index<(Text, Text)>,               // by model and remedy
}

pub UnitIndexes is store.Indexes<Serial, Unit> {
  fn add_keys(edit self, _serial: Serial, unit: Unit) {
    if unit.is_in_rework() { @in_rework_since.add(unit.received_at) }
    for Attempt { remedy, symptom, outcome } in verdicts.attempts(unit.history) {
      @outcomes.add_amount((unit.model, remedy, symptom, outcome.name), 1)
      @overall_outcomes.add_amount((unit.model, remedy, outcome.name), 1)
    }

    for event in unit.history {
      if event.action is :repaired(repair) {
        @fen_spent.add_amount((unit.model, repair.remedy), event.cost.units)
      }
    }
  }
}

pub type Models = store.Table<Code, Frozen<Model>>
pub type Units = store.Table<Serial, Unit, store.InMemory, UnitIndexes>

pub type State {
  pub people: People = store.Table(),
  pub models: Models = store.Table(),
  pub units: Units = store.Table(),
}

pub State is store.Tables

pub const database = saved_state.Database<State>.new()

pub State is saved_state.Stored {
  keeps_members = true

  // This runs after every change, whichever route made it. If a rule is broken, nothing is saved.
  // The headings are the names of the rules in NOTES.md. What's given to `enforce` is both run and
  // proved. A `proved require` is only proved, since most of those would be too slow to run.
  fn rules(before: State, after: State, edit tx: Tx) {
    // A new table won't compile until it's listed here.
    State { people, models, units } = after
    role = before.people.get(tx.user_id)?.role

    // ## Shipping, and Retests
    ships_tested =
      units.all_changes(before.units, (_, was, now) => guarantees.ships_tested(models, was, now))
    enforce(edit tx, "a unit ships only when its tests have passed", ships_tested)

    repeats =
      units.all_changes(before.units, (_, was, now) => guarantees.repeats_tests(models, was, now))
    enforce(edit tx, "a repair invalidates just the tests that it disturbs", repeats)

    // ## Failed remedies
    proved require each_edit(before, after, tx, (was, now) => {
      guarantees.respects_failures(was, now)
        and guarantees.gives_right_verdicts(models.row(now.model), was, now)
    })

    // ## Limits, which `Unit` itself claims never to exceed
    is_priced =
      units.all_changes(before.units, (_, was, now) => guarantees.is_priced(models, was, now))
    enforce(edit tx, "work is charged at the catalog's price", is_priced)

    limits_hold =
      units.all_changes(before.units, (_, was, now) => guarantees.keeps_limits(models, was, now))
    enforce(edit tx, "only an engineer sets a unit's limits", limits_hold)

    proved require each_edit(before, after, tx, (was, now) => {
      routing.leaves_money_for_tests(models.row(now.model), was, now)
    })

    // ## One bench
    terms_hold =
      people.all_changes(before.people, (_, was, now) => guarantees.keeps_terms(was, now))
    enforce(edit tx, "a change of role, and nothing else, starts a new term", terms_hold)

    claims_hold = units.all_changes(before.units, (_, was, now) => {
      guarantees.respects_claim(before.people, was, now, tx.user_id, role)
    })

    enforce(edit tx, "nobody takes a unit that someone else has claimed", claims_hold)

    // This is also what leaves approvals, scrapping and withdrawals to the engineers.
    is_authorized = units.all_changes(before.units, (_, was, now) => {
      guarantees.is_authorized(before.people, was, now, tx.user_id, role)
    })

    enforce(edit tx, "work is recorded by the right person, in their own name", is_authorized)

    proved require each_edit(before, after, tx, (was, now) => {
      routing.allows_change(before.people, models.row(was.model), was, now, role)
    })

    // ## History
    is_kept = units.all_changes(before.units, (_, was, now) => guarantees.keeps_history(was, now))
    enforce(edit tx, "a unit's history is never rewritten, or added to once it's closed", is_kept)

    // ## Referrals
    proved require each_edit(before, after, tx, (was, now) => {
      guarantees.respects_referral(was, now) and guarantees.keeps_referral(was, now)
    })

    // ## Withdrawals
    proved require each_edit(before, after, tx, (was, now) => guarantees.withdraws_fully(was, now))

    // ## Catalogs
    only_engineers = models.all_changes(before.models, (_, _, _) => role == :engineer)
    enforce(edit tx, "only an engineer changes a model's catalog", only_engineers)

    loses_nothing =
      models.all_changes(before.models, (_, was, now) => guarantees.keeps_catalog(was, now))
    enforce(edit tx, "a catalog loses nothing, and a symptom stays with its test", loses_nothing)

    // ## The admin
    only_admin = people.all_changes(before.people, (_, _, _) => tx.role >= admin_role)
    enforce(edit tx, "only the admin changes who works here", only_admin)

    proved require tx.skips_proof or writes_one_unit_at_most(before, after)
  }
}

// Checks a rule on every change, and has it proved that no route can break it. A proof can't
// require `holds` itself, since the tests break each rule on purpose, and `is_kept` lets them off.
inline fn enforce(edit tx: Tx, name: Literal, holds: Bool) {
  is_kept = tx.keeps_rule(name, holds)
  proved require is_kept
}

// A rule that's only proved holds of each unit that's there both before and after the change.
spec fn each_edit(before: State, after: State, tx: Tx, holds: fn(Unit, Unit) -> Bool) -> Bool {
  tx.skips_proof or every serial: Serial {
    if before.units.row(serial) is some(was) and after.units.row(serial) is some(now) {
      holds(was, now)
    }
  }
}

// The store refuses a large change, so a dismissal that wrote many units could be made to fail.
spec fn writes_one_unit_at_most(before: State, after: State) -> Bool {
  every a: Serial, b: Serial {
    a == b
      or identical(after.units.row(a), before.units.row(a))
      or identical(after.units.row(b), before.units.row(b))
  }
}

// Someone whose role changes can't finish the units that they've claimed. A new term ends all those
// claims at once, however many there are.
pub fn State.set_role(edit self, id: Str, role: Role?) -> Person {
  var person = error.found(@people.get(id))
  if person.role != role { person.term += 1 }

  person.role = role
  @people.put(id, person)
  person
}

// Returns who holds the unit. Its row may still name someone whose term has ended.
pub fn State.holder_of(self, unit: Unit) -> Text? {
  holder = try unit.holder
  if @term_of(holder) == unit.holder_term { holder } else { none }
}

// Returns a copy to work on, which is free if its claim has lapsed.
pub fn State.unit_to_change(self, serial: Serial) -> Unit {
  var unit = error.found(@units.get(serial))
  if @holder_of(unit) is none { unit.release() }
  unit
}

pub fn State.term_of(self, id: Str) -> Int {
  @people.get(id)?.term else panic("people are never removed")
}

pub fn State.role_of(self, id: Str) -> Role? { @people.get(id)?.role }

pub fn State.name_of(self, id: Str) -> Text {
  @people.get(id)?.name else panic("people are never removed")
}

pub fn State.model_of(self, unit: Unit) -> Frozen<Model> {
  @models.get(unit.model) else panic("models are never removed")
}

// ## The remedies' records

pub fn State.tally(self, model: Str, remedy: Str, symptom: Str) -> Tally {
  tally_of(outcome => @units.sum_by(it => it.outcomes, (model, remedy, symptom, outcome.name)))
}

pub fn State.overall_tally(self, model: Str, remedy: Str) -> Tally {
  tally_of(outcome => @units.sum_by(it => it.overall_outcomes, (model, remedy, outcome.name)))
}

fn tally_of(count: fn(Outcome) -> Size) -> Tally {
  Tally { fixed: count(:fixed), failed: count(:failed), pending: count(:pending) }
}

pub fn State.spent_on(self, model: Str, remedy: Str) -> Yuan {
  Yuan.units(@units.sum_by(it => it.fen_spent, (model, remedy)))
}
