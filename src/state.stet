// The stored data, and the rules that every change to it has to follow.
import error
import server/saved_state { Tx }
import server/store
import ./catalog { Code, Model }
import ./guarantees
import ./unit { Serial, Unit }

pub type Role = tester | repairer | engineer

// Someone who works on the floor. The admin, who only manages accounts, isn't one. `role` is none
// once they've been dismissed.
pub data Person { name: Text, role: Role? }

// The server library's role for the admin's account.
pub const admin_role = 1

pub type State {
  pub people: store.Table<Text, Person> = store.Table(),  // by account id
  pub models: store.Table<Code, Frozen<Model>> = store.Table(),
  pub units: store.Table<Serial, Unit> = store.Table(),
}

pub State is store.Tables

pub const database = saved_state.Database<State>.new()

pub State is saved_state.Stored {
  keeps_members = true

  // This runs after every change, whichever route made it. If a rule is broken, nothing is saved.
  fn rules(before: State, after: State, edit tx: Tx) {
    // A new table won't compile until it's listed here.
    State { people, models, units } = after
    role = before.people.get(tx.user_id)?.role

    only_admin = people.all_changes(before.people, (_, _, _) => tx.role >= admin_role)
    tx.guard_rule("only the admin changes who works here", only_admin)

    only_engineers = models.all_changes(before.models, (_, _, _) => role == :engineer)
    tx.guard_rule("only an engineer changes a model's catalog", only_engineers)

    history_is_kept = units.all_changes(before.units, (_, was, now) => {
      was is none
        or (was is some(old_unit)
          and now is some(new_unit)
          and guarantees.keeps_history(old_unit, new_unit))
    })

    tx.guard_rule("a unit's history is never lost or rewritten", history_is_kept)
  }
}

pub fn State.set_role(edit self, id: Str, role: Role?) -> Person {
  person = Person { ..error.found(@people.get(id)), role }
  @people.put(id, person)
  person
}

pub fn State.role_of(self, id: Str) -> Role? { @people.get(id)?.role }

pub fn State.name_of(self, id: Str) -> Text {
  @people.get(id)?.name else panic("people are never removed")
}

pub fn State.model_of(self, unit: Unit) -> Frozen<Model> {
  @models.get(unit.model) else panic("models are never removed")
}
