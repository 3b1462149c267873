// Who the admin is, and their routes for who works here and in which role.
import error
import json { Json }
import server/http { Created, Reply, Request, Response, Staff }
import server/members
import server/verbs { Verbs }
import ./paging { Page }
import ./state { admin_role, database, Person }
import ./unit { Role }

pub fn add_routes(edit router: http.Router<Text>) {
  router.read("GET /people", list)
  router.write("PUT /people/:id/role", set_role)
  router.write("DELETE /people/:id", dismiss)
  router.with(members.slow, group => {
    group.write("POST /people", hire)
    group.write("PUT /people/:id/password", reset_password)
  })
}

// Adds the admin that the settings name, unless that name has been used. The same change shuts out
// every earlier admin, so a crash can't leave both or neither. They aren't among `State.people`, so
// no route can let them back in.
pub fn appoint_admin() {
  members.add_admin_from_env_with(
    "ADMIN_NAME",
    "ADMIN_PASSWORD",
    database,
    admin_role,
    (draft, admin) => {
      for member in draft.tx.members.list().items {
        if member.role >= admin_role and member.id != admin.id {
          // Staff can't disable their equals, but whoever starts the server outranks any admin.
          members.disable(edit draft.tx, member.id, members.allowed_by_app(), database)
        }
      }
    },
  )
}

data PersonView { id: Text, name: Text, role: Role? }
PersonView is Json { writes_null = true }

fn view(id: Str, person: Person) -> PersonView {
  PersonView { id, name: person.name, role: person.role }
}

fn list(_: Staff<Text>, request: Request, wanted: paging.Wanted) -> Page<PersonView> {
  database.read(request, state => {
    paging.reply(state.people.all().page(wanted.from, wanted.limit, (id, row) => view(id, row)))
  })
}

data NewPerson is Json { name: Text, password: Text, role: Role }

fn hire(admin: Staff<Text>, request: Request, new: NewPerson) -> Response {
  password = members.hash_password(new.password, database)
  database.write(request, admin, (state, tx) => {
    member = members.add_account(edit tx, new.name, password, database)
    person = Person { name: member.name, role: new.role }
    state.people.insert(member.id, person)
    Created(view(member.id, person)).respond()
  })
}

data NewRole is Json { role: Role }

// This also brings back someone who was dismissed.
fn set_role(admin: Staff<Text>, request: Request, id: Str, new: NewRole) -> Response {
  database.write(request, admin, (state, tx) => {
    person = state.set_role(id, new.role)
    members.enable(edit tx, id, members.as_staff(admin), database)
    http.json_of(200, view(id, person))
  })
}

// Their row stays, so that the units' histories can still name them.
fn dismiss(admin: Staff<Text>, request: Request, id: Str) -> Response {
  database.write(request, admin, (state, tx) => {
    _ = state.set_role(id, none)
    members.disable(edit tx, id, members.as_staff(admin), database)
    http.empty(204)
  })
}

data NewPassword is Json { password: Text }

fn reset_password(admin: Staff<Text>, request: Request, id: Str, new: NewPassword) -> Response {
  password = members.hash_password(new.password, database)
  database.write(request, admin, (state, tx) => {
    if not state.people.has(id) { fail error.not_found() }
    members.set_password(edit tx, id, password, members.as_staff(admin), database)
    http.empty(204)
  })
}
