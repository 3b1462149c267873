// The admin's routes, for who works here and in which role.
import json { Json }
import server/http { Created, Reply, Request, Response, Staff }
import server/members
import server/verbs { Verbs }
import ./state { database, Person, Role }

pub fn add_routes(edit router: http.Router<Text>) {
  router.with(members.slow, group => group.write("POST /people", hire))
}

data NewPerson is Json { name: Text, password: Text, role: Role }
data PersonView is Json { id: Text, name: Text, role: Role }

fn hire(admin: Staff<Text>, request: Request, new: NewPerson) -> Response {
  password = members.hash_password(new.password, database)
  database.write(request, admin, (state, tx) => {
    member = members.add_account(edit tx, new.name, password, database)
    state.people.insert(member.id, Person { name: member.name, role: new.role })
    Created(PersonView { id: member.id, name: member.name, role: new.role }).respond()
  })
}
