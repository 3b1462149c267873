// Accounts, passwords and roles, and who the admin is.
import random
import server/members
import server/saved_state
import server/scenarios { TestClient, anonymous, as_user, kill, start }
import ../main
import ../state { admin_role, database }
import ./floor {
  claim_unit, hire, log_in, new_person, receive, refusal, repair, try_login, with_blurry_unit,
  with_floor, with_server,
}

// ## Accounts

test "only the admin makes accounts, and they outlast a crash" with scenarios {
  with_server(() => {
    admin = log_in("admin")
    engineer = hire(admin, "en", "engineer")
    expect refusal(engineer.post("/people", new_person("tao", "tester"))) == "403 forbidden"
    expect refusal(anonymous().post("/people", new_person("tao", "tester"))) == "401 bad_key"
    expect refusal(admin.post("/people", new_person("tao", "manager"))) == "400 bad_request"
    expect refusal(admin.post("/people", new_person("EN", "tester"))) == "409 taken"

    kill()
    start([])
    expect try_login("en", "en password").status() == 200
    expect refusal(try_login("tao", "tao password")) == "401 bad_password"
  })
}

test "someone who is dismissed is shut out until they're given a role again" with scenarios {
  with_server(() => {
    admin = log_in("admin")
    tester = hire(admin, "tao", "tester")
    id = admin.get("/people").text_at("items.0.id")
    expect admin.delete("/people/{id}").status() == 204
    expect refusal(tester.post("/logout", "")) == "401 bad_key"
    expect refusal(try_login("tao", "tao password")) == "403 shut_out"
    expect admin.get("/people").json_at("items.0.role") == "null"

    expect admin.put("/people/{id}/role", `{"role":"repairer"}`).text_at("role") == "repairer"
    expect try_login("tao", "tao password").status() == 200
    expect refusal(admin.delete("/people/nobody")) == "404 not_found"
  })
}

test "people change their own passwords, and the admin resets a forgotten one" with scenarios {
  with_server(() => {
    admin = log_in("admin")
    tester = hire(admin, "tao", "tester")
    guess = `{"old_password":"a wrong guess","new_password":"only tao knows"}`
    expect refusal(tester.post("/password", guess)) == "403 bad_password"
    expect tester.post("/password", guess.replace("a wrong guess", "tao password")).status() == 200
    expect refusal(try_login("tao", "tao password")) == "401 bad_password"

    id = try_login("tao", "only tao knows").text_at("id")
    expect admin.put("/people/{id}/password", `{"password":"a fresh start"}`).status() == 204
    expect refusal(try_login("tao", "only tao knows")) == "401 bad_password"
    expect try_login("tao", "a fresh start").status() == 200
  })
}

test "a retried login makes a second session, and a retry that has ended its own gets 401"
    with scenarios {
  with_server(() => {
    credentials = `{"name":"admin","password":"admin password"}`
    caller = anonymous().with_header("idempotency-key", "login")
    (first, second) = (caller.post("/login", credentials), caller.post("/login", credentials))
    expect first.text_at("token") != second.text_at("token")
    for login in [first, second] {
      expect as_user("admin").with_login(login).get("/people").status() == 200
    }

    change = `{"old_password":"admin password","new_password":"only I know this"}`
    (path, body, status) = each(("/password", change, 200), ("/logout", "", 204))
    admin = as_user("admin").with_login(first).with_header("idempotency-key", "retried")
    expect admin.post(path, body).status() == status
    expect refusal(admin.post(path, body)) == "401 bad_key"
  })
}

// ## Replacing the admin

fn restart_with_admin(name: Str) {
  start(["ADMIN_NAME={name}", "ADMIN_PASSWORD={name} password"])
}

// Returns whether this admin is in office. If so they can do everything, and otherwise nothing.
fn is_in_office(name: Str, session: TestClient) -> Bool {
  statuses = [
    try_login(name, "{name} password").status(),
    session.get("/people").status(),
    session.get("/models").status(),
    session.delete("/people/nobody").status(),
  ]
  expect statuses is [200, 200, 200, 404] | [403, 401, 401, 401]
  statuses[0] == 200
}

test "a new admin shuts out the old one for good, and the workers carry on" with scenarios {
  with_blurry_unit(floor => {
    _ = claim_unit(floor.repairer, "A1")
    restart_with_admin("boss")
    expect refusal(floor.admin.get("/people")) == "401 bad_key"
    expect refusal(try_login("admin", "admin password")) == "403 shut_out"
    boss = log_in("boss")
    _ = hire(boss, "tian", "tester")
    expect repair(floor.repairer, "A1", "clean").status() == 200

    for name in ["admin", "ren"] {
      restart_with_admin(name)
      _ = hire(boss, "hired-after-{name}", "tester")
      expect refusal(try_login("admin", "admin password")) == "403 shut_out"
      expect refusal(floor.repairer.post("/people", new_person("rui", "engineer")))
        == "403 forbidden"
    }
  })
}

test "a new admin can't let the old one back in" with scenarios {
  with_server(() => {
    id = try_login("admin", "admin password").text_at("id")
    restart_with_admin("boss")
    boss = log_in("boss")
    expect refusal(boss.put("/people/{id}/role", `{"role":"engineer"}`)) == "404 not_found"
    expect refusal(boss.put("/people/{id}/password", `{"password":"admin password"}`))
      == "404 not_found"
    expect refusal(boss.post("/people", new_person("admin", "engineer"))) == "409 taken"
    expect refusal(try_login("admin", "admin password")) == "403 shut_out"
  })
}

test "whatever the starts, the only admin is the last that was added" (seed: u32) with scenarios {
  with_floor(floor => {
    var rng = random.new(seed), admins: List<(Text, TestClient)> = [("admin", floor.admin)]
    _ = receive(floor.tester, "A1", [], ["blurry"])
    (held, people) = (claim_unit(floor.repairer, "A1"), floor.admin.get("/people"))
    names: List<Text> = ["admin", "ADMIN", "ann", "bo", "cy", "ren", "EN", "", "x".repeat(65)]
    for _ in 0..8 {
      name = names[rng.below(names.size)]
      is_new = name is "ann" | "bo" | "cy" and not admins.any(admin => admin.0 == name)
      passwords: List<Text> = [
        "short",
        "",
        if is_new { "{name} password" } else { "another password" },
      ]
      password = passwords[min(rng.below(6), 2)]
      if rng.below(2) == 0 { kill() }
      start(["ADMIN_NAME={name}", "ADMIN_PASSWORD={password}"])
      if is_new and password.size >= 8 { admins.push((name, log_in(name))) }

      for at, (admin, session) in admins {
        expect is_in_office(admin, session) == (at == admins.size - 1)
      }

      expect admins[admins.size - 1].1.get("/people").body == people.body
      for worker in [floor.tester, floor.repairer, floor.engineer] {
        expect worker.get("/units/A1").body == held.body
        expect refusal(worker.get("/people")) == "403 forbidden"
      }
    }
  })
}

test "whatever fails as an admin is replaced, just one of the two is left" with scenarios {
  with_server(() => {
    admin = log_in("admin")
    simulate(() => restart_with_admin("boss"))
    is_added = try_login("boss", "boss password").status() == 200
    expect is_in_office("admin", admin) != is_added
  })
}

// Serves data in which an older build has left two admins.
fn main_with_two_admins() -> u8 {
  with saved_state.Store = database.open() {
    members.add_admin_from_env("FIRST_NAME", "FIRST_PASSWORD", database, admin_role)
    members.add_admin_from_env("SECOND_NAME", "SECOND_PASSWORD", database, admin_role)
    database.close()
  } catch _ {
    return 1
  }

  main.main()
}

test "two admins that an older build left both stay until a third is added" with scenarios {
  first = ["FIRST_NAME=ann", "FIRST_PASSWORD=ann password"]
  second = ["SECOND_NAME=bo", "SECOND_PASSWORD=bo password"]
  scenarios.run(main_with_two_admins, settings: first[..] + second, () => {
    (ann, bo) = (log_in("ann"), log_in("bo"))
    restart_with_admin("bo")
    expect is_in_office("ann", ann) and is_in_office("bo", bo)

    restart_with_admin("cy")
    expect not is_in_office("ann", ann) and not is_in_office("bo", bo)
    expect is_in_office("cy", log_in("cy"))
  })
}
