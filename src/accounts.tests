import tasks
import server/scenarios { day, wait }
import ./scenes { admin, member_id, sign_up, with_server }

with scenarios

const coordinator = `{"role":"coordinator"}`

test "a member is a coordinator from being appointed until the admin ends that" {
  with_server(() => {
    (root, cy) = (admin(), sign_up("cy"))
    path: Text = "/members/{member_id("cy")}/role"
    expect cy.put(path, coordinator).status() == 403
    expect root.put(path, coordinator).text_at("role") == "coordinator"
    expect cy.get("/members").int_at("items.size") == 2
    expect root.put(path, `{"role":"fosterer"}`).status() == 200
    expect cy.get("/members").status() == 403
  })
}

test "a coordinator manages fosterers, but not other coordinators or the admin" {
  with_server(() => {
    (cy, _, ann) = (sign_up("cy"), sign_up("di"), sign_up("ann"))
    _ = admin().put("/members/{member_id("cy")}/role", coordinator)
    expect cy.put("/members/{member_id("di")}/role", `{"role":"admin"}`).status() == 403
    expect cy.put("/members/{member_id("di")}/role", coordinator).status() == 200
    for name in ["di", "root"] {
      expect cy.delete("/members/{member_id(name)}").status() == 403
    }

    expect cy.delete("/members/{member_id("ann")}").status() == 204
    expect ann.get("/fields").status() == 401
    expect cy.put("/members/nobody/role", coordinator).status() == 404
  })
}

test "an old session needs the password to delete the account" {
  with_server(() => {
    ann = sign_up("ann")
    wait(day)
    expect ann.delete("/me").status() == 403
    expect ann.call("DELETE", "/me", `{"password":"ann password"}`).status() == 204
  })
}

const admin_role = `{"role":"admin"}`

test "the only admin can't leave until there's another" {
  with_server(() => {
    (root, ann) = (admin(), sign_up("ann"))
    expect root.delete("/me").status() == 409
    expect root.put("/members/{member_id("ann")}/role", admin_role).status() == 200
    expect root.delete("/me").status() == 204
    expect ann.delete("/me").status() == 409
    expect ann.get("/members").text_at("items.0.role") == "admin"
  })
}

type Person = root | ann | bo
type Act = leave | remove(Person) | give_role(Person, Role)
type Acts = List<(Person, Act)> where it.size <= 8

// These are all the routes that end a membership or change a role.
test "whatever members do to themselves and each other, an admin remains" (acts: Acts) {
  set_time_limit(120s)
  with_server(() => {
    clients = [admin(), sign_up("ann"), sign_up("bo")]
    ids = Person.all.map(person => member_id(person.name))
    var roles = Map.of(Person.all, person => {
      (person, if person == :root { Role.admin } else { Role.fosterer })
    })

    for (by, act) in acts {
      client = clients[Int(by)]
      match act {
        :leave => {
          is_needed = not roles.any((other, role) => other != by and role == :admin)
          expected = if not roles.has(by) { 401 } else if is_needed { 409 } else { 204 }
          expect client.delete("/me").status() == expected
          if expected == 204 { _ = roles.swap_remove(by) }
        }
        :remove(whom) => if client.delete("/members/{ids[Int(whom)]}").status() == 204 {
          _ = roles.swap_remove(whom)
        }
        :give_role(whom, role) => {
          reply = client.put("/members/{ids[Int(whom)]}/role", "\{\"role\":\"{role.name}\"}")
          if reply.status() == 200 { roles[whom] = role }
        }
      }

      expect roles.values().has(:admin)
      for person, _ in roles { expect clients[Int(person)].get("/fields").status() == 200 }
    }
  })
}

test "of two admins who leave at once, just one goes" {
  with_server(() => {
    admins = [admin(), sign_up("ann")]
    expect admins[0].put("/members/{member_id("ann")}/role", admin_role).status() == 200
    statuses = simulate(only: [], () => tasks.map_index(2, i => admins[i].delete("/me").status()))
    expect statuses.sorted() == [204, 409]
  })
}

test "someone who's made an admin while they're leaving doesn't go as the last one" {
  with_server(() => {
    (root, ann) = (admin(), sign_up("ann"))
    path: Text = "/members/{member_id("ann")}/role"
    statuses = simulate(only: [], () => tasks.map_index(2, i => {
      if i == 0 {
        return ann.call("DELETE", "/me", `{"password":"ann password"}`).status()
      }

      _ = root.put(path, admin_role)
      root.delete("/me").status()
    }))

    expect statuses.sorted() == [204, 409]
  })
}

test "another admin is found however many members joined before them" {
  set_time_limit(120s)
  with_server(() => {
    for i in 0..200 { _ = sign_up("member{i}") }
    (root, _) = (admin(), sign_up("ann"))
    expect root.delete("/me").status() == 409

    next = root.get("/members?limit=200").text_at("next")
    last = root.get("/members?from={next}").text_at("items.1.id")
    expect root.put("/members/{last}/role", admin_role).status() == 200
    expect root.delete("/me").status() == 204
  })
}
