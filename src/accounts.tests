import json
import tasks
import server/scenarios { anonymous, as_user, day, power_loss, Reply, start, TestClient, wait }
import ./scenes {
  accept, admin, Cast, decline, member_id, offer, place, save_home, sign_up, texts_at, verdict_of,
  with_cast, with_server,
}

with scenarios

fn give_role(by: TestClient, member_path: Str, role: Role) -> Reply {
  by.put("{member_path}/role", json.object().put("role", role.name).finish())
}

test "a member is a coordinator from being appointed until the admin ends that" {
  with_server(() => {
    (root, cy) = (admin(), sign_up("cy"))
    path: Text = "/members/{member_id("cy")}"
    expect give_role(cy, path, :coordinator).status() == 403
    expect give_role(root, path, :coordinator).text_at("role") == "coordinator"
    expect cy.get("/members").int_at("items.size") == 2
    expect give_role(root, path, :fosterer).status() == 200
    expect cy.get("/members").status() == 403
  })
}

test "a coordinator manages fosterers, but not other coordinators or the admin" {
  with_server(() => {
    (cy, _, ann) = (sign_up("cy"), sign_up("di"), sign_up("ann"))
    _ = give_role(admin(), "/members/{member_id("cy")}", :coordinator)
    expect give_role(cy, "/members/{member_id("di")}", :admin).status() == 403
    expect give_role(cy, "/members/{member_id("di")}", :coordinator).status() == 200
    for name in ["di", "root"] {
      expect cy.delete("/members/{member_id(name)}").status() == 403
    }

    expect cy.delete("/members/{member_id("ann")}").status() == 204
    expect ann.get("/fields").status() == 401
    expect give_role(cy, "/members/nobody", :coordinator).status() == 404
  })
}

test "an old session needs the password to delete the account" {
  with_server(() => {
    ann = sign_up("ann")
    wait(day)
    expect ann.delete("/me").status() == 403
    expect ann.call("DELETE", "/me", `{"password":"ann password"}`).status() == 204
  })
}

test "the only admin can't leave until there's another" {
  with_server(() => {
    (root, ann) = (admin(), sign_up("ann"))
    expect root.delete("/me").status() == 409
    expect give_role(root, "/members/{member_id("ann")}", :admin).status() == 200
    expect root.delete("/me").status() == 204
    expect ann.delete("/me").status() == 409
    expect ann.get("/members").text_at("items.0.role") == "admin"
  })
}

// Restarts the server with this `ADMIN_NAME`, and the password that `scenes.log_in` sends for it.
fn restart_for(name: Str) {
  start(["ADMIN_NAME={name}", "ADMIN_PASSWORD={name} password"])
}

type Person = root | ann | bo
type Act = leave | remove(Person) | give_role(Person, Role)
type Acts = List<(Person, Act)> where it.size <= 8

// The status that README.md and NOTES.md give an act, while `named` is the one in `ADMIN_NAME`.
fn status_for(roles: Map<Person, Role>, named: Person?, by: Person, act: Act) -> Int {
  own = roles.get(by) else return 401
  (whom, new_role): (Person, Role?) = match act {
    :leave => return if roles.any((other, role) => other != by and role == :admin) {
      204
    } else {
      409
    }
    :remove(whom) => (whom, none)
    :give_role(whom, role) => (whom, role)
  }

  if own == :fosterer { return 403 }
  theirs = roles.get(whom) else return 404
  is_allowed = if theirs == :admin {
    own == :admin and named == some(by) and whom != by and new_role != some(:admin)
  } else {
    theirs.rank < own.rank and (new_role?.rank else 0) <= own.rank
  }

  if not is_allowed { 403 } else if new_role is none { 204 } else { 200 }
}

// These are all the routes that end a membership or change a role. Root begins as an admin.
fn check_acts(anns: Role, bos: Role, named: Person?, acts: [(Person, Act)]) {
  with_server(() => {
    clients = [admin(), sign_up("ann"), sign_up("bo")]
    paths = Person.all.map(person => "/members/{member_id(person.name)}")
    var roles = Map<Person, Role>.of_pairs([(:root, :admin), (:ann, anns), (:bo, bos)])
    for person in [Person.ann, :bo] {
      expect give_role(clients[0], paths[Int(person)], roles[person]).status() == 200
    }

    restart_for(named?.name else "")
    for (by, act) in acts {
      (client, expected) = (clients[Int(by)], status_for(roles, named, by, act))
      match act {
        :leave => {
          expect client.delete("/me").status() == expected
          if expected == 204 { _ = roles.swap_remove(by) }
        }
        :remove(whom) => {
          expect client.delete(paths[Int(whom)]).status() == expected
          if expected == 204 { _ = roles.swap_remove(whom) }
        }
        :give_role(whom, role) => {
          expect give_role(client, paths[Int(whom)], role).status() == expected
          if expected == 200 { roles[whom] = role }
        }
      }

      an_admin =
        roles.keys().first_where(person => roles[person] == :admin) else panic("no admin remains")
      listed = clients[Int(an_admin)].get("/members")
      expect texts_at(listed, "items", "role")
        == Person.all.filter_map(person => roles.get(person)?.name).join(" ")
      for person in Person.all {
        expect clients[Int(person)].get("/fields").status()
          == if roles.has(person) { 200 } else { 401 }
      }
    }
  })
}

test "whatever members do to themselves and each other, an admin remains" (
  anns: Role,
  bos: Role,
  named: Person?,
  acts: Acts,
) {
  set_time_limit(120s)
  check_acts(anns, bos, named, acts)
}

test "just the right members can remove each other or change each other's roles" {
  set_time_limit(120s)
  (named, whom) = (each(some(Person.ann), some(Person.bo), none), each(Person.ann, :bo))
  act = each([Act.remove(whom)] + Role.all.map(role => Act.give_role(whom, role)))
  check_acts(each(Role.all), each(Role.all), named, [(:ann, act)])
}

test "an admin remains if the named one leaves as they remove or demote the only other" {
  is_removal = each(false, true)
  with_server(() => {
    (root, ann) = (admin(), sign_up("ann"))
    path: Text = "/members/{member_id("ann")}"
    expect give_role(root, path, :admin).status() == 200
    (left, dismissed) = simulate(
      only: [],
      () => tasks.all(
        () => root.delete("/me").status() == 204,
        () => if is_removal {
          root.delete(path).status() == 204
        } else {
          give_role(root, path, :fosterer).status() == 200
        },
      ),
    )

    expect left != dismissed
    expect texts_at((if left { ann } else { root }).get("/members"), "items", "role")
      .contains("admin")
  })
}

test "of two admins who leave at once, just one goes" {
  with_server(() => {
    admins = [admin(), sign_up("ann")]
    expect give_role(admins[0], "/members/{member_id("ann")}", :admin).status() == 200
    statuses = simulate(only: [], () => tasks.map_index(2, i => admins[i].delete("/me").status()))
    expect statuses.sorted() == [204, 409]
  })
}

test "someone who's made an admin while they're leaving doesn't go as the last one" {
  with_server(() => {
    (root, ann) = (admin(), sign_up("ann"))
    path: Text = "/members/{member_id("ann")}"
    statuses = simulate(only: [], () => tasks.map_index(2, i => {
      if i == 0 {
        return ann.call("DELETE", "/me", `{"password":"ann password"}`).status()
      }

      _ = give_role(root, path, :admin)
      root.delete("/me").status()
    }))

    expect statuses.sorted() == [204, 409]
  })
}

test "another admin is found however many members joined before them" {
  set_time_limit(120s)
  with_server(() => {
    for i in 0..200 { _ = sign_up("member{i}") }
    (root, _) = (admin(), sign_up("ann"))
    expect root.delete("/me").status() == 409

    next = root.get("/members?limit=200").text_at("next")
    last = root.get("/members?from={next}").text_at("items.1.id")
    expect give_role(root, "/members/{last}", :admin).status() == 200
    expect root.delete("/me").status() == 204
  })
}

fn change_password(member: TestClient, from: Str, to: Str) -> Reply {
  member.put("/me/password", json.object().put("password", from).put("new_password", to).finish())
}

fn try_login(name: Str, password: Str) -> Reply {
  anonymous().post("/login", json.object().put("name", name).put("password", password).finish())
}

test "a new password shuts out the old one and every earlier token, and changes nothing else" {
  with_cast(cast => {
    expect place(cast.root, cast.rex, cast.anns).status() == 201
    earlier = [cast.ann, scenes.log_in("ann")]
    (home, placements) = (cast.ann.get("/home").body, cast.root.get("/placements").body)

    expect change_password(cast.ann, "ben password", "a new password").status() == 403
    expect change_password(cast.ann, "ann password", "x").status() == 400
    expect cast.ann.put("/me/password", `{"new_password":"a new password"}`).status() == 400
    expect earlier.all(ann => ann.get("/home").status() == 200)

    reply = change_password(cast.ann, "ann password", "a new password")
    expect reply.status() == 200
    for _ in 0..2 {
      expect earlier.all(ann => ann.get("/home").status() == 401)
      expect try_login("ann", "ann password").status() == 401
      for entry in [reply, try_login("ann", "a new password")] {
        expect as_user("ann").with_login(entry).get("/home").body == home
      }

      expect cast.root.get("/placements").body == placements
      expect cast.ben.get("/home").status() == 200
      power_loss()
      start([])
    }
  })
}

test "a fosterer who has forgotten their password can move to a new account" {
  with_cast(cast => {
    Cast { root, ann, anns, rex, pip, .. } = cast
    expect place(root, rex, anns).status() == 201
    expect decline(ann, offer(root, pip, anns).text_at("id")).status() == 204

    ann2 = sign_up("ann2")
    new_home = save_home(ann2, 2, `{}`)
    move = offer(root, rex, new_home).text_at("id")
    refused = root.delete("/members/{anns}")
    expect refused.status() == 409 and refused.text_at("error") == "has_fosters"

    expect accept(ann2, move).status() == 204 and root.delete("/members/{anns}").status() == 204
    expect ann.get("/home").status() == 401
    expect root.get("/animals/{rex}").text_at("home") == new_home
    expect verdict_of(root, pip, new_home) == "suitable"
  })
}

test "a restart doesn't bring back the admin's first password" {
  with_server(() => {
    expect change_password(admin(), "root password", "a new password").status() == 200
    start([])
    expect try_login("root", "root password").status() == 401
    expect try_login("root", "a new password").status() == 200
  })
}

test "a new password is refused exactly if joining would refuse it" {
  password = each(
    Text(""),
    "seven c",
    "eight ch",
    "password",
    "12345678",
    "annabelle",
    "ANNABELLE",
    "        ",
    "qz".repeat(2_048),
    "qz".repeat(2_048) + "q",
  )
  with_server(() => {
    login = json.object().put("name", "annabelle").put("password", password).finish()
    joined = anonymous().post("/join", login)
    if joined.status() != 400 {
      expect as_user("annabelle").with_login(joined).delete("/me").status() == 204
    }

    expect change_password(sign_up("annabelle"), "annabelle password", password).status()
      == if joined.status() == 400 { 400 } else { 200 }
  })
}

// What someone who has Ann's password and one of her tokens can do to stay in.
type Theft = log_in_again | take_over

test "whatever a thief does as a password is changed, only the one who changed it stays in" {
  theft = each(Theft.all)
  with_server(() => {
    (ann, thief) = (sign_up("ann"), scenes.log_in("ann"))
    replies = simulate(only: [], () => tasks.map_index(2, i => match (i, theft) {
      (0, _) => change_password(ann, "ann password", "a new password")
      (_, :log_in_again) => try_login("ann", "ann password")
      (_, :take_over) => change_password(thief, "ann password", "the thief's own")
    }))

    is_hers = replies[0].status() == 200
    expect is_hers == (theft == :log_in_again or replies[1].status() != 200)
    for at, reply in replies {
      if reply.status() != 200 { continue }
      expect as_user("ann").with_login(reply).get("/fields").status()
        == if is_hers == (at == 0) { 200 } else { 401 }
    }

    expect [ann, thief].all(earlier => earlier.get("/fields").status() == 401)
    expect try_login("ann", "ann password").status() == 401
    expect (try_login("ann", "a new password").status() == 200) == is_hers
    expect (try_login("ann", "the thief's own").status() == 200) != is_hers
  })
}

// The library tells a caller whose sign-in is long out of date to try again.
test "an edit that was begun with an earlier token isn't saved after the change" {
  (delay, refusal) = each((1500ms, 401), (10s, 503))
  with_cast(cast => {
    thief = scenes.log_in("ann").with_slow_body(delay)
    replies = tasks.map_index(2, i => {
      if i == 0 { return thief.patch("/home", `{"name":"Taken"}`) }
      wait(1s)
      change_password(cast.ann, "ann password", "a new password")
    })

    expect replies.map(reply => reply.status()) == [refusal, 200]
    expect cast.root.get("/homes/{cast.anns}").text_at("name") == "ann"
  })
}

test "sending the same password as the new one still ends every earlier token" {
  with_server(() => {
    ann = sign_up("ann")
    expect change_password(ann, "ann password", "ann password").status() == 200
    expect ann.get("/fields").status() == 401 and try_login("ann", "ann password").status() == 200
  })
}

test "repeating an earlier request under its key gets a thief no token that works" {
  with_server(() => {
    ann = sign_up("ann").with_header("idempotency-key", "change")
    login = anonymous()
      .with_header("idempotency-key", "login")
      .new_request("POST", "/login", `{"name":"ann","password":"ann password"}`)
    expect login.send().status() == 200
    expect change_password(ann, "ann password", "a new password").status() == 200

    expect login.send().status() == 401
    expect change_password(ann, "ann password", "a new password").status() == 401
  })
}

test "whatever fails, the password and the tokens change together, or neither does" {
  with_server(() => {
    ann = sign_up("ann")
    reply = simulate(() => change_password(ann, "ann password", "a new password"))
    is_changed = try_login("ann", "a new password").status() == 200
    expect is_changed or reply.end is not :status(200)
    expect [ann.get("/fields"), try_login("ann", "ann password")].all(
      earlier => earlier.status() == if is_changed { 401 } else { 200 }
    )
  })
}

test "the admin who's named in `ADMIN_NAME` can shut out the others, and nobody else can" {
  with_server(() => {
    (root, ann) = (admin(), sign_up("ann"))
    (roots, anns) = ("/members/{member_id("root")}", "/members/{member_id("ann")}")
    expect give_role(root, anns, :admin).status() == 200
    restart_for("boss")
    (boss, bosses) = (scenes.log_in("boss"), "/members/{member_id("boss")}")

    expect ann.delete(roots).status() == 403 and root.delete(bosses).status() == 403
    expect give_role(root, bosses, :fosterer).status() == 403
    expect root.delete(anns).status() == 403
    expect boss.delete(roots).status() == 204 and root.get("/fields").status() == 401
    expect give_role(boss, anns, :fosterer).status() == 200 and ann.get("/animals").status() == 403
    expect give_role(boss, bosses, :coordinator).status() == 403
    expect boss.delete(bosses).status() == 403 and boss.delete("/me").status() == 409

    restart_for("ann")
    expect texts_at(boss.get("/members"), "items", "role") == "fosterer admin"
    expect ann.delete(bosses).status() == 403
  })
}

test "an admin who has a foster can be demoted, but not removed until it has left" {
  with_cast(cast => {
    (root, path) = (cast.root, "/members/{cast.anns}")
    placement = place(root, cast.rex, cast.anns).text_at("id")
    expect offer(root, cast.bo, cast.anns).status() == 201
    expect give_role(root, path, :admin).status() == 200
    expect root.delete(path).text_at("error") == "has_fosters"
    expect cast.ann.get("/members").status() == 200

    expect give_role(root, path, :fosterer).status() == 200
    expect give_role(root, path, :admin).status() == 200
    expect root.delete("/placements/{placement}").status() == 204
    expect root.delete(path).status() == 204
    expect root.get("/homes/{cast.anns}").status() == 404
    expect cast.whereabouts(cast.bo) == ("nowhere", "nowhere")
  })
}

test "`ADMIN_NAME` names whoever logs in by it, whatever its case, and even if it's an address" {
  (created, named) =
    each(("Boss", "Boss"), ("boss", "BOSS"), ("boss@example.org", "boss@example.org"))
  with_server(() => {
    path: Text = "/members/{member_id("root")}"
    restart_for(created)
    restart_for(named)
    expect scenes.log_in(created).delete(path).status() == 204
  })
}
