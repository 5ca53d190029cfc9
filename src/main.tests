// Tests that find every route by themselves.
import server/access_test { Customer }
import server/request_search
import server/scenarios { anonymous, as_user }
import server/two_worlds
import ./scenes {
  add_animal, admin, bond, decline, define_fields, define_requirements, log_in, member_id, offer,
  place, save_home, sign_up, with_server,
}

with scenarios

const easy_dog = `{"species":"dog","jumper":false,"cat_safe":true}`

// A customer is one fosterer, and coordinators are the staff.
fn set_up_customer(name: Str) -> Customer {
  (fosterer, spare, root) = (sign_up(name), log_in(name), admin())
  define_fields(root)
  define_requirements(root)
  _ = add_animal(root, "Sid", easy_dog)  // The tests try to place and offer the first animal.
  rex = add_animal(root, "Rex", `{"species":"dog","jumper":true}`)
  _ = bond(root, [rex, add_animal(root, "Max", `{}`)])
  kit = add_animal(root, "Kit", `{"species":"cat"}`)
  home = save_home(fosterer, 8, `{"fence_cm":180}`, `{"Tom":{"species":"cat"}}`)
  _ = place(root, kit, home)
  _ = offer(root, add_animal(root, "Pip", easy_dog), home, note: name)
  unwanted = offer(root, add_animal(root, "Dot", easy_dog), home).text_at("id")
  _ = decline(fosterer, unwanted, `{"reason":"` + name + `"}`)
  _ = fosterer.patch("/home", `{"answers":{"max_kg":30},"pets":{"` + name + `":{}}}`)
  _ = root.put("/members/{member_id(name)}/role", `{"role":"fosterer"}`)
  gone = sign_up("{name}-gone")
  changed =
    gone.put("/me/password", "password={name}-gone+password&new_password=a+new+password", :form)
  _ = as_user(gone.name).with_login(changed).delete("/me")
  Customer {
    people: [fosterer],
    staff: [root],
    staff_only: [
      "/fields/:side/:key", "/members/*", "/animals/*", "/homes/*", "/requirements/*",
      "/placements/*", "/offers/*", "/bonds", "/questions",
    ],
    leavers: [(spare, spare.new_request("POST", "/logout", ""))],
  }
}

test "each route keeps fosterers apart, and out of the coordinators' work" {
  set_time_limit(5m)
  access_test.run(with_server, set_up_customer)
}

test "no sequence of requests breaks a rule" (seed: request_search.Seed) {
  set_time_limit(5m)
  request_search.run(with_server, seed, set_up_customer)
}

// This runs in two worlds, and Ann edits her home in only one. Then Bo and a guest try every route,
// and the test fails if they're sent anything different.
test "no other fosterer can tell what Ann has answered" {
  set_time_limit(5m)
  two_worlds.run(with_server, worlds => {
    (ann, bo) = (set_up_customer("ann").people[0], set_up_customer("bo").people[0])
    _ = worlds.secretly(
      owner: ann,
      outsiders: [bo, anonymous()],
      () => ann.patch("/home", `{"answers":{"phone":"555 0100","fence_cm":null}}`),
    )
  })
}
