// Tests that find every route by themselves.
import server/access_test { Customer }
import server/request_search
import server/scenarios
import ./scenes { add_animal, admin, define_fields, log_in, sign_up, with_server }

with scenarios

// A customer is one fosterer, and coordinators are the staff.
fn set_up_customer(name: Str) -> Customer {
  (fosterer, spare, root) = (sign_up(name), log_in(name), admin())
  define_fields(root)
  _ = add_animal(root, "Rex", `{"species":"dog","jumper":true}`)
  Customer {
    people: [fosterer],
    staff: [root],
    staff_only: ["/fields/:side/:key", "/members/*", "/animals/*"],
    leavers: [(spare, spare.new_request("POST", "/logout", ""))],
  }
}

test "each route keeps fosterers apart, and out of the coordinators' work" {
  set_time_limit(5m)
  access_test.run(with_server, set_up_customer)
}

test "no sequence of requests breaks a rule" (seed: request_search.Seed) {
  request_search.run(with_server, seed, set_up_customer)
}
