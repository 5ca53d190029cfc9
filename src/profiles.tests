import server/scenarios
import ./scenes { admin, define_field, save_home, sign_up, with_server }

with scenarios

test "a pet can be removed from a profile that's full" {
  set_time_limit(120s)
  with_server(() => {
    (root, ann) = (admin(), sign_up("ann"))
    _ = save_home(ann, 1, `{}`, `{"Tom":{}}`)
    for i in 0..33 {
      define_field(root, "home/n{i}", "text")
      note = "a".repeat(if i < 32 { 2_000 } else { 1_192 })
      expect ann.patch("/home", "\{\"answers\":\{\"n{i}\":\"{note}\"}}").status() == 200
    }

    expect ann.patch("/home", `{"name":"anne"}`).status() == 413
    expect ann.patch("/home", `{"pets":{"Tom":null}}`).status() == 200
  })
}
