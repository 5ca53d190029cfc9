import server/scenarios { day, wait }
import ./scenes { admin, member_id, sign_up, with_server }

with scenarios

const coordinator = `{"role":"coordinator"}`

test "a member is a coordinator from being appointed until the admin ends that" {
  with_server(() => {
    (root, cy) = (admin(), sign_up("cy"))
    path: Text = "/members/{member_id("cy")}/role"
    expect cy.put(path, coordinator).status() == 403
    expect root.put(path, coordinator).text_at("role") == "coordinator"
    expect cy.get("/members").int_at("items.size") == 2
    expect root.put(path, `{"role":"fosterer"}`).status() == 200
    expect cy.get("/members").status() == 403
  })
}

test "a coordinator manages fosterers, but not other coordinators or the admin" {
  with_server(() => {
    (cy, _, ann) = (sign_up("cy"), sign_up("di"), sign_up("ann"))
    _ = admin().put("/members/{member_id("cy")}/role", coordinator)
    expect cy.put("/members/{member_id("di")}/role", `{"role":"admin"}`).status() == 403
    expect cy.put("/members/{member_id("di")}/role", coordinator).status() == 200
    for name in ["di", "root"] {
      expect cy.delete("/members/{member_id(name)}").status() == 403
    }

    expect cy.delete("/members/{member_id("ann")}").status() == 204
    expect ann.get("/fields").status() == 401
    expect cy.put("/members/nobody/role", coordinator).status() == 404
  })
}

test "an old session needs the password to delete the account" {
  with_server(() => {
    ann = sign_up("ann")
    wait(day)
    expect ann.delete("/me").status() == 403
    expect ann.call("DELETE", "/me", `{"password":"ann password"}`).status() == 204
  })
}

const admin_role = `{"role":"admin"}`

test "the only admin can't leave until there's another" {
  with_server(() => {
    (root, ann) = (admin(), sign_up("ann"))
    expect root.delete("/me").status() == 409
    expect root.put("/members/{member_id("ann")}/role", admin_role).status() == 200
    expect root.delete("/me").status() == 204
    expect ann.delete("/me").status() == 409
    expect ann.get("/members").text_at("items.0.role") == "admin"
  })
}
