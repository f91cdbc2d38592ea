import server/scenarios { day, wait }
import ./scenes { admin, hire, sign_up, with_server }

with scenarios

test "only an admin gives out roles" {
  with_server(() => {
    (ann, mia) = (sign_up("ann"), hire("mia", "maintainer"))
    for client in [ann, mia] {
      expect client.put("/members/ann/role", `{"role":"engineer"}`).status() == 403
    }

    expect admin().put("/members/nobody/role", `{"role":"engineer"}`).status() == 404
    expect admin().put("/members/ann/role", `{"role":"king"}`).status() == 400
  })
}

test "an admin can take away another admin's role, but can't change their own" {
  with_server(() => {
    _ = hire("bob", "admin")
    bob = scenes.log_in("bob")
    expect bob.get("/drafts").status() == 200
    expect admin().put("/members/bob/role", `{"role":"partner"}`).status() == 204
    expect bob.get("/drafts").status() == 403
    expect admin().put("/members/root/role", `{"role":"partner"}`).status() == 403
  })
}

test "an old session needs the password to delete the account" {
  with_server(() => {
    ann = sign_up("ann")
    wait(day)
    expect ann.delete("/me").status() == 403
    expect ann.call("DELETE", "/me", `{"password":"ann's password"}`).status() == 204
  })
}
