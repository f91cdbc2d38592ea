import server/scenarios { TestClient, anonymous, day, kill, start, wait }
import ./scenes { admin, at_once, hire, sign_up, with_server }

with scenarios

test "only an admin gives out roles" {
  with_server(() => {
    (ann, mia) = (sign_up("ann"), hire("mia", "maintainer"))
    for client in [ann, mia] {
      expect client.put("/members/ann/role", `{"role":"engineer"}`).status() == 403
    }

    expect admin().put("/members/nobody/role", `{"role":"engineer"}`).status() == 404
    expect admin().put("/members/ann/role", `{"role":"king"}`).status() == 400
  })
}

test "an admin can take away another admin's role, but can't change their own" {
  with_server(() => {
    _ = hire("bob", "admin")
    bob = scenes.log_in("bob")
    expect bob.get("/drafts").status() == 200
    expect admin().put("/members/bob/role", `{"role":"partner"}`).status() == 204
    expect bob.get("/drafts").status() == 403
    expect admin().put("/members/root/role", `{"role":"partner"}`).status() == 403
  })
}

// Tells a member's role by what their next requests may do.
fn role_of(client: TestClient) -> Role {
  if client.get("/drafts").status() == 403 { return :partner }
  if client.delete("/notices/none").status() == 403 { return :engineer }
  if set(client, "nobody", :partner) == 403 { :maintainer } else { :admin }
}

fn set(client: TestClient, name: Str, role: Role) -> Int {
  client.put("/members/{name.percent_encode()}/role", json.encode(Appointment { role })).status()
}

test "a role changes just when an admin sets it for someone else" {
  with_server(() => {
    (own, was) = (each(Role.all), each(Role.all))
    (ann, bob, root) = (hire("ann", own.name), sign_up("bob"), admin())
    for role in Role.all {
      expect set(root, "bob", was) == 204
      expect set(ann, "bob", role) == if own == :admin { 204 } else { 403 }
      expect role_of(bob) == if own == :admin { role } else { was }
      expect set(ann, "ann", role) == 403 and role_of(ann) == own
    }
  })
}

test "of two admins who demote each other at once, one stays an admin" {
  with_server(() => {
    admins = [admin(), hire("bob", "admin")]
    statuses =
      at_once(() => set(admins[0], "bob", :partner), () => set(admins[1], "root", :partner))
    expect statuses.count(status => status == 204) == 1
    for i in 0..2 {
      expect (role_of(admins[i]) == :admin) == (statuses[i] == 204)
    }
  })
}

test "an operator gets an admin back by starting the server with a new name" {
  with_server(() => {
    intruder = admin()
    start(["ADMIN_NAME=rescue", "ADMIN_PASSWORD=rescue's password"])
    expect set(scenes.log_in("rescue"), "root", :partner) == 204

    start(["ADMIN_NAME=root", "ADMIN_PASSWORD=root's password"])
    expect role_of(intruder) == :partner
  })
}

test "an admin sees who is staff, whoever promoted them, and nobody else does" {
  with_server(() => {
    (root, mia, bob) = (admin(), hire("mia", "maintainer"), hire("bob", "admin"))
    (eve, ann) = (sign_up("eve"), sign_up("ann"))
    expect set(bob, "eve", :engineer) == 204
    expect root.get("/staff").body
      == `{"staff":[{"name":"bob","role":"admin"},{"name":"eve","role":"engineer"},`
        + `{"name":"mia","role":"maintainer"},{"name":"root","role":"admin"}]}`
    expect anonymous().get("/staff").status() == 401
    for other in [ann, eve, mia] { expect other.get("/staff").status() == 403 }

    expect set(root, "bob", :partner) == 204 and mia.delete("/me").status() == 204
    if each(false, true) {
      kill()
      start([])
    }

    expect root.get("/staff").body
      == `{"staff":[{"name":"eve","role":"engineer"},{"name":"root","role":"admin"}]}`
    expect bob.get("/staff").status() == 403
  })
}

data Listed { name: Text, role: Role }
data Listing is Json { staff: List<Listed> }

// Follows README.md's steps.
test "a new admin can find and shut out all who have a role" (roles: [Role; 4]) {
  set_time_limit(5m)
  with_server(() => {
    first = each("admin", "admin@example.com")
    start(["ADMIN_NAME={first}", "ADMIN_PASSWORD={first}'s password"])
    names = ["Zoe", "ann b", "zed", "émile"]
    var clients: List<TestClient> = [scenes.log_in(first), admin()]
    var expected = [first, "rescue", "root"].map(name => Listed { name, role: :admin })
    for i, name in reverse names {
      clients.push(sign_up(name))
      expect set(clients[0], name, roles[i]) == 204
      if roles[i] != :partner { expected.push(Listed { name, role: roles[i] }) }
    }

    start(["ADMIN_NAME=rescue", "ADMIN_PASSWORD=rescue's password"])
    rescue = scenes.log_in("rescue")
    staff = json.decode<Listing>(rescue.get("/staff").body).staff
    expect staff == expected.sorted_by(it => it.name[..])
    for it in staff {
      if it.name != "rescue" { expect set(rescue, it.name, :partner) == 204 }
    }

    expect clients.all(client => role_of(client) == :partner)
  })
}

test "an old session needs the password to delete the account" {
  with_server(() => {
    ann = sign_up("ann")
    wait(day)
    expect ann.delete("/me").status() == 403
    expect ann.call("DELETE", "/me", `{"password":"ann's password"}`).status() == 204
  })
}
