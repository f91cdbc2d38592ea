// Signing up, logging in, giving out and listing roles, and leaving.
import error
import json { Json }
import server/account
import server/http { Anyone, NoLimit, Request, Response, SignedIn }
import server/members
import server/verbs { Verbs }
import ./access { Admin, Role }
import ./state { database, State }

pub fn add_routes(edit router: http.Router<Text>) {
  router.write("POST /logout", log_out)
  router.read("GET /staff", list_staff)
  router.write("PUT /members/:name/role", set_role)

  // These hash a password, so they get a longer time limit.
  router.with(members.slow, group => {
    group.write("POST /join", join)
    group.write("POST /login", log_in)
    group.write("DELETE /me", leave)
  })

  members.on_removed(edit router, database, State.remove_member)
}

// server/members limits these two itself.
fn join(_: Anyone<NoLimit>, request: Request) -> Response {
  members.sign_up_by_name(request, database)
}

fn log_in(_: Anyone<NoLimit>, request: Request) -> Response {
  members.log_in_by_name(request, database)
}

fn log_out(caller: SignedIn<Text>, request: Request) -> Response {
  members.log_out(request, caller, database)
}

data StaffMember { name: Text, role: Role }
data StaffList is Json { staff: List<StaffMember> }

fn list_staff(_: Admin, request: Request) -> StaffList {
  everyone = database.members()

  // Anyone may join, so there can be many partners to pass over.
  request.compute(() => {
    staff = everyone.list().items.filter_map(member => {
      role = Role.all.first_where(it => it.rank == member.role) else panic("only ranks are saved")
      if role == :partner { none } else { StaffMember { name: member.name, role } }
    })

    StaffList { staff: staff.sorted_by(member => member.name[..]) }
  })
}

data Appointment is Json { role: Role }

fn set_role(caller: Admin, request: Request, name: Str, appointment: Appointment) -> Response {
  database.write(request, caller, (_, tx) => {
    member = error.found(tx.members.by_name(name))
    if member.id == tx.user_id {
      fail error.forbidden("Nobody may change their own role.", code: "outranked")
    }

    // The library's permission for staff wouldn't cover another admin.
    members.set_role(edit tx, member.id, appointment.role.rank, members.allowed_by_app(), database)
    http.empty(204)
  })
}

// Ten minutes after logging in, a member has to send their password to do this.
fn leave(caller: SignedIn<Text>, request: Request) -> Response {
  password = account.password_if_sent(request)
  members.delete_account(request, caller, password, database, password_grace: 600s)
}
