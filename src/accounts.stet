// Signing up, logging in and leaving, and who is a coordinator.
import error
import json { Json }
import server/account
import server/http { Anyone, NoLimit, Request, Response, SignedIn, Staff }
import server/members { Member }
import server/verbs { Verbs }
import ./paging { Page, Wanted }
import ./state { database, Role }

pub fn add_routes(edit router: http.Router<Text>) {
  router.write("POST /logout", log_out)
  router.read("GET /members", list)
  router.write("PUT /members/:id/role", set_role)
  router.write("DELETE /members/:id", remove)

  // These hash a password, so they get a longer time limit.
  router.with(members.slow, group => {
    group.write("POST /join", join)
    group.write("POST /login", log_in)
    group.write("DELETE /me", leave)
  })
}

// server/members limits the rate of these two itself.
fn join(_: Anyone<NoLimit>, request: Request) -> Response {
  members.sign_up_by_name(request, database)
}

fn log_in(_: Anyone<NoLimit>, request: Request) -> Response {
  members.log_in_by_name(request, database)
}

fn log_out(caller: SignedIn<Text>, request: Request) -> Response {
  members.log_out(request, caller, database)
}

// Ten minutes after logging in, a member has to send their password to do this.
fn leave(caller: SignedIn<Text>, request: Request) -> Response {
  password = account.password_if_sent(request)
  members.delete_account(request, caller, password, database, password_grace: 600s)
}

data MemberReply is Json { id: Text, name: Text, role: Role }

fn MemberReply.new(member: Member) -> MemberReply {
  role = Role.all.first_where(role => role.rank == member.role) else panic("every rank is a Role's")
  MemberReply { id: member.id, name: member.name, role }
}

fn list(_: Staff<Text>, wanted: Wanted) -> Page<MemberReply> {
  page = database.members().list(after: wanted.from, limit: wanted.limit)
  Page { items: page.items.map(member => MemberReply(member)), next: page.next }
}

data NewRole is Json { role: Role }

// Staff can only change someone of a lower role, and can't give a higher one than their own.
fn set_role(caller: Staff<Text>, request: Request, id: Str, new: NewRole) -> Response {
  database.write(request, caller, (_, tx) => {
    members.set_role(edit tx, id, new.role.rank, members.as_staff(caller), database)
    http.json_of(200, MemberReply(error.found(tx.members.get(id))))
  })
}

fn remove(caller: Staff<Text>, request: Request, id: Str) -> Response {
  database.write(request, caller, (_, tx) => {
    members.remove_account(edit tx, id, members.as_staff(caller), database)
    http.empty(204)
  })
}
