// Signing up, logging in, changing a password and leaving, and who is a coordinator.
import error
import json { Json }
import settings
import server/account
import server/http { Anyone, NoLimit, Request, Response, SignedIn, Staff }
import server/members { Member, Members, Permission }
import server/saved_state { Tx }
import server/verbs { Verbs }
import ./paging { Page, Wanted }
import ./residents
import ./state { database, Role, State }

pub fn add_routes(edit router: http.Router<Text>) {
  router.write("POST /logout", log_out)
  router.read("GET /members", list)
  router.write("PUT /members/:id/role", set_role)
  router.write("DELETE /members/:id", remove)

  // These hash a password, so they get a longer time limit.
  router.with(members.slow, group => {
    group.write("POST /join", join)
    group.write("POST /login", log_in)
    group.write("PUT /me/password", set_own_password)
    group.write("DELETE /me", leave)
  })
}

// server/members limits the rate of these two itself.
fn join(_: Anyone<NoLimit>, request: Request) -> Response {
  members.sign_up_by_name(request, database)
}

fn log_in(_: Anyone<NoLimit>, request: Request) -> Response {
  members.log_in_by_name(request, database)
}

fn log_out(caller: SignedIn<Text>, request: Request) -> Response {
  members.log_out(request, caller, database)
}

// This ends all of their sessions, and the reply has a new token, as a login's does.
fn set_own_password(caller: SignedIn<Text>, request: Request) -> Response {
  (current, new) = (account.password_in(request), account.password_in(request, "new_password"))
  members.new_password(request, caller, current, new, database, (_, member) => member.to_response())
}

// Ten minutes after logging in, a member has to send their password to do this.
fn leave(caller: SignedIn<Text>, request: Request) -> Response {
  password = account.password_if_sent(request)
  members.confirm_caller(request, caller, password, database, grace: 600s)
  database.write(request, caller, (state, tx) => {
    remove_member(edit state, edit tx, tx.user_id, members.as_self())
  })
}

// Anyone may join, so there may be too many members to list at once.
fn has_admin(everyone: Members) -> Bool {
  var from = ""
  loop {
    page = everyone.list(after: from, limit: 200)
    if page.items.any(member => member.role == Role.admin.rank) { return true }
    from = page.next else return false
  }
}

// The home goes in the same change as the account, so nothing can be placed there in between.
pub fn remove_member(edit state: State, edit tx: Tx, id: Str, permission: Permission) -> Response {
  claim if succeeds { residents.has_room_for_its_fosters(state, id) }

  // `tx.role` won't do, since they may have been made an admin after their request began.
  was_admin = is_admin(tx.members, id)
  members.remove_account(edit tx, id, permission, database)
  if was_admin and not has_admin(tx.members) {
    fail error.conflict("make someone else an admin first", code: "last_admin")
  }

  if not state.groups_in(id).is_empty() {
    fail error.conflict("this home's placements have to end first", code: "has_fosters")
  }

  state.remove_home(id)
  proof residents.fosters_are_among(state, id, [])
  http.empty(204)
}

data MemberReply is Json { id: Text, name: Text, role: Role }

fn MemberReply.new(member: Member) -> MemberReply {
  role = Role.all.first_where(role => role.rank == member.role) else panic("every rank is a Role's")
  MemberReply { id: member.id, name: member.name, role }
}

fn list(_: Staff<Text>, wanted: Wanted) -> Page<MemberReply> {
  page = database.members().list(after: wanted.from, limit: wanted.limit)
  Page { items: page.items.map(member => MemberReply(member)), next: page.next }
}

// The running server's `ADMIN_NAME`.
pub data AdminName { name: Text? }

fn is_admin(everyone: Members, id: Str) -> Bool { everyone.get(id)?.role == Role.admin.rank }

// Staff can only remove or demote someone of a lower role, except that the admin who's named in
// `ADMIN_NAME` can do that to any other admin. They stay one themselves, so an admin remains.
pub fn permission_over(caller: Staff<Text>, tx: Tx, id: Str, named: AdminName) -> Permission {
  claim before members.allowed_by_app() {
    named.name is some(name)
      and tx.members.by_name(name)?.id == some(tx.user_id)
      and tx.members.get(tx.user_id)?.role == some(2)
      and tx.members.get(id)?.role == some(2)
      and id != tx.user_id
  }

  is_named = named.name is some(name) and tx.members.by_name(name)?.id == some(tx.user_id)
  if is_named
      and id != tx.user_id
      and is_admin(tx.members, tx.user_id)
      and is_admin(tx.members, id) {
    members.allowed_by_app()
  } else {
    members.as_staff(caller)
  }
}

data NewRole is Json { role: Role }

// Staff can't give a higher role than their own.
fn set_role(caller: Staff<Text>, request: Request, id: Str, new: NewRole) -> Response {
  database.write(request, caller, (_, tx) => {
    permission = if new.role == :admin {
      members.as_staff(caller)
    } else {
      permission_over(caller, tx, id, settings.Given<AdminName>.get())
    }

    members.set_role(edit tx, id, new.role.rank, permission, database)
    http.json_of(200, MemberReply(error.found(tx.members.get(id))))
  })
}

fn remove(caller: Staff<Text>, request: Request, id: Str) -> Response {
  database.write(request, caller, (state, tx) => {
    permission = permission_over(caller, tx, id, settings.Given<AdminName>.get())
    remove_member(edit state, edit tx, id, permission)
  })
}
