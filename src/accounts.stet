// Signing up, logging in, leaving, and appointing managers.
import error
import json { Json }
import settings
import server/account
import server/http { Anyone, NoLimit, Request, Response, SignedIn }
import server/members
import server/verbs { HasRole, Verbs }
import ./admission { Admission }
import ./roles { admin_rank, Role }
import ./state { database, State }

pub fn add_routes(edit router: http.Router<Text>) {
  router.write("POST /logout", log_out)
  router.write("PUT /members/:id/role", set_role)

  // These hash a password, so they get a longer time limit.
  router.with(members.slow, group => {
    group.write("POST /join", join)
    group.write("POST /login", log_in)
    group.write("DELETE /me", leave)
  })

  add_cleanup(edit router)
}

// Deletes a member's listings once their account is gone. A claim in main.stet names this function.
pub fn add_cleanup(edit router: http.Router<Text>) {
  members.on_removed(edit router, database, State.remove_member)
}

// server/members limits the rate of these two itself.
fn join(_: Anyone<NoLimit>, request: Request) -> Response {
  claim before members.sign_up_by_name(_, _) { Admission.admits returned true }
  claim never uses account.sign_up_with_rules except [members.sign_up_by_name]

  // Reading a header fails if it's sent twice, and then it isn't the code.
  sent = request.header_bytes("join-code") catch error.Error { status: 400, .. } { none }
  if not settings.Given<Admission>.get().admits(sent) {
    fail error.forbidden("joining needs the right Join-Code header", code: "bad_join_code")
  }

  members.sign_up_by_name(request, database)
}

fn log_in(_: Anyone<NoLimit>, request: Request) -> Response {
  members.log_in_by_name(request, database)
}

fn log_out(caller: SignedIn<Text>, request: Request) -> Response {
  members.log_out(request, caller, database)
}

// Ten minutes after logging in, a member has to send their password to do this.
fn leave(caller: SignedIn<Text>, request: Request) -> Response {
  check_may_leave(database.members(), caller.id)  // No password would help, so don't ask for one.
  password = account.password_if_sent(request)
  members.confirm_caller(request, caller, password, database, grace: 600s)
  database.write(request, caller, (_, tx) => {
    check_may_leave(tx.members, tx.user_id)  // Another admin may just have left.
    tx.allow_when_full()
    members.remove_account(edit tx, tx.user_id, members.as_self(), database)
    http.empty(204)
  })
}

fn check_may_leave(everyone: members.Members, id: Str) {
  if everyone.get(id)?.role == admin_rank
      and not everyone.list().items.any(other => other.role == admin_rank and other.id != id) {
    fail error.conflict("the last admin's account can't be deleted", code: "last_admin")
  }
}

// An admin only comes from the server's settings.
type GivenRole = seller | manager
data NewRole is Json { role: GivenRole }

fn set_role(admin: HasRole<Text, admin_rank>, request: Request, id: Str, new: NewRole) -> Response {
  database.write(request, admin.caller, (_, tx) => {
    if error.found(tx.members.get(id)).role == admin_rank {
      fail error.conflict("an admin's role can't be changed", code: "is_admin")
    }

    role = if new.role is :manager { Role.manager } else { Role.seller }
    members.set_role(edit tx, id, role.rank, members.allowed_by_app(), database)
    http.empty(204)
  })
}
