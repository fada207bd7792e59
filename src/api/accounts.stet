// Signing up, sessions and passwords. An account gives no access to the board by itself.
import error
import json { Json }
import unicode
import server/account
import server/http { Anyone, NoLimit, Request, Response, SignedIn, Staff }
import server/members
import server/verbs { Verbs }
import /src/state { database }
import ./walkers

pub fn add_routes(edit router: http.Router<Text>) {
  router.write("POST /logout", log_out)

  // These hash a password, so they get a longer time limit.
  router.with(members.slow, group => {
    group.write("POST /join", join)
    group.write("POST /login", log_in)
    group.write("POST /password", change_own_password)
    group.write("POST /walkers/:id/password", set_walker_password)
  })
}

// server/members limits the rate of these two itself.
fn join(_: Anyone<NoLimit>, request: Request) -> Response {
  members.sign_up_by_name(request, database)
}

fn log_in(_: Anyone<NoLimit>, request: Request) -> Response {
  members.log_in_by_name(request, database)
}

fn log_out(caller: SignedIn<Text>, request: Request) -> Response {
  members.log_out(request, caller, database)
}

data PasswordChange is Json { old_password: account.Password, new_password: Text }

fn change_own_password(caller: SignedIn<Text>, request: Request, form: PasswordChange) -> Response {
  password = account.Password(form.new_password)
  members.new_password(request, caller, form.old_password, password, database, (_, member) => {
    check_is_not_name(form.new_password, member.name)
    member.to_response()
  })
}

data PasswordForm is Json { password: Text }

fn set_walker_password(
  owner: Staff<Text>,
  request: Request,
  id: Str,
  form: PasswordForm,
) -> Response {
  hash = members.hash_password(form.password, database)
  database.write(request, owner, (state, tx) => {
    // This comes first, so that an owner's id gets 403 whether or not she's a walker too.
    members.set_password(edit tx, id, hash, members.as_staff(owner), database)
    walker = error.found(state.walkers.get(id))
    check_is_not_name(form.password, walker.name)
    http.json_of(200, walkers.view(id, walker))
  })
}

// server/members holds every new password to the rules of /join, apart from this one.
fn check_is_not_name(password: Str, name: Str) {
  error.check(
    unicode.name_key(password) != unicode.name_key(name),
    "the password can't be the account's name",
    code: "bad_password",
  )
}
