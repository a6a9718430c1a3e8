// Signing up, logging in, changing a password and replacing the administrator. An account can't be
// deleted, since bids and results refer to it.
import error
import unicode
import server/account
import server/http { Anyone, NoLimit, Request, Response, SignedIn }
import server/members
import server/verbs { Verbs }
import ./state { admin_role, database }

pub fn add_routes(edit router: http.Router<Text>) {
  router.write("POST /logout", log_out)

  // These hash a password, so they get a longer time limit.
  router.with(members.slow, group => {
    group.write("POST /join", join)
    group.write("POST /login", log_in)
    group.write("POST /password", change_password)
  })
}

// server/members limits the rate of these two itself.
fn join(_: Anyone<NoLimit>, request: Request) -> Response {
  members.sign_up_by_name(request, database)
}

fn log_in(_: Anyone<NoLimit>, request: Request) -> Response {
  members.log_in_by_name(request, database)
}

fn log_out(caller: SignedIn<Text>, request: Request) -> Response {
  members.log_out(request, caller, database)
}

// This ends all of the caller's sessions, and begins a new one.
fn change_password(caller: SignedIn<Text>, request: Request) -> Response {
  (current, wanted) = (account.password_in(request), account.password_in(request, "new_password"))

  // Joining refuses a password that's the account's name, but `new_password` doesn't. A Password
  // can't be compared, so this reads it again as text. That fails only if it has a NUL, as no name
  // does.
  typed = account.text_in(request, "new_password") catch error.Error { status: 400, .. } { "" }
  members.new_password(request, caller, current, wanted, database, (_, member) => {
    error.check(
      unicode.name_key(typed) != unicode.name_key(member.name),
      "the password can't be the name that you sign in with",
      code: "bad_password",
    )
    member.to_response()
  })
}

// Adds the administrator that ADMIN_NAME names, unless an account has that name already. The
// earlier ones are shut out in the same change, so that a crash can't leave them in.
pub fn add_admin() {
  members.add_admin_from_env_with(
    "ADMIN_NAME",
    "ADMIN_PASSWORD",
    database,
    admin_role,
    (draft, added) => {
      for member in draft.tx.members.list().items {
        if member.role >= admin_role and member.id != added.id {
          members.disable(edit draft.tx, member.id, members.allowed_by_app(), database)
        }
      }
    },
  )
}
