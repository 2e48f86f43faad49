// Signing up, logging in and leaving.
import error
import settings
import sha256
import server/account
import server/http { Anyone, NoLimit, Request, Response, SignedIn }
import server/members
import server/verbs { Verbs }
import ./state { database, State }

// Who may sign up. Only the code's hash is kept, so that nothing can show the code.
pub type Joining = open | with_code([u8; 32])

const min_code_bytes = 16

pub fn read_joining() -> Joining {
  // `settings.secret` takes an empty variable for an unset one, which would leave sign-up open.
  code = (Env.get("JOIN_CODE") else return :open).exact_bytes()
  if code.size < min_code_bytes {
    fail settings.invalid("JOIN_CODE", "must have at least {min_code_bytes} bytes")
  }

  :with_code(sha256.sha256(code))
}

pub fn add_routes(edit router: http.Router<Text>, joining: Joining) {
  router.write("POST /logout", log_out)

  // These hash a password, so they get a longer time limit.
  router.with(members.slow, group => {
    group.write("POST /join", (_: Anyone<NoLimit>, request: Request) => join(request, joining))
    group.write("POST /login", log_in)
    group.write("DELETE /me", leave)
  })

  database.background(
    edit router,
    operator => members.clean_up_removed(operator, database, State.remove_member),
  )
}

// server/members limits the rate of sign-ups and logins itself.
pub fn join(request: Request, joining: Joining) -> Response {
  // If there's a code, only a request that has it gets as far as signing up.
  claim before members.sign_up_by_name(signing_up, _) {
    if joining is :with_code(hash) {
      any account.text_in(asked, _) returned sent {
        identical(asked, signing_up) and sha256.sha256(sent) == hash
      }
    }
  }

  // This comes first, or a stranger could learn which names are taken.
  if joining is :with_code(hash) and not has_code(request, hash) {
    fail error.forbidden("The join code is missing or wrong.", code: "bad_code")
  }

  members.sign_up_by_name(request, database)
}

fn has_code(request: Request, hash: [u8; 32]) -> Bool {
  sent = account.text_in(request, "code") catch _ { return false }
  sha256.constant_time_eq(sha256.sha256(sent), hash)
}

fn log_in(_: Anyone<NoLimit>, request: Request) -> Response {
  members.log_in_by_name(request, database)
}

fn log_out(caller: SignedIn<Text>, request: Request) -> Response {
  members.log_out(request, caller, database)
}

// Ten minutes after logging in, a member has to send their password to do this.
fn leave(caller: SignedIn<Text>, request: Request) -> Response {
  password = account.password_if_sent(request)
  members.delete_account(request, caller, password, database, password_grace: 600s)
}
