// Signing up, logging in and leaving.
import error
import settings
import sha256
import server/account
import server/http { Anyone, NoLimit, Request, Response, SignedIn }
import server/members
import server/rate
import server/saved_state { Tx }
import server/verbs { Verbs }
import /src/state { database, organizer_role, State }

pub fn add_routes(edit router: http.Router<Text>) {
  router.write("POST /logout", log_out)

  // These hash a password, so they get a longer time limit.
  router.with(members.slow, group => {
    group.write("POST /join", join)
    group.write("POST /login", log_in)
    group.write("DELETE /me", leave)
  })

  members.on_removed(edit router, database, State.remove_member)
}

// Members are sent one another's backups, so a club can keep strangers out with a shared code.
pub type Door { code_hash: [u8; 32]? }

pub fn Door.from_settings() -> Door {
  Door { code_hash: settings.secret("JOIN_CODE").map(code => sha256.sha256(code.expose())) }
}

fn Door.admit(self, request: Request) {
  expected = @code_hash else return
  if not sha256.constant_time_eq(sha256.sha256(account.text_in(request, "code")), expected) {
    fail error.forbidden("that isn't the club's code", code: "wrong_code")
  }
}

// This slows down guesses at the code.
type Joins {}

Joins is http.Limit {
  rate = rate.Rate { name: "joins", n: 600, per: 1h, burst: 600 }
}

fn join(_: Anyone<Joins>, request: Request) -> Response {
  settings.Given<Door>.get().admit(request)
  members.sign_up_by_name(request, database)
}

// server/members limits this itself.
fn log_in(_: Anyone<NoLimit>, request: Request) -> Response {
  members.log_in_by_name(request, database)
}

fn log_out(caller: SignedIn<Text>, request: Request) -> Response {
  members.log_out(request, caller, database)
}

// Ten minutes after logging in, a member has to send their password to do this.
fn leave(caller: SignedIn<Text>, request: Request) -> Response {
  password = account.password_if_sent(request)
  members.confirm_caller(request, caller, password, database, grace: 600s)
  database.write(request, caller, (state, tx) => {
    remove_leaver(edit state, edit tx)
    http.empty(204)
  })
}

// The check is in the same change as the removal, since two organizers may leave at once.
fn remove_leaver(edit state: State, edit tx: Tx) {
  is_last_organizer = tx.role >= organizer_role
    and not tx.members.list().items
      .any(other => other.id != tx.user_id and other.role >= organizer_role)
  if is_last_organizer {
    fail error.conflict("the club would have no organizer", code: "last_organizer")
  }

  members.remove_account(edit tx, tx.user_id, members.as_self(), database)
  tx.allow_when_full()
  if state.latest_drawn() is some(season_id) { state.departures.put(tx.user_id, season_id) }
}
