// Signing up, logging in and leaving.
import error
import server/account
import server/http { Anyone, NoLimit, Request, Response, SignedIn }
import server/members
import server/verbs { Verbs }
import ./people
import ../state { database }

pub fn add_routes(edit router: http.Router<Text>) {
  router.write("POST /logout", log_out)

  // These hash a password, so they get a longer time limit.
  router.with(members.slow, group => {
    group.write("POST /join", join)
    group.write("POST /login", log_in)
    group.write("DELETE /me", leave)
  })
}

// server/members limits the rate of these two itself.
fn join(_: Anyone<NoLimit>, request: Request) -> Response {
  members.sign_up_by_name(request, database)
}

fn log_in(_: Anyone<NoLimit>, request: Request) -> Response {
  members.log_in_by_name(request, database)
}

fn log_out(caller: SignedIn<Text>, request: Request) -> Response {
  members.log_out(request, caller, database)
}

// A series' only organizer can't do this, since that would leave a season with nobody to run it.
fn leave(caller: SignedIn<Text>, request: Request) -> Response {
  password = account.password_if_sent(request)
    else fail error.forbidden("deleting an account needs its password", code: "bad_password")
  members.confirm_password(request, caller, password, database)
  database.write(request, caller, (state, tx) => {
    joined = state.series_of(tx.user_id)
    for series in joined { state.seats.remove((series, tx.user_id)) }
    people.check_have_organizers(state, joined)

    members.remove_account(edit tx, caller.id, members.as_self(), database)
    http.empty(204)
  })
}
