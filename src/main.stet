// Season standings for sailors who change boats and crews. routes/ has the HTTP routes, and
// state.stet has the stored data. NOTES.md lists the rules that must always hold.

import cores
import settings
import system
import server/auth
import server/config
import server/http
import server/members
import server/private_rows
import server/saved_state
import ./access
import ./routes/accounts
import ./routes/people
import ./routes/series
import ./routes/standings
import ./routes/races
import ./routes/boats
import ./routes/sailors
import ./state { database }

// A series' rows can only be read for one of its people, or by the store's rules. That takes this
// claim and the ones in access.stet.
claim never uses private_rows.read_as except [
  access.viewer_for,
  access.writer_for,
  state.State.rules,
]

// No account is deleted unless that same request has given its password.
claim before members.remove_account(_, id, _, _) inside accounts.leave {
  any members.confirm_password(_, caller, _, _) returned _ { caller.id == id }
}

fn add_routes(edit router: http.Router<Text>) {
  accounts.add_routes(edit router)
  series.add_routes(edit router)
  people.add_routes(edit router)
  sailors.add_routes(edit router)
  boats.add_routes(edit router)
  races.add_routes(edit router)
  standings.add_routes(edit router)
  router.health("/healthz", () => true)
}

fn sign_in(request: http.SignInRequest) -> auth.SignIn<Text> {
  members.identify_caller(request, database.members())
}

// HOSTS lists the names that the server answers to, and DATA is the folder for its data.
fn main() {
  system.private_file_modes()  // so that this machine's other users can't read what it saves
  host = settings.host("HOST") else "127.0.0.1"
  port = settings.port("PORT") else 8080

  http_config = http.Config { max_body: 65_536 }

  // Check the settings first, since opening the data may upgrade it, and that can't be undone.
  http_config.validate(host)
  with saved_state.Store = database.open() {
    cores.each(config.core_count(port), _ => {
      http.serve(
        host,
        port,
        http_config,
        sign_in,
        http.coded_errors,
        add_routes,
        store: database.upkeep(),
      )
    })
  }
}
