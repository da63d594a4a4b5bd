// The routes for the accounts that may use a series, and their roles.
import error
import json { Json }
import server/http { Request, Response, SignedIn }
import server/verbs { Verbs }
import ../access
import ../state { database, MemberId, Role, SeriesId, State }

pub fn add_routes(edit router: http.Router<Text>) {
  router.read("GET /series/:series/people", list)
  router.write("POST /series/:series/people", set_role)
  router.write("DELETE /series/:series/people/:person", remove)
}

data PersonView is Json { id: MemberId, name: Text, role: Role }
data PeopleView is Json { people: List<PersonView> }

fn list(caller: SignedIn<Text>, request: Request, series: Str) -> PeopleView {
  seats = database.read(request, state => {
    _ = access.viewer_for(state, caller, series)
    state.people_in(series)
  })

  // Someone who deleted their account a moment ago is no longer listed.
  accounts = database.members()
  PeopleView {
    people: seats.filter_map(((id, role)) => PersonView {
      id,
      name: (try accounts.get(id)).name,
      role,
    }),
  }
}

data NewRole is Json { name: Text, role: Role }

// Adds the account with this name to the series, or changes its role.
fn set_role(caller: SignedIn<Text>, request: Request, series: Str, new: NewRole) -> Response {
  database.write(request, caller, (state, tx) => {
    _ = access.writer_for(state, tx, series, :organize)
    member = error.check_field("name", tx.members.by_name(new.name), "isn't an account's name")
    state.seats.put((series, member.id), new.role)
    check_have_organizers(state, [series])
    http.json_of(200, PersonView { id: member.id, name: member.name, role: new.role })
  })
}

fn remove(caller: SignedIn<Text>, request: Request, series: Str, person: Str) -> Response {
  database.write(request, caller, (state, tx) => {
    _ = access.writer_for(state, tx, series, access.action_to_remove(tx, person))
    _ = error.found(state.role(series, person))
    state.seats.remove((series, person))
    check_have_organizers(state, [series])
    tx.withhold_stored_responses(person)
    http.empty(204)
  })
}

pub fn check_have_organizers(state: State, series: [SeriesId]) {
  if not series.all(id => state.has_organizer(id)) {
    fail error.conflict(
      "a series needs an organizer, so appoint another or delete the series",
      code: "last_organizer",
    )
  }
}
