// The routes for a series' boats and their handicaps.
import error
import json { Json }
import server/http { Created, Reply, Request, Response, SignedIn }
import server/verbs { Verbs }
import ../access { Viewer }
import ../boats { Boat, Handicap }
import ../names { PostedName }
import ../state { database, State }
import ../times { PostedTime }
import ./named { NewName }

const max_changes = 500

pub fn add_routes(edit router: http.Router<Text>) {
  router.read("GET /series/:series/boats", list)
  router.write("POST /series/:series/boats", create)
  router.write("PATCH /series/:series/boats/:boat", rename)
  router.write("DELETE /series/:series/boats/:boat", delete)
  router.write("POST /series/:series/boats/:boat/handicaps", change_handicap)
}

data ChangeView is Json { from: Moment, handicap: Handicap, is_overridden: Bool }

// `handicap` is the one for a race that starts now.
data BoatView is Json {
  id: Text,
  name: Text,
  handicap: Handicap,
  first_handicap: Handicap,
  changes: List<ChangeView>,
}

fn view(id: Str, boat: Boat, now: Moment) -> BoatView {
  Boat { name, first_handicap, .. } = boat
  changes = List.filled_by(boat.changes.size, i => {
    change = boat.changes[i]
    ChangeView {
      from: change.from,
      handicap: change.handicap,
      is_overridden: boat.is_overridden(i),
    }
  })

  BoatView { id, name, handicap: boat.handicap_at(now), first_handicap, changes }
}

data BoatList is Json { boats: List<BoatView> }

fn list(caller: SignedIn<Text>, request: Request, series: Str) -> BoatList {
  now = Clock.now()
  database.read(request, state => {
    fleet = access.viewer_for(state, caller, series).rows(state.boats)
    BoatList { boats: fleet.map((id, boat) => view(id, boat, now)) }
  })
}

fn save(edit state: State, viewer: Viewer, id: Str, boat: Boat) {
  names.check_unused(boat.name, id, viewer.rows(state.boats), other => other.name)
  state.boats.put(viewer.key(id), viewer.seal(boat))
}

data NewBoat is Json { name: PostedName, handicap: Handicap }

fn create(caller: SignedIn<Text>, request: Request, series: Str, new: NewBoat) -> Response {
  database.write(request, caller, (state, tx) => {
    viewer = access.writer_for(state, tx, series, :organize)
    (id, boat) = (tx.new_id(), Boat { name: new.name, first_handicap: new.handicap })
    if state.boats.has(viewer.key(id)) { panic("a new id isn't in use") }
    save(edit state, viewer, id, boat)
    Created(view(id, boat, tx.now)).respond()
  })
}

fn rename(
  caller: SignedIn<Text>,
  request: Request,
  series: Str,
  boat: Str,
  new: NewName,
) -> Response {
  database.write(request, caller, (state, tx) => {
    viewer = access.writer_for(state, tx, series, :organize)
    renamed = Boat { ..viewer.row(state.boats, boat), name: new.name }
    save(edit state, viewer, boat, renamed)
    http.json_of(200, view(boat, renamed, tx.now))
  })
}

fn delete(caller: SignedIn<Text>, request: Request, series: Str, boat: Str) -> Response {
  database.write(request, caller, (state, tx) => {
    viewer = access.writer_for(state, tx, series, :organize)
    _ = viewer.row(state.boats, boat)
    if viewer.rows(state.races).any((_, race) => race.entries.has(boat)) {
      fail error.conflict("that boat is entered in a race", code: "in_use")
    }

    state.boats.remove(viewer.key(boat))
    http.empty(204)
  })
}

data NewHandicap is Json { handicap: Handicap, from: PostedTime? }

fn NewHandicap.applied_to(self, boat: Boat, state: State, viewer: Viewer, now: Moment) -> Boat {
  claim if succeeds {
    every id: Text {
      if viewer.opened(state.races, id) is some(race) and race.is_sailed(now) {
        boat.agrees_until(result, race.start_as_sailed())
      }
    }
  }

  if boat.changes.size >= max_changes {
    fail error.conflict("a handicap can change at most {max_changes} times", code: "too_many")
  }

  var changed = copy boat
  changed.change_handicap(@handicap, @from else now, viewer.rows(state.races).values(), now)
  changed
}

fn change_handicap(
  caller: SignedIn<Text>,
  request: Request,
  series: Str,
  boat: Str,
  new: NewHandicap,
) -> Response {
  database.write(request, caller, (state, tx) => {
    viewer = access.writer_for(state, tx, series, :organize)
    changed = new.applied_to(viewer.row(state.boats, boat), state, viewer, tx.now)
    save(edit state, viewer, boat, changed)
    Created(view(boat, changed, tx.now)).respond()
  })
}
