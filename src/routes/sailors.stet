// The routes for the sailors who are scored in a series. A sailor needs no account.
import error
import json { Json }
import server/http { Created, Reply, Request, Response, SignedIn }
import server/verbs { Verbs }
import ../access { Viewer }
import ../names { PostedName }
import ../state { database, Sailor, State }
import ./named { Named, NewName }

pub fn add_routes(edit router: http.Router<Text>) {
  router.read("GET /series/:series/sailors", list)
  router.write("POST /series/:series/sailors", create)
  router.write("PATCH /series/:series/sailors/:sailor", rename)
  router.write("DELETE /series/:series/sailors/:sailor", delete)
}

data SailorList is Json { sailors: List<Named> }

fn list(caller: SignedIn<Text>, request: Request, series: Str) -> SailorList {
  database.read(request, state => {
    sailors = access.viewer_for(state, caller, series).rows(state.sailors)
    SailorList { sailors: sailors.map((id, sailor) => Named { id, name: sailor.name }) }
  })
}

fn save(edit state: State, viewer: Viewer, id: Str, name: PostedName) -> Named {
  names.check_unused(name, id, viewer.rows(state.sailors), other => other.name)
  state.sailors.put(viewer.key(id), viewer.seal(Sailor { name }))
  Named { id, name }
}

fn create(caller: SignedIn<Text>, request: Request, series: Str, new: NewName) -> Response {
  database.write(request, caller, (state, tx) => {
    viewer = access.writer_for(state, tx, series, :organize)
    Created(save(edit state, viewer, tx.new_id(), new.name)).respond()
  })
}

fn rename(
  caller: SignedIn<Text>,
  request: Request,
  series: Str,
  sailor: Str,
  new: NewName,
) -> Response {
  database.write(request, caller, (state, tx) => {
    viewer = access.writer_for(state, tx, series, :organize)
    _ = viewer.row(state.sailors, sailor)
    http.json_of(200, save(edit state, viewer, sailor, new.name))
  })
}

fn delete(caller: SignedIn<Text>, request: Request, series: Str, sailor: Str) -> Response {
  database.write(request, caller, (state, tx) => {
    viewer = access.writer_for(state, tx, series, :organize)
    _ = viewer.row(state.sailors, sailor)
    if viewer.rows(state.races).any((_, race) => race.has_sailor(sailor)) {
      fail error.conflict("that sailor is named in a race", code: "in_use")
    }

    state.sailors.remove(viewer.key(sailor))
    http.empty(204)
  })
}
