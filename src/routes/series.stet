// The routes for a series as a whole.
import json { Json }
import server/http { Created, Reply, Request, Response, SignedIn }
import server/private_rows { Private }
import server/verbs { Verbs }
import ../access
import ../names { PostedName }
import ../scoring { Scoring }
import ../state { database, Role, Series, SeriesId, State }

pub fn add_routes(edit router: http.Router<Text>) {
  router.write("POST /series", create)
  router.read("GET /series", list)
  router.read("GET /series/:series", show)
  router.write("PATCH /series/:series", change)
  router.write("DELETE /series/:series", delete)
}

data NewSeries is Json { name: PostedName, scoring: Scoring = Scoring {} }
data SeriesView is Json { id: SeriesId, name: Text, scoring: Scoring, your_role: Role }

fn view(id: Str, series: Series, your_role: Role) -> SeriesView {
  SeriesView { id, name: series.name, scoring: series.scoring, your_role }
}

fn create(caller: SignedIn<Text>, request: Request, new: NewSeries) -> Response {
  database.write(request, caller, (state, tx) => {
    (id, series) =
      (tx.new_id(), Series { name: new.name, creator: tx.user_id, scoring: new.scoring })
    state.series.insert(id, Private(id, series))
    state.seats.insert((id, tx.user_id), :organizer)
    Created(view(id, series, :organizer)).respond()
  })
}

fn view_for(state: State, caller: SignedIn<Text>, id: Str) -> SeriesView {
  viewer = access.viewer_for(state, caller, id)
  view(id, viewer.open(state.series.get(id)), viewer.role)
}

data SeriesList is Json { series: List<SeriesView> }

fn list(caller: SignedIn<Text>, request: Request) -> SeriesList {
  database.read(request, state => {
    SeriesList { series: state.series_of(caller.id).map(id => view_for(state, caller, id)) }
  })
}

fn show(caller: SignedIn<Text>, request: Request, series: Str) -> SeriesView {
  database.read(request, state => view_for(state, caller, series))
}

// A name that isn't sent is none, so that a stored one isn't judged as a posted one.
data SeriesChanges { name: PostedName?, scoring: Scoring }
SeriesChanges is Json { null_is_none = false }

fn change(
  caller: SignedIn<Text>,
  request: Request,
  series: Str,
  patch: http.Patch<SeriesChanges>,
) -> Response {
  database.write(request, caller, (state, tx) => {
    viewer = access.writer_for(state, tx, series, :organize)
    current = viewer.open(state.series.get(series))
    fields = patch.applied_to(SeriesChanges { name: none, scoring: current.scoring })
    changed = Series { ..current, name: fields.name else current.name, scoring: fields.scoring }
    state.series.put(series, viewer.seal(changed))
    http.json_of(200, view(series, changed, viewer.role))
  })
}

fn delete(caller: SignedIn<Text>, request: Request, series: Str) -> Response {
  database.write(request, caller, (state, tx) => {
    _ = access.writer_for(state, tx, series, :organize)
    for (member, _) in state.people_in(series) { tx.withhold_stored_responses(member) }
    state.remove_series(series)
    http.empty(204)
  })
}
