// The routes for a series as a whole.
import json { Json }
import server/http { Created, Reply, Request, Response, SignedIn }
import server/private_rows { Private }
import server/verbs { Verbs }
import ../names { Name }
import ../state { database, Series, SeriesId }

pub fn add_routes(edit router: http.Router<Text>) { router.write("POST /series", create) }

data NewSeries is Json { name: Name }
data SeriesView is Json { id: SeriesId, name: Text }

fn create(caller: SignedIn<Text>, request: Request, new: NewSeries) -> Response {
  database.write(request, caller, (state, tx) => {
    id = tx.new_id()
    state.series.insert(id, Private(id, Series { name: new.name, creator: tx.user_id }))
    Created(SeriesView { id, name: new.name }).respond()
  })
}
