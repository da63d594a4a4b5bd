// The route for a series' standings, which are worked out afresh on each read.
import json { Json }
import server/http { Request, SignedIn }
import server/verbs { Verbs }
import ../access { Viewer }
import ../places { Points }
import ../results { ScoredRace, Status }
import ../scorecards { Scorecard }
import ../state { database, State }
import ./race_views { Named }

pub fn add_routes(edit router: http.Router<Text>) {
  router.read("GET /series/:series/standings", show)
}

data ScoreView is Json { points: Points, status: Status, boat: Text? }

// `scores` has one for each of the standings' `races`.
data LineView is Json { sailor: Named, total: Points, scores: List<ScoreView> }
data StandingsView is Json { races: List<Named>, standings: List<LineView> }

fn show(caller: SignedIn<Text>, request: Request, series: Str) -> StandingsView {
  database.read(request, state => view(state, access.viewer_for(state, caller, series)))
}

fn view(state: State, viewer: Viewer) -> StandingsView {
  fleet = viewer.rows(state.boats)

  // Races that start together stay in the order that they were posted.
  counted = viewer.rows(state.races)
    .entry_list()
    .filter(race => results.counts(race.value))
    .sorted_by(race => race.value.start)
  season = counted.map(race => ScoredRace(race.value, fleet))
  lines = viewer.rows(state.sailors).map((id, sailor) => {
    line_view(Named { id, name: sailor.name }, Scorecard(id, season))
  })

  StandingsView {
    races: counted.map(race => Named { id: race.key, name: race.value.name }),
    standings: lines.sorted_by(line => line.total),
  }
}

fn line_view(sailor: Named, card: Scorecard) -> LineView {
  scores = card.scores.map(score => ScoreView {
    points: score.points,
    status: score.status,
    boat: score.boat,
  })

  LineView { sailor, total: card.total, scores }
}
