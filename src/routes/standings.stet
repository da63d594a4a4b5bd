// The route for a series' standings, which are worked out afresh on each read.
import json { Json }
import server/http { Request, SignedIn }
import server/verbs { Verbs }
import ../access { Viewer }
import ../discards
import ../places { Points }
import ../results { ScoredRace, Status }
import ../scorecards { Score, Scorecard }
import ../scoring { Scoring }
import ../state { database, State }
import ./race_views { Named }

pub fn add_routes(edit router: http.Router<Text>) {
  router.read("GET /series/:series/standings", show)
}

data ScoreView is Json {
  points: Points,
  status: Status,
  boat: Text?,
  is_discardable: Bool,
  is_dropped: Bool,
}

// `scores` has one for each of the standings' `races`.
data LineView is Json { sailor: Named, net: Points, total: Points, scores: List<ScoreView> }
data StandingsView is Json { races: List<Named>, discards: Int, standings: List<LineView> }

fn show(caller: SignedIn<Text>, request: Request, series: Str) -> StandingsView {
  database.read(request, state => {
    viewer = access.viewer_for(state, caller, series)
    view(state, viewer, viewer.open(state.series.get(series)).scoring)
  })
}

fn view(state: State, viewer: Viewer, scoring: Scoring) -> StandingsView {
  fleet = viewer.rows(state.boats)

  // Races that start together stay in the order that they were posted.
  counted = viewer.rows(state.races)
    .entry_list()
    .filter(race => results.counts(race.value))
    .sorted_by(race => race.value.start)
  season = counted.map(race => ScoredRace(race.value, fleet))
  lines = viewer.rows(state.sailors).map((id, sailor) => {
    line_view(Named { id, name: sailor.name }, Scorecard(id, season, scoring))
  })

  StandingsView {
    races: counted.map(race => Named { id: race.key, name: race.value.name }),
    discards: discards.allowed(scoring.discards_after, season.size),
    standings: lines.sorted_by(line => line.net),
  }
}

fn line_view(sailor: Named, card: Scorecard) -> LineView {
  scores = List.filled_by(card.scores.size, i => {
    Score { points, status, boat, is_discardable } = card.scores[i]
    ScoreView { points, status, boat, is_discardable, is_dropped: card.dropped[i] }
  })

  LineView { sailor, net: card.net, total: card.total, scores }
}
