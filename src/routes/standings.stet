// The route for a series' standings, which are worked out afresh on each read.
import json { Json }
import server/http { Request, SignedIn }
import server/verbs { Verbs }
import ../access { Viewer }
import ../discards
import ../places { Points }
import ../ranking { Contender, Line }
import ../results { ScoredRace, Status }
import ../scorecards { Score, Scorecard }
import ../scoring { Scoring }
import ../state { database, State }
import ./race_views { Named }
import ./tiebreak_views { TiebreakView }

pub fn add_routes(edit router: http.Router<Text>) {
  // The largest series takes about 200 ms, which is too close to the default limit.
  router.with(http.Options { cpu: 2s }, group => group.read("GET /series/:series/standings", show))
}

data ScoreView is Json {
  points: Points,
  status: Status,
  boat: Text?,
  is_discardable: Bool,
  is_dropped: Bool,
}

// `scores` has one for each of the standings' `races`.
data LineView is Json {
  rank: Int,
  sailor: Named,
  net: Points,
  total: Points,
  scores: List<ScoreView>,
}

// Standings are provisional while a boat in a race that counts has no result.
data StandingsView is Json {
  races: List<Named>,
  discards: Int,
  is_provisional: Bool,
  standings: List<LineView>,
  tiebreaks: List<TiebreakView>,
}

fn show(caller: SignedIn<Text>, request: Request, series: Str) -> StandingsView {
  database.read(request, state => {
    viewer = access.viewer_for(state, caller, series)
    view(state, viewer, viewer.open(state.series.get(series)).scoring)
  })
}

fn view(state: State, viewer: Viewer, scoring: Scoring) -> StandingsView {
  (fleet, sailors) = (viewer.rows(state.boats), viewer.rows(state.sailors))

  // Races that start together stay in the order that they were posted.
  counted = viewer.rows(state.races)
    .entry_list()
    .filter(race => results.counts(race.value))
    .sorted_by(race => race.value.start)
  season = counted.map(race => ScoredRace(race.value, fleet))
  races = counted.map(race => Named { id: race.key, name: race.value.name })
  lines = ranking.rank(sailors.map((id, _) => Contender(id, Scorecard(id, season, scoring))))

  var standings = List<LineView>(), tiebreaks = List<TiebreakView>()
  for i, line in lines {
    id = line.contender.sailor
    sailor = Named { id, name: (sailors.get(id) else panic("each line is a sailor's")).name }
    if line.tiebreak is some(tiebreak) {
      tiebreaks.push(
        tiebreak_views.view(
          tiebreak,
          standings[i - 1].sailor,
          sailor,
          line.contender.card.net,
          races,
        )
      )
    }

    standings.push(line_view(line, sailor))
  }

  StandingsView {
    races,
    discards: discards.allowed(scoring.discards_after, season.size),
    is_provisional: season.any(scored => scored.results.any((_, boat) => boat.status is :racing)),
    standings,
    tiebreaks,
  }
}

fn line_view(line: Line, sailor: Named) -> LineView {
  card = line.contender.card
  scores = List.filled_by(card.scores.size, i => {
    Score { points, status, boat, is_discardable } = card.scores[i]
    ScoreView { points, status, boat, is_discardable, is_dropped: card.dropped[i] }
  })

  LineView { rank: line.rank, sailor, net: card.net, total: card.total, scores }
}
