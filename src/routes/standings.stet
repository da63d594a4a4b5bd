// The route for a series' standings, which are worked out afresh on each read.
import json { Json }
import server/http { Request, SignedIn }
import server/verbs { Verbs }
import ../access
import ../boats { Boat }
import ../discards
import ../places { Points }
import ../races { BoatId, Race, SailorId }
import ../ranking { Line }
import ../results { Status }
import ../scorecards { Score }
import ../scoring { Scoring }
import ../seasons
import ../state { database, Sailor }
import ./named { Named }
import ./redress_views { ImprovementView }
import ./tiebreak_views { TiebreakView }

pub fn add_routes(edit router: http.Router<Text>) {
  // The largest series takes about 500 ms with redress everywhere, which is over the default limit.
  router.with(http.Options { cpu: 2s }, group => group.read("GET /series/:series/standings", show))
}

data CountedRace is Json { id: Text, name: Text, start: Moment }

data ScoreView is Json {
  points: Points,
  status: Status,
  boat: Text?,
  is_discardable: Bool,
  is_dropped: Bool,
  redress: ImprovementView?,
}

// `scores` has one for each of the standings' `races`.
data LineView is Json {
  rank: Int,
  sailor: Named,
  net: Points,
  total: Points,
  scores: List<ScoreView>,
}

// Standings are provisional while a boat in a race that counts has no result.
data StandingsView is Json {
  races: List<CountedRace>,
  discards: Int,
  is_provisional: Bool,
  standings: List<LineView>,
  tiebreaks: List<TiebreakView>,
}

fn show(caller: SignedIn<Text>, request: Request, series: Str) -> StandingsView {
  database.read(request, state => {
    viewer = access.viewer_for(state, caller, series)
    view(
      viewer.rows(state.races),
      viewer.rows(state.boats),
      viewer.rows(state.sailors),
      viewer.open(state.series.get(series)).scoring,
    )
  })
}

fn view(
  take calendar: Map<Text, Race>,
  fleet: Map<BoatId, Boat>,
  sailors: Map<SailorId, Sailor>,
  scoring: Scoring,
) -> StandingsView {
  spec due = seasons.races_that_count(old calendar)
  spec ranked = seasons.rank(sailors.keys(), seasons.score(due, fleet), scoring)
  claim result.races.size == due.size and every i, race in due {
    result.races[i].id == race.key
      and result.races[i].name == race.value.name
      and result.races[i].start == race.value.start
  }

  claim result.discards == scoring.discards_after.count(races => races <= due.size)
  claim shows_lines(result.standings, ranked, sailors)
  claim result.tiebreaks == tiebreaks(ranked, result.standings, result.races)

  counted = seasons.races_that_count(calendar)
  season = seasons.score(counted, fleet)
  lines = seasons.rank(sailors.keys(), season, scoring)
  races = counted.map(race => CountedRace {
    id: race.key,
    name: race.value.name,
    start: race.value.start,
  })

  standings = lines.map(line => line_view(line, sailors))
  StandingsView {
    tiebreaks: tiebreaks(lines, standings, races),
    races,
    discards: discards.allowed(scoring.discards_after, season.size),
    is_provisional: season.any(scored => scored.results.any((_, boat) => boat.status is :racing)),
    standings,
  }
}

spec fn shows_lines(shown: [LineView], lines: [Line], sailors: Map<SailorId, Sailor>) -> Bool {
  shown.size == lines.size and every i, line in lines { shows(shown[i], line, sailors) }
}

spec fn shows(shown: LineView, line: Line, sailors: Map<SailorId, Sailor>) -> Bool {
  card = line.contender.card
  shown.rank == line.rank
    and shown.sailor.id == line.contender.sailor
    and sailors.get(shown.sailor.id)?.name == shown.sailor.name
    and shown.net == card.net
    and shown.total == card.total
    and shown.scores.size == card.scores.size
    and every i, score in card.scores {
      shown.scores[i].points == score.points
        and shown.scores[i].status == score.status
        and shown.scores[i].boat == score.boat
        and shown.scores[i].is_discardable == score.is_discardable
        and redress_views.reports(shown.scores[i].redress, score.redress)
        and card.dropped.get(i) == shown.scores[i].is_dropped
    }
}

fn line_view(line: Line, sailors: Map<SailorId, Sailor>) -> LineView {
  claim shows(result, line, sailors)

  (id, card) = (line.contender.sailor, line.contender.card)
  sailor = Named { id, name: (sailors.get(id) else panic("each line is a sailor's")).name }
  scores = List.filled_by(card.scores.size, i => {
    Score { points, status, boat, is_discardable, redress } = card.scores[i]
    ScoreView {
      points,
      status,
      boat,
      is_discardable,
      is_dropped: card.dropped[i],
      redress: redress.map(redress_views.view),
    }
  })

  LineView { rank: line.rank, sailor, net: card.net, total: card.total, scores }
}

spec fn ties_among(lines: [Line]) -> Int { lines.count(line => line.tiebreak is not none) }

// Each tie is reported once, in order, with its own two sailors and the rule that settled it.
fn tiebreaks(lines: [Line], standings: [LineView], races: [CountedRace]) -> List<TiebreakView> {
  claim result.size == ties_among(lines)
  claim every i, line in lines {
    if line.tiebreak is some(tiebreak) {
      result.get(ties_among(lines[..i])) is some(shown)
        and standings.get(i - 1) is some(above)
        and standings.get(i) is some(own)
        and tiebreak_views.reports(shown, tiebreak, above.sailor, own.sailor)
    }
  }

  labels = tiebreak_views.race_labels(races.map(race => race.name))
  var views = List<TiebreakView>()
  for i, line in lines {
    tiebreak = line.tiebreak else continue
    (ahead, behind) = (standings[i - 1], standings[i])
    views.push(tiebreak_views.view(tiebreak, ahead.sailor, behind.sailor, behind.net, labels))
  }

  views
}
