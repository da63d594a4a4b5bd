// One sailor's season: their score in each race that counts, whichever boat they were in.
import ./places { Points }
import ./races { BoatId }
import ./results { ScoredRace, Status }

pub data Score { status: Status, boat: BoatId?, points: Points, is_discardable: Bool }

// What it costs to miss a race: one point more than the number of boats in the series' largest
// race, so that staying ashore never beats sailing.
pub fn absence_points(season: [ScoredRace]) -> Points {
  claim season.all(scored => scored.results.all((_, sailed) => sailed.points <= result))

  Points((season.map(scored => scored.race.entries.size).max() else 0) + 1)
}

fn race_score(scored: ScoredRace, sailor: Str, absence: Points) -> Score {
  boat = scored.race.crews.get(sailor)
    else return Score { status: :absent, boat: none, points: absence, is_discardable: true }

  sailed = scored.results.get(boat) else panic("every boat with a crew has a result")
  Score {
    status: sailed.status,
    boat,
    points: sailed.points,
    is_discardable: sailed.is_discardable,
  }
}

// `scores` has one for each race of the season, in order.
pub data Scorecard { scores: List<Score>, total: Points }

// `season` has the races that count, in the order that they were sailed.
pub fn Scorecard.new(sailor: Str, season: [ScoredRace]) -> Scorecard {
  claim result.scores.size == season.size
  claim result.total == result.scores.sum(score => score.points)

  // Points follow the sailor.
  claim every i, scored in season {
    if scored.race.crews.get(sailor) is some(boat) {
      result.scores[i].points == scored.results.get(boat)?.points
    }
  }

  absence = absence_points(season)
  scores = season.map(scored => race_score(scored, sailor, absence))
  Scorecard { scores, total: scores.sum(score => score.points) }
}
