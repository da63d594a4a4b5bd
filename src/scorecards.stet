// One sailor's season: their score in each race that counts, whichever boat they were in.
part proofs/scorecards

import ./absences
import ./discards
import ./places { Points }
import ./races { BoatId, Race }
import ./redress { Improvement, Offer }
import ./results { ScoredRace, Status }
import ./scoring { Scoring }

// `status` is as sailed. A score has `redress` only if that improved its `points`.
pub data Score {
  status: Status,
  boat: BoatId?,
  points: Points,
  is_discardable: Bool,
  redress: Improvement? = none,
}

// What it costs to miss a race: one point more than the number of boats in the series' largest
// race, so that staying ashore never beats sailing.
pub fn absence_points(season: [ScoredRace]) -> Points {
  claim season.all(scored => scored.results.all((_, sailed) => sailed.points <= result))
  claim result.units % 100 == 0
  claim every scored in season { result.units >= 100 * (scored.race.entries.size + 1) }
  claim season.is_empty()
    or any scored in season { result.units == 100 * (scored.race.entries.size + 1) }

  Points((season.map(scored => scored.race.entries.size).max() else 0) + 1)
}

fn race_score(scored: ScoredRace, sailor: Str, absence: Points) -> Score {
  boat = scored.race.crews.get(sailor) else {
    status: Status = if scored.race.excused.has(sailor) { :excused } else { :absent }
    return Score { status, boat: none, points: absence, is_discardable: true }
  }

  sailed = scored.results.get(boat) else panic("every boat with a crew has a result")
  Score {
    status: sailed.status,
    boat,
    points: sailed.points,
    is_discardable: sailed.is_discardable,
  }
}

// The sailor's scores before any redress or average, so an excused absence still costs the same as
// any other.
fn race_scores(sailor: Str, season: [ScoredRace], absence: Points) -> List<Score> {
  claim result.size == season.size
  claim every i, scored in season {
    result[i].boat == scored.race.crews.get(sailor)
      and result[i].redress is none
      and if result[i].boat is some(boat) {
        scored.results.get(boat) is some(sailed)
          and result[i].points == sailed.points
          and result[i].status == sailed.status
          and result[i].is_discardable == sailed.is_discardable
      } else {
        result[i].points == absence
          and result[i].is_discardable
          and result[i].status
            == if scored.race.excused.has(sailor) { Status.excused } else { :absent }
      }
  }

  season.map(scored => race_score(scored, sailor, absence))
}

// What the redress of the sailor's boat offers them in a race.
pub fn offer_to(sailor: Str, scored: ScoredRace) -> Offer {
  if scored.offers.is_empty() { return :nothing }
  boat = scored.race.crews.get(sailor) else return :nothing
  scored.offers.get(boat) else :nothing
}

fn race_offers(sailor: Str, season: [ScoredRace]) -> List<Offer> {
  claim result.size == season.size
  claim every i, scored in season {
    if scored.race.crews.get(sailor) is some(boat) and scored.offers.get(boat) is some(offer) {
      result[i] == offer
    } else {
      result[i] is :nothing
    }
  }

  season.map(scored => offer_to(sailor, scored))
}

// `scores` and `dropped` have an item for each race of the season, in order. `net` is what's left
// of `total` after discards, and is what sailors are ranked by.
pub data Scorecard { scores: List<Score>, dropped: List<Bool>, total: Points, net: Points }

// Whether the sailor's boat has a penalty in this race that's marked as not discardable.
spec fn has_lasting_penalty(race: Race, sailor: Str) -> Bool {
  race.crews.get(sailor) is some(boat)
    and race.entries.get(boat) is some(entry)
    and entry.penalties.any(penalty => not penalty.is_discardable)
}

// `season` has the races that count, in the order that they were sailed.
pub fn Scorecard.new(sailor: Str, season: [ScoredRace], scoring: Scoring) -> Scorecard {
  claim result.scores.size == season.size and result.dropped.size == season.size
  claim result.total == result.scores.sum(score => score.points)
  claim result.net.units == range_list(0, season.size)
    .sum(i => if result.dropped[i] { 0 } else { result.scores[i].points.units })

  // The sailor gets each discard that's due, unless nothing is left that may be dropped.
  spec due = scoring.discards_after.count(races => races <= season.size)
  claim discards.drops_the_worst(result.scores, result.dropped)
  claim result.dropped.count(is_dropped => is_dropped) <= due
  claim result.dropped.count(is_dropped => is_dropped) == due or every i, scored in season {
    result.dropped[i] or has_lasting_penalty(scored.race, sailor)
  }

  claim every i, scored in season {
    if has_lasting_penalty(scored.race, sailor) {
      not result.dropped[i]
    } else {
      result.scores[i].is_discardable
    }
  }

  // Points follow the sailor, and only their own boat's redress can improve on them.
  claim every i, scored in season {
    if scored.race.crews.get(sailor) is some(boat) {
      scored.results.get(boat) is some(sailed)
        and result.scores[i].points <= sailed.points
        and (scored.offers.has(boat) or result.scores[i].points == sailed.points)
    }
  }

  spec as_sailed = race_scores(sailor, season, absence_points(season))
  spec redressed = redress.apply(as_sailed, race_offers(sailor, season), scoring.excused_absences)
  claim absences.are_awarded(result.scores, redressed, scoring.excused_absences)

  // With no added points, an absence that earns the average scores just that.
  claim if scoring.excused_absences.added_points == 0 {
    every i, score in result.scores {
      score.status is not :excused
        or absences.is_average(score.points, redressed, i, scoring.excused_absences)
    }
  }

  // Nothing else goes into a scorecard.
  claim result.scores == absences.award_averages(redressed, scoring.excused_absences)
  claim result.dropped
    == discards.choose(result.scores, discards.allowed(scoring.discards_after, season.size))

  // No race costs more than an unexcused absence does, or less than a win.
  claim every i, scored in season {
    1 <= result.scores[i].points <= absence_points(season)
      and (scored.race.has_sailor(sailor) or result.scores[i].points == absence_points(season))
  }

  absence = absence_points(season)
  offers = race_offers(sailor, season)
  before_averages =
    redress.apply(race_scores(sailor, season, absence), offers, scoring.excused_absences)
  prove absences.are_within(before_averages, absence.units / 100)
  scores = absences.award_averages(before_averages, scoring.excused_absences)
  dropped = discards.choose(scores, discards.allowed(scoring.discards_after, season.size))
  var net = Points(0)
  for i, score in scores {
    if not dropped[i] { net += score.points }
  }

  Scorecard { scores, dropped, total: scores.sum(score => score.points), net }
}
