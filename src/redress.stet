// What redress is worth to a sailor. It's kept apart from a race's results, and so moves no boat.
//
// From the officer's request to the standings, it takes this path:
// 1. races.stet stores a `Redress` on the boat's entry. Its `Remedy` is the kind and the amount.
// 2. offers.stet turns that into an `Offer` to the boat's crew. For `points` and `time` it's an
//    `Award`, which has a figure and the `Grounds` for it. An average has no figure yet.
// 3. scorecards.stet gathers one sailor's offers, and calls `apply` below. That works out each
//    average from a `Tally` of the sailor's other races, and makes it an `Award` too.
// 4. If an award beats the score as sailed, the `Score` takes its points and has an `Improvement`.
// 5. routes/redress_views.stet puts the improvement into sentences.
part specs/redress, proofs/redress

import ./absences { AverageSettings, Basis, Rounding }
import ./places { Points, Seconds }
import ./scorecards { Score }

// Where a figure comes from, so that a sailor can check it.
pub type Grounds =
  | points
  | time(seconds: Int, corrected: Seconds)
  | average(sum: Points, races: Int, round_to: Rounding)

// It's worth `points`, plus the boat's `penalty` points.
pub data Award { grounds: Grounds, points: Points, penalty: Points }
  where points >= 1 and penalty >= 0

// What a boat's redress offers to each of its crew. An average is each sailor's own.
pub type Offer = nothing | award(Award) | average(penalty: Points)

// An award that bettered a score, and the points that it replaced.
pub data Improvement { award: Award, points_as_sailed: Points }

// The scores that go into an average. `sum` is in hundredths.
data Tally { sum: Int, races: Int }

fn better_of(sailed: Score, award: Award) -> Score {
  claim is_better_of(result, sailed, award)

  points = award.points + award.penalty
  if sailed.status is :disqualified or points >= sailed.points { return sailed }
  Score { ..sailed, points, redress: Improvement { award, points_as_sailed: sailed.points } }
}

// Begins with `base_points`, and adds `other_points`, best first, while each is lower than the
// average so far.
fn lowest_tally(base_points: [Points?], other_points: [Points]) -> Tally {
  proved require is_best_first(other_points)

  claim is_lowest(result, base_points, other_points)

  var tally = Tally {
    sum: base_points.sum(points => points?.units else 0),
    races: base_points.count(points => points is not none),
  }

  spec begun = tally
  for at, points in other_points {
    // A score that lowered the average is still below it.
    invariant has_added(tally, begun, other_points, at)

    if tally.races > 0 and points.units * tally.races >= tally.sum { break }
    tally = Tally { sum: tally.sum + points.units, races: tally.races + 1 }
  }

  proof stops_at_the_lowest(tally, begun, base_points, other_points)
  tally
}

// Has a tally for each race with `average` redress.
fn tallies(scores: [Score], offers: [Offer], average_of: Basis) -> List<Tally?> {
  require offers.size == scores.size

  claim result.size == scores.size
  claim every race, offer in offers {
    if offer is :average(_) {
      result[race] is some(tally)
        and is_tally(
          tally,
          scores,
          offers,
          race,
          if average_of is :earlier_races { race } else { scores.size },
        )
    }
  }

  // An average begins with these. A race has none if it was missed, or has `average` redress.
  base_points: List<Points?> = List.filled_by(scores.size, i => {
    if scores[i].boat is none { return none }
    match offers[i] {
      :nothing => scores[i].points
      :award(award) => better_of(scores[i], award).points
      :average(_) => none
    }
  })

  // These are the races with `average` redress, which go into another's average only if they help.
  races_best_first = List
    .filled_by(scores.size, i => i)
    .filter(i => scores[i].boat is not none and offers[i] is :average(_))
    .sorted_by(i => scores[i].points)

  List.filled_by(scores.size, race => {
    if offers[race] is not :average(_) { return none }
    end = average_of.races_covered(race, scores.size)
    other_points = races_best_first.filter(i => i < end and i != race).map(i => scores[i].points)
    tally = lowest_tally(base_points[..end], other_points)
    proof lowest_is_the_tally(
      tally, base_points, races_best_first, other_points, scores, offers, race, end,
    )
    tally
  })
}

fn average_award(tally: Tally, penalty: Points, round_to: Rounding) -> Award {
  claim is_average(result, tally, round_to) and result.penalty == penalty

  points = Points.units(absences.rounded_average(tally.sum, tally.races, round_to.hundredths))
  Award { grounds: :average(Points.units(tally.sum), tally.races, round_to), points, penalty }
}

// Takes a sailor's scores as sailed, and what they're offered in each of those races.
pub fn apply(scores: [Score], offers: [Offer], settings: AverageSettings) -> List<Score> {
  require offers.size == scores.size

  claim result.size == scores.size
  claim every i, score in result { is_redressed(score, scores, offers, i, settings) }

  // Redress never costs a sailor points, and never does better than a win.
  claim every i, sailed in scores {
    is_no_worse(result[i], sailed)
      and (result[i] == sailed or (offers[i] is not :nothing and result[i].points >= 1))
  }

  averaged = tallies(scores, offers, settings.average_of)
  List.filled_by(scores.size, i => match offers[i] {
    :award(award) => better_of(scores[i], award)
    :average(penalty) if averaged[i] is some(tally) and tally.races > 0 =>
      better_of(scores[i], average_award(tally, penalty, settings.round_to))
    :average(_) | :nothing => scores[i]
  })
}
