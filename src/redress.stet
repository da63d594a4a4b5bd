// What redress is worth to a sailor. It's kept apart from a race's results, and so moves no boat.
part proofs/redress

import ./absences { AverageSettings, Basis, Rounding }
import ./places { Points, Seconds }
import ./scorecards { Score }

// Where a figure comes from, so that a sailor can check it.
pub type Grounds =
  | points
  | time(seconds: Int, corrected: Seconds)
  | average(sum: Points, races: Int, round_to: Rounding)

// It's worth `points`, plus the boat's `penalty` points.
pub data Award { grounds: Grounds, points: Points, penalty: Points }
  where points >= 1 and penalty >= 0

// What a boat's redress offers to each of its crew. An average is each sailor's own.
pub type Offer = nothing | award(Award) | average(penalty: Points)

pub data Improvement { award: Award, points_as_sailed: Points }

// The claims say what redress has to do in these terms, which call none of the code below. Points
// are in hundredths.
spec fn best_points(sailed: Score, worth: Int) -> Int {
  if sailed.status is :disqualified { sailed.points.units } else { min(sailed.points.units, worth) }
}

// Only the points change, and the score says how just when they do.
spec fn is_better_of(score: Score, sailed: Score, award: Award) -> Bool {
  score.points.units == best_points(sailed, award.points.units + award.penalty.units)
    and if score.points == sailed.points {
      score == sailed
    } else {
      is_no_worse(score, sailed)
        and score.redress is some(shown)
        and shown.award == award
        and shown.points_as_sailed == sailed.points
    }
}

pub spec fn is_no_worse(score: Score, than: Score) -> Bool {
  score.points <= than.points
    and score.status == than.status
    and score.boat == than.boat
    and score.is_discardable == than.is_discardable
}

// Whether `offer` is the same as the one before it, if there was one.
pub spec fn keeps(offer: Offer, before: Offer) -> Bool { before is :nothing or offer == before }

spec fn is_always_averaged(scores: [Score], offers: [Offer], other: Int) -> Bool {
  scores.get(other) is some(score)
    and score.boat is not none
    and offers.get(other) is not some(:average(_))
}

spec fn has_average(scores: [Score], offers: [Offer], other: Int) -> Bool {
  scores.get(other) is some(score)
    and score.boat is not none
    and offers.get(other) is some(:average(_))
}

// The sailor's other races with `average` redress go into the average for `race` only if they help.
spec fn may_be_averaged(scores: [Score], offers: [Offer], race: Int, other: Int) -> Bool {
  other != race and has_average(scores, offers, other)
}

spec fn points_averaged(scores: [Score], offers: [Offer], other: Int) -> Int {
  sailed = scores.get(other) else return 0
  if offers.get(other) is some(:award(award)) {
    best_points(sailed, award.points.units + award.penalty.units)
  } else {
    sailed.points.units
  }
}

// Adding scores best first, while each is lower than the average so far, adds just those that are
// lower than the final average.
spec fn is_averaged(tally: Tally, scores: [Score], offers: [Offer], race: Int, other: Int) -> Bool {
  is_always_averaged(scores, offers, other)
    or (may_be_averaged(scores, offers, race, other)
      and is_below(points_averaged(scores, offers, other), tally))
}

spec fn is_below(points: Int, tally: Tally) -> Bool { points * tally.races < tally.sum }

// Whether `tally` is what's averaged for `race`, out of the races before `end`. If there's no race
// to begin with, it's the best of those that may be averaged.
spec fn is_tally(tally: Tally, scores: [Score], offers: [Offer], race: Int, end: Int) -> Bool {
  basis = range_list(0, end)
  if basis.any(i => is_always_averaged(scores, offers, i)) {
    tally.races == basis.count(i => is_averaged(tally, scores, offers, race, i))
      and tally.sum == basis.sum(i => {
        if is_averaged(tally, scores, offers, race, i) {
          points_averaged(scores, offers, i)
        } else {
          0
        }
      })
  } else if basis.any(i => may_be_averaged(scores, offers, race, i)) {
    tally.races == 1
      and any i in 0..end {
        may_be_averaged(scores, offers, race, i) and tally.sum == points_averaged(scores, offers, i)
      }
      and every i in 0..end {
        if may_be_averaged(scores, offers, race, i) {
          tally.sum <= points_averaged(scores, offers, i)
        }
      }
  } else {
    tally.races == 0
  }
}

spec fn is_average(award: Award, tally: Tally, round_to: Rounding) -> Bool {
  award.grounds is :average(shown_sum, shown_races, shown_rounding)
    and shown_sum.units == tally.sum
    and shown_races == tally.races
    and shown_rounding == round_to
    and absences.is_nearest(award.points.units, tally.sum, tally.races, round_to.hundredths)
}

// Whether `score` is what redress makes of the sailor's score in the race at index `race`.
pub spec fn is_redressed(
  score: Score,
  scores: [Score],
  offers: [Offer],
  race: Int,
  settings: AverageSettings,
) -> Bool {
  opaque
  sailed = scores.get(race) else return false
  offer = offers.get(race) else return false
  match offer {
    :nothing => score == sailed
    :award(award) => is_better_of(score, sailed, award)
    :average(penalty) => {
      end = if settings.average_of is :earlier_races { race } else { scores.size }
      any tally: Tally {
        is_tally(tally, scores, offers, race, end)
          and if tally.races == 0 {
            score == sailed
          } else {
            any award: Award {
              is_average(award, tally, settings.round_to)
                and award.penalty == penalty
                and is_better_of(score, sailed, award)
            }
          }
      }
    }
  }
}

fn better_of(sailed: Score, award: Award) -> Score {
  claim is_better_of(result, sailed, award)

  points = award.points + award.penalty
  if sailed.status is :disqualified or points >= sailed.points { return sailed }
  Score { ..sailed, points, redress: Improvement { award, points_as_sailed: sailed.points } }
}

// The scores that go into an average. `sum` is in hundredths.
data Tally { sum: Int, races: Int }

// Begins with `always`, and adds each of `best_first` while it's lower than the average so far.
fn lowest_tally(always: [Points?], best_first: [Points]) -> Tally {
  proved require is_best_first(best_first)

  claim is_lowest(result, always, best_first)

  var tally = Tally {
    sum: always.sum(points => points?.units else 0),
    races: always.count(points => points is not none),
  }

  spec begun = tally
  for at, points in best_first {
    // A score that lowered the average is still below it.
    invariant has_added(tally, begun, best_first, at)

    if tally.races > 0 and points.units * tally.races >= tally.sum { break }
    tally = Tally { sum: tally.sum + points.units, races: tally.races + 1 }
  }

  proof stops_at_the_lowest(tally, begun, always, best_first)
  tally
}

// Has a tally for each race with `average` redress.
fn tallies(scores: [Score], offers: [Offer], average_of: Basis) -> List<Tally?> {
  require offers.size == scores.size

  claim result.size == scores.size
  claim every race, offer in offers {
    if offer is :average(_) {
      result[race] is some(tally)
        and is_tally(
          tally,
          scores,
          offers,
          race,
          if average_of is :earlier_races { race } else { scores.size },
        )
    }
  }

  always: List<Points?> = List.filled_by(scores.size, i => {
    if scores[i].boat is none { return none }
    match offers[i] {
      :nothing => scores[i].points
      :award(award) => better_of(scores[i], award).points
      :average(_) => none
    }
  })

  best_first = List
    .filled_by(scores.size, i => i)
    .filter(i => scores[i].boat is not none and offers[i] is :average(_))
    .sorted_by(i => scores[i].points)

  List.filled_by(scores.size, race => {
    if offers[race] is not :average(_) { return none }
    end = if average_of is :earlier_races { race } else { scores.size }
    others = best_first.filter(i => i < end and i != race).map(i => scores[i].points)
    tally = lowest_tally(always[..end], others)
    proof lowest_is_the_tally(tally, always, best_first, others, scores, offers, race, end)
    tally
  })
}

fn average_award(tally: Tally, penalty: Points, round_to: Rounding) -> Award {
  claim is_average(result, tally, round_to) and result.penalty == penalty

  points = Points.units(absences.rounded_average(tally.sum, tally.races, round_to.hundredths))
  Award { grounds: :average(Points.units(tally.sum), tally.races, round_to), points, penalty }
}

// Takes a sailor's scores as sailed, and what they're offered in each of those races.
pub fn apply(scores: [Score], offers: [Offer], settings: AverageSettings) -> List<Score> {
  require offers.size == scores.size

  claim result.size == scores.size
  claim every i, score in result { is_redressed(score, scores, offers, i, settings) }

  // Redress never costs a sailor points, and never does better than a win.
  claim every i, sailed in scores {
    is_no_worse(result[i], sailed)
      and (result[i] == sailed or (offers[i] is not :nothing and result[i].points >= 1))
  }

  averaged = tallies(scores, offers, settings.average_of)
  List.filled_by(scores.size, i => match offers[i] {
    :award(award) => better_of(scores[i], award)
    :average(penalty) if averaged[i] is some(tally) and tally.races > 0 =>
      better_of(scores[i], average_award(tally, penalty, settings.round_to))
    :average(_) | :nothing => scores[i]
  })
}
