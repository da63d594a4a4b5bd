// What redress is worth to a sailor. It's kept apart from a race's results, and so moves no boat.
import ./absences { AverageSettings, Rounding }
import ./places { Points, Seconds }
import ./scorecards { Score }

// Where a figure comes from, so that a sailor can check it.
pub type Grounds =
  | points
  | time(seconds: Int, corrected: Seconds)
  | average(sum: Points, races: Int, round_to: Rounding)

// It's worth `points`, plus the boat's `penalty` points.
pub data Award { grounds: Grounds, points: Points, penalty: Points }
  where points >= 1 and penalty >= 0

// What a boat's redress offers to each of its crew. An average is each sailor's own.
pub type Offer = nothing | award(Award) | average(penalty: Points)

pub data Improvement { award: Award, points_as_sailed: Points }

// The claims say what redress has to do in these terms, which call none of the code below. Points
// are in hundredths.
spec fn best_points(sailed: Score, worth: Int) -> Int {
  if sailed.status is :disqualified { sailed.points.units } else { min(sailed.points.units, worth) }
}

// Only the points change, and the score says how just when they do.
spec fn is_better_of(score: Score, sailed: Score, award: Award) -> Bool {
  score.points.units == best_points(sailed, award.points.units + award.penalty.units)
    and if score.points == sailed.points {
      score == sailed
    } else {
      is_no_worse(score, sailed)
        and score.redress is some(shown)
        and shown.award == award
        and shown.points_as_sailed == sailed.points
    }
}

pub spec fn is_no_worse(score: Score, than: Score) -> Bool {
  score.points <= than.points
    and score.status == than.status
    and score.boat == than.boat
    and score.is_discardable == than.is_discardable
}

// Whether `offer` is the same as the one before it, if there was one.
pub spec fn keeps(offer: Offer, before: Offer) -> Bool { before is :nothing or offer == before }

spec fn is_averaged(scores: [Score], offers: [Offer], race: Int) -> Bool {
  scores.get(race) is some(score)
    and score.boat is not none
    and offers.get(race) is not some(:average(_))
}

spec fn points_averaged(scores: [Score], offers: [Offer], race: Int) -> Int {
  sailed = scores.get(race) else return 0
  if not is_averaged(scores, offers, race) { return 0 }
  if offers.get(race) is some(:award(award)) {
    best_points(sailed, award.points.units + award.penalty.units)
  } else {
    sailed.points.units
  }
}

spec fn is_average(award: Award, sum: Int, races: Int, round_to: Rounding) -> Bool {
  award.grounds is :average(shown_sum, shown_races, shown_rounding)
    and shown_sum.units == sum
    and shown_races == races
    and shown_rounding == round_to
    and absences.is_nearest(award.points.units, sum, races, round_to.hundredths)
}

// Whether `score` is what redress makes of the sailor's score in the race at index `race`.
pub spec fn is_redressed(
  score: Score,
  scores: [Score],
  offers: [Offer],
  race: Int,
  settings: AverageSettings,
) -> Bool {
  opaque
  sailed = scores.get(race) else return false
  offer = offers.get(race) else return false
  match offer {
    :nothing => score == sailed
    :award(award) => is_better_of(score, sailed, award)
    :average(penalty) => {
      basis = range_list(0, if settings.average_of is :earlier_races { race } else { scores.size })
      races = basis.count(i => is_averaged(scores, offers, i))
      sum = basis.sum(i => points_averaged(scores, offers, i))
      if races == 0 { return score == sailed }
      any award: Award {
        is_average(award, sum, races, settings.round_to)
          and award.penalty == penalty
          and is_better_of(score, sailed, award)
      }
    }
  }
}

fn better_of(sailed: Score, award: Award) -> Score {
  claim is_better_of(result, sailed, award)

  points = award.points + award.penalty
  if sailed.status is :disqualified or points >= sailed.points { return sailed }
  Score { ..sailed, points, redress: Improvement { award, points_as_sailed: sailed.points } }
}

// `points` has what each of the sailor's races adds to their average, or none if it's left out.
fn average_for(
  points: [Points?],
  race: Size,
  penalty: Points,
  settings: AverageSettings,
) -> Award? {
  require race <= points.size

  spec due = points[..if settings.average_of is :earlier_races { race } else { points.size }]
  spec count = due.count(score => score is not none)
  claim (result is none) == (count == 0)
  claim if result is some(award) {
    is_average(award, due.sum(score => score?.units else 0), count, settings.round_to)
      and award.penalty == penalty
  }

  basis = if settings.average_of is :earlier_races { points[..race] } else { points }
  races = basis.count(score => score is not none)
  if races == 0 { return none }
  sum = basis.sum(score => score?.units else 0)
  average = Points.units(absences.rounded_average(sum, races, settings.round_to.hundredths))
  Award { grounds: :average(Points.units(sum), races, settings.round_to), points: average, penalty }
}

// Takes a sailor's scores as sailed, and what they're offered in each of those races. An average
// includes the other kinds of redress, so those go first.
pub fn apply(scores: [Score], offers: [Offer], settings: AverageSettings) -> List<Score> {
  require offers.size == scores.size

  claim result.size == scores.size
  claim every i, score in result { is_redressed(score, scores, offers, i, settings) }

  // Redress never costs a sailor points, and never does better than a win.
  claim every i, sailed in scores {
    is_no_worse(result[i], sailed)
      and (result[i] == sailed or (offers[i] is not :nothing and result[i].points >= 1))
  }

  awarded = List.filled_by(scores.size, i => {
    if offers[i] is :award(award) { better_of(scores[i], award) } else { scores[i] }
  })

  averaged: List<Points?> = List.filled_by(scores.size, i => {
    if scores[i].boat is none or offers[i] is :average(_) { none } else { awarded[i].points }
  })

  List.filled_by(scores.size, i => {
    if offers[i] is :average(penalty)
        and average_for(averaged, i, penalty, settings) is some(award) {
      better_of(scores[i], award)
    } else {
      awarded[i]
    }
  })
}
