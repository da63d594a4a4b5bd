// What redress is worth to a sailor. It's kept apart from a race's results, and so moves no boat.
import ./absences { AverageSettings, Rounding }
import ./places { Points, Seconds }
import ./scorecards { Score }

// Where a figure comes from, so that a sailor can check it.
pub type Grounds =
  | points
  | time(seconds: Int, corrected: Seconds)
  | average(sum: Points, races: Int, round_to: Rounding)

// It's worth `points`, plus the boat's `penalty` points.
pub data Award { grounds: Grounds, points: Points, penalty: Points }

// What a boat's redress offers to each of its crew. An average is each sailor's own.
pub type Offer = nothing | award(Award) | average(penalty: Points)

pub data Improvement { award: Award, points_as_sailed: Points }

fn better_of(sailed: Score, award: Award) -> Score {
  points = award.points + award.penalty
  if sailed.status is :disqualified or points >= sailed.points { return sailed }
  Score { ..sailed, points, redress: Improvement { award, points_as_sailed: sailed.points } }
}

// `points` has what each of the sailor's races adds to their average, or none if it's left out.
fn average_for(
  points: [Points?],
  race: Size,
  penalty: Points,
  settings: AverageSettings,
) -> Award? {
  basis = if settings.average_of is :earlier_races { points[..race] } else { points }
  races = basis.count(score => score is not none)
  if races == 0 { return none }
  sum = basis.sum(score => score?.units else 0)
  average = Points.units(absences.rounded_average(sum, races, settings.round_to.hundredths))
  Award { grounds: :average(Points.units(sum), races, settings.round_to), points: average, penalty }
}

// Takes a sailor's scores as sailed, and what they're offered in each of those races. An average
// includes the other kinds of redress, so those go first.
pub fn apply(scores: [Score], offers: [Offer], settings: AverageSettings) -> List<Score> {
  require offers.size == scores.size

  awarded = List.filled_by(scores.size, i => {
    if offers[i] is :award(award) { better_of(scores[i], award) } else { scores[i] }
  })

  averaged: List<Points?> = List.filled_by(scores.size, i => {
    if scores[i].boat is none or offers[i] is :average(_) { none } else { awarded[i].points }
  })

  List.filled_by(scores.size, i => {
    if offers[i] is :average(penalty)
        and average_for(averaged, i, penalty, settings) is some(award) {
      better_of(scores[i], award)
    } else {
      awarded[i]
    }
  })
}
