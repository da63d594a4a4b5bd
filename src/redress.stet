// What redress is worth to a sailor. It's kept apart from a race's results, and so moves no boat.
import ./places { Points, Seconds }
import ./scorecards { Score }

// Where a figure comes from, so that a sailor can check it.
pub type Grounds = points | time(seconds: Int, corrected: Seconds)

// It's worth `points`, plus the boat's `penalty` points.
pub data Award { grounds: Grounds, points: Points, penalty: Points }

// What a boat's redress offers to each of its crew.
pub type Offer = nothing | award(Award)

pub data Improvement { award: Award, points_as_sailed: Points }

fn better_of(sailed: Score, award: Award) -> Score {
  points = award.points + award.penalty
  if sailed.status is :disqualified or points >= sailed.points { return sailed }
  Score { ..sailed, points, redress: Improvement { award, points_as_sailed: sailed.points } }
}

// Takes a sailor's scores as sailed, and what they're offered in each of those races.
pub fn apply(scores: [Score], offers: [Offer]) -> List<Score> {
  require offers.size == scores.size

  List.filled_by(scores.size, i => match offers[i] {
    :nothing => scores[i]
    :award(award) => better_of(scores[i], award)
  })
}
