// What an excused absence earns.
part proofs/absences, proofs/better_averages

import json { Json }
import ./discards
import ./places { Points }
import ./redress
import ./scorecards { Score }

pub type Basis = all_races | earlier_races

// How many of a season's races, from its first, an average for the one at index `race` draws on.
pub fn Basis.races_covered(self, race: Size, season_size: Size) -> Size {
  match self {
    :all_races => season_size
    :earlier_races => race
  }
}

pub table Rounding | hundredths: Int {
  hundredth        | 1
  tenth            | 10
  whole            | 100
}

pub type MinRaces = Int where it >= 1
pub type MaxAveraged = Int where it >= 0
pub type AddedPoints = Points where 0 <= it <= 10

pub data AverageSettings {
  average_of: Basis = :all_races,
  includes_unexcused: Bool = false,  // whether unexcused absences go into the average
  min_races_sailed: MinRaces = 1,
  max_averaged: MaxAveraged? = none,  // how many of a sailor's absences may earn it
  round_to: Rounding = :tenth,
  added_points: AddedPoints = 0,  // what an absence costs on top of the rounded average
}

pub AverageSettings is Json { writes_null = true }

// Whether `average` is the multiple of `step` that's nearest to `sum / count`, with a half rounded
// up.
pub spec fn is_nearest(average: Int, sum: Int, count: Int, step: Int) -> Bool {
  average % step == 0 and (2 * average - step) * count <= 2 * sum < (2 * average + step) * count
}

spec fn races_considered(scores: [Score], race: Int, settings: AverageSettings) -> [Score] {
  if settings.average_of is :earlier_races and 0 <= race <= scores.size {
    scores[..race]
  } else {
    scores
  }
}

pub spec fn has_sailed_enough(scores: [Score], race: Int, settings: AverageSettings) -> Bool {
  races_considered(scores, race, settings).count(score => score.boat is not none)
    >= settings.min_races_sailed
}

spec fn races_averaged(scores: [Score], race: Int, settings: AverageSettings) -> [Score] {
  races_considered(scores, race, settings).filter(score => {
    score.boat is not none or (score.status is :absent and settings.includes_unexcused)
  })
}

pub spec fn is_average(
  points: Points,
  scores: [Score],
  race: Int,
  settings: AverageSettings,
) -> Bool {
  counted = races_averaged(scores, race, settings)
  is_nearest(
    points.units,
    counted.sum(score => score.points.units),
    counted.size,
    settings.round_to.hundredths,
  )
}

// What an absence that earns `average` scores, in hundredths.
spec fn points_earned(average: Points, unexcused: Points, settings: AverageSettings) -> Int {
  min(average.units + settings.added_points.units, unexcused.units)
}

// Whether `awarded` is what the settings make of `scores`, in which an excused absence costs the
// same as any other.
pub spec fn are_awarded(awarded: [Score], scores: [Score], settings: AverageSettings) -> Bool {
  opaque
  awarded.size == scores.size
    and every i in 0..scores.size { is_awarded(awarded[i], scores, i, settings) }
    and keeps_limit(awarded, settings.max_averaged)
    and favors_the_best(awarded, scores, settings)
}

spec fn is_awarded(awarded: Score, scores: [Score], race: Int, settings: AverageSettings) -> Bool {
  score = scores.get(race) else return false
  if score.status is not :excused { return awarded == score }
  awarded.boat == score.boat
    and awarded.is_discardable == score.is_discardable
    and match awarded.status {
      :excused => has_sailed_enough(scores, race, settings) and any average: Points {
        is_average(average, scores, race, settings)
          and awarded.points.units == points_earned(average, score.points, settings)
      }
      :excused_too_few_races =>
        not has_sailed_enough(scores, race, settings) and awarded.points == score.points
      :excused_over_limit =>
        has_sailed_enough(scores, race, settings) and awarded.points == score.points
      else => false
    }
}

// No more absences earn the average than the limit allows, and none is over it until that many
// have.
spec fn keeps_limit(awarded: [Score], max_averaged: MaxAveraged?) -> Bool {
  earned = awarded.count(score => score.status is :excused)
  eligible = awarded.count(score => score.status is :excused | :excused_over_limit)
  earned == if max_averaged is some(limit) { min(limit, eligible) } else { eligible }
}

// An absence that's over the limit had a worse average than each that earned one, or the same and
// came later. Added points don't come into it.
spec fn favors_the_best(awarded: [Score], scores: [Score], settings: AverageSettings) -> Bool {
  every over in 0..awarded.size {
    awarded[over].status is not :excused_over_limit or any missed: Points {
      is_average(missed, scores, over, settings) and every i, score in awarded {
        score.status is not :excused or any own: Points {
          is_average(own, scores, i, settings) and (own < missed or (own == missed and i < over))
        }
      }
    }
  }
}

// Each score is from 1 to `limit` points. That's a whole number, so that rounding can't pass it.
pub spec fn are_within(scores: [Score], limit: Int) -> Bool {
  every score in scores { 100 <= score.points.units <= 100 * limit }
}

pub fn rounded_average(sum: Int, count: Int, step: Int) -> Int {
  require sum >= 0, count >= 1, step >= 1

  claim is_nearest(result, sum, count, step)

  (2 * sum + step * count) / (2 * step * count) * step
}

fn AverageSettings.averages_in(self, score: Score) -> Bool {
  score.boat is not none or (@includes_unexcused and score.status is :absent)
}

// The sailor's average for the race at index `race`, or none if they've sailed too few.
fn average_for(scores: [Score], race: Size, settings: AverageSettings) -> Points? {
  claim (result is not none) == has_sailed_enough(scores, race, settings)
  claim if result is some(average) { is_average(average, scores, race, settings) }
  claim every limit: Int {
    if are_within(scores, limit) and result is some(average) { 100 <= average.units <= 100 * limit }
  }

  basis = scores[..settings.average_of.races_covered(race, scores.size)]
  if basis.count(score => score.boat is not none) < settings.min_races_sailed { return none }

  sum = basis.sum(score => if settings.averages_in(score) { score.points.units } else { 0 })
  count = basis.count(score => settings.averages_in(score))
  rounded = rounded_average(sum, count, settings.round_to.hundredths)
  prove every limit: Int {
    if are_within(scores, limit) { 100 <= rounded <= 100 * limit }
  } by {
    sum_is_within(basis, settings, limit)
    rounding_is_within(rounded, sum, count, settings.round_to, limit)
  }

  Points.units(rounded)
}

// How many absences come before this one for the places that `max_averaged` allows. The best
// averages go first. If the earliest did, being excused once more could cost a sailor points.
fn absences_ahead(averages: [Points?], own: Points, race: Size) -> Int {
  claim result == position(averages, own, race)

  averages[..race].count(average => average is some(other) and other <= own)
    + averages[race..].count(average => average is some(other) and other < own)
}

// Takes a sailor's scores, in which an excused absence costs the same as any other, and gives
// their average and the added points to those that earn it.
pub fn award_averages(scores: [Score], settings: AverageSettings) -> List<Score> {
  proved require every score in scores { score.status is not :excused_over_limit }

  claim are_awarded(result, scores, settings)
  claim result.size == scores.size
  claim every i, score in scores { score.status is :excused or result[i] == score }
  claim every i, score in scores { result[i].is_discardable == score.is_discardable }
  claim every limit: Int {
    if are_within(scores, limit) { are_within(result, limit) }
  }

  // Being excused never costs more than staying away.
  claim every i, score in scores { result[i].points <= score.points }

  // That ceiling holds back only the added points, and never the average.
  claim every limit: Int {
    if settings.added_points == 0 and are_within(scores, limit) {
      every i, score in result {
        if score.status is :excused and scores[i].points.units == 100 * limit {
          is_average(score.points, scores, i, settings)
        }
      }
    }
  }

  averages = List.filled_by(scores.size, i => {
    if scores[i].status is :excused { average_for(scores, i, settings) } else { none }
  })

  awarded = List.filled_by(scores.size, i => {
    score = scores[i]
    if score.status is not :excused { return score }
    average = averages[i] else return Score { ..score, status: :excused_too_few_races }
    if settings.max_averaged is some(limit) and absences_ahead(averages, average, i) >= limit {
      return Score { ..score, status: :excused_over_limit }
    }

    // Being excused never costs more than staying away unexcused.
    Score { ..score, points: min(average + settings.added_points, score.points) }
  })

  proof positions_keep_limit(awarded, averages, settings.max_averaged)
  proof positions_favor_the_best(awarded, averages, scores, settings)
  awarded
}
