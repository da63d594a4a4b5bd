// What an excused absence earns.
import json { Json }
import ./places { Points }
import ./scorecards { Score }

pub type Basis = all_races | earlier_races

pub table Rounding | hundredths: Int {
  hundredth        | 1
  tenth            | 10
  whole            | 100
}

pub type MinRaces = Int where it >= 1
pub type MaxAveraged = Int where it >= 0

pub data AverageSettings {
  average_of: Basis = :all_races,
  includes_unexcused: Bool = false,  // whether unexcused absences go into the average
  min_races_sailed: MinRaces = 1,
  max_averaged: MaxAveraged? = none,  // how many of a sailor's absences may earn it
  round_to: Rounding = :tenth,
}

pub AverageSettings is Json { writes_null = true }

// Whether `average` is the multiple of `step` that's nearest to `sum / count`, with a half rounded
// up.
spec fn is_nearest(average: Int, sum: Int, count: Int, step: Int) -> Bool {
  average % step == 0 and (2 * average - step) * count <= 2 * sum < (2 * average + step) * count
}

spec fn races_considered(scores: [Score], race: Int, settings: AverageSettings) -> [Score] {
  if settings.average_of is :earlier_races and 0 <= race <= scores.size {
    scores[..race]
  } else {
    scores
  }
}

pub spec fn has_sailed_enough(scores: [Score], race: Int, settings: AverageSettings) -> Bool {
  races_considered(scores, race, settings).count(score => score.boat is not none)
    >= settings.min_races_sailed
}

pub spec fn is_average(
  points: Points,
  scores: [Score],
  race: Int,
  settings: AverageSettings,
) -> Bool {
  counted = races_considered(scores, race, settings).filter(score => {
    score.boat is not none or (score.status is :absent and settings.includes_unexcused)
  })

  is_nearest(
    points.units,
    counted.sum(score => score.points.units),
    counted.size,
    settings.round_to.hundredths,
  )
}

// `limit` is a whole number of points, so that rounding can't pass it.
pub spec fn are_within(scores: [Score], limit: Int) -> Bool {
  every score in scores { score.points.units <= 100 * limit }
}

fn rounded_average(sum: Int, count: Int, step: Int) -> Int {
  require sum >= 0, count >= 1, step >= 1

  claim is_nearest(result, sum, count, step)

  (2 * sum + step * count) / (2 * step * count) * step
}

fn AverageSettings.averages_in(self, score: Score) -> Bool {
  score.boat is not none or (@includes_unexcused and score.status is :absent)
}

// The sailor's average for the race at index `race`, or none if they've sailed too few.
fn average_for(scores: [Score], race: Size, settings: AverageSettings) -> Points? {
  claim (result is not none) == has_sailed_enough(scores, race, settings)
  claim if result is some(average) { is_average(average, scores, race, settings) }
  claim every limit: Int {
    if are_within(scores, limit) and result is some(average) { average.units <= 100 * limit }
  }

  basis = if settings.average_of is :earlier_races { scores[..race] } else { scores }
  if basis.count(score => score.boat is not none) < settings.min_races_sailed { return none }

  sum = basis.sum(score => if settings.averages_in(score) { score.points.units } else { 0 })
  count = basis.count(score => settings.averages_in(score))
  rounded = rounded_average(sum, count, settings.round_to.hundredths)
  prove every limit: Int {
    if are_within(scores, limit) { rounded <= 100 * limit }
  } by {
    sum_is_within(basis, settings, limit)
    rounding_is_within(rounded, sum, count, settings.round_to, limit)
  }

  Points.units(rounded)
}

proof fn sum_is_within(scores: [Score], settings: AverageSettings, limit: Int) {
  claim if are_within(scores, limit) {
    scores.sum(score => if settings.averages_in(score) { score.points.units } else { 0 })
      <= 100 * limit * scores.count(score => settings.averages_in(score))
  }

  if scores.size > 0 { sum_is_within(scores[..scores.size - 1], settings, limit) }
}

proof fn rounding_is_within(average: Int, sum: Int, count: Int, round_to: Rounding, limit: Int) {
  require count >= 1, is_nearest(average, sum, count, round_to.hundredths)

  claim if sum <= 100 * limit * count { average <= 100 * limit }
}

// How many absences come before this one for the places that `max_averaged` allows. The best
// averages go first. If the earliest did, being excused once more could cost a sailor points.
fn absences_ahead(averages: [Points?], own: Points, race: Size) -> Int {
  averages[..race].count(average => average is some(other) and other <= own)
    + averages[race..].count(average => average is some(other) and other < own)
}

// Takes a sailor's scores, in which an excused absence costs the same as any other, and gives
// their average to those that earn it.
pub fn award_averages(scores: [Score], settings: AverageSettings) -> List<Score> {
  claim result.size == scores.size
  claim every i, score in scores { score.status is :excused or result[i] == score }
  claim every i, score in scores { result[i].is_discardable == score.is_discardable }
  claim every i, score in scores {
    if score.status is :excused {
      match result[i].status {
        :excused => has_sailed_enough(scores, i, settings)
          and is_average(result[i].points, scores, i, settings)
        :excused_too_few_races =>
          not has_sailed_enough(scores, i, settings) and result[i].points == score.points
        :excused_over_limit =>
          settings.max_averaged is not none and result[i].points == score.points
        else => false
      }
    }
  }

  claim every limit: Int {
    if are_within(scores, limit) { are_within(result, limit) }
  }

  averages = List.filled_by(scores.size, i => {
    if scores[i].status is :excused { average_for(scores, i, settings) } else { none }
  })

  List.filled_by(scores.size, i => {
    score = scores[i]
    if score.status is not :excused { return score }
    average = averages[i] else return Score { ..score, status: :excused_too_few_races }
    if settings.max_averaged is some(limit) and absences_ahead(averages, average, i) >= limit {
      return Score { ..score, status: :excused_over_limit }
    }

    Score { ..score, points: average }
  })
}
