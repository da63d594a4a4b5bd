// Why an average stays in range, and why giving one to each absence that has fewer than
// `max_averaged` ahead of it gives out just that many, best first.
part of absences

proof fn sum_is_within(scores: [Score], settings: AverageSettings, limit: Int) {
  spec count = scores.count(score => settings.averages_in(score))
  claim if are_within(scores, limit) {
    100 * count
      <= scores.sum(score => if settings.averages_in(score) { score.points.units } else { 0 })
      <= 100 * limit * count
  }

  if scores.size > 0 { sum_is_within(scores[..scores.size - 1], settings, limit) }
}

proof fn rounding_is_within(average: Int, sum: Int, count: Int, round_to: Rounding, limit: Int) {
  require count >= 1, is_nearest(average, sum, count, round_to.hundredths)

  claim if sum <= 100 * limit * count { average <= 100 * limit }
  claim if sum >= 100 * count { average >= 100 }
}

// How many averages come before `own`, if it's at index `race`.
spec fn position(averages: [Points?], own: Points, race: Int) -> Int {
  if not (0 <= race <= averages.size) { return 0 }
  averages[..race].count(average => average is some(other) and other <= own)
    + averages[race..].count(average => average is some(other) and other < own)
}

spec fn is_among_first(averages: [Points?], race: Int, limit: Int) -> Bool {
  0 <= race < averages.size
    and averages[race] is some(own)
    and position(averages, own, race) < limit
}

spec fn follows_positions(
  awarded: [Score],
  averages: [Points?],
  max_averaged: MaxAveraged?,
) -> Bool {
  awarded.size == averages.size and every i, score in awarded {
    (score.status is :excused | :excused_over_limit) == (averages[i] is not none)
      and (score.status is :excused)
        == if max_averaged is some(limit) {
          is_among_first(averages, i, limit)
        } else {
          averages[i] is not none
        }
  }
}

// `race` may be just past the end, for an average that's about to be added.
proof fn better_comes_first(averages: [Points?], at: Int, better: Points, race: Int, own: Points) {
  require 0 <= at <= averages.size, 0 <= race <= averages.size
  require better < own or (better == own and at < race)

  claim position(averages, better, at) <= position(averages, own, race)
  claim if at < averages.size and averages[at] == better {
    position(averages, better, at) < position(averages, own, race)
  }

  if averages.size > 0 {
    spec n = averages.size - 1
    spec rest = averages[..n]
    if better < own or min(at, n) < min(race, n) {
      better_comes_first(rest, min(at, n), better, min(race, n), own)
    }
  }
}

proof fn position_with_last(averages: [Points?], own: Points, race: Int) {
  require averages.size > 0, 0 <= race <= averages.size

  spec n = averages.size - 1
  claim position(averages, own, race)
    == position(averages[..n], own, min(race, n))
      + if averages[n] is some(last) and (last < own or (last == own and race > n)) { 1 } else { 0 }
}

spec fn count_among_first(averages: [Points?], races: Int, limit: Int) -> Int {
  range_list(0, races).count(i => is_among_first(averages, i, limit))
}

// The last average takes one of the first `limit` positions from the others, or else changes
// nothing.
proof fn positions_have_no_gaps(averages: [Points?], limit: Int) {
  require limit >= 0

  claim count_among_first(averages, averages.size, limit)
    == min(limit, averages.count(average => average is not none))

  if averages.size > 0 {
    spec n = averages.size - 1
    spec rest = averages[..n]
    spec left = if is_among_first(averages, n, limit) { limit - 1 } else { limit }
    if averages[n] is some(last) { position_with_last(averages, last, n) }

    prove every i in 0..n {
      is_among_first(averages, i, limit) == is_among_first(rest, i, left)
    } by {
      others_move_down(averages, i, limit)
    }

    positions_have_no_gaps(rest, left)
    prove count_among_first(averages, n, limit) == count_among_first(rest, n, left)
  }
}

proof fn others_move_down(averages: [Points?], race: Int, limit: Int) {
  require 0 <= race < averages.size - 1

  spec n = averages.size - 1
  claim is_among_first(averages, race, limit) == is_among_first(
    averages[..n],
    race,
    if is_among_first(averages, n, limit) { limit - 1 } else { limit },
  )

  if averages[race] is some(own) {
    if averages[n] is some(last) {
      if own <= last {
        better_comes_first(averages[..n], race, own, n, last)
      } else {
        // The same holds with the two races swapped.
        better_comes_first(averages[..n], n, last, race, own)
      }
    }
  }
}

proof fn positions_keep_limit(awarded: [Score], averages: [Points?], max_averaged: MaxAveraged?) {
  require follows_positions(awarded, averages, max_averaged)

  claim keeps_limit(awarded, max_averaged)

  prove awarded.count(score => score.status is :excused | :excused_over_limit)
    == averages.count(average => average is not none)

  if max_averaged is some(limit) { positions_have_no_gaps(averages, limit) }
}

proof fn positions_favor_the_best(
  awarded: [Score],
  averages: [Points?],
  scores: [Score],
  settings: AverageSettings,
) {
  require follows_positions(awarded, averages, settings.max_averaged)
  require every i, average in averages {
    average is not some(own) or is_average(own, scores, i, settings)
  }

  claim favors_the_best(awarded, scores, settings)

  prove every over in 0..awarded.size {
    if awarded[over].status is :excused_over_limit and averages[over] is some(missed) {
      every i, score in awarded {
        score.status is not :excused
          or (averages[i] is some(own) and (own < missed or (own == missed and i < over)))
      }
    }
  } by {
    if averages[over] is some(missed) {
      prove every i, score in awarded {
        score.status is not :excused
          or (averages[i] is some(own) and (own < missed or (own == missed and i < over)))
      } by {
        if averages[i] is some(own) and (missed < own or (missed == own and over < i)) {
          better_comes_first(averages, over, missed, i, own)
        }
      }
    }
  }
}
