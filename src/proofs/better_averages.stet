// Why better scores never make a sailor's excused absences cost more in all, though under
// `max_averaged` they may change which of them earn the average.
part of absences

spec fn are_no_worse(ours: [Score], theirs: [Score]) -> Bool {
  ours.size == theirs.size and every i, score in ours { redress.is_no_worse(score, theirs[i]) }
}

proof fn better_scores_sum_to_less(ours: [Score], theirs: [Score], settings: AverageSettings) {
  require are_no_worse(ours, theirs)

  claim ours.count(score => score.boat is not none) == theirs.count(score => score.boat is not none)
  claim ours.count(score => settings.averages_in(score))
    == theirs.count(score => settings.averages_in(score))
  claim ours.sum(score => if settings.averages_in(score) { score.points.units } else { 0 })
    <= theirs.sum(score => if settings.averages_in(score) { score.points.units } else { 0 })

  if ours.size > 0 {
    better_scores_sum_to_less(ours[..ours.size - 1], theirs[..ours.size - 1], settings)
  }
}

proof fn rounding_keeps_order(
  low: Int,
  high: Int,
  low_sum: Int,
  high_sum: Int,
  count: Int,
  round_to: Rounding,
) {
  require count >= 0, low_sum <= high_sum
  require is_nearest(low, low_sum, count, round_to.hundredths),
    is_nearest(high, high_sum, count, round_to.hundredths)

  claim low <= high
}

proof fn better_scores_average_less(
  ours: [Score],
  theirs: [Score],
  race: Int,
  settings: AverageSettings,
) {
  require are_no_worse(ours, theirs)

  claim has_sailed_enough(ours, race, settings) == has_sailed_enough(theirs, race, settings)
  claim every low: Points {
    every high: Points {
      if is_average(low, ours, race, settings) and is_average(high, theirs, race, settings) {
        low <= high
      }
    }
  } by {
    rounding_keeps_order(
      low.units,
      high.units,
      races_averaged(ours, race, settings).sum(score => score.points.units),
      races_averaged(theirs, race, settings).sum(score => score.points.units),
      races_averaged(ours, race, settings).size,
      settings.round_to,
    )
  }

  better_scores_sum_to_less(
    races_considered(ours, race, settings),
    races_considered(theirs, race, settings),
    settings,
  )
}

// The worst score that an average earned, or `floor` if there's none.
spec fn worst_earned(awarded: [Score], floor: Int) -> Int {
  claim every score in awarded { score.status is not :excused or score.points.units <= result }
  claim result == floor
    or any score in awarded { score.status is :excused and score.points.units == result }

  last = awarded.last() else return floor
  rest = worst_earned(awarded[..awarded.size - 1], floor)
  if last.status is :excused { max(rest, last.points.units) } else { rest }
}

spec fn earned(score: Score, saving: Int) -> Int {
  if score.status is :excused { saving } else { 0 }
}

proof fn savings_add_up(ours: [Score], theirs: [Score], cap: Int, saving: Int) {
  require ours.size == theirs.size
  require every i, score in ours {
    discards.capped(score, cap) + earned(score, saving)
      <= discards.capped(theirs[i], cap) + earned(theirs[i], saving)
  }

  claim discards.capped_total(ours, cap) + saving * ours.count(score => score.status is :excused)
    <= discards.capped_total(theirs, cap) + saving * theirs.count(score => score.status is :excused)

  if ours.size > 0 {
    savings_add_up(ours[..ours.size - 1], theirs[..ours.size - 1], cap, saving)
  }
}

// An absence that's over the limit missed a score no better than any that was earned. The two calls
// show that a race has only one average.
proof fn best_scores_are_earned(
  awarded: [Score],
  scores: [Score],
  settings: AverageSettings,
  over: Int,
  race: Int,
) {
  require are_awarded(awarded, scores, settings), awarded.size == scores.size
  require 0 <= over < scores.size, awarded[over].status is :excused_over_limit
  require 0 <= race < scores.size, awarded[race].status is :excused

  claim every missed: Points {
    if is_average(missed, scores, over, settings) {
      awarded[race].points.units <= points_earned(missed, scores[race].points, settings)
    }
  }

  better_scores_average_less(scores, scores, over, settings)
  better_scores_average_less(scores, scores, race, settings)
}

// As many absences earn the average either way. Each of ours that does saves at least what the
// worst of them saves, and each of theirs that ours doesn't match saves no more than that.
pub proof fn better_scores_are_awarded_less(
  our_awards: [Score],
  ours: [Score],
  their_awards: [Score],
  theirs: [Score],
  settings: AverageSettings,
  absence: Points,
  cap: Int,
) {
  require are_awarded(our_awards, ours, settings), are_awarded(their_awards, theirs, settings)
  require are_no_worse(ours, theirs), every score in their_awards { score.points >= 0 }
  require every i, score in ours {
    score.status is not :excused_over_limit
      and (score.status is not :excused
        or (score.is_discardable and score.points == absence and theirs[i].points == absence))
  }

  claim discards.capped_total(our_awards, cap) <= discards.capped_total(their_awards, cap)

  spec worst = worst_earned(our_awards, 0)
  spec saving = min(absence.units, cap) - min(worst, cap)
  prove every i in 0..ours.size {
    (our_awards[i].status is :excused | :excused_over_limit)
        == (their_awards[i].status is :excused | :excused_over_limit)
      and discards.capped(our_awards[i], cap) + earned(our_awards[i], saving)
        <= discards.capped(their_awards[i], cap) + earned(their_awards[i], saving)
  } by {
    better_scores_average_less(ours, theirs, i, settings)
    if our_awards[i].status is :excused_over_limit and their_awards[i].status is :excused {
      prove every race, score in our_awards {
        if score.status is :excused { score.points <= their_awards[i].points }
      } by {
        best_scores_are_earned(our_awards, ours, settings, i, race)
      }
    }
  }

  prove our_awards.count(score => score.status is :excused | :excused_over_limit)
    == their_awards.count(score => score.status is :excused | :excused_over_limit)
  savings_add_up(our_awards, their_awards, cap, saving)
}
