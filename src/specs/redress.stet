// What redress has to do to a sailor's scores. The claims in redress.stet are in these terms, which
// call none of its code. Points are in hundredths.
part of redress

spec fn best_points(sailed: Score, worth: Int) -> Int {
  if sailed.status is :disqualified { sailed.points.units } else { min(sailed.points.units, worth) }
}

// Only the points change, and the score says how just when they do.
spec fn is_better_of(score: Score, sailed: Score, award: Award) -> Bool {
  score.points.units == best_points(sailed, award.points.units + award.penalty.units)
    and if score.points == sailed.points {
      score == sailed
    } else {
      is_no_worse(score, sailed)
        and score.redress is some(shown)
        and shown.award == award
        and shown.points_as_sailed == sailed.points
    }
}

pub spec fn is_no_worse(score: Score, than: Score) -> Bool {
  score.points <= than.points
    and score.status == than.status
    and score.boat == than.boat
    and score.is_discardable == than.is_discardable
}

// Whether an offer that was made `before` still stands. Where there was none, any offer will do.
pub spec fn keeps_earlier_offer(offer: Offer, before: Offer) -> Bool {
  before is :nothing or offer == before
}

spec fn is_always_averaged(scores: [Score], offers: [Offer], other: Int) -> Bool {
  scores.get(other) is some(score)
    and score.boat is not none
    and offers.get(other) is not some(:average(_))
}

spec fn has_average(scores: [Score], offers: [Offer], other: Int) -> Bool {
  scores.get(other) is some(score)
    and score.boat is not none
    and offers.get(other) is some(:average(_))
}

// The sailor's other races with `average` redress go into the average for `race` only if they help.
spec fn may_be_averaged(scores: [Score], offers: [Offer], race: Int, other: Int) -> Bool {
  other != race and has_average(scores, offers, other)
}

spec fn points_averaged(scores: [Score], offers: [Offer], other: Int) -> Int {
  sailed = scores.get(other) else return 0
  if offers.get(other) is some(:award(award)) {
    best_points(sailed, award.points.units + award.penalty.units)
  } else {
    sailed.points.units
  }
}

// Adding scores best first, while each is lower than the average so far, adds just those that are
// lower than the final average.
spec fn is_averaged(tally: Tally, scores: [Score], offers: [Offer], race: Int, other: Int) -> Bool {
  is_always_averaged(scores, offers, other)
    or (may_be_averaged(scores, offers, race, other)
      and is_below(points_averaged(scores, offers, other), tally))
}

spec fn is_below(points: Int, tally: Tally) -> Bool { points * tally.races < tally.sum }

// Whether `tally` is what's averaged for `race`, out of the races before `end`. If there's no race
// to begin with, it's the best of those that may be averaged.
spec fn is_tally(tally: Tally, scores: [Score], offers: [Offer], race: Int, end: Int) -> Bool {
  basis = range_list(0, end)
  if basis.any(i => is_always_averaged(scores, offers, i)) {
    tally.races == basis.count(i => is_averaged(tally, scores, offers, race, i))
      and tally.sum == basis.sum(i => {
        if is_averaged(tally, scores, offers, race, i) {
          points_averaged(scores, offers, i)
        } else {
          0
        }
      })
  } else if basis.any(i => may_be_averaged(scores, offers, race, i)) {
    tally.races == 1
      and any i in 0..end {
        may_be_averaged(scores, offers, race, i) and tally.sum == points_averaged(scores, offers, i)
      }
      and every i in 0..end {
        if may_be_averaged(scores, offers, race, i) {
          tally.sum <= points_averaged(scores, offers, i)
        }
      }
  } else {
    tally.races == 0
  }
}

spec fn is_average(award: Award, tally: Tally, round_to: Rounding) -> Bool {
  award.grounds is :average(shown_sum, shown_races, shown_rounding)
    and shown_sum.units == tally.sum
    and shown_races == tally.races
    and shown_rounding == round_to
    and absences.is_nearest(award.points.units, tally.sum, tally.races, round_to.hundredths)
}

// Whether `score` is what redress makes of the sailor's score in the race at index `race`.
pub spec fn is_redressed(
  score: Score,
  scores: [Score],
  offers: [Offer],
  race: Int,
  settings: AverageSettings,
) -> Bool {
  opaque
  sailed = scores.get(race) else return false
  offer = offers.get(race) else return false
  match offer {
    :nothing => score == sailed
    :award(award) => is_better_of(score, sailed, award)
    :average(penalty) => {
      end = if settings.average_of is :earlier_races { race } else { scores.size }
      any tally: Tally {
        is_tally(tally, scores, offers, race, end)
          and if tally.races == 0 {
            score == sailed
          } else {
            any award: Award {
              is_average(award, tally, settings.round_to)
                and award.penalty == penalty
                and is_better_of(score, sailed, award)
            }
          }
      }
    }
  }
}
