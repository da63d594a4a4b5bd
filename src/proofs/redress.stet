// Why adding scores best first finds the lowest average, and so why more redress never raises one.
part of redress

spec fn is_best_first(other_points: [Points]) -> Bool {
  every j in 0..other_points.size {
    every i in 0..j { other_points[i] <= other_points[j] }
  }
}

// This is `is_tally`, said of the two lists that `lowest_tally` is given.
spec fn is_lowest(tally: Tally, base_points: [Points?], other_points: [Points]) -> Bool {
  if base_points.count(points => points is not none) > 0 {
    tally.races
        == base_points.count(points => points is not none)
          + other_points.count(points => is_below(points.units, tally))
      and tally.sum
        == base_points.sum(points => points?.units else 0)
          + other_points.sum(points => if is_below(points.units, tally) { points.units } else { 0 })
  } else if other_points.size > 0 {
    tally.races == 1
      and tally.sum == other_points[0].units
      and every points in other_points { tally.sum <= points.units }
  } else {
    tally.races == 0
  }
}

// Whether `tally` is `begun` with the first `added` of `other_points`, each of which was due.
spec fn has_added(tally: Tally, begun: Tally, other_points: [Points], added: Int) -> Bool {
  0 <= added <= other_points.size
    and tally.races == begun.races + added
    and tally.sum == begun.sum + other_points[..added].sum(points => points.units)
    and if begun.races == 0 {
      added <= 1
    } else {
      added == 0 or is_below(other_points[added - 1].units, tally)
    }
}

proof fn stops_at_the_lowest(
  tally: Tally,
  begun: Tally,
  base_points: [Points?],
  other_points: [Points],
) {
  spec added = tally.races - begun.races

  require begun.races == base_points.count(points => points is not none)
  require begun.sum == base_points.sum(points => points?.units else 0)
  require is_best_first(other_points), has_added(tally, begun, other_points, added)
  require added == other_points.size
    or (tally.races > 0 and not is_below(other_points[added].units, tally))

  claim is_lowest(tally, base_points, other_points)

  if begun.races > 0 { first_are_below(tally, other_points, added) }
}

proof fn first_are_below(tally: Tally, other_points: [Points], added: Int) {
  require 0 <= added <= other_points.size
  require every i, points in other_points { is_below(points.units, tally) == (i < added) }

  claim other_points.count(points => is_below(points.units, tally)) == added
  claim other_points.sum(points => if is_below(points.units, tally) { points.units } else { 0 })
    == other_points[..added].sum(points => points.units)

  if other_points.size > 0 {
    first_are_below(tally, other_points[..other_points.size - 1], min(added, other_points.size - 1))
  }
}

spec fn are_base_points(base_points: [Points?], scores: [Score], offers: [Offer]) -> Bool {
  every i, points in base_points {
    (points is not none) == is_always_averaged(scores, offers, i)
      and (points is not some(own) or own.units == points_averaged(scores, offers, i))
  }
}

// Sorting the races changes neither how many are below the average nor their sum.
proof fn lowest_is_the_tally(
  tally: Tally,
  base_points: [Points?],
  races_best_first: [Int],
  other_points: [Points],
  scores: [Score],
  offers: [Offer],
  race: Int,
  end: Int,
) {
  require 0 <= end <= scores.size, offers.size == scores.size, base_points.size == scores.size
  require are_base_points(base_points, scores, offers)
  require is_permutation(
    races_best_first,
    range_list(0, scores.size).filter(i => has_average(scores, offers, i)),
  )

  spec chosen = races_best_first.filter(i => i < end and i != race)

  require other_points.size == chosen.size,
    every k, i in chosen { other_points[k].units == points_averaged(scores, offers, i) }
  require is_lowest(tally, base_points[..end], other_points)

  claim is_tally(tally, scores, offers, race, end)

  spec all = range_list(0, scores.size).filter(i => has_average(scores, offers, i))
  spec due = range_list(0, end).filter(i => may_be_averaged(scores, offers, race, i))
  others_in_order(scores, offers, race, end, scores.size)
  permutation_filter(races_best_first, all, i => i < end and i != race)
  prove is_permutation(chosen, due)
  prove other_points.count(points => is_below(points.units, tally))
    == chosen.count(i => is_below(points_averaged(scores, offers, i), tally))
  prove other_points.sum(points => if is_below(points.units, tally) { points.units } else { 0 })
    == chosen.sum(i => if is_below(points_averaged(scores, offers, i), tally) {
      points_averaged(scores, offers, i)
    } else {
      0
    })

  both_kinds_add_up(tally, base_points, scores, offers, race, end)
  prove every i in chosen { 0 <= i < end and may_be_averaged(scores, offers, race, i) }
  prove every i in 0..end {
    if may_be_averaged(scores, offers, race, i) { chosen.has(i) }
  }

  prove if base_points[..end].count(points => points is not none) == 0 {
    every k in 0..chosen.size {
      tally.sum <= other_points[k].units and tally.sum <= points_averaged(scores, offers, chosen[k])
    }
  }

  prove chosen.size == 0 or other_points[0].units == points_averaged(scores, offers, chosen[0])
}

proof fn others_in_order(scores: [Score], offers: [Offer], race: Int, end: Int, races: Int) {
  require end >= 0, races >= 0

  claim range_list(0, races)
      .filter(i => has_average(scores, offers, i))
      .filter(i => i < end and i != race)
    == range_list(0, min(end, races)).filter(i => may_be_averaged(scores, offers, race, i))

  if races > 0 { others_in_order(scores, offers, race, end, races - 1) }
}

proof fn both_kinds_add_up(
  tally: Tally,
  base_points: [Points?],
  scores: [Score],
  offers: [Offer],
  race: Int,
  end: Int,
) {
  require 0 <= end <= base_points.size, are_base_points(base_points, scores, offers)

  spec basis = range_list(0, end)
  spec other_races = basis.filter(i => may_be_averaged(scores, offers, race, i))
  claim (base_points[..end].count(points => points is not none) > 0)
    == basis.any(i => is_always_averaged(scores, offers, i))
  claim basis.count(i => is_averaged(tally, scores, offers, race, i))
    == base_points[..end].count(points => points is not none)
      + other_races.count(i => is_below(points_averaged(scores, offers, i), tally))
  claim basis.sum(i => if is_averaged(tally, scores, offers, race, i) {
    points_averaged(scores, offers, i)
  } else {
    0
  })
    == base_points[..end].sum(points => points?.units else 0)
      + other_races.sum(i => if is_below(points_averaged(scores, offers, i), tally) {
        points_averaged(scores, offers, i)
      } else {
        0
      })

  if end > 0 {
    both_kinds_add_up(tally, base_points, scores, offers, race, end - 1)
  }
}

// How far the scores that go into `tally` are above the average of `than`, in all, times its races.
spec fn excess(
  tally: Tally,
  than: Tally,
  scores: [Score],
  offers: [Offer],
  race: Int,
  end: Int,
) -> Int {
  basis = range_list(0, end)
  than.races * basis.sum(i => if is_averaged(tally, scores, offers, race, i) {
    points_averaged(scores, offers, i)
  } else {
    0
  }) - than.sum * basis.count(i => is_averaged(tally, scores, offers, race, i))
}

spec fn keep_earlier_offers(offers: [Offer], before: [Offer]) -> Bool {
  offers.size == before.size and every i, offer in offers { keeps_earlier_offer(offer, before[i]) }
}

// Each race that only ours has is below our average, and none that only theirs has is.
proof fn no_choice_has_less_excess(
  ours: Tally,
  theirs: Tally,
  scores: [Score],
  offers: [Offer],
  before: [Offer],
  race: Int,
  end: Int,
) {
  require keep_earlier_offers(offers, before),
    0 <= end <= offers.size,
    before.get(race) is some(:average(_)),
    ours.races > 0

  claim excess(ours, ours, scores, offers, race, end)
    <= excess(theirs, ours, scores, before, race, end)

  if end > 0 {
    no_choice_has_less_excess(ours, theirs, scores, offers, before, race, end - 1)
    prove points_averaged(scores, offers, end - 1) <= points_averaged(scores, before, end - 1)
    prove ours.races * points_averaged(scores, offers, end - 1)
      <= ours.races * points_averaged(scores, before, end - 1)
  }
}

proof fn more_offers_lower_a_tally(
  ours: Tally,
  theirs: Tally,
  scores: [Score],
  offers: [Offer],
  before: [Offer],
  race: Int,
  end: Int,
) {
  require keep_earlier_offers(offers, before),
    0 <= end <= offers.size,
    before.get(race) is some(:average(_))
  require is_tally(ours, scores, offers, race, end), is_tally(theirs, scores, before, race, end)
  require theirs.races != 0

  claim theirs.races > 0 and ours.races > 0 and ours.sum * theirs.races <= theirs.sum * ours.races

  prove theirs.races > 0
  prove ours.races > 0

  if range_list(0, end).any(i => is_always_averaged(scores, before, i)) {
    no_choice_has_less_excess(ours, theirs, scores, offers, before, race, end)
    prove excess(ours, ours, scores, offers, race, end) == 0
  }
}

spec fn rounds_no_higher(ours: Tally, theirs: Tally, round_to: Rounding) -> Bool {
  every low: Award {
    every high: Award {
      if is_average(low, ours, round_to) and is_average(high, theirs, round_to) {
        low.points <= high.points
      }
    }
  }
}

proof fn lower_averages_round_lower(ours: Tally, theirs: Tally, round_to: Rounding) {
  require theirs.races > 0, ours.races > 0, ours.sum * theirs.races <= theirs.sum * ours.races

  claim rounds_no_higher(ours, theirs, round_to)

  spec step = round_to.hundredths
  prove every low: Award {
    every high: Award {
      if is_average(low, ours, round_to) and is_average(high, theirs, round_to) {
        low.points <= high.points
      }
    }
  } by {
    prove (2 * low.points.units - step) * ours.races * theirs.races <= 2 * ours.sum * theirs.races
    prove 2 * theirs.sum * ours.races < (2 * high.points.units + step) * theirs.races * ours.races
  }
}

pub proof fn more_offers_never_raise_a_score(
  score: Score,
  was: Score,
  scores: [Score],
  offers: [Offer],
  before: [Offer],
  race: Int,
  settings: AverageSettings,
) {
  require keep_earlier_offers(offers, before), offers.size == scores.size
  require is_redressed(score, scores, offers, race, settings),
    is_redressed(was, scores, before, race, settings)

  claim is_no_worse(score, was)

  if before.get(race) is some(:average(_)) {
    spec end = if settings.average_of is :earlier_races { race } else { scores.size }
    prove every ours: Tally {
      every theirs: Tally {
        if is_tally(ours, scores, offers, race, end)
            and is_tally(theirs, scores, before, race, end)
            and theirs.races != 0 {
          ours.races > 0 and rounds_no_higher(ours, theirs, settings.round_to)
        }
      }
    } by {
      more_offers_lower_a_tally(ours, theirs, scores, offers, before, race, end)
      lower_averages_round_lower(ours, theirs, settings.round_to)
    }
  }
}
