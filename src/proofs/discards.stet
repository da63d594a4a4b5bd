// Why a better season has a better net, even if its scores are in other races.
//
// Dropping k scores leaves at least the total with each score capped, less k times the cap. It
// leaves just that if the worst are dropped, and the cap is the worst that could have been.
part of discards

pub spec fn capped(score: Score, cap: Int) -> Int {
  if score.is_discardable { min(score.points.units, cap) } else { score.points.units }
}

pub spec fn capped_total(scores: [Score], cap: Int) -> Int {
  scores.sum(score => capped(score, cap))
}

pub proof fn lower_totals_leave_less(
  ours: [Score],
  our_drops: [Bool],
  theirs: [Score],
  their_drops: [Bool],
) {
  require drops_the_worst(ours, our_drops), their_drops.size == theirs.size
  require every i, score in ours {
    score.points >= 0 and (score.is_discardable or not our_drops[i])
  }

  require every i, score in theirs { score.is_discardable or not their_drops[i] }
  require their_drops.count(is_dropped => is_dropped) <= our_drops.count(is_dropped => is_dropped)
    or every i, score in ours { our_drops[i] or not score.is_discardable }
  require every cap: Int { capped_total(ours, cap) <= capped_total(theirs, cap) }

  claim range_list(0, ours.size).sum(i => if our_drops[i] { 0 } else { ours[i].points.units })
    <= range_list(0, theirs.size).sum(i => if their_drops[i] { 0 } else { theirs[i].points.units })

  spec cap = worst_kept(ours, our_drops, ours.size)
  net_by_cap(ours, our_drops, ours.size, cap)
  net_by_cap(theirs, their_drops, theirs.size, cap)
}

spec fn could_drop(scores: [Score], dropped: [Bool], race: Int) -> Bool {
  scores.get(race) is some(score) and score.is_discardable and dropped.get(race) == false
}

spec fn worst_kept(scores: [Score], dropped: [Bool], races: Int) -> Int {
  claim result >= 0
  claim every i in 0..races {
    not could_drop(scores, dropped, i) or scores[i].points.units <= result
  }

  claim result == 0 or any i in 0..races {
    could_drop(scores, dropped, i) and scores[i].points.units == result
  }

  if races <= 0 { return 0 }
  rest = worst_kept(scores, dropped, races - 1)
  if could_drop(scores, dropped, races - 1) {
    max(rest, scores[races - 1].points.units)
  } else {
    rest
  }
}

proof fn net_by_cap(scores: [Score], dropped: [Bool], races: Int, cap: Int) {
  require dropped.size == scores.size, 0 <= races <= scores.size
  require every i, score in scores { score.is_discardable or not dropped[i] }

  spec net = range_list(0, races).sum(i => if dropped[i] { 0 } else { scores[i].points.units })
  spec bound =
    capped_total(scores[..races], cap) - cap * dropped[..races].count(is_dropped => is_dropped)
  claim net >= bound
  claim if every i, score in scores {
    not score.is_discardable
      or if dropped[i] { score.points.units >= cap } else { score.points.units <= cap }
  } {
    net == bound
  }

  if races > 0 { net_by_cap(scores, dropped, races - 1, cap) }
}
