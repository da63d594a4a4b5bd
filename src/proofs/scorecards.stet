// How a sailor's scorecards compare in two seasons that differ only in redress.
part of scorecards

proof fn same_scores_as_sailed(sailor: Str, one: [ScoredRace], other: [ScoredRace]) {
  require one.size == other.size
  require every i, scored in one { results.are_scored_alike(scored, other[i]) }

  claim absence_points(one) == absence_points(other)
  claim race_scores(sailor, one, absence_points(one))
    == race_scores(sailor, other, absence_points(other))
}

pub proof fn same_offers_same_card(
  sailor: Str,
  one: [ScoredRace],
  other: [ScoredRace],
  scoring: Scoring,
) {
  require one.size == other.size
  require every i, scored in one {
    results.are_scored_alike(scored, other[i])
      and offer_to(sailor, scored) == offer_to(sailor, other[i])
  }

  require Scorecard(sailor, one, scoring) returns _, Scorecard(sailor, other, scoring) returns _

  claim Scorecard(sailor, one, scoring) == Scorecard(sailor, other, scoring)

  same_scores_as_sailed(sailor, one, other)
  prove race_offers(sailor, one) == race_offers(sailor, other)
}
