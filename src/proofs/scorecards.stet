// How a sailor's scorecards compare in two seasons that differ only in redress, or in added points.
part of scorecards

proof fn same_scores_as_sailed(sailor: Str, one: [ScoredRace], other: [ScoredRace]) {
  require one.size == other.size
  require every i, scored in one { results.are_scored_alike(scored, other[i]) }

  claim absence_points(one) == absence_points(other)
  claim race_scores(sailor, one, absence_points(one))
    == race_scores(sailor, other, absence_points(other))
}

pub proof fn same_offers_same_card(
  sailor: Str,
  one: [ScoredRace],
  other: [ScoredRace],
  scoring: Scoring,
) {
  require one.size == other.size
  require every i, scored in one {
    results.are_scored_alike(scored, other[i])
      and offer_to(sailor, scored) == offer_to(sailor, other[i])
  }

  require Scorecard(sailor, one, scoring) returns _, Scorecard(sailor, other, scoring) returns _

  claim Scorecard(sailor, one, scoring) == Scorecard(sailor, other, scoring)

  same_scores_as_sailed(sailor, one, other)
  prove race_offers(sailor, one) == race_offers(sailor, other)
}

pub proof fn offers_never_raise_a_net(
  sailor: Str,
  one: [ScoredRace],
  other: [ScoredRace],
  scoring: Scoring,
) {
  require one.size == other.size
  require every i, scored in one {
    results.are_scored_alike(scored, other[i])
      and redress.keeps_earlier_offer(offer_to(sailor, scored), offer_to(sailor, other[i]))
  }

  require Scorecard(sailor, one, scoring) returns _, Scorecard(sailor, other, scoring) returns _

  spec ours = Scorecard(sailor, one, scoring)
  spec theirs = Scorecard(sailor, other, scoring)
  claim ours.net <= theirs.net

  same_scores_as_sailed(sailor, one, other)
  spec absence = absence_points(one)
  spec settings = scoring.excused_absences
  spec as_sailed = race_scores(sailor, one, absence)
  spec redressed = redress.apply(as_sailed, race_offers(sailor, one), settings)
  spec before = redress.apply(
    race_scores(sailor, other, absence_points(other)),
    race_offers(sailor, other),
    settings,
  )
  prove absences.are_awarded(ours.scores, redressed, settings)
  prove absences.are_awarded(theirs.scores, before, settings)
  prove before.size == as_sailed.size
  prove redressed.size == as_sailed.size
  prove every i, score in redressed { redress.is_no_worse(score, before[i]) } by {
    redress.more_offers_never_raise_a_score(
      score,
      before[i],
      as_sailed,
      race_offers(sailor, one),
      race_offers(sailor, other),
      i,
      settings,
    )
  }

  prove every score in theirs.scores { score.points >= 0 }
  prove every score in as_sailed { score.status is not :excused_over_limit }
  prove every i, score in as_sailed {
    score.status is not :excused
      or (score.boat is none and redressed[i] == score and before[i] == score)
  }

  prove every cap: Int {
    discards.capped_total(ours.scores, cap) <= discards.capped_total(theirs.scores, cap)
  } by {
    absences.better_scores_are_awarded_less(
      ours.scores, redressed, theirs.scores, before, settings, absence, cap,
    )
  }

  discards.lower_totals_leave_less(ours.scores, ours.dropped, theirs.scores, theirs.dropped)
}

pub proof fn added_points_change_no_race_sailed(
  sailor: Str,
  season: [ScoredRace],
  one: Scoring,
  other: Scoring,
) {
  require other.excused_absences == absences.AverageSettings {
    ..one.excused_absences,
    added_points: other.excused_absences.added_points,
  }

  require Scorecard(sailor, season, one) returns _, Scorecard(sailor, season, other) returns _

  claim every i, scored in season {
    if scored.race.crews.has(sailor) {
      Scorecard(sailor, season, one).scores[i] == Scorecard(sailor, season, other).scores[i]
    }
  }
}
