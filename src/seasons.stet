// A whole season: which races count, and where each sailor stands after them.
import ./boats { Boat }
import ./races { BoatId, Race, Redress, SailorId }
import ./ranking { Contender, Line }
import ./redress
import ./results { ScoredRace }
import ./scorecards { Scorecard }
import ./scoring { Scoring }

pub type ListedRace = MapEntry<Text, Race>

// Races that start together stay in the order that they were posted. This takes the calendar and
// sorts in place, since a request has no room for three copies of the largest one.
pub fn races_that_count(take calendar: Map<Text, Race>) -> List<ListedRace> {
  claim is_permutation(result, (old calendar).entry_list().filter(race => {
    not race.value.is_abandoned
      and any _, entry in race.value.entries { entry.outcome is :finished(_) }
  }))

  claim every i in 1..result.size { result[i - 1].value.start <= result[i].value.start }

  var counted = calendar.entry_list()
  counted.retain(race => results.counts(race.value))
  counted.sort_by(race => race.value.start)
  counted
}

pub fn score(counted: [ListedRace], fleet: Map<BoatId, Boat>) -> List<ScoredRace> {
  claim result.size == counted.size
  claim every i, race in counted { identical(result[i], ScoredRace(race.value, fleet)) }
  claim every race in counted { ScoredRace(race.value, fleet) returns _ }

  counted.map(race => ScoredRace(race.value, fleet))
}

// Each sailor has one line, which has their own scorecard.
pub fn rank(sailors: [SailorId], season: [ScoredRace], scoring: Scoring) -> List<Line> {
  claim is_permutation(result.map(line => line.contender.sailor), sailors)
  claim every line in result {
    line.contender.card == Scorecard(line.contender.sailor, season, scoring)
  }

  claim every i in 1..result.size { ranking.follows(result[i - 1], result[i], i + 1) }
  claim result.size == 0 or (result[0].rank == 1 and result[0].tiebreak is none)

  contenders = sailors.map(id => Contender(id, Scorecard(id, season, scoring)))
  prove every i, id in sailors {
    contenders[i].sailor == id and contenders[i].card == Scorecard(id, season, scoring)
  }

  prove contenders.map(it => it.sailor) == sailors
  lines = ranking.rank(contenders)
  proof permutation_map(lines.map(line => line.contender), contenders, it => it.sailor)
  prove lines.map(line => line.contender).map(it => it.sailor)
    == lines.map(line => line.contender.sailor)
  lines
}

spec fn differ_only_in_redress(one: [ListedRace], other: [ListedRace]) -> Bool {
  one.size == other.size
    and every i, race in one { race.value.differs_only_in_redress(other[i].value) }
}

spec fn redress_of(sailor: Str, race: Race) -> Redress? {
  boat = try race.crews.get(sailor)
  (try race.entries.get(boat)).redress
}

pub proof fn redress_changes_no_score_outside_its_crew(
  sailor: Str,
  before: [ListedRace],
  after: [ListedRace],
  fleet: Map<BoatId, Boat>,
  scoring: Scoring,
) {
  require differ_only_in_redress(before, after)
  require every i, race in before {
    redress_of(sailor, race.value) == redress_of(sailor, after[i].value)
  }

  require Scorecard(sailor, score(before, fleet), scoring) returns _
  require Scorecard(sailor, score(after, fleet), scoring) returns _

  claim Scorecard(sailor, score(before, fleet), scoring)
    == Scorecard(sailor, score(after, fleet), scoring)

  spec one = score(before, fleet)
  spec other = score(after, fleet)
  prove every i in 0..one.size {
    results.are_scored_alike(one[i], other[i])
      and scorecards.offer_to(sailor, one[i]) == scorecards.offer_to(sailor, other[i])
  } by {
    results.redress_moves_no_boat(before[i].value, after[i].value, fleet)
  }

  scorecards.same_offers_same_card(sailor, one, other, scoring)
}

// In each race, the sailor's boat had no redress before, or else has the same as it had.
pub proof fn redress_makes_no_net_worse(
  sailor: Str,
  given: [ListedRace],
  before: [ListedRace],
  fleet: Map<BoatId, Boat>,
  scoring: Scoring,
) {
  require differ_only_in_redress(given, before)
  require every i, race in before {
    redress_of(sailor, race.value) is none
      or redress_of(sailor, race.value) == redress_of(sailor, given[i].value)
  }

  require Scorecard(sailor, score(given, fleet), scoring) returns _
  require Scorecard(sailor, score(before, fleet), scoring) returns _

  claim Scorecard(sailor, score(given, fleet), scoring).net
    <= Scorecard(sailor, score(before, fleet), scoring).net

  spec one = score(given, fleet)
  spec other = score(before, fleet)
  prove every i in 0..one.size {
    results.are_scored_alike(one[i], other[i])
      and redress.keeps_earlier_offer(
        scorecards.offer_to(sailor, one[i]),
        scorecards.offer_to(sailor, other[i]),
      )
  } by {
    results.redress_moves_no_boat(given[i].value, before[i].value, fleet)
  }

  scorecards.offers_never_raise_a_net(sailor, one, other, scoring)
}
