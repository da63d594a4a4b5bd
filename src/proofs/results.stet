// Why one boat's redress changes nothing in a race but its own offer.
part of results

// Whether two versions of a race give each sailor the same score as sailed.
pub spec fn are_scored_alike(one: ScoredRace, other: ScoredRace) -> Bool {
  identical(one.race.crews, other.race.crews)
    and identical(one.race.excused, other.race.excused)
    and one.race.entries.size == other.race.entries.size
    and every id, _ in one.race.entries {
      one.results.get(id) is some(ours)
        and other.results.get(id) is some(theirs)
        and ours.status == theirs.status
        and ours.points == theirs.points
        and ours.is_discardable == theirs.is_discardable
    }
}

pub proof fn redress_moves_no_boat(race: Race, other: Race, fleet: Map<BoatId, Boat>) {
  require race.differs_only_in_redress(other)
  require ScoredRace(race, fleet) returns _, ScoredRace(other, fleet) returns _

  spec ours = ScoredRace(race, fleet)
  spec theirs = ScoredRace(other, fleet)
  claim are_scored_alike(ours, theirs)
  claim every id, entry in race.entries {
    other.entries.get(id) is some(changed)
      and (entry.redress != changed.redress or ours.offers.get(id) == theirs.offers.get(id))
  }

  prove every limit: Int {
    boats_under(limit, race.entries.entry_list(), race, fleet)
      == boats_under(limit, other.entries.entry_list(), other, fleet)
  } by {
    same_boats_under(
      limit,
      race.entries.entry_list(),
      other.entries.entry_list(),
      race,
      other,
      fleet,
    )
  }

  prove every id, entry in race.entries {
    other.entries.get(id) is some(changed)
      and entry.outcome == changed.outcome
      and entry.penalties == changed.penalties
  }
}

proof fn same_boats_under(
  limit: Int,
  ours: [MapEntry<BoatId, Entry>],
  theirs: [MapEntry<BoatId, Entry>],
  race: Race,
  other: Race,
  fleet: Map<BoatId, Boat>,
) {
  require races.entries_differ_only_in_redress(ours, theirs)
  require race.start == other.start, race.corrected_from == other.corrected_from

  claim boats_under(limit, ours, race, fleet) == boats_under(limit, theirs, other, fleet)

  if ours.size > 0 {
    same_boats_under(limit, ours[..ours.size - 1], theirs[..ours.size - 1], race, other, fleet)
  }
}
