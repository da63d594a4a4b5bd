// What a boat's redress has to offer. The claims in offers.stet are in these terms, which call none
// of its code. Times are in thousandths of a second, and points in hundredths.
part of offers

spec fn are_the_times(times: [Seconds], race: Race, fleet: Map<BoatId, Boat>) -> Bool {
  every limit: Int {
    times.count(time => time.units < limit)
      == boats_under(limit, race.entries.entry_list(), race, fleet)
  }
}

// Time is worth the middle of the places that the boat would have shared. Its own real time is
// slower, and so isn't among those that are counted.
pub spec fn is_offer(
  offered: Offer?,
  entry: Entry,
  boat: Boat,
  race: Race,
  fleet: Map<BoatId, Boat>,
) -> Bool {
  opaque
  given = entry.redress else return offered is none
  match given.remedy {
    :points(points) => offered is some(:award(award))
      and award.grounds is :points
      and award.points.units == points.units
      and award.penalty.units == total_penalty(entry)
    :time(seconds) => {
      if entry.outcome is not :finished(at) or (at - race.start).seconds() <= seconds {
        return offered is some(:nothing)
      }

      sooner = time_allowing(seconds, entry, boat, race)
      first = boats_under(sooner, race.entries.entry_list(), race, fleet) + 1
      last = boats_under(sooner + 1, race.entries.entry_list(), race, fleet) + 1
      offered is some(:award(award))
        and award.grounds is :time(allowed, corrected)
        and allowed == seconds
        and corrected.units == sooner
        and award.points.units == 50 * (first + last)
        and award.penalty.units == total_penalty(entry)
    }
    :average => offered is some(:average(penalty)) and penalty.units == total_penalty(entry)
  }
}
