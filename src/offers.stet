// What each boat's redress offers to its crew in one race. redress.stet traces the whole path.
part specs/offers

import ./boats { Boat }
import ./places { Seconds }
import ./races { BoatId, Entry, Race }
import ./redress { Award, Offer }
import ./results { boats_under, time_allowing, total_penalty }

// `times` has the real corrected times of the boats that take a place.
fn to_crew(entry: Entry, boat: Boat, race: Race, times: [Seconds]) -> Offer {
  claim every fleet: Map<BoatId, Boat> {
    if entry.redress is not none and are_the_times(times, race, fleet) {
      is_offer(result, entry, boat, race, fleet)
    }
  }

  given = entry.redress else return :nothing
  penalty = results.penalty_points(entry)
  match given.remedy {
    :points(points) => :award(Award { grounds: :points, points, penalty })
    :time(seconds) => {
      :finished(at) = entry.outcome else return :nothing
      elapsed = (at - race.start).seconds()
      if elapsed <= seconds { return :nothing }

      // The boat's own real time is slower than this, so it makes no difference to the place.
      sooner = places.corrected_time(elapsed - seconds, boat.handicap_in(race))
      points = places.placing(times + [sooner], sooner).points
      proof places.share_by_places(times, sooner)
      :award(Award { grounds: :time(seconds, sooner), points, penalty })
    }
    :average => :average(penalty)
  }
}

// This has just the boats that have redress.
pub fn in_race(race: Race, fleet: Map<BoatId, Boat>, times: [Seconds]) -> Map<BoatId, Offer> {
  proved require are_the_times(times, race, fleet)

  claim every id, entry in race.entries {
    if entry.redress is none {
      not result.has(id)
    } else {
      fleet.get(id) is some(boat) and is_offer(result.get(id), entry, boat, race, fleet)
    }
  }

  var found = Map<BoatId, Offer>()
  for id, entry in race.entries {
    if entry.redress is none { continue }
    found[id] = to_crew(entry, fleet.get(id) else panic("a race's boats exist"), race, times)
  }

  found
}
