// What a race's results have to be. The claims in results.stet are in these terms, which call none
// of its code. Times are in thousandths of a second, and points in hundredths.
part of results

spec fn takes_a_place(entry: Entry) -> Bool {
  entry.outcome is :finished(_)
    and every penalty in entry.penalties { penalty.sanction is :points(_) }
}

spec fn exact_time(entry: Entry, boat: Boat, race: Race) -> Int {
  time_allowing(0, entry, boat, race)
}

pub spec fn time_allowing(seconds: Int, entry: Entry, boat: Boat, race: Race) -> Int {
  :finished(at) = entry.outcome else return 0
  ((at - race.start).seconds() - seconds)
    * boat.handicap_at(min(race.start, race.corrected_from else race.start)).units
}

// How many boats take a place with a time that's less than `limit`.
pub spec fn boats_under(
  limit: Int,
  entries: [MapEntry<BoatId, Entry>],
  race: Race,
  fleet: Map<BoatId, Boat>,
) -> Int {
  entries.count(other => {
    takes_a_place(other.value)
      and fleet.get(other.key) is some(boat)
      and exact_time(other.value, boat, race) < limit
  })
}

pub spec fn total_penalty(entry: Entry) -> Int {
  entry.penalties.sum(penalty => if penalty.sanction is :points(points) { points.units } else { 0 })
}

spec fn is_status_of(status: Status, entry: Entry) -> Bool {
  if any penalty in entry.penalties { penalty.sanction is :disqualification } {
    status is :disqualified
  } else {
    (status, entry.outcome) is (:finished, :finished(_))
      | (:racing, :racing)
      | (:did_not_start, :did_not_start)
      | (:did_not_finish, :did_not_finish)
      | (:retired, :retired)
  }
}

// A boat that takes a place gets the middle of the places that it shares, and its own penalty
// points.
spec fn is_result(
  scored: BoatResult,
  entry: Entry,
  boat: Boat,
  race: Race,
  fleet: Map<BoatId, Boat>,
) -> Bool {
  opaque
  (own, worst) = (exact_time(entry, boat, race), 100 * (race.entries.size + 1))
  first = boats_under(own, race.entries.entry_list(), race, fleet) + 1
  last = boats_under(own + 1, race.entries.entry_list(), race, fleet)
  is_status_of(scored.status, entry)
    and if takes_a_place(entry) {
      scored.corrected is some(time)
        and time.units == own
        and scored.placing is some(placed)
        and placed.place == first
        and scored.points.units == min(50 * (first + last) + total_penalty(entry), worst)
    } else {
      scored.corrected is none and scored.placing is none and scored.points.units == worst
    }
}
