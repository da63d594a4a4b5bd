// The results of one race: each boat's corrected time, place and points, and what its redress
// offers.
part proofs/results

import json { Json }
import ./boats { Boat }
import ./places { Placing, Points, Seconds }
import ./races { BoatId, Entry, Race }
import ./redress { Award, Offer }

// Why a boat, or a sailor, has the points that they have.
pub type Status =
  | finished
  | racing
  | did_not_start
  | did_not_finish
  | retired
  | disqualified
  | absent
  | excused
  | excused_too_few_races
  | excused_over_limit

pub Status is Json

pub data BoatResult {
  status: Status,
  corrected: Seconds?,
  placing: Placing?,
  points: Points,
  is_discardable: Bool,
}

// The claims say what a race's results have to be in these terms, which call none of the code
// below. Times are in thousandths of a second, and points in hundredths.
spec fn takes_a_place(entry: Entry) -> Bool {
  entry.outcome is :finished(_)
    and every penalty in entry.penalties { penalty.sanction is :points(_) }
}

spec fn exact_time(entry: Entry, boat: Boat, race: Race) -> Int {
  time_allowing(0, entry, boat, race)
}

spec fn time_allowing(seconds: Int, entry: Entry, boat: Boat, race: Race) -> Int {
  :finished(at) = entry.outcome else return 0
  ((at - race.start).seconds() - seconds)
    * boat.handicap_at(min(race.start, race.corrected_from else race.start)).units
}

// How many boats take a place with a time that's less than `limit`.
spec fn boats_under(
  limit: Int,
  entries: [MapEntry<BoatId, Entry>],
  race: Race,
  fleet: Map<BoatId, Boat>,
) -> Int {
  entries.count(other => {
    takes_a_place(other.value)
      and fleet.get(other.key) is some(boat)
      and exact_time(other.value, boat, race) < limit
  })
}

spec fn added_points(entry: Entry) -> Int {
  entry.penalties.sum(penalty => if penalty.sanction is :points(points) { points.units } else { 0 })
}

spec fn is_status_of(status: Status, entry: Entry) -> Bool {
  if any penalty in entry.penalties { penalty.sanction is :disqualification } {
    status is :disqualified
  } else {
    (status, entry.outcome) is (:finished, :finished(_))
      | (:racing, :racing)
      | (:did_not_start, :did_not_start)
      | (:did_not_finish, :did_not_finish)
      | (:retired, :retired)
  }
}

// A boat that takes a place gets the middle of the places that it shares, and its own penalty
// points.
spec fn is_result(
  scored: BoatResult,
  entry: Entry,
  boat: Boat,
  race: Race,
  fleet: Map<BoatId, Boat>,
) -> Bool {
  opaque
  (own, worst) = (exact_time(entry, boat, race), 100 * (race.entries.size + 1))
  first = boats_under(own, race.entries.entry_list(), race, fleet) + 1
  last = boats_under(own + 1, race.entries.entry_list(), race, fleet)
  is_status_of(scored.status, entry)
    and if takes_a_place(entry) {
      scored.corrected is some(time)
        and time.units == own
        and scored.placing is some(placed)
        and placed.place == first
        and scored.points.units == min(50 * (first + last) + added_points(entry), worst)
    } else {
      scored.corrected is none and scored.placing is none and scored.points.units == worst
    }
}

// Time is worth the middle of the places that the boat would have shared. Its own real time is
// slower, and so isn't among those that are counted.
spec fn is_offer(
  offered: Offer?,
  entry: Entry,
  boat: Boat,
  race: Race,
  fleet: Map<BoatId, Boat>,
) -> Bool {
  opaque
  given = entry.redress else return offered is none
  match given.remedy {
    :points(points) => offered is some(:award(award))
      and award.grounds is :points
      and award.points.units == points.units
      and award.penalty.units == added_points(entry)
    :time(seconds) => {
      if entry.outcome is not :finished(at) or (at - race.start).seconds() <= seconds {
        return offered is some(:nothing)
      }

      sooner = time_allowing(seconds, entry, boat, race)
      first = boats_under(sooner, race.entries.entry_list(), race, fleet) + 1
      last = boats_under(sooner + 1, race.entries.entry_list(), race, fleet) + 1
      offered is some(:award(award))
        and award.grounds is :time(allowed, corrected)
        and allowed == seconds
        and corrected.units == sooner
        and award.points.units == 50 * (first + last)
        and award.penalty.units == added_points(entry)
    }
    :average => offered is some(:average(penalty)) and penalty.units == added_points(entry)
  }
}

fn is_disqualified(entry: Entry) -> Bool {
  entry.penalties.any(penalty => penalty.sanction is :disqualification)
}

fn penalty_points(entry: Entry) -> Points {
  claim result.units == added_points(entry)

  entry.penalties.sum(penalty => match penalty.sanction {
    :points(points) => Points(points)
    :disqualification => Points(0)
  })
}

// Returns none if the boat takes no place in the race, so that those behind it move up.
fn corrected_time(entry: Entry, boat: Boat, race: Race) -> Seconds? {
  claim (result is not none) == takes_a_place(entry)
  claim if result is some(time) { time.units == exact_time(entry, boat, race) }

  :finished(at) = entry.outcome else return none
  if is_disqualified(entry) { return none }
  places.corrected_time((at - race.start).seconds(), boat.handicap_in(race))
}

fn status_of(entry: Entry) -> Status {
  if is_disqualified(entry) { return :disqualified }
  match entry.outcome {
    :finished(_) => :finished
    :racing => :racing
    :did_not_start => :did_not_start
    :did_not_finish => :did_not_finish
    :retired => :retired
  }
}

// `times` has the corrected times of the boats that take a place. Any other scores one point more
// than the number of boats in the race, and penalty points can't make a score worse than that.
fn boat_result(
  entry: Entry,
  corrected: Seconds?,
  times: [Seconds],
  boats_entered: Size,
) -> BoatResult {
  claim result.is_discardable == entry.penalties.all(penalty => penalty.is_discardable)
  claim 100 <= result.points.units <= 100 * (boats_entered + 1)
  claim if corrected is some(own) and entry.penalties.is_empty() and times.size <= boats_entered {
    result.points.units == places.share(times, own)
  }

  claim is_status_of(result.status, entry) and result.corrected == corrected
  claim if corrected is some(own) {
    result.placing is some(placed)
      and placed.place == 1 + times.count(time => time < own)
      and result.points.units
        == min(places.share(times, own) + added_points(entry), 100 * (boats_entered + 1))
  } else {
    result.placing is none and result.points.units == 100 * (boats_entered + 1)
  }

  worst = Points(boats_entered + 1)
  placing = corrected.map(own => places.placing(times, own))
  BoatResult {
    status: status_of(entry),
    corrected,
    placing,
    points: if placing is some(placed) {
      min(placed.points + penalty_points(entry), worst)
    } else {
      worst
    },
    is_discardable: entry.penalties.all(penalty => penalty.is_discardable),
  }
}

spec fn are_the_times(times: [Seconds], race: Race, fleet: Map<BoatId, Boat>) -> Bool {
  every limit: Int {
    times.count(time => time.units < limit)
      == boats_under(limit, race.entries.entry_list(), race, fleet)
  }
}

// `times` has the real corrected times of the boats that take a place.
fn offer(entry: Entry, boat: Boat, race: Race, times: [Seconds]) -> Offer {
  claim every fleet: Map<BoatId, Boat> {
    if entry.redress is not none and are_the_times(times, race, fleet) {
      is_offer(result, entry, boat, race, fleet)
    }
  }

  given = entry.redress else return :nothing
  penalty = penalty_points(entry)
  match given.remedy {
    :points(points) => :award(Award { grounds: :points, points, penalty })
    :time(seconds) => {
      :finished(at) = entry.outcome else return :nothing
      elapsed = (at - race.start).seconds()
      if elapsed <= seconds { return :nothing }

      // The boat's own real time is slower than this, so it makes no difference to the place.
      sooner = places.corrected_time(elapsed - seconds, boat.handicap_in(race))
      points = places.placing(times + [sooner], sooner).points
      proof share_by_places(times, sooner)
      :award(Award { grounds: :time(seconds, sooner), points, penalty })
    }
    :average => :average(penalty)
  }
}

// This has just the boats that have redress.
fn offers(race: Race, fleet: Map<BoatId, Boat>, times: [Seconds]) -> Map<BoatId, Offer> {
  proved require are_the_times(times, race, fleet)

  claim every id, entry in race.entries {
    if entry.redress is none {
      not result.has(id)
    } else {
      fleet.get(id) is some(boat) and is_offer(result.get(id), entry, boat, race, fleet)
    }
  }

  var found = Map<BoatId, Offer>()
  for id, entry in race.entries {
    if entry.redress is none { continue }
    found[id] = offer(entry, fleet.get(id) else panic("a race's boats exist"), race, times)
  }

  found
}

// `results` are as sailed.
pub type ScoredRace {
  pub readonly race: Race,
  pub readonly results: Map<BoatId, BoatResult>,
  pub readonly offers: Map<BoatId, Offer>,
}
  claim every boat, entry in @race.entries {
    @results.get(boat) is some(scored)
      and scored.is_discardable == entry.penalties.all(penalty => penalty.is_discardable)
  }
  claim every _, scored in @results { 100 <= scored.points.units <= 100 * (@race.entries.size + 1) }
  claim every _, scored in @results { scored.status is not :excused | :excused_over_limit }

// The corrected times of the boats that take a place. `fleet` has all of the series' boats.
fn corrected_times(race: Race, fleet: Map<BoatId, Boat>) -> Map<BoatId, Seconds> {
  claim result.size <= race.entries.size
  claim every id, entry in race.entries {
    fleet.get(id) is some(boat) and result.get(id) == corrected_time(entry, boat, race)
  }

  claim every limit: Int {
    result.values().count(time => time.units < limit)
      == boats_under(limit, race.entries.entry_list(), race, fleet)
  }

  var times = Map<BoatId, Seconds>()
  for id, entry in race.entries {
    boat = fleet.get(id) else panic("a race's boats exist")
    if corrected_time(entry, boat, race) is some(time) { times[id] = time }
  }

  times
}

pub fn ScoredRace.new(race: Race, fleet: Map<BoatId, Boat>) -> ScoredRace {
  claim identical(result.race, race)
  claim every id, entry in race.entries {
    fleet.get(id) is some(boat)
      and result.results.get(id) is some(scored)
      and is_result(scored, entry, boat, race, fleet)
  }

  claim every id, _ in result.results { race.entries.has(id) }
  claim every id, entry in race.entries {
    fleet.get(id) is some(boat) and is_offer(result.offers.get(id), entry, boat, race, fleet)
  }

  // A finisher with no penalty gets the share of the points that its corrected time earns.
  spec all_times = corrected_times(race, fleet)
  claim every id, entry in race.entries {
    if all_times.get(id) is some(own) and entry.penalties.is_empty() {
      result.results.get(id) is some(scored)
        and scored.points.units == places.share(all_times.values(), own)
    }
  }

  corrected = corrected_times(race, fleet)
  times = corrected.values()
  var results = Map<BoatId, BoatResult>()
  for id, entry in race.entries {
    scored = boat_result(entry, corrected.get(id), times, race.entries.size)
    prove if corrected.get(id) is some(own) {
      times.count(time => time < own)
          == boats_under(own.units, race.entries.entry_list(), race, fleet)
        and places.share(times, own)
          == 50
            + 50 * boats_under(own.units, race.entries.entry_list(), race, fleet)
            + 50 * boats_under(own.units + 1, race.entries.entry_list(), race, fleet)
    } by {
      if corrected.get(id) is some(own) { share_by_places(times, own) }
    }

    prove fleet.get(id) is some(boat) and is_result(scored, entry, boat, race, fleet)
    results[id] = scored
  }

  ScoredRace { race, results, offers: offers(race, fleet, times) }
}

proof fn share_by_places(times: [Seconds], own: Seconds) {
  claim times.count(time => time < own) == times.count(time => time.units < own.units)
  claim places.share(times, own)
    == 50
      + 50 * times.count(time => time.units < own.units)
      + 50 * times.count(time => time.units < own.units + 1)
}

// A race counts toward the standings from its first finish, unless it's abandoned.
pub fn counts(race: Race) -> Bool {
  not race.is_abandoned and race.entries.any((_, entry) => entry.outcome is :finished(_))
}
