// The results of one race: each boat's corrected time, place and points, as it was sailed.
part specs/results, proofs/results

import json { Json }
import ./boats { Boat }
import ./offers
import ./places { Placing, Points, Seconds }
import ./races { BoatId, Entry, Race }
import ./redress { Offer }

// Why a boat, or a sailor, has the points that they have.
pub type Status =
  | finished
  | racing
  | did_not_start
  | did_not_finish
  | retired
  | disqualified
  | absent
  | excused
  | excused_too_few_races
  | excused_over_limit

pub Status is Json

pub data BoatResult {
  status: Status,
  corrected: Seconds?,
  placing: Placing?,
  points: Points,
  is_discardable: Bool,
}

fn is_disqualified(entry: Entry) -> Bool {
  entry.penalties.any(penalty => penalty.sanction is :disqualification)
}

pub fn penalty_points(entry: Entry) -> Points {
  claim result.units == total_penalty(entry)

  entry.penalties.sum(penalty => match penalty.sanction {
    :points(points) => Points(points)
    :disqualification => Points(0)
  })
}

// Returns none if the boat takes no place in the race, so that those behind it move up.
fn corrected_time(entry: Entry, boat: Boat, race: Race) -> Seconds? {
  claim (result is not none) == takes_a_place(entry)
  claim if result is some(time) { time.units == exact_time(entry, boat, race) }

  :finished(at) = entry.outcome else return none
  if is_disqualified(entry) { return none }
  places.corrected_time((at - race.start).seconds(), boat.handicap_in(race))
}

fn status_of(entry: Entry) -> Status {
  if is_disqualified(entry) { return :disqualified }
  match entry.outcome {
    :finished(_) => :finished
    :racing => :racing
    :did_not_start => :did_not_start
    :did_not_finish => :did_not_finish
    :retired => :retired
  }
}

// `times` has the corrected times of the boats that take a place. Any other scores one point more
// than the number of boats in the race, and penalty points can't make a score worse than that.
fn boat_result(
  entry: Entry,
  corrected: Seconds?,
  times: [Seconds],
  boats_entered: Size,
) -> BoatResult {
  claim result.is_discardable == entry.penalties.all(penalty => penalty.is_discardable)
  claim 100 <= result.points.units <= 100 * (boats_entered + 1)
  claim is_status_of(result.status, entry) and result.corrected == corrected
  claim if corrected is some(own) {
    result.placing is some(placed)
      and placed.place == 1 + times.count(time => time < own)
      and result.points.units
        == min(places.share(times, own) + total_penalty(entry), 100 * (boats_entered + 1))
  } else {
    result.placing is none and result.points.units == 100 * (boats_entered + 1)
  }

  worst = Points(boats_entered + 1)
  placing = corrected.map(own => places.placing(times, own))
  BoatResult {
    status: status_of(entry),
    corrected,
    placing,
    points: if placing is some(placed) {
      min(placed.points + penalty_points(entry), worst)
    } else {
      worst
    },
    is_discardable: entry.penalties.all(penalty => penalty.is_discardable),
  }
}

// `results` are as sailed, and `offers` has just the boats that have redress.
pub type ScoredRace {
  pub readonly race: Race,
  pub readonly results: Map<BoatId, BoatResult>,
  pub readonly offers: Map<BoatId, Offer>,
}
  claim every boat, entry in @race.entries {
    @results.get(boat) is some(scored)
      and scored.is_discardable == entry.penalties.all(penalty => penalty.is_discardable)
  }
  claim every _, scored in @results { 100 <= scored.points.units <= 100 * (@race.entries.size + 1) }
  claim every _, scored in @results { scored.status is not :excused | :excused_over_limit }

// The corrected times of the boats that take a place. `fleet` has all of the series' boats.
fn corrected_times(race: Race, fleet: Map<BoatId, Boat>) -> Map<BoatId, Seconds> {
  claim result.size <= race.entries.size
  claim every id, entry in race.entries {
    fleet.get(id) is some(boat) and result.get(id) == corrected_time(entry, boat, race)
  }

  claim every limit: Int {
    result.values().count(time => time.units < limit)
      == boats_under(limit, race.entries.entry_list(), race, fleet)
  }

  var times = Map<BoatId, Seconds>()
  for id, entry in race.entries {
    boat = fleet.get(id) else panic("a race's boats exist")
    if corrected_time(entry, boat, race) is some(time) { times[id] = time }
  }

  times
}

pub fn ScoredRace.new(race: Race, fleet: Map<BoatId, Boat>) -> ScoredRace {
  claim identical(result.race, race)
  claim every id, entry in race.entries {
    fleet.get(id) is some(boat)
      and result.results.get(id) is some(scored)
      and is_result(scored, entry, boat, race, fleet)
  }

  claim every id, _ in result.results { race.entries.has(id) }
  claim every id, entry in race.entries {
    fleet.get(id) is some(boat) and offers.is_offer(result.offers.get(id), entry, boat, race, fleet)
  }

  // A finisher with no penalty gets the share of the points that its corrected time earns.
  spec all_times = corrected_times(race, fleet)
  claim every id, entry in race.entries {
    if all_times.get(id) is some(own) and entry.penalties.is_empty() {
      result.results.get(id) is some(scored)
        and scored.points.units == places.share(all_times.values(), own)
    }
  }

  corrected = corrected_times(race, fleet)
  times = corrected.values()
  var results = Map<BoatId, BoatResult>()
  for id, entry in race.entries {
    scored = boat_result(entry, corrected.get(id), times, race.entries.size)
    prove if corrected.get(id) is some(own) {
      times.count(time => time < own)
          == boats_under(own.units, race.entries.entry_list(), race, fleet)
        and places.share(times, own)
          == 50
            + 50 * boats_under(own.units, race.entries.entry_list(), race, fleet)
            + 50 * boats_under(own.units + 1, race.entries.entry_list(), race, fleet)
    } by {
      if corrected.get(id) is some(own) { places.share_by_places(times, own) }
    }

    prove fleet.get(id) is some(boat) and is_result(scored, entry, boat, race, fleet)
    results[id] = scored
  }

  ScoredRace { race, results, offers: offers.in_race(race, fleet, times) }
}

// A race counts toward the standings from its first finish, unless it's abandoned.
pub fn counts(race: Race) -> Bool {
  not race.is_abandoned and race.entries.any((_, entry) => entry.outcome is :finished(_))
}
