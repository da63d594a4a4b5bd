// The results of one race: each boat's corrected time, place and points.
import json { Json }
import ./boats { Boat }
import ./places { Placing, Points, Seconds }
import ./races { BoatId, Entry, Race }

// Why a boat, or a sailor, has the points that they have.
pub type Status = finished | racing | did_not_start | did_not_finish | retired
pub Status is Json

pub data BoatResult { status: Status, corrected: Seconds?, placing: Placing?, points: Points }

// Returns none if the boat takes no place in the race.
fn corrected_time(entry: Entry, boat: Boat, start: Moment) -> Seconds? {
  :finished(at) = entry.outcome else return none
  places.corrected_time((at - start).seconds(), boat.handicap_at(start))
}

fn status_of(entry: Entry) -> Status {
  match entry.outcome {
    :finished(_) => :finished
    :racing => :racing
    :did_not_start => :did_not_start
    :did_not_finish => :did_not_finish
    :retired => :retired
  }
}

// `times` has the corrected times of the boats that take a place. Any other scores one point more
// than the number of boats in the race.
fn boat_result(
  entry: Entry,
  corrected: Seconds?,
  times: [Seconds],
  boats_entered: Size,
) -> BoatResult {
  status = status_of(entry)
  own = corrected
    else return BoatResult { status, corrected, placing: none, points: Points(boats_entered + 1) }

  placing = places.placing(times, own)
  BoatResult { status, corrected, placing, points: placing.points }
}

pub type ScoredRace { pub readonly race: Race, pub readonly results: Map<BoatId, BoatResult> }

// `fleet` has all of the series' boats.
pub fn ScoredRace.new(take race: Race, fleet: Map<BoatId, Boat>) -> ScoredRace {
  entries = race.entries.entry_list()
  corrected = entries.map(entry => {
    boat = fleet.get(entry.key) else panic("a race's boats exist")
    corrected_time(entry.value, boat, race.start)
  })

  times = corrected.filter_map(time => time)
  var results = Map<BoatId, BoatResult>()
  for i, entry in entries {
    results[entry.key] = boat_result(entry.value, corrected[i], times, entries.size)
  }

  ScoredRace { race, results }
}

// A race counts toward the standings from its first finish, unless it's abandoned.
pub fn counts(race: Race) -> Bool {
  not race.is_abandoned and race.entries.any((_, entry) => entry.outcome is :finished(_))
}
