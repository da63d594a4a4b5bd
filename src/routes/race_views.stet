// A race as the API shows it.
import format
import json { Json }
import ../access { Viewer }
import ../boats { Handicap }
import ../places { Points, Seconds }
import ../races { Penalty, Race, Redress }
import ../results { ScoredRace, Status }
import ../state { State }
import ./named { Named }

pub data RaceSummary is Json {
  id: Text,
  name: Text,
  start: Moment,
  is_abandoned: Bool,
  counts: Bool,
}

pub fn summary(id: Str, race: Race) -> RaceSummary {
  Race { name, start, is_abandoned, .. } = race
  RaceSummary { id, name, start, is_abandoned, counts: results.counts(race) }
}

pub type PenaltyKind = disqualification | points

pub data PenaltyView is Json {
  id: Text,
  kind: PenaltyKind,
  points: Points?,
  is_discardable: Bool,
  reason: Text,
}

fn penalty_view(penalty: Penalty) -> PenaltyView {
  Penalty { id, sanction, is_discardable, reason } = penalty
  match sanction {
    :disqualification => PenaltyView {
      id,
      kind: :disqualification,
      points: none,
      is_discardable,
      reason,
    }
    :points(points) => PenaltyView { id, kind: :points, points, is_discardable, reason }
  }
}

pub type RedressKind = points | time | average

// It has just the fields that were posted.
pub data RedressView is Json {
  kind: RedressKind,
  points: Points? = none,
  seconds: Int? = none,
  reason: Text?,
}

fn redress_view(redress: Redress) -> RedressView {
  Redress { remedy, reason } = redress
  match remedy {
    :points(points) => RedressView { kind: :points, points, reason }
    :time(seconds) => RedressView { kind: :time, seconds, reason }
    :average => RedressView { kind: :average, reason }
  }
}

pub data EntryView is Json {
  boat: Named,
  crew: List<Named>,
  handicap: Handicap,
  status: Status,
  finish: Moment?,
  corrected_seconds: Seconds?,
  place: Int?,
  penalties: List<PenaltyView>,
  points: Points,
  redress: RedressView?,
}

pub data RaceView is Json {
  race: format.Flat<RaceSummary>,
  results: List<EntryView>,
  excused: List<Named>,
}

fn named_sailors(state: State, viewer: Viewer, ids: [Text]) -> List<Named> {
  ids.map(id => Named { id, name: viewer.row(state.sailors, id).name })
}

// The results are in order of place, and boats that have none come last.
pub fn view(state: State, viewer: Viewer, id: Str) -> RaceView {
  (race, fleet) = (viewer.row(state.races, id), viewer.rows(state.boats))
  var lines = List<EntryView>()
  for boat_id, result in ScoredRace(race, fleet).results {
    boat = fleet.get(boat_id) else panic("a race's boats exist")
    entry = race.entries.get(boat_id) else panic("each result is an entry's")
    lines.push(EntryView {
      boat: Named { id: boat_id, name: boat.name },
      crew: named_sailors(state, viewer, race.crew_of(boat_id)),
      handicap: boat.handicap_in(race),
      status: result.status,
      finish: if entry.outcome is :finished(at) { at } else { none },
      corrected_seconds: result.corrected,
      place: result.placing?.place,
      penalties: entry.penalties.map(penalty_view),
      points: result.points,
      redress: entry.redress.map(redress_view),
    })
  }

  lines.sort_by(line => (line.place else race.entries.size + 1, line.boat.id[..]))
  excused = named_sailors(state, viewer, race.excused.keys())
  RaceView { race: format.Flat(summary(id, race)), results: lines, excused }
}
