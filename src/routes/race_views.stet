// A race as the API shows it.
import format
import json { Json }
import ../access { Viewer }
import ../boats { Handicap }
import ../races { Race }
import ../state { State }

pub data Named is Json { id: Text, name: Text }

pub data RaceSummary is Json { id: Text, name: Text, start: Moment, is_abandoned: Bool }

pub fn summary(id: Str, race: Race) -> RaceSummary {
  RaceSummary { id, name: race.name, start: race.start, is_abandoned: race.is_abandoned }
}

pub data EntryView is Json { boat: Named, crew: List<Named>, handicap: Handicap, finish: Moment? }

pub data RaceView is Json { race: format.Flat<RaceSummary>, results: List<EntryView> }

pub fn view(state: State, viewer: Viewer, id: Str) -> RaceView {
  race = viewer.row(state.races, id)
  var results = List<EntryView>()
  for boat_id, entry in race.entries {
    boat = viewer.row(state.boats, boat_id)
    results.push(EntryView {
      boat: Named { id: boat_id, name: boat.name },
      crew: race.crew_of(boat_id)
        .map(sailor => Named { id: sailor, name: viewer.row(state.sailors, sailor).name }),
      handicap: boat.handicap_at(race.start),
      finish: if entry.outcome is :finished(at) { at } else { none },
    })
  }

  RaceView { race: format.Flat(summary(id, race)), results }
}
