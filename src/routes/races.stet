// The routes by which race officers post starts, crews, finishes, penalties, redress and excuses.
// Each replies with the race as it now stands.
import error
import json { Json }
import server/http { Request, Response, SignedIn }
import server/saved_state { Tx }
import server/verbs { Verbs }
import ../access { Viewer }
import ../names { PostedName }
import ../races {
  Outcome, Penalty, PenaltyPoints, Race, Reason, Redress, RedressPoints, Remedy, SailorId, Sanction,
  SecondsAllowed,
}
import ../state { database, State }
import ../times { PostedRaceTime, RaceTime }
import ./race_views { PenaltyKind, RaceSummary, RaceView, RedressKind }

pub fn add_routes(edit router: http.Router<Text>) {
  router.read("GET /series/:series/races", list)
  router.write("POST /series/:series/races", create)
  router.read("GET /series/:series/races/:race", show)
  router.write("PATCH /series/:series/races/:race", change)
  router.write("PUT /series/:series/races/:race/boats/:boat", set_crew)
  router.write("DELETE /series/:series/races/:race/boats/:boat", withdraw)
  router.write("PUT /series/:series/races/:race/boats/:boat/finish", set_finish)
  router.write("POST /series/:series/races/:race/boats/:boat/penalties", add_penalty)
  router.write("DELETE /series/:series/races/:race/boats/:boat/penalties/:penalty", lift_penalty)
  router.write("PUT /series/:series/races/:race/boats/:boat/redress", give_redress)
  router.write("DELETE /series/:series/races/:race/boats/:boat/redress", take_back_redress)
  router.write("PUT /series/:series/races/:race/excused/:sailor", excuse)
  router.write("DELETE /series/:series/races/:race/excused/:sailor", withdraw_excuse)
}

data RaceList is Json { races: List<RaceSummary> }

fn list(caller: SignedIn<Text>, request: Request, series: Str) -> RaceList {
  database.read(request, state => {
    all = access.viewer_for(state, caller, series).rows(state.races)
    RaceList {
      races: all.map((id, race) => race_views.summary(id, race)).sorted_by(race => race.start),
    }
  })
}

fn show(caller: SignedIn<Text>, request: Request, series: Str, race: Str) -> RaceView {
  database.read(
    request,
    state => race_views.view(state, access.viewer_for(state, caller, series), race),
  )
}

data NewRace is Json { name: PostedName, start: PostedRaceTime }

fn create(caller: SignedIn<Text>, request: Request, series: Str, new: NewRace) -> Response {
  database.write(request, caller, (state, tx) => {
    viewer = access.writer_for(state, tx, series, :officiate)
    id = tx.new_id()
    state.races.insert(viewer.key(id), viewer.seal(Race(new.name, new.start)))
    http.json_of(201, race_views.view(state, viewer, id))
  })
}

// Has `change` edit a race for an officer, saves it, and replies with it. The caller is checked
// first and then the race, so their 403 and 404 come before any refusal of `change`'s.
fn edit_race(
  caller: SignedIn<Text>,
  request: Request,
  series: Str,
  id: Str,
  change: pure fn(edit Race, edit Tx, State, Viewer) fails error.Error,
) -> Response {
  database.write(request, caller, (state, tx) => {
    viewer = access.writer_for(state, tx, series, :officiate)
    var race = viewer.row(state.races, id)
    change(edit race, edit tx, state, viewer)
    state.races.put(viewer.key(id), viewer.seal(race))
    http.json_of(200, race_views.view(state, viewer, id))
  })
}

// A field that isn't sent is none, so that a stored name or start isn't judged as a posted one.
data RaceChanges {
  name: PostedName? = none,
  start: PostedRaceTime? = none,
  is_abandoned: Bool? = none,
}

RaceChanges is Json { null_is_none = false }

// The claim carries what `move_start` checks of the fleet over to the stored boats.
fn move(edit race: Race, start: RaceTime, state: State, viewer: Viewer, now: Moment) {
  claim if race.start != old race.start and race.start >= race.start_as_sailed() + 12h {
    every id: Text {
      if viewer.opened(state.boats, id) is some(boat) {
        boat.handicap_in(race) == boat.handicap_at(race.start)
      }
    }
  }

  race.move_start(start, viewer.rows(state.boats).values(), now)
}

fn change(
  caller: SignedIn<Text>,
  request: Request,
  series: Str,
  race: Str,
  patch: http.Patch<RaceChanges>,
) -> Response {
  edit_race(caller, request, series, race, (edited, tx, state, viewer) => {
    changes = patch.applied_to(RaceChanges {})
    if changes.start is some(start) { move(edit edited, start, state, viewer, tx.now) }
    if changes.name is some(name) { edited.name = name }
    if changes.is_abandoned is some(is_abandoned) { edited.is_abandoned = is_abandoned }
  })
}

data NewCrew is Json { crew: List<SailorId> }

fn set_crew(
  caller: SignedIn<Text>,
  request: Request,
  series: Str,
  race: Str,
  boat: Str,
  new: NewCrew,
) -> Response {
  edit_race(caller, request, series, race, (edited, _, state, viewer) => {
    _ = viewer.row(state.boats, boat)
    if not new.crew.all(sailor => state.sailors.has(viewer.key(sailor))) {
      fail error.with_field(error.bad_request("has an id that isn't a sailor's"), "crew")
    }

    edited.set_crew(boat, new.crew)
  })
}

fn withdraw(
  caller: SignedIn<Text>,
  request: Request,
  series: Str,
  race: Str,
  boat: Str,
) -> Response {
  edit_race(caller, request, series, race, (edited, _, _, _) => edited.withdraw(boat))
}

type Ending = racing | finished | did_not_start | did_not_finish | retired
data NewFinish is Json { status: Ending = :finished, at: PostedRaceTime? }

fn NewFinish.outcome(self) -> Outcome {
  if @status is not :finished and @at is not none {
    fail error.with_field(error.bad_request("is only for a boat that finished"), "at")
  }

  match @status {
    :finished => :finished(error.check_field("at", @at, "is needed"))
    :racing => :racing
    :did_not_start => :did_not_start
    :did_not_finish => :did_not_finish
    :retired => :retired
  }
}

fn set_finish(
  caller: SignedIn<Text>,
  request: Request,
  series: Str,
  race: Str,
  boat: Str,
  new: NewFinish,
) -> Response {
  edit_race(caller, request, series, race, (edited, tx, _, _) => {
    edited.set_outcome(boat, new.outcome(), tx.now)
  })
}

// `is_discardable` has no default, so that an officer has to decide.
data NewPenalty is Json {
  kind: PenaltyKind,
  points: PenaltyPoints?,
  is_discardable: Bool,
  reason: Reason = "",
}

fn NewPenalty.sanction(self) -> Sanction {
  match @kind {
    :points => :points(error.check_field("points", @points, "is needed"))
    :disqualification if @points is none => :disqualification
    :disqualification =>
      fail error.with_field(error.bad_request("isn't for a disqualification"), "points")
  }
}

fn add_penalty(
  caller: SignedIn<Text>,
  request: Request,
  series: Str,
  race: Str,
  boat: Str,
  new: NewPenalty,
) -> Response {
  edit_race(caller, request, series, race, (edited, tx, _, _) => {
    edited.add_penalty(boat, Penalty {
      id: tx.new_id(),
      sanction: new.sanction(),
      is_discardable: new.is_discardable,
      reason: new.reason,
    })
  })
}

fn lift_penalty(
  caller: SignedIn<Text>,
  request: Request,
  series: Str,
  race: Str,
  boat: Str,
  penalty: Str,
) -> Response {
  edit_race(caller, request, series, race, (edited, _, _, _) => edited.lift_penalty(boat, penalty))
}

data NewRedress {
  kind: RedressKind,
  points: RedressPoints?,
  seconds: SecondsAllowed?,
  reason: Reason?,
}

NewRedress is Json { null_is_none = false }

fn NewRedress.remedy(self) -> Remedy {
  if @kind is not :points and @points is not none {
    fail error.with_field(error.bad_request("is only for the kind `points`"), "points")
  }

  if @kind is not :time and @seconds is not none {
    fail error.with_field(error.bad_request("is only for the kind `time`"), "seconds")
  }

  match @kind {
    :points => :points(error.check_field("points", @points, "is needed"))
    :time => :time(error.check_field("seconds", @seconds, "is needed"))
    :average => :average
  }
}

fn give_redress(
  caller: SignedIn<Text>,
  request: Request,
  series: Str,
  race: Str,
  boat: Str,
  new: NewRedress,
) -> Response {
  edit_race(caller, request, series, race, (edited, _, _, _) => {
    edited.give_redress(boat, Redress { remedy: new.remedy(), reason: new.reason })
  })
}

fn take_back_redress(
  caller: SignedIn<Text>,
  request: Request,
  series: Str,
  race: Str,
  boat: Str,
) -> Response {
  edit_race(caller, request, series, race, (edited, _, _, _) => edited.take_back_redress(boat))
}

fn excuse(
  caller: SignedIn<Text>,
  request: Request,
  series: Str,
  race: Str,
  sailor: Str,
) -> Response {
  edit_race(caller, request, series, race, (edited, _, state, viewer) => {
    _ = viewer.row(state.sailors, sailor)
    edited.excuse(sailor)
  })
}

fn withdraw_excuse(
  caller: SignedIn<Text>,
  request: Request,
  series: Str,
  race: Str,
  sailor: Str,
) -> Response {
  edit_race(caller, request, series, race, (edited, _, _, _) => edited.withdraw_excuse(sailor))
}
