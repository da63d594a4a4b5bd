// Posts a generated season, and then corrects it in any order, as officers do. After each request,
// the server has to agree with the model on whether it was accepted, and on all that it shows.
import json
import server/scenarios { Reply, kill, start, wait }
import ./club { Club, PostedRace, log_in, noon, with_server }
import ./model { Day, Pace, Rating }
import ../plain { Berth, Foul, Heat, Plan, Remedy, Run, Season, absent, excused }

type BoatNumber = Int where 0 <= it <= 2
type SailorNumber = Int where 0 <= it <= 3

// A scene begins on day 29, so the last two are in the future until time passes.
table Date   | day: Int {
  opening    | 1
  midseason  | 3
  closing    | 9
  next_week  | 33
  next_month | 60
}

table Shift        | minutes: Int {
  half_day_earlier | -720
  earlier          | -5
  same             | 0
  shortly_after    | 3
  later            | 5
  at_first_finish  | 40
  nearly_half_day  | 715
  half_day         | 720
  next_day         | 1_440
  next_month       | 50_000
}

type Ending = racing | did_not_start | did_not_finish | retired

type RaceEdit =
  | shift_start(Shift)
  | redate(Date)
  | abandon(Bool)
  | move_sailor(SailorNumber, Berth)   // as an officer would, by taking them out of their old berth
  | force_sailor(SailorNumber, Berth)  // without doing that
  | finish(BoatNumber, Pace)
  | end(BoatNumber, Ending)
  | undo_results
  | withdraw(BoatNumber)
  | penalize(BoatNumber, Foul)
  | lift(BoatNumber, is_oldest: Bool)
  | give_redress(BoatNumber, Remedy)
  | take_back_redress(BoatNumber)

type RaceNumber = Int where 0 <= it <= 5

type SeriesEdit =
  | add_race(Date)
  | change_handicap(BoatNumber, Rating, Shift)  // from that long after the last sailed race
  | rescore(Plan)
  | pass_a_week
  | crash

data Change { boat: Int, from: Moment, rating: Int }

// Unlike the server, the model writes each race's handicaps down, and no change of a handicap
// touches them once it's sailed. `sailed_starts` has the start that each race had then, and
// `ever_finished` has the ids of the races in which a finish time has been posted.
type Desk {
  club: Club,
  season: Season,
  changes: List<Change>,
  sailed_starts: List<Moment>,
  ever_finished: Set<Text>,
}

fn Desk.new(days: [Day], plan: Plan) -> Desk {
  club = Club("olga")
  season = model.post_season(club, days, plan)
  var changes = List<Change>()
  for heat in season.heats {
    for boat, rating in heat.ratings {
      changes.push(Change { boat, from: heat.start - 6h, rating })
    }
  }

  // Each boat was posted with a finish, even if it was then marked as retired.
  ever_finished = Set.of(season.heats.filter(heat => not heat.runs.is_empty()).map(heat => heat.id))
  Desk { club, sailed_starts: season.heats.map(heat => heat.start), season, changes, ever_finished }
}

fn Desk.ratings_at(self, moment: Moment) -> List<Int> {
  var ratings: List<Int> = [3_000, 3_000, 3_000]
  for change in @changes {
    if change.from <= moment { ratings[change.boat] = change.rating }
  }

  ratings
}

// Expects the reply to have `status`, and returns whether that's a success.
fn answered(reply: Reply, status: Int) -> Bool {
  expect reply.status() == status
  status < 300
}

fn Desk.change_handicap(edit self, boat: Int, rating: Rating, shift: Shift) {
  var last_sailed: Moment? = none
  for i, heat in @season.heats {
    if heat.start <= Clock.now() {
      last_sailed = max(last_sailed else heat.start, max(heat.start, @sailed_starts[i]))
    }
  }

  from = (last_sailed else noon(1)) + 1m * shift.minutes
  reply = @club.post("/boats/{@season.fleet[boat]}/handicaps", model.handicap_json(rating, from))
  if not answered(reply, if last_sailed is some(last) and from <= last { 409 } else { 201 }) {
    return
  }

  @changes.push(Change { boat, from, rating: rating.thousandths })
  for edit heat in @season.heats {
    if heat.start > Clock.now() and heat.start >= from { heat.ratings[boat] = rating.thousandths }
  }
}

fn Desk.add_race(edit self, date: Date) {
  name = "RACE {@season.heats.size % 4}"  // so that later races share a name with earlier ones
  race = @club.add_race(name, date.day)
  id = race.path.trim_prefix("/races/")
  @season.heats.push(Heat { id, name, start: race.start, ratings: @ratings_at(race.start) })
  @sailed_starts.push(race.start)
}

fn Desk.move_start(edit self, race: Int, moved: Moment) {
  (heat, now, sailed) = (@season.heats[race], Clock.now(), @sailed_starts[race])
  is_settled = @ever_finished.has(heat.id) or heat.runs.any((_, run) => run.status != "racing")
  is_refused = heat.runs.any((_, run) => run.finish is some(at) and at <= moved)
    or (is_settled and moved > now)
    or (is_settled and moved >= sailed + 12h and @ratings_at(moved) != @ratings_at(sailed))

  reply = @club.patch("/races/{heat.id}", json.object().put("start", "{moved}").finish())
  if not answered(reply, if is_refused { 409 } else { 200 }) { return }
  is_far = moved >= sailed + 12h or moved <= sailed - 12h
  if heat.start > now or (not is_settled and (is_far or moved > now)) {
    @sailed_starts[race] = moved
  }

  // A change only counts if it came before the race, both as it was sailed and as it now stands.
  @season.heats[race].ratings = @ratings_at(min(moved, @sailed_starts[race]))
  @season.heats[race].start = moved
}

fn Desk.take_out(edit self, race: Int, sailor: Int) {
  heat = @season.heats[race]
  (berth, id) = (heat.berths[sailor], @season.sailors[sailor])
  if berth < excused {
    @set_crew(race, berth, model.sailors_in(@season, heat, berth).filter(other => other != id), 200)
  } else {
    _ = answered(
      @club.delete("/races/{heat.id}/excused/{id}"),
      if berth == excused { 200 } else { 404 },
    )
  }

  @season.heats[race].berths[sailor] = absent
}

fn Desk.set_crew(self, race: Int, boat: Int, crew: List<Text>, status: Int) {
  heat = @season.heats[race]
  posted = PostedRace { path: "/races/{heat.id}", start: heat.start }
  expect @club.set_crew(posted, @season.fleet[boat], crew).status() == status
}

fn Desk.put_in(edit self, race: Int, sailor: Int, berth: Berth) {
  if berth == absent { return }
  (heat, id) = (@season.heats[race], @season.sailors[sailor])
  status = if heat.berths[sailor] == absent or heat.berths[sailor] == berth { 200 } else { 409 }
  if berth == excused {
    expect @club.put("/races/{heat.id}/excused/{id}", "").status() == status
  } else {
    @set_crew(race, berth, model.sailors_in(@season, heat, berth) + [id], status)
  }

  if status != 200 { return }
  @season.heats[race].berths[sailor] = berth
  if berth < excused { _ = @season.heats[race].runs.get_or_insert(berth, Run {}) }
}

fn Desk.entry_path(self, race: Int, boat: Int) -> Text {
  "/races/{@season.heats[race].id}/boats/{@season.fleet[boat]}"
}

fn Desk.set_outcome(edit self, race: Int, boat: Int, status: Str, finish: Moment?) {
  (heat, now) = (@season.heats[race], Clock.now())
  is_refused = (status != "racing" and heat.start > now)
    or (finish is some(at) and not (heat.start < at <= now + 5m))
  body = if finish is some(at) {
    json.object().put("at", "{at}")
  } else {
    json.object().put("status", status)
  }

  reply = @club.put("{@entry_path(race, boat)}/finish", body.finish())
  if answered(reply, if not heat.runs.has(boat) { 404 } else if is_refused { 409 } else { 200 }) {
    if finish is not none { @ever_finished.add(heat.id) }
    @season.heats[race].runs[boat] = Run { ..heat.runs[boat], status, finish }
  }
}

fn Desk.withdraw(edit self, race: Int, boat: Int) {
  status = match @season.heats[race].runs.get(boat) {
    none => 404
    some(run) => if run.fouls.is_empty() and run.redress is none { 200 } else { 409 }
  }

  if not answered(@club.delete(@entry_path(race, boat)), status) { return }
  edit heat = @season.heats[race]
  heat.runs.retain((other, _) => other != boat)
  for edit berth in heat.berths {
    if berth == boat { berth = absent }
  }
}

fn Desk.penalize(edit self, race: Int, boat: Int, foul: Foul) {
  status = match @season.heats[race].runs.get(boat) {
    none => 404
    some(run) => if run.fouls.size < 10 { 200 } else { 409 }
  }

  if answered(@club.post("{@entry_path(race, boat)}/penalties", model.foul_json(foul)), status) {
    @season.heats[race].runs[boat].fouls.push(foul)
  }
}

fn Desk.lift(edit self, race: Int, boat: Int, is_oldest: Bool) {
  (heat, penalties) = (@season.heats[race], "{@entry_path(race, boat)}/penalties")
  count = heat.runs.get(boat)?.fouls.size else 0
  if count == 0 {
    expect @club.delete("{penalties}/missing").status() == 404
    return
  }

  shown = @club.get("/races/{heat.id}")
  at = if is_oldest { 0 } else { count - 1 }
  for line in 0..heat.runs.size {
    if shown.text_at("results.{line}.boat.id") != @season.fleet[boat] { continue }
    expect @club.delete("{penalties}/{shown.text_at("results.{line}.penalties.{at}.id")}").status()
      == 200
  }

  @season.heats[race].runs[boat].fouls.remove(at)
}

fn Desk.give_redress(edit self, race: Int, boat: Int, remedy: Remedy) {
  reply = @club.put("{@entry_path(race, boat)}/redress", model.redress_json(remedy))
  if answered(reply, if @season.heats[race].runs.has(boat) { 200 } else { 404 }) {
    @season.heats[race].runs[boat].redress = remedy
  }
}

fn Desk.take_back_redress(edit self, race: Int, boat: Int) {
  has_redress = @season.heats[race].runs.get(boat) is some(run) and run.redress is not none
  if answered(
    @club.delete("{@entry_path(race, boat)}/redress"),
    if has_redress { 200 } else { 404 },
  ) {
    @season.heats[race].runs[boat].redress = none
  }
}

fn Desk.edit_race(edit self, race: Int, change: RaceEdit) {
  heat = @season.heats[race]
  match change {
    :shift_start(shift) => @move_start(race, heat.start + 1m * shift.minutes)
    :redate(date) => @move_start(race, noon(date.day))
    :abandon(is_abandoned) => {
      body = json.object().put("is_abandoned", is_abandoned).finish()
      expect @club.patch("/races/{heat.id}", body).status() == 200
      @season.heats[race].is_abandoned = is_abandoned
    }
    :move_sailor(sailor, berth) => {
      @take_out(race, sailor)
      @put_in(race, sailor, berth)
    }
    :force_sailor(sailor, berth) => @put_in(race, sailor, berth)
    :finish(boat, pace) => @set_outcome(race, boat, "finished", heat.start + 1m * pace.minutes)
    :end(boat, ending) => @set_outcome(race, boat, ending.name, none)
    :undo_results => for boat in heat.runs.keys() { @set_outcome(race, boat, "racing", none) }
    :withdraw(boat) => @withdraw(race, boat)
    :penalize(boat, foul) => @penalize(race, boat, foul)
    :lift(boat, is_oldest) => @lift(race, boat, is_oldest)
    :give_redress(boat, remedy) => @give_redress(race, boat, remedy)
    :take_back_redress(boat) => @take_back_redress(race, boat)
  }
}

fn Desk.edit_series(edit self, change: SeriesEdit) {
  match change {
    :add_race(date) => @add_race(date)
    :change_handicap(boat, rating, shift) => @change_handicap(boat, rating, shift)
    :rescore(plan) => {
      expect @club.patch("", model.scoring_json(plan)).status() == 200
      @season.plan = plan
    }
    :pass_a_week => {
      wait(24h * 7)
      @club.organizer = log_in("olga")  // since a session expires after some weeks
    }
    :crash => {
      kill()
      start([])
    }
  }
}

// `race` counts back from the last that was posted. The sizes are fixed, since a short list of
// edits would seldom do much to a race.
data Round { series_edit: SeriesEdit, race: RaceNumber, race_edits: [RaceEdit; 4] }

test "a season that's corrected in any order agrees with the model" (
  days: model.Days,
  plan: Plan,
  rounds: [Round; 6],
) with scenarios {
  set_time_limit(5m)
  with_server(() => {
    var desk = Desk(days, plan)
    if days.is_empty() { desk.add_race(:opening) }
    for round in rounds {
      desk.edit_series(round.series_edit)
      model.compare(desk.club, desk.season)
      races = desk.season.heats.size
      for change in round.race_edits {
        desk.edit_race(races - 1 - round.race % races, change)
        model.compare(desk.club, desk.season)
      }
    }
  })
}
