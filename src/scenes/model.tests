// Posts generated seasons to the real server, and compares all that it shows with plain.tests.
import json { Json }
import server/scenarios
import ./club { Club, PostedRace, noon, with_server }
import ../plain {
  Berth, Foul, Heat, Hundredths, Line, Named, Plan, Remedy, Season, Standings, excused,
}

// There are few choices of each thing, so that ties are common.
pub table Pace | minutes: Int {
  fast         | 40
  steady       | 50
  slow         | 80
  retired      | 0
}

pub table Rating | thousandths: Int {
  scratch        | 1_000
  middle         | 800
  low            | 500
}

pub data Run { rating: Rating, pace: Pace, foul: Foul?, redress: Remedy? }
pub data Day { berths: [Berth; 4], runs: [Run; 3], is_abandoned: Bool, is_abandoned_too: Bool }
pub type Days = List<Day> where it.size <= 6

fn Day.entered(self) -> List<Int> { [0, 1, 2].filter(boat => @berths.has(boat)) }
fn Day.is_off(self) -> Bool { @is_abandoned and @is_abandoned_too }

pub fn scoring_json(plan: Plan) -> Text {
  absences = json.object()
    .put("average_of", if plan.only_earlier { "earlier_races" } else { "all_races" })
    .put("includes_unexcused", plan.with_unexcused)
    .put("min_races_sailed", 1 + plan.extra_races)
    .put("max_averaged", plan.limit else 99)
    .put("round_to", plan.step.name)
    .put("added_points", Hundredths.units(plan.added.hundredths))
  schedule = List.filled_by(plan.discards, i => i + 2)
  json
    .object()
    .object(
      "scoring",
      json.object().put("discards_after", schedule).object("excused_absences", absences),
    )
    .finish()
}

pub fn foul_json(foul: Foul) -> Text {
  kind = if foul.is_disqualification { `"disqualification"` } else { `"points","points":1.25` }
  "\{\"kind\":{kind},\"is_discardable\":{foul.is_discardable}}"
}

pub fn redress_json(remedy: Remedy) -> Text {
  body = json.object().put("kind", remedy.kind)
  match remedy.kind {
    "points" => body.put("points", Hundredths.units(remedy.amount)).finish()
    "time" => body.put("seconds", remedy.amount).finish()
    else => body.finish()
  }
}

type Thousandths = Decimal(3)

pub fn handicap_json(rating: Rating, from: Moment) -> Text {
  json.object()
    .put("handicap", Thousandths.units(rating.thousandths))
    .put("from", "{from}")
    .finish()
}

fn post_run(club: Club, race: PostedRace, boat: Str, crew: List<Text>, run: Run) -> plain.Run {
  elapsed = 1m * max(run.pace.minutes, 1)
  club.sail(race, boat, crew, elapsed)
  path = "{race.path}/boats/{boat}"
  var posted = plain.Run { status: "finished", finish: race.start + elapsed }
  if run.pace is :retired {
    expect club.put("{path}/finish", `{"status":"retired"}`).status() == 200
    posted = plain.Run { status: "retired" }
  }

  if run.foul is some(foul) {
    expect club.post("{path}/penalties", foul_json(foul)).status() == 200
    posted.fouls.push(foul)
  }

  if run.redress is some(remedy) {
    expect club.put("{path}/redress", redress_json(remedy)).status() == 200
    posted.redress = remedy
  }

  posted
}

// Every handicap changes before every race, so the earlier races have to keep theirs.
pub fn post_season(club: Club, days: [Day], plan: Plan) -> Season {
  expect club.patch("", scoring_json(plan)).status() == 200
  sailors = [0, 1, 2, 3].map(i => club.add_sailor("Sailor {i}"))
  fleet = [0, 1, 2].map(i => club.add_boat("Boat {i}", "3"))
  var heats = List<Heat>()
  for i, day in days {
    for boat, run in day.runs {
      change = handicap_json(run.rating, from: noon(i + 1) - 6h)
      expect club.post("/boats/{fleet[boat]}/handicaps", change).status() == 201
    }

    race = club.add_race("Race {i}", day: i + 1)
    var heat = Heat {
      id: race.path.trim_prefix("/races/"),
      name: "Race {i}",
      start: race.start,
      ratings: day.runs.map(run => run.rating.thousandths),
      is_abandoned: day.is_off(),
      berths: copy day.berths[..],
    }

    for boat in day.entered() {
      crew =
        [0, 1, 2, 3].filter(sailor => day.berths[sailor] == boat).map(sailor => sailors[sailor])
      heat.runs[boat] = post_run(club, race, fleet[boat], crew, day.runs[boat])
    }

    for sailor, berth in day.berths {
      if berth == excused {
        expect club.put("{race.path}/excused/{sailors[sailor]}", "").status() == 200
      }
    }

    if day.is_off() {
      expect club.patch(race.path, `{"is_abandoned":true}`).status() == 200
    }

    heats.push(heat)
  }

  Season { plan, sailors, fleet, heats }
}

data ShownEntry is Json {
  boat: Named,
  crew: List<Named>,
  handicap: Thousandths,
  status: Text,
  finish: Moment?,
  corrected_seconds: Thousandths?,
  place: Int?,
  points: Hundredths,
  redress: json.RawJson?,
}

data ShownRace is Json { start: Moment, results: List<ShownEntry>, excused: List<Named> }

pub fn sailors_in(season: Season, heat: Heat, berth: Int) -> List<Text> {
  [0, 1, 2, 3].filter(sailor => heat.berths[sailor] == berth).map(sailor => season.sailors[sailor])
}

fn compare_race(club: Club, season: Season, heat: Heat) {
  shown = json.decode<ShownRace>(club.get("/races/{heat.id}").body)
  expect shown.start == heat.start
  expect shown.excused.map(sailor => sailor.id).sorted() == sailors_in(season, heat, excused)

  order = heat.runs.keys().sorted_by(boat => (heat.places(boat).first() else 4, boat))
  expect shown.results.map(entry => entry.boat.id) == order.map(boat => season.fleet[boat])
  for i, boat in order {
    (entry, run) = (shown.results[i], heat.runs[boat])
    expect entry.crew.map(sailor => sailor.id) == sailors_in(season, heat, boat)
    expect entry.handicap.units == heat.ratings[boat]
    expect entry.status == run.shown_status() and entry.finish == run.finish
    expect entry.corrected_seconds?.units == heat.corrected(boat)
    expect entry.place == heat.places(boat).first() and entry.points.units == heat.points(boat)
    expect entry.redress.map(raw => "{raw.text()}") == run.redress.map(redress_json)
  }
}

pub fn compare(club: Club, season: Season) {
  for heat in season.heats { compare_race(club, season, heat) }
  expect json.decode_strict<Standings>(club.get("/standings").body) == season.standings()
}

test "the standings agree with a plain model" (days: Days, plan: Plan) with scenarios {
  with_server(() => {
    club = Club("olga")
    compare(club, post_season(club, days, plan))
  })
}

test "the standings agree with a plain model when most boats have `average` redress" (
  days: [Day; 5],
  plan: Plan,
) with scenarios {
  var averaged = copy days
  for edit day in averaged {
    for edit run in day.runs { run.redress = run.redress else :average }
  }

  with_server(() => {
    club = Club("olga")
    compare(club, post_season(club, averaged, plan))
  })
}

fn shown_lines(club: Club, season: Season) -> List<Line> {
  lines = json.decode<Standings>(club.get("/standings").body).standings
  season.sailors.filter_map(id => lines.first_where(line => line.sailor.id == id))
}

// This asks nothing of the model. Each boat's redress is taken back in turn, until there's none.
test "redress changes no score outside its crew, and makes nobody's net worse" (
  days: Days,
  plan: Plan,
) with scenarios {
  with_server(() => {
    club = Club("olga")
    season = post_season(club, days, plan)
    var given = shown_lines(club, season)
    for heat in season.heats {
      for boat, run in heat.runs {
        if run.redress is none { continue }
        expect club.delete("/races/{heat.id}/boats/{season.fleet[boat]}/redress").status() == 200
        without = shown_lines(club, season)
        for sailor, berth in heat.berths {
          expect berth == boat or given[sailor].scores == without[sailor].scores
          expect given[sailor].net <= without[sailor].net
        }

        given = without
      }
    }
  })
}

// This asks nothing of the model. Only the absences that earn the average may score differently.
test "added points change no race that was sailed, and no status" (days: Days, plan: Plan)
    with scenarios {
  with_server(() => {
    club = Club("olga")
    season = post_season(club, days, plan)
    added = shown_lines(club, season)
    expect club.patch("", scoring_json(Plan { ..plan, added: :nothing })).status() == 200
    for sailor, line in shown_lines(club, season) {
      for i, without in line.scores {
        score = added[sailor].scores[i]
        expect score.status == without.status and score.redress == without.redress
        expect score.status == "excused" or score.points == without.points
        expect without.points.units
          <= score.points.units
          <= without.points.units + plan.added.hundredths
      }
    }
  })
}
