// A series of a few races, in which a scene can call the sailors and the boats by name.
import json
import ../plain { Hundredths, Line, Standings }
import ./club { Club, PostedRace, june, with_server }

// `ids` has those of the sailors and the boats, by name.
pub data Regatta { club: Club, ids: Map<Text, Text> = Map(), races: List<PostedRace> = [] }

// Each boat has a name and a handicap.
pub fn Regatta.new(sailors: [Str], boats: [(Str, Str)]) -> Regatta {
  var it = Regatta { club: Club("olga") }
  for name in sailors { it.ids[name] = it.club.add_sailor(name) }
  for (name, handicap) in boats { it.ids[name] = it.club.add_boat(name, handicap) }
  it
}

// Posts the next race, on this day of June. A run is a boat, its crew's names and its elapsed time.
pub fn Regatta.sail(edit self, day: Int, runs: [(Str, Str, Duration)]) {
  race = @club.add_race_at("Race {@races.size + 1}", june(day))
  for (boat, crew, elapsed) in runs {
    @club.sail(race, @ids[boat], crew.words().map(name => @ids[name]), elapsed)
  }

  @races.push(race)
}

// The path of a boat in a race. Races are numbered from 1, in the order that they were posted.
pub fn Regatta.entry(self, race: Int, boat: Str) -> Text {
  "{@races[race - 1].path}/boats/{@ids[boat]}"
}

pub fn Regatta.give_redress(self, race: Int, boat: Str, body: Str) {
  expect @club.put("{@entry(race, boat)}/redress", body).status() == 200
}

pub fn Regatta.standings(self) -> Standings {
  json.decode_strict<Standings>(@club.get("/standings").body)
}

fn spoken(points: Hundredths) -> Text { points.text().without_trailing_zeros() }

pub fn Regatta.nets(self) -> Text {
  @standings().standings.map(line => "{line.sailor.name} {spoken(line.net)}").join(", ")
}

pub fn Regatta.line(self, sailor: Str) -> Line {
  @standings().standings.first_where(line => line.sailor.name == sailor)
    else panic("no such sailor")
}

// A dropped score is in parentheses, and one that redress improved reads like "2 by time from 3".
pub fn Regatta.card(self, sailor: Str) -> Text {
  line = @line(sailor)
  scores = line.scores.map(score => {
    points = if score.is_dropped { "({spoken(score.points)})" } else { spoken(score.points) }
    redress = score.redress else return points
    "{points} by {redress.kind} from {spoken(redress.points_as_sailed)}"
  })

  "{scores.join(", ")} = {spoken(line.net)}"
}

pub fn Regatta.set_scoring(self, scoring: Str) {
  expect @club.patch("", "\{\"scoring\":{scoring}}").status() == 200
}

// Ann always sails the Sonar, Bo the Martin and Cy the Hansa. Ann wins the first of three races,
// and is last in the others.
pub fn with_own_boats(scene: fn(edit Regatta)) {
  with_server(() => {
    var it = Regatta(["Ann", "Bo", "Cy"], [("Sonar", "1"), ("Martin", "1"), ("Hansa", "1")])
    it.set_scoring(`{"discards_after":[]}`)
    for (day, sonar_time) in [(6, 40m), (13, 55m), (20, 55m)] {
      it.sail(day, [("Sonar", "Ann", sonar_time), ("Martin", "Bo", 45m), ("Hansa", "Cy", 50m)])
    }

    scene(edit it)
  })
}

// Ann wins the only race in the Hansa, and Bo is second in the Sonar. Cy is absent.
pub fn with_one_race(scene: fn(edit Regatta)) {
  with_server(() => {
    var it = Regatta(["Ann", "Bo", "Cy"], [("Hansa", "1"), ("Sonar", "1")])
    it.sail(6, [("Hansa", "Ann", 40m), ("Sonar", "Bo", 41m)])
    scene(edit it)
  })
}
