// What becomes of a race's handicaps when its start is moved. A scene begins on March 1, 2027.
import json
import time
import server/scenarios { Reply, kill, start }
import ./club { Club, PostedRace, noon, refusal }
import ./main

// A Hansa (0.8) and a Sonar (1) in one race. The Hansa wins at 0.8, and would lose at 0.95.
data Duel { club: Club, race: PostedRace, hansa: Text, sonar: Text }

// Takes a day and a time, such as "06T14:00:00".
fn june(when: Str) -> Moment { time.parse("2026-06-{when}Z") else panic("that's a time") }

fn tomorrow() -> Moment { noon(30) }

fn with_duel(at: Moment = june("06T14:00:00"), scene: fn(Duel)) {
  scenarios.run(main.main, () => {
    club = Club("olga")
    (hansa, sonar) = (club.add_boat("Hansa", "0.8"), club.add_boat("Sonar", "1"))
    race = club.add_race_at("Race 1", at)
    for boat in [hansa, sonar] { expect club.set_crew(race, boat, []).status() == 200 }
    scene(Duel { club, race, hansa, sonar })
  })
}

fn Duel.shown(self) -> Reply { @club.get(@race.path) }

fn Duel.move(self, to: Moment) -> Reply {
  @club.patch(@race.path, json.object().put("start", "{to}").finish())
}

fn Duel.raise_hansa(self, from: Moment = june("10T00:00:00")) -> Reply {
  @club.post("/boats/{@hansa}/handicaps", "\{\"handicap\":0.95,\"from\":\"{from}\"}")
}

fn Duel.finish(self, day: Str) {
  for (boat, at) in [(@sonar, june("{day}T14:40:00")), (@hansa, june("{day}T14:48:00"))] {
    finish = json.object().put("at", "{at}").finish()
    expect @club.put("{@race.path}/boats/{boat}/finish", finish).status() == 200
  }
}

fn Duel.mark(self, boat: Str, status: Str) {
  body = json.object().put("status", status).finish()
  expect @club.put("{@race.path}/boats/{boat}/finish", body).status() == 200
}

fn Duel.undo_finishes(self) {
  for boat in [@hansa, @sonar] { @mark(boat, "racing") }
}

// Each boat in order of place, with its handicap, corrected time and points.
fn Duel.results(self) -> List<Text> {
  shown = @shown()
  [0, 1].map(i => {
    figures = ["handicap", "corrected_seconds", "points"].map(field => {
      shown.json_at("results.{i}.{field}").without_trailing_zeros()
    })

    "{shown.text_at("results.{i}.boat.name")} {figures.join(" ")}"
  })
}

test "a race whose finishes are undone can't be postponed and rescored" with scenarios {
  with_duel(duel => {
    duel.finish("06")
    duel.undo_finishes()
    kill()
    start([])
    expect refusal(duel.move(tomorrow())) == "409 in_the_future"
    expect refusal(duel.raise_hansa(from: june("01T00:00:00"))) == "409 already_sailed"
    duel.finish("06")
    expect duel.results() == ["Hansa 0.8 2304 1", "Sonar 1 2400 2"]
  })
}
