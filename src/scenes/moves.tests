// What becomes of a race's handicaps when its start is moved.
import json
import server/scenarios { Reply, kill, start, wait }
import ./club { Club, PostedRace, june, noon, refusal, with_server }

with scenarios

// A Hansa (0.8) and a Sonar (1) in one race. The Hansa wins at 0.8, and would lose at 0.95.
data Duel { club: Club, race: PostedRace, hansa: Text, sonar: Text }

fn tomorrow() -> Moment { noon(30) }

fn with_duel(at: Moment = june(6), scene: fn(Duel)) {
  with_server(() => {
    club = Club("olga")
    (hansa, sonar) = (club.add_boat("Hansa", "0.8"), club.add_boat("Sonar", "1"))
    race = club.add_race_at("Race 1", at)
    for boat in [hansa, sonar] { expect club.set_crew(race, boat, []).status() == 200 }
    scene(Duel { club, race, hansa, sonar })
  })
}

fn Duel.shown(self) -> Reply { @club.get(@race.path) }

fn Duel.move(self, to: Moment) -> Reply {
  @club.patch(@race.path, json.object().put("start", "{to}").finish())
}

fn Duel.raise_hansa(self, from: Moment = june(10, "00:00:00")) -> Reply {
  @club.post("/boats/{@hansa}/handicaps", "\{\"handicap\":0.95,\"from\":\"{from}\"}")
}

// This leaves out `from`, so the change is from now.
fn Duel.raise_hansa_now(self) -> Reply {
  @club.post("/boats/{@hansa}/handicaps", `{"handicap":0.95}`)
}

fn Duel.finish(self, day: Int) {
  for (boat, at) in [(@sonar, june(day, "14:40:00")), (@hansa, june(day, "14:48:00"))] {
    finish = json.object().put("at", "{at}").finish()
    expect @club.put("{@race.path}/boats/{boat}/finish", finish).status() == 200
  }
}

fn Duel.mark(self, boat: Str, status: Str) {
  body = json.object().put("status", status).finish()
  expect @club.put("{@race.path}/boats/{boat}/finish", body).status() == 200
}

fn Duel.undo_finishes(self) {
  for boat in [@hansa, @sonar] { @mark(boat, "racing") }
}

// With no results, the Hansa is listed first.
fn Duel.hansa_handicap(self) -> Text {
  shown = @shown()
  expect shown.text_at("results.0.boat.id") == @hansa
  shown.json_at("results.0.handicap")
}

// Each boat in order of place, with its handicap, corrected time and points.
fn Duel.results(self) -> List<Text> {
  shown = @shown()
  [0, 1].map(i => {
    figures = ["handicap", "corrected_seconds", "points"].map(field => {
      shown.json_at("results.{i}.{field}").without_trailing_zeros()
    })

    "{shown.text_at("results.{i}.boat.name")} {figures.join(" ")}"
  })
}

test "a race whose finishes are undone can't be postponed and rescored" {
  with_duel(duel => {
    duel.finish(6)
    duel.undo_finishes()
    kill()
    start([])
    expect refusal(duel.move(tomorrow())) == "409 in_the_future"
    expect refusal(duel.raise_hansa(from: june(1, "00:00:00"))) == "409 already_sailed"
    duel.finish(6)
    expect duel.results() == ["Hansa 0.8 2304 1", "Sonar 1 2400 2"]
  })
}

test "a sailed race that's undone can't be postponed, and gets its old results back" {
  with_duel(duel => {
    duel.finish(6)
    as_sailed = duel.shown().body
    expect duel.raise_hansa_now().status() == 201
    duel.undo_finishes()

    in_three_hours = noon(29)
    expect refusal(duel.move(in_three_hours)) == "409 in_the_future"
    wait(24h)
    expect duel.move(duel.race.start).status() == 200
    duel.finish(6)
    expect duel.shown().body == as_sailed
  })
}

test "a race that's postponed gets the handicaps of its new day" {
  with_duel(duel => {
    expect duel.raise_hansa_now().status() == 201
    for (to, handicap) in [(june(7), "0.800"), (tomorrow(), "0.950")] {
      expect duel.move(to).json_at("results.0.handicap") == handicap
    }
  })
}

test "a race that's sailed a week later takes that day's handicaps" {
  with_duel(duel => {
    expect duel.raise_hansa().status() == 201
    expect duel.move(june(13)).status() == 200
    duel.finish(13)
    expect duel.results() == ["Sonar 1 2400 1", "Hansa 0.95 2736 2"]
  })
}

test "small moves of a race add up to 12 hours" {
  with_duel(june(9, "13:00:00"), duel => {
    expect duel.raise_hansa().status() == 201
    for (to, handicap) in [("00:59:59", "0.800"), ("01:00:00", "0.950")] {
      expect duel.move(june(10, to)).status() == 200
      expect duel.hansa_handicap() == handicap
    }
  })
}

test "a race that's moved to an earlier day stops holding back a handicap change" {
  with_duel(june(13), duel => {
    expect duel.move(june(6)).status() == 200
    expect duel.raise_hansa().status() == 201
    expect duel.hansa_handicap() == "0.800"
  })
}

test "a race that's moved to an earlier day isn't scored under a change from after that day" {
  with_duel(tomorrow(), duel => {
    // A change can be backdated only before the race is sailed.
    expect duel.raise_hansa().status() == 201
    wait(48h)
    expect duel.hansa_handicap() == "0.950"

    expect duel.move(june(6)).status() == 200
    duel.finish(6)
    expect duel.results() == ["Hansa 0.8 2304 1", "Sonar 1 2400 2"]
  })
}

test "a race with finishes can't be moved past a handicap change, and the refusal changes nothing" {
  with_duel(duel => {
    expect duel.raise_hansa().status() == 201
    duel.finish(13)
    before = duel.shown().body
    refused = duel.club.patch(
      duel.race.path,
      `{"start":"2026-06-13T14:00:00Z","name":"Resail","is_abandoned":true}`,
    )
    expect refusal(refused) == "409 handicaps_changed"
    expect refused.text_at("message").contains("abandon the race and post it again")
    expect duel.shown().body == before
      and duel.shown().text_at("start") == "2026-06-06T14:00:00.000Z"
  })
}

test "a race with finishes can be moved a week later if no handicap has changed" {
  with_duel(duel => {
    duel.finish(13)
    expect duel.move(june(13)).status() == 200
    expect duel.results() == ["Hansa 0.8 2304 1", "Sonar 1 2400 2"]
  })
}

test "a race stays settled when its finishes are undone and its boats withdrawn" {
  with_duel(duel => {
    expect duel.raise_hansa().status() == 201
    duel.finish(6)
    duel.undo_finishes()
    for boat in [duel.hansa, duel.sonar] {
      expect duel.club.delete("{duel.race.path}/boats/{boat}").status() == 200
    }

    expect refusal(duel.move(june(13))) == "409 handicaps_changed"
  })
}

test "a result that isn't a finish settles a race until it's undone" {
  with_duel(duel => {
    expect duel.raise_hansa().status() == 201
    duel.mark(duel.sonar, "did_not_start")
    expect refusal(duel.move(june(13))) == "409 handicaps_changed"
    duel.mark(duel.sonar, "racing")
    expect duel.move(tomorrow()).status() == 200
    expect duel.hansa_handicap() == "0.950"
  })
}

test "a small correction keeps the handicaps that the race was sailed under" {
  with_duel(duel => {
    duel.finish(6)
    expect duel.raise_hansa(from: june(6, "14:03:00")).status() == 201
    expect duel.move(june(6, "14:05:00")).status() == 200
    expect duel.results() == ["Hansa 0.8 2064 1", "Sonar 1 2100 2"]
  })
}

test "a corrected start brings no later handicap into the standings, even after a restart" {
  with_duel(duel => {
    for (boat, sailor) in [(duel.hansa, "Ann"), (duel.sonar, "Bo")] {
      expect duel.club.set_crew(duel.race, boat, [duel.club.add_sailor(sailor)]).status() == 200
    }

    duel.finish(6)
    expect duel.raise_hansa(from: june(6, "14:03:00")).status() == 201
    corrected = duel.move(june(6, "14:05:00"))
    expect corrected.text_at("results.0.boat.name") == "Hansa"
    expect corrected.json_at("results.0.handicap") == "0.800"
    expect corrected.json_at("results.0.corrected_seconds") == "2064.000"

    kill()
    start([])
    expect duel.club.get("/standings").text_at("standings.0.sailor.name") == "Ann"
  })
}

test "a move that has several faults gets `finish_before_start` first, and then `in_the_future`" {
  with_duel(duel => {
    expect duel.raise_hansa().status() == 201
    duel.finish(6)
    for to in [june(13), tomorrow()] { expect refusal(duel.move(to)) == "409 finish_before_start" }

    duel.undo_finishes()
    expect refusal(duel.move(tomorrow())) == "409 in_the_future"
  })
}
