// The setting `added_points`, which an excused absence costs on top of the sailor's average.
import server/scenarios { kill, start }
import ./club { with_server }
import ./regatta { Regatta }

with scenarios

// Ann wins the first of four races, and is excused from the rest. Cy is excused from the last.
fn with_absences(scene: fn(edit Regatta)) {
  with_server(() => {
    var it = Regatta(["Ann", "Bo", "Cy", "Di"], [("Sonar", "1"), ("Martin", "1"), ("Hansa", "1")])
    it.set_scoring(`{"discards_after":[]}`)
    it.sail(6, [("Sonar", "Ann", 40m), ("Martin", "Bo", 45m), ("Hansa", "Cy Di", 50m)])
    it.sail(13, [("Sonar", "Bo", 40m), ("Martin", "Cy", 45m), ("Hansa", "Di", 50m)])
    it.sail(20, [("Sonar", "Bo", 40m), ("Martin", "Cy", 45m), ("Hansa", "Di", 50m)])
    it.sail(27, [("Sonar", "Bo", 40m), ("Martin", "Di", 45m), ("Hansa", "", 50m)])
    for (race, sailor) in [(2, "Ann"), (3, "Ann"), (4, "Ann"), (4, "Cy")] {
      expect it.club.put("{it.races[race - 1].path}/excused/{it.ids[sailor]}", "").status() == 200
    }

    scene(edit it)
  })
}

const nets_with_nothing_added = "Ann 4, Bo 5, Cy 9.3, Di 11"
const added_points = "scoring.excused_absences.added_points"

fn absence_setting(name: Str, value: Str) -> Text {
  "\{\"scoring\":\{\"excused_absences\":\{\"{name}\":{value}}}}"
}

fn Regatta.set(self, name: Str, value: Str) {
  expect @club.patch("", absence_setting(name, value)).status() == 200
}

fn Regatta.statuses(self, sailor: Str) -> Text {
  @line(sailor).scores.map(score => score.status).join(" ")
}

test "a new series adds no points to an excused absence" {
  with_absences(it => {
    expect it.club.get("").json_at(added_points) == "0.00"
    expect it.nets() == nets_with_nothing_added
  })
}

test "added points apply to the whole season, outlast a restart, and can be taken off again" {
  with_absences(it => {
    before = it.standings()
    it.set("added_points", "1")
    kill()
    start([])
    expect it.card("Ann") == "1, 2, 2, 2 = 7" and it.card("Cy") == "3, 2, 2, 3.3 = 10.3"
    expect it.statuses("Ann") == "finished excused excused excused"
    expect it.statuses("Cy") == "finished finished finished excused"
    expect it.nets() == "Bo 5, Ann 7, Cy 10.3, Di 11"

    it.set("added_points", "0")
    expect it.standings() == before
  })
}

test "points are added after the average is rounded, and the sum isn't rounded" {
  with_absences(it => {
    it.set("added_points", "0.25")
    expect it.nets() == "Ann 4.75, Bo 5, Cy 9.55, Di 11" and it.card("Cy") == "3, 2, 2, 2.55 = 9.55"
    it.set("round_to", `"whole"`)
    expect it.club.get("").json_at(added_points) == "0.25"
    expect it.card("Cy") == "3, 2, 2, 2.25 = 9.25"
  })
}

test "discards and tiebreaks use the scores with added points" {
  with_absences(it => {
    it.set_scoring(`{"discards_after":[4]}`)
    expect it.nets() == "Ann 3, Bo 3, Cy 6.3, Di 8" and it.card("Cy") == "(3), 2, 2, 2.3 = 6.3"
    expect it.standings().tiebreaks.map(tiebreak => tiebreak.rule) == ["latest_race"]

    it.set("added_points", "1")
    expect it.card("Ann") == "1, (2), 2, 2 = 5" and it.card("Cy") == "3, 2, 2, (3.3) = 7"
    expect it.nets() == "Bo 3, Ann 5, Cy 7, Di 8" and it.standings().tiebreaks.is_empty()
  })
}

test "no points are added to an absence that doesn't earn the average" {
  with_absences(it => {
    it.set("added_points", "1")
    it.set("max_averaged", "1")
    expect it.card("Ann") == "1, 2, 4, 4 = 11"
    expect it.statuses("Ann") == "finished excused excused_over_limit excused_over_limit"
    expect it.nets() == "Bo 5, Cy 10.3, Ann 11, Di 11"
    expect it.standings().tiebreaks.map(tiebreak => tiebreak.rule) == ["best_results"]

    it.set("min_races_sailed", "2")
    expect it.card("Ann") == "1, 4, 4, 4 = 13" and it.card("Cy") == "3, 2, 2, 3.3 = 10.3"
    expect it.statuses("Ann") == "finished" + " excused_too_few_races".repeat(3)
  })
}

test "no points are added to `average` redress" {
  with_absences(it => {
    it.set("added_points", "1")
    expect it.club.put("{it.entry(3, "Martin")}/finish", `{"status":"retired"}`).status() == 200
    it.give_redress(3, "Martin", `{"kind":"average"}`)
    expect it.card("Cy") == "3, 2, 2.5 by average from 4, 3.5 = 11"
    expect it.nets() == "Bo 5, Ann 7, Di 10, Cy 11"
  })
}

test "added points never make an excused absence cost more than an unexcused one" {
  with_absences(it => {
    it.set("added_points", "2")
    expect it.card("Ann") == "1, 3, 3, 3 = 10" and it.card("Cy") == "3, 2, 2, 4 = 11"
    expect it.statuses("Cy") == "finished finished finished excused"

    expect it.club.delete("{it.races[3].path}/excused/{it.ids["Cy"]}").status() == 200
    expect it.card("Cy") == "3, 2, 2, 4 = 11"
  })
}

fn new_series(points: Str) -> Text {
  `{"name":"Autumn",` + absence_setting("added_points", points).trim_prefix("\{")
}

test "only an organizer sets added points, and only from 0 to 10 in hundredths" {
  with_absences(it => {
    for bad in ["-0.01", "10.01", "0.125", "null", `"10.01"`, `"one"`, "true"] {
      expect it.club.patch("", absence_setting("added_points", bad)).status() == 400
      expect it.club.organizer.post("/series", new_series(bad)).status() == 400
    }

    officer = it.club.add_person("rob", "officer").0
    expect officer.patch(it.club.path, absence_setting("added_points", "1")).status() == 403
    expect it.nets() == nets_with_nothing_added
    expect it.club.organizer.post("/series", new_series("10")).json_at(added_points) == "10.00"
    expect it.club.organizer.post("/series", new_series(`"1"`)).json_at(added_points) == "1.00"
  })
}
