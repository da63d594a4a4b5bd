// Whole seasons, posted to the real server and read back.
import server/scenarios
import ./club { with_server }
import ./regatta { Regatta }

with scenarios

test "points follow sailors who change boats and crews" {
  with_server(() => {
    var it = Regatta(["Ann", "Bo", "Cy"], [("Hansa", "0.8"), ("Sonar", "1")])
    expect it.nets() == "Ann 0, Bo 0, Cy 0"
    expect it.standings().standings.all(line => line.scores.is_empty())

    // These are posted out of order, and the last has no finish yet.
    it.sail(13, [("Hansa", "Bo", 51m), ("Sonar", "Ann", 40m)])
    it.sail(6, [("Hansa", "Ann", 49m), ("Sonar", "Bo Cy", 40m)])
    it.sail(20, [])
    _ = it.club.set_crew(it.races[2], it.ids["Hansa"], [it.ids["Cy"]])
    expect it.nets() == "Ann 2, Bo 4, Cy 5"
    expect it.card("Ann") == "1, 1 = 2" and it.card("Bo") == "2, 2 = 4"
    expect it.card("Cy") == "2, 3 = 5"
    expect it.line("Ann").scores[1].boat == it.ids["Sonar"]

    expect it.club.patch(it.races[1].path, `{"is_abandoned":true}`).status() == 200
    expect it.nets() == "Ann 1, Bo 2, Cy 3"
    expect it.card("Ann") == "1 = 1" and it.card("Bo") == "2 = 2" and it.card("Cy") == "3 = 3"
  })
}

test "the worst result is dropped, but not one with a penalty that isn't discardable" {
  with_server(() => {
    var it = Regatta(["Ann", "Bo"], [("Hansa", "1"), ("Sonar", "1")])
    for day in [6, 13, 20] { it.sail(day, [("Hansa", "Ann", 40m), ("Sonar", "Bo", 41m)]) }

    penalties = "{it.entry(2, "Hansa")}/penalties"
    _ = it.club.post(penalties, `{"kind":"disqualification","is_discardable":true}`)
    expect it.nets() == "Ann 5, Bo 5"
    expect it.card("Ann") == "1, 3, 1 = 5" and it.card("Bo") == "2, 1, 2 = 5"

    for bad in ["[1]", "[3,3]", "[4,2]"] {
      expect it.club.patch("", "\{\"scoring\":\{\"discards_after\":{bad}}}").status() == 400
    }

    it.set_scoring(`{"discards_after":[3]}`)
    expect it.nets() == "Ann 2, Bo 3"
    expect it.card("Ann") == "1, (3), 1 = 2" and it.card("Bo") == "(2), 1, 2 = 3"

    _ = it.club.post(penalties, `{"kind":"points","points":1,"is_discardable":false}`)
    expect it.nets() == "Bo 3, Ann 4"
    expect it.card("Ann") == "(1), 3, 1 = 4" and it.card("Bo") == "(2), 1, 2 = 3"
  })
}

test "an excused absence earns the sailor's average, under the organizer's settings" {
  with_server(() => {
    var it = Regatta(["Ann", "Bo"], [("Hansa", "1"), ("Sonar", "1")])
    it.sail(6, [("Sonar", "Bo", 40m), ("Hansa", "Ann", 39m)])
    it.sail(13, [("Sonar", "Bo", 40m)])
    it.sail(20, [("Sonar", "Bo", 40m), ("Hansa", "Ann", 40m)])
    expect it.nets() == "Bo 4.5, Ann 5.5"
    expect it.card("Ann") == "1, 3, 1.5 = 5.5" and it.card("Bo") == "2, 1, 1.5 = 4.5"

    excuse = "{it.races[1].path}/excused/{it.ids["Ann"]}"
    expect it.club.put(excuse, "").text_at("excused.0.name") == "Ann"
    expect it.card("Ann") == "1, 1.3, 1.5 = 3.8" and it.nets() == "Ann 3.8, Bo 4.5"

    it.set_scoring(`{"excused_absences":{"average_of":"earlier_races"}}`)
    expect it.card("Ann") == "1, 1, 1.5 = 3.5" and it.nets() == "Ann 3.5, Bo 4.5"
    it.set_scoring(`{"excused_absences":{"max_averaged":0}}`)
    expect it.line("Ann").scores[1].status == "excused_over_limit"
    expect it.nets() == "Bo 4.5, Ann 5.5"
    it.set_scoring(`{"excused_absences":{"max_averaged":null}}`)
    expect it.card("Ann") == "1, 1, 1.5 = 3.5" and it.nets() == "Ann 3.5, Bo 4.5"

    expect it.club.delete(excuse).status() == 200
    expect it.card("Ann") == "1, 3, 1.5 = 5.5" and it.nets() == "Bo 4.5, Ann 5.5"
  })
}
