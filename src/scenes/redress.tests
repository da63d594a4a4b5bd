// Giving a boat redress, and what each kind does to its crew's scores.
import json
import tasks
import server/scenarios { Reply, kill, start }
import ./club { Club, refusal, sign_up, with_server }
import ./regatta { Regatta, with_own_boats }

with scenarios

// The corrected times are 2,400 seconds for the Sonar, 2,430 for the Martin and 2,496 for the
// Hansa.
fn with_mixed_fleet(scene: fn(edit Regatta)) {
  with_server(() => {
    var it =
      Regatta(["Ann", "Bo", "Cy", "Di"], [("Sonar", "1"), ("Martin", "0.9"), ("Hansa", "0.8")])
    it.sail(6, [("Sonar", "Ann", 40m), ("Martin", "Bo", 45m), ("Hansa", "Cy Di", 52m)])
    it.sail(13, [("Sonar", "Bo", 40m), ("Martin", "Ann Di", 45m), ("Hansa", "Cy", 52m)])
    it.sail(20, [("Sonar", "Bo", 40m), ("Martin", "Di", 45m), ("Hansa", "Ann Cy", 52m)])
    expect it.nets() == nets_as_sailed
    scene(edit it)
  })
}

const nets_as_sailed = "Bo 4, Ann 6, Di 7, Cy 9"

fn Regatta.take_back_redress(self, race: Int, boat: Str) -> Reply {
  @club.delete("{@entry(race, boat)}/redress")
}

fn Regatta.redress_explanation(self, sailor: Str, race: Int) -> Text {
  @line(sailor).scores[race - 1].redress?.explanation else "none"
}

test "a race shows the latest redress as it was posted, and is otherwise as sailed" {
  with_mixed_fleet(it => {
    as_sailed = it.club.get(it.races[2].path).body
    expect not as_sailed.contains("redress")
    for body in [
      `{"kind":"points","points":1000.00,"reason":"Stood by a capsized boat"}`,
      `{"kind":"time","seconds":86400}`,
      `{"kind":"average","reason":""}`,
    ] {
      given = it.club.put("{it.entry(3, "Hansa")}/redress", body)
      expect given.json_at("results.2.redress") == body
      expect given.body.replace(",\"redress\":{body}", "") == as_sailed
    }

    expect it.take_back_redress(3, "Hansa").body == as_sailed
  })
}

test "bad redress is refused, and so is anyone but an officer or an organizer" {
  with_mixed_fleet(it => {
    path = "{it.entry(3, "Hansa")}/redress"
    for bad in [
      `{"kind":"points","points":0.99}`,
      `{"kind":"points","points":1000.01}`,
      `{"kind":"points","points":1.001}`,
      `{"kind":"points"}`,
      `{"kind":"points","points":1,"seconds":1}`,
      `{"kind":"time","seconds":0}`,
      `{"kind":"time","seconds":1.5}`,
      `{"kind":"time","seconds":86401}`,
      `{"kind":"time"}`,
      `{"kind":"time","seconds":1,"points":1}`,
      `{"kind":"average","points":1}`,
      `{"kind":"average","seconds":1}`,
      `{"kind":"average","reason":null}`,
      "\{\"kind\":\"average\",\"reason\":\"{"x".repeat(201)}\"}",
      `{"kind":"pity"}`,
      `{"points":1}`,
    ] {
      expect it.club.put(path, bad).status() == 400
    }

    good = `{"kind":"points","points":1}`
    expect it.club.add_person("sam", "sailor").0.put(it.club.path + path, good).status() == 403
    expect sign_up("pat").put(it.club.path + path, good).status() == 404

    unentered = "{it.races[2].path}/boats/{it.club.add_boat("Liberty", "1")}/redress"
    expect it.club.put(unentered, good).status() == 404
      and it.club.delete(unentered).status() == 404
    expect it.take_back_redress(3, "Hansa").status() == 404
    expect it.nets() == nets_as_sailed
  })
}

test "redress before the start doesn't settle a race or make it count" {
  with_mixed_fleet(it => {
    it.races.push(it.club.add_race("Race 4", day: 40))
    _ = it.club.set_crew(it.races[3], it.ids["Hansa"], [it.ids["Ann"]])
    it.give_redress(4, "Hansa", `{"kind":"points","points":1}`)
    for day in ["2027-02-01T12:00:00Z", "2027-04-01T12:00:00Z"] {
      moved = it.club.patch(it.races[3].path, "\{\"start\":\"{day}\"}")
      expect moved.json_at("counts") == "false"
        and moved.text_at("results.0.redress.kind") == "points"
      expect it.nets() == nets_as_sailed
    }
  })
}

test "when one officer gives redress as another withdraws the boat, only one succeeds" {
  with_server(() => {
    club = Club("olga")
    (race, boat) = (club.add_race("Race 1", day: 1), club.add_boat("Hansa", "0.8"))
    _ = club.set_crew(race, boat, [])
    (rob, entry) = (club.add_person("rob", "officer").0, "{race.path}/boats/{boat}")
    replies = simulate(only: [], () => tasks.map_index(2, i => {
      if i == 0 {
        rob.put("{club.path}{entry}/redress", `{"kind":"average"}`)
      } else {
        club.delete(entry)
      }
    }))

    if replies[0].status() == 200 {
      expect refusal(replies[1]) == "409 has_redress"
    } else {
      expect replies.map(reply => reply.status()) == [404, 200]
    }
  })
}

test "`time` redress is worth the place for finishing that much sooner, and moves nobody else" {
  with_mixed_fleet(it => {
    for (seconds, score) in [
      (82, "3"),
      (83, "2 by time from 3"),
      (120, "1.5 by time from 3"),
      (121, "1 by time from 3"),
      (3_119, "1 by time from 3"),
      (3_120, "3"),
    ] {
      it.give_redress(
        1,
        "Hansa",
        json.object().put("kind", "time").put("seconds", seconds).finish(),
      )
      expect it.card("Cy").starts_with("{score}, 3, 3 =")
        and it.card("Di").starts_with("{score}, 2, 2 =")
      expect it.card("Ann") == "1, 2, 3 = 6" and it.card("Bo") == "2, 1, 1 = 4"
    }

    it.give_redress(1, "Hansa", `{"kind":"time","seconds":83}`)
    expect it.redress_explanation("Cy", 1)
      == "The boat was allowed 83 seconds, which makes a corrected time of 2,429.6 seconds. That's worth 2 points."

    expect it.club.put("{it.entry(1, "Hansa")}/finish", `{"status":"retired"}`).status() == 200
    expect it.card("Cy") == "4, 3, 3 = 10"
  })
}

test "penalty points are added to redress, and it does nothing while the boat is disqualified" {
  with_mixed_fleet(it => {
    it.set_scoring(`{"discards_after":[3]}`)
    it.give_redress(3, "Hansa", `{"kind":"points","points":2}`)
    penalties = "{it.entry(3, "Hansa")}/penalties"
    _ = it.club.post(penalties, `{"kind":"points","points":0.5,"is_discardable":false}`)
    expect it.card("Ann") == "1, (2), 2.5 by points from 3.5 = 3.5"
    expect it.redress_explanation("Ann", 3)
      == "The boat was awarded 2 points. Adding 0.5 penalty points makes 2.5."

    posted = it.club.post(penalties, `{"kind":"disqualification","is_discardable":true}`)
    expect it.card("Ann") == "1, (2), 4 = 5"
    _ = it.club.delete("{penalties}/{posted.text_at("results.2.penalties.1.id")}")
    expect it.card("Ann") == "1, (2), 2.5 by points from 3.5 = 3.5"
  })
}

test "two boats may both score 1, and tiebreaks use the scores after redress" {
  with_mixed_fleet(it => {
    it.give_redress(3, "Hansa", `{"kind":"points","points":1}`)
    expect it.card("Bo") == "2, 1, 1 = 4" and it.card("Ann") == "1, 2, 1 by points from 3 = 4"
    expect it.redress_explanation("Ann", 3) == "The boat was awarded 1 point."
    expect it.nets() == "Bo 4, Ann 4, Cy 7, Di 7"

    tiebreaks = it.standings().tiebreaks
    expect tiebreaks.map(tiebreak => tiebreak.rule) == ["latest_race", "best_results"]
    expect tiebreaks[0].explanation.ends_with("Race 2: 1 against 2.")
    expect refusal(it.club.delete(it.entry(3, "Hansa"))) == "409 has_redress"
  })
}

const average = `{"kind":"average"}`

fn Regatta.retire_hansa_with_average(self) {
  expect @club.put("{@entry(3, "Hansa")}/finish", `{"status":"retired"}`).status() == 200
  @give_redress(3, "Hansa", average)
}

test "`average` redress gives each of the crew their own average, and outlasts a restart" {
  with_mixed_fleet(it => {
    it.retire_hansa_with_average()
    kill()
    start([])
    expect it.card("Ann") == "1, 2, 1.5 by average from 4 = 4.5"
    expect it.card("Cy") == "3, 3, 3 by average from 4 = 9"
    expect it.line(each("Ann", "Cy")).scores[2].status == "retired"
    expect it.redress_explanation("Ann", 3)
      == "The scores that were averaged have a sum of 3 over 2 races. To the nearest tenth, "
        + "that's an average of 1.5 points."

    expect it.nets() == "Bo 4, Ann 4.5, Di 7, Cy 9"
    expect it.club.get(it.races[2].path).json_at("results.2.points") == "4.00"

    expect it.take_back_redress(3, "Hansa").status() == 200
    expect it.card("Ann") == "1, 2, 4 = 7" and it.card("Cy") == "3, 3, 4 = 10"
  })
}

test "redress goes into an excused absence's average, and isn't held to its limits" {
  with_mixed_fleet(it => {
    it.set_scoring(`{"discards_after":[]}`)
    it.retire_hansa_with_average()
    it.sail(27, [("Sonar", "Bo", 40m), ("Martin", "Di", 45m), ("Hansa", "Cy", 52m)])
    expect it.club.put("{it.races[3].path}/excused/{it.ids["Ann"]}", "").status() == 200
    expect it.card("Ann") == "1, 2, 1.5 by average from 4, 1.5 = 6"
    _ = it.take_back_redress(3, "Hansa")
    expect it.card("Ann") == "1, 2, 4, 2.3 = 9.3"

    it.give_redress(3, "Hansa", average)
    it.set_scoring(`{"excused_absences":{"max_averaged":1,"min_races_sailed":3}}`)
    expect it.card("Ann") == "1, 2, 1.5 by average from 4, 1.5 = 6"
    it.set_scoring(`{"excused_absences":{"max_averaged":0,"min_races_sailed":3}}`)
    expect it.card("Ann") == "1, 2, 1.5 by average from 4, 4 = 8.5"
  })
}

test "`average` redress leaves out another race that has it, if that race wouldn't help" {
  with_mixed_fleet(it => {
    it.give_redress(2, "Martin", average)
    it.give_redress(3, "Hansa", average)
    expect it.card("Ann") == "1, 1 by average from 2, 1 by average from 3 = 3"
    expect it.nets() == "Ann 3, Bo 4, Di 7, Cy 9"
    expect it.card("Di") == "3, 2, 2 = 7" and it.card("Cy") == "3, 3, 3 = 9"

    disqualification = `{"kind":"disqualification","is_discardable":true}`
    _ = it.club.post("{it.entry(2, "Martin")}/penalties", disqualification)
    expect it.card("Ann") == "1, 4, 1 by average from 3 = 6"
  })
}

test "under `earlier_races`, `average` redress does nothing in the first race" {
  with_mixed_fleet(it => {
    it.give_redress(1, "Hansa", average)
    expect it.card("Di") == "2 by average from 3, 2, 2 = 6"
    it.set_scoring(`{"excused_absences":{"average_of":"earlier_races"}}`)
    expect it.card("Di") == "3, 2, 2 = 7"
  })
}

test "`average` redress includes the other kinds, and is rounded before a penalty is added" {
  with_mixed_fleet(it => {
    it.retire_hansa_with_average()
    it.give_redress(1, "Hansa", `{"kind":"time","seconds":120}`)
    it.give_redress(2, "Hansa", `{"kind":"points","points":1.2}`)
    _ = it.club.post(
      "{it.entry(3, "Hansa")}/penalties",
      `{"kind":"points","points":0.25,"is_discardable":true}`,
    )
    expect it.card("Cy")
      == "1.5 by time from 3, 1.2 by points from 3, 1.65 by average from 4 = 4.35"
    expect it.redress_explanation("Cy", 3)
      == "The scores that were averaged have a sum of 2.7 over 2 races. To the nearest tenth, "
        + "that's an average of 1.4 points. Adding 0.25 penalty points makes 1.65."
  })
}

test "a win stays in an average when it's given `average` redress too" {
  with_own_boats(it => {
    it.give_redress(3, "Sonar", average)
    expect it.card("Ann") == "1, 3, 2 by average from 3 = 6" and it.nets() == "Bo 4, Ann 6, Cy 7"
    expect it.redress_explanation("Ann", 3).contains("a sum of 4 over 2 races.")
    before = it.standings()

    it.give_redress(1, "Sonar", average)
    expect it.nets() == "Bo 4, Ann 6, Cy 7"
    expect it.standings() == before
    it.set_scoring(`{"excused_absences":{"average_of":"earlier_races"}}`)
    expect it.standings() == before
  })
}

test "with `average` redress in every race, each gets the best of the others" {
  with_own_boats(it => {
    for race in [2, 3] { it.give_redress(race, "Sonar", average) }
    before = it.standings()

    it.give_redress(1, "Sonar", average)
    expect it.card("Ann") == "1, 1 by average from 3, 1 by average from 3 = 3"
    for race in [2, 3] {
      expect it.redress_explanation("Ann", race).contains("a sum of 1 over 1 race.")
    }

    expect it.standings() == before
  })
}
