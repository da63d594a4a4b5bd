// How the standings explain a tie.
import json
import server/scenarios
import ./club { with_server }
import ./regatta { Regatta, with_own_boats }

with scenarios

test "every tie is explained" {
  with_server(() => {
    var it = Regatta(["Ann", "Bo", "Cy", "Di"], [("Hansa", "1"), ("Sonar", "1"), ("Martin", "1")])
    it.sail(6, [("Hansa", "Ann", 40m), ("Sonar", "Cy Di", 41m), ("Martin", "Bo", 42m)])
    it.sail(13, [("Hansa", "Bo", 40m), ("Sonar", "Cy Di", 41m)])
    _ = it.club.set_crew(it.races[1], it.ids["Martin"], [it.ids["Ann"]])
    expect it.standings().is_provisional
    it.club.sail(it.races[1], it.ids["Martin"], [it.ids["Ann"]], 42m)

    shown = it.standings()
    expect not shown.is_provisional
    expect it.nets() == "Bo 4, Ann 4, Cy 4, Di 4"
    expect it.card("Ann") == "1, 3 = 4" and it.card("Bo") == "3, 1 = 4"
    expect it.card("Cy") == "2, 2 = 4" and it.card("Di") == "2, 2 = 4"
    expect shown.standings.map(line => line.rank) == [1, 2, 3, 3]
    expect shown.tiebreaks[0].sailors == [it.ids["Bo"], it.ids["Ann"]]
    expect shown.tiebreaks.map(tiebreak => tiebreak.explanation) == [
      "Bo and Ann are tied on 4 points. Their best results are the same too. Bo is ahead on the "
        + "latest race in which their scores differ, Race 2: 1 against 3.",
      "Ann and Cy are tied on 4 points. Ann is ahead on best results. Leaving out dropped races, "
        + "the first difference is in their best scores: 1 against 2.",
      "Cy and Di are tied on 4 points. No race separates them, so they share the rank.",
    ]
  })
}

test "an explanation quotes a dropped result if it's the latest race that differs" {
  with_server(() => {
    sailors: List<Str> = ["Ann", "Bo", "Cy", "Di"]
    boats: List<Str> = ["Hansa", "Sonar", "Martin", "Liberty"]
    var it = Regatta(sailors, boats.map(boat => (boat, "1")))
    for day, places in [[1, 4, 3, 2], [3, 4, 2, 1], [4, 3, 1, 2], [1, 3, 2, 4]] {
      it.sail(day + 1, List.filled_by(4, i => (boats[i], sailors[i], 40m + 1m * places[i])))
    }

    expect it.nets() == "Ann 5, Cy 5, Di 5, Bo 10"
    expect it.card("Ann") == "1, 3, (4), 1 = 5" and it.card("Bo") == "(4), 4, 3, 3 = 10"
    expect it.card("Cy") == "(3), 2, 1, 2 = 5" and it.card("Di") == "2, 1, 2, (4) = 5"
    expect it.standings().tiebreaks.map(tiebreak => tiebreak.explanation) == [
      "Ann and Cy are tied on 5 points. Ann is ahead on best results. Leaving out dropped races, "
        + "the first difference is in their 2nd best scores: 1 against 2.",
      "Cy and Di are tied on 5 points. Their best results are the same too. Cy is ahead on the "
        + "latest race in which their scores differ, Race 4: 2 against 4.",
    ]
  })
}

test "a tiebreak writes a number in the thousands with no comma" {
  with_server(() => {
    boats = List.filled_by(100, i => "Boat {i}")
    var it = Regatta(["Ann", "Bo"], boats.map(boat => (boat[..], "1")))
    it.set_scoring(`{"discards_after":[]}`)
    for day in 1..=10 { it.sail(day, [("Boat 0", "", 40m)]) }
    for boat in boats {
      expect it.club.set_crew(it.races[0], it.ids[boat], []).status() == 200
    }

    expect it.standings().tiebreaks.map(tiebreak => tiebreak.explanation)
      == ["Ann and Bo are tied on 1010 points. No race separates them, so they share the rank."]
  })
}

fn Regatta.rename(self, race: Int, name: Str) {
  expect @club.patch(@races[race - 1].path, json.object().put("name", name).finish()).status()
    == 200
}

test "a tiebreak says which race it means, if another that counts has the same name" {
  with_own_boats(it => {
    expect it.club.patch(it.races[2].path, `{"is_abandoned":true}`).status() == 200
    it.rename(2, "Race 1")
    it.club.sail(it.races[1], it.ids["Sonar"], [it.ids["Ann"]], 47m)
    expect it.nets() == "Bo 3, Ann 3, Cy 6"
    tiebreaks = it.standings().tiebreaks
    expect tiebreaks[0].explanation.ends_with(", Race 1 (number 2 in the standings): 1 against 2.")

    shown = it.club.get("/standings")
    expect shown.int_at("races.size") == 2
    expect shown.text_at("races.0.start") == "2026-06-06T14:00:00.000Z"
    expect shown.text_at("races.1.start") == "2026-06-13T14:00:00.000Z"

    it.rename(1, "RACE 1")
    expect it.standings().tiebreaks == tiebreaks
    it.rename(1, "Opener")
    it.rename(3, "Race 1")
    expect it.standings().tiebreaks[0].explanation.ends_with(", Race 1: 1 against 2.")
  })
}
