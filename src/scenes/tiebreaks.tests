// How the standings explain a tie.
import json
import server/scenarios
import ./regatta { Regatta, with_own_boats }

with scenarios

fn Regatta.rename(self, race: Int, name: Str) {
  expect @club.patch(@races[race - 1].path, json.object().put("name", name).finish()).status()
    == 200
}

test "a tiebreak says which race it means, if another that counts has the same name" {
  with_own_boats(it => {
    expect it.club.patch(it.races[2].path, `{"is_abandoned":true}`).status() == 200
    it.rename(2, "Race 1")
    it.club.sail(it.races[1], it.ids["Sonar"], [it.ids["Ann"]], 47m)
    expect it.nets() == "Bo 3, Ann 3, Cy 6"
    tiebreaks = it.standings().tiebreaks
    expect tiebreaks[0].explanation.ends_with(", Race 1 (number 2 in the standings): 1 against 2.")

    shown = it.club.get("/standings")
    expect shown.int_at("races.size") == 2
    expect shown.text_at("races.0.start") == "2026-06-06T14:00:00.000Z"
    expect shown.text_at("races.1.start") == "2026-06-13T14:00:00.000Z"

    it.rename(1, "RACE 1")
    expect it.standings().tiebreaks == tiebreaks
    it.rename(1, "Opener")
    it.rename(3, "Race 1")
    expect it.standings().tiebreaks[0].explanation.ends_with(", Race 1: 1 against 2.")
  })
}
