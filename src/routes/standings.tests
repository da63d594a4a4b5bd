// Whole seasons, posted to the real server and read back.
import tasks
import unicode
import server/scenarios { Reply }
import ../scenes/club { Club, with_server }
import ../races { Penalty, Redress, Remedy }

with scenarios

// One line for each sailor, as on a notice board, with dropped scores in parentheses.
fn board(club: Club) -> List<Text> {
  json.decode<StandingsView>(club.get("/standings").body).standings.map(line => {
    scores = line.scores.map(score => {
      points = score.points.text().without_trailing_zeros()
      if score.is_dropped { "({points})" } else { points }
    })

    "{line.sailor.name}: {scores.join(" ")} = {line.net.text().without_trailing_zeros()}"
  })
}

test "points follow sailors who change boats and crews" {
  with_server(() => {
    club = Club("olga")
    (ann, bo, cy) = (club.add_sailor("Ann"), club.add_sailor("Bo"), club.add_sailor("Cy"))
    (hansa, sonar) = (club.add_boat("Hansa", "0.8"), club.add_boat("Sonar", "1"))
    expect board(club) == ["Ann:  = 0", "Bo:  = 0", "Cy:  = 0"]

    // These are posted out of order, and the last has no finish yet.
    (second, first) = (club.add_race("Race 2", day: 2), club.add_race("Race 1", day: 1))
    club.sail(first, hansa, [ann], 49m)
    club.sail(first, sonar, [bo, cy], 40m)
    club.sail(second, hansa, [bo], 51m)
    club.sail(second, sonar, [ann], 40m)
    _ = club.set_crew(club.add_race("Race 3", day: 3), hansa, [cy])
    expect board(club) == ["Ann: 1 1 = 2", "Bo: 2 2 = 4", "Cy: 2 3 = 5"]
    expect club.get("/standings").text_at("standings.0.scores.1.boat") == sonar

    expect club.patch(first.path, `{"is_abandoned":true}`).status() == 200
    expect board(club) == ["Ann: 1 = 1", "Bo: 2 = 2", "Cy: 3 = 3"]
  })
}

test "the worst result is dropped, but not one with a penalty that isn't discardable" {
  with_server(() => {
    club = Club("olga")
    (ann, bo) = (club.add_sailor("Ann"), club.add_sailor("Bo"))
    (hansa, sonar) = (club.add_boat("Hansa", "1"), club.add_boat("Sonar", "1"))
    calendar = [1, 2, 3].map(day => club.add_race("Race {day}", day))
    for race in calendar {
      club.sail(race, hansa, [ann], 40m)
      club.sail(race, sonar, [bo], 41m)
    }

    penalties = "{calendar[1].path}/boats/{hansa}/penalties"
    _ = club.post(penalties, `{"kind":"disqualification","is_discardable":true}`)
    expect board(club) == ["Ann: 1 3 1 = 5", "Bo: 2 1 2 = 5"]

    for bad in ["[1]", "[3,3]", "[4,2]"] {
      expect club.patch("", "\{\"scoring\":\{\"discards_after\":{bad}}}").status() == 400
    }

    expect club.patch("", `{"scoring":{"discards_after":[3]}}`).status() == 200
    expect board(club) == ["Ann: 1 (3) 1 = 2", "Bo: (2) 1 2 = 3"]

    _ = club.post(penalties, `{"kind":"points","points":1,"is_discardable":false}`)
    expect board(club) == ["Bo: (2) 1 2 = 3", "Ann: (1) 3 1 = 4"]
  })
}

test "an excused absence earns the sailor's average, under the organizer's settings" {
  with_server(() => {
    club = Club("olga")
    (ann, bo) = (club.add_sailor("Ann"), club.add_sailor("Bo"))
    (hansa, sonar) = (club.add_boat("Hansa", "1"), club.add_boat("Sonar", "1"))
    calendar = [1, 2, 3].map(day => club.add_race("Race {day}", day))
    for race in calendar { club.sail(race, sonar, [bo], 40m) }
    club.sail(calendar[0], hansa, [ann], 39m)
    club.sail(calendar[2], hansa, [ann], 40m)
    expect board(club) == ["Bo: 2 1 1.5 = 4.5", "Ann: 1 3 1.5 = 5.5"]

    excuse = "{calendar[1].path}/excused/{ann}"
    expect club.put(excuse, "").text_at("excused.0.name") == "Ann"
    expect board(club)[0] == "Ann: 1 1.3 1.5 = 3.8"

    _ = club.patch("", `{"scoring":{"excused_absences":{"average_of":"earlier_races"}}}`)
    expect board(club)[0] == "Ann: 1 1 1.5 = 3.5"
    _ = club.patch("", `{"scoring":{"excused_absences":{"max_averaged":0}}}`)
    expect club.get("/standings").text_at("standings.1.scores.1.status") == "excused_over_limit"
    _ = club.patch("", `{"scoring":{"excused_absences":{"max_averaged":null}}}`)
    expect board(club)[0] == "Ann: 1 1 1.5 = 3.5"

    expect club.delete(excuse).status() == 200
    expect board(club)[1] == "Ann: 1 3 1.5 = 5.5"
  })
}

test "every tie is explained" {
  with_server(() => {
    club = Club("olga")
    (ann, bo) = (club.add_sailor("Ann"), club.add_sailor("Bo"))
    (cy, di) = (club.add_sailor("Cy"), club.add_sailor("Di"))
    fleet = ["Hansa", "Sonar", "Martin"].map(name => club.add_boat(name, "1"))
    (first, second) = (club.add_race("Race 1", day: 1), club.add_race("Race 2", day: 2))
    club.sail(first, fleet[0], [ann], 40m)
    club.sail(first, fleet[1], [cy, di], 41m)
    club.sail(first, fleet[2], [bo], 42m)
    club.sail(second, fleet[0], [bo], 40m)
    club.sail(second, fleet[1], [cy, di], 41m)
    _ = club.set_crew(second, fleet[2], [ann])
    expect club.get("/standings").json_at("is_provisional") == "true"
    club.sail(second, fleet[2], [ann], 42m)

    shown = json.decode<StandingsView>(club.get("/standings").body)
    expect not shown.is_provisional
    expect board(club) == ["Bo: 3 1 = 4", "Ann: 1 3 = 4", "Cy: 2 2 = 4", "Di: 2 2 = 4"]
    expect shown.standings.map(line => line.rank) == [1, 2, 3, 3]
    expect shown.tiebreaks[0].sailors == [bo, ann]
    expect shown.tiebreaks.map(tiebreak => tiebreak.explanation) == [
      "Bo and Ann are tied on 4 points. Their best results are the same too. Bo is ahead on the "
        + "latest race in which their scores differ, Race 2: 1 against 3.",
      "Ann and Cy are tied on 4 points. Ann is ahead on best results. Leaving out dropped races, "
        + "the first difference is in their best scores: 1 against 2.",
      "Cy and Di are tied on 4 points. No race separates them, so they share the rank.",
    ]
  })
}

test "an explanation quotes a dropped result if it's the latest race that differs" {
  with_server(() => {
    club = Club("olga")
    sailors = ["Ann", "Bo", "Cy", "Di"].map(name => club.add_sailor(name))
    fleet = [0, 1, 2, 3].map(i => club.add_boat("Boat {i}", "1"))
    for day, places in [[1, 4, 3, 2], [3, 4, 2, 1], [4, 3, 1, 2], [1, 3, 2, 4]] {
      race = club.add_race("Race {day + 1}", day + 1)
      for i, place in places { club.sail(race, fleet[i], [sailors[i]], 40m + 1m * place) }
    }

    expect board(club)
      == ["Ann: 1 3 (4) 1 = 5", "Cy: (3) 2 1 2 = 5", "Di: 2 1 2 (4) = 5", "Bo: (4) 4 3 3 = 10"]
    shown = json.decode<StandingsView>(club.get("/standings").body)
    expect shown.tiebreaks.map(tiebreak => tiebreak.explanation) == [
      "Ann and Cy are tied on 5 points. Ann is ahead on best results. Leaving out dropped races, "
        + "the first difference is in their 2nd best scores: 1 against 2.",
      "Cy and Di are tied on 5 points. Their best results are the same too. Cy is ahead on the "
        + "latest race in which their scores differ, Race 4: 2 against 4.",
    ]
  })
}

fn id(n: Int) -> Text { n.zero_pad(32) }

table Title        | text: Str {
  first            | "Race 1"
  shouted          | " RACE 1"
  accented         | "Étape"
  decomposed       | "e\u{301}tape"
  opener           | "Opener"
  imitation        | "Race 1 (number 2 in the standings)"
  second_imitation | "Race 1 (number 2 in the standings) (Number 3 in the standings)"
}

// Ann wins the first race and Bo wins the one at `deciding`. They tie in the others.
fn tie_settled_by(deciding: Int, titles: [Title]) -> StandingsView {
  calendar = List.filled_by(titles.size, i => {
    var race = Race(titles[i].text, Moment.from_seconds(i))
    for (sailor, is_beaten) in [("Ann", i == deciding), ("Bo", i == 0)] {
      finish = race.start + if is_beaten { 41m } else { 40m }
      race.set_crew(sailor, [sailor])
      race.set_outcome(sailor, :finished(finish), now: finish)
    }

    (id(i), race)
  })

  pair: List<Text> = ["Ann", "Bo"]
  view(
    Map.of_pairs(calendar),
    Map.of(pair, name => (name, Boat { name, first_handicap: 1 })),
    Map.of(pair, name => (name, Sailor { name })),
    Scoring { discards_after: [] },
  )
}

// The races that a reader could take these words to mean.
fn races_meant(words: Str, shown: StandingsView) -> List<Int> {
  (key, all) = (unicode.name_key(words), List.filled_by(shown.races.size, i => i))
  by_number = all.filter(
    i => unicode.name_key("{shown.races[i].name} (number {i + 1} in the standings)") == key
  )
  if by_number.is_empty() {
    all.filter(i => unicode.name_key(shown.races[i].name) == key)
  } else {
    by_number
  }
}

test "whatever the races are called, a tiebreak picks out just the one that settled it" (
  titles: [Title; 4],
) {
  for deciding in 1..titles.size {
    (shown, name) = (tie_settled_by(deciding, titles), titles[deciding].text)
    (_, rest) = shown.tiebreaks[0].explanation.cut_text("their scores differ, ")
    words = (rest else "").trim_suffix(": 1 against 2.")
    expect races_meant(words, shown) == [deciding]

    // It gives a number only where the name wouldn't do.
    expect (words == name) == (races_meant(name, shown) == [deciding])
  }
}

// It has 100 boats, each with five sailors and ten penalties that have the longest reason.
fn fullest_race() -> Race {
  var race = Race("Race", Moment.epoch())
  for boat in 0..100 {
    race.set_crew(id(boat), List.filled_by(5, i => id(5 * boat + i)))
    race.set_outcome(id(boat), :finished(Moment.from_seconds(1 + boat)), Moment.from_seconds(100))
    for i in 0..10 {
      reason = "x".repeat(200)
      penalty = Penalty { id: id(i), sanction: :points(0.01), is_discardable: true, reason }
      race.add_penalty(id(boat), penalty)
    }
  }

  race
}

fn with_redress(take race: Race, remedy: Remedy) -> Race {
  for boat in 0..100 {
    race.give_redress(id(boat), Redress { remedy, reason: "x".repeat(200) })
  }

  race
}

// Posting this many penalties takes too long, so the test makes the rows that `show` would read.
test "the standings of a series that's at every quota fit in a request's memory" {
  set_time_limit(120s)
  (race, boat) = (fullest_race(), Boat { name: "Hansa", first_handicap: 1 })
  lines = tasks.isolated(limits: tasks.Limits { memory: http.Config {}.memory }, () => {
    view(
      Map.of_pairs(List.filled_by(200, i => (id(i), race))),
      Map.of_pairs(List.filled_by(100, i => (id(i), boat))),
      Map.of_pairs(List.filled_by(500, i => (id(i), Sailor { name: "Ann" }))),
      Scoring {},
    ).standings.size
  })

  expect lines == 500
}

// The first race has a win for everyone, so that an average improves every score too.
test "so do they and their JSON, when redress improves every score" {
  set_time_limit(120s)
  boat = Boat { name: "Hansa", first_handicap: 1 }
  (first, later) =
    (with_redress(fullest_race(), :points(1)), with_redress(fullest_race(), :average))
  (improved, bytes) = tasks.isolated(limits: tasks.Limits { memory: http.Config {}.memory }, () => {
    shown = view(
      Map.of_pairs(List.filled_by(200, i => (id(i), if i == 0 { first } else { later }))),
      Map.of_pairs(List.filled_by(100, i => (id(i), boat))),
      Map.of_pairs(List.filled_by(500, i => (id(i), Sailor { name: "Ann" }))),
      Scoring {},
    )

    (
      shown.standings.sum(line => line.scores.count(score => score.redress is not none)),
      json.encode(shown).size,
    )
  })

  // The winning boat's five can't do better.
  expect improved == 495 * 200 and bytes > 0
}
