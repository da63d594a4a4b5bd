// Standings that are worked out from rows, for seasons that would take too long to post.
import tasks
import unicode
import ../races { Penalty, Redress, Remedy }

fn id(n: Int) -> Text { n.zero_pad(32) }

table Title        | text: Str {
  first            | "Race 1"
  shouted          | " RACE 1"
  accented         | "Étape"
  decomposed       | "e\u{301}tape"
  opener           | "Opener"
  imitation        | "Race 1 (number 2 in the standings)"
  second_imitation | "Race 1 (number 2 in the standings) (Number 3 in the standings)"
}

// Ann wins the first race and Bo wins the one at `deciding`. They tie in the others.
fn tie_settled_by(deciding: Int, titles: [Title]) -> StandingsView {
  calendar = List.filled_by(titles.size, i => {
    var race = Race(titles[i].text, Moment.from_seconds(i))
    for (sailor, is_beaten) in [("Ann", i == deciding), ("Bo", i == 0)] {
      finish = race.start + if is_beaten { 41m } else { 40m }
      race.set_crew(sailor, [sailor])
      race.set_outcome(sailor, :finished(finish), now: finish)
    }

    (id(i), race)
  })

  pair: List<Text> = ["Ann", "Bo"]
  view(
    Map.of_pairs(calendar),
    Map.of(pair, name => (name, Boat { name, first_handicap: 1 })),
    Map.of(pair, name => (name, Sailor { name })),
    Scoring { discards_after: [] },
  )
}

// The races that a reader could take these words to mean.
fn races_meant(words: Str, shown: StandingsView) -> List<Int> {
  (key, all) = (unicode.name_key(words), List.filled_by(shown.races.size, i => i))
  by_number = all.filter(
    i => unicode.name_key("{shown.races[i].name} (number {i + 1} in the standings)") == key
  )
  if by_number.is_empty() {
    all.filter(i => unicode.name_key(shown.races[i].name) == key)
  } else {
    by_number
  }
}

test "whatever the races are called, a tiebreak picks out just the one that settled it" (
  titles: [Title; 4],
) {
  for deciding in 1..titles.size {
    (shown, name) = (tie_settled_by(deciding, titles), titles[deciding].text)
    (_, rest) = shown.tiebreaks[0].explanation.cut_text("their scores differ, ")
    words = (rest else "").trim_suffix(": 1 against 2.")
    expect races_meant(words, shown) == [deciding]

    // It gives a number only where the name wouldn't do.
    expect (words == name) == (races_meant(name, shown) == [deciding])
  }
}

// It has 100 boats, each with five sailors and ten penalties that have the longest reason.
fn fullest_race() -> Race {
  var race = Race("Race", Moment.epoch())
  for boat in 0..100 {
    race.set_crew(id(boat), List.filled_by(5, i => id(5 * boat + i)))
    race.set_outcome(id(boat), :finished(Moment.from_seconds(1 + boat)), Moment.from_seconds(100))
    for i in 0..10 {
      reason = "x".repeat(200)
      penalty = Penalty { id: id(i), sanction: :points(0.01), is_discardable: true, reason }
      race.add_penalty(id(boat), penalty)
    }
  }

  race
}

fn with_redress(take race: Race, remedy: Remedy) -> Race {
  for boat in 0..100 {
    race.give_redress(id(boat), Redress { remedy, reason: "x".repeat(200) })
  }

  race
}

// Posting this many penalties takes too long, so the test makes the rows that `show` would read.
test "the standings of a series that's at every quota fit in a request's memory" {
  set_time_limit(120s)
  (race, boat) = (fullest_race(), Boat { name: "Hansa", first_handicap: 1 })
  lines = tasks.isolated(limits: tasks.Limits { memory: http.Config {}.memory }, () => {
    view(
      Map.of_pairs(List.filled_by(200, i => (id(i), race))),
      Map.of_pairs(List.filled_by(100, i => (id(i), boat))),
      Map.of_pairs(List.filled_by(500, i => (id(i), Sailor { name: "Ann" }))),
      Scoring {},
    ).standings.size
  })

  expect lines == 500
}

// The first race has a win for everyone, so that an average improves every score too.
test "the largest standings and their JSON fit in memory when redress improves every score" {
  set_time_limit(120s)
  boat = Boat { name: "Hansa", first_handicap: 1 }
  (first, later) =
    (with_redress(fullest_race(), :points(1)), with_redress(fullest_race(), :average))
  (improved, bytes) = tasks.isolated(limits: tasks.Limits { memory: http.Config {}.memory }, () => {
    shown = view(
      Map.of_pairs(List.filled_by(200, i => (id(i), if i == 0 { first } else { later }))),
      Map.of_pairs(List.filled_by(100, i => (id(i), boat))),
      Map.of_pairs(List.filled_by(500, i => (id(i), Sailor { name: "Ann" }))),
      Scoring {},
    )

    (
      shown.standings.sum(line => line.scores.count(score => score.redress is not none)),
      json.encode(shown).size,
    )
  })

  // The winning boat's five can't do better.
  expect improved == 495 * 200 and bytes > 0
}
