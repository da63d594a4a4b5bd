const absence = Points(9)

fn sailed(points: Points) -> Score {
  Score { status: :finished, boat: "hansa", points, is_discardable: true }
}

const excused = Score { status: :excused, boat: none, points: absence, is_discardable: true }
const absent = Score { status: :absent, boat: none, points: absence, is_discardable: true }

fn points(scores: [Score], settings: AverageSettings) -> Text {
  award_averages(scores, settings)
    .map(score => score.points.text().without_trailing_zeros())
    .join(" ")
}

test "the settings choose which races are averaged" {
  season = [excused, sailed(1), excused, absent, sailed(4)]
  expect points(season, AverageSettings {}) == "2.5 1 2.5 9 4"
  expect points(season, AverageSettings { average_of: :earlier_races }) == "9 1 1 9 4"
  expect points(season, AverageSettings { includes_unexcused: true }) == "4.7 1 4.7 9 4"
  expect points(season, AverageSettings { min_races_sailed: 2 }) == "2.5 1 2.5 9 4"
  expect points(season, AverageSettings { min_races_sailed: 3, includes_unexcused: true })
    == "9 1 9 9 4"
  expect award_averages([excused], AverageSettings {})[0].status is :excused_too_few_races
}

test "an average is rounded to the nearest step, and a half goes up" {
  season = [sailed(1), sailed(1.5), excused]
  expect points(season, AverageSettings { round_to: :hundredth }) == "1 1.5 1.25"
  expect points(season, AverageSettings { round_to: :tenth }) == "1 1.5 1.3"
  expect points(season, AverageSettings { round_to: :whole }) == "1 1.5 1"
}

test "under a limit, the absences with the best averages earn them, and then the earliest" {
  season = [sailed(7), excused, sailed(1), excused]
  expect points(season, AverageSettings { max_averaged: 0 }) == "7 9 1 9"
  expect points(season, AverageSettings { max_averaged: 1 }) == "7 4 1 9"
  expect points(season, AverageSettings { max_averaged: 1, average_of: :earlier_races })
    == "7 9 1 4"
  expect award_averages(season, AverageSettings { max_averaged: 1 })[3].status
    is :excused_over_limit
}

test "added points stop at what an unexcused absence costs" {
  season = [sailed(7), excused]
  expect points(season, AverageSettings { added_points: 1.99 }) == "7 8.99"
  expect points(season, AverageSettings { added_points: each(2, 2.01, 10) }) == "7 9"
}

test "a limit favors the best average, even if added points make two absences cost the same" {
  settings = AverageSettings { max_averaged: 1, average_of: :earlier_races, added_points: 10 }
  awarded = award_averages([sailed(7), excused, sailed(1), excused], settings)
  expect awarded[1].status is :excused_over_limit and awarded[3].status is :excused
}

type Place = Int where 1 <= it <= 9
type Day = sailed(Place) | penalized(Place) | excused | absent
type Days = List<Day> where it.size <= 8
type Few = Int where 0 <= it <= 2

fn net(days: [Day], settings: AverageSettings, discard_count: Few) -> Points {
  before_averages = days.map(day => match day {
    :sailed(place) => sailed(Points(place))
    :penalized(place) => Score { ..sailed(Points(place)), is_discardable: false }
    :excused => excused
    :absent => absent
  })

  scores = award_averages(before_averages, settings)
  dropped = discards.choose(scores, discard_count)
  List.filled_by(scores.size, i => if dropped[i] { Points(0) } else { scores[i].points }).sum()
}

test "being excused never makes a whole season worse" (
  days: Days,
  drawn: AverageSettings,
  limit: Few?,
  extra_races: Few,
  discard_count: Few,
) {
  settings = AverageSettings { ..drawn, max_averaged: limit, min_races_sailed: 1 + extra_races }
  for i, day in days {
    if day is not :absent { continue }
    var with_excuse = copy days
    with_excuse[i] = :excused
    expect net(with_excuse, settings, discard_count) <= net(days, settings, discard_count)
  }
}
