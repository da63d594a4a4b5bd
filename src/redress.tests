// Posted seasons seldom give one sailor `average` redress in several races, so this makes many.
type Place = Int where 1 <= it <= 9
type Help = nothing | points(Place) | average | penalized_average
type Ending = finished | retired | disqualified | absent
data Day { place: Place, ending: Ending, help: Help }

fn Day.score(self) -> Score {
  sailed = Score { status: :finished, boat: "hansa", points: Points(@place), is_discardable: true }
  match @ending {
    :finished => sailed
    :retired => Score { ..sailed, status: :retired }
    :disqualified => Score { ..sailed, status: :disqualified }
    :absent => Score { ..sailed, status: :absent, boat: none }
  }
}

fn Day.offer(self) -> Offer {
  if @ending is :absent { return :nothing }
  match @help {
    :nothing => :nothing
    :points(place) => :award(Award { grounds: :points, points: Points(place), penalty: 0 })
    :average => :average(0)
    :penalized_average => :average(0.5)
  }
}

fn redressed(days: [Day], settings: AverageSettings) -> List<Score> {
  apply(days.map(day => day.score()), days.map(day => day.offer()), settings)
}

fn sailed(place: Place) -> Day { Day { place, ending: :finished, help: :nothing } }

fn averaged(place: Place, ending: Ending = :finished) -> Day {
  Day { place, ending, help: :average }
}

// What's averaged for a bad race that follows these, when averages are rounded to whole points.
fn averaged_after(days: [Day]) -> Text {
  score = redressed(days + [averaged(9)], AverageSettings { round_to: :whole })[days.size]
  some(:average(sum, races, _)) = score.redress?.award.grounds else return "nothing"
  "{sum} over {races}"
}

test "other races with `average` redress are added best first, while they lower the exact average" {
  expect averaged_after([sailed(8), averaged(5), averaged(3), averaged(1)]) == "12.00 over 3"
  expect averaged_after([sailed(3), averaged(3)]) == "3.00 over 1"
  expect averaged_after([sailed(2), sailed(2), sailed(3), averaged(2)]) == "9.00 over 4"
}

test "if every other race has `average` redress too, the best of them is the average" {
  expect averaged_after([averaged(5), averaged(4), averaged(4)]) == "4.00 over 1"
  expect averaged_after([]) == "nothing"
}

test "a disqualification in a race with `average` redress is averaged if it helps" {
  expect averaged_after([sailed(6), averaged(3, :disqualified)]) == "9.00 over 2"
  expect averaged_after([sailed(2), averaged(3, :disqualified)]) == "2.00 over 1"
  expect averaged_after([averaged(3, :disqualified)]) == "3.00 over 1"
}

test "redress in one more race makes no score worse" (days: [Day; 7], settings: AverageSettings) {
  given = redressed(days, settings)
  for race in 0..days.size {
    var without = copy days
    without[race].help = :nothing
    for i, before in redressed(without, settings) { expect given[i].points <= before.points }
  }
}
