// Posted seasons seldom give one sailor `average` redress in several races, so this makes many.
type Place = Int where 1 <= it <= 9
type Help = nothing | points(Place) | average | penalized_average
type Ending = finished | retired | disqualified | absent
data Day { place: Place, ending: Ending, help: Help }

fn Day.score(self) -> Score {
  sailed = Score { status: :finished, boat: "hansa", points: Points(@place), is_discardable: true }
  match @ending {
    :finished => sailed
    :retired => Score { ..sailed, status: :retired }
    :disqualified => Score { ..sailed, status: :disqualified }
    :absent => Score { ..sailed, status: :absent, boat: none }
  }
}

fn Day.offer(self) -> Offer {
  if @ending is :absent { return :nothing }
  match @help {
    :nothing => :nothing
    :points(place) => :award(Award { grounds: :points, points: Points(place), penalty: 0 })
    :average => :average(0)
    :penalized_average => :average(0.5)
  }
}

fn redressed(days: [Day], settings: AverageSettings) -> List<Score> {
  apply(days.map(day => day.score()), days.map(day => day.offer()), settings)
}

test "redress in one more race makes no score worse" (days: [Day; 7], settings: AverageSettings) {
  given = redressed(days, settings)
  for race in 0..days.size {
    var without = copy days
    without[race].help = :nothing
    for i, before in redressed(without, settings) { expect given[i].points <= before.points }
  }
}
