// Posts generated seasons to the real server, and compares its standings with those of a slow,
// plain model. The model is written from the README's rules, and calls none of the server's code.
import json { Json }
import server/scenarios
import ./club { Club, PostedRace }
import ./main

// There are few choices of each thing, so that ties are common.
type Berth = Int where 0 <= it <= 4  // a boat's number, or one of the next two
const excused = 3
const absent = 4

table Pace | minutes: Int {
  fast     | 40
  steady   | 50
  slow     | 80
  retired  | 0
}

table Rating | thousandths: Int {
  scratch    | 1_000
  middle     | 800
  low        | 500
}

type Foul = clean | minor | lasting_minor | disqualified | lasting_disqualified

data Run { rating: Rating, pace: Pace, foul: Foul }
data Day { berths: [Berth; 4], runs: [Run; 3], is_abandoned: Bool, is_abandoned_too: Bool }
type Days = List<Day> where it.size <= 6

table Step  | hundredths: Int {
  hundredth | 1
  tenth     | 10
  whole     | 100
}

type Few = Int where 0 <= it <= 2

data Plan {
  discards: Few,
  only_earlier: Bool,
  with_unexcused: Bool,
  extra_races: Few,
  limit: Few?,
  step: Step,
}

fn Day.entered(self) -> List<Int> { [0, 1, 2].filter(boat => @berths.has(boat)) }
fn Day.is_off(self) -> Bool { @is_abandoned and @is_abandoned_too }

fn Day.counts(self) -> Bool {
  not @is_off() and @entered().any(boat => @runs[boat].pace is not :retired)
}

fn Run.is_placed(self) -> Bool {
  @pace is not :retired and @foul is :clean | :minor | :lasting_minor
}

fn Run.corrected(self) -> Int { @pace.minutes * @rating.thousandths }

// All points here are in hundredths.
fn boat_points(day: Day, boat: Int) -> Int {
  (run, last) = (day.runs[boat], 100 * (day.entered().size + 1))
  if not run.is_placed() { return last }

  times = day.entered()
    .map(other => day.runs[other])
    .filter(other => other.is_placed())
    .map(other => other.corrected())
  var shared = List<Int>()
  for i, time in times.sorted() {
    if time == run.corrected() { shared.push(100 * (i + 1)) }
  }

  min(shared.sum() / shared.size + if run.foul is :clean { 0 } else { 125 }, last)
}

fn average(days: [Day], sailor: Int, missed: Int, absence: Int, plan: Plan) -> Int? {
  var points = List<Int>(), sailed = 0
  for i, day in days {
    if plan.only_earlier and i >= missed { break }
    berth = day.berths[sailor]
    if berth < excused {
      points.push(boat_points(day, berth))
      sailed += 1
    }

    if berth == absent and plan.with_unexcused { points.push(absence) }
  }

  if sailed < 1 + plan.extra_races { return none }
  steps = List.filled_by(401 / plan.step.hundredths + 1, i => i * plan.step.hundredths)
  steps.min_by(step => ((step * points.size - points.sum()).abs(), -step))
}

data Card { sailor: Int, points: List<Int>, dropped: List<Bool> }

fn card(days: [Day], sailor: Int, plan: Plan) -> Card {
  absence = 100 * ((days.map(day => day.entered().size).max() else 0) + 1)
  var points = List<Int>(), averages = List<(Int, Int)>(), droppable = List<Int>()
  for i, day in days {
    berth = day.berths[sailor]
    points.push(if berth < excused { boat_points(day, berth) } else { absence })
    if berth == excused and average(days, sailor, i, absence, plan) is some(mean) {
      averages.push((mean, i))
    }

    if berth >= excused or day.runs[berth].foul is not :lasting_minor | :lasting_disqualified {
      droppable.push(i)
    }
  }

  for (mean, i) in averages.sorted().first_items(plan.limit else days.size) { points[i] = mean }

  // The schedule is [], [2] or [2, 3].
  discards = min(plan.discards, max(days.size - 1, 0))
  worst = droppable.sorted_by(i => (-points[i], i))
  Card {
    sailor,
    points,
    dropped: List.filled_by(days.size, i => worst.first_items(discards).has(i)),
  }
}

fn Card.kept(self) -> List<Int> {
  List.filled_by(@points.size, i => i).filter(i => not @dropped[i]).map(i => @points[i]).sorted()
}

fn Card.merit(self) -> (Int, List<Int>, List<Int>) { (@kept().sum(), @kept(), @points.reversed()) }

fn scoring_json(plan: Plan) -> Text {
  absences = json.object()
    .put("average_of", if plan.only_earlier { "earlier_races" } else { "all_races" })
    .put("includes_unexcused", plan.with_unexcused)
    .put("min_races_sailed", 1 + plan.extra_races)
    .put("max_averaged", plan.limit else 99)
    .put("round_to", plan.step.name)
  schedule = List.filled_by(plan.discards, i => i + 2)
  json
    .object()
    .object(
      "scoring",
      json.object().put("discards_after", schedule).object("excused_absences", absences),
    )
    .finish()
}

fn post_run(club: Club, race: PostedRace, boat: Str, crew: List<Text>, run: Run) {
  club.sail(race, boat, crew, 1m * max(run.pace.minutes, 1))
  path = "{race.path}/boats/{boat}"
  if run.pace is :retired {
    expect club.put("{path}/finish", `{"status":"retired"}`).status() == 200
  }

  penalty = match run.foul {
    :clean => return
    :minor => `{"kind":"points","points":1.25,"is_discardable":true}`
    :lasting_minor => `{"kind":"points","points":1.25,"is_discardable":false}`
    :disqualified => `{"kind":"disqualification","is_discardable":true}`
    :lasting_disqualified => `{"kind":"disqualification","is_discardable":false}`
  }

  expect club.post("{path}/penalties", penalty).status() == 200
}

// Every handicap changes before every race, so the earlier races have to keep theirs.
fn post_season(days: [Day], plan: Plan) -> Club {
  club = Club("olga")
  expect club.patch("", scoring_json(plan)).status() == 200
  sailors = [0, 1, 2, 3].map(i => club.add_sailor("{i}"))
  fleet = [0, 1, 2].map(i => club.add_boat("{i}", "3"))
  for i, day in days {
    for boat, run in day.runs {
      change = json.object()
        .put("handicap", Thousandths.units(run.rating.thousandths))
        .put("from", "2027-02-0{i + 1}T06:00:00Z")
      expect club.post("/boats/{fleet[boat]}/handicaps", change.finish()).status() == 201
    }

    race = club.add_race("Race {i}", day: i + 1)
    for boat in day.entered() {
      crew =
        [0, 1, 2, 3].filter(sailor => day.berths[sailor] == boat).map(sailor => sailors[sailor])
      post_run(club, race, fleet[boat], crew, day.runs[boat])
    }

    for sailor, berth in day.berths {
      if berth == excused {
        expect club.put("{race.path}/excused/{sailors[sailor]}", "").status() == 200
      }
    }

    if day.is_off() {
      expect club.patch(race.path, `{"is_abandoned":true}`).status() == 200
    }
  }

  club
}

type Thousandths = Decimal(3)
type Hundredths = Decimal(2)
data ShownScore is Json { points: Hundredths, is_dropped: Bool }
data ShownSailor is Json { name: Text }
data ShownLine is Json { rank: Int, sailor: ShownSailor, net: Hundredths, scores: List<ShownScore> }
data ShownTiebreak is Json { rule: Text }
data ShownStandings is Json { standings: List<ShownLine>, tiebreaks: List<ShownTiebreak> }

test "the standings agree with a plain model" (days: Days, plan: Plan) with scenarios {
  scenarios.run(main.main, () => {
    shown = json.decode<ShownStandings>(post_season(days, plan).get("/standings").body)
    counted = days.filter(day => day.counts())
    cards = [0, 1, 2, 3].map(sailor => card(counted, sailor, plan)).sorted_by(it => it.merit())
    expect shown.standings.size == cards.size

    var rules = List<Text>()
    for i, line in shown.standings {
      own = cards[i]
      expect line.sailor.name == "{own.sailor}" and line.net.units == own.kept().sum()
      expect line.rank == 1 + cards.count(other => other.merit() < own.merit())
      expect line.scores.map(score => score.points.units) == own.points
      expect line.scores.map(score => score.is_dropped) == own.dropped
      if cards.get(i - 1) is some(above) and above.kept().sum() == own.kept().sum() {
        rules.push(
          if above.kept() != own.kept() {
            "best_results"
          } else if above.points != own.points {
            "latest_race"
          } else {
            "unbroken"
          }
        )
      }
    }

    expect shown.tiebreaks.map(tiebreak => tiebreak.rule) == rules
  })
}
