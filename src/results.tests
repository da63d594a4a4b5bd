import ./boats { Handicap }
import ./races { Outcome }

fn after(seconds: Int) -> Outcome { :finished(Moment.from_seconds(seconds)) }

// The boats are named "0", "1" and so on.
fn sail(entries: [(Handicap, Outcome)]) -> (Race, Map<BoatId, Boat>) {
  var race = Race("Race 1", Moment.epoch()), fleet = Map<BoatId, Boat>()
  for i, (handicap, outcome) in entries {
    fleet["{i}"] = Boat { name: "Boat", first_handicap: handicap }
    race.set_crew("{i}", [])
    race.set_outcome("{i}", outcome, now: Moment.from_seconds(100_000))
  }

  (race, fleet)
}

fn points(race: Race, fleet: Map<BoatId, Boat>) -> Text {
  "{ScoredRace(race, fleet).results.values().map(result => result.points)}"
}

test "boats are placed by corrected time, whatever order they finished in" {
  (race, fleet) =
    sail([(1, after(2_400)), (0.8, after(3_000)), (0.5, after(4_000)), (1.2, after(2_100))])
  expect points(race, fleet) == "[2.50, 2.50, 1.00, 4.00]"
}

test "a boat with no finish scores one more than the boats in the race" {
  outcome = each(Outcome.racing, :did_not_start, :did_not_finish, :retired)
  (race, fleet) = sail([(1, outcome), (1, after(60)), (1, after(61))])
  expect points(race, fleet) == "[4.00, 1.00, 2.00]"
}

test "a race counts once a boat finishes, unless it's abandoned" {
  expect not counts(sail([]).0) and not counts(sail([(1, :racing), (1, :retired)]).0)
  var race = sail([(1, :racing), (1, after(60))]).0
  expect counts(race)
  race.is_abandoned = true
  expect not counts(race)
}

fn penalty(sanction: races.Sanction, is_discardable: Bool = true) -> races.Penalty {
  races.Penalty { id: "p", sanction, is_discardable, reason: "" }
}

test "a disqualification moves the others up, and can break a tie" {
  var (race, fleet) = sail([(1, after(60)), (1, after(60)), (1, after(70))])
  race.add_penalty("0", penalty(:disqualification))
  expect points(race, fleet) == "[4.00, 1.00, 2.00]"
  race.lift_penalty("0", "p")
  expect points(race, fleet) == "[1.50, 1.50, 3.00]"
}

test "penalty points add up, move nobody else, and stop at the score for not finishing" {
  var (race, fleet) = sail([(1, after(60)), (1, after(65)), (1, after(70)), (1, :retired)])
  race.add_penalty("0", penalty(:points(0.5), is_discardable: false))
  race.add_penalty("0", penalty(:points(1)))
  for boat in ["2", "3"] { race.add_penalty(boat, penalty(:points(30))) }
  expect points(race, fleet) == "[2.50, 2.00, 5.00, 5.00]"
  expect ScoredRace(race, fleet).results.values().map(result => result.is_discardable)
    == [false, true, true, true]
}

type Minutes = Int where 0 <= it <= 3  // 0 stands for a boat that retired
type FourBoats = Int where 0 <= it <= 3

test "a penalty never helps its own boat, and never costs another" (
  times: [Minutes; 4],
  fouls: List<(FourBoats, races.Sanction)>,
) {
  var (race, fleet) = sail(
    times.map(time => (Handicap(1), if time == 0 { Outcome.retired } else { after(60 * time) }))
  )
  for (fouler, sanction) in fouls.first_items(10) {
    before = ScoredRace(race, fleet).results.values()
    race.add_penalty("{fouler}", penalty(sanction))
    for boat, scored in ScoredRace(race, fleet).results.values() {
      if boat == fouler {
        expect scored.points >= before[boat].points
      } else if sanction is :disqualification {
        expect scored.points <= before[boat].points
      } else {
        expect scored == before[boat]
      }
    }
  }
}
