fn at(second: Int) -> RaceTime { Moment.from_seconds(second) }

fn race_with_two_boats() -> Race {
  var race = Race("Race 1", at(1_000))
  race.set_crew("hansa", ["bo", "ann"])
  race.set_crew("sonar", ["cy"])
  race
}

fn refusal(change: fn(edit Race) fails error.Error) -> Text {
  var race = race_with_two_boats()
  change(edit race) catch e { return e.client_code() }
  "none"
}

test "a sailor is in one boat at a time, and a change of crew keeps the boat's finish" {
  expect refusal(race => race.set_crew("sonar", ["cy", "ann"])) == "already_aboard"

  var race = race_with_two_boats()
  race.set_outcome("hansa", :finished(at(2_000)), at(2_000))
  race.set_crew("hansa", ["bo"])
  race.set_crew("sonar", ["cy", "ann"])
  expect race.crew_of("hansa") == ["bo"] and race.crew_of("sonar") == ["ann", "cy"]
  expect race.entries.get("hansa")?.outcome == :finished(at(2_000))

  race.withdraw("sonar")
  expect race.crews.keys() == ["bo"] and race.entries.keys() == ["hansa"]
}

test "a finish is after the start, and not in the future" {
  now = at(2_000)
  expect refusal(race => race.set_outcome("hansa", :finished(at(1_000)), now))
    == "finish_before_start"
  expect refusal(race => race.set_outcome("hansa", :finished(at(1_001)), now)) == "none"
  expect refusal(race => race.set_outcome("hansa", :finished(at(2_300)), now)) == "none"
  expect refusal(race => race.set_outcome("hansa", :finished(at(2_301)), now)) == "in_the_future"
  expect refusal(race => race.set_outcome("hansa", :retired, at(999))) == "in_the_future"
}

test "a start can be postponed or corrected, but not to after a result" {
  now = at(2_000)
  expect refusal(race => race.move_start(at(9_000), [], now)) == "none"
  expect refusal(race => {
    race.set_outcome("hansa", :finished(at(1_500)), now)
    race.move_start(at(1_500), [], now)
  }) == "finish_before_start"

  expect refusal(race => {
    race.set_outcome("hansa", :retired, now)
    race.move_start(at(9_000), [], now)
  }) == "in_the_future"
}

const half_day = 12 * 3_600

test "a race that isn't settled is rescheduled by a move of 12 hours, either way" {
  (direction, shortfall) = (each(-1, 1), each(0, 1))
  moved = at(1_000 + direction * (half_day - shortfall))
  var race = race_with_two_boats()
  race.move_start(at(1_000 + direction * 60), [], now: at(900_000))
  race.move_start(moved, [], now: at(900_000))
  expect race.start_as_sailed() == if shortfall == 0 { moved } else { at(1_000) }
}

test "a settled race can't be moved 12 hours later to another handicap, even of a boat that isn't in it" {
  (now, late) = (at(900_000), 1_000 + half_day)
  var race = race_with_two_boats(), spare = Boat { name: "Martin", first_handicap: 1 }
  race.set_outcome("hansa", :retired, now)
  spare.change_handicap(2, at(2_000), [race], now)
  spare.change_handicap(1, at(late + 1), [race], now)
  race.move_start(at(late - 1), [spare], now)
  expect race.move_start(at(late), [spare], now) fails error.Error { status: 409, .. }

  // By then the handicap is back to what it was.
  race.move_start(at(late + 1), [spare], now)
  expect race.move_start(at(late), [spare], now) fails error.Error { status: 409, .. }
  race.move_start(at(-900_000), [spare], now)
  expect race.start_as_sailed() == at(1_000)
}

test "a race that an earlier release left days late keeps its handicaps until it's moved" {
  var race = Race { ..race_with_two_boats(), corrected_from: at(-900_000) }
  race.move_start(race.start, [], now: at(2_000))
  expect race.rated_at() == at(-900_000)
  race.move_start(at(1_001), [], now: at(2_000))
  expect race.rated_at() == at(1_001)
}

test "a finish settles a race for good, and any other result only while it stands" {
  (now, outcome) =
    (at(2_000), each(Outcome.finished(at(1_500)), :did_not_start, :did_not_finish, :retired))
  var race = race_with_two_boats()
  race.add_penalty("sonar", Penalty {
    id: "p",
    sanction: :disqualification,
    is_discardable: false,
    reason: "",
  })

  expect not race.is_settled()
  race.set_outcome("hansa", outcome, now)
  expect race.is_settled()

  if each(false, true) { race.set_outcome("hansa", :retired, now) }
  if each(false, true) { race.withdraw("hansa") } else { race.set_outcome("hansa", :racing, now) }
  expect race.is_settled() == (outcome is :finished(_))
}

test "a race with a result stays sailed if the clock is set back" {
  var race = race_with_two_boats()
  expect race.is_sailed(at(1_000)) and not race.is_sailed(at(999))
  race.set_outcome("hansa", :retired, at(2_000))
  expect race.is_sailed(at(999))
}

test "a penalty outlasts a change of crew or finish, and isn't lost by withdrawing the boat" {
  penalty = Penalty { id: "p", sanction: :disqualification, is_discardable: false, reason: "" }
  var race = race_with_two_boats()
  race.add_penalty("hansa", penalty)
  race.set_crew("hansa", ["ann"])
  race.set_outcome("hansa", :retired, at(2_000))
  expect race.withdraw("hansa") fails error.Error { status: 409, .. }
  expect race.entries.get("hansa")?.penalties == [penalty]
  expect refusal(other => for _ in 0..10 { other.add_penalty("hansa", penalty) }) == "none"
  expect refusal(other => for _ in 0..11 { other.add_penalty("hansa", penalty) }) == "too_many"
}

test "a sailor is aboard or excused, and never both" {
  expect refusal(race => race.excuse("ann")) == "already_aboard"
  expect refusal(race => {
    race.excuse("di")
    race.set_crew("sonar", ["di"])
  }) == "already_excused"
}
