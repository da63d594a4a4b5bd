fn at(second: Int) -> Moment { Moment.from_seconds(second) }

test "a handicap applies from its own moment on, and overrides one that was announced for later" {
  var boat = Boat { name: "Hansa", first_handicap: 0.6 }
  boat.change_handicap(0.7, from: at(100), races: [], now: at(0))
  boat.change_handicap(7, from: at(900), races: [], now: at(0))
  boat.change_handicap(0.8, from: at(200), races: [], now: at(0))
  handicaps = [-5, 99, 100, 199, 200, 900].map(second => boat.handicap_at(at(second)))
  expect "{handicaps}" == "[0.600, 0.600, 0.700, 0.700, 0.800, 0.800]"
}

test "a handicap can't be backdated to the start of a sailed race" {
  var boat = Boat { name: "Hansa", first_handicap: 0.6 }
  calendar = [Race("Planned", at(900)), Race("Sailed", at(100))]
  expect boat.change_handicap(0.7, at(100), calendar, now: at(500)) fails error.Error {
    status: 409,
    ..,
  }

  boat.change_handicap(0.7, at(101), calendar, now: at(500))
  expect boat.handicap_at(at(100)) == 0.6 and boat.handicap_at(at(900)) == 0.7
}

test "nor can it be backdated to between a race's first start and its corrected one" {
  (first, corrected) = each((100, 200), (200, 100))
  var boat = Boat { name: "Hansa", first_handicap: 0.6 }, race = Race("Sailed", at(first))
  race.move_start(at(corrected), now: at(500))
  expect boat.change_handicap(0.7, at(200), [race], now: at(500)) fails error.Error {
    status: 409,
    ..,
  }

  boat.change_handicap(0.7, at(201), [race], now: at(500))
  race.move_start(at(300), now: at(500))
  expect boat.handicap_in(race) == 0.6
}

test "a start that's mistyped and put right leaves a sailed race its handicap" {
  var boat = Boat { name: "Hansa", first_handicap: 0.6 }, race = Race("Sailed", at(200))
  boat.change_handicap(0.7, at(150), [], now: at(0))
  boat.change_handicap(0.8, at(250), [race], now: at(500))
  race.move_start(at(each(100, 300)), now: at(500))
  race.move_start(at(200), now: at(500))
  expect boat.handicap_in(race) == 0.7
}
