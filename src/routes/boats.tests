// There are few days, so that changes often share one.
type Day = Int where 0 <= it <= 4
type Days = List<Day> where it.size <= 8

fn midnight(day: Int) -> Moment { Moment.epoch() + 24h * day }

// A reader takes a change to be due, unless they're told otherwise.
data ShownChange is Json { from: Moment, handicap: Handicap, is_overridden: Bool = false }
data ShownBoat is Json { changes: List<ShownChange> }

// Each change is to a handicap that the boat has never had.
test "a change looks due just when some race would be sailed under it" (days: Days) {
  var boat = Boat { name: "Hansa", first_handicap: 1 }
  for i, day in days {
    boat.change_handicap(Handicap(2 + i), midnight(day), [], now: midnight(0))
  }

  shown = json.decode<ShownBoat>(json.encode(view("hansa", boat, now: midnight(2)))).changes
  expect shown.map(change => change.from) == days.map(day => midnight(day))
  in_force = List.filled_by(5, day => boat.handicap_at(midnight(day)))
  for change in shown {
    expect change.is_overridden == not in_force.has(change.handicap)
  }
}
