// These tests break each rule in `State.rules` on purpose. The routes never do, so nothing else
// would notice if a rule were weakened or removed.
import ./boats { Handicap }

fn add_series(edit state: State, id: Str) {
  state.series.put(id, Private(id, Series { name: "Spring", creator: "olga" }))
  state.seats.put((id, "olga"), :organizer)
}

// Returns whether the rules let `user_id` make this edit to a State that has Olga's spring series,
// in which Rob is a race officer and Sam is a sailor.
fn is_allowed(user_id: Str, make_edit: fn(edit State)) -> Bool {
  is_allowed_after(_ => {}, user_id, make_edit)
}

fn is_allowed_after(set_up: fn(edit State), user_id: Str, make_edit: fn(edit State)) -> Bool {
  var before = State {}
  add_series(edit before, "spring")
  before.seats.put(("spring", "rob"), :officer)
  before.seats.put(("spring", "sam"), :sailor)
  set_up(edit before)
  var after = copy before, tx = saved_state.fake_tx(user_id, Moment.epoch())
  make_edit(edit after)
  saved_state.run_rules(before, after, edit tx)
  tx.broken_rule is none
}

test "a row is private to its own series" {
  stray = Private("fall", Series { name: "Spring", creator: "olga" })
  expect not is_allowed("olga", state => state.series.put("spring", stray))
}

test "a member creates at most 100 series" {
  expect is_allowed("olga", state => for i in 1..100 { add_series(edit state, "{i}") })
  expect not is_allowed("olga", state => for i in 1..101 { add_series(edit state, "{i}") })
}

test "only an organizer changes a series or its people, but anyone may leave" {
  user = each("olga", "rob", "sam", "stranger")
  expect is_allowed(user, state => state.remove_series("spring")) == (user == "olga")
  expect is_allowed(user, state => state.seats.put(("spring", "sam"), :officer)) == (user == "olga")
  expect is_allowed(user, state => state.seats.remove(("spring", "sam")))
    == (user is "olga" | "sam")
}

test "a series has an organizer" {
  expect not is_allowed("olga", state => state.seats.remove(("spring", "olga")))

  unseated = Private("fall", Series { name: "Fall", creator: "olga" })
  expect not is_allowed("olga", state => state.series.put("fall", unseated))
}

test "a series has at most 1,000 people" {
  expect is_allowed(
    "olga",
    state => for i in 3..1_000 { state.seats.put(("spring", "{i}"), :sailor) },
  )
  expect not is_allowed(
    "olga",
    state => for i in 3..1_001 { state.seats.put(("spring", "{i}"), :sailor) },
  )
}

fn add_sailor(edit state: State, id: Str, owner: Str = "spring") {
  state.sailors.put(("spring", id), Private(owner, Sailor { name: "Ann" }))
}

test "only an organizer adds sailors, up to 500, and they're private to the series" {
  expect not is_allowed(each("rob", "sam"), state => add_sailor(edit state, "ann"))
  expect not is_allowed("olga", state => add_sailor(edit state, "ann", owner: "fall"))
  expect is_allowed("olga", state => for i in 0..500 { add_sailor(edit state, "{i}") })
  expect not is_allowed("olga", state => for i in 0..501 { add_sailor(edit state, "{i}") })
}

fn add_boat(edit state: State, id: Str, owner: Str = "spring") {
  state.boats.put(("spring", id), Private(owner, Boat { name: "Hansa", first_handicap: 1 }))
}

test "only an organizer adds boats, up to 100, and they're private to the series" {
  expect not is_allowed(each("rob", "sam"), state => add_boat(edit state, "hansa"))
  expect not is_allowed("olga", state => add_boat(edit state, "hansa", owner: "fall"))
  expect is_allowed("olga", state => for i in 0..100 { add_boat(edit state, "{i}") })
  expect not is_allowed("olga", state => for i in 0..101 { add_boat(edit state, "{i}") })
}

fn add_race(edit state: State, id: Str, owner: Str = "spring") {
  state.races.put(("spring", id), Private(owner, Race("Race 1", Moment.epoch())))
}

test "only officers and organizers post races, up to 200, and they're private to the series" {
  expect not is_allowed(each("sam", "stranger"), state => add_race(edit state, "1"))
  expect not is_allowed("rob", state => add_race(edit state, "1", owner: "fall"))
  expect is_allowed(each("rob", "olga"), state => for i in 0..200 { add_race(edit state, "{i}") })
  expect not is_allowed("rob", state => for i in 0..201 { add_race(edit state, "{i}") })
}

fn enter_ann_in_hansa(edit state: State) {
  var race = Race("Race 1", Moment.epoch())
  race.set_crew("hansa", ["ann"]) catch _ { panic("Ann is in no other boat") }
  state.races.put(("spring", "1"), Private("spring", race))
}

fn sail_a_race(edit state: State) {
  add_sailor(edit state, "ann")
  add_boat(edit state, "hansa")
  enter_ann_in_hansa(edit state)
}

test "a race's boats and sailors exist" {
  expect is_allowed("olga", sail_a_race)
  expect not is_allowed_after(state => add_sailor(edit state, "ann"), "olga", enter_ann_in_hansa)
  expect not is_allowed_after(state => add_boat(edit state, "hansa"), "olga", enter_ann_in_hansa)
  expect not is_allowed_after(sail_a_race, "olga", state => state.boats.remove(("spring", "hansa")))
  expect not is_allowed_after(sail_a_race, "olga", state => state.sailors.remove(("spring", "ann")))
}

test "an excused sailor exists" {
  var race = Race("Race 1", Moment.epoch())
  race.excuse("ann")
  expect not is_allowed("olga", state => state.races.put(("spring", "1"), Private("spring", race)))
}

test "a sailed race keeps its handicaps" {
  delay = each(0s, 1s)
  change = boats.HandicapChange { from: Moment.epoch() + delay, handicap: 2 }
  row = Private("spring", Boat { name: "Hansa", first_handicap: 1, changes: [change] })
  expect is_allowed_after(sail_a_race, "olga", state => state.boats.put(("spring", "hansa"), row))
    == (delay > 0s)
}

test "a sailed race keeps the handicaps of any earlier start that it may be corrected to" {
  changes = [(2h, Handicap(2)), (1h, Handicap(1))].map(((ago, handicap)) => {
    boats.HandicapChange { from: Moment.epoch() - ago, handicap }
  })

  row = Private("spring", Boat { name: "Hansa", first_handicap: 1, changes })
  expect not is_allowed_after(
    sail_a_race,
    "olga",
    state => state.boats.put(("spring", "hansa"), row),
  )
}

// Replaces the race with one that knows nothing of its old start, as a careless route might.
fn restart_race(edit state: State, start: Moment) {
  state.races.put(("spring", "1"), Private("spring", Race("Race 1", start)))
}

test "a sailed race stays rated at its start, unless it has no result and is rescheduled" {
  (start, is_rescheduled) = each(
    (Moment.epoch() - 1s, false),
    (Moment.epoch() - 12h + 1s, false),
    (Moment.epoch() - 12h, true),
    (Moment.epoch() + 1s, true),
  )
  expect is_allowed_after(sail_a_race, "rob", state => restart_race(edit state, start))
    == is_rescheduled

  var race = Race("Race 1", Moment.epoch())
  race.set_crew("hansa", [])
  race.set_outcome("hansa", :retired, now: Moment.epoch())
  expect not is_allowed_after(
    state => state.races.put(("spring", "1"), Private("spring", race)),
    "rob",
    state => restart_race(edit state, start),
  )
}

// Stores yesterday's race, which has a result, and a boat that isn't in it and whose handicap
// changed an hour later. The race is moved with no regard to that, as a careless route might.
fn store_delayed_race(edit state: State, delay: Duration, name: Name = "Race 1") {
  as_sailed = Moment.epoch() - 24h
  var race = Race(name, as_sailed)
  {
    race.set_crew("hansa", [])
    race.set_outcome("hansa", :retired, now: Moment.epoch())
    race.move_start(as_sailed + delay, fleet: [], now: Moment.epoch())
  } catch _ {
    panic("the race has started, and has no finish")
  }

  change = boats.HandicapChange { from: as_sailed + 1h, handicap: 2 }
  add_boat(edit state, "hansa")
  state.boats.put(("spring", "sonar"), Private("spring", Boat {
    name: "Sonar",
    first_handicap: 1,
    changes: [change],
  }))

  state.races.put(("spring", "1"), Private("spring", race))
}

test "a race that's moved to a later day has that day's handicaps" {
  delay = each(12h - 1s, 12h)
  expect is_allowed_after(
    state => store_delayed_race(edit state, 0s),
    "olga",
    state => store_delayed_race(edit state, delay),
  ) == (delay < 12h)
}

test "a race that an earlier release left under old handicaps can still be edited" {
  expect is_allowed_after(
    state => store_delayed_race(edit state, 12h),
    "olga",
    state => store_delayed_race(edit state, 12h, name: "Opener"),
  )
}

test "a race can't forget that it has had a finish" {
  var race = Race("Race 1", Moment.epoch())
  race.set_crew("hansa", [])
  race.set_outcome("hansa", :finished(Moment.epoch() + 1s), now: Moment.epoch())
  if each(false, true) { race.withdraw("hansa") }
  expect not is_allowed_after(
    state => state.races.put(("spring", "1"), Private("spring", race)),
    "rob",
    state => restart_race(edit state, race.start),
  )
}

test "a sailed race is only deleted along with its series" {
  expect not is_allowed_after(sail_a_race, "olga", state => state.races.remove(("spring", "1")))
  expect is_allowed_after(sail_a_race, "olga", state => state.remove_series("spring"))
}

test "a deleted series leaves nothing behind" {
  var state = State {}
  add_series(edit state, "spring")
  sail_a_race(edit state)
  add_series(edit state, "spring2")
  state.remove_series("spring")
  expect state.series.all().keys() == ["spring2"] and state.seats.size() == 1
  expect state.sailors.size() + state.boats.size() + state.races.size() == 0
}
