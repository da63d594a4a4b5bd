fn at(second: Int) -> Moment { Moment.from_seconds(second) }

test "a handicap applies from its own moment on, and overrides one that was announced for later" {
  var boat = Boat { name: "Hansa", first_handicap: 0.6 }
  boat.change_handicap(0.7, from: at(100), races: [], now: at(0))
  boat.change_handicap(7, from: at(900), races: [], now: at(0))
  boat.change_handicap(0.8, from: at(200), races: [], now: at(0))
  handicaps = [-5, 99, 100, 199, 200, 900].map(second => boat.handicap_at(at(second)))
  expect "{handicaps}" == "[0.600, 0.600, 0.700, 0.700, 0.800, 0.800]"
}

test "a handicap can't be backdated to the start of a sailed race" {
  var boat = Boat { name: "Hansa", first_handicap: 0.6 }
  calendar = [Race("Planned", at(900)), Race("Sailed", at(100))]
  expect boat.change_handicap(0.7, at(100), calendar, now: at(500)) fails error.Error {
    status: 409,
    ..,
  }

  boat.change_handicap(0.7, at(101), calendar, now: at(500))
  expect boat.handicap_at(at(100)) == 0.6 and boat.handicap_at(at(900)) == 0.7
}

test "a handicap can't be backdated to between a race's start as sailed and its corrected one" {
  (first, corrected) = each((100, 200), (200, 100))
  var boat = Boat { name: "Hansa", first_handicap: 0.6 }, race = Race("Sailed", at(first))
  race.move_start(at(corrected), [boat], now: at(500))
  expect boat.change_handicap(0.7, at(200), [race], now: at(500)) fails error.Error {
    status: 409,
    ..,
  }

  boat.change_handicap(0.7, at(201), [race], now: at(500))
  race.move_start(at(300), [boat], now: at(500))
  expect boat.handicap_in(race) == 0.6
}

test "a start that's mistyped and put right leaves a sailed race its handicap" {
  var boat = Boat { name: "Hansa", first_handicap: 0.6 }, race = Race("Sailed", at(200))
  boat.change_handicap(0.7, at(150), [], now: at(0))
  boat.change_handicap(0.8, at(250), [race], now: at(500))
  race.move_start(at(each(100, 300)), [boat], now: at(500))
  race.move_start(at(200), [boat], now: at(500))
  expect boat.handicap_in(race) == 0.7
}

// There are few times, six hours apart, so that ties and moves of just 12 hours are common.
type Watch = Int where 0 <= it <= 6

fn watch(count: Watch) -> Moment { at(6 * 3_600 * count) }

// The clock may be set back as well as forward.
type Step = move(Watch) | rate_from(Watch) | finish | retire | undo | reenter | set_clock(Watch)

// One race, its only boat and the clock, as the steps so far have left them.
type Timeline { race: Race, boat: Boat, now: Moment }

fn Timeline.new(start: Watch) -> Timeline {
  var race = Race("Race 1", watch(start))
  race.set_crew("hansa", [])
  Timeline { race, boat: Boat { name: "Hansa", first_handicap: 1 }, now: watch(3) }
}

// Returns whether the step was accepted. Each change is to a handicap that the boat has never had.
fn Timeline.accepts(edit self, step: Step) -> Bool {
  {
    match step {
      :move(to) => @race.move_start(watch(to), [@boat], @now)
      :rate_from(from) =>
        @boat.change_handicap(Handicap(2 + @boat.changes.size), watch(from), [@race], @now)
      :finish => @race.set_outcome("hansa", :finished(@race.start + 1m), @now)
      :retire => @race.set_outcome("hansa", :retired, @now)
      :undo => @race.set_outcome("hansa", :racing, @now)
      :reenter => {
        @race.withdraw("hansa")
        @race.set_crew("hansa", [])
      }
      :set_clock(to) => @now = watch(to)
    }
  } catch _ {
    return false
  }

  true
}

test "whatever is done to a race that has had a finish, later handicap changes don't reach it" (
  start: Watch,
  steps: [Step; 30],
) {
  var timeline = Timeline(start), at_first_finish: Boat? = none
  for step in steps {
    if timeline.accepts(step) and step is :finish and at_first_finish is none {
      at_first_finish = timeline.boat
    }

    if at_first_finish is some(as_sailed) {
      expect timeline.boat.handicap_in(timeline.race) == as_sailed.handicap_in(timeline.race)
    }
  }
}

test "a race whose start was corrected holds back a change even if the clock is set back" {
  var timeline = Timeline(0)
  for step in [Step.retire, :move(2), :undo, :set_clock(0)] { expect timeline.accepts(step) }
  expect not timeline.accepts(:rate_from(1))
}

test "whatever is done to a race, it's never left 12 hours late under a handicap that had ended" (
  start: Watch,
  steps: [Step; 30],
) {
  var timeline = Timeline(start)
  for step in steps {
    _ = timeline.accepts(step)
    Timeline { race, boat, .. } = timeline
    if race.start >= race.start_as_sailed() + 12h {
      expect boat.handicap_in(race) == boat.handicap_at(race.start)
    }
  }
}
