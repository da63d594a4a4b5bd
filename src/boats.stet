// A boat, and the history of its handicap.
import error
import ./names { Name }
import ./races { Race }

// The factor that a boat's elapsed time is multiplied by, so a faster boat has a larger one.
pub type Handicap = Decimal(3) where 0.001 <= it <= 100

pub data HandicapChange { from: Moment, handicap: Handicap }

// Changes are only ever added, so what a past race was sailed under can always be looked up.
pub data Boat { name: Name, first_handicap: Handicap, changes: List<HandicapChange> = [] }

pub fn Boat.handicap_at(self, start: Moment) -> Handicap {
  claim if @changes.is_empty() { result == @first_handicap }

  @changes.last_where(change => change.from <= start)?.handicap else @first_handicap
}

// Whether a change that was posted after the one at index `at` has the same or an earlier `from`.
pub fn Boat.is_overridden(self, at: Size) -> Bool {
  require at < @changes.size

  claim result == any later in at + 1..@changes.size { @changes[later].from <= @changes[at].from }

  // A change that looks due takes effect on time, and one that doesn't alters no race.
  claim result or @handicap_at(@changes[at].from) == @changes[at].handicap
  claim if result {
    every start: Moment {
      @handicap_at(start) == Boat { ..self, changes: @changes.without(at) }.handicap_at(start)
    }
  }

  @changes[at + 1..].any(later => later.from <= @changes[at].from)
}

pub fn Boat.handicap_in(self, race: Race) -> Handicap {
  // However the race has been edited, it's never scored under a change from after its start.
  claim result == @first_handicap
    or any change in @changes { change.handicap == result and change.from <= race.start }

  @handicap_at(race.rated_at())
}

// Whether nothing that's in force by `moment` differs between two versions of a boat.
pub fn Boat.agrees_until(self, other: Boat, moment: Moment) -> Bool {
  claim every start: Moment {
    if result and start <= moment { @handicap_at(start) == other.handicap_at(start) }
  }

  @first_handicap == other.first_handicap
    and @changes.filter(change => change.from <= moment)
      == other.changes.filter(change => change.from <= moment)
}

// Sets the handicap for races that start at `from` or later, overriding any change that was
// announced for then. `races` is all of the series' races, since a boat may be entered late.
pub fn Boat.change_handicap(
  edit self,
  handicap: Handicap,
  from: Moment,
  races: [Race],
  now: Moment,
) {
  claim fails == races.any(race => {
    race.is_sailed(now) and (race.start >= from or race.start_as_sailed() >= from)
  })

  claim if succeeds {
    every start: Moment {
      @handicap_at(start) == if start < from { (old self).handicap_at(start) } else { handicap }
    }
  }

  // No race that has started, or that a boat has ever finished, is altered.
  claim every race in races {
    if race.start <= now
        or race.has_erased_finish
        or race.entries.any((_, entry) => entry.outcome is :finished(_)) {
      @handicap_in(race) == (old self).handicap_in(race)
        and (old self).agrees_until(self, race.start_as_sailed())
    }
  }

  if races.any(race => race.is_sailed(now) and from <= max(race.start, race.start_as_sailed())) {
    fail error.conflict(
      "a handicap can only change from after each sailed race's start, as sailed and as corrected",
      code: "already_sailed",
    )
  }

  @changes.push(HandicapChange { from, handicap })
}
