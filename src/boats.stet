// A boat, and the history of its handicap.
import json { Json }
import ./names { Name }

// The factor that a boat's elapsed time is multiplied by, so a faster boat has a larger one.
pub type Handicap = Decimal(3) where 0.001 <= it <= 100

pub data HandicapChange { from: Moment, handicap: Handicap }
pub HandicapChange is Json

// Changes are only ever added, so what a past race was sailed under can always be looked up.
pub data Boat { name: Name, first_handicap: Handicap, changes: List<HandicapChange> = [] }

pub fn Boat.handicap_at(self, start: Moment) -> Handicap {
  @changes.last_where(change => change.from <= start)?.handicap else @first_handicap
}

// This also overrides any change that was announced for after `from`.
pub fn Boat.change_handicap(edit self, from: Moment, handicap: Handicap) {
  claim every start: Moment {
    @handicap_at(start) == if start < from { (old self).handicap_at(start) } else { handicap }
  }

  @changes.push(HandicapChange { from, handicap })
}

test "a handicap applies from its own moment on, and overrides one that was announced for later" {
  var boat = Boat { name: "Hansa", first_handicap: 0.6 }
  boat.change_handicap(Moment.from_seconds(100), 0.7)
  boat.change_handicap(Moment.from_seconds(900), 7)
  boat.change_handicap(Moment.from_seconds(200), 0.8)
  handicaps =
    [-5, 99, 100, 199, 200, 900].map(second => boat.handicap_at(Moment.from_seconds(second)))
  expect "{handicaps}" == "[0.600, 0.600, 0.700, 0.700, 0.800, 0.800]"
}
