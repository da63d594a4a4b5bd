// From elapsed times to places and points. Fewer points are better, and nothing here rounds.
import ./boats { Handicap }

pub type Points = Decimal(2)
pub type Seconds = Decimal(3)

pub fn corrected_time(elapsed_seconds: Int, handicap: Handicap) -> Seconds {
  Seconds.units(elapsed_seconds * handicap.units)
}

// `boats` is how many share the place, and is 1 unless there's a tie.
pub data Placing { place: Int, boats: Int, points: Points }

// Places one of the corrected times in `times`, which may be in any order.
pub fn placing(times: [Seconds], own: Seconds) -> Placing {
  require times.has(own)

  claim result.place == 1 + times.count(time => time < own)
  claim result.boats == times.count(time => time == own) and result.boats >= 1
  claim result.points.units == share(times, own)
  claim 100 <= result.points.units <= 100 * times.size

  place = 1 + times.count(time => time < own)
  boats = times.count(time => time == own)
  last_place = place + boats - 1
  Placing { place, boats, points: Points.units(50 * (place + last_place)) }
}

// A boat's points in hundredths, counted without places: one to begin with, one for each boat that
// beat it, and a half for each other boat that it tied with.
pub spec fn share(times: [Seconds], own: Seconds) -> Int {
  50 + 100 * times.count(time => time < own) + 50 * times.count(time => time == own)
}

// A share in terms of how many boats are under a time, which is how a race's claims count them.
pub proof fn share_by_places(times: [Seconds], own: Seconds) {
  claim times.count(time => time < own) == times.count(time => time.units < own.units)
  claim share(times, own)
    == 50
      + 50 * times.count(time => time.units < own.units)
      + 50 * times.count(time => time.units < own.units + 1)
}

spec fn sum_of_places(first: Int, count: Int) -> Int {
  claim if count >= 0 { 2 * result == count * (2 * first + count - 1) }

  if count <= 0 { 0 } else { sum_of_places(first, count - 1) + first + count - 1 }
}

pub proof fn tied_boats_split_their_places(times: [Seconds], own: Seconds) {
  require times.has(own)

  spec placed = placing(times, own)
  claim placed.points.units * placed.boats == 100 * sum_of_places(placed.place, placed.boats)
}

pub proof fn a_better_time_earns_better_points(times: [Seconds], better: Seconds, worse: Seconds) {
  require times.has(better), times.has(worse), better < worse

  claim placing(times, better).points < placing(times, worse).points
}

// However many ties there are, a race hands out 1 + 2 + … + n points.
pub proof fn ties_make_and_lose_no_points(times: [Seconds]) {
  claim times.sum(own => share(times, own)) == 100 * sum_of_places(1, times.size)

  if times.last() is some(last) {
    spec rest = times[..times.size - 1]
    prove times == rest + [last]
    ties_make_and_lose_no_points(rest)
    cost_of_another_boat(rest, rest, last)
  }
}

// Another finisher costs a point to each boat that it beats, and a half to each that it ties with.
proof fn cost_of_another_boat(boats: [Seconds], times: [Seconds], added: Seconds) {
  claim boats.sum(own => share(times + [added], own))
    == boats.sum(own => share(times, own))
      + 100 * boats.size
      - 100 * boats.count(time => time < added)
      - 50 * boats.count(time => time == added)

  if boats.size > 0 { cost_of_another_boat(boats[..boats.size - 1], times, added) }
}
