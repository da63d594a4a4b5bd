// The times that are stored, and the narrower ones that a request may send.

// Races are timed to the second, so that a corrected time can be shown in full.
pub type RaceTime = Moment where it.micros() % 1_000_000 == 0, "must be a whole second"

// What a request may send. A stored time may be from before this rule, and still has to open.
pub type PostedTime = Moment
  where has_four_digit_year(it), "must be in the years 0000 to 9999 in UTC"

pub type PostedRaceTime = RaceTime
  where has_four_digit_year(it), "must be in the years 0000 to 9999 in UTC"

const start_of_year_0 = Moment.from_seconds(-62_167_219_200)
const start_of_year_10_000 = Moment.from_seconds(253_402_300_800)

// Times are shown in UTC, and RFC 3339 has no other years.
fn has_four_digit_year(moment: Moment) -> Bool { start_of_year_0 <= moment < start_of_year_10_000 }
