// The stored data, and the rules that every change to it has to pass.
import json { Json }
import server/private_rows { Private }
import server/saved_state { Tx }
import server/store
import ./boats { Boat }
import ./names { Name }
import ./races { Race }
import ./scoring { Scoring }

pub type SeriesId = Text
pub type MemberId = Text

pub data Series { name: Name, creator: MemberId, scoring: Scoring = Scoring {} }

pub data SeriesIndexes { creator: store.Index<MemberId> }

pub SeriesIndexes is store.Indexes<SeriesId, Private<Series>> {
  fn add_keys(edit self, _id: SeriesId, stored: Private<Series>) {
    @creator.add(stored.read_for_index(@creator).creator)
  }
}

pub type Role = organizer | officer | sailor
pub Role is Json

pub data SeatIndexes { member: store.Index<MemberId> }

pub SeatIndexes is store.Indexes<(SeriesId, MemberId), Role> {
  fn add_keys(edit self, key: (SeriesId, MemberId), _role: Role) { @member.add(key.1) }
}

pub data Sailor { name: Name }

// Rows that are found by their series and their own id.
pub type SeriesRows<T: Copy + Owned> = store.Table<(SeriesId, Text), Private<T>>

// A seat is one account's role in one series. Every other row is private to its series.
pub type State {
  pub series: store.Table<SeriesId, Private<Series>, store.InMemory, SeriesIndexes> = store.Table(),
  pub seats: store.Table<(SeriesId, MemberId), Role, store.InMemory, SeatIndexes> = store.Table(),
  pub sailors: SeriesRows<Sailor> = store.Table(),
  pub boats: SeriesRows<Boat> = store.Table(),
  pub races: SeriesRows<Race> = store.Table(),
}

pub State is store.Tables

pub const database = saved_state.Database<State>.new()

pub fn State.role(self, series: Str, member: Str) -> Role? { @seats.get((series, member)) }

pub fn State.people_in(self, series: Str) -> List<(MemberId, Role)> {
  @seats.all().under(series).to_list().map((((_, member), role)) => (member, role))
}

pub fn State.series_of(self, member: Str) -> List<SeriesId> {
  @seats.all_with_key(it => it.member, member).keys().map(((series, _)) => series)
}

pub fn State.has_organizer(self, series: Str) -> Bool {
  claim result == any member: Text { @seats.row((series, member)) == :organizer }

  for seat in @seats.all().under(series) {
    invariant every member: Text {
      _rest.rows_left().has((series, member)) or @seats.row((series, member)) != :organizer
    }

    prove @seats.row((series, seat.key().1)) == seat.value()
    if seat.value() is :organizer { return true }
  }

  false
}

pub fn State.remove_series(edit self, id: Str) {
  // A new table won't compile until it's listed here.
  State { series: _, seats: _, sailors: _, boats: _, races: _ } = self
  @series.remove(id)
  _ = @seats.remove_range(:under(id))
  _ = @sailors.remove_range(:under(id))
  _ = @boats.remove_range(:under(id))
  _ = @races.remove_range(:under(id))
}

pub State is saved_state.Stored {
  keeps_members = true

  // This runs after every change, whichever route made it. If a rule is broken, nothing is saved.
  fn rules(before: State, after: State, edit tx: Tx) {
    // A new table needs a line in each of these.
    State { series: _, seats: _, sailors: _, boats: _, races: _ } = after
    kept_filing =
      tx.keeps_rule("a row is private to its own series", is_filed_rightly(before, after))
    proved require kept_filing

    kept_roles = tx.keeps_rule(
      "a change is made by someone whose role allows it",
      is_permitted(before, after, tx.user_id),
    )
    proved require kept_roles

    kept_handicaps =
      tx.keeps_rule("a sailed race keeps its handicaps", keeps_handicaps(before, after, tx.now))
    proved require kept_handicaps

    kept_moves = tx.keeps_rule(
      "a race that's moved to a later day has that day's handicaps",
      moves_are_rated(before, after),
    )
    proved require kept_moves

    kept_organizers = tx.keeps_rule("a series has an organizer", keeps_organizers(before, after))
    proved require kept_organizers

    tx.guard_rule("a race's boats and sailors exist", keeps_references(before, after))
    guard_quotas(before, after, edit tx)
  }
}

fn is_filed_rightly(before: State, after: State) -> Bool {
  after.series.all_changes(before.series, (id, _, row) => row is none or row?.owner == id)
    and are_filed_rightly(before.sailors, after.sailors)
    and are_filed_rightly(before.boats, after.boats)
    and are_filed_rightly(before.races, after.races)
}

fn are_filed_rightly<T: Copy + Owned + Equal>(before: SeriesRows<T>, after: SeriesRows<T>) -> Bool {
  after.all_changes(before, ((series, _), _, row) => row is none or row?.owner == series)
}

// Whoever creates a series organizes it from the start.
fn State.lets_organize(self, series: Str, member: Str) -> Bool {
  not @series.has(series) or @role(series, member) == :organizer
}

fn is_permitted(before: State, after: State, user: Str) -> Bool {
  after.series.all_changes(before.series, (id, _, _) => before.lets_organize(id, user))
    and after.seats.all_changes(before.seats, ((series, member), _, role) => {
      before.lets_organize(series, user) or (member == user and role is none)
    })
    and after.sailors.all_changes(
      before.sailors,
      ((series, _), _, _) => before.lets_organize(series, user),
    )
    and after.boats.all_changes(
      before.boats,
      ((series, _), _, _) => before.lets_organize(series, user),
    )
    and after.races.all_changes(
      before.races,
      ((series, _), _, _) => before.role(series, user) is some(:organizer | :officer),
    )
}

fn keeps_organizers(before: State, after: State) -> Bool {
  after.seats.all_changes(before.seats, ((series, _), _, _) => {
    not after.series.has(series) or after.has_organizer(series)
  })
    and after.series.all_changes(before.series, (series, old_row, _) => {
      old_row is not none or after.has_organizer(series)
    })
}

// A claim in main.stet keeps everything but the rules from using this.
fn unsealed<T>(row: Private<T>) -> read T {
  row.read(private_rows.read_as(row.owner)) else panic("a row's owner can read it")
}

fn State.all_races(self, series: Str, holds: fn(Race) -> Bool) -> Bool {
  @races.all().under(series).values().all(row => holds(unsealed(row)))
}

fn keeps_references(before: State, after: State) -> Bool {
  after.races.all_changes(before.races, ((series, _), _, row) => {
    stored = row else return true
    race = unsealed(stored)
    race.entries.all((boat, _) => after.boats.has((series, boat)))
      and race.crews.all((sailor, _) => after.sailors.has((series, sailor)))
      and race.excused.all(sailor => after.sailors.has((series, sailor)))
  })
    and after.boats.all_changes(before.boats, ((series, boat), _, row) => {
      row is not none or after.all_races(series, race => not race.entries.has(boat))
    })
    and after.sailors.all_changes(before.sailors, ((series, sailor), _, row) => {
      row is not none or after.all_races(series, race => not race.has_sailor(sailor))
    })
}

// A handicap in a race depends on both the boat's row and the race's. All of a boat's history up to
// a sailed race is fixed, since the race's start may be corrected to any earlier time.
fn keeps_handicaps(before: State, after: State, now: Moment) -> Bool {
  after.boats.all_changes(before.boats, ((series, _), old_row, new_row) => {
    (some(old_boat), some(new_boat)) = (old_row, new_row) else return true
    not before.alters_a_race(series, unsealed(old_boat), unsealed(new_boat), now)
  })
    and after.races.all_changes(before.races, ((series, _), old_row, new_row) => {
      old_race = old_row else return true

      // If a sailed race could be deleted, it could be posted again under other handicaps.
      new_race =
        new_row else return not after.series.has(series) or not unsealed(old_race).is_sailed(now)

      keeps_rating(unsealed(old_race), unsealed(new_race), now)
    })
}

spec fn is_altered(race: Race, old_boat: Boat, new_boat: Boat, now: Moment) -> Bool {
  (race.start <= now
      or race.corrected_from is not none
      or race.has_erased_finish
      or any _, entry in race.entries { entry.outcome is not :racing })
    and not old_boat.agrees_until(new_boat, race.start_as_sailed())
}

fn State.alters_a_race(self, series: Str, old_boat: Boat, new_boat: Boat, now: Moment) -> Bool {
  claim result == any id: Text {
    @races.row((series, id)) is some(row) and is_altered(unsealed(row), old_boat, new_boat, now)
  }

  for row in @races.all().under(series) {
    invariant every id: Text {
      _rest.rows_left().has((series, id))
        or @races.row((series, id)) is not some(seen)
        or not is_altered(unsealed(seen), old_boat, new_boat, now)
    }

    prove identical(@races.row((series, row.key().1)), some(row.value()))
    race = unsealed(row.value())
    if race.is_sailed(now) and not old_boat.agrees_until(new_boat, race.start_as_sailed()) {
      return true
    }
  }

  false
}

// A finish fixes the start as sailed for good, so the race has to go on showing that it had one. A
// race whose start passed with no result may be rescheduled, since it turned out not to be sailed
// then.
fn keeps_rating(before: Race, after: Race, now: Moment) -> Bool {
  as_sailed = before.start_as_sailed()
  if before.has_had_finish() {
    return after.has_had_finish() and after.start_as_sailed() == as_sailed
  }

  is_rescheduled = not before.has_outcomes()
    and not after.is_settled()
    and after.start_as_sailed() == after.start
    and (after.start > now or (after.start - as_sailed).abs() >= 12h)
  not before.is_sailed(now) or is_rescheduled or after.start_as_sailed() == as_sailed
}

// This looks only at moves, since an earlier release may have stored a race that breaks it, and
// that one keeps its results. It covers every boat, since one may be entered late.
fn moves_are_rated(before: State, after: State) -> Bool {
  after.races.all_changes(before.races, ((series, _), old_row, new_row) => {
    (some(old_race), some(new_race)) = (old_row, new_row) else return true
    race = unsealed(new_race)
    race.start == unsealed(old_race).start
      or race.start < race.start_as_sailed() + 12h
      or not after.has_stale_handicap(series, race)
  })
}

fn is_stale(boat: Boat, race: Race) -> Bool {
  boat.handicap_in(race) != boat.handicap_at(race.start)
}

fn State.has_stale_handicap(self, series: Str, race: Race) -> Bool {
  claim result == any id: Text {
    @boats.row((series, id)) is some(row) and is_stale(unsealed(row), race)
  }

  for row in @boats.all().under(series) {
    invariant every id: Text {
      _rest.rows_left().has((series, id))
        or @boats.row((series, id)) is not some(seen)
        or not is_stale(unsealed(seen), race)
    }

    prove identical(@boats.row((series, row.key().1)), some(row.value()))
    if is_stale(unsealed(row.value()), race) { return true }
  }

  false
}

// A request may run into these, and gets 409 with the message.
fn guard_quotas(before: State, after: State, edit tx: Tx) {
  tx.guard_rule(
    "a member creates at most 100 series",
    after.series.count_by(it => it.creator, tx.user_id) <= 100,
    message: "You can have created at most 100 series.",
  )
  tx.guard_rule(
    "a series has at most 1,000 people",
    after.seats.all_changes(
      before.seats,
      ((series, _), _, _) => after.seats.count_under(series) <= 1_000,
    ),
    message: "A series can have at most 1,000 people.",
  )
  tx.guard_rule(
    "a series has at most 500 sailors",
    are_at_most(500, before.sailors, after.sailors),
    message: "A series can have at most 500 sailors.",
  )
  tx.guard_rule(
    "a series has at most 100 boats",
    are_at_most(100, before.boats, after.boats),
    message: "A series can have at most 100 boats.",
  )
  tx.guard_rule(
    "a series has at most 200 races",
    are_at_most(200, before.races, after.races),
    message: "A series can have at most 200 races.",
  )
}

fn are_at_most<T: Copy + Owned + Equal>(
  limit: Int,
  before: SeriesRows<T>,
  after: SeriesRows<T>,
) -> Bool {
  after.all_changes(before, ((series, _), _, _) => after.count_under(series) <= limit)
}
