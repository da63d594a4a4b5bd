// What the race officers record about one race.
import error
import server/store
import ./boats { Boat }
import ./names { Name }
import ./places { Points }
import ./times { RaceTime }

pub type BoatId = Text
pub type SailorId = Text

// A boat is `racing` until an officer says how its race ended.
pub type Outcome = racing | finished(RaceTime) | did_not_start | did_not_finish | retired

fn Outcome.fits(self, start: Moment) -> Bool { self is not :finished(at) or start < at }

pub type PenaltyId = Text
pub type PenaltyPoints = Points where 0.01 <= it <= 1_000
pub type Sanction = disqualification | points(PenaltyPoints)
pub type Reason = Text where it.size <= 200, "must have at most 200 bytes"
pub data Penalty { id: PenaltyId, sanction: Sanction, is_discardable: Bool, reason: Reason }

const max_penalties = 10

// Redress as it was posted. redress.stet traces how it reaches a sailor's score.
pub type RedressPoints = Points where 1 <= it <= 1_000
pub type SecondsAllowed = Int where 1 <= it <= 86_400
pub type Remedy = points(RedressPoints) | time(SecondsAllowed) | average
pub data Redress { remedy: Remedy, reason: Reason? = none }

// A penalty or redress is the boat's, and so goes to all of its crew.
pub data Entry {
  outcome: Outcome = :racing,
  penalties: List<Penalty> = [],
  redress: Redress? = none,
}

// `crews` is keyed by sailor, so nobody can be in two boats.
pub type Race {
  pub name: Name,
  pub is_abandoned: Bool = false,
  pub readonly start: RaceTime,
  pub readonly entries: Map<BoatId, Entry> = Map(),
  pub readonly crews: Map<SailorId, BoatId> = Map(),
  pub readonly excused: Set<SailorId> = Set(),

  // The start as sailed, once a correction has moved the race. Rescheduling it clears this.
  pub readonly corrected_from: RaceTime? = none,

  // Whether a finish time has ever been replaced, undone or withdrawn. Ask `has_had_finish`.
  pub readonly has_erased_finish: Bool = false,
}
  claim every _, entry in @entries { entry.outcome.fits(@start) }
  claim every _, boat in @crews { @entries.has(boat) }

  // An excuse can't stand in for a bad result or a penalty.
  claim every sailor in @excused { not @crews.has(sailor) }

pub Race is store.Row { corrected_from as "first_start" }
pub Race is Equal

pub fn Race.new(name: Name, start: RaceTime) -> Race { Race { name, start } }

// The start that the race was posted with, or last rescheduled to.
pub fn Race.start_as_sailed(self) -> RaceTime { @corrected_from else @start }

// The race is scored under the handicaps that were in force at this moment. It's the earlier of the
// two starts, so that a change that came after either of them can't reach the race.
pub fn Race.rated_at(self) -> RaceTime { min(@start, @start_as_sailed()) }

// Four questions tell how far a race has got. Each is true whenever one that's nested in it is.
//
//   is_sailed            It's started, settled or corrected, and so holds back handicap changes.
//     is_settled         It can't be rescheduled.
//       has_outcomes     Some boat has a result. Undoing the results makes this false again.
//       has_had_finish   Some boat has had a finish time. This stays true for good.
//
// Neither of the last two implies the other, since a boat may retire, and a finish may be undone.

pub fn Race.has_outcomes(self) -> Bool { @entries.any((_, entry) => entry.outcome is not :racing) }

pub fn Race.has_had_finish(self) -> Bool {
  // The rules on the stored data keep this true, once it is.
  claim every _, entry in @entries {
    if entry.outcome is :finished(_) { result }
  }

  @has_erased_finish or @entries.any((_, entry) => entry.outcome is :finished(_))
}

pub fn Race.is_settled(self) -> Bool { @has_outcomes() or @has_had_finish() }

// A race that's settled or corrected stays sailed even if the server's clock has since been set
// back.
pub fn Race.is_sailed(self, now: Moment) -> Bool {
  @start <= now or @is_settled() or @corrected_from is not none
}

pub fn Race.has_sailor(self, sailor: Str) -> Bool { @crews.has(sailor) or @excused.has(sailor) }

pub fn Race.crew_of(self, boat: Str) -> List<SailorId> {
  @crews.keys().filter(sailor => @crews.get(sailor) == boat).sorted()
}

// A start that's this far from the one as sailed is on another day's racing.
const long_move = 12h

// Where a new start is. These are the rows of the table in README.md's "Moving a race".
type Move = to_the_future | much_later | much_earlier | nearby

fn Race.kind_of_move(self, start: RaceTime, now: Moment) -> Move {
  if start > now { return :to_the_future }
  if start >= @start_as_sailed() + long_move { return :much_later }
  if start <= @start_as_sailed() - long_move { return :much_earlier }
  :nearby
}

// A race that's rescheduled is as if it had been posted with the new start. One that's corrected
// keeps its start as sailed, so that no later handicap reaches it. The other two are refusals.
type MoveEffect = rescheduled | corrected | in_the_future | handicaps_changed

fn Race.effect_of_move(self, start: RaceTime, fleet: [Boat], now: Moment) -> MoveEffect {
  match (@kind_of_move(start, now), @is_settled()) {
    (:to_the_future, false) => :rescheduled
    (:to_the_future, true) => :in_the_future
    (:much_later, false) => :rescheduled
    (:much_later, true) if @has_other_handicaps_at(start, fleet) => :handicaps_changed
    (:much_later, true) => :corrected
    (:much_earlier, false) => :rescheduled
    (:much_earlier, true) => :corrected
    (:nearby, false) => if @is_sailed(now) { :corrected } else { :rescheduled }
    (:nearby, true) => :corrected
  }
}

fn Race.has_other_handicaps_at(self, start: RaceTime, fleet: [Boat]) -> Bool {
  fleet.any(boat => boat.handicap_at(start) != boat.handicap_at(@start_as_sailed()))
}

// `fleet` is all of the series' boats, since one may be entered late.
pub fn Race.move_start(edit self, start: RaceTime, fleet: [Boat], now: Moment) {
  spec sailed_at = (old self).start_as_sailed()
  spec had_started = old @start <= now or old @corrected_from is not none
  spec was_settled = old @has_erased_finish
    or any _, entry in old @entries { entry.outcome is not :racing }
  claim fails
    == (start != old @start
      and was_settled
      and (start > now
        or (any _, entry in @entries { entry.outcome is :finished(at) and at <= start })
        or (start >= sailed_at + 12h
          and any boat in fleet { boat.handicap_at(start) != boat.handicap_at(sailed_at) })))

  claim @start == if succeeds { start } else { old @start }
  claim identical(self, Race { ..old self, start: @start, corrected_from: @corrected_from })
  claim if @start == old @start
      or was_settled
      or (had_started and start <= now and sailed_at - 12h < start < sailed_at + 12h) {
    @start_as_sailed() == sailed_at
  } else {
    @start_as_sailed() == start
  }

  if start == @start { return }
  if not @entries.all((_, entry) => entry.outcome.fits(start)) {
    fail error.conflict("the start has to be before every finish", code: "finish_before_start")
  }

  match @effect_of_move(start, fleet, now) {
    :rescheduled => @corrected_from = none
    :corrected => @corrected_from = @start_as_sailed()
    :in_the_future => fail error.conflict(
      "a race that has results, or has had a finish, can't start in the future",
      code: "in_the_future",
    )
    :handicaps_changed => fail error.conflict(
      "a handicap had changed by that start, so abandon the race and post it again",
      code: "handicaps_changed",
    )
  }

  @start = start
}

// Enters the boat if it's new to the race, and replaces its crew.
pub fn Race.set_crew(edit self, boat: Str, crew: [SailorId]) {
  if crew.any(sailor => @crews.get(sailor) is some(other) and other != boat) {
    fail error.conflict("one of that crew is in another boat in this race", code: "already_aboard")
  }

  if crew.any(sailor => @excused.has(sailor)) {
    fail error.conflict("one of that crew is excused from this race", code: "already_excused")
  }

  if not @entries.has(boat) { @entries[boat] = Entry {} }
  @crews.retain((_, aboard) => aboard != boat)
  for sailor in crew { @crews[sailor] = boat }
}

pub fn Race.withdraw(edit self, boat: Str) {
  entry = error.found(@entries.get(boat))
  if not entry.penalties.is_empty() {
    fail error.conflict(
      "that boat has a penalty, which has to be lifted first",
      code: "has_penalty",
    )
  }

  if entry.redress is not none {
    fail error.conflict(
      "that boat has redress, which has to be taken back first",
      code: "has_redress",
    )
  }

  if entry.outcome is :finished(_) { @has_erased_finish = true }
  @crews.retain((_, aboard) => aboard != boat)
  @entries.retain((entered, _) => entered != boat)
}

// How far an officer's watch may be ahead of the server's clock.
const clock_tolerance = 5m

pub fn Race.set_outcome(edit self, boat: Str, outcome: Outcome, now: Moment) {
  entry = error.found(@entries.get(boat))
  if outcome is not :racing and @start > now {
    fail error.conflict("the race hasn't started", code: "in_the_future")
  }

  if outcome is :finished(at) and at > now + clock_tolerance {
    fail error.conflict("that finish is in the future", code: "in_the_future")
  }

  if not outcome.fits(@start) {
    fail error.conflict("a finish has to be after the start", code: "finish_before_start")
  }

  if entry.outcome is :finished(_) { @has_erased_finish = true }
  @entries[boat] = Entry { ..entry, outcome }
}

pub fn Race.add_penalty(edit self, boat: Str, take penalty: Penalty) {
  entry = error.found(@entries.get(boat))
  if entry.penalties.size >= max_penalties {
    fail error.conflict(
      "a boat can have at most {max_penalties} penalties in a race",
      code: "too_many",
    )
  }

  @entries[boat] = Entry { ..entry, penalties: entry.penalties + [penalty] }
}

pub fn Race.lift_penalty(edit self, boat: Str, id: Str) {
  entry = error.found(@entries.get(boat))
  if not entry.penalties.any(penalty => penalty.id == id) { fail error.not_found() }
  @entries[boat] = Entry { ..entry, penalties: entry.penalties.filter(penalty => penalty.id != id) }
}

// Whether two versions of a race would be scored from the same facts, apart from their redress.
pub spec fn Race.differs_only_in_redress(self, other: Race) -> Bool {
  @start == other.start
    and @corrected_from == other.corrected_from
    and @is_abandoned == other.is_abandoned
    and identical(@crews, other.crews)
    and identical(@excused, other.excused)
    and entries_differ_only_in_redress(@entries.entry_list(), other.entries.entry_list())
}

pub spec fn entries_differ_only_in_redress(
  one: [MapEntry<BoatId, Entry>],
  other: [MapEntry<BoatId, Entry>],
) -> Bool {
  one.size == other.size and every i, entry in one {
    entry.key == other[i].key
      and entry.value.outcome == other[i].value.outcome
      and entry.value.penalties == other[i].value.penalties
  }
}

// This replaces any redress that the boat had.
pub fn Race.give_redress(edit self, boat: Str, take redress: Redress) {
  claim succeeds == (@entries.get(boat) is some(entry) and entry.redress == old redress)
  claim @differs_only_in_redress(old self)
  claim every id, entry in old @entries { id == boat or @entries.get(id) == entry }

  entry = error.found(@entries.get(boat))
  @entries[boat] = Entry { ..entry, redress }
}

pub fn Race.take_back_redress(edit self, boat: Str) {
  claim @entries.get(boat) is not some(entry) or entry.redress is none
  claim @differs_only_in_redress(old self)
  claim every id, entry in old @entries { id == boat or @entries.get(id) == entry }

  entry = error.found(@entries.get(boat))
  if entry.redress is none { fail error.not_found() }
  @entries[boat] = Entry { ..entry, redress: none }
}

pub fn Race.excuse(edit self, sailor: Str) {
  if @crews.has(sailor) {
    fail error.conflict("that sailor is in a crew in this race", code: "already_aboard")
  }

  @excused.add(sailor)
}

pub fn Race.withdraw_excuse(edit self, sailor: Str) {
  if not @excused.has(sailor) { fail error.not_found() }
  @excused.retain(other => other != sailor)
}
