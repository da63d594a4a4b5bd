// A slow, plain model of how a season is scored. It's written from the README's rules, and calls
// none of the server's code. Sailors and boats are numbers, and all points are in hundredths.
import json { Json }

pub type Berth = Int where 0 <= it <= 4  // a boat's number, or one of the next two
pub const excused = 3
pub const absent = 4

pub table Foul         | is_disqualification: Bool | is_discardable: Bool {
  minor                | false                     | true
  lasting_minor        | false                     | false
  disqualified         | true                      | true
  lasting_disqualified | true                      | false
}

// `amount` is in hundredths of a point, or in seconds.
pub table Remedy | kind: Str | amount: Int {
  a_win          | "points"  | 100
  midfield       | "points"  | 235
  a_second       | "time"    | 1
  ten_minutes    | "time"    | 600
  forty_minutes  | "time"    | 2_400
  average        | "average" | 0
}

pub data Run {
  status: Text = "racing",
  finish: Moment? = none,
  fouls: List<Foul> = [],
  redress: Remedy? = none,
}

// `ratings` has each boat's handicap in this race, in thousandths, and `berths` has each sailor's.
pub data Heat {
  id: Text,
  name: Text,
  start: Moment,
  ratings: List<Int>,
  is_abandoned: Bool = false,
  berths: List<Berth> = [absent, absent, absent, absent],
  runs: Map<Int, Run> = Map(),
}

pub table Step | hundredths: Int {
  hundredth    | 1
  tenth        | 10
  whole        | 100
}

pub table Surcharge | hundredths: Int {
  nothing           | 0
  a_quarter         | 25
  a_point           | 100
  the_most          | 1_000
}

pub type Few = Int where 0 <= it <= 2

pub data Plan {
  discards: Few,
  only_earlier: Bool,
  with_unexcused: Bool,
  extra_races: Few,
  limit: Few?,
  step: Step,
  added: Surcharge,
}

// `sailors` and `fleet` have the server's ids, and `heats` are in the order that they were posted.
pub data Season { plan: Plan, sailors: List<Text>, fleet: List<Text>, heats: List<Heat> = [] }

// What the API shows.
pub type Hundredths = Decimal(2)
pub data Named is Json { id: Text, name: Text }
pub data Dated is Json { id: Text, name: Text, start: Moment }

pub data Improvement is Json { kind: Text, points_as_sailed: Hundredths, explanation: Text }

pub data Score is Json {
  points: Hundredths,
  status: Text,
  boat: Text?,
  is_discardable: Bool,
  is_dropped: Bool = false,
  redress: Improvement? = none,
}

pub data Line is Json {
  rank: Int,
  sailor: Named,
  net: Hundredths,
  total: Hundredths,
  scores: List<Score>,
}

pub data Tiebreak is Json { sailors: List<Text>, rule: Text, explanation: Text }

pub data Standings is Json {
  races: List<Dated>,
  discards: Int,
  is_provisional: Bool,
  standings: List<Line>,
  tiebreaks: List<Tiebreak>,
}

fn Heat.counts(self) -> Bool {
  not @is_abandoned and @runs.any((_, run) => run.finish is not none)
}

pub fn Run.shown_status(self) -> Text {
  if @fouls.any(foul => foul.is_disqualification) { "disqualified" } else { @status }
}

// In thousandths of a second, or none for a boat that takes no place.
pub fn Heat.corrected(self, boat: Int) -> Int? {
  run = try @runs.get(boat)
  if run.shown_status() != "finished" { return none }
  ((try run.finish) - @start).seconds() * @ratings[boat]
}

// The places that the boat shares.
pub fn Heat.places(self, boat: Int) -> List<Int> {
  var shared = List<Int>()
  for i, time in [0, 1, 2].filter_map(other => @corrected(other)).sorted() {
    if @corrected(boat) == time { shared.push(i + 1) }
  }

  shared
}

pub fn Heat.points(self, boat: Int) -> Int {
  (shared, last) = (@places(boat), 100 * (@runs.size + 1))
  if shared.is_empty() { return last }
  min(100 * shared.sum() / shared.size + 125 * @runs[boat].fouls.size, last)
}

// The multiple of the plan's step that's nearest to the mean, or the higher of two.
fn rounded_mean(points: [Int], plan: Plan) -> Int? {
  if points.is_empty() { return none }
  steps = List.filled_by(401 / plan.step.hundredths + 1, i => i * plan.step.hundredths)
  steps.min_by(step => ((step * points.size - points.sum()).abs(), -step))
}

fn in_words(hundredths: Int, unit: Str) -> Text {
  if hundredths == 100 { "1 {unit}" } else { "{spoken(Hundredths.units(hundredths))} {unit}s" }
}

type Thousandths = Decimal(3)

// The race is sailed again, with the boat finishing that much sooner.
fn Heat.time_redress(self, boat: Int, seconds: Int) -> (Int, Text)? {
  finish = (try @runs[boat].finish) - 1s * seconds
  if finish <= @start { return none }
  var again = copy self
  again.runs[boat] = Run { status: "finished", finish }
  corrected =
    Thousandths.units(try again.corrected(boat)).text().with_commas().without_trailing_zeros()
  allowed = if seconds == 1 { "1 second" } else { "{seconds.with_commas()} seconds" }
  unit = if corrected == "1" { "second" } else { "seconds" }
  (
    again.points(boat),
    "The boat was allowed {allowed}, which makes a corrected time of {corrected} {unit}. "
      + "That's worth {in_words(again.points(boat), "point")}.",
  )
}

fn average_redress(heats: [Heat], sailor: Int, race: Int, plan: Plan) -> (Int, Text)? {
  var points = List<Int>(), others = List<Int>()
  for i, heat in heats {
    if plan.only_earlier and i >= race { break }
    run = heat.runs.get(heat.berths[sailor]) else continue
    if run.redress != :average {
      points.push(after_redress(heats, sailor, i, plan).0)
    } else if i != race {
      others.push(heat.points(heat.berths[sailor]))
    }
  }

  for other in others.sorted() {
    if points.is_empty() or other * points.size < points.sum() { points.push(other) }
  }

  mean = try rounded_mean(points, plan)
  races = if points.size == 1 { "1 race" } else { "{points.size} races" }
  step = if plan.step is :whole { "whole number" } else { plan.step.name }
  (
    mean,
    "The scores that were averaged have a sum of {spoken(Hundredths.units(points.sum()))} over {races}. "
      + "To the nearest {step}, that's an average of {in_words(mean, "point")}.",
  )
}

// The points of a sailor who was aboard, and how redress improved them.
fn after_redress(heats: [Heat], sailor: Int, race: Int, plan: Plan) -> (Int, Improvement?) {
  (heat, boat) = (heats[race], heats[race].berths[sailor])
  (run, sailed) = (heat.runs[boat], heat.points(boat))
  remedy = run.redress else return (sailed, none)
  worth: (Int, Text)? = match remedy.kind {
    "points" => (remedy.amount, "The boat was awarded {in_words(remedy.amount, "point")}.")
    "time" => heat.time_redress(boat, remedy.amount)
    else => average_redress(heats, sailor, race, plan)
  }

  (awarded, why) = worth else return (sailed, none)
  penalty = 125 * run.fouls.size
  points = awarded + penalty
  if run.shown_status() == "disqualified" or sailed <= points { return (sailed, none) }
  added = " Adding {in_words(penalty, "penalty point")} makes {spoken(Hundredths.units(points))}."
  explanation = if penalty == 0 { why } else { why + added }
  (
    points,
    Improvement { kind: remedy.kind, points_as_sailed: Hundredths.units(sailed), explanation },
  )
}

fn average(heats: [Heat], sailor: Int, missed: Int, absence: Int, plan: Plan) -> Int? {
  var points = List<Int>(), sailed = 0
  for i, heat in heats {
    if plan.only_earlier and i >= missed { break }
    berth = heat.berths[sailor]
    if berth < excused {
      points.push(after_redress(heats, sailor, i, plan).0)
      sailed += 1
    }

    if berth == absent and plan.with_unexcused { points.push(absence) }
  }

  if sailed < 1 + plan.extra_races { return none }
  rounded_mean(points, plan)
}

// The schedule is [], [2] or [2, 3].
fn discards(heats: [Heat], plan: Plan) -> Int { min(plan.discards, max(heats.size - 1, 0)) }

fn Season.scores(self, heats: [Heat], sailor: Int) -> List<Score> {
  absence = 100 * ((heats.map(heat => heat.runs.size).max() else 0) + 1)
  var scores = List<Score>(), averages = List<(Int, Int)>()
  for i, heat in heats {
    berth = heat.berths[sailor]
    var score = Score {
      points: Hundredths.units(absence),
      status: "absent",
      boat: none,
      is_discardable: true,
    }

    if heat.runs.get(berth) is some(run) {
      (points, redress) = after_redress(heats, sailor, i, @plan)
      score = Score {
        points: Hundredths.units(points),
        status: run.shown_status(),
        boat: @fleet[berth],
        is_discardable: run.fouls.all(foul => foul.is_discardable),
        redress,
      }
    } else if berth == excused {
      score.status = "excused_too_few_races"
      if average(heats, sailor, i, absence, @plan) is some(mean) {
        score.status = "excused_over_limit"
        averages.push((mean, i))
      }
    }

    scores.push(score)
  }

  for (mean, i) in averages.sorted().first_items(@plan.limit else heats.size) {
    scores[i].points = Hundredths.units(min(mean + @plan.added.hundredths, absence))
    scores[i].status = "excused"
  }

  droppable = List.filled_by(scores.size, i => i).filter(i => scores[i].is_discardable)
  worst_first = droppable.sorted_by(i => (-scores[i].points, i))
  for i in worst_first.first_items(discards(heats, @plan)) { scores[i].is_dropped = true }
  scores
}

fn kept(scores: [Score]) -> List<Hundredths> {
  scores.filter(score => not score.is_dropped).map(score => score.points).sorted()
}

fn Line.merit(self) -> (Hundredths, List<Hundredths>, List<Hundredths>) {
  (@net, kept(@scores), @scores.map(score => score.points).reversed())
}

fn spoken(points: Hundredths) -> Text { points.text().without_trailing_zeros() }

// Returns the rule that separates two tied sailors, and the sentences that say so.
fn reason(ahead: Line, behind: Line, heats: [Heat]) -> (Text, Text) {
  (winner, theirs) = (ahead.sailor.name, kept(behind.scores))
  for i, own in kept(ahead.scores) {
    if own == theirs[i] { continue }
    nth: Text = ["best", "2nd best", "3rd best"].get(i) else "{i + 1}th best"
    return (
      "best_results",
      "{winner} is ahead on best results. Leaving out dropped races, the first difference is in "
        + "their {nth} scores: {spoken(own)} against {spoken(theirs[i])}.",
    )
  }

  for i, heat in reverse heats {
    (own, other) = (ahead.scores[i].points, behind.scores[i].points)
    if own == other { continue }
    is_shared = heats.count(it => it.name.lower_ascii() == heat.name.lower_ascii()) > 1
    number = if is_shared { " (number {i + 1} in the standings)" } else { "" }
    return (
      "latest_race",
      "Their best results are the same too. {winner} is ahead on the latest race in which their "
        + "scores differ, {heat.name}{number}: {spoken(own)} against {spoken(other)}.",
    )
  }

  ("unbroken", "No race separates them, so they share the rank.")
}

pub fn tiebreak(ahead: Line, behind: Line, heats: [Heat]) -> Tiebreak {
  (rule, why) = reason(ahead, behind, heats)
  net = if ahead.net == 1 { "1 point" } else { "{spoken(ahead.net)} points" }
  Tiebreak {
    sailors: [ahead.sailor.id, behind.sailor.id],
    rule,
    explanation: "{ahead.sailor.name} and {behind.sailor.name} are tied on {net}. {why}",
  }
}

pub fn Season.standings(self) -> Standings {
  heats = @heats.filter(heat => heat.counts()).sorted_by(heat => heat.start)
  unranked = List.filled_by(@sailors.size, i => {
    scores = @scores(heats, i)
    (net, total) = (kept(scores).sum(), scores.sum(score => score.points))
    Line { rank: 0, sailor: Named { id: @sailors[i], name: "Sailor {i}" }, net, total, scores }
  })

  lines = unranked
    .sorted_by(line => line.merit())
    .map(line => Line { ..line, rank: 1 + unranked.count(other => other.merit() < line.merit()) })

  Standings {
    races: heats.map(heat => Dated { id: heat.id, name: heat.name, start: heat.start }),
    discards: discards(heats, @plan),
    is_provisional: heats.any(heat => heat.runs.any((_, run) => run.shown_status() == "racing")),
    tiebreaks: List
      .filled_by(lines.size - 1, i => i)
      .filter(i => lines[i].net == lines[i + 1].net)
      .map(i => tiebreak(lines[i], lines[i + 1], heats)),
    standings: lines,
  }
}
