// A tiebreak as the API shows it, with sentences that a sailor can read or have read aloud.
import json { Json }
import ../names
import ../places { Points }
import ../ranking { Difference, Tiebreak }
import ./named { Named }
import ./numbers

const style = numbers.Style.without_commas

pub type Rule = best_results | latest_race | unbroken

// `sailors` has the ids of two neighbors in the standings, in the order that they're listed.
pub data TiebreakView is Json { sailors: List<Text>, rule: Rule, explanation: Text }

pub spec fn reports(shown: TiebreakView, tiebreak: Tiebreak, ahead: Named, behind: Named) -> Bool {
  shown.sailors == [ahead.id, behind.id]
    and (shown.rule, tiebreak) is (:best_results, :best_results(_))
      | (:latest_race, :latest_race(_))
      | (:unbroken, :unbroken)
}

// What an explanation calls each of the races that count, given their names in order. A race gets
// its number if its name could be taken for another's, with or without that one's number.
pub fn race_labels(race_names: [Text]) -> List<Text> {
  var readings = Map<Text, Int>()
  for i, name in race_names {
    readings.increment(names.key(name))
    readings.increment(names.key(numbered(name, i)))
  }

  List.filled_by(race_names.size, i => {
    name = race_names[i]
    if readings.get(names.key(name)) == 1 { name } else { numbered(name, i) }
  })
}

fn numbered(name: Str, at: Size) -> Text { "{name} (number {at + 1} in the standings)" }

// `labels` is from `race_labels`.
pub fn view(
  tiebreak: Tiebreak,
  ahead: Named,
  behind: Named,
  net: Points,
  labels: [Text],
) -> TiebreakView {
  claim reports(result, tiebreak, ahead, behind)

  (rule, reason) = match tiebreak {
    :best_results(found) => (Rule.best_results, best_results_reason(ahead.name, found))
    :latest_race(found) => (Rule.latest_race, latest_race_reason(ahead.name, found, labels))
    :unbroken => (Rule.unbroken, "No race separates them, so they share the rank.")
  }

  tie = "{ahead.name} and {behind.name} are tied on {style.amount(net, "point")}."
  TiebreakView { sailors: [ahead.id, behind.id], rule, explanation: "{tie} {reason}" }
}

fn best_results_reason(winner: Str, found: Difference) -> Text {
  "{winner} is ahead on best results. Leaving out dropped races, the first difference is in "
    + "their {nth_best(found.at + 1)} scores: {against(found)}."
}

fn latest_race_reason(winner: Str, found: Difference, labels: [Text]) -> Text {
  label = labels[labels.size - 1 - found.at]
  "Their best results are the same too. {winner} is ahead on the latest race in which their "
    + "scores differ, {label}: {against(found)}."
}

fn against(found: Difference) -> Text {
  "{style.number(found.ahead)} against {style.number(found.behind)}"
}

fn nth_best(n: Int) -> Text {
  if n == 1 { "best" } else { "{n}{ordinal_suffix(n % 100, n % 10)} best" }
}

table ordinal_suffix(last_two_digits: Int, last_digit: Int) -> Str {
  11..=13 | _ => "th"
  _       | 1 => "st"
  _       | 2 => "nd"
  _       | 3 => "rd"
  _       | _ => "th"
}

expect [1, 2, 3, 4, 11, 21, 112].map(nth_best).join(", ")
  == "best, 2nd best, 3rd best, 4th best, 11th best, 21st best, 112th best"
