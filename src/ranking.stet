// The order of the standings, and the reason for it wherever two sailors have the same points.
import ./places { Points }
import ./races { SailorId }
import ./scorecards { Scorecard }

// Where two lists of scores first differ.
pub data Difference { at: Size, ahead: Points, behind: Points }

fn first_difference(ahead: [Points], behind: [Points]) -> Difference? {
  claim match result {
    some(found) => ahead.get(found.at) == found.ahead
      and behind.get(found.at) == found.behind
      and found.ahead != found.behind
      and every i in 0..found.at { ahead[i] == behind[i] }
    none => every i in 0..min(ahead.size, behind.size) { ahead[i] == behind[i] }
  }

  for at, points in ahead {
    if behind.get(at) is some(other) and other != points {
      return Difference { at, ahead: points, behind: other }
    }
  }

  none
}

// The tiebreaks in the order that they're tried, which is that of rule A8 of the Racing Rules.
// `best_results` counts from a sailor's best score, and `latest_race` back from the last race.
pub type Tiebreak = best_results(Difference) | latest_race(Difference) | unbroken

// `best_first` leaves out dropped scores, and `latest_first` doesn't.
pub data Contender {
  sailor: SailorId,
  card: Scorecard,
  best_first: List<Points>,
  latest_first: List<Points>,
}

pub fn Contender.new(sailor: Str, take card: Scorecard) -> Contender {
  var kept = List<Points>()
  for i, score in card.scores {
    if not card.dropped[i] { kept.push(score.points) }
  }

  latest_first = card.scores.map(score => score.points).reversed()
  Contender { sailor, card, best_first: kept.sorted(), latest_first }
}

// Returns none if points alone decide. One sailor may keep more scores than another, but since
// every score is positive, lists with the same sum then differ before the shorter one ends.
fn tiebreak_between(ahead: Contender, behind: Contender) -> Tiebreak? {
  claim (result is none) == (ahead.card.net != behind.card.net)

  if ahead.card.net != behind.card.net { return none }
  if first_difference(ahead.best_first, behind.best_first) is some(found) {
    return :best_results(found)
  }

  if first_difference(ahead.latest_first, behind.latest_first) is some(found) {
    return :latest_race(found)
  }

  :unbroken
}

// `tiebreak` is against the line above.
pub data Line { rank: Int, contender: Contender, tiebreak: Tiebreak? }

// Sailors whom nothing separates share a rank, and stay in the order that they were given in.
pub fn rank(contenders: [Contender]) -> List<Line> {
  claim is_permutation(result.map(line => line.contender), contenders)
  claim every i in 1..result.size { follows(result[i - 1], result[i], i + 1) }
  claim result.size == 0 or (result[0].rank == 1 and result[0].tiebreak is none)

  order = contenders.sorted_by(it => (it.card.net, it.best_first[..], it.latest_first[..]))
  var lines = List<Line>()
  for i, contender in order {
    prove i == 0 or order[i - 1].card.net <= contender.card.net

    tiebreak = if i == 0 { none } else { tiebreak_between(order[i - 1], contender) }
    place = if tiebreak is some(:unbroken) { lines[i - 1].rank } else { i + 1 }
    lines.push(Line { rank: place, contender, tiebreak })
  }

  lines
}

// A line has no fewer points than the one above. If it has as many, it has a tiebreak, and it
// shares a rank only if that tie is unbroken.
spec fn follows(above: Line, line: Line, position: Int) -> Bool {
  above.contender.card.net <= line.contender.card.net
    and (line.tiebreak is not none) == (above.contender.card.net == line.contender.card.net)
    and above.rank < position
    and line.rank == if line.tiebreak is some(:unbroken) { above.rank } else { position }
}
