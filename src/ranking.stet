// The order of the standings, and the reason for it wherever two sailors have the same points.
import ./places { Points }
import ./races { SailorId }
import ./scorecards { Scorecard }

// Where two lists of scores first differ.
pub data Difference { at: Size, ahead: Points, behind: Points }

fn first_difference(ahead: [Points], behind: [Points]) -> Difference? {
  claim match result {
    some(found) => ahead.get(found.at) == found.ahead
      and behind.get(found.at) == found.behind
      and found.ahead != found.behind
      and every i in 0..found.at { ahead[i] == behind[i] }
    none => every i in 0..min(ahead.size, behind.size) { ahead[i] == behind[i] }
  }

  for at, points in ahead {
    if behind.get(at) is some(other) and other != points {
      return Difference { at, ahead: points, behind: other }
    }
  }

  none
}

// The tiebreaks in the order that they're tried, which is that of rule A8 of the Racing Rules.
// `best_results` counts from a sailor's best score, and `latest_race` back from the last race.
pub type Tiebreak = best_results(Difference) | latest_race(Difference) | unbroken

// `best_first` leaves out dropped scores, and `latest_first` doesn't.
pub type Contender {
  pub readonly sailor: SailorId,
  pub readonly card: Scorecard,
  best_first: List<Points>,
  latest_first: List<Points>,
}
  claim @best_first == kept_points(@card, @card.scores.size).sorted()
  claim @best_first.sum(points => points.units) == @card.net.units
  claim every points in @best_first { points > 0 }
  claim @latest_first == @card.scores.map(score => score.points).reversed()

// The points that weren't dropped, in the season's first `races`.
spec fn kept_points(card: Scorecard, races: Int) -> [Points] {
  if not (0 < races <= min(card.scores.size, card.dropped.size)) { return [] }
  kept_points(card, races - 1)
    + if card.dropped[races - 1] { [] } else { [card.scores[races - 1].points] }
}

pub fn Contender.new(sailor: Str, take card: Scorecard) -> Contender {
  proved require card.dropped.size == card.scores.size
  proved require every score in card.scores { score.points > 0 }
  proved require card.net.units == range_list(0, card.scores.size)
    .sum(i => if card.dropped[i] { 0 } else { card.scores[i].points.units })

  claim result.sailor == sailor and result.card == old card

  var kept = List<Points>()
  for i, score in card.scores {
    invariant kept == kept_points(card, i)

    if not card.dropped[i] { kept.push(score.points) }
  }

  latest_first = card.scores.map(score => score.points).reversed()
  Contender { sailor, card, best_first: kept.sorted(), latest_first }
}

// Returns none if points alone decide.
fn tiebreak_between(ahead: Contender, behind: Contender) -> Tiebreak? {
  proved require ahead.card.scores.size == behind.card.scores.size
  proved require may_precede(ahead, behind)

  claim (result is none) == (ahead.card.net != behind.card.net)
  claim if result is some(tiebreak) { decides(tiebreak, ahead.card, behind.card) }

  if ahead.card.net != behind.card.net { return none }
  if first_difference(ahead.best_first, behind.best_first) is some(found) {
    return :best_results(found)
  }

  proof same_sum_same_size(ahead.best_first, behind.best_first)
  if first_difference(ahead.latest_first, behind.latest_first) is some(found) {
    return :latest_race(found)
  }

  :unbroken
}

// One sailor may keep more scores than another, but since every score is positive, lists with the
// same sum then differ before the shorter one ends.
proof fn same_sum_same_size(a: [Points], b: [Points]) {
  require every points in a { points > 0 }, every points in b { points > 0 }
  require a.sum(points => points.units) == b.sum(points => points.units)
  require every i in 0..min(a.size, b.size) { a[i] == b[i] }

  claim a.size == b.size

  if a.size > 0 and b.size > 0 { same_sum_same_size(a[1..], b[1..]) }
}

// Whether `tiebreak` is the first rule that separates two tied sailors, goes to `ahead`, and quotes
// their real scores.
pub spec fn decides(tiebreak: Tiebreak, ahead: Scorecard, behind: Scorecard) -> Bool {
  opaque
  races = ahead.scores.size
  (ours, theirs) = (kept_points(ahead, races).sorted(), kept_points(behind, races).sorted())
  behind.scores.size == races and match tiebreak {
    :best_results(found) => found.at < min(ours.size, theirs.size)
      and ours[found.at] == found.ahead
      and theirs[found.at] == found.behind
      and found.ahead < found.behind
      and every i in 0..found.at { ours[i] == theirs[i] }
    :latest_race(found) => ours == theirs
      and found.at < races
      and ahead.scores[races - 1 - found.at].points == found.ahead
      and behind.scores[races - 1 - found.at].points == found.behind
      and found.ahead < found.behind
      and every later in races - found.at..races {
        ahead.scores[later].points == behind.scores[later].points
      }
    :unbroken => ours == theirs
      and every i in 0..races { ahead.scores[i].points == behind.scores[i].points }
  }
}

spec fn may_precede(ahead: Contender, behind: Contender) -> Bool {
  opaque
  (ahead.card.net, ahead.best_first[..], ahead.latest_first[..])
    <= (behind.card.net, behind.best_first[..], behind.latest_first[..])
}

fn in_order(contenders: [Contender]) -> List<Contender> {
  claim is_permutation(result, contenders)
  claim every i in 1..result.size { may_precede(result[i - 1], result[i]) }

  contenders.sorted_by(it => (it.card.net, it.best_first[..], it.latest_first[..]))
}

// `tiebreak` is against the line above.
pub data Line { rank: Int, contender: Contender, tiebreak: Tiebreak? }

// Sailors whom nothing separates share a rank, and stay in the order that they were given in.
pub fn rank(contenders: [Contender]) -> List<Line> {
  proved require every contender in contenders {
    contender.card.scores.size == contenders[0].card.scores.size
  }

  claim is_permutation(result.map(line => line.contender), contenders)
  claim every i in 1..result.size { follows(result[i - 1], result[i], i + 1) }
  claim result.size == 0 or (result[0].rank == 1 and result[0].tiebreak is none)

  order = in_order(contenders)
  var lines = List<Line>()
  for i, contender in order {
    tiebreak = if i == 0 { none } else { tiebreak_between(order[i - 1], contender) }
    place = if tiebreak is some(:unbroken) { lines[i - 1].rank } else { i + 1 }
    lines.push(Line { rank: place, contender, tiebreak })
  }

  lines
}

// A line has no fewer points than the one above. If it has as many, it has a tiebreak, and it
// shares a rank only if that tie is unbroken.
pub spec fn follows(above: Line, line: Line, position: Int) -> Bool {
  above.contender.card.net <= line.contender.card.net
    and (line.tiebreak is not none) == (above.contender.card.net == line.contender.card.net)
    and (line.tiebreak is not some(tiebreak)
      or decides(tiebreak, above.contender.card, line.contender.card))
    and above.rank < position
    and line.rank == if line.tiebreak is some(:unbroken) { above.rank } else { position }
}
