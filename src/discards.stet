// Which of a sailor's results are dropped.
part proofs/discards

import ./scorecards { Score }

// A sailor drops one more result when the number of races reaches each of these. Since they rise
// from 2, at least one race is always kept.
pub type Schedule = List<Int>
  where it.size <= 200 and every i, races in it {
    races > if i == 0 { 1 } else { it[i - 1] }
  }, "must be a rising list of race counts, from 2 up"

pub fn allowed(schedule: Schedule, races: Size) -> Size {
  schedule.count(needed => needed <= races)
}

// Returns, for each score, whether it's dropped.
pub fn choose(scores: [Score], allowed: Size) -> List<Bool> {
  claim result.size == scores.size
  claim every i, score in scores { score.is_discardable or not result[i] }

  // The sailor gets all of their discards, unless there's nothing left that may be dropped.
  claim result.count(is_dropped => is_dropped) <= allowed
  claim result.count(is_dropped => is_dropped) == allowed
    or every i, score in scores { result[i] or not score.is_discardable }
  claim drops_the_worst(scores, result)

  var dropped = List.filled(scores.size, false)
  for _ in 0..allowed {
    worst = worst_left(scores, dropped) else break
    dropped[worst] = true
  }

  dropped
}

// No result that could have been dropped is worse than one that was, or as bad and earlier.
pub spec fn drops_the_worst(scores: [Score], dropped: [Bool]) -> Bool {
  dropped.size == scores.size and every gone in 0..scores.size {
    every kept in 0..scores.size {
      if dropped[gone] and not dropped[kept] and scores[kept].is_discardable {
        scores[kept].points < scores[gone].points
          or (scores[kept].points == scores[gone].points and gone < kept)
      }
    }
  }
}

fn worst_left(scores: [Score], dropped: [Bool]) -> Size? {
  require dropped.size == scores.size

  claim if result is some(at) {
    at < scores.size and scores[at].is_discardable and not dropped[at]
  }

  claim every i, score in scores {
    if score.is_discardable and not dropped[i] {
      result is some(at)
        and (score.points < scores[at].points or (score.points == scores[at].points and at <= i))
    }
  }

  var worst: Size? = none
  for i, score in scores {
    if dropped[i] or not score.is_discardable { continue }
    if worst is not some(at) or score.points > scores[at].points { worst = i }
  }

  worst
}

pub proof fn a_race_is_always_kept(schedule: Schedule, races: Size) {
  claim allowed(schedule, races) <= max(races - 1, 0)

  rising_counts_are_few(schedule, races)
}

proof fn rising_counts_are_few(counts: [Int], races: Int) {
  require every i, needed in counts {
    needed > if i == 0 { 1 } else { counts[i - 1] }
  }

  claim counts.count(needed => needed <= races) <= max(races - 1, 0)
  claim counts.size == 0 or counts[counts.size - 1] > counts.size

  if counts.size > 0 { rising_counts_are_few(counts[..counts.size - 1], races) }
}
