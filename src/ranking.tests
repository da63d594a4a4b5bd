import ./scorecards { Score }

// A negative number stands for a score that's dropped.
fn contender(sailor: Str, points: [Int]) -> Contender {
  scores = points.map(n => Score {
    status: :finished,
    boat: none,
    points: Points(n.abs()),
    is_discardable: true,
  })

  (total, net) = (Points(points.sum(n => n.abs())), Points(points.sum(n => max(n, 0))))
  Contender(sailor, Scorecard { scores, dropped: points.map(n => n < 0), total, net })
}

fn order(lines: [Line]) -> Text {
  lines.map(line => "{line.rank} {line.contender.sailor}").join(", ")
}

test "fewer points rank higher, with no tiebreak" {
  lines = rank([contender("ann", [1, 4]), contender("bo", [2, 2])])
  expect order(lines) == "1 bo, 2 ann" and lines.all(line => line.tiebreak is none)
  expect rank([]).is_empty()
}

test "a tie goes to the best results, leaving out those that were dropped" {
  lines = rank([contender("ann", [-4, 3, 3, 1]), contender("bo", [1, 2, 4, -9])])
  expect order(lines) == "1 bo, 2 ann"
  expect lines[1].tiebreak == :best_results(Difference { at: 1, ahead: 2, behind: 3 })
}

test "a tie on best results goes to the latest race that differs, even if it was dropped" {
  lines = rank([contender("ann", [2, 1, -5, 3]), contender("bo", [1, 2, -4, 3])])
  expect order(lines) == "1 bo, 2 ann"
  expect lines[1].tiebreak == :latest_race(Difference { at: 1, ahead: 4, behind: 5 })
}

test "a sailor who couldn't drop a race is compared on all that they kept" {
  lines = rank([contender("ann", [2, 4, -5]), contender("bo", [2, 2, 2])])
  expect order(lines) == "1 bo, 2 ann"
  expect lines[1].tiebreak == :best_results(Difference { at: 1, ahead: 2, behind: 4 })
}

test "sailors with the same score in every race share a rank, and the next is skipped" {
  lines = rank([contender("cy", [1, 2]), contender("ann", [2, 1]), contender("bo", [2, 1])])
  expect order(lines) == "1 ann, 1 bo, 3 cy" and lines[1].tiebreak == :unbroken
}

type Place = Int where -3 <= it <= 3 and it != 0

test "a tiebreak always favors the sailor who is listed first" (seasons: List<[Place; 3]>) {
  for line in rank(seasons.map(season => contender("", season.map(place => Int(place))))) {
    if line.tiebreak is some(:best_results(found) | :latest_race(found)) {
      expect found.ahead < found.behind
    }
  }
}
