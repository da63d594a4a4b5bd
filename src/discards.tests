import ./places { Points }

// A negative number stands for a score that isn't discardable.
fn dropped(points: [Int], allowed: Size) -> List<Bool> {
  scores = points.map(n => Score {
    status: :finished,
    boat: none,
    points: Points(n.abs()),
    is_discardable: n > 0,
  })

  choose(scores, allowed)
}

test "the worst results are dropped, and the earliest of equal ones" {
  expect dropped([3, 5, 1, 4], 2) == [false, true, false, true]
  expect dropped([2, 5, 5], 1) == [false, true, false]
  expect dropped([2, 5], 0) == [false, false]
  expect dropped([], 1) == []
}

test "a penalty that isn't discardable stays, and the next worst result goes" {
  expect dropped([2, -9, 3], 1) == [false, false, true]
  expect dropped([-9, -9, 1], 2) == [false, false, true]
}

test "discards come with the races that the schedule names" {
  expect [0, 3, 4, 7, 8, 200].map(races => allowed([4, 8], races)) == [0, 0, 1, 1, 2, 2]
}
