fn points_for(times: [Seconds]) -> Text { "{times.map(own => placing(times, own).points)}" }

test "a slow boat can win on corrected time, by a thousandth of a second" {
  expect corrected_time(1_999, 0.501) == 1_001.499
  expect corrected_time(1_000, 1.002) == 1_002
  expect points_for([1_001.5, 1_001.499]) == "[2.00, 1.00]"
}

test "equal corrected times split their places" {
  expect corrected_time(3_000, 0.8) == corrected_time(2_400, 1)
  expect points_for([60]) == "[1.00]"
  expect points_for([60, 70, 60]) == "[1.50, 3.00, 1.50]"
  expect points_for([70, 50, 70, 80, 70]) == "[3.00, 1.00, 3.00, 5.00, 3.00]"
  expect points_for([60, 60, 60, 60]) == "[2.50, 2.50, 2.50, 2.50]"
}
