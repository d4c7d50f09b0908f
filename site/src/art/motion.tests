test "every movement is at rest before its time, and settled after it" {
  expect [span(0.1, 0.2, 0.6), ease(0.1, 0.2, 0.6), fall(0.1, 0.2, 0.6)] == [0.0, 0.0, 0.0]
  expect [span(0.9, 0.2, 0.6), ease(0.9, 0.2, 0.6), fall(0.9, 0.2, 0.6)] == [1.0, 1.0, 1.0]
  t = each(0.0, 0.2, 0.6, 1.0)
  expect bump(t, 0.2, 0.6) == 0.0 and shake(t, 0.2, 0.6, 2.5) == 0.0
}

expect bump(0.5, 0.0, 1.0) == 1.0
expect mix(10.0, 30.0, 0.25) == 15.0
