test confidence_of {
  0.0             => 0
  1.0             => 4
  -0.4            => -2
  100.0           => 31
  -F64.infinity() => -31
  0.0 / 0.0       => 0
}

test "receptions add up, as far as the limit" {
  var known: List<Confidence> = [0, 5, 5, 30, -30, 31]
  accumulate(edit known, [3, 4, -9, 127, -128, -128])
  expect known == [3, 9, -4, 31, -31, 0]
}
