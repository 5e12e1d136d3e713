test "progress frees the numbers that come next, and a late message frees none" {
  var attempts = Attempts.starting_at(0)
  for count in 0..=256 + 100 { expect attempts.add(u8.wrap(count)) }
  expect every number, is_added in attempts.is_added { is_added == not (101 <= number <= 108) }

  before = copy attempts
  attempts.hear(each(u8(100), u8(0), u8(109)))
  expect attempts == before

  attempts.hear(102)
  expect attempts.add(109) and not attempts.add(109) and attempts.is_added[118]
}
