test "a further installment makes up what's missing, and grows with what has failed" {
  pace = Pace.new(100)
  expect pace.first_rows() == 200
  expect pace.further_rows(Held { rows: 200, has_data: true }) == 25
  expect pace.further_rows(Held { rows: 120, has_data: true }) == 80
  expect pace.further_rows(Held { rows: 0, has_data: false }) == 200
  expect pace.further_rows(Held { rows: 65_535, has_data: true }) == 500
}

test "a round trip's worth of like outcomes corrects the estimate once, and not once for each" {
  (outcome, rows) = each(
    (Outcome.decoded(2), 185),
    (Outcome.decoded(20), 208),
    (Outcome.needs_more(Held { rows: 200, has_data: true }), 230),
    (Outcome.no_room, 260),
    (Outcome.delivered_earlier, 200),
  )

  var pace = Pace.new(100)
  for _ in 0..200 { pace.learn(200, outcome) }
  expect rows <= pace.first_rows() <= rows + 1
}

test "a late failure of a smaller installment doesn't lower the estimate" {
  var pace = Pace.new(100)
  pace.learn(110, :no_room)
  expect pace.first_rows() == 200
}

test "a blackout is soon forgotten" {
  var pace = Pace.new(100)
  for _ in 0..1000 { pace.learn(60_000, :no_room) }
  expect pace.first_rows() == 499
  for _ in 0..200 { pace.learn(pace.first_rows(), :decoded(0)) }
  expect pace.first_rows() == 104
}
