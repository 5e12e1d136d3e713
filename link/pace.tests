import ./wire { Held }

test "a further installment makes up what's missing, and grows with what has failed" {
  pace = Pace.new(100)
  expect pace.first_rows() == 200
  expect pace.further_rows(200, has_data: true) == 25
  expect pace.further_rows(120, has_data: true) == 80
  expect pace.further_rows(0, has_data: false) == 200
  expect pace.further_rows(65_535, has_data: true) == 500
}

test "a frame with no data is brought up to twice the data's size, or more on a poor channel" {
  clear = Pace { data_rows: 100, parity: 10.0 }
  expect clear.further_rows(0, has_data: false) == 200
  expect clear.further_rows(50, has_data: false) == 150
  expect clear.further_rows(50, has_data: true) == 60

  poor = Pace { data_rows: 100, parity: 250.0 }
  expect poor.further_rows(50, has_data: false) == 300
}

test "a round trip's worth of like outcomes corrects the estimate once, and not once for each" {
  (outcome, rows) = each(
    (Outcome.decoded(2), 185),
    (Outcome.decoded(20), 208),
    (Outcome.needs_more(Held { rows: 200, has_data: true }), 230),
    (Outcome.pool_full, 260),
    (Outcome.delivered_earlier, 200),
  )

  var pace = Pace.new(100)
  for _ in 0..200 { pace.learn(200, outcome) }
  expect rows <= pace.first_rows() <= rows + 1
}

// How far one outcome moves a new sender's first installment, in rows.
fn change_after(outcome: Outcome) -> Int {
  var pace = Pace.new(8000)
  pace.learn(16_000, outcome)
  pace.first_rows() - 16_000
}

test "an easy decode lowers the parity and a hard one raises it, each in order of its rounds" {
  rounds = each(1..=24)
  expect change_after(:decoded(rounds - 1)) <= change_after(:decoded(rounds))
  expect change_after(:decoded(rounds)).sign() == if rounds <= 5 { -1 } else { 1 }
}

test "one failure outweighs any one success" {
  failure = change_after(:needs_more(Held { rows: 16_000, has_data: true }))
  expect change_after(:decoded(each(0..=24))).abs() < failure < change_after(:pool_full)
}

test "a late failure of a smaller installment doesn't lower the estimate" {
  var pace = Pace.new(100)
  pace.learn(110, :pool_full)
  expect pace.first_rows() == 200
}

test "a blackout is soon forgotten" {
  var pace = Pace.new(100)
  for _ in 0..1000 { pace.learn(60_000, :pool_full) }
  expect pace.first_rows() == 499
  for _ in 0..200 { pace.learn(pace.first_rows(), :decoded(0)) }
  expect pace.first_rows() == 104
}
