test "a further installment makes up what's missing, and grows with what has failed" {
  pace = Pace.new(100)
  expect pace.first_rows() == 200
  expect pace.further_rows(Held { rows: 200, has_data: true }) == 25
  expect pace.further_rows(Held { rows: 120, has_data: true }) == 80
  expect pace.further_rows(Held { rows: 0, has_data: false }) == 200
  expect pace.further_rows(Held { rows: 65_535, has_data: true }) == 500
}
