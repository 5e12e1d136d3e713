fn Buffer.hear(edit self, attempt: u8, first_row: u16, rows: u16, confidence: Confidence) {
  serial = @owner else panic("the test assigns the buffer first")
  @add(Header { serial, attempt, first_row, rows }, List.filled(Int(rows) * 64, confidence))
}

fn Buffer.by_row(self) -> List<Confidence> { @evidence.chunks(64).map(row => row[63]) }

test "installments land on their own rows, and add up when the codeword comes round again" {
  var buffer = Buffer.new(5)
  buffer.assign(1, attempt: 0)
  buffer.hear(0, 2, 2, 3)
  expect buffer.by_row() == [0, 0, 3, 3, 0] and buffer.held == Held { rows: 2, has_data: false }
  buffer.hear(1, 4, 4, 10)
  expect buffer.by_row() == [10, 10, 13, 3, 10] and buffer.held == Held { rows: 6, has_data: true }
}

test "a duplicated installment counts once" {
  var buffer = Buffer.new(2)
  buffer.assign(1, attempt: 0)
  for _ in 0..2 { buffer.hear(0, 0, 1, 3) }
  expect buffer.by_row() == [3, 0] and buffer.held.rows == 1
}

test "the next frame starts from nothing" {
  var buffer = Buffer.new(2)
  buffer.assign(1, attempt: 0)
  buffer.hear(0, 0, 2, 3)
  buffer.release()
  buffer.assign(1 + 65_536, attempt: 0)
  buffer.hear(0, 1, 1, -5)
  expect buffer.by_row() == [0, -5] and buffer.held == Held { rows: 1, has_data: false }
}

test "evidence still adds up once the count of rows has reached its limit" {
  var buffer = Buffer.new(2)
  buffer.assign(1, attempt: 0)
  buffer.held.rows = 65_534
  for attempt in 0..3 { buffer.hear(u8(attempt), 0, 2, 3) }
  expect buffer.by_row() == [9, 9] and buffer.held.rows == 65_535
}

test "a buffer that starts from a straggler counts each later attempt once, wrap after wrap" {
  var buffer = Buffer.new(2)
  first = each(u8(0), u8(200))
  buffer.assign(1, first)
  buffer.hear(first, 0, 1, 0)
  lag = each(1, 9, 128)

  // A report that's a whole wrap late can make the sender skip attempts.
  step = each(1, 8)
  for count in 0..600 {
    attempt = first +% u8.wrap(lag + count * step)
    buffer.hear(attempt, 0, 1, 0)
    for age in 0..128 { buffer.hear_attempt(attempt -% u8(age)) }
    buffer.hear(attempt, 0, 1, 0)
    expect buffer.held.rows == count + 2
  }
}
