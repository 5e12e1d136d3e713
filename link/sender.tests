import random
import ./wire { Held, Outcome, Report, read_header, write_report }

// A block has 17 rows, and a first installment starts at 34.
const link = Settings { session: 3, max_payload: 128, window: 2 }

const held_first: Outcome = :needs_more(Held { rows: 34, has_data: true })

fn Sender.next_header(edit self, now: Duration) -> Header? {
  installment = try @next_installment(now)
  header = read_header(@settings, installment.header, installment.serial)
    else panic("it doesn't read back")
  expect installment.bits.size == Int(header.rows) * 8
  header
}

fn Sender.tell(edit self, serial: Serial, attempt: u8, outcome: Outcome) {
  @hear_report(write_report(@settings, Report { serial, attempt, outcome }))
}

// Its first frame has gone out at time 0.
fn waiting_sender() -> Sender {
  var sender = Sender.new(link, 1s)
  expect sender.send("first") == 0
  expect sender.next_header(0s) == Header { serial: 0, attempt: 0, first_row: 0, rows: 34 }
  sender
}

test "a delivered frame is forgotten" {
  var sender = waiting_sender()
  expect sender.is_pending(0) and not sender.is_idle()
  sender.tell(0, 0, each(Outcome.decoded(3), :delivered_earlier))
  expect sender.is_idle() and sender.next_header(1h) is none and sender.next_deadline() is none
}

test "a failure is answered once, with fresh parity, and ahead of new frames" {
  var sender = waiting_sender()
  _ = sender.send("second")
  for _ in 0..2 { sender.tell(0, 0, held_first) }
  expect sender.next_header(500ms)
    is some(Header { serial: 0, attempt: 1, first_row: 34, rows: 1..=17 })
  sender.tell(0, 0, held_first)
  expect sender.next_header(500ms)?.serial == 1
  expect sender.next_header(1499ms) is none
}

test "silence is answered with polls, and a lost installment with parity" {
  var sender = waiting_sender()
  expect sender.next_header(999ms) is none and sender.next_deadline() == 1s
  for now in [1s, 2s] {
    expect sender.next_header(now) == Header { serial: 0, attempt: 0, first_row: 34, rows: 0 }
  }

  sender.tell(0, 0, :needs_more(nothing_held))
  expect sender.next_header(2s) == Header { serial: 0, attempt: 1, first_row: 34, rows: 34 }
}

test "on a clear channel, a lost first installment is followed by twice the data's size" {
  var sender = waiting_sender()
  for _ in 0..200 {
    sender.learner.pace.learn(sender.learner.pace.first_rows(), :decoded(0))
  }

  expect sender.learner.pace.first_rows() == 21

  sender.tell(0, 0, :needs_more(nothing_held))
  expect sender.next_header(0s)?.rows == 34
}

test "a report that comes while a poll is queued replaces the poll" {
  var sender = waiting_sender()
  _ = sender.send("second")
  _ = sender.next_header(0s)
  expect sender.next_header(1s)?.serial == 0
  sender.tell(1, 0, held_first)
  expect sender.next_header(1s) is some(Header { serial: 1, attempt: 1, .. })
  expect sender.next_header(1s) is none
}

test "the window only moves when its oldest frame is delivered" {
  var sender = waiting_sender()
  _ = sender.send("second")
  _ = sender.next_header(0s)
  sender.tell(1, 0, :decoded(1))
  expect sender.send("third") fails :window_full
  sender.tell(0, 0, :decoded(1))
  expect sender.send("x".repeat(129)) fails :too_large
  expect sender.send("x".repeat(128)) == 2
}

test "a report from before a wrap doesn't settle the frame that now has its number" {
  var sender = Sender { ..Sender.new(link, 1s), next_serial: 65_536 }
  _ = sender.send("late")
  _ = sender.next_header(0s)
  expect sender.tell(0, 0, :decoded(1)) fails BadReport {}
  expect sender.is_pending(65_536)
}

test "nor does it once a bit of its check has been flipped" {
  var sender = Sender { ..Sender.new(link, 1s), next_serial: 65_536 }
  _ = sender.send("late")
  _ = sender.next_header(0s)

  var message = write_report(link, Report { serial: 0, attempt: 0, outcome: :decoded(1) })
  message[7] ^= 1
  expect sender.hear_report(message) fails BadReport {}
  expect sender.is_pending(65_536)
}

test "a report that's garbled, or is about a frame that hasn't gone out, is rejected" {
  var sender = Sender.new(link, 1s)
  _ = sender.send("first")
  expect sender.hear_report("hello world") fails BadReport {}
  expect sender.tell(0, 0, :decoded(1)) fails BadReport {}
  expect sender.is_pending(0)
}

test "a failure lowers the code rate once, and a success with parity to spare raises it" {
  var failed = waiting_sender(), passed = waiting_sender()
  failed.tell(0, 0, held_first)
  rate = failed.code_rate()
  failed.tell(0, 0, held_first)
  expect rate < 0.5 and failed.code_rate() == rate

  passed.tell(0, 0, :decoded(0))
  expect passed.learner.pace != Pace.new(17) and passed.code_rate() >= 0.5
}

test "nothing is learned from a lost installment, or from a rebuild that decodes at its least" {
  var sender = waiting_sender()
  sender.tell(0, 0, :needs_more(nothing_held))
  _ = sender.next_header(0s)
  sender.tell(0, 1, :decoded(9))
  expect sender.learner.pace == Pace.new(17)
}

test "a frame that lost its buffer teaches that, and then by the rows that it's rebuilt from" {
  var sender = waiting_sender()
  sender.tell(0, 0, :pool_full)
  var taught = copy sender.learner.pace
  expect taught != Pace.new(17)

  expect sender.next_header(0s)?.rows == 37
  outcome = each(Outcome.decoded(9), :pool_full, :needs_more(Held { rows: 37, has_data: false }))
  sender.tell(0, 1, outcome)
  taught.learn(37, outcome)
  expect sender.learner.pace == taught
}

test "a rebuild that fails lowers the code rate, unless first installments are getting through" {
  var sender = waiting_sender()
  _ = sender.send("second")
  _ = sender.next_header(0s)
  sender.tell(0, 0, :needs_more(nothing_held))
  expect sender.next_header(0s)?.rows == 34

  is_clear = each(false, true)
  if is_clear { sender.tell(1, 0, :decoded(5)) }
  rate = sender.code_rate()
  sender.tell(0, 1, :needs_more(Held { rows: 34, has_data: false }))
  expect if is_clear { sender.code_rate() == rate } else { sender.code_rate() < rate }
}

// Transmits all that it can at this time, and returns each installment's serial and kind.
fn Sender.flush(edit self, now: Duration) -> Text {
  var sent = List<Text>()
  while @next_header(now) is some(header) {
    kind = if header.rows == 0 { "poll" } else if header.first_row == 0 { "first" } else { "more" }
    sent.push("{kind} {header.serial}")
  }

  sent.join(", ")
}

test "a full pool cuts the limit on frames in the air to the demand" {
  var sender = Sender.new(Settings { ..link, window: 100 }, 1s)
  for _ in 0..4 { _ = sender.send("early") }
  expect sender.flush(0s) == "first 0, first 1, first 2, first 3"

  for _ in 0..10 { _ = sender.send("late") }
  sender.tell(3, 0, :pool_full)
  expect sender.flush(0s) == ""

  // This frame leaves a place, and adds one.
  sender.tell(0, 0, :decoded(1))
  expect sender.flush(0s) == "more 3, first 4"
}

test "when the receiver runs out of room, fewer frames go out, until one decodes without a buffer" {
  var sender = waiting_sender()
  _ = sender.send("second")
  _ = sender.next_header(0s)
  sender.tell(1, 0, :pool_full)
  expect sender.next_header(0s) is none

  sender.tell(0, 0, held_first)
  expect sender.next_header(0s)?.serial == 0 and sender.next_header(0s) is none
  sender.tell(0, 1, :decoded(5))
  _ = sender.send("third")
  expect sender.next_header(0s)?.serial == 1 and sender.next_header(0s) is none

  sender.tell(1, 1, :decoded(5))
  _ = sender.send("fourth")
  expect sender.next_header(0s)?.serial == 2 and sender.next_header(0s)?.serial == 3
}

test "a sender that's holding back still polls" {
  var sender = waiting_sender()
  sender.tell(0, 0, :pool_full)
  expect sender.next_header(0s)?.attempt == 1
  expect sender.next_header(1s)?.rows == 0
}

test "after three timeouts of silence only the oldest frame is polled, until a report is accepted" {
  settings = Settings { ..link, window: 8 }
  var sender = Sender.new(settings, 1s)
  for _ in 0..3 { _ = sender.send("early") }
  expect sender.flush(0s) == "first 0, first 1, first 2"
  for now in [1s, 2s] { expect sender.flush(now) == "poll 0, poll 1, poll 2" }
  expect sender.flush(3s) == "poll 0"

  expect sender.send("late") == 3
  expect sender.flush(3500ms) == "" and sender.next_deadline() == 4s
  expect sender.flush(4s) == "poll 0"

  report =
    write_report(settings, Report { serial: 0, attempt: 0, outcome: :needs_more(nothing_held) })
  var damaged = copy report
  damaged[4] ^= 1
  expect sender.hear_report(damaged) fails BadReport {}
  expect sender.flush(4500ms) == ""

  sender.hear_report(report)
  expect sender.flush(4600ms) == "more 0, poll 1, poll 2, first 3"
}

test "time spent idle is no silence" {
  var sender = Sender.new(Settings { ..link, window: 8 }, 1s)
  _ = sender.send("early")
  expect sender.flush(0s) == "first 0"
  sender.tell(0, 0, :decoded(1))

  for _ in 0..3 { _ = sender.send("late") }
  expect sender.flush(1h) == "first 1, first 2, first 3"
}

test "frames that are delivered at once leave nothing behind, however long the timeout" {
  var sender = Sender.new(Settings { session: 3, max_payload: 8, window: 1024 }, 1_000_000s)
  for serial in 0..20_000 {
    _ = sender.send("8 bytes.")
    _ = sender.next_installment(serial * 1ms)
    sender.tell(serial, 0, :decoded(0))
  }

  expect sender.timers.size <= 2 * 1024
}

// These are all of the sender's collections. Frames may be stuck or retried for any length of time,
// and the clock may stand still.
test "the sender's size is bounded by its window, whatever it's told and when" (seed: u16) {
  var rng = random.new(seed), now = 0s, sent = List<Header>()
  window = 1 + rng.below(6)
  var sender = Sender.new(Settings { session: 3, max_payload: 8, window }, each(1s, 1_000_000s))
  step = each(0s, 1ms, 400ms)
  delivery_chance = try rng.choice([0.0, 0.1, 0.9])
  for _ in 0..300 {
    now += step
    if sender.has_room() { _ = sender.send("") }
    if sender.next_header(now) is some(header) { sent.push(header) }

    header = try rng.choice(sent.last_items(window))
    failure = try rng.choice([held_first, :pool_full])
    outcome = if rng.chance(delivery_chance) { Outcome.decoded(1) } else { failure }
    sender.tell(header.serial, header.attempt, outcome)
    expect sender.pending.size <= window
    expect sender.timers.size <= 2 * window and sender.ready.size <= 2 * window
  }
}

// A report can only count to 65,535. Past that, the sender can't tell if an installment was lost.
test "a follow-up adds an eighth to all that's held, and no more than it needs, at any size" (
  seed: u16,
) {
  var rng = random.new(seed), held = 0, unreported_losses = 0
  max_payload = try rng.choice([1 + rng.below(65_535), 1 + rng.below(2000), 65_535])
  var sender = Sender.new(Settings { session: 3, max_payload, window: 1 }, 1s)
  _ = sender.send("")
  for _ in 0..40 {
    header = try sender.next_header(0s)
    expect header.rows >= min(held / 8, sender.code.rows())
    expect held < sender.code.rows() or header.rows <= (held + unreported_losses) / 8

    if rng.chance(0.03) {
      (held, unreported_losses) = (0, 0)
    } else if rng.chance(0.9) {
      held += header.rows
    } else if held >= 65_535 {
      unreported_losses += header.rows
    }

    rows = u16(min(held, 65_535))
    sender.tell(0, header.attempt, :needs_more(Held { rows, has_data: true }))
  }
}

test "a new sender starts at a code rate of one half, or lower for the smallest frames" {
  (sizes, bits, rate) =
    each(([1, 8], 384, 1.0 / 3.0), ([9, 16], 448, 3.0 / 7.0), ([17, 24], 512, 1.0 / 2.0))
  for max_payload in sizes {
    var sender = Sender.new(Settings { session: 1, max_payload }, 1s)
    _ = sender.send("x")
    expect (try sender.next_installment(0s)).bits.size * 8 == bits and sender.code_rate() == rate
  }
}

test "a clock that goes back doesn't move a deadline" {
  var sender = Sender.new(Settings { session: 1, max_payload: 8 }, 1s)
  _ = sender.send("8 bytes.")
  expect sender.next_header(10s)?.rows == 6
  for now in [5s, 10_999ms] {
    expect sender.next_header(now) is none and sender.next_deadline() == 11s
  }

  expect sender.next_header(11s)?.rows == 0 and sender.next_deadline() == 12s
}
