// Compares the sender with a slow model that follows NOTES.md. That has no queue, timers or counts
// to keep in step, and searches a list of all its frames instead.
import random
import ./pace { Pace }
import ./sender { Sender }
import ./settings { Settings }
import ./wire { Header, Held, Outcome, Report, read_header, write_report }

// A block has 5 rows, and a codeword has 25.
const link = Settings { session: 3, max_payload: 32, window: 6 }
const timeout = 3s

type Frame {
  tries: Int = 0,
  rows_sent: Int = 0,
  // The time by which a report is due, while the frame is in the air.
  deadline: Duration? = none,
  // What the receiver held when it asked for more, until that's been answered.
  request: Held? = none,
  is_delivered: Bool = false,
  // How many of the rows that were sent the receiver lacks, once a report has shown any loss.
  rows_lost: Int? = none,
  needed_buffer: Bool = false,
  // For each first installment that's been reported on since this frame's start, whether it
  // decoded.
  later_firsts: List<Bool> = [],
}

fn Frame.rows_arrived(self) -> Int { @rows_sent - (@rows_lost else 0) }

type Model {
  frames: List<Frame> = [],
  pace: Pace = Pace.new(5),
  limit: Int = link.window,
  demand: Int = 0,
  // When each installment or poll was handed out, since a report was last accepted.
  unanswered: List<Duration> = [],
}

fn Model.in_air(self) -> Int { @frames.count(frame => frame.deadline is not none) }

fn Model.oldest(self) -> Int {
  @frames.find_where(frame => not frame.is_delivered) else @frames.size
}

fn Model.next_header(edit self, now: Duration) -> Header? {
  header = @choose_header(now)
  if header is not none { @unanswered.push(now) }
  @demand = @frames.count(frame => {
    frame.tries > 0 and not frame.is_delivered and frame.request?.rows != 0
  })

  header
}

fn Model.choose_header(edit self, now: Duration) -> Header? {
  for edit frame in @frames {
    if frame.deadline is some(deadline) and deadline <= now { frame.deadline = none }
  }

  if @unanswered.first() is some(start) and now - start >= timeout * 3 {
    if @unanswered.any(sent_at => now - sent_at < timeout) { return none }

    serial = @oldest()
    edit frame = @frames[serial]
    frame.deadline = now + timeout
    first_row = u16(frame.rows_sent % 25)
    return Header { serial, attempt: u8.wrap(frame.tries - 1), first_row, rows: 0 }
  }

  if @in_air() >= @limit { return none }
  serial = try @frames.find_where(frame => not frame.is_delivered and frame.deadline is none)
  edit frame = @frames[serial]
  var rows = 0
  if frame.tries == 0 { rows = @pace.first_rows() }
  if frame.request.take() is some(held) {
    rows = @pace.further_rows(held.rows, held.has_data)
    frame.needed_buffer = held.rows > 0
  }

  first_row = u16(frame.rows_sent % 25)
  if rows > 0 { frame.tries += 1 }
  frame.rows_sent += rows
  frame.deadline = now + timeout
  Header { serial, attempt: u8.wrap(frame.tries - 1), first_row, rows: u16(rows) }
}

fn Model.hear(edit self, report: Report) {
  @unanswered.clear()
  edit frame = @frames[report.serial]
  if frame.is_delivered { return }

  is_delivered = report.outcome is :decoded(_) | :delivered_earlier
  var is_first = false
  if report.attempt == u8.wrap(frame.tries - 1) and frame.request is none {
    was_in_air = frame.deadline.take() is not none
    var shows_loss = false
    if report.outcome is :needs_more(held) {
      frame.request = held
      shows_loss = held.rows != frame.rows_arrived()
      if shows_loss { frame.rows_lost = frame.rows_sent - held.rows }
    }

    rows = frame.rows_arrived()
    is_first = frame.rows_lost is none and frame.tries == 1
    if frame.tries == 1 or rows == 0 { frame.later_firsts.clear() }
    was_unlucky = 2 * frame.later_firsts.count(decoded => decoded) > frame.later_firsts.size
    has_enough = frame.rows_lost is none or rows > 10 or (rows == 10 and not is_delivered)
    if has_enough and not shows_loss and not was_unlucky { @pace.learn(rows, report.outcome) }
    if report.outcome is :pool_full {
      frame.request = Held { rows: 0, has_data: false }
      frame.rows_lost = frame.rows_sent
      frame.later_firsts.clear()
      @demand = max(@demand - 1, 1)
      if was_in_air and @limit > 1 { @limit -= 1 }
      @limit = min(@limit, @demand)
    }
  }

  if is_delivered {
    frame.is_delivered = true
    frame.deadline = none
    if not frame.needed_buffer and @limit < link.window { @limit += 1 }
    if not frame.needed_buffer and @demand < link.window { @demand += 1 }
  }

  for serial in 0..@frames.size {
    if is_first and serial != report.serial { @frames[serial].later_firsts.push(is_delivered) }
  }
}

// Makes up a report on one of the last two installments of a recent frame.
fn Model.any_report(self, edit rng: random.Rng) -> Report? {
  serial = @oldest() - 1 + rng.below(link.window + 1)
  frame = try @frames.get(serial)
  if frame.tries == 0 { return none }

  sent = frame.rows_sent
  rows = try rng.choice([0, sent - 1, sent, sent + 1, frame.rows_arrived()])
  outcome: Outcome = match rng.below(8) {
    0 => :decoded(rng.below(25))
    1 => :delivered_earlier
    2 => :pool_full
    else => :needs_more(Held { rows: u16(rows), has_data: rng.chance(0.5) })
  }

  age = if rng.chance(0.2) { 1 } else { 0 }
  Report { serial, attempt: u8.wrap(frame.tries - 1 - age), outcome }
}

test "the sender agrees with a slow model, whatever it's told" (seed: u16) {
  var sender = Sender.new(link, timeout), model = Model {}, rng = random.new(seed), now = 0s
  for step in 0..700 {
    // For 300 of the steps, nearly every report is rejected.
    is_outage = 200 <= step < 500
    match rng.below(10) {
      0 => now += 1s
      1..=2 => if sender.has_room() {
        expect sender.send("frame") == model.frames.size
        model.frames.push(Frame {})
      }
      3..=6 => {
        sent = sender.next_installment(now)
        header = if sent is some(next) { read_header(link, next.header, 0) } else { none }
        expect header == model.next_header(now) and sent?.serial == header?.serial
      }
      7..=9 if is_outage and rng.chance(0.98) => {
        // It's about a frame that hasn't gone out if there is one, or else for another session.
        unsent = model.frames.find_where(frame => frame.tries == 0)
        settings = if unsent is none { Settings { ..link, session: 4 } } else { link }
        report = Report { serial: unsent else 0, attempt: 0, outcome: :decoded(1) }
        expect sender.hear_report(write_report(settings, report)) fails _
      }
      else => if model.any_report(edit rng) is some(report) {
        sender.hear_report(write_report(link, report))
        model.hear(report)
      }
    }

    expect sender.has_room() == (model.frames.size - model.oldest() < link.window)
    expect sender.code_rate() == 5.0 / F64(model.pace.first_rows())
    for serial, frame in model.frames {
      expect sender.is_pending(serial) == not frame.is_delivered

      // A caller that sleeps until the next deadline is never late for a poll.
      if frame.deadline is some(due) { expect sender.next_deadline() is some(next) and next <= due }
    }
  }
}
