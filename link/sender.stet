// The sending end of a link. It has no clock of its own: `now` is the time since any fixed moment.
//
// This module queues the frames and times their reports. A Throttle limits how many are in the air,
// a Silence says when to go quiet, and a Learner follows the channel.
import ../coding/block { FrameId, Serial, passes_checksum, rows_for, seal }
import ../coding/code { Code, row_bytes }
import ./buffer { nothing_held }
import ./learner { Learner }
import ./outgoing { Outgoing, row_after }
import ./pace { Pace }
import ./pending { Pending, Timer }
import ./settings { Settings }
import ./silence { Silence }
import ./throttle { Throttle, contends }
import ./wire { Header, Message, read_header, read_report, write_header }

pub type Sender {
  settings: Settings,
  timeout: Duration,
  code: Code,
  codeword: List<u8>,
  next_serial: Serial,
  pending: Map<Serial, Pending>,
  // The frames that have something to send, and the deadlines of those in the air, in order. An
  // entry in either is skipped if its frame has moved on.
  ready: Heap<Serial>,
  timers: Deque<Timer>,
  throttle: Throttle,
  silence: Silence,
  learner: Learner,
}
  claim every method { @settings == old @settings and identical(@code, old @code) }

  // Only a report can make the sender forget a frame.
  claim every pub method except [hear_report] {
    every serial: Serial {
      if (old self).is_pending(serial) { @is_pending(serial) }
    }
  }

  // A serial is only used once, so a frame never starts its codeword afresh.
  claim every serial, _ in @pending { @next_serial - @settings.window <= serial < @next_serial }
  claim every pub method except [send] {
    @next_serial == old @next_serial
      and every serial, _ in @pending { (old self).is_pending(serial) }
  }

  // Only handing out an installment moves a frame along its codeword.
  claim every pub method except [next_installment] {
    every serial, frame in @pending {
      if (old @pending).get(serial) is some(before) { identical(frame.outgoing, before.outgoing) }
    }
  }
  claim every _, frame in @pending { (frame.stage is :unsent) == (frame.outgoing.rows_sent == 0) }

  // No frame is stranded. Each has either a timer or a place in the queue, and the queue is only
  // held back while some frame has a timer.
  claim every serial, frame in @pending {
    if frame.stage is :in_air_until(deadline) {
      @timers.items().has(Timer { serial, deadline })
    } else {
      @ready.items().has(serial)
    }
  }

  // The throttle's counts are right.
  claim @throttle.window == @settings.window
  claim @throttle.in_air == @pending.values().count(frame => frame.stage is :in_air_until(_))
  claim @throttle.contenders == @pending.values().count(frame => contends(frame.stage))

  // There are never more than two windows of timers, whatever the timeout.
  claim @throttle.in_air <= @settings.window and @timers.size <= @throttle.in_air + @settings.window

  // Each frame counts toward the lead once at most.
  claim @learner.lead.abs() + @pending.values().count(frame => frame.lead_at_start is none)
    <= @next_serial

  // These are why a quiet sender only polls, and not too soon. A silence began with the oldest
  // frame that had something to send, and what went out last stays in the air until its deadline.
  claim is_heap(@ready.items(), is_older)
  claim if @silence.since is not none {
    @is_pending(@silence.first_serial) and every serial, frame in @pending {
      serial > @silence.first_serial or frame.stage is :in_air_until(_) | :overdue
    }
  }
  claim if @silence.since is not none and @silence.clock < @silence.last_timer.deadline {
    @pending.get(@silence.last_timer.serial)?.stage == :in_air_until(@silence.last_timer.deadline)
  }
  claim every pub method except [next_installment, hear_report] {
    identical(@silence, old @silence)
  }

// The modem has to carry the header intact or not at all, and sends the bits as they are, the
// lowest of each byte first. A poll has no bits.
pub data Installment { serial: Serial, header: Message, bits: List<u8> }

pub type Refused = too_large | window_full

Refused is Shown {
  fn text(self) -> Text {
    match self {
      :too_large => "the payload is larger than the link's max_payload"
      :window_full => "the link's window is full"
    }
  }
}

pub data BadReport {}

BadReport is Shown {
  fn text(self) -> Text {
    "the report is damaged, long out of date or from another link"
  }
}

pub type Timeout = Duration where it > 0s

// If no report on an installment comes within `timeout`, the sender asks for one. Make it a little
// longer than a round trip, including the time that it takes to send an installment. After three
// timeouts with no report at all, it only polls for its oldest frame, once in each timeout.
pub fn Sender.new(settings: Settings, timeout: Timeout) -> Sender {
  code = Code.new(rows_for(settings.max_payload))
  Sender {
    settings,
    timeout,
    codeword: List.filled(code.rows() * row_bytes, u8(0)),
    learner: Learner { pace: Pace.new(code.data_rows) },
    code,
    next_serial: 0,
    pending: Map(),
    ready: Heap(),
    timers: Deque(),
    throttle: Throttle.new(settings.window),
    silence: Silence.new(),
  }
}

pub spec fn Sender.is_for(self, settings: Settings) -> Bool {
  @settings == settings and @code.data_rows == rows_for(settings.max_payload)
}

// Whether `send` has ever returned this serial.
pub spec fn Sender.has_accepted(self, serial: Serial) -> Bool { serial < @next_serial }

// Whether the frame has been accepted, and hasn't yet been reported as delivered.
pub fn Sender.is_pending(self, serial: Serial) -> Bool { @pending.has(serial) }

pub fn Sender.is_idle(self) -> Bool { @pending.is_empty() }

// The share of a first installment that's data, as the sender has learned it so far.
pub fn Sender.code_rate(self) -> F64 { F64(@code.data_rows) / F64(@learner.pace.first_rows()) }

// A frame can start once the one a window before it has been delivered.
pub fn Sender.has_room(self) -> Bool {
  @next_serial < @settings.window or not @is_pending(@next_serial - @settings.window)
}

// Queues a frame, and returns the serial that it will be delivered with.
pub fn Sender.send(edit self, payload: [u8]) -> Serial fails Refused {
  claim fails == (payload.size > @settings.max_payload or not (old self).has_room())
  claim if succeeds { @is_pending(result) } else { identical(self, old self) }
  claim if succeeds { result == old @next_serial and @next_serial == result + 1 }
  claim if succeeds {
    outgoing = @pending[result].outgoing
    id = FrameId { session: @settings.session, serial: result }
    outgoing.rows_sent == 0
      and outgoing.block.starts_with(payload)
      and passes_checksum(id, outgoing.block, payload.size)
  }

  if payload.size > @settings.max_payload { fail :too_large }
  if not @has_room() { fail :window_full }

  serial = @next_serial
  @next_serial += 1
  var block = List.filled(@code.data_rows * row_bytes, u8(0))
  seal(FrameId { session: @settings.session, serial }, payload, edit block)
  @pending[serial] = Pending { outgoing: Outgoing.new(block) }
  @ready.push(serial, is_older)
  serial
}

// Returns what to transmit now, oldest frame first. Call it whenever the modem is free.
pub fn Sender.next_installment(edit self, now: Duration) -> Installment? {
  // The bits are the rows of the frame's codeword that come after its last installment, and the
  // header names those rows. So `no_early_repeats` applies to all that's handed out.
  claim if result is some(sent) {
    (old @pending).get(sent.serial)?.outgoing is some(before)
      and read_header(@settings, sent.header, sent.serial) is some(named)
      and named.serial == sent.serial
      and named.first_row == row_after(before.rows_sent, @code.rows())
      and named.rows <= @code.rows()
      and sent.bits.size == named.rows * row_bytes
      and @code.is_codeword_of(before.block, @codeword)
      and sent.bits
        == (@codeword + @codeword)[named.first_row * row_bytes..][..named.rows * row_bytes]
  }

  // However late the header is read, it can't name another frame.
  claim if result is some(sent) {
    every near: Serial {
      if read_header(@settings, sent.header, near) is some(named) { named.serial == sent.serial }
    }
  }

  // A frame moves on by just what's handed out, so no row is skipped.
  claim every serial, before in old @pending {
    bytes = if result is some(sent) and sent.serial == serial { sent.bits.size } else { 0 }
    @pending.get(serial)?.outgoing is some(after)
      and after.block == before.outgoing.block
      and (after.rows_sent - before.outgoing.rows_sent) * row_bytes == bytes
  }

  // A follow-up never has the attempt number of the installment before it, or the receiver would
  // drop it as a duplicate.
  claim if result is some(sent)
      and read_header(@settings, sent.header, sent.serial) is some(named) {
    before = (old @pending)[sent.serial]
    is_follow_up = before.outgoing.rows_sent > 0 and not sent.bits.is_empty()
    named.attempt == (if is_follow_up { (before.attempt + 1) % 256 } else { before.attempt })
      and @pending[sent.serial].attempt == named.attempt
  }

  claim if result is some(sent) { @pending[sent.serial].stage == :in_air_until(now + @timeout) }

  // While any frame is pending, there's either something to send or a time to ask again.
  claim if result is none and not @is_idle() { @next_deadline() is some(due) and due > now }

  // A silence starts with the first thing that's handed out. Once it has lasted three timeouts,
  // there are only polls for the oldest frame, each at least a timeout after what went before.
  claim @silence.since
    == if result is none { old @silence.since } else { (old @silence.since) else now }
  claim @silence.last_timer.deadline
    == if result is none { (old @silence).last_timer.deadline } else { now + @timeout }
  claim if result is some(sent)
      and (old @silence.since) is some(start)
      and now - start >= @timeout * 3 {
    sent.bits.is_empty()
      and (every serial, _ in @pending { sent.serial <= serial })
      and max(now, old @silence.clock) >= (old @silence).last_timer.deadline
  }

  // So unless the caller's clock has gone back, that `max` is `now`.
  claim @silence.clock == if result is none { max(now, old @silence.clock) } else { now }

  // These are why `could_start_frame` is right.
  claim if result is none and @could_start_frame(now) { @has_queue_at(now, []) }
  claim every serial, _ in old @pending {
    if (old self).has_queue_at(now, [serial]) { result?.serial == serial }
  }

  @expire_timers(now)
  limit = @limit_in_air(now)
  prove 1 <= limit <= @settings.window
  prove if @throttle.in_air == 0 {
    every _, frame in @pending { frame.stage is not :in_air_until(_) }
  }

  prove if @throttle.in_air == 0 and @silence.since is not none {
    @silence.clock >= @silence.last_timer.deadline
  }

  while @throttle.in_air < limit and @ready.pop(is_older) is some(serial) {
    invariant every only, _ in old @pending {
      if (old self).has_queue_at(now, [only]) { @ready.items() == [only] }
    }

    decreases @ready.size

    prove if @throttle.in_air == 0 {
      every other, _ in @pending { serial <= other }
    }

    spec untouched = @pending
    edit frame = @pending.get(serial) else continue
    prove if @throttle.in_air == 0 and @silence.since is not none { frame.stage is :overdue }
    count = frame.plan_installment(@learner.pace)
    rows = frame.outgoing.next_rows(@code, count, edit @codeword)
    timer = Timer { serial, deadline: now + @timeout }
    @timers.push_back(timer)
    @throttle.move(edit frame, :in_air_until(timer.deadline))
    @throttle.measure_demand()
    @silence.note_sent(timer, now)

    header = Header {
      serial,
      attempt: frame.attempt,
      first_row: u16(rows.first_row),
      rows: u16(count),
    }

    // Only this frame has changed. Saying so saves the prover a long search.
    prove @pending[serial].outgoing.rows_sent > 0 and @pending[serial].stage is :in_air_until(_)
    prove every other, _ in @pending {
      other == serial or identical(@pending[other], untouched[other])
    }

    return Installment { serial, header: write_header(@settings, header), bits: rows.bits }
  }

  @throttle.measure_demand()
  none
}

// After `next_installment` returns none, it has nothing more before this time, unless there's a new
// frame or a report.
pub fn Sender.next_deadline(self) -> Duration? { @timers.first()?.deadline }

// After `next_installment(now)` returns none, whether it would start a frame that was queued now.
internal fn Sender.could_start_frame(self, now: Duration) -> Bool {
  @has_room() and @throttle.in_air < @limit_in_air(now)
}

// Whether there's a place in the air, and these are all the frames that have something to send.
internal spec fn Sender.has_queue_at(self, now: Duration, serials: [Serial]) -> Bool {
  @throttle.in_air < @limit_in_air(now) and @ready.items() == serials and @timers_outlast(now)
}

spec fn Sender.timers_outlast(self, now: Duration) -> Bool {
  if @next_deadline() is some(due) { due > now } else { true }
}

// With only one frame in the air, a quiet sender waits until its last timer has run out, and then
// starts again from its oldest frame, which by then is overdue.
fn Sender.limit_in_air(self, now: Duration) -> Size {
  if @silence.is_quiet(now, @timeout) { 1 } else { @throttle.limit }
}

fn Sender.expire_timers(edit self, now: Duration) {
  claim if @next_deadline() is some(due) { due > now } else { @throttle.in_air == 0 }
  claim @silence.clock == max(now, old @silence.clock)
  claim if (old self).timers_outlast(now) {
    @ready.items() == (old @ready).items() and @throttle.in_air == old @throttle.in_air
  }

  claim every serial: Serial {
    identical(@pending.get(serial)?.outgoing, (old @pending).get(serial)?.outgoing)
      and @pending.get(serial)?.attempt == (old @pending).get(serial)?.attempt
  }

  @silence.note_time(now)
  while @timers.first() is some(timer) and timer.deadline <= now {
    // If no timer is due, this loop never runs. Saying so saves the prover a long search.
    invariant if (old self).timers_outlast(now) {
      @timers_outlast(now)
        and @ready.items() == (old @ready).items()
        and @throttle.in_air == old @throttle.in_air
    }

    decreases @timers.size

    if edit @pending.get(timer.serial) is some(frame)
        and frame.stage == :in_air_until(timer.deadline) {
      @throttle.move(edit frame, :overdue)
      @ready.push(timer.serial, is_older)
    }

    _ = @timers.pop_front()
  }

  // Each frame in the air has a timer. Saying so saves the prover a long search.
  prove if @timers.is_empty() {
    every _, frame in @pending { frame.stage is not :in_air_until(_) }
  }
}

// Takes a report from the receiver. Reports may be lost, duplicated, delayed or reordered. If one
// is rejected, carry on as if it had been lost.
pub fn Sender.hear_report(edit self, message: [u8]) fails BadReport {
  // A frame is only forgotten when a report says that this very frame was delivered.
  claim every serial: Serial {
    if (old self).is_pending(serial) and not @is_pending(serial) {
      read_report(@settings, message, @next_serial) is some(report)
        and report.serial == serial
        and report.outcome is :decoded(_) | :delivered_earlier
    }
  }

  claim if succeeds and read_report(@settings, message, @next_serial) is some(report) {
    if report.outcome is :decoded(_) | :delivered_earlier { not @is_pending(report.serial) }
  }

  claim succeeds
    == (read_report(@settings, message, @next_serial) is some(report)
      and (old @pending).get(report.serial)?.outgoing.rows_sent != 0)
  claim if fails { identical(self, old self) } else { @silence.since is none }
  claim never panics

  report = read_report(@settings, message, @next_serial) else fail BadReport {}
  if @pending.get(report.serial)?.stage is some(:unsent) { fail BadReport {} }

  // Even a report that's out of date shows that the link is alive.
  @silence.end()
  edit frame = @pending.get(report.serial) else return

  // Each installment is only learned from and followed up once, however many reports there are on
  // it.
  is_news = report.attempt == frame.attempt and frame.stage is not :needs_more(_)
  if is_news {
    @learner.learn(frame, report.outcome)
    @learner.count_lead(edit frame, report.outcome)
    frame.correct_rows_expected(report.outcome)
  }

  was_in_air = frame.stage is :in_air_until(_)
  match report.outcome {
    :decoded(_) | :delivered_earlier => {
      @throttle.note_delivery(frame)
      _ = @pending.swap_remove(report.serial)
    }
    :needs_more(_) | :pool_full if not is_news => return
    :needs_more(held) => @throttle.move(edit frame, :needs_more(held))
    :pool_full => {
      @throttle.move(edit frame, :needs_more(nothing_held))
      @throttle.note_full_pool(was_in_air)
    }
  }

  if was_in_air {
    if @pending.has(report.serial) { @ready.push(report.serial, is_older) }

    // The frame's timer is left to run out, which takes too long if the timeout is huge.
    if @timers.size > @throttle.in_air + @settings.window { @timers = running_timers(@pending) }
  }
}

// The timers of just the frames that are in the air, in order.
fn running_timers(pending: Map<Serial, Pending>) -> Deque<Timer> {
  claim result.size == pending.values().count(frame => frame.stage is :in_air_until(_))
  claim every serial, frame in pending {
    if frame.stage is :in_air_until(deadline) { result.items().has(Timer { serial, deadline }) }
  }

  var timers = List<Timer>()
  for serial, frame in pending {
    if frame.stage is :in_air_until(deadline) { timers.push(Timer { serial, deadline }) }
  }

  timers.sort_by(timer => timer.deadline)
  Deque.of(timers)
}

// Whether the message is a report that this frame was delivered.
internal spec fn Sender.settles(self, message: [u8], serial: Serial) -> Bool {
  message.size == 11
    and read_report(@settings, message, @next_serial) is some(report)
    and report.serial == serial
    and report.outcome is :decoded(_) | :delivered_earlier
}

fn is_older(a: Serial, b: Serial) -> Bool { a < b }
