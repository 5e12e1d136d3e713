// Compares the sender of packets with a slow model that follows NOTES.md. That labels every byte
// with its packet, and finds out whether a frame could start by trying it on a copy of a frame
// sender.
import random
import ./backlog { PacketRefused }
import ./buffer { nothing_held }
import ./packet_sender { PacketSender }
import ./sender { Installment, Sender }
import ./settings { Settings, for_packets }
import ./wire { Outcome, Report, read_header, write_report }

const timeout = 1s

data Setup { settings: Settings, limit: Int, hold: Duration }
data Byte { value: u8, packet: Int, accepted_at: Duration }

type Model {
  setup: Setup,
  frame_sender: Sender,
  accepted: Int = 0,
  backlog: List<Byte> = [],
  // What each frame was filled with.
  filled: List<List<Byte>> = [],
}

fn Model.refusal(self, size: Int) -> PacketRefused? {
  if size > 65_535 or size + 2 > @setup.limit { return :too_large }
  if @backlog.size + size + 2 > @setup.limit { :no_room } else { none }
}

fn Model.accept(edit self, packet: [u8], now: Duration) {
  for value in concat([[u8(packet.size % 256), u8(packet.size / 256)], packet]) {
    @backlog.push(Byte { value, packet: @accepted, accepted_at: now })
  }

  @accepted += 1
}

fn Model.next_installment(edit self, now: Duration) -> Installment? {
  bytes = copy @backlog.first_items(@setup.settings.max_payload)
  is_due = bytes.size == @setup.settings.max_payload
    or @backlog.any(byte => now - byte.accepted_at >= @setup.hold)
  if is_due and @frame_sender.has_room() {
    var trial = copy @frame_sender
    serial = trial.send(bytes.map(byte => byte.value)) catch e { panic("{e}") }
    if trial.next_installment(now) is some(installment) and installment.serial == serial {
      @frame_sender = trial
      @backlog.remove_range(0, bytes.size)
      @filled.push(bytes)
      return installment
    }
  }

  @frame_sender.next_installment(now)
}

// The packets before the first that has a byte in a pending frame or in the backlog.
fn Model.confirmed(self) -> Int {
  for serial, bytes in @filled {
    if @frame_sender.is_pending(serial) { return bytes[0].packet }
  }

  @backlog.first()?.packet else @accepted
}

type Pair {
  sender: PacketSender,
  model: Model,
  rng: random.Rng,
  now: Duration = 0s,
  handed_out: List<Installment> = [],
}

fn Pair.offer(edit self) {
  packet = @rng.bytes(if @rng.chance(0.8) { @rng.below(8) } else { @rng.below(70) })
  if @model.refusal(packet.size) is some(expected) {
    _ = @sender.offer(packet, @now) catch refusal {
      expect refusal == expected
      return
    }

    panic("the packet should have been refused")
  }

  expect @sender.offer(packet, @now) == @model.accepted
  @model.accept(packet, @now)
}

// Half of the limits are within a byte of the backlog's size.
fn Pair.change_limit(edit self) {
  held = @model.backlog.size
  limit = if @rng.chance(0.5) { max(held - 1, 0) + @rng.below(3) } else { @rng.below(250) }
  deadline = @sender.next_deadline()
  if held > limit {
    expect @sender.set_backlog_limit(limit) fails :below_backlog
  } else {
    @sender.set_backlog_limit(limit)
    @model.setup.limit = limit
  }

  expect @sender.next_deadline() == deadline
}

fn Pair.ask(edit self) {
  sent = @sender.next_installment(@now)
  expect sent == @model.next_installment(@now)
  if sent is some(installment) {
    @handed_out.push(installment)
    return
  }

  // A caller that sleeps until the deadline misses nothing, and doesn't spin.
  expect @sender.is_idle() or @sender.next_deadline() is not none
  deadline = @sender.next_deadline() else (@now + 1h)
  expect deadline > @now
  for early in [@now + (deadline - @now) / 2, deadline - 1us] {
    var eager = copy @model
    expect eager.next_installment(early) is none
  }
}

// Makes up a report on a recent installment.
fn Pair.report(edit self) {
  settings = for_packets(@model.setup.settings)
  installment = @rng.choice(@handed_out.last_items(6)) else return
  header =
    read_header(settings, installment.header, installment.serial) else panic("it doesn't read back")
  outcome: Outcome = match @rng.below(6) {
    0 => :pool_full
    1 => :needs_more(nothing_held)
    2 => :delivered_earlier
    else => :decoded(@rng.below(25))
  }

  report =
    write_report(settings, Report { serial: header.serial, attempt: header.attempt, outcome })
  @sender.hear_report(report)
  @model.frame_sender.hear_report(report)
}

test "the sender of packets agrees with a slow model, whatever it's offered and told" (seed: u16) {
  var rng = random.new(seed)
  settings = Settings {
    session: 3,
    max_payload: try rng.choice([1, 7, 32]),
    window: 1 + rng.below(5),
  }

  setup = Setup {
    settings,
    limit: try rng.choice([1, 2, 20, 60, 200, 200]),
    hold: try rng.choice([0s, 250ms, 1s, 5s]),
  }

  var pair = Pair {
    sender: PacketSender.new(settings, timeout, setup.limit, setup.hold),
    model: Model { setup, frame_sender: Sender.new(for_packets(settings), timeout) },
    rng,
  }

  does_limit_change = each(false, true)
  for step in 0..500 {
    if does_limit_change and pair.rng.chance(0.1) { pair.change_limit() }
    is_outage = 200 <= step < 320
    match pair.rng.below(12) {
      0 => pair.now += pair.rng.below(5) * 250ms
      1 => pair.now = max(pair.now, pair.sender.next_deadline() else pair.now)
      2..=3 => pair.offer()
      4..=8 => pair.ask()
      else => if not is_outage { pair.report() }
    }

    Pair { sender, model, .. } = pair
    expect sender.backlog_size() == model.backlog.size and sender.confirmed() == model.confirmed()
    expect sender.backlog_limit() == model.setup.limit
    expect sender.is_idle() == (model.backlog.is_empty() and model.frame_sender.is_idle())
    expect sender.code_rate() == model.frame_sender.code_rate()
  }
}
