// Tests of the two ends together.
import random
import ./channel { Channel }
import ./coding/code { Code }

expect confidence_of(-1.5) == -6

// A step's number picks one of all the messages that have ever been sent, so any of them can be
// lost, duplicated or overtaken.
type Step = send | transmit | arrive(u8, Signal) | report(u8) | damage(u8, u8) | wait

table Signal  | snr_db: F64 {
  clear       | 10.0
  faint       | -2.0
  buried      | -15.0
  blacked_out | -40.0
  // The receiver is certain of bits that have nothing to do with the frame.
  jammed      | 10.0
}

// Both ends, and all that has passed between them.
type World {
  sender: Sender,
  receiver: Receiver,
  channel: Channel = Channel.new(1),
  rng: random.Rng = random.new(2),
  now: Duration = 0s,
  installments: List<Installment> = [],
  reports: List<Message> = [],
  payloads: List<List<u8>> = [],
  delivered: Set<Int> = Set(),
  // For each frame, every bit that has gone out.
  streams: List<List<u8>> = [],
}

// A block has 2 rows, and a codeword has 10.
const link = Settings { session: 1, max_payload: 8, window: 3 }
const codeword_size = 80

fn World.send(edit self) {
  if not @sender.has_room() { return }
  payload = @rng.bytes(@rng.below(9))
  expect @sender.send(payload) == @payloads.size
  @payloads.push(payload)
  @streams.push([])
}

fn World.transmit(edit self) -> Installment? {
  installment = try @sender.next_installment(@now)
  @installments.push(installment)
  @streams[installment.serial].extend(installment.bits)
  installment
}

fn World.arrive(edit self, installment: Installment, signal: Signal) -> Message {
  bits = if signal is :jammed { @rng.bytes(installment.bits.size) } else { copy installment.bits }
  reception = @receiver.receive(installment.header, @channel.carry(bits, signal.snr_db))
  if reception.frame is some(frame) {
    expect frame.payload == @payloads[frame.serial] and not @delivered.has(frame.serial)
    @delivered.add(frame.serial)
  }

  expect @receiver.buffers_in_use() <= 1
  @reports.push(reception.report)
  reception.report
}

fn World.take_step(edit self, step: Step) {
  match step {
    :send => @send()
    :transmit => _ = @transmit()
    :arrive(pick, signal) => if recent(@installments, pick) is some(installment) {
      _ = @arrive(installment, signal)
    }
    :report(pick) => if recent(@reports, pick) is some(report) { @sender.hear_report(report) }
    :damage(pick, bit) => if recent(@installments, pick) is some(installment) {
      var header = copy installment.header
      header[bit % 88 / 8] ^= u8(1) << (bit % 8)
      expect @receiver.receive(header, @channel.carry(installment.bits, 10.0)) fails :bad_header
    }
    :wait => @now += 1s
  }

  expect every serial in 0..@payloads.size { @sender.is_pending(serial) or @delivered.has(serial) }
}

fn recent<T: Copy>(items: [T], pick: u8) -> T? {
  if items.is_empty() { none } else { items[items.size - 1 - Int(pick) % items.size] }
}

// One round trip of all that the sender has to send, with no losses.
fn World.exchange(edit self, signal: Signal) {
  @now += 1s
  var batch = List<Installment>()
  while @transmit() is some(installment) { batch.push(installment) }

  // The newest frames come first, which is the worst order for the oldest.
  for installment in reverse batch { @sender.hear_report(@arrive(installment, signal)) }
}

// Lets the link run with no losses, though its signal is faint.
fn World.settle(edit self) {
  for _ in 0..200 { @exchange(:faint) }
}

fn World.expect_finished(self) {
  expect @sender.is_idle() and @delivered.size == @payloads.size
  expect @receiver.buffers_in_use() == 0
  for serial, stream in @streams {
    var sealed = [u8(0); 16], codeword = [u8(0); codeword_size]
    block.seal(block.FrameId { session: 1, serial }, @payloads[serial], edit sealed)
    Code.new(2).encode(sealed, edit codeword)

    // The whole codeword went out before any of it went again.
    for at, byte in stream { expect byte == codeword[at % codeword_size] }
  }
}

fn new_world() -> World {
  World { sender: Sender.new(link, 1s), receiver: Receiver.new(link, 1) }
}

test "whatever the link does, each frame comes out once and intact" (steps: List<Step>) {
  var world = new_world()
  for step in [Step.send, :send, :transmit, :transmit] { world.take_step(step) }
  for step in steps { world.take_step(step) }
  world.settle()
  world.expect_finished()
}

test "the same holds over a long run" (seed: u8) {
  var world = new_world(), rng = random.new(seed)
  for _ in 0..60 {
    signal = try rng.choice(Signal.all)
    steps = [
      Step.send,
      :transmit,
      :arrive(u8(rng.below(3)), signal),
      :report(u8(rng.below(3))),
      :wait,
    ]
    for step in steps {
      if rng.chance(0.8) { world.take_step(step) }
    }
  }

  world.settle()
  world.expect_finished()
}

// Sends whatever is next, and brings its report straight back.
fn World.try_once(edit self, signal: Signal) {
  installment = @transmit() else panic("the sender has given up")
  @sender.hear_report(@arrive(installment, signal))
}

// Loses the next installment, and lets the poll that follows it through.
fn World.lose_one(edit self) -> Installment {
  lost = @transmit() else panic("the sender has given up")
  @now += 1s
  @try_once(:clear)
  lost
}

// The attempt number wraps after 256 tries.
test "a frame gets through on its first try after a long blackout" {
  var world = new_world()
  world.send()
  for _ in 0..each(255, 256, 257, 600) { world.try_once(:blacked_out) }
  expect world.delivered.is_empty()

  world.try_once(:clear)
  world.expect_finished()
}

test "a frame gets through after so many losses that its attempt number comes round again" {
  var world = new_world()
  world.send()
  for _ in 0..100 { world.try_once(:blacked_out) }
  for _ in 0..each(254, 255, 256) { expect not world.lose_one().bits.is_empty() }

  world.try_once(:clear)
  world.expect_finished()
}

test "a copy of an installment adds nothing, even if another has come since" {
  var world = new_world()
  world.send()
  for _ in 0..2 { world.try_once(:blacked_out) }

  first = copy world.installments[0]
  report = wire.read_report(link, world.arrive(first, :blacked_out), 0)
  expect report?.outcome
    == :needs_more(wire.Held { rows: u16(world.streams[0].size / 8), has_data: true })
}

test "each installment that arrives counts just once, among losses, stragglers and copies" (
  seed: u8,
) {
  var world = new_world(), rng = random.new(seed), sent = List<Installment>(), arrived = Set<Int>()
  world.send()
  for _ in 0..20 {
    for _ in 0..try rng.choice([0, 0, 1, rng.below(300), 255]) { sent.push(world.lose_one()) }

    world.try_once(:blacked_out)
    arrived.add(sent.size)
    sent.push(try world.installments.last())

    // This is any of the latest 128, whether or not it has come before.
    pick = max(sent.size - 1 - try rng.choice([0, 1, rng.below(128), 127]), 0)
    arrived.add(pick)
    report = wire.read_report(link, world.arrive(sent[pick], :blacked_out), 0)
    expect report?.outcome is some(:needs_more(held))
      and held.rows == arrived.keys().sum(at => sent[at].bits.size / 8)
  }
}

// Hands over an installment or a poll that says nothing of any bit.
fn hear_blank(edit receiver: Receiver, installment: Installment) -> Message {
  receiver.receive(installment.header, List.filled(installment.bits.size * 8, i8(0))).report
}

fn rows_in(report: Message) -> Int {
  some(:needs_more(held)) =
    wire.read_report(link, report, 0)?.outcome else panic("a blank frame is never delivered")
  held.rows
}

test "a very late poll doesn't make a copy of the last follow-up count" {
  var world = new_world()
  world.send()
  first = try world.transmit()
  world.now = 1s
  poll = try world.transmit()
  world.sender.hear_report(hear_blank(edit world.receiver, first))
  for _ in 1..=300 {
    world.now += 600ms
    follow_up = try world.transmit()
    report = hear_blank(edit world.receiver, follow_up)
    world.sender.hear_report(report)

    var receiver = copy world.receiver
    for late in [poll, follow_up] {
      expect rows_in(hear_blank(edit receiver, late)) == rows_in(report)
    }
  }
}

test "no late poll or installment, of any age, lets a copy of a recent one count" {
  var world = new_world(), rng = random.new(each(0..6)), arrived = List<Installment?>()
  loss = each(0.0, 0.3)
  world.send()
  for _ in 0..600 {
    // Every installment has a poll too, whether or not it's lost.
    installment = try world.transmit()
    world.now += 1s
    poll = try world.transmit()
    is_lost = rng.chance(loss)
    arrived.push(if is_lost { none } else { installment })
    if not is_lost { _ = hear_blank(edit world.receiver, installment) }
    report = hear_blank(edit world.receiver, poll)
    world.sender.hear_report(report)

    var receiver = copy world.receiver
    late = try rng.choice(world.installments)
    rows = rows_in(hear_blank(edit receiver, late))
    if late.bits.is_empty() {
      expect rows == rows_in(report)

      // Late polls can also add up, so they go to the real receiver too.
      _ = hear_blank(edit world.receiver, late)
    }

    latest = arrived.last_items(128)
    for repeat in [latest[0], try rng.choice(latest), latest[latest.size - 1]] {
      if repeat is some(again) { expect rows_in(hear_blank(edit receiver, again)) == rows }
    }
  }
}

test "a whole window gets through after a long blackout or jamming, with one buffer" {
  signal = each(Signal.blacked_out, :jammed)
  var world = new_world()
  for _ in 0..link.window { world.send() }
  for _ in 0..300 { world.exchange(signal) }
  expect world.delivered.is_empty()

  world.settle()
  world.expect_finished()
}

test "a sender that restarts with a new session and the old receiver reject each other" {
  var world = new_world()
  world.send()
  old_report = world.arrive(try world.transmit(), :clear)
  expect world.delivered.has(0)

  var restarted = Sender.new(Settings { ..link, session: 2 }, 1s), rejections = List<Text>()
  expect restarted.send("8 bytes.") == 0
  installment = try restarted.next_installment(0s)
  restarted.hear_report(old_report) catch e { rejections.push("{e}") }
  _ = hear_blank(edit world.receiver, installment) catch e { rejections.push("{e}") }
  expect restarted.is_pending(0)
  expect rejections == [
    "the report is damaged, long out of date or from another link",
    "the header is damaged, long out of date or from another link",
  ]
}

test "while reports of failure come, follow-ups grow to a codeword and the sender isn't quiet" {
  var world = new_world()
  world.send()
  rows = List.filled_by(100, turn => {
    world.now = turn * 600ms
    installment = world.transmit() else panic("the sender has gone quiet")
    world.sender.hear_report(hear_blank(edit world.receiver, installment))
    installment.bits.size / 8
  })

  expect rows[..26]
    == [6, 1, 1, 1, 1, 1, 1, 1, 1, 1, 1, 2, 2, 2, 2, 3, 3, 3, 4, 4, 5, 5, 6, 7, 8, 9]
  expect rows[26..].all(count => count == 10) and rows.sum() == 821
}

test "hard decisions get every frame through, and cost less with small confidences" {
  (certainty, cost) = each((i8(4), (202, 936_384)), (i8(31), (723, 2_856_704)))
  settings = Settings { session: 1, max_payload: 256 }
  var sender = Sender.new(settings, 1s), receiver = Receiver.new(settings, 1)
  var channel = Channel.new(1), installments = 0, bits = 0, payloads = List<Text>()
  for _ in 0..200 {
    _ = sender.send("x".repeat(256))
    while sender.next_installment(0s) is some(installment) {
      installments += 1
      bits += installment.bits.size * 8
      heard =
        channel.carry(installment.bits, 0.0).map(c => if c < 0 { -certainty } else { certainty })
      reception = receiver.receive(installment.header, heard)
      if reception.frame is some(frame) { payloads.push(frame.payload.utf8_lossy()) }
      sender.hear_report(reception.report)
    }
  }

  expect payloads == List.filled(200, "x".repeat(256)) and (installments, bits) == cost
}
