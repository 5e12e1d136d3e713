// Tests of the two ends of a link that carries packets.
import random
import ./channel { Channel }
import ./harq {
  BadReport, Confidence, HoldTime, Installment, Message, Packet, PacketReceiver, PacketReception,
  PacketSender, Receiver, Sender, Settings,
}

const link = Settings { session: 1, max_payload: 100, window: 8 }

type Ends {
  sender: PacketSender,
  receiver: PacketReceiver,
  rng: random.Rng = random.new(1),
  accepted: List<Packet> = [],
}

fn Ends.new(settings: Settings, hold: HoldTime = 0s, backlog_limit: Size = 100_000) -> Ends {
  Ends {
    sender: PacketSender.new(settings, 1s, backlog_limit, hold),
    receiver: PacketReceiver.new(settings, 8),
  }
}

fn Ends.offer(edit self, size: Size, now: Duration) {
  payload = @rng.bytes(size)
  expect @sender.offer(payload, now) == @accepted.size
  @accepted.push(Packet { number: @accepted.size, payload })
}

fn Ends.next(edit self, now: Duration) -> Installment {
  @sender.next_installment(now) else panic("the sender gave nothing")
}

fn Ends.expect_nothing(edit self, now: Duration, until: Duration) {
  expect @sender.next_installment(now) is none
  expect not @sender.is_idle() and @sender.next_deadline() == until
}

fn clearly(installment: Installment) -> List<Confidence> {
  var channel = Channel.new(1)
  channel.carry(installment.bits, 20.0)
}

fn Ends.land(edit self, installment: Installment) -> PacketReception {
  @receiver.receive(installment.header, clearly(installment))
}

// Lands the installment and brings its report straight back. Returns what came out.
fn Ends.deliver(edit self, installment: Installment) -> List<Packet> {
  reception = @land(installment)
  @sender.hear_report(reception.report)
  reception.packets
}

// With a hold time of 50 ms, this sends three packets in two frames.
fn Ends.send_three(edit self) -> (Installment, Installment) {
  for now in [0ms, 10ms] {
    @offer(40, now)
    @expect_nothing(now, until: 50ms)
  }

  @offer(30, 20ms)
  first = @next(20ms)
  @expect_nothing(20ms, until: 70ms)
  expect @sender.backlog_size() == 16

  second = @next(70ms)
  expect first.serial == 0 and second.serial == 1
  (first, second)
}

test "a frame starts when it's full, or when its oldest packet has waited for the hold time" {
  var ends = Ends.new(link, hold: 50ms)
  (first, second) = ends.send_three()
  expect ends.deliver(first) == ends.accepted[..2] and ends.sender.confirmed() == 2
  expect ends.deliver(second) == ends.accepted[2..] and ends.sender.confirmed() == 3
  expect ends.sender.is_idle()
}

test "a frame that decodes early is reported at once, and waits its turn without a buffer" {
  var ends = Ends.new(link, hold: 50ms)
  (first, second) = ends.send_three()
  expect ends.deliver(second).is_empty() and ends.receiver.buffers_in_use() == 0
  expect not ends.sender.is_pending(1) and ends.sender.confirmed() == 0

  expect ends.deliver(first) == ends.accepted and ends.sender.confirmed() == 3
  for again in [first, second] { expect ends.deliver(again).is_empty() }
}

test "a packet of any size gets through any frame size and window, whole and with its last frame" {
  (max_payload, window, size, frames) =
    each((100, 1, 1000, 11), (1024, 8, 65_535, 65), (1, 8, 0, 2))
  var ends = Ends.new(Settings { ..link, max_payload, window })
  expect ends.sender.offer(List.filled(65_536, u8(0)), 0s) fails :too_large
  ends.offer(size, 0s)
  for serial in 0..frames {
    installment = ends.next(0s)
    expect installment.serial == serial
    if window == 1 { ends.expect_nothing(0s, until: 1s) }
    expect ends.deliver(installment) == ends.accepted[..if serial == frames - 1 { 1 } else { 0 }]
  }

  expect ends.sender.is_idle() and ends.sender.confirmed() == 1
}

test "packets that wait for a quiet sender share a frame" {
  var ends = Ends.new(link)
  ends.offer(10, 0s)
  _ = ends.next(0s)
  for now in [1s, 2s, 3s] { expect ends.next(now).bits.is_empty() }
  for tenths in 31..=38 {
    ends.offer(10, tenths * 100ms)
    ends.expect_nothing(tenths * 100ms, until: 4s)
  }

  poll = ends.next(4s)
  expect poll.bits.is_empty() and ends.deliver(poll).is_empty()

  parity = ends.next(4600ms)
  fresh = ends.next(4600ms)
  expect parity.serial == 0 and not parity.bits.is_empty() and fresh.serial == 1
  expect ends.sender.next_installment(4600ms) is none and ends.sender.backlog_size() == 0
  expect ends.deliver(parity) == ends.accepted[..1] and ends.deliver(fresh) == ends.accepted[1..]
}

test "a packet that was too large gets through once the limit is raised" {
  var ends = Ends.new(link, backlog_limit: 200)
  expect ends.sender.offer(ends.rng.bytes(500), 0s) fails :too_large
  ends.sender.set_backlog_limit(502)
  ends.offer(500, 0s)
  for _ in 0..5 { expect ends.deliver(ends.next(0s)).is_empty() }
  expect ends.deliver(ends.next(0s)) == ends.accepted and ends.sender.is_idle()
}

test "a lower limit judges later offers, and keeps the packet that's waiting" {
  var ends = Ends.new(link, backlog_limit: 1000)
  ends.offer(40, 0s)
  ends.sender.set_backlog_limit(100)
  expect ends.sender.backlog_limit() == 100
  expect ends.sender.offer(ends.rng.bytes(99), 0s) fails :too_large
  expect ends.sender.offer(ends.rng.bytes(57), 0s) fails :no_room
  ends.offer(56, 0s)
  expect ends.deliver(ends.next(0s)) == ends.accepted and ends.sender.confirmed() == 2
}

test "frames in the air don't count against a lower limit" {
  var ends = Ends.new(link, backlog_limit: 1000)
  ends.offer(298, 0s)
  var sent = List.filled_by(3, _ => ends.next(0s))
  ends.sender.set_backlog_limit(50)
  ends.offer(48, 0s)
  sent.push(ends.next(0s))
  expect sent.map(installment => installment.serial) == [0, 1, 2, 3]
  expect sent.flat_map(installment => ends.deliver(installment)) == ends.accepted
  expect ends.sender.confirmed() == 2
}

test "an end for packets and one for frames reject each other's installments" {
  var ends = Ends.new(link)
  var frame_sender = Sender.new(link, 1s)
  var frame_receiver = Receiver.new(link, 1)
  _ = frame_sender.send("frame")
  of_frame = frame_sender.next_installment(0s) else panic("the sender gave nothing")
  expect ends.land(of_frame) fails :bad_header

  ends.offer(10, 0s)
  installment = ends.next(0s)
  expect frame_receiver.receive(installment.header, clearly(installment)) fails :bad_header
}

test "a sender of packets and one of frames reject each other's reports" {
  settings = Settings { session: 1, max_payload: 8 }
  var frame_sender = Sender.new(settings, 1s), frame_receiver = Receiver.new(settings, 1)
  _ = frame_sender.send("a")
  installment = try frame_sender.next_installment(0s)
  of_frame = frame_receiver.receive(installment.header, clearly(installment))
  expect of_frame.frame?.payload == copy "a".bytes

  var ends = Ends { ..Ends.new(settings), receiver: PacketReceiver.new(settings, 1) }
  _ = ends.sender.offer("a", 0s)
  of_packet = ends.land(ends.next(0s))
  expect of_packet.packets == [Packet { number: 0, payload: copy "a".bytes }]

  expect frame_sender.hear_report(of_packet.report) fails BadReport {}
  expect ends.sender.hear_report(of_frame.report) fails BadReport {}
  expect frame_sender.is_pending(0) and ends.sender.is_pending(0) and ends.sender.confirmed() == 0

  frame_sender.hear_report(of_frame.report)
  ends.sender.hear_report(of_packet.report)
  expect frame_sender.is_idle() and ends.sender.is_idle() and ends.sender.confirmed() == 1
}

test "a sender that was fooled into dropping a frame can't pile up more than a window behind it" {
  var ends = Ends.new(link)
  ends.offer(2000, 0s)

  // Another receiver gets frame 0, and answers for it.
  var impostor = copy ends
  ends.sender.hear_report(impostor.land(ends.next(0s)).report)
  for _ in 1..8 { expect ends.deliver(ends.next(0s)).is_empty() }
  for _ in 8..16 { expect ends.land(ends.next(0s)) fails :outside_window }
  expect ends.receiver.frames_waiting() == 7
}

// Both ends, and every message that they've written, so any can be lost, duplicated or overtaken.
type World {
  ends: Ends,
  settings: Settings,
  channel: Channel = Channel.new(2),
  now: Duration = 0s,
  installments: List<Installment> = [],
  reports: List<Message> = [],
  received: List<Packet> = [],
}

fn World.arrive(edit self, installment: Installment, snr_db: F64) -> Message {
  reception = @ends.receiver.receive(installment.header, @channel.carry(installment.bits, snr_db))
  @received.append(reception.packets)
  @reports.push(reception.report)
  reception.report
}

fn World.take_any_step(edit self, edit rng: random.Rng) {
  match rng.below(12) {
    0 => @ends.offer(rng.below(if rng.chance(0.8) { 4 } else { 30 }), @now)
    1 => @now += 300ms
    2..=4 => if @ends.sender.next_installment(@now) is some(sent) { @installments.push(sent) }
    5..=8 => if rng.choice(@installments.last_items(5)) is some(installment) {
      _ = @arrive(installment, [10.0, 10.0, -2.0, -40.0][rng.below(4)])
    }
    9 => if rng.choice(@installments) is some(straggler) { _ = @arrive(straggler, 10.0) }
    10 => if rng.choice(@reports.last_items(5)) is some(report) { @ends.sender.hear_report(report) }
    else => if rng.choice(@reports) is some(straggler) { @ends.sender.hear_report(straggler) }
  }
}

// Tries any limit, which may be refused, and makes an offer that it may refuse.
fn World.try_limit(edit self, edit rng: random.Rng) {
  @ends.sender.set_backlog_limit(rng.below(100)) catch :below_backlog {}
  @expect_no_harm()

  payload = rng.bytes(rng.below(30))
  if @ends.sender.offer(payload, @now) returns number {
    @ends.accepted.push(Packet { number, payload })
  }

  // The other steps expect room for all that they offer.
  @ends.sender.set_backlog_limit(100_000)
}

fn World.expect_no_harm(self) {
  expect @ends.sender.backlog_size() <= @ends.sender.backlog_limit()
  expect @ends.accepted.starts_with(@received)
  expect @ends.sender.confirmed() <= @received.size
  expect @ends.receiver.frames_waiting() < @settings.window
}

test "whatever the link does, each packet comes out once, unchanged and in order" (seed: u8) {
  var rng = random.new(seed)
  settings = Settings { ..link, max_payload: 1 + rng.below(16), window: 1 + rng.below(5) }
  var world = World { ends: Ends.new(settings, hold: rng.below(3) * 400ms), settings }
  does_limit_change = each(false, true)
  for _ in 0..300 {
    if does_limit_change and rng.chance(0.1) { world.try_limit(edit rng) }
    world.take_any_step(edit rng)
    world.expect_no_harm()
  }

  // Now nothing is lost, and the sender is only asked after a report or at its deadline.
  while not world.ends.sender.is_idle() {
    if world.ends.sender.next_installment(world.now) is some(installment) {
      world.ends.sender.hear_report(world.arrive(installment, 10.0))
      world.expect_no_harm()
    } else {
      deadline = world.ends.sender.next_deadline() else panic("the sender has stalled")
      expect deadline > world.now
      world.now = deadline
    }
  }

  expect world.received == world.ends.accepted
  expect world.ends.sender.confirmed() == world.received.size
  expect world.ends.receiver.frames_waiting() == 0 and world.ends.receiver.buffers_in_use() == 0
}
