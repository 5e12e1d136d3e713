// A simulated satellite hop, with a sender at one end and a receiver at the other. Its time is
// simulated too, and the same options always give the same run.

pub module

import random
import ./channel { Channel }
import ./harq {
  BadReport, Capacity, Confidence, Frame, HoldTime, Installment, LimitRefused, Message, Packet,
  PacketNumber, PacketRefused, Refused, Rejected, Serial, Settings, Timeout,
}
import ./link/packet_receiver { PacketReceiver }
import ./link/packet_sender { PacketSender }
import ./link/receiver { Receiver }
import ./link/sender { Sender }

pub type SymbolRate = Int where it >= 1
pub type Delay = Duration where it >= 0s
pub type Probability = F64 where 0.0 <= it <= 1.0

pub data Options {
  symbols_per_second: SymbolRate = 1_000_000,
  // One way. This is for a geostationary satellite that's low on the horizon.
  delay: Delay = 280ms,
  // The chance that an installment is missed altogether, and also that a report is.
  loss: Probability = 0.0,
  // What a header costs, in the modem's own strong code. This is 88 bits at a rate of one quarter.
  header_symbols: u16 = 352,
  buffers: Capacity = 8,
  seed: Int = 1,
}

// What has happened so far.
pub data Totals {
  // All that the sender transmitted, with its headers.
  symbols: Int = 0,
  // This counts polls too.
  installments: Int = 0,
  frames: Int = 0,
  // On a PacketHop, these are the bytes of the packets that have come out.
  payload_bytes: Int = 0,
  most_buffers_in_use: Int = 0,
}

pub type Hop {
  pub readonly sender: Sender,
  pub readonly receiver: Receiver,
  pub readonly now: Duration = 0s,
  pub readonly totals: Totals = Totals {},
  air: Air,
}

pub fn Hop.new(settings: Settings, options: Options = Options {}) -> Hop {
  Hop.with_timeout(settings, options, timeout_for(settings, options))
}

// The next three are for this package's own tests.
internal fn Hop.with_timeout(settings: Settings, options: Options, timeout: Timeout) -> Hop {
  Hop {
    sender: Sender.new(settings, timeout),
    receiver: Receiver.new(settings, options.buffers),
    air: Air.new(options),
  }
}

internal fn Hop.set_loss(edit self, loss: Probability) { @air.options.loss = loss }

internal fn Hop.has_rejected_report(self) -> Bool { @air.has_rejected_report }

// Queues a frame, as `Sender.send` does.
pub fn Hop.send(edit self, payload: [u8]) -> Serial fails Refused { @sender.send(payload) }

// Lets some time pass, and returns the frames that were delivered. What's transmitted in that time
// meets this SNR (Es/N0).
pub fn Hop.run(edit self, time: Delay, snr_db: F64) -> List<Frame> {
  frames = @air.run(edit @sender, edit @receiver, edit @now, edit @totals, time, snr_db)
  @totals.payload_bytes += frames.sum(frame => frame.payload.size)
  frames
}

// The same hop, with ends that carry packets.
pub type PacketHop {
  pub readonly sender: PacketSender,
  pub readonly receiver: PacketReceiver,
  pub readonly now: Duration = 0s,
  pub readonly totals: Totals = Totals {},
  air: Air,
}

// `backlog_limit` and `hold` are as for `PacketSender.new`.
pub fn PacketHop.new(
  settings: Settings,
  backlog_limit: Size,
  hold: HoldTime = 0s,
  options: Options = Options {},
) -> PacketHop {
  PacketHop {
    sender: PacketSender.new(settings, timeout_for(settings, options), backlog_limit, hold),
    receiver: PacketReceiver.new(settings, options.buffers),
    air: Air.new(options),
  }
}

// Offers a packet at the hop's own time, as `PacketSender.offer` does.
pub fn PacketHop.offer(edit self, packet: [u8]) -> PacketNumber fails PacketRefused {
  @sender.offer(packet, @now)
}

// Changes the sender's limit, as `PacketSender.set_backlog_limit` does.
pub fn PacketHop.set_backlog_limit(edit self, limit: Size) fails LimitRefused {
  @sender.set_backlog_limit(limit)
}

// Lets some time pass, as `Hop.run` does, and returns the packets that came out.
pub fn PacketHop.run(edit self, time: Delay, snr_db: F64) -> List<Packet> {
  packets = @air.run(edit @sender, edit @receiver, edit @now, edit @totals, time, snr_db)
  @totals.payload_bytes += packets.sum(packet => packet.payload.size)
  packets
}

// What the hop needs of its ends, whether they carry frames or packets.
trait SendingEnd {
  next_installment(edit self, now: Duration) -> Installment?
  next_deadline(self) -> Duration?
  hear_report(edit self, report: [u8]) fails BadReport
}

trait ReceivingEnd {
  type Item: Owned
  has_delivered(self, serial: Serial) -> Bool
  buffers_in_use(self) -> Size

  // Adds whatever comes out to `items`, and returns the report.
  take_in(edit self, burst: Burst, edit items: List<Self.Item>) -> Message fails Rejected
}

Sender is SendingEnd {
  fn next_installment(edit self, now: Duration) -> Installment? { @next_installment(now) }
  fn next_deadline(self) -> Duration? { @next_deadline() }
  fn hear_report(edit self, report: [u8]) { @hear_report(report) }
}

PacketSender is SendingEnd {
  fn next_installment(edit self, now: Duration) -> Installment? { @next_installment(now) }
  fn next_deadline(self) -> Duration? { @next_deadline() }
  fn hear_report(edit self, report: [u8]) { @hear_report(report) }
}

Receiver is ReceivingEnd {
  fn has_delivered(self, serial: Serial) -> Bool { @has_delivered(serial) }
  fn buffers_in_use(self) -> Size { @buffers_in_use() }

  fn take_in(edit self, burst: Burst, edit frames: List<Frame>) -> Message {
    reception = @receive(burst.header, burst.heard)
    if reception.frame is some(frame) { frames.push(frame) }
    reception.report
  }
}

PacketReceiver is ReceivingEnd {
  fn has_delivered(self, serial: Serial) -> Bool { @has_delivered(serial) }
  fn buffers_in_use(self) -> Size { @buffers_in_use() }

  fn take_in(edit self, burst: Burst, edit packets: List<Packet>) -> Message {
    reception = @receive(burst.header, burst.heard)
    packets.append(reception.packets)
    reception.report
  }
}

// All that lies between the two ends.
type Air {
  options: Options,
  channel: Channel,
  losses: random.Rng,
  modem_free_at: Duration = 0s,
  has_rejected_report: Bool = false,
  // What's on its way, in order of arrival.
  bursts: Deque<Burst> = Deque(),
  replies: Deque<Reply> = Deque(),
}

type Burst { arrival: Duration, serial: Serial, header: Message, heard: List<Confidence> }
type Reply { arrival: Duration, report: Message }

fn Air.new(options: Options) -> Air {
  Air { options, channel: Channel.new(options.seed), losses: random.stream(options.seed, 1) }
}

// Carries messages between the ends for some time, and returns what came out of the receiver.
fn Air.run<R: ReceivingEnd>(
  edit self,
  edit sender: any SendingEnd,
  edit receiver: R,
  edit now: Duration,
  edit totals: Totals,
  time: Delay,
  snr_db: F64,
) -> List<R.Item> {
  end = now + time
  var items = List<R.Item>()
  while now < end {
    while @land_burst(now) is some(burst) {
      @send_back(receive(edit receiver, burst, edit items, edit totals), now)
    }

    // A report on a poll can be rejected as out of date, once a large window has moved on.
    while @land_report(now) is some(report) {
      sender.hear_report(report) catch _ { @has_rejected_report = true }
    }

    // If headers are free, a poll takes no time.
    while @modem_free_at <= now and sender.next_installment(now) is some(installment) {
      @transmit(installment, now, snr_db, edit totals)
    }

    now = @next_event(now, sender.next_deadline(), end)
  }

  items
}

// Hands a burst to the receiver, counts what became of it, and returns the report.
fn receive<R: ReceivingEnd>(
  edit receiver: R,
  burst: Burst,
  edit items: List<R.Item>,
  edit totals: Totals,
) -> Message {
  was_delivered = receiver.has_delivered(burst.serial)
  report = receiver.take_in(burst, edit items) catch e {
    panic("the hop never damages or reorders an installment, but {e}")
  }

  totals.most_buffers_in_use = max(totals.most_buffers_in_use, receiver.buffers_in_use())
  if not was_delivered and receiver.has_delivered(burst.serial) { totals.frames += 1 }
  report
}

fn Air.transmit(
  edit self,
  installment: Installment,
  now: Duration,
  snr_db: F64,
  edit totals: Totals,
) {
  symbols = installment.bits.size * 8 + @options.header_symbols
  totals.symbols += symbols
  totals.installments += 1
  @modem_free_at = now + airtime(@options, symbols)
  if @losses.chance(@options.loss) { return }

  @bursts.push_back(Burst {
    arrival: @modem_free_at + @options.delay,
    serial: installment.serial,
    header: installment.header,
    heard: @channel.carry(installment.bits, snr_db),
  })
}

fn Air.send_back(edit self, report: Message, now: Duration) {
  if not @losses.chance(@options.loss) {
    @replies.push_back(Reply { arrival: now + @options.delay, report })
  }
}

fn Air.land_burst(edit self, now: Duration) -> Burst? {
  if (try @bursts.first()).arrival <= now { @bursts.pop_front() } else { none }
}

fn Air.land_report(edit self, now: Duration) -> Message? {
  if (try @replies.first()).arrival <= now { @replies.pop_front()?.report } else { none }
}

// When something next arrives or the sender should next be asked, or `end` if that's sooner.
fn Air.next_event(self, now: Duration, deadline: Duration?, end: Duration) -> Duration {
  sender_at = if @modem_free_at > now { some(@modem_free_at) } else { deadline }
  var next = end
  for event in [sender_at, @bursts.first()?.arrival, @replies.first()?.arrival] {
    next = min(next, event else end)
  }

  next
}

fn timeout_for(settings: Settings, options: Options) -> Duration {
  // An installment is at most five times its block, which is at most 15 bytes more than a payload.
  longest = airtime(options, 5 * 8 * (settings.max_payload + 15) + options.header_symbols)
  options.delay * 2 + longest + 1ms
}

fn airtime(options: Options, symbols: Int) -> Duration {
  (symbols * 1_000_000).ceil_div(options.symbols_per_second) * 1us
}
