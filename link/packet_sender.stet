// The sending end of a link that carries packets. It keeps them in a backlog, and only makes a
// frame of them at the moment that its frame sender can start one.
import ../coding/block { MaxPayload, Serial }
import ./backlog { Backlog, LimitRefused, PacketRefused }
import ./sender { BadReport, Installment, Sender, Timeout }
import ./settings { Settings, for_packets }
import ./stream { PacketNumber, end_within }

pub type HoldTime = Duration where it >= 0s

pub type PacketSender {
  max_payload: MaxPayload,
  hold: HoldTime,
  frame_sender: Sender,
  backlog: Backlog,
  // Whether no frame could have started, due or not, when the sender was last asked.
  is_blocked: Bool = false,
  // Each frame from the oldest that's pending, in order.
  unconfirmed: Deque<Milestone> = Deque(),
  confirmed_packets: PacketNumber = 0,
}
  // Every frame was filled from the backlog, and its serial is its place in the stream.
  claim every serial: Serial {
    @frame_sender.has_accepted(serial) == (serial < @backlog.payloads.size)
  }

  // The packets that are confirmed end within frames that have all been reported as delivered.
  claim end_within(@backlog.accepted, @confirmed_packets, @backlog.payloads, @settled_frames())
  claim every serial: Serial {
    if serial < @settled_frames() { not @frame_sender.is_pending(serial) }
  }
  claim every i, milestone in @unconfirmed.items() {
    milestone.serial == @settled_frames() + i
      and end_within(@backlog.accepted, milestone.packets, @backlog.payloads, milestone.serial + 1)
  }

  // Only the caller changes the limit.
  claim every pub method except [set_backlog_limit] { @backlog.limit == old @backlog.limit }

  // Confirming never lags, so an idle sender has confirmed every packet.
  claim if @unconfirmed.first() is some(oldest) { @frame_sender.is_pending(oldest.serial) }
  claim (@unconfirmed.last()?.packets else @confirmed_packets) == @backlog.packed

pub spec fn PacketSender.is_for(self, settings: Settings) -> Bool {
  @frame_sender.is_for(for_packets(settings))
}

// Every packet that `offer` has accepted, and the payload of every frame that has started.
pub spec fn PacketSender.accepted(self) -> [List<u8>] { @backlog.accepted }
pub spec fn PacketSender.payloads(self) -> [List<u8>] { @backlog.payloads }

// How many frames have been reported as delivered, before the first that hasn't.
pub spec fn PacketSender.settled_frames(self) -> Int { @backlog.payloads.size - @unconfirmed.size }

// How many packets have their last byte in this frame or an earlier one.
type Milestone { serial: Serial, packets: PacketNumber }

// `timeout` is as for `Sender.new`. `backlog_limit` is the most bytes that the backlog may have,
// until you change it. A frame that isn't full waits for more until its oldest packet has waited
// for `hold`.
pub fn PacketSender.new(
  settings: Settings,
  timeout: Timeout,
  backlog_limit: Size,
  hold: HoldTime = 0s,
) -> PacketSender {
  claim result.backlog_limit() == backlog_limit

  PacketSender {
    max_payload: settings.max_payload,
    hold,
    frame_sender: Sender.new(for_packets(settings), timeout),
    backlog: Backlog.new(backlog_limit),
  }
}

// The bytes that no first installment has carried yet. Each packet adds its size and two more.
pub fn PacketSender.backlog_size(self) -> Size {
  claim result <= @backlog_limit()

  @backlog.size()
}

pub fn PacketSender.backlog_limit(self) -> Size { @backlog.limit }

// Sets the limit that later offers are judged by. If that's below `backlog_size()`, it fails and
// changes nothing. To get there, set `max(limit, backlog_size())` before each offer.
pub fn PacketSender.set_backlog_limit(edit self, limit: Size) fails LimitRefused {
  claim fails == (limit < (old self).backlog_size())
  claim @backlog_limit() == if succeeds { limit } else { (old self).backlog_limit() }
  claim if fails or limit == (old self).backlog_limit() { identical(self, old self) }

  // No packet is dropped or numbered again, and no frame or deadline moves.
  claim identical(self, PacketSender { ..old self, backlog: @backlog })
  claim @accepted() == (old self).accepted() and @payloads() == (old self).payloads()
  claim @backlog_size() == (old self).backlog_size()
  claim @next_deadline() == (old self).next_deadline()
  claim every now: Duration { @has_frame_due(now) == (old self).has_frame_due(now) }

  @backlog.set_limit(limit)
}

// How many packets are known to have come out. After a restart, send again from this number on.
pub fn PacketSender.confirmed(self) -> PacketNumber { @confirmed_packets }

// Whether the frame has started, and hasn't yet been reported as delivered.
pub fn PacketSender.is_pending(self, serial: Serial) -> Bool { @frame_sender.is_pending(serial) }

pub fn PacketSender.is_idle(self) -> Bool {
  claim if result { @confirmed() == @accepted().size }

  @backlog.size() == 0 and @frame_sender.is_idle()
}

// The share of a first installment that's data, as the sender has learned it so far.
pub fn PacketSender.code_rate(self) -> F64 { @frame_sender.code_rate() }

// Accepts the whole packet and returns the number that it will come out with, or changes nothing.
pub fn PacketSender.offer(edit self, packet: [u8], now: Duration) -> PacketNumber
    fails PacketRefused {
  @backlog.add(packet, now)
}

// Returns what to transmit now, oldest frame first. Call it whenever the modem is free.
pub fn PacketSender.next_installment(edit self, now: Duration) -> Installment? {
  spec was_due = (old @backlog).size() >= (old @max_payload)
    or ((old @backlog).waiting_since() is some(since) and since + old @hold <= now)

  // No frame starts before it's due, and it's filled just as its first installment is handed out.
  claim identical(@backlog, old @backlog)
    or (was_due
      and result?.serial == (old @backlog).payloads.size
      and @backlog.size() == max((old @backlog).size() - @max_payload, 0))

  // While there's work left, there's either something to send or a later time to ask again.
  claim if result is none and not @is_idle() { @next_deadline() is some(due) and due > now }

  if @frame_sender.next_installment(now) is some(installment) { return installment }

  @is_blocked = not @frame_sender.could_start_frame(now)
  if @is_blocked or not @has_frame_due(now) { return none }

  @queue_frame()
  @frame_sender.next_installment(now)
}

// Fills a frame from the backlog, and queues it in the frame sender.
fn PacketSender.queue_frame(edit self) {
  claim @backlog.payloads.size == (old @backlog).payloads.size + 1
    and @accepted() == (old self).accepted()
  claim @backlog.size() == max((old @backlog).size() - @max_payload, 0)
  claim every serial: Serial {
    @is_pending(serial) == ((old self).is_pending(serial) or serial == (old @backlog).payloads.size)
  }

  claim every now: Duration {
    if (old @frame_sender).has_queue_at(now, []) {
      @frame_sender.has_queue_at(now, [@backlog.payloads.size - 1])
    }
  }

  claim before Sender.send(_, payload) {
    last Backlog.fill_frame(_, _) returned filled and filled == payload
  }

  serial = @frame_sender.send(@backlog.fill_frame(@max_payload)) catch e {
    panic("the frame fits and could start, but {e}")
  }

  @unconfirmed.push_back(Milestone { serial, packets: @backlog.packed })
}

// After `next_installment` returns none, it has nothing more before this time, unless there's a new
// packet or a report.
pub fn PacketSender.next_deadline(self) -> Duration? {
  // A blocked sender has to wait for a report or a timeout, so its hold time may be long over.
  if @is_blocked { return @frame_sender.next_deadline() }

  hold_ends = @hold_ends() else return @frame_sender.next_deadline()
  min(hold_ends, @frame_sender.next_deadline() else hold_ends)
}

fn PacketSender.has_frame_due(self, now: Duration) -> Bool {
  @backlog.size() >= @max_payload or (@hold_ends() is some(end) and end <= now)
}

fn PacketSender.hold_ends(self) -> Duration? { (try @backlog.waiting_since()) + @hold }

// Takes a report from the receiver, as `Sender.hear_report` does.
pub fn PacketSender.hear_report(edit self, message: [u8]) fails BadReport {
  // A frame is only forgotten when a report says that this very frame was delivered.
  claim every serial: Serial {
    if (old self).is_pending(serial) and not @is_pending(serial) {
      (old @frame_sender).settles(message, serial)
    }
  }

  claim identical(@backlog, old @backlog)
  claim if fails { identical(self, old self) }
  claim never panics

  @frame_sender.hear_report(message)
  while @unconfirmed.first() is some(oldest) and not @frame_sender.is_pending(oldest.serial) {
    @confirmed_packets = oldest.packets
    _ = @unconfirmed.pop_front()
  }
}
