// A simulated satellite hop, with a sender at one end and a receiver at the other. Its time is
// simulated too, and the same options always give the same run.

pub module

import random
import ./channel { Channel }
import ./harq {
  Capacity, Confidence, Frame, Installment, Message, Receiver, Refused, Sender, Serial, Settings,
}

pub type SymbolRate = Int where it >= 1
pub type Delay = Duration where it >= 0s
pub type Probability = F64 where 0.0 <= it <= 1.0

pub data Options {
  symbols_per_second: SymbolRate = 1_000_000,
  // One way. This is for a geostationary satellite that's low on the horizon.
  delay: Delay = 280ms,
  // The chance that an installment is missed altogether, and also that a report is.
  loss: Probability = 0.0,
  // What a header costs, in the modem's own strong code. This is 88 bits at a rate of one quarter.
  header_symbols: u16 = 352,
  buffers: Capacity = 8,
  seed: Int = 1,
}

// What has happened so far.
pub data Totals {
  // All that the sender transmitted, with its headers.
  symbols: Int = 0,
  // This counts polls too.
  installments: Int = 0,
  frames: Int = 0,
  payload_bytes: Int = 0,
  most_buffers_in_use: Int = 0,
}

pub type Hop {
  options: Options,
  pub readonly sender: Sender,
  pub readonly receiver: Receiver,
  pub readonly now: Duration = 0s,
  pub readonly totals: Totals = Totals {},
  channel: Channel,
  losses: random.Rng,
  modem_free_at: Duration = 0s,
  // What's in the air, in order of arrival.
  bursts: Deque<Burst> = Deque(),
  replies: Deque<Reply> = Deque(),
}

type Burst { arrival: Duration, header: Message, heard: List<Confidence> }
type Reply { arrival: Duration, report: Message }

pub fn Hop.new(settings: Settings, options: Options = Options {}) -> Hop {
  // An installment is at most five times its block, which is at most 15 bytes more than a payload.
  longest = airtime(options, 5 * 8 * (settings.max_payload + 15) + options.header_symbols)
  Hop {
    options,
    sender: Sender.new(settings, options.delay * 2 + longest + 1ms),
    receiver: Receiver.new(settings, options.buffers),
    channel: Channel.new(options.seed),
    losses: random.stream(options.seed, 1),
  }
}

// Queues a frame, as `Sender.send` does.
pub fn Hop.send(edit self, payload: [u8]) -> Serial fails Refused { @sender.send(payload) }

// Lets some time pass, and returns the frames that were delivered. What's transmitted in that time
// meets this SNR (Es/N0).
pub fn Hop.run(edit self, time: Delay, snr_db: F64) -> List<Frame> {
  end = @now + time
  var frames = List<Frame>()
  while @now < end {
    @land_bursts(edit frames)
    @land_replies()

    // If headers are free, a poll takes no time.
    while @modem_free_at <= @now and @sender.next_installment(@now) is some(installment) {
      @transmit(installment, snr_db)
    }

    sender_at = if @modem_free_at > @now { some(@modem_free_at) } else { @sender.next_deadline() }
    events = [sender_at, @bursts.first()?.arrival, @replies.first()?.arrival]
    @now = end
    for event in events { @now = min(@now, event else end) }
  }

  frames
}

fn Hop.transmit(edit self, installment: Installment, snr_db: F64) {
  symbols = installment.bits.size * 8 + @options.header_symbols
  @totals.symbols += symbols
  @totals.installments += 1
  @modem_free_at = @now + airtime(@options, symbols)
  if @losses.chance(@options.loss) { return }

  @bursts.push_back(Burst {
    arrival: @modem_free_at + @options.delay,
    header: installment.header,
    heard: @channel.carry(installment.bits, snr_db),
  })
}

fn Hop.land_bursts(edit self, edit frames: List<Frame>) {
  while @bursts.first() is some(next)
      and next.arrival <= @now
      and @bursts.pop_front() is some(burst) {
    reception = @receiver.receive(burst.header, burst.heard) catch e {
      panic("the hop never damages or reorders an installment, but {e}")
    }

    @totals.most_buffers_in_use = max(@totals.most_buffers_in_use, @receiver.buffers_in_use())
    if not @losses.chance(@options.loss) {
      @replies.push_back(Reply { arrival: @now + @options.delay, report: reception.report })
    }

    if reception.frame is some(frame) {
      @totals.frames += 1
      @totals.payload_bytes += frame.payload.size
      frames.push(frame)
    }
  }
}

fn Hop.land_replies(edit self) {
  while @replies.first() is some(reply) and reply.arrival <= @now {
    // A report on a poll can be rejected as out of date, once a large window has moved on.
    @sender.hear_report(reply.report) catch _ {}
    _ = @replies.pop_front()
  }
}

fn airtime(options: Options, symbols: Int) -> Duration {
  (symbols * 1_000_000).ceil_div(options.symbols_per_second) * 1us
}
