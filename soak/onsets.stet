// Checks that it doesn't matter for long how a storm began. The link here is like the default hop,
// but it can also lose every message for a time.
import harq { Confidence, Message, Receiver, Sender, Settings }
import harq/channel { Channel }

const tick = 10ms
const delay = 280ms
const header_symbols = 352
const clear_db = 6.0

data Sky { snr_db: F64, is_out: Bool = false }
data Burst { arrival: Duration, header: Message, heard: List<Confidence> }
data Reply { arrival: Duration, report: Message }

type Link {
  sender: Sender,
  receiver: Receiver,
  channel: Channel,
  now: Duration = 0s,
  modem_free_at: Duration = 0s,
  bursts: Deque<Burst> = Deque(),
  replies: Deque<Reply> = Deque(),
  frames: Int = 0,
}

fn Link.new(max_payload: Int, buffers: Int, seed: Int) -> Link {
  settings = Settings { session: 1, max_payload }
  Link {
    sender: Sender.new(settings, 625ms),
    receiver: Receiver.new(settings, buffers),
    channel: Channel.new(seed),
  }
}

fn Link.run(edit self, time: Duration, sky: Sky) {
  end = @now + time
  while @now < end {
    while @bursts.first()?.arrival == @now and @bursts.pop_front() is some(burst) {
      reception = @receiver.receive(burst.header, burst.heard)
      if reception.frame is not none { @frames += 1 }
      reply = Reply { arrival: @now + delay, report: reception.report }
      if not sky.is_out { @replies.push_back(reply) }
    }

    while @replies.first()?.arrival == @now and @replies.pop_front() is some(reply) {
      @sender.hear_report(reply.report)
    }

    if @modem_free_at <= @now and @sender.next_installment(@now) is some(sent) {
      @modem_free_at = @now + (sent.bits.size * 8 + header_symbols) * 1us
      if not sky.is_out {
        heard = @channel.carry(sent.bits, sky.snr_db)
        @bursts.push_back(Burst { arrival: @modem_free_at + delay, header: sent.header, heard })
      }
    }

    sender_at = if @modem_free_at > @now { some(@modem_free_at) } else { @sender.next_deadline() }
    events = [sender_at, @bursts.first()?.arrival, @replies.first()?.arrival, end]
    @now = events.filter_map(event => event).min() else end
  }
}

// Keeps the window full for some time, and returns how many frames were delivered.
fn Link.run_full(edit self, time: Duration, sky: Sky) -> Int {
  before = @frames
  end = @now + time
  while @now < end {
    while @sender.has_room() { _ = @sender.send("traffic") }
    @run(tick, sky)
  }

  @frames - before
}

fn check_outage(outage: Duration, buffers: Int, least_frames: Int, seed: Int) {
  var link = Link.new(1500, buffers, seed)
  storm = Sky { snr_db: -7.0 }
  _ = link.run_full(20s, Sky { snr_db: clear_db })
  _ = link.run_full(outage, Sky { ..storm, is_out: true })
  _ = link.run_full(8s, storm)
  rate = link.sender.code_rate()
  _ = link.run_full(12s - outage, storm)
  frames = link.run_full(60s, storm)
  if rate >= 0.4 or frames < least_frames {
    Log.line("{buffers} buffers had a rate of {rate} after {outage} out, and carried {frames}")
    panic("the link is slow to follow a storm that begins with an outage")
  }
}

fn main() {
  for seed in 1..=3 {
    for outage in [1s, 3s] {
      check_outage(outage, buffers: 8, least_frames: 320, seed)
      check_outage(outage, buffers: 2, least_frames: 70, seed)
    }
  }
}
