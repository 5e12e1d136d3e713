// Checks that it doesn't matter for long how a storm began. The link here is like the default hop,
// but it can also lose every message for a time.
import cores
import harq { Confidence, Message, Receiver, Sender, Settings }
import random
import harq/channel { Channel }

const tick = 10ms
const delay = 280ms
const header_symbols = 352
const clear_db = 6.0

data Sky { snr_db: F64, is_out: Bool = false }
data Burst { arrival: Duration, header: Message, heard: List<Confidence> }
data Reply { arrival: Duration, report: Message }

type Link {
  sender: Sender,
  receiver: Receiver,
  channel: Channel,
  now: Duration = 0s,
  modem_free_at: Duration = 0s,
  bursts: Deque<Burst> = Deque(),
  replies: Deque<Reply> = Deque(),
  frames: Int = 0,
}

fn Link.new(max_payload: Int, buffers: Int, seed: Int) -> Link {
  settings = Settings { session: 1, max_payload }
  Link {
    sender: Sender.new(settings, 625ms),
    receiver: Receiver.new(settings, buffers),
    channel: Channel.new(seed),
  }
}

fn Link.run(edit self, time: Duration, sky: Sky) {
  end = @now + time
  while @now < end {
    while @bursts.first()?.arrival == @now and @bursts.pop_front() is some(burst) {
      reception = @receiver.receive(burst.header, burst.heard)
      if reception.frame is not none { @frames += 1 }
      reply = Reply { arrival: @now + delay, report: reception.report }
      if not sky.is_out { @replies.push_back(reply) }
    }

    while @replies.first()?.arrival == @now and @replies.pop_front() is some(reply) {
      @sender.hear_report(reply.report)
    }

    if @modem_free_at <= @now and @sender.next_installment(@now) is some(sent) {
      @modem_free_at = @now + (sent.bits.size * 8 + header_symbols) * 1us
      if not sky.is_out {
        heard = @channel.carry(sent.bits, sky.snr_db)
        @bursts.push_back(Burst { arrival: @modem_free_at + delay, header: sent.header, heard })
      }
    }

    sender_at = if @modem_free_at > @now { some(@modem_free_at) } else { @sender.next_deadline() }
    events = [sender_at, @bursts.first()?.arrival, @replies.first()?.arrival, end]
    @now = events.filter_map(event => event).min() else end
  }
}

// Keeps the window full for some time, and returns how many frames were delivered.
fn Link.run_full(edit self, time: Duration, sky: Sky) -> Int {
  before = @frames
  end = @now + time
  while @now < end {
    while @sender.has_room() { _ = @sender.send("traffic") }
    @run(tick, sky)
  }

  @frames - before
}

fn check_outage(outage: Duration, buffers: Int, least_frames: Int, seed: Int) {
  var link = Link.new(1500, buffers, seed)
  storm = Sky { snr_db: -7.0 }
  _ = link.run_full(20s, Sky { snr_db: clear_db })
  _ = link.run_full(outage, Sky { ..storm, is_out: true })
  _ = link.run_full(8s, storm)
  rate = link.sender.code_rate()
  _ = link.run_full(12s - outage, storm)
  frames = link.run_full(60s, storm)
  if rate >= 0.4 or frames < least_frames {
    Log.line("{buffers} buffers had a rate of {rate} after {outage} out, and carried {frames}")
    panic("the link is slow to follow a storm that begins with an outage")
  }
}

// Runs up to 6 s of whatever may come before a storm: falls, dropouts, outages and clear spells.
fn Link.run_onset(edit self, storm_db: F64, edit rng: random.Rng) {
  var snr_db = clear_db
  for _ in 0..rng.below(5) {
    ticks = 1 + rng.below(150)
    match rng.below(4) {
      0 => _ = @run_full(tick * ticks.ceil_div(5), Sky { snr_db: -30.0 })
      1 => _ = @run_full(tick * ticks, Sky { snr_db, is_out: true })
      2 => _ = @run_full(tick * ticks, Sky { snr_db: clear_db })
      else => {
        step_db = rng.float() * (storm_db - snr_db) / F64(ticks)
        for _ in 0..ticks {
          snr_db += step_db
          _ = @run_full(tick, Sky { snr_db })
        }
      }
    }
  }
}

// Compares a link that meets a storm with one that has only ever known that weather. That one
// learns it a frame at a time, so nothing has gone wrong for it.
fn check_any_onset(seed: Int) {
  var rng = random.new(seed)
  max_payload = [64, 256, 1024, 1500][rng.below(4)]
  buffers = [1, 2, 8, 30][rng.below(4)]
  storm = Sky { snr_db: 3.0 - 11.0 * rng.float() }

  var native = Link.new(max_payload, buffers, seed)
  for _ in 0..100 {
    _ = native.sender.send("traffic")
    native.run(10s, storm)
  }

  _ = native.run_full(5s, storm)
  possible = native.run_full(30s, storm)

  var link = Link.new(max_payload, buffers, seed)
  _ = link.run_full(10s, Sky { snr_db: clear_db })
  link.run_onset(storm.snr_db, edit rng)
  _ = link.run_full(20s, storm)
  rates = link.sender.code_rate() / native.sender.code_rate()
  frames = link.run_full(30s, storm)

  // Even in steady weather, a few failures more or less move a count of small frames by a fifth.
  if not (0.88 <= rates <= 1.12) or frames * 10 < possible * 7 {
    Log.line("seed {seed} had {rates} times the rate, and {frames} of {possible} frames")
    panic("a link is still behind, 20 s into a storm")
  }
}

fn main() {
  for seed in 1..=3 {
    for outage in [1s, 3s] {
      check_outage(outage, buffers: 8, least_frames: 320, seed)
      check_outage(outage, buffers: 2, least_frames: 70, seed)
    }
  }

  // The last two are near -2 dB with one buffer, where a rebuilt frame only just fails.
  _ = cores.map(List.filled_by(40, seed => seed) + [190, 347], seed => check_any_onset(seed))
}
