// Checks how the link follows storms, and what losses and a fade cost. Each storm comes after 20 s
// at 6 dB, and the sender is topped up every 10 ms.
import cores
import harq { Settings }
import harq/hop { Hop, Options, PacketHop, Totals }

const tick = 10ms
const onset = 20s
const clear_db = 6.0

// The SNR falls evenly to `snr_db`, and stays there.
data Storm { snr_db: F64, fall: Duration = 0s }

fn Storm.snr_at(self, now: Duration) -> F64 {
  if now < onset { return clear_db }
  if now >= onset + @fall { return @snr_db }
  clear_db + (@snr_db - clear_db) * (now - onset).float_seconds() / @fall.float_seconds()
}

// Keeps the window full for some time, and returns the totals at the end.
fn run_full(edit hop: Hop, time: Duration, snr_at: fn(Duration) -> F64) -> Totals {
  end = hop.now + time
  while hop.now < end {
    while hop.sender.has_room() { _ = hop.send("traffic") }
    _ = hop.run(tick, snr_at(hop.now))
  }

  hop.totals
}

// Follows README.md's advice for a storm, through two minutes of one.
fn check_packets(storm: Storm, seed: Int) {
  settings = Settings { session: 1, max_payload: 1500 }
  var hop = PacketHop.new(settings, backlog_limit: 500_000, options: Options { seed })
  var accepted_at = List<Duration>(), come_out = [0; 14]
  packet = "x".repeat(1498)
  known_by = onset + storm.fall + 8s
  while hop.now < onset + 2m {
    is_storm = hop.sender.code_rate() < 0.4
    check(is_storm or hop.now < known_by, "the rate doesn't show {storm} at {hop.now}")
    loop {
      wanted = if is_storm { 20_000 } else { 500_000 }
      hop.set_backlog_limit(max(wanted, hop.sender.backlog_size()))
      _ = hop.offer(packet) catch :no_room { break }
      accepted_at.push(hop.now)
    }

    period = hop.now.seconds() / 10
    come_out[period] += hop.run(tick, storm.snr_at(hop.now)).size
    if accepted_at.get(come_out.sum()) is some(oldest) and oldest >= known_by {
      check(hop.now - oldest < 6s, "a packet has waited since {oldest} in {storm}")
    }
  }

  check(come_out[4..].all(count => count >= 50), "{come_out} packets came out in {storm}")
}

// How many frames are delivered in each 10 s, from 20 s to 80 s after the storm begins.
fn frames_in_storm(max_payload: Int, options: Options, storm: Storm) -> List<Int> {
  var hop = Hop.new(Settings { session: 1, max_payload }, options)
  _ = run_full(edit hop, onset + 20s, now => storm.snr_at(now))
  List.filled_by(6, _ => {
    before = hop.totals.frames
    run_full(edit hop, 10s, now => storm.snr_at(now)).frames - before
  })
}

fn check_small_pools(seed: Int) {
  for buffers in [1, 2, 8] {
    for fall in [0s, 1s] {
      counts = frames_in_storm(1024, Options { buffers, seed }, Storm { snr_db: -4.0, fall })
      check(counts.all(count => count >= 320), "{buffers} buffers carried {counts} after {fall}")
    }
  }

  small = frames_in_storm(64, Options { buffers: 1, seed }, Storm { snr_db: -2.0 }).sum()
  check(small >= 24_000, "one buffer carried {small} small frames")
}

// Neither a lost message nor a fade should be taken for more than it is.
fn check_false_alarms(seed: Int) {
  for (snr_db, most) in [(6.0, 11_400), (0.0, 16_500), (-4.0, 32_700)] {
    var lossy = Hop.new(Settings { session: 1 }, Options { loss: 0.1, seed })
    before = run_full(edit lossy, 20s, _ => snr_db)
    after = run_full(edit lossy, 100s, _ => snr_db)
    cost = (after.symbols - before.symbols).ceil_div(after.frames - before.frames)
    check(cost <= most, "with losses, a frame costs {cost} symbols at {snr_db} dB")
  }

  var hop = Hop.new(Settings { session: 1 }, Options { seed })
  before = run_full(edit hop, 20s, _ => clear_db)
  _ = run_full(edit hop, 1s, _ => -30.0)
  frames = run_full(edit hop, 29s, _ => clear_db).frames - before.frames
  check(frames >= 2250, "{frames} frames were delivered around a fade")
}

fn check(holds: Bool, fault: Str) {
  if holds { return }
  Log.line("{fault}")
  panic("a check failed")
}

fn main() {
  _ = cores.map([1, 2, 3], seed => {
    check_false_alarms(seed)
    for fall in [0s, 1s, 2s, 5s, 10s] { check_packets(Storm { snr_db: -7.0, fall }, seed) }
    check_small_pools(seed)
  })
}
