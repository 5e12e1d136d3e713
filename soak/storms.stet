// Checks how the link follows storms, and what losses and a fade cost. Each storm comes after 20 s
// at 6 dB, and the sender is topped up every 10 ms.
import cores
import harq { Settings }
import harq/hop { Hop, Options, PacketHop }
import ../testing/check { check }
import ../testing/traffic { clear_db, run_full, settled_hop, tick }

const onset = 20s

// The SNR falls evenly to `snr_db`, and stays there.
data Storm { snr_db: F64, fall: Duration = 0s }

fn Storm.snr_at(self, now: Duration) -> F64 {
  if now < onset { return clear_db }
  if now >= onset + @fall { return @snr_db }
  clear_db + (@snr_db - clear_db) * (now - onset).float_seconds() / @fall.float_seconds()
}

// Follows README.md's advice for a storm, through two minutes of one.
fn check_packets(storm: Storm, seed: Int) {
  settings = Settings { session: 1, max_payload: 1500 }
  var hop = PacketHop.new(settings, backlog_limit: 500_000, options: Options { seed })
  var accepted_at = List<Duration>(), come_out = [0; 14]
  packet = "x".repeat(1498)
  known_by = onset + storm.fall + 8s
  while hop.now < onset + 2m {
    is_storm = hop.sender.code_rate() < 0.4
    check(is_storm or hop.now < known_by, "the rate shows {storm} at {hop.now}")
    loop {
      wanted = if is_storm { 20_000 } else { 500_000 }
      hop.set_backlog_limit(max(wanted, hop.sender.backlog_size()))
      _ = hop.offer(packet) catch :no_room { break }
      accepted_at.push(hop.now)
    }

    period = hop.now.seconds() / 10
    come_out[period] += hop.run(tick, storm.snr_at(hop.now)).size
    if accepted_at.get(come_out.sum()) is some(oldest) and oldest >= known_by {
      check(hop.now - oldest < 6s, "a packet from {oldest} waits under 6 s in {storm}")
    }
  }

  check(come_out[4..].all(count => count >= 50), "{come_out} packets are enough for {storm}")
}

// How many frames are delivered in each 10 s, from 20 s to 80 s after the storm begins.
fn frames_in_storm(max_payload: Int, options: Options, storm: Storm) -> List<Int> {
  var hop = settled_hop(max_payload, options)
  while hop.now < onset + 20s { _ = run_full(edit hop, tick, storm.snr_at(hop.now)) }
  List.filled_by(6, _ => run_full(edit hop, 10s, storm.snr_db).frames)
}

fn check_small_pools(seed: Int) {
  for buffers in [1, 2, 8] {
    for fall in [0s, 1s] {
      counts = frames_in_storm(1024, Options { buffers, seed }, Storm { snr_db: -4.0, fall })
      check(
        counts.all(count => count >= 320),
        "{counts} frames are enough for {buffers} buffers, after a fall of {fall}",
      )
    }
  }

  small = frames_in_storm(64, Options { buffers: 1, seed }, Storm { snr_db: -2.0 }).sum()
  check(small >= 24_000, "{small} small frames are enough for one buffer")
}

// Neither a lost message nor a fade should be taken for more than it is.
fn check_false_alarms(seed: Int) {
  for (snr_db, most) in [(6.0, 11_400), (0.0, 16_500), (-4.0, 32_700)] {
    var lossy = Hop.new(Settings { session: 1 }, Options { loss: 0.1, seed })
    _ = run_full(edit lossy, 20s, snr_db)
    cost = run_full(edit lossy, 100s, snr_db).cost()
    check(cost <= most, "with losses at {snr_db} dB, {cost} symbols a frame is within {most}")
  }

  var hop = settled_hop(options: Options { seed })
  frames = run_full(edit hop, 1s, -30.0).frames + run_full(edit hop, 29s, clear_db).frames
  check(frames >= 2250, "{frames} frames are enough for the 30 s around a fade")
}

fn main() {
  _ = cores.map([1, 2, 3], seed => {
    check_false_alarms(seed)
    for fall in [0s, 1s, 2s, 5s, 10s] { check_packets(Storm { snr_db: -7.0, fall }, seed) }
    check_small_pools(seed)
  })
}
