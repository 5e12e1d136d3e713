// Checks what frames cost on a steady hop, with lost messages, and around a fade.
import cores
import harq { Settings }
import harq/hop { Hop, Options }
import ../testing/check { check }
import ../testing/traffic { clear_db, run_full, settled_hop }

// An SNR in dB, and the symbols that a frame has been measured to cost there, with its headers.
const benchmarks = [
  (6.0, 8862),
  (5.0, 9014),
  (4.0, 9381),
  (3.0, 9961),
  (2.0, 10_802),
  (1.0, 12_062),
  (0.0, 13_839),
  (-1.0, 16_004),
  (-2.0, 19_142),
  (-3.0, 22_838),
  (-4.0, 27_831),
  (-5.0, 34_190),
  (-6.0, 41_354),
  (-7.0, 48_448),
  (-8.0, 62_831),
  (-9.0, 75_810),
  (-10.0, 96_159),
]

// A frame may cost at most 3% more than its benchmark.
fn check_steady_costs() {
  for (snr_db, benchmark) in benchmarks {
    var hop = Hop.new(Settings { session: 1 })
    _ = run_full(edit hop, 20s, snr_db)
    cost = run_full(edit hop, 40s, snr_db).cost()
    check(cost * 100 <= benchmark * 103, "{cost} symbols is near the benchmark for {snr_db} dB")
  }
}

// Neither a lost message nor a fade should be taken for more than it is.
fn check_false_alarms(seed: Int) {
  for (snr_db, most) in [(6.0, 11_400), (0.0, 16_500), (-4.0, 32_700)] {
    var lossy = Hop.new(Settings { session: 1 }, Options { loss: 0.1, seed })
    _ = run_full(edit lossy, 20s, snr_db)
    cost = run_full(edit lossy, 100s, snr_db).cost()
    check(cost <= most, "with losses at {snr_db} dB, {cost} symbols a frame is within {most}")
  }

  var hop = settled_hop(options: Options { seed })
  frames = run_full(edit hop, 1s, -30.0).frames + run_full(edit hop, 29s, clear_db).frames
  check(frames >= 2250, "{frames} frames are enough for the 30 s around a fade")
}

fn main() {
  check_steady_costs()
  _ = cores.map([1, 2, 3], seed => check_false_alarms(seed))
}
