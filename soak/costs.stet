// Checks that on a steady hop, a frame costs at most 3% more than its benchmark.
import harq { Settings }
import harq/hop { Hop }
import ../testing/check { check }
import ../testing/traffic { run_full }

// An SNR in dB, and the symbols that a frame has been measured to cost there, with its headers.
const benchmarks = [
  (6.0, 8862),
  (5.0, 9014),
  (4.0, 9381),
  (3.0, 9961),
  (2.0, 10_802),
  (1.0, 12_062),
  (0.0, 13_839),
  (-1.0, 16_004),
  (-2.0, 19_142),
  (-3.0, 22_838),
  (-4.0, 27_831),
  (-5.0, 34_190),
  (-6.0, 41_354),
  (-7.0, 48_448),
  (-8.0, 62_831),
  (-9.0, 75_810),
  (-10.0, 96_159),
]

fn main() {
  for (snr_db, benchmark) in benchmarks {
    var hop = Hop.new(Settings { session: 1 })
    _ = run_full(edit hop, 20s, snr_db)
    cost = run_full(edit hop, 40s, snr_db).cost()
    check(cost * 100 <= benchmark * 103, "{cost} symbols is near the benchmark for {snr_db} dB")
  }
}
