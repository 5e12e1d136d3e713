// Sends the smallest and largest frames, and sizes between, over a lossy hop in good and bad
// weather.
import harq { Settings }
import random
import harq/hop { Hop, Options }
import ../testing/check { check }

const frames = 12

fn carry_all(max_payload: Int, snr_db: F64) {
  var hop = Hop.new(Settings { session: 1, max_payload }, Options { loss: 0.1, buffers: 2 })
  var rng = random.new(max_payload)
  payloads = List.filled_by(frames, i => rng.bytes(if i == 0 { 0 } else { max_payload }))
  for payload in payloads { _ = hop.send(payload) }

  arrived = hop.run(1h, snr_db).sorted_by(frame => frame.serial).map(frame => frame.payload)
  is_done = arrived == payloads and hop.sender.is_idle()
  check(is_done, "every frame of {max_payload} bytes arrives at {snr_db} dB")
}

fn main() {
  for max_payload in [1, 8, 9, 100, 1500, 9000, 65_535] {
    for snr_db in [8.0, -2.0, -9.0] { carry_all(max_payload, snr_db) }
  }
}
