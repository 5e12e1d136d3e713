// Checks that a link of frames soon carries what it can in a storm, however that began: with a
// sudden or a gradual fall, with an outage, or with any mix of those.
import cores
import random
import ../harq { Settings }
import ../hop { Hop, Options }
import ../testing/check { check }
import ../testing/storm { Storm, onset }
import ../testing/traffic { clear_db, run_full, settled_hop, tick }

// How many frames are delivered in each 10 s, from 20 s to 80 s after the storm begins.
fn frames_in_storm(max_payload: Int, options: Options, storm: Storm) -> List<Int> {
  var hop = settled_hop(max_payload, options)
  while hop.now < onset + 20s { _ = run_full(edit hop, tick, storm.snr_at(hop.now)) }
  List.filled_by(6, _ => run_full(edit hop, 10s, storm.snr_db).frames)
}

fn check_falls(seed: Int) {
  for buffers in [1, 2, 8] {
    for fall in [0s, 1s] {
      counts = frames_in_storm(1024, Options { buffers, seed }, Storm { snr_db: -4.0, fall })
      check(
        counts.all(count => count >= 320),
        "{counts} frames are enough for {buffers} buffers, after a fall of {fall}",
      )
    }
  }

  small = frames_in_storm(64, Options { buffers: 1, seed }, Storm { snr_db: -2.0 }).sum()
  check(small >= 24_000, "{small} small frames are enough for one buffer")
}

// The default hop, with the same timeout for every size of frame.
fn new_hop(max_payload: Int, buffers: Int, seed: Int) -> Hop {
  Hop.with_timeout(Settings { session: 1, max_payload }, Options { buffers, seed }, 625ms)
}

// Loses every message for some time.
fn run_outage(edit hop: Hop, time: Duration) {
  hop.set_loss(1.0)
  _ = run_full(edit hop, time, clear_db)
  hop.set_loss(0.0)
}

fn check_outage(outage: Duration, buffers: Int, least_frames: Int, seed: Int) {
  var hop = new_hop(1500, buffers, seed)
  _ = run_full(edit hop, 20s, clear_db)
  run_outage(edit hop, outage)
  _ = run_full(edit hop, 8s, -7.0)
  rate = hop.sender.code_rate()
  _ = run_full(edit hop, 12s - outage, -7.0)
  frames = run_full(edit hop, 60s, -7.0).frames

  check(rate < 0.4, "a rate of {rate} shows a storm, with {buffers} buffers after {outage} out")
  check(frames >= least_frames, "{frames} frames are enough for {buffers} buffers after {outage}")
  check(not hop.has_rejected_report(), "every report is accepted")
}

// Runs up to 6 s of whatever may come before a storm: falls, dropouts, outages and clear spells.
fn run_onset(edit hop: Hop, storm_db: F64, edit rng: random.Rng) {
  var snr_db = clear_db
  for _ in 0..rng.below(5) {
    ticks = 1 + rng.below(150)
    match rng.below(4) {
      0 => _ = run_full(edit hop, tick * ticks.ceil_div(5), -30.0)
      1 => run_outage(edit hop, tick * ticks)
      2 => _ = run_full(edit hop, tick * ticks, clear_db)
      else => {
        step_db = rng.float() * (storm_db - snr_db) / F64(ticks)
        for _ in 0..ticks {
          snr_db += step_db
          _ = run_full(edit hop, tick, snr_db)
        }
      }
    }
  }
}

// Compares a link that meets a storm with one that has only ever known that weather. That one
// learns it a frame at a time, so nothing has gone wrong for it.
fn check_any_onset(seed: Int) {
  var rng = random.new(seed)
  max_payload = [64, 256, 1024, 1500][rng.below(4)]
  buffers = [1, 2, 8, 30][rng.below(4)]
  storm_db = 3.0 - 11.0 * rng.float()

  var native = new_hop(max_payload, buffers, seed)
  for _ in 0..100 {
    _ = native.send("traffic")
    _ = native.run(10s, storm_db)
  }

  _ = run_full(edit native, 5s, storm_db)
  possible = run_full(edit native, 30s, storm_db).frames

  var hop = new_hop(max_payload, buffers, seed)
  _ = run_full(edit hop, 10s, clear_db)
  run_onset(edit hop, storm_db, edit rng)
  _ = run_full(edit hop, 20s, storm_db)
  rates = hop.sender.code_rate() / native.sender.code_rate()
  frames = run_full(edit hop, 30s, storm_db).frames

  check(0.88 <= rates <= 1.12, "{rates} times the settled rate is near enough, with seed {seed}")

  // Even in steady weather, a few failures more or less move a count of small frames by a fifth.
  check(frames * 10 >= possible * 7, "{frames} of {possible} frames are enough, with seed {seed}")
  check(
    not hop.has_rejected_report() and not native.has_rejected_report(),
    "every report is accepted",
  )
}

fn main() {
  _ = cores.map([1, 2, 3], seed => {
    check_falls(seed)
    for outage in [1s, 3s] {
      check_outage(outage, buffers: 8, least_frames: 320, seed)
      check_outage(outage, buffers: 2, least_frames: 70, seed)
    }
  })

  // The last two are near -2 dB with one buffer, where a rebuilt frame only just fails.
  _ = cores.map(List.filled_by(40, seed => seed) + [190, 347], seed => check_any_onset(seed))
}
