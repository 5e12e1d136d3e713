// Quick tests that the sender follows a storm, and doesn't take dropouts for one. The long ones are
// soak/storm_recovery.stet, for frames, and soak/storm_backlog.stet, for packets.
import ./harq { Settings }
import ./hop { Hop }
import ./testing/traffic { Tally, run_full, settled_hop }

test "the code rate follows the weather down and up again, and most frames then need one try" {
  var hop = Hop.new(Settings { session: 1, max_payload: 128, window: 16 })
  for (snr_db, low, high) in [(-3.0, 0.25, 0.4), (4.0, 0.75, 0.85)] {
    _ = run_full(edit hop, 8s, snr_db, step: 100ms)
    settled = run_full(edit hop, 3s, snr_db, step: 100ms)
    expect F64(settled.installments) / F64(settled.frames) < 1.25
    expect low < hop.sender.code_rate() < high
  }
}

test "the sender follows a lasting fall from 6 to -4 dB, and the rise after it" {
  set_time_limit(120s)
  var hop = settled_hop()
  expect run_full(edit hop, 10s, -4.0).frames >= 140
  for _ in 0..3 { expect run_full(edit hop, 10s, -4.0).frames >= 340 }
  expect run_full(edit hop, 10s, 6.0).frames >= 700
  expect run_full(edit hop, 10s, 6.0).frames >= 1080
}

// Of each `period`, the first `spell` is at `spell_db`.
data Weather { snr_db: F64, period: Duration, spell: Duration, spell_db: F64 }

fn endure(edit hop: Hop, seconds: Int, weather: Weather) -> Tally {
  before = hop.totals
  end = hop.now + seconds * 1s
  rest = weather.period - weather.spell
  while hop.now < end {
    _ = run_full(edit hop, weather.spell, weather.spell_db, step: weather.spell)
    _ = run_full(edit hop, rest, weather.snr_db, step: rest)
  }

  Tally.between(before, hop.totals)
}

test "brief clear spells don't keep the sender from following a lasting fall" {
  set_time_limit(120s)
  var hop = settled_hop()
  storm = Weather { snr_db: -4.0, period: 100ms, spell: 10ms, spell_db: 6.0 }
  expect endure(edit hop, 10, storm).frames >= 140
  expect endure(edit hop, 10, storm).frames >= 340
}

test "a 10 ms dropout once a second adds at most 10% to the cost of a frame" {
  set_time_limit(120s)
  var hop = Hop.new(Settings { session: 1 })
  dropouts = Weather { snr_db: 6.0, period: 1s, spell: 10ms, spell_db: -30.0 }
  _ = endure(edit hop, 20, dropouts)
  expect endure(edit hop, 40, dropouts).cost() <= 9750
}
