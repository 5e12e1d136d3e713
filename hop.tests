import ./testing/traffic { Tally, run_full, settled_hop }

const link = Settings { session: 1, max_payload: 64, window: 8 }

test "a frame takes its airtime and the delay to arrive, and as long again to be settled" {
  var hop = Hop.new(link, Options { symbols_per_second: 1000, header_symbols: 48, delay: 1s })
  _ = hop.send("hello")

  // Its first installment is 18 rows of 64 bits, so with the header it takes 1.2 s to send.
  expect hop.run(2199ms, 10.0).is_empty()
  expect hop.run(2ms, 10.0) == [Frame { serial: 0, payload: copy "hello".bytes }]
  expect hop.run(998ms, 10.0).is_empty() and not hop.sender.is_idle()
  expect hop.run(1h, 10.0).is_empty() and hop.sender.is_idle()
  expect hop.totals == Totals { symbols: 1200, installments: 1, frames: 1, payload_bytes: 5 }
}

test "every frame gets through losses, a blackout and a deep fade, with two buffers" {
  seed = each(0..8)
  var hop = Hop.new(link, Options { loss: 0.2, buffers: 2, seed })
  for serial in 0..8 { _ = hop.send("frame {serial}") }
  expect hop.run(1s, -40.0).is_empty()

  frames = hop.run(10m, -6.0).sorted_by(frame => frame.serial)
  expect frames.map(frame => frame.payload.utf8_lossy()) == List.filled_by(8, i => "frame {i}")
  expect hop.sender.is_idle() and hop.totals.most_buffers_in_use == 2
}

test "time passes on a hop with no delay that loses everything" {
  var hop = Hop.new(link, Options { delay: 0s, loss: 1.0, header_symbols: 0 })
  _ = hop.send("lost")
  expect hop.run(1s, 10.0).is_empty() and hop.now == 1s and hop.sender.is_pending(0)
}

test "a poll that takes no airtime leaves the modem free for the next frame" {
  var hop =
    Hop.new(link, Options { symbols_per_second: 1000, header_symbols: 0, delay: 0s, loss: 1.0 })
  for _ in 0..link.window { _ = hop.send("lost") }

  // Each first installment takes 1.152 s, so the last of the eight starts at 8.064 s.
  _ = hop.run(8065ms, 10.0)
  expect hop.totals.symbols == 8 * 1152
}

// Each call of `run` wakes the hop, so this shows any moment at which it should have woken itself.
test "a run is the same however its time is cut up" {
  options = Options {
    symbols_per_second: each(2000, 1_000_000),
    delay: each(0s, 280ms),
    loss: each(0.0, 0.5, 1.0),
    header_symbols: each(u16(0), u16(352)),
    buffers: 2,
  }

  var whole = Hop.new(link, options), frames = List<Frame>()
  for serial in 0..link.window { _ = whole.send("frame {serial}") }
  var sliced = copy whole
  for _ in 0..1000 { frames.append(sliced.run(7ms, -3.0)) }
  expect whole.run(7s, -3.0) == frames and whole.totals == sliced.totals
}

// The hop only asks its sender at a deadline, after a report, or when its modem comes free.
test "an outage of any length costs one poll in each timeout, and loses no frame" (
  start_ms: u8,
  timeouts: u16,
  seed: u8,
) {
  var hop = Hop.new(link, Options { loss: 0.1, buffers: 2, seed }), frames = List<Frame>()
  for serial in 0..5 { _ = hop.send("frame {serial}") }
  frames.append(hop.run(Int(start_ms) * 10ms, -3.0))

  hop.set_loss(1.0)
  for serial in 5..8 { _ = hop.send("frame {serial}") }
  frames.append(hop.run(3s, -3.0))

  // A round trip, the longest installment and 1 ms.
  timeout = 560ms + 3512us + 1ms
  before = hop.totals
  expect hop.run(timeout * Int(timeouts), -3.0).is_empty()
  expect hop.totals.installments - before.installments == timeouts
  expect hop.totals.symbols - before.symbols == 352 * Int(timeouts)

  hop.set_loss(0.1)
  frames.append(hop.run(10m, -3.0))
  arrived = frames.sorted_by(frame => frame.serial).map(frame => frame.payload.utf8_lossy())
  expect arrived == List.filled_by(8, serial => "frame {serial}") and hop.sender.is_idle()
}

test "packets take the hold time, their frame's airtime and the delay to arrive" {
  options = Options { symbols_per_second: 1000, header_symbols: 48, delay: 1s }
  var hop = PacketHop.new(link, backlog_limit: 100, hold: 500ms, options)
  _ = hop.run(1h, 10.0)
  expect hop.offer("hello") == 0 and hop.run(499ms, 10.0).is_empty() and hop.offer("") == 1

  expect hop.run(2200ms, 10.0).is_empty()
  expect hop.run(2ms, 10.0)
    == [Packet { number: 0, payload: copy "hello".bytes }, Packet { number: 1, payload: [] }]
  expect hop.run(998ms, 10.0).is_empty() and hop.sender.confirmed() == 0
  expect hop.run(1h, 10.0).is_empty() and hop.sender.confirmed() == 2 and hop.sender.is_idle()
  expect hop.totals == Totals { symbols: 1200, installments: 1, frames: 1, payload_bytes: 5 }
}

test "a run with packets is the same however its time is cut up" {
  options = Options {
    symbols_per_second: each(2000, 1_000_000),
    loss: each(0.0, 0.5, 1.0),
    buffers: 2,
  }

  hold = each(0s, 100ms, 2s)
  var whole = PacketHop.new(Settings { ..link, window: 2 }, 1000, hold, options)
  var sliced = copy whole
  for size in [10, 200, 0, 30] {
    _ = whole.offer("x".repeat(size))
    _ = sliced.offer("x".repeat(size))
    var packets = List<Packet>()
    for _ in 0..400 { packets.append(sliced.run(7ms, -3.0)) }
    expect whole.run(2800ms, -3.0) == packets and whole.totals == sliced.totals
  }
}

test "a hop of packets counts each frame once, though lost reports bring polls for it" {
  var hop = PacketHop.new(link, 10_000, options: Options { loss: 0.3 })
  _ = hop.offer("x".repeat(20 * 64 - 2))
  expect hop.run(1h, 10.0).size == 1 and hop.totals.frames == 20 and hop.totals.installments > 30
}

test "a hop carries a packet that was too large, once its limit is raised" {
  var hop = PacketHop.new(Settings { ..link, max_payload: 100 }, backlog_limit: 200)
  packet = "x".repeat(500)
  expect hop.offer(packet) fails :too_large
  hop.set_backlog_limit(1000)
  expect hop.sender.backlog_limit() == 1000 and hop.offer(packet) == 0
  expect hop.set_backlog_limit(501) fails :below_backlog
  expect hop.run(5s, 6.0) == [Packet { number: 0, payload: copy packet.bytes }]
  expect hop.sender.confirmed() == 1
}

test "changes of limit cost no symbols, and delay no packet" {
  options = Options { loss: each(0.0, 0.3), buffers: 2 }
  var steady = PacketHop.new(Settings { ..link, window: 2 }, 1000, each(0s, 300ms), options)
  var changing = copy steady
  for size in [10, 200, 0, 30] {
    changing.set_backlog_limit(1000)
    expect changing.offer("x".repeat(size)) == steady.offer("x".repeat(size))
    for tick in 0..100 {
      changing.set_backlog_limit(changing.sender.backlog_size() + tick % 3 * 40)
      expect changing.run(50ms, -3.0) == steady.run(50ms, -3.0) and changing.totals == steady.totals
    }
  }

  expect steady.totals.payload_bytes > 0
}

// The next two tests give exact totals, so they notice any change in what a link does.
const stormy_link = Settings { ..link, window: 16 }
const stormy_options = Options { loss: 0.1, buffers: 2 }

test "a lossy hop of frames has these totals after a storm" {
  var hop = Hop.new(stormy_link, stormy_options)
  for snr_db in [6.0, -7.0, 6.0] {
    _ = run_full(edit hop, 20s, snr_db, step: 100ms, payload: "x".repeat(64))
  }

  expect hop.totals == Totals {
    symbols: 812_640,
    installments: 643,
    frames: 396,
    payload_bytes: 25_344,
    most_buffers_in_use: 2,
  }
}

test "a lossy hop of packets has these totals after a storm" {
  var hop = PacketHop.new(stormy_link, backlog_limit: 10_000, hold: 50ms, stormy_options)
  for snr_db in [6.0, -7.0, 6.0] {
    for _ in 0..200 {
      loop {
        _ = hop.offer("x".repeat(40)) catch :no_room { break }
      }

      _ = hop.run(100ms, snr_db)
    }
  }

  expect hop.sender.confirmed() == 556
  expect hop.totals == Totals {
    symbols: 798_592,
    installments: 608,
    frames: 365,
    payload_bytes: 22_240,
    most_buffers_in_use: 2,
  }
}

// The last two tests measure what frames cost on the default hop, with its window kept full.

// Runs at 6 dB, and puts random bits in place of those of every hundredth installment.
fn Hop.endure_jamming(edit self, seconds: Int) -> Tally {
  before = @totals
  var rng = random.new(1)

  // No two installments start in the same step, since a header alone takes 352 us.
  for _ in 0..4000 * seconds {
    sent = @totals.installments
    _ = run_full(edit self, 250us, 6.0, step: 250us)
    if @totals.installments > sent and @totals.installments % 100 == 0 {
      edit burst = @air.bursts[@air.bursts.size - 1]
      burst.heard = @air.channel.carry(rng.bytes(burst.heard.size / 8), 6.0)
    }
  }

  Tally.between(before, @totals)
}

test "jamming one installment in 100 adds at most 10% to the cost of a frame" {
  set_time_limit(120s)
  var hop = Hop.new(Settings { session: 1 })
  _ = hop.endure_jamming(20)
  expect hop.endure_jamming(40).cost() <= 9750
}

test "a 30 s outage costs under 2.5 million symbols, and the link is soon busy again" {
  set_time_limit(120s)
  var hop = settled_hop()
  hop.set_loss(1.0)
  expect run_full(edit hop, 30s, 6.0).symbols < 2_500_000

  hop.set_loss(0.0)
  expect run_full(edit hop, 20s, 6.0).frames >= 1263
}
