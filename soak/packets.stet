// Checks what packets cost on the simulated hop, and that they all get across a bad one.
import harq { Packet, Settings }
import random
import harq/hop { Options, PacketHop }
import ../testing/check { check }

const backlog_limit = 100_000

// The bits of packet that each symbol carries at 6 dB, with packets of these sizes over and over.
fn efficiency(sizes: [Int]) -> F64 {
  var hop = PacketHop.new(Settings { session: 1, max_payload: 1500, window: 1024 }, backlog_limit)
  var accepted = 0, before = hop.totals
  for tick in 0..600 {
    if tick == 200 { before = hop.totals }
    loop {
      _ = hop.offer(List.filled(sizes[accepted % sizes.size], u8(accepted % 256))) catch :no_room {
        break
      }

      accepted += 1
    }

    _ = hop.run(100ms, 6.0)
  }

  bytes = hop.totals.payload_bytes - before.payload_bytes
  F64(8 * bytes) / F64(hop.totals.symbols - before.symbols)
}

// Sends the packets at 2 dB with losses and two buffers, and with 30 s at -30 dB once half have
// been accepted. Returns how many frames they took.
fn cross_bad_hop(settings: Settings, payloads: [List<u8>]) -> Int {
  var hop = PacketHop.new(settings, backlog_limit, options: Options { loss: 0.1, buffers: 2 })
  var accepted = 0, received = List<Packet>(), fade_ends: Duration? = none
  while accepted < payloads.size or not hop.sender.is_idle() {
    while accepted < payloads.size {
      _ = hop.offer(payloads[accepted]) catch :no_room { break }
      accepted += 1
    }

    if fade_ends is none and 2 * accepted >= payloads.size { fade_ends = hop.now + 30s }
    is_fading = fade_ends is some(end) and hop.now < end
    received.append(hop.run(100ms, if is_fading { -30.0 } else { 2.0 }))
    check(hop.sender.confirmed() <= received.size, "no packet is confirmed before it comes out")
    check(hop.receiver.frames_waiting() < settings.window, "less than a window of frames waits")
    check(hop.now < 100h, "the link keeps moving")
  }

  sent = List.filled_by(payloads.size, number => Packet { number, payload: payloads[number] })
  check(received == sent, "each packet comes out once, unchanged and in order")
  check(hop.sender.confirmed() == sent.size, "every packet is confirmed")
  hop.totals.frames
}

fn main() {
  small = efficiency([40])
  mixed = efficiency([40, 40, 40, 40, 40, 40, 40, 576, 576, 576, 576, 1500])
  Console.print(
    "bits a symbol: {small.to_fixed(3)} for small packets, {mixed.to_fixed(3)} for a mix"
  )
  check(small >= 0.88 and mixed >= 0.92, "packets are about as cheap as full frames")

  var rng = random.new(1)
  drawn = List.filled_by(2000, _ => rng.bytes(rng.below(3001)))
  for max_payload in [100, 1500] {
    _ = cross_bad_hop(Settings { session: 1, max_payload, window: 1024 }, drawn)
  }

  frames = cross_bad_hop(Settings { session: 1, max_payload: 8, window: 1024 }, drawn[..400])
  check(frames > 65_536, "the frame number has wrapped")

  // The largest and smallest packets, in the largest and smallest frames and windows.
  extremes = [65_535, 0, 65_535, 1].map(size => rng.bytes(size))
  for (max_payload, window) in [(1, 32_767), (65_535, 1), (65_535, 32_767)] {
    _ = cross_bad_hop(Settings { session: 1, max_payload, window }, extremes)
  }
}
