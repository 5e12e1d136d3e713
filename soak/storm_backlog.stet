// Checks README.md's advice for packets in a storm: that the code rate shows the storm, and that
// stepping the backlog's limit down keeps waits short.
import cores
import harq { Packet, Settings }
import random
import harq/hop { Options, PacketHop }
import ../testing/check { check }
import ../testing/storm { Storm, onset }
import ../testing/traffic { tick }

// Follows the advice through two minutes of a storm, which it learns of from the code rate.
fn check_advice(storm: Storm, seed: Int) {
  settings = Settings { session: 1, max_payload: 1500 }
  var hop = PacketHop.new(settings, backlog_limit: 500_000, options: Options { seed })
  var accepted_at = List<Duration>(), come_out = [0; 14]
  packet = "x".repeat(1498)
  known_by = onset + storm.fall + 8s
  while hop.now < onset + 2m {
    is_storm = hop.sender.code_rate() < 0.4
    check(is_storm or hop.now < known_by, "the rate shows {storm} at {hop.now}")
    loop {
      wanted = if is_storm { 20_000 } else { 500_000 }
      hop.set_backlog_limit(max(wanted, hop.sender.backlog_size()))
      _ = hop.offer(packet) catch :no_room { break }
      accepted_at.push(hop.now)
    }

    period = hop.now.seconds() / 10
    come_out[period] += hop.run(tick, storm.snr_at(hop.now)).size
    if accepted_at.get(come_out.sum()) is some(oldest) and oldest >= known_by {
      check(hop.now - oldest < 6s, "a packet from {oldest} waits under 6 s in {storm}")
    }
  }

  check(come_out[4..].all(count => count >= 50), "{come_out} packets are enough for {storm}")
}

// Keeps the backlog full through 10 s of clear sky, 100 s of storm and 20 s of clear sky again, and
// follows the advice. Returns the longest wait of a packet that was accepted in the storm.
fn longest_wait(storm_limit: Size) -> Duration {
  var hop = PacketHop.new(Settings { session: 1, max_payload: 1500 }, backlog_limit: 500_000)
  var rng = random.new(1), sent = List<Packet>(), received = List<Packet>()
  var storm_offers = Map<Int, Duration>(), longest = 0s
  while hop.now < 130s or not hop.sender.is_idle() {
    is_storm = 10s <= hop.now < 110s
    wanted = if is_storm { storm_limit } else { 500_000 }
    while hop.now < 130s {
      payload = rng.bytes(rng.below(1501))
      hop.set_backlog_limit(max(wanted, hop.sender.backlog_size()))
      number = hop.offer(payload) catch :no_room { break }
      check(hop.sender.backlog_size() <= wanted, "offers are held to the limit that's wanted")
      sent.push(Packet { number, payload })
      if is_storm { storm_offers[number] = hop.now }
    }

    if hop.now == 100s or hop.now == 120s {
      check(hop.sender.backlog_limit() == wanted, "the limit has followed the weather")
      check(hop.sender.backlog_size() > wanted - 1502, "all of the limit can be used")
    }

    for packet in hop.run(100ms, if is_storm { -7.0 } else { 6.0 }) {
      if storm_offers.get(packet.number) is some(time) { longest = max(longest, hop.now - time) }
      received.push(packet)
    }

    check(hop.now < 1h, "the link keeps moving")
  }

  check(received == sent, "each packet comes out once, unchanged and in order")
  longest
}

fn main() {
  fixed = longest_wait(500_000)
  lowered = longest_wait(20_000)
  Console.print("longest wait in a storm: {fixed} with a fixed limit, {lowered} with a lower one")
  check(fixed > 50s and 0s < lowered <= 6s, "a lower limit keeps a storm's packets from being late")

  _ = cores.map([1, 2, 3], seed => {
    for fall in [0s, 1s, 2s, 5s, 10s] { check_advice(Storm { snr_db: -7.0, fall }, seed) }
  })
}
