// Tests of what the two ends spend, a round trip at a time.
import random
import ./harq { Message }
import ./testing/ends { Ends }

type Mishap = faded | jammed

// One frame in 100 has a mishap on each of its first few tries. Returns how many symbols go into
// the installments of 500 other frames, once the sender has settled.
fn cost_to_bystanders(snr_db: F64, mishap: Mishap, tries: Int) -> Int {
  var ends = Ends.new(128, 8), rng = random.new(2), hits = Map<Int, Int>(), symbols = 0
  while ends.carried.frames < 1100 {
    ends.ask()
    var sent = replace(edit ends.outbox, [])
    for edit installment in sent {
      serial = installment.serial
      is_victim = serial % 100 == 0
      if not is_victim and 500 <= serial < 1000 { symbols += installment.bits.size * 8 }

      is_hit = is_victim and (hits.get(serial) else 0) < tries
      if is_hit { hits.increment(serial) }
      if is_hit and mishap is :jammed { installment.bits = rng.bytes(installment.bits.size) }
      signal_db = if is_hit and mishap is :faded { -30.0 } else { snr_db }
      ends.sender.hear_report(ends.carry(installment, signal_db))
    }
  }

  symbols
}

test "however a few frames are unlucky, and for however long, the rest cost at most 10% more" {
  set_time_limit(120s)
  snr_db = each(6.0, 3.0, 0.0, -3.0)
  mishap = each(Mishap.all)
  calm = cost_to_bystanders(snr_db, mishap, 0)
  for tries in [1, 3, 12] {
    expect cost_to_bystanders(snr_db, mishap, tries) * 100 <= calm * 110
  }
}

type FewBuffers = Int where 1 <= it <= 12

// In a blackout the limit on frames in the air can't rise, so this shows if it ever fell too far.
test "a blackout leaves one frame in the air for each buffer, however the modem was timed" (
  buffers: FewBuffers,
  seed: u16,
) {
  var ends = Ends.new(8, buffers), rng = random.new(seed), reports = Deque<Message>()
  for _ in 0..60 {
    count = try rng.choice([1, rng.below(8), rng.below(64)])
    match rng.below(4) {
      0 => for _ in 0..count {
        ends.fill_window()
        if ends.sender.next_installment(ends.now) is some(next) { ends.outbox.push(next) }
      }
      1 => for _ in 0..min(count, ends.outbox.size) {
        installment = ends.outbox.remove(0)
        if rng.chance(0.05) { continue }
        report = ends.carry(installment, if rng.chance(0.1) { 10.0 } else { -40.0 })
        if not rng.chance(0.05) { reports.push_back(report) }
      }
      2 => for _ in 0..count {
        if reports.pop_front() is some(report) { ends.sender.hear_report(report) }
      }
      else => ends.now += count * 300ms
    }
  }

  for report in reports { ends.sender.hear_report(report) }
  for _ in 0..8 {
    ends.now += 600ms
    for installment in replace(edit ends.outbox, []) {
      ends.sender.hear_report(ends.carry(installment, -40.0))
      ends.ask()
    }

    ends.ask()
  }

  expect ends.outbox.size == buffers
}
