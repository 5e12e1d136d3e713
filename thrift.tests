// Tests of what the two ends spend, a round trip at a time.
import random
import ./channel { Channel }
import ./harq { Capacity, Installment, Message, Receiver, Sender, Settings }

type Ends {
  sender: Sender,
  receiver: Receiver,
  channel: Channel = Channel.new(1),
  now: Duration = 0s,
  // What the sender has handed out for the next round trip.
  outbox: List<Installment> = [],
  frames: Int = 0,
}

fn Ends.new(max_payload: Int, buffers: Capacity) -> Ends {
  settings = Settings { session: 1, max_payload, window: 64 }
  Ends { sender: Sender.new(settings, 1s), receiver: Receiver.new(settings, buffers) }
}

// Fills the window, and takes all that the sender will give.
fn Ends.ask(edit self) {
  while @sender.has_room() { _ = @sender.send("") }
  while @sender.next_installment(@now) is some(installment) { @outbox.push(installment) }
}

fn Ends.carry(edit self, installment: Installment, snr_db: F64) -> Message {
  reception = @receiver.receive(installment.header, @channel.carry(installment.bits, snr_db))
  if reception.frame is not none { @frames += 1 }
  reception.report
}

type Mishap = faded | jammed

// One frame in 100 has a mishap on each of its first few tries. Returns how many symbols go into
// the installments of 500 other frames, once the sender has settled.
fn cost_to_bystanders(snr_db: F64, mishap: Mishap, tries: Int) -> Int {
  var ends = Ends.new(128, 8), rng = random.new(2), hits = Map<Int, Int>(), symbols = 0
  while ends.frames < 1100 {
    ends.ask()
    var sent = replace(edit ends.outbox, [])
    for edit installment in sent {
      serial = installment.serial
      is_victim = serial % 100 == 0
      if not is_victim and 500 <= serial < 1000 { symbols += installment.bits.size * 8 }

      is_hit = is_victim and (hits.get(serial) else 0) < tries
      if is_hit { hits.increment(serial) }
      if is_hit and mishap is :jammed { installment.bits = rng.bytes(installment.bits.size) }
      signal_db = if is_hit and mishap is :faded { -30.0 } else { snr_db }
      ends.sender.hear_report(ends.carry(installment, signal_db))
    }
  }

  symbols
}

test "however a few frames are unlucky, and for however long, the rest cost at most 10% more" {
  set_time_limit(120s)
  snr_db = each(6.0, 3.0, 0.0, -3.0)
  mishap = each(Mishap.all)
  calm = cost_to_bystanders(snr_db, mishap, 0)
  for tries in [1, 3, 12] {
    expect cost_to_bystanders(snr_db, mishap, tries) * 100 <= calm * 110
  }
}
