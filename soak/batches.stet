// Checks that a link does about as well when its modem hands over reports in batches.
import harq { Installment, Message, Receiver, Sender, Settings }
import harq/channel { Channel }

const window = 64
const header_symbols = 352

data Tally { frames: Int = 0, symbols: Int = 0 }

// Whether this has at least three quarters as many frames, at no more than 10% more for each.
fn Tally.keeps_up_with(self, other: Tally) -> Bool {
  @frames * 4 >= other.frames * 3 and @symbols * other.frames * 10 <= other.symbols * @frames * 11
}

// Each round trip carries all that the sender will give, and it's asked for more after each `batch`
// of reports. This counts the 500 round trips that follow the first 100.
fn measure(max_payload: Int, buffers: Int, snr_db: F64, batch: Int) -> Tally {
  settings = Settings { session: 1, max_payload, window }
  var sender = Sender.new(settings, 1s), receiver = Receiver.new(settings, buffers)
  var channel = Channel.new(1), outbox = List<Installment>(), tally = Tally {}
  ask(edit sender, 0s, edit outbox)
  for trip in 1..=600 {
    if trip == 101 { tally = Tally {} }

    var reports = List<Message>()
    for installment in replace(edit outbox, []) {
      reception = receiver.receive(installment.header, channel.carry(installment.bits, snr_db))
      reports.push(reception.report)
      tally.symbols += installment.bits.size * 8 + header_symbols
      if reception.frame is not none { tally.frames += 1 }
    }

    for together in reports.chunks(batch) {
      for report in together { sender.hear_report(report) }
      ask(edit sender, trip * 600ms, edit outbox)
    }
  }

  tally
}

fn ask(edit sender: Sender, now: Duration, edit outbox: List<Installment>) {
  while sender.has_room() { _ = sender.send("traffic") }
  while sender.next_installment(now) is some(installment) { outbox.push(installment) }
}

fn main() {
  deep_fade = measure(1024, 8, -10.0, batch: window)
  if deep_fade.frames < 372 or deep_fade.symbols > 107_000 * deep_fade.frames {
    panic("batches in a deep fade carried {deep_fade}")
  }

  // At -7 dB some of these small frames need a buffer and some don't, so the limit moves both ways.
  for snr_db in [-10.0, -7.0, -4.0] {
    for buffers in [1, 2, 3, 8, 30, 70] {
      single = measure(64, buffers, snr_db, batch: 1)
      for batch in [5, window] {
        batched = measure(64, buffers, snr_db, batch)
        if not batched.keeps_up_with(single) {
          panic("at {snr_db} dB with {buffers} buffers, {batched} falls behind {single}")
        }
      }
    }
  }
}
