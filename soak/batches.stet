// Checks that a link does about as well when its modem hands over reports in batches.
import ../testing/check { check }
import ../testing/ends { Ends, window }
import ../testing/traffic { Tally }

// Whether a link has at least three quarters as many frames, at no more than 10% more for each.
fn keeps_up(link: Tally, other: Tally) -> Bool {
  link.frames * 4 >= other.frames * 3
    and link.symbols * other.frames * 10 <= other.symbols * link.frames * 11
}

// Each round trip carries all that the sender will give, and it's asked for more after each `batch`
// of reports. This counts the 500 round trips that follow the first 100.
fn measure(max_payload: Int, buffers: Int, snr_db: F64, batch: Int) -> Tally {
  var ends = Ends.new(max_payload, buffers)
  ends.ask()
  for trip in 1..=600 {
    if trip == 101 { ends.carried = Tally {} }

    sent = replace(edit ends.outbox, [])
    reports = sent.map(installment => ends.carry(installment, snr_db))
    ends.now += 600ms
    for together in reports.chunks(batch) {
      for report in together { ends.sender.hear_report(report) }
      ends.ask()
    }
  }

  ends.carried
}

fn main() {
  deep_fade = measure(1024, 8, -10.0, batch: window)
  check(deep_fade.frames >= 372 and deep_fade.cost() <= 107_000, "{deep_fade} will do in a fade")

  // At -7 dB some of these small frames need a buffer and some don't, so the limit moves both ways.
  for snr_db in [-10.0, -7.0, -4.0] {
    for buffers in [1, 2, 3, 8, 30, 70] {
      single = measure(64, buffers, snr_db, batch: 1)
      for batch in [5, window] {
        batched = measure(64, buffers, snr_db, batch)
        rule = "{batched} keeps up with {single}, at {snr_db} dB with {buffers} buffers"
        check(keeps_up(batched, single), rule)
      }
    }
  }
}
