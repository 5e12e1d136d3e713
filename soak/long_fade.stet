// Checks that follow-ups of the largest frame keep growing in a long fade, well past the 65,535
// rows that a report can count.
import harq { Receiver, Sender, Settings }
import ../testing/check { check }

fn main() {
  settings = Settings { session: 1, max_payload: 65_535, window: 1 }
  var sender = Sender.new(settings, 1s), receiver = Receiver.new(settings, 1), arrived = 0
  _ = sender.send("traffic")
  while arrived < 400_000 {
    installment = sender.next_installment(0s) else panic("the sender has stalled")
    rows = installment.bits.size / 8
    check(rows >= min(arrived / 8, 40_965), "{rows} rows is enough of a follow-up to {arrived}")

    sender.hear_report(receiver.receive(installment.header, List.filled(rows * 64, i8(0))).report)
    arrived += rows
  }
}
