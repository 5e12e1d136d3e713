// Carries one frame by hand, over a channel that's too noisy for its first installment.
import harq { Receiver, Sender, Settings }
import harq/channel { Channel }

fn main() {
  settings = Settings { session: 1, max_payload: 256 }
  var sender = Sender.new(settings, timeout: 700ms)
  var receiver = Receiver.new(settings, buffers: 8)
  var channel = Channel.new(seed: 1)

  _ = sender.send("The sea ice is safe as far as the point.")
  var now = 0s
  while not sender.is_idle() {
    now += 600ms
    installment = sender.next_installment(now) else continue
    Console.print("sent {installment.bits.size * 8} bits")

    // A real modem would give you these confidences. Treat a rejected message as a lost one.
    heard = channel.carry(installment.bits, snr_db: -3.0)
    reception = receiver.receive(installment.header, heard) catch _ { continue }
    if reception.frame is some(frame) { Console.print(frame.payload.utf8_lossy()) }
    sender.hear_report(reception.report) catch _ { continue }
  }
}
