import harq { PacketReceiver, PacketSender, Settings }
import harq/channel { Channel }

fn main() {
  settings = Settings { session: 1, max_payload: 32 }
  var sender = PacketSender.new(settings, timeout: 700ms, backlog_limit: 100_000, hold: 50ms)
  var receiver = PacketReceiver.new(settings, buffers: 8)
  var channel = Channel.new(seed: 1)

  var now = 0s
  for text in ["Wind NW.", "The sea ice is safe as far as the point.", "Over."] {
    _ = sender.offer(text, now)
  }

  while not sender.is_idle() {
    installment = sender.next_installment(now) else {
      now = sender.next_deadline() else now
      continue
    }

    Console.print("{now}: sent frame {installment.serial}")
    heard = channel.carry(installment.bits, snr_db: 6.0)
    reception = receiver.receive(installment.header, heard) catch _ { continue }
    for packet in reception.packets {
      Console.print("packet {packet.number}: {packet.payload.utf8_lossy()}")
    }

    sender.hear_report(reception.report) catch _ { continue }
  }

  Console.print("{sender.confirmed()} packets confirmed")
}
