// Runs a link through three wraps of the frame number, with the largest window. Each installment
// and report is also played back a whole wrap later, just as a new frame with its number is under
// way, both as it was and with a bit flipped.
import harq { Installment, Message, Receiver, Sender, Settings }
import harq/channel { Channel }
import ../testing/check { check }

const wrap = 65_536
const frames = 3 * wrap + 1000

// One frame's last installment, and the report that it was delivered.
data Echo { installment: Installment, report: Message }

fn Echo.with_flipped_bit(take self, bit: Size) -> Echo {
  @installment.header[bit / 8] ^= u8(1) << (bit % 8)
  @report[bit / 8] ^= u8(1) << (bit % 8)
  self
}

fn main() {
  settings = Settings { session: 9, max_payload: 8, window: 32_767 }
  var sender = Sender.new(settings, 1s), receiver = Receiver.new(settings, 4)
  var channel = Channel.new(1), echoes = Map<Int, Echo>()
  var queued = 0, delivered = Set<Int>(), echoes_while_buffered = 0
  while delivered.size < frames {
    while queued < frames and sender.has_room() {
      _ = sender.send(u64(queued).le_bytes())
      queued += 1
    }

    installment = sender.next_installment(0s) else panic("the sender has stalled")
    serial = installment.serial
    snr_db = if serial % 16 == 0 { -4.0 } else { 6.0 }
    reception = receiver.receive(installment.header, channel.carry(installment.bits, snr_db))

    if echoes.get(serial - wrap) is some(echo) {
      for heard in [echo, echo.with_flipped_bit(serial % 88)] {
        check(rejects(edit receiver, heard, edit channel), "an old installment is rejected")
        sender.hear_report(heard.report) catch _ {}
        check(sender.is_pending(serial), "an old report doesn't settle a new frame")
      }

      echoes_while_buffered += receiver.buffers_in_use()
    }

    sender.hear_report(reception.report)
    if reception.frame is some(frame) {
      check(frame.payload == u64(frame.serial).le_bytes(), "a frame arrives intact")
      check(not delivered.has(frame.serial), "a frame arrives once")
      delivered.add(frame.serial)
      echoes[serial] = Echo { installment, report: reception.report }
    }
  }

  check(sender.is_idle(), "the sender has finished")
  check(echoes_while_buffered > 1000, "many echoes came while their number had a buffer")
}

fn rejects(edit receiver: Receiver, echo: Echo, edit channel: Channel) -> Bool {
  heard = channel.carry(echo.installment.bits, 20.0)
  _ = receiver.receive(echo.installment.header, heard) catch e { return e is :bad_header }
  false
}
