// The two ends of a link, for tests that carry its messages themselves, a round trip at a time.
import harq { Capacity, Installment, Message, Receiver, Sender, Settings }
import harq/channel { Channel }
import ./traffic { Tally }

pub const window = 64
const header_symbols = 352

pub data Ends {
  sender: Sender,
  receiver: Receiver,
  channel: Channel = Channel.new(1),
  now: Duration = 0s,
  // What the sender has handed out for the next round trip.
  outbox: List<Installment> = [],
  carried: Tally = Tally {},
}

pub fn Ends.new(max_payload: Int, buffers: Capacity) -> Ends {
  settings = Settings { session: 1, max_payload, window }
  Ends { sender: Sender.new(settings, 1s), receiver: Receiver.new(settings, buffers) }
}

pub fn Ends.fill_window(edit self) {
  while @sender.has_room() { _ = @sender.send("traffic") }
}

// Fills the window, and takes all that the sender will give.
pub fn Ends.ask(edit self) {
  @fill_window()
  while @sender.next_installment(@now) is some(installment) { @outbox.push(installment) }
}

// Takes an installment to the receiver, and returns the report.
pub fn Ends.carry(edit self, installment: Installment, snr_db: F64) -> Message {
  reception = @receiver.receive(installment.header, @channel.carry(installment.bits, snr_db))
  @carried.installments += 1
  @carried.symbols += installment.bits.size * 8 + header_symbols
  if reception.frame is not none { @carried.frames += 1 }
  reception.report
}
