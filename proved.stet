// What's proved of the two ends together, over any history. Nothing needs to run this code.
//
// A Link holds a real sender and receiver, and every message that they've written. Its methods may
// be called in any order, so any message can be lost, duplicated, delayed or overtaken, and an
// installment can arrive with any confidences at all.
import ./harq { Capacity, Confidence, Message, Receiver, Sender, Serial, Settings, Timeout }
import ./link/wire { read_report }

pub type Link {
  settings: Settings,
  sender: Sender,
  receiver: Receiver,
  headers: List<Message> = [],
  reports: List<Message> = [],
  // The frames that the receiver's caller has been given.
  handed_over: List<Serial> = [],
}
  // No frame comes out twice.
  claim @handed_over.all_distinct(serial => serial)

  // No frame is lost. Each one that the sender took has come out, or else the sender still has it.
  claim every serial: Serial {
    if @sender.has_accepted(serial) { @sender.is_pending(serial) or @handed_over.has(serial) }
  }

  // The rest are what those rely on.
  claim @sender.is_for(@settings) and @receiver.is_for(@settings)
  claim every serial: Serial { @receiver.has_delivered(serial) == @handed_over.has(serial) }
  claim every message in @reports {
    every near: Serial {
      if read_report(@settings, message, near) is some(report)
          and report.outcome is :decoded(_) | :delivered_earlier {
        @handed_over.has(report.serial)
      }
    }
  }

pub fn Link.new(settings: Settings, timeout: Timeout, buffers: Capacity) -> Link {
  Link {
    settings,
    sender: Sender.new(settings, timeout),
    receiver: Receiver.new(settings, buffers),
  }
}

pub fn Link.send(edit self, payload: [u8]) { _ = @sender.send(payload) }

pub fn Link.transmit(edit self, now: Duration) {
  if @sender.next_installment(now) is some(sent) { @headers.push(sent.header) }
}

pub fn Link.land_installment(edit self, pick: Size, heard: [Confidence]) {
  header = @headers.get(pick) else return
  reception = @receiver.receive(header, heard)
  @reports.push(reception.report)
  if reception.frame is some(frame) { @handed_over.push(frame.serial) }
}

pub fn Link.land_report(edit self, pick: Size) {
  if @reports.get(pick) is some(report) { @sender.hear_report(report) }
}
