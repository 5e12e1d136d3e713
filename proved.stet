// What's proved of the two ends together, over any history. Nothing needs to run this code.
//
// A Link holds a real sender and receiver, and every message that they've written. Its methods may
// be called in any order, so any message can be lost, duplicated, delayed or overtaken, and an
// installment can arrive with any confidences at all.
import ./harq {
  Capacity, Confidence, HoldTime, Message, Packet, PacketReceiver, PacketSender, Receiver, Sender,
  Serial, Settings, Timeout,
}
import ./link/settings { for_packets }
import ./link/stream { joined, stream_of, streams_read_back }
import ./link/unpacker { are_numbered_from, payloads_of }
import ./link/wire { read_header, read_report }

pub type Link {
  settings: Settings,
  sender: Sender,
  receiver: Receiver,
  headers: List<Message> = [],
  reports: List<Message> = [],
  // The frames that the receiver's caller has been given.
  handed_over: List<Serial> = [],
}
  // No frame comes out twice.
  claim @handed_over.all_distinct(serial => serial)

  // No frame is lost. Each one that the sender took has come out, or else the sender still has it.
  claim every serial: Serial {
    if @sender.has_accepted(serial) { @sender.is_pending(serial) or @handed_over.has(serial) }
  }

  // The rest are what those rely on.
  claim @sender.is_for(@settings) and @receiver.is_for(@settings)
  claim every serial: Serial { @receiver.has_delivered(serial) == @handed_over.has(serial) }
  claim @receiver.newest_heard() == 0 or @sender.has_accepted(@receiver.newest_heard())
  claim every message in @headers {
    every near: Serial {
      if read_header(@settings, message, near) is some(header) {
        @sender.has_accepted(header.serial)
      }
    }
  }
  claim every message in @reports {
    every near: Serial {
      if read_report(@settings, message, near) is some(report)
          and report.outcome is :decoded(_) | :delivered_earlier {
        @handed_over.has(report.serial)
      }
    }
  }

pub fn Link.new(settings: Settings, timeout: Timeout, buffers: Capacity) -> Link {
  Link {
    settings,
    sender: Sender.new(settings, timeout),
    receiver: Receiver.new(settings, buffers),
  }
}

pub fn Link.send(edit self, payload: [u8]) { _ = @sender.send(payload) }

pub fn Link.transmit(edit self, now: Duration) {
  if @sender.next_installment(now) is some(sent) { @headers.push(sent.header) }
}

pub fn Link.land_installment(edit self, pick: Size, heard: [Confidence]) {
  header = @headers.get(pick) else return
  reception = @receiver.receive(header, heard)
  @reports.push(reception.report)
  if reception.frame is some(frame) { @handed_over.push(frame.serial) }
}

pub fn Link.land_report(edit self, pick: Size) {
  if @reports.get(pick) is some(report) { @sender.hear_report(report) }
}

// Whatever has gone before, the two ends are never out of step. The receiver accepts the sender's
// next installment, and the sender accepts the report, and forgets the frame just if it's
// delivered.
pub fn Link.can_make_round_trip(self, now: Duration, heard: [Confidence]) -> Bool {
  claim succeeds and result

  var sender = copy @sender, receiver = copy @receiver
  sent = sender.next_installment(now) else return true
  if heard.size != sent.bits.size * 8 { return true }

  // The sender only started this frame once the one a window before it had been delivered.
  spec earlier = sent.serial - @settings.window
  prove if earlier >= 0 {
    not @sender.is_pending(earlier) and receiver.has_delivered(earlier)
  }

  // So the frame is near enough to the newest one heard for its header to be read.
  prove (sent.serial - receiver.newest_heard()).abs() <= @settings.window

  reception = receiver.receive(sent.header, heard)
  sender.hear_report(reception.report)
  sender.is_pending(sent.serial) != receiver.has_delivered(sent.serial)
}

// The same, for a link that carries packets.
pub type PacketLink {
  settings: Settings,
  sender: PacketSender,
  receiver: PacketReceiver,
  headers: List<Message> = [],
  reports: List<Message> = [],
  // The packets that the sender's caller has had accepted, and that the receiver's has been given.
  accepted: List<Packet> = [],
  handed_over: List<Packet> = [],
}
  claim payloads_of(@accepted) == @sender.accepted() and are_numbered_from(0, @accepted)
  claim payloads_of(@handed_over) == @receiver.unpacked() and are_numbered_from(0, @handed_over)
  claim @sender.is_for(@settings) and @receiver.is_for(@settings)

  // No frame is lost.
  claim every serial: Serial {
    if serial < @sender.payloads().size {
      @sender.is_pending(serial) or @receiver.has_delivered(serial)
    }
  }
  claim every message in @reports {
    every near: Serial {
      if read_report(for_packets(@settings), message, near) is some(report)
          and report.outcome is :decoded(_) | :delivered_earlier {
        @receiver.has_delivered(report.serial)
      }
    }
  }

pub fn PacketLink.new(
  settings: Settings,
  timeout: Timeout,
  backlog_limit: Size,
  hold: HoldTime,
  buffers: Capacity,
) -> PacketLink {
  PacketLink {
    settings,
    sender: PacketSender.new(settings, timeout, backlog_limit, hold),
    receiver: PacketReceiver.new(settings, buffers),
  }
}

pub fn PacketLink.offer(edit self, payload: [u8], now: Duration) {
  number = @sender.offer(payload, now)
  @accepted.push(Packet { number, payload })
}

pub fn PacketLink.set_backlog_limit(edit self, limit: Size) { @sender.set_backlog_limit(limit) }

pub fn PacketLink.transmit(edit self, now: Duration) {
  if @sender.next_installment(now) is some(sent) { @headers.push(sent.header) }
}

pub fn PacketLink.land_installment(edit self, pick: Size, heard: [Confidence]) {
  header = @headers.get(pick) else return
  reception = @receiver.receive(header, heard)
  @reports.push(reception.report)
  @handed_over.extend(reception.packets)
}

pub fn PacketLink.land_report(edit self, pick: Size) {
  if @reports.get(pick) is some(report) { @sender.hear_report(report) }
}

// This assumes that each frame decoded to what was sent, which rests on its checksum.
pub proof fn packets_come_out_right(link: PacketLink) {
  require link.receiver.payloads().is_prefix_of(link.sender.payloads())

  // Packets come out once, unchanged and in order, with the numbers that they were accepted with.
  claim link.handed_over.is_prefix_of(link.accepted)

  // None is confirmed before it has come out, and none is left behind by a sender that's idle.
  claim link.sender.confirmed() <= link.handed_over.size
  claim if link.sender.is_idle() { link.handed_over == link.accepted }

  PacketLink { sender, receiver, .. } = link
  frames = receiver.payloads().size
  prove if frames < 1 << 48 { not receiver.has_delivered(frames) }
  prove sender.settled_frames() <= frames
  prove joined(sender.payloads()[..sender.settled_frames()]).size
    <= joined(receiver.payloads()).size
  prove joined(receiver.payloads()).is_prefix_of(joined(sender.payloads()))
  streams_read_back(
    sender.accepted(),
    receiver.unpacked(),
    receiver.unfinished(),
    sender.confirmed(),
  )
}
