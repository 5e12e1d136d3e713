// The receiving end of a link that carries packets.
import ../coding/block { Serial }
import ../coding/confidence { Confidence }
import ./pool { Capacity }
import ./receiver { Receiver, Rejected }
import ./settings { Settings, Window, for_packets }
import ./unpacker { Packet, Unpacker, are_numbered_from, payloads_of }
import ./wire { Message }

pub type PacketReceiver { window: Window, frame_receiver: Receiver, unpacker: Unpacker }
  // Each frame that's delivered is unpacked or kept, and those that are kept are within a window.
  claim every serial: Serial {
    @frame_receiver.has_delivered(serial) == (@unpacker.payload_of(serial) is not none)
  }
  claim @unpacker.has_only_frames_before(@unpacker.next_frame + @window)

// Always send the report back. The packets are all that can now come out, in order.
pub data PacketReception { report: Message, packets: List<Packet> }

// `buffers` is how many undecoded frames' evidence can be kept.
pub fn PacketReceiver.new(settings: Settings, buffers: Capacity) -> PacketReceiver {
  PacketReceiver {
    window: settings.window,
    frame_receiver: Receiver.new(for_packets(settings), buffers),
    unpacker: Unpacker.new(),
  }
}

pub spec fn PacketReceiver.is_for(self, settings: Settings) -> Bool {
  @frame_receiver.is_for(for_packets(settings))
}

// Every packet that has come out, and the payload of every frame before the first that's missing.
pub spec fn PacketReceiver.unpacked(self) -> [List<u8>] { @unpacker.unpacked }
pub spec fn PacketReceiver.payloads(self) -> [List<u8>] { @unpacker.payloads }
pub spec fn PacketReceiver.unfinished(self) -> [u8] { @unpacker.unfinished }

// Whether the frame has decoded, even if it's still waiting its turn.
pub fn PacketReceiver.has_delivered(self, serial: Serial) -> Bool {
  @frame_receiver.has_delivered(serial)
}

// How many undecoded frames have evidence in the pool.
pub fn PacketReceiver.buffers_in_use(self) -> Size { @frame_receiver.buffers_in_use() }

// How many decoded frames are waiting for an earlier one.
pub fn PacketReceiver.frames_waiting(self) -> Size {
  claim result < @window

  proof @unpacker.holds_less_than(@window)
  @unpacker.frames_waiting()
}

// Takes an installment, as `Receiver.receive` does.
pub fn PacketReceiver.receive(edit self, message: [u8], heard: [Confidence]) -> PacketReception
    fails Rejected {
  claim if succeeds {
    @unpacker.unpacked == (old @unpacker).unpacked + payloads_of(result.packets)
      and are_numbered_from((old @unpacker).unpacked.size, result.packets)
  }

  // What's unpacked is just what the frame receiver delivered, and the report is that receiver's.
  claim if succeeds {
    any Receiver.receive(_, _, _) returned reception {
      result.report == reception.report and every serial: Int {
        @unpacker.payload_of(serial)
          == if reception.frame?.serial == serial {
            reception.frame?.payload
          } else {
            (old @unpacker).payload_of(serial)
          }
      }
    }
  }

  claim if succeeds { @frame_receiver.stands_by(result.report) }
  claim every serial: Serial {
    if (old self).has_delivered(serial) { @has_delivered(serial) }
  }

  claim if fails { identical(self, old self) }
  claim never panics

  // A frame receiver only checks the one frame that's a window earlier. That would let a sender
  // that had been fooled into dropping a frame pile up later ones here without end.
  if @frame_receiver.header_in(message) is some(header)
      and header.serial >= @unpacker.next_frame + @window {
    fail :outside_window
  }

  reception = @frame_receiver.receive(message, heard)
  frame = reception.frame else return PacketReception { report: reception.report, packets: [] }
  PacketReception { report: reception.report, packets: @unpacker.add(frame.serial, frame.payload) }
}
