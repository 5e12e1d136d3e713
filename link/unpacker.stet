// Puts decoded frames back in order, and takes the packets out of them.
import ../coding/block { Serial }
import ./stream { PacketNumber, prefix_size }

pub data Packet { number: PacketNumber, payload: List<u8> }

pub type Unpacker {
  // The first frame that hasn't come, and the payloads of later ones that have.
  pub readonly next_frame: Size = 0,
  early: Map<Int, List<u8>> = Map(),
  // The next packet to come out, and what the frames before `next_frame` had of it and its size.
  next_packet: PacketNumber = 0,
  unfinished: List<u8> = [],
}

pub fn Unpacker.new() -> Unpacker { Unpacker {} }

// How many frames are waiting for an earlier one.
pub fn Unpacker.frames_waiting(self) -> Size { @early.size }

// Takes a frame that hasn't come before, and returns all the packets that can now come out.
pub fn Unpacker.add(edit self, serial: Serial, take payload: List<u8>) -> List<Packet> {
  @early[serial] = payload
  var packets = List<Packet>()
  while @early.swap_remove(@next_frame) is some(next) {
    @next_frame += 1
    @unfinished.extend(next)
    packets.append(take_complete(edit @unfinished, first_number: @next_packet + packets.size))
  }

  @next_packet += packets.size
  packets
}

// Removes and returns the whole packets that `stream` starts with.
fn take_complete(edit stream: List<u8>, first_number: PacketNumber) -> List<Packet> {
  var packets = List<Packet>(), at = 0
  while stream.le16(at) is some(size) and at + prefix_size + size <= stream.size {
    at += prefix_size
    packets.push(Packet { number: first_number + packets.size, payload: stream[at..at + size] })
    at += size
  }

  stream.remove_range(0, at)
  packets
}
