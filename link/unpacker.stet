// Puts decoded frames back in order, and takes the packets out of them.
import ../coding/block { Serial }
import ./stream { PacketNumber, all_fit, is_unfinished, joined, prefix_size, stream_of }

pub data Packet { number: PacketNumber, payload: List<u8> }

pub type Unpacker {
  // The first frame that hasn't come, and the payloads of later ones that have.
  pub readonly next_frame: Size = 0,
  early: Map<Int, List<u8>> = Map(),
  // The next packet to come out, and what the frames before `next_frame` had of it and its size.
  next_packet: PacketNumber = 0,
  pub readonly unfinished: List<u8> = [],
  // The payloads of the frames before `next_frame`, and the packets that have come out.
  pub readonly payloads: ProofOnly<List<List<u8>>> = proof_only([]),
  pub readonly unpacked: ProofOnly<List<List<u8>>> = proof_only([]),
}
  // Each byte of those frames has come out, in order, unless its packet is unfinished.
  claim joined(@payloads) == stream_of(@unpacked) + @unfinished
  claim is_unfinished(@unfinished) and all_fit(@unpacked)
  claim @payloads.size == @next_frame and @unpacked.size == @next_packet
  claim every serial, payload in @early {
    @next_frame < serial < 1 << 48 and payload.size <= 65_535
  }

  // So the packets' numbers can't overflow.
  claim 2 * @next_packet + @unfinished.size <= 65_535 * @next_frame and @next_frame <= 1 << 48

// What the frame's payload was, if it has come.
pub spec fn Unpacker.payload_of(self, serial: Int) -> List<u8>? {
  if serial < @next_frame { @payloads.get(serial) } else { @early.get(serial) }
}

pub spec fn Unpacker.has_only_frames_before(self, end: Int) -> Bool {
  every serial, _ in @early { serial < end }
}

pub proof fn Unpacker.holds_less_than(self, window: Int) {
  require window >= 1, @has_only_frames_before(@next_frame + window)
  claim @frames_waiting() < window

  pigeonhole_in_range(@early.keys(), serial => serial, @next_frame + 1, @next_frame + window)
}

pub spec fn payloads_of(packets: [Packet]) -> [List<u8>] { packets.map(packet => packet.payload) }

pub spec fn are_numbered_from(first: Int, packets: [Packet]) -> Bool {
  every i, packet in packets { packet.number == first + i }
}

pub fn Unpacker.new() -> Unpacker { Unpacker {} }

// How many frames are waiting for an earlier one.
pub fn Unpacker.frames_waiting(self) -> Size { @early.size }

// Takes a frame that hasn't come before, and returns all the packets that can now come out.
pub fn Unpacker.add(edit self, serial: Serial, take payload: List<u8>) -> List<Packet> {
  proved require @payload_of(serial) is none and payload.size <= 65_535
  claim every other: Int {
    @payload_of(other)
      == if other == serial { some(old payload) } else { (old self).payload_of(other) }
  }

  claim @unpacked == old @unpacked + payloads_of(result)
  claim are_numbered_from((old @unpacked).size, result)
  claim @next_frame >= old @next_frame
  claim every end: Int {
    if serial < end and (old self).has_only_frames_before(end) { @has_only_frames_before(end) }
  }

  claim never panics

  @early[serial] = payload
  var packets = List<Packet>()
  while @early.swap_remove(@next_frame) is some(next) {
    invariant joined(@payloads) == stream_of(@unpacked + payloads_of(packets)) + @unfinished
    invariant is_unfinished(@unfinished) and all_fit(payloads_of(packets))
    invariant are_numbered_from(@next_packet, packets)
    invariant @payloads.size == @next_frame and old @next_frame <= @next_frame <= 1 << 48
    invariant every later, bytes in @early {
      @next_frame <= later < 1 << 48 and bytes.size <= 65_535
    }

    invariant 2 * (@next_packet + packets.size) + @unfinished.size <= 65_535 * @next_frame
    invariant every other: Int {
      (if other < @next_frame { @payloads.get(other) } else { @early.get(other) })
        == if other == serial { some(old payload) } else { (old self).payload_of(other) }
    }

    decreases @early.size

    @payloads = proof_only(@payloads + [next])
    @next_frame += 1
    @unfinished.extend(next)
    packets.append(take_complete(edit @unfinished, first_number: @next_packet + packets.size))
  }

  @unpacked = proof_only(@unpacked + payloads_of(packets))
  @next_packet += packets.size
  packets
}

// Removes and returns the whole packets that `stream` starts with.
fn take_complete(edit stream: List<u8>, first_number: PacketNumber) -> List<Packet> {
  claim old stream == stream_of(payloads_of(result)) + stream and is_unfinished(stream)
  claim all_fit(payloads_of(result)) and are_numbered_from(first_number, result)
  claim 2 * result.size + stream.size <= (old stream).size

  var packets = List<Packet>(), at = 0
  while stream.le16(at) is some(size) and at + prefix_size + size <= stream.size {
    invariant 2 * packets.size <= at <= stream.size
    invariant stream[..at] == stream_of(payloads_of(packets))
    invariant all_fit(payloads_of(packets)) and are_numbered_from(first_number, packets)
    decreases stream.size - at

    at += prefix_size
    packets.push(Packet { number: first_number + packets.size, payload: stream[at..at + size] })
    at += size
  }

  stream.remove_range(0, at)
  packets
}
