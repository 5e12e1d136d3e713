// What a link's frames carry, when it carries packets.
//
// Packets follow one another with no gaps, each after its size in two little-endian bytes. A frame
// takes the next bytes of that stream, wherever they start and end.

pub const max_packet = 65_535
pub const prefix_size = 2

// Counts a link's packets from 0.
pub type PacketNumber = Int where it >= 0

pub spec fn with_prefix(packet: [u8]) -> [u8] {
  [u8(packet.size % 256), u8(packet.size / 256 % 256)] + packet
}

pub spec fn stream_of(packets: [List<u8>]) -> [u8] {
  packets.flat_map(packet => with_prefix(packet))
}

pub spec fn joined(payloads: [List<u8>]) -> [u8] { payloads.flat_map(payload => payload) }

pub spec fn all_fit(packets: [List<u8>]) -> Bool {
  every packet in packets { packet.size <= 65_535 }
}

// Whether these bytes stop short of the end of the packet that they begin.
pub spec fn is_unfinished(bytes: [u8]) -> Bool {
  bytes.size < 2 or bytes.size < 2 + Int(bytes[0]) + 256 * Int(bytes[1])
}

// Whether the first `count` packets end within the first `frames` frames.
pub spec fn end_within(packets: [List<u8>], count: Int, payloads: [List<u8>], frames: Int) -> Bool {
  0 <= count <= packets.size
    and 0 <= frames <= payloads.size
    and stream_of(packets[..count]).size <= joined(payloads[..frames]).size
}

// A stream can only be read in one way. Whatever packets are read from the start of it are the ones
// that were written, and they include each one that ends within the bytes that were read.
pub proof fn streams_read_back(written: [List<u8>], found: [List<u8>], rest: [u8], count: Int) {
  require all_fit(written), all_fit(found), is_unfinished(rest)
  require (stream_of(found) + rest).is_prefix_of(stream_of(written))
  require 0 <= count <= written.size
  require stream_of(written[..count]).size <= stream_of(found).size + rest.size
  claim found.is_prefix_of(written) and count <= found.size
  decreases written.size

  if written.size > 0 {
    prove stream_of(written) == with_prefix(written[0]) + stream_of(written[1..])
    if count > 0 {
      prove stream_of(written[..count])
        == with_prefix(written[0]) + stream_of(written[1..][..count - 1])
    }
  }

  if found.size > 0 {
    prove stream_of(found) == with_prefix(found[0]) + stream_of(found[1..])
    prove written.size > 0
    prove stream_of(found)[0] == stream_of(written)[0]
      and stream_of(found)[1] == stream_of(written)[1]
    prove found[0].size == written[0].size
    prove with_prefix(found[0]) == with_prefix(written[0])
    prove found[0] == written[0]
    streams_read_back(written[1..], found[1..], rest, max(count - 1, 0))
  }
}
