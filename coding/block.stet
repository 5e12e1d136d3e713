// A block is what gets encoded: a frame's payload, zeros to fill its rows, and then one more row
// with the payload's size (2 bytes) and a checksum (6 bytes).
//
// The checksum is long because the decoder tries it on every guess, and each wrong guess is a
// chance to be fooled. It also covers the frame's identity, which isn't sent, so a block only
// passes as the frame that it was made for.
import crc
import ./code { DataRows, row_bytes }

pub type MaxPayload = Int where 1 <= it <= 65_535

// Counts a link's frames from 0, and never wraps. Only its low 16 bits are sent.
pub type Serial = Int where 0 <= it < 1 << 48

pub data FrameId { session: u32, serial: Serial }

pub fn rows_for(max_payload: MaxPayload) -> DataRows { max_payload.ceil_div(row_bytes) + 1 }

// The low 48 bits of a CRC-64.
fn checksum(id: FrameId, padded: [u8], size: u16) -> u64 {
  sum = crc.crc64(crc.crc64(0, id.session.le_bytes()), u64(id.serial).le_bytes())
  crc.crc64(crc.crc64(sum, padded), size.le_bytes()) & 0xffff_ffff_ffff
}

pub fn seal(id: FrameId, payload: [u8], edit block: [u8]) {
  require payload.size <= 65_535, payload.size + row_bytes <= block.size
  claim block.starts_with(payload) and passes_checksum(id, block, payload.size)

  end = block.size - row_bytes
  size = u16(payload.size)
  block[..size].copy_from(payload)
  block[size..end].fill(0)
  block.store_le64(end, (checksum(id, block[..end], size) << 16) | size)
}

// Whether the block's checksum passes for this frame, and its payload has this size.
pub spec fn passes_checksum(id: FrameId, block: [u8], size: Int) -> Bool {
  end = block.size - row_bytes
  0 <= size <= min(end, 65_535)
    and size == block.load_le64(end) & 0xffff
    and checksum(id, block[..end], u16(size)) == block.load_le64(end) >> 16
}

// Returns the size of the payload that the block starts with, or none if its checksum doesn't pass.
pub fn payload_size(id: FrameId, block: [u8]) -> Size? {
  require block.size >= row_bytes
  claim if result is some(size) { passes_checksum(id, block, size) }
  claim every size: Size {
    if passes_checksum(id, block, size) { result == size }
  }

  end = block.size - row_bytes
  trailer = block.load_le64(end)
  size = u16(trailer & 0xffff)
  if size <= end and checksum(id, block[..end], size) == trailer >> 16 { Int(size) } else { none }
}
