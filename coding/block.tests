fn sealed(id: FrameId, payload: [u8]) -> List<u8> {
  var block = List.filled(rows_for(max(payload.size, 20)) * 8, u8(0xee))
  seal(id, payload, edit block)
  block
}

test rows_for {
  1      => 2
  8      => 2
  9      => 3
  1024   => 129
  65_535 => 8193
}

test "a sealed block gives back its payload, but only as its own frame" (
  id: FrameId,
  other: FrameId,
  payload: List<u8>,
) {
  block = sealed(id, payload)
  expect payload_size(id, block) == payload.size and block.starts_with(payload)
  expect other == id or payload_size(other, block) is none
}

test "a block doesn't pass as the frame that has its number after a wrap" {
  block = sealed(FrameId { session: 0, serial: 7 }, "tea")
  expect payload_size(FrameId { session: 0, serial: 7 + (1 << each(16..48)) }, block) is none
}

test "any flipped bit is caught" {
  id = FrameId { session: 1, serial: 2 }
  var block = sealed(id, "northern lights")
  for at in 0..block.size * 8 {
    block[at / 8] ^= u8(1) << (at % 8)
    expect payload_size(id, block) is none
    block[at / 8] ^= u8(1) << (at % 8)
  }
}

// A decoder that has no evidence guesses this.
test "a block of zeros doesn't pass" {
  expect payload_size(FrameId { session: 0, serial: 0 }, [u8(0); 32]) is none
}

// These would cancel out if the session were the CRC's starting value.
test "a session can't be traded for a serial" {
  block = sealed(FrameId { session: 0, serial: 1 }, "")
  expect payload_size(FrameId { session: 1, serial: 0 }, block) is none
}

// The checksum here was worked out by another implementation of CRC-64/XZ.
test "the format hasn't changed" {
  block = sealed(FrameId { session: 1, serial: 2 }, "tea")
  expect block.starts_with("tea") and block[3..24].all(byte => byte == 0)
  expect block.size == 32 and block.load_le64(24) == 0xa6c1_2fd9_2f38_0003
}

test "a size that doesn't fit the block is refused, even with the right checksum" {
  id = FrameId { session: 1, serial: 2 }
  var block = [u8(0); 16]
  block.store_le64(8, (checksum(id, block[..8], 9) << 16) | 9)
  expect payload_size(id, block) is none
}
