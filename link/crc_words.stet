// Proves that a CRC-32C always notices a change to the last four bytes of its input. That's why no
// two counts of wraps give a message the same check. Nothing here runs.
import crc { Crc }

const polynomial: u32 = 0x82f6_3b78

pub proof fn last_word_shows(start: u32, a: u32, b: u32) {
  claim (crc.crc32c_of(start, a.le_bytes()) == crc.crc32c_of(start, b.le_bytes())) == (a == b)

  // Each CRC is its word, XORed and shifted in the same way, and both of those can be undone.
  feeds_whole_word(start, a)
  feeds_whole_word(start, b)
  shifts_lose_nothing(~start ^ a, ~start ^ b, 32)
  prove (~start ^ a == ~start ^ b) == (a == b) by bits
}

// Feeding in a word's four bytes is the same as XORing it in, and then shifting 32 times.
proof fn feeds_whole_word(start: u32, word: u32) {
  claim ~crc.crc32c_of(start, word.le_bytes()) == Crc.shift_bits(~start ^ word, polynomial, 32)

  feeds_bytes(~start, word, 4)
}

// The same holds partway through, once the bytes that are still to come are XORed in.
proof fn feeds_bytes(register: u32, word: u32, n: Int) {
  require 0 <= n <= 4
  claim Crc.register_after(register, polynomial, word.le_bytes(), n) ^ u32(u64(word) >> (8 * n))
    == Crc.shift_bits(register ^ word, polynomial, 8 * n)

  if n > 0 {
    feeds_bytes(register, word, n - 1)
    crc.shift_bits_add(register ^ word, polynomial, 8 * (n - 1), 8)
  }
}

proof fn shifts_lose_nothing(a: u32, b: u32, n: Int) {
  claim (Crc.shift_bits(a, polynomial, n) == Crc.shift_bits(b, polynomial, n)) == (a == b)

  if n > 0 {
    shifts_lose_nothing(a, b, n - 1)
    x = Crc.shift_bits(a, polynomial, n - 1)
    y = Crc.shift_bits(b, polynomial, n - 1)
    prove (Crc.shift_one_bit(x, polynomial) == Crc.shift_one_bit(y, polynomial)) == (x == y) by bits
  }
}
