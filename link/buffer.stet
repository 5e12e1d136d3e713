// The soft evidence for one frame: a confidence for each bit of its codeword.
import ../coding/block { Serial }
import ../coding/code { row_bits }
import ../coding/confidence { Confidence, accumulate, combined, is_capped }
import ./wire { Header, Held }

// How many attempt numbers are kept free ahead of the newest. It's more than one in case a report
// that's a whole wrap late makes the sender skip some.
const lookahead: u8 = 8

pub type Buffer {
  // This is a whole serial, and not the frame number that wraps.
  pub readonly owner: Serial?,
  pub readonly evidence: List<Confidence>,
  pub readonly held: Held,
  // For each attempt number, whether its installment is in the evidence.
  pub readonly is_added: [Bool; 256],
  // The furthest attempt number that's been freed for its next use.
  pub readonly last_free: u8,
}
  claim is_capped(@evidence)
  claim every method { @evidence.size == old @evidence.size }

  // A frame never inherits evidence from the buffer's last owner.
  claim every method {
    if @owner is not none and @owner != old @owner {
      every c in @evidence { c == 0 }
    }
  }

pub const nothing_held = Held { rows: 0, has_data: false }

// Makes a free buffer for a codeword of this many rows.
pub fn Buffer.new(rows: u16) -> Buffer {
  claim result.owner is none and result.evidence.size == rows * row_bits

  evidence = List.filled(Int(rows) * row_bits, i8(0))
  Buffer { owner: none, evidence, held: nothing_held, is_added: [false; 256], last_free: 0 }
}

// `attempt` is the first to be heard. It may be a straggler, so half a turn ahead of it is free.
pub fn Buffer.assign(edit self, serial: Serial, attempt: u8) {
  claim @owner == serial and @held == nothing_held and every is_added in @is_added { not is_added }
  claim every c in @evidence { c == 0 }

  @evidence.fill(0)
  @owner = serial
  @held = nothing_held
  @is_added.fill(false)
  @last_free = attempt +% 128
}

pub fn Buffer.release(edit self) {
  claim @owner is none

  @owner = none
}

// What an installment says of one bit of a codeword, which is 0 if it doesn't have that bit.
pub spec fn heard_of(bit: Int, codeword_bits: Int, header: Header, heard: [Confidence]) -> Int {
  start = header.first_row * row_bits
  heard.get(if bit >= start { bit - start } else { bit + codeword_bits - start }) else 0
}

// Whether `sum` is just the installment, and whatever this buffer has of the same frame.
pub spec fn Buffer.adds_up_to(
  self,
  header: Header,
  heard: [Confidence],
  sum: [Confidence],
) -> Bool {
  is_own = @owner == header.serial
  if is_own and @is_added[header.attempt] { return sum == @evidence }

  sum.size == @evidence.size and every bit, c in sum {
    c == combined(if is_own { @evidence[bit] } else { 0 }, heard_of(bit, sum.size, header, heard))
  }
}

// Attempt numbers wrap, so each is freed a little before its next use. The receiver hears every
// attempt, since the sender only moves on after a report on an installment or on its poll.
pub fn Buffer.hear_attempt(edit self, attempt: u8) {
  claim identical(self, Buffer { ..old self, is_added: @is_added, last_free: @last_free })

  // However late a message is, it can only free the few numbers that were last used longest ago.
  claim @last_free
    == if old @last_free -% attempt < lookahead { attempt +% lookahead } else { old @last_free }
  claim every number: u8 {
    is_freed = number -% old @last_free -% 1 < @last_free -% old @last_free
    @is_added[number] == ((old @is_added)[number] and not is_freed)
  }

  if @last_free -% attempt >= lookahead { return }
  for _ in 0..lookahead - (@last_free -% attempt) {
    @last_free +%= 1
    @is_added[@last_free] = false
  }
}

// Adds an installment's confidences, unless they've been added already.
pub fn Buffer.add(edit self, header: Header, heard: [Confidence]) {
  // Every caller has to prove that the installment is of this buffer's own frame.
  proved require @owner == header.serial
  require Int(header.first_row) * row_bits < @evidence.size, heard.size <= @evidence.size
  claim @owner == old @owner
  claim (old self).adds_up_to(header, heard, @evidence) and @is_added[header.attempt]

  @hear_attempt(header.attempt)
  if @is_added[header.attempt] { return }
  @is_added[header.attempt] = true

  start = Int(header.first_row) * row_bits
  before_end = min(heard.size, @evidence.size - start)
  accumulate(edit @evidence[start..start + before_end], heard[..before_end])
  accumulate(edit @evidence[..heard.size - before_end], heard[before_end..])

  @held.rows = @held.rows.saturating_add(header.rows)
  if start == 0 or before_end < heard.size { @held.has_data = true }
}
