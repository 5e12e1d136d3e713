// The soft evidence for one frame: a confidence for each bit of its codeword.
import ../coding/block { Serial }
import ../coding/code { row_bits }
import ../coding/confidence { Confidence, accumulate, combined, is_capped }
import ./attempts { Attempts }
import ./wire { Header, Held }

pub type Buffer {
  // This is a whole serial, and not the frame number that wraps.
  pub readonly owner: Serial?,
  pub readonly evidence: List<Confidence>,
  pub readonly held: Held,
  // Which installments are in the evidence.
  pub readonly attempts: Attempts,
}
  claim is_capped(@evidence)
  claim every method { @evidence.size == old @evidence.size }

  // A frame never inherits evidence from the buffer's last owner.
  claim every method {
    if @owner is not none and @owner != old @owner {
      every c in @evidence { c == 0 }
    }
  }

pub const nothing_held = Held { rows: 0, has_data: false }

// Makes a free buffer for a codeword of this many rows.
pub fn Buffer.new(rows: u16) -> Buffer {
  claim result.owner is none and result.evidence.size == rows * row_bits

  evidence = List.filled(Int(rows) * row_bits, i8(0))
  Buffer { owner: none, evidence, held: nothing_held, attempts: Attempts.starting_at(0) }
}

// `attempt` is the first to be heard.
pub fn Buffer.assign(edit self, serial: Serial, attempt: u8) {
  claim @owner == serial
    and @held == nothing_held
    and every is_added in @attempts.is_added { not is_added }
  claim every c in @evidence { c == 0 }

  @evidence.fill(0)
  @owner = serial
  @held = nothing_held
  @attempts = Attempts.starting_at(attempt)
}

pub fn Buffer.release(edit self) {
  claim @owner is none

  @owner = none
}

// What an installment says of one bit of a codeword, which is 0 if it doesn't have that bit.
pub spec fn heard_of(bit: Int, codeword_bits: Int, header: Header, heard: [Confidence]) -> Int {
  start = header.first_row * row_bits
  heard.get(if bit >= start { bit - start } else { bit + codeword_bits - start }) else 0
}

// Whether `sum` is just the installment, and whatever this buffer has of the same frame.
pub spec fn Buffer.adds_up_to(
  self,
  header: Header,
  heard: [Confidence],
  sum: [Confidence],
) -> Bool {
  is_own = @owner == header.serial
  if is_own and @attempts.is_added[header.attempt] { return sum == @evidence }

  sum.size == @evidence.size and every bit, c in sum {
    c == combined(if is_own { @evidence[bit] } else { 0 }, heard_of(bit, sum.size, header, heard))
  }
}

// Takes the attempt number of a poll.
pub fn Buffer.hear_attempt(edit self, attempt: u8) {
  claim identical(self, Buffer { ..old self, attempts: @attempts })

  @attempts.hear(attempt)
}

// Adds an installment's confidences, unless they've been added already.
pub fn Buffer.add(edit self, header: Header, heard: [Confidence]) {
  // Every caller has to prove that the installment is of this buffer's own frame.
  proved require @owner == header.serial
  require Int(header.first_row) * row_bits < @evidence.size, heard.size <= @evidence.size
  claim @owner == old @owner
  claim (old self).adds_up_to(header, heard, @evidence) and @attempts.is_added[header.attempt]

  if not @attempts.add(header.attempt) { return }

  start = Int(header.first_row) * row_bits
  before_end = min(heard.size, @evidence.size - start)
  accumulate(edit @evidence[start..start + before_end], heard[..before_end])
  accumulate(edit @evidence[..heard.size - before_end], heard[before_end..])

  @held.rows = @held.rows.saturating_add(header.rows)
  if start == 0 or before_end < heard.size { @held.has_data = true }
}
