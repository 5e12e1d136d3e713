// The soft evidence for one frame: a confidence for each bit of its codeword.
import ../coding/block { Serial }
import ../coding/code { row_bits }
import ../coding/confidence { Confidence, accumulate }
import ./wire { Header, Held }

pub type Buffer {
  // This is a whole serial, and not the frame number that wraps.
  pub readonly owner: Serial?,
  pub readonly evidence: List<Confidence>,
  pub readonly held: Held,
  last_attempt: u8?,
}
  claim every method { @evidence.size == old @evidence.size }

  // A frame never inherits evidence from the buffer's last owner.
  claim every method {
    if @owner is not none and @owner != old @owner {
      every c in @evidence { c == 0 }
    }
  }

pub const nothing_held = Held { rows: 0, has_data: false }

// Makes a free buffer for a codeword of this many rows.
pub fn Buffer.new(rows: u16) -> Buffer {
  claim result.owner is none and result.evidence.size == rows * row_bits

  evidence = List.filled(Int(rows) * row_bits, i8(0))
  Buffer { owner: none, evidence, held: nothing_held, last_attempt: none }
}

pub fn Buffer.assign(edit self, serial: Serial) {
  claim @owner == serial

  @evidence.fill(0)
  @owner = serial
  @held = nothing_held
  @last_attempt = none
}

pub fn Buffer.release(edit self) {
  claim @owner is none

  @owner = none
}

// Adds an installment's confidences. One that the link has duplicated is only counted once.
pub fn Buffer.add(edit self, header: Header, heard: [Confidence]) {
  // Every caller has to prove that the installment is of this buffer's own frame.
  proved require @owner == header.serial
  require Int(header.first_row) * row_bits < @evidence.size, heard.size <= @evidence.size
  claim @owner == old @owner

  if @last_attempt == header.attempt { return }
  @last_attempt = header.attempt

  start = Int(header.first_row) * row_bits
  before_end = min(heard.size, @evidence.size - start)
  accumulate(edit @evidence[start..start + before_end], heard[..before_end])
  accumulate(edit @evidence[..heard.size - before_end], heard[before_end..])

  @held.rows = @held.rows.saturating_add(header.rows)
  if start == 0 or before_end < heard.size { @held.has_data = true }
}
