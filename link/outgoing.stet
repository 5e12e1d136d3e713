// A frame that the sender still holds, and how much of it has gone out.
//
// Installments walk round the codeword, each starting where the last one stopped. Nothing else can
// move that position, which is why no bit is repeated while any parity is unsent.
import ../coding/code { Code, row_bytes }

pub type Outgoing {
  pub readonly block: List<u8>,
  // This counts repeats too, so it can pass the size of the codeword.
  pub readonly rows_sent: Size,
}

pub fn Outgoing.new(take block: List<u8>) -> Outgoing {
  claim result.rows_sent == 0 and result.block == old block

  Outgoing { block, rows_sent: 0 }
}

// The row of the codeword that goes out after `sent` others.
pub spec fn row_after(sent: Int, codeword_rows: Int) -> Int { sent % max(codeword_rows, 1) }

// If two turns send the same row, then every row had a turn before the second of them.
pub proof fn no_early_repeats(codeword_rows: Int, earlier: Size, later: Size, row: Size) {
  require row < codeword_rows, earlier < later
  require row_after(earlier, codeword_rows) == row_after(later, codeword_rows)

  claim row < later and row_after(row, codeword_rows) == row
}

pub data Rows { first_row: Size, bits: List<u8> }

// Returns the next `count` rows. The frame is encoded into `codeword` each time, which takes about
// as long as copying it, and saves keeping five times the memory for each frame in the window.
pub fn Outgoing.next_rows(edit self, code: Code, count: Size, edit codeword: [u8]) -> Rows {
  require count <= code.rows(), codeword.size == code.rows() * row_bytes
  claim @rows_sent == old @rows_sent + count
  claim @block == old @block and code.is_codeword_of(@block, codeword)
  claim result.first_row == row_after(old @rows_sent, code.rows())
  claim result.bits == (codeword + codeword)[result.first_row * row_bytes..][..count * row_bytes]

  code.encode(@block, edit codeword)
  first_row = @rows_sent % code.rows()
  before_end = min(count, code.rows() - first_row)
  var bits = copy codeword[first_row * row_bytes..(first_row + before_end) * row_bytes]
  bits.extend(codeword[..(count - before_end) * row_bytes])
  @rows_sent += count
  Rows { first_row, bits }
}
