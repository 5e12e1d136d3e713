// Decides how many rows each installment has.
import ../coding/code { DataRows, passes }
import ./wire { Held }

pub type Pace {
  data_rows: DataRows,
  // How many rows of parity a frame is expected to need.
  parity: F64,
}

// Starts at a code rate of one half.
pub fn Pace.new(data_rows: DataRows) -> Pace { Pace { data_rows, parity: F64(data_rows) } }

// A first installment has all of the data and some of the parity, but never all of it. It takes a
// row for each pass to protect every bit at all.
pub fn Pace.first_rows(self) -> Size {
  claim @data_rows < result < @data_rows * (passes + 1)

  @data_rows + @parity.ceil().to_int_clamped(passes, @data_rows * passes - 1)
}

// How many more rows to send, when the receiver couldn't decode the frame from what it holds.
pub fn Pace.further_rows(self, held: Held) -> Size {
  claim 1 <= result <= @data_rows * (passes + 1)

  // Parity says nothing without the data until neighboring rows of it have come, which takes about
  // twice the size of the data however clear the channel is.
  wanted = if held.has_data { @first_rows() } else { max(@first_rows(), 2 * @data_rows) }

  // Each try costs a round trip, so add enough to make a difference: an eighth is 0.6 dB or more.
  max(wanted - held.rows, Int(held.rows) / 8).clamp(1, @data_rows * (passes + 1))
}
