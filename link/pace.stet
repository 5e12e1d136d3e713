// Decides how many rows each installment has, and learns that from recent outcomes.
//
// Each outcome suggests an amount of parity, and the estimate moves part of the way there. The
// suggestion is relative to what that frame was sent, and not to the estimate. Otherwise the
// hundreds of reports that are in the air at once would each correct the same mistake, and
// overshoot.
import ../coding/code { DataRows, passes }
import ../coding/decoder { Rounds }
import ./wire { Outcome }

// How far the estimate moves toward each suggestion. A failure costs a round trip and a buffer, so
// it counts for more.
const success_weight = 0.0625
const failure_weight = 0.25

pub type Pace {
  data_rows: DataRows,
  // How many rows of parity a frame is expected to need.
  parity: F64,
}

// Starts at a code rate of one half.
pub fn Pace.new(data_rows: DataRows) -> Pace { Pace { data_rows, parity: F64(data_rows) } }

// A first installment has all of the data and some of the parity, but never all of it. It takes a
// row for each pass to protect every bit at all.
pub fn Pace.first_rows(self) -> Size {
  claim @data_rows < result < @data_rows * (passes + 1)

  @data_rows + @parity.ceil().to_int_clamped(passes, @data_rows * passes - 1)
}

// Parity says nothing without the data until neighboring rows of it have come, which takes about
// this many however clear the channel is. Past that, it hardly matters which rows a frame has.
fn Pace.rows_without_data(self) -> Size { 2 * @data_rows }

// How many more rows to send, when the receiver couldn't decode the frame from what it holds.
pub fn Pace.further_rows(self, rows_held: Size, has_data: Bool) -> Size {
  claim 1 <= result <= @data_rows * (passes + 1)

  wanted = if has_data { @first_rows() } else { max(@first_rows(), @rows_without_data()) }

  // Each try costs a round trip, so add enough to make a difference: an eighth is 0.6 dB or more.
  max(wanted - rows_held, rows_held / 8).clamp(1, @data_rows * (passes + 1))
}

// Learns from what became of a frame, when the receiver tried it with this many rows.
pub fn Pace.learn(edit self, rows: Size, outcome: Outcome) {
  parity = F64(rows - @data_rows)
  match outcome {
    :decoded(rounds) => @move_toward(parity * share_to_keep(rounds), success_weight)
    :needs_more(_) => @raise_toward(parity * 1.3)
    // This frame will have to be rebuilt from parity, which is the dearest way to get it there.
    :pool_full => @raise_toward(parity * 1.6)
    :delivered_earlier => {}
  }
}

// Whether the outcome shows what the channel needs, though the frame lacks some rows that were
// sent. One that decodes from the least that it's ever rebuilt with may have needed far less.
pub fn Pace.is_telling_despite_loss(self, rows: Size, outcome: Outcome) -> Bool {
  if outcome is :decoded(_) { rows > @rows_without_data() } else { rows >= @rows_without_data() }
}

// The fewer rounds a frame took, the more parity it had to spare. So the sender can find the edge
// without going over it. These come from the rounds and error rates that bench/decoder.stet prints.
table share_to_keep(rounds: Rounds) -> F64 {
  0     => 0.5
  1     => 0.7
  2     => 0.85
  3     => 0.92
  4     => 0.96
  5     => 0.99
  6..=8 => 1.02
  else  => 1.08
}

fn Pace.raise_toward(edit self, suggestion: F64) {
  if suggestion > @parity { @move_toward(suggestion, failure_weight) }
}

// The estimate stays near what can be sent, so that it comes back quickly after a blackout.
fn Pace.move_toward(edit self, suggestion: F64, weight: F64) {
  @parity += (min(suggestion, F64(@data_rows * passes)) - @parity) * weight
}
