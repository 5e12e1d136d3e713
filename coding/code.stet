// A systematic repeat-accumulate code, which works on rows of 64 bits.
//
// Each data row is repeated four times. The copies are shuffled and rotated, and then a running XOR
// (the accumulator) goes over them, giving one parity row at each step. A codeword is the data rows
// followed by the parity rows, which are ordered so that any prefix is a good code of its own.
import random

pub const row_bits = 64
pub const row_bytes = 8

// The accumulator makes this many passes, and each takes in every data row once.
pub const passes = 4

// The largest block is 65,535 bytes of payload and a row for its checksum.
pub const max_data_rows = 8193
pub const max_rows = max_data_rows * (passes + 1)

pub type DataRows = Int where 2 <= it <= max_data_rows
pub type Rotation = u8 where it < row_bits

// One step of the accumulator.
pub data Step {
  // The data row that it takes in, and how far that's rotated to the right.
  source: u16,
  rotation: Rotation,
  // The row of the codeword that its parity goes to.
  place: u16,
}

pub type Code { pub readonly data_rows: DataRows, pub readonly steps: List<Step> }
  where steps.size == data_rows * passes

// Both ends of a link build the same code from its size, so any change here changes the format.
pub fn Code.new(data_rows: DataRows) -> Code {
  claim result.data_rows == data_rows

  var rng = random.new(data_rows), steps = List<Step>()
  ranks = sending_ranks(data_rows)
  for pass in 0..passes {
    // The last pass takes the rows as they are, so the decoder ends each round with them in place.
    is_last = pass == passes - 1
    var sources = List.filled_by(data_rows, row => u16(row))
    if not is_last { rng.shuffle(edit sources) }

    for at, source in sources {
      steps.push(Step {
        source,
        rotation: if is_last { 0 } else { u8(rng.below(row_bits)) },
        place: u16(data_rows + ranks[at] * passes + pass),
      })
    }
  }

  Code { data_rows, steps }
}

// For each step of a pass, returns how many of the others have their parity sent before it. The
// last step goes first, and each later one halves a gap, so what's been sent is always spread out.
fn sending_ranks(count: DataRows) -> List<Int> {
  var ranks = List<Int?>.filled(count, none), next_rank = 0
  width = (count - 1).bit_width()
  for turn in 0..(1 << width) {
    fraction = Int(u16(turn).reverse_bits())
    at = count - 1 - ((fraction * count) >> 16)
    if ranks[at] is none {
      ranks[at] = next_rank
      next_rank += 1
    }
  }

  ranks.map(rank => rank else panic("there are at least as many fractions as steps"))
}

// The number of rows in a whole codeword.
pub fn Code.rows(self) -> Int { @data_rows * (passes + 1) }

// Writes the codeword of a block. Bit i of the codeword is bit i % 8 of its byte i / 8.
pub fn Code.encode(self, block: [u8], edit codeword: [u8]) {
  require block.size == @data_rows * row_bytes, codeword.size == @rows() * row_bytes

  codeword[..block.size].copy_from(block)
  var parity: u64 = 0
  for step in @steps {
    parity ^= block.load_le64(Int(step.source) * row_bytes).rotate_right(step.rotation)
    codeword.store_le64(Int(step.place) * row_bytes, parity)
  }
}
