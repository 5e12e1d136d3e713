// A systematic repeat-accumulate code, which works on rows of 64 bits.
//
// Each data row is repeated four times. The copies are shuffled and rotated, and then a running XOR
// (the accumulator) goes over them, giving one parity row at each step. A codeword is the data rows
// followed by the parity rows, which are ordered so that any prefix is a good code of its own.
import random

pub const row_bits = 64
pub const row_bytes = 8

// The accumulator makes this many passes, and each takes in every data row once.
pub const passes = 4

// The largest block is 65,535 bytes of payload and a row for its checksum.
pub const max_data_rows = 8193

pub type DataRows = Int where 2 <= it <= max_data_rows
pub type Rotation = u8 where it < row_bits

// One step of the accumulator.
pub data Step {
  // The data row that it takes in, and how far that's rotated to the right.
  source: u16,
  rotation: Rotation,
  // The row of the codeword that its parity goes to.
  place: u16,
}

pub type Code { pub readonly data_rows: DataRows, pub readonly steps: List<Step> }
  where steps.size == data_rows * passes
  // Each step has a parity row of its own.
  claim every step in @steps {
    step.source < @data_rows <= step.place < @data_rows * (passes + 1)
  }
  claim @steps.all_distinct(step => step.place)

  // Each pass takes in every data row once, and the last one doesn't rotate them.
  claim every pass in 0..passes {
    takes_each_row_once(@steps[pass * @data_rows..(pass + 1) * @data_rows])
  }
  claim every at in (passes - 1) * @data_rows..@steps.size { @steps[at].rotation == 0 }

pub spec fn takes_each_row_once(pass: [Step]) -> Bool {
  pass.all_distinct(step => step.source) and every row in 0..pass.size {
    any step in pass { step.source == row }
  }
}

// Both ends of a link build the same code from its size, so any change here changes the format.
pub fn Code.new(data_rows: DataRows) -> Code {
  claim result.data_rows == data_rows

  var rng = random.new(data_rows), steps = List<Step>()
  ranks = sending_ranks(data_rows)
  for pass in 0..passes {
    invariant steps.size == pass * data_rows
    invariant every step in steps {
      step.source < data_rows <= step.place < data_rows * (passes + 1)
        and (step.place - data_rows) % passes < pass
    }

    invariant steps.all_distinct(step => step.place)
    invariant every done in 0..pass {
      takes_each_row_once(steps[done * data_rows..(done + 1) * data_rows])
    }

    invariant every at in (passes - 1) * data_rows..steps.size { steps[at].rotation == 0 }

    // The last pass takes the rows as they are, so the decoder ends each round with them in place.
    is_last = pass == passes - 1
    var sources = List.filled_by(data_rows, row => u16(row))
    spec in_order = sources
    if not is_last { rng.shuffle(edit sources) }
    proof permutation_distinct(sources, in_order, row => row)
    prove every row in 0..data_rows { in_order[row] == row and sources.has(in_order[row]) }

    spec earlier = steps
    for at, source in sources {
      invariant steps.size == earlier.size + at and earlier.is_prefix_of(steps)
      invariant every i in earlier.size..steps.size {
        steps[i].source == sources[i - earlier.size]
          and steps[i].place == data_rows + ranks[i - earlier.size] * passes + pass
          and (steps[i].rotation == 0 or not is_last)
      }

      steps.push(Step {
        source,
        rotation: if is_last { 0 } else { u8(rng.below(row_bits)) },
        place: u16(data_rows + ranks[at] * passes + pass),
      })
    }

    prove every at, source in sources { steps[earlier.size..][at].source == source }
    prove takes_each_row_once(steps[earlier.size..])
  }

  Code { data_rows, steps }
}

// For each step of a pass, returns how many of the others have their parity sent before it. The
// last step goes first, and each later one halves a gap, so what's been sent is always spread out.
fn sending_ranks(count: DataRows) -> List<Int> {
  claim result.size == count and result.all_distinct(rank => rank)
  claim every rank in result { 0 <= rank < count }

  var ranks = List<Int?>.filled(count, none), next_rank = 0
  width = (count - 1).bit_width()
  for turn in 0..(1 << width) {
    invariant next_rank == ranks.count(rank => rank is not none)
    invariant every i, given in ranks {
      if given is some(rank) {
        0 <= rank < next_rank and every j in 0..i { ranks[j] != rank }
      }
    }

    fraction = Int(u16(turn).reverse_bits())
    at = count - 1 - ((fraction * count) >> 16)
    if ranks[at] is none {
      ranks[at] = next_rank
      next_rank += 1
    }
  }

  ranks.map(rank => rank else panic("there are at least as many fractions as steps"))
}

// The number of rows in a whole codeword.
pub fn Code.rows(self) -> Int { @data_rows * (passes + 1) }

// The accumulator's value after some steps.
pub spec fn accumulated(steps: [Step], block: [u8], count: Int) -> u64 {
  step = steps.get(count - 1) else return 0
  accumulated(steps, block, count - 1) ^ row_of(block, step.source).rotate_right(step.rotation)
}

pub spec fn row_of(bytes: [u8], row: Int) -> u64 {
  if 0 <= row * row_bytes <= bytes.size - row_bytes { bytes.load_le64(row * row_bytes) } else { 0 }
}

// Whether the codeword starts with the block, and has each step's parity in that step's place.
pub spec fn Code.is_codeword_of(self, block: [u8], codeword: [u8]) -> Bool {
  codeword.size == @rows() * row_bytes
    and block.is_prefix_of(codeword)
    and every at, step in @steps {
      row_of(codeword, step.place) == accumulated(@steps, block, at + 1)
    }
}

// Writes the codeword of a block. Bit i of the codeword is bit i % 8 of its byte i / 8.
pub fn Code.encode(self, block: [u8], edit codeword: [u8]) {
  require block.size == @data_rows * row_bytes, codeword.size == @rows() * row_bytes
  claim @is_codeword_of(block, codeword)

  codeword[..block.size].copy_from(block)
  var parity: u64 = 0
  for at, step in @steps {
    invariant parity == accumulated(@steps, block, at) and block.is_prefix_of(codeword)
    invariant every i in 0..at {
      row_of(codeword, @steps[i].place) == accumulated(@steps, block, i + 1)
    }

    parity ^= block.load_le64(Int(step.source) * row_bytes).rotate_right(step.rotation)
    codeword.store_le64(Int(step.place) * row_bytes, parity)
  }
}
