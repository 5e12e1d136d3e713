import crc

type FewRows = Int where 2 <= it <= 20

fn codeword_of(code: Code, block: [u8]) -> List<u8> {
  var codeword = List.filled(code.rows() * row_bytes, u8(0))
  code.encode(block, edit codeword)
  codeword
}

fn bit(bytes: [u8], row: Int, lane: Int) -> u8 { (bytes[row * 8 + lane / 8] >> (lane % 8)) & 1 }

test "the encoder agrees with one that goes a bit at a time" (rows: FewRows, seed: u32) {
  var rng = random.new(seed)
  code = Code.new(rows)
  block = rng.bytes(rows * 8)
  codeword = codeword_of(code, block)
  expect codeword[..block.size] == block

  for lane in 0..64 {
    var sum: u8 = 0
    for step in code.steps {
      sum ^= bit(block, step.source, (lane + step.rotation) % 64)
      expect bit(codeword, step.place, lane) == sum
    }
  }
}

test "each pass takes in every data row, and each parity row has a place of its own" {
  rows = each(2, 3, 7, 8, 9, 17, 100, 129, 189, 1024, 8192, max_data_rows)
  code = Code.new(rows)
  for pass in code.steps.chunks(rows) {
    expect pass.map(step => Int(step.source)).sorted() == List.filled_by(rows, row => row)
  }

  expect code.steps.map(step => Int(step.place)).sorted() == List.filled_by(4 * rows, i => rows + i)
}

test "the parity that's been sent is spread evenly over the accumulator" {
  code = Code.new(129)
  parity_rows = each(4, 10, 33, 129, 300)
  var gap = 0
  for step in code.steps {
    gap += 1
    expect gap <= 2 * code.steps.size / parity_rows + 1
    if step.place < 129 + parity_rows { gap = 0 }
  }

  expect gap == 0
}

test "the format hasn't changed" {
  codeword = codeword_of(Code.new(17), List.filled_by(17 * 8, i => u8(i)))
  expect crc.crc32(0, codeword) == 3_056_405_750
}
