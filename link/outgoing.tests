import random

type Count = Int where 0 <= it <= 15

test "installments of any sizes join up into the codeword, over and over" (counts: List<Count>) {
  var rng = random.new(1), expected = [u8(0); 15 * 8], scratch = [u8(0); 15 * 8]
  block = rng.bytes(3 * 8)
  code = Code.new(3)
  code.encode(block, edit expected)

  var frame = Outgoing.new(block), times_sent = [0; 15]
  for count in counts {
    rows = frame.next_rows(code, count, edit scratch)
    expect rows.bits.size == count * 8
    for i in 0..count {
      row = (rows.first_row + i) % 15
      expect rows.bits[i * 8..][..8] == expected[row * 8..][..8]
      expect times_sent[row] == times_sent.min()
      times_sent[row] += 1
    }
  }
}
