test "a strong signal is heard for certain, lowest bit first" {
  var channel = Channel.new(1)
  expect channel.carry([0b0000_0110], 20.0) == [31, -31, -31, 31, 31, 31, 31, 31]
}

test "a channel with no noise loses nothing" {
  var channel = Channel.new(1)
  expect channel.carry([0b0000_0110], F64.infinity()) == [31, -31, -31, 31, 31, 31, 31, 31]
}

test "less noise never spoils a bit that was heard for certain" (
  bits: List<u8>,
  gain_db: F64,
  seed: Int,
) {
  var channel = Channel.new(seed), clearer = Channel.new(seed)
  if gain_db.is_nan() { return }
  expect clearer.carry(bits, 20.0 + gain_db.abs()) == channel.carry(bits, 20.0)
}

// The textbook error rate of BPSK at 0 dB is Q(sqrt(2)), which is 7.86%.
test "bits flip as often as theory says" {
  var channel = Channel.new(1)
  heard = channel.carry([u8(0); 12_500], 0.0)
  errors = heard.count(c => c < 0) + heard.count(c => c == 0) / 2
  expect 7600 <= errors <= 8100
}
