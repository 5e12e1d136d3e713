test "packets follow one another with no gaps, each after its size" {
  var backlog = Backlog.new(1000)
  for number, packet in ["ab", "", "x".repeat(258)] { expect backlog.add(packet, 0s) == number }
  expect backlog.fill_frame(7) == [2, 0, 'a', 'b', 0, 0, 2]
  expect backlog.fill_frame(1000) == concat([[1], "x".repeat(258)])
  expect backlog.size() == 0 and backlog.packed == 3
}

test "the rest of a split packet has waited since that packet was accepted" {
  var backlog = Backlog.new(1000)
  expect backlog.waiting_since() is none
  for now in [1s, 2s] { _ = backlog.add("abc", now) }
  for (bytes, packed, since) in [
    (4, 0, some(1s)),
    (1, 1, some(2s)),
    (1, 1, some(2s)),
    (4, 2, none),
  ] {
    _ = backlog.fill_frame(bytes)
    expect backlog.packed == packed and backlog.waiting_since() == since
  }
}

test "a refusal says whether waiting could help, and changes nothing" {
  var backlog = Backlog.new(10)
  _ = backlog.add("abc", 0s)
  before = copy backlog
  expect backlog.add("123456789", 1s) fails :too_large
  expect backlog.add(each("12345678", "1234"), 1s) fails :no_room
  expect (backlog.bytes, backlog.arrivals) == (before.bytes, before.arrivals)
  expect backlog.add("123", 1s) == 1 and backlog.size() == 10
  expect backlog.add("", 1s) fails :no_room
}

test "no limit lets in a packet of over 65,535 bytes" {
  var backlog = Backlog.new(1_000_000)
  expect backlog.add(List.filled(65_536, u8(1)), 0s) fails :too_large
  expect backlog.add(List.filled(65_535, u8(1)), 0s) == 0 and backlog.size() == 65_537
}
