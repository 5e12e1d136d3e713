import random
import ./backlog { Backlog }

test "a packet comes out with its last byte, even if its size was split" {
  var unpacker = Unpacker.new()
  expect unpacker.add(0, [0, 0, 2]) == [Packet { number: 0, payload: [] }]
  expect unpacker.add(1, [0, 'a']).is_empty()
  expect unpacker.add(2, ['b', 1, 0]) == [Packet { number: 1, payload: ['a', 'b'] }]
}

test "frames that come early wait their turn" {
  var unpacker = Unpacker.new()
  for serial in [3, 1] { expect unpacker.add(serial, [1, 0, u8(serial)]).is_empty() }
  expect unpacker.frames_waiting() == 2
  expect unpacker.add(0, [1, 0, 0]).map(packet => packet.payload[0]) == [0, 1]
  expect unpacker.add(2, [1, 0, 2]).map(packet => packet.payload[0]) == [2, 3]
  expect unpacker.frames_waiting() == 0
}

test "however a backlog is cut up and shuffled, each packet comes out as soon as it can" (
  seed: u16,
) {
  var rng = random.new(seed), backlog = Backlog.new(100_000), sent = List<Packet>()
  for _ in 0..20 {
    payload = rng.bytes(try rng.choice([0, 1, rng.below(20), 255, 256, rng.below(600)]))
    sent.push(Packet { number: backlog.add(payload, 0s), payload })
  }

  var frames = List<List<u8>>()
  while backlog.size() > 0 {
    frames.push(backlog.fill_frame(try rng.choice([1, 2, 7, 300])))
  }

  var order = List.filled_by(frames.size, serial => serial)
  rng.shuffle(edit order)

  var unpacker = Unpacker.new(), received = List<Packet>()
  for at, serial in order {
    received.append(unpacker.add(serial, frames[serial]))
    expect received == sent[..received.size]

    // All that has come before the first gap has either come out or is part of the next packet.
    in_order = frames[..order[at + 1..].min() else frames.size].sum(frame => frame.size)
    expect received.sum(packet => packet.payload.size + 2) + unpacker.unfinished.size == in_order
    if sent.get(received.size) is some(next) {
      expect unpacker.unfinished.size < next.payload.size + 2
    }
  }

  expect received == sent
}
