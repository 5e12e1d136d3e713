type FewBuffers = Int where 1 <= it <= 3

// Half of these frames have the same 16-bit numbers as the others.
table Frame | serial: Serial {
  a         | 0
  b         | 1
  c         | 2
  wrapped_a | 65_536
  wrapped_b | 65_537
  wrapped_c | 65_538
}

type Event = fails_to_decode(Frame, i8) | decodes(Frame)

test "the pool keeps each frame's own sum, for the oldest frames that fit" (
  capacity: FewBuffers,
  events: List<Event>,
) {
  var pool = Pool.new(capacity, 1), model = Map<Int, Int>(), tries = Map<Int, Int>()
  for event in events {
    match event {
      :fails_to_decode(frame, confidence) => {
        tries.increment(frame.serial)
        attempt = u8.wrap(tries[frame.serial] - 1)
        header = Header { serial: frame.serial, attempt, first_row: 0, rows: 1 }
        at = pool.add(header, [confidence; 64])
        sum = ((model.get(frame.serial) else 0) + Int(confidence).clamp(-31, 31)).clamp(-31, 31)
        expect pool.buffers[at].evidence.all(c => c == sum)

        pool.ration()
        model[frame.serial] = sum
        if model.size > capacity { _ = model.swap_remove(try model.keys().max()) }
      }
      :decodes(frame) => {
        pool.release(frame.serial)
        _ = model.swap_remove(frame.serial)
      }
    }

    expect pool.in_use() == model.size and pool.buffers.size == capacity + 1
    expect Frame.all.all(frame => (pool.held(frame.serial).rows > 0) == model.has(frame.serial))
  }
}
