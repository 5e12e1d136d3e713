// The bytes of accepted packets that no frame has taken yet.
import ./stream { PacketNumber, all_fit, joined, max_packet, prefix_size, stream_of }

pub type Backlog {
  pub readonly limit: Size,
  bytes: Deque<u8> = Deque(),
  // One for each packet that has bytes here, oldest first.
  arrivals: Deque<Arrival> = Deque(),
  // How many bytes frames have taken, and how many packets have had their last byte taken.
  taken: Int = 0,
  pub readonly packed: PacketNumber = 0,
  // Every packet so far, and the payload of every frame.
  pub readonly accepted: ProofOnly<List<List<u8>>> = proof_only([]),
  pub readonly payloads: ProofOnly<List<List<u8>>> = proof_only([]),
}
  claim @bytes.size <= @limit
  claim every method except [set_limit] { @limit == old @limit }

  // Each byte of the stream has gone into one frame, in order, or else is still here.
  claim joined(@payloads) + @bytes.items() == stream_of(@accepted) and all_fit(@accepted)
  claim @taken == joined(@payloads).size

  claim @accepted.size == @packed + @arrivals.size
  claim stream_of(@accepted[..@packed]).size <= @taken
  claim every i, arrival in @arrivals.items() {
    arrival.end == stream_of(@accepted[..@packed + i + 1]).size and arrival.end > @taken
  }

// `end` is how many bytes the stream has, up to and including this packet.
type Arrival { time: Duration, end: Int }

pub type PacketRefused = too_large | no_room

PacketRefused is Shown {
  fn text(self) -> Text {
    match self {
      :too_large => "the packet is over 65,535 bytes, or wouldn't fit an empty backlog"
      :no_room => "the packet would take the backlog over its limit"
    }
  }
}

pub type LimitRefused = below_backlog

LimitRefused is Shown {
  fn text(self) -> Text { "the backlog already holds more than that limit" }
}

pub fn Backlog.new(limit: Size) -> Backlog { Backlog { limit } }

pub fn Backlog.size(self) -> Size { @bytes.size }

// The backlog may neither pass its limit nor drop a packet, so the limit can't go below its size.
pub fn Backlog.set_limit(edit self, limit: Size) fails LimitRefused {
  claim fails == (limit < (old self).size())
  claim identical(self, if succeeds { Backlog { ..old self, limit } } else { old self })

  if limit < @bytes.size { fail :below_backlog }
  @limit = limit
}

// When the oldest packet that has bytes here was accepted.
pub fn Backlog.waiting_since(self) -> Duration? {
  claim (result is none) == (@size() == 0)

  @arrivals.first()?.time
}

// Accepts the whole packet and returns its number, or else changes nothing.
pub fn Backlog.add(edit self, packet: [u8], now: Duration) -> PacketNumber fails PacketRefused {
  spec is_too_large = packet.size > 65_535 or packet.size + 2 > old @limit

  claim if is_too_large {
    fails :too_large
  } else if (old self).size() + packet.size + 2 > @limit {
    fails :no_room
  } else {
    succeeds
  }

  claim if fails { identical(self, old self) }
  claim if succeeds {
    result == (old @accepted).size and @accepted == old @accepted + [packet]
  }

  claim if succeeds { @size() == (old self).size() + packet.size + 2 }
  claim @payloads == old @payloads

  needed = prefix_size + packet.size
  if packet.size > max_packet or needed > @limit { fail :too_large }
  if @bytes.size + needed > @limit { fail :no_room }

  number = @packed + @arrivals.size
  push_all(edit @bytes, u16(packet.size).le_bytes())
  push_all(edit @bytes, packet)
  @accepted = proof_only(@accepted + [packet])
  @arrivals.push_back(Arrival { time: now, end: @taken + @bytes.size })
  number
}

// Removes and returns as many of the oldest bytes as fit in a frame.
pub fn Backlog.fill_frame(edit self, max_payload: Size) -> List<u8> {
  claim result.size == min(max_payload, (old self).size())
  claim @size() == (old self).size() - result.size
  claim @payloads == old @payloads + [result] and @accepted == old @accepted

  var payload = List<u8>()
  while payload.size < max_payload and @bytes.pop_front() is some(byte) {
    invariant payload + @bytes.items() == (old @bytes).items() and payload.size <= max_payload

    payload.push(byte)
  }

  @payloads = proof_only(@payloads + [payload])
  @taken += payload.size
  while @arrivals.first() is some(oldest) and oldest.end <= @taken {
    invariant @accepted.size == @packed + @arrivals.size
    invariant every i, arrival in @arrivals.items() {
      arrival.end == stream_of(@accepted[..@packed + i + 1]).size
    }

    _ = @arrivals.pop_front()
    @packed += 1
  }

  payload
}

fn push_all(edit queue: Deque<u8>, bytes: [u8]) {
  claim queue.items() == (old queue).items() + bytes

  for byte in bytes { queue.push_back(byte) }
}
